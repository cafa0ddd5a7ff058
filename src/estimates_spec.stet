// What's proved of every estimate, and the lemmas for that. None of this runs.
part of estimates

spec fn price_back(prices: Prices, item: Code, month: YearMonth, count: Int) -> Price? {
  if not 1 <= count <= 12 { return none }
  prices.get(item, try month.plus_months(-count))
}

spec fn is_donor(
  weighting: Weighting,
  prices: Prices,
  item: Code,
  group: Code,
  month: YearMonth,
) -> Bool {
  weighting.years.get(month.year - weighting.first_year) is some(weights)
    and weights.has(item)
    and weighting.tree.get(item) is some(category)
    and category.ancestors.has(group)
    and month.plus_months(-1) is some(before)
    and prices.get_reported(item, month) is not none
    and prices.get_reported(item, before) is not none
    and price_back(prices, item, month, month.month) is not none
}

spec fn has_donors(weighting: Weighting, prices: Prices, group: Code, month: YearMonth) -> Bool {
  any item: Code { is_donor(weighting, prices, item, group, month) }
}

spec fn donors_stand_still(
  weighting: Weighting,
  prices: Prices,
  group: Code,
  month: YearMonth,
) -> Bool {
  every item: Code {
    if is_donor(weighting, prices, item, group, month) {
      prices.get_reported(item, month) == price_back(prices, item, month, 1)
    }
  }
}

// Whether an estimate is last month's price if its donors, which are those of the nearest group
// that has any, are unchanged.
spec fn moves_only_with_donors(
  weighting: Weighting,
  prices: Prices,
  item: Code,
  month: YearMonth,
  estimate: Price,
) -> Bool {
  weighting.tree.get(item) is some(category) and every at, group in category.ancestors {
    if has_donors(weighting, prices, group, month)
        and (every nearer in at + 1..category.ancestors.size {
          not has_donors(weighting, prices, category.ancestors[nearer], month)
        })
        and donors_stand_still(weighting, prices, group, month) {
      price_back(prices, item, month, 1) == some(estimate)
    }
  }
}

// Whether each estimate fills a weighted item's gap that has no reported price, and moves only if
// its donors do.
pub spec fn are_sound(weighting: Weighting, prices: Prices) -> Bool {
  every month, made in prices.estimated {
    every item, estimate in made {
      weighting.has_gap(item, month)
        and weighting.has_weight(item, month.year)
        and prices.get_reported(item, month) is none
        and moves_only_with_donors(weighting, prices, item, month, estimate)
    }
  }
}

proof fn later_estimates_dont_matter(
  weighting: Weighting,
  before: Prices,
  after: Prices,
  item: Code,
  month: YearMonth,
  estimate: Price,
) {
  require identical(before.reported, after.reported)
  require every earlier: YearMonth {
    if earlier < month {
      identical(before.estimated.get(earlier), after.estimated.get(earlier))
    }
  }

  require moves_only_with_donors(weighting, before, item, month, estimate)
  claim moves_only_with_donors(weighting, after, item, month, estimate)

  prove every other: Code {
    price_back(before, other, month, 1) == price_back(after, other, month, 1)
  }

  prove every other: Code {
    every group: Code {
      is_donor(weighting, before, other, group, month)
        == is_donor(weighting, after, other, group, month)
    }
  }
}

proof fn stay_sound(weighting: Weighting, before: Prices, after: Prices, latest: YearMonth) {
  require identical(before.reported, after.reported) and are_sound(weighting, before)
  require every month, _ in before.estimated { month < latest }
  require every month: YearMonth {
    month == latest or identical(before.estimated.get(month), after.estimated.get(month))
  }

  require after.estimated.get(latest) is some(added) and every item, estimate in added {
    weighting.has_gap(item, latest)
      and weighting.has_weight(item, latest.year)
      and before.get_reported(item, latest) is none
      and moves_only_with_donors(weighting, before, item, latest, estimate)
  }

  claim are_sound(weighting, after)

  prove every month, made in after.estimated {
    every item, estimate in made {
      moves_only_with_donors(weighting, after, item, month, estimate)
    }
  } by {
    later_estimates_dont_matter(weighting, before, after, item, month, estimate)
  }
}
