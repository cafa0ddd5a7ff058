// Finds the prices that a release lacks, and estimates them month by month.
part estimates_spec

import time { YearMonth }
import ./categories { Code }
import ./chain { Price, Weight }
import ./donors { Donor, Trend }
import ./index { Gaps, MissingPrice, PriceTable, Prices, Weighting }

const max_months_estimated = 12

// The prices that a release for `last` needs, and that haven't been reported.
pub fn find_gaps(weighting: Weighting, reported: PriceTable, last: YearMonth) -> Gaps {
  claim every code, lacks in result {
    every month, items in reported {
      not (items.has(code) and lacks.get(weighting.months_through(month)) == true)
    }
  }

  months = weighting.base().through(last)
  prove every at, month in months { weighting.months_through(month) == at }
  var gaps = Gaps()
  for code, _ in weighting.tree {
    lacks = months.map(month => {
      reported.get(month)?.get(code) is none and weighting.needs_price(last, code, month)
    })

    if lacks.has(true) { gaps[code] = lacks }
  }

  gaps
}

// The items whose gap in `month` has no price of either kind.
fn unfilled(weighting: Weighting, prices: Prices, month: YearMonth) -> List<Code> {
  weighting.gaps_in(month).filter(item => prices.get(item, month) is none)
}

// Estimates each of the weighting's gaps that has no reported price, where that can be done.
pub fn fill(weighting: Weighting, reported: PriceTable, last: YearMonth) -> Prices {
  claim identical(result.reported, reported) and are_sound(weighting, result)

  var prices = Prices { reported }
  months = weighting.base().through(last)
  prove every at, month in months { weighting.months_through(month) == at }
  for at, month in months {
    invariant identical(prices.reported, reported) and are_sound(weighting, prices)
    invariant every done, _ in prices.estimated { weighting.months_through(done) < at }

    wanted = unfilled(weighting, prices, month)
    if not wanted.is_empty() {
      spec before = prices
      prices.estimated[month] = estimate_month(weighting, prices, wanted, month)
      proof stay_sound(weighting, before, prices, month)
    }
  }

  prices
}

// Fills every gap, or fails with the earliest month's first code that can't be estimated.
pub fn complete(weighting: Weighting, reported: PriceTable, last: YearMonth) -> Prices {
  claim if succeeds {
    identical(result.reported, reported) and are_sound(weighting, result)
  }

  prices = fill(weighting, reported, last)
  for month in weighting.base().through(last) {
    if unfilled(weighting, prices, month).min() is some(item) { fail MissingPrice { item, month } }
  }

  prices
}

fn estimate_month(
  weighting: Weighting,
  prices: Prices,
  wanted: [Code],
  month: YearMonth,
) -> Map<Code, Price> {
  claim every item, estimate in result {
    wanted.has(item)
      and weighting.has_weight(item, month.year)
      and moves_only_with_donors(weighting, prices, item, month, estimate)
  }

  var made = Map<Code, Price>()
  weights = weighting.years.get(month.year - weighting.first_year) else return made
  trends = trends_by_group(weighting, prices, weights, month)
  for item in wanted {
    if not weights.has(item) or is_stale(prices, item, month) { continue }
    previous = prices.get(item, months_before(month, 1)) else continue
    above = categories.find(weighting.tree, item).ancestors
    nearest = above.last_where(group => trends.has(group)) else continue
    if trends[nearest].apply(previous) is some(price) { made[item] = price }
  }

  made
}

// Whether an item's last reported price is too old to estimate from.
fn is_stale(prices: Prices, item: Code, month: YearMonth) -> Bool {
  for back in 1..=max_months_estimated {
    if prices.get_reported(item, months_before(month, back)) is not none { return false }
  }

  true
}

// Totals the month's donors up the tree. A group that has none is left out.
fn trends_by_group(
  weighting: Weighting,
  prices: Prices,
  weights: Map<Code, Weight>,
  month: YearMonth,
) -> Map<Code, Trend> {
  proved require identical(weighting.years.get(month.year - weighting.first_year), some(weights))
  claim every group: Code {
    result.has(group) == has_donors(weighting, prices, group, month)
  }

  claim every group, trend in result {
    if donors_stand_still(weighting, prices, group, month) { trend.is_flat() }
  }

  var trends = Map<Code, Trend>()
  for item, weight in weights {
    invariant every group, trend in trends {
      has_donors(weighting, prices, group, month)
        and if donors_stand_still(weighting, prices, group, month) { trend.is_flat() }
    }

    invariant every other: Code {
      every group: Code {
        if is_donor(weighting, prices, other, group, month) {
          _rest.has(other) or trends.has(group)
        }
      }
    }

    donor = donor_of(prices, item, weight, month) else continue
    add_up(edit trends, categories.find(weighting.tree, item).ancestors, donor.trend())
  }

  trends
}

fn add_up(edit trends: Map<Code, Trend>, groups: [Code], own: Trend) {
  claim every group: Code {
    trends.has(group) == ((old trends).has(group) or groups.has(group))
  }

  claim every group, trend in trends {
    trend.is_flat()
      or (groups.has(group) and not own.is_flat())
      or ((old trends).get(group) is some(was) and not was.is_flat())
  }

  for group in groups { trends[group] = trends.get(group)?.plus(own) else own }
}

fn donor_of(prices: Prices, item: Code, weight: Weight, month: YearMonth) -> Donor? {
  Donor {
    weight,
    now: try prices.get_reported(item, month),
    before: try prices.get_reported(item, months_before(month, 1)),
    link: try prices.get(item, months_before(month, month.month)),
  }
}

fn months_before(month: YearMonth, count: Int) -> YearMonth {
  month.plus_months(-count) else panic("a year that has weights is well inside the calendar")
}
