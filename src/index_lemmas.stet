// What the proofs in index.stet know about a series while it's being built. None of this runs.
part of index

// Whether an item has a weight in the year, and its own prices from the December before.
spec fn Weighting.is_item_of(self, prices: Prices, year: Int, item: Item) -> Bool {
  @years.get(year - @first_year) is some(weights)
    and weights.has(item.code)
    and every month, price in item.prices {
      @price(prices, item.code, 12 * (year - @first_year) + month) == some(price)
    }
}

// Whether a series is right for its first `months`. A category leaves the basket for whole years,
// so one that returns in a December has no November to jump from.
spec fn Weighting.is_sound(
  self,
  prices: Prices,
  code: Code,
  levels: [Level?],
  months: Int,
) -> Bool {
  levels.size == months + 1
    and @has_no_jump(prices, code, levels)
    and if months > 0 and months % 12 == 0 and levels[months] is none { levels[months - 1] is none }
}

spec fn Weighting.are_sound(self, prices: Prices, all: Map<Code, Series>, months: Int) -> Bool {
  every code, series in all { @is_sound(prices, code, series.levels, months) }
}

// Whether each category has a series, from the base through the first `months`.
pub spec fn Weighting.run_for(self, all: Map<Code, Series>, months: Int) -> Bool {
  (every code: Code { all.has(code) == @tree.has(code) })
    and every _, series in all { @is_base(series.base) and series.levels.size == months + 1 }
}

spec fn is_extended(before: [Level?], after: [Level?], own: Basket?, months: Int) -> Bool {
  december = before.size - 1
  december >= 0
    and (if own is some(basket) { chain.follows(after, december, basket) })
    and (if chain.resumes_after_absences(before) { chain.resumes_after_absences(after) })
    and months > 0
    and after.size == before.size + months
    and (every at in 0..before.size {
      if at < december or before[at] is not none or own is none { after[at] == before[at] }
    })
    and every month in 1..=months {
      match own {
        none => after[december + month] is none
        some(basket) => after[december + month] is not none
          and if chain.prices_stand_still(basket, month) {
            after[december + month] == after[december + month - 1]
          }
      }
    }
}

proof fn stays_sound(
  weighting: Weighting,
  prices: Prices,
  code: Code,
  year: Int,
  before: [Level?],
  after: [Level?],
  own: Basket?,
  months: Int,
) {
  spec done = 12 * (year - weighting.first_year)

  require 1 <= months <= 12 and done >= 0
  require weighting.is_sound(prices, code, before, done)
  require is_extended(before, after, own, months)
  require if own is some(basket) {
    basket.months == months and every item in basket.items {
      weighting.is_item_of(prices, year, item) and weighting.is_under(item.code, code)
    }
  }

  claim weighting.is_sound(prices, code, after, done + months)
}

proof fn stays_chained(
  weighting: Weighting,
  prices: Prices,
  year: time.Year,
  last: YearMonth,
  before: [Level?],
  after: [Level?],
  basket: Basket,
) {
  require year >= weighting.first_year and before.size == 12 * (year - weighting.first_year) + 1
  require weighting.is_chained(prices, last, before, year)
  require is_extended(before, after, basket, basket.months)
  require weighting.basket(prices, year, last) returns found and identical(found, basket)
  claim weighting.is_chained(prices, last, after, year + 1)
}

spec fn items_at(found: Map<Code, List<Item>>, code: Code) -> [Item] { found.get(code) else [] }

// Whether each category has only items that are at or below it.
spec fn Weighting.are_filed(self, items: [Item], found: Map<Code, List<Item>>) -> Bool {
  every code, own in found {
    every item in own { items.has(item) and @is_under(item.code, code) }
  }
}
