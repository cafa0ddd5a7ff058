// What the proofs in index.stet know about a series while it's being built. None of this runs.
part of index

// Whether an item has a weight in the year, and its own prices from the December before.
spec fn Weighting.is_item_of(self, prices: Prices, year: Int, item: Item) -> Bool {
  @years.get(year - @first_year) is some(weights)
    and weights.has(item.code)
    and every month, price in item.prices {
      @price(prices, item.code, 12 * (year - @first_year) + month) == some(price)
    }
}

// Whether a series is right for its first `months`. A category leaves the basket for whole years,
// so one that starts again from 100 in a December has no November to jump from.
spec fn Weighting.is_sound(
  self,
  prices: Prices,
  code: Code,
  levels: [Level?],
  months: Int,
) -> Bool {
  levels.size == months + 1
    and @has_no_jump(prices, code, levels)
    and if months > 0 and months % 12 == 0 and levels[months] is none { levels[months - 1] is none }
}

spec fn Weighting.are_sound(self, prices: Prices, all: Map<Code, Series>, months: Int) -> Bool {
  (every code: Code { all.has(code) == @tree.has(code) }) and every code, series in all {
    @is_base(series.base) and @is_sound(prices, code, series.levels, months)
  }
}

spec fn is_extended(before: [Level?], after: [Level?], own: Basket?, months: Int) -> Bool {
  december = before.size - 1
  december >= 0
    and months > 0
    and after.size == before.size + months
    and (every at in 0..before.size {
      if at < december or before[at] is not none or own is none { after[at] == before[at] }
    })
    and every month in 1..=months {
      match own {
        none => after[december + month] is none
        some(basket) => after[december + month] is not none
          and if chain.prices_stand_still(basket, month) {
            after[december + month] == after[december + month - 1]
          }
      }
    }
}

proof fn stays_sound(
  weighting: Weighting,
  prices: Prices,
  code: Code,
  year: Int,
  before: [Level?],
  after: [Level?],
  own: Basket?,
  months: Int,
) {
  spec done = 12 * (year - weighting.first_year)

  require 1 <= months <= 12 and done >= 0
  require weighting.is_sound(prices, code, before, done) and is_extended(before, after, own, months)
  require if own is some(basket) {
    basket.months == months and every item in basket.items {
      weighting.is_item_of(prices, year, item) and weighting.is_under(item.code, code)
    }
  }

  claim weighting.is_sound(prices, code, after, done + months)
}
