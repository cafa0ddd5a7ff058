// The index itself. Within a year, a category's level is the weighted mean of how far each of its
// items has moved since last December. That December is the *link*: the new weights start from the
// level at which the old ones ended.
import ./categories { Code }

pub type Points = Decimal(6)

// Levels are published just as they're stored, so that anyone can reproduce a rate from them.
pub type Level = Points where 0.01 <= it <= 1_000_000_000

pub type Amount = Decimal(4)

// Only the ratios between an item's prices matter, and those between a year's weights.
pub type Price = Amount where 0 < it <= 1_000_000_000_000
pub type Weight = Amount where 0 < it <= 1_000_000_000_000

pub const base_level: Level = 100

// `prices` starts with the link December's, so January's is `prices[1]`.
pub data Item { code: Code, weight: Weight, prices: List<Price> }

// A category's items in one year, of which the first `months` have prices.
pub data Basket { items: List<Item>, months: Int }
  where 1 <= months <= 12
    and items.size > 0
    and every item in items { item.prices.size == months + 1 }

// A price has moved so far that its index wouldn't be a Level.
pub data OutOfRange { item: Code }

spec fn nearest(numerator: Int, denominator: Int) -> Int {
  if denominator > 0 { (2 * numerator + denominator) / (2 * denominator) } else { 0 }
}

spec fn price_in(item: Item, month: Int) -> Int {
  if 0 <= month < item.prices.size { item.prices[month].units } else { 0 }
}

// Where the index would be, in millionths of a point, if every item had moved as this one has.
spec fn moved(link: Level, item: Item, month: Int) -> Int {
  nearest(link.units * price_in(item, month), price_in(item, 0))
}

pub spec fn mean(link: Level, items: [Item], month: Int) -> Int {
  nearest(
    items.sum(item => item.weight.units * moved(link, item, month)),
    items.sum(item => item.weight.units),
  )
}

fn divide(numerator: i128, denominator: i128) -> i128 {
  require numerator >= 0, denominator > 0
  claim result == nearest(numerator, denominator)

  (2 * numerator + denominator) / (2 * denominator)
}

fn Item.level(self, link: Level, month: Int) -> Level {
  require 0 <= month < @prices.size
  claim if succeeds { result.units == moved(link, self, month) }

  units = divide(i128(link.units) * @prices[month].units, @prices[0].units)
  fitted = Int.of(units) else fail OutOfRange { item: @code }
  Level.of(Points.units(fitted)) else fail OutOfRange { item: @code }
}

fn Basket.total_weight(self) -> i128 { @items.sum(item => i128(item.weight.units)) }

fn Basket.weighted(self, link: Level, month: Int) -> i128 {
  require 0 <= month <= @months
  claim if succeeds {
    result == @items.sum(it => it.weight.units * moved(link, it, month))
  }

  var weighted: i128 = 0
  for item in @items {
    weighted += i128(item.weight.units) * item.level(link, month).units
  }

  weighted
}

pub fn Basket.level(self, link: Level, month: Int) -> Level {
  require 0 <= month <= @months
  claim if succeeds { result.units == mean(link, @items, month) }

  Points.units(Int(divide(@weighted(link, month), @total_weight())))
}

// Splits the index's move since month `first` among the items. It gives them their last prices one
// at a time, and each one's move is the step that the rounded index then takes. So the moves add
// up exactly, and those of any run of items are off by less than a millionth of a point in all.
pub fn Basket.moves(self, link: Level, first: Int) -> List<Points> {
  require 0 <= first <= @months
  claim if succeeds {
    result.size == @items.size
      and result.sum(move => move.units) == mean(link, @items, @months) - mean(link, @items, first)
  }

  total_weight = @total_weight()
  var moves = List<Points>(), weighted = @weighted(link, first)
  for at, item in @items {
    invariant weighted
      == @items.sum(it => it.weight.units * moved(link, it, first))
        - @items[..at].sum(it => it.weight.units * moved(link, it, first))
        + @items[..at].sum(it => it.weight.units * moved(link, it, @months))
    invariant moves.size == at
      and moves.sum(move => move.units)
        == nearest(weighted, total_weight) - mean(link, @items, first)

    before = divide(weighted, total_weight)
    weighted += i128(item.weight.units)
      * (item.level(link, @months).units - item.level(link, first).units)
    moves.push(Points.units(Int(divide(weighted, total_weight) - before)))
  }

  moves
}

pub spec fn prices_stand_still(basket: Basket, month: Int) -> Bool {
  every item in basket.items { price_in(item, month) == price_in(item, month - 1) }
}

proof fn starts_at_the_link(link: Level, basket: Basket) {
  claim mean(link, basket.items, 0) == link.units

  sum_scaled(
    basket.items,
    link.units,
    item => item.weight.units,
    item => item.weight.units * moved(link, item, 0),
  )
}

proof fn only_prices_move_it(link: Level, basket: Basket, month: Int) {
  claim if prices_stand_still(basket, month) {
    mean(link, basket.items, month) == mean(link, basket.items, month - 1)
  }
}

// Whether the levels from a December on are the basket's.
pub spec fn follows(levels: [Level?], december: Int, basket: Basket) -> Bool {
  0 <= december
    and december + basket.months < levels.size
    and levels[december] is some(link)
    and every month in 0..=basket.months {
      levels[december + month] is some(level) and level.units == mean(link, basket.items, month)
    }
}

// Whether a series has the same level on both sides of each *absence*, which is time out of the
// basket.
pub spec fn resumes_after_absences(levels: [Level?]) -> Bool {
  every back in 0..levels.size {
    every left in 0..back - 1 {
      if levels[left] is not none
          and levels[back] is not none
          and every at in left + 1..back { levels[at] is none } {
        levels[back] == levels[left]
      }
    }
  }
}

// The level at which a series left off, or 100 if it has never had one.
fn link_of(levels: [Level?]) -> Level {
  for at in reverse 0..levels.size {
    if levels[at] is some(level) { return level }
  }

  base_level
}

// Joins a year to a series that ends in the December before it. A category that wasn't in last
// year's basket has no level for that December, and is given its link there.
pub fn add_year(edit levels: List<Level?>, basket: Basket) {
  require levels.size > 0
  spec december = old levels.size - 1

  // The past is left alone.
  claim every at in 0..=december {
    if at < december or (old levels)[at] is not none { levels[at] == (old levels)[at] }
  }

  claim if succeeds {
    levels.size == old levels.size + basket.months and follows(levels, december, basket)
  }

  // Whatever the weights are, and whatever last year's were, only prices move the index.
  claim if succeeds {
    every month in 1..=basket.months {
      if prices_stand_still(basket, month) {
        levels[december + month] == levels[december + month - 1]
      }
    }
  }

  claim if succeeds and resumes_after_absences(old levels) { resumes_after_absences(levels) }

  link = link_of(levels)
  levels[levels.size - 1] = link
  for month in 1..basket.months + 1 { levels.push(basket.level(link, month)) }

  proof starts_at_the_link(link, basket)
  prove every month in 1..=basket.months {
    if prices_stand_still(basket, month) {
      mean(link, basket.items, month) == mean(link, basket.items, month - 1)
    }
  } by {
    only_prices_move_it(link, basket, month)
  }
}
