// Runs the chain for every category and every year.
part index_lemmas

import time { YearMonth }
import ./categories { Category, Code, headline }
import ./chain { Basket, Item, Level, Price, Weight }
import ./contributions { Breakdown, Move }
import ./rates
import ./series { Series }

// A *gap* is a price that's needed and wasn't reported. This has some items, and for each month
// from the base on, whether that item has one.
pub type Gaps = Map<Code, List<Bool>>

// All that goes into an index apart from its prices. `years` has the weights of each year from
// `first_year` on, and `tree` has their items and all that are above those. `gaps` says which
// prices it estimates. `version` says which formulas made its release, as reruns.stet describes,
// and is 0 if none was saved.
pub data Weighting {
  first_year: time.Year,
  years: List<Map<Code, Weight>>,
  tree: Map<Code, Category>,
  gaps: Gaps = Map(),
  version: Int = 0,
}

pub type PriceTable = Map<YearMonth, Map<Code, Price>>

// The reported prices are borrowed, since a release and the rerun of the one before it share them.
// Each has estimates of its own.
pub data Prices { reported: read PriceTable, estimated: PriceTable = Map() }

pub fn Prices.get_reported(self, item: Code, month: YearMonth) -> Price? {
  @reported.get(month)?.get(item)
}

pub fn Prices.get(self, item: Code, month: YearMonth) -> Price? {
  @get_reported(item, month) else @estimated.get(month)?.get(item)
}

pub data MissingPrice { item: Code, month: YearMonth }

fn december_before(year: time.Year) -> YearMonth { YearMonth { year: year - 1, month: 12 } }

// The month in which the index is 100.
pub fn Weighting.base(self) -> YearMonth { december_before(@first_year) }

// Whether a release of these weights, whose own month is `last`, needs an item's price in `month`.
pub fn Weighting.needs_price(self, last: YearMonth, item: Code, month: YearMonth) -> Bool {
  // Each year's weights use the prices from the December before through their own December.
  claim result == any at, weights in @years {
    weights.has(item)
      and 12 * at <= @months_through(month) <= min(12 * at + 12, @months_through(last))
  }

  is_link = month.month == 12 and @has_weight(item, month.year + 1)
  month <= last and (@has_weight(item, month.year) or is_link)
}

pub fn Weighting.has_gap(self, item: Code, month: YearMonth) -> Bool {
  @gaps.get(item) is some(lacks) and lacks.get(@base().months_until(month)) == true
}

pub fn Weighting.gaps_in(self, month: YearMonth) -> List<Code> {
  @gaps.keys().filter(item => @has_gap(item, month))
}

// A release doesn't use a price that it estimated, even if that's been reported since.
pub fn Weighting.uses_price(self, last: YearMonth, item: Code, month: YearMonth) -> Bool {
  claim result
    == (@needs_price(last, item, month) and @gaps.get(item)?.get(@months_through(month)) != true)

  @needs_price(last, item, month) and not @has_gap(item, month)
}

pub fn Weighting.has_weight(self, item: Code, year: Int) -> Bool {
  @years.get(year - @first_year) is some(weights) and weights.has(item)
}

// Whether every item that has a weight counts toward the headline, and just once.
pub fn Weighting.is_rooted(self) -> Bool {
  @years.all(weights => weights.all((item, _) => categories.is_under_headline(@tree, item)))
}

// Whether a series has no absences, and follows the whole basket of each year before `end`.
pub spec fn Weighting.is_chained(
  self,
  prices: Prices,
  last: YearMonth,
  levels: [Level?],
  end: Int,
) -> Bool {
  (levels.size == 1 or every level in levels { level is not none }) and every year: time.Year {
    if @first_year <= year < end {
      if @basket(prices, year, last) returns basket {
        chain.follows(levels, 12 * (year - @first_year), basket)
      }
    }
  }
}

pub spec fn Weighting.is_base(self, month: YearMonth) -> Bool {
  month.year == @first_year - 1 and month.month == 12
}

pub spec fn Weighting.months_through(self, last: YearMonth) -> Int {
  12 * (last.year - @first_year) + last.month
}

// An item's price `at` months after the base.
spec fn Weighting.price(self, prices: Prices, item: Code, at: Int) -> Price? {
  (year, month) = (@first_year + (at + 11) / 12 - 1, (at + 11) % 12 + 1)
  if at < 0 or not 0 <= year <= 9999 { return none }
  prices.get(item, YearMonth { year, month })
}

pub spec fn Weighting.is_under(self, item: Code, code: Code) -> Bool {
  item == code or (@tree.get(item) is some(category) and category.ancestors.has(code))
}

// Whether all of a category's items cost what they did the month before.
pub spec fn Weighting.prices_stand_still(self, prices: Prices, code: Code, at: Int) -> Bool {
  @years.get((at - 1) / 12) is some(weights) and every item, _ in weights {
    if @is_under(item, code) { @price(prices, item, at) == @price(prices, item, at - 1) }
  }
}

// Whether a category's level moves only in months when one of its prices does, and never by leaving
// the basket and returning.
pub spec fn Weighting.has_no_jump(self, prices: Prices, code: Code, levels: [Level?]) -> Bool {
  chain.resumes_after_absences(levels) and every at in 1..levels.size {
    if levels[at - 1] is not none
        and levels[at] is not none
        and @prices_stand_still(prices, code, at) {
      levels[at] == levels[at - 1]
    }
  }
}

// Every item of one year, with its prices up to `last`. Each group's items are together, so that
// `Basket.moves` is as exact for a group as for an item.
fn Weighting.basket(self, prices: Prices, year: time.Year, last: YearMonth) -> Basket {
  require year >= @first_year
  claim if succeeds {
    result.months == if year == last.year { last.month } else { 12 }
  }

  claim if succeeds {
    every item in result.items { @is_item_of(prices, year, item) }
  }

  months =
    december_before(year).through(if year == last.year { last } else { december_before(year + 1) })
  prove every at, month in months { 12 * month.year + month.month == 12 * year + at }
  prove every code: Code {
    every at, month in months {
      @price(prices, code, 12 * (year - @first_year) + at) == prices.get(code, month)
    }
  }

  var items = List<Item>()
  for code, weight in @years[year - @first_year] {
    invariant every item in items { @is_item_of(prices, year, item) }

    items.push(Item { code, weight, prices: months.map(month => price_of(prices, code, month)) })
  }

  sorted = items.sorted_by(item => (categories.find(@tree, item.code).ancestors[..], item.code[..]))
  Basket { items: sorted, months: months.size - 1 }
}

fn price_of(prices: Prices, item: Code, month: YearMonth) -> Price {
  claim if succeeds { prices.get(item, month) == some(result) }

  prices.get(item, month) else fail MissingPrice { item, month }
}

// The items at or below each category, for the categories that have any.
fn Weighting.by_category(self, items: [Item]) -> Map<Code, List<Item>> {
  claim @are_filed(items, result)
  claim if items.size > 0
      and every item in items { categories.is_under_headline(@tree, item.code) } {
    result.get(headline) is some(own) and own == items
  }

  var found = Map<Code, List<Item>>()
  for done, item in items {
    invariant @are_filed(items, found)
    invariant if every it in items { categories.is_under_headline(@tree, it.code) } {
      items_at(found, headline) == items[..done]
    }

    above = categories.find(@tree, item.code).ancestors
    for at, code in above {
      invariant @are_filed(items, found)
      invariant if every it in items { categories.is_under_headline(@tree, it.code) } {
        items_at(found, headline)
          == if above[..at].count(it => it == headline) == 0 {
            items[..done]
          } else {
            items[..done] + [item]
          }
      }

      found.get_or_insert(code, []).push(item)
    }

    found.get_or_insert(item.code, []).push(item)
  }

  found
}

// Adds a year to one category's series. It has no basket if none of its items has a weight.
fn extend(edit levels: List<Level?>, own: Basket?, months: Int) {
  require levels.size > 0, months > 0
  require own is none or own?.months == months
  claim if succeeds { is_extended(old levels, levels, own, months) }

  if own is some(basket) {
    chain.add_year(edit levels, basket)
  } else {
    levels.grow_by(months, none)
  }
}

// Adds a year to every category's series. If none of them had a jump, none has one afterward.
pub fn Weighting.add_year(
  self,
  edit all: Map<Code, Series>,
  prices: Prices,
  year: time.Year,
  last: YearMonth,
) {
  spec done = 12 * (year - @first_year)
  spec added = if year == last.year { last.month } else { 12 }
  spec was_sound = @are_sound(prices, old all, done)
  proved require @run_for(all, done)
  proved require @is_rooted()
    and all.get(headline) is some(top)
    and @is_chained(prices, last, top.levels, year)
  claim if succeeds { @run_for(all, done + added) }
  claim if succeeds and was_sound { @are_sound(prices, all, done + added) }
  claim if succeeds {
    all.get(headline) is some(top) and @is_chained(prices, last, top.levels, year + 1)
  }

  whole = @basket(prices, year, last)
  months = whole.months
  var members = @by_category(whole.items)
  for code, _ in @tree {
    invariant every other: Code { all.has(other) == @tree.has(other) }
    invariant every other, series in all {
      reached = if _rest.has(other) { done } else { done + added }
      @is_base(series.base)
        and series.levels.size == reached + 1
        and if was_sound { @is_sound(prices, other, series.levels, reached) }
    }

    invariant every other, own in members {
      every item in own {
        @is_item_of(prices, year, item) and @is_under(item.code, other)
      }
    }

    invariant if _rest.has(headline) { members.get(headline) is some(own) and own == whole.items }
    invariant all.get(headline) is some(top)
      and @is_chained(prices, last, top.levels, if _rest.has(headline) { year } else { year + 1 })

    own = if take members.swap_remove(code) is some(found) {
      some(Basket { items: found, months })
    } else {
      none
    }

    spec before = all[code].levels
    extend(edit all[code].levels, own, months)
    proof if was_sound {
      stays_sound(self, prices, code, year, before, all[code].levels, own, months)
    }

    proof if code == headline {
      stays_chained(self, prices, year, last, before, all[code].levels, whole)
    }
  }
}

// A series for each category, with the base month and no level yet.
pub fn Weighting.empty_series(self) -> Map<Code, Series> {
  claim @run_for(result, 0) and every _, series in result { series.levels[0] is none }

  var all = Map<Code, Series>()
  for code, _ in @tree { all[code] = Series { base: @base(), levels: [none] } }
  all
}

// Returns each category's series, from the base month through `last`.
pub fn Weighting.compile(self, prices: Prices, last: YearMonth) -> Map<Code, Series> {
  require last.year == @first_year + @years.size - 1, @years.size > 0
  require @is_rooted(), @tree.has(headline)
  claim if succeeds {
    result.get(headline) is some(top) and @is_chained(prices, last, top.levels, last.year + 1)
  }

  claim if succeeds {
    every code: Code { result.has(code) == @tree.has(code) }
  }

  claim if succeeds {
    every code, series in result {
      @is_base(series.base)
        and series.levels.size == @months_through(last) + 1
        and @has_no_jump(prices, code, series.levels)
    }
  }

  var all = @empty_series()
  for year in @first_year..last.year + 1 {
    invariant @are_sound(prices, all, min(12 * (year - @first_year), @months_through(last)))

    @add_year(edit all, prices, year, last)
  }

  all
}

// How many points each item added to the headline in one year, after its month `first`.
fn moves_in(basket: Basket, link: Level, first: Int) -> List<Move> {
  require 0 <= first <= basket.months
  claim if succeeds {
    result.size == basket.items.size
      and (every at, move in result { move.code == basket.items[at].code })
      and result.sum(move => move.points.units)
        == chain.mean(link, basket.items, basket.months) - chain.mean(link, basket.items, first)
  }

  points = basket.moves(link, first)
  var moves = List<Move>()
  for at, item in basket.items { moves.push(Move { code: item.code, points: points[at] }) }

  moves
}

// Explains the headline's change over its last `months`, or returns nothing if it's younger than
// that. A period that crosses a December is cut there, and each piece is measured with its own
// year's weights (Ribe's method).
pub fn Weighting.explain(
  self,
  prices: Prices,
  levels: [Level?],
  last: YearMonth,
  months: Int,
) -> List<Breakdown> {
  require months > 0
  proved require @is_rooted() and levels.size == @months_through(last) + 1
  proved require @is_chained(prices, last, levels, last.year + 1)
  claim if succeeds and months >= levels.size { result.is_empty() }
  claim if succeeds and months < levels.size {
    result.first() is some(top)
      and top.code == headline
      and levels[levels.size - 1 - months] is some(start)
      and levels[levels.size - 1] is some(end)
      and top.total.units == rates.rounded(end.units - start.units, start)
  }

  from = levels.size - 1 - months
  if from < 0 { return [] }
  start = level_in(levels, from)
  var moves = List<Move>()
  for year in @first_year + from / 12..last.year + 1 {
    invariant every move in moves { categories.is_under_headline(@tree, move.code) }
    invariant moves.size > 0 or year == @first_year + from / 12
    invariant levels[min(max(from, 12 * (year - @first_year)), levels.size - 1)] is some(reached)
      and moves.sum(move => move.points.units) == reached.units - start.units

    december = 12 * (year - @first_year)
    basket = @basket(prices, year, last)
    moves.append(moves_in(basket, level_in(levels, december), max(from - december, 0)))
  }

  contributions.break_down(@tree, start, moves)
}

fn level_in(levels: [Level?], at: Int) -> Level {
  levels[at] else panic("the headline is never out of the basket")
}
