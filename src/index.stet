// Runs the chain for every category and every year.
import time { YearMonth }
import ./categories { Category, Code }
import ./chain { Basket, Item, Level, Price, Weight }
import ./contributions { Breakdown, Move }
import ./series { Series }

// All that goes into an index apart from its prices. `years` has the weights of each year from
// `first_year` on, and `tree` has their items and all that are above those.
pub data Weighting {
  first_year: time.Year,
  years: List<Map<Code, Weight>>,
  tree: Map<Code, Category>,
}

pub type Prices = Map<YearMonth, Map<Code, Price>>

pub data MissingPrice { item: Code, month: YearMonth }

fn december_before(year: time.Year) -> YearMonth { YearMonth { year: year - 1, month: 12 } }

// The month in which the index is 100.
pub fn Weighting.base(self) -> YearMonth { december_before(@first_year) }

// Every item of one year, in the order of their codes, with its prices up to `last`.
fn Weighting.basket(self, prices: Prices, year: time.Year, last: YearMonth) -> Basket {
  months =
    december_before(year).through(if year == last.year { last } else { december_before(year + 1) })
  var items = List<Item>()
  for code, weight in @years[year - @first_year] {
    items.push(Item { code, weight, prices: months.map(month => price_of(prices, code, month)) })
  }

  Basket { items: items.sorted_by(item => item.code[..]), months: months.size - 1 }
}

fn price_of(prices: Prices, item: Code, month: YearMonth) -> Price {
  of_month = prices.get(month) else fail MissingPrice { item, month }
  of_month.get(item) else fail MissingPrice { item, month }
}

// The items at or below each category, for the categories that have any.
fn Weighting.by_category(self, items: [Item]) -> Map<Code, List<Item>> {
  var found = Map<Code, List<Item>>()
  for item in items {
    for code in categories.find(@tree, item.code).ancestors + [item.code] {
      found.get_or_insert(code, []).push(item)
    }
  }

  found
}

// Returns each category's series, from the base month through `last`.
pub fn Weighting.compile(self, prices: Prices, last: YearMonth) -> Map<Code, Series> {
  require last.year == @first_year + @years.size - 1

  var all = Map<Code, Series>()
  for code, _ in @tree { all[code] = Series { base: @base(), levels: [none] } }
  for year in @first_year..=last.year {
    Basket { items, months } = @basket(prices, year, last)
    var members = @by_category(items)
    for code, _ in @tree {
      edit levels = all[code].levels
      match take members.swap_remove(code) {
        some(own) => chain.add_year(edit levels, Basket { items: own, months })
        none => levels.grow_by(months, none)
      }
    }
  }

  all
}

// Explains the headline's change over its last `months`, or returns nothing if it's younger than
// that. A period that crosses a December is cut there, and each piece is measured with its own
// year's weights (Ribe's method).
pub fn Weighting.explain(self, prices: Prices, headline: Series, months: Int) -> List<Breakdown> {
  require months > 0

  if months >= headline.levels.size { return [] }
  (from, to) = (headline.month_at(headline.levels.size - 1 - months), headline.last_month())
  (start, end) = (level_in(headline, from), level_in(headline, to))
  var moves = List<Move>()
  for year in from.year..=to.year {
    first = if year == from.year { from.month } else { 0 }
    if first == 12 { continue }
    basket = @basket(prices, year, to)
    link = level_in(headline, december_before(year))
    (before, after) = (basket.shares(link, first), basket.shares(link, basket.months))
    for at, item in basket.items {
      moves.push(Move { code: item.code, points: after[at] - before[at] })
    }
  }

  if moves.sum(move => move.points) != end - start {
    panic("the items' moves aren't the headline's")
  }

  contributions.break_down(@tree, start, moves)
}

fn level_in(headline: Series, month: YearMonth) -> Level {
  headline.level(month) else panic("the headline has no gaps")
}
