// A plain model of a drawn index, from the textbook's formulas, in floats. Its items join, leave,
// return and move. Months are counted from the base, and years from the first.
import random { Rng }
import ./categories { Code }
import ./chain { Amount, Price, Weight }
import ./draft { Draft }
import ./sample { month_at }

pub const years = 4
pub const items: List<Code> = ["bread", "fuel", "milk", "rent", "tea"]
pub const groups: List<Code> = ["all", "food", "dairy", "0-home"]

// `weights` is by year and `prices` by month, and then both are by item. A weight of 0 leaves its
// item out of that year.
pub data Model { parents: List<Code>, weights: List<List<Int>>, prices: List<List<Int>> }

pub fn draw_parent(edit rng: Rng) -> Code { groups[rng.below(groups.size)] }

pub fn draw_price(edit rng: Rng) -> Int { 70 + rng.below(70) }

pub fn draw_weights(edit rng: Rng) -> List<Int> {
  var weights = items.map(_ => if rng.below(3) == 0 { 0 } else { 1 + rng.below(99) })
  if weights.sum() == 0 { weights[rng.below(items.size)] = 1 }
  weights
}

pub fn draw(edit rng: Rng) -> Model {
  var prices: List<List<Int>> = [items.map(_ => draw_price(edit rng))]
  for at in 0..12 * years {
    stands_still = rng.below(3) == 0
    prices.push(prices[at].map(price => if stands_still { price } else { draw_price(edit rng) }))
  }

  Model {
    parents: items.map(_ => draw_parent(edit rng)),
    weights: List.filled_by(years, _ => draw_weights(edit rng)),
    prices,
  }
}

pub fn year_of(at: Int) -> Int { (at - 1) / 12 }

// The draft has the prices and the weights through month `last`.
pub fn Model.draft(self, last: Int = 12 * years) -> Draft {
  var draft = Draft.new()
  for group in groups[1..] {
    draft.set_category(group, "A group", :group, @parent(group) else "all")
  }

  for item, code in items { draft.set_category(code, "An item", :item, @parents[item]) }
  for year in 0..=year_of(last) {
    var weights = Map<Code, Weight>()
    for item, weight in @weights[year] {
      if weight > 0 { weights[items[item]] = Amount(weight) }
    }

    draft.set_weights(2025 + year, weights)
  }

  for at in 0..=last {
    var prices = Map<Code, Price?>()
    for item, price in @prices[at] { prices[items[item]] = some(Amount(price)) }
    _ = draft.change_prices(month_at(at), prices)
  }

  draft
}

pub fn Model.parent(self, code: Code) -> Code? {
  if items.find(code) is some(item) { return @parents[item] }
  if code == "all" { none } else if code == "dairy" { "food" } else { "all" }
}

fn Model.is_under(self, code: Code, top: Code) -> Bool {
  code == top or (@parent(code) is some(parent) and @is_under(parent, top))
}

pub fn Model.basket(self, code: Code, year: Int) -> List<Int> {
  List
    .filled_by(items.size, item => item)
    .filter(item => @weights[year][item] > 0 and @is_under(items[item], code))
}

// Whether a release whose month is `last` uses an item's price in month `at`.
pub fn Model.uses_price(self, item: Int, at: Int, last: Int) -> Bool {
  for year in 0..=year_of(last) {
    if @weights[year][item] > 0 and 12 * year <= at <= min(12 * year + 12, last) { return true }
  }

  false
}

// What a category's items cost in month `at`, if they cost their weights in the year's link month.
fn Model.cost(self, code: Code, year: Int, at: Int) -> F64 {
  @basket(code, year).sum(item => {
    F64(@weights[year][item]) * F64(@prices[at][item]) / F64(@prices[12 * year][item])
  })
}

fn Model.growth(self, code: Code, year: Int, at: Int) -> F64 {
  @cost(code, year, at) / @cost(code, year, 12 * year)
}

// The level in a release whose month is `last`.
pub fn Model.level(self, code: Code, at: Int, last: Int) -> F64? {
  if at > 0 and not @basket(code, year_of(at)).is_empty() {
    return (try @level(code, 12 * year_of(at), last)) * @growth(code, year_of(at), at)
  }

  joins = at % 12 == 0 and at < last and not @basket(code, at / 12).is_empty()
  if not joins { return none }
  for year in reverse 0..at / 12 {
    if not @basket(code, year).is_empty() { return @level(code, 12 * (year + 1), last) }
  }

  100.0
}

pub fn Model.weight(self, code: Code, year: Int) -> F64? {
  if @basket(code, year).is_empty() { return none }
  100.0 * @cost(code, year, 12 * year) / @cost("all", year, 12 * year)
}

// The percentage points that a category added to the headline after month `from`, or none if it was
// out of the basket all that time.
pub fn Model.contribution(self, code: Code, from: Int, last: Int) -> F64? {
  var points: F64? = none
  for at in from + 1..=last {
    year = year_of(at)
    if @basket(code, year).is_empty() { continue }
    rise = (@cost(code, year, at) - @cost(code, year, at - 1)) / @cost("all", year, 12 * year)
    points = (points else 0.0) + (try @level("all", 12 * year, last)) * rise
  }

  100.0 * (try points) / (try @level("all", from, last))
}
