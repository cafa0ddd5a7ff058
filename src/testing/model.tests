// A plain model of a drawn index, from the textbook's formulas, in floats. Its items join, leave,
// return and move. Months are counted from the base, and years from the first.
import random { Rng }
import ../categories { Code }
import ../chain { Amount, Price, Weight }
import ../draft { Draft }
import ./sample { month_at }

pub const years = 4
pub const items: List<Code> = ["bread", "fuel", "milk", "rent", "tea"]
pub const groups: List<Code> = ["all", "food", "dairy", "0-home"]

// A month that a release can be for.
pub type Month = Int where 1 <= it <= 12 * years

// `weights` is by year and `prices` by month, and then both are by item. A weight of 0 leaves its
// item out of that year. `gaps` has the item and month of each price that hasn't been reported, and
// `estimates` are in ten-thousandths.
pub data Model {
  parents: List<Code>,
  weights: List<List<Int>>,
  prices: List<List<Int>>,
  gaps: Set<(Int, Int)> = Set(),
  estimates: Map<(Int, Int), Int> = Map(),
}

pub fn draw_parent(edit rng: Rng) -> Code { groups[rng.below(groups.size)] }

pub fn draw_price(edit rng: Rng) -> Int { 70 + rng.below(70) }

pub fn draw_weights(edit rng: Rng) -> List<Int> {
  var weights = items.map(_ => if rng.below(3) == 0 { 0 } else { 1 + rng.below(99) })
  if weights.sum() == 0 { weights[rng.below(items.size)] = 1 }
  weights
}

pub fn draw(edit rng: Rng) -> Model {
  var prices: List<List<Int>> = [items.map(_ => draw_price(edit rng))]
  for at in 0..12 * years {
    stands_still = rng.below(3) == 0
    prices.push(prices[at].map(price => if stands_still { price } else { draw_price(edit rng) }))
  }

  Model {
    parents: items.map(_ => draw_parent(edit rng)),
    weights: List.filled_by(years, _ => draw_weights(edit rng)),
    prices,
  }
}

// Some prices are late, and some are missing for a season or for over a year.
pub fn Model.draw_gaps(edit self, edit rng: Rng) {
  for _ in 0..=rng.below(30) {
    (item, from) = (rng.below(items.size), rng.below(12 * years + 1))
    length = if rng.below(4) == 0 { 1 + rng.below(15) } else { 1 }
    for at in from..min(from + length, 12 * years + 1) { @gaps.add((item, at)) }
  }
}

// An index that can be released, if need be with estimates.
pub fn draw_releasable(edit rng: Rng, has_gaps: Bool) -> Model {
  var world = draw(edit rng)
  if has_gaps { world.draw_gaps(edit rng) }
  world.report_the_rest()
  world
}

// Every level is 100 until the last month, when each price moves by some eighths of a percent. So
// ties are common, and whole numbers give the exact answer.
pub fn draw_ties(edit rng: Rng, last: Int) -> Model {
  var world = draw(edit rng)
  world.weights = List.filled(years, items.map(_ => 1 + rng.below(2)))
  world.prices = List.filled(last, items.map(_ => 800)) + [items.map(_ => 790 + rng.below(21))]
  world
}

// What the analysts do between two releases.
pub type Edit =
  | late_price
  | gaps_reported
  | new_weights
  | drop_or_add_item
  | move_item
  | next_month
  | next_year

pub type Edits = List<Edit> where it.size <= 3

pub fn Model.apply(edit self, edit last: Int, change: Edit, edit rng: Rng) {
  (item, year) = (rng.below(items.size), rng.below(year_of(last) + 1))
  match change {
    :late_price => @prices[rng.below(last + 1)][item] = draw_price(edit rng)
    :gaps_reported => @gaps.retain(_ => rng.below(2) == 0)
    :new_weights => @weights[year] = draw_weights(edit rng)
    :drop_or_add_item => {
      edit weights = @weights[year]
      is_dropped = 0 < weights[item] < weights.sum()
      weights[item] = if is_dropped { 0 } else { 1 + rng.below(99) }
    }
    :move_item => @parents[item] = draw_parent(edit rng)
    :next_month => last = min(last + 1, 12 * years)
    :next_year => last = min(last + 12, 12 * years)
  }
}

pub fn Model.is_reported(self, item: Int, at: Int) -> Bool { not @gaps.has((item, at)) }

pub fn year_of(at: Int) -> Int { (at - 1) / 12 }

// The draft has the prices and the weights through month `last`.
pub fn Model.draft(self, last: Int = 12 * years) -> Draft {
  var draft = Draft.new()
  for group in groups[1..] {
    draft.set_category(group, "A group", :group, @parent(group) else "all")
  }

  for item, code in items { draft.set_category(code, "An item", :item, @parents[item]) }
  for year in 0..=year_of(last) {
    var weights = Map<Code, Weight>()
    for item, weight in @weights[year] {
      if weight > 0 { weights[items[item]] = Amount(weight) }
    }

    draft.set_weights(2025 + year, weights)
  }

  for at in 0..=last {
    var prices = Map<Code, Price?>()
    for item, price in @prices[at] {
      if @is_reported(item, at) { prices[items[item]] = some(Amount(price)) }
    }

    _ = draft.change_prices(month_at(at), prices)
  }

  draft
}

pub fn Model.parent(self, code: Code) -> Code? {
  if items.find(code) is some(item) { return @parents[item] }
  if code == "all" { none } else if code == "dairy" { "food" } else { "all" }
}

fn Model.is_under(self, code: Code, top: Code) -> Bool {
  code == top or (@parent(code) is some(parent) and @is_under(parent, top))
}

pub fn Model.basket(self, code: Code, year: Int) -> List<Int> {
  List
    .filled_by(items.size, item => item)
    .filter(item => @weights[year][item] > 0 and @is_under(items[item], code))
}

// Whether a release whose month is `last` needs an item's price in month `at`.
pub fn Model.needs_price(self, item: Int, at: Int, last: Int) -> Bool {
  for year in 0..=year_of(last) {
    if @weights[year][item] > 0 and 12 * year <= at <= min(12 * year + 12, last) { return true }
  }

  false
}

pub fn Model.uses_price(self, item: Int, at: Int, last: Int) -> Bool {
  @needs_price(item, at, last) and @is_reported(item, at)
}

// A price, reported or estimated, in ten-thousandths.
fn Model.price(self, item: Int, at: Int) -> Int? {
  if @is_reported(item, at) { 10_000 * @prices[at][item] } else { @estimates.get((item, at)) }
}

fn Model.known_price(self, item: Int, at: Int) -> Int { @price(item, at) else panic("it has one") }

fn Model.donors_under(self, group: Code, at: Int) -> List<Int> {
  @basket(group, year_of(at)).filter(item => {
    @is_reported(item, at)
      and @is_reported(item, at - 1)
      and @price(item, 12 * year_of(at)) is not none
  })
}

fn Model.sum_of_relatives(self, donors: [Int], year: Int, at: Int) -> Int {
  donors.sum(item => {
    relative = @known_price(item, at).mul_div(100_000_000, @known_price(item, 12 * year), :half_up)
    @weights[year][item] * (relative else panic("drawn prices are small"))
  })
}

// This is in whole numbers, since a float could round a tie the wrong way.
fn Model.estimate_of(self, item: Int, at: Int) -> Int? {
  year = year_of(at)
  if at == 0 or @weights[year][item] == 0 { return none }
  if List.filled_by(12, back => at - 1 - back).all(month => @estimates.has((item, month))) {
    return none
  }

  var group = copy @parents[item]
  while @donors_under(group, at).is_empty() { group = try @parent(group) }
  donors = @donors_under(group, at)
  (now, before) = (@sum_of_relatives(donors, year, at), @sum_of_relatives(donors, year, at - 1))
  (try @price(item, at - 1)).mul_div(now, before, :half_up)
}

// Makes every estimate that can be made, afresh.
pub fn Model.estimate(edit self) {
  @estimates = Map()
  for (item, at) in @gaps.keys().sorted_by(gap => gap.1) {
    if @estimate_of(item, at) is some(units) { @estimates[(item, at)] = units }
  }
}

// Reports the earliest price that's needed and can't be estimated, until there are no more of
// those.
pub fn Model.report_the_rest(edit self) {
  @estimate()
  while @first_unestimated(12 * years) is some(gap) {
    _ = @gaps.swap_remove(gap)
    @estimate()
  }
}

pub fn Model.first_unestimated(self, last: Int) -> (Int, Int)? {
  @gaps.keys()
    .filter(((item, at)) => @needs_price(item, at, last) and @price(item, at) is none)
    .min_by(((item, at)) => (at, item))
}

// What a category's items cost in month `at`, if they cost their weights in the year's link month.
fn Model.cost(self, code: Code, year: Int, at: Int) -> F64 {
  @basket(code, year).sum(item => {
    F64(@weights[year][item]) * F64(@known_price(item, at)) / F64(@known_price(item, 12 * year))
  })
}

fn Model.growth(self, code: Code, year: Int, at: Int) -> F64 {
  @cost(code, year, at) / @cost(code, year, 12 * year)
}

// The level in a release whose month is `last`.
pub fn Model.level(self, code: Code, at: Int, last: Int) -> F64? {
  if at > 0 and not @basket(code, year_of(at)).is_empty() {
    return (try @level(code, 12 * year_of(at), last)) * @growth(code, year_of(at), at)
  }

  joins = at % 12 == 0 and at < last and not @basket(code, at / 12).is_empty()
  if not joins { return none }
  for year in reverse 0..at / 12 {
    if not @basket(code, year).is_empty() { return @level(code, 12 * (year + 1), last) }
  }

  100.0
}

pub fn Model.weight(self, code: Code, year: Int) -> F64? {
  if @basket(code, year).is_empty() { return none }
  100.0 * @cost(code, year, 12 * year) / @cost("all", year, 12 * year)
}

pub fn Model.estimated_weight(self, code: Code, at: Int) -> F64? {
  (weights, basket) = (@weights[year_of(at)], @basket(code, year_of(at)))
  estimated = basket.filter(item => @estimates.has((item, at)))
  if estimated.is_empty() { return none }
  100.0 * F64(estimated.sum(item => weights[item])) / F64(basket.sum(item => weights[item]))
}

// The percentage points that a category added to the headline after month `from`, or none if it was
// out of the basket all that time.
pub fn Model.contribution(self, code: Code, from: Int, last: Int) -> F64? {
  var points: F64? = none
  for at in from + 1..=last {
    year = year_of(at)
    if @basket(code, year).is_empty() { continue }
    rise = (@cost(code, year, at) - @cost(code, year, at - 1)) / @cost("all", year, 12 * year)
    points = (points else 0.0) + (try @level("all", 12 * year, last)) * rise
  }

  100.0 * (try points) / (try @level("all", from, last))
}
