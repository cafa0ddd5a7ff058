import random
import ./rates { Percent }
import ./testing/sample { month_at, prices_of, weighting_of }

test "new weights take over at December without a jump" {
  prices = prices_of(
    List.filled(12, [100, 100, 100]) + [[120, 100, 100], [120, 100, 100], [120, 100, 110]]
  )
  all = weighting_of([[1, 1, 2], [8, 1, 1]]).compile(Prices { reported: prices }, month_at(14))
  expect all["all"].levels[11..] == [100, 105, 105, 106.05]
  expect all["food"].levels[11..] == [100, 110, 110, 110]
}

test "an item that leaves has no levels, and one that returns goes on from its last" {
  prices = prices_of(List.filled_by(26, at => [100, 100 + at, 100]))
  milk = weighting_of([[1, 1, 1], [1, 0, 1], [1, 1, 1]])
    .compile(Prices { reported: prices }, month_at(25))["milk"]
  expect milk.levels[12] == 112 and milk.levels[13..24].all(level => level is none)
  expect milk.levels[24..] == [112, 112.903226]
}

test "a missing price is named" {
  var prices = prices_of(List.filled(3, [1, 1, 1]))
  _ = prices[month_at(1)].swap_remove("milk")
  expect weighting_of([[1, 1, 1]])
      .compile(Prices { reported: prices }, month_at(2)) fails MissingPrice(missing)
    and missing == MissingPrice { item: "milk", month: month_at(1) }
}

// A plain model, from the textbook's formulas, in floats.
data Model { weights: List<[Int; 3]>, prices: List<[Int; 3]> }

// What `part` of a year's basket costs in one of its months, if `whole` cost 1 at the link.
fn Model.cost(self, part: [Int], whole: [Int], year: Int, month: Int) -> F64 {
  (weights, link, now) = (@weights[year], @prices[12 * year], @prices[12 * year + month])
  part.sum(at => F64(weights[at]) * F64(now[at]) / F64(link[at]))
    / whole.sum(at => F64(weights[at]))
}

fn Model.level(self, part: [Int], at: Int) -> F64 {
  if at == 0 { return 100.0 }
  year = (at - 1) / 12
  @level(part, 12 * year) * @cost(part, part, year, at - 12 * year)
}

fn Model.monthly_contribution(self, part: [Int], at: Int) -> F64 {
  (all, year, month) = ([0, 1, 2], (at - 1) / 12, (at - 1) % 12 + 1)
  rise = @cost(part, all, year, month) - @cost(part, all, year, month - 1)
  100.0 * rise / @cost(all, all, year, month - 1)
}

fn Model.annual_contribution(self, part: [Int], at: Int) -> F64 {
  (all, year, month) = ([0, 1, 2], (at - 1) / 12, (at - 1) % 12 + 1)
  this_year = @cost(part, all, year, month) - @cost(part, all, year, 0)
  if year == 0 { return 100.0 * this_year }
  last_year = @cost(part, all, year - 1, 12) - @cost(part, all, year - 1, month)
  100.0 * (last_year + @cost(all, all, year - 1, 12) * this_year) / @cost(all, all, year - 1, month)
}

fn shown_for(breakdowns: [Breakdown], code: Str) -> Percent {
  if code == "all" { return breakdowns[0].total }
  part = breakdowns.flat_map(breakdown => breakdown.parts).first_where(it => it.code == code)
  part?.contribution else panic("{code} is left out")
}

type Months = Int where 1 <= it <= 38

test "levels and contributions match a plain model" (months: Months, seed: u64) {
  var rng = random.new(seed)
  model = Model {
    weights: List.filled_by(months.ceil_div(12), _ => [
      1 + rng.below(99),
      1 + rng.below(99),
      1 + rng.below(99),
    ]),
    prices: List.filled_by(months + 1, _ => [
      70 + rng.below(70),
      70 + rng.below(70),
      70 + rng.below(70),
    ]),
  }

  (weighting, reported, last) =
    (weighting_of(model.weights), prices_of(model.prices), month_at(months))
  prices = Prices { reported }
  all = weighting.compile(prices, last)
  monthly = weighting.explain(prices, all["all"].levels, last, 1)
  annual = weighting.explain(prices, all["all"].levels, last, 12)
  expect annual.is_empty() == (months < 12)

  parts: List<(Code, List<Int>)> = [
    ("all", [0, 1, 2]),
    ("food", [0, 1]),
    ("bread", [0]),
    ("milk", [1]),
    ("rent", [2]),
  ]
  for (code, part) in parts {
    for at, level in all[code].levels {
      expect level is some(known) and (F64(known) - model.level(part, at)).abs() < 0.00002
    }

    // Rounding to two places accounts for 0.005 of this.
    expect (F64(shown_for(monthly, code)) - model.monthly_contribution(part, months)).abs()
      < 0.00502
    if months >= 12 {
      expect (F64(shown_for(annual, code)) - model.annual_contribution(part, months)).abs()
        < 0.00502
    }
  }
}
