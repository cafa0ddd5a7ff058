import random
import ./testing/sample { month_at, prices_of, weighting_of }

test "a bulletin has the headline, each category and their contributions" {
  prices = prices_of([[200, 100, 800], [220, 100, 816]])
  bulletin = build(weighting_of([[1, 1, 1]]), prices, month_at(1), "").bulletin
  expect bulletin.headline == Line {
    code: "all",
    name: "All items",
    parent: none,
    weight: 100,
    index: 104,
    monthly_change: 4,
    annual_change: none,
  }

  expect bulletin.categories.map(line => "{line.code} {line.weight} {line.monthly_change}")
    == ["bread 33.3333 10.00", "food 66.6667 5.00", "milk 33.3333 0.00", "rent 33.3333 2.00"]
  expect bulletin.monthly_contributions[0].parts.map(part => part.contribution) == [3.33, 0.67]
  expect bulletin.annual_contributions.is_empty()
}

test "an item that has left the basket still contributes to the annual change" {
  prices = prices_of(List.filled(12, [100, 100, 100]) + List.filled(2, [100, 130, 100]))
  built = build(weighting_of([[1, 1, 1], [1, 0, 1]]), prices, month_at(13), "")
  expect built.bulletin.headline.annual_change == 10
  expect built.bulletin.categories.map(line => line.code) == ["bread", "food", "rent"]
  expect built.bulletin.annual_contributions[1].parts.map(part => part.contribution) == [0, 10]
  expect built.histories["milk"].figures.weights == [33.3333, none]
}

type Months = Int where 1 <= it <= 26
type Cause = nothing | late_data | new_weights | both

fn draw_rows(edit rng: random.Rng, count: Int, low: Int, high: Int) -> List<[Int; 3]> {
  List.filled_by(count, _ => [
    low + rng.below(high - low),
    low + rng.below(high - low),
    low + rng.below(high - low),
  ])
}

// The second release adds a month, and corrects one earlier price, one year's weights, or both.
test "every revised level is accounted for, under its true cause" (
  months: Months,
  cause: Cause,
  seed: u64,
) {
  var rng = random.new(seed)
  (old_years, new_years) = (months.ceil_div(12), (months + 1).ceil_div(12))
  var weights = draw_rows(edit rng, new_years, 1, 99)
  var prices = draw_rows(edit rng, months + 2, 70, 140)
  first = build(weighting_of(weights[..old_years]), prices_of(prices), month_at(months), "")

  if cause is :late_data | :both { prices[rng.below(months + 1)][rng.below(3)] += 9 }
  between = build(first.weighting, prices_of(prices), month_at(months), "")
  if cause is :new_weights | :both { weights[rng.below(old_years)][rng.below(3)] += 9 }
  second = build(weighting_of(weights), prices_of(prices), month_at(months + 1), "", first)

  expect second.bulletin.revised_categories.is_empty() == (cause is :nothing)
  for code, history in second.histories {
    account = history.account()
    expect second.bulletin.revised_categories.has(code) == (account != Account {})
    for at in 0..=months {
      [before, middle, after] = [first, between, second].map(
        built => built.histories[code].figures.series.levels[at] else panic("no gaps")
      ) else panic("three releases")
      listed = account.months.first_where(row => row.month == month_at(at))?.index
      if listed is some(:changed(change)) {
        expect change.late_data == middle - before and change.new_weights == after - middle
        expect change.before == before and change.after == after
        expect cause is :late_data | :both or change.late_data == 0
        expect cause is :new_weights | :both or change.new_weights == 0
      } else {
        expect listed is none and before == middle and middle == after
      }
    }
  }
}

test "two items that each add 0.125 points are both shown as 0.13" {
  prices = prices_of([[800, 800, 800], [808, 803, 803]])
  bulletin = build(weighting_of([[1, 1, 1]]), prices, month_at(1), "").bulletin
  parts = bulletin.monthly_contributions.flat_map(group => group.parts)
  expect parts.map(part => "{part.code} {part.contribution}")
    == ["food 0.46", "rent 0.13", "bread 0.33", "milk 0.13"]
}

test "a correction is refused if the last release's estimate can't be made afresh" {
  var prices = prices_of(List.filled(2, [1, 1_000_000_000_000, 1]))
  _ = prices[month_at(1)].swap_remove("milk")
  var weighting = weighting_of([[1, 1, 1]])
  weighting.gaps = estimates.find_gaps(weighting, prices, month_at(1))
  first = build(weighting, prices, month_at(1), "")

  prices[month_at(1)]["bread"] = 2
  expect build(weighting_of([[1, 0, 1]]), prices, month_at(1), "", first) fails index.MissingPrice(
    missing
  ) and missing == index.MissingPrice { item: "milk", month: month_at(1) }
}

test "an estimated weight that rounds to 0 is still shown" {
  var prices = prices_of(List.filled(2, [1, 1, 1]))
  _ = prices[month_at(1)].swap_remove("milk")
  var weighting = weighting_of([[1_999_999, 1, 1]])
  weighting.gaps = estimates.find_gaps(weighting, prices, month_at(1))
  bulletin = build(weighting, prices, month_at(1), "").bulletin
  expect bulletin.headline.estimated_weight == 0
  expect bulletin.categories.map(line => line.estimated_weight) == [none, 0.0001, 100, none]
}
