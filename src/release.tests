import ./testing/sample { month_at, prices_of, weighting_of }

test "a bulletin has the headline, each category and their contributions" {
  prices = prices_of([[200, 100, 800], [220, 100, 816]])
  bulletin = build(weighting_of([[1, 1, 1]]), prices, month_at(1), "").bulletin
  expect bulletin.headline == Line {
    code: "all",
    name: "All items",
    parent: none,
    weight: 100,
    index: 104,
    monthly_change: 4,
    annual_change: none,
  }

  expect bulletin.categories.map(line => "{line.code} {line.weight} {line.monthly_change}")
    == ["bread 33.3333 10.00", "food 66.6667 5.00", "milk 33.3333 0.00", "rent 33.3333 2.00"]
  expect bulletin.monthly_contributions[0].parts.map(part => part.contribution) == [3.33, 0.67]
  expect bulletin.annual_contributions.is_empty()
}

test "an item that has left the basket still contributes to the annual change" {
  prices = prices_of(List.filled(12, [100, 100, 100]) + List.filled(2, [100, 130, 100]))
  built = build(weighting_of([[1, 1, 1], [1, 0, 1]]), prices, month_at(13), "")
  expect built.bulletin.headline.annual_change == 10
  expect built.bulletin.categories.map(line => line.code) == ["bread", "food", "rent"]
  expect built.bulletin.annual_contributions[1].parts.map(part => part.contribution) == [0, 10]
  expect built.histories["milk"].figures.weights == [33.3333, none]
}

test "two items that each add 0.125 points are both shown as 0.13" {
  prices = prices_of([[800, 800, 800], [808, 803, 803]])
  bulletin = build(weighting_of([[1, 1, 1]]), prices, month_at(1), "").bulletin
  parts = bulletin.monthly_contributions.flat_map(group => group.parts)
  expect parts.map(part => "{part.code} {part.contribution}")
    == ["food 0.46", "rent 0.13", "bread 0.33", "milk 0.13"]
}

test "a correction is refused if the last release's estimate can't be made afresh" {
  var prices = prices_of(List.filled(2, [1, 1_000_000_000_000, 1]))
  _ = prices[month_at(1)].swap_remove("milk")
  var weighting = weighting_of([[1, 1, 1]])
  weighting.gaps = estimates.find_gaps(weighting, prices, month_at(1))
  first = build(weighting, prices, month_at(1), "")

  prices[month_at(1)]["bread"] = 2
  expect build(weighting_of([[1, 0, 1]]), prices, month_at(1), "", first) fails index.MissingPrice(
    missing
  ) and missing == index.MissingPrice { item: "milk", month: month_at(1) }
}

test "an estimated weight that rounds to 0 is still shown" {
  var prices = prices_of(List.filled(2, [1, 1, 1]))
  _ = prices[month_at(1)].swap_remove("milk")
  var weighting = weighting_of([[1_999_999, 1, 1]])
  weighting.gaps = estimates.find_gaps(weighting, prices, month_at(1))
  bulletin = build(weighting, prices, month_at(1), "").bulletin
  expect bulletin.headline.estimated_weight == 0
  expect bulletin.categories.map(line => line.estimated_weight) == [none, 0.0001, 100, none]
}
