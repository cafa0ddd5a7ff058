import ./sample { month_at, prices_of, weighting_of }

test "a bulletin has the headline, each category and their contributions" {
  prices = prices_of([[200, 100, 800], [220, 100, 816]])
  bulletin = build(weighting_of([[1, 1, 1]]), prices, month_at(1), "").bulletin
  expect bulletin.headline == Line {
    code: "all",
    name: "All items",
    parent: none,
    weight: 100,
    index: 104,
    monthly_change: 4,
    annual_change: none,
  }

  expect bulletin.categories.map(line => "{line.code} {line.weight} {line.monthly_change}")
    == ["bread 33.3333 10.00", "food 66.6667 5.00", "milk 33.3333 0.00", "rent 33.3333 2.00"]
  expect bulletin.monthly_contributions[0].parts.map(part => part.contribution) == [3.33, 0.67]
  expect bulletin.annual_contributions.is_empty()
}

test "an item that has left the basket still contributes to the annual change" {
  prices = prices_of(List.filled(12, [100, 100, 100]) + List.filled(2, [100, 130, 100]))
  built = build(weighting_of([[1, 1, 1], [1, 0, 1]]), prices, month_at(13), "")
  expect built.bulletin.headline.annual_change == 10
  expect built.bulletin.categories.map(line => line.code) == ["bread", "food", "rent"]
  expect built.bulletin.annual_contributions[1].parts.map(part => part.contribution) == [0, 10]
  expect built.histories["milk"].weights == [33.3333, none]
}
