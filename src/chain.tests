fn item(take code: Code, weight: Weight, take prices: List<Price>) -> Item {
  Item { code, weight, prices }
}

fn joined(link: Level?, take items: List<Item>) -> List<Level?> {
  var levels: List<Level?> = [link]
  months = items[0].prices.size - 1
  add_year(edit levels, Basket { items, months })
  levels
}

test "a first year starts from 100, and weighs each item's move since December" {
  levels = joined(none, [item("bread", 1, [2, 2.2, 2.2]), item("rent", 3, [800, 800, 816])])
  expect levels == [100, 102.5, 104]
}

test "a later year goes on from where the last one ended" {
  expect joined(104, [item("bread", 1, [2.2, 2.42]), item("rent", 1, [816, 816])]) == [104, 109.2]
}

test "a rise that every item shares is passed on exactly, though the weights are thirds" {
  items = [item("a", 1, [400, 401]), item("b", 1, [4, 4.01]), item("c", 1, [40, 40.1])]
  expect joined(none, items) == [100, 100.25]
}

test "unchanged prices leave any level alone" (
  link: Level,
  a: (Weight, Price),
  b: (Weight, Price),
) {
  expect joined(link, [item("a", a.0, [a.1, a.1]), item("b", b.0, [b.1, b.1])]) == [link, link]
}

test "a price that takes the index out of range is refused" {
  expect joined(none, [item("a", 1, [1, 10_000_000])]) == [100, 1_000_000_000]
  expect joined(none, [item("a", 1, [1, 10_000_001])]) fails OutOfRange { item: "a" }
  expect joined(none, [item("a", 1, [1_000_000_000_000, 0.0001])]) fails OutOfRange { item: "a" }
  expect joined(1_000_000_000, [item("a", 1, [0.0001, 1_000_000_000_000])]) fails OutOfRange { .. }
}

test "the items' moves add up, though each is a third" {
  basket = Basket {
    items: [item("a", 1, [1, 2]), item("b", 1, [1, 2]), item("c", 1, [1, 2])],
    months: 1,
  }

  expect basket.moves(100, 0) == [33.333333, 33.333334, 33.333333]
}
