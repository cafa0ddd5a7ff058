const most: Price = 1_000_000_000_000
const least: Price = 0.0001

fn moved(previous: Price, link: Price, before: Price, now: Price) -> Price? {
  (Donor { weight: 1, link, before, now }).trend().apply(previous)
}

test "each donor counts by its weight, and by how far it has moved since December" {
  bread = Donor { weight: 3, link: 2, before: 2.2, now: 2.31 }
  milk = Donor { weight: 1, link: 1, before: 1.2, now: 1.5 }
  expect bread.trend().plus(milk.trend()).apply(4.5) == 4.965
}

test "a relative is rounded to 8 places and an estimate to 4, with ties going up" {
  expect moved(300_000_000, link: 3, before: 3, now: 1) == 99_999_999
  expect moved(100_000_000, link: 20_000, before: 20_000, now: 0.0005) == 3
  expect moved(0.0005, link: 2, before: 2, now: 1) == 0.0003
}

test "there's no estimate outside a price's limits, or from a sum of 0" {
  expect moved(least, link: 2, before: 2, now: 1) == least
  expect moved(least, link: 2, before: 2, now: 0.9999) is none
  expect moved(500_000_000_000, link: 1, before: 1, now: 2) == most
  expect moved(500_000_000_000.0001, link: 1, before: 1, now: 2) is none
  expect moved(most, link: least, before: least, now: most) is none
  expect moved(1, link: most, before: least, now: least) is none
}

test "the largest weights and relatives are summed exactly" {
  steady = Donor { weight: most, link: least, before: most, now: most }
  halved = Donor { ..steady, now: 500_000_000_000 }
  var trend = halved.trend()
  for _ in 1..1_000 { trend = trend.plus(steady.trend()) }
  expect trend.apply(most) == 999_500_000_000
}
