import ./chain { Level }
import ./testing/sample { month_at }

fn vintage(take levels: List<Level?>, weight: Share? = 50) -> Vintage {
  Vintage { series: Series { base: month_at(0), levels }, weights: [weight] }
}

fn baseline(take published: List<Level?>, take rerun: List<Level?>) -> Baseline {
  Baseline { published: vintage(published), rerun: vintage(rerun).series }
}

fn steps<D: Decimal>(found: Revision<D>?) -> (D, D)? {
  if found is some(:changed(change)) { (change.late_data, change.new_weights) } else { none }
}

test "a revision is split between late data and new weights" {
  [row] =
    baseline([100, 102], [100, 103]).account(vintage([100, 102.5])).months else panic("one month")
  expect row.month == month_at(1) and row.annual_change is none
  expect json.encode(row.monthly_change)
    == `{"kind":"changed","before":2.00,"late_data":1.00,"new_weights":-0.50,"after":2.50}`
}

test "causes that cancel out are both reported" {
  account = baseline([100, 102], [100, 103]).account(vintage([100, 102]))
  expect steps(account.months[0].index) == (1, -1)
}

test "a revised level also revises the next month's rate, and the year's average" {
  flat = List<Level?>.filled(13, 100)
  var late = copy flat
  late[5] = 112
  account = baseline(flat, late).account(vintage(late))
  expect account.months.map(row => row.month) == [month_at(5), month_at(6)]
  expect account.months[1].index is none and steps(account.months[1].monthly_change) == (-10.71, 0)
  expect steps(account.years[0].average) == (1, 0)
}

test "a figure that's published for the first time isn't a revision" {
  expect baseline([100, 102], [100, 102]).account(vintage([100, 102, 107])) == Account {}
}

test "a figure that's gone is reported as withdrawn" {
  account = baseline([100, 102], [100, 102]).account(vintage([none, none], none))
  expect json.encode(account.months[1].monthly_change) == `{"kind":"withdrawn","before":2.00}`
  expect account.years[0].weight is some(:withdrawn(_))
}

test "a category counts as revised just when its account has something in it" {
  published: Level? = each(none, 100)
  rerun: Level? = if published is none { none } else { each(100, 101) }
  now = vintage([100, each(none, 100, 101), 100], each(none, 50, 60))
  compared = baseline([100, published], [100, rerun])
  expect compared.is_revised_by(now) == (compared.account(now) != Account {})
}
