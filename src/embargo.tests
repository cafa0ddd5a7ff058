import ./sample { month_at, prices_of, weighting_of }

test "an edit of prepared figures is noticed" {
  prices = prices_of([[1, 1, 1], [2, 1, 1]])
  var before = Embargo.new(), tx = saved_state.fake_tx("ann", Moment.epoch(), access.analyst_rank)
  id = before.hold(edit tx, release.build(weighting_of([[1, 1, 1]]), prices, month_at(1), ""))
  expect before.keeps_figures_of(Embargo.new())

  var after = copy before
  expect after.figures.update(id, held => held.bulletin.headline.monthly_change = 0)
  expect not after.keeps_figures_of(before)
}
