import ./testing/sample { month_at, prices_of, weighting_of }

test "an edit of prepared figures is noticed" {
  prices = prices_of([[1, 1, 1], [2, 1, 1]])
  var before = Embargo.new(), tx = saved_state.fake_tx("ann", Moment.epoch(), access.analyst_rank)
  id = before.hold(edit tx, release.build(weighting_of([[1, 1, 1]]), prices, month_at(1), ""))
  expect before.keeps_figures_of(Embargo.new())

  var after = copy before
  expect after.figures.update(id, held => held.bulletin.headline.monthly_change = 0)
  expect not after.keeps_figures_of(before)
}

test "prepared figures can't be swapped in two changes either" {
  prices = prices_of([[1, 1, 1], [2, 1, 1]])
  var held = Embargo.new(), tx = saved_state.fake_tx("ann", Moment.epoch(), access.analyst_rank)
  id = held.hold(edit tx, release.build(weighting_of([[1, 1, 1]]), prices, month_at(1), ""))

  var emptied = copy held
  emptied.figures.remove(id)
  var refilled = copy emptied
  refilled.figures.insert(id, release.build(weighting_of([[9, 1, 1]]), prices, month_at(1), ""))
  expect (emptied.keeps_figures_of(held), refilled.keeps_figures_of(emptied)) == (false, false)
}

test "a replacement is overtaken once its release has left, even if another is held" {
  prices = prices_of([[1, 1, 1], [2, 1, 1]])
  january = release.build(weighting_of([[1, 1, 1]]), prices, month_at(1), "")
  var held = Embargo.new(), tx = saved_state.fake_tx("ann", Moment.epoch(), access.analyst_rank)
  id = held.hold(edit tx, january)
  if each(false, true) { held.withdraw(tx, id) } else { _ = held.replace(edit tx, id, january) }
  expect held.replace(edit tx, id, january) fails error.Error { status: 409, .. }
}
