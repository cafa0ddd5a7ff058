import ./testing/sample { month_at, prices_of, weighting_of }

test "an edit of prepared figures is noticed" {
  prices = prices_of([[1, 1, 1], [2, 1, 1]])
  var before = Embargo.new(), tx = saved_state.fake_tx("ann", Moment.epoch(), access.analyst_rank)
  id = before.add(edit tx, release.build(weighting_of([[1, 1, 1]]), prices, month_at(1), ""))
  expect before.keeps_figures_of(Embargo.new())

  var after = copy before
  expect after.figures.update(id, stored => stored.bulletin.headline.monthly_change = 0)
  expect not after.keeps_figures_of(before)
}

test "prepared figures can't be swapped in two changes either" {
  prices = prices_of([[1, 1, 1], [2, 1, 1]])
  var embargo = Embargo.new(), tx = saved_state.fake_tx("ann", Moment.epoch(), access.analyst_rank)
  id = embargo.add(edit tx, release.build(weighting_of([[1, 1, 1]]), prices, month_at(1), ""))

  var emptied = copy embargo
  emptied.figures.remove(id)
  var refilled = copy emptied
  refilled.figures.insert(id, release.build(weighting_of([[9, 1, 1]]), prices, month_at(1), ""))
  expect (emptied.keeps_figures_of(embargo), refilled.keeps_figures_of(emptied)) == (false, false)
}

test "a replacement is overtaken once its release has left, even if another is embargoed" {
  prices = prices_of([[1, 1, 1], [2, 1, 1]])
  january = release.build(weighting_of([[1, 1, 1]]), prices, month_at(1), "")
  var embargo = Embargo.new(), tx = saved_state.fake_tx("ann", Moment.epoch(), access.analyst_rank)
  id = embargo.add(edit tx, january)
  if each(false, true) {
    embargo.withdraw(tx, id)
  } else {
    _ = embargo.replace(edit tx, id, january)
  }

  expect embargo.replace(edit tx, id, january) fails error.Error { status: 409, .. }
}
