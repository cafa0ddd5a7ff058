// These tests break each rule in `State.rules` on purpose. The routes never do, so nothing else
// would notice if a rule were weakened or removed.
import ./release { Release }
import ./sample { month_at, prices_of, weighting_of }

const due = Moment.epoch() + 1h

fn january() -> Release {
  release.build(weighting_of([[1, 1, 1]]), prices_of([[1, 1, 1], [2, 1, 1]]), month_at(1), "")
}

// Starts from one published release, and another that's due at `due` and has been looked at. Makes
// an edit, which is given the second one's id, and returns the rule that it breaks.
fn broken_by(role: access.Role, now: Moment, make_edit: fn(edit State, edit Tx, Text)) -> Text? {
  var before = State {}, chief = saved_state.fake_tx("chief", Moment.epoch(), access.chief_rank)
  before.archive.add("first", january(), Moment.epoch())
  id = before.embargo.hold(edit chief, january())
  before.embargo.schedule(chief, id, due)
  _ = before.embargo.look(chief, id)

  var after = copy before, tx = saved_state.fake_tx("someone", now, role.rank)
  make_edit(edit after, edit tx, id)
  saved_state.run_rules(before, after, edit tx)
  tx.broken_rule.map(rule => "{rule.text()}")
}

test "only analysts edit the draft" {
  role = each(access.Role.all)
  broken =
    broken_by(role, due, (state, _, _) => state.draft.set_category("tea", "Tea", :item, "all"))
  expect broken == if role is :official { some("only analysts edit the draft") } else { none }
}

test "only the chief sets the time and names officials" {
  (role, is_naming) = (each(access.Role.all), each(false, true))
  broken = broken_by(role, due, (state, tx, id) => {
    if is_naming {
      state.embargo.name_official(id, "minister", 5)
    } else {
      state.embargo.schedule(tx, id, due + 1s)
    }
  })

  expect (broken is none) == (role is :chief)
}

test "nothing is published before its time" {
  early = some("nothing is published before its time")
  expect broken_by(:official, due, State.publish) is none
  expect broken_by(:chief, due - 1ms, (state, tx, id) => state.archive.add(id, january(), tx.now))
    == early
  expect broken_by(:chief, due, (state, tx, _) => state.archive.add("other", january(), tx.now))
    == early
}

test "a published release never changes" {
  broken = broken_by(:chief, due, (state, _, _) => state.archive = Archive.new())
  expect broken == "a published release never changes"
}

test "the access log only grows" {
  expect broken_by(:chief, due, (state, _, _) => state.embargo = Embargo.new())
    == "the access log only grows"
}
