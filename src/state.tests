// These tests break each rule in `State.rules` on purpose. The routes never do, so nothing else
// would notice if a rule were weakened or removed.
import ./release { Release }
import ./testing/sample { month_at, prices_of, weighting_of }

const due = Moment.epoch() + 1h

fn january() -> Release {
  release.build(weighting_of([[1, 1, 1]]), prices_of([[1, 1, 1], [2, 1, 1]]), month_at(1), "")
}

// Each piece of a release is stored by itself, so each has to be guarded.
type Forgery = bulletin | weighting | history | extra_history | missing_history

fn forged(forgery: Forgery) -> Release {
  var fake = january()
  match forgery {
    :bulletin => fake.bulletin.headline.monthly_change = 0
    :weighting => fake.weighting.years[0]["rent"] = 9
    :history => fake.histories["rent"].figures.series.levels[1] = 99
    :extra_history => fake.histories["tea"] = fake.histories["milk"]
    :missing_history => _ = fake.histories.swap_remove("milk")
  }

  fake
}

// A draft, one published release, and another that's due at `due` and has been looked at. Also
// returns the second one's id, which is always the same.
fn state_with(take published: Release, take embargoed: Release) -> (State, Text) {
  var state = State {}, chief = saved_state.fake_tx("chief", Moment.epoch(), access.chief_rank)
  for item in ["milk", "rent"] { state.draft.set_category(item, "Any", :item, "all") }
  state.draft.set_weights(2025, Map.of_pairs([("rent", 1)]))
  for at in [0, 2] {
    _ = state.draft.change_prices(month_at(at), Map.of_pairs([("rent", 1)]))
  }

  state.archive.add("first", published, Moment.epoch())
  id = state.embargo.add(edit chief, embargoed)
  state.embargo.schedule(chief, id, due)
  _ = state.embargo.look(chief, id)
  (state, id)
}

// A draft and one release, which is published or else embargoed.
pub fn state_with_one(take draft: Draft, take release: Release, is_published: Bool) -> State {
  var state = State { draft }, chief = saved_state.fake_tx("chief", due, access.chief_rank)
  if is_published {
    state.archive.add("any", release, due)
  } else {
    _ = state.embargo.add(edit chief, release)
  }

  state
}

// Makes an edit, which is given the embargoed release's id, and returns the rule that it breaks.
fn broken_by(role: access.Role, now: Moment, make_edit: fn(edit State, edit Tx, Text)) -> Text? {
  (before, id) = state_with(january(), january())
  var after = copy before, tx = saved_state.fake_tx("someone", now, role.rank)
  make_edit(edit after, edit tx, id)
  saved_state.run_rules(before, after, edit tx)
  tx.broken_rule.map(rule => "{rule.text()}")
}

test "only analysts edit the draft" {
  (role, step) = (each(access.Role.all), each(0..9))
  broken = broken_by(role, due, (state, _, _) => {
    edit draft = state.draft
    match step {
      0 => draft.set_category("tea", "Tea", :item, "all")
      1 => draft.set_category("milk", "Renamed", :item, "all")
      2 => draft.remove_category("milk")
      3 => draft.set_weights(2026, Map.of_pairs([("rent", 1)]))
      4 => draft.set_weights(2025, Map.of_pairs([("rent", 2)]))
      5 => draft.remove_weights(2025)
      6 => _ = draft.change_prices(month_at(1), Map.of_pairs([("rent", 1)]))
      7 => _ = draft.change_prices(month_at(0), Map.of_pairs([("rent", 2)]))
      else => _ = draft.change_prices(month_at(2), Map.of_pairs([("rent", none)]))
    }
  })

  expect broken == if role is :official { some("only analysts edit the draft") } else { none }
}

test "a price that a release uses isn't removed" {
  (published, embargoed, empties_month) = (each(0, 1), each(0, 1), each(false, true))
  prices = prices_of([[1, 1, 1], [2, 1, 1]])
  var before = state_with(
    release.build(weighting_of([[1, 1, published]]), prices, month_at(1), ""),
    release.build(weighting_of([[1, 1, embargoed]]), prices, month_at(1), ""),
  ).0
  if not empties_month {
    before.change_prices(month_at(0), Map.of_pairs([("milk", 1)]))
  }

  var after = copy before, tx = saved_state.fake_tx("chief", due, access.chief_rank)
  _ = after.draft.change_prices(month_at(0), Map.of_pairs([("rent", none)]))
  saved_state.run_rules(before, after, edit tx)
  expect tx.broken_rule.map(rule => "{rule.text()}")
    == if published + embargoed == 0 {
      none
    } else {
      some("a price that a release uses isn't removed")
    }
}

test "prepared figures are never edited" {
  (other, other_id) = state_with(january(), forged(each(Forgery.all)))
  broken = broken_by(:chief, due, (state, _, id) => {
    expect id == other_id
    state.embargo = copy other.embargo
  })

  expect broken == "prepared figures are never edited"
}

test "only the chief sets the time and names officials" {
  (role, is_naming) = (each(access.Role.all), each(false, true))
  broken = broken_by(role, due, (state, tx, id) => {
    if is_naming {
      state.embargo.name_official(id, "minister", 5)
    } else {
      state.embargo.schedule(tx, id, due + 1s)
    }
  })

  expect (broken is none) == (role is :chief)
}

test "an analyst can't prepare a release that already has a time or an official" {
  terms = each(0..3)
  broken = broken_by(:analyst, due, (state, tx, due_id) => {
    state.publish(edit tx, due_id)
    id = state.embargo.add(edit tx, january())
    if terms == 1 { state.embargo.schedule(tx, id, due + 1s) }
    if terms == 2 { state.embargo.name_official(id, "minister", 5) }
  })

  expect broken
    == if terms == 0 { none } else { some("only the chief sets the time and names officials") }
}

test "only the chief stops a scheduled release" {
  role = each(access.Role.all)
  broken = broken_by(role, due, (state, tx, id) => _ = state.embargo.lift(id, tx.now))
  expect broken
    == if role is :chief { none } else { some("only the chief stops a scheduled release") }
}

test "the rules refuse an analyst's replacement of a scheduled release, even if a route doesn't" {
  role = each(access.Role.all)
  broken = broken_by(role, due, (state, _, id) => {
    var chief = saved_state.fake_tx("chief", due, access.chief_rank)
    _ = state.embargo.replace(edit chief, id, january())
  })

  expect (broken is none) == (role is :chief)
}

test "a release that has been replaced is never published" {
  (state, id) = state_with(january(), january())
  var before = state, tx = saved_state.fake_tx("chief", due, access.chief_rank)
  _ = before.embargo.replace(edit tx, id, january())

  var after = copy before
  after.publish(edit tx, id)
  expect after.archive.number_of(id) is none

  after.archive.add(id, january(), due)
  saved_state.run_rules(before, after, edit tx)
  expect tx.broken_rule.map(rule => "{rule.text()}") == "nothing is published before its time"
}

test "a published release leaves the embargo, and so can't be published again" {
  expect broken_by(:chief, due, (state, tx, id) => state.archive.add(id, january(), tx.now))
    == "a published release leaves the embargo"
}

test "nothing is published before its time" {
  early = some("nothing is published before its time")
  expect broken_by(:official, due, State.publish) is none
  expect broken_by(:chief, due - 1ms, (state, tx, id) => state.archive.add(id, january(), tx.now))
    == early
  expect broken_by(:chief, due, (state, tx, _) => state.archive.add("other", january(), tx.now))
    == early
}

test "a published release never changes" {
  broken = broken_by(:chief, due, (state, _, _) => state.archive = Archive.new())
  expect broken == "a published release never changes"
}

test "no piece of a published release can be edited, added or removed" {
  (other, _) = state_with(forged(each(Forgery.all)), january())
  expect broken_by(:chief, due, (state, _, _) => state.archive = copy other.archive)
    == "a published release never changes"
}

test "a release can't be backdated" {
  broken = broken_by(:chief, due, (state, _, _) => {
    state.archive = Archive.new()
    state.archive.add("first", january(), Moment.epoch() - 1h)
  })

  expect broken == "a published release never changes"
}

test "what's published is what was embargoed under its id" {
  fake = forged(each(Forgery.all))
  broken = broken_by(:chief, due, (state, tx, id) => {
    _ = state.embargo.lift(id, tx.now)
    state.archive.add(id, fake, tx.now)
  })

  expect broken == "what's published is what was embargoed under its id"
}

test "the access log only grows" {
  expect broken_by(:chief, due, (state, _, _) => state.embargo = Embargo.new())
    == "the access log only grows"
}

test "a look can't be put down to someone else" {
  broken = broken_by(:chief, due, (state, tx, _) => {
    state.embargo = Embargo.new()
    id = state.embargo.add(edit tx, january())
    _ = state.embargo.look(tx, id)
  })

  expect broken == "the access log only grows"
}

test "older data may lack a price that a release uses, until it's entered again" {
  var state = state_with(january(), january()).0
  state.change_prices(month_at(0), Map.of_pairs([("milk", none), ("rent", 2)]))
  state.change_prices(month_at(1), Map.of_pairs([("milk", none)]))
  state.change_prices(month_at(1), Map.of_pairs([("milk", 1)]))
  expect state.change_prices(month_at(1), Map.of_pairs([("milk", none)])) fails error.Error {
    status: 409,
    ..,
  }
}

test "chiefs keep their order of appointment" {
  before = State { appointed: ["a", "b"] }
  (order, is_allowed) =
    each(("a b", true), ("a b c", true), ("b a", false), ("a c b", false), ("a", false))
  var tx = saved_state.fake_tx("a", due, access.chief_rank)
  saved_state.run_rules(before, State { appointed: order.words().map(id => "{id}") }, edit tx)
  expect (tx.broken_rule is none) == is_allowed
}
