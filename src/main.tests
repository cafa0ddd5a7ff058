// Tests of the whole server: crashes, races, and generated requests to every route.
import tasks
import server/access_test { Customer }
import server/request_search
import server/scenarios { anonymous, becomes_true, checkpoint, kill, set_disk_fault, start, wait }
import ./testing/office {
  add_items, conflict, count_published, draft_bread_and_rent, draft_january, expect_embargoed,
  headline_at, hire, log_in, missing_price, name_for, path_of, prepare, publish, publish_prepared,
  schedule, set_prices, set_weights, try_to_prepare, try_to_replace, with_server,
}

with scenarios

// This runs many times, with a crash, a power loss or a disk fault at each write in turn.
test "whatever fails, a release is published whole and once, and every look was logged" {
  set_time_limit(5m)
  with_server(() => {
    chief = log_in("chief")
    draft_january(chief)
    path = prepare(chief, "2026-01")
    expect schedule(chief, path, 2s).status() == 204
    (look, seen) = simulate(() => {
      reply = chief.post("{path}/look", "")
      wait(3s)
      (reply, anonymous().get("/releases/1"))
    })

    expect becomes_true(2m, () => count_published() == 1)
    expect anonymous().get("/releases/1/categories/rent").json_at("months.1.index") == "101.600000"
    expect chief.get("/embargo").int_at("releases.size") == 0
    if seen.end is :status(200) { expect anonymous().get("/releases/1").body == seen.body }
    if look.end is :status(200) { expect chief.get("/access-log").int_at("looks.size") == 1 }
  })
}

test "a withdrawal at the last moment either stops the release or is refused" {
  with_server(() => {
    chief = log_in("chief")
    draft_january(chief)
    path = prepare(chief, "2026-01")
    expect schedule(chief, path, 1s).status() == 204
    delay = each(990ms, 1s, 1010ms)
    (withdrawal, read) = simulate(
      only: [],
      () => tasks.all(
        () => {
          wait(delay)
          chief.delete(path).status()
        },
        () => {
          wait(delay)
          anonymous().get("/releases/1").status()
        },
      ),
    )

    wait(5s)
    outcome = (withdrawal, read, anonymous().get("/releases/1").status())
    expect outcome is (204, 404, 404) | (404, 404, 200) | (404, 200, 200)
  })
}

test "a release that's prepared as another is published accounts for its revisions to that one" {
  with_server(() => {
    chief = log_in("chief")
    draft_january(chief)
    first = prepare(chief, "2026-01")
    set_prices(chief, "2026-01", `{"milk":1.08}`)
    expect schedule(chief, first, 1s).status() == 204
    delay = each(990ms, 1s, 1010ms)
    second = simulate(only: [], () => {
      wait(delay)
      try_to_prepare(chief, "2026-01")
    })

    if second.status() != 409 {
      bulletin = chief.post("{path_of(second)}/look", "")
      expect bulletin.json_at("headline_revisions.months.0.monthly_change.before") == "3.50"
    }
  })
}

// The office has one published release, and another under embargo.
fn open_office(scene: fn()) {
  with_server(() => {
    chief = log_in("chief")
    draft_january(chief)
    _ = publish(chief, "2026-01")
    set_prices(chief, "2026-01", `{"milk":1.08}`)
    _ = prepare(chief, "2026-01")
    scene()
  })
}

fn set_up_people(name: Str) -> Customer {
  chief = log_in("chief")
  (analyst, official) =
    (hire(chief, "{name}-analyst", "analyst"), hire(chief, "{name}-official", "official"))

  // The tests copy these requests, which they couldn't make up.
  set_weights(chief, 2027, `{"milk":1,"rent":1}`)
  set_prices(chief, "2026-02", `{"milk":1,"rent":800}`)
  expect chief.delete("/draft/weights/2027").status() == 204
  add_items(chief, ["tea"])
  expect chief.delete("/draft/categories/tea").status() == 204
  expect chief.get("/draft/weights/2026?release=1").status() == 200
  expect chief.get("/releases/1/categories/all/period?from=2025-12&to=2026-01").status() == 200
  expect chief.delete("/embargo/{chief.get("/embargo").text_at("releases.0.id")}").status() == 204
  path = path_of(try_to_replace(chief, prepare(chief, "2026-01")))
  expect schedule(chief, path, 1h).status() == 204
  expect name_for(chief, path, official.id, 90) == 204
  expect official.client.post("{path}/look", "").status() == 200
  Customer {
    people: [chief, analyst.client, official.client],
    refused: [
      (analyst.client, "/people/*"),
      (analyst.client, "/access-log"),
      (analyst.client, "/embargo/:id/schedule"),
      (analyst.client, "/embargo/:id/officials/*"),
      (official.client, "/people/*"),
      (official.client, "/access-log"),
      (official.client, "/draft/*"),
      (official.client, "POST PUT DELETE /embargo/* except /embargo/:id/look"),
    ],
  }
}

// Everyone works for one office, so this tests only the roles.
test "each role is refused by the routes that are above it" {
  set_time_limit(5m)
  access_test.run(open_office, set_up_people, [:shared("/*")])
}

// This sends thousands of generated requests, and fails if one breaks a rule in state.stet, causes
// a panic or gets a 500.
test "no sequence of requests breaks a rule" (seed: request_search.Seed) {
  set_time_limit(5m)
  request_search.run(open_office, seed, set_up_people)
}

test "with publication held, the chief replaces an overdue release before it goes out" {
  with_server(() => {
    chief = log_in("chief")
    draft_bread_and_rent(chief)
    set_prices(chief, "2026-01", `{"bread":220}`)
    a = prepare(chief, "2026-01")
    expect schedule(chief, a, 3s).status() == 204
    listed = chief.get("/embargo")
    kill()
    wait(5s)

    since = checkpoint()
    start(["HOLD_PUBLICATION=1"])
    wait(3s)
    expect count_published() == 0 and chief.get("/embargo").body == listed.body
    expect since.was_logged("publication is held")

    set_prices(chief, "2026-01", `{"bread":2.2}`)
    b = try_to_replace(chief, a)
    expect b.text_at("publish_at") == listed.text_at("releases.0.publish_at")
    wait(3s)
    expect_embargoed(chief, b)

    lifted = checkpoint()
    start(["HOLD_PUBLICATION="])  // In a scene, this unsets it.
    wait(1s)
    expect anonymous().get("/releases/1").json_at("headline.index") == "105.500000"
    expect count_published() == 1 and not lifted.was_logged("publication is held")
  })
}

test "a hold changes nothing but publication, and a value that isn't understood stops the start" {
  with_server(() => {
    chief = log_in("chief")
    (ann, minister) = (hire(chief, "ann", "analyst").client, hire(chief, "minister", "official"))
    draft_bread_and_rent(ann)
    first = publish(chief, "2026-01")
    start(["HOLD_PUBLICATION=1"])
    expect anonymous().get("/releases/1").body == first.body

    path = prepare(ann, "2026-02")
    expect schedule(chief, path, 2s).status() == 204
    expect name_for(chief, path, minister.id, 60) == 204
    wait(5s)
    expect anonymous().get("/releases/latest").int_at("number") == 1
    expect headline_at(minister.client, path) == "105.500000"
    expect chief.get("/access-log").text_at("looks.0.name") == "minister"
    refused = ann.delete(path)
    expect refused.status() == 403 and refused.text_at("error") == "scheduled"

    kill()
    for value in ["maybe", "2", "01"] {
      since = checkpoint()
      start(["HOLD_PUBLICATION={value}"])
      expect since.exit_codes() == [2] and since.was_logged("HOLD_PUBLICATION")
    }

    start(["HOLD_PUBLICATION=1"])
    expect chief.get("/embargo").text_at("releases.0.month") == "2026-02"
    expect chief.delete(path).status() == 204
    start(["HOLD_PUBLICATION=0"])
    wait(3s)
    expect count_published() == 1
    expect publish(chief, "2026-02").int_at("number") == 2
  })
}

// A scene can't set an empty value.
test "an empty HOLD_PUBLICATION isn't taken for no hold" {
  with Env = system.FakeEnv { vars: Map.of_pairs([("HOLD_PUBLICATION", "")]) } {
    expect read_hold() fails settings.Invalid(_)
  }
}

test "a repeated preparation gets its first reply, though the draft and the releases have moved on" {
  with_server(() => {
    chief = log_in("chief")
    ann = hire(chief, "ann", "analyst").client
    draft_bread_and_rent(ann)
    (jan, other, mar) = (
      ann.with_header("idempotency-key", "jan"),
      ann.with_header("idempotency-key", "other"),
      ann.with_header("idempotency-key", "mar"),
    )

    first = try_to_prepare(jan, "2026-01")
    add_items(ann, ["milk"])
    set_weights(ann, 2026, `{"bread":1,"milk":2,"rent":1}`)
    again = try_to_prepare(jan, "2026-01")
    expect again.status() == 201 and again.body == first.body
    expect missing_price(try_to_prepare(other, "2026-01")) == "prices.2025-12.milk"
    expect conflict(try_to_prepare(jan, "2026-02")) == "key_reused"

    set_weights(ann, 2026, `{"bread":1,"rent":1}`)
    expect publish_prepared(chief, path_of(first)).int_at("number") == 1
    expect publish(chief, "2026-02").int_at("number") == 2
    for restarts in [false, true] {
      if restarts { start([]) }
      later = try_to_prepare(jan, "2026-01")
      expect later.status() == 201 and later.body == first.body
      expect chief.get("/embargo").int_at("releases.size") == 0
    }

    // A refusal isn't remembered.
    expect missing_price(try_to_prepare(mar, "2026-03")) == "prices.2026-03.bread"
    set_prices(ann, "2026-03", `{"bread":2.2,"rent":808}`)
    expect try_to_prepare(mar, "2026-03").status() == 201
  })
}

test "a replacement that's sent twice at once is made once, and both get its reply" {
  with_server(() => {
    chief = log_in("chief")
    draft_january(chief)
    (path, keyed) = (prepare(chief, "2026-01"), chief.with_header("idempotency-key", "k"))
    replies = simulate(only: [], () => tasks.map_index(2, _ => try_to_replace(keyed, path)))
    for reply in replies {
      expect reply.status() == 201
      expect_embargoed(chief, reply)
    }
  })
}

test "a full disk changes neither a repeat's reply nor a refusal" {
  with_server(() => {
    chief = log_in("chief")
    draft_january(chief)
    (keyed, other) =
      (chief.with_header("idempotency-key", "k"), chief.with_header("idempotency-key", "other"))
    first = try_to_prepare(keyed, "2026-01")
    set_disk_fault(:full)
    expect chief.post("{path_of(first)}/look", "").status() == 507
    expect try_to_prepare(keyed, "2026-01").body == first.body
    expect missing_price(try_to_prepare(other, "2026-02")) == "prices.2026-02.bread"
  })
}
