// Tests of the whole server: crashes, races, and generated requests to every route.
import tasks
import server/access_test { Customer }
import server/request_search
import server/scenarios {
  Reply, anonymous, becomes_true, checkpoint, kill, set_disk_fault, start, wait,
}
import ./testing/office {
  add_items, conflict, count_published, draft_bread_and_rent, draft_january, expect_embargoed,
  headline_at, hire, in_use, log_in, logged_numbers, missing_price, name_for, path_of, prepare,
  publish, publish_prepared, remove_price, schedule, set_prices, set_weights, try_to_prepare,
  try_to_replace, with_server,
}

with scenarios

// This runs many times, with a crash, a power loss or a disk fault at each write in turn.
test "whatever fails, a release is published whole and once, and every look was logged" {
  set_time_limit(5m)
  with_server(() => {
    chief = log_in("chief")
    draft_january(chief)
    path = prepare(chief, "2026-01")
    expect schedule(chief, path, 2s).status() == 204
    (look, seen) = simulate(() => {
      reply = chief.post("{path}/look", "")
      wait(3s)
      (reply, anonymous().get("/releases/1"))
    })

    expect becomes_true(2m, () => count_published() == 1)
    expect anonymous().get("/releases/1/categories/rent").json_at("months.1.index") == "101.600000"
    expect chief.get("/embargo").int_at("releases.size") == 0
    if seen.end is :status(200) { expect anonymous().get("/releases/1").body == seen.body }
    if look.end is :status(200) { expect chief.get("/access-log").int_at("looks.size") == 1 }
  })
}

test "a withdrawal at the last moment either stops the release or is refused" {
  with_server(() => {
    chief = log_in("chief")
    draft_january(chief)
    path = prepare(chief, "2026-01")
    expect schedule(chief, path, 1s).status() == 204
    delay = each(990ms, 1s, 1010ms)
    (withdrawal, read) = simulate(
      only: [],
      () => tasks.all(
        () => {
          wait(delay)
          chief.delete(path).status()
        },
        () => {
          wait(delay)
          anonymous().get("/releases/1").status()
        },
      ),
    )

    wait(5s)
    outcome = (withdrawal, read, anonymous().get("/releases/1").status())
    expect outcome is (204, 404, 404) | (404, 404, 200) | (404, 200, 200)
  })
}

test "a release that's prepared as another is published accounts for its revisions to that one" {
  with_server(() => {
    chief = log_in("chief")
    draft_january(chief)
    first = prepare(chief, "2026-01")
    set_prices(chief, "2026-01", `{"milk":1.08}`)
    expect schedule(chief, first, 1s).status() == 204
    delay = each(990ms, 1s, 1010ms)
    second = simulate(only: [], () => {
      wait(delay)
      try_to_prepare(chief, "2026-01")
    })

    if second.status() != 409 {
      bulletin = chief.post("{path_of(second)}/look", "")
      expect bulletin.json_at("headline_revisions.months.0.monthly_change.before") == "3.50"
    }
  })
}

// The office has one published release, and another under embargo.
fn open_office(scene: fn()) {
  with_server(() => {
    chief = log_in("chief")
    draft_january(chief)
    _ = publish(chief, "2026-01")
    set_prices(chief, "2026-01", `{"milk":1.08}`)
    _ = prepare(chief, "2026-01")
    scene()
  })
}

fn set_up_people(name: Str) -> Customer {
  chief = log_in("chief")
  (analyst, official) =
    (hire(chief, "{name}-analyst", "analyst"), hire(chief, "{name}-official", "official"))

  // The tests copy these requests, which they couldn't make up.
  set_weights(chief, 2027, `{"milk":1,"rent":1}`)
  set_prices(chief, "2026-02", `{"milk":1,"rent":800}`)
  expect chief.delete("/draft/weights/2027").status() == 204
  add_items(chief, ["tea"])
  expect chief.delete("/draft/categories/tea").status() == 204
  expect chief.get("/draft/weights/2026?release=1").status() == 200
  expect chief.get("/releases/1/categories/all/period?from=2025-12&to=2026-01").status() == 200
  expect chief.delete("/embargo/{chief.get("/embargo").text_at("releases.0.id")}").status() == 204
  path = path_of(try_to_replace(chief, prepare(chief, "2026-01")))
  expect schedule(chief, path, 1h).status() == 204
  expect name_for(chief, path, official.id, 90) == 204
  expect official.client.post("{path}/look", "").status() == 200
  Customer {
    people: [chief, analyst.client, official.client],
    refused: [
      (analyst.client, "/people/*"),
      (analyst.client, "/access-log"),
      (analyst.client, "/embargo/:id/schedule"),
      (analyst.client, "/embargo/:id/officials/*"),
      (official.client, "/people/*"),
      (official.client, "/access-log"),
      (official.client, "/draft/*"),
      (official.client, "POST PUT DELETE /embargo/* except /embargo/:id/look"),
    ],
  }
}

// Everyone works for one office, so this tests only the roles.
test "each role is refused by the routes that are above it" {
  set_time_limit(5m)
  access_test.run(open_office, set_up_people, [:shared("/*")])
}

// This sends thousands of generated requests, and fails if one breaks a rule in state.stet, causes
// a panic or gets a 500.
test "no sequence of requests breaks a rule" (seed: request_search.Seed) {
  set_time_limit(5m)
  request_search.run(open_office, seed, set_up_people)
}

test "January is replaced four times on release morning, and only the last is published" {
  with_server(() => {
    chief = log_in("chief")
    (ann, minister) = (hire(chief, "ann", "analyst").client, hire(chief, "minister", "official"))
    add_items(ann, ["bread", "rent"])
    set_weights(ann, 2026, `{"bread":1,"rent":1}`)
    set_prices(ann, "2025-12", `{"bread":2,"rent":800}`)
    set_prices(ann, "2026-01", `{"bread":220,"rent":808}`)

    // A replacement has its own id, figures and note.
    a = path_of(try_to_prepare(ann, "2026-01", note: "First try"))
    expect headline_at(ann, a) == "5550.500000"
    set_prices(ann, "2026-01", `{"bread":2.2}`)
    mended = try_to_replace(ann, a)
    b = path_of(mended)
    expect b != a and not mended.contains("publish_at") and mended.json_at("officials") == "[]"
    expect_embargoed(chief, mended)
    seen = ann.post("{b}/look", "")
    expect seen.json_at("headline.index") == "105.500000" and seen.text_at("note") == ""
    expect ann.post("{a}/look", "").status() == 404

    // The id and the month are checked before the draft, which has no prices for February.
    for month in ["2026-01", "2026-02"] {
      gone = try_to_replace(ann, a, month)
      expect gone.status() == 404 and gone.text_at("error") == "not_found"
    }

    expect conflict(try_to_replace(ann, b, "2026-02")) == "different_month"
    expect conflict(try_to_prepare(ann, "2026-01")) == "already_prepared"
    expect try_to_replace(minister.client, b).status() == 403
    expect try_to_replace(anonymous(), b).status() == 401
    expect_embargoed(chief, mended)

    // A refusal leaves the release, its time and its official.
    expect schedule(chief, b, 1h).status() == 204
    expect name_for(chief, b, minister.id, 120) == 204
    add_items(ann, ["milk"])
    set_weights(ann, 2026, `{"bread":1,"rent":1,"milk":2}`)
    set_prices(ann, "2025-12", `{"milk":1}`)
    listed = chief.get("/embargo")
    expect missing_price(try_to_replace(chief, b)) == "prices.2026-01.milk"
    expect chief.get("/embargo").body == listed.body
    expect headline_at(minister.client, b) == "105.500000"

    // The time and the official pass to the new release.
    wait(1m)
    estimated = try_to_prepare(chief, "2026-01", estimate: true, replaces: b)
    c = path_of(estimated)
    expect estimated.text_at("prepared_by") == "chief"
    expect estimated.text_at("prepared_at") > mended.text_at("prepared_at")
    expect estimated.int_at("officials.0.minutes_before") == 120
    early = minister.client.post("{c}/look", "")
    expect early.json_at("headline.index") == "105.500000"
    expect early.json_at("headline.estimated_weight") == "50.0000"
    expect minister.client.post("{b}/look", "").status() == 404

    // The new release keeps its own prices, and outlasts a restart.
    set_prices(ann, "2026-01", `{"milk":1.02}`)
    reported = try_to_replace(chief, c)
    d = path_of(reported)
    whole = chief.post("{d}/look", "")
    expect whole.json_at("headline.index") == "103.750000"
      and not whole.contains("estimated_weight")
    expect in_use(remove_price(ann, "2026-01", "milk")) == "prices.milk"
    kill()
    start([])
    expect_embargoed(chief, reported)
    for term in ["publish_at", "officials"] {
      expect estimated.json_at(term) == listed.json_at("releases.0.{term}")
      expect reported.json_at(term) == listed.json_at("releases.0.{term}")
    }

    // Only the last one is published, with no further request.
    set_prices(ann, "2026-01", `{"rent":816}`)
    expect schedule(chief, d, 3s).status() == 204
    e = path_of(try_to_replace(chief, d))
    expect headline_at(chief, e) == "104.000000"
    wait(4s)
    published = anonymous().get("/releases/1")
    expect published.json_at("headline.index") == "104.000000"
    expect published.json_at("revised_categories") == "[]"
    expect logged_numbers(chief) == [1, none, none, none, none, none]
    expect try_to_replace(chief, e).text_at("error") == "not_found"
    wait(1h)
    expect count_published() == 1
  })
}

// The old release isn't found if it left before the replacement began.
fn expect_too_late(replacement: Reply) {
  expect (replacement.status(), replacement.text_at("error")) is (409, "overtaken")
    | (404, "not_found")
}

test "a replacement at the last moment is either published in the old one's place or refused" {
  with_server(() => {
    chief = log_in("chief")
    draft_january(chief)
    path = prepare(chief, "2026-01")
    set_prices(chief, "2026-01", `{"milk":1.08}`)
    expect schedule(chief, path, 1s).status() == 204
    delay = each(990ms, 1s, 1010ms)
    replacement = simulate(only: [], () => {
      wait(delay)
      try_to_replace(chief, path)
    })

    wait(5s)
    is_replaced = replacement.status() == 201
    if not is_replaced { expect_too_late(replacement) }
    expect anonymous().get("/releases/1").json_at("headline.monthly_change")
      == if is_replaced { "4.50" } else { "3.50" }
    expect count_published() == 1
    expect chief.get("/embargo").int_at("releases.size") == 0
  })
}

test "of two replacements and a withdrawal at once, just one succeeds" {
  with_server(() => {
    chief = log_in("chief")
    draft_january(chief)
    path = prepare(chief, "2026-01")
    (replacements, withdrawal) = simulate(only: [], () => {
      tasks.all(
        () => tasks.map_index(2, _ => try_to_replace(chief, path)),
        () => chief.delete(path),
      )
    })

    made = replacements.count(reply => reply.status() == 201)
    expect (made, withdrawal.status()) is (1, 404) | (0, 204)
    expect chief.get("/embargo").int_at("releases.size") == made
    for reply in replacements {
      if reply.status() == 201 { expect_embargoed(chief, reply) } else { expect_too_late(reply) }
    }
  })
}

test "a postponement or the end of an official's access isn't lost to a replacement under way" {
  with_server(() => {
    chief = log_in("chief")
    minister = hire(chief, "minister", "official")
    draft_january(chief)
    path = prepare(chief, "2026-01")
    terms = "{path}/officials/{minister.id}"
    expect schedule(chief, path, 5s).status() == 204
    expect chief.put(terms, `{"minutes_before":90}`).status() == 204
    (replacement, (postponement, removal)) = simulate(only: [], () => {
      tasks.all(
        () => try_to_replace(chief, path),
        () => tasks.all(
          () => schedule(chief, path, 1h).status(),
          () => chief.delete(terms).status(),
        ),
      )
    })

    look = minister.client.post("{path_of(replacement)}/look", "")
    expect (removal, look.status()) is (204, 404) | (404, 200)
    wait(6s)
    expect (postponement, anonymous().get("/releases/1").status()) is (204, 404) | (404, 200)
  })
}

test "of an analyst's replacement and the chief's scheduling, just one succeeds" {
  with_server(() => {
    chief = log_in("chief")
    ann = hire(chief, "ann", "analyst").client
    draft_january(ann)
    path = prepare(ann, "2026-01")
    statuses = simulate(only: [], () => {
      tasks.all(() => try_to_replace(ann, path).status(), () => schedule(chief, path, 1h).status())
    })

    expect statuses is (201, 404) | (403, 204)
  })
}

test "of a replacement and the removal of a price that only it uses, just one succeeds" {
  with_server(() => {
    chief = log_in("chief")
    draft_january(chief)
    set_prices(chief, "2026-01", `{"milk":null}`)
    first = try_to_prepare(chief, "2026-01", estimate: true)
    set_prices(chief, "2026-01", `{"milk":1}`)
    (replacement, removal) = simulate(only: [], () => {
      tasks.all(
        () => try_to_replace(chief, path_of(first)),
        () => remove_price(chief, "2026-01", "milk"),
      )
    })

    if replacement.status() == 201 {
      expect in_use(removal) == "prices.milk"
    } else {
      expect removal.status() == 204
      expect conflict(replacement) is "overtaken" | "missing_price"
      expect_embargoed(chief, first)
    }
  })
}

test "whatever fails, a replacement is made whole or not at all, and can be sent again" {
  set_time_limit(5m)
  with_server(() => {
    chief = log_in("chief")
    draft_january(chief)
    path = prepare(chief, "2026-01")
    expect schedule(chief, path, 24h).status() == 204
    set_prices(chief, "2026-01", `{"milk":1.08}`)
    (before, keyed) = (chief.get("/embargo"), chief.with_header("idempotency-key", "k"))
    reply = simulate(() => try_to_replace(keyed, path))

    is_as_it_was = chief.get("/embargo").body == before.body
    if is_as_it_was { expect headline_at(chief, path) == "103.500000" }
    if reply.end is :status(201) { expect_embargoed(chief, reply) }
    if reply.end is :status(400..=499 | 507) { expect is_as_it_was }

    again = try_to_replace(keyed, path)
    expect_embargoed(chief, again)
    expect again.text_at("publish_at") == before.text_at("releases.0.publish_at")
    expect headline_at(chief, path_of(again)) == "104.500000"
  })
}

test "with publication held, the chief replaces an overdue release before it goes out" {
  with_server(() => {
    chief = log_in("chief")
    draft_bread_and_rent(chief)
    set_prices(chief, "2026-01", `{"bread":220}`)
    a = prepare(chief, "2026-01")
    expect schedule(chief, a, 3s).status() == 204
    listed = chief.get("/embargo")
    kill()
    wait(5s)

    since = checkpoint()
    start(["HOLD_PUBLICATION=1"])
    wait(3s)
    expect count_published() == 0 and chief.get("/embargo").body == listed.body
    expect since.was_logged("publication is held")

    set_prices(chief, "2026-01", `{"bread":2.2}`)
    b = try_to_replace(chief, a)
    expect b.text_at("publish_at") == listed.text_at("releases.0.publish_at")
    wait(3s)
    expect_embargoed(chief, b)

    lifted = checkpoint()
    start(["HOLD_PUBLICATION="])  // In a scene, this unsets it.
    wait(1s)
    expect anonymous().get("/releases/1").json_at("headline.index") == "105.500000"
    expect count_published() == 1 and not lifted.was_logged("publication is held")
  })
}

test "a hold changes nothing but publication, and a value that isn't understood stops the start" {
  with_server(() => {
    chief = log_in("chief")
    (ann, minister) = (hire(chief, "ann", "analyst").client, hire(chief, "minister", "official"))
    draft_bread_and_rent(ann)
    first = publish(chief, "2026-01")
    start(["HOLD_PUBLICATION=1"])
    expect anonymous().get("/releases/1").body == first.body

    path = prepare(ann, "2026-02")
    expect schedule(chief, path, 2s).status() == 204
    expect name_for(chief, path, minister.id, 60) == 204
    wait(5s)
    expect anonymous().get("/releases/latest").int_at("number") == 1
    expect headline_at(minister.client, path) == "105.500000"
    expect chief.get("/access-log").text_at("looks.0.name") == "minister"
    refused = ann.delete(path)
    expect refused.status() == 403 and refused.text_at("error") == "scheduled"

    kill()
    for value in ["maybe", "2", "01"] {
      since = checkpoint()
      start(["HOLD_PUBLICATION={value}"])
      expect since.exit_codes() == [2] and since.was_logged("HOLD_PUBLICATION")
    }

    start(["HOLD_PUBLICATION=1"])
    expect chief.get("/embargo").text_at("releases.0.month") == "2026-02"
    expect chief.delete(path).status() == 204
    start(["HOLD_PUBLICATION=0"])
    wait(3s)
    expect count_published() == 1
    expect publish(chief, "2026-02").int_at("number") == 2
  })
}

// A scene can't set an empty value.
test "an empty HOLD_PUBLICATION isn't taken for no hold" {
  with Env = system.FakeEnv { vars: Map.of_pairs([("HOLD_PUBLICATION", "")]) } {
    expect read_hold() fails settings.Invalid(_)
  }
}

test "a repeated preparation gets its first reply, though the draft and the releases have moved on" {
  with_server(() => {
    chief = log_in("chief")
    ann = hire(chief, "ann", "analyst").client
    draft_bread_and_rent(ann)
    (jan, other, mar) = (
      ann.with_header("idempotency-key", "jan"),
      ann.with_header("idempotency-key", "other"),
      ann.with_header("idempotency-key", "mar"),
    )

    first = try_to_prepare(jan, "2026-01")
    add_items(ann, ["milk"])
    set_weights(ann, 2026, `{"bread":1,"milk":2,"rent":1}`)
    again = try_to_prepare(jan, "2026-01")
    expect again.status() == 201 and again.body == first.body
    expect missing_price(try_to_prepare(other, "2026-01")) == "prices.2025-12.milk"
    expect conflict(try_to_prepare(jan, "2026-02")) == "key_reused"

    set_weights(ann, 2026, `{"bread":1,"rent":1}`)
    expect publish_prepared(chief, path_of(first)).int_at("number") == 1
    expect publish(chief, "2026-02").int_at("number") == 2
    for restarts in [false, true] {
      if restarts { start([]) }
      later = try_to_prepare(jan, "2026-01")
      expect later.status() == 201 and later.body == first.body
      expect chief.get("/embargo").int_at("releases.size") == 0
    }

    // A refusal isn't remembered.
    expect missing_price(try_to_prepare(mar, "2026-03")) == "prices.2026-03.bread"
    set_prices(ann, "2026-03", `{"bread":2.2,"rent":808}`)
    expect try_to_prepare(mar, "2026-03").status() == 201
  })
}

test "a replacement that's sent twice at once is made once, and both get its reply" {
  with_server(() => {
    chief = log_in("chief")
    draft_january(chief)
    (path, keyed) = (prepare(chief, "2026-01"), chief.with_header("idempotency-key", "k"))
    replies = simulate(only: [], () => tasks.map_index(2, _ => try_to_replace(keyed, path)))
    for reply in replies {
      expect reply.status() == 201
      expect_embargoed(chief, reply)
    }
  })
}

test "a full disk changes neither a repeat's reply nor a refusal" {
  with_server(() => {
    chief = log_in("chief")
    draft_january(chief)
    (keyed, other) =
      (chief.with_header("idempotency-key", "k"), chief.with_header("idempotency-key", "other"))
    first = try_to_prepare(keyed, "2026-01")
    set_disk_fault(:full)
    expect chief.post("{path_of(first)}/look", "").status() == 507
    expect try_to_prepare(keyed, "2026-01").body == first.body
    expect missing_price(try_to_prepare(other, "2026-02")) == "prices.2026-02.bread"
  })
}
