// Putting a new release in place of the embargoed one. repeats.tests sends a replacement twice.
import tasks
import server/scenarios { Reply, TestClient, anonymous, kill, start, wait }
import ./testing/office {
  add_items, conflict, count_published, draft_bread_and_rent, draft_january, expect_embargoed,
  headline_at, hire, in_use, log_in, logged_numbers, missing_price, name_for, path_of, prepare,
  publish, put_category, remove_price, schedule, set_prices, set_weights, try_to_prepare,
  try_to_replace, with_server,
}

with scenarios

test "a replacement has its own id, figures and note" {
  with_server(() => {
    chief = log_in("chief")
    ann = hire(chief, "ann", "analyst").client
    draft_bread_and_rent(ann)
    set_prices(ann, "2026-01", `{"bread":220}`)
    first = path_of(try_to_prepare(ann, "2026-01", note: "First try"))
    expect headline_at(ann, first) == "5550.500000"

    set_prices(ann, "2026-01", `{"bread":2.2}`)
    mended = try_to_replace(ann, first)
    expect path_of(mended) != first
    expect not mended.contains("publish_at") and mended.json_at("officials") == "[]"
    expect_embargoed(chief, mended)
    seen = ann.post("{path_of(mended)}/look", "")
    expect seen.json_at("headline.index") == "105.500000" and seen.text_at("note") == ""
    expect ann.post("{first}/look", "").status() == 404
  })
}

test "the caller, the id and the month are checked before the draft" {
  with_server(() => {
    chief = log_in("chief")
    (ann, minister) = (hire(chief, "ann", "analyst").client, hire(chief, "minister", "official"))
    draft_january(ann)  // It has no prices for February.
    replaced = prepare(ann, "2026-01")
    replacement = try_to_replace(ann, replaced)
    for month in ["2026-01", "2026-02"] {
      gone = try_to_replace(ann, replaced, month)
      expect gone.status() == 404 and gone.text_at("error") == "not_found"
    }

    path = path_of(replacement)
    expect conflict(try_to_replace(ann, path, "2026-02")) == "different_month"
    expect conflict(try_to_prepare(ann, "2026-01")) == "already_prepared"
    expect try_to_replace(minister.client, path).status() == 403
    expect try_to_replace(anonymous(), path).status() == 401
    expect_embargoed(chief, replacement)
  })
}

test "a null replaces nothing, and an empty or huge id isn't found" {
  with_server(() => {
    chief = log_in("chief")
    draft_january(chief)
    for status in [201, 409] {
      for size in [0, 100_000] {
        expect try_to_replace(chief, "x".repeat(size)).status() == 404
      }

      expect chief.post("/embargo", `{"month":"2026-01","replaces":null}`).status() == status
    }
  })
}

test "only the chief replaces a release that has a time or an official" {
  with_server(() => {
    chief = log_in("chief")
    (ann, minister) = (hire(chief, "ann", "analyst").client, hire(chief, "minister", "official"))
    draft_january(ann)
    path = prepare(ann, "2026-01")
    (is_scheduled, is_named, code) =
      each((true, false, "scheduled"), (true, true, "scheduled"), (false, true, "officials_named"))
    if is_scheduled { expect schedule(chief, path, 1h).status() == 204 }
    if is_named { expect name_for(chief, path, minister.id, 60) == 204 }
    set_prices(ann, "2026-01", `{"milk":1.08}`)

    listed = chief.get("/embargo").body
    refused = try_to_replace(ann, path)
    expect refused.status() == 403 and refused.text_at("error") == code
    expect conflict(try_to_replace(ann, path, "2026-02")) == "different_month"
    expect chief.get("/embargo").body == listed
    expect ann.post("{path}/look", "").json_at("headline.monthly_change") == "3.50"
    expect try_to_replace(chief, path).status() == 201
  })
}

// Ann prepares January, which is due in an hour and open to the minister. The draft then gains
// milk, with no price for that month. Returns the minister, and the release's path.
fn open_release_morning(chief: TestClient) -> (TestClient, Text) {
  (ann, minister) = (hire(chief, "ann", "analyst").client, hire(chief, "minister", "official"))
  draft_bread_and_rent(ann)
  path = prepare(ann, "2026-01")
  expect schedule(chief, path, 1h).status() == 204
  expect name_for(chief, path, minister.id, 120) == 204
  add_items(ann, ["milk"])
  set_weights(ann, 2026, `{"bread":1,"rent":1,"milk":2}`)
  set_prices(ann, "2025-12", `{"milk":1}`)
  (minister.client, path)
}

test "a refusal leaves the release, its time and its official" {
  with_server(() => {
    chief = log_in("chief")
    (minister, path) = open_release_morning(chief)
    listed = chief.get("/embargo")
    expect missing_price(try_to_replace(chief, path)) == "prices.2026-01.milk"
    expect chief.get("/embargo").body == listed.body
    expect headline_at(minister, path) == "105.500000"
  })
}

test "the time and the official pass to a replacement" {
  with_server(() => {
    chief = log_in("chief")
    (minister, path) = open_release_morning(chief)
    listed = chief.get("/embargo")
    wait(1m)
    estimated = try_to_prepare(chief, "2026-01", estimate: true, replaces: path)
    expect estimated.text_at("prepared_by") == "chief"
    expect estimated.text_at("prepared_at") > listed.text_at("releases.0.prepared_at")
    expect estimated.int_at("officials.0.minutes_before") == 120
    for term in ["publish_at", "officials"] {
      expect estimated.json_at(term) == listed.json_at("releases.0.{term}")
    }

    early = minister.post("{path_of(estimated)}/look", "")
    expect early.json_at("headline.index") == "105.500000"
    expect early.json_at("headline.estimated_weight") == "50.0000"
    expect minister.post("{path}/look", "").status() == 404
  })
}

test "a second replacement keeps its own prices and the first terms, and outlasts a restart" {
  with_server(() => {
    chief = log_in("chief")
    (_, path) = open_release_morning(chief)
    listed = chief.get("/embargo")
    estimated = try_to_prepare(chief, "2026-01", estimate: true, replaces: path)
    set_prices(chief, "2026-01", `{"milk":1.02}`)
    reported = try_to_replace(chief, path_of(estimated))
    seen = chief.post("{path_of(reported)}/look", "")
    expect seen.json_at("headline.index") == "103.750000" and not seen.contains("estimated_weight")
    expect in_use(remove_price(log_in("ann"), "2026-01", "milk")) == "prices.milk"

    kill()
    start([])
    expect_embargoed(chief, reported)
    for term in ["publish_at", "officials"] {
      expect reported.json_at(term) == listed.json_at("releases.0.{term}")
    }
  })
}

test "of several replacements only the last is published, with no further request" {
  with_server(() => {
    chief = log_in("chief")
    (minister, first) = open_release_morning(chief)
    expect headline_at(minister, first) == "105.500000"
    set_prices(chief, "2026-01", `{"milk":1.02}`)
    second = path_of(try_to_replace(chief, first))
    expect headline_at(chief, second) == "103.750000"
    kill()
    start([])

    set_prices(chief, "2026-01", `{"rent":816}`)
    expect schedule(chief, second, 3s).status() == 204
    last = path_of(try_to_replace(chief, second))
    expect headline_at(chief, last) == "104.000000"
    wait(4s)
    published = anonymous().get("/releases/1")
    expect published.json_at("headline.index") == "104.000000"
    expect published.json_at("revised_categories") == "[]"
    expect logged_numbers(chief) == [1, none, none]
    expect try_to_replace(chief, last).text_at("error") == "not_found"

    wait(1h)  // This passes the time that the first release had.
    expect count_published() == 1
  })
}

test "a replacement revises the last published release, and frees the replaced one's prices" {
  with_server(() => {
    chief = log_in("chief")
    draft_january(chief)
    _ = publish(chief, "2026-01")
    expect put_category(chief, "tea", "item", "food").status() == 204
    for month in ["2025-12", "2026-01"] { set_prices(chief, month, `{"tea":3}`) }
    set_weights(chief, 2026, `{"tea":1}`)
    first = prepare(chief, "2026-01")
    expect in_use(remove_price(chief, "2026-01", "tea")) == "prices.tea"

    set_weights(chief, 2026, `{"bread":1}`)
    second = path_of(try_to_replace(chief, first))
    bulletin = chief.post("{second}/look", "")
    expect bulletin.json_at("headline_revisions.months.0.monthly_change.before") == "3.50"
    expect bulletin.json_at("headline_revisions.months.0.monthly_change.after") == "10.00"
    expect remove_price(chief, "2026-01", "tea").status() == 204
  })
}

// The old release isn't found if it left before the replacement began.
fn expect_too_late(replacement: Reply) {
  expect (replacement.status(), replacement.text_at("error")) is (409, "overtaken")
    | (404, "not_found")
}

test "a replacement at the last moment is either published in the old one's place or refused" {
  with_server(() => {
    chief = log_in("chief")
    draft_january(chief)
    path = prepare(chief, "2026-01")
    set_prices(chief, "2026-01", `{"milk":1.08}`)
    expect schedule(chief, path, 1s).status() == 204
    delay = each(990ms, 1s, 1010ms)
    replacement = simulate(only: [], () => {
      wait(delay)
      try_to_replace(chief, path)
    })

    wait(5s)
    is_replaced = replacement.status() == 201
    if not is_replaced { expect_too_late(replacement) }
    expect anonymous().get("/releases/1").json_at("headline.monthly_change")
      == if is_replaced { "4.50" } else { "3.50" }
    expect count_published() == 1
    expect chief.get("/embargo").int_at("releases.size") == 0
  })
}

test "of two replacements and a withdrawal at once, just one succeeds" {
  with_server(() => {
    chief = log_in("chief")
    draft_january(chief)
    path = prepare(chief, "2026-01")
    (replacements, withdrawal) = simulate(only: [], () => {
      tasks.all(
        () => tasks.map_index(2, _ => try_to_replace(chief, path)),
        () => chief.delete(path),
      )
    })

    made = replacements.count(reply => reply.status() == 201)
    expect (made, withdrawal.status()) is (1, 404) | (0, 204)
    expect chief.get("/embargo").int_at("releases.size") == made
    for reply in replacements {
      if reply.status() == 201 { expect_embargoed(chief, reply) } else { expect_too_late(reply) }
    }
  })
}

test "a postponement or the end of an official's access isn't lost to a replacement under way" {
  with_server(() => {
    chief = log_in("chief")
    minister = hire(chief, "minister", "official")
    draft_january(chief)
    path = prepare(chief, "2026-01")
    terms = "{path}/officials/{minister.id}"
    expect schedule(chief, path, 5s).status() == 204
    expect chief.put(terms, `{"minutes_before":90}`).status() == 204
    (replacement, (postponement, removal)) = simulate(only: [], () => {
      tasks.all(
        () => try_to_replace(chief, path),
        () => tasks.all(
          () => schedule(chief, path, 1h).status(),
          () => chief.delete(terms).status(),
        ),
      )
    })

    look = minister.client.post("{path_of(replacement)}/look", "")
    expect (removal, look.status()) is (204, 404) | (404, 200)
    wait(6s)
    expect (postponement, anonymous().get("/releases/1").status()) is (204, 404) | (404, 200)
  })
}

test "of an analyst's replacement and the chief's scheduling, just one succeeds" {
  with_server(() => {
    chief = log_in("chief")
    ann = hire(chief, "ann", "analyst").client
    draft_january(ann)
    path = prepare(ann, "2026-01")
    statuses = simulate(only: [], () => {
      tasks.all(() => try_to_replace(ann, path).status(), () => schedule(chief, path, 1h).status())
    })

    expect statuses is (201, 404) | (403, 204)
  })
}

test "of a replacement and the removal of a price that only it uses, just one succeeds" {
  with_server(() => {
    chief = log_in("chief")
    draft_january(chief)
    set_prices(chief, "2026-01", `{"milk":null}`)
    first = try_to_prepare(chief, "2026-01", estimate: true)
    set_prices(chief, "2026-01", `{"milk":1}`)
    (replacement, removal) = simulate(only: [], () => {
      tasks.all(
        () => try_to_replace(chief, path_of(first)),
        () => remove_price(chief, "2026-01", "milk"),
      )
    })

    if replacement.status() == 201 {
      expect in_use(removal) == "prices.milk"
    } else {
      expect removal.status() == 204
      expect conflict(replacement) is "overtaken" | "missing_price"
      expect_embargoed(chief, first)
    }
  })
}

test "whatever fails, a replacement is made whole or not at all, and can be sent again" {
  set_time_limit(5m)
  with_server(() => {
    chief = log_in("chief")
    draft_january(chief)
    path = prepare(chief, "2026-01")
    expect schedule(chief, path, 24h).status() == 204
    set_prices(chief, "2026-01", `{"milk":1.08}`)
    (before, keyed) = (chief.get("/embargo"), chief.with_header("idempotency-key", "k"))
    reply = simulate(() => try_to_replace(keyed, path))

    is_as_it_was = chief.get("/embargo").body == before.body
    if is_as_it_was { expect headline_at(chief, path) == "103.500000" }
    if reply.end is :status(201) { expect_embargoed(chief, reply) }
    if reply.end is :status(400..=499 | 507) { expect is_as_it_was }

    again = try_to_replace(keyed, path)
    expect_embargoed(chief, again)
    expect again.text_at("publish_at") == before.text_at("releases.0.publish_at")
    expect headline_at(chief, path_of(again)) == "104.500000"
  })
}
