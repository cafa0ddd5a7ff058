// Who may look at an embargoed release, and the log of their looks.
import server/scenarios { TestClient, anonymous, set_disk_fault, wait }
import ./testing/office {
  draft_january, hire, id_in, invitation_by, log_in, logged_numbers, name_for, prepare,
  publish_prepared, schedule, set_prices, with_server,
}

with scenarios

test "only a named official looks early, and only from their time on" {
  with_server(() => {
    chief = log_in("chief")
    (minister, governor) =
      (hire(chief, "minister", "official"), hire(chief, "governor", "official"))
    draft_january(chief)
    path = prepare(chief, "2026-01")
    expect name_for(chief, path, minister.id, 60) == 204
    expect minister.client.post("{path}/look", "").status() == 403
    expect schedule(chief, path, 1h + 10s).status() == 204
    wait(9s)
    expect minister.client.post("{path}/look", "").text_at("error") == "too_early"
    wait(1s)
    expect minister.client.post("{path}/look", "").json_at("headline.monthly_change") == "3.50"

    expect minister.client.get("/embargo").text_at("releases.0.officials.0.name") == "minister"
    expect minister.client.get("/draft/prices/2026-01").status() == 403
    expect governor.client.get("/embargo").int_at("releases.size") == 0
    expect governor.client.post("{path}/look", "").status() == 404
    log = chief.get("/access-log")
    expect log.int_at("looks.size") == 1 and log.text_at("looks.0.name") == "minister"
  })
}

test "early access ends with a postponement, a removal, a new release or a dismissal" {
  with_server(() => {
    chief = log_in("chief")
    minister = hire(chief, "minister", "official")
    keyed = minister.client.with_header("idempotency-key", "k")
    draft_january(chief)
    path = prepare(chief, "2026-01")
    expect name_for(chief, path, minister.id, 60) == 204
    expect schedule(chief, path, 30m).status() == 204
    expect keyed.post("{path}/look", "").status() == 200

    expect schedule(chief, path, 24h).status() == 204
    expect keyed.post("{path}/look", "").status() == 403

    expect schedule(chief, path, 30m).status() == 204
    expect chief.delete("{path}/officials/{minister.id}").status() == 204
    expect keyed.post("{path}/look", "").status() == 404

    expect name_for(chief, path, minister.id, 60) == 204 and chief.delete(path).status() == 204
    next = prepare(chief, "2026-01")
    expect schedule(chief, next, 30m).status() == 204
    expect keyed.post("{next}/look", "").status() == 404

    expect name_for(chief, next, minister.id, 60) == 204
    expect chief.delete("/people/{minister.id}").status() == 204
    expect keyed.post("{next}/look", "").status() == 401
  })
}

test "only the chief names anyone, and only an official who has joined" {
  with_server(() => {
    chief = log_in("chief")
    (ann, minister) = (hire(chief, "ann", "analyst"), hire(chief, "minister", "official"))
    invited = invitation_by(chief, "governor", "official").text_at("id")
    draft_january(chief)
    path = prepare(chief, "2026-01")
    expect name_for(ann.client, path, minister.id, 60) == 403
    expect name_for(minister.client, path, minister.id, 60) == 403
    expect name_for(chief, path, ann.id, 60) == 409
    expect name_for(chief, path, invited, 60) == 409
    expect name_for(chief, path, "nobody", 60) == 404
    expect chief.delete("/people/{minister.id}").status() == 204
    expect name_for(chief, path, minister.id, 60) == 409
  })
}

test "early access opens from a minute to a year before the time, which is shown in UTC" {
  with_server(() => {
    chief = log_in("chief")
    minister = hire(chief, "minister", "official")
    draft_january(chief)
    path = prepare(chief, "2026-01")
    time = `{"publish_at":"2099-02-17T09:30:00+01:00"}`
    expect chief.put("{path}/schedule", time).status() == 204
    for minutes in [0, 525_601] { expect name_for(chief, path, minister.id, minutes) == 400 }
    expect name_for(chief, path, minister.id, 525_600) == 204

    listed = chief.get("/embargo")
    expect listed.text_at("releases.0.publish_at") == "2099-02-17T08:30:00.000Z"
    expect listed.text_at("releases.0.officials.0.opens_at") == "2098-02-17T08:30:00.000Z"
  })
}

test "every look is logged, even a repeat, and the log outlasts a withdrawal" {
  with_server(() => {
    chief = log_in("chief")
    ann = hire(chief, "ann", "analyst").client
    draft_january(ann)
    path = prepare(ann, "2026-01")
    for _ in 0..2 {
      expect ann.with_header("idempotency-key", "k").post("{path}/look", "").status() == 200
    }

    expect anonymous().post("{path}/look", "").status() == 401
    expect ann.delete(path).status() == 204
    log = chief.get("/access-log")
    expect log.int_at("looks.size") == 2 and log.text_at("looks.0.name") == "ann"
    expect ann.get("/access-log").status() == 403
  })
}

test "the chief can read the whole of a long log" {
  with_server(() => {
    chief = log_in("chief")
    ann = hire(chief, "ann", "analyst").client
    draft_january(chief)
    path = prepare(chief, "2026-01")
    expect ann.post("{path}/look", "").status() == 200
    for _ in 0..200 { expect chief.post("{path}/look", "").status() == 200 }

    newest = chief.get("/access-log")
    oldest = chief.get("/access-log?from={newest.text_at("next")}")
    expect newest.int_at("looks.size") == 200 and oldest.int_at("looks.size") == 1
    expect oldest.text_at("looks.0.name") == "ann"

    // Publication adds its number to each page, and changes nothing else there.
    _ = publish_prepared(chief, path)
    for (from, was) in [("", newest), (newest.text_at("next"), oldest)] {
      page = chief.get("/access-log?from={from}")
      expect page.body.count(`,"number":1`) == was.int_at("looks.size")
      expect page.body.replace(`,"number":1`, "") == was.body
    }
  })
}

test "a look that can't be logged shows nothing" {
  with_server(() => {
    chief = log_in("chief")
    draft_january(chief)
    path = prepare(chief, "2026-01")
    set_disk_fault(:full)
    refused = chief.post("{path}/look", "")
    expect refused.status() == 507 and not refused.contains("3.50")
  })
}

fn prepare_and_look(chief: TestClient) -> Text {
  path = prepare(chief, "2026-01")
  expect chief.post("{path}/look", "").status() == 200
  path
}

test "the log numbers a release once it's published, and the public never learns its id" {
  with_server(() => {
    chief = log_in("chief")
    draft_january(chief)
    withdrawn = prepare_and_look(chief)
    expect chief.delete(withdrawn).status() == 204
    first = prepare_and_look(chief)
    _ = publish_prepared(chief, first)

    set_prices(chief, "2026-01", `{"milk":1.08}`)
    second = prepare_and_look(chief)
    expect logged_numbers(chief) == [none, 1, none]
    _ = publish_prepared(chief, second)
    expect logged_numbers(chief) == [2, 1, none]

    ids = [withdrawn, first, second].map(path => id_in(path))
    for path in ["/releases", "/releases/1", "/releases/2"] {
      reply = anonymous().get(path)
      expect not ids.any(id => reply.contains(id))
    }
  })
}
