import server/scenarios { anonymous, kill, move_clock, start, wait }
import ./main
import ./office {
  chief_settings, conflict, draft_january, hire, log_in, prepare, publish, schedule, set_prices,
}

with scenarios

fn with_server(scene: fn()) { scenarios.run(main.main, settings: chief_settings, scene) }

fn is_public() -> Bool { anonymous().get("/releases").int_at("releases.size") > 0 }

test "a release is published at the chief's time, and not before" {
  with_server(() => {
    chief = log_in("chief")
    ann = hire(chief, "ann", "analyst").client
    draft_january(ann)
    path = prepare(ann, "2026-01")
    expect schedule(ann, path, 1m).status() == 403
    expect conflict(schedule(chief, path, -1s)) == "in_the_past"
    expect schedule(chief, path, 1m).status() == 204
    expect ann.delete(path).status() == 403

    wait(59.5s)
    expect anonymous().get("/releases/latest").status() == 404 and not is_public()
    wait(600ms)
    expect anonymous().get("/releases/1").json_at("headline.monthly_change") == "3.50"
    expect chief.delete(path).status() == 404 and schedule(chief, path, 1m).status() == 404
  })
}

test "a release that's postponed or withdrawn stays hidden" {
  with_server(() => {
    chief = log_in("chief")
    draft_january(chief)
    path = prepare(chief, "2026-01")
    expect schedule(chief, path, 10s).status() == 204 and schedule(chief, path, 30s).status() == 204
    wait(20s)
    expect not is_public()

    // Its replacement doesn't inherit its time.
    expect chief.delete(path).status() == 204
    _ = prepare(chief, "2026-01")
    wait(20s)
    expect not is_public()
  })
}

test "a release that falls due while the server is down is published as it starts, for good" {
  with_server(() => {
    chief = log_in("chief")
    draft_january(chief)
    expect schedule(chief, prepare(chief, "2026-01"), 10s).status() == 204
    kill()
    wait(20s)
    start([])
    wait(1s)
    expect is_public()
    move_clock(-1h)
    expect is_public()
  })
}

test "a past release reads the same after later ones" {
  with_server(() => {
    chief = log_in("chief")
    draft_january(chief)
    first = publish(chief, "2026-01")
    set_prices(chief, "2026-01", `{"milk":1.08}`)
    set_prices(chief, "2026-02", `{"bread":2.2,"milk":1.08,"rent":812.8}`)
    expect office.put_category(chief, "milk", "item", "all").status() == 204
    expect publish(chief, "2026-02").json_at("headline.index") == "104.500000"

    expect anonymous().get("/releases/1").body == first.body
    expect anonymous().get("/releases").text_at("releases.1.month") == "2026-01"
    for missing in ["0", "3", "-1", "next"] {
      expect anonymous().get("/releases/{missing}").status() == 404
    }
  })
}

test "a release can't drop a published month or move the base" {
  with_server(() => {
    chief = log_in("chief")
    draft_january(chief)
    set_prices(chief, "2026-02", `{"bread":2.2,"milk":1,"rent":816}`)
    _ = publish(chief, "2026-02")
    expect conflict(office.try_to_prepare(chief, "2026-01")) == "month_is_past"
    office.set_weights(chief, 2025, `{"rent":1}`)
    expect conflict(office.try_to_prepare(chief, "2026-02")) == "base_is_fixed"
  })
}
