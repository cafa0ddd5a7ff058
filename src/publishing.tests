// A release is published at the chief's time, whole and once, and then never changes.
import tasks
import server/scenarios { anonymous, becomes_true, kill, move_clock, start, wait }
import ./testing/office {
  conflict, count_published, draft_january, hire, log_in, prepare, publish, put_category, schedule,
  set_prices, with_server,
}

with scenarios

test "a release is published at the chief's time, and not before" {
  with_server(() => {
    chief = log_in("chief")
    ann = hire(chief, "ann", "analyst").client
    draft_january(ann)
    path = prepare(ann, "2026-01")
    expect schedule(ann, path, 1m).status() == 403
    expect conflict(schedule(chief, path, -1s)) == "in_the_past"
    expect schedule(chief, path, 1m).status() == 204
    expect ann.delete(path).status() == 403

    wait(59.5s)
    expect anonymous().get("/releases/latest").status() == 404 and count_published() == 0
    wait(600ms)
    expect anonymous().get("/releases/1").json_at("headline.monthly_change") == "3.50"
    expect chief.delete(path).status() == 404 and schedule(chief, path, 1m).status() == 404
  })
}

test "a release that's postponed or withdrawn stays hidden" {
  with_server(() => {
    chief = log_in("chief")
    draft_january(chief)
    path = prepare(chief, "2026-01")
    expect schedule(chief, path, 10s).status() == 204 and schedule(chief, path, 30s).status() == 204
    wait(20s)
    expect count_published() == 0

    // Its replacement doesn't inherit its time.
    expect chief.delete(path).status() == 204
    _ = prepare(chief, "2026-01")
    wait(20s)
    expect count_published() == 0
  })
}

test "a release that falls due while the server is down is published as it starts, for good" {
  with_server(() => {
    chief = log_in("chief")
    draft_january(chief)
    expect schedule(chief, prepare(chief, "2026-01"), 10s).status() == 204
    kill()
    wait(20s)
    start([])
    wait(1s)
    expect count_published() == 1
    move_clock(-1h)
    expect count_published() == 1
  })
}

test "a past release reads the same after later ones" {
  with_server(() => {
    chief = log_in("chief")
    draft_january(chief)
    first = publish(chief, "2026-01")
    set_prices(chief, "2026-01", `{"milk":1.08}`)
    set_prices(chief, "2026-02", `{"bread":2.2,"milk":1.08,"rent":812.8}`)
    expect put_category(chief, "milk", "item", "all").status() == 204
    expect publish(chief, "2026-02").json_at("headline.index") == "104.500000"

    expect anonymous().get("/releases/1").body == first.body
    expect anonymous().get("/releases").text_at("releases.1.month") == "2026-01"
    for missing in ["0", "3", "-1", "next"] {
      expect anonymous().get("/releases/{missing}").status() == 404
    }
  })
}

// This runs many times, with a crash, a power loss or a disk fault at each write in turn.
test "whatever fails, a release is published whole and once, and every look was logged" {
  set_time_limit(5m)
  with_server(() => {
    chief = log_in("chief")
    draft_january(chief)
    path = prepare(chief, "2026-01")
    expect schedule(chief, path, 2s).status() == 204
    (look, seen) = simulate(() => {
      reply = chief.post("{path}/look", "")
      wait(3s)
      (reply, anonymous().get("/releases/1"))
    })

    expect becomes_true(2m, () => count_published() == 1)
    expect anonymous().get("/releases/1/categories/rent").json_at("months.1.index") == "101.600000"
    expect chief.get("/embargo").int_at("releases.size") == 0
    if seen.end is :status(200) { expect anonymous().get("/releases/1").body == seen.body }
    if look.end is :status(200) { expect chief.get("/access-log").int_at("looks.size") == 1 }
  })
}

test "a withdrawal at the last moment either stops the release or is refused" {
  with_server(() => {
    chief = log_in("chief")
    draft_january(chief)
    path = prepare(chief, "2026-01")
    expect schedule(chief, path, 1s).status() == 204
    delay = each(990ms, 1s, 1010ms)
    (withdrawal, read) = simulate(
      only: [],
      () => tasks.all(
        () => {
          wait(delay)
          chief.delete(path).status()
        },
        () => {
          wait(delay)
          anonymous().get("/releases/1").status()
        },
      ),
    )

    wait(5s)
    outcome = (withdrawal, read, anonymous().get("/releases/1").status())
    expect outcome is (204, 404, 404) | (404, 404, 200) | (404, 200, 200)
  })
}
