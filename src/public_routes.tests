import server/scenarios { anonymous, wait }
import server/two_worlds
import ./testing/office {
  Colleague, add_tree, conflict, draft_january, draft_rent, hire, log_in, name_for, prepare,
  publish, schedule, set_prices, set_weights, try_to_prepare, with_server,
}
import ./testing/sample

with scenarios

test "a release can't drop a published month or move the base" {
  with_server(() => {
    chief = log_in("chief")
    draft_january(chief)
    set_prices(chief, "2026-02", `{"bread":2.2,"milk":1,"rent":816}`)
    _ = publish(chief, "2026-02")
    expect conflict(try_to_prepare(chief, "2026-01")) == "month_is_past"
    set_weights(chief, 2025, `{"rent":1}`)
    expect conflict(try_to_prepare(chief, "2026-02")) == "base_is_fixed"
  })
}

test "the public gets each month's rates, each year's average and any period's growth" {
  with_server(() => {
    chief = log_in("chief")
    draft_rent(chief, 24)
    _ = publish(chief, "2026-12")
    history = anonymous().get("/releases/latest/categories/all")
    expect history.json_at("months.0") == `{"month":"2024-12","index":100.000000}`
    expect history.json_at("months.13")
      == `{"month":"2026-01","index":113.000000,"monthly_change":0.89,"annual_change":11.88}`
    expect history.json_at("years.1")
      == `{"year":2026,"weight":100.0000,"average":118.500000,"average_change":11.27}`

    path = "/releases/1/categories/rent/period"
    period = anonymous().get("{path}?from=2025-10&to=2026-09")
    expect period.json_at("change") == "10.00" and period.json_at("average") == "115.500000"
    expect anonymous().get("{path}?from=2026-01&to=2025-01").status() == 400
    expect anonymous().get("{path}?from=2026-01&to=2027-01").status() == 404
    expect anonymous().get("/releases/1/categories/bread").status() == 404
  })
}

test "an embargoed December doesn't complete the year's average" {
  with_server(() => {
    chief = log_in("chief")
    draft_rent(chief, 12)
    _ = publish(chief, "2025-11")
    expect schedule(chief, prepare(chief, "2025-12"), 10s).status() == 204
    path = "/releases/latest/categories/all"
    expect anonymous().get(path).json_at("years") == `[{"year":2025,"weight":100.0000}]`
    expect anonymous().get("{path}/period?from=2025-01&to=2025-12").status() == 404
    wait(11s)
    expect anonymous().get(path).json_at("years.0.average") == "106.500000"
  })
}

// This runs in two worlds, and only one has the embargoed release. The outsiders then try every
// route, and the test fails if they're sent anything different.
test "neither the public nor an unnamed official can tell what's under embargo" {
  set_time_limit(5m)
  two_worlds.run(with_server, worlds => {
    chief = log_in("chief")
    Colleague { id, client: minister } = hire(chief, "minister", "official")
    draft_rent(chief, 12)
    _ = publish(chief, "2025-11")
    _ = worlds.secretly(owner: chief, outsiders: [anonymous(), minister], () => {
      set_prices(chief, "2025-06", `{"rent":150}`)
      set_weights(chief, 2025, `{"rent":7}`)
      schedule(chief, prepare(chief, "2025-12"), 240h)
    })

    for outsider in [anonymous(), minister] {
      _ = outsider.put("/embargo/any/officials/{id}", `{"minutes_before":60}`)
    }

    period = "/releases/latest/categories/all/period?from=2025-01"
    worlds.also_get([
      "/releases/latest",
      "/releases/2",
      "/releases/latest/categories/all",
      "{period}&to=2025-11",
      "{period}&to=2025-12",
    ])
  })
}

// This official knows that there's a release, and has its id.
test "a named official can't tell what the figures are until their time comes" {
  set_time_limit(5m)
  two_worlds.run(with_server, worlds => {
    chief = log_in("chief")
    Colleague { id, client: minister } = hire(chief, "minister", "official")
    draft_january(chief)
    _ = worlds.secretly_either(
      owner: chief,
      outsiders: [minister],
      () => chief.patch("/draft/prices/2026-01", `{"prices":{"rent":900}}`),
      () => chief.patch("/draft/prices/2026-01", `{"prices":{"rent":700}}`),
    )

    path = prepare(chief, "2026-01")
    expect schedule(chief, path, 240h).status() == 204
    expect name_for(chief, path, id, 60) == 204
    expect minister.get("/embargo").int_at("releases.size") == 1
    expect minister.post("{path}/look", "").status() == 403
    expect minister.delete("/draft/categories/rent").status() == 403
  })
}

test "an item that's left out of a year's weights returns at the level at which it left" {
  with_server(() => {
    chief = log_in("chief")
    add_tree(chief)
    for year in [2025, 2027] { set_weights(chief, year, `{"milk":1,"rent":1}`) }
    set_weights(chief, 2026, `{"rent":1}`)
    set_prices(chief, "2024-12", `{"milk":1,"rent":800}`)
    for at in 1..=25 {
      set_prices(chief, "{sample.month_at(at)}", `{"milk":1.5,"rent":800}`)
    }

    _ = publish(chief, "2027-01")
    for code in ["milk", "food"] {
      history = anonymous().get("/releases/1/categories/{code}")
      expect history.json_at("months.12.index") == "150.000000"
      expect history.json_at("months.13") == `{"month":"2026-12","index":150.000000}`
    }
  })
}
