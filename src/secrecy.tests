// Tests of what the proof in secrecy.stet leaves out, such as the other routes and named officials.
import random
import server/scenarios { anonymous, wait }
import server/two_worlds
import ./preparing
import ./testing/model { Month }
import ./testing/office {
  Colleague, draft_january, draft_rent, hire, log_in, name_for, prepare, publish, schedule,
  set_prices, set_weights, with_server,
}
import ./testing/sample { month_at }

test "an embargoed December doesn't complete the year's average" with scenarios {
  with_server(() => {
    chief = log_in("chief")
    draft_rent(chief, 12)
    _ = publish(chief, "2025-11")
    expect schedule(chief, prepare(chief, "2025-12"), 10s).status() == 204
    path = "/releases/latest/categories/all"
    expect anonymous().get(path).json_at("years") == `[{"year":2025,"weight":100.0000}]`
    expect anonymous().get("{path}/period?from=2025-01&to=2025-12").status() == 404
    wait(11s)
    expect anonymous().get(path).json_at("years.0.average") == "106.500000"
  })
}

// This runs in two worlds, and only one has the embargoed release. The outsiders then try every
// route, and the test fails if they're sent anything different.
test "neither the public nor an unnamed official can tell what's under embargo" with scenarios {
  set_time_limit(5m)
  two_worlds.run(with_server, worlds => {
    chief = log_in("chief")
    Colleague { id, client: minister } = hire(chief, "minister", "official")
    draft_rent(chief, 12)
    _ = publish(chief, "2025-11")
    _ = worlds.secretly(owner: chief, outsiders: [anonymous(), minister], () => {
      set_prices(chief, "2025-06", `{"rent":150}`)
      set_weights(chief, 2025, `{"rent":7}`)
      schedule(chief, prepare(chief, "2025-12"), 240h)
    })

    for outsider in [anonymous(), minister] {
      _ = outsider.put("/embargo/any/officials/{id}", `{"minutes_before":60}`)
    }

    period = "/releases/latest/categories/all/period?from=2025-01"
    worlds.also_get([
      "/releases/latest",
      "/releases/2",
      "/releases/latest/categories/all",
      "{period}&to=2025-11",
      "{period}&to=2025-12",
    ])
  })
}

// This official knows that there's a release, and has its id.
test "a named official can't tell what the figures are until their time comes" with scenarios {
  set_time_limit(5m)
  two_worlds.run(with_server, worlds => {
    chief = log_in("chief")
    Colleague { id, client: minister } = hire(chief, "minister", "official")
    draft_january(chief)
    _ = worlds.secretly_either(
      owner: chief,
      outsiders: [minister],
      () => chief.patch("/draft/prices/2026-01", `{"prices":{"rent":900}}`),
      () => chief.patch("/draft/prices/2026-01", `{"prices":{"rent":700}}`),
    )

    path = prepare(chief, "2026-01")
    expect schedule(chief, path, 240h).status() == 204
    expect name_for(chief, path, id, 60) == 204
    expect minister.get("/embargo").int_at("releases.size") == 1
    expect minister.post("{path}/look", "").status() == 403
    expect minister.delete("/draft/categories/rent").status() == 403
  })
}

// A correction may be published while the draft already has next month's prices.
test "later prices and weights in the draft leave no trace in a release" (
  last: Month,
  has_gaps: Bool,
  seed: u64,
) {
  var rng = random.new(seed)
  world = model.draw_releasable(edit rng, has_gaps)
  expect preparing.prepare(world.draft(), none, month_at(last), "", has_gaps)
    == preparing.prepare(world.draft(last), none, month_at(last), "", has_gaps)
}
