// Generated requests to every route of the whole server. The other scenes are filed by subject.
import server/access_test { Customer }
import server/request_search
import server/scenarios
import ./testing/office {
  add_items, draft_january, hire, log_in, name_for, path_of, prepare, publish, schedule, set_prices,
  set_weights, try_to_replace, with_server,
}

with scenarios

// The office has one published release, and another under embargo.
fn open_office(scene: fn()) {
  with_server(() => {
    chief = log_in("chief")
    draft_january(chief)
    _ = publish(chief, "2026-01")
    set_prices(chief, "2026-01", `{"milk":1.08}`)
    _ = prepare(chief, "2026-01")
    scene()
  })
}

fn set_up_people(name: Str) -> Customer {
  chief = log_in("chief")
  (analyst, official) =
    (hire(chief, "{name}-analyst", "analyst"), hire(chief, "{name}-official", "official"))

  // The tests copy these requests, which they couldn't make up.
  set_weights(chief, 2027, `{"milk":1,"rent":1}`)
  set_prices(chief, "2026-02", `{"milk":1,"rent":800}`)
  expect chief.delete("/draft/weights/2027").status() == 204
  add_items(chief, ["tea"])
  expect chief.delete("/draft/categories/tea").status() == 204
  expect chief.get("/draft/weights/2026?release=1").status() == 200
  expect chief.get("/releases/1/categories/all/period?from=2025-12&to=2026-01").status() == 200
  expect chief.delete("/embargo/{chief.get("/embargo").text_at("releases.0.id")}").status() == 204
  path = path_of(try_to_replace(chief, prepare(chief, "2026-01")))
  expect schedule(chief, path, 1h).status() == 204
  expect name_for(chief, path, official.id, 90) == 204
  expect official.client.post("{path}/look", "").status() == 200
  Customer {
    people: [chief, analyst.client, official.client],
    refused: [
      (analyst.client, "/people/*"),
      (analyst.client, "/access-log"),
      (analyst.client, "/embargo/:id/schedule"),
      (analyst.client, "/embargo/:id/officials/*"),
      (official.client, "/people/*"),
      (official.client, "/access-log"),
      (official.client, "/draft/*"),
      (official.client, "POST PUT DELETE /embargo/* except /embargo/:id/look"),
    ],
  }
}

// Everyone works for one office, so this tests only the roles.
test "each role is refused by the routes that are above it" {
  set_time_limit(5m)
  access_test.run(open_office, set_up_people, [:shared("/*")])
}

// This sends thousands of generated requests, and fails if one breaks a rule in state.stet, causes
// a panic or gets a 500.
test "no sequence of requests breaks a rule" (seed: request_search.Seed) {
  set_time_limit(5m)
  request_search.run(open_office, seed, set_up_people)
}
