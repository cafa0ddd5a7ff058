// Steps that the scenes share. A scene runs the real server on a simulated network, disk and clock,
// which starts on 2027-03-01.
import json { Json }
import server/scenarios { Reply, TestClient, anonymous, as_user, checkpoint, kill, start, wait }
import ../main
import ./sample { month_at }

const chief_settings: List<Text> = ["CHIEF_NAME=chief", "CHIEF_PASSWORD=chief's password"]

pub fn with_server(scene: fn()) { scenarios.run(main.main, settings: chief_settings, scene) }

pub fn try_to_log_in(name: Str) -> Reply {
  login = json.object().put("name", name).put("password", "{name}'s password").finish()
  anonymous().post("/login", login)
}

pub fn log_in(name: Str) -> TestClient { as_user(name).with_login(try_to_log_in(name)) }

pub data Colleague { id: Text, client: TestClient }

pub fn invitation_by(chief: TestClient, name: Str, role: Str) -> Reply {
  chief.post("/people", json.object().put("name", name).put("role", role).finish())
}

// Accepts an invitation with the password that `log_in` sends, and returns the status.
pub fn join_by(invitation: Reply) -> Int {
  (code, name) = (invitation.text_at("code"), invitation.text_at("name"))
  form = json.object().put("code", code).put("password", "{name}'s password")
  anonymous().post("/join", form.finish()).status()
}

// The chief invites someone, who accepts and logs in.
pub fn hire(chief: TestClient, name: Str, role: Str) -> Colleague {
  invitation = invitation_by(chief, name, role)
  expect join_by(invitation) == 204
  Colleague { id: invitation.text_at("id"), client: log_in(name) }
}

// Restarts the server with a new chief, who logs in.
pub fn appoint(name: Str) -> Colleague {
  kill()
  start(["CHIEF_NAME={name}", "CHIEF_PASSWORD={name}'s password"])
  Colleague { id: try_to_log_in(name).text_at("id"), client: log_in(name) }
}

pub fn put_category(analyst: TestClient, code: Str, kind: Str, parent: Str) -> Reply {
  form = json.object().put("name", code.upper_ascii()).put("kind", kind).put("parent", parent)
  analyst.put("/draft/categories/{code}", form.finish())
}

pub fn set_weights(analyst: TestClient, year: Int, weights: Str) {
  expect analyst.put("/draft/weights/{year}", "\{\"weights\":{weights}}").status() == 204
}

pub fn set_prices(analyst: TestClient, month: Str, prices: Str) {
  expect analyst.patch("/draft/prices/{month}", "\{\"prices\":{prices}}").status() == 204
}

pub fn remove_price(analyst: TestClient, month: Str, item: Str) -> Reply {
  analyst.patch("/draft/prices/{month}", "\{\"prices\":\{\"{item}\":null}}")
}

// Adds each of these directly under the headline.
pub fn add_items(analyst: TestClient, codes: [Str]) {
  for code in codes {
    expect put_category(analyst, code, "item", "all").status() == 204
  }
}

// Bread and milk are food, and rent stands by itself.
pub fn add_tree(analyst: TestClient) {
  expect put_category(analyst, "food", "group", "all").status() == 204
  for (code, parent) in [("bread", "food"), ("milk", "food"), ("rent", "all")] {
    expect put_category(analyst, code, "item", parent).status() == 204
  }
}

// Use this draft unless a test needs a later month. It has `add_tree`'s categories, and can be
// released for January 2026 alone. Bread rises by 10% and rent by 1.6%, so the headline rises by
// 3.5%, or by 4.5% once milk is corrected to 1.08.
pub fn draft_january(analyst: TestClient) {
  add_tree(analyst)
  set_weights(analyst, 2026, `{"bread":1,"milk":0.5,"rent":2.5}`)
  set_prices(analyst, "2025-12", `{"bread":2,"milk":1,"rent":800}`)
  set_prices(analyst, "2026-01", `{"bread":2.2,"milk":1,"rent":812.8}`)
}

// Use this draft to release two months in a row, or to add an item. It has just bread and rent,
// with equal weights, and the headline is 105.5 in January and February 2026.
pub fn draft_bread_and_rent(analyst: TestClient) {
  add_items(analyst, ["bread", "rent"])
  set_weights(analyst, 2026, `{"bread":1,"rent":1}`)
  set_prices(analyst, "2025-12", `{"bread":2,"rent":800}`)
  for month in ["2026-01", "2026-02"] { set_prices(analyst, month, `{"bread":2.2,"rent":808}`) }
}

// Use this draft for annual rates and yearly averages. Only rent has a weight. It costs 100 in
// December 2024, and a point more in each of the next `months`, which can be up to 24.
pub fn draft_rent(analyst: TestClient, months: Int) {
  add_tree(analyst)
  for year in 2025..=2026 { set_weights(analyst, year, `{"rent":1}`) }
  for at in 0..=months {
    set_prices(analyst, "{month_at(at)}", "\{\"rent\":{100 + at}}")
  }
}

// What's none is left out of the request, so that the server's defaults are tested too.
data Preparation is Json { month: Text, note: Text?, estimate: Bool?, replaces: Text? }

// `replaces` is a release's path.
pub fn try_to_prepare(
  analyst: TestClient,
  month: Str,
  estimate: Bool? = none,
  note: Str? = none,
  replaces: Str? = none,
) -> Reply {
  form = Preparation { month, note, estimate, replaces: replaces.map(path => id_in(path)) }
  analyst.post("/embargo", json.encode(form))
}

// Returns the release's path.
pub fn prepare(analyst: TestClient, month: Str, estimate: Bool? = none) -> Text {
  path_of(try_to_prepare(analyst, month, estimate))
}

pub fn try_to_replace(analyst: TestClient, path: Str, month: Str = "2026-01") -> Reply {
  try_to_prepare(analyst, month, replaces: path)
}

// Returns the path of the release in a 201.
pub fn path_of(reply: Reply) -> Text {
  expect reply.status() == 201
  "/embargo/{reply.text_at("id")}"
}

pub fn id_in(path: Str) -> Text { path.trim_prefix("/embargo/") }

// Checks that the only release under embargo is just as the reply to its preparation gave it.
pub fn expect_embargoed(chief: TestClient, prepared: Reply) {
  expect chief.get("/embargo").json_at("releases") == "[{prepared.body}]"
}

// Looks at an embargoed release, and returns its headline's index.
pub fn headline_at(client: TestClient, path: Str) -> Text {
  client.post("{path}/look", "").json_at("headline.index")
}

// Gives an official early access, and returns the status.
pub fn name_for(chief: TestClient, path: Str, person: Str, minutes: Int) -> Int {
  form = json.object().put("minutes_before", minutes).finish()
  chief.put("{path}/officials/{person}", form).status()
}

pub fn schedule(chief: TestClient, path: Str, from_now: Duration) -> Reply {
  time = Moment.from_ms(checkpoint().at) + from_now
  chief.put("{path}/schedule", json.object().put("publish_at", "{time}").finish())
}

// Has the release at `path` published, and returns its bulletin as the public gets it.
pub fn publish_prepared(chief: TestClient, path: Str) -> Reply {
  expect schedule(chief, path, 1s).status() == 204
  wait(2s)
  expect chief.get("/embargo").int_at("releases.size") == 0
  anonymous().get("/releases/latest")
}

// Prepares a release, and has it published.
pub fn publish(chief: TestClient, month: Str, estimate: Bool? = none) -> Reply {
  publish_prepared(chief, prepare(chief, month, estimate))
}

pub fn count_published() -> Int { anonymous().get("/releases").int_at("releases.size") }

// The `before`, `late_data`, `new_weights` and `after` of the revision at `path` in a reply.
pub fn steps_at(reply: Reply, path: Str) -> Text {
  steps = ["before", "late_data", "new_weights", "after"]
  steps.map(step => reply.json_at("{path}.{step}")).join(" ")
}

data Numbered { number: Int? }
data NumberedLog is Json { looks: List<Numbered> }

// The `number` of each entry on the access log's first page.
pub fn logged_numbers(chief: TestClient) -> List<Int?> {
  json.decode<NumberedLog>(chief.get("/access-log").body).looks.map(look => look.number)
}

// Returns the code of a 409.
pub fn conflict(reply: Reply) -> Text {
  expect reply.status() == 409
  reply.text_at("error")
}

// Returns the field of a 409 `in_use`.
pub fn in_use(reply: Reply) -> Text {
  expect conflict(reply) == "in_use"
  reply.text_at("field")
}

// Returns the field of a 409 `missing_price`.
pub fn missing_price(reply: Reply) -> Text {
  expect conflict(reply) == "missing_price"
  reply.text_at("field")
}
