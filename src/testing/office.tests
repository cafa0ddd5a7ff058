// Steps that the scenes share. A scene runs the real server on a simulated network, disk and clock,
// which starts on 2027-03-01.
import json { Json }
import server/scenarios { Reply, TestClient, anonymous, as_user, checkpoint, kill, start, wait }

pub const chief_settings: List<Text> = ["CHIEF_NAME=chief", "CHIEF_PASSWORD=chief's password"]

pub fn try_to_log_in(name: Str) -> Reply {
  login = json.object().put("name", name).put("password", "{name}'s password").finish()
  anonymous().post("/login", login)
}

pub fn log_in(name: Str) -> TestClient { as_user(name).with_login(try_to_log_in(name)) }

pub data Colleague { id: Text, client: TestClient }

// The chief invites someone, who accepts and logs in.
pub fn hire(chief: TestClient, name: Str, role: Str) -> Colleague {
  invited = chief.post("/people", json.object().put("name", name).put("role", role).finish())
  form = json.object().put("code", invited.text_at("code")).put("password", "{name}'s password")
  expect anonymous().post("/join", form.finish()).status() == 204
  Colleague { id: invited.text_at("id"), client: log_in(name) }
}

// Restarts the server with a new chief, who logs in.
pub fn appoint(name: Str) -> Colleague {
  kill()
  start(["CHIEF_NAME={name}", "CHIEF_PASSWORD={name}'s password"])
  Colleague { id: try_to_log_in(name).text_at("id"), client: log_in(name) }
}

pub fn put_category(analyst: TestClient, code: Str, kind: Str, parent: Str) -> Reply {
  form = json.object().put("name", code.upper_ascii()).put("kind", kind).put("parent", parent)
  analyst.put("/draft/categories/{code}", form.finish())
}

pub fn set_weights(analyst: TestClient, year: Int, weights: Str) {
  expect analyst.put("/draft/weights/{year}", "\{\"weights\":{weights}}").status() == 204
}

pub fn set_prices(analyst: TestClient, month: Str, prices: Str) {
  expect analyst.patch("/draft/prices/{month}", "\{\"prices\":{prices}}").status() == 204
}

pub fn remove_price(analyst: TestClient, month: Str, item: Str) -> Reply {
  analyst.patch("/draft/prices/{month}", "\{\"prices\":\{\"{item}\":null}}")
}

// Bread and milk are food, and rent stands by itself.
pub fn add_tree(analyst: TestClient) {
  expect put_category(analyst, "food", "group", "all").status() == 204
  for (code, parent) in [("bread", "food"), ("milk", "food"), ("rent", "all")] {
    expect put_category(analyst, code, "item", parent).status() == 204
  }
}

// In January 2026 bread rises by 10% and rent by 1.6%, so the headline rises by 3.5%.
pub fn draft_january(analyst: TestClient) {
  add_tree(analyst)
  set_weights(analyst, 2026, `{"bread":1,"milk":0.5,"rent":2.5}`)
  set_prices(analyst, "2025-12", `{"bread":2,"milk":1,"rent":800}`)
  set_prices(analyst, "2026-01", `{"bread":2.2,"milk":1,"rent":812.8}`)
}

// Bread and rent have equal weights, and the headline is 105.5 in January and February 2026.
pub fn draft_bread_and_rent(analyst: TestClient) {
  for item in ["bread", "rent"] {
    expect put_category(analyst, item, "item", "all").status() == 204
  }

  set_weights(analyst, 2026, `{"bread":1,"rent":1}`)
  set_prices(analyst, "2025-12", `{"bread":2,"rent":800}`)
  for month in ["2026-01", "2026-02"] { set_prices(analyst, month, `{"bread":2.2,"rent":808}`) }
}

pub fn try_to_prepare(analyst: TestClient, month: Str) -> Reply {
  analyst.post("/embargo", json.object().put("month", month).finish())
}

// Returns the release's path.
pub fn prepare(analyst: TestClient, month: Str) -> Text {
  "/embargo/{try_to_prepare(analyst, month).text_at("id")}"
}

// Tries to put a new release in place of the one at `path`.
pub fn try_to_replace(
  analyst: TestClient,
  path: Str,
  month: Str = "2026-01",
  estimate: Bool = false,
) -> Reply {
  form = json.object().put("month", month).put("replaces", path.trim_prefix("/embargo/"))
  analyst.post(
    "/embargo",
    if estimate { form.put("estimate", true).finish() } else { form.finish() },
  )
}

// Returns the path of the release in a 201.
pub fn path_of(reply: Reply) -> Text {
  expect reply.status() == 201
  "/embargo/{reply.text_at("id")}"
}

pub fn schedule(chief: TestClient, path: Str, from_now: Duration) -> Reply {
  time = Moment.from_ms(checkpoint().at) + from_now
  chief.put("{path}/schedule", json.object().put("publish_at", "{time}").finish())
}

// Returns the bulletin, as the public gets it.
pub fn publish(chief: TestClient, month: Str) -> Reply {
  expect schedule(chief, prepare(chief, month), 5s).status() == 204
  wait(6s)
  expect chief.get("/embargo").int_at("releases.size") == 0
  anonymous().get("/releases/latest")
}

data Numbered { number: Int? }
data NumberedLog is Json { looks: List<Numbered> }

// The `number` of each entry on the access log's first page.
pub fn logged_numbers(chief: TestClient) -> List<Int?> {
  json.decode<NumberedLog>(chief.get("/access-log").body).looks.map(look => look.number)
}

// Returns the code of a 409.
pub fn conflict(reply: Reply) -> Text {
  expect reply.status() == 409
  reply.text_at("error")
}

// Returns the field of a 409 `in_use`.
pub fn in_use(reply: Reply) -> Text {
  expect conflict(reply) == "in_use"
  reply.text_at("field")
}
