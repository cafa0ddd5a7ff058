// Steps that the scenes share. A scene runs the real server on a simulated network, disk and clock,
// which starts on 2027-03-01.
import json
import server/scenarios { Reply, TestClient, anonymous, as_user }

pub const chief_settings: List<Text> = ["CHIEF_NAME=chief", "CHIEF_PASSWORD=chief's password"]

pub fn log_in(name: Str) -> TestClient {
  login = json.object().put("name", name).put("password", "{name}'s password").finish()
  as_user(name).with_login(anonymous().post("/login", login))
}

pub data Colleague { id: Text, client: TestClient }

// The chief invites someone, who accepts and logs in.
pub fn hire(chief: TestClient, name: Str, role: Str) -> Colleague {
  invited = chief.post("/people", json.object().put("name", name).put("role", role).finish())
  form = json.object().put("code", invited.text_at("code")).put("password", "{name}'s password")
  expect anonymous().post("/join", form.finish()).status() == 204
  Colleague { id: invited.text_at("id"), client: log_in(name) }
}

pub fn put_category(analyst: TestClient, code: Str, kind: Str, parent: Str) -> Reply {
  form = json.object().put("name", code.upper_ascii()).put("kind", kind).put("parent", parent)
  analyst.put("/draft/categories/{code}", form.finish())
}

pub fn set_weights(analyst: TestClient, year: Int, weights: Str) {
  expect analyst.put("/draft/weights/{year}", "\{\"weights\":{weights}}").status() == 204
}

pub fn set_prices(analyst: TestClient, month: Str, prices: Str) {
  expect analyst.patch("/draft/prices/{month}", "\{\"prices\":{prices}}").status() == 204
}

// Bread and milk are food, and rent stands by itself.
pub fn add_tree(analyst: TestClient) {
  expect put_category(analyst, "food", "group", "all").status() == 204
  for (code, parent) in [("bread", "food"), ("milk", "food"), ("rent", "all")] {
    expect put_category(analyst, code, "item", parent).status() == 204
  }
}

// Returns the code of a 409.
pub fn conflict(reply: Reply) -> Text {
  expect reply.status() == 409
  reply.text_at("error")
}
