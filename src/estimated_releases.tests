// Releases with estimates, as the office and the public see them. estimates.tests compares each
// estimate with a plain model's.
import json
import tasks
import server/scenarios { Reply, TestClient, anonymous, kill, start }
import ./preparing
import ./testing/office {
  add_items, add_tree, conflict, draft_january, hire, in_use, log_in, missing_price, path_of,
  prepare, publish, publish_prepared, put_category, remove_price, set_prices, set_weights, steps_at,
  try_to_prepare, with_server,
}
import ./testing/sample { month_at }

with scenarios

fn missing_list(analyst: TestClient, month: Str) -> List<Text> {
  listed = json.decode<preparing.MissingList>(analyst.get("/draft/missing/{month}").body)
  expect listed.total == listed.missing.size
  listed.missing.map(it => "{it.month} {it.code} {it.estimate.map(price => "{price}") else "-"}")
}

// The latest release's revision of a category's index, in one row of its account.
fn revised_index(code: Str, row: Int) -> Text {
  account = anonymous().get("/releases/latest/categories/{code}/revisions")
  "{account.text_at("months.{row}.month")} {steps_at(account, "months.{row}.index")}"
}

// The `estimated_weight` of each row in one of a reply's lists.
fn estimated_weights(reply: Reply, list: Str) -> List<F64?> {
  json.parse(reply.body).at(list).items().map(row => row.at("estimated_weight").opt_float())
}

fn history(code: Str) -> Reply { anonymous().get("/releases/latest/categories/{code}") }

const codes: List<Text> = ["all", "bread", "food", "fruit", "milk", "plums", "rent"]

// Milk has no price for January, and plums have none for January or February.
fn draft_late_prices(chief: TestClient) {
  add_tree(chief)
  expect put_category(chief, "fruit", "group", "food").status() == 204
  expect put_category(chief, "plums", "item", "fruit").status() == 204
  set_weights(chief, 2026, `{"bread":3,"milk":1,"plums":1,"rent":5}`)
  set_prices(chief, "2025-12", `{"bread":2,"milk":1,"plums":4,"rent":800}`)
  set_prices(chief, "2026-01", `{"bread":2.2,"rent":808}`)
  set_prices(chief, "2026-02", `{"bread":2.31,"milk":1.5,"rent":808}`)
}

test "the office sees what's missing, and what can be estimated" {
  with_server(() => {
    chief = log_in("chief")
    (ann, minister) = (hire(chief, "ann", "analyst").client, hire(chief, "minister", "official"))
    draft_late_prices(chief)
    estimable: List<Text> = ["2026-02 plums 4.6200", "2026-01 milk 1.1000", "2026-01 plums 4.4000"]
    expect missing_list(ann, "2026-02") == estimable
    march = missing_list(chief, "2026-03")
    expect march[..4] == ["bread", "milk", "plums", "rent"].map(code => "2026-03 {code} -")
    expect march[4..] == estimable
    expect chief.get("/draft/missing/2026-03").json_at("missing.0")
      == `{"month":"2026-03","code":"bread"}`
    expect conflict(chief.get("/draft/missing/2027-01")) == "missing_weights"
    expect minister.client.get("/draft/missing/2026-02").status() == 403
    expect anonymous().get("/draft/missing/2026-02").status() == 401

    expect missing_price(try_to_prepare(chief, "2026-01")) == "prices.2026-01.milk"
    expect missing_price(try_to_prepare(chief, "2026-03", estimate: true)) == "prices.2026-03.bread"
  })
}

test "the missing list covers a published month, and is refused for weights as preparing is" {
  with_server(() => {
    chief = log_in("chief")
    draft_january(chief)
    set_prices(chief, "2026-02", `{"bread":2.2,"milk":1,"rent":816}`)
    _ = publish(chief, "2026-02")
    expect chief.get("/draft/missing/2026-01").body == `{"total":0,"missing":[]}`

    set_prices(chief, "2026-03", `{"bread":3.3,"rent":816}`)
    expect chief.get("/draft/missing/2026-03").body
      == `{"total":1,"missing":[{"month":"2026-03","code":"milk","estimate":1.5000}]}`

    for (month, code) in [
      ("0000-01", "missing_weights"),
      ("2025-12", "missing_weights"),
      ("2125-12", "missing_weights"),
      ("2126-01", "too_long"),
    ] {
      refused = chief.get("/draft/missing/{month}")
      expect conflict(refused) == code and refused.body == try_to_prepare(chief, month).body
    }
  })
}

test "a look and the public see how much was estimated, and the draft is left alone" {
  with_server(() => {
    chief = log_in("chief")
    draft_late_prices(chief)
    path = prepare(hire(chief, "ann", "analyst").client, "2026-01", estimate: true)
    expect chief.post("{path}/look", "").json_at("headline.estimated_weight") == "20.0000"

    first = publish_prepared(chief, path)
    expect first.json_at("headline.index") == "105.500000"
    expect first.json_at("headline.monthly_change") == "5.50"
    expect first.json_at("monthly_contributions.0.parts")
      == `[{"code":"food","contribution":5.00},{"code":"rent","contribution":0.50}]`
    expect first.json_at("headline.estimated_weight") == "20.0000"
    expect estimated_weights(first, "categories") == [none, 40.0, 100.0, 100.0, 100.0, none]
    expect codes.all(code => estimated_weights(history(code), "months")[0] is none)
    expect chief.get("/draft/prices/2026-01").json_at("prices")
      == `{"bread":2.2000,"rent":808.0000}`
  })
}

test "a late price can be removed until a release uses it, and then counts as late data" {
  with_server(() => {
    chief = log_in("chief")
    draft_late_prices(chief)
    first = publish(chief, "2026-01", estimate: true)
    set_prices(chief, "2026-01", `{"milk":1.2}`)
    expect remove_price(chief, "2026-01", "milk").status() == 204
    set_prices(chief, "2026-01", `{"milk":1.2}`)
    path = prepare(chief, "2026-02", estimate: true)
    expect in_use(remove_price(chief, "2026-01", "milk")) == "prices.milk"

    expect publish_prepared(chief, path).json_at("headline.index") == "112.562500"
    expect missing_list(chief, "2026-02") == ["2026-02 plums 4.9650", "2026-01 plums 4.5000"]
    expect estimated_weights(history("all"), "months") == [none, 10.0, 10.0]
    expect revised_index("all", 0) == "2026-01 105.500000 1.250000 0.000000 106.750000"
    expect anonymous().get("/releases/1").body == first.body
  })
}

// Publishes January, then February once milk's price has arrived, and then February again with new
// weights. Plums are estimated in all three.
fn publish_three_releases(chief: TestClient) {
  draft_late_prices(chief)
  _ = publish(chief, "2026-01", estimate: true)
  set_prices(chief, "2026-01", `{"milk":1.2}`)
  _ = publish(chief, "2026-02", estimate: true)
  set_weights(chief, 2026, `{"bread":1,"milk":3,"plums":1,"rent":5}`)
  expect publish(chief, "2026-02", estimate: true).int_at("number") == 3
}

test "an estimate that only the weights change counts as new weights" {
  with_server(() => {
    publish_three_releases(log_in("chief"))
    expect revised_index("plums", 1) == "2026-02 124.125000 0.000000 17.250000 141.375000"
    expect revised_index("all", 1) == "2026-02 112.562500 0.000000 8.625000 121.187500"
  })
}

test "a price that's just what was estimated revises nothing" {
  with_server(() => {
    chief = log_in("chief")
    publish_three_releases(chief)
    set_prices(chief, "2026-01", `{"plums":4.7}`)
    fourth = publish(chief, "2026-02", estimate: true)
    expect fourth.json_at("revised_categories") == "[]"
    headline = history("all")
    expect estimated_weights(headline, "months") == [none, none, 10.0]

    kill()
    start([])
    expect anonymous().get("/releases/4").body == fourth.body
    expect history("all").body == headline.body
  })
}

test "the last release's estimates are made afresh, even for a release that asks for none" {
  with_server(() => {
    chief = log_in("chief")
    publish_three_releases(chief)
    set_prices(chief, "2026-01", `{"plums":4.7}`)
    _ = publish(chief, "2026-02", estimate: true)
    kill()
    start([])

    set_weights(chief, 2026, `{"bread":1,"milk":3,"rent":6}`)
    expect missing_list(chief, "2026-02").is_empty()
    expect not publish(chief, "2026-02").contains("estimated_weight")
    for code in ["plums", "fruit"] {
      expect anonymous().get("/releases/5/categories/{code}/revisions").json_at("months.2.index")
        == `{"kind":"withdrawn","before":141.375000}`
    }

    expect revised_index("all", 1) == "2026-02 121.187500 0.000000 -4.037500 117.150000"
    expect not codes.any(code => history(code).contains("estimated_weight"))
  })
}

test "plums are estimated for twelve months at most, and tea not before it has a weight" {
  with_server(() => {
    chief = log_in("chief")
    add_items(chief, ["bread", "plums"])
    set_weights(chief, 2025, `{"bread":1,"plums":1}`)
    set_weights(chief, 2026, `{"bread":1,"plums":3}`)
    set_prices(chief, "2024-12", `{"bread":2,"plums":4}`)
    for at in 1..=13 { set_prices(chief, "{month_at(at)}", `{"bread":2.5}`) }

    year = List.filled_by(12, back => "{month_at(12 - back)} plums 5.0000")
    expect missing_list(chief, "2026-01") == ["2026-01 plums -"] + year
    expect missing_price(try_to_prepare(chief, "2026-01", estimate: true)) == "prices.2026-01.plums"
    set_prices(chief, "2026-01", `{"plums":5}`)
    first = publish(chief, "2026-01", estimate: true)
    expect first.json_at("headline.index") == "125.000000"
    expect first.json_at("headline.monthly_change") == "0.00"
    expect estimated_weights(history("all"), "months")[12..] == [50.0, none]

    add_items(chief, ["tea"])
    set_weights(chief, 2026, `{"bread":1,"plums":3,"tea":1}`)
    for month in ["2025-11", "2026-01"] { set_prices(chief, month, `{"tea":3}`) }
    expect missing_price(try_to_prepare(chief, "2026-01", estimate: true)) == "prices.2025-12.tea"
    expect missing_list(chief, "2026-01") == year[..1] + ["2025-12 tea -"] + year[1..]
  })
}

test "a price that arrives during a preparation is either used and kept, or estimated and free" {
  with_server(() => {
    chief = log_in("chief")
    draft_january(chief)
    set_prices(chief, "2026-01", `{"milk":null}`)
    (path, _) = simulate(only: [], () => {
      tasks.all(
        () => prepare(chief, "2026-01", estimate: true),
        () => set_prices(chief, "2026-01", `{"milk":1}`),
      )
    })

    bulletin = chief.post("{path}/look", "")
    outcome = (
      bulletin.json_at("headline.monthly_change"),
      bulletin.contains("estimated_weight"),
      remove_price(chief, "2026-01", "milk").status(),
    )
    expect outcome is ("3.50", false, 409) | ("4.75", true, 204)
  })
}

test "a price that's removed during a preparation is estimated, or one of the two is refused" {
  with_server(() => {
    chief = log_in("chief")
    draft_january(chief)
    (preparation, removal) = simulate(only: [], () => {
      tasks.all(
        () => try_to_prepare(chief, "2026-01", estimate: true),
        () => remove_price(chief, "2026-01", "milk"),
      )
    })

    if preparation.status() == 201 {
      bulletin = chief.post("{path_of(preparation)}/look", "")
      expect (removal.status(), bulletin.contains("estimated_weight")) is (409, false) | (204, true)
    } else {
      expect removal.status() == 204 and conflict(preparation) == "overtaken"
    }
  })
}
