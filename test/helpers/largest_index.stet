// Runs the largest index that the limits allow through the built server: the largest tree, over 100
// years. It's published, revised from its first month on, and read after a kill.
import exec
import json
import time { YearMonth }
import web
import ./built_server { check, connect, prepare, publish_prepared, read, send, start, stop }
import ./largest_tree { add_tree, for_items, groups, item_code, items }

// The last `late_items` have their prices estimated whenever that's allowed. With `replaces`, each
// release is replaced once under embargo.
pub data Plan { late_items: Int, replaces: Bool }

const first_year = 1927
const last_year = 2026
const last_month = "2026-12"

// This doesn't count the base month, which needs prices too.
const months = 12 * (last_year - first_year + 1)

// A price is estimated for twelve months at most, so a late item has to report every thirteenth.
const report_interval = 13
const estimated_months = months - months / report_interval

fn set_weights(api: web.Client, spread: Int) {
  for year in first_year..=last_year {
    weights = for_items(
      items,
      "weights",
      number => 1_000_000_000_000 - (number + year) % spread * 1_000_000_000,
    )
    _ = send(api, "PUT", "/draft/weights/{year}", weights)
  }
}

// Sets the prices of the month that's `at` months after the base.
fn set_prices(api: web.Client, at: Int, offset: Int, plan: Plan) {
  month = YearMonth { year: first_year - 1, month: 12 }.plus_months(at) else panic("that's a month")
  count = if at % report_interval == 0 { items } else { items - plan.late_items }
  prices = for_items(count, "prices", number => (offset + at * (1 + number % 90)) * 1_000_000)
  _ = send(api, "PATCH", "/draft/prices/{month}", prices)
}

fn check_prices_stay(api: web.Client) {
  nulls: Map<Text, Int?> = Map.of_pairs(List.filled_by(items, number => (item_code(number), none)))
  removal = web.Request {
    method: "PATCH",
    body: :json(json.object().put("prices", nulls).finish()),
  }

  started = Clock.now()
  check(api.send("/draft/prices/{last_month}", removal).status() == some(409), "its prices stay")
  Log.line("refused a removal in {Clock.now() - started}")
}

fn check_missing(api: web.Client, total: Int) {
  started = Clock.now()
  listed = read(api, "/draft/missing/{last_month}")
  check(listed.at("total").int() == total, "every missing price is counted")
  check(listed.at("missing").items().count() == min(total, 1_000), "at most 1,000 are listed")
  Log.line("found {total} missing prices in {Clock.now() - started}")
}

fn publish(api: web.Client, plan: Plan) {
  estimate = plan.late_items > 0
  var id = prepare(api, last_month, estimate)
  if plan.replaces { id = prepare(api, last_month, estimate, replaces: id) }
  _ = api.request("/embargo/{id}/look", web.Request { method: "POST" })
  check_prices_stay(api)
  publish_prepared(api, id, 60s)
}

pub fn run(folder: Setting, plan: Plan) {
  var server = start(folder)
  (public, chief) = connect()
  add_tree(chief)
  extra = json.object().put("name", "Extra").put("kind", "item").put("parent", "all").finish()
  refused = chief.send("/draft/categories/extra", web.Request { method: "PUT", body: :json(extra) })
  check(refused.status() == some(409), "one more category is refused")

  set_weights(chief, 900)
  check_missing(chief, (months + 1) * items)
  for at in 0..=months { set_prices(chief, at, 1_000, plan) }
  check_missing(chief, estimated_months * plan.late_items)
  publish(chief, plan)
  first = public.get("/releases/1").body
  weights = chief.get("/draft/weights/{last_year}").body

  set_prices(chief, 0, 1_001, plan)
  set_weights(chief, 700)
  publish(chief, plan)

  _ = exec.stop(server, :kill, 0s)
  server = start(folder)
  check(public.get("/releases/1").body == first, "the first release is as it was")
  check(chief.get("/draft/weights/{last_year}?release=1").body == weights, "its weights are kept")
  check_prices_stay(chief)
  newest = read(chief, "/access-log").at("looks").item(0).at("number").int()
  check(newest == 2, "the log has the release's number")
  revised = read(public, "/releases/2").at("revised_categories").items().count()
  check(revised == 1 + groups + items, "every category is revised")
  history = read(public, "/releases/2/categories/all")
  check(history.at("years").items().count() == 100, "every year is there")
  estimated =
    history.at("months").items().filter(row => row.at("estimated_weight").opt_float() is not none)
  check(
    estimated.size == if plan.late_items > 0 { estimated_months } else { 0 },
    "every month with estimates says so",
  )
  account = read(public, "/releases/2/categories/all/revisions")
  check(account.at("months").items().count() == months, "every month is revised")

  _ = public.get("/releases/2/categories/all/period?from={first_year}-01&to={last_month}")
  stop(server)
}
