// Runs the largest index that the limits allow through the built server: 1,000 categories, 8 levels
// deep, over 100 years. It's published, revised from its first month on, and read after a kill.
// Each release is replaced once under embargo. Every price is reported, unless the argument is
// `estimates`, which runs it with the most donors and with the most estimates.
//
// This starts in an empty folder, with the program's path in PROGRAM and its address in URL.
import exec
import json
import settings
import tasks
import time { YearMonth }
import web

const groups = 7
pub const items = 993
const first_year = 1927
const last_year = 2026
const password = "a long password"

pub fn check(holds: Bool, what: Str) {
  if not holds { panic("it isn't true that {what}") }
}

// Starts the server, under any limit in SERVER_MEMORY, and waits until it says that it's ready.
pub fn start(folder: Setting) -> exec.Child {
  program = settings.program("PROGRAM") else panic("PROGRAM isn't set")
  var options = exec.Start {
    output: :pipe,
    overrides: exec.any_environment(),
    settings: [
      exec.EnvVar { name: "DATA", value: folder },
      exec.EnvVar { name: "CHIEF_NAME", value: "chief" },
      exec.EnvVar { name: "CHIEF_PASSWORD", value: password },
    ],
  }

  if settings.text("SERVER_MEMORY") is some(limit) {
    options.settings.push(exec.EnvVar { name: "STET_MEMORY", value: limit })
  }

  :started(server) = exec.start(program, options) else panic("the server didn't start")
  if Exec.stream(server, :output)?.next() is none { panic("the server didn't start") }
  server
}

// Fails unless the status is a 2xx.
pub fn send(api: web.Client, method: Str, path: Url, body: json.Whole) -> List<u8> {
  api.request(path, web.Request { method, body: :json(body) }).body
}

fn read(api: web.Client, path: Url) -> json.Doc { json.parse(api.get(path).body) }

pub fn item_code(number: Int) -> Text { "item-{number.zero_pad(35)}" }

// A body that gives a number to each of the first `count` items.
pub fn for_items(count: Int, field: Str, value: fn(Int) -> Int) -> Text {
  values = Map.of_pairs(List.filled_by(count, number => (item_code(number), value(number))))
  json.object().put(field, values).finish()
}

pub fn add_category(api: web.Client, code: Str, kind: Str, parent: Str) {
  form = json.object().put("name", "n".repeat(200)).put("kind", kind).put("parent", parent)
  _ = send(api, "PUT", "/draft/categories/{code}", form.finish())
}

pub fn add_tree(api: web.Client) {
  for depth in 1..=groups {
    add_category(
      api,
      "group-{depth}",
      "group",
      if depth == 1 { "all" } else { "group-{depth - 1}" },
    )
  }

  for number in 0..items {
    add_category(api, item_code(number), "item", "group-{groups}")
  }
}

fn set_weights(api: web.Client, spread: Int) {
  for year in first_year..=last_year {
    weights = for_items(
      items,
      "weights",
      number => 1_000_000_000_000 - (number + year) % spread * 1_000_000_000,
    )
    _ = send(api, "PUT", "/draft/weights/{year}", weights)
  }
}

// Sets the prices of the month that's `at` months after the base. The last `late` items have one
// only when they've been estimated for twelve months.
fn set_prices(api: web.Client, at: Int, offset: Int, late: Int) {
  month = YearMonth { year: first_year - 1, month: 12 }.plus_months(at) else panic("that's a month")
  count = if at % 13 == 0 { items } else { items - late }
  prices = for_items(count, "prices", number => (offset + at * (1 + number % 90)) * 1_000_000)
  _ = send(api, "PATCH", "/draft/prices/{month}", prices)
}

fn check_prices_stay(api: web.Client) {
  nulls: Map<Text, Int?> = Map.of_pairs(List.filled_by(items, number => (item_code(number), none)))
  removal = web.Request {
    method: "PATCH",
    body: :json(json.object().put("prices", nulls).finish()),
  }

  started = Clock.now()
  check(api.send("/draft/prices/{last_year}-12", removal).status() == some(409), "its prices stay")
  Log.line("refused a removal in {Clock.now() - started}")
}

fn check_missing(api: web.Client, total: Int) {
  started = Clock.now()
  listed = read(api, "/draft/missing/{last_year}-12")
  check(listed.at("total").int() == total, "every missing price is counted")
  check(listed.at("missing").items().count() == min(total, 1_000), "at most 1,000 are listed")
  Log.line("found {total} missing prices in {Clock.now() - started}")
}

// Returns the release's id.
pub fn prepare(api: web.Client, estimate: Bool, replaces: Text?, month: Int = 12) -> Text {
  form = json.object().put("month", "{last_year}-{month.zero_pad(2)}").put("estimate", estimate)
  started = Clock.now()
  prepared = send(api, "POST", "/embargo", form.put("replaces", replaces).finish())
  Log.line("prepared in {Clock.now() - started}")
  json.parse(prepared).at("id").text()
}

fn publish(api: web.Client, estimate: Bool, replaces: Bool) {
  var id = prepare(api, estimate, replaces: none)
  if replaces { id = prepare(api, estimate, replaces: id) }
  _ = api.request("/embargo/{id}/look", web.Request { method: "POST" })
  check_prices_stay(api)
  publish_prepared(api, id, 60s)
}

pub fn publish_prepared(api: web.Client, id: Str, most_delay: Duration) {
  publish_at = Clock.now() + 3s
  _ = send(
    api,
    "PUT",
    "/embargo/{id}/schedule",
    json.object().put("publish_at", publish_at).finish(),
  )
  while read(api, "/embargo").at("releases").items().count() > 0 {
    check(Clock.now() < publish_at + most_delay, "it's published")
    _ = tasks.sleep(20ms)
  }

  Log.line("published {Clock.now() - publish_at} after its time")
}

// Returns the public's client, and the chief's.
pub fn connect() -> (web.Client, web.Client) {
  url = settings.url("URL") else panic("URL isn't set")
  public = web.Client { site: web.site(url), timeout: 120s }
  var chief = copy public
  login = json.object().put("name", "chief").put("password", password).finish()
  token = json.parse(send(public, "POST", "/login", login)).at("token").text()
  chief.auth = web.bearer_from_secret(copy token, url)
  (public, chief)
}

pub fn run(folder: Setting, late: Int, replaces: Bool = true) {
  var server = start(folder)
  (public, chief) = connect()
  add_tree(chief)
  extra = json.object().put("name", "Extra").put("kind", "item").put("parent", "all").finish()
  refused = chief.send("/draft/categories/extra", web.Request { method: "PUT", body: :json(extra) })
  check(refused.status() == some(409), "one more category is refused")

  set_weights(chief, 900)
  check_missing(chief, 1_201 * items)
  for at in 0..=12 * (last_year - first_year + 1) { set_prices(chief, at, 1_000, late) }
  check_missing(chief, 1_108 * late)
  publish(chief, late > 0, replaces)
  first = public.get("/releases/1").body
  weights = chief.get("/draft/weights/{last_year}").body

  set_prices(chief, 0, 1_001, late)
  set_weights(chief, 700)
  publish(chief, late > 0, replaces)

  _ = exec.stop(server, :kill, 0s)
  server = start(folder)
  check(public.get("/releases/1").body == first, "the first release is as it was")
  check(chief.get("/draft/weights/{last_year}?release=1").body == weights, "its weights are kept")
  check_prices_stay(chief)
  newest = read(chief, "/access-log").at("looks").item(0).at("number").int()
  check(newest == 2, "the log has the release's number")
  revised = read(public, "/releases/2").at("revised_categories").items().count()
  check(revised == 1 + groups + items, "every category is revised")
  history = read(public, "/releases/2/categories/all")
  check(history.at("years").items().count() == 100, "every year is there")
  estimated =
    history.at("months").items().filter(row => row.at("estimated_weight").opt_float() is not none)
  check(estimated.size == if late > 0 { 1_108 } else { 0 }, "every month with estimates says so")
  account = read(public, "/releases/2/categories/all/revisions")
  check(account.at("months").items().count() == 1_200, "every month is revised")

  _ = public.get("/releases/2/categories/all/period?from={first_year}-01&to={last_year}-12")
  check(exec.stop(server, :term, 30s) is :exited(0), "the server stops cleanly")
}

fn main() {
  if not Env.args().any(arg => arg == "estimates") { return run("all-reported", late: 0) }
  run("most-donors", late: 1)
  run("most-estimates", late: items - 1)
}
