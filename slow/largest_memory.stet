// Prepares and publishes the largest index from a draft that has prices for all 300 years.
// Run it with run.sh, which gives the server its memory limit.
import json
import time { YearMonth }
import web
import /test/helpers/built_server { connect, prepare, publish_prepared, send, start, stop }
import /test/helpers/largest_tree { add_category, add_tree, for_items, item_code }

// There are 1,000 items, all reported, or else the deepest tree with a different item late each
// month. That took the most memory of the mixes tried: the draft is all but full, and every item
// has estimates.
table Shape | items: Int         | is_estimated: Bool | last_weights: Int {
  flat      | 1_000              | false              | 2026
  deep      | largest_tree.items | true               | 2199
}

const base = YearMonth { year: 1926, month: 12 }

fn set_weights(api: web.Client, shape: Shape) {
  for year in base.year + 1..=shape.last_weights {
    weights = for_items(shape.items, "weights", number => 1_000_000_000_000 - number - year)
    _ = send(api, "PUT", "/draft/weights/{year}", weights)
  }
}

// The base's prices are low, so that levels take many digits.
fn set_prices(api: web.Client, shape: Shape, month: YearMonth, offset: Int) {
  at = base.months_until(month)
  var prices = Map<Text, Int>()
  for number in 0..shape.items {
    if shape.is_estimated and at > 0 and number == at % shape.items { continue }
    prices[item_code(number)] = (offset + at.abs() * (1 + number % 90))
      * if at == 0 { 100 } else { 1_000_000 }
  }

  _ = send(api, "PATCH", "/draft/prices/{month}", json.object().put("prices", prices).finish())
}

fn run(folder: Setting, shape: Shape) {
  var server = start(folder)
  (_, chief) = connect()
  match shape {
    :flat => for number in 0..shape.items { add_category(chief, item_code(number), "item", "all") }
    :deep => add_tree(chief)
  }

  set_weights(chief, shape)
  for month in (YearMonth { year: 1899, month: 12 }).through(YearMonth { year: 2199, month: 12 }) {
    set_prices(chief, shape, month, 1_000)
  }

  publish_prepared(chief, prepare(chief, "2026-11", shape.is_estimated), 3s)
  set_prices(chief, shape, base, 1_001)
  embargoed = prepare(chief, "2026-12", shape.is_estimated)

  stop(server)
  server = start(folder)
  publish_prepared(chief, embargoed, 3s)

  // A correction that's replaced has two revising releases in memory at once.
  set_prices(chief, shape, base, 1_002)
  first_try = prepare(chief, "2026-12", shape.is_estimated)
  publish_prepared(chief, prepare(chief, "2026-12", shape.is_estimated, replaces: first_try), 3s)
  stop(server)
}

fn main() {
  run("flat", :flat)
  run("deep", :deep)
}
