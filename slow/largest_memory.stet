// Prepares and publishes the largest index from a draft that has prices for all 300 years.
// largest_memory.sh runs this, and gives it the server's memory limit.
import exec
import json
import time { YearMonth }
import web
import /test/largest { for_items, item_code, prepare, publish_prepared, send }

// There are 1,000 items, all reported, or else the deepest tree with a different item late each
// month. That took the most memory of the mixes tried: the draft is all but full, and every item
// has estimates.
table Shape | items: Int    | is_estimated: Bool | last_weights: Int {
  flat      | 1_000         | false              | 2026
  deep      | largest.items | true               | 2199
}

const base = YearMonth { year: 1926, month: 12 }

fn set_weights(api: web.Client, shape: Shape) {
  for year in base.year + 1..=shape.last_weights {
    weights = for_items(shape.items, "weights", number => 1_000_000_000_000 - number - year)
    _ = send(api, "PUT", "/draft/weights/{year}", weights)
  }
}

// The base's prices are low, so that levels take many digits.
fn set_prices(api: web.Client, shape: Shape, month: YearMonth, offset: Int) {
  at = base.months_until(month)
  var prices = Map<Text, Int>()
  for number in 0..shape.items {
    if shape.is_estimated and at > 0 and number == at % shape.items { continue }
    prices[item_code(number)] = (offset + at.abs() * (1 + number % 90))
      * if at == 0 { 100 } else { 1_000_000 }
  }

  _ = send(api, "PATCH", "/draft/prices/{month}", json.object().put("prices", prices).finish())
}

fn run(folder: Setting, shape: Shape) {
  var server = largest.start(folder)
  (_, chief) = largest.connect()
  match shape {
    :flat => for number in 0..shape.items {
      largest.add_category(chief, item_code(number), "item", "all")
    }
    :deep => largest.add_tree(chief)
  }

  set_weights(chief, shape)
  for month in (YearMonth { year: 1899, month: 12 }).through(YearMonth { year: 2199, month: 12 }) {
    set_prices(chief, shape, month, 1_000)
  }

  publish_prepared(chief, prepare(chief, shape.is_estimated, none, month: 11), 3s)
  set_prices(chief, shape, base, 1_001)
  embargoed = prepare(chief, shape.is_estimated, none)

  _ = exec.stop(server, :term, 30s)
  server = largest.start(folder)
  publish_prepared(chief, embargoed, 3s)

  // A correction that's replaced has two revising releases in memory at once.
  set_prices(chief, shape, base, 1_002)
  first_try = prepare(chief, shape.is_estimated, none)
  publish_prepared(chief, prepare(chief, shape.is_estimated, first_try), 3s)
  largest.check(exec.stop(server, :term, 30s) is :exited(0), "the server stops cleanly")
}

fn main() {
  run("flat", :flat)
  run("deep", :deep)
}
