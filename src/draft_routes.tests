import json
import random
import tasks
import server/scenarios { anonymous, start }
import ./chain { Amount }
import ./testing/office {
  add_tree, conflict, draft_bread_and_rent, hire, id_in, log_in, prepare, publish, publish_prepared,
  put_category, set_prices, with_server,
}
import ./testing/sample

with scenarios

test "categories form a tree whose leaves are items" {
  with_server(() => {
    chief = log_in("chief")
    expect put_category(anonymous(), "food", "group", "all").status() == 401
    expect put_category(chief, "food", "group", "all").status() == 204
    expect put_category(chief, "bread", "item", "food").status() == 204
    expect put_category(chief, "bread", "item", "all").status() == 204

    expect conflict(put_category(chief, "rye", "item", "bread")) == "bad_parent"
    expect conflict(put_category(chief, "rye", "item", "nowhere")) == "bad_parent"
    expect conflict(put_category(chief, "bread", "group", "all")) == "kind_is_fixed"
    expect conflict(put_category(chief, "food", "group", "food")) == "group_is_fixed"
    expect conflict(put_category(chief, "all", "group", "food")) == "headline"
    expect put_category(chief, "Food", "group", "all").status() == 404
  })
}

test "the tree has at most eight levels below the headline" {
  with_server(() => {
    chief = log_in("chief")
    for depth in 1..=8 {
      parent = if depth == 1 { "all" } else { "g{depth - 1}" }
      expect put_category(chief, "g{depth}", "group", parent).status() == 204
    }

    expect conflict(put_category(chief, "deep", "item", "g8")) == "too_deep"
  })
}

test "a year's weights are replaced as a whole, and only items have them" {
  with_server(() => {
    chief = log_in("chief")
    add_tree(chief)
    office.set_weights(chief, 2026, `{"bread":1,"rent":3}`)
    office.set_weights(chief, 2026, `{"milk":2.5}`)

    refused = chief.put("/draft/weights/2026", `{"weights":{"rent":1,"food":1}}`)
    expect conflict(refused) == "not_an_item" and refused.text_at("field") == "weights.food"
    for weights in [
      `{}`,
      `{"rent":0}`,
      `{"rent":-1}`,
      `{"rent":0.00001}`,
      `{"rent":1e13}`,
      `{"rent":1,"rent":2}`,
    ] {
      expect chief.put("/draft/weights/2026", "\{\"weights\":{weights}}").status() == 400
    }

    expect chief.get("/draft/weights/2026").json_at("weights") == `{"milk":2.5000}`
    expect chief.delete("/draft/weights/2026").status() == 204
    expect chief.get("/draft/weights/2026").status() == 404
  })
}

test "prices are changed one by one, and a refused batch changes none" {
  with_server(() => {
    chief = log_in("chief")
    add_tree(chief)
    set_prices(chief, "2026-01", `{"bread":2,"milk":1}`)
    set_prices(chief, "2026-01", `{"milk":null,"rent":800}`)

    expect conflict(chief.patch("/draft/prices/2026-01", `{"prices":{"bread":3,"tea":1}}`))
      == "not_an_item"
    expect chief.patch("/draft/prices/2026-01", `{"prices":{"bread":0}}`).status() == 400
    expect chief.patch("/draft/prices/2200-01", `{"prices":{"bread":1}}`).status() == 404
    expect chief.get("/draft/prices/2026-01").json_at("prices")
      == `{"bread":2.0000,"rent":800.0000}`
    expect chief.get("/draft").json_at("months_with_prices") == `["2026-01"]`
  })
}

test "analysts who enter one month's prices at once lose none of them" {
  with_server(() => {
    chief = log_in("chief")
    add_tree(chief)
    items = ["bread", "milk", "rent"]
    simulate(only: [], () => {
      _ = tasks.map_index(3, at => set_prices(chief, "2026-01", "\{\"{items[at]}\":1}"))
    })

    saved = chief.get("/draft/prices/2026-01")
    expect items.all(code => saved.contains(code))
  })
}

test "a category can be removed only while nothing uses it" {
  with_server(() => {
    chief = log_in("chief")
    add_tree(chief)
    office.set_weights(chief, 2026, `{"bread":1}`)
    set_prices(chief, "2026-01", `{"milk":1}`)
    for code in ["food", "bread", "milk"] {
      expect conflict(chief.delete("/draft/categories/{code}")) == "in_use"
    }

    expect conflict(chief.delete("/draft/categories/all")) == "headline"
    expect chief.delete("/draft/categories/rent").status() == 204
    expect chief.delete("/draft/categories/rent").status() == 404
    expect chief.get("/draft").int_at("categories.size") == 3
  })
}

test "the weights behind a release can be read back after they're deleted or overwritten" {
  with_server(() => {
    chief = log_in("chief")
    ann = hire(chief, "ann", "analyst").client
    minister = hire(chief, "minister", "official").client
    draft_bread_and_rent(ann)
    office.set_weights(ann, 2026, `{"bread":1,"rent":2}`)
    expect ann.get("/draft/weights/2026?release=latest").status() == 404
    expect publish(chief, "2026-01").json_at("headline.index") == "104.000000"

    expect ann.delete("/draft/weights/2026").status() == 204
    expect ann.get("/draft/weights/2026").status() == 404
    first = `{"weights":{"bread":1.0000,"rent":2.0000}}`
    for release in ["1", "latest"] {
      path = "/draft/weights/2026?release={release}"
      expect ann.get(path).body == first and chief.get(path).body == first
      expect minister.get(path).status() == 403 and anonymous().get(path).status() == 401
    }

    expect ann.put("/draft/weights/2026", first).status() == 204
    expect publish(chief, "2026-02").json_at("revised_categories") == "[]"

    // Only a published release counts, and only the years that it used.
    for year in [2026, 2027] { office.set_weights(ann, year, `{"bread":3,"rent":2}`) }
    embargoed = prepare(ann, "2026-02")
    expect ann.get("/draft/weights/2026?release=latest").body == first
    unknown = ["3", "0", "-1", "abc", "", "9".repeat(30), id_in(embargoed)]
    for path in unknown.map(it => "2026?release={it}") + ["2025?release=2", "2027?release=2"] {
      refused = ann.get("/draft/weights/{path}")
      expect refused.status() == 404 and refused.text_at("error") == "not_found"
    }

    _ = publish_prepared(chief, embargoed)
    expect ann.get("/draft/weights/2026?release=3").json_at("weights")
      == `{"bread":3.0000,"rent":2.0000}`
    expect ann.get("/draft/weights/2026?release=1").body == first
  })
}

// Some of the items, with weights that use all four places.
fn draw_weights(edit rng: random.Rng) -> Text {
  var items: List<Text> = ["bread", "milk", "rent"]
  rng.shuffle(edit items)
  weighted = items[..1 + rng.below(3)].map(item => (item, Amount.units(1 + rng.below(1 << 53))))
  json.encode(Map.of_pairs(weighted))
}

test "whatever happens to the draft, each release gives back the weights that it was made from" (
  seed: u64,
) {
  with_server(() => {
    chief = log_in("chief")
    add_tree(chief)
    for at in 0..=13 {
      set_prices(chief, "{sample.month_at(at)}", `{"bread":2,"milk":1,"rent":800}`)
    }

    var rng = random.new(seed), used = List<Map<Int, Text>>()
    for month in ["2025-12", "2026-01", "2026-01"] {
      var weights = Map.of_pairs([2025, 2026, 2027].map(year => (year, draw_weights(edit rng))))
      for year, drawn in weights { office.set_weights(chief, year, drawn) }
      path = prepare(chief, month)
      weights.retain((year, _) => "{year}" <= month)
      used.push(weights)

      for year in [2025, 2026] {
        if rng.below(2) == 0 { office.set_weights(chief, year, draw_weights(edit rng)) }
        if rng.below(2) == 0 { expect chief.delete("/draft/weights/{year}").status() == 204 }
      }

      _ = publish_prepared(chief, path)
    }

    start([])
    for at, weights in used {
      for year in 2024..=2027 {
        reply = chief.get("/draft/weights/{year}?release={at + 1}")
        found = if reply.status() == 404 { none } else { some(reply.json_at("weights")) }
        expect found == weights.get(year)
      }
    }
  })
}
