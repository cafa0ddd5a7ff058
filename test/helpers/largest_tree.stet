// The largest tree that the limits allow: 1,000 categories in 8 levels, with the longest names, and
// the longest codes for its items.
import json
import web
import ./built_server { send }

pub const groups = 7
pub const items = 993

pub fn item_code(number: Int) -> Text { "item-{number.zero_pad(35)}" }

// A body that gives a number to each of the first `count` items.
pub fn for_items(count: Int, field: Str, value: fn(Int) -> Int) -> Text {
  values = Map.of_pairs(List.filled_by(count, number => (item_code(number), value(number))))
  json.object().put(field, values).finish()
}

pub fn add_category(api: web.Client, code: Str, kind: Str, parent: Str) {
  form = json.object().put("name", "n".repeat(200)).put("kind", kind).put("parent", parent)
  _ = send(api, "PUT", "/draft/categories/{code}", form.finish())
}

pub fn add_tree(api: web.Client) {
  for depth in 1..=groups {
    add_category(
      api,
      "group-{depth}",
      "group",
      if depth == 1 { "all" } else { "group-{depth - 1}" },
    )
  }

  for number in 0..items {
    add_category(api, item_code(number), "item", "group-{groups}")
  }
}
