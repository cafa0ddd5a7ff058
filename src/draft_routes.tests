import server/scenarios { anonymous }
import ./main
import ./office { chief_settings, conflict, log_in, put_category }

with scenarios

fn with_server(scene: fn()) { scenarios.run(main.main, settings: chief_settings, scene) }

test "categories form a tree whose leaves are items" {
  with_server(() => {
    chief = log_in("chief")
    expect put_category(anonymous(), "food", "group", "all").status() == 401
    expect put_category(chief, "food", "group", "all").status() == 204
    expect put_category(chief, "bread", "item", "food").status() == 204
    expect put_category(chief, "bread", "item", "all").status() == 204

    expect conflict(put_category(chief, "rye", "item", "bread")) == "bad_parent"
    expect conflict(put_category(chief, "rye", "item", "nowhere")) == "bad_parent"
    expect conflict(put_category(chief, "bread", "group", "all")) == "kind_is_fixed"
    expect conflict(put_category(chief, "food", "group", "food")) == "group_is_fixed"
    expect conflict(put_category(chief, "all", "group", "food")) == "headline"
    expect put_category(chief, "Food", "group", "all").status() == 404
  })
}

test "the tree has at most eight levels below the headline" {
  with_server(() => {
    chief = log_in("chief")
    for depth in 1..=8 {
      parent = if depth == 1 { "all" } else { "g{depth - 1}" }
      expect put_category(chief, "g{depth}", "group", parent).status() == 204
    }

    expect conflict(put_category(chief, "deep", "item", "g8")) == "too_deep"
  })
}
