// What can be prepared, and the refusals of what can't.
import server/scenarios
import ./testing/office {
  add_tree, conflict, draft_january, log_in, publish, set_prices, set_weights, try_to_prepare,
  with_server,
}

test "a release that can't be prepared says what's wrong" with scenarios {
  with_server(() => {
    chief = log_in("chief")
    draft_january(chief)
    set_prices(chief, "2026-02", `{"bread":2.2,"rent":816}`)
    expect try_to_prepare(chief, "2026-02").text_at("field") == "prices.2026-02.milk"
    expect try_to_prepare(chief, "2027-01").text_at("field") == "weights.2027"
    expect conflict(try_to_prepare(chief, "2025-12")) == "missing_weights"
    expect conflict(try_to_prepare(chief, "2126-01")) == "too_long"

    set_prices(chief, "2026-02", `{"milk":999999999}`)
    expect conflict(try_to_prepare(chief, "2026-02")) == "out_of_range"
    expect chief.get("/embargo").int_at("releases.size") == 0
  })
}

test "a release can't drop a published month or move the base" with scenarios {
  with_server(() => {
    chief = log_in("chief")
    draft_january(chief)
    set_prices(chief, "2026-02", `{"bread":2.2,"milk":1,"rent":816}`)
    _ = publish(chief, "2026-02")
    expect conflict(try_to_prepare(chief, "2026-01")) == "month_is_past"
    set_weights(chief, 2025, `{"rent":1}`)
    expect conflict(try_to_prepare(chief, "2026-02")) == "base_is_fixed"
  })
}

test "a note has at most 10,000 bytes" with scenarios {
  with_server(() => {
    chief = log_in("chief")
    draft_january(chief)
    expect try_to_prepare(chief, "2026-01", note: "x".repeat(10_001)).status() == 400
    expect try_to_prepare(chief, "2026-01", note: "x".repeat(10_000)).status() == 201
  })
}

test "an index can start in 1900" with scenarios {
  with_server(() => {
    chief = log_in("chief")
    add_tree(chief)
    set_weights(chief, 1900, `{"rent":1}`)
    for month in ["1899-12", "1900-01"] { set_prices(chief, month, `{"rent":8}`) }
    expect try_to_prepare(chief, "1900-01").status() == 201
    expect chief.patch("/draft/prices/1899-11", `{"prices":{"rent":8}}`).status() == 404
  })
}

test "any year that can have weights can be released" (year: draft.Year) {
  var drafted = Draft.new()
  drafted.set_category("rent", "Rent", :item, "all")
  drafted.set_weights(year, Map.of_pairs([("rent", 1)]))
  last = YearMonth { year, month: 12 }
  for month in (YearMonth { year: year - 1, month: 12 }).through(last) {
    _ = drafted.change_prices(month, Map.of_pairs([("rent", 8)]))
  }

  expect prepare(drafted, none, last, "").bulletin.headline.index == 100
}
