// A price that the latest release or the embargoed one uses can't be removed. state.tests
// breaks the stored rule behind this.
import error
import random
import tasks
import server/scenarios { Reply, TestClient, anonymous, kill, start }
import ./categories { Code }
import ./chain { Price }
import ./preparing
import ./state { state_with_one }
import ./testing/model { Month }
import ./testing/office {
  add_items, conflict, draft_january, in_use, log_in, path_of, prepare, publish, remove_price,
  set_prices, set_weights, steps_at, try_to_prepare, with_server,
}
import ./testing/sample { month_at }

// January's headline is 105. Milk also has prices on both sides of the months that January uses.
fn draft_around_january(chief: TestClient) {
  add_items(chief, ["bread", "milk", "rent"])
  set_weights(chief, 2026, `{"bread":1,"milk":1,"rent":2}`)
  set_prices(chief, "2025-11", `{"milk":1}`)
  set_prices(chief, "2025-12", `{"bread":2,"milk":1,"rent":800}`)
  for month in ["2026-01", "2026-02"] {
    set_prices(chief, month, `{"bread":2.2,"milk":1.1,"rent":800}`)
  }
}

test "an embargoed release keeps its prices until it's withdrawn" with scenarios {
  with_server(() => {
    chief = log_in("chief")
    draft_around_january(chief)
    path = prepare(chief, "2026-01")
    expect in_use(remove_price(chief, "2026-01", "milk")) == "prices.milk"
    expect chief.delete(path).status() == 204
    expect remove_price(chief, "2026-01", "milk").status() == 204

    set_prices(chief, "2026-01", `{"milk":1.1}`)
    expect publish(chief, "2026-01").json_at("headline.index") == "105.000000"
  })
}

test "a published release keeps the prices from last December through its own month"
    with scenarios {
  with_server(() => {
    chief = log_in("chief")
    draft_around_january(chief)
    _ = publish(chief, "2026-01")
    batch = `{"prices":{"rent":null,"bread":3,"milk":null}}`
    expect in_use(chief.patch("/draft/prices/2026-01", batch)) == "prices.milk"
    expect chief.get("/draft/prices/2026-01").json_at("prices")
      == `{"bread":2.2000,"milk":1.1000,"rent":800.0000}`
    expect in_use(remove_price(chief, "2025-12", "milk")) == "prices.milk"
    for month in ["2025-11", "2026-02", "2026-02"] {
      expect remove_price(chief, month, "milk").status() == 204
    }
  })
}

test "a release keeps the prices of its own weights, until the next one has accounted for them"
    with scenarios {
  with_server(() => {
    chief = log_in("chief")
    draft_around_january(chief)
    _ = publish(chief, "2026-01")
    set_prices(chief, "2026-01", `{"milk":1.2}`)
    set_weights(chief, 2026, `{"bread":1,"rent":3}`)
    expect in_use(remove_price(chief, "2026-01", "milk")) == "prices.milk"
    kill()
    start([])
    expect in_use(remove_price(chief, "2026-01", "milk")) == "prices.milk"

    expect steps_at(publish(chief, "2026-01"), "headline_revisions.months.0.index")
      == "105.000000 2.500000 -5.000000 102.500000"
    for month in ["2025-11", "2025-12", "2026-01", "2026-02"] {
      expect remove_price(chief, month, "milk").status() == 204
    }

    expect chief.delete("/draft/categories/milk").status() == 204
    expect anonymous().get("/releases/1/categories/milk").json_at("months.1.index") == "110.000000"
    expect in_use(remove_price(chief, "2026-01", "bread")) == "prices.bread"
  })
}

test "a refused removal names the first price by code, whichever release uses it" with scenarios {
  with_server(() => {
    chief = log_in("chief")
    (published, embargoed) = each(("bread", "milk"), ("milk", "bread"))
    draft_january(chief)
    set_weights(chief, 2026, "\{\"{published}\":1}")
    _ = publish(chief, "2026-01")
    set_weights(chief, 2026, "\{\"{embargoed}\":1}")
    path = prepare(chief, "2026-01")
    set_weights(chief, 2026, `{"rent":1}`)

    before = chief.get("/draft/prices/2026-01").body
    nulls = `{"prices":{"rent":null,"milk":null,"bread":null}}`
    expect in_use(chief.patch("/draft/prices/2026-01", nulls)) == "prices.bread"
    expect in_use(remove_price(chief, "2026-01", "milk")) == "prices.milk"
    expect conflict(chief.patch("/draft/prices/2026-01", `{"prices":{"milk":null,"tea":1}}`))
      == "not_an_item"
    expect chief.get("/draft/prices/2026-01").body == before

    expect remove_price(chief, "2026-01", "rent").status() == 204
    expect chief.delete(path).status() == 204
    expect remove_price(chief, "2026-01", embargoed).status() == 204
    set_prices(chief, "2026-01", "\{\"{published}\":3}")
  })
}

// Prepares January and sends all of `changes` at once. Also returns the reply to the first of
// those.
fn prepare_during(chief: TestClient, month: Str, changes: [Str]) -> (Reply, Reply) {
  (preparation, replies) = simulate(only: [], () => {
    tasks.all(
      () => try_to_prepare(chief, "2026-01"),
      () => tasks.map_index(changes.size, at => {
        chief.patch("/draft/prices/{month}", "\{\"prices\":{changes[at]}}")
      }),
    )
  })

  (preparation, replies[0])
}

test "of a preparation and the removal of a price that it uses, just one succeeds" with scenarios {
  with_server(() => {
    chief = log_in("chief")
    draft_january(chief)
    (preparation, removal) = prepare_during(chief, "2026-01", [`{"milk":null}`])
    if preparation.status() == 201 {
      expect in_use(removal) == "prices.milk"
    } else {
      expect removal.status() == 204

      // The price is missing if it was removed before the preparation began.
      expect conflict(preparation) is "overtaken" | "missing_price"
      expect chief.get("/embargo").int_at("releases.size") == 0
    }
  })
}

test "no release is embargoed with a price that was removed and replaced as it was prepared"
    with scenarios {
  with_server(() => {
    chief = log_in("chief")
    draft_january(chief)
    for prices in [`{"milk":null}`, `{"milk":1}`] { set_prices(chief, "2026-01", prices) }
    (preparation, removal) = prepare_during(chief, "2026-01", [`{"milk":null}`, `{"milk":1.08}`])
    if preparation.status() != 201 {
      expect conflict(preparation) is "overtaken" | "missing_price"
    } else {
      bulletin = chief.post("{path_of(preparation)}/look", "")
      outcome = (removal.status(), bulletin.json_at("headline.monthly_change"))
      expect outcome is (409, "3.50") | (409, "4.50") | (204, "4.50")
    }
  })
}

test "a correction, an earlier removal or that of another price doesn't stop a preparation"
    with scenarios {
  with_server(() => {
    chief = log_in("chief")
    draft_january(chief)
    for prices in [`{"milk":null}`, `{"milk":1}`] { set_prices(chief, "2026-01", prices) }
    set_prices(chief, "2026-02", `{"milk":1}`)
    (month, prices) = each(("2026-01", `{"milk":1.08}`), ("2026-02", `{"milk":null}`))
    (preparation, change) = prepare_during(chief, month, [prices])
    expect (preparation.status(), change.status()) == (201, 204)
  })
}

test "a price is kept just if its release couldn't be prepared again without it" (
  last: Month,
  is_published: Bool,
  seed: u64,
) {
  var rng = random.new(seed)
  world = model.draw(edit rng)
  prepared = preparing.prepare(world.draft(), none, month_at(last), "")
  state = state_with_one(world.draft(), prepared, is_published)
  item = rng.below(model.items.size)
  removal: Map<Code, Price?> = Map.of_pairs([(model.items[item], none)])
  for at in 0..=12 * model.years {
    var asked = copy state, without = copy state.draft
    _ = without.change_prices(month_at(at), removal)
    if world.uses_price(item, at, last) {
      expect asked.change_prices(month_at(at), removal) fails error.Error { status: 409, .. }
      expect preparing.prepare(without, none, month_at(last), "") fails error.Error {
        status: 409,
        ..,
      }
    } else {
      asked.change_prices(month_at(at), removal)
      expect preparing.prepare(without, none, month_at(last), "") == prepared
    }
  }
}

test "a price that a release estimated can be entered and removed again" (
  last: Month,
  is_published: Bool,
  seed: u64,
) {
  var rng = random.new(seed)
  world = model.draw_releasable(edit rng, has_gaps: true)
  prepared = preparing.prepare(world.draft(), none, month_at(last), "", estimate: true)
  var state = state_with_one(world.draft(), prepared, is_published)
  item = rng.below(model.items.size)
  removal: Map<Code, Price?> = Map.of_pairs([(model.items[item], none)])
  for at in 0..=12 * model.years {
    state.change_prices(month_at(at), Map.of_pairs([(model.items[item], 1)]))
    if world.uses_price(item, at, last) {
      expect state.change_prices(month_at(at), removal) fails error.Error { status: 409, .. }
    } else {
      state.change_prices(month_at(at), removal)
    }
  }
}
