// A preparation that's sent again with its idempotency key gets its first reply, and changes
// nothing.
import json
import random
import tasks
import server/scenarios { TestClient, set_disk_fault, start, wait }
import ./testing/office {
  add_items, conflict, draft_bread_and_rent, draft_january, expect_embargoed, hire, log_in,
  missing_price, path_of, prepare, publish, publish_prepared, set_prices, set_weights,
  try_to_prepare, try_to_replace, with_server,
}

with scenarios

test "a repeated preparation gets its first reply, though the draft and the releases have moved on" {
  with_server(() => {
    chief = log_in("chief")
    ann = hire(chief, "ann", "analyst").client
    draft_bread_and_rent(ann)
    (jan, other, mar) = (
      ann.with_header("idempotency-key", "jan"),
      ann.with_header("idempotency-key", "other"),
      ann.with_header("idempotency-key", "mar"),
    )

    first = try_to_prepare(jan, "2026-01")
    add_items(ann, ["milk"])
    set_weights(ann, 2026, `{"bread":1,"milk":2,"rent":1}`)
    again = try_to_prepare(jan, "2026-01")
    expect again.status() == 201 and again.body == first.body
    expect missing_price(try_to_prepare(other, "2026-01")) == "prices.2025-12.milk"
    expect conflict(try_to_prepare(jan, "2026-02")) == "key_reused"

    set_weights(ann, 2026, `{"bread":1,"rent":1}`)
    expect publish_prepared(chief, path_of(first)).int_at("number") == 1
    expect publish(chief, "2026-02").int_at("number") == 2
    for restarts in [false, true] {
      if restarts { start([]) }
      later = try_to_prepare(jan, "2026-01")
      expect later.status() == 201 and later.body == first.body
      expect chief.get("/embargo").int_at("releases.size") == 0
    }

    // A refusal isn't remembered.
    expect missing_price(try_to_prepare(mar, "2026-03")) == "prices.2026-03.bread"
    set_prices(ann, "2026-03", `{"bread":2.2,"rent":808}`)
    expect try_to_prepare(mar, "2026-03").status() == 201
  })
}

test "a key is one person's, and lasts a day" {
  with_server(() => {
    chief = log_in("chief")
    ann = hire(chief, "ann", "analyst").client.with_header("idempotency-key", "jan")
    draft_bread_and_rent(chief)
    first = try_to_prepare(ann, "2026-01")
    expect first.status() == 201
    expect conflict(try_to_prepare(chief.with_header("idempotency-key", "jan"), "2026-01"))
      == "already_prepared"

    wait(23h)
    again = try_to_prepare(ann, "2026-01")
    expect again.status() == 201 and again.body == first.body
    wait(2h)
    expect conflict(try_to_prepare(ann, "2026-01")) == "already_prepared"
  })
}

test "a replacement that's sent again with its key gets the first reply" {
  with_server(() => {
    chief = log_in("chief")
    draft_january(chief)
    path = prepare(chief, "2026-01")
    keyed = chief.with_header("idempotency-key", "k")
    (first, again) = (try_to_replace(keyed, path), try_to_replace(keyed, path))
    expect again.status() == 201 and again.body == first.body
    expect try_to_replace(chief.with_header("idempotency-key", "other"), path).status() == 404
    expect_embargoed(chief, first)
  })
}

test "a replacement that's sent twice at once is made once, and both get its reply" {
  with_server(() => {
    chief = log_in("chief")
    draft_january(chief)
    (path, keyed) = (prepare(chief, "2026-01"), chief.with_header("idempotency-key", "k"))
    replies = simulate(only: [], () => tasks.map_index(2, _ => try_to_replace(keyed, path)))
    for reply in replies {
      expect reply.status() == 201
      expect_embargoed(chief, reply)
    }
  })
}

test "a full disk changes neither a repeat's reply nor a refusal" {
  with_server(() => {
    chief = log_in("chief")
    draft_january(chief)
    (keyed, other) =
      (chief.with_header("idempotency-key", "k"), chief.with_header("idempotency-key", "other"))
    first = try_to_prepare(keyed, "2026-01")
    set_disk_fault(:full)
    expect chief.post("{path_of(first)}/look", "").status() == 507
    expect try_to_prepare(keyed, "2026-01").body == first.body
    expect missing_price(try_to_prepare(other, "2026-02")) == "prices.2026-02.bread"
  })
}

// Between them, these lead to each refusal that a preparation can get from the data.
type Event =
  | unpriced_item
  | weights_deleted
  | earlier_base
  | wild_price
  | draft_mended
  | withdrawal
  | publication
  | restart

fn mend_draft(chief: TestClient) {
  _ = chief.delete("/draft/weights/2025")
  set_weights(chief, 2026, `{"bread":1,"rent":1}`)
  set_prices(chief, "2026-01", `{"bread":2.2}`)
}

fn make_happen(chief: TestClient, event: Event) {
  embargoed = json.parse(chief.get("/embargo").body).at("releases").item(0).at("id").opt_text()
  match event {
    :unpriced_item => set_weights(chief, 2026, `{"bread":1,"milk":1}`)
    :weights_deleted => _ = chief.delete("/draft/weights/2026")
    :earlier_base => set_weights(chief, 2025, `{"bread":1}`)
    :wild_price => set_prices(chief, "2026-01", `{"bread":999999999}`)
    :draft_mended => mend_draft(chief)
    :withdrawal => if embargoed is some(id) { expect chief.delete("/embargo/{id}").status() == 204 }
    :publication => if embargoed is some(id) { _ = publish_prepared(chief, "/embargo/{id}") }
    :restart => start([])
  }
}

test "whatever has happened since, a repeat gets its first reply and changes nothing" (seed: u64) {
  set_time_limit(5m)
  with_server(() => {
    chief = log_in("chief")
    draft_bread_and_rent(chief)
    add_items(chief, ["milk"])
    var rng = random.new(seed), worked = List<(TestClient, Text, Text)>(), last_id: Text? = none
    for turn in 0..12 {
      // A key is used until it works, since a refusal isn't remembered.
      keyed = chief.with_header("idempotency-key", "key {worked.size}")
      form = json.object()
        .put("month", if rng.below(12) < turn { "2026-02" } else { "2026-01" })
        .put("estimate", rng.below(2) == 0)
        .put("replaces", if rng.below(2) == 0 { last_id } else { none })
        .finish()
      reply = keyed.post("/embargo", form)
      if reply.status() == 201 {
        last_id = reply.text_at("id")
        worked.push((keyed, form, reply.body))
      } else {
        expect reply.text_at("error") != "key_reused"
        mend_draft(chief)
      }

      make_happen(chief, Event.all[rng.below(Event.all.size)])
      before = chief.get("/embargo").body
      for (client, sent, first) in worked {
        again = client.post("/embargo", sent)
        expect again.status() == 201 and again.body == first
        expect conflict(try_to_prepare(client, "2126-01")) == "key_reused"
      }

      expect chief.get("/embargo").body == before
    }
  })
}
