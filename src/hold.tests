// embargo_routes.tests also has holds, during its drawn release days.
import system
import server/scenarios { anonymous, checkpoint, kill, start, wait }
import ./testing/office {
  count_published, draft_bread_and_rent, expect_embargoed, headline_at, hire, log_in, name_for,
  prepare, publish, schedule, set_prices, try_to_replace, with_server,
}

with scenarios

test "with publication held, the chief replaces an overdue release before it goes out" {
  with_server(() => {
    chief = log_in("chief")
    draft_bread_and_rent(chief)
    set_prices(chief, "2026-01", `{"bread":220}`)
    a = prepare(chief, "2026-01")
    expect schedule(chief, a, 3s).status() == 204
    listed = chief.get("/embargo")
    kill()
    wait(5s)

    since = checkpoint()
    start(["HOLD_PUBLICATION=1"])
    wait(3s)
    expect count_published() == 0 and chief.get("/embargo").body == listed.body
    expect since.was_logged("publication is held")

    set_prices(chief, "2026-01", `{"bread":2.2}`)
    b = try_to_replace(chief, a)
    expect b.text_at("publish_at") == listed.text_at("releases.0.publish_at")
    wait(3s)
    expect_embargoed(chief, b)

    lifted = checkpoint()
    start(["HOLD_PUBLICATION="])  // In a scene, this unsets it.
    wait(1s)
    expect anonymous().get("/releases/1").json_at("headline.index") == "105.500000"
    expect count_published() == 1 and not lifted.was_logged("publication is held")
  })
}

test "a hold changes nothing but publication, and a value that isn't understood stops the start" {
  with_server(() => {
    chief = log_in("chief")
    (ann, minister) = (hire(chief, "ann", "analyst").client, hire(chief, "minister", "official"))
    draft_bread_and_rent(ann)
    first = publish(chief, "2026-01")
    start(["HOLD_PUBLICATION=1"])
    expect anonymous().get("/releases/1").body == first.body

    path = prepare(ann, "2026-02")
    expect schedule(chief, path, 2s).status() == 204
    expect name_for(chief, path, minister.id, 60) == 204
    wait(5s)
    expect anonymous().get("/releases/latest").int_at("number") == 1
    expect headline_at(minister.client, path) == "105.500000"
    expect chief.get("/access-log").text_at("looks.0.name") == "minister"
    refused = ann.delete(path)
    expect refused.status() == 403 and refused.text_at("error") == "scheduled"

    kill()
    for value in ["maybe", "2", "01"] {
      since = checkpoint()
      start(["HOLD_PUBLICATION={value}"])
      expect since.exit_codes() == [2] and since.was_logged("HOLD_PUBLICATION")
    }

    start(["HOLD_PUBLICATION=1"])
    expect chief.get("/embargo").text_at("releases.0.month") == "2026-02"
    expect chief.delete(path).status() == 204
    start(["HOLD_PUBLICATION=0"])
    wait(3s)
    expect count_published() == 1
    expect publish(chief, "2026-02").int_at("number") == 2
  })
}

// A scene can't set an empty value.
test "an empty HOLD_PUBLICATION isn't taken for no hold" {
  with Env = system.FakeEnv { vars: Map.of_pairs([("HOLD_PUBLICATION", "")]) } {
    expect read_setting() fails settings.Invalid(_)
  }
}
