// How one chief follows another, and which of them can dismiss which.
import tasks
import server/members
import server/saved_state
import server/saved_state_disk
import server/scenarios { TestClient, kill, move_clock, start }
import ./access
import ./main
import ./state { database }
import ./testing/office {
  Colleague, appoint, conflict, hire, invitation_by, join_by, log_in, try_to_log_in, with_server,
}

with scenarios

test "a new chief can dismiss the old one, but nobody can dismiss themselves" {
  with_server(() => {
    first = log_in("chief")
    id = first.get("/people").text_at("people.0.id")
    expect conflict(first.delete("/people/{id}")) == "yourself"

    kill()
    start(["CHIEF_NAME=next", "CHIEF_PASSWORD=next's password"])
    expect log_in("next").delete("/people/{id}").status() == 204
    expect first.get("/people").status() == 401
  })
}

test "a chief who tries to dismiss a later one changes nothing" {
  with_server(() => {
    first = log_in("chief")
    first_id = first.get("/people").text_at("people.0.id")
    next = appoint("second")
    invitation = invitation_by(next.client, "ann", "analyst")
    refused = first.delete("/people/{next.id}")
    expect refused.status() == 403 and refused.text_at("error") == "later_chief"
    expect next.client.get("/people").status() == 200 and join_by(invitation) == 204
    expect conflict(next.client.delete("/people/{next.id}")) == "yourself"
    expect next.client.delete("/people/{first_id}").status() == 204
  })
}

test "a chief can dismiss only an earlier one, whatever their names and the clock say" {
  with_server(() => {
    var chiefs: List<Colleague> = [appoint("chief")]
    for name in ["zoe", "abe"] {
      move_clock(-1h)
      chiefs.push(appoint(name))
    }

    // Starting with an earlier chief's name doesn't appoint them again.
    _ = appoint("chief")
    invitation = invitation_by(chiefs[2].client, "ann", "analyst")
    (by, whom) = (each(0..3), each(0..3))
    reply = chiefs[by].client.delete("/people/{chiefs[whom].id}")
    if whom < by {
      expect reply.status() == 204
    } else {
      expect (reply.status(), reply.text_at("error"))
        == if whom == by { (409, "yourself") } else { (403, "later_chief") }
    }

    expect (chiefs[whom].client.get("/people").status(), join_by(invitation))
      == if whom < by { (401, 403) } else { (200, 204) }
  })
}

test "an earlier chief can dismiss later staff, but can't touch a later chief, even a dismissed one" {
  with_server(() => {
    (first, second, third) = (log_in("chief"), appoint("second"), appoint("third"))
    for role in ["analyst", "official"] {
      expect first.delete("/people/{hire(third.client, role, role).id}").status() == 204
    }

    expect invitation_by(first, "third", "analyst").status() == 409
    expect third.client.delete("/people/{second.id}").status() == 204
    expect first.delete("/people/{second.id}").text_at("error") == "later_chief"
  })
}

test "when two chiefs dismiss each other at once, the later one stays" {
  with_server(() => {
    (first, second) = (appoint("chief"), appoint("second"))
    statuses = simulate(only: [], () => {
      tasks.all(
        () => first.client.delete("/people/{second.id}").status(),
        () => second.client.delete("/people/{first.id}").status(),
      )
    })

    expect statuses is (401, 204) | (403, 204)
    expect second.client.get("/people").status() == 200
  })
}

// Returns the new chief, and the old one's path.
fn add_next_chief() -> (TestClient, Text) {
  next = appoint("next").client
  (next, "/people/{next.get("/people").text_at("people.0.id")}")
}

test "a dismissed chief can't come back as an analyst by a code that they kept" {
  with_server(() => {
    kept = invitation_by(log_in("chief"), "ann", "analyst")
    (next, old_chief) = add_next_chief()
    expect next.delete(old_chief).status() == 204
    expect join_by(kept) == 403
  })
}

test "nothing that a chief got before or during their dismissal works after it" {
  with_server(() => {
    (first, role) = (log_in("chief"), each("official", "analyst"))
    var kept = List.filled_by(2, _ => invitation_by(first, "ann", role))
    (next, old_chief) = add_next_chief()
    _ = invitation_by(next, "bo", role)
    kept.push(invitation_by(first, "bo", role))
    (last, dismissal) = simulate(only: [], () => {
      tasks.all(() => invitation_by(first, "cy", role), () => next.delete(old_chief))
    })

    expect dismissal.status() == 204
    if last.status() == 201 { kept.push(last) }
    for invitation in kept { expect join_by(invitation) == 403 }
    expect first.get("/draft").status() == 401
    expect try_to_log_in("chief").status() == 403

    // The same person can be invited again, and no other dismissal ends that, or a repeat of this
    // one.
    (again, other) = (invitation_by(next, "ann", role), hire(next, "di", role))
    for path in [old_chief, "/people/{other.id}"] { expect next.delete(path).status() == 204 }
    expect join_by(again) == 204
  })
}

// Adds a chief as the program did before it saved appointments.
fn add_unrecorded_chief() {
  with saved_state.Store = saved_state_disk.open(database) {
    members.add_admin_from_env("OLD_NAME", "OLD_PASSWORD", database, role: access.chief_rank)
    database.close()
  }
}

fn main_with_older_data() -> u8 {
  add_unrecorded_chief() catch _ { return 1 }
  main.main()
}

test "chiefs in older data keep their order, and come before any new one" {
  scenarios.run(
    main_with_older_data,
    settings: ["OLD_NAME=zoe", "OLD_PASSWORD=zoe's password"],
    () => {
      kill()
      start(["OLD_NAME=abe", "OLD_PASSWORD=abe's password"])

      // They're chiefs already, so these restarts record nothing.
      (second, first) = (appoint("abe"), appoint("zoe"))
      expect first.client.delete("/people/{second.id}").text_at("error") == "later_chief"
      move_clock(-1h)
      third = appoint("new")
      expect second.client.delete("/people/{third.id}").text_at("error") == "later_chief"
      expect second.client.delete("/people/{first.id}").status() == 204
      expect third.client.delete("/people/{second.id}").status() == 204
    },
  )
}
