import random
import tasks
import time
import server/scenarios { Reply, anonymous, checkpoint, kill, move_clock, start, wait }
import ./testing/office {
  add_tree, conflict, count_published, draft_january, hire, log_in, logged_numbers, set_prices,
  set_weights, try_to_prepare, with_server,
}

with scenarios

test "a prepared release keeps its figures while the draft moves on" {
  with_server(() => {
    chief = log_in("chief")
    draft_january(chief)
    first = office.prepare(chief, "2026-01")
    set_prices(chief, "2026-01", `{"milk":1.08}`)
    expect chief.post("{first}/look", "").json_at("headline.monthly_change") == "3.50"

    expect conflict(try_to_prepare(chief, "2026-01")) == "already_prepared"
    expect chief.delete(first).status() == 204
    second = office.prepare(chief, "2026-01")
    expect chief.post("{second}/look", "").json_at("headline.monthly_change") == "4.50"
    expect chief.post("{first}/look", "").status() == 404
  })
}

test "when two analysts prepare at once, only one succeeds" {
  with_server(() => {
    chief = log_in("chief")
    draft_january(chief)
    statuses =
      simulate(only: [], () => tasks.map_index(2, _ => try_to_prepare(chief, "2026-01").status()))
    expect statuses.sorted() == [201, 409]
  })
}

// A plain model of a release under embargo. Its time is set 150 s ahead, and the official gets the
// last 60 s of that. Time passes a minute at a time, so no step falls on a boundary. While
// publication is on hold, a release stays past its time.
data Embargoed {
  id: Text,
  note: Text,
  rent: Int,
  seconds_left: Int? = none,
  is_named: Bool = false,
}

type Step =
  | reprice
  | prepare
  | replace
  | withdraw
  | schedule
  | name
  | unname
  | look
  | pass_time
  | restart
  | restart_on_hold

const usual_steps: List<Step> = [:prepare, :schedule, :name, :look, :look, :pass_time, :pass_time]

fn expect_figures(bulletin: Reply, embargoed: Embargoed) {
  expect bulletin.text_at("note") == embargoed.note
  expect bulletin.json_at("headline.index") == "{embargoed.rent}.000000"
}

test "what's looked at and published under an id is what was prepared under it" (seed: u64) {
  set_time_limit(5m)
  with_server(() => {
    chief = log_in("chief")
    (ann, minister) = (hire(chief, "ann", "analyst").client, hire(chief, "minister", "official"))
    add_tree(chief)
    set_weights(chief, 2026, `{"rent":1}`)
    for month in ["2025-12", "2026-01"] { set_prices(chief, month, `{"rent":100}`) }

    var rng = random.new(seed), rent = 100, embargoed: Embargoed? = none, due = Moment.epoch()
    var published = List<Embargoed>(), looks = List<(Text, Text)>(), is_on_hold = false
    steps = usual_steps + Step.all
    for turn in 0..50 {
      id = embargoed?.id else "none"
      (by_chief, left) = (rng.below(2) == 0, embargoed?.seconds_left)
      (staff, rank) = if by_chief { (chief, "chief") } else { (ann, "analyst") }
      (found, terms) =
        (if embargoed is none { 404 } else { 204 }, "/embargo/{id}/officials/{minister.id}")
      match steps[rng.below(steps.size)] {
        :reprice => {
          rent += 1
          set_prices(staff, "2026-01", "\{\"rent\":{rent}}")
        }
        :prepare => {
          reply = try_to_prepare(staff, "2026-01", note: "turn {turn}")
          expect reply.status() == if embargoed is none { 201 } else { 409 }
          if embargoed is none {
            embargoed = Embargoed { id: reply.text_at("id"), note: "turn {turn}", rent }
          }
        }
        :replace => {
          reply = try_to_prepare(staff, "2026-01", note: "turn {turn}", replaces: "/embargo/{id}")
          may = by_chief or (left is none and embargoed?.is_named != true)
          expect reply.status() == if embargoed is none { 404 } else if may { 201 } else { 403 }
          if may and embargoed is some(was) {
            expect staff.post("/embargo/{id}/look", "").status() == 404
            embargoed = Embargoed { ..was, id: reply.text_at("id"), note: "turn {turn}", rent }
          }
        }
        :withdraw => {
          may = by_chief or left is none
          expect staff.delete("/embargo/{id}").status() == if may { found } else { 403 }
          if may { embargoed = none }
        }
        :schedule => {
          due = Moment.from_ms(checkpoint().at) + 150s
          expect office.schedule(chief, "/embargo/{id}", 150s).status() == found
          if edit embargoed is some(release) { release.seconds_left = 150 }
        }
        :name => {
          expect chief.put(terms, `{"minutes_before":1}`).status() == found
          if edit embargoed is some(release) { release.is_named = true }
        }
        :unname => {
          expect chief.delete(terms).status() == if embargoed?.is_named == true { 204 } else { 404 }
          if edit embargoed is some(release) { release.is_named = false }
        }
        :look => for (client, role) in [(staff, rank), (minister.client, "official")] {
          reply = client.post("/embargo/{id}/look", "")
          is_open = left is some(seconds) and seconds <= 60
          if embargoed is some(release) and (role != "official" or (release.is_named and is_open)) {
            expect_figures(reply, release)
            looks.push((id, role))
          } else {
            expect reply.status() == if embargoed?.is_named == true { 403 } else { 404 }
          }
        }
        :pass_time => {
          wait(60s)
          if edit embargoed is some(release) {
            release.seconds_left = left.map(seconds => seconds - 60)
          }

          if left == 30 and not is_on_hold {
            published.push(embargoed.take() else panic("it had a time"))
            stamp = time.parse(anonymous().get("/releases/latest").text_at("published_at"))
            expect stamp is some(at) and 0s <= at - due < 1s
          }
        }
        :restart => {
          kill()
          start(["HOLD_PUBLICATION=0"])
          is_on_hold = false
          if left is some(seconds) and seconds < 0 {
            wait(1s)
            published.push(embargoed.take() else panic("it had a time"))
          }
        }
        :restart_on_hold => {
          kill()
          move_clock(180s)
          if edit embargoed is some(release) {
            release.seconds_left = left.map(seconds => seconds - 180)
          }

          start(["HOLD_PUBLICATION=1"])
          is_on_hold = true
        }
      }

      expect count_published() == published.size
    }

    for at, release in published {
      expect_figures(anonymous().get("/releases/{at + 1}"), release)
    }

    log = chief.get("/access-log")
    expect log.int_at("looks.size") == looks.size
    for at, look in looks.reversed() {
      expect (log.text_at("looks.{at}.release"), log.text_at("looks.{at}.role")) == look
    }

    expect logged_numbers(chief) == looks.reversed()
      .map(((id, _)) => published.find_where(it => it.id == id).map(at => at + 1))
  })
}
