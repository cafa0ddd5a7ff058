// The account of what each release revises in the one before it, and why.
import json
import random
import server/scenarios { anonymous, start, wait }
import ./release { build }
import ./revisions { Account }
import ./testing/model { Edits, Model, Month, items }
import ./testing/office {
  add_tree, draft_bread_and_rent, draft_january, log_in, path_of, prepare, publish,
  publish_prepared, put_category, schedule, set_prices, set_weights, steps_at, try_to_prepare,
  with_server,
}
import ./testing/published {
  Figure, Listed, add_release, ask, differences, fields, figures_to_compare, first_release,
}
import ./testing/sample { month_at, prices_of, weighting_of }

test "a release accounts for what late data and new weights each did to the last one"
    with scenarios {
  with_server(() => {
    chief = log_in("chief")
    draft_january(chief)
    expect publish(chief, "2026-01").json_at("revised_categories") == "[]"

    set_prices(chief, "2026-01", `{"milk":1.08}`)
    set_weights(chief, 2026, `{"bread":1,"milk":0.5,"rent":3.5}`)
    second = publish(chief, "2026-01")
    expect second.json_at("headline_revisions.months.0.monthly_change")
      == `{"kind":"changed","before":3.50,"late_data":1.00,"new_weights":-0.58,"after":3.92}`
    milk = anonymous().get("/releases/2/categories/milk/revisions")
    expect milk.json_at("months.0.monthly_change.late_data") == "8.00"
    expect milk.json_at("years.0.weight.new_weights") == "-2.5000"

    expect publish(chief, "2026-01").json_at("revised_categories") == "[]"
    expect anonymous().get("/releases/2/categories/milk/revisions").body == milk.body
  })
}

test "a late price and new weights are accounted for once, though the server restarts"
    with scenarios {
  with_server(() => {
    chief = log_in("chief")
    draft_bread_and_rent(chief)
    set_prices(chief, "2026-01", `{"bread":null}`)
    _ = publish(chief, "2026-01", estimate: true)
    set_prices(chief, "2026-01", `{"bread":2.2}`)
    set_weights(chief, 2026, `{"bread":3,"rent":1}`)
    second = publish(chief, "2026-01")
    expect steps_at(second, "headline_revisions.months.0.index")
      == "101.000000 4.500000 2.250000 107.750000"

    keyed = chief.with_header("idempotency-key", "feb")
    prepared = try_to_prepare(keyed, "2026-02")
    start([])
    expect anonymous().get("/releases/2").body == second.body
    expect try_to_prepare(keyed, "2026-02").body == prepared.body

    third = publish_prepared(chief, path_of(prepared))
    expect third.int_at("number") == 3 and third.json_at("headline.index") == "107.750000"
    expect third.json_at("revised_categories") == "[]"
    expect publish(chief, "2026-02").json_at("revised_categories") == "[]"
  })
}

test "a new name isn't a revision, and a past release keeps the old one" with scenarios {
  with_server(() => {
    chief = log_in("chief")
    draft_bread_and_rent(chief)
    names = ["Bread", "Bread and rolls"]
    for name in names {
      form = json.object().put("name", name).put("kind", "item").put("parent", "all")
      expect chief.put("/draft/categories/bread", form.finish()).status() == 204
      expect publish(chief, "2026-01").json_at("revised_categories") == "[]"
    }

    for at, name in names {
      expect anonymous().get("/releases/{at + 1}").text_at("categories.0.name") == name
      expect anonymous().get("/releases/{at + 1}/categories/bread").text_at("name") == name
    }
  })
}

test "moving or dropping an item counts as new weights" with scenarios {
  with_server(() => {
    chief = log_in("chief")
    draft_january(chief)
    _ = publish(chief, "2026-01")
    expect put_category(chief, "milk", "item", "all").status() == 204
    expect publish(chief, "2026-01").json_at("revised_categories") == `["food"]`
    expect anonymous()
        .get("/releases/2/categories/food/revisions")
        .json_at("months.0.monthly_change")
      == `{"kind":"changed","before":6.67,"late_data":0.00,"new_weights":3.33,"after":10.00}`

    set_weights(chief, 2026, `{"bread":1,"rent":2.5}`)
    expect publish(chief, "2026-01").int_at("categories.size") == 3
    expect anonymous().get("/releases/3/categories/milk/revisions").json_at("months.1.index")
      == `{"kind":"withdrawn","before":100.000000}`
    expect publish(chief, "2026-01").json_at("revised_categories") == "[]"
    expect anonymous().get("/releases/4/categories/milk").status() == 404
  })
}

test "a correction accounts for a contribution that it changes, though the item's index stands"
    with scenarios {
  with_server(() => {
    chief = log_in("chief")
    add_tree(chief)
    set_weights(chief, 2026, `{"milk":1,"rent":1}`)
    for month in ["2025-12", "2026-01"] { set_prices(chief, month, `{"milk":1,"rent":800}`) }
    set_prices(chief, "2026-02", `{"milk":1.1,"rent":800}`)
    path = "monthly_contributions.1.parts.0"
    expect publish(chief, "2026-02").json_at(path) == `{"code":"milk","contribution":5.00}`

    for month in ["2026-01", "2026-02"] { set_prices(chief, month, `{"rent":1200}`) }
    correction = publish(chief, "2026-02")
    expect correction.json_at(path) == `{"code":"milk","contribution":4.00}`
    expect correction.json_at("revised_categories") == `["all","food","milk","rent"]`
    account = anonymous().get("/releases/2/categories/milk/revisions")
    expect account.int_at("months.size") == 1 and account.text_at("months.0.month") == "2026-02"
    expect account.json_at("months.0.monthly_contribution")
      == `{"kind":"changed","before":5.00,"late_data":-1.00,"new_weights":0.00,"after":4.00}`
  })
}

test "a release that's prepared as another is published accounts for its revisions to that one"
    with scenarios {
  with_server(() => {
    chief = log_in("chief")
    draft_january(chief)
    first = prepare(chief, "2026-01")
    set_prices(chief, "2026-01", `{"milk":1.08}`)
    expect schedule(chief, first, 1s).status() == 204
    delay = each(990ms, 1s, 1010ms)
    second = simulate(only: [], () => {
      wait(delay)
      try_to_prepare(chief, "2026-01")
    })

    if second.status() != 409 {
      bulletin = chief.post("{path_of(second)}/look", "")
      expect bulletin.json_at("headline_revisions.months.0.monthly_change.before") == "3.50"
    }
  })
}

type Months = Int where 1 <= it <= 26
type Cause = nothing | late_data | new_weights | both

fn draw_rows(edit rng: random.Rng, count: Int, low: Int, high: Int) -> List<[Int; 3]> {
  List.filled_by(count, _ => [
    low + rng.below(high - low),
    low + rng.below(high - low),
    low + rng.below(high - low),
  ])
}

// The second release adds a month, and corrects one earlier price, one year's weights, or both.
test "every revised level is accounted for, under its true cause" (
  months: Months,
  cause: Cause,
  seed: u64,
) {
  var rng = random.new(seed)
  (old_years, new_years) = (months.ceil_div(12), (months + 1).ceil_div(12))
  var weights = draw_rows(edit rng, new_years, 1, 99)
  var prices = draw_rows(edit rng, months + 2, 70, 140)
  first = build(weighting_of(weights[..old_years]), prices_of(prices), month_at(months), "")

  if cause is :late_data | :both { prices[rng.below(months + 1)][rng.below(3)] += 9 }
  rerun = build(first.weighting, prices_of(prices), month_at(months), "")
  if cause is :new_weights | :both { weights[rng.below(old_years)][rng.below(3)] += 9 }
  second = build(weighting_of(weights), prices_of(prices), month_at(months + 1), "", first)

  expect second.bulletin.revised_categories.is_empty() == (cause is :nothing)
  for code, history in second.histories {
    account = history.account()
    expect second.bulletin.revised_categories.has(code) == (account != Account {})
    for at in 0..=months {
      [before, rerun_level, after] = [first, rerun, second].map(
        built => built.histories[code].figures.series.levels[at] else panic("no item leaves")
      ) else panic("three releases")
      listed = account.months.first_where(row => row.month == month_at(at))?.index
      if listed is some(:changed(change)) {
        expect change.late_data == rerun_level - before
          and change.new_weights == after - rerun_level
        expect change.before == before and change.after == after
        expect cause is :late_data | :both or change.late_data == 0
        expect cause is :new_weights | :both or change.new_weights == 0
      } else {
        expect listed is none and before == rerun_level and rerun_level == after
      }
    }
  }
}

type Releases = List<Edits> where 1 <= it.size <= 3

test "the account is just the figures that changed, each under its true cause" (
  first_month: Month,
  releases: Releases,
  has_gaps: Bool,
  seed: u64,
) {
  var rng = random.new(seed), last: Int = first_month
  var world = model.draw_releasable(edit rng, has_gaps)
  var archive = first_release(world.draft(), last, has_gaps)
  for edits in releases {
    (old_world, old_last) = (copy world, last)
    for change in edits { world.apply(edit last, change, edit rng) }
    world.report_the_rest()
    earlier = figures_to_compare(archive, last)
    add_release(edit archive, world.draft(), last, has_gaps)

    // Neither of these knows of any release before it.
    repriced = Model { ..old_world, prices: world.prices, gaps: world.gaps }
    rerun = figures_to_compare(first_release(repriced.draft(), old_last, has_gaps), last)
    later = figures_to_compare(first_release(world.draft(), last, has_gaps), last)
    expect figures_to_compare(archive, last) == later

    listed = fields<Listed>(archive, code => :revisions("latest", code))
    expect listed == differences(earlier, rerun, later)

    bulletin = ask<Bulletin>(archive, :bulletin("latest")) else panic("it's published")
    expect bulletin.revised_categories == Set.of(listed.keys().map(key => key.0)).keys().sorted()
    expect ask<Account>(archive, :revisions("latest", "all")) == bulletin.headline_revisions
  }
}

// Every item stays in the basket, so the new weights need no further price.
test "if no price has changed, no revision has late data" (first_month: Month, seed: u64) {
  var rng = random.new(seed)
  var world = model.draw(edit rng)
  world.weights = world.weights.map(_ => items.map(_ => 1 + rng.below(99)))
  world.draw_gaps(edit rng)
  world.report_the_rest()
  var archive = first_release(world.draft(), first_month, estimate: true)

  world.weights = world.weights.map(_ => items.map(_ => 1 + rng.below(99)))
  world.parents = items.map(_ => model.draw_parent(edit rng))
  add_release(edit archive, world.draft(), min(first_month + rng.below(2), 48), estimate: true)
  for _, listed in fields<Listed>(archive, code => :revisions("latest", code)) {
    // A move can empty a group, whose figures are then withdrawn.
    expect listed.late_data == if listed.kind == "withdrawn" { none } else { some(Figure(0)) }
  }
}
