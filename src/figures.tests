// The levels, rates, averages and contributions that the public is sent, from the draft on.
import json { Json }
import random
import server/scenarios { Reply, anonymous }
import ./contributions { Breakdown }
import ./preparing
import ./release { Bulletin }
import ./testing/model { Model, Month, groups, items, year_of }
import ./testing/office {
  add_items, add_tree, log_in, publish, set_prices, set_weights, with_server,
}
import ./testing/published { Figure, ask, figure, figures_in, first_release }
import ./testing/sample { month_at }

test "an item that's left out of a year's weights returns at the level at which it left"
    with scenarios {
  with_server(() => {
    chief = log_in("chief")
    add_tree(chief)
    for year in [2025, 2027] { set_weights(chief, year, `{"milk":1,"rent":1}`) }
    set_weights(chief, 2026, `{"rent":1}`)
    set_prices(chief, "2024-12", `{"milk":1,"rent":800}`)
    for at in 1..=25 {
      set_prices(chief, "{month_at(at)}", `{"milk":1.5,"rent":800}`)
    }

    _ = publish(chief, "2027-01")
    for code in ["milk", "food"] {
      history = anonymous().get("/releases/1/categories/{code}")
      expect history.json_at("months.12.index") == "150.000000"
      expect history.json_at("months.13") == `{"month":"2026-12","index":150.000000}`
    }
  })
}

test "contributions across a December use each year's own weights" with scenarios {
  with_server(() => {
    chief = log_in("chief")
    add_items(chief, ["bread", "rent"])
    set_weights(chief, 2025, `{"bread":1,"rent":1}`)
    set_weights(chief, 2026, `{"bread":3,"rent":1}`)
    for at in 0..=1 {
      set_prices(chief, "{month_at(at)}", `{"bread":2,"rent":800}`)
    }

    for at in 2..=12 {
      set_prices(chief, "{month_at(at)}", `{"bread":2.2,"rent":800}`)
    }

    set_prices(chief, "2026-01", `{"bread":2.42,"rent":760}`)

    bulletin = publish(chief, "2026-01")
    expect bulletin.json_at("headline.index") == "111.562500"
    expect breakdown_in(bulletin, "monthly") == "6.25 = bread 7.50, rent -1.25, remainder 0.00"
    expect breakdown_in(bulletin, "annual") == "11.56 = bread 12.88, rent -1.31, remainder -0.01"
  })
}

fn breakdown_in(bulletin: Reply, span: Str) -> Text {
  top = json.decode<Breakdown>(bulletin.json_at("{span}_contributions.0"))
  expect bulletin.json_at("headline.{span}_change") == "{top.total}"
  parts = top.parts.map(part => "{part.code} {part.contribution}")
  "{top.total} = {parts.join(", ")}, remainder {top.rounding_remainder}"
}

// None unless every month from `from` through `to` has a level.
fn run(levels: [F64?], from: Int, to: Int) -> List<F64>? {
  if from < 0 or to >= levels.size or levels[from..=to].any(level => level is none) { return none }
  levels[from..=to].filter_map(level => level)
}

fn growth(levels: [F64?], from: Int, to: Int) -> F64? {
  all = try run(levels, from, to)
  100.0 * (all[to - from] / all[0] - 1.0)
}

fn average(levels: [F64?], from: Int, to: Int) -> F64? {
  (try run(levels, from, to)).sum() / F64(to - from + 1)
}

// Rounding to `places` explains half of the last one. The rest is for the roundings of the chain.
fn is_near<D: Decimal>(shown: D?, exact: F64?, places: Int) -> Bool {
  (some(a), some(b)) = (shown, exact) else return shown is none and exact is none
  (F64(a) - b).abs() <= 0.5 / 10.0.powi(places) + 0.00002
}

data PeriodReply is Json { change: Figure, average: Figure }

test "every public figure matches a plain model" (last: Month, has_gaps: Bool, seed: u64) {
  var rng = random.new(seed)
  world = model.draw_releasable(edit rng, has_gaps)
  archive = first_release(world.draft(), last, has_gaps)
  var unchecked = figures_in(archive)
  for code in groups + items {
    levels = List.filled_by(last + 1, at => world.level(code, at, last))
    var exact = List<(Text, Text, F64?, Int)>()
    for at, level in levels {
      exact.push(("{month_at(at)}", "index", level, 6))
      exact.push(("{month_at(at)}", "monthly_change", growth(levels, at - 1, at), 2))
      exact.push(("{month_at(at)}", "annual_change", growth(levels, at - 12, at), 2))
      exact.push(("{month_at(at)}", "estimated_weight", world.estimated_weight(code, at), 4))
    }

    averages =
      List.filled_by(year_of(last) + 1, year => average(levels, 12 * year + 1, 12 * year + 12))
    for year, mean in averages {
      exact.push(("{2025 + year}", "weight", world.weight(code, year), 4))
      exact.push(("{2025 + year}", "average", mean, 6))
      exact.push(("{2025 + year}", "average_change", growth(averages, year - 1, year), 2))
    }

    for (period, name, value, places) in exact {
      expect is_near(unchecked.swap_remove((code, period, name)), value, places)
    }

    from = rng.below(last + 1)
    to = from + rng.below(last + 2 - from)  // This may be past the release.
    reply = ask<PeriodReply>(archive, :period("1", code, month_at(from), month_at(to)))
    expect is_near(reply?.change, growth(levels, from, to), 2)
    expect is_near(reply?.average, average(levels, from, to), 6)
  }

  expect unchecked.is_empty()
}

test "a bulletin has its month's figures, and the contributions of a plain model" (
  last: Month,
  has_gaps: Bool,
  seed: u64,
) {
  var rng = random.new(seed)
  world = model.draw_releasable(edit rng, has_gaps)
  archive = first_release(world.draft(), last, has_gaps)
  bulletin = ask<Bulletin>(archive, :bulletin("1")) else panic("it's published")
  (figures, month, codes) = (figures_in(archive), "{month_at(last)}", (groups + items).sorted())

  expect bulletin.headline.code == "all"
  expect bulletin.categories.map(line => line.code)
    == codes.filter(code => code != "all" and world.weight(code, year_of(last)) is not none)
  for line in [bulletin.headline] + bulletin.categories {
    expect line.parent == world.parent(line.code)
    expect figures.get((line.code, "{2025 + year_of(last)}", "weight")) == figure(line.weight)
    expect figures.get((line.code, month, "index")) == figure(line.index)
    expect figures.get((line.code, month, "monthly_change")) == figure(line.monthly_change)
    expect figures.get((line.code, month, "annual_change"))
      == line.annual_change.map(it => figure(it))
    expect figures.get((line.code, month, "estimated_weight"))
      == line.estimated_weight.map(it => figure(it))
  }

  expect bulletin.monthly_contributions[0].total == bulletin.headline.monthly_change
  expect bulletin.annual_contributions.first()?.total == bulletin.headline.annual_change
  expect_contributions(bulletin.monthly_contributions, world, last - 1, last)
  if last >= 12 {
    expect_contributions(bulletin.annual_contributions, world, last - 12, last)
  }
}

fn expect_contributions(breakdowns: [Breakdown], world: Model, from: Int, last: Int) {
  codes = (groups + items).sorted().filter(code => world.contribution(code, from, last) is not none)
  expect breakdowns[0].code == "all"
  expect breakdowns[1..].map(it => it.code) == codes.filter(code => groups[1..].has(code))
  for group in breakdowns {
    expect is_near(some(group.total), world.contribution(group.code, from, last), 2)
    expect group.parts.map(part => part.code)
      == codes.filter(code => world.parent(code) == group.code)
    for part in group.parts {
      expect is_near(some(part.contribution), world.contribution(part.code, from, last), 2)
    }
  }
}

// Floats can't judge a tie.
test "each contribution is rounded from its own exact value" (last: Month, seed: u64) {
  var rng = random.new(seed)
  world = model.draw_ties(edit rng, last)
  weights = world.weights[0]
  bulletin = preparing.prepare(world.draft(last), none, month_at(last), "").bulletin
  for group in bulletin.monthly_contributions + bulletin.annual_contributions {
    for part in group.parts {
      eighths =
        world.basket(part.code, 0).sum(item => weights[item] * (world.prices[last][item] - 800))
      expect part.contribution.units == eighths.mul_div(100, 8 * weights.sum(), :half_up)
    }
  }
}

test "a group's tie is kept, though another group's code falls between its items' codes" {
  world = Model {
    parents: ["food", "all", "food", "all", "all"],
    weights: [[1, 1, 1, 0, 0]],
    prices: [[800, 800, 800, 800, 800], [802, 802, 801, 800, 800]],
  }

  top = preparing.prepare(world.draft(1), none, month_at(1), "").bulletin.monthly_contributions[0]
  expect top.parts.map(part => "{part.code} {part.contribution}") == ["food 0.13", "fuel 0.08"]
}

// This doesn't use the model's formulas, so it can't share a mistake with them.
test "once prices stop moving, no category's index moves again" (stop: Month, seed: u64) {
  var rng = random.new(seed)
  var world = model.draw(edit rng)
  for at in stop + 1..=48 { world.prices[at] = world.prices[stop] }
  figures = figures_in(first_release(world.draft(), 48))
  months = month_at(stop).through(month_at(48))
  for code in groups + items {
    levels = months.filter_map(month => figures.get((code, "{month}", "index")))
    expect levels.min() == levels.max()
  }
}
