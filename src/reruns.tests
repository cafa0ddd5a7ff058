// The account of a release that follows one from an earlier version. comparison.tests has the rest.
import random
import ./archive { Archive }
import ./release { Bulletin }
import ./testing/model { Edits, Model, Month, items }
import ./testing/old_formulas { Version }
import ./testing/published {
  Figure, Listed, add_release, ask, differences, fields, figures_in, figures_to_compare,
  first_release,
}

fn published_by(version: Version, world: Model, last: Int) -> Archive {
  var archive = Archive.new()
  archive.add("any", version.prepare(world, last), Moment.epoch())
  archive
}

// Each revision in the latest release's account of a category, with its four steps.
fn account_of(archive: Archive, code: Code) -> List<Text> {
  fields<Listed>(archive, it => :revisions("latest", it)).filter_map((key, listed) => {
    if key.0 != code { return none }
    steps = [listed.before, try listed.late_data, try listed.new_weights, try listed.after]
    "{key.1} {key.2} {steps.map(step => step.text().without_trailing_zeros()).join(" ")}"
  })
}

fn revised_in(archive: Archive) -> List<Code> {
  ask<Bulletin>(archive, :bulletin("latest"))?.revised_categories else panic("it's published")
}

// Bread rises by a tenth in 2025, is out of the basket in 2026, and is back in 2027.
fn bread_returns() -> Model {
  Model {
    parents: items.map(_ => "all"),
    weights: [[1, 0, 0, 1, 0], [0, 0, 0, 1, 0], [1, 0, 0, 1, 0]],
    prices: List.filled_by(27, at => [if at == 0 { 200 } else { 220 }, 1, 1, 800, 1]),
  }
}

test "a category that the first version restarted from 100 is relinked under new weights" {
  world = bread_returns()
  var archive = published_by(:restarting, world, 25)
  add_release(edit archive, world.draft(26), 26)
  expect account_of(archive, "bread")
    == ["2026-12 index 100 0 10 110", "2027-01 index 100 0 10 110"]
  expect revised_in(archive) == ["bread"]
  first = fields<Figure>(archive, code => :history("1", code))
  expect ["2026-12", "2027-01"].all(month => first[("bread", month, "index")] == 100)

  add_release(edit archive, world.draft(26), 26)
  expect revised_in(archive).is_empty()
}

test "a late price of that category moves it from the 100 that was published" {
  var world = bread_returns()
  var archive = published_by(:restarting, world, 25)
  world.prices[25][0] = 242
  add_release(edit archive, world.draft(26), 26)
  expect account_of(archive, "bread") == [
    "2026-12 index 100 0 10 110",
    "2027-01 index 100 10 11 121",
    "2027-01 monthly_change 0 10 0 10",
  ]
  expect account_of(archive, "all")[0] == "2027-01 index 105 5.25 0 110.25"
}

test "a tie that the first version rounded down is put right under new weights" {
  world = Model {
    parents: ["food", "all", "food", "all", "all"],
    weights: [[1, 0, 1, 1, 0]],
    prices: [[800, 800, 800, 800, 800], [808, 800, 803, 803, 800]],
  }

  var archive = published_by(:restarting, world, 1)
  add_release(edit archive, world.draft(1), 1)
  expect account_of(archive, "milk") == ["2025-01 monthly_contribution 0.12 0 0.01 0.13"]
  expect revised_in(archive) == ["milk"]
}

test "if no price has changed, no revision has late data, whichever version made the last release" (
  version: Version,
  first_month: Month,
  edits: Edits,
  seed: u64,
) {
  var rng = random.new(seed), last: Int = first_month
  var world = model.draw(edit rng)
  var archive = published_by(version, world, last)
  for change in edits {
    if change is not :late_price { world.apply(edit last, change, edit rng) }
  }

  earlier = figures_to_compare(archive, last)
  add_release(edit archive, world.draft(), last)
  expect fields<Listed>(archive, code => :revisions("latest", code))
    == differences(earlier, earlier, figures_to_compare(archive, last))
}

// Whether a figure is a contribution that the versions might round differently.
fn is_near_tie(world: Model, key: (Code, Text, Text), last: Int) -> Bool {
  months = match key.2 {
    "monthly_contribution" => 1
    "annual_contribution" => 12
    else => return false
  }

  hundredths = 100.0 * (world.contribution(key.0, last - months, last) else panic("it's published"))
  (hundredths - hundredths.floor() - 0.5).abs() < 0.001
}

test "late data is what the version that made the last release would make of today's prices" (
  version: Version,
  first_month: Month,
  edits: Edits,
  seed: u64,
) {
  var rng = random.new(seed), last: Int = first_month
  old_world = model.draw(edit rng)
  var world = copy old_world, archive = published_by(version, old_world, last)
  for change in edits + [:late_price] { world.apply(edit last, change, edit rng) }
  repriced = Model { ..old_world, prices: world.prices }

  // If no category was seen to restart, the data can't show that any would.
  looks_later =
    figures_in(archive) == figures_in(published_by(:level_splitting, old_world, first_month))
  apparent: Version = if version.restarts and looks_later { :level_splitting } else { version }
  rerun = figures_to_compare(published_by(apparent, repriced, first_month), last)

  earlier = figures_to_compare(archive, last)
  add_release(edit archive, world.draft(), last)
  var listed = fields<Listed>(archive, code => :revisions("latest", code))
  var expected = differences(earlier, rerun, figures_to_compare(archive, last))
  for key, _ in earlier {
    if is_near_tie(old_world, key, last) or is_near_tie(repriced, key, last) {
      _ = (listed.swap_remove(key), expected.swap_remove(key))  // The next test has the ties.
    }
  }

  expect listed == expected
}

test "in older data, a tied contribution has late data only if one of its own prices changed" (
  version: Version,
  last: Month,
  is_corrected: Bool,
  seed: u64,
) {
  var rng = random.new(seed)
  var world = model.draw_ties(edit rng, last)
  world.weights = List.filled(model.years, [1, 1, 2, 1, 1])  // Sixths were rounded the wrong way.
  var archive = published_by(version, world, last)
  item = rng.below(items.size)
  if is_corrected { world.prices[last][item] += 1 + rng.below(9) }
  add_release(edit archive, world.draft(last), last)
  for key, listed in fields<Listed>(archive, code => :revisions("latest", code)) {
    is_repriced = is_corrected and world.basket(key.0, 0).has(item)
    expect (if is_repriced { listed.new_weights } else { listed.late_data }) == some(Figure(0))
  }
}

// Milk adds a third of a millionth of a point less than a tie, so bread's price decides its
// rounding.
test "a price that tips another item's rounding is late data, except in older data" {
  var world = Model {
    parents: items.map(_ => "all"),
    weights: [[1, 0, 1, 1, 0]],
    prices: [[800, 1, 100_000_000, 800, 1], [800, 1, 100_374_999, 800, 1]],
  }

  var todays = first_release(world.draft(1), 1), earlier = published_by(:unversioned, world, 1)
  world.prices[1][0] = 801
  add_release(edit todays, world.draft(1), 1)
  add_release(edit earlier, world.draft(1), 1)
  expect account_of(todays, "milk") == ["2025-01 monthly_contribution 0.13 -0.01 0 0.12"]
  expect account_of(earlier, "milk") == ["2025-01 monthly_contribution 0.13 0 -0.01 0.12"]
}
