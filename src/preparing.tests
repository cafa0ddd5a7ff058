// These take drawn drafts to the archive, and check what the public is then sent.
import json { Json }
import random
import ./archive { Archive }
import ./contributions { Breakdown }
import ./public_replies { Question }
import ./revisions
import ./testing/model { Model, Month, groups, items, year_of }
import ./testing/old_formulas { Version }
import ./testing/sample { month_at }

fn publish(edit archive: Archive, draft: Draft, last: Int, estimate: Bool = false) {
  archive.add("any", prepare(draft, archive.latest(), month_at(last), "", estimate), Moment.epoch())
}

fn first_release(draft: Draft, last: Int, estimate: Bool = false) -> Archive {
  var archive = Archive.new()
  publish(edit archive, draft, last, estimate)
  archive
}

// Returns none for a 404.
fn ask<T: Json + Owned>(archive: Archive, question: Question) -> T? {
  reply = public_replies.answer(archive, question) catch error.Error { status: 404, .. } {
    return none
  }

  json.decode<T>(reply.bytes() else panic("a reply has a body"))
}

// A figure is known by its category, its month or year, and its name.
type Figure = Decimal(6)
type Figures = Map<(Code, Text, Text), Figure>
data Rows is Json { months: List<Map<Text, json.RawJson>>, years: List<Map<Text, json.RawJson>> }

fn figure<D: Decimal>(value: D) -> Figure {
  Figure.from_decimal(value, :half_even) else panic("no figure has more places")
}

// Every field of every row, in the answers for all the categories.
fn fields<T: Json + Owned>(
  archive: Archive,
  question: fn(Code) -> Question,
) -> Map<(Code, Text, Text), T> {
  var found = Map<(Code, Text, Text), T>()
  for code in groups + items {
    rows = ask<Rows>(archive, question(code)) else continue
    for row in rows.months + rows.years {
      (key, period) = if row.has("month") {
        ("month", row["month"].decode<Text>())
      } else {
        ("year", "{row["year"].decode<Int>()}")
      }

      for name, value in row {
        if name != key {
          expect found.put((code, period, name), value.decode<T>()) is none
        }
      }
    }
  }

  found
}

fn figures_in(archive: Archive) -> Figures { fields(archive, code => :history("latest", code)) }

// None unless every month from `from` through `to` has a level.
fn run(levels: [F64?], from: Int, to: Int) -> List<F64>? {
  if from < 0 or to >= levels.size or levels[from..=to].any(level => level is none) { return none }
  levels[from..=to].filter_map(level => level)
}

fn growth(levels: [F64?], from: Int, to: Int) -> F64? {
  all = try run(levels, from, to)
  100.0 * (all[to - from] / all[0] - 1.0)
}

fn average(levels: [F64?], from: Int, to: Int) -> F64? {
  (try run(levels, from, to)).sum() / F64(to - from + 1)
}

// Rounding to `places` explains half of the last one. The rest is for the roundings of the chain.
fn is_near<D: Decimal>(shown: D?, exact: F64?, places: Int) -> Bool {
  (some(a), some(b)) = (shown, exact) else return shown is none and exact is none
  (F64(a) - b).abs() <= 0.5 / 10.0.powi(places) + 0.00002
}

data PeriodReply is Json { change: Figure, average: Figure }

test "every public figure matches a plain model" (last: Month, has_gaps: Bool, seed: u64) {
  var rng = random.new(seed)
  world = model.draw_releasable(edit rng, has_gaps)
  archive = first_release(world.draft(), last, has_gaps)
  var unchecked = figures_in(archive)
  for code in groups + items {
    levels = List.filled_by(last + 1, at => world.level(code, at, last))
    var exact = List<(Text, Text, F64?, Int)>()
    for at, level in levels {
      exact.push(("{month_at(at)}", "index", level, 6))
      exact.push(("{month_at(at)}", "monthly_change", growth(levels, at - 1, at), 2))
      exact.push(("{month_at(at)}", "annual_change", growth(levels, at - 12, at), 2))
      exact.push(("{month_at(at)}", "estimated_weight", world.estimated_weight(code, at), 4))
    }

    averages =
      List.filled_by(year_of(last) + 1, year => average(levels, 12 * year + 1, 12 * year + 12))
    for year, mean in averages {
      exact.push(("{2025 + year}", "weight", world.weight(code, year), 4))
      exact.push(("{2025 + year}", "average", mean, 6))
      exact.push(("{2025 + year}", "average_change", growth(averages, year - 1, year), 2))
    }

    for (period, name, value, places) in exact {
      expect is_near(unchecked.swap_remove((code, period, name)), value, places)
    }

    from = rng.below(last + 1)
    to = from + rng.below(last + 2 - from)  // This may be past the release.
    reply = ask<PeriodReply>(archive, :period("1", code, month_at(from), month_at(to)))
    expect is_near(reply?.change, growth(levels, from, to), 2)
    expect is_near(reply?.average, average(levels, from, to), 6)
  }

  expect unchecked.is_empty()
}

test "a bulletin has its month's figures, and the contributions of a plain model" (
  last: Month,
  has_gaps: Bool,
  seed: u64,
) {
  var rng = random.new(seed)
  world = model.draw_releasable(edit rng, has_gaps)
  archive = first_release(world.draft(), last, has_gaps)
  bulletin = ask<Bulletin>(archive, :bulletin("1")) else panic("it's published")
  (figures, month, codes) = (figures_in(archive), "{month_at(last)}", (groups + items).sorted())

  expect bulletin.headline.code == "all"
  expect bulletin.categories.map(line => line.code)
    == codes.filter(code => code != "all" and world.weight(code, year_of(last)) is not none)
  for line in [bulletin.headline] + bulletin.categories {
    expect line.parent == world.parent(line.code)
    expect figures.get((line.code, "{2025 + year_of(last)}", "weight")) == figure(line.weight)
    expect figures.get((line.code, month, "index")) == figure(line.index)
    expect figures.get((line.code, month, "monthly_change")) == figure(line.monthly_change)
    expect figures.get((line.code, month, "annual_change"))
      == line.annual_change.map(it => figure(it))
    expect figures.get((line.code, month, "estimated_weight"))
      == line.estimated_weight.map(it => figure(it))
  }

  expect bulletin.monthly_contributions[0].total == bulletin.headline.monthly_change
  expect bulletin.annual_contributions.first()?.total == bulletin.headline.annual_change
  expect_contributions(bulletin.monthly_contributions, world, last - 1, last)
  if last >= 12 {
    expect_contributions(bulletin.annual_contributions, world, last - 12, last)
  }
}

fn expect_contributions(breakdowns: [Breakdown], world: Model, from: Int, last: Int) {
  codes = (groups + items).sorted().filter(code => world.contribution(code, from, last) is not none)
  expect breakdowns[0].code == "all"
  expect breakdowns[1..].map(it => it.code) == codes.filter(code => groups[1..].has(code))
  for group in breakdowns {
    expect is_near(some(group.total), world.contribution(group.code, from, last), 2)
    expect group.parts.map(part => part.code)
      == codes.filter(code => world.parent(code) == group.code)
    for part in group.parts {
      expect is_near(some(part.contribution), world.contribution(part.code, from, last), 2)
    }
  }
}

// Every level is 100 until the last month, when each price moves by some eighths of a percent. So
// ties are common, and whole numbers give the exact answer.
fn draw_ties(edit rng: random.Rng, last: Int) -> Model {
  var world = model.draw(edit rng)
  world.weights = List.filled(model.years, items.map(_ => 1 + rng.below(2)))
  world.prices = List.filled(last, items.map(_ => 800)) + [items.map(_ => 790 + rng.below(21))]
  world
}

// Floats can't judge a tie.
test "each contribution is rounded from its own exact value" (last: Month, seed: u64) {
  var rng = random.new(seed)
  world = draw_ties(edit rng, last)
  weights = world.weights[0]
  bulletin = prepare(world.draft(last), none, month_at(last), "").bulletin
  for group in bulletin.monthly_contributions + bulletin.annual_contributions {
    for part in group.parts {
      eighths =
        world.basket(part.code, 0).sum(item => weights[item] * (world.prices[last][item] - 800))
      expect part.contribution.units == eighths.mul_div(100, 8 * weights.sum(), :half_up)
    }
  }
}

test "a group's tie is kept, though another group's code falls between its items' codes" {
  world = Model {
    parents: ["food", "all", "food", "all", "all"],
    weights: [[1, 1, 1, 0, 0]],
    prices: [[800, 800, 800, 800, 800], [802, 802, 801, 800, 800]],
  }

  top = prepare(world.draft(1), none, month_at(1), "").bulletin.monthly_contributions[0]
  expect top.parts.map(part => "{part.code} {part.contribution}") == ["food 0.13", "fuel 0.08"]
}

// This doesn't use the model's formulas, so it can't share a mistake with them.
test "once prices stop moving, no category's index moves again" (stop: Month, seed: u64) {
  var rng = random.new(seed)
  var world = model.draw(edit rng)
  for at in stop + 1..=48 { world.prices[at] = world.prices[stop] }
  figures = figures_in(first_release(world.draft(), 48))
  months = month_at(stop).through(month_at(48))
  for code in groups + items {
    levels = months.filter_map(month => figures.get((code, "{month}", "index")))
    expect levels.min() == levels.max()
  }
}

// A correction may be published while the draft already has next month's prices.
test "later prices and weights in the draft leave no trace in a release" (
  last: Month,
  has_gaps: Bool,
  seed: u64,
) {
  var rng = random.new(seed)
  world = model.draw_releasable(edit rng, has_gaps)
  expect prepare(world.draft(), none, month_at(last), "", has_gaps)
    == prepare(world.draft(last), none, month_at(last), "", has_gaps)
}

test "any year that can have weights can be released" (year: draft.Year) {
  var drafted = Draft.new()
  drafted.set_category("rent", "Rent", :item, "all")
  drafted.set_weights(year, Map.of_pairs([("rent", 1)]))
  last = YearMonth { year, month: 12 }
  for month in (YearMonth { year: year - 1, month: 12 }).through(last) {
    _ = drafted.change_prices(month, Map.of_pairs([("rent", 8)]))
  }

  expect prepare(drafted, none, last, "").bulletin.headline.index == 100
}

data Numbered { number: Int }
data Page is Json { releases: List<Numbered>, next: Text? }

test "the list's pages have every release, newest first" {
  var rng = random.new(1), archive = Archive.new()
  draft = model.draw(edit rng).draft(1)
  for _ in 0..201 { publish(edit archive, draft, 1) }
  first = ask<Page>(archive, :releases("")) else panic("there's a list")
  second = ask<Page>(archive, :releases(first.next else "")) else panic("there's a list")
  expect (first.releases + second.releases).map(it => it.number)
    == List.filled_by(201, at => 201 - at)
  expect second.next is none
}

// What the analysts do between two releases.
type Edit =
  | late_price
  | gaps_reported
  | new_weights
  | drop_or_add_item
  | move_item
  | next_month
  | next_year

type Edits = List<Edit> where it.size <= 3
type Releases = List<Edits> where 1 <= it.size <= 3

fn apply(edit world: Model, edit last: Int, change: Edit, edit rng: random.Rng) {
  (item, year) = (rng.below(items.size), rng.below(year_of(last) + 1))
  match change {
    :late_price => world.prices[rng.below(last + 1)][item] = model.draw_price(edit rng)
    :gaps_reported => world.gaps.retain(_ => rng.below(2) == 0)
    :new_weights => world.weights[year] = model.draw_weights(edit rng)
    :drop_or_add_item => {
      edit weights = world.weights[year]
      is_dropped = 0 < weights[item] < weights.sum()
      weights[item] = if is_dropped { 0 } else { 1 + rng.below(99) }
    }
    :move_item => world.parents[item] = model.draw_parent(edit rng)
    :next_month => last = min(last + 1, 48)
    :next_year => last = min(last + 12, 48)
  }
}

data Listed is Json {
  kind: Text,
  before: Figure,
  late_data: Figure? = none,
  new_weights: Figure? = none,
  after: Figure? = none,
}

// All the latest release's figures that a release for month `next` gives again.
fn figures_to_compare(archive: Archive, next: Int) -> Figures {
  var figures = figures_in(archive)
  figures.retain((key, _) => key.2 != "estimated_weight")  // A change in that isn't a revision.

  // A new field won't compile until it's listed here. Those that are ignored have no new figures.
  Bulletin {
    month,
    monthly_contributions,
    annual_contributions,
    note: _,
    base_month: _,
    headline: _,
    categories: _,
    headline_revisions: _,
    revised_categories: _,
  } = ask<Bulletin>(archive, :bulletin("latest")) else panic("it's published")

  if month != month_at(next) { return figures }

  for part in monthly_contributions.flat_map(group => group.parts) {
    figures[(part.code, "{month}", "monthly_contribution")] = figure(part.contribution)
  }

  for part in annual_contributions.flat_map(group => group.parts) {
    figures[(part.code, "{month}", "annual_contribution")] = figure(part.contribution)
  }

  figures
}

// What anyone could work out, given all the figures of the two releases and of the rerun.
fn differences(
  earlier: Figures,
  rerun: Figures,
  later: Figures,
) -> Map<(Code, Text, Text), Listed> {
  var found = Map<(Code, Text, Text), Listed>()
  for key, before in earlier {
    between = rerun[key]
    match later.get(key) {
      none => found[key] = Listed { kind: "withdrawn", before }
      some(after) => if before != between or between != after {
        (late_data, new_weights) = (between - before, after - between)
        found[key] = Listed { kind: "changed", before, late_data, new_weights, after }
      }
    }
  }

  found
}

test "the account is just the figures that changed, each under its true cause" (
  first_month: Month,
  releases: Releases,
  has_gaps: Bool,
  seed: u64,
) {
  var rng = random.new(seed), last: Int = first_month
  var world = model.draw_releasable(edit rng, has_gaps)
  var archive = first_release(world.draft(), last, has_gaps)
  for edits in releases {
    (old_world, old_last) = (copy world, last)
    for change in edits { apply(edit world, edit last, change, edit rng) }
    world.report_the_rest()
    earlier = figures_to_compare(archive, last)
    publish(edit archive, world.draft(), last, has_gaps)

    // Neither of these knows of any release before it.
    repriced = Model { ..old_world, prices: world.prices, gaps: world.gaps }
    rerun = figures_to_compare(first_release(repriced.draft(), old_last, has_gaps), last)
    later = figures_to_compare(first_release(world.draft(), last, has_gaps), last)
    expect figures_to_compare(archive, last) == later

    listed = fields<Listed>(archive, code => :revisions("latest", code))
    expect listed == differences(earlier, rerun, later)

    bulletin = ask<Bulletin>(archive, :bulletin("latest")) else panic("it's published")
    expect bulletin.revised_categories == Set.of(listed.keys().map(key => key.0)).keys().sorted()
    expect ask<revisions.Account>(archive, :revisions("latest", "all"))
      == bulletin.headline_revisions
  }
}

// Every item stays in the basket, so the new weights need no further price.
test "if no price has changed, no revision has late data" (first_month: Month, seed: u64) {
  var rng = random.new(seed)
  var world = model.draw(edit rng)
  world.weights = world.weights.map(_ => items.map(_ => 1 + rng.below(99)))
  world.draw_gaps(edit rng)
  world.report_the_rest()
  var archive = first_release(world.draft(), first_month, estimate: true)

  world.weights = world.weights.map(_ => items.map(_ => 1 + rng.below(99)))
  world.parents = items.map(_ => model.draw_parent(edit rng))
  publish(edit archive, world.draft(), min(first_month + rng.below(2), 48), estimate: true)
  for _, listed in fields<Listed>(archive, code => :revisions("latest", code)) {
    // A move can empty a group, whose figures are then withdrawn.
    expect listed.late_data == if listed.kind == "withdrawn" { none } else { some(Figure(0)) }
  }
}

fn published_by(version: Version, world: Model, last: Int) -> Archive {
  var archive = Archive.new()
  archive.add("any", version.prepare(world, last), Moment.epoch())
  archive
}

// Each revision in the latest release's account of a category, with its four steps.
fn account_of(archive: Archive, code: Code) -> List<Text> {
  fields<Listed>(archive, it => :revisions("latest", it)).filter_map((key, listed) => {
    if key.0 != code { return none }
    steps = [listed.before, try listed.late_data, try listed.new_weights, try listed.after]
    "{key.1} {key.2} {steps.map(step => step.text().without_trailing_zeros()).join(" ")}"
  })
}

fn revised_in(archive: Archive) -> List<Code> {
  ask<Bulletin>(archive, :bulletin("latest"))?.revised_categories else panic("it's published")
}

// Bread rises by a tenth in 2025, is out of the basket in 2026, and is back in 2027.
fn bread_returns() -> Model {
  Model {
    parents: items.map(_ => "all"),
    weights: [[1, 0, 0, 1, 0], [0, 0, 0, 1, 0], [1, 0, 0, 1, 0]],
    prices: List.filled_by(27, at => [if at == 0 { 200 } else { 220 }, 1, 1, 800, 1]),
  }
}

test "a category that the first version restarted from 100 is relinked under new weights" {
  world = bread_returns()
  var archive = published_by(:restarting, world, 25)
  publish(edit archive, world.draft(26), 26)
  expect account_of(archive, "bread")
    == ["2026-12 index 100 0 10 110", "2027-01 index 100 0 10 110"]
  expect revised_in(archive) == ["bread"]
  first = fields<Figure>(archive, code => :history("1", code))
  expect ["2026-12", "2027-01"].all(month => first[("bread", month, "index")] == 100)

  publish(edit archive, world.draft(26), 26)
  expect revised_in(archive).is_empty()
}

test "a late price of that category moves it from the 100 that was published" {
  var world = bread_returns()
  var archive = published_by(:restarting, world, 25)
  world.prices[25][0] = 242
  publish(edit archive, world.draft(26), 26)
  expect account_of(archive, "bread") == [
    "2026-12 index 100 0 10 110",
    "2027-01 index 100 10 11 121",
    "2027-01 monthly_change 0 10 0 10",
  ]
  expect account_of(archive, "all")[0] == "2027-01 index 105 5.25 0 110.25"
}

test "a tie that the first version rounded down is put right under new weights" {
  world = Model {
    parents: ["food", "all", "food", "all", "all"],
    weights: [[1, 0, 1, 1, 0]],
    prices: [[800, 800, 800, 800, 800], [808, 800, 803, 803, 800]],
  }

  var archive = published_by(:restarting, world, 1)
  publish(edit archive, world.draft(1), 1)
  expect account_of(archive, "milk") == ["2025-01 monthly_contribution 0.12 0 0.01 0.13"]
  expect revised_in(archive) == ["milk"]
}

test "if no price has changed, no revision has late data, whichever version made the last release" (
  version: Version,
  first_month: Month,
  edits: Edits,
  seed: u64,
) {
  var rng = random.new(seed), last: Int = first_month
  var world = model.draw(edit rng)
  var archive = published_by(version, world, last)
  for change in edits {
    if change is not :late_price { apply(edit world, edit last, change, edit rng) }
  }

  earlier = figures_to_compare(archive, last)
  publish(edit archive, world.draft(), last)
  expect fields<Listed>(archive, code => :revisions("latest", code))
    == differences(earlier, earlier, figures_to_compare(archive, last))
}

// Whether a figure is a contribution that the versions might round differently.
fn is_near_tie(world: Model, key: (Code, Text, Text), last: Int) -> Bool {
  months = match key.2 {
    "monthly_contribution" => 1
    "annual_contribution" => 12
    else => return false
  }

  hundredths = 100.0 * (world.contribution(key.0, last - months, last) else panic("it's published"))
  (hundredths - hundredths.floor() - 0.5).abs() < 0.001
}

test "late data is what the version that made the last release would make of today's prices" (
  version: Version,
  first_month: Month,
  edits: Edits,
  seed: u64,
) {
  var rng = random.new(seed), last: Int = first_month
  old_world = model.draw(edit rng)
  var world = copy old_world, archive = published_by(version, old_world, last)
  for change in edits + [:late_price] { apply(edit world, edit last, change, edit rng) }
  repriced = Model { ..old_world, prices: world.prices }

  // If no category was seen to restart, the data can't show that any would.
  looks_later =
    figures_in(archive) == figures_in(published_by(:level_splitting, old_world, first_month))
  apparent: Version = if version.restarts and looks_later { :level_splitting } else { version }
  rerun = figures_to_compare(published_by(apparent, repriced, first_month), last)

  earlier = figures_to_compare(archive, last)
  publish(edit archive, world.draft(), last)
  var listed = fields<Listed>(archive, code => :revisions("latest", code))
  var expected = differences(earlier, rerun, figures_to_compare(archive, last))
  for key, _ in earlier {
    if is_near_tie(old_world, key, last) or is_near_tie(repriced, key, last) {
      _ = (listed.swap_remove(key), expected.swap_remove(key))  // The next test has the ties.
    }
  }

  expect listed == expected
}

test "in older data, a tied contribution has late data only if one of its own prices changed" (
  version: Version,
  last: Month,
  is_corrected: Bool,
  seed: u64,
) {
  var rng = random.new(seed)
  var world = draw_ties(edit rng, last)
  world.weights = List.filled(model.years, [1, 1, 2, 1, 1])  // Sixths were rounded the wrong way.
  var archive = published_by(version, world, last)
  item = rng.below(items.size)
  if is_corrected { world.prices[last][item] += 1 + rng.below(9) }
  publish(edit archive, world.draft(last), last)
  for key, listed in fields<Listed>(archive, code => :revisions("latest", code)) {
    is_repriced = is_corrected and world.basket(key.0, 0).has(item)
    expect (if is_repriced { listed.new_weights } else { listed.late_data }) == some(Figure(0))
  }
}

// Milk adds a third of a millionth of a point less than a tie, so bread's price decides its
// rounding.
test "a price that tips another item's rounding is late data, except in older data" {
  var world = Model {
    parents: items.map(_ => "all"),
    weights: [[1, 0, 1, 1, 0]],
    prices: [[800, 1, 100_000_000, 800, 1], [800, 1, 100_374_999, 800, 1]],
  }

  var todays = first_release(world.draft(1), 1), earlier = published_by(:unversioned, world, 1)
  world.prices[1][0] = 801
  publish(edit todays, world.draft(1), 1)
  publish(edit earlier, world.draft(1), 1)
  expect account_of(todays, "milk") == ["2025-01 monthly_contribution 0.13 -0.01 0 0.12"]
  expect account_of(earlier, "milk") == ["2025-01 monthly_contribution 0.13 0 -0.01 0.12"]
}
