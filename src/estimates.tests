import error
import random
import ./chain { Amount }
import ./draft
import ./preparing { Missing }
import ./testing/model { Model, Month, items }
import ./testing/sample { month_at }

test "the missing list and its estimates match a plain model" (last: Month, seed: u64) {
  var rng = random.new(seed)
  var world = model.draw(edit rng)
  world.draw_gaps(edit rng)
  world.estimate()
  var expected = List<Missing>()
  for at in reverse 0..=last {
    for item, code in items {
      if world.is_reported(item, at) or not world.needs_price(item, at, last) { continue }
      estimate = world.estimates.get((item, at)).map(units => Amount.units(units))
      expected.push(Missing { month: month_at(at), code, estimate })
    }
  }

  listed = preparing.list_missing(world.draft(), month_at(last))
  expect listed.missing == expected and listed.total == expected.size
}

// This doesn't use the model's formula, so it can't share a mistake with it.
test "while no reported price moves, no estimate does" (seed: u64) {
  var rng = random.new(seed)
  var world = model.draw(edit rng)
  world.prices = List.filled(49, world.prices[0])
  world.draw_gaps(edit rng)
  for entry in preparing.list_missing(world.draft(), month_at(48)).missing {
    item = items.find(entry.code) else panic("only an item has a price")
    expect entry.estimate is none or entry.estimate == Amount(world.prices[0][item])
  }
}

test "a price beyond the limits isn't estimated, and nor is the next one from it" {
  world = Model {
    parents: items.map(_ => "all"),
    weights: [[1, 1, 0, 0, 0]],
    prices: [[2, 1_000_000_000_000], [2, 1], [3, 1], [2, 1]],
    gaps: Set.of([(1, 1), (1, 2), (1, 3)]),
  }

  expect preparing.list_missing(world.draft(3), month_at(3)).missing.map(it => it.estimate)
    == [none, none, 1_000_000_000_000]
}

test "the list stops at 1,000 entries, and its total counts them all" {
  var drafted = draft.Draft.new()
  codes: List<Code> = List.filled_by(300, number => "item-{(299 - number).zero_pad(3)}")
  for code in codes { drafted.set_category(code, "An item", :item, "all") }
  drafted.set_weights(2025, Map.of(codes, code => (code, 1)))
  listed = preparing.list_missing(drafted, month_at(5))
  expect (listed.total, listed.missing.size) == (1_800, 1_000)
  expect listed.missing[999] == Missing { month: month_at(2), code: "item-099", estimate: none }
}

test "a refusal names the earliest month that can't be estimated, and its first code" (
  last: Month,
  seed: u64,
) {
  var rng = random.new(seed), refused: Text? = none
  var world = model.draw(edit rng)
  world.draw_gaps(edit rng)
  world.estimate()
  _ = preparing.prepare(world.draft(), none, month_at(last), "", estimate: true) catch refusal {
    refused = error.field_of(refusal)
  }

  expect refused
    == world.first_unestimated(last).map(((item, at)) => "prices.{month_at(at)}.{items[item]}")
}
