// Percentages, as they're displayed.
import ./chain { Level, Points }

pub type Percent = Decimal(2)

// A percentage of a year's total weight.
pub type Share = Decimal(4)

// Whether `shown` is `move` as a percentage of `base`, to within half of its last place.
pub spec fn is_nearest(shown: Percent, move: Int, base: Level) -> Bool {
  -base.units <= 2 * (shown.units * base.units - move * 10_000) <= base.units
}

// That percentage, in hundredths. A tie goes away from zero, so that a fall is rounded as the same
// rise would be.
pub spec fn rounded(move: Int, base: Level) -> Int {
  if move >= 0 {
    (20_000 * move + base.units) / (2 * base.units)
  } else {
    -((20_000 * -move + base.units) / (2 * base.units))
  }
}

pub fn percent_of(move: Points, base: Level) -> Percent {
  claim is_nearest(result, move.units, base)
  claim result.units == rounded(move.units, base)
  claim if move == 0 { result == 0 }

  hundredths = move.units.mul_div(10_000, base.units, :half_up)
    else panic("a level is at least 10,000 units, so this is no larger than the move")
  Percent.units(hundredths)
}

pub fn change(from: Level, to: Level) -> Percent {
  claim is_nearest(result, to.units - from.units, from)
  claim result.units == rounded(to.units - from.units, from)
  claim if from == to { result == 0 }

  percent_of(to - from, from)
}
