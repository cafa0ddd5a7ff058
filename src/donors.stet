// The formula for an estimate: a missing price moves as its donors' reported prices did.
import big { Integer }
import ./chain { Amount, Price, Weight }

// An item's prices in the December before the year, in the month before, and in this month.
pub data Donor { weight: Weight, link: Price, before: Price, now: Price }

// Some donors' sums of weight × relative, for the month before and for this month. Within the
// limits on prices and weights, a single term can be too large for an i128.
pub data Trend { before: Integer, now: Integer }

pub spec fn Trend.is_flat(self) -> Bool { @now.value() == @before.value() }

// A price over the link December's, in units of its eighth decimal place. A tie rounds up.
fn relative(price: Price, link: Price) -> i128 {
  (i128(price.units) * 200_000_000 + link.units) / (2 * link.units)
}

pub fn Donor.trend(self) -> Trend {
  claim if @now == @before { result.is_flat() }

  Trend {
    before: Integer.from_i128(relative(@before, @link)).mul_int(@weight.units),
    now: Integer.from_i128(relative(@now, @link)).mul_int(@weight.units),
  }
}

pub fn Trend.plus(self, other: Trend) -> Trend {
  claim if @is_flat() and other.is_flat() { result.is_flat() }

  Trend { before: @before.add(other.before), now: @now.add(other.now) }
}

// Moves last month's price. Returns none if the result isn't a Price, or if all of last month's
// relatives were rounded to 0.
pub fn Trend.apply(self, previous: Price) -> Price? {
  claim if @is_flat() {
    result == if @before.value() == 0 { none } else { some(previous) }
  }

  units = try @now.mul_int(previous.units).div_rounded(@before, :half_up)
  Price.of(Amount.units(try units.to_int()))
}
