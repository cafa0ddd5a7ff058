// One category's levels, and the rates and averages that come from them.
import time { YearMonth }
import ./chain { Level, Points }
import ./rates { Percent }

// There's a level for each month from `base` on, or none while the category is out of the basket.
pub data Series { base: YearMonth, levels: List<Level?> }

pub fn Series.month_at(self, at: Int) -> YearMonth {
  @base.plus_months(at) else panic("a series stays within the calendar")
}

pub fn Series.last_month(self) -> YearMonth {
  claim @base.months_until(result) == @levels.size - 1

  @month_at(@levels.size - 1)
}

pub fn Series.months(self) -> List<YearMonth> { @base.through(@last_month()) }

// The base is a December, and its year doesn't count.
pub fn Series.years(self) -> List<time.Year> {
  @months().filter_map(month => if month.month == 1 { month.year } else { none })
}

pub fn Series.level(self, month: YearMonth) -> Level? { try @levels.get(@base.months_until(month)) }

// Whether there's a level for every month from one through another.
spec fn Series.covers(self, from: YearMonth, to: YearMonth) -> Bool {
  (first, last) = (@base.months_until(from), @base.months_until(to))
  0 <= first <= last < @levels.size and every at in first..=last { @levels[at] is not none }
}

// The levels from one month through another, or none if any is missing. A category's prices aren't
// followed while it's out of the basket, so nothing is measured across an absence.
fn Series.run(self, from: YearMonth, to: YearMonth) -> List<Level>? {
  claim (result is not none) == @covers(from, to)
  claim if result is some(levels) { levels.size > 0 }
  claim if result is some(levels) {
    levels.size == from.months_until(to) + 1
      and every at, level in levels { @levels[@base.months_until(from) + at] == some(level) }
  }

  (first, last) = (@base.months_until(from), @base.months_until(to))
  if not 0 <= first <= last < @levels.size { return none }
  var levels = List<Level>()
  for at in first..last + 1 { levels.push(try @levels[at]) }
  levels
}

pub fn Series.change(self, from: YearMonth, to: YearMonth) -> Percent? {
  claim (result is not none) == @covers(from, to)
  claim if result is some(shown) {
    @level(from) is some(start)
      and @level(to) is some(end)
      and shown.units == rates.rounded(end.units - start.units, start)
  }

  levels = try @run(from, to)
  rates.change(levels[0], levels[levels.size - 1])
}

// Whether `shown` is the growth over the `months` that end at `at`, or none if it can't be
// measured.
pub spec fn is_growth(shown: Percent?, levels: [Level?], at: Int, months: Int) -> Bool {
  if 0 <= at - months <= at < levels.size
      and every i in at - months..=at { levels[i] is not none } {
    shown is some(rate)
      and levels[at - months] is some(start)
      and levels[at] is some(end)
      and rate.units == rates.rounded(end.units - start.units, start)
  } else {
    shown is none
  }
}

pub fn Series.monthly_change(self, month: YearMonth) -> Percent? {
  claim is_growth(result, @levels, @base.months_until(month), 1)

  @change(try month.plus_months(-1), month)
}

pub fn Series.annual_change(self, month: YearMonth) -> Percent? {
  claim is_growth(result, @levels, @base.months_until(month), 12)

  @change(try month.plus_months(-12), month)
}

pub fn Series.average(self, from: YearMonth, to: YearMonth) -> Level? {
  claim (result is not none) == @covers(from, to)
  claim if result is some(mean) {
    @run(from, to) is some(levels)
      and -levels.size
        <= 2 * (mean.units * levels.size - levels.sum(level => level.units))
        <= levels.size
  }

  levels = try @run(from, to)
  total = levels.sum(level => i128(level.units))
  Points.units(Int((2 * total + levels.size) / (2 * levels.size)))
}

// A year has no average until it has all twelve months.
pub fn Series.year_average(self, year: time.Year) -> Level? {
  @average(YearMonth { year, month: 1 }, YearMonth { year, month: 12 })
}

pub fn Series.year_average_change(self, year: time.Year) -> Percent? {
  earlier = try @year_average(try time.Year.of(year - 1))
  rates.change(earlier, try @year_average(year))
}
