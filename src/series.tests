fn month(text: Str) -> YearMonth { YearMonth.parse(text) else panic("that's a month") }

// 100 in December 2024, and a point more in each month after it.
fn rising(months: Int) -> Series {
  Series { base: month("2024-12"), levels: List.filled_by(months + 1, at => some(Level(100 + at))) }
}

test "a rate compares a month with an earlier one" {
  series = rising(13)
  expect series.monthly_change(month("2025-01")) == 1
  expect series.monthly_change(month("2026-01")) == 0.89
  expect series.annual_change(month("2025-12")) == 12
  expect series.annual_change(month("2026-01")) == 11.88
}

test "nothing is measured outside the series, or backward" {
  series = rising(13)
  expect series.monthly_change(month("2024-12")) is none
  expect series.annual_change(month("2025-11")) is none
  expect series.monthly_change(month("2026-02")) is none
  expect series.average(month("2026-01"), month("2026-02")) is none
  expect series.change(month("2025-02"), month("2025-01")) is none
  expect series.annual_change(month("0000-01")) is none and series.year_average_change(0) is none
}

test "a year's average needs all twelve months" {
  expect rising(11).year_average(2025) is none
  expect rising(12).year_average(2025) == 106.5
  expect rising(23).year_average_change(2026) is none
  expect rising(24).year_average_change(2026) == 11.27
}

test "an average is rounded to the nearest millionth" {
  series = Series { base: month("2024-12"), levels: [100, 101, 101] }
  expect series.average(month("2024-12"), month("2025-02")) == 100.666667
}

test "nothing is measured across an absence" {
  var series = rising(24)
  for at in 13..24 { series.levels[at] = none }
  expect series.annual_change(month("2026-12")) is none
  expect series.year_average(2026) is none
}
