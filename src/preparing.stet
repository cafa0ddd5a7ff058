// Turns the draft into a release, or says what the analysts have to mend first.
import error
import json { Json }
import time { YearMonth }
import server/http
import ./categories { Category, Code }
import ./chain { Price, Weight }
import ./comparison
import ./draft { Draft }
import ./estimates
import ./index { PriceTable, Weighting }
import ./release { Bulletin, Note, Release }
import ./reruns

pub const max_years = 100
const max_listed = 1_000

// For the routes that call `prepare` and `list_missing`, which go through every month of every
// item.
pub const route_limits = http.Options { cpu: 30s, memory: 1 << 30, time_limit: 120s }

pub fn prepare(
  draft: Draft,
  previous: Release?,
  month: YearMonth,
  note: Note,
  estimate: Bool = false,
) -> Release {
  claim if succeeds { result.bulletin.explains_its_headline() }
  claim if succeeds {
    result.prices_from(prices_through(draft, result.weighting.base(), month)) returns used
      and every code, history in result.histories {
        result.weighting.has_no_jump(used, code, history.figures.series.levels)
      }
  }

  claim if succeeds and previous is some(last) {
    last.prices_from(prices_through(draft, result.weighting.base(), month)) returns repriced
      and reruns.series_of(last, repriced) returns rerun
      and comparison.account_for(result.histories, last, rerun)
  }

  // Nothing is estimated unless that's asked for, and no reported price is taken for a gap.
  claim if succeeds and not estimate { result.weighting.gaps.is_empty() }
  claim if succeeds {
    every priced, items in prices_through(draft, result.weighting.base(), month) {
      every item, _ in items { not result.weighting.has_gap(item, priced) }
    }
  }

  // A release is built from no price after its own month, and from no later year's weights.
  claim before release.build(weighting, prices, _, _, _) {
    weighting.first_year + weighting.years.size - 1 == month.year
      and every priced, _ in prices { priced <= month }
  }

  var weighting = weighting_through(draft, month.year)
  if previous is some(last) { require_sequel(last.bulletin, weighting.base(), month) }
  prices = prices_through(draft, weighting.base(), month)
  if estimate {
    weighting.gaps = estimates.find_gaps(weighting, prices, month)
  }

  release.build(weighting, prices, month, note, previous) catch failure {
    match failure {
      index.MissingPrice(missing) => fail error.with_field(
        error.conflict("a price is missing", code: "missing_price"),
        "prices.{missing.month}.{missing.item}",
      )
      chain.OutOfRange(outlier) => fail error.with_field(
        error.conflict("a price takes the index out of range", code: "out_of_range"),
        "prices.{outlier.item}",
      )
    }
  }
}

pub data Missing { month: YearMonth, code: Code, estimate: Price? }
pub data MissingList is Json { total: Int, missing: List<Missing> }

// The prices that a release for `last` would lack under the draft's weights, newest first.
pub fn list_missing(draft: Draft, last: YearMonth) -> MissingList {
  var weighting = weighting_through(draft, last.year)
  reported = prices_through(draft, weighting.base(), last)
  weighting.gaps = estimates.find_gaps(weighting, reported, last)
  prices = estimates.fill(weighting, reported, last)

  var total = 0, missing = List<Missing>()
  for month in reverse weighting.base().through(last) {
    codes = weighting.gaps_in(month).sorted()
    total += codes.size
    for code in codes.first_items(max_listed - missing.size) {
      missing.push(Missing { month, code, estimate: prices.get(code, month) })
    }
  }

  MissingList { total, missing }
}

fn prices_through(draft: Draft, base: YearMonth, last: YearMonth) -> PriceTable {
  claim every month: YearMonth {
    identical(result.get(month), if base <= month <= last { draft.prices.row(month) } else { none })
  }

  draft.prices.all().from(base).through(last).to_map()
}

// A release restates every month of the one before it, on the same base. It may add none, as a
// correction does.
fn require_sequel(previous: Bulletin, base: YearMonth, month: YearMonth) {
  if month < previous.month {
    fail error.conflict("a later month has been published", code: "month_is_past")
  }

  if base != previous.base_month {
    first_year = previous.base_month.year + 1
    fail error.conflict("the weights have to start in {first_year}", code: "base_is_fixed")
  }
}

// Leaves out later years, and the categories that only they use, since those aren't public yet.
fn weighting_through(draft: Draft, last_year: Int) -> Weighting {
  [first_year, ..] = draft.weights.all().through(last_year).keys() else fail no_weights(last_year)
  if last_year - first_year >= max_years {
    fail error.conflict("an index runs for at most {max_years} years", code: "too_long")
  }

  var years = List<Map<Code, Weight>>(), tree = Map<Code, Category>()
  for year in first_year..=last_year {
    weights = draft.weights.get(year) else fail no_weights(year)
    for item, _ in weights {
      if tree.has(item) { continue }
      for code in category_in(draft, item).ancestors + [item] {
        tree[code] = category_in(draft, code)
      }
    }

    years.push(weights)
  }

  Weighting { first_year, years, tree, version: reruns.current_version }
}

fn no_weights(year: Int) -> error.Error {
  error.with_field(
    error.conflict("a year has no weights", code: "missing_weights"),
    "weights.{year}",
  )
}

fn category_in(draft: Draft, code: Code) -> Category {
  draft.category(code) else panic("a category can't be removed while it has a weight or a child")
}
