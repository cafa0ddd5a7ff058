// All that one release says, and how that's built. It's worked out once, when it's prepared.
import json { Json }
import time { YearMonth }
import ./categories { Code, Name, headline }
import ./chain { Level }
import ./comparison
import ./contributions { Breakdown, Span }
import ./estimates
import ./index { PriceTable, Prices, Weighting }
import ./rates { Percent, Share }
import ./reruns
import ./revisions { Account, Baseline, Vintage }
import ./series { is_growth }
import ./shares

pub type Note = Text where it.size <= 10_000

// A category's figures for the release's month.
pub data Line {
  code: Code,
  name: Name,
  parent: Code?,
  weight: Share,
  index: Level,
  monthly_change: Percent,
  annual_change: Percent?,
  estimated_weight: Share? = none,
}

// `annual_contributions` is empty until the index is a year old.
pub data Bulletin {
  month: YearMonth,
  note: Note,
  base_month: YearMonth,
  headline: Line,
  categories: List<Line>,
  monthly_contributions: List<Breakdown>,
  annual_contributions: List<Breakdown>,
  headline_revisions: Account,
  revised_categories: List<Code>,
}

pub Bulletin is Json

pub fn Bulletin.contributions_over(self, span: Span) -> Map<Code, Percent> {
  match span {
    :monthly => contributions.by_category(@monthly_contributions)
    :annual => contributions.by_category(@annual_contributions)
  }
}

spec fn add_up_to(breakdowns: [Breakdown], displayed: Percent?) -> Bool {
  change = displayed else return breakdowns.is_empty()
  breakdowns.first() is some(top)
    and top.code == headline
    and top.parts.sum(part => part.contribution.units) + top.rounding_remainder.units
      == change.units
}

// Whether the contributions and their remainders add up to the very changes that are displayed.
pub spec fn Bulletin.explains_its_headline(self) -> Bool {
  add_up_to(@monthly_contributions, @headline.monthly_change)
    and add_up_to(@annual_contributions, @headline.annual_change)
}

// Whether a line has the last of these levels, and the rates that lead up to it.
spec fn Line.is_end_of(self, levels: [Level?]) -> Bool {
  levels.last() == some(some(@index))
    and is_growth(@monthly_change, levels, levels.size - 1, 1)
    and is_growth(@annual_change, levels, levels.size - 1, 12)
}

// A category's whole past, as this release has it. It has a baseline only if it's been revised.
// `estimated_weights` aren't among its figures, since a change in one isn't a revision. They line
// up with its levels, or are empty if nothing was estimated.
pub data History {
  name: Name,
  figures: Vintage,
  baseline: Baseline? = none,
  estimated_weights: List<Share?> = [],
}

pub fn History.estimated_weight(self, month: YearMonth) -> Share? {
  try @estimated_weights.get(@figures.series.base.months_until(month))
}

pub fn History.account(self) -> Account { @baseline?.account(@figures) else Account {} }

// Returns none for a category that's out of this year's basket.
fn History.line(self, code: Code, take parent: Code?) -> Line? {
  claim if result is some(line) { line.code == code and line.is_end_of(@figures.series.levels) }

  Vintage { series, weights } = @figures
  month = series.last_month()
  Line {
    code,
    name: @name,
    parent,
    weight: try try weights.last(),
    index: series.level(month) else panic("a category that has a weight has a level"),
    monthly_change: series.monthly_change(month) else panic("a level follows its link"),
    annual_change: series.annual_change(month),
    estimated_weight: @estimated_weight(month),
  }
}

pub data Release { bulletin: Bulletin, weighting: Weighting, histories: Map<Code, History> }

pub fn Release.uses_price(self, item: Code, month: YearMonth) -> Bool {
  @weighting.uses_price(@bulletin.month, item, month)
}

// Today's reported prices, with those of this release's estimates that still have none made afresh.
pub fn Release.prices_from(self, reported: PriceTable) -> Prices {
  estimates.complete(@weighting, reported, @bulletin.month)
}

pub fn build(
  take weighting: Weighting,
  reported: PriceTable,
  month: YearMonth,
  note: Note,
  previous: Release? = none,
) -> Release {
  claim if succeeds { identical(result.weighting, old weighting) }
  claim if succeeds { result.bulletin.explains_its_headline() }
  claim if succeeds {
    result.bulletin.month == month
      and result.histories.get(headline) is some(top)
      and result.bulletin.headline.is_end_of(top.figures.series.levels)
  }

  // In every series that's published, a level moves only when one of that category's prices does.
  claim if succeeds {
    result.prices_from(reported) returns used and every code, history in result.histories {
      result.weighting.has_no_jump(used, code, history.figures.series.levels)
    }
  }

  // No estimate replaces a reported price, or moves unless its donors do.
  claim if succeeds {
    result.prices_from(reported) returns used
      and identical(used.reported, reported)
      and estimates.are_sound(result.weighting, used)
  }

  // Each category says just how much of its weight was estimated in each month.
  claim if succeeds {
    result.prices_from(reported) returns used and every code, _ in result.weighting.tree {
      result.histories.get(code) is some(history)
        and shares.counts_estimates(
          result.weighting, used.estimated, month, code, history.estimated_weights,
        )
    }
  }

  // With the same prices, its rerun has the very same levels, which leaves no late data.
  claim if succeeds {
    result.prices_from(reported) returns used
      and reruns.series_of(result, used) returns rerun
      and every code, series in rerun {
        result.histories.get(code) is some(history) and identical(history.figures.series, series)
      }
  }

  claim if succeeds and previous is some(last) {
    last.prices_from(reported) returns repriced
      and reruns.series_of(last, repriced) returns rerun
      and comparison.account_for(result.histories, last, rerun)
  }

  prices = estimates.complete(weighting, reported, month)
  var histories = histories_of(weighting, prices, month)
  var bulletin = bulletin_of(weighting, prices, histories, month, note)
  if previous is some(last) {
    comparison.add_baselines(edit histories, bulletin, last, last.prices_from(reported))
    bulletin.headline_revisions = histories[headline].account()
    bulletin.revised_categories =
      histories.keys().filter(code => histories[code].baseline is not none).sorted()
  }

  Release { bulletin, weighting, histories }
}

// Every category's figures from the base through `month`, with no revisions yet.
fn histories_of(weighting: Weighting, prices: Prices, month: YearMonth) -> Map<Code, History> {
  proved require estimates.are_sound(weighting, prices)
  claim if succeeds {
    weighting.compile(prices, month) returns compiled and every code, series in compiled {
      result.get(code) is some(history)
        and identical(history.figures.series, series)
        and shares.counts_estimates(
          weighting, prices.estimated, month, code, history.estimated_weights,
        )
    }
  }

  claim if succeeds {
    every code, history in result {
      history.baseline is none
        and weighting.has_no_jump(prices, code, history.figures.series.levels)
    }
  }

  totals = shares.totals_by_year(weighting)
  estimated = shares.estimated_weights_of(weighting, totals, prices.estimated, month)
  compiled = weighting.compile(prices, month)
  var histories = Map<Code, History>()
  for code, series in compiled {
    invariant every other, own in compiled {
      _rest.has(other)
        or (histories.get(other) is some(history)
          and identical(history.figures.series, own)
          and shares.counts_estimates(
            weighting, prices.estimated, month, other, history.estimated_weights,
          ))
    }

    invariant every other, history in histories {
      history.baseline is none
        and weighting.has_no_jump(prices, other, history.figures.series.levels)
    }

    histories[code] = History {
      name: categories.find(weighting.tree, code).name,
      figures: Vintage { series, weights: shares.weights_of(totals, code) },
      estimated_weights: estimated.get(code) else [],
    }
  }

  histories
}

// The month's figures, with no revisions yet.
fn bulletin_of(
  weighting: Weighting,
  prices: Prices,
  histories: Map<Code, History>,
  month: YearMonth,
  note: Note,
) -> Bulletin {
  proved require weighting.is_rooted()
    and histories.get(headline) is some(top)
    and top.figures.series.levels.size == weighting.months_through(month) + 1 >= 2
    and weighting.is_chained(prices, month, top.figures.series.levels, month.year + 1)
  claim if succeeds {
    result.month == month and result.headline.is_end_of(histories[headline].figures.series.levels)
  }

  claim if succeeds { result.explains_its_headline() }

  series = histories[headline].figures.series
  lines =
    weighting.tree.filter_map((code, category) => histories[code].line(code, category.parent()))
  Bulletin {
    month,
    note,
    base_month: series.base,
    headline: lines.first_where(line => line.code == headline)
      else panic("every year has a weight"),
    categories: lines.filter(line => line.code != headline).sorted_by(line => line.code[..]),
    monthly_contributions: weighting.explain(prices, series.levels, month, Span.monthly.months),
    annual_contributions: weighting.explain(prices, series.levels, month, Span.annual.months),
    headline_revisions: Account {},
    revised_categories: [],
  }
}
