// All that one release says. It's worked out once, when it's prepared, and never again.
import json { Json }
import time { YearMonth }
import ./categories { Code, Name, headline }
import ./chain { Level }
import ./contributions { Breakdown, Span }
import ./estimates
import ./index { PriceTable, Prices, Weighting }
import ./rates { Percent, Share }
import ./reruns
import ./revisions { Account, Baseline, Revision, Vintage }
import ./series { Series, is_growth }
import ./shares

pub type Note = Text where it.size <= 10_000

// A category's figures for the release's month.
pub data Line {
  code: Code,
  name: Name,
  parent: Code?,
  weight: Share,
  index: Level,
  monthly_change: Percent,
  annual_change: Percent?,
  estimated_weight: Share? = none,
}

// `annual_contributions` is empty until the index is a year old.
pub data Bulletin {
  month: YearMonth,
  note: Note,
  base_month: YearMonth,
  headline: Line,
  categories: List<Line>,
  monthly_contributions: List<Breakdown>,
  annual_contributions: List<Breakdown>,
  headline_revisions: Account,
  revised_categories: List<Code>,
}

pub Bulletin is Json

pub fn Bulletin.contributions_over(self, span: Span) -> Map<Code, Percent> {
  match span {
    :monthly => contributions.by_category(@monthly_contributions)
    :annual => contributions.by_category(@annual_contributions)
  }
}

spec fn add_up_to(breakdowns: [Breakdown], displayed: Percent?) -> Bool {
  change = displayed else return breakdowns.is_empty()
  breakdowns.first() is some(top)
    and top.code == headline
    and top.parts.sum(part => part.contribution.units) + top.rounding_remainder.units
      == change.units
}

// Whether the contributions and their remainders add up to the very changes that are displayed.
pub spec fn Bulletin.explains_its_headline(self) -> Bool {
  add_up_to(@monthly_contributions, @headline.monthly_change)
    and add_up_to(@annual_contributions, @headline.annual_change)
}

// Whether a line has the last of these levels, and the rates that lead up to it.
spec fn Line.is_end_of(self, levels: [Level?]) -> Bool {
  levels.last() == some(some(@index))
    and is_growth(@monthly_change, levels, levels.size - 1, 1)
    and is_growth(@annual_change, levels, levels.size - 1, 12)
}

// A category's whole past, as this release has it. It has a baseline only if it's been revised.
// `estimated_weights` aren't among its figures, since a change in one isn't a revision. They line
// up with its levels, or are empty if nothing was estimated.
pub data History {
  name: Name,
  figures: Vintage,
  baseline: Baseline? = none,
  estimated_weights: List<Share?> = [],
}

pub fn History.estimated_weight(self, month: YearMonth) -> Share? {
  try @estimated_weights.get(@figures.series.base.months_until(month))
}

pub fn History.account(self) -> Account { @baseline?.account(@figures) else Account {} }

pub data Release { bulletin: Bulletin, weighting: Weighting, histories: Map<Code, History> }

pub fn Release.uses_price(self, item: Code, month: YearMonth) -> Bool {
  @weighting.uses_price(@bulletin.month, item, month)
}

pub fn build(
  take weighting: Weighting,
  reported: PriceTable,
  month: YearMonth,
  note: Note,
  previous: Release? = none,
) -> Release {
  claim if succeeds { identical(result.weighting, old weighting) }
  claim if succeeds { result.bulletin.explains_its_headline() }
  claim if succeeds {
    result.bulletin.month == month
      and result.histories.get(headline) is some(top)
      and result.bulletin.headline.is_end_of(top.figures.series.levels)
  }

  // In every series that's published, a level moves only when one of that category's prices does.
  claim if succeeds {
    result.prices_from(reported) returns used and every code, history in result.histories {
      result.weighting.has_no_jump(used, code, history.figures.series.levels)
    }
  }

  // No estimate replaces a reported price, or moves unless its donors do.
  claim if succeeds {
    result.prices_from(reported) returns used
      and identical(used.reported, reported)
      and estimates.are_sound(result.weighting, used)
  }

  // Each category says just how much of its weight was estimated in each month.
  claim if succeeds {
    result.prices_from(reported) returns used and every code, _ in result.weighting.tree {
      result.histories.get(code) is some(history)
        and shares.counts_estimates(
          result.weighting, used.estimated, month, code, history.estimated_weights,
        )
    }
  }

  // With the same prices, its rerun has the very same levels, which leaves no late data.
  claim if succeeds {
    result.prices_from(reported) returns used
      and reruns.series_of(result, used) returns again
      and every code, series in again {
        result.histories.get(code) is some(history) and identical(history.figures.series, series)
      }
  }

  claim if succeeds and previous is some(last) {
    last.prices_from(reported) returns repriced
      and reruns.series_of(last, repriced) returns rerun
      and account_for(result.histories, last, rerun)
  }

  prices = estimates.complete(weighting, reported, month)
  var histories = histories_of(weighting, prices, month)
  var bulletin = bulletin_of(weighting, prices, histories, month, note)
  if previous is some(last) {
    add_baselines(edit histories, bulletin, last, last.prices_from(reported))
    bulletin.headline_revisions = histories[headline].account()
    bulletin.revised_categories =
      histories.keys().filter(code => histories[code].baseline is not none).sorted()
  }

  Release { bulletin, weighting, histories }
}

// Every category's figures from the base through `month`, with no revisions yet.
fn histories_of(weighting: Weighting, prices: Prices, month: YearMonth) -> Map<Code, History> {
  proved require estimates.are_sound(weighting, prices)
  claim if succeeds {
    weighting.compile(prices, month) returns compiled and every code, series in compiled {
      result.get(code) is some(history)
        and identical(history.figures.series, series)
        and shares.counts_estimates(
          weighting, prices.estimated, month, code, history.estimated_weights,
        )
    }
  }

  claim if succeeds {
    every code, history in result {
      history.baseline is none
        and weighting.has_no_jump(prices, code, history.figures.series.levels)
    }
  }

  totals = shares.totals_by_year(weighting)
  estimated = shares.estimated_weights_of(weighting, totals, prices.estimated, month)
  compiled = weighting.compile(prices, month)
  var histories = Map<Code, History>()
  for code, series in compiled {
    invariant every other, own in compiled {
      _rest.has(other)
        or (histories.get(other) is some(history)
          and identical(history.figures.series, own)
          and shares.counts_estimates(
            weighting, prices.estimated, month, other, history.estimated_weights,
          ))
    }

    invariant every other, history in histories {
      history.baseline is none
        and weighting.has_no_jump(prices, other, history.figures.series.levels)
    }

    histories[code] = History {
      name: categories.find(weighting.tree, code).name,
      figures: Vintage { series, weights: shares.weights_of(totals, code) },
      estimated_weights: estimated.get(code) else [],
    }
  }

  histories
}

// Whether no category's figures have changed, and any new category has none.
spec fn keeps_figures(before: Map<Code, History>, after: Map<Code, History>) -> Bool {
  (every code, _ in before { after.has(code) }) and every code, history in after {
    if before.get(code) is some(was) {
      identical(history.figures, was.figures)
        and identical(history.estimated_weights, was.estimated_weights)
    } else {
      every level in history.figures.series.levels { level is none }
    }
  }
}

// Whether a history has the baseline that its account needs, or else has nothing to account for.
spec fn History.is_compared_with(self, published: Vintage, rerun: Series) -> Bool {
  if @baseline is some(baseline) {
    identical(baseline.published, published) and identical(baseline.with_old_weights, rerun)
  } else {
    revisions.is_unrevised(published, rerun, @figures)
  }
}

// Whether every category of the previous release is compared with that release's own figures, and
// with its weights applied to today's prices.
pub spec fn account_for(
  histories: Map<Code, History>,
  previous: Release,
  rerun: Map<Code, Series>,
) -> Bool {
  every code, series in rerun {
    histories.get(code) is some(history)
      and previous.histories.get(code) is some(was)
      and history.is_compared_with(was.figures, series)
  }
}

// Today's reported prices, with those of this release's estimates that still have none made afresh.
pub fn Release.prices_from(self, reported: PriceTable) -> Prices {
  estimates.complete(@weighting, reported, @bulletin.month)
}

// A release gives contributions for its own month alone, so only a correction revises them.
fn revised_contributions(
  bulletin: Bulletin,
  previous: Release,
  prices: Prices,
  rerun: Map<Code, Series>,
  span: Span,
) -> Map<Code, Revision<Percent>> {
  proved require reruns.has_headline(previous, prices, rerun)

  if bulletin.month != previous.bulletin.month { return Map() }
  revisions.of_contributions(
    previous.bulletin.contributions_over(span),
    reruns.contributions_of(previous, prices, rerun, span),
    bulletin.contributions_over(span),
  )
}

fn add_baselines(
  edit histories: Map<Code, History>,
  bulletin: Bulletin,
  previous: Release,
  prices: Prices,
) {
  proved require every _, history in histories { history.baseline is none }
  claim keeps_figures(old histories, histories)
  claim if succeeds {
    reruns.series_of(previous, prices) returns again and account_for(histories, previous, again)
  }

  nothing = histories[headline].figures.blanked()
  rerun = reruns.series_of(previous, prices)
  monthly = revised_contributions(bulletin, previous, prices, rerun, :monthly)
  annual = revised_contributions(bulletin, previous, prices, rerun, :annual)
  for code, with_old_weights in rerun {
    invariant keeps_figures(old histories, histories)
    invariant every other, history in histories {
      if _rest.has(other) { history.baseline is none }
    }

    invariant every other, series in rerun {
      _rest.has(other)
        or (histories.get(other) is some(history)
          and previous.histories.get(other) is some(was)
          and history.is_compared_with(was.figures, series))
    }

    was = previous.histories[code]
    baseline = Baseline {
      published: was.figures,
      with_old_weights,
      monthly_contribution: monthly.get(code),
      annual_contribution: annual.get(code),
    }

    // A category that's gone from every year stays for one release, to account for its figures.
    edit history =
      histories.get_or_insert_by(code, () => History { name: was.name, figures: nothing })
    if baseline.is_revised_by(history.figures) { history.baseline = baseline }
  }
}

// Returns none for a category that's out of this year's basket.
fn History.line(self, code: Code, take parent: Code?) -> Line? {
  claim if result is some(line) { line.code == code and line.is_end_of(@figures.series.levels) }

  Vintage { series, weights } = @figures
  month = series.last_month()
  Line {
    code,
    name: @name,
    parent,
    weight: try try weights.last(),
    index: series.level(month) else panic("a category that has a weight has a level"),
    monthly_change: series.monthly_change(month) else panic("a level follows its link"),
    annual_change: series.annual_change(month),
    estimated_weight: @estimated_weight(month),
  }
}

// The month's figures, with no revisions yet.
fn bulletin_of(
  weighting: Weighting,
  prices: Prices,
  histories: Map<Code, History>,
  month: YearMonth,
  note: Note,
) -> Bulletin {
  proved require weighting.is_rooted()
    and histories.get(headline) is some(top)
    and top.figures.series.levels.size == weighting.months_through(month) + 1 >= 2
    and weighting.is_chained(prices, month, top.figures.series.levels, month.year + 1)
  claim if succeeds {
    result.month == month and result.headline.is_end_of(histories[headline].figures.series.levels)
  }

  claim if succeeds { result.explains_its_headline() }

  series = histories[headline].figures.series
  lines =
    weighting.tree.filter_map((code, category) => histories[code].line(code, category.parent()))
  Bulletin {
    month,
    note,
    base_month: series.base,
    headline: lines.first_where(line => line.code == headline)
      else panic("every year has a weight"),
    categories: lines.filter(line => line.code != headline).sorted_by(line => line.code[..]),
    monthly_contributions: weighting.explain(prices, series.levels, month, Span.monthly.months),
    annual_contributions: weighting.explain(prices, series.levels, month, Span.annual.months),
    headline_revisions: Account {},
    revised_categories: [],
  }
}
