// The *rerun* of a published release is that release worked out again as it was made, but with
// today's prices. It tells late data from the rest of a revision. All that's done differently for a
// release from an earlier version is in this module.
import time { YearMonth }
import ./categories { Code, headline }
import ./chain { Level }
import ./contributions { Span }
import ./index { Prices, Weighting }
import ./rates { Percent }
import ./release { History, Release }
import ./series { Series }

// The version of the formulas. A change to any figure needs a new one, and a case in `Formulas`, so
// that the rerun of an older release doesn't take the difference for late data.
pub const current_version = 1

// Which formulas made a release. Older releases saved no version, and may have rounded a tied
// contribution the other way. The oldest also restarted a returning category from 100.
type Formulas = current | older | older_restarting

// Without a version there are only the published levels to go by. They show a restart unless the
// category also left at 100.
fn formulas_of(published: Release) -> Formulas {
  if published.weighting.version == current_version { return :current }
  has_restart =
    published.histories.any((_, history) => jumps_across_an_absence(history.figures.series.levels))
  if has_restart { :older_restarting } else { :older }
}

fn jumps_across_an_absence(levels: [Level?]) -> Bool {
  claim result == not chain.resumes_after_absences(levels)

  for back in 1..levels.size {
    if levels[back - 1] is not none or levels[back] is none { continue }
    left = levels[..back].find_last_where(level => level is not none) else continue
    if levels[left] != levels[back] { return true }
  }

  false
}

// Whether the headline's series follows a release's weights and these prices, through its month.
pub spec fn has_headline(published: Release, prices: Prices, all: Map<Code, Series>) -> Bool {
  (weighting, last) = (published.weighting, published.bulletin.month)
  weighting.is_rooted()
    and all.get(headline) is some(top)
    and top.levels.size == weighting.months_through(last) + 1
    and weighting.is_chained(prices, last, top.levels, last.year + 1)
}

// Each category's series in the rerun.
pub fn series_of(published: Release, prices: Prices) -> Map<Code, Series> {
  claim if succeeds { has_headline(published, prices, result) }

  Release { bulletin, weighting, histories } = published
  match formulas_of(published) {
    :current | :older => weighting.compile(prices, bulletin.month)
    :older_restarting => compile_restarting(weighting, prices, bulletin.month, histories)
  }
}

// Like `Weighting.compile`, but a category that comes into the basket starts from the 100 that was
// `published` for that December, and not from any level at which it left.
fn compile_restarting(
  weighting: Weighting,
  prices: Prices,
  last: YearMonth,
  published: Map<Code, History>,
) -> Map<Code, Series> {
  require last.year == weighting.first_year + weighting.years.size - 1, weighting.years.size > 0
  require weighting.is_rooted(), weighting.tree.has(headline)
  claim if succeeds {
    weighting.run_for(result, weighting.months_through(last))
      and weighting.is_chained(prices, last, result[headline].levels, last.year + 1)
  }

  var all = weighting.empty_series()
  for year in weighting.first_year..last.year + 1 {
    december = 12 * (year - weighting.first_year)
    for code, _ in weighting.tree {
      if all[code].levels[december] is none {
        all[code].levels[december] = published[code].figures.series.levels[december]
      }
    }

    weighting.add_year(edit all, prices, year, last)
  }

  all
}

// Each category's contribution in the rerun, given the rerun's series.
pub fn contributions_of(
  published: Release,
  prices: Prices,
  rerun: Map<Code, Series>,
  span: Span,
) -> Map<Code, Percent> {
  proved require has_headline(published, prices, rerun)

  Release { bulletin, weighting, .. } = published
  explained = weighting.explain(prices, rerun[headline].levels, bulletin.month, span.months)
  var found = contributions.by_category(explained)
  match formulas_of(published) {
    :current => {}

    // Their prices weren't saved, so only a level can show that a difference is more than rounding.
    :older | :older_restarting => for code, shown in bulletin.contributions_over(span) {
      if not comes_from_a_moved_level(published, rerun, code, span) { found[code] = shown }
    }
  }

  found
}

// Whether the rerun changes any of the levels that a category's contribution comes from.
fn comes_from_a_moved_level(
  published: Release,
  rerun: Map<Code, Series>,
  code: Code,
  span: Span,
) -> Bool {
  end = rerun[code].levels.size - 1
  start = end - span.months
  (first_link, last_link) = (link_for(start + 1), link_for(end))
  is_moved(published, rerun, code, end) or [start, first_link, last_link].any(at => {
    is_moved(published, rerun, code, at) or is_moved(published, rerun, headline, at)
  })
}

// The position in a series of the December from which the month at `at` is measured. A series
// starts with a December, so every twelfth position is one.
fn link_for(at: Int) -> Int { (at - 1) / 12 * 12 }

fn is_moved(published: Release, rerun: Map<Code, Series>, code: Code, at: Int) -> Bool {
  rerun[code].levels[at] != published.histories[code].figures.series.levels[at]
}
