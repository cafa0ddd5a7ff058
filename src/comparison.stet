// Compares a new release with the last one that was published, and with that one's rerun.
import ./categories { Code, headline }
import ./contributions { Span }
import ./index { Prices }
import ./rates { Percent }
import ./release { Bulletin, History, Release }
import ./reruns
import ./revisions { Baseline, Revision, Vintage }
import ./series { Series }

// Whether no category's figures have changed, and any new category has none.
spec fn keeps_figures(before: Map<Code, History>, after: Map<Code, History>) -> Bool {
  (every code, _ in before { after.has(code) }) and every code, history in after {
    if before.get(code) is some(was) {
      identical(history.figures, was.figures)
        and identical(history.estimated_weights, was.estimated_weights)
    } else {
      every level in history.figures.series.levels { level is none }
    }
  }
}

// Whether a history has the baseline that its account needs, or else has nothing to account for.
spec fn is_compared(history: History, published: Vintage, rerun: Series) -> Bool {
  if history.baseline is some(baseline) {
    identical(baseline.published, published) and identical(baseline.rerun, rerun)
  } else {
    revisions.is_unrevised(published, rerun, history.figures)
  }
}

// Whether every category of the previous release is compared with that release's own figures, and
// with its weights applied to today's prices.
pub spec fn account_for(
  histories: Map<Code, History>,
  previous: Release,
  rerun: Map<Code, Series>,
) -> Bool {
  every code, series in rerun {
    histories.get(code) is some(history)
      and previous.histories.get(code) is some(was)
      and is_compared(history, was.figures, series)
  }
}

// Gives a baseline to each category that the new release revises. `prices` are the rerun's.
pub fn add_baselines(
  edit histories: Map<Code, History>,
  bulletin: Bulletin,
  previous: Release,
  prices: Prices,
) {
  proved require every _, history in histories { history.baseline is none }
  claim keeps_figures(old histories, histories)
  claim if succeeds {
    reruns.series_of(previous, prices) returns rerun and account_for(histories, previous, rerun)
  }

  nothing = histories[headline].figures.blanked()
  rerun = reruns.series_of(previous, prices)
  monthly = revised_contributions(bulletin, previous, prices, rerun, :monthly)
  annual = revised_contributions(bulletin, previous, prices, rerun, :annual)
  for code, series in rerun {
    invariant keeps_figures(old histories, histories)
    invariant every other, history in histories {
      if _rest.has(other) { history.baseline is none }
    }

    invariant every other, own in rerun {
      _rest.has(other)
        or (histories.get(other) is some(history)
          and previous.histories.get(other) is some(was)
          and is_compared(history, was.figures, own))
    }

    was = previous.histories[code]
    baseline = Baseline {
      published: was.figures,
      rerun: series,
      monthly_contribution: monthly.get(code),
      annual_contribution: annual.get(code),
    }

    // A category that's gone from every year stays for one release, to account for its figures.
    edit history =
      histories.get_or_insert_by(code, () => History { name: was.name, figures: nothing })
    if baseline.is_revised_by(history.figures) { history.baseline = baseline }
  }
}

// A release gives contributions for its own month alone, so only a correction revises them.
fn revised_contributions(
  bulletin: Bulletin,
  previous: Release,
  prices: Prices,
  rerun: Map<Code, Series>,
  span: Span,
) -> Map<Code, Revision<Percent>> {
  proved require reruns.has_headline(previous, prices, rerun)

  if bulletin.month != previous.bulletin.month { return Map() }
  revisions.of_contributions(
    previous.bulletin.contributions_over(span),
    reruns.contributions_of(previous, prices, rerun, span),
    bulletin.contributions_over(span),
  )
}
