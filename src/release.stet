// All that one release says. It's worked out once, when it's prepared, and never again.
import json { Json }
import time { YearMonth }
import ./categories { Code, Name, headline }
import ./chain { Level }
import ./contributions { Breakdown }
import ./index { Prices, Weighting }
import ./rates { Percent, Share }
import ./series { Series }

pub type Note = Text where it.size <= 10_000

// A category's figures for the release's month.
pub data Line {
  code: Code,
  name: Name,
  parent: Code?,
  weight: Share,
  index: Level,
  monthly_change: Percent,
  annual_change: Percent?,
}

// `annual_contributions` is empty until the index is a year old.
pub data Bulletin {
  month: YearMonth,
  note: Note,
  base_month: YearMonth,
  headline: Line,
  categories: List<Line>,
  monthly_contributions: List<Breakdown>,
  annual_contributions: List<Breakdown>,
}

pub Bulletin is Json

// A category's whole past, as this release has it. `weights` has an entry for each year.
pub data History { name: Name, series: Series, weights: List<Share?> }

pub data Release { bulletin: Bulletin, weighting: Weighting, histories: Map<Code, History> }

pub fn build(take weighting: Weighting, prices: Prices, month: YearMonth, note: Note) -> Release {
  shares = weighting.years.map(weights => shares_of(weighting, weights))
  var histories = Map<Code, History>()
  for code, series in weighting.compile(prices, month) {
    name = categories.find(weighting.tree, code).name
    histories[code] = History { name, series, weights: shares.map(year => year.get(code)) }
  }

  bulletin = bulletin_of(weighting, prices, histories, note)
  Release { bulletin, weighting, histories }
}

// Totals one year's weights up the tree.
fn shares_of(weighting: Weighting, weights: Map<Code, chain.Weight>) -> Map<Code, Share> {
  var totals = Map<Code, i128>()
  for item, weight in weights {
    for code in categories.find(weighting.tree, item).ancestors + [item] {
      totals.get_or_insert(code, 0) += weight.units
    }
  }

  whole = totals[headline]
  Map.of_pairs(totals.map((code, total) => {
    (code, Share.units(Int((2 * total * Share(100).units + whole) / (2 * whole))))
  }))
}

// Returns none for a category that's out of this year's basket.
fn History.line(self, code: Code, take parent: Code?) -> Line? {
  month = @series.last_month()
  Line {
    code,
    name: @name,
    parent,
    weight: try try @weights.last(),
    index: @series.level(month) else panic("a category that has a weight has a level"),
    monthly_change: @series.monthly_change(month) else panic("a level follows its link"),
    annual_change: @series.annual_change(month),
  }
}

fn bulletin_of(
  weighting: Weighting,
  prices: Prices,
  histories: Map<Code, History>,
  note: Note,
) -> Bulletin {
  series = histories[headline].series
  month = series.last_month()
  lines =
    weighting.tree.filter_map((code, category) => histories[code].line(code, category.parent()))
  bulletin = Bulletin {
    month,
    note,
    base_month: series.base,
    headline: lines.first_where(line => line.code == headline)
      else panic("every year has a weight"),
    categories: lines.filter(line => line.code != headline).sorted_by(line => line.code[..]),
    monthly_contributions: weighting.explain(prices, series, 1),
    annual_contributions: weighting.explain(prices, series, 12),
  }

  if not bulletin.explains_its_headline() { panic("the contributions are to some other change") }
  bulletin
}

// Whether the changes that are broken down are the very ones that the headline displays.
fn Bulletin.explains_its_headline(self) -> Bool {
  @monthly_contributions.first()?.total == some(@headline.monthly_change)
    and @annual_contributions.first()?.total == @headline.annual_change
}
