// The account of how a release changes the figures of the one before it, and why.
//
// Each figure is worked out three times: as it was published, in the rerun that reruns.stet
// describes, and as it is now. The first step is due to late data, and the second goes under new
// weights. All three are rounded as they're displayed, so the steps leave no remainder.
import json { Json }
import time { YearMonth }
import server/store
import ./categories { Code }
import ./chain { Points }
import ./rates { Percent, Share }
import ./series { Series }

pub type Change<D: Decimal> {
  pub readonly before: D,
  pub readonly late_data: D,
  pub readonly new_weights: D,
  pub readonly after: D,
}
  claim @before.units + @late_data.units + @new_weights.units == @after.units

pub Change<D: Json> is Json
pub Change<D: store.Row> is store.Row

// The new weights leave the category out of that period, so it has no figure there any more.
pub data Withdrawal<D: Decimal> { before: D }

pub type Revision<D: Decimal> = changed(Change<D>) | withdrawn(Withdrawal<D>)
pub Revision<D: Json> is Json { tag = :member("kind") }

// Whether `listed` tells the truth about one figure. With none, it says that nothing was revised.
spec fn is_true_of<D: Decimal>(listed: Revision<D>?, published: D?, rerun: D?, now: D?) -> Bool {
  match listed {
    none => published is none or (rerun == published and now == published)
    some(:withdrawn(gone)) => published == some(gone.before) and now is none
    some(:changed(change)) => published == some(change.before)
      and now == some(change.after)
      and rerun is some(rerun_figure)
      and change.late_data.units == rerun_figure.units - change.before.units
      and change.new_weights.units == change.after.units - rerun_figure.units
  }
}

// Returns none if there's nothing to account for. Two causes that cancel out are still reported.
pub fn revision<D: Decimal>(published: D?, rerun: D?, now: D?) -> Revision<D>? {
  require (published is none) == (rerun is none)
  claim is_true_of(result, published, rerun, now)
  claim (result is none) == (published is none or (rerun == published and now == published))
  claim if result is some(:changed(change)) {
    published == some(change.before)
      and now == some(change.after)
      and (change.late_data.units == 0) == (rerun == published)
      and (change.new_weights.units == 0) == (rerun == now)
  }

  claim if result is some(:withdrawn(gone)) { published == some(gone.before) and now is none }

  (before, rerun_figure) = (try published, try rerun)
  after = now else return :withdrawn(Withdrawal { before })
  if before == rerun_figure and rerun_figure == after { return none }
  (late_data, new_weights) = (rerun_figure - before, after - rerun_figure)
  :changed(Change { before, late_data, new_weights, after })
}

// Compares three explanations of one change in the headline.
pub fn of_contributions(
  published: Map<Code, Percent>,
  rerun: Map<Code, Percent>,
  now: Map<Code, Percent>,
) -> Map<Code, Revision<Percent>> {
  Map.of_pairs(published.filter_map((code, before) => {
    (code, try revision<Percent>(before, rerun.get(code), now.get(code)))
  }))
}

pub data MonthRevisions {
  month: YearMonth,
  index: Revision<Points>? = none,
  monthly_change: Revision<Percent>? = none,
  annual_change: Revision<Percent>? = none,
  monthly_contribution: Revision<Percent>? = none,
  annual_contribution: Revision<Percent>? = none,
}

pub data YearRevisions {
  year: Int,
  weight: Revision<Share>? = none,
  average: Revision<Points>? = none,
  average_change: Revision<Percent>? = none,
}

// One category's revisions. A month or a year that has none is left out.
pub data Account { months: List<MonthRevisions> = [], years: List<YearRevisions> = [] }
pub Account is Json

// A category's figures in one release. `weights` has an entry for each of the series' years.
pub data Vintage { series: Series, weights: List<Share?> }

pub fn Vintage.weight(self, year: Int) -> Share? { try @weights.get(year - @series.base.year - 1) }

// The same months and years, with no figures in them.
pub fn Vintage.blanked(self) -> Vintage {
  series = Series { base: @series.base, levels: List.filled(@series.levels.size, none) }
  Vintage { series, weights: List.filled(@weights.size, none) }
}

// What a category's new figures are compared with. An account can be many times as large as this,
// so it's this that's stored. A release gives contributions for its own month alone, so only a
// correction, which repeats that month, revises them.
pub data Baseline {
  published: Vintage,
  rerun: Series,
  monthly_contribution: Revision<Percent>? = none,
  annual_contribution: Revision<Percent>? = none,
}

pub Baseline is store.Row { rerun as "with_old_weights" }  // Saved data has the older name.

// Whether every level that was published is the same in the rerun, and now.
pub spec fn is_unrevised(published: Vintage, rerun: Series, now: Vintage) -> Bool {
  every at, level in published.series.levels {
    level is none
      or (rerun.levels.get(at) == some(level) and now.series.levels.get(at) == some(level))
  }
}

// Whether the account has anything in it. Rates and averages come from levels, so they needn't be
// compared.
pub fn Baseline.is_revised_by(self, now: Vintage) -> Bool {
  claim result or is_unrevised(@published, @rerun, now)

  if @monthly_contribution is not none or @annual_contribution is not none { return true }
  for at, level in @published.series.levels {
    if revision<Points>(level, @rerun.levels[at], now.series.levels[at]) is not none { return true }
  }

  @published.series.years().any(year => @weight_revision(now, year) is not none)
}

fn Baseline.weight_revision(self, now: Vintage, year: Int) -> Revision<Share>? {
  revision(@published.weight(year), @published.weight(year), now.weight(year))
}

fn Baseline.compare<D: Decimal>(self, now: Vintage, figure: fn(Series) -> D?) -> Revision<D>? {
  revision(figure(@published.series), figure(@rerun), figure(now.series))
}

spec fn Baseline.is_true_month(self, now: Series, row: MonthRevisions) -> Bool {
  (was, rerun, month) = (@published.series, @rerun, row.month)
  is_true_of<Points>(row.index, was.level(month), rerun.level(month), now.level(month))
    and is_true_of(
      row.monthly_change,
      was.monthly_change(month),
      rerun.monthly_change(month),
      now.monthly_change(month),
    )
    and is_true_of(
      row.annual_change,
      was.annual_change(month),
      rerun.annual_change(month),
      now.annual_change(month),
    )
}

spec fn Baseline.is_true_year(self, now: Vintage, year: time.Year, row: YearRevisions) -> Bool {
  (was, rerun) = (@published.series, @rerun)
  row.year == year
    and is_true_of(row.weight, @published.weight(year), @published.weight(year), now.weight(year))
    and is_true_of<Points>(
      row.average,
      was.year_average(year),
      rerun.year_average(year),
      now.series.year_average(year),
    )
    and is_true_of(
      row.average_change,
      was.year_average_change(year),
      rerun.year_average_change(year),
      now.series.year_average_change(year),
    )
}

pub fn Baseline.account(self, now: Vintage) -> Account {
  // Every row is true, and a month or a year has no row only if none of its figures was revised.
  claim every row in result.months { @is_true_month(now.series, row) }
  claim every month in @published.series.months() {
    result.months.any(row => row.month == month)
      or @is_true_month(now.series, MonthRevisions { month })
  }

  claim every row in result.years {
    time.Year.of(row.year) is some(year) and @is_true_year(now, year, row)
  }

  claim every year in @published.series.years() {
    result.years.any(row => row.year == year) or @is_true_year(now, year, YearRevisions { year })
  }

  last = @published.series.last_month()
  months = @published.series.months().map(month => MonthRevisions {
    month,
    index: @compare<Points>(now, it => it.level(month)),
    monthly_change: @compare(now, it => it.monthly_change(month)),
    annual_change: @compare(now, it => it.annual_change(month)),
    monthly_contribution: if month == last { @monthly_contribution } else { none },
    annual_contribution: if month == last { @annual_contribution } else { none },
  })

  years = @published.series.years().map(year => YearRevisions {
    year,
    weight: @weight_revision(now, year),
    average: @compare<Points>(now, it => it.year_average(year)),
    average_change: @compare(now, it => it.year_average_change(year)),
  })

  Account {
    months: months.filter(row => row != MonthRevisions { month: row.month }),
    years: years.filter(row => row != YearRevisions { year: row.year }),
  }
}
