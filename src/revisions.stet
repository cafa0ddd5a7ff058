// The account of how a release changes the figures of the one before it, and why.
//
// Each figure is worked out three times: as it was published, with today's prices and the weights
// of that time, and as it is now. The first step is due to late data, and the second to new
// weights. All three are rounded as they're displayed, so the steps leave no remainder.
import json { Json }
import time { YearMonth }
import server/store
import ./chain { Points }
import ./rates { Percent, Share }
import ./series { Series }

pub type Change<D: Decimal> {
  pub readonly before: D,
  pub readonly late_data: D,
  pub readonly new_weights: D,
  pub readonly after: D,
}
  claim @before.units + @late_data.units + @new_weights.units == @after.units

pub Change<D: Json> is Json
pub Change<D: store.Row> is store.Row

// The new weights leave the category out of that period, so it has no figure there any more.
pub data Withdrawal<D: Decimal> { before: D }

pub type Revision<D: Decimal> = changed(Change<D>) | withdrawn(Withdrawal<D>)
pub Revision<D: Json> is Json { tag = :member("kind") }

// Returns none if there's nothing to account for. Two causes that cancel out are still reported.
pub fn revision<D: Decimal>(published: D?, with_old_weights: D?, now: D?) -> Revision<D>? {
  require (published is none) == (with_old_weights is none)
  claim (result is none)
    == (published is none or (with_old_weights == published and now == published))
  claim if result is some(:changed(change)) {
    published == some(change.before)
      and now == some(change.after)
      and (change.late_data.units == 0) == (with_old_weights == published)
      and (change.new_weights.units == 0) == (with_old_weights == now)
  }

  claim if result is some(:withdrawn(gone)) { published == some(gone.before) and now is none }

  (before, between) = (try published, try with_old_weights)
  after = now else return :withdrawn(Withdrawal { before })
  if before == between and between == after { return none }
  :changed(Change { before, late_data: between - before, new_weights: after - between, after })
}

pub data MonthRevisions {
  month: YearMonth,
  index: Revision<Points>? = none,
  monthly_change: Revision<Percent>? = none,
  annual_change: Revision<Percent>? = none,
}

pub data YearRevisions {
  year: Int,
  weight: Revision<Share>? = none,
  average: Revision<Points>? = none,
  average_change: Revision<Percent>? = none,
}

// One category's revisions. A month or a year that has none is left out.
pub data Account { months: List<MonthRevisions> = [], years: List<YearRevisions> = [] }
pub Account is Json

// A category's figures in one release. `weights` has an entry for each of the series' years.
pub data Vintage { series: Series, weights: List<Share?> }

pub fn Vintage.weight(self, year: Int) -> Share? { try @weights.get(year - @series.base.year - 1) }

// The same months and years, with no figures in them.
pub fn Vintage.blanked(self) -> Vintage {
  series = Series { base: @series.base, levels: List.filled(@series.levels.size, none) }
  Vintage { series, weights: List.filled(@weights.size, none) }
}

// What a category's new figures are compared with. An account can be many times as large as this,
// so it's this that's stored.
pub data Baseline { published: Vintage, with_old_weights: Series }

// Whether the account has anything in it. Rates and averages come from levels, so they needn't be
// compared.
pub fn Baseline.is_revised_by(self, now: Vintage) -> Bool {
  for at, level in @published.series.levels {
    if revision<Points>(level, @with_old_weights.levels[at], now.series.levels[at]) is not none {
      return true
    }
  }

  @published.series.years().any(year => @weight_revision(now, year) is not none)
}

fn Baseline.weight_revision(self, now: Vintage, year: Int) -> Revision<Share>? {
  revision(@published.weight(year), @published.weight(year), now.weight(year))
}

fn Baseline.compare<D: Decimal>(self, now: Vintage, figure: fn(Series) -> D?) -> Revision<D>? {
  revision(figure(@published.series), figure(@with_old_weights), figure(now.series))
}

pub fn Baseline.account(self, now: Vintage) -> Account {
  months = @published.series.months().map(month => MonthRevisions {
    month,
    index: @compare<Points>(now, it => it.level(month)),
    monthly_change: @compare(now, it => it.monthly_change(month)),
    annual_change: @compare(now, it => it.annual_change(month)),
  })

  years = @published.series.years().map(year => YearRevisions {
    year,
    weight: @weight_revision(now, year),
    average: @compare<Points>(now, it => it.year_average(year)),
    average_change: @compare(now, it => it.year_average_change(year)),
  })

  Account {
    months: months.filter(row => row != MonthRevisions { month: row.month }),
    years: years.filter(row => row != YearRevisions { year: row.year }),
  }
}
