// The answer to each public request. These functions are given the archive and nothing else.
import error
import format
import json { Json }
import time { YearMonth }
import server/http
import ./archive { Archive }
import ./categories { Code, Name }
import ./chain { Level }
import ./rates { Percent, Share }
import ./release { Bulletin, History }
import ./revisions { Account }

// All that the public can ask. secrecy.stet covers each case, including any that's added.
pub type Question =
  | releases(cursor: Text)
  | bulletin(release: Text)
  | history(release: Text, code: Code)
  | period(release: Text, code: Code, from: YearMonth, to: YearMonth)
  | revisions(release: Text, code: Code)

pub fn answer(archive: Archive, question: Question) -> http.Response {
  match question {
    :releases(cursor) => http.json_of(200, list(archive, cursor))
    :bulletin(release) => http.json_of(200, show(archive, release))
    :history(release, code) => http.json_of(200, show_history(archive, release, code))
    :period(release, code, from, to) =>
      http.json_of(200, show_period(archive, release, code, from, to))
    :revisions(release, code) => http.json_of(200, show_revisions(archive, release, code))
  }
}

data Listed { number: Int, month: YearMonth, published_at: Moment }
data Listing is Json { releases: List<Listed>, next: Text? }

fn list(archive: Archive, cursor: Str) -> Listing {
  page = archive.editions.all().reversed().page(cursor, 200, (number, edition) => {
    Listed { number, month: edition.month, published_at: edition.published_at }
  })

  Listing { releases: page.items, next: page.next }
}

data Published is Json { number: Int, published_at: Moment, bulletin: format.Flat<Bulletin> }

fn show(archive: Archive, release: Str) -> Published {
  (number, edition) = archive.find(release)
  bulletin = archive.bulletins.get(number) else panic("a release's pieces are saved together")
  Published { number, published_at: edition.published_at, bulletin: format.Flat(bulletin) }
}

fn find_history(archive: Archive, release: Str, code: Code) -> (Int, History) {
  (number, _) = archive.find(release)
  (number, error.found(archive.histories.get((number, code))))
}

data MonthRow {
  month: YearMonth,
  index: Level,
  monthly_change: Percent?,
  annual_change: Percent?,
  estimated_weight: Share?,
}

data YearRow { year: Int, weight: Share, average: Level?, average_change: Percent? }

data HistoryReply is Json {
  release: Int,
  code: Code,
  name: Name,
  months: List<MonthRow>,
  years: List<YearRow>,
}

fn show_history(archive: Archive, release: Str, code: Code) -> HistoryReply {
  (number, history) = find_history(archive, release, code)
  History { name, figures, .. } = history
  series = figures.series
  months = series.months().filter_map(month => MonthRow {
    month,
    index: try series.level(month),
    monthly_change: series.monthly_change(month),
    annual_change: series.annual_change(month),
    estimated_weight: history.estimated_weight(month),
  })

  years = series.years().filter_map(year => YearRow {
    year,
    weight: try figures.weight(year),
    average: series.year_average(year),
    average_change: series.year_average_change(year),
  })

  HistoryReply { release: number, code, name, months, years }
}

data PeriodReply is Json {
  release: Int,
  code: Code,
  from: YearMonth,
  to: YearMonth,
  change: Percent,
  average: Level,
}

// A period that runs past the release is refused, and not cut short.
fn show_period(
  archive: Archive,
  release: Str,
  code: Code,
  from: YearMonth,
  to: YearMonth,
) -> PeriodReply {
  if to < from {
    fail error.bad_request("the period ends before it starts", code: "bad_period")
  }

  (number, history) = find_history(archive, release, code)
  series = history.figures.series
  (some(change), some(average)) = (series.change(from, to), series.average(from, to))
    else fail error.new(404, "the release doesn't cover that period", code: "not_published")
  PeriodReply { release: number, code, from, to, change, average }
}

data RevisionsReply is Json { release: Int, code: Code, account: format.Flat<Account> }

fn show_revisions(archive: Archive, release: Str, code: Code) -> RevisionsReply {
  (number, history) = find_history(archive, release, code)
  RevisionsReply { release: number, code, account: format.Flat(history.account()) }
}
