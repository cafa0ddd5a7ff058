// Takes drafts straight to an archive, with no server, and reads back what the public is then sent.
import error
import json { Json }
import ../archive { Archive }
import ../categories { Code }
import ../draft { Draft }
import ../preparing
import ../public_replies { Question }
import ../release { Bulletin }
import ./model { groups, items }
import ./sample { month_at }

pub fn add_release(edit archive: Archive, draft: Draft, last: Int, estimate: Bool = false) {
  archive.add(
    "any",
    preparing.prepare(draft, archive.latest(), month_at(last), "", estimate),
    Moment.epoch(),
  )
}

pub fn first_release(draft: Draft, last: Int, estimate: Bool = false) -> Archive {
  var archive = Archive.new()
  add_release(edit archive, draft, last, estimate)
  archive
}

// Returns none for a 404.
pub fn ask<T: Json + Owned>(archive: Archive, question: Question) -> T? {
  reply = public_replies.answer(archive, question) catch error.Error { status: 404, .. } {
    return none
  }

  json.decode<T>(reply.bytes() else panic("a reply has a body"))
}

// A figure is known by its category, its month or year, and its name.
pub type Figure = Decimal(6)
pub type Figures = Map<(Code, Text, Text), Figure>
data Rows is Json { months: List<Map<Text, json.RawJson>>, years: List<Map<Text, json.RawJson>> }

pub fn figure<D: Decimal>(value: D) -> Figure {
  Figure.from_decimal(value, :half_even) else panic("no figure has more places")
}

// Every field of every row, in the answers for all the categories.
pub fn fields<T: Json + Owned>(
  archive: Archive,
  question: fn(Code) -> Question,
) -> Map<(Code, Text, Text), T> {
  var found = Map<(Code, Text, Text), T>()
  for code in groups + items {
    rows = ask<Rows>(archive, question(code)) else continue
    for row in rows.months + rows.years {
      (key, period) = if row.has("month") {
        ("month", row["month"].decode<Text>())
      } else {
        ("year", "{row["year"].decode<Int>()}")
      }

      for name, value in row {
        if name != key {
          expect found.put((code, period, name), value.decode<T>()) is none
        }
      }
    }
  }

  found
}

pub fn figures_in(archive: Archive) -> Figures { fields(archive, code => :history("latest", code)) }

pub data Listed is Json {
  kind: Text,
  before: Figure,
  late_data: Figure? = none,
  new_weights: Figure? = none,
  after: Figure? = none,
}

// All the latest release's figures that a release for month `next` gives again.
pub fn figures_to_compare(archive: Archive, next: Int) -> Figures {
  var figures = figures_in(archive)
  figures.retain((key, _) => key.2 != "estimated_weight")  // A change in that isn't a revision.

  // A new field won't compile until it's listed here. Those that are ignored have no new figures.
  Bulletin {
    month,
    monthly_contributions,
    annual_contributions,
    note: _,
    base_month: _,
    headline: _,
    categories: _,
    headline_revisions: _,
    revised_categories: _,
  } = ask<Bulletin>(archive, :bulletin("latest")) else panic("it's published")

  if month != month_at(next) { return figures }

  for part in monthly_contributions.flat_map(group => group.parts) {
    figures[(part.code, "{month}", "monthly_contribution")] = figure(part.contribution)
  }

  for part in annual_contributions.flat_map(group => group.parts) {
    figures[(part.code, "{month}", "annual_contribution")] = figure(part.contribution)
  }

  figures
}

// What anyone could work out, given all the figures of the two releases and of the rerun.
pub fn differences(
  earlier: Figures,
  rerun: Figures,
  later: Figures,
) -> Map<(Code, Text, Text), Listed> {
  var found = Map<(Code, Text, Text), Listed>()
  for key, before in earlier {
    rerun_figure = rerun[key]
    match later.get(key) {
      none => found[key] = Listed { kind: "withdrawn", before }
      some(after) => if before != rerun_figure or rerun_figure != after {
        (late_data, new_weights) = (rerun_figure - before, after - rerun_figure)
        found[key] = Listed { kind: "changed", before, late_data, new_weights, after }
      }
    }
  }

  found
}
