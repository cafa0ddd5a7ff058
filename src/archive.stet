// Every release that has been published. Nothing else is public, and the weightings here are only
// for the office.
import error
import time { YearMonth }
import server/store
import ./categories { Code }
import ./chain { Weight }
import ./index { Weighting }
import ./release { Bulletin, History, Release }

// `id` is the one that the release had under embargo, by which the access log knows it.
pub data Edition { id: Text, month: YearMonth, published_at: Moment }

pub data EditionIndexes { id: store.Index<Text> }

pub EditionIndexes is store.Indexes<Int, Edition> {
  fn add_keys(edit self, _number: Int, edition: Edition) { @id.add_unique(edition.id) }
}

// Releases are numbered from 1, as they're published. Each is stored in pieces, so that a request
// reads only what it shows.
pub type Archive {
  pub readonly editions: store.Table<Int, Edition, store.InMemory, EditionIndexes> = store.Table(),
  pub readonly bulletins: store.Table<Int, Bulletin, store.OnDisk> = store.Table(),
  pub readonly weightings: store.Table<Int, Weighting, store.OnDisk> = store.Table(),
  pub readonly histories: store.Table<(Int, Code), History, store.OnDisk> = store.Table(),
}

pub Archive is store.Tables

pub fn Archive.new() -> Archive { Archive {} }

// It's 0 until a release is published.
pub fn Archive.latest_number(self) -> Int { @editions.size() }

pub fn Archive.latest_id(self) -> Text? { @editions.get(@latest_number())?.id }

// A request names a release by its number, or as "latest".
pub fn Archive.find(self, release: Str) -> (Int, Edition) {
  number = if release == "latest" { @latest_number() } else { error.found(release.to_int()) }
  (number, error.found(@editions.get(number)))
}

// A year's weights as a release used them, or none if it didn't use that year.
pub fn Archive.weights_in(self, release: Str, year: Int) -> Map<Code, Weight>? {
  (number, _) = @find(release)
  weighting = @weightings.get(number) else panic("a release's pieces are saved together")
  weighting.years.get(year - weighting.first_year)
}

// The public number of the release that had this id under embargo, if it's been published.
pub fn Archive.number_of(self, id: Str) -> Int? {
  claim every number: Int {
    (result == number) == (@editions.row(number) is some(edition) and edition.id == id)
  }

  (try @editions.find(it => it.id, id)).0
}

pub fn Archive.add(edit self, id: Str, take release: Release, now: Moment) {
  spec next = old @editions.count_in(:all) + 1
  spec given = old release
  claim (old @editions).row(next) is none and @editions.differs_only_at(old @editions, next)
  claim @editions.row(next) is some(edition)
    and edition.id == id
    and edition.month == given.bulletin.month
    and edition.published_at == now
  claim @bulletins.differs_only_at(old @bulletins, next)
    and identical(@bulletins.row(next), some(given.bulletin))
  claim @weightings.differs_only_at(old @weightings, next)
    and identical(@weightings.row(next), some(given.weighting))
  claim every key: (Int, Code) {
    if key.0 == next and given.histories.has(key.1) {
      identical(@histories.row(key), given.histories.get(key.1))
    } else {
      identical(@histories.row(key), (old @histories).row(key))
    }
  }

  number = @latest_number() + 1
  Release { bulletin, weighting, histories } = take release
  @editions.insert(number, Edition { id, month: bulletin.month, published_at: now })
  @bulletins.insert(number, bulletin)
  @weightings.insert(number, weighting)
  for code, history in histories {
    invariant every key: (Int, Code) {
      if key.0 == number and histories.has(key.1) and not _rest.has(key.1) {
        identical(@histories.row(key), histories.get(key.1))
      } else {
        identical(@histories.row(key), (old @histories).row(key))
      }
    }

    @histories.insert((number, code), history)
  }
}

// Puts the latest release back together.
pub fn Archive.latest(self) -> Release? {
  number = @latest_number()
  Release {
    bulletin: try @bulletins.get(number),
    weighting: @weightings.get(number) else panic("a release's pieces are saved together"),
    histories: Map.of_pairs(
      @histories.all().under(number).to_list().map((((_, code), history)) => (code, history))
    ),
  }
}

pub spec fn Archive.latest_uses_price(self, item: Code, month: YearMonth) -> Bool {
  @editions.row(@editions.count_in(:all)) is some(edition)
    and @weightings.row(@editions.count_in(:all)) is some(weighting)
    and weighting.uses_price(edition.month, item, month)
}

// Those of `items` whose price in `month` the latest release uses.
pub fn Archive.prices_in_use(self, items: [Code], month: YearMonth) -> List<Code> {
  claim every item: Code {
    result.has(item) == (items.has(item) and @latest_uses_price(item, month))
  }

  number = @latest_number()
  edition = @editions.get(number) else return []
  weighting = @weightings.get(number) else panic("a release's pieces are saved together")
  items.filter(item => weighting.uses_price(edition.month, item, month))
}

// Whether all that differs from `before` is new rows, for releases that it didn't have.
pub fn Archive.only_adds_releases_to(self, before: Archive) -> Bool {
  Archive { editions, bulletins, weightings, histories } = self  // A new table has to be listed.
  editions.all_changes(before.editions, (number, _, _) => not before.editions.has(number))
    and bulletins.all_changes(before.bulletins, (number, _, _) => not before.editions.has(number))
    and weightings.all_changes(before.weightings, (number, _, _) => not before.editions.has(number))
    and histories.all_changes(
      before.histories,
      ((number, _), _, _) => not before.editions.has(number),
    )
}

// Whether every piece of `release` is stored under `number`.
pub fn Archive.has_all_of(self, number: Int, release: Release) -> Bool {
  @editions.get(number)?.month == some(release.bulletin.month)
    and @bulletins.get(number) == some(release.bulletin)
    and @weightings.get(number) == some(release.weighting)
    and release.histories.all((code, history) => @histories.get((number, code)) == some(history))
}
