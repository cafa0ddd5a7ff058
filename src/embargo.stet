// The release that's been prepared and isn't public yet. Its figures are private to this module,
// which gives them out only for a logged look, or for publication.
import error
import time { YearMonth }
import server/saved_state { Tx }
import server/store
import ./access
import ./archive { Archive }
import ./categories { Code }
import ./release { Bulletin, Release }

// How long before publication an official may look, up to a year. It isn't a fixed time, so that
// postponing a release doesn't lengthen anyone's head start.
pub type Minutes = Int where 1 <= it <= 525_600

// What's known about an embargoed release, apart from its figures. `officials` is by member id.
pub data Pending {
  month: YearMonth,
  prepared_by: Text,
  prepared_at: Moment,
  publish_at: Moment? = none,
  officials: Map<Text, Minutes> = Map(),
}

// An official who isn't named can't even tell that there's a release.
pub fn Pending.is_known_to(self, person: Str, rank: Int) -> Bool {
  rank >= access.analyst_rank or @officials.has(person)
}

// Returns none if they aren't named, or the release isn't scheduled.
pub fn Pending.opens_to(self, official: Str) -> Moment? {
  minutes = try @officials.get(official)
  (try @publish_at) - 1m * minutes
}

pub data PendingIndexes { due: store.Due }

pub PendingIndexes is store.Indexes<Text, Pending> {
  fn add_keys(edit self, _id: Text, pending: Pending) { @due.add(pending.publish_at) }
}

// An entry in the access log. `person` is a member's id.
pub data Look { release: Text, month: YearMonth, person: Text, role: access.Role, at: Moment }

// `pending` and `figures` are keyed by an id that's new each time a release is prepared. So what
// the chief decides about one set of figures passes to another only if the chief replaces them.
pub type Embargo {
  pub readonly pending: store.Table<Text, Pending, store.InMemory, PendingIndexes> = store.Table(),
  figures: store.Table<Text, Release> = store.Table(),
  pub readonly log: store.Table<Int, Look, store.OnDisk> = store.Table(),
}

pub Embargo is store.Tables

pub fn Embargo.new() -> Embargo { Embargo {} }

// Stores a release under a new id, and returns that.
fn Embargo.insert(
  edit self,
  edit tx: Tx,
  take release: Release,
  publish_at: Moment?,
  take officials: Map<Text, Minutes>,
) -> Text {
  id = tx.new_id()
  @pending.insert(id, Pending {
    month: release.bulletin.month,
    prepared_by: tx.user_id,
    prepared_at: tx.now,
    publish_at,
    officials,
  })

  @figures.insert(id, release)
  id
}

fn Embargo.remove(edit self, id: Str) {
  @pending.remove(id)
  @figures.remove(id)
}

// Returns the release's id. There's one at a time, since each revises the one before it.
pub fn Embargo.add(edit self, edit tx: Tx, take release: Release) -> Text {
  if @pending.size() > 0 {
    fail error.conflict("another release is under embargo", code: "already_prepared")
  }

  @insert(edit tx, release, publish_at: none, officials: Map())
}

pub fn Embargo.withdraw(edit self, tx: Tx, id: Str) {
  is_scheduled = error.found(@pending.get(id)).publish_at is not none
  if is_scheduled and tx.role < access.chief_rank {
    fail error.forbidden("only the chief can withdraw a scheduled release", code: "scheduled")
  }

  @remove(id)
}

// A replacement is checked twice, by this function and the next. This check comes before its
// figures are worked out, and so before any refusal about the draft.
pub fn Embargo.check_before_preparing(self, old_id: Str, month: YearMonth) {
  if error.found(@pending.get(old_id)).month != month {
    fail error.conflict("that release is for another month", code: "different_month")
  }
}

// This check comes last, since the old release may have left or been given terms meanwhile. Only
// the chief may pass on a time or an official, which were set for the old figures. Returns what's
// replaced.
fn Embargo.check_before_replacing(self, tx: Tx, old_id: Str) -> Pending {
  replaced = @pending.get(old_id)
    else fail error.conflict("that release left the embargo meanwhile", code: "overtaken")

  if tx.role < access.chief_rank {
    if replaced.publish_at is not none {
      fail error.forbidden("only the chief can replace a scheduled release", code: "scheduled")
    }

    if not replaced.officials.is_empty() {
      fail error.forbidden("only the chief can pass on early access", code: "officials_named")
    }
  }

  replaced
}

// Puts `release` in place of the one that it was prepared to replace, and returns its new id.
pub fn Embargo.replace(edit self, edit tx: Tx, old_id: Str, take release: Release) -> Text {
  spec was = (old @pending).row(old_id)
  claim succeeds
    == (was is some(row)
      and (tx.role >= access.chief_rank or (row.publish_at is none and row.officials.is_empty())))

  // A refusal leaves the embargo as it was.
  claim if fails { identical(self, old self) }

  // Nothing is left under the old id to publish, or to look at.
  claim if succeeds {
    @pending.row(old_id) is none and @figures.row(old_id) is none
  }

  // The office is left with neither two releases nor none.
  claim @pending.count_in(:all) == old @pending.count_in(:all)

  // The new figures are embargoed on the old terms.
  claim if succeeds {
    identical(@figures.row(result), some(old release))
      and was is some(row)
      and @pending.row(result) is some(now)
      and now.publish_at == row.publish_at
      and identical(now.officials, row.officials)
      and now.prepared_by == tx.user_id
      and now.prepared_at == tx.now
  }

  replaced = @check_before_replacing(tx, old_id)
  id = @insert(edit tx, release, replaced.publish_at, replaced.officials)
  @remove(old_id)
  id
}

// A time that has passed is refused, since a slip in a date would otherwise publish at once.
pub fn Embargo.schedule(edit self, tx: Tx, id: Str, publish_at: Moment) {
  var pending = error.found(@pending.get(id))
  if publish_at <= tx.now {
    fail error.conflict("that time has passed", code: "in_the_past")
  }

  pending.publish_at = publish_at
  @pending.put(id, pending)
}

pub fn Embargo.name_official(edit self, id: Str, official: Str, minutes_before: Minutes) {
  if not @pending.update(id, pending => pending.officials[official] = minutes_before) {
    fail error.not_found()
  }
}

pub fn Embargo.remove_official(edit self, id: Str, official: Str) {
  var pending = error.found(@pending.get(id))
  _ = error.found(pending.officials.swap_remove(official))
  @pending.put(id, pending)
}

pub spec fn Embargo.uses_price(self, item: Code, month: YearMonth) -> Bool {
  any id: Text {
    @figures.row(id) is some(release) and release.uses_price(item, month)
  }
}

// Those of `items` whose price in `month` the embargoed release uses.
pub fn Embargo.prices_in_use(self, items: [Code], month: YearMonth) -> List<Code> {
  claim every item: Code {
    result.has(item) == (items.has(item) and @uses_price(item, month))
  }

  ids = @figures.all().keys()
  items.filter(
    item => ids.any(id => @figures.read(id, release => release.uses_price(item, month)) == true)
  )
}

// Hands over a release for publication, if its time has come.
pub fn Embargo.lift(edit self, id: Str, now: Moment) -> Release? {
  if now < try @pending.get(id)?.publish_at { return none }
  release = @figures.get(id) else panic("a pending release has figures")
  @remove(id)
  release
}

// The entry is saved in the same change, so no figure is sent unless its look is on disk.
pub fn Embargo.look(edit self, tx: Tx, id: Str) -> Bulletin {
  // Only the office's own staff see the figures, and named officials once their time has come.
  claim if succeeds and tx.role < access.analyst_rank {
    @pending.row(id) is some(row)
      and row.officials.get(tx.user_id) is some(minutes)
      and row.publish_at is some(time)
      and time - 1m * minutes <= tx.now
  }

  // A named official whose time has come isn't refused.
  claim if (old @pending).row(id) is some(row)
      and row.officials.get(tx.user_id) is some(minutes)
      and row.publish_at is some(time)
      and time - 1m * minutes <= tx.now {
    succeeds
  }

  // A look shows the figures that are embargoed under its id.
  claim if succeeds {
    @figures.row(id) is some(release) and identical(result, release.bulletin)
  }

  claim if succeeds {
    (old @log).row(old @log.count_in(:all)) is none
      and @log.row(old @log.count_in(:all)) is some(entry)
      and entry.release == id
      and entry.person == tx.user_id
      and entry.at == tx.now
  }

  pending = error.found(@pending.get(id))
  if not pending.is_known_to(tx.user_id, tx.role) { fail error.not_found() }
  role = access.role_of(tx.role)
  if role is :official and not (pending.opens_to(tx.user_id) is some(opens) and opens <= tx.now) {
    fail error.forbidden("your early access hasn't begun", code: "too_early")
  }

  @log.insert(@log.size(), Look {
    release: id,
    month: pending.month,
    person: tx.user_id,
    role,
    at: tx.now,
  })

  @figures.read(id, release => release.bulletin) else panic("a pending release has figures")
}

// Whether figures only arrive and leave with their release. Otherwise one change could take them
// out, and the next put others in their place.
pub fn Embargo.keeps_figures_of(self, before: Embargo) -> Bool {
  @figures.all_changes(before.figures, (id, was, now) => {
    (was is none and not before.pending.has(id)) or (now is none and not @pending.has(id))
  })
}

// Whether each release that's new in `after` has the figures that are stored here under its id: all
// of them, and no others.
pub fn Embargo.is_source_of(self, before: Archive, after: Archive) -> Bool {
  Archive { editions, bulletins, weightings, histories } = after  // A new table has to be listed.
  editions.all_changes(before.editions, (number, _, now) => {
    now is some(edition)
      and @figures.read(edition.id, release => after.has_all_of(number, release)) == true
  })
    and bulletins.all_changes(before.bulletins, (number, _, _) => editions.has(number))
    and weightings.all_changes(before.weightings, (number, _, _) => editions.has(number))
    and histories.all_changes(before.histories, ((number, code), _, _) => {
      editions.get(number) is some(edition)
        and @figures.read(edition.id, release => release.histories.has(code)) == true
    })
}
