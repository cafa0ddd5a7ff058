// The stored data, and the rules that every change to it follows.
import error
import time { YearMonth }
import server/http
import server/saved_state { Tx }
import server/store
import ./access
import ./archive { Archive }
import ./categories { Code }
import ./chain { Price }
import ./draft { Draft }
import ./embargo { Embargo }
import ./public_replies { Question }

// Figures move one way: from the draft, through the embargo, to the archive.
pub type State {
  pub draft: Draft = Draft.new(),
  pub embargo: Embargo = Embargo.new(),
  pub archive: Archive = Archive.new(),
  pub readonly appointed: List<Text> = [],  // chiefs' member ids, earliest first
}

pub State is store.Tables

pub const database = saved_state.Database<State>.new()

// The public routes' only way to the data.
pub fn ask(request: http.Request, question: Question) -> http.Response {
  database.read(request, state => state.answer(question))
}

pub fn State.answer(self, question: Question) -> http.Response {
  public_replies.answer(@archive, question)
}

pub fn State.appoint(edit self, chief: Str) { @appointed.push(chief) }

spec fn State.uses_price(self, item: Code, month: YearMonth) -> Bool {
  @archive.latest_uses_price(item, month) or @embargo.uses_price(item, month)
}

// Those of `items` whose price in `month` the latest release or the embargoed one uses.
fn State.prices_in_use(self, items: [Code], month: YearMonth) -> List<Code> {
  claim every item: Code {
    result.has(item) == (items.has(item) and @uses_price(item, month))
  }

  claim result.is_empty() == every item in items { not @uses_price(item, month) }

  if items.is_empty() { return [] }  // Most changes remove nothing, and needn't read the disk.
  @archive.prices_in_use(items, month) + @embargo.prices_in_use(items, month)
}

// The draft has the only copy of a release's prices, and the next release needs them to account for
// its revisions.
pub fn State.change_prices(edit self, month: YearMonth, changes: Map<Code, Price?>) {
  removed = @draft.change_prices(month, changes)
  if @prices_in_use(removed, month).min() is some(item) {
    refusal = error.conflict("a release uses that price", code: "in_use")
    fail error.with_field(refusal, "prices.{item}")
  }
}

// Publication is a saved change, and not a test of the clock at each read. So once anyone has seen
// a release, neither a late withdrawal nor a clock that's set back can hide it again.
pub fn State.publish(edit self, edit tx: Tx, id: Text) {
  // A release that's due does go out.
  claim if (old @embargo).pending.row(id)?.publish_at is some(time) and time <= tx.now {
    @archive.editions.row(@archive.editions.count_in(:all)) is some(latest)
      and latest.id == id
      and latest.published_at == tx.now
  }

  tx.allow_when_full()
  release = @embargo.lift(id, tx.now) else return
  @archive.add(id, release, tx.now)
}

pub State is saved_state.Stored {
  keeps_members = true

  // This runs after every change, whichever route or job made it. If a rule is broken, nothing is
  // saved.
  fn rules(before: State, after: State, edit tx: Tx) {
    // A new part won't compile until it's listed here.
    State { draft, embargo, archive, appointed } = after

    is_analyst = tx.role >= access.analyst_rank
    by_analysts = is_analyst or draft.is_unchanged(before.draft)
    kept_by_analysts = tx.keeps_rule("only analysts edit the draft", by_analysts)
    proved require kept_by_analysts

    prices_stay = draft.prices.all_changes(before.draft.prices, (month, was, now) => {
      earlier = was else return true
      removed = earlier.keys().filter(item => now?.get(item) is none)
      after.prices_in_use(removed, month).is_empty()
    })

    kept_prices_stay = tx.keeps_rule("a price that a release uses isn't removed", prices_stay)
    proved require kept_prices_stay

    figures_are_fixed = embargo.keeps_figures_of(before.embargo)
    kept_figures_are_fixed = tx.keeps_rule("prepared figures are never edited", figures_are_fixed)
    proved require kept_figures_are_fixed

    is_chief = tx.role >= access.chief_rank
    same_terms = embargo.pending.all_changes(before.embargo.pending, (_, was, now) => {
      match (was, now) {
        (_, none) => true
        (none, some(added)) => added.publish_at is none and added.officials.is_empty()
        (some(_), some(_)) => was == now
      }
    })

    by_chief = is_chief or same_terms
    kept_by_chief = tx.keeps_rule("only the chief sets the time and names officials", by_chief)
    proved require kept_by_chief

    none_dropped = embargo.pending.all_changes(before.embargo.pending, (id, was, now) => {
      was?.publish_at is none or now is not none or archive.latest_id() == some(id)
    })

    stands = is_chief or none_dropped
    kept_stands = tx.keeps_rule("only the chief stops a scheduled release", stands)
    proved require kept_stands

    on_time = archive.editions.all_new_values(
      before.archive.editions,
      edition => edition.id,
      id => {
        before.embargo.pending.get(id)?.publish_at is some(time) and time <= tx.now
      },
    )
    kept_on_time = tx.keeps_rule("nothing is published before its time", on_time)
    proved require kept_on_time

    once = archive.editions.all_new_values(
      before.archive.editions,
      edition => edition.id,
      id => not embargo.pending.has(id),
    )
    kept_once = tx.keeps_rule("a published release leaves the embargo", once)
    proved require kept_once

    past_is_fixed = archive.only_adds_releases_to(before.archive)
    kept_past_is_fixed = tx.keeps_rule("a published release never changes", past_is_fixed)
    proved require kept_past_is_fixed

    as_embargoed = before.embargo.is_source_of(before.archive, archive)
    kept_as_embargoed =
      tx.keeps_rule("what's published is what was embargoed under its id", as_embargoed)
    proved require kept_as_embargoed

    log_is_fixed = embargo.log.all_old_rows(before.embargo.log, _ => false)
    kept_log_is_fixed = tx.keeps_rule("the access log only grows", log_is_fixed)
    proved require kept_log_is_fixed

    order_is_fixed = appointed.first_items(before.appointed.size) == before.appointed
    kept_order_is_fixed = tx.keeps_rule("chiefs keep their order of appointment", order_is_fixed)
    proved require kept_order_is_fixed
  }
}
