// The stored data, and the rules that every change to it follows.
import server/saved_state { Tx }
import server/store
import ./access
import ./draft { Draft }
import ./embargo { Embargo }

pub type State { pub draft: Draft = Draft.new(), pub embargo: Embargo = Embargo.new() }
pub State is store.Tables

pub const database = saved_state.Database<State>.new()

pub State is saved_state.Stored {
  keeps_members = true

  // This runs after every change, whichever route or job made it. If a rule is broken, nothing is
  // saved.
  fn rules(before: State, after: State, edit tx: Tx) {
    State { draft, embargo } = after  // A new part won't compile until it's listed here.

    is_analyst = tx.role >= access.analyst_rank
    tx.guard_rule("only analysts edit the draft", is_analyst or draft.is_unchanged(before.draft))

    tx.guard_rule("prepared figures are never edited", embargo.keeps_figures_of(before.embargo))

    log_is_fixed = embargo.log.all_old_rows(before.embargo.log, _ => false)
    tx.guard_rule("the access log only grows", log_is_fixed)
  }
}
