// Proves that nothing unpublished affects what the public is sent. Nothing calls this code.
import error
import server/http
import server/saved_state { Tx }
import ./draft { Draft }
import ./embargo { Embargo }
import ./public_replies { Question }
import ./state { State }

type Outcome = replied(http.Response) | refused(error.Error)

fn outcome_of(state: State, question: Question) -> Outcome {
  :replied(state.answer(question) catch refusal { return :refused(refusal) })
}

// Put any other draft and any other embargoed release in place, and let the job that publishes try
// any id. Unless that release is due, each question gets the very same reply or refusal.
pub fn embargo_changes_no_public_reply(
  edit state: State,
  edit tx: Tx,
  question: Question,
  take other_draft: Draft,
  take other_embargo: Embargo,
  id: Text,
) -> ProofOnly<Bool> fails nothing {
  claim result

  if other_embargo.pending.get(id)?.publish_at is some(time) and time <= tx.now {
    return proof_only(true)
  }

  before = outcome_of(state, question)
  state.draft = other_draft
  state.embargo = other_embargo
  state.publish(edit tx, id)
  after = outcome_of(state, question)
  proof_only(identical(before, after))
}
