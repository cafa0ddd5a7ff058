// Who may do what. Each role includes the ones below it.
import error
import json { Json }
import server/http
import server/saved_state { Tx }
import server/verbs

pub const analyst_rank = 1
pub const chief_rank = 2

pub table Role | rank: Int {
  official     | 0
  analyst      | analyst_rank
  chief        | chief_rank
}

pub Role is Json

pub fn role_of(rank: Int) -> Role {
  Role.all.first_where(role => role.rank == rank) else panic("every member was given a Role's rank")
}

// An analyst or the chief.
pub type Analyst = http.Staff<Text>
pub type Chief = verbs.HasRole<Text, chief_rank>

// A handler's caller has been checked already, but the proofs of `State.rules` see only the change.
pub fn require_role(tx: Tx, least: Role) {
  if tx.role < least.rank { fail error.forbidden() }
}
