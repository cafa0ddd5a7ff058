// Who may do what. Each role includes the ones below it.
import json { Json }
import server/http
import server/verbs

pub const analyst_rank = 1
pub const chief_rank = 2

pub table Role | rank: Int {
  official     | 0
  analyst      | analyst_rank
  chief        | chief_rank
}

pub Role is Json

pub fn role_of(rank: Int) -> Role {
  Role.all.first_where(role => role.rank == rank) else panic("every member was given a Role's rank")
}

// An analyst or the chief.
pub type Analyst = http.Staff<Text>
pub type Chief = verbs.HasRole<Text, chief_rank>
