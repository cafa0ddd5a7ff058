// Who may do what. Each role includes the ones below it.
import server/http

pub const analyst_rank = 1
pub const chief_rank = 2

// An analyst or the chief.
pub type Analyst = http.Staff<Text>
