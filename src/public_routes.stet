// What anyone may read. Each handler only passes on its question, so that the proof in secrecy.stet
// covers its reply. Put any new logic in public_replies.stet.
import time { YearMonth }
import server/http { Anyone, Request, Response }
import server/saved_state
import server/verbs { Verbs }
import ./categories { Code }
import ./state { ask }

pub fn add_routes(edit router: http.Router<Text>) {
  claim never uses saved_state.Store except [ask]

  router.read("GET /releases", list)
  router.read("GET /releases/:release", show)
  router.read("GET /releases/:release/categories/:code", show_history)
  router.read("GET /releases/:release/categories/:code/period", show_period)
  router.read("GET /releases/:release/categories/:code/revisions", show_revisions)
}

data Wanted is http.Query { from: Text = "" }

fn list(_: Anyone, request: Request, wanted: Wanted) -> Response {
  ask(request, :releases(wanted.from))
}

fn show(_: Anyone, request: Request, release: Str) -> Response { ask(request, :bulletin(release)) }

fn show_history(_: Anyone, request: Request, release: Str, code: Code) -> Response {
  ask(request, :history(release, code))
}

data Period is http.Query { from: YearMonth, to: YearMonth }

fn show_period(_: Anyone, request: Request, release: Str, code: Code, period: Period) -> Response {
  ask(request, :period(release, code, period.from, period.to))
}

fn show_revisions(_: Anyone, request: Request, release: Str, code: Code) -> Response {
  ask(request, :revisions(release, code))
}
