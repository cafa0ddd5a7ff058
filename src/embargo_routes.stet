// The routes that prepare a release, and handle it until it's published.
import error
import json { Json }
import time { YearMonth }
import server/http { Request, Response, SignedIn }
import server/jobs
import server/members { Members }
import server/rules
import server/verbs { Verbs }
import ./access { Analyst, Chief, Role }
import ./draft { Removals }
import ./embargo { Minutes, Pending }
import ./preparing
import ./release { Note, Release }
import ./state { State, database }

pub fn add_routes(edit router: http.Router<Text>) {
  router.read("GET /embargo", list)
  router.write("DELETE /embargo/:id", withdraw)
  router.write("PUT /embargo/:id/schedule", schedule)
  router.write("PUT /embargo/:id/officials/:person", name_official)
  router.write("DELETE /embargo/:id/officials/:person", remove_official)
  router.write("POST /embargo/:id/look", look)
  router.read("GET /access-log", access_log)
  router.with(preparing.route_limits, group => group.write("POST /embargo", prepare))
}

// Starts the job that publishes each release when it's due. Nothing else publishes one.
pub fn add_publisher(edit router: http.Router<Text>) {
  router.background(() => {
    jobs.when_due(database, state => state.embargo.pending.times(it => it.due), State.publish)
  })
}

fn name_of(people: Members, id: Str) -> Text {
  people.get(id)?.name else panic("an account is never removed")
}

data Named { person: Text, name: Text, minutes_before: Minutes, opens_at: Moment? }

data Status is Json {
  id: Text,
  month: YearMonth,
  prepared_by: Text,
  prepared_at: Moment,
  publish_at: Moment?,
  officials: List<Named>,
}

fn status_of(people: Members, id: Str, pending: Pending) -> Status {
  Status {
    id,
    month: pending.month,
    prepared_by: name_of(people, pending.prepared_by),
    prepared_at: pending.prepared_at,
    publish_at: pending.publish_at,
    officials: pending.officials.map((person, minutes_before) => {
      Named {
        person,
        name: name_of(people, person),
        minutes_before,
        opens_at: pending.opens_to(person),
      }
    }),
  }
}

data Statuses is Json { releases: List<Status> }

fn list(caller: SignedIn<Text>) -> Statuses {
  all = database.state().embargo.pending.all().to_list()
  rows = all.filter(((_, pending)) => pending.is_known_to(caller.id, caller.role))
  people = database.members()
  Statuses { releases: rows.map(((id, pending)) => status_of(people, id, pending)) }
}

data Preparation is Json {
  month: YearMonth,
  note: Note = "",
  estimate: Bool = false,
  replaces: Text? = none,
}

// A repeat is answered first, since by now the work may be refused, or run out of memory. The
// figures are worked out before the write, so that other writers don't wait.
fn prepare(caller: Analyst, request: Request, form: Preparation) -> Response {
  if reply_to_repeat(caller, request) is some(reply) { return reply }
  prepared = database.read(request, state => work_out(state, form)) catch refusal {
    // The request that this one repeats may have been saved meanwhile.
    return reply_to_repeat(caller, request) else fail refusal
  }

  database.write(request, caller, (state, tx) => {
    prepared.require_not_overtaken(state)
    id = match form.replaces {
      some(old_id) => state.embargo.replace(edit tx, old_id, prepared.release)
      none => state.embargo.add(edit tx, prepared.release)
    }

    http.json_of(201, status_of(tx.members, id, error.found(state.embargo.pending.get(id))))
  })
}

// Returns none unless the request is a repeat. Only a write can tell, so this makes an empty one.
fn reply_to_repeat(caller: Analyst, request: Request) -> Response? {
  _ = try request.header("idempotency-key")
  reply = database.write(request, caller, (_, tx) => {
    // This 404 is never sent. The store lets a request write again only after it has rolled back
    // and refused, and that also leaves the key unused.
    tx.rollback()
    http.empty(404)
  })

  if reply.is_repeat { reply } else { none }
}

// A release that isn't saved yet, with how things stood at the moment that it was worked out from.
data Prepared { release: Release, latest_number: Int, removals: Removals }

fn work_out(state: State, form: Preparation) -> Prepared {
  Preparation { month, note, estimate, replaces } = form
  if replaces is some(old_id) { state.embargo.check_before_preparing(old_id, month) }
  Prepared {
    release: preparing.prepare(state.draft, state.archive.latest(), month, note, estimate),
    latest_number: state.archive.latest_number(),
    removals: state.draft.removals_so_far(),
  }
}

// Its account has to be against the latest release, and the draft has to keep its prices.
fn Prepared.require_not_overtaken(self, state: State) {
  if state.archive.latest_number() != @latest_number {
    fail error.conflict("a release was published meanwhile, so try again", code: "overtaken")
  }

  if state.draft.has_removed_price_of(@release, @removals) {
    fail error.conflict("a price that it uses was removed meanwhile", code: "overtaken")
  }
}

fn withdraw(caller: Analyst, request: Request, id: Str) -> Response {
  database.write(request, caller, (state, tx) => {
    state.embargo.withdraw(tx, id)
    http.empty(204)
  })
}

data Schedule is Json { publish_at: Moment }

fn schedule(chief: Chief, request: Request, id: Str, form: Schedule) -> Response {
  database.write(request, chief.caller, (state, tx) => {
    access.require_role(tx, :chief)
    state.embargo.schedule(tx, id, form.publish_at)
    http.empty(204)
  })
}

data EarlyAccess is Json { minutes_before: Minutes }

fn name_official(
  chief: Chief,
  request: Request,
  id: Str,
  person: Str,
  form: EarlyAccess,
) -> Response {
  database.write(request, chief.caller, (state, tx) => {
    access.require_role(tx, :chief)

    // Until an invitation is accepted, anyone who has its code could become that official.
    member = error.found(tx.members.get(person))
    if access.role_of(member.role) is not :official or member.invited or member.disabled {
      fail error.conflict("only an active official can be named", code: "not_an_official")
    }

    state.embargo.name_official(id, person, form.minutes_before)
    http.empty(204)
  })
}

fn remove_official(chief: Chief, request: Request, id: Str, person: Str) -> Response {
  database.write(request, chief.caller, (state, tx) => {
    access.require_role(tx, :chief)
    state.embargo.remove_official(id, person)
    http.empty(204)
  })
}

// A repeated idempotency key would get the stored figures with no check and no entry in the log.
fn look(caller: SignedIn<Text>, request: Request, id: Str) -> Response {
  database.write(request, rules.caller(caller).ignore_idempotency_key(), (state, tx) => {
    http.json_of(200, state.embargo.look(tx, id))
  })
}

data Wanted is http.Query { from: Text = "" }

data LogEntry {
  release: Text,
  month: YearMonth,
  person: Text,
  name: Text,
  role: Role,
  at: Moment,
  number: Int?,
}

data LogPage is Json { looks: List<LogEntry>, next: Text? }

fn access_log(_: Chief, request: Request, wanted: Wanted) -> LogPage {
  page = database.read(request, state => {
    state.embargo.log.all()
      .reversed()
      .page(wanted.from, 200, (_, entry) => { (entry, state.archive.number_of(entry.release)) })
  })

  people = database.members()
  looks = page.items.map(((entry, number)) => {
    embargo.Look { release, month, person, role, at } = entry
    LogEntry { release, month, person, name: name_of(people, person), role, at, number }
  })

  LogPage { looks, next: page.next }
}
