// People and their passwords. Nobody signs up by themselves: the chief invites them, and they
// choose their own password, so that a name in the access log means that person.
import error
import json { Json }
import server/account { Password }
import server/auth
import server/http { Anyone, NoLimit, Request, Response, SignedIn }
import server/members
import server/password_reset
import server/saved_state { Tx }
import server/verbs { Verbs }
import ./access { Chief, Role }
import ./state { database }

pub fn add_routes(edit router: http.Router<Text>) {
  router.read("GET /people", list)
  router.write("POST /people", invite)
  router.write("DELETE /people/:id", dismiss)
  router.write("POST /logout", log_out)

  // These hash a password, so they get a longer time limit. server/members limits how often
  // they're called.
  router.with(members.slow, group => {
    group.write("POST /join", join)
    group.write("POST /login", log_in)
    group.write("POST /password", change_password)
  })
}

type Standing = invited | active | dismissed
data Person is Json { id: Text, name: Text, role: Role, standing: Standing }
data People is Json { people: List<Person> }

fn person(member: members.Member) -> Person {
  standing: Standing = if member.disabled {
    :dismissed
  } else if member.invited {
    :invited
  } else {
    :active
  }

  Person { id: member.id, name: member.name, role: access.role_of(member.role), standing }
}

fn list(_: Chief) -> People {
  People { people: database.members().list().items.map(person) }
}

// A chief comes only from the server's settings, so that a stolen session can't make another.
type InvitedRole = official | analyst
data Invitation is Json { name: Text, role: InvitedRole }

// The response has the code for the chief to hand over. This is the only time that it's shown.
fn invite(chief: Chief, request: Request, form: Invitation) -> Response {
  role: Role = match form.role {
    :official => :official
    :analyst => :analyst
  }

  code = auth.new_token()
  response = database.write(request, chief.caller, (_, tx) => {
    permission = members.allowed_by_app()
    member = password_reset.invite_by_hand(edit tx, form.name, code, permission, database)
    members.set_role(edit tx, member.id, role.rank, permission, database)
    http.json_of(201, Person { id: member.id, name: member.name, role, standing: :invited })
  })

  response.with_token("code", code)
}

fn dismiss(chief: Chief, request: Request, id: Str) -> Response {
  database.write(request, chief.caller, (state, tx) => {
    dismiss_member(edit tx, state.appointed, id)
    http.empty(204)
  })
}

// The account is kept, so that its name can't pass to someone else.
fn dismiss_member(edit tx: Tx, appointed: [Text], id: Str) {
  // Whoever asks, the chief who was appointed last stays.
  claim if last_chief((old tx).members.list().items, appointed) is some(last)
      and last == id
      and (old tx).members.get(id)?.role == access.chief_rank {
    fails
  }

  claim before members.disable(_, dismissed, _, _) { dismissed == id }

  member = error.found(tx.members.get(id))
  if id == tx.user_id {
    fail error.conflict("you can't dismiss yourself", code: "yourself")
  }

  if member.role == access.chief_rank {
    require_earlier(chiefs_in_order(tx.members.list().items, appointed), id, tx.user_id)
    if not member.disabled { end_invitations(edit tx) }
  }

  members.disable(edit tx, id, members.allowed_by_app(), database)
}

spec fn last_chief(people: [members.Member], appointed: [Text]) -> Text? {
  appointed.last() else people.last_where(member => member.role == access.chief_rank)?.id
}

// Every chief's id, earliest first. The list of members follows the clock, which can be set back,
// so it orders only the chiefs from before appointments were saved.
fn chiefs_in_order(people: [members.Member], appointed: [Text]) -> List<Text> {
  claim result.last() == last_chief(people, appointed)

  chiefs = people.filter(member => member.role == access.chief_rank).map(member => member.id)
  chiefs.filter(id => not appointed.has(id)) + appointed
}

// A chief whose password was stolen mustn't be able to dismiss their replacement.
fn require_earlier(chiefs: [Text], dismissed: Str, by: Str) {
  // Nobody can dismiss the last chief, who can dismiss any other.
  claim if chiefs.last() is some(last) and last == dismissed { fails }
  claim if chiefs.last() is some(last)
      and last == by
      and by != dismissed
      and chiefs.has(dismissed) {
    succeeds
  }

  is_earlier =
    chiefs.find_last_where(id => id == dismissed) is some(at) and chiefs[at + 1..].has(by)
  if not is_earlier {
    fail error.forbidden("that chief was appointed after you", code: "later_chief")
  }
}

// A chief who leaves may have kept the codes that they were to hand over. Ending a member's
// sessions ends their code too.
fn end_invitations(edit tx: Tx) {
  for invitee in tx.members.list().items.filter(member => member.invited) {
    members.end_sessions(edit tx, invitee.id, members.allowed_by_app(), database)
  }
}

data Acceptance is Json { code: Text, password: Password }

fn join(_: Anyone<NoLimit>, request: Request, form: Acceptance) -> Response {
  password_reset.finish(request, form.code, form.password, database, (_, _) => http.empty(204))
}

fn log_in(_: Anyone<NoLimit>, request: Request) -> Response {
  members.log_in_by_name(request, database)
}

fn log_out(caller: SignedIn<Text>, request: Request) -> Response {
  members.log_out(request, caller, database)
}

data PasswordChange is Json { old_password: Password, new_password: Password }

fn change_password(caller: SignedIn<Text>, request: Request, form: PasswordChange) -> Response {
  members.new_password(
    request,
    caller,
    form.old_password,
    form.new_password,
    database,
    (_, member) => { http.json_of(200, person(member)) },
  )
}
