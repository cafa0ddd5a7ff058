// Invitations, roles and signing in. chiefs.tests has the rules about chiefs.
import json
import server/scenarios { TestClient, anonymous, wait }
import ./testing/office { hire, invitation_by, join_by, put_category, try_to_log_in, with_server }

with scenarios

test "an analyst may draft, an official may not, and only the chief invites" {
  with_server(() => {
    chief = office.log_in("chief")
    (ann, minister) = (hire(chief, "ann", "analyst"), hire(chief, "minister", "official"))
    expect put_category(ann.client, "food", "group", "all").status() == 204
    expect put_category(minister.client, "fuel", "group", "all").status() == 403
    expect invitation_by(ann.client, "bo", "analyst").status() == 403
    expect invitation_by(chief, "bo", "chief").status() == 400
    expect invitation_by(chief, "ann", "official").status() == 409
    expect chief.get("/people").int_at("people.size") == 3
  })
}

test "an invitation works once, and not after a dismissal" {
  with_server(() => {
    chief = office.log_in("chief")
    first = invitation_by(chief, "ann", "analyst")
    expect join_by(first) == 204
    again = json.object().put("code", first.text_at("code")).put("password", "another password")
    expect anonymous().post("/join", again.finish()).status() == 403

    second = invitation_by(chief, "bo", "analyst")
    expect chief.delete("/people/{second.text_at("id")}").status() == 204
    expect join_by(second) == 403
  })
}

test "an invitation lasts a week, and can then be made again under the same name" {
  with_server(() => {
    chief = office.log_in("chief")
    (ann, bo) = (invitation_by(chief, "ann", "analyst"), invitation_by(chief, "bo", "analyst"))
    wait(167h)
    expect join_by(ann) == 204
    wait(2h)
    expect join_by(bo) == 403
    expect join_by(invitation_by(office.log_in("chief"), "bo", "analyst")) == 204
  })
}

test "a dismissed analyst is locked out at once" {
  with_server(() => {
    chief = office.log_in("chief")
    ann = hire(chief, "ann", "analyst")
    expect chief.delete("/people/{ann.id}").status() == 204
    expect put_category(ann.client, "food", "group", "all").status() == 401
    expect chief.delete("/people/nobody").status() == 404
  })
}

test "a password can be changed" {
  with_server(() => {
    change = `{"old_password":"chief's password","new_password":"a better password"}`
    expect office.log_in("chief").post("/password", change).status() == 200
    login = anonymous().post("/login", `{"name":"chief","password":"a better password"}`)
    expect login.status() == 200
  })
}

fn draft_statuses(sessions: [TestClient]) -> List<Int> {
  sessions.map(session => session.get("/draft").status())
}

test "signing out ends one session, and a new password ends them all" {
  with_server(() => {
    first = hire(office.log_in("chief"), "ann", "analyst").client
    (second, third) = (office.log_in("ann"), office.log_in("ann"))
    expect first.post("/logout", "").status() == 204
    expect draft_statuses([first, second, third]) == [401, 200, 200]

    wrong = `{"old_password":"not her password","new_password":"a better password"}`
    expect second.post("/password", wrong).status() == 403
    expect draft_statuses([second, third]) == [200, 200]

    right = `{"old_password":"ann's password","new_password":"a better password"}`
    changed = second.post("/password", right)
    expect changed.status() == 200
    expect draft_statuses([anonymous().with_login(changed), second, third]) == [200, 401, 401]
    expect try_to_log_in("ann").status() == 401
    login = anonymous().post("/login", `{"name":"ann","password":"a better password"}`)
    expect login.status() == 200
  })
}
