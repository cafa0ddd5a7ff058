// Starts the built server, and sends it requests. A script starts in an empty folder, with the
// program's path in PROGRAM and its address in URL.
import exec
import json
import settings
import tasks
import web

const password = "a long password"

pub fn check(holds: Bool, what: Str) {
  if not holds { panic("it isn't true that {what}") }
}

// Starts the server, under any limit in SERVER_MEMORY, and waits until it says that it's ready.
pub fn start(folder: Setting) -> exec.Child {
  program = settings.program("PROGRAM") else panic("PROGRAM isn't set")
  var options = exec.Start {
    output: :pipe,
    overrides: exec.any_environment(),
    settings: [
      exec.EnvVar { name: "DATA", value: folder },
      exec.EnvVar { name: "CHIEF_NAME", value: "chief" },
      exec.EnvVar { name: "CHIEF_PASSWORD", value: password },
    ],
  }

  if settings.text("SERVER_MEMORY") is some(limit) {
    options.settings.push(exec.EnvVar { name: "STET_MEMORY", value: limit })
  }

  :started(server) = exec.start(program, options) else panic("the server didn't start")
  if Exec.stream(server, :output)?.next() is none { panic("the server didn't start") }
  server
}

pub fn stop(take server: exec.Child) {
  check(exec.stop(server, :term, 30s) is :exited(0), "the server stops cleanly")
}

// Returns the public's client, and the chief's.
pub fn connect() -> (web.Client, web.Client) {
  url = settings.url("URL") else panic("URL isn't set")
  public = web.Client { site: web.site(url), timeout: 120s }
  var chief = copy public
  login = json.object().put("name", "chief").put("password", password).finish()
  token = json.parse(send(public, "POST", "/login", login)).at("token").text()
  chief.auth = web.bearer_from_secret(copy token, url)
  (public, chief)
}

// Fails unless the status is a 2xx.
pub fn send(api: web.Client, method: Str, path: Url, body: json.Whole) -> List<u8> {
  api.request(path, web.Request { method, body: :json(body) }).body
}

pub fn read(api: web.Client, path: Url) -> json.Doc { json.parse(api.get(path).body) }

// Returns the release's id.
pub fn prepare(api: web.Client, month: Str, estimate: Bool, replaces: Text? = none) -> Text {
  form = json.object().put("month", month).put("estimate", estimate).put("replaces", replaces)
  started = Clock.now()
  prepared = send(api, "POST", "/embargo", form.finish())
  Log.line("prepared in {Clock.now() - started}")
  json.parse(prepared).at("id").text()
}

pub fn publish_prepared(api: web.Client, id: Str, most_delay: Duration) {
  publish_at = Clock.now() + 3s
  _ = send(
    api,
    "PUT",
    "/embargo/{id}/schedule",
    json.object().put("publish_at", publish_at).finish(),
  )
  while read(api, "/embargo").at("releases").items().count() > 0 {
    check(Clock.now() < publish_at + most_delay, "it's published")
    _ = tasks.sleep(20ms)
  }

  Log.line("published {Clock.now() - publish_at} after its time")
}
