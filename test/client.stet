// Starts the built server and signs its members in, for the scripts in this folder.
import exec
import json { Json }
import settings
import web

data Login is Json { name: Text, password: Text }
data Session is Json { id: Text, token: Text }

const password = "a long password"

// Starts the server, and waits until it says that it's ready.
pub fn start() -> exec.Child {
  program = settings.program("PROGRAM") else panic("PROGRAM isn't set")
  options = exec.Start {
    output: :pipe,
    error: :inherit,
    overrides: exec.any_environment(),
    settings: [
      exec.EnvVar { name: "ADMIN_NAME", value: "admin" },
      exec.EnvVar { name: "ADMIN_PASSWORD", value: "a long password" },
    ],
  }

  :started(server) = exec.start(program, options) else panic("the server didn't start")
  if Exec.stream(server, :output)?.next() is none { panic("the server didn't start") }
  server
}

// A planner, a customs officer and a declarant.
pub fn appoint_all() -> (web.Client, web.Client, web.Client) {
  admin = enter("/login", "admin").1
  (appoint(admin, "planner"), appoint(admin, "customs"), appoint(admin, "declarant"))
}

// Returns the member's id, and a client that's signed in as them.
fn enter(path: Url, name: Str) -> (Text, web.Client) {
  url = settings.url("URL") else panic("URL isn't set")
  var api = web.Client { site: web.site(url), timeout: 2m }
  session = api.post_json<Session>(path, json.encode(Login { name, password }))
  api.auth = web.bearer_from_secret(copy session.token, url)
  (session.id, api)
}

fn appoint(admin: web.Client, role: Str) -> web.Client {
  (id, api) = enter("/join", role)
  body = json.object().put("role", role).finish()
  _ = admin.request("/members/{id}/role", web.Request { method: "PUT", body: :json(body) })
  api
}
