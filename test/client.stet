// Starts the built server and calls it, for the scripts in this folder.
import exec
import json { Json }
import settings
import tasks
import web

data Login is Json { name: Text, password: Text }
data Session is Json { id: Text, token: Text }
pub data Saved is Json { id: Text }

pub data NewWagon { number: Text, max_load_kg: Int, max_imbalance_kg: Int, tare_kg: Int = 0 }

pub data NewTrain is Json {
  name: Text,
  cutoff_at: Moment,
  departs_at: Moment,
  stops: List<Text>,
  wagons: List<NewWagon>,
  in_blocks: Bool = false,
  max_train_kg: Int? = none,
}

data Swap is Json { wagon: Text, replacement: NewWagon }

pub data NewContainer {
  number: Text,
  length: Text = "short",
  weight_kg: Int,
  needs_inspection: Bool = false,
}

data NewShipment is Json { destination: Text, containers: List<NewContainer> }

pub data Loaded { shipment: Text, weight_kg: Int, is_cleared: Bool }
pub data Wagon { max_load_kg: Int, max_imbalance_kg: Int, containers: List<Loaded> }
pub data Listed { shipment: Text }
pub data Block { destination: Text }

pub data WagonList is Json {
  stage: Text,
  revision: Int,
  train_kg: Int,
  blocks: List<Block> = [],
  wagons: List<Wagon>,
  standby: List<Listed>,
  left_behind: List<Listed>,
}

const password = "a long password"

// Starts the server, and waits until it says that it's ready.
pub fn start() -> exec.Child {
  program = settings.program("PROGRAM") else panic("PROGRAM isn't set")
  options = exec.Start {
    output: :pipe,
    error: :inherit,
    overrides: exec.any_environment(),
    settings: [
      exec.EnvVar { name: "ADMIN_NAME", value: "admin" },
      exec.EnvVar { name: "ADMIN_PASSWORD", value: "a long password" },
    ],
  }

  :started(server) = exec.start(program, options) else panic("the server didn't start")
  if Exec.stream(server, :output)?.next() is none { panic("the server didn't start") }
  server
}

// A planner, a customs officer and a declarant.
pub fn appoint_all() -> (web.Client, web.Client, web.Client) {
  admin = enter("/login", "admin").1
  (appoint(admin, "planner"), appoint(admin, "customs"), appoint(admin, "declarant"))
}

// Returns the member's id, and a client that's signed in as them.
fn enter(path: Url, name: Str) -> (Text, web.Client) {
  url = settings.url("URL") else panic("URL isn't set")
  var api = web.Client { site: web.site(url), timeout: 2m }
  session = api.post_json<Session>(path, json.encode(Login { name, password }))
  api.auth = web.bearer_from_secret(copy session.token, url)
  (session.id, api)
}

fn appoint(admin: web.Client, role: Str) -> web.Client {
  (id, api) = enter("/join", role)
  body = json.object().put("role", role).finish()
  _ = admin.request("/members/{id}/role", web.Request { method: "PUT", body: :json(body) })
  api
}

pub fn book(
  declarant: web.Client,
  train: Str,
  take containers: List<NewContainer>,
  destination: Str = "KZALA",
) -> Text {
  declarant.post_json<Saved>("/trains/{train}/shipments", json.encode(NewShipment {
    destination,
    containers,
  })).id
}

pub fn number(serial: Int) -> Text { "TEST{serial.zero_pad(7)}" }

pub fn swap_wagon(
  planner: web.Client,
  train: Str,
  wagon: Str,
  take replacement: NewWagon,
) -> WagonList {
  planner.post_json<WagonList>("/trains/{train}/swap", json.encode(Swap { wagon, replacement }))
}

// The wagon list of a train that was empty, once it's planned for the shipments that rolled onto
// it.
pub fn await_plan(planner: web.Client, train: Str) -> WagonList {
  for _ in 0..600 {
    list = planner.get_json<WagonList>("/trains/{train}/wagons")
    if list.wagons.any(it => not it.containers.is_empty()) { return list }
    _ = tasks.sleep(100ms)
  }

  panic("nothing got a place")
}
