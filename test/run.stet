// Runs the longest train through the built server, on real sockets and files: a full standby list,
// the largest shipment, a kill, and a cutoff that rolls most of it forward.
import exec
import json { Json }
import settings
import web

data Login is Json { name: Text, password: Text }
data Session is Json { id: Text, token: Text }
data Saved is Json { id: Text }

data NewWagon { number: Text, max_load_kg: Int, max_imbalance_kg: Int }

data NewTrain is Json {
  name: Text,
  cutoff_at: Moment,
  departs_at: Moment,
  stops: List<Text>,
  wagons: List<NewWagon>,
}

data NewSlot is Json { starts_at: Moment, ends_at: Moment, capacity: Int }

data NewContainer {
  number: Text,
  length: Text = "short",
  weight_kg: Int,
  needs_inspection: Bool = false,
}

data NewShipment is Json { destination: Text = "KZALA", containers: List<NewContainer> }

data Loaded { weight_kg: Int, is_cleared: Bool }
data Wagon { max_load_kg: Int, max_imbalance_kg: Int, containers: List<Loaded> }
data Listed { shipment: Text }
data WagonList is Json { wagons: List<Wagon>, standby: List<Listed>, left_behind: List<Listed> }

const password = "a long password"

// Starts the server, and waits until it says that it's ready.
fn start() -> exec.Child {
  program = settings.program("PROGRAM") else panic("PROGRAM isn't set")
  options = exec.Start {
    output: :pipe,
    error: :inherit,
    overrides: exec.any_environment(),
    settings: [
      exec.EnvVar { name: "ADMIN_NAME", value: "admin" },
      exec.EnvVar { name: "ADMIN_PASSWORD", value: "a long password" },
    ],
  }

  :started(server) = exec.start(program, options) else panic("the server didn't start")
  if Exec.stream(server, :output)?.next() is none { panic("the server didn't start") }
  server
}

// Returns the member's id, and a client that's signed in as them.
fn enter(path: Url, name: Str) -> (Text, web.Client) {
  url = settings.url("URL") else panic("URL isn't set")
  var api = web.Client { site: web.site(url) }
  session = api.post_json<Session>(path, json.encode(Login { name, password }))
  api.auth = web.bearer_from_secret(copy session.token, url)
  (session.id, api)
}

fn appoint(admin: web.Client, role: Str) -> web.Client {
  (id, api) = enter("/join", role)
  body = json.object().put("role", role).finish()
  _ = admin.request("/members/{id}/role", web.Request { method: "PUT", body: :json(body) })
  api
}

// No two of its wagons have the same limits.
fn schedule(planner: web.Client, wait: Duration) -> Text {
  at = Clock.now() + wait
  wagons = List.filled_by(80, i => NewWagon {
    number: "W{i}",
    max_load_kg: 60_000 + i,
    max_imbalance_kg: 4_000 - i,
  })

  train = NewTrain { name: "Longest", cutoff_at: at, departs_at: at, stops: ["KZALA"], wagons }
  planner.post_json<Saved>("/trains", json.encode(train)).id
}

fn book(declarant: web.Client, train: Str, take containers: List<NewContainer>) -> Text {
  declarant.post_json<Saved>("/trains/{train}/shipments", json.encode(NewShipment {
    containers,
  })).id
}

fn number(serial: Int) -> Text { "TEST{serial.zero_pad(7)}" }

fn check_full(list: WagonList) {
  for wagon in list.wagons {
    [front, rear] = wagon.containers else panic("a wagon isn't full")
    if front.weight_kg + rear.weight_kg > wagon.max_load_kg { panic("a wagon is overloaded") }
    if (front.weight_kg - rear.weight_kg).abs() > wagon.max_imbalance_kg {
      panic("a wagon is unbalanced")
    }
  }
}

fn main() {
  var server = start()
  admin = enter("/login", "admin").1
  (planner, officer, declarant) =
    (appoint(admin, "planner"), appoint(admin, "customs"), appoint(admin, "declarant"))
  (first, second) = (schedule(planner, 10h), schedule(planner, 20h))

  // The largest shipment fills the first train, and is never cleared.
  slot = NewSlot { starts_at: Clock.now() + 1h, ends_at: Clock.now() + 2h, capacity: 160 }
  _ = officer.post_json<Saved>("/slots", json.encode(slot))
  _ = book(declarant, first, List.filled_by(160, i => NewContainer {
    number: number(i),
    weight_kg: 9_000 + 100 * i,
    needs_inspection: true,
  }))

  // As many stand by, each cleared, and each too heavy to ride alone.
  for serial in 160..320 {
    id = book(declarant, first, [
      NewContainer { number: number(serial), weight_kg: 10_000 + serial * 37 % 160 * 100 },
    ])
    _ = officer.post_json<Saved>(
      "/shipments/{id}/containers/{number(serial)}/customs",
      `{"decision":"clear"}`,
    )
  }

  before = planner.get_json<WagonList>("/trains/{first}/wagons")
  if before.standby.size != 160 { panic("the wrong shipments stand by") }
  _ = exec.stop(server, :kill, 0s)
  server = start()
  if planner.get_json<WagonList>("/trains/{first}/wagons") != before { panic("the plan is lost") }

  final = planner.post_json<WagonList>("/trains/{first}/close", "\{}")
  check_full(final)
  if not final.wagons.all(wagon => wagon.containers.all(it => it.is_cleared)) {
    panic("a container isn't cleared")
  }

  if final.left_behind.size != 1 { panic("the wrong shipments are left behind") }
  check_full(planner.get_json<WagonList>("/trains/{second}/wagons"))

  _ = planner.post_json<WagonList>("/trains/{first}/depart", "\{}")
  if exec.stop(server, :term, 10s) is not :exited(0) { panic("the server didn't stop cleanly") }
}
