// What the scenes do at the terminal, and how they read its replies.
import json
import server/scenarios { Reply, TestClient, anonymous, as_user }
import ../samples { number }

// Members

pub fn enter(path: Str, name: Str) -> TestClient {
  as_user(name).with_login(anonymous().post(path, "name={name}&password={name}+password", :form))
}

// Joins, and is given a role by the admin.
pub fn appoint(name: Str, role: Str) -> TestClient {
  joined = anonymous().post("/join", "name={name}&password={name}+password", :form)
  expect set_role(enter("/login", "admin"), joined.text_at("id"), role).text_at("role") == role
  as_user(name).with_login(joined)
}

// A planner, a customs officer and a declarant.
pub fn appoint_all() -> (TestClient, TestClient, TestClient) {
  (appoint("pat", "planner"), appoint("cy", "customs"), appoint("ann", "declarant"))
}

pub fn set_role(admin: TestClient, id: Str, role: Str) -> Reply {
  admin.put("/members/{id}/role", json.object().put("role", role).finish())
}

// Trains

// A train whose cutoff is `hours` from now. Each wagon takes 60 t, at most 5 t out of balance.
pub fn train_body(hours: Int, wagon_count: Int = 2, stops: [Str] = ["KZALA", "UZTAS"]) -> Text {
  cutoff = Clock.now() + 1h * hours
  train_body_at("T{hours}", cutoff, cutoff + 2h, wagon_count, stops)
}

fn train_body_at(
  name: Str,
  cutoff: Moment,
  departure: Moment,
  wagon_count: Int,
  stops: [Str],
) -> Text {
  wagons = List.filled_by(wagon_count, i => {
    "\{\"number\":\"W{i + 1}\",\"max_load_kg\":60000,\"max_imbalance_kg\":5000}"
  })

  times = "\"cutoff_at\":\"{cutoff}\",\"departs_at\":\"{departure}\""
  "\{\"name\":\"{name}\",{times},\"stops\":{json.encode(stops)},\"wagons\":[{wagons.join(",")}]}"
}

pub fn schedule(
  planner: TestClient,
  hours: Int,
  wagon_count: Int = 2,
  stops: [Str] = ["KZALA", "UZTAS"],
) -> Text {
  planner.post("/trains", train_body(hours, wagon_count, stops)).text_at("id")
}

// Like `schedule`, but each wagon has its own limits on load and balance, in tonnes.
pub fn schedule_mixed(planner: TestClient, hours: Int, limits: [(Int, Int)]) -> Text {
  var body = train_body(hours, limits.size)
  for at, (load, imbalance) in limits {
    body = body.replace(
      "W{at + 1}\",\"max_load_kg\":60000,\"max_imbalance_kg\":5000",
      "W{at + 1}\",\"max_load_kg\":{1000 * load},\"max_imbalance_kg\":{1000 * imbalance}",
    )
  }

  planner.post("/trains", body).text_at("id")
}

// A train that calls at A, B and C. `wagons` has the tonnes that each takes, and `options` has more
// fields of the body, each followed by a comma.
pub fn abc_body(wagons: [Int], options: Str, tare_kg: Int = 0, day: Int = 0) -> Text {
  cutoff = Moment.epoch() + 24h * (21_000 + day)
  var body = train_body_at("T", cutoff, cutoff + 2h, wagons.size, ["A", "B", "C"])
  for at, tonnes in wagons {
    body = body.replace(
      "W{at + 1}\",\"max_load_kg\":60000",
      "W{at + 1}\",\"tare_kg\":{tare_kg},\"max_load_kg\":{1000 * tonnes}",
    )
  }

  "\{{options}{body[1..]}"
}

pub fn schedule_abc(
  planner: TestClient,
  wagons: [Int],
  options: Str,
  tare_kg: Int = 0,
  day: Int = 0,
) -> Text {
  planner.post("/trains", abc_body(wagons, options, tare_kg, day)).text_at("id")
}

pub fn limit(max_train_kg: Int) -> Text { "\"max_train_kg\":{max_train_kg}," }

pub const in_blocks = `"in_blocks":true,`

// Like `schedule`, but its cutoff and departure are these hours of one day, so that trains can tie.
pub fn schedule_at(planner: TestClient, cutoff: Int, departure: Int, wagon_count: Int) -> Text {
  day = Moment.epoch() + 24h * 21_000
  body = train_body_at("T", day + 1h * cutoff, day + 1h * departure, wagon_count, ["KZALA"])
  planner.post("/trains", body).text_at("id")
}

// A wagon's load limit, balance limit and tare, in kg.
fn wagon_body(name: Str, figures: (Int, Int, Int)) -> Text {
  json.object()
    .put("number", name)
    .put("max_load_kg", figures.0)
    .put("max_imbalance_kg", figures.1)
    .put("tare_kg", figures.2)
    .finish()
}

// Like `schedule_abc`, but each wagon has its own figures.
pub fn schedule_wagons(
  planner: TestClient,
  wagons: [(Int, Int, Int)],
  options: Str = "",
  day: Int = 0,
) -> Text {
  listed = List.filled_by(wagons.size, at => wagon_body("W{at + 1}", wagons[at])).join(",")
  body = abc_body([], options, day: day).replace(`"wagons":[]`, "\"wagons\":[{listed}]")
  planner.post("/trains", body).text_at("id")
}

pub fn swap_body(wagon: Str, replacement: Str, tonnes: Int = 60, tare_kg: Int? = none) -> Text {
  var fields = json.object()
    .put("number", replacement)
    .put("max_load_kg", 1000 * tonnes)
    .put("max_imbalance_kg", 5000)
  if tare_kg is some(kg) { fields = fields.put("tare_kg", kg) }
  json.object().put("wagon", wagon).object("replacement", fields).finish()
}

pub fn swap_wagon(
  client: TestClient,
  train: Str,
  wagon: Str,
  replacement: Str,
  tonnes: Int = 60,
  tare_kg: Int? = none,
) -> Reply {
  client.post("/trains/{train}/swap", swap_body(wagon, replacement, tonnes, tare_kg))
}

pub fn swap_for(planner: TestClient, train: Str, wagon: Str, figures: (Int, Int, Int)) -> Reply {
  body = "\{\"wagon\":\"{wagon}\",\"replacement\":{wagon_body("X", figures)}}"
  planner.post("/trains/{train}/swap", body)
}

// Shipments

fn container(serial: Int, length: Str, tonnes: Int) -> Text {
  json.object()
    .put("number", number(serial))
    .put("length", length)
    .put("weight_kg", tonnes * 1000)
    .finish()
}

pub fn short(serial: Int, tonnes: Int) -> Text { container(serial, "short", tonnes) }

pub fn long(serial: Int, tonnes: Int = 25) -> Text { container(serial, "long", tonnes) }

pub fn inspected(serial: Int) -> Text { long(serial).replace("}", `,"needs_inspection":true}`) }

pub fn book(declarant: TestClient, train: Str, containers: [Text], to: Str = "KZALA") -> Reply {
  declarant.post(
    "/trains/{train}/shipments",
    "\{\"destination\":\"{to}\",\"containers\":[{containers.join(",")}]}",
  )
}

// Books containers, and has customs clear them all.
pub fn book_cleared(
  declarant: TestClient,
  officer: TestClient,
  train: Str,
  containers: [Text],
  to: Str = "KZALA",
) -> Reply {
  booking = book(declarant, train, containers, to)
  for at in 0..containers.size {
    expect decide(officer, booking, serial_at(booking, "containers.{at}"), "clear").status() == 200
  }

  booking
}

// The shipment that `booking` made, as it is now.
pub fn latest(client: TestClient, booking: Reply) -> Reply {
  client.get("/shipments/{booking.text_at("id")}")
}

pub fn cancel(client: TestClient, booking: Reply) -> Reply {
  client.post("/shipments/{booking.text_at("id")}/cancel", "")
}

// Customs

pub fn decide(officer: TestClient, booking: Reply, serial: Int, decision: Str) -> Reply {
  path = "/shipments/{booking.text_at("id")}/containers/{number(serial)}/customs"
  officer.post(path, json.object().put("decision", decision).finish())
}

// A slot of one hour, which starts `hours` from now.
pub fn add_slot(officer: TestClient, hours: Int, capacity: Int) -> Reply {
  starts = Clock.now() + 1h * hours
  body = json.object().put("starts_at", "{starts}").put("ends_at", "{starts + 1h}")
  officer.post("/slots", body.put("capacity", capacity).finish())
}

// The slot of the shipment's first container, as it is now.
pub fn slot_of(client: TestClient, booking: Reply) -> Text {
  latest(client, booking).text_at("containers.0.slot.id")
}

// Wagon lists

// The serial numbers of the containers on each wagon.
pub fn loads(planner: TestClient, train: Str) -> List<List<Int>> {
  list = planner.get("/trains/{train}/wagons")
  List.filled_by(list.int_at("wagons.size"), wagon => {
    List.filled_by(list.int_at("wagons.{wagon}.containers.size"), at => {
      serial_at(list, "wagons.{wagon}.containers.{at}")
    })
  })
}

fn serial_at(reply: Reply, path: Str) -> Int {
  reply.text_at("{path}.number")[4..].to_int() else panic("it's a serial number")
}

pub fn wagon_numbers(list: Reply) -> List<Text> {
  List.filled_by(list.int_at("wagons.size"), at => list.text_at("wagons.{at}.number"))
}

pub fn train_kg(planner: TestClient, train: Str) -> Int {
  planner.get("/trains/{train}/wagons").int_at("train_kg")
}

pub fn blocks_on(planner: TestClient, train: Str) -> List<Text> {
  list = planner.get("/trains/{train}/wagons")
  List.filled_by(list.int_at("blocks.size"), at => {
    names = ["destination", "first_wagon", "last_wagon"].map(it => list.text_at("blocks.{at}.{it}"))
    totals = ["containers", "load_kg"].map(it => list.int_at("blocks.{at}.{it}"))
    "{names.join(" ")} {totals[0]} {totals[1]}"
  })
}

// Why each shipment was left behind, oldest first.
pub fn reasons(list: Reply) -> List<Text> {
  List.filled_by(list.int_at("left_behind.size"), at => list.text_at("left_behind.{at}.reason"))
}
