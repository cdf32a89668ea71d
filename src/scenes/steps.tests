// What the scenes do at the terminal, and how they read its replies. Weights are in kilograms.
import json { Json }
import time
import server/scenarios { Reply, TestClient, anonymous, as_user, wait }
import ../samples { number }

// Members

pub fn enter(path: Str, name: Str) -> TestClient {
  as_user(name).with_login(anonymous().post(path, "name={name}&password={name}+password", :form))
}

// Joins, and is given a role by the admin.
pub fn appoint(name: Str, role: Str) -> TestClient {
  joined = anonymous().post("/join", "name={name}&password={name}+password", :form)
  expect set_role(enter("/login", "admin"), joined.text_at("id"), role).text_at("role") == role
  as_user(name).with_login(joined)
}

// A planner, a customs officer and a declarant.
pub fn appoint_all() -> (TestClient, TestClient, TestClient) {
  (appoint("pat", "planner"), appoint("cy", "customs"), appoint("ann", "declarant"))
}

pub fn set_role(admin: TestClient, id: Str, role: Str) -> Reply {
  admin.put("/members/{id}/role", json.object().put("role", role).finish())
}

// Times

// This many hours after 09:00 on the day that every scene begins, which is just before its start.
pub fn hour(hours: Int) -> Moment {
  (time.parse("2027-03-01T09:00:00Z") else panic("it's a time")) + 1h * hours
}

pub fn wait_until(moment: Moment) { wait(moment - Clock.now()) }

// Trains

// A train's wagons are W1, W2 and so on, unless they're given numbers.
pub data NewWagon is Json {
  number: Text? = none,
  max_load_kg: Int,
  max_imbalance_kg: Int,
  tare_kg: Int? = none,
}

pub fn wagon(
  max_load_kg: Int = 60_000,
  max_imbalance_kg: Int = 5_000,
  tare_kg: Int? = none,
) -> NewWagon {
  NewWagon { max_load_kg, max_imbalance_kg, tare_kg }
}

pub fn plain(count: Size, tare_kg: Int? = none) -> List<NewWagon> {
  List.filled(count, wagon(tare_kg: tare_kg))
}

// Its times are hours, and it leaves two hours after its cutoff unless it has a `departure`.
pub data NewTrain {
  cutoff: Int = 10,
  departure: Int? = none,
  stops: List<Text> = ["A", "B", "C"],
  wagons: List<NewWagon> = plain(2),
  in_blocks: Bool = false,
  max_train_kg: Int? = none,
}

// It leaves out the options that the train doesn't use, as a caller may.
pub fn post_train(client: TestClient, train: NewTrain = NewTrain {}) -> Reply {
  var wagons = copy train.wagons
  for at, edit it in wagons { it.number = it.number else "W{at + 1}" }
  var body = json.object()
    .put("name", "T{train.cutoff}")
    .put("cutoff_at", hour(train.cutoff))
    .put("departs_at", hour(train.departure else (train.cutoff + 2)))
    .put("stops", train.stops)
    .put("wagons", wagons)
  if train.in_blocks { body = body.put("in_blocks", true) }
  if train.max_train_kg is some(kg) { body = body.put("max_train_kg", kg) }
  client.post("/trains", body.finish())
}

// Returns the train's id.
pub fn schedule(planner: TestClient, train: NewTrain = NewTrain {}) -> Text {
  post_train(planner, train).text_at("id")
}

pub fn close(client: TestClient, train: Str) -> Reply { client.post("/trains/{train}/close", "") }

pub fn swap_wagon(
  client: TestClient,
  train: Str,
  old_number: Str,
  new_number: Str,
  replacement: NewWagon = wagon(),
) -> Reply {
  body = json.object()
    .put("wagon", old_number)
    .put("replacement", NewWagon { ..replacement, number: new_number })
  client.post("/trains/{train}/swap", body.finish())
}

// Shipments

pub data NewContainer is Json {
  number: Text,
  length: Text,
  weight_kg: Int,
  needs_inspection: Bool? = none,
}

pub fn short(serial: Int, weight_kg: Int) -> NewContainer {
  NewContainer { number: number(serial), length: "short", weight_kg }
}

pub fn long(serial: Int, weight_kg: Int = 25_000) -> NewContainer {
  NewContainer { number: number(serial), length: "long", weight_kg }
}

pub fn inspected(serial: Int, weight_kg: Int = 25_000) -> NewContainer {
  NewContainer { ..long(serial, weight_kg), needs_inspection: true }
}

pub fn book(declarant: TestClient, train: Str, containers: [NewContainer], to: Str = "A") -> Reply {
  body = json.object().put("destination", to).put("containers", containers)
  declarant.post("/trains/{train}/shipments", body.finish())
}

// Books containers, and has customs clear them all.
pub fn book_cleared(
  declarant: TestClient,
  officer: TestClient,
  train: Str,
  containers: [NewContainer],
  to: Str = "A",
) -> Reply {
  booking = book(declarant, train, containers, to)
  for at in 0..containers.size {
    expect decide(officer, booking, serial_at(booking, "containers.{at}"), "clear").status() == 200
  }

  booking
}

// The shipment that `booking` made, as it is now.
pub fn latest(client: TestClient, booking: Reply) -> Reply {
  client.get("/shipments/{booking.text_at("id")}")
}

// The shipment's train, and why it stands by for it, or else its status.
pub fn standing(client: TestClient, booking: Reply) -> (Text, Text) {
  shipment = latest(client, booking)
  status = shipment.text_at("status")
  (
    shipment.text_at("train"),
    if status == "standby" { shipment.text_at("standby_reason") } else { status },
  )
}

pub fn cancel(client: TestClient, booking: Reply) -> Reply {
  client.post("/shipments/{booking.text_at("id")}/cancel", "")
}

// Customs

pub fn decide(officer: TestClient, booking: Reply, serial: Int, decision: Str) -> Reply {
  path = "/shipments/{booking.text_at("id")}/containers/{number(serial)}/customs"
  officer.post(path, json.object().put("decision", decision).finish())
}

// A slot of one hour.
pub fn add_slot(officer: TestClient, start: Int, capacity: Int) -> Reply {
  body = json.object().put("starts_at", hour(start)).put("ends_at", hour(start + 1))
  officer.post("/slots", body.put("capacity", capacity).finish())
}

// The slot of the shipment's first container, as it is now.
pub fn slot_of(client: TestClient, booking: Reply) -> Text {
  latest(client, booking).text_at("containers.0.slot.id")
}

// Wagon lists

// The serial numbers of the containers on each wagon.
pub fn loads(planner: TestClient, train: Str) -> List<List<Int>> {
  list = planner.get("/trains/{train}/wagons")
  List.filled_by(list.int_at("wagons.size"), place => {
    List.filled_by(list.int_at("wagons.{place}.containers.size"), at => {
      serial_at(list, "wagons.{place}.containers.{at}")
    })
  })
}

fn serial_at(reply: Reply, path: Str) -> Int {
  reply.text_at("{path}.number")[4..].to_int() else panic("it's a serial number")
}

pub fn wagon_numbers(list: Reply) -> List<Text> {
  List.filled_by(list.int_at("wagons.size"), at => list.text_at("wagons.{at}.number"))
}

pub fn train_kg(planner: TestClient, train: Str) -> Int {
  planner.get("/trains/{train}/wagons").int_at("train_kg")
}

pub fn blocks_on(planner: TestClient, train: Str) -> List<Text> {
  list = planner.get("/trains/{train}/wagons")
  List.filled_by(list.int_at("blocks.size"), at => {
    names = ["destination", "first_wagon", "last_wagon"].map(it => list.text_at("blocks.{at}.{it}"))
    totals = ["containers", "load_kg"].map(it => list.int_at("blocks.{at}.{it}"))
    "{names.join(" ")} {totals[0]} {totals[1]}"
  })
}

// Why each shipment was left behind, oldest first.
pub fn reasons(list: Reply) -> List<Text> {
  List.filled_by(list.int_at("left_behind.size"), at => list.text_at("left_behind.{at}.reason"))
}
