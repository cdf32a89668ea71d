// The members of a terminal, and the requests that the scripts have them make. A request that's
// refused ends the script.
import json { Json }
import tasks
import web
import ./client { appoint_all }

data Saved is Json { id: Text }

pub data NewWagon { number: Text = "", max_load_kg: Int, max_imbalance_kg: Int, tare_kg: Int = 0 }

data NewTrain is Json {
  name: Text,
  cutoff_at: Moment,
  departs_at: Moment,
  stops: List<Text>,
  wagons: List<NewWagon>,
  in_blocks: Bool,
  max_train_kg: Int?,
}

data Swap is Json { wagon: Text, replacement: NewWagon }
data NewContainer { number: Text, length: Text, weight_kg: Int, needs_inspection: Bool }
data NewShipment is Json { destination: Text, containers: List<NewContainer> }
data NewSlot is Json { starts_at: Moment, ends_at: Moment, capacity: Int }

data Item { slot: Saved? }
data Shipment is Json { train: Text?, containers: List<Item> }

pub data Loaded { shipment: Text, weight_kg: Int, is_cleared: Bool }
pub data Wagon { max_load_kg: Int, max_imbalance_kg: Int, containers: List<Loaded> }
pub data Listed { shipment: Text }
pub data Block { destination: Text }

pub data WagonList is Json {
  stage: Text,
  revision: Int,
  train_kg: Int,
  blocks: List<Block> = [],
  wagons: List<Wagon>,
  standby: List<Listed>,
  left_behind: List<Listed>,
}

pub data Terminal {
  planner: web.Client,
  officer: web.Client,
  declarant: web.Client,
  serial: Int = 0,  // The next container's.
}

pub fn Terminal.new() -> Terminal {
  (planner, officer, declarant) = appoint_all()
  Terminal { planner, officer, declarant }
}

pub data Booking { id: Text, numbers: List<Text> }

// A moment far in the future.
pub fn day(days: Int) -> Moment { Moment.epoch() + 24h * (50_000 + days) }

pub fn wagon(max_load_kg: Int, max_imbalance_kg: Int, tare_kg: Int = 0) -> NewWagon {
  NewWagon { max_load_kg, max_imbalance_kg, tare_kg }
}

// The train leaves at its cutoff, and its wagons are W1, W2 and so on.
pub fn Terminal.schedule(
  self,
  at: Moment,
  stops: [Text],
  wagons: [NewWagon],
  in_blocks: Bool = false,
  max_train_kg: Int? = none,
) -> Text {
  @planner.post_json<Saved>("/trains", json.encode(NewTrain {
    name: "T",
    cutoff_at: at,
    departs_at: at,
    stops,
    wagons: List.filled_by(wagons.size, i => NewWagon { ..wagons[i], number: "W{i + 1}" }),
    in_blocks,
    max_train_kg,
  })).id
}

// `step` is "close", "cancel", or "depart" for a list that was never revised.
pub fn Terminal.advance(self, train: Str, step: Str) -> WagonList {
  @planner.post_json<WagonList>("/trains/{train}/{step}", "\{}")
}

pub fn Terminal.swap_wagon(
  self,
  train: Str,
  old_number: Str,
  new_number: Str,
  replacement: NewWagon,
) -> WagonList {
  body = Swap { wagon: old_number, replacement: NewWagon { ..replacement, number: new_number } }
  @planner.post_json<WagonList>("/trains/{train}/swap", json.encode(body))
}

pub fn Terminal.list(self, train: Str) -> WagonList {
  @planner.get_json<WagonList>("/trains/{train}/wagons")
}

// The wagon list of a train that was empty, once it's planned for the shipments that rolled onto
// it.
pub fn Terminal.await_plan(self, train: Str) -> WagonList {
  for _ in 0..600 {
    list = @list(train)
    if list.wagons.any(it => not it.containers.is_empty()) { return list }
    _ = tasks.sleep(100ms)
  }

  panic("nothing got a place")
}

pub fn Terminal.book_shorts(
  edit self,
  train: Str,
  stop: Str,
  weights: [Int],
  needs_inspection: Bool = false,
) -> Booking {
  containers = List.filled_by(weights.size, i => NewContainer {
    number: "TEST{(@serial + i).zero_pad(7)}",
    length: "short",
    weight_kg: weights[i],
    needs_inspection,
  })

  @serial += weights.size
  body = json.encode(NewShipment { destination: stop, containers })
  id = @declarant.post_json<Saved>("/trains/{train}/shipments", body).id
  Booking { id, numbers: containers.map(it => it.number) }
}

pub fn Terminal.cancel(self, booking: Booking) {
  _ = @planner.post_json<Saved>("/shipments/{booking.id}/cancel", "\{}")
}

pub fn Terminal.train_of(self, booking: Booking) -> Text? { @shipment(booking).train }

// The slot of each of its containers.
pub fn Terminal.slots_of(self, booking: Booking) -> List<Text?> {
  @shipment(booking).containers.map(it => it.slot?.id)
}

fn Terminal.shipment(self, booking: Booking) -> Shipment {
  @declarant.get_json<Shipment>("/shipments/{booking.id}")
}

pub fn Terminal.decide(self, booking: Booking, container: Str, decision: Str) {
  _ = @officer.post_json<Saved>(
    "/shipments/{booking.id}/containers/{container}/customs",
    json.object().put("decision", decision).finish(),
  )
}

pub fn Terminal.clear(self, booking: Booking) {
  for it in booking.numbers { @decide(booking, it, "clear") }
}

// A slot of one hour.
pub fn Terminal.add_slot(self, starts_at: Moment, capacity: Int) -> Text {
  slot = NewSlot { starts_at, ends_at: starts_at + 1h, capacity }
  @officer.post_json<Saved>("/slots", json.encode(slot)).id
}
