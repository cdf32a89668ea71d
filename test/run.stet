// Runs the longest train through the built server, on real sockets and files: a full standby list,
// the largest shipment, a kill, a cutoff that rolls most of it forward, and then the largest urgent
// booking, a relief train, and a train in blocks with a weight limit. It swaps wagons on the way.
import exec
import json { Json }
import web
import ./client {
  appoint_all, await_plan, book, NewContainer, NewTrain, NewWagon, number, Saved, start, swap_wagon,
  WagonList,
}

data NewSlot is Json { starts_at: Moment, ends_at: Moment, capacity: Int }

data Inspected { slot: Saved }
data Shipment is Json { containers: List<Inspected> }

// No two of its wagons have the same limits.
fn schedule(planner: web.Client, at: Moment) -> Text {
  wagons = List.filled_by(80, i => NewWagon {
    number: "W{i}",
    max_load_kg: 60_000 + i,
    max_imbalance_kg: 4_000 - i,
  })

  train = NewTrain { name: "Longest", cutoff_at: at, departs_at: at, stops: ["KZALA"], wagons }
  planner.post_json<Saved>("/trains", json.encode(train)).id
}

// It fills a train, and a slot.
fn book_largest(declarant: web.Client, train: Str, first_serial: Int) -> Text {
  book(declarant, train, List.filled_by(160, i => NewContainer {
    number: number(first_serial + i),
    weight_kg: 9_000 + 100 * i,
    needs_inspection: true,
  }))
}

fn add_slot(officer: web.Client, starts_at: Moment) -> Text {
  slot = NewSlot { starts_at, ends_at: starts_at + 1h, capacity: 160 }
  officer.post_json<Saved>("/slots", json.encode(slot)).id
}

fn check_slot(declarant: web.Client, shipment: Str, slot: Str) {
  containers = declarant.get_json<Shipment>("/shipments/{shipment}").containers
  if not containers.all(it => it.slot.id == slot) { panic("a container has the wrong slot") }
}

fn check_full(list: WagonList) {
  for wagon in list.wagons {
    [front, rear] = wagon.containers else panic("a wagon isn't full")
    if front.weight_kg + rear.weight_kg > wagon.max_load_kg { panic("a wagon is overloaded") }
    if (front.weight_kg - rear.weight_kg).abs() > wagon.max_imbalance_kg {
      panic("a wagon is unbalanced")
    }
  }
}

// Its wagons differ widely, so that loads have to shift. It has a full standby list for 20 stops,
// and a seventh of that is never cleared.
fn close_in_blocks(planner: web.Client, officer: web.Client, declarant: web.Client, at: Moment) {
  stops = List.filled_by(20, i => "S{i.zero_pad(2)}")
  wagons = List.filled_by(80, i => NewWagon {
    number: "W{i}",
    max_load_kg: 30_000 + i * 37 % 80 * 500,
    max_imbalance_kg: 2_000 + i * 53 % 80 * 100,
    tare_kg: 20_000,
  })

  max_train_kg = 3_600_000
  body = json.encode(NewTrain {
    name: "Blocks",
    cutoff_at: at,
    departs_at: at,
    stops,
    wagons,
    in_blocks: true,
    max_train_kg,
  })

  train = planner.post_json<Saved>("/trains", body).id
  next = planner.post_json<Saved>("/trains", body).id
  for i in 0..320 {
    container = NewContainer { number: number(5000 + i), weight_kg: 3_000 + i * 7_919 % 27_000 }
    id = book(declarant, train, [container], stops[i * 7 % 20])
    if i % 7 > 0 {
      _ = officer.post_json<Saved>(
        "/shipments/{id}/containers/{container.number}/customs",
        `{"decision":"clear"}`,
      )
    }
  }

  final = planner.post_json<WagonList>("/trains/{train}/close", "\{}")
  if final.stage != "final" { panic("the train didn't close") }
  for list in [final, await_plan(planner, next)] {
    if list.train_kg > max_train_kg { panic("the train is too heavy") }
    if list.blocks.size < 20 or not list.blocks.map(it => it.destination).reversed().is_sorted() {
      panic("the blocks are wrong")
    }
  }

  if final.train_kg < max_train_kg - 60_000 { panic("the train had weight to spare") }

  // The heaviest wagon that there can be takes half the cargo off, whether the list is final or
  // not.
  heaviest = NewWagon { number: "X", max_load_kg: 0, max_imbalance_kg: 0, tare_kg: 1_000_000 }
  for id in [train, next] {
    list = swap_wagon(planner, id, "W40", heaviest)
    if list.train_kg > max_train_kg { panic("the train is too heavy") }
    if list.train_kg < max_train_kg - 60_000 { panic("too much came off") }
    if not list.blocks.map(it => it.destination).reversed().is_sorted() {
      panic("the blocks are wrong")
    }
  }
}

fn main() {
  var server = start()
  (planner, officer, declarant) = appoint_all()
  now = Clock.now()
  (first, second) = (schedule(planner, now + 10h), schedule(planner, now + 20h))

  // The largest shipment fills the first train, and is never cleared.
  early = add_slot(officer, now + 1h)
  largest = book_largest(declarant, first, 0)

  // As many stand by, each cleared, and each too heavy to ride alone.
  for serial in 160..320 {
    id = book(declarant, first, [
      NewContainer { number: number(serial), weight_kg: 10_000 + serial * 37 % 160 * 100 },
    ])
    _ = officer.post_json<Saved>(
      "/shipments/{id}/containers/{number(serial)}/customs",
      `{"decision":"clear"}`,
    )
  }

  before = planner.get_json<WagonList>("/trains/{first}/wagons")
  if before.standby.size != 160 { panic("the wrong shipments stand by") }
  _ = exec.stop(server, :kill, 0s)
  server = start()
  if planner.get_json<WagonList>("/trains/{first}/wagons") != before { panic("the plan is lost") }

  final = planner.post_json<WagonList>("/trains/{first}/close", "\{}")
  check_full(final)
  if not final.wagons.all(wagon => wagon.containers.all(it => it.is_cleared)) {
    panic("a container isn't cleared")
  }

  if final.left_behind.size != 1 { panic("the wrong shipments are left behind") }
  check_full(await_plan(planner, second))

  _ = planner.post_json<WagonList>("/trains/{first}/depart", `{"revision":1}`)

  // The largest shipment needs every wagon, so it stands by while one of them is too weak.
  weak = NewWagon { number: "X", max_load_kg: 1_000, max_imbalance_kg: 0 }
  if swap_wagon(planner, second, "W0", weak).train_kg != 0 { panic("a shipment is split") }
  strong = NewWagon { number: "W0", max_load_kg: 60_000, max_imbalance_kg: 4_000 }
  check_full(swap_wagon(planner, second, "X", strong))

  // The shipment that rolled forward can wait, so all of it gives way.
  late = add_slot(officer, now + 15h)
  check_slot(declarant, book_largest(declarant, schedule(planner, now + 5h), 1000), early)
  check_slot(declarant, largest, late)

  // More stand by on three trains than one plan takes, and the oldest of them can't share a wagon.
  for at, weight_kg in [30_500, 30_500, 20_000] {
    crowded = schedule(planner, now + 30h)
    _ = book(declarant, crowded, List.filled_by(160, i => NewContainer {
      number: number(2000 + 320 * at + i),
      weight_kg: 9_000,
    }))

    for serial in 160..320 {
      _ = book(declarant, crowded, [
        NewContainer { number: number(2000 + 320 * at + serial), weight_kg },
      ])
    }
  }

  check_full(planner.get_json<WagonList>("/trains/{schedule(planner, now + 30h)}/wagons"))
  close_in_blocks(planner, officer, declarant, now + 40h)
  if exec.stop(server, :term, 10s) is not :exited(0) { panic("the server didn't stop cleanly") }
}
