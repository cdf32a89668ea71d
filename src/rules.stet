// The rules that every change has to pass, whichever route or job made it. If one is broken,
// nothing is saved. They're a check on the planning code, so they don't call it.
import server/saved_state { Tx }
import ./access { Role }
import ./cargo { Container }
import ./shipment { Shipment }
import ./state { State }
import ./train { Train }
import ./wagon { Wagon }

pub fn guard(before: State, after: State, edit tx: Tx) {
  State { shipments: _, slots: _, trains: _ } = after  // A new table won't compile until it's here.

  tx.guard_rule(
    "a train keeps the wagons and limits that were supplied",
    keeps_wagons(before, after),
  )
  tx.guard_rule(
    "a shipment is kept as its declarant booked it",
    keeps_cargo(before, after, tx.user_id),
  )
  tx.guard_rule("what has departed or been canceled never changes", keeps_history(before, after))
  tx.guard_rule(
    "only customs gives or withdraws a clearance",
    tx.role == Role.customs.rank or keeps_clearances(before, after),
  )
  tx.guard_rule(
    "only customs ends an inspection",
    tx.role == Role.customs.rank or keeps_inspections(before, after),
  )
  tx.guard_rule(
    "only its declarant or a planner cancels a shipment",
    tx.role == Role.planner.rank or cancels_only_own(before, after, tx.user_id, tx.role),
  )
  tx.guard_rule("a slot never changes", after.slots.all_old_rows(before.slots, _ => false))
  tx.guard_rule("a slot isn't overbooked", overbooks_no_slot(before, after))

  for id in affected_trains(before, after) {
    (train, bookings) = (after.trains.get(id), after.bookings(id))
    tx.guard_rule(
      "a shipment's train calls at its destination",
      train is some(found) and bookings.all(((_, it)) => found.stops.has(it.destination)),
    )
    tx.guard_rule(
      "a train carries whole shipments that are booked on it",
      train is some(found) and is_whole(found, bookings),
    )
    tx.guard_rule(
      "a final list has every shipment that's booked, and all are cleared",
      train is some(found) and is_settled(found, bookings),
    )
  }
}

fn keeps_wagons(before: State, after: State) -> Bool {
  after.trains.all_changes(before.trains, (_, was, now) => {
    was is not some(earlier) or (now is some(later) and supplied(later) == supplied(earlier))
  })
}

fn supplied(train: Train) -> List<Wagon> { train.wagons.map(it => it.emptied()) }

fn keeps_cargo(before: State, after: State, user: Str) -> Bool {
  after.shipments.all_changes(before.shipments, (id, was, now) => {
    earlier = was else return now?.declarant == user
    later = now else return false
    later.declarant == earlier.declarant and declared(id, later) == declared(id, earlier)
  })
}

// The planner gets these from `Shipment.containers`. Sharing that would hide a slip in it.
fn declared(id: Str, shipment: Shipment) -> List<Container> {
  shipment.items.map(item => Container {
    number: item.number,
    shipment: id,
    destination: shipment.destination,
    length: item.length,
    weight_kg: item.weight_kg,
  })
}

fn keeps_history(before: State, after: State) -> Bool {
  after.shipments.all_old_rows(before.shipments, it => it.is_live())
    and after.trains.all_old_rows(before.trains, it => it.stage is :open | :final)
}

fn keeps_clearances(before: State, after: State) -> Bool {
  after.shipments.all_changes(before.shipments, (_, was, now) => {
    (now?.cleared_numbers() else []) == (was?.cleared_numbers() else [])
  })
}

// An inspection may move to another slot, but it stays outstanding.
fn keeps_inspections(before: State, after: State) -> Bool {
  after.shipments.all_changes(before.shipments, (_, was, now) => {
    earlier = was else return true
    every at, item in earlier.items {
      item.inspection is :not_required | :done
        or (now is some(later)
          and later.items.get(at)?.inspection is some(:awaiting_slot | :reserved(_)))
    }
  })
}

fn cancels_only_own(before: State, after: State, user: Str, role: Int) -> Bool {
  after.shipments.all_changes(before.shipments, (_, was, now) => {
    if now?.stage is not some(:canceled) { return true }
    role == Role.declarant.rank and was?.declarant == user
  })
}

fn overbooks_no_slot(before: State, after: State) -> Bool {
  after.shipments.all_changes(before.shipments, (_, _, now) => {
    shipment = now else return true
    shipment.items.all(item => {
      :reserved(id) = item.inspection else return true
      after.slots.get(id) is some(slot) and after.reserved_places(id) <= slot.capacity
    })
  })
}

fn affected_trains(before: State, after: State) -> Set<Text> {
  var ids = Set<Text>()
  _ = after.trains.all_changes(before.trains, (id, _, _) => {
    ids.add(id)
    true
  })

  _ = after.shipments.all_changes(before.shipments, (_, was, now) => {
    if was?.train() is some(id) { ids.add(id) }
    if now?.train() is some(id) { ids.add(id) }
    true
  })

  ids
}

fn is_whole(train: Train, bookings: [(Text, Shipment)]) -> Bool {
  carried = train.wagons.flat_map(it => it.containers())
  riders = Set.of(carried.map(it => it.shipment))
  expected = bookings
    .filter(((id, _)) => riders.has(id))
    .flat_map(((id, shipment)) => declared(id, shipment))
  carried.sorted_by(it => it.number) == expected.sorted_by(it => it.number)
}

fn is_settled(train: Train, bookings: [(Text, Shipment)]) -> Bool {
  if train.stage is :open { return true }
  items = bookings.flat_map(((_, shipment)) => shipment.items)
  items.all(it => it.is_cleared) and items.size == train.wagons.sum(it => it.containers().size)
}
