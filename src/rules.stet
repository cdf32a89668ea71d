// The rules that every change has to pass, whichever route or job made it. If one is broken,
// nothing is saved. They're a check on the planning code, so they don't call it.
import server/saved_state { Tx }
import ./access { Role }
import ./cargo { Container }
import ./changes { is_fair, keeps_records, swaps_fairly }
import ./loading_terms { doubles_nothing }
import ./packing { carries, places }
import ./shipment { Item, Shipment }
import ./state { State }
import ./train { Train }
import ./validity { is_placed, is_valid }
import ./wagon { Wagon }

pub fn guard(before: State, after: State, edit tx: Tx) {
  // A rule that failed at a cutoff would leave the train unable to close. Every change is proved to
  // be valid and fair, so none can fail but the one on slots, whose totals a proof can't read.
  claim if is_valid(after)
      and is_fair(after, before, tx.user_id, tx.role)
      and overbooks_no_slot(before, after) {
    identical(tx.broken_rule, old tx.broken_rule)
  }

  // A new table won't compile until it's here.
  State { orders: _, shipments: _, slots: _, trains: _ } = after

  tx.guard_rule(
    "a train keeps the wagons and limits that were supplied, unless a planner swaps a wagon",
    keeps_wagons(before, after, tx.role),
  )
  tx.guard_rule(
    "a shipment is kept as its declarant booked it",
    keeps_cargo(before, after, tx.user_id),
  )
  tx.guard_rule("what has departed or been canceled never changes", keeps_history(before, after))
  tx.guard_rule(
    "only customs gives or withdraws a clearance",
    tx.role == Role.customs.rank or keeps_clearances(before, after),
  )
  tx.guard_rule(
    "only customs ends an inspection",
    tx.role == Role.customs.rank or keeps_inspections(before, after),
  )
  tx.guard_rule(
    "only its declarant or a planner cancels a shipment",
    tx.role == Role.planner.rank or cancels_only_own(before, after, tx.user_id, tx.role),
  )
  tx.guard_rule("a slot never changes", after.slots.all_old_rows(before.slots, _ => false))
  tx.guard_rule("a slot isn't overbooked", overbooks_no_slot(before, after))

  for id in affected_trains(before, after) {
    bookings = after.bookings(id)
    train = after.trains.get(id) else {
      tx.guard_rule("a shipment is booked on a train that exists", bookings.is_empty())
      continue
    }

    prove if is_valid(after) { are_valid(train, bookings) }
    tx.guard_rule(
      "a shipment's train calls at its destination",
      bookings.all(((_, it)) => train.stops.has(it.destination)),
    )
    tx.guard_rule("a train is within its weight limit", is_light_enough(train))
    tx.guard_rule("a train in blocks is in order", has_order(train))
    tx.guard_rule(
      "a train carries whole shipments that are booked on it",
      is_whole(train, bookings),
    )
    tx.guard_rule(
      "a final list has every shipment that's booked, and all are cleared",
      is_settled(train, bookings),
    )
  }
}

fn keeps_wagons(before: State, after: State, role: Int) -> Bool {
  claim if keeps_records(after, before) and swaps_fairly(after, before, role) { result }

  after.trains.all_changes(before.trains, (_, was, now) => {
    was is not some(earlier)
      or (now is some(later)
        and (supplied(later) == supplied(earlier)
          or (role == Role.planner.rank and is_one_swap(supplied(earlier), supplied(later))))
        and later.max_train_kg == earlier.max_train_kg
        and later.in_blocks == earlier.in_blocks
        and (not earlier.in_blocks or later.stops == earlier.stops))
  })
}

fn supplied(train: Train) -> List<Wagon> { train.wagons.map(it => it.emptied()) }

fn is_one_swap(earlier: [Wagon], later: [Wagon]) -> Bool {
  later.size == earlier.size and any place in 0..earlier.size {
    every at, was in earlier {
      was.number != later[place].number and (at == place or later[at] == was)
    }
  }
}

fn keeps_cargo(before: State, after: State, user: Str) -> Bool {
  claim every role: Int {
    if is_fair(after, before, user, role) { result }
  }

  after.shipments.all_changes(before.shipments, (id, was, now) => {
    earlier = was else return now?.declarant == user
    later = now else return false
    later.declarant == earlier.declarant and declared(id, later) == declared(id, earlier)
  })
}

// The planner gets these from `Shipment.containers`. Sharing that would hide a slip in it.
fn declared(id: Str, shipment: Shipment) -> List<Container> {
  claim every it: Container { result.has(it) == shipment.declares(id, it) }

  shipment.items.map(item => Container {
    number: item.number,
    shipment: id,
    destination: shipment.destination,
    length: item.length,
    weight_kg: item.weight_kg,
  })
}

fn keeps_history(before: State, after: State) -> Bool {
  claim if keeps_records(after, before) { result }

  after.shipments.all_old_rows(before.shipments, it => it.is_live())
    and after.trains.all_old_rows(before.trains, it => it.stage is :open | :final)
}

fn keeps_clearances(before: State, after: State) -> Bool {
  claim every user: Text {
    every role: Int {
      if is_fair(after, before, user, role) and role != Role.customs.rank { result }
    }
  }

  after.shipments.all_changes(before.shipments, (_, was, now) => {
    later = now else return true  // `keeps_cargo` refuses that, and keeps the items in their order.
    every at, item in later.items {
      item.is_cleared == (was is some(earlier) and earlier.items.get(at)?.is_cleared == true)
    }
  })
}

// An inspection may move to another slot, but it stays outstanding.
fn keeps_inspections(before: State, after: State) -> Bool {
  claim every user: Text {
    every role: Int {
      if is_fair(after, before, user, role) and role != Role.customs.rank { result }
    }
  }

  keeps_orders = after.orders.all_old_rows(before.orders, _ => false)
  keeps_orders and after.shipments.all_changes(before.shipments, (_, was, now) => {
    earlier = was else return true
    every at, item in earlier.items {
      item.inspection is :not_required | :done
        or (now is some(later)
          and later.items.get(at)?.inspection is some(:awaiting_slot | :reserved(_)))
    }
  })
}

fn cancels_only_own(before: State, after: State, user: Str, role: Int) -> Bool {
  claim if is_fair(after, before, user, role) and role != Role.planner.rank { result }

  after.shipments.all_changes(before.shipments, (_, was, now) => {
    if now?.stage is not some(:canceled) { return true }
    role == Role.declarant.rank and was?.declarant == user
  })
}

fn overbooks_no_slot(before: State, after: State) -> Bool {
  after.shipments.all_changes(before.shipments, (_, _, now) => {
    shipment = now else return true
    shipment.items.all(item => {
      :reserved(id) = item.inspection else return true
      after.slots.get(id) is some(slot) and after.reserved_places(id) <= slot.capacity
    })
  })
}

fn affected_trains(before: State, after: State) -> Set<Text> {
  var ids = Set<Text>()
  _ = after.trains.all_changes(before.trains, (id, _, _) => {
    ids.add(id)
    true
  })

  _ = after.shipments.all_changes(before.shipments, (_, was, now) => {
    // One booking can move slots on every open train, and no rule on trains looks at those.
    if was.map(it => without_inspections(it)) == now.map(it => without_inspections(it)) {
      return true
    }

    if was?.train() is some(id) { ids.add(id) }
    if now?.train() is some(id) { ids.add(id) }
    true
  })

  ids
}

fn without_inspections(shipment: Shipment) -> Shipment {
  Shipment { ..shipment, items: shipment.items.map(it => Item { ..it, inspection: :not_required }) }
}

// Whether these are the bookings of this train, in a valid state.
spec fn are_valid(train: Train, bookings: [(Text, Shipment)]) -> Bool {
  doubles_nothing(train.wagons)
    and (every it: Container {
      if carries(train.wagons, it) {
        any booking in bookings { booking.1.declares(booking.0, it) }
      }
    })
    and every (id, shipment) in bookings {
      shipment.lists_each_once() and is_placed(train, id, shipment)
    }
}

fn is_light_enough(train: Train) -> Bool {
  claim if train.can_run() { result }

  limit = train.max_train_kg else return true
  train.wagons.sum(wagon => wagon.tare_kg + wagon.containers().sum(it => it.weight_kg)) <= limit
}

fn has_order(train: Train) -> Bool {
  claim if train.can_run() { result }

  if not train.in_blocks { return true }
  calls = train.wagons.map(wagon => train.stops.find((try wagon.containers().first()).destination))
  every back in 0..calls.size {
    every front in 0..back {
      not (calls[front] is some(ahead) and calls[back] is some(behind) and ahead < behind)
    }
  }
}

fn is_whole(train: Train, bookings: [(Text, Shipment)]) -> Bool {
  claim if are_valid(train, bookings) { result }

  carried = train.wagons.flat_map(it => it.containers())
  riders = Set.of(carried.map(it => it.shipment))
  expected = bookings
    .filter(((id, _)) => riders.has(id))
    .flat_map(((id, shipment)) => declared(id, shipment))
  aboard = Set.of(carried)
  prove every it: Container { carried.count_of(it) == places(train.wagons, it) }
  prove every it: Container { carried.has(it) == carries(train.wagons, it) }
  prove every it: Container {
    expected.has(it)
      == any booking in bookings { riders.has(booking.0) and booking.1.declares(booking.0, it) }
  }

  prove every it in carried { riders.has(it.shipment) }
  prove if are_valid(train, bookings) { carried.all_distinct(it => it) }
  prove if are_valid(train, bookings) {
    every it: Container { carried.has(it) == expected.has(it) }
  }

  aboard.size == carried.size
    and aboard.has_all(Set.of(expected))
    and Set.of(expected).has_all(aboard)
    and bookings.all(((_, it)) => Set.of(it.items.map(item => item.number)).size == it.items.size)
}

fn is_settled(train: Train, bookings: [(Text, Shipment)]) -> Bool {
  claim if are_valid(train, bookings) { result }

  if train.stage is :open { return true }
  aboard = Set.of(train.wagons.flat_map(it => it.containers()))
  prove every it: Container { aboard.has(it) == carries(train.wagons, it) }
  bookings.all(((id, shipment)) => {
    shipment.items.all(it => it.is_cleared) and declared(id, shipment).all(it => aboard.has(it))
  })
}
