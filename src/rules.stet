// The rules that every change has to pass, whichever route or job made it. If one is broken,
// nothing is saved. They're a check on the planning code, so they don't call it.
import server/saved_state { Tx }
import ./access { Role }
import ./cargo { Container }
import ./shipment { Shipment }
import ./state { State }
import ./train { Train }
import ./wagon { Wagon }

pub fn guard(before: State, after: State, edit tx: Tx) {
  State { shipments, slots, trains } = after  // A new table won't compile until it's listed here.

  same_limits = trains.all_changes(before.trains, (_, was, now) => {
    was is not some(earlier) or (now is some(later) and supplied(later) == supplied(earlier))
  })

  tx.guard_rule("a train keeps the wagons and limits that were supplied", same_limits)

  same_cargo = shipments.all_changes(before.shipments, (id, was, now) => {
    earlier = was else return now?.declarant == tx.user_id
    later = now else return false
    later.declarant == earlier.declarant and declared(id, later) == declared(id, earlier)
  })

  tx.guard_rule("a shipment is kept as its declarant booked it", same_cargo)

  is_history_fixed = shipments.all_old_rows(before.shipments, it => it.is_live())
    and trains.all_old_rows(before.trains, it => it.stage is :open | :final)
  tx.guard_rule("what has departed or been canceled never changes", is_history_fixed)

  cleared_by_customs = tx.role == Role.customs.rank
    or shipments.all_changes(before.shipments, (_, was, now) => {
      (now?.cleared_numbers() else []) == (was?.cleared_numbers() else [])
    })

  tx.guard_rule("only customs gives or withdraws a clearance", cleared_by_customs)

  tx.guard_rule("a slot never changes", slots.all_old_rows(before.slots, _ => false))
  within_capacity = shipments.all_changes(before.shipments, (_, _, now) => {
    shipment = now else return true
    shipment.items.all(item => {
      :reserved(id) = item.inspection else return true
      slots.get(id) is some(slot) and after.reserved_places(id) <= slot.capacity
    })
  })

  tx.guard_rule("a slot isn't overbooked", within_capacity)

  for id in affected_trains(before, after) {
    tx.guard_rule("a train carries whole shipments that are booked on it", is_whole(after, id))
    tx.guard_rule(
      "a final list has every shipment that's booked, and all are cleared",
      is_settled(after, id),
    )
  }
}

fn supplied(train: Train) -> List<Wagon> { train.wagons.map(it => it.emptied()) }

// The planner gets these from `Shipment.containers`. Sharing that would hide a slip in it.
fn declared(id: Str, shipment: Shipment) -> List<Container> {
  shipment.items.map(item => Container {
    number: item.number,
    shipment: id,
    destination: shipment.destination,
    length: item.length,
    weight_kg: item.weight_kg,
  })
}

fn affected_trains(before: State, after: State) -> Set<Text> {
  var ids = Set<Text>()
  _ = after.trains.all_changes(before.trains, (id, _, _) => {
    ids.add(id)
    true
  })

  _ = after.shipments.all_changes(before.shipments, (_, was, now) => {
    if was?.train() is some(id) { ids.add(id) }
    if now?.train() is some(id) { ids.add(id) }
    true
  })

  ids
}

fn is_whole(state: State, train_id: Str) -> Bool {
  train = state.trains.get(train_id) else return false
  carried = train.wagons.flat_map(it => it.containers())
  riders = Set.of(carried.map(it => it.shipment))
  expected = state.bookings(train_id)
    .filter(((id, _)) => riders.has(id))
    .flat_map(((id, shipment)) => declared(id, shipment))
  carried.sorted_by(it => it.number) == expected.sorted_by(it => it.number)
}

fn is_settled(state: State, train_id: Str) -> Bool {
  train = state.trains.get(train_id) else return false
  if train.stage is :open { return true }
  items = state.bookings(train_id).flat_map(((_, shipment)) => shipment.items)
  items.all(it => it.is_cleared) and items.size == train.wagons.sum(it => it.containers().size)
}
