// Inspection slots, and which containers get them.
import error
import ./changes { only_moves }
import ./giving_way
import ./shipment { Inspection, Item, Shipment }
import ./state { State }
import ./validity { gives_way_in_time, is_valid, keeps_slots, only_reserves }

pub type Capacity = Int where 1 <= it <= 1_000
pub data Slot { starts_at: Moment, ends_at: Moment, capacity: Capacity }

// It bounds the search for a free place.
const max_upcoming_slots = 10_000

pub fn add_slot(edit state: State, id: Str, slot: Slot, now: Moment) {
  claim if succeeds and is_valid(old state) { is_valid(state) }
  claim if succeeds { only_moves(state, old state) }

  error.check(now < slot.starts_at, "The slot has already started.", code: "slot_started")
  error.check(
    slot.starts_at < slot.ends_at,
    "The slot has to end after it starts.",
    code: "slot_empty",
  )
  if state.slots.all_by(it => it.ends_at).after(now).count() >= max_upcoming_slots {
    fail error.conflict(
      "There are already {max_upcoming_slots} slots to come.",
      code: "too_many_slots",
    )
  }

  state.slots.insert(id, slot)
  reserve_for_waiting(edit state, now)
}

// A new shipment, with the inspections that customs ordered under its containers' earlier bookings.
pub fn with_orders(state: State, shipment: Shipment) -> Shipment {
  items = shipment.items.map(item => if state.orders.has(item.number) {
    Item { ..item, inspection: :awaiting_slot, is_cleared: false }
  } else {
    item
  })

  Shipment { ..shipment, items }
}

// How many places have been promised, going by the shipments themselves.
pub spec fn promised(state: State, slot_id: Text) -> Int {
  state.shipments.sum(shipment => shipment.places_in(slot_id))
}

// How many more can be, going by the store's total for the slot.
spec fn free_places(state: State, slot_id: Text, now: Moment) -> Int {
  slot = state.slots.row(slot_id) else return 0
  if now < slot.starts_at { max(slot.capacity - state.reserved_places(slot_id), 0) } else { 0 }
}

spec fn offered(vacancies: [Vacancy], slot_id: Text) -> Int {
  vacancies.sum(it => if it.slot == slot_id { it.places } else { 0 })
}

spec fn takes_no_slot(state: State, before: State) -> Bool {
  every id: Text {
    if before.shipments.row(id) is some(was) {
      state.shipments.row(id) is some(now) and keeps_its_slots(now, was)
    }
  }
}

spec fn keeps_its_slots(now: Shipment, was: Shipment) -> Bool {
  now.items.size == was.items.size and every at, item in was.items {
    if item.inspection is :reserved(_) { now.items[at].inspection == item.inspection }
  }
}

// Gives slots to the containers that await one, oldest shipment first, and has others give way to
// those that are urgent. Call it whenever a container starts to wait or a place comes free, so that
// nobody jumps the queue.
pub fn reserve_for_waiting(edit state: State, now: Moment) {
  claim only_reserves(state, old state), only_moves(state, old state)
  claim every slot: Text {
    promised(state, slot) <= promised(old state, slot) + free_places(old state, slot, now)
  }

  claim gives_way_in_time(state, old state), keeps_slots(state, old state)

  urgent = hand_out_free_places(edit state, now)
  giving_way.make_way(edit state, urgent, now)
}

// Gives each the soonest place that's free. Returns the numbers of those whose place is too late
// for their train.
fn hand_out_free_places(edit state: State, now: Moment) -> Set<Text> {
  claim only_reserves(state, old state), only_moves(state, old state)
  claim every slot: Text {
    promised(state, slot) <= promised(old state, slot) + free_places(old state, slot, now)
  }

  claim takes_no_slot(state, old state)

  waiting = state.shipments.all_with_key(it => it.awaits_slot, true).keys()
  prove every id in waiting {
    state.shipments.row(id)?.stage is some(:booked(_) | :unscheduled)
  }

  if waiting.is_empty() { return Set() }

  var vacancies = vacancies_after(state, now), urgent = Set<Text>()
  for id in waiting {
    invariant only_reserves(state, old state), only_moves(state, old state)
    invariant takes_no_slot(state, old state)
    invariant every it in vacancies { it.places > 0 }
    invariant every slot: Text {
      promised(state, slot) + offered(vacancies, slot)
        <= promised(old state, slot) + free_places(old state, slot, now)
    }

    if vacancies.is_empty() { break }
    var shipment = state.shipment(id)
    cutoff = if shipment.stage is :booked(train) { state.open_cutoff(train) } else { none }
    spec was = shipment
    spec earlier = vacancies
    for edit item in shipment.items {
      invariant shipment.stage == was.stage and shipment.is_like(was)
      invariant keeps_its_slots(shipment, was)
      invariant every slot: Text {
        shipment.places_in(slot) + offered(vacancies, slot)
          <= was.places_in(slot) + offered(earlier, slot)
      }

      if item.inspection is not :awaiting_slot { continue }
      edit soonest = vacancies.last() else break
      item.inspection = :reserved(soonest.slot)
      if cutoff is some(deadline) and deadline < soonest.ends_at { urgent.add(item.number) }
      soonest.places -= 1
      if soonest.places == 0 { _ = vacancies.pop() }
    }

    state.shipments.put(id, shipment)
  }

  urgent
}

data Vacancy { slot: Text, ends_at: Moment, places: Int }

// The one that ends soonest is last.
fn vacancies_after(state: State, now: Moment) -> List<Vacancy> {
  claim every it in result { it.places > 0 }
  claim every slot: Text { offered(result, slot) <= free_places(state, slot, now) }

  upcoming = state.slots.all_by(it => it.ends_at).after(now).reversed().to_map()
  var vacancies = List<Vacancy>()
  for id, slot in upcoming {
    invariant every other: Text {
      offered(vacancies, other) <= if _rest.has(other) { 0 } else { free_places(state, other, now) }
    }

    places = slot.capacity - state.reserved_places(id)
    if now < slot.starts_at and places > 0 {
      vacancies.push(Vacancy { slot: id, ends_at: slot.ends_at, places })
    }
  }

  vacancies
}

// Whether every inspection that's outstanding has a slot that ends by then.
pub fn can_finish_by(state: State, shipment: Shipment, deadline: Moment) -> Bool {
  shipment.items.all(item => match item.inspection {
    :not_required | :done => true
    :awaiting_slot => false
    :reserved(slot) => state.slot(slot).ends_at <= deadline
  })
}

// Whether the container's slot has come and gone without an inspection.
pub fn has_lapsed(state: State, inspection: Inspection, now: Moment) -> Bool {
  inspection is :reserved(slot) and state.slot(slot).ends_at <= now
}
