// What's proved of the saved data. None of this runs. `State.rules` has every route and job prove
// that it keeps `is_valid` true, and the claims in dispatch, customs and inspections are the steps.
import ./cargo { Container }
import ./loading_terms { doubles_nothing, takes_nothing_off }
import ./packing { carries }
import ./shipment { Shipment }
import ./state { State }
import ./train { Train }

pub spec fn is_valid(state: State) -> Bool {
  is_linked(state)
    and books_nothing_twice(state)
    and honors_orders(state)
    and every id: Text { is_loaded(state, id) }
}

pub proof fn new_state_is_valid() { claim is_valid(State {}) }

pub spec fn books_nothing_twice(state: State) -> Bool {
  opaque
  every number: Text {
    every one: Text {
      every other: Text {
        if is_in_shipment(state, number, one) and is_in_shipment(state, number, other) {
          one == other
        }
      }
    }
  }
}

pub spec fn is_in_shipment(state: State, number: Text, id: Text) -> Bool {
  state.shipments.row(id) is some(shipment) and shipment.holds(number)
}

// Whether each inspection that customs has ordered is outstanding, wherever the container is
// booked.
pub spec fn honors_orders(state: State) -> Bool {
  opaque
  every id: Text {
    if state.shipments.row(id) is some(shipment) and shipment.is_live() {
      every item in shipment.items {
        if state.orders.row(item.number) is not none { item.inspection.is_outstanding() }
      }
    }
  }
}

// The part that holds even while a change is replanning a train.
pub spec fn is_linked(state: State) -> Bool {
  opaque
  (every id: Text {
    if state.trains.row(id) is some(train) { doubles_nothing(train.wagons) and train.can_run() }
  })
    and every id: Text {
      if state.shipments.row(id) is some(shipment) {
        shipment.lists_each_once()
          and if shipment.train() is some(train_id) {
            state.trains.row(train_id) is some(train)
              and train.stops.has(shipment.destination)
              and (train.stage is :departed) == (shipment.stage is :departed(_))
          }
      }
    }
}

// Whether the train's wagons agree with its bookings.
pub spec fn is_loaded(state: State, train_id: Text) -> Bool {
  opaque
  train = state.trains.row(train_id) else return true
  carries_only_bookings(state, train_id, train) and every id: Text {
    if state.shipments.row(id) is some(shipment) and shipment.train() == train_id {
      is_placed(train, id, shipment)
    }
  }
}

pub spec fn carries_only_bookings(state: State, train_id: Text, train: Train) -> Bool {
  every it: Container {
    if carries(train.wagons, it) {
      state.shipments.row(it.shipment) is some(shipment)
        and shipment.train() == train_id
        and shipment.declares(it.shipment, it)
    }
  }
}

// Whether the shipment is as it should be on the train that it's booked on.
pub spec fn is_placed(train: Train, id: Text, shipment: Shipment) -> Bool {
  match train.stage {
    :open => rides_whole(train, id, shipment) or is_ashore(train, id)
    :final | :departed => rides_whole(train, id, shipment)
      and every item in shipment.items { item.is_cleared }
    :canceled => false
  }
}

pub spec fn rides_whole(train: Train, id: Text, shipment: Shipment) -> Bool {
  every it: Container {
    if shipment.declares(id, it) { carries(train.wagons, it) }
  }
}

pub spec fn is_ashore(train: Train, id: Text) -> Bool {
  every it: Container {
    if carries(train.wagons, it) { it.shipment != id }
  }
}

// Whether a step in a change leaves right whatever was right before it.
pub spec fn spoils_nothing(state: State, before: State) -> Bool {
  if is_linked(before) {
    is_linked(state) and every id: Text {
      if is_loaded(before, id) { is_loaded(state, id) }
    }
  }
}

pub spec fn spoils_no_other(state: State, before: State, train_id: Text) -> Bool {
  every id: Text {
    if id != train_id and is_loaded(before, id) { is_loaded(state, id) }
  }
}

// Whether every train that was right before still has all the containers that it had.
pub spec fn keeps_places(state: State, before: State) -> Bool {
  every id: Text { keeps_places_on(state, before, id) }
}

pub spec fn keeps_other_places(state: State, before: State, train_id: Text) -> Bool {
  every id: Text { id == train_id or keeps_places_on(state, before, id) }
}

spec fn keeps_places_on(state: State, before: State, train_id: Text) -> Bool {
  if is_loaded(before, train_id) and before.trains.row(train_id) is some(was) {
    state.trains.row(train_id) is some(now) and takes_nothing_off(now.wagons, was.wagons)
  }
}

// Whether each train that isn't open is just as it was.
pub spec fn keeps_closed_trains(state: State, before: State) -> Bool {
  every id: Text {
    if before.trains.row(id) is some(was) and was.stage is not :open {
      identical(state.trains.row(id), some(was))
    }
  }
}

// Whether nothing has changed but the slots that inspections have.
pub spec fn only_reserves(state: State, before: State) -> Bool {
  identical(state.trains, before.trains)
    and identical(state.slots, before.slots)
    and identical(state.orders, before.orders)
    and every id: Text {
      match (state.shipments.row(id), before.shipments.row(id)) {
        (some(now), some(was)) => now.stage == was.stage and now.is_like(was)
        (now, was) => now is none and was is none
      }
    }
}

proof fn reserving_spoils_nothing(state: State, before: State) {
  about only_reserves(state, before)

  require only_reserves(state, before)

  claim spoils_nothing(state, before)
}

// Whether each container that had a slot still has it, or has one that ends by the cutoff of its
// own train, which is open.
pub spec fn gives_way_in_time(state: State, before: State) -> Bool {
  every id: Text {
    if before.shipments.row(id) is some(was) {
      state.shipments.row(id) is some(now)
        and now.items.size == was.items.size
        and every at, item in was.items {
          if item.inspection is :reserved(had) {
            now.items[at].inspection is :reserved(slot)
              and (slot == had or is_in_time(before, was, slot))
          }
        }
    }
  }
}

pub spec fn is_in_time(state: State, shipment: Shipment, slot_id: Text) -> Bool {
  shipment.stage is :booked(train_id)
    and state.trains.row(train_id) is some(train)
    and train.stage is :open
    and state.slots.row(slot_id) is some(slot)
    and slot.ends_at <= train.cutoff_at
}

// Whether each shipment that was booked on a train still is, and has a slot wherever it had one.
pub spec fn keeps_slots(state: State, before: State) -> Bool {
  opaque
  every id: Text {
    if before.shipments.row(id) is some(was) and was.stage is :booked(_) {
      state.shipments.row(id) is some(now)
        and now.stage is :booked(_)
        and now.items.size == was.items.size
        and every at, item in was.items {
          if item.inspection is :reserved(_) { now.items[at].inspection is :reserved(_) }
        }
    }
  }
}

proof fn kept_slots_add_up(state: State, between: State, before: State) {
  about keeps_slots(state, between), keeps_slots(between, before)

  require keeps_slots(state, between), keeps_slots(between, before)

  claim keeps_slots(state, before)
}
