// Moves shipments that have missed their train on to later ones. It only books them there, since
// one plan can take seconds. `dispatch.attend` plans those trains just after, each in its own
// change.
part proofs/rolling

import ./changes { only_moves }
import ./inspections
import ./shipment { Miss, Shipment }
import ./state { State }
import ./train { LeftBehind, max_booked_positions, Train }
import ./validity {
  carries_only_bookings, is_ashore, is_linked, is_loaded, is_placed, keeps_closed_trains,
  keeps_other_places, keeps_places, keeps_slots, spoils_no_other, spoils_nothing,
}

// Whether the train's wagons would agree with its bookings, if these were no longer among them.
pub spec fn is_loaded_without(state: State, train_id: Text, missed: [LeftBehind]) -> Bool {
  train = state.trains.row(train_id) else return false
  carries_only_bookings(state, train_id, train)
    and (every it in missed {
      state.shipments.row(it.shipment)?.stage == :booked(train_id) and is_ashore(train, it.shipment)
    })
    and every id: Text {
      if state.shipments.row(id) is some(shipment) and shipment.train() == train_id {
        is_placed(train, id, shipment) or any it in missed { it.shipment == id }
      }
    }
}

// Records that these shipments have missed the train, and books them on later ones.
pub fn leave_behind(edit state: State, train_id: Str, missed: [LeftBehind], now: Moment) {
  claim if is_linked(old state) and is_loaded_without(old state, train_id, missed) {
    spoils_nothing(state, old state)
      and is_loaded(state, train_id)
      and only_moves(state, old state)
      and keeps_other_places(state, old state, train_id)
  }

  claim keeps_closed_trains(state, old state)

  for done, it in missed {
    invariant unschedules(state, old state, missed[..done])

    var shipment = state.shipment(it.shipment)
    shipment.miss_train(Miss { train: train_id, reason: it.reason })
    state.shipments.put(it.shipment, shipment)
  }

  spec is_ready = is_linked(old state) and is_loaded_without(old state, train_id, missed)
  prove unschedules(state, old state, missed)
  prove if is_ready { is_loaded(state, train_id) }
  prove if is_ready { spoils_no_other(state, old state, train_id) }
  prove if is_ready { only_moves(state, old state) }
  roll_forward(edit state, missed.map(it => it.shipment), state.open_trains(), now)
}

// Books each of these unscheduled shipments on one of these trains, if any can take it.
pub fn roll_forward(edit state: State, shipment_ids: [Text], train_ids: [Text], now: Moment) {
  claim if every id in shipment_ids { (old state).shipments.row(id)?.stage is some(:unscheduled) } {
    spoils_nothing(state, old state)
      and only_moves(state, old state)
      and if is_linked(old state) { keeps_places(state, old state) }
  }

  claim if every id in shipment_ids { (old state).shipments.row(id)?.stage is some(:unscheduled) } {
    keeps_slots(state, old state)
  }

  claim every id: Text {
    state.trains.row(id)?.stage == (old state).trains.row(id)?.stage
  }

  claim keeps_closed_trains(state, old state)

  trains = state.trains.get_all(train_ids)
  prove every (id, train) in trains { identical(state.trains.row(id), some(train)) }
  var chosen = Set<Text>()
  var booked = trains.map(((id, _)) => Booked {
    positions: state.booked_positions(id),
    weight_kg: state.booked_kg(id),
  })

  for id in shipment_ids {
    invariant identical(state.trains, (old state).trains), identical(state.slots, (old state).slots)
    invariant rebooks(state, old state, shipment_ids)

    var shipment = state.shipment(id)
    spec was = shipment
    first = next_train(trains, booked, shipment, now) else continue
    train_id = trains[first].0
    booked[first] = booked[first].plus(Booked.of(shipment))
    shipment.stage = :booked(train_id)
    for edit item in shipment.items {
      invariant shipment.stage == :booked(train_id) and shipment.is_like(was)

      if inspections.has_lapsed(state, item.inspection, now) { item.inspection = :awaiting_slot }
    }

    state.shipments.put(id, shipment)
    chosen.add(train_id)
  }

  spec is_ready = every id in shipment_ids {
    (old state).shipments.row(id)?.stage is some(:unscheduled)
  }

  prove if is_ready and is_linked(old state) { is_linked(state) }
  prove if is_ready {
    spoils_nothing(state, old state) and only_moves(state, old state)
  }

  prove if is_ready { keeps_slots(state, old state) }
  inspections.reserve_for_waiting(edit state, now)
  for train_id in chosen.keys() {
    invariant if is_ready { keeps_slots(state, old state) }
    invariant every id: Text {
      state.trains.row(id)?.stage == (old state).trains.row(id)?.stage
    }

    invariant if is_ready and is_linked(old state) { keeps_places(state, old state) }
    invariant if is_ready {
      spoils_nothing(state, old state) and only_moves(state, old state)
    }

    invariant keeps_closed_trains(state, old state)
    invariant every it in chosen { state.trains.row(it)?.stage is some(:open) }

    state.trains.put(train_id, Train { ..state.train(train_id), replan_at: now })
  }
}

// What some shipments come to, whether they have places or stand by.
data Booked { positions: Int, weight_kg: Int }

fn Booked.of(shipment: Shipment) -> Booked {
  Booked { positions: shipment.positions(), weight_kg: shipment.weight_kg() }
}

fn Booked.plus(self, other: Booked) -> Booked {
  Booked { positions: @positions + other.positions, weight_kg: @weight_kg + other.weight_kg }
}

// A shipment passes over a train that's fully booked, since it could go on missing one after
// another. If they all are, it stands by for the first whose standby list has room. `booked` has
// what each train has now.
fn next_train(trains: [(Text, Train)], booked: [Booked], shipment: Shipment, now: Moment) -> Size? {
  first_with_room(trains, booked, shipment, now, has_room_on_wagons)
    else first_with_room(trains, booked, shipment, now, has_room_on_standby)
}

// This counts positions and weight, and doesn't ask whether the containers could share wagons.
fn has_room_on_wagons(train: Train, booked: Booked) -> Bool {
  booked.positions <= train.positions() and train.can_take_cargo(booked.weight_kg)
}

fn has_room_on_standby(_train: Train, booked: Booked) -> Bool {
  booked.positions <= max_booked_positions
}

// `has_room` is given what a train would have with the shipment.
fn first_with_room(
  trains: [(Text, Train)],
  booked: [Booked],
  shipment: Shipment,
  now: Moment,
  has_room: fn(Train, Booked) -> Bool,
) -> Size? {
  claim if result is some(at) {
    at < trains.size
      and trains[at].1.stage is :open
      and trains[at].1.stops.has(shipment.destination)
  }

  added = Booked.of(shipment)
  for at, (_, train) in trains {
    if has_room(train, booked[at].plus(added)) and train.refusal(shipment, now) is none {
      return at
    }
  }

  none
}
