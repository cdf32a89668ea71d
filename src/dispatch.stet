// What happens to shipments and trains together. Each function is all or part of one change.
import error
import ./inspections
import ./loading { Freedom }
import ./shipment { Miss, Shipment }
import ./state { State }
import ./train { LeftBehind, max_booked_positions, max_open_trains, Train }

pub fn schedule(edit state: State, id: Str, take train: Train, now: Moment) {
  if state.open_trains().size >= max_open_trains {
    fail error.conflict("There are already {max_open_trains} open trains.", code: "too_many_trains")
  }

  state.trains.insert(id, train)
  roll_forward(edit state, state.unscheduled(), [id], now)
}

pub fn book(edit state: State, id: Str, take shipment: Shipment, train_id: Str, now: Moment) {
  train = error.found(state.trains.get(train_id))
  if train.refusal(shipment, now) is some(refusal) {
    fail error.conflict("{refusal.message}", code: "{refusal}")
  }

  if state.booked_positions(train_id) + shipment.positions() > max_booked_positions {
    fail error.conflict("The train's standby list is full.", code: "standby_full")
  }

  if state.shipments.has_conflict(id, shipment) {
    fail error.conflict("One of the containers is already booked.", code: "already_booked")
  }

  state.shipments.insert(id, shipment)
  inspections.reserve_for_waiting(edit state, now)
  if not inspections.can_finish_by(state, state.shipment(id), train.cutoff_at) {
    fail error.conflict("No inspection slot is free before the cutoff.", code: "no_inspection_slot")
  }

  replan(edit state, train_id)
}

fn replan(edit state: State, train_id: Str) {
  var train = state.train(train_id)
  train.load(state.bookings(train_id), :rearrange)
  state.trains.put(train_id, train)
}

// Does what's due for an open train. It doesn't test the time, since `now` is in whole milliseconds
// and so can fall just short of a cutoff that has come.
pub fn attend(edit state: State, train_id: Str, now: Moment) {
  if state.train(train_id).replan_at is none { return close(edit state, train_id, now) }
  replan(edit state, train_id)
}

// Makes the final list. It happens at the cutoff, unless the planner asks for it sooner.
pub fn close(edit state: State, train_id: Str, now: Moment) {
  if error.found(state.trains.get(train_id)).stage is not :open {
    fail error.conflict("The train is already closed.", code: "train_closed")
  }

  issue_final_list(edit state, train_id, :rearrange, now)
}

// Call this after a change to one of the train's shipments that may take it off a final list.
pub fn revise(edit state: State, train_id: Str, now: Moment) {
  // Loading may have begun, so the containers that aren't affected stay where they are.
  issue_final_list(edit state, train_id, :keep_pairs, now)
}

fn issue_final_list(edit state: State, train_id: Str, freedom: Freedom, now: Moment) {
  var train = state.train(train_id)
  bookings = state.bookings(train_id)
  train.stage = :final
  train.revision += 1
  train.load(bookings, freedom)

  aboard = train.shipments_aboard()
  missed = bookings.filter(((id, _)) => not aboard.has(id))
  left_behind = missed.map(((id, shipment)) => LeftBehind {
    shipment: id,
    reason: train.miss_reason(id, shipment),
  })

  state.trains.put(train_id, train)
  leave_behind(edit state, train_id, left_behind, now)
}

fn leave_behind(edit state: State, train_id: Str, missed: [LeftBehind], now: Moment) {
  for it in missed {
    var shipment = state.shipment(it.shipment)
    shipment.miss_train(Miss { train: train_id, reason: it.reason })
    state.shipments.put(it.shipment, shipment)
  }

  var train = state.train(train_id)
  train.left_behind.extend(missed)
  state.trains.put(train_id, train)
  roll_forward(edit state, missed.map(it => it.shipment), state.open_trains(), now)
}

// One train's shipments may scatter over hundreds of others, and planning them all in one change
// could pass its CPU limit, so that the train could never close. `attend` plans the rest just
// after.
const max_plans_per_roll = 3

// Books each of these unscheduled shipments on one of these trains, if any can take it. It passes
// over a train that's fully booked, since it could go on missing one after another. If they all
// are, it stands by for the first.
fn roll_forward(edit state: State, shipment_ids: [Text], train_ids: [Text], now: Moment) {
  trains = state.trains.get_all(train_ids)
  var chosen = Set<Text>()
  for id in shipment_ids {
    var shipment = state.shipment(id)
    train_id = first_with_room(state, trains, shipment, now, train => train.positions())
      else first_with_room(state, trains, shipment, now, _ => max_booked_positions)
      else continue
    shipment.stage = :booked(train_id)
    for edit item in shipment.items {
      if inspections.has_lapsed(state, item.inspection, now) { item.inspection = :awaiting_slot }
    }

    state.shipments.put(id, shipment)
    chosen.add(train_id)
  }

  inspections.reserve_for_waiting(edit state, now)
  for at, train_id in chosen.keys() {
    if at < max_plans_per_roll {
      replan(edit state, train_id)
    } else {
      state.trains.put(train_id, Train { ..state.train(train_id), replan_at: now })
    }
  }
}

fn first_with_room(
  state: State,
  trains: [(Text, Train)],
  shipment: Shipment,
  now: Moment,
  room: fn(Train) -> Int,
) -> Text? {
  positions = shipment.positions()
  for (id, train) in trains {
    if state.booked_positions(id) + positions <= room(train)
        and train.refusal(shipment, now) is none {
      return id
    }
  }

  none
}

pub fn depart(edit state: State, train_id: Str) {
  var train = error.found(state.trains.get(train_id))
  if train.stage is not :final {
    fail error.conflict("The train is {train.stage}.", code: "not_final")
  }

  train.stage = :departed
  state.trains.put(train_id, train)
  for (id, shipment) in state.bookings(train_id) {
    state.shipments.put(id, Shipment { ..shipment, stage: :departed(train_id) })
  }
}

pub fn cancel_train(edit state: State, train_id: Str, now: Moment) {
  var train = error.found(state.trains.get(train_id))
  if train.stage is :departed | :canceled {
    fail error.conflict("The train is {train.stage}.", code: "train_over")
  }

  train.stage = :canceled
  train.wagons = train.wagons.map(it => it.emptied())
  state.trains.put(train_id, train)
  missed =
    state.bookings(train_id).map(((id, _)) => LeftBehind { shipment: id, reason: :train_canceled })
  leave_behind(edit state, train_id, missed, now)
}

pub fn cancel_shipment(edit state: State, id: Str, now: Moment) {
  shipment = state.shipment(id)
  shipment.check_live()
  state.shipments.put(id, Shipment { ..shipment, stage: :canceled })
  inspections.reserve_for_waiting(edit state, now)

  train_id = shipment.train() else return
  if state.train(train_id).stage is :final { return revise(edit state, train_id, now) }
  replan(edit state, train_id)
  roll_forward(edit state, state.unscheduled(), [train_id], now)
}
