// What happens to shipments and trains together. Each function is all or part of one change.
import error
import ./loading { Freedom }
import ./shipment { Miss, Shipment }
import ./state { State }
import ./train { LeftBehind, max_booked_positions }

pub fn book(edit state: State, id: Str, take shipment: Shipment, train_id: Str, now: Moment) {
  train = error.found(state.trains.get(train_id))
  if train.refusal(shipment, now) is some(refusal) {
    fail error.conflict("{refusal.message}", code: "{refusal}")
  }

  if state.booked_positions(train_id) + shipment.positions() > max_booked_positions {
    fail error.conflict("The train's standby list is full.", code: "standby_full")
  }

  if state.shipments.has_conflict(id, shipment) {
    fail error.conflict("One of the containers is already booked.", code: "already_booked")
  }

  state.shipments.insert(id, shipment)
  replan(edit state, train_id)
}

fn replan(edit state: State, train_id: Str) {
  var train = state.train(train_id)
  train.load(state.bookings(train_id), :rearrange)
  state.trains.put(train_id, train)
}

// Makes the final list. It happens at the cutoff, unless the planner asks for it sooner.
pub fn close(edit state: State, train_id: Str) {
  if error.found(state.trains.get(train_id)).stage is not :open {
    fail error.conflict("The train is already closed.", code: "train_closed")
  }

  issue_final_list(edit state, train_id, :rearrange)
}

// Call this after a change to one of the train's shipments that may take it off a final list.
pub fn revise(edit state: State, train_id: Str) {
  // Loading may have begun, so the containers that aren't affected stay where they are.
  issue_final_list(edit state, train_id, :keep_pairs)
}

fn issue_final_list(edit state: State, train_id: Str, freedom: Freedom) {
  var train = state.train(train_id)
  bookings = state.bookings(train_id)
  train.stage = :final
  train.revision += 1
  train.load(bookings, freedom)

  aboard = train.shipments_aboard()
  for (id, booked) in bookings {
    if aboard.has(id) { continue }
    reason = train.miss_reason(id, booked)
    train.left_behind.push(LeftBehind { shipment: id, reason })
    var shipment = copy booked
    shipment.miss_train(Miss { train: train_id, reason })
    state.shipments.put(id, shipment)
  }

  state.trains.put(train_id, train)
}
