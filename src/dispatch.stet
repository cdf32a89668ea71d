// What happens to shipments and trains together. Each function is all or part of one change.
import error
import ./shipment { Shipment }
import ./state { State }
import ./train { max_booked_positions }

pub fn book(edit state: State, id: Str, take shipment: Shipment, train_id: Str, now: Moment) {
  train = error.found(state.trains.get(train_id))
  if train.refusal(shipment, now) is some(refusal) {
    fail error.conflict("{refusal.message}", code: "{refusal}")
  }

  if state.booked_positions(train_id) + shipment.positions() > max_booked_positions {
    fail error.conflict("The train's standby list is full.", code: "standby_full")
  }

  if state.shipments.has_conflict(id, shipment) {
    fail error.conflict("One of the containers is already booked.", code: "already_booked")
  }

  state.shipments.insert(id, shipment)
  replan(edit state, train_id)
}

fn replan(edit state: State, train_id: Str) {
  var train = state.train(train_id)
  train.load(state.bookings(train_id))
  state.trains.put(train_id, train)
}
