// The terms that only the proofs inside relief.stet use.
part of relief

// Whether the only change to the shipments is that those of these which are aboard have moved.
spec fn boards(
  state: State,
  before: State,
  train_id: Text,
  offered: [(Text, Shipment)],
  aboard: Set<Text>,
) -> Bool {
  every id: Text {
    if aboard.has(id) and any it in offered { it.0 == id } {
      before.shipments.row(id) is some(was)
        and identical(state.shipments.row(id), some(Shipment { ..was, stage: :booked(train_id) }))
    } else {
      identical(state.shipments.row(id), before.shipments.row(id))
    }
  }
}

spec fn is_movable(state: State, container: Container, train_id: Text) -> Bool {
  may_move(state, container.shipment, train_id)
    and state.shipments.row(container.shipment) is some(shipment)
    and shipment.declares(container.shipment, container)
}

proof fn others_may_still_move(state: State, before: State, train_id: Text, container: Container) {
  require only_relieves(state, before, train_id), is_movable(before, container, train_id)
  require state.trains.row(train_id) is some(train) and not carries(train.wagons, container)
  claim is_movable(state, container, train_id)
}

// A train's wagons agree with its bookings, whatever other shipments are listed with those.
proof fn offers_change_no_booking(
  state: State,
  train_id: Text,
  train: Train,
  listed: [(Text, Shipment)],
) {
  require is_loaded(state, train_id), identical(state.trains.row(train_id), some(train))
  require train.stage is :open
  require every (id, shipment) in listed { identical(state.shipments.row(id), some(shipment)) }
  require every id: Text {
    if state.shipments.row(id)?.train() == train_id {
      any it in listed { it.0 == id }
    }
  }

  claim has_whole_bookings(train.wagons, listed, train.stage)
}

proof fn source_stays_loaded(state: State, before: State, train_id: Text, source_id: Text) {
  require only_relieves(state, before, train_id),
    is_loaded(before, source_id),
    source_id != train_id
  claim is_loaded(state, source_id)
}
