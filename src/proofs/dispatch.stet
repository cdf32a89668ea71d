// The terms and lemmas that only the proofs inside dispatch.stet use.
part of dispatch

// Whether it's the stored train with a final plan for these, which are all of its bookings.
spec fn is_final_plan(
  train: Train,
  bookings: [(Text, Shipment)],
  state: State,
  train_id: Text,
) -> Bool {
  state.trains.row(train_id) is some(was)
    and was.stage is :open | :final
    and identical(train, Train { ..was, stage: :final, wagons: train.wagons, replan_at: none })
    and are_same_wagons(train.wagons, was.wagons)
    and doubles_nothing(train.wagons)
    and train.can_run()
    and has_whole_bookings(train.wagons, bookings, train.stage)
    and (every (id, shipment) in bookings {
      identical(state.shipments.row(id), some(shipment)) and shipment.train() == train_id
    })
    and every id: Text {
      if state.shipments.row(id)?.train() == train_id {
        any booking in bookings { booking.0 == id }
      }
    }
}

// Whether it's the train's next final list, and has only what was booked on it. If the last one
// still agreed with those bookings, nothing has come off.
spec fn is_next_list(train: Train, was: Train, before: State, train_id: Text) -> Bool {
  train.revision == was.revision + 1
    and carries_only_bookings(before, train_id, train)
    and if was.stage is :final and is_loaded(before, train_id) {
      takes_nothing_off(train.wagons, was.wagons)
    }
}

// Whether the only change to the shipments is that these have now left on the train.
spec fn departs(state: State, before: State, train_id: Text, bookings: [(Text, Shipment)]) -> Bool {
  every id: Text {
    if any booking in bookings { booking.0 == id } {
      state.shipments.row(id) is some(now)
        and before.shipments.row(id) is some(was)
        and now.stage == :departed(train_id)
        and now.is_like(was)
    } else {
      identical(state.shipments.row(id), before.shipments.row(id))
    }
  }
}

// A shipment that has any container on a final list has them all there, and is cleared.
proof fn rider_is_placed(train: Train, bookings: [(Text, Shipment)], id: Text, shipment: Shipment) {
  require train.stage is :final, has_whole_bookings(train.wagons, bookings, train.stage)
  require any booking in bookings { booking.0 == id }
  require every booking in bookings {
    if booking.0 == id { identical(booking.1, shipment) }
  }

  claim is_placed(train, id, shipment) or is_ashore(train, id)
}
