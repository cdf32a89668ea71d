// The terms that only the proofs inside rolling.stet use.
part of rolling

// Whether the only change to the shipments is that these are now unscheduled.
spec fn unschedules(state: State, before: State, missed: [LeftBehind]) -> Bool {
  every id: Text {
    if any it in missed { it.shipment == id } {
      state.shipments.row(id) is some(now)
        and before.shipments.row(id) is some(was)
        and now.stage is :unscheduled
        and now.is_like(was)
    } else {
      identical(state.shipments.row(id), before.shipments.row(id))
    }
  }
}

// Whether the only change is that some of these shipments are now booked on open trains.
spec fn rebooks(state: State, before: State, ids: [Text]) -> Bool {
  every id: Text {
    identical(state.shipments.row(id), before.shipments.row(id))
      or (ids.has(id)
        and state.shipments.row(id) is some(now)
        and before.shipments.row(id) is some(was)
        and now.is_like(was)
        and now.stage is :booked(train_id)
        and before.trains.row(train_id) is some(train)
        and train.stage is :open
        and train.stops.has(now.destination))
  }
}
