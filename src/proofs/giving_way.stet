// The terms that only the proofs inside giving_way.stet use.
part of giving_way

spec fn closes_at(state: State, train_id: Text, cutoff_at: Moment) -> Bool {
  state.trains.row(train_id) is some(train)
    and train.stage is :open
    and train.cutoff_at == cutoff_at
}

spec fn Holder.is_in(self, shipment: Shipment) -> Bool {
  @item < shipment.items.size and shipment.items[@item].inspection == :reserved(@slot)
}

spec fn Holder.is_true_of(self, state: State) -> Bool {
  state.shipments.row(@shipment) is some(shipment)
    and @is_in(shipment)
    and shipment.stage is :booked(train_id)
    and closes_at(state, train_id, @cutoff_at)
    and state.slots.row(@slot)?.ends_at == @ends_at
}

spec fn are_distinct(holders: [Holder]) -> Bool {
  holders.all_distinct(it => (it.shipment, it.item))
}

spec fn Move.is_sound(self, state: State) -> Bool {
  state.shipments.row(@holder.shipment) is some(shipment)
    and @holder.is_in(shipment)
    and is_in_time(state, shipment, @to)
}

// How many more containers the slot has after these moves.
spec fn gain(moves: [Move], slot: Text) -> Int {
  moves.sum(it => Int(it.to == slot) - Int(it.holder.slot == slot))
}

spec fn may_have(taker: Holder, place: Holder) -> Bool {
  taker == place or place.ends_at <= taker.cutoff_at
}

// Whether each of these places suits the container that's in the one before it, or at `late`.
spec fn is_chain(chain: [Size], places: [Holder], takers: [Holder], late: Size) -> Bool {
  (every it in chain { it < late }) and chain.all_distinct(it => it) and every at, it in chain {
    places[it].ends_at <= takers[if at == 0 { late } else { chain[at - 1] }].cutoff_at
  }
}
