// The lemma that only the proof inside customs.stet uses.
part of customs

// A decision changes one container and its order, and no other live shipment has that container.
proof fn decision_honors_orders(state: State, before: State, id: Text, at: Size) {
  require is_valid(before)
  require every other: Text {
    other == id or identical(state.shipments.row(other), before.shipments.row(other))
  }

  require before.shipments.row(id) is some(was)
    and state.shipments.row(id) is some(now)
    and was.is_live()
    and at < was.items.size
    and now.items.size == was.items.size
    and now.items[at].number == was.items[at].number
    and (every i in 0..was.items.size { i == at or now.items[i] == was.items[i] })
    and (state.orders.row(was.items[at].number) is none
      or now.items[at].inspection.is_outstanding())
    and every number: Text {
      number == was.items[at].number or state.orders.row(number) == before.orders.row(number)
    }

  claim honors_orders(state)

  was = before.shipments.row(id) else return
  prove is_in_shipment(before, was.items[at].number, id)
}
