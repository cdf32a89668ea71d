// Customs' decisions about a container.
must only panic explicitly

part proofs/customs

import error
import json { Json }
import ./access { Role }
import ./changes { is_fair }
import ./dispatch
import ./inspections
import ./state { State }
import ./train { Train }
import ./validity { books_nothing_twice, honors_orders, is_in_shipment, is_valid }

pub type Decision = clear | hold | order_inspection | record_inspection
pub Decision is Json

pub fn decide(edit state: State, shipment_id: Str, number: Str, decision: Decision, now: Moment) {
  claim if succeeds and is_valid(old state) { is_valid(state) }
  claim every user: Text {
    if succeeds and is_valid(old state) { is_fair(state, old state, user, Role.customs.rank) }
  }

  // However full the later trains are, a decision doesn't wait for them to be planned.
  claim Train.load.calls.size <= 1

  var shipment = error.found(state.shipments.get(shipment_id))
  shipment.check_live()
  at = error.found(shipment.items.find_where(it => it.number == number))
  edit item = shipment.items[at]
  match decision {
    :clear => {
      if item.inspection.is_outstanding() {
        fail error.conflict(
          "The container has yet to be inspected.",
          code: "inspection_outstanding",
        )
      }

      item.is_cleared = true
    }
    :hold => item.is_cleared = false
    :order_inspection => {
      item.is_cleared = false
      if item.inspection is not :reserved(_)
          or inspections.has_lapsed(state, item.inspection, now) {
        item.inspection = :awaiting_slot
      }

      state.orders.put(number, now)
    }
    :record_inspection => {
      if item.inspection is :not_required {
        fail error.conflict("No inspection was required.", code: "no_inspection")
      }

      item.inspection = :done
      state.orders.remove(number)
    }
  }

  state.shipments.put(shipment_id, shipment)
  prove if books_nothing_twice(old state) { books_nothing_twice(state) }
  prove if is_valid(old state) { honors_orders(state) } by {
    decision_honors_orders(state, old state, shipment_id, at)
  }

  prove every user: Text { is_fair(state, old state, user, Role.customs.rank) }
  if shipment.stage is :booked(train)
      and state.train(train).stage is :final
      and not shipment.is_cleared() {
    dispatch.revise(edit state, train, now)
  }

  // The proof is slow without these steps.
  prove if is_valid(old state) { is_valid(state) }
  prove every user: Text {
    if is_valid(old state) { is_fair(state, old state, user, Role.customs.rank) }
  }

  // This comes last, since how urgent an inspection is depends on the train that it has rolled to.
  inspections.reserve_for_waiting(edit state, now)
}
