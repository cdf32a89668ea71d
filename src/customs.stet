// Customs' decisions about a container.
import error
import json { Json }
import ./dispatch
import ./state { State }

pub type Decision = clear | hold
pub Decision is Json

pub fn decide(edit state: State, shipment_id: Str, number: Str, decision: Decision, now: Moment) {
  var shipment = error.found(state.shipments.get(shipment_id))
  edit item = shipment.items[error.found(shipment.items.find_where(it => it.number == number))]
  match decision {
    :clear => item.is_cleared = true
    :hold => item.is_cleared = false
  }

  state.shipments.put(shipment_id, shipment)
  if shipment.stage is :booked(train)
      and state.train(train).stage is :final
      and not shipment.is_cleared() {
    dispatch.revise(edit state, train, now)
  }
}
