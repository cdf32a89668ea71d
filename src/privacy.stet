// Proves that a declarant learns nothing of another's shipment by asking for one. Nothing calls
// this code.
import error
import server/http { SignedIn }
import ./access { Role }
import ./paging { Wanted }
import ./shipment { Shipment }
import ./shipment_view { ShipmentView }
import ./state { State }

type Outcome = replied(ShipmentView) | refused(error.Error)

fn outcome_of(state: State, user: Str, id: Str) -> Outcome {
  view = shipment_view.show(state, user, Role.declarant.rank, id) catch refusal {
    return :refused(refusal)
  }

  :replied(view)
}

// Adding or altering another declarant's shipment makes no difference to the reply or the refusal,
// whichever id is asked for. The wagons are left as they are: a declarant is meant to see where
// their own containers are, and that depends on others' bookings.
pub fn hidden_shipment_changes_no_reply(
  edit state: State,
  user: Str,
  asked_id: Str,
  hidden_id: Str,
  take hidden: Shipment,
) -> ProofOnly<Bool> fails nothing {
  claim result

  if hidden.declarant == user or state.shipments.get(hidden_id)?.declarant == user {
    return proof_only(true)
  }

  before = outcome_of(state, user, asked_id)
  state.shipments.put(hidden_id, hidden)
  after = outcome_of(state, user, asked_id)
  proof_only(identical(before, after))
}

// A declarant's list is made from their own shipments alone.
pub fn list_has_only_own(state: State, caller: SignedIn<Text>, wanted: Wanted) -> Bool {
  claim if succeeds { result }

  if caller.role != Role.declarant.rank { return true }
  page = access.shipments(state, caller, wanted, (_, shipment) => shipment)
  page.items.all(it => it.declarant == caller.id)
}
