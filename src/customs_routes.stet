// The routes for customs officers.
import json { Json }
import server/http { Created, Reply, Request, Response, SignedIn }
import server/verbs { Verbs }
import ./access
import ./customs { Decision }
import ./inspections { Capacity, Slot }
import ./paging { Listing, Wanted }
import ./shipment_view { shipment_view }
import ./state { database, State }

pub fn add_routes(edit router: http.Router<Text>) {
  router.write("POST /shipments/:id/containers/:number/customs", decide)
  router.write("POST /slots", add_slot)
  router.read("GET /slots", list_slots)
}

data NewDecision is Json { decision: Decision }

fn decide(
  caller: SignedIn<Text>,
  request: Request,
  id: Str,
  number: Str,
  new: NewDecision,
) -> Response {
  access.permit(caller, :run_customs)
  database.write(request, caller, (state, tx) => {
    access.permit_change(tx, :run_customs)
    customs.decide(edit state, id, number, new.decision, tx.now)
    http.json_of(200, shipment_view(state, id, state.shipment(id)))
  })
}

data NewSlot is Json { starts_at: Moment, ends_at: Moment, capacity: Capacity }
data SlotView is Json { id: Text, starts_at: Moment, ends_at: Moment, capacity: Int, reserved: Int }

fn slot_view(state: State, id: Str, slot: Slot) -> SlotView {
  Slot { starts_at, ends_at, capacity } = slot
  SlotView { id, starts_at, ends_at, capacity, reserved: state.reserved_places(id) }
}

fn add_slot(caller: SignedIn<Text>, request: Request, new: NewSlot) -> Response {
  access.permit(caller, :run_customs)
  slot = Slot { starts_at: new.starts_at, ends_at: new.ends_at, capacity: new.capacity }
  database.write(request, caller, (state, tx) => {
    id = tx.new_id()
    inspections.add_slot(edit state, id, slot, tx.now)
    Created(slot_view(state, id, slot)).respond()
  })
}

// Those that haven't ended, soonest first.
fn list_slots(caller: SignedIn<Text>, request: Request, wanted: Wanted) -> Listing<SlotView> {
  access.permit(caller, :see_timetable)
  now = Clock.now()
  database.read(request, state => {
    slots = state.slots.all_by(it => it.ends_at).after(now)
    paging.listing(slots.page(wanted.from, wanted.limit, (id, slot) => slot_view(state, id, slot)))
  })
}
