// The routes for booking shipments and following them.
import error
import json { Json }
import server/http { Created, Reply, Request, Response, SignedIn }
import server/verbs { Verbs }
import ./access
import ./cargo { ContainerNumber, GrossWeight, Length, Station }
import ./dispatch
import ./paging { Listing, Wanted }
import ./shipment { Item, Shipment }
import ./shipment_view { shipment_view, ShipmentView }
import ./state { database }
import ./train { max_wagons }

pub fn add_routes(edit router: http.Router<Text>) {
  router.write("POST /trains/:id/shipments", book)
  router.read("GET /shipments", list)
  router.read("GET /shipments/:id", show)
  router.write("POST /shipments/:id/cancel", cancel)
}

data NewContainer {
  number: ContainerNumber,
  length: Length,
  weight_kg: GrossWeight,
  needs_inspection: Bool = false,
}

type NewContainers = List<NewContainer> where 1 <= it.size <= 2 * max_wagons
data NewShipment is Json { destination: Station, containers: NewContainers }

fn NewShipment.items(self) -> List<Item> {
  claim succeeds == @containers.all_distinct(it => it.number)
  claim if succeeds { result.size == @containers.size }
  claim if succeeds {
    every at, sent in @containers {
      result[at].number == sent.number
        and result[at].length == sent.length
        and result[at].weight_kg == sent.weight_kg
        and result[at].inspection.is_outstanding() == sent.needs_inspection
    }
  }

  numbers = Set.of(@containers.map(it => it.number))
  error.check(
    numbers.size == @containers.size,
    "A container is listed twice.",
    code: "duplicate_container",
  )

  @containers.map(it => Item {
    number: it.number,
    length: it.length,
    weight_kg: it.weight_kg,
    inspection: if it.needs_inspection { :awaiting_slot } else { :not_required },
  })
}

fn book(caller: SignedIn<Text>, request: Request, id: Str, new: NewShipment) -> Response {
  access.permit(caller, :book)
  database.write(request, caller, (state, tx) => {
    items = new.items()
    shipment = Shipment {
      declarant: tx.user_id,
      destination: new.destination,
      items,
      not_before: error.found(state.trains.get(id)).departs_at,
      stage: :booked(id),
    }

    shipment_id = tx.new_id()
    dispatch.book(edit state, shipment_id, shipment, id, tx.now)
    Created(shipment_view(state, shipment_id, state.shipment(shipment_id))).respond()
  })
}

// Newest first.
fn list(caller: SignedIn<Text>, request: Request, wanted: Wanted) -> Listing<ShipmentView> {
  access.permit(caller, :see_shipments)
  database.read(request, state => {
    paging.listing(
      access.shipments(state, caller, wanted, (id, it) => shipment_view(state, id, it))
    )
  })
}

fn show(caller: SignedIn<Text>, request: Request, id: Str) -> ShipmentView {
  access.permit(caller, :see_shipments)
  database.read(request, state => shipment_view.show(state, caller.id, caller.role, id))
}

fn cancel(caller: SignedIn<Text>, request: Request, id: Str) -> Response {
  database.write(request, caller, (state, tx) => {
    access.permit_canceling(state, tx, id)
    dispatch.cancel_shipment(edit state, id, tx.now)
    http.json_of(200, shipment_view(state, id, state.shipment(id)))
  })
}
