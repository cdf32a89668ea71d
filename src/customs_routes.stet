// The routes for customs officers.
import json { Json }
import server/http { Request, Response, SignedIn }
import server/verbs { Verbs }
import ./access
import ./customs { Decision }
import ./shipment_view { shipment_view }
import ./state { database }

pub fn add_routes(edit router: http.Router<Text>) {
  router.write("POST /shipments/:id/containers/:number/customs", decide)
}

data NewDecision is Json { decision: Decision }

fn decide(
  caller: SignedIn<Text>,
  request: Request,
  id: Str,
  number: Str,
  new: NewDecision,
) -> Response {
  access.permit(caller, :run_customs)
  database.write(request, caller, (state, tx) => {
    customs.decide(edit state, id, number, new.decision, tx.now)
    http.json_of(200, shipment_view(state, id, state.shipment(id)))
  })
}
