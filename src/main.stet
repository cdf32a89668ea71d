// Books containers onto departing trains at a dry port.
//
// The modules are in three layers:
// - Planning one train is pure. Start at loading.stet for a plan, swapping.stet for a swap, and
//   shortlist.stet for a relief train. moving.stet introduces the three that move whole loads, and
//   wagon.stet and packing.stet are below them all.
// - dispatch, rolling, relief, customs, inspections and giving_way change the stored State.
// - accounts and the _routes modules put those changes on HTTP.
//
// What enforces each of the rules in NOTES.md. Every route and job is proved to keep validity.stet
// and changes.stet true, and rules.stet checks each change again as it's made.
// 1. Wagon limits: the claim on `Wagon`. validity.stet ties the weights to those that were booked.
// 2. Whole shipments: validity.stet, from the claims on `loading.plan`.
// 3. A cleared final list: validity.stet, from the claims on `Train.load`.
// 4. Nothing lost or doubled: changes.stet, validity.stet, and the unique index in state.stet.
// 5. Who clears, and when: changes.stet, the `where` on `Item`, and `validity.honors_orders`.
// 6. Slots' capacity: rules.stet, and the claim on `inspections.reserve_for_waiting`.
// 7. Declarants kept apart: access.stet, changes.stet, privacy.stet, and the tests in main.tests.
// 8. The right train: validity.stet.
// 9. Giving way in time: the claims on `inspections.reserve_for_waiting`.
// 10. Places that are kept: the claims on `dispatch.schedule`, `relief.relieve`, `dispatch.book`
//     and `rolling.roll_forward`.
// 11. The list that departs: the claims on `dispatch.depart`.
// 12. A train that can run: `Train.can_run` in validity.stet, from the claims on `loading.plan`.
// 13. Closings and holds that go through: the claims on `customs.decide`, `dispatch.close` and
//     `dispatch.cancel_train`, the limits on a plan's effort, the time limit in `add_routes`, and
//     test/run.stet and test/awkward.stet.
// 14. Who changes wagons, and when: `swaps_fairly` and `keeps_records` in changes.stet, and the
//     claims on `dispatch.swap_wagon`.
// 15. What a swap keeps on a final list: `keeping.keep_oldest` and `keeping.with_fewest_lifts`,
//     which the drawn swaps in swapping.tests check.

import cores
import settings
import system
import server/auth
import server/config
import server/http
import server/members
import server/saved_state
import ./access { Role }
import ./accounts
import ./customs_routes
import ./privacy
import ./promises
import ./shipment_routes
import ./state { database }
import ./train_routes

fn add_routes(edit router: http.Router<Text>) {
  accounts.add_routes(edit router)

  // Planning a long train of mixed wagons can take seconds, and asking again wouldn't take less.
  // With a time limit, a change shares its core, and the CPU limit no longer applies to its total.
  router.with(http.Options { cpu: 1s, time_limit: 5m }, group => {
    train_routes.add_routes(edit group)
    shipment_routes.add_routes(edit group)
    customs_routes.add_routes(edit group)
  })

  router.health("/healthz", () => true)
}

fn sign_in(request: http.SignInRequest) -> auth.SignIn<Text> {
  members.identify_caller(request, database.members())
}

fn main() {
  system.private_file_modes()  // so that this machine's other users can't read what it saves
  host = settings.host("HOST") else "127.0.0.1"
  port = settings.port("PORT") else 8080
  http_config = http.Config {
    max_body: 65_536,
    logged_params: ["id", "number"],
    staff_role: Role.admin.rank,
  }

  // Check the settings first, since opening the data may upgrade it, and that can't be undone.
  http_config.validate(host)
  with saved_state.Store = database.open() {
    members.add_admin_from_env("ADMIN_NAME", "ADMIN_PASSWORD", database, role: Role.admin.rank)
    cores.each(config.core_count(port), _ => {
      http.serve(
        host,
        port,
        http_config,
        sign_in,
        http.coded_errors,
        add_routes,
        store: database.upkeep(),
      )
    })
  }
}
