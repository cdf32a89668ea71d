// Who may do what. Every test of a caller's role or identity is here.
import error
import json { Json }
import server/http { SignedIn }
import server/saved_state { Tx }
import server/store
import ./changes { may_cancel }
import ./paging { Wanted }
import ./shipment { Shipment }
import ./state { State }

// The ranks are saved with the accounts, so they can't be changed. A higher rank doesn't include a
// lower one's rights: in particular, nobody but customs clears a container.
pub table Role | rank: Int {
  applicant    | 0  // Anyone can join, and then waits for an admin to give them a role.
  declarant    | 1
  customs      | 2
  planner      | 3
  admin        | 4
}

pub Role is Json

pub fn role_at(rank: Int) -> Role {
  Role.all.first_where(role => role.rank == rank) else panic("an account's rank is a role's")
}

pub type Action =
  | see_timetable
  | run_trains
  | run_customs
  | book
  | cancel_shipments
  | see_shipments
  | see_all_shipments

table may(role: Role, action: Action) -> Bool {
  :applicant             | _                                    => false
  _                      | :see_timetable                       => true
  :declarant             | :book or :see_shipments              => true
  :customs or :planner   | :see_shipments or :see_all_shipments => true
  :planner               | :run_trains                          => true
  :customs               | :run_customs                         => true
  :declarant or :planner | :cancel_shipments                    => true
  _                      | _                                    => false
}

claim every role: Role { may(role, :run_customs) == (role is :customs) }

pub fn permit(caller: SignedIn<Text>, action: Action) { permit_rank(caller.role, action) }

// For an action that the store's rules are about. They know the role only from the change.
pub fn permit_change(tx: Tx, action: Action) { permit_rank(tx.role, action) }

fn permit_rank(rank: Int, action: Action) {
  claim if succeeds {
    any role in Role.all { role.rank == rank and may(role, action) }
  }

  if not may(role_at(rank), action) {
    fail error.forbidden("Your role doesn't allow this.", code: "not_allowed")
  }
}

fn sees_all_shipments(rank: Int) -> Bool { may(role_at(rank), :see_all_shipments) }

// Another declarant's shipment gets 404, as if it didn't exist.
pub fn shipment(state: State, user: Str, rank: Int, id: Str) -> Shipment {
  claim if succeeds and rank != Role.customs.rank and rank != Role.planner.rank {
    result.declarant == user
  }

  found = error.found(state.shipments.get(id))
  if found.declarant != user and not sees_all_shipments(rank) { fail error.not_found() }
  found
}

// After the cutoff, a cancellation can take others' containers off the train, so it's the
// planner's.
pub fn permit_canceling(state: State, tx: Tx, id: Str) {
  claim if succeeds {
    state.shipments.row(id) is some(found) and may_cancel(found, tx.user_id, tx.role)
  }

  permit_change(tx, :cancel_shipments)
  :booked(train) = shipment(state, tx.user_id, tx.role, id).stage else return
  if not state.train(train).is_open(tx.now) and not may(role_at(tx.role), :run_trains) {
    fail error.conflict(
      "The train is closed, so only a planner can cancel this.",
      code: "train_closed",
    )
  }
}

// A page of the shipments that the caller may see, newest first.
pub fn shipments<View: Owned>(
  state: State,
  caller: SignedIn<Text>,
  wanted: Wanted,
  view: fn(Text, Shipment) -> View,
) -> store.Page<View> {
  if sees_all_shipments(caller.role) {
    return state.shipments.all()
      .reversed()
      .page(wanted.from, wanted.limit, (id, it) => view(id, it))
  }

  own = state.shipments.all_with_key(it => it.declarant, caller.id)
  own.reversed().page(wanted.from, wanted.limit, (id, it) => view(id, it))
}
