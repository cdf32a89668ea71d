// Who may do what. Every test of a caller's role or identity is here.
import error
import json { Json }
import server/http { SignedIn }

// The ranks are saved with the accounts, so they can't be changed. A higher rank doesn't include a
// lower one's rights: in particular, nobody but customs clears a container.
pub table Role | rank: Int {
  applicant    | 0  // Anyone can join, and then waits for an admin to give them a role.
  declarant    | 1
  customs      | 2
  planner      | 3
  admin        | 4
}

pub Role is Json

pub fn role_at(rank: Int) -> Role {
  Role.all.first_where(role => role.rank == rank) else panic("an account's rank is a role's")
}

pub type Action = see_timetable | run_trains

table may(role: Role, action: Action) -> Bool {
  :applicant | _              => false
  _          | :see_timetable => true
  :planner   | :run_trains    => true
  _          | _              => false
}

pub fn permit(caller: SignedIn<Text>, action: Action) {
  if not may(role_at(caller.role), action) {
    fail error.forbidden("Your role doesn't allow this.", code: "not_allowed")
  }
}
