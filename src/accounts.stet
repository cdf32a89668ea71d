// Signing up, logging in and giving out roles. Accounts are never deleted, since the terminal's
// records name them. To shut someone out, an admin makes them an applicant again.
import error
import json { Json }
import server/account { Password }
import server/http { Anyone, NoLimit, Request, Response, SignedIn, Staff }
import server/members
import server/verbs { Verbs }
import ./access { Role }
import ./paging { Listing, Wanted }
import ./state { database }

pub fn add_routes(edit router: http.Router<Text>) {
  router.write("POST /logout", log_out)
  router.read("GET /members", list)
  router.write("PUT /members/:id/role", set_role)

  // These hash a password, so they get a longer time limit.
  router.with(members.slow, group => {
    group.write("POST /join", join)
    group.write("POST /login", log_in)
    group.write("POST /password", change_password)
  })
}

// server/members limits the rate of these two itself.
fn join(_: Anyone<NoLimit>, request: Request) -> Response {
  members.sign_up_by_name(request, database)
}

fn log_in(_: Anyone<NoLimit>, request: Request) -> Response {
  members.log_in_by_name(request, database)
}

fn log_out(caller: SignedIn<Text>, request: Request) -> Response {
  members.log_out(request, caller, database)
}

data NewPassword is Json { old_password: Password, password: Password }

// It ends all of the caller's sessions, and the response has a new token.
fn change_password(caller: SignedIn<Text>, request: Request, new: NewPassword) -> Response {
  members.new_password(
    request,
    caller,
    new.old_password,
    new.password,
    database,
    (_, member) => member.to_response(),
  )
}

data MemberView is Json { id: Text, name: Text, role: Role }

fn member_view(member: members.Member) -> MemberView {
  MemberView { id: member.id, name: member.name, role: access.role_at(member.role) }
}

fn list(_: Staff<Text>, wanted: Wanted) -> Listing<MemberView> {
  page = database.members().list(wanted.from, wanted.limit)
  Listing { items: page.items.map(member => member_view(member)), next: page.next }
}

data NewRole is Json { role: Role }

fn set_role(admin: Staff<Text>, request: Request, id: Str, new: NewRole) -> Response {
  database.write(request, admin, (_, tx) => {
    members.set_role(edit tx, id, new.role.rank, members.as_staff(admin), database)
    http.json_of(200, member_view(error.found(tx.members.get(id))))
  })
}
