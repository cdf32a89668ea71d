// Joining, passwords and roles.
import server/scenarios { as_user }
import ../main { with_server }
import ./steps { appoint, enter, set_role }

test "a member can do nothing without a role, which only an admin gives" with scenarios {
  with_server(() => {
    (admin, ann) = (enter("/login", "admin"), enter("/join", "ann"))
    expect admin.get("/members").text_at("items.1.role") == "applicant"
    id = admin.get("/members").text_at("items.1.id")
    expect ann.get("/trains").status() == 403
    expect set_role(ann, id, "planner").status() == 403
    expect set_role(appoint("pat", "planner"), id, "planner").status() == 403
    expect set_role(admin, "nobody", "planner").status() == 404

    for (role, status) in [("declarant", 200), ("applicant", 403)] {
      expect set_role(admin, id, role).status() == 200
      expect ann.get("/trains").status() == status
    }
  })
}

test "a new password takes the old one, and ends the old sessions" with scenarios {
  with_server(() => {
    ann = appoint("ann", "declarant")
    expect ann.post("/password", `{"old_password":"a guess","password":"a new phrase"}`).status()
      == 403
    changed = ann.post("/password", `{"old_password":"ann password","password":"a new phrase"}`)
    expect ann.get("/trains").status() == 401
    expect as_user("ann").with_login(changed).get("/trains").status() == 200
  })
}

test "nobody can take an admin's role away, not even that admin" with scenarios {
  with_server(() => {
    (first, second) = (enter("/login", "admin"), appoint("ann", "admin"))
    id = first.get("/members").text_at("items.1.id")
    for admin in [first, second] {
      refused = set_role(admin, id, "applicant")
      expect refused.status() == 403 and refused.text_at("error") == "outranked"
    }
  })
}
