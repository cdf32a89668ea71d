// These tests run the real server on a simulated network, disk and clock.
import json
import server/scenarios { Reply, TestClient, anonymous, as_user, kill, start }

fn with_server(scene: fn()) {
  scenarios.run(main, settings: ["ADMIN_NAME=admin", "ADMIN_PASSWORD=admin password"], scene)
}

fn enter(path: Str, name: Str) -> TestClient {
  as_user(name).with_login(anonymous().post(path, "name={name}&password={name}+password", :form))
}

// Joins, and is given a role by the admin.
fn appoint(name: Str, role: Str) -> TestClient {
  joined = anonymous().post("/join", "name={name}&password={name}+password", :form)
  expect set_role(enter("/login", "admin"), joined.text_at("id"), role).text_at("role") == role
  as_user(name).with_login(joined)
}

fn set_role(admin: TestClient, id: Str, role: Str) -> Reply {
  admin.put("/members/{id}/role", json.object().put("role", role).finish())
}

// A train whose cutoff is `hours` from now. Each wagon takes 60 t, at most 5 t out of balance.
fn train_body(hours: Int, wagon_count: Int = 2, stops: [Str] = ["KZALA", "UZTAS"]) -> Text {
  cutoff = Clock.now() + 1h * hours
  wagons = List.filled_by(wagon_count, i => {
    "\{\"number\":\"W{i + 1}\",\"max_load_kg\":60000,\"max_imbalance_kg\":5000}"
  })

  times = "\"cutoff_at\":\"{cutoff}\",\"departs_at\":\"{cutoff + 2h}\""
  "\{\"name\":\"T{hours}\",{times},\"stops\":{json.encode(stops)},\"wagons\":[{wagons.join(",")}]}"
}

test "a planner schedules a train, and a bad one is refused" with scenarios {
  with_server(() => {
    planner = appoint("pat", "planner")
    expect planner.post("/trains", train_body(10)).int_at("wagon_count") == 2
    expect enter("/join", "ann").post("/trains", train_body(10)).status() == 403

    expect planner.post("/trains", train_body(-1)).text_at("error") == "cutoff_passed"
    backward = train_body(10).replace(`"departs_at":"2027`, `"departs_at":"2026`)
    expect planner.post("/trains", backward).text_at("error") == "cutoff_late"
    twice = train_body(10).replace("W2", "W1")
    expect planner.post("/trains", twice).text_at("error") == "duplicate_wagon"
    for body in [train_body(10, 0), train_body(10, 81), train_body(10, stops: ["Almaty"])] {
      expect planner.post("/trains", body).status() == 400
    }
  })
}

test "the timetable is in order of departure, and outlasts a kill" with scenarios {
  with_server(() => {
    (planner, ann) = (appoint("pat", "planner"), appoint("ann", "declarant"))
    for hours in [30, 10, 20] {
      expect planner.post("/trains", train_body(hours)).status() == 201
    }

    kill()
    start([])
    first = ann.get("/trains?limit=2")
    expect first.text_at("items.0.name") == "T10" and first.text_at("items.1.name") == "T20"
    expect ann.get("/trains?from={first.text_at("next")}").text_at("items.0.name") == "T30"
    expect ann.get("/trains/{first.text_at("items.0.id")}").text_at("stops.1") == "UZTAS"
    expect ann.get("/trains/nothing").status() == 404
  })
}

test "a member can do nothing without a role, which only an admin gives" with scenarios {
  with_server(() => {
    (admin, ann) = (enter("/login", "admin"), enter("/join", "ann"))
    expect admin.get("/members").text_at("items.1.role") == "applicant"
    id = admin.get("/members").text_at("items.1.id")
    expect ann.get("/trains").status() == 403
    expect set_role(ann, id, "planner").status() == 403
    expect set_role(appoint("pat", "planner"), id, "planner").status() == 403
    expect set_role(admin, "nobody", "planner").status() == 404

    for (role, status) in [("declarant", 200), ("applicant", 403)] {
      expect set_role(admin, id, role).status() == 200
      expect ann.get("/trains").status() == status
    }
  })
}
