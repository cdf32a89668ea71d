// These tests run the real server on a simulated network, disk and clock.
import json
import server/scenarios { TestClient, anonymous, as_user, kill, start }

fn with_server(scene: fn()) {
  scenarios.run(main, settings: ["ADMIN_NAME=admin", "ADMIN_PASSWORD=admin password"], scene)
}

fn enter(path: Str, name: Str) -> TestClient {
  as_user(name).with_login(anonymous().post(path, "name={name}&password={name}+password", :form))
}

// A train whose cutoff is `hours` from now. Each wagon takes 60 t, at most 5 t out of balance.
fn train_body(hours: Int, wagon_count: Int = 2, stops: [Str] = ["KZALA", "UZTAS"]) -> Text {
  cutoff = Clock.now() + 1h * hours
  wagons = List.filled_by(wagon_count, i => {
    "\{\"number\":\"W{i + 1}\",\"max_load_kg\":60000,\"max_imbalance_kg\":5000}"
  })

  times = "\"cutoff_at\":\"{cutoff}\",\"departs_at\":\"{cutoff + 2h}\""
  "\{\"name\":\"T{hours}\",{times},\"stops\":{json.encode(stops)},\"wagons\":[{wagons.join(",")}]}"
}

test "staff schedule a train, and a bad one is refused" with scenarios {
  with_server(() => {
    admin = enter("/login", "admin")
    expect admin.post("/trains", train_body(10)).int_at("wagon_count") == 2
    expect enter("/join", "ann").post("/trains", train_body(10)).status() == 403

    expect admin.post("/trains", train_body(-1)).text_at("error") == "cutoff_passed"
    backward = train_body(10).replace(`"departs_at":"2027`, `"departs_at":"2026`)
    expect admin.post("/trains", backward).text_at("error") == "cutoff_late"
    twice = train_body(10).replace("W2", "W1")
    expect admin.post("/trains", twice).text_at("error") == "duplicate_wagon"
    for body in [train_body(10, 0), train_body(10, 81), train_body(10, stops: ["Almaty"])] {
      expect admin.post("/trains", body).status() == 400
    }
  })
}
