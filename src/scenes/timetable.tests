// Scheduling trains, and listing them.
import server/scenarios { kill, start }
import ../main { with_server }
import ./steps { appoint, enter, NewTrain, NewWagon, plain, post_train, wagon }

test "a planner schedules a train, and a bad one is refused" with scenarios {
  with_server(() => {
    planner = appoint("pat", "planner")
    expect post_train(planner).int_at("wagon_count") == 2
    expect post_train(enter("/join", "ann")).status() == 403

    expect post_train(planner, NewTrain { cutoff: -1 }).text_at("error") == "cutoff_passed"
    expect post_train(planner, NewTrain { departure: 9 }).text_at("error") == "cutoff_late"
    twice = NewTrain { wagons: List.filled(2, NewWagon { ..wagon(), number: "W1" }) }
    expect post_train(planner, twice).text_at("error") == "duplicate_wagon"
    for bad in [
      NewTrain { wagons: plain(0) },
      NewTrain { wagons: plain(81) },
      NewTrain { stops: ["Almaty"] },
    ] {
      expect post_train(planner, bad).status() == 400
    }
  })
}

test "the timetable is in order of departure, and outlasts a kill" with scenarios {
  with_server(() => {
    (planner, ann) = (appoint("pat", "planner"), appoint("ann", "declarant"))
    for hours in [30, 10, 20] {
      expect post_train(planner, NewTrain { cutoff: hours }).status() == 201
    }

    kill()
    start([])
    first = ann.get("/trains?limit=2")
    expect first.text_at("items.0.name") == "T10" and first.text_at("items.1.name") == "T20"
    expect ann.get("/trains?from={first.text_at("next")}").text_at("items.0.name") == "T30"
    expect ann.get("/trains/{first.text_at("items.0.id")}").text_at("stops.1") == "B"
    expect ann.get("/trains/nothing").status() == 404
  })
}
