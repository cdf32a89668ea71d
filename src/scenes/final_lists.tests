// Clearance, final lists and their revisions, and departures.
import tasks
import server/scenarios { wait }
import ../main { with_server }
import ./steps {
  appoint_all, book, book_cleared, cancel, close, decide, enter, hour, latest, loads, long,
  NewTrain, plain, schedule, short, wait_until,
}

test "only customs clears a container, and may hold it again" with scenarios {
  with_server(() => {
    (planner, officer, ann) = appoint_all()
    train = schedule(planner)
    booking = book(ann, train, [long(1), long(2)])
    for other in [ann, planner, enter("/login", "admin")] {
      expect decide(other, booking, 1, "clear").status() == 403
    }

    expect decide(officer, booking, 3, "clear").status() == 404

    expect decide(officer, booking, 1, "clear").json_at("containers.0.is_cleared") == "true"
    list = planner.get("/trains/{train}/wagons")
    expect list.json_at("wagons.0.containers.0.is_cleared") == "true"
    expect list.json_at("wagons.1.containers.0.is_cleared") == "false"
    expect decide(officer, booking, 1, "hold").json_at("containers.0.is_cleared") == "false"
  })
}

test "at the cutoff, a late container's partner is paired with one that stood by" with scenarios {
  with_server(() => {
    (planner, officer, ann) = appoint_all()
    train = schedule(planner, NewTrain { wagons: plain(1) })
    late = book(ann, train, [short(1, 22_000)])
    partner = book_cleared(ann, officer, train, [short(2, 20_000)])
    _ = book_cleared(ann, officer, train, [short(3, 18_000)])
    spare = book_cleared(ann, officer, train, [long(4)])
    wait_until(hour(10) - 1m)
    expect loads(planner, train) == [[1, 2]]

    wait(2m)
    expect loads(planner, train) == [[2, 3]]
    expect latest(ann, partner).text_at("status") == "on_final_list"
    expect latest(ann, late).text_at("last_miss.reason") == "not_cleared"
    expect latest(ann, spare).text_at("last_miss.reason") == "no_room"
    expect planner.get("/trains/{train}/wagons").int_at("left_behind.size") == 2
    expect ann.get("/trains?stage=final").int_at("items.size") == 1
    expect ann.get("/trains").int_at("items.size") == 0
  })
}

test "a hold after the list is final revises it, and moves no other container" with scenarios {
  with_server(() => {
    (planner, officer, ann) = appoint_all()
    train = schedule(planner, NewTrain { wagons: plain(3) })
    held = book_cleared(ann, officer, train, [long(1), short(2, 4_000)])
    partner = book_cleared(ann, officer, train, [short(3, 9_000)])
    _ = book_cleared(ann, officer, train, [long(4)])
    expect close(ann, train).status() == 403
    expect close(planner, train).int_at("revision") == 1
    expect close(planner, train).text_at("error") == "train_closed"
    expect book(ann, train, [short(5, 4_000)]).text_at("error") == "train_closed"
    expect loads(planner, train) == [[1], [2, 3], [4]]

    expect decide(officer, held, 1, "hold").text_at("status") == "unscheduled"
    expect loads(planner, train) == [[], [], [4]]
    expect planner.get("/trains/{train}/wagons").int_at("revision") == 2
    expect latest(ann, partner).text_at("last_miss.reason") == "no_partner"
  })
}

test "a hold that races with closing the train always takes both partners off" with scenarios {
  with_server(() => {
    (planner, officer, ann) = appoint_all()
    (train, next) = (schedule(planner), schedule(planner, NewTrain { cutoff: 20 }))
    bookings = [1, 2].map(serial => book_cleared(ann, officer, train, [short(serial, 20_000)]))
    statuses = simulate(only: [], () => tasks.map_index(2, i => {
      if i == 0 { return close(planner, train).status() }
      decide(officer, bookings[0], 1, "hold").status()
    }))

    expect statuses == [200, 200]
    wait(1s)
    expect loads(planner, train) == [[], []] and loads(planner, next) == [[1, 2], []]
  })
}

test "only the planner cancels from a final list, and nothing changes once the train has left"
    with scenarios {
  with_server(() => {
    (planner, officer, ann) = appoint_all()
    (train, next) = (schedule(planner), schedule(planner, NewTrain { cutoff: 20 }))
    bookings = [1, 2].map(serial => book_cleared(ann, officer, train, [long(serial)]))
    expect planner.post("/trains/{train}/depart", "").text_at("error") == "not_final"
    wait(11h)
    expect cancel(ann, bookings[0]).text_at("error") == "train_closed"
    expect cancel(planner, bookings[0]).status() == 200
    expect book(ann, next, [long(2)]).text_at("error") == "already_booked"

    expect planner.post("/trains/{train}/depart", `{"revision":2}`).text_at("stage") == "departed"
    expect latest(ann, bookings[1]).text_at("status") == "departed"
    expect decide(officer, bookings[1], 2, "hold").text_at("error") == "shipment_over"
    expect cancel(planner, bookings[1]).text_at("error") == "shipment_over"
    expect planner.post("/trains/{train}/cancel", "").text_at("error") == "train_over"
    expect book(ann, next, [long(2)]).status() == 201
    expect loads(planner, train) == [[], [2]]
  })
}

test "a departure is refused unless it names the final list's latest revision" with scenarios {
  with_server(() => {
    (planner, officer, ann) = appoint_all()
    train = schedule(planner)
    path = "/trains/{train}/depart"
    bookings = [1, 2].map(serial => book_cleared(ann, officer, train, [long(serial)]))
    expect planner.post(path, `{"revision":2}`).text_at("error") == "not_final"
    expect close(planner, train).int_at("revision") == 1
    _ = decide(officer, bookings[0], 1, "hold")

    for body in [`{"revision":1}`, "", `{}`, `{"revision":3}`] {
      refused = planner.post(path, body)
      expect refused.status() == 409 and refused.text_at("error") == "wrong_revision"
      expect refused.text_at("message") == "The final list's latest revision is 2."
    }

    for revision in ["0", "-1", "1.5", `"2"`, "null", "true"] {
      expect planner.post(path, "\{\"revision\":{revision}}").status() == 400
    }

    expect planner.get("/trains/{train}").text_at("stage") == "final"
    expect planner.post(path, `{"revision":2}`).text_at("stage") == "departed"
    expect loads(planner, train) == [[], [2]]
    expect planner.post(path, `{"revision":2}`).text_at("error") == "not_final"
  })
}

test "a train whose final list was never revised departs with no body" with scenarios {
  with_server(() => {
    (planner, officer, ann) = appoint_all()
    train = schedule(planner)
    booking = book_cleared(ann, officer, train, [long(1)])
    wait(11h)
    expect planner.post("/trains/{train}/depart", "").text_at("stage") == "departed"
    expect latest(ann, booking).text_at("status") == "departed"
  })
}

test "of a hold and a departure that race, just one is recorded" with scenarios {
  with_server(() => {
    (planner, officer, ann) = appoint_all()
    train = schedule(planner)
    booking = book_cleared(ann, officer, train, [long(1)])
    _ = close(planner, train)
    statuses = simulate(only: [], () => tasks.map_index(2, i => {
      if i == 0 {
        return planner.post("/trains/{train}/depart", `{"revision":1}`).status()
      }

      decide(officer, booking, 1, "hold").status()
    }))

    expect statuses.sorted() == [200, 409]
    expect latest(ann, booking).text_at("status")
      == if statuses[0] == 200 { "departed" } else { "unscheduled" }
  })
}
