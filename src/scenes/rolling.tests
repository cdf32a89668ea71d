// Shipments that miss their train, and the trains that they move to.
import server/scenarios { kill, start, wait }
import ../main { with_server }
import ./steps {
  appoint_all, book, book_cleared, close, decide, latest, loads, long, NewTrain, plain, schedule,
  short, standing, wagon,
}

test "a late container and its partner both move to the next train that goes their way"
    with scenarios {
  with_server(() => {
    (planner, officer, ann) = appoint_all()
    (next, first) = (schedule(planner, NewTrain { cutoff: 30 }), schedule(planner))
    _ = (
      schedule(planner, NewTrain { cutoff: 20, stops: ["B"] }),
      schedule(planner, NewTrain { cutoff: 40 }),
    )
    late = book(ann, first, [short(1, 22_000), long(2)])
    _ = decide(officer, late, 2, "clear")
    partner = book_cleared(ann, officer, first, [short(3, 20_000)])

    wait(11h)
    expect loads(planner, first) == [[], []] and loads(planner, next) == [[2], [1, 3]]
    expect latest(ann, partner).text_at("train") == next
    expect latest(ann, partner).json_at("last_miss")
      == "\{\"train\":\"{first}\",\"reason\":\"no_partner\"}"

    _ = decide(officer, late, 1, "clear")
    wait(20h)
    expect latest(ann, late).text_at("status") == "on_final_list"
    expect latest(ann, late).int_at("trains_missed") == 1
  })
}

test "a late shipment passes over full and earlier trains, and never takes a place from another"
    with scenarios {
  with_server(() => {
    (planner, _, ann) = appoint_all()
    trains =
      [5, 10, 20, 30].map(hours => schedule(planner, NewTrain { cutoff: hours, wagons: plain(1) }))
    late = [1, 2].map(serial => book(ann, trains[1], [long(serial)]))
    _ = book(ann, trains[2], [long(3)])
    expect close(planner, trains[1]).status() == 200

    wait(1s)
    expect trains.map(train => loads(planner, train)[0]) == [[], [], [3], [1]]
    expect latest(ann, late[1]).text_at("train") == trains[2]
    expect latest(ann, late[1]).text_at("status") == "standby"
  })
}

test "a late shipment passes over a train that couldn't carry it even when empty" with scenarios {
  with_server(() => {
    (planner, _, ann) = appoint_all()
    first = schedule(planner)
    (_, able) = (
      schedule(planner, NewTrain { cutoff: 20, wagons: [wagon(), wagon(30_000)] }),
      schedule(planner, NewTrain { cutoff: 30 }),
    )
    late = book(ann, first, [long(1, 40_000), long(2, 40_000)])
    wait(11h)
    expect latest(ann, late).text_at("train") == able
    expect loads(planner, able) == [[1], [2]]
  })
}

test "a late shipment passes over a train that's booked up to its weight limit" with scenarios {
  has_wednesday = each(true, false)
  with_server(() => {
    (planner, _, ann) = appoint_all()
    wagons = plain(4)
    monday = schedule(planner, NewTrain { wagons })
    tuesday = schedule(planner, NewTrain { cutoff: 34, wagons, max_train_kg: 50_000 })
    last = if has_wednesday { schedule(planner, NewTrain { cutoff: 58, wagons }) } else { tuesday }
    _ = book(ann, tuesday, [long(1, 40_000)])
    late = book(ann, monday, [long(2, 20_000)])
    _ = close(planner, monday)

    expect latest(ann, late).text_at("train") == last
    wait(1s)
    if has_wednesday {
      expect latest(ann, late).text_at("status") == "placed"
    } else {
      expect latest(ann, late).text_at("standby_reason") == "train_weight"
    }
  })
}

test "tares, standby and others that roll all count toward a weight limit" with scenarios {
  with_server(() => {
    (planner, _, ann) = appoint_all()
    first = schedule(planner, NewTrain { wagons: plain(1) })
    limited = schedule(planner, NewTrain {
      cutoff: 34,
      wagons: plain(4, tare_kg: 5_000),
      max_train_kg: 50_000,
    })

    _ = book(ann, limited, [short(1, 10_000)])
    cargo = [long(2, 15_000), long(3, 6_000), long(4, 5_000), long(5, 31_000)]
    late = cargo.map(it => book(ann, first, [it]))
    last = schedule(planner, NewTrain { cutoff: 58, wagons: plain(1), max_train_kg: 30_000 })
    _ = close(planner, first)

    expect late[..3].map(it => latest(ann, it).text_at("train")) == [limited, last, limited]
    expect latest(ann, late[3]).text_at("status") == "unscheduled"
  })
}

test "shipments that scatter over many trains all get places" with scenarios {
  with_server(() => {
    (planner, _, ann) = appoint_all()
    first = schedule(planner, NewTrain { cutoff: 1, wagons: plain(6) })
    later = List.filled_by(6, i => schedule(planner, NewTrain { cutoff: 10 + i, wagons: plain(1) }))
    for serial in 0..6 { _ = book(ann, first, [long(serial)]) }

    wait(61m)
    for serial, train in later { expect loads(planner, train) == [[serial]] }
    expect ann.get("/trains").int_at("items.size") == 6
  })
}

test "a shipment with no train to go to gets the next that's scheduled, even after downtime"
    with scenarios {
  with_server(() => {
    (planner, _, ann) = appoint_all()
    late = book(ann, schedule(planner), [long(1)])
    _ = schedule(planner, NewTrain { cutoff: 20 })
    kill()
    wait(21h)
    start([])
    wait(1m)
    expect latest(ann, late).text_at("status") == "unscheduled"
    expect latest(ann, late).int_at("trains_missed") == 1

    _ = schedule(planner, NewTrain { cutoff: 26, stops: ["B"] })
    expect loads(planner, schedule(planner, NewTrain { cutoff: 31 })) == [[1], []]
  })
}

test "a canceled train's shipments move to the next" with scenarios {
  with_server(() => {
    (planner, _, ann) = appoint_all()
    (train, next) = (schedule(planner), schedule(planner, NewTrain { cutoff: 20 }))
    booking = book(ann, train, [long(1), long(2)])
    expect planner.post("/trains/{train}/cancel", "").text_at("left_behind.0.reason")
      == "train_canceled"
    wait(1s)
    expect loads(planner, train) == [[], []] and loads(planner, next) == [[1], [2]]
    wait(11h)
    expect latest(ann, booking).int_at("trains_missed") == 1
  })
}

test "a shipment that has rolled forward gets its places, though the server is killed at once"
    with scenarios {
  with_server(() => {
    (planner, officer, ann) = appoint_all()
    (train, next) = (schedule(planner), schedule(planner, NewTrain { cutoff: 20 }))
    booking = book_cleared(ann, officer, train, [long(1)])
    _ = close(planner, train)
    expect decide(officer, booking, 1, "hold").text_at("train") == next
    kill()
    start([])
    wait(1s)
    expect latest(ann, booking).text_at("status") == "placed"
    expect planner.get("/trains/{next}").text_at("stage") == "open"
  })
}

test "partners that roll forward are parted, if the next train has a position for just one"
    with scenarios {
  with_server(() => {
    (planner, _, ann) = appoint_all()
    trains = [10, 34, 58].map(cutoff => schedule(planner, NewTrain { cutoff, wagons: plain(1) }))
    (p, q) = (book(ann, trains[0], [short(1, 20_000)]), book(ann, trains[0], [short(2, 20_000)]))
    _ = book(ann, trains[1], [short(3, 4_000)])
    expect loads(planner, trains[0]) == [[1, 2]]

    _ = close(planner, trains[0])
    wait(1s)
    expect standing(ann, p) == (trains[1], "no_room")
    expect standing(ann, q) == (trains[2], "no_partner")
  })
}

test "a late shipment stands by where there are positions but no wagon, though a later train is empty"
    with scenarios {
  with_server(() => {
    (planner, _, ann) = appoint_all()
    trains = [10, 34, 58].map(cutoff => schedule(planner, NewTrain { cutoff, stops: ["A", "B"] }))
    p = book(ann, trains[0], [long(1, 20_000)])
    _ = (book(ann, trains[1], [short(2, 4_000)]), book(ann, trains[1], [short(3, 4_000)], "B"))

    _ = close(planner, trains[0])
    wait(1s)
    expect standing(ann, p) == (trains[1], "no_room") and loads(planner, trains[2]) == [[], []]
  })
}
