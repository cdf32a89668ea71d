// These tests run the real server on a simulated network, disk and clock.
import tasks
import server/access_test { Customer }
import server/request_search
import server/scenarios { Reply, TestClient, anonymous, as_user, kill, start, wait }
import server/two_worlds
import ./samples { number }
import ./scenes/steps {
  add_slot, appoint, appoint_all, blocks_on, book, book_cleared, cancel, close, decide, enter, hour,
  inspected, latest, loads, long, NewTrain, NewWagon, plain, post_train, reasons, schedule,
  set_role, short, slot_of, swap_wagon, train_kg, wagon, wagon_numbers, wait_until,
}

pub fn with_server(scene: fn()) {
  scenarios.run(main, settings: ["ADMIN_NAME=admin", "ADMIN_PASSWORD=admin password"], scene)
}

test "a booking gets the soonest inspection slots, or is refused if they'd be too late"
    with scenarios {
  with_server(() => {
    (planner, officer, ann) = appoint_all()
    (train, later) =
      (schedule(planner, NewTrain { wagons: plain(5) }), schedule(planner, NewTrain { cutoff: 20 }))
    expect add_slot(planner, 2, 1).status() == 403 and add_slot(officer, -1, 1).status() == 400
    slots = [add_slot(officer, 10, 1), add_slot(officer, 5, 1), add_slot(officer, 2, 2)].map(
      it => it.text_at("id")
    )

    too_many = book(ann, train, [1, 2, 3, 4].map(it => inspected(it)))
    expect too_many.text_at("error") == "no_inspection_slot"
    booking = book(ann, train, [inspected(1), inspected(2), inspected(3), long(4)])
    expect [0, 1, 2].map(at => booking.text_at("containers.{at}.slot.id"))
      == [slots[2], slots[2], slots[1]]
    expect booking.text_at("containers.3.inspection") == "not_required"
    expect ann.get("/slots").int_at("items.0.reserved") == 2
    expect book(ann, later, [inspected(5)]).text_at("containers.0.slot.id") == slots[0]

    expect decide(officer, booking, 1, "clear").text_at("error") == "inspection_outstanding"
    expect decide(officer, booking, 4, "record_inspection").text_at("error") == "no_inspection"
    expect decide(officer, booking, 1, "record_inspection").text_at("containers.0.inspection")
      == "done"
    expect decide(officer, booking, 1, "clear").status() == 200
  })
}

test "a booking that can wait gives way to an urgent one, but not to one that's refused"
    with scenarios {
  with_server(() => {
    (planner, officer, ann) = appoint_all()
    bo = appoint("bo", "declarant")
    (tonight, next_week) = (schedule(planner), schedule(planner, NewTrain { cutoff: 10 + 7 * 24 }))
    (monday, tuesday) =
      (add_slot(officer, 4, 1).text_at("id"), add_slot(officer, 28, 1).text_at("id"))
    a = book(ann, next_week, [inspected(1)])
    expect slot_of(ann, a) == monday

    refused = book(bo, tonight, [inspected(2), inspected(3)])
    expect refused.status() == 409 and refused.text_at("error") == "no_inspection_slot"
    expect latest(ann, a).body == a.body

    b = book(bo, tonight, [inspected(2)])
    expect b.text_at("containers.0.slot.id") == monday and slot_of(ann, a) == tuesday
    expect [a.text_at("id"), number(1), next_week, tuesday].all(it => not b.contains(it))
    moved = latest(ann, a)
    expect moved.body.replace(moved.json_at("containers.0.slot"), a.json_at("containers.0.slot"))
      == a.body
  })
}

test "containers give way in turn, if each can stay inside its own cutoff" with scenarios {
  slot_count = each(2, 3)
  with_server(() => {
    (planner, officer, ann) = appoint_all()
    trains = [10, 34, 58].map(hours => schedule(planner, NewTrain { cutoff: hours }))
    slots = List.filled_by(slot_count, day => add_slot(officer, 4 + 24 * day, 1).text_at("id"))
    (a, b) = (book(ann, trains[1], [inspected(1)]), book(ann, trains[2], [inspected(2)]))
    expect [a, b].map(it => slot_of(ann, it)) == slots[..2]

    c = book(ann, trains[0], [inspected(3)])
    if slot_count == 3 {
      expect [c, a, b].map(it => slot_of(ann, it)) == slots
    } else {
      expect c.text_at("error") == "no_inspection_slot"
      expect [a, b].map(it => slot_of(ann, it)) == slots
    }
  })
}

test "the newest shipment gives way to an inspection that customs orders" with scenarios {
  with_server(() => {
    (planner, officer, ann) = appoint_all()
    (tonight, next_week) = (schedule(planner), schedule(planner, NewTrain { cutoff: 10 + 7 * 24 }))
    (monday, tuesday) =
      (add_slot(officer, 4, 2).text_at("id"), add_slot(officer, 28, 1).text_at("id"))
    (a, b) = (book(ann, next_week, [inspected(1)]), book(ann, next_week, [inspected(2)]))
    c = book(ann, tonight, [long(3)])
    _ = decide(officer, c, 3, "order_inspection")
    expect [a, b, c].map(it => slot_of(ann, it)) == [monday, tuesday, monday]
  })
}

test "a container that waits, rolls forward or comes off a final list can be urgent too"
    with scenarios {
  cause = each("a new slot", "a missed slot", "an order")
  with_server(() => {
    (planner, officer, ann) = appoint_all()
    trains = [5, 10, 100].map(hours => schedule(planner, NewTrain { cutoff: hours }))
    urgent =
      book_cleared(ann, officer, trains[if cause == "a new slot" { 1 } else { 0 }], [long(1)])
    if cause == "a missed slot" {
      _ = add_slot(officer, 1, 1)
      _ = decide(officer, urgent, 1, "order_inspection")
    }

    soon = add_slot(officer, 7, 1).text_at("id")
    patient = book(ann, trains[2], [inspected(2)])
    if cause == "a new slot" { _ = decide(officer, urgent, 1, "order_inspection") }
    later = add_slot(officer, 28, 1).text_at("id")
    wait(6h)
    if cause == "an order" { _ = decide(officer, urgent, 1, "order_inspection") }

    expect latest(ann, urgent).text_at("train") == trains[1]
    expect slot_of(ann, urgent) == soon and slot_of(ann, patient) == later
  })
}

test "of two urgent bookings at once, one gets the place that another gives up" with scenarios {
  with_server(() => {
    (planner, officer, ann) = appoint_all()
    (tonight, next_week) = (schedule(planner), schedule(planner, NewTrain { cutoff: 200 }))
    slots = [4, 28, 52].map(hours => add_slot(officer, hours, 1).text_at("id"))
    patient = book(ann, next_week, [inspected(1)])
    statuses = simulate(
      only: [],
      () => tasks.map_index(2, i => book(ann, tonight, [inspected(2 + i)]).status()),
    )
    expect statuses.sorted() == [201, 409] and slot_of(ann, patient) == slots[1]
  })
}

test "an ordered inspection withdraws a clearance, and a missed one is rebooked" with scenarios {
  with_server(() => {
    (planner, officer, ann) = appoint_all()
    (train, _) = (schedule(planner), schedule(planner, NewTrain { cutoff: 20 }))
    booking = book_cleared(ann, officer, train, [long(1)])
    ordered = decide(officer, booking, 1, "order_inspection")
    expect ordered.text_at("containers.0.inspection") == "awaiting_slot"
    expect ordered.json_at("containers.0.is_cleared") == "false"

    slots = [2, 4, 15].map(hours => add_slot(officer, hours, 1).text_at("id"))
    expect decide(officer, booking, 1, "order_inspection").text_at("containers.0.slot.id")
      == slots[0]
    wait(210m)
    expect decide(officer, booking, 1, "order_inspection").text_at("containers.0.slot.id")
      == slots[1]
    wait(7h)
    expect latest(ann, booking).text_at("containers.0.slot.id") == slots[2]
  })
}

test "an inspection that customs ordered outlasts canceling and booking again" with scenarios {
  with_server(() => {
    (planner, officer, ann) = appoint_all()
    train = schedule(planner)
    _ = add_slot(officer, 2, 1)
    first = book(ann, train, [long(1), long(2)])
    _ = decide(officer, first, 1, "order_inspection")
    expect cancel(ann, first).status() == 200

    second = book(appoint("bo", "declarant"), train, [long(1), long(2)])
    expect decide(officer, second, 1, "clear").status() == 409
    expect second.text_at("containers.0.inspection") == "reserved"
    expect second.text_at("containers.1.inspection") == "not_required"

    // Once it's done, the next booking starts afresh.
    _ = decide(officer, second, 1, "record_inspection")
    expect cancel(planner, second).status() == 200
    expect book(ann, train, [long(1)]).text_at("containers.0.inspection") == "not_required"
  })
}

test "a replacement takes a wagon's place and its containers, until the train departs"
    with scenarios {
  with_server(() => {
    (planner, officer, ann) = appoint_all()
    train = schedule(planner, NewTrain { wagons: plain(3), in_blocks: true })
    cargo = [
      (long(1, 20_000), "C"),
      (short(2, 20_000), "B"),
      (short(3, 18_000), "B"),
      (long(4, 22_000), "A"),
    ]
    bookings = cargo.map(((it, to)) => book(ann, train, [it], to))
    provisional = swap_wagon(planner, train, "W2", "X9")
    expect provisional.status() == 200 and provisional.int_at("revision") == 0
    expect wagon_numbers(provisional) == ["W1", "X9", "W3"]
    expect loads(planner, train) == [[1], [2, 3], [4]]
    expect blocks_on(planner, train)[1] == "B X9 X9 2 38000"
    expect bookings[1..3].all(it => latest(ann, it).text_at("containers.0.place.wagon") == "X9")
    kill()
    start([])
    expect bookings[1..3].all(it => latest(ann, it).text_at("containers.0.place.wagon") == "X9")

    for at, booking in bookings { _ = decide(officer, booking, at + 1, "clear") }
    _ = close(planner, train)
    revised = swap_wagon(planner, train, "X9", "Y4", wagon(69_000, tare_kg: 21_000))
    expect wagon_numbers(revised) == ["W1", "Y4", "W3"] and revised.int_at("revision") == 2
    expect revised.int_at("wagons.1.max_load_kg") == 69_000
    expect loads(planner, train) == [[1], [2, 3], [4]]
    expect reasons(revised) == [] and revised.int_at("train_kg") == 101_000

    stale = planner.post("/trains/{train}/depart", `{"revision":1}`)
    expect stale.status() == 409 and stale.text_at("error") == "wrong_revision"
    expect planner.post("/trains/{train}/depart", `{"revision":2}`).text_at("stage") == "departed"
    late = swap_wagon(planner, train, "Y4", "Z1")
    expect late.status() == 409 and late.text_at("error") == "train_over"
  })
}

test "an open train offers a stronger wagon to those that stand by" with scenarios {
  with_server(() => {
    (planner, _, ann) = appoint_all()
    train = schedule(planner, NewTrain { wagons: [wagon(), wagon(30_000)] })
    (p, q) = (book(ann, train, [long(1, 40_000)]), book(ann, train, [long(2, 40_000)]))
    expect q.text_at("standby_reason") == "no_room"
    _ = swap_wagon(planner, train, "W2", "X9")
    expect [p, q].all(it => latest(ann, it).text_at("status") == "placed")
  })
}

test "each swap revises a final list, which gains no shipments, and a wagon may come back"
    with scenarios {
  with_server(() => {
    (planner, officer, ann) = appoint_all()
    train = schedule(planner, NewTrain { wagons: [wagon(), wagon(30_000)] })
    bookings = [1, 2].map(serial => book_cleared(ann, officer, train, [long(serial, 40_000)]))
    _ = close(planner, train)
    revised = swap_wagon(planner, train, "W2", "X9")
    expect wagon_numbers(revised) == ["W1", "X9"] and revised.int_at("revision") == 2
    expect loads(planner, train) == [[1], []]
    expect latest(ann, bookings[1]).text_at("status") == "unscheduled"

    again = swap_wagon(planner, train, "X9", "W2")
    expect wagon_numbers(again) == ["W1", "W2"] and again.int_at("revision") == 3
  })
}

test "an open train offers a stronger wagon to unscheduled shipments" with scenarios {
  with_server(() => {
    (planner, _, ann) = appoint_all()
    (monday, tuesday) = (
      schedule(planner, NewTrain { wagons: plain(1) }),
      schedule(planner, NewTrain { cutoff: 34, wagons: [wagon(30_000)] }),
    )
    late = book(ann, monday, [long(1, 40_000)])
    _ = close(planner, monday)
    expect latest(ann, late).text_at("status") == "unscheduled"

    _ = swap_wagon(planner, tuesday, "W1", "X9")
    shipment = latest(ann, late)
    expect shipment.text_at("status") == "placed" and shipment.int_at("trains_missed") == 1
    expect shipment.text_at("containers.0.place.wagon") == "X9"
  })
}

test "a swap that's refused changes nothing" with scenarios {
  with_server(() => {
    (planner, officer, ann) = appoint_all()
    train = schedule(planner, NewTrain { max_train_kg: 50_000 })
    _ = book(ann, train, [long(1, 20_000)])
    before = planner.get("/trains/{train}/wagons")
    for other in [ann, officer, enter("/login", "admin")] {
      expect swap_wagon(other, train, "W2", "X9").status() == 403
    }

    for (refused, status, code) in [
      (swap_wagon(planner, "nothing", "W2", "X9"), 404, "not_found"),
      (swap_wagon(planner, train, "W7", "X9"), 404, "not_found"),
      (swap_wagon(planner, train, "W2", "W1"), 400, "duplicate_wagon"),
      (swap_wagon(planner, train, "W2", "W2"), 400, "duplicate_wagon"),
      (swap_wagon(planner, train, "W2", "X9", wagon(tare_kg: 50_001)), 400, "over_train_weight"),
    ] {
      expect refused.status() == status and refused.text_at("error") == code
    }

    no_limit = `{"wagon":"W2","replacement":{"number":"X9","max_imbalance_kg":5000}}`
    expect planner.post("/trains/{train}/swap", no_limit).status() == 400
    expect swap_wagon(planner, train, "W2", "").status() == 400
    expect swap_wagon(planner, train, "W2", "X9", wagon(1_001_000)).status() == 400

    expect planner.get("/trains/{train}/wagons").body == before.body
    _ = planner.post("/trains/{train}/cancel", "")
    late = swap_wagon(planner, train, "W2", "X9")
    expect late.status() == 409 and late.text_at("error") == "train_over"
  })
}

test "a pair that's too heavy for the replacement takes an empty wagon, or rolls forward"
    with scenarios {
  has_spare = each(true, false)
  with_server(() => {
    (planner, officer, ann) = appoint_all()
    train = schedule(planner, NewTrain { wagons: plain(if has_spare { 3 } else { 2 }) })
    next = schedule(planner, NewTrain { cutoff: 34, wagons: plain(1) })
    _ = book_cleared(ann, officer, train, [long(1, 35_000)])
    shorts = [2, 3].map(serial => book_cleared(ann, officer, train, [short(serial, 20_000)]))
    _ = close(planner, train)

    revised = swap_wagon(planner, train, "W2", "X9", wagon(30_000))
    expect revised.int_at("revision") == 2
    expect loads(planner, train) == if has_spare { [[1], [], [2, 3]] } else { [[1], []] }
    expect shorts.all(
      it => latest(ann, it).text_at("train") == if has_spare { train } else { next }
    )
  })
}

test "a heavier replacement takes the newest off, whether the train is open or final"
    with scenarios {
  is_final = each(true, false)
  with_server(() => {
    (planner, officer, ann) = appoint_all()
    train = schedule(planner, NewTrain { wagons: plain(2, tare_kg: 20_000), max_train_kg: 80_000 })
    bookings = [1, 2].map(serial => book_cleared(ann, officer, train, [long(serial, 20_000)]))
    if is_final { _ = close(planner, train) }

    list = swap_wagon(planner, train, "W1", "X9", wagon(tare_kg: 20_001))
    expect loads(planner, train) == [[1], []] and list.int_at("train_kg") == 60_001
    if is_final {
      expect reasons(list) == ["train_weight"] and list.int_at("revision") == 2
      expect latest(ann, bookings[1]).text_at("status") == "unscheduled"
    } else {
      expect latest(ann, bookings[1]).text_at("standby_reason") == "train_weight"
      _ = swap_wagon(planner, train, "X9", "W1", wagon(tare_kg: 20_000))
      expect loads(planner, train) == [[1], [2]]
    }

    expect swap_wagon(planner, train, "W2", "Y4", wagon(tare_kg: 60_001)).status() == 400
    tares = if is_final { 59_999 } else { 60_000 }
    expect swap_wagon(planner, train, "W2", "Y4", wagon(tare_kg: tares)).int_at("train_kg")
      == 80_000
    expect loads(planner, train) == [[], []]
  })
}

test "a shipment that needs no partner stays as it's loaded, though an older one needs it"
    with scenarios {
  with_server(() => {
    (planner, officer, ann) = appoint_all()
    train = schedule(planner, NewTrain {
      wagons: [wagon(40_000, 5_000, 20_000), wagon(60_000, 2_000, 20_000)],
      max_train_kg: 78_000,
    })

    p = book_cleared(ann, officer, train, [short(1, 8_000)])
    _ = book_cleared(ann, officer, train, [long(2, 25_000), short(3, 4_000)])
    _ = close(planner, train)
    expect loads(planner, train) == [[1, 3], [2]]

    list = swap_wagon(planner, train, "W2", "X", wagon(60_000, 2_000, 22_000))
    expect loads(planner, train) == [[3], [2]] and list.int_at("train_kg") == 71_000
    expect reasons(list) == ["train_weight"]
    expect list.text_at("left_behind.0.shipment") == p.text_at("id")
  })
}

test "a partner that comes off for weight doesn't count against an older shipment" with scenarios {
  is_final = each(true, false)
  with_server(() => {
    (planner, officer, ann) = appoint_all()
    train = schedule(planner, NewTrain { wagons: plain(3, tare_kg: 18_000), max_train_kg: 70_000 })
    cargo = [short(1, 8_000), short(2, 4_000), long(3, 4_000)]
    bookings = cargo.map(it => book_cleared(ann, officer, train, [it]))
    if is_final { _ = close(planner, train) }

    expect swap_wagon(planner, train, "W3", "X", wagon(tare_kg: 27_000)).int_at("train_kg")
      == 67_000
    expect loads(planner, train) == [[2], [], []]
    reason = if is_final { "last_miss.reason" } else { "standby_reason" }
    expect [0, 2].all(at => latest(ann, bookings[at]).text_at(reason) == "train_weight")
  })
}

test "one kilogram takes off the newest shipment, and not the one on the old wagon" with scenarios {
  with_server(() => {
    (planner, officer, ann) = appoint_all()
    train = schedule(planner, NewTrain { wagons: plain(4, tare_kg: 20_000), max_train_kg: 205_000 })
    _ = book_cleared(ann, officer, train, List.filled_by(6, at => short(at + 1, 20_000)))
    _ = book_cleared(ann, officer, train, [long(7, 5_000)])
    _ = close(planner, train)
    before = loads(planner, train)

    list = swap_wagon(planner, train, "W2", "X", wagon(tare_kg: 20_001))
    expect reasons(list) == ["train_weight"] and list.int_at("train_kg") == 200_001
    expect loads(planner, train) == before.map(load => load.filter(it => it != 7))
  })
}

test "a final list moves one other load if that keeps a shipment, and otherwise none"
    with scenarios {
  cases: List<(Size, List<Int>, List<List<Int>>, List<Text>)> = [
    (4, [40, 35, 20, 45], [[20], [35], [40], [45]], []),
    (3, [40, 20], [[], [20], [40]], []),
    (2, [40, 35], [[], [35]], ["no_room"]),
  ]

  (wagon_count, weights, expected, left_behind) = each(cases)
  with_server(() => {
    (planner, officer, ann) = appoint_all()
    train = schedule(planner, NewTrain { wagons: plain(wagon_count) })
    for tonnes in weights {
      _ = book_cleared(ann, officer, train, [long(tonnes, 1000 * tonnes)])
    }

    _ = close(planner, train)
    expect loads(planner, train)[..weights.size].map(it => it[0]) == weights

    list = swap_wagon(planner, train, "W1", "X", wagon(30_000))
    expect loads(planner, train) == expected
    expect reasons(list) == left_behind and list.int_at("revision") == 2
  })
}

test "a shipment's own loads change places, if the replacement can't balance one" with scenarios {
  with_server(() => {
    (planner, officer, ann) = appoint_all()
    train = schedule(planner, NewTrain { wagons: [wagon(40_000), wagon(40_000)] })
    _ = book_cleared(ann, officer, train, [long(1, 30_000), short(2, 12_000), short(3, 8_000)])
    _ = close(planner, train)
    expect loads(planner, train) == [[1], [2, 3]]

    expect reasons(swap_wagon(planner, train, "W2", "X", wagon(60_000, 2_000, 0))) == []
    expect loads(planner, train) == [[2, 3], [1]]
  })
}

test "a block on a final list moves back, to keep a shipment in the one ahead" with scenarios {
  with_server(() => {
    (planner, officer, ann) = appoint_all()
    train = schedule(planner, NewTrain { wagons: plain(3), in_blocks: true })
    _ = book_cleared(ann, officer, train, [long(1, 40_000)], "C")
    _ = book_cleared(ann, officer, train, [long(2, 20_000)], "A")
    _ = close(planner, train)
    expect loads(planner, train) == [[1], [2], []]

    list = swap_wagon(planner, train, "W1", "X", wagon(30_000))
    expect loads(planner, train) == [[], [1], [2]]
    expect reasons(list) == [] and list.int_at("revision") == 2
  })
}

test "of two swaps of one wagon and a departure that race, just one is recorded" with scenarios {
  with_server(() => {
    (planner, officer, ann) = appoint_all()
    train = schedule(planner)
    _ = book_cleared(ann, officer, train, [long(1)])
    _ = close(planner, train)
    statuses = simulate(only: [], () => tasks.map_index(3, i => {
      if i == 0 {
        return planner.post("/trains/{train}/depart", `{"revision":1}`).status()
      }

      swap_wagon(planner, train, "W1", "X{i}").status()
    }))

    expect [[200, 409, 409], [409, 200, 404], [409, 404, 200]].any(it => it[..] == statuses)
    winner = statuses.find(200) else panic("one is recorded")
    list = planner.get("/trains/{train}/wagons")
    expect list.text_at("wagons.0.number") == if winner == 0 { "W1" } else { "X{winner}" }
    expect list.int_at("revision") == if winner == 0 { 1 } else { 2 }
  })
}

// `simulate` tries a crash, a power loss, a full disk or a failed sync at each write in turn.
test "whatever fails, an acknowledged booking is kept and a retry doesn't repeat it"
    with scenarios {
  set_time_limit(5m)
  with_server(() => {
    (planner, _, ann) = appoint_all()
    train = schedule(planner, NewTrain { cutoff: 1 })
    keyed = [1, 2].map(serial => ann.with_header("idempotency-key", "key-{serial}"))
    replies = simulate(() => tasks.map_index(2, i => book(keyed[i], train, [short(i + 1, 20_000)])))
    for reply in replies {
      if reply.end is :status(201) { expect latest(ann, reply).status() == 200 }
    }

    // A client that got no reply can't tell if it has booked, so it tries again.
    for i in 0..2 {
      expect book(keyed[i], train, [short(i + 1, 20_000)]).status() == 201
    }

    expect ann.get("/shipments").int_at("items.size") == 2
    expect loads(planner, train)[0].sorted() == [1, 2]
  })
}

test "whatever fails at the cutoff, each shipment is rolled forward once" with scenarios {
  set_time_limit(5m)
  with_server(() => {
    (planner, officer, ann) = appoint_all()
    (train, next) =
      (schedule(planner, NewTrain { cutoff: 1 }), schedule(planner, NewTrain { cutoff: 20 }))
    bookings = [
      book(ann, train, [short(1, 20_000)]),
      book_cleared(ann, officer, train, [short(2, 19_000)]),
    ]
    wait_until(hour(1) - 2s)
    expect loads(planner, train) == [[1, 2], []]
    simulate(() => wait(3s))

    wait(5m)
    expect loads(planner, train) == [[], []] and loads(planner, next) == [[1, 2], []]
    expect bookings.all(booking => latest(ann, booking).int_at("trains_missed") == 1)
  })
}

// One declarant, with shipments at several stages, and the terminal's staff.
fn set_up_customer(name: Str) -> Customer {
  unchanged = "\{\"old_password\":\"{name} password\",\"password\":\"{name} password\"}"
  declarant = as_user(name).with_login(appoint(name, "declarant").post("/password", unchanged))
  (planner, officer) =
    (appoint("pat{name.bytes[0]}", "planner"), appoint("cy{name.bytes[0]}", "customs"))
  (first, second, third) = (
    schedule(planner, NewTrain { cutoff: 1 }),
    schedule(planner, NewTrain { cutoff: 5 }),
    schedule(planner, NewTrain { cutoff: 30 }),
  )
  serial = Int(name.bytes[0]) * 100
  _ = add_slot(officer, 1, 1)
  _ = book_cleared(declarant, officer, first, [short(serial, 20_000)])
  _ = book_cleared(declarant, officer, first, [short(serial + 1, 20_000), long(serial + 2)])
  _ = book(declarant, second, [inspected(serial + 3)])
  _ = cancel(declarant, book(declarant, third, [long(serial + 4)]))
  _ = close(planner, first)
  _ = swap_wagon(planner, third, "W1", "X9")
  Customer {
    people: [declarant],
    staff: [planner, officer, enter("/login", "admin")],
    staff_only: [
      "/members/*",
      "POST /trains",
      "POST /slots",
      "/trains/:id/wagons",
      "/trains/:id/close",
      "/trains/:id/depart",
      "/trains/:id/cancel",
      "/trains/:id/swap",
      "/shipments/:id/containers/*",
    ],
  }
}

test "each route keeps declarants apart" with scenarios {
  set_time_limit(5m)

  // Declarants share the timetable, the slots and the wagons.
  access_test.run(with_server, set_up_customer, [
    :shared("GET /trains"),
    :shared("GET /trains/:id"),
    :shared("GET /slots"),
    :shared_input("POST /trains/:id/shipments", "id"),
    :shared_table("trains"),
  ])
}

// Declarants share the timetable, so how many positions are booked is no secret. Nor is it that a
// container is booked, to one who tries to book it again.
test "a declarant can't tell what another has booked, or how it stands with customs"
    with scenarios {
  set_time_limit(5m)
  secret = each("cargo", "customs")
  two_worlds.run(
    with_server,
    worlds => {
      (planner, officer, ann) = appoint_all()
      bo = appoint("bo", "declarant")
      outsiders = [bo, enter("/join", "di"), anonymous()]
      (train, _) = (
        schedule(planner, NewTrain { wagons: plain(3) }),
        schedule(planner, NewTrain { cutoff: 20 }),
      )

      // Ann's short container shares a wagon with Bo's.
      _ = book_cleared(bo, officer, train, [short(1, 20_000)])
      hidden = if secret == "cargo" {
        worlds.secretly_either(
          owner: ann,
          outsiders,
          () => book(ann, train, [short(2, 19_000), long(3, 25_000)]),
          () => book(ann, train, [short(4, 17_000), long(5, 31_000)]),
        )
      } else {
        booking = book(ann, train, [short(2, 19_000), long(3, 25_000)])
        worlds.secretly_either(
          owner: ann,
          outsiders,
          () => decide(officer, booking, 2, "clear"),
          () => decide(officer, booking, 2, "order_inspection"),
        )
      }

      expect latest(bo, hidden).status() == 404 and cancel(bo, hidden).status() == 404
      expect bo.get("/shipments").text_at("items.0.status") == "placed"
      expect book(bo, train, [short(6, 4_000)]).text_at("status") == "placed"
    },
    except: ["POST /trains/:id/shipments"],
  )
}

test "no sequence of requests breaks a rule" (seed: request_search.Seed) with scenarios {
  set_time_limit(5m)
  request_search.run(with_server, seed, name => {
    customer = set_up_customer(name)
    Customer { people: customer.people + customer.staff }
  })
}
