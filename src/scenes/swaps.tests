// Swapping a wagon.
import tasks
import server/scenarios { kill, start, wait }
import ../main { with_server }
import ./steps {
  appoint_all, blocks_on, book, book_cleared, close, decide, enter, latest, loads, long, NewTrain,
  plain, reasons, schedule, short, standing, swap_wagon, wagon, wagon_numbers,
}

test "a replacement takes a wagon's place and its containers, until the train departs"
    with scenarios {
  with_server(() => {
    (planner, officer, ann) = appoint_all()
    train = schedule(planner, NewTrain { wagons: plain(3), in_blocks: true })
    cargo = [
      (long(1, 20_000), "C"),
      (short(2, 20_000), "B"),
      (short(3, 18_000), "B"),
      (long(4, 22_000), "A"),
    ]
    bookings = cargo.map(((it, to)) => book(ann, train, [it], to))
    provisional = swap_wagon(planner, train, "W2", "X9")
    expect provisional.status() == 200 and provisional.int_at("revision") == 0
    expect wagon_numbers(provisional) == ["W1", "X9", "W3"]
    expect loads(planner, train) == [[1], [2, 3], [4]]
    expect blocks_on(planner, train)[1] == "B X9 X9 2 38000"
    expect bookings[1..3].all(it => latest(ann, it).text_at("containers.0.place.wagon") == "X9")
    kill()
    start([])
    expect bookings[1..3].all(it => latest(ann, it).text_at("containers.0.place.wagon") == "X9")

    for at, booking in bookings { _ = decide(officer, booking, at + 1, "clear") }
    _ = close(planner, train)
    revised = swap_wagon(planner, train, "X9", "Y4", wagon(69_000, tare_kg: 21_000))
    expect wagon_numbers(revised) == ["W1", "Y4", "W3"] and revised.int_at("revision") == 2
    expect revised.int_at("wagons.1.max_load_kg") == 69_000
    expect loads(planner, train) == [[1], [2, 3], [4]]
    expect reasons(revised) == [] and revised.int_at("train_kg") == 101_000

    stale = planner.post("/trains/{train}/depart", `{"revision":1}`)
    expect stale.status() == 409 and stale.text_at("error") == "wrong_revision"
    expect planner.post("/trains/{train}/depart", `{"revision":2}`).text_at("stage") == "departed"
    late = swap_wagon(planner, train, "Y4", "Z1")
    expect late.status() == 409 and late.text_at("error") == "train_over"
  })
}

test "an open train offers a stronger wagon to those that stand by" with scenarios {
  with_server(() => {
    (planner, _, ann) = appoint_all()
    train = schedule(planner, NewTrain { wagons: [wagon(), wagon(30_000)] })
    (p, q) = (book(ann, train, [long(1, 40_000)]), book(ann, train, [long(2, 40_000)]))
    expect q.text_at("standby_reason") == "no_room"
    _ = swap_wagon(planner, train, "W2", "X9")
    expect [p, q].all(it => latest(ann, it).text_at("status") == "placed")
  })
}

test "each swap revises a final list, which gains no shipments, and a wagon may come back"
    with scenarios {
  with_server(() => {
    (planner, officer, ann) = appoint_all()
    train = schedule(planner, NewTrain { wagons: [wagon(), wagon(30_000)] })
    bookings = [1, 2].map(serial => book_cleared(ann, officer, train, [long(serial, 40_000)]))
    _ = close(planner, train)
    revised = swap_wagon(planner, train, "W2", "X9")
    expect wagon_numbers(revised) == ["W1", "X9"] and revised.int_at("revision") == 2
    expect loads(planner, train) == [[1], []]
    expect latest(ann, bookings[1]).text_at("status") == "unscheduled"

    again = swap_wagon(planner, train, "X9", "W2")
    expect wagon_numbers(again) == ["W1", "W2"] and again.int_at("revision") == 3
  })
}

test "an open train offers a stronger wagon to unscheduled shipments" with scenarios {
  with_server(() => {
    (planner, _, ann) = appoint_all()
    (monday, tuesday) = (
      schedule(planner, NewTrain { wagons: plain(1) }),
      schedule(planner, NewTrain { cutoff: 34, wagons: [wagon(30_000)] }),
    )
    late = book(ann, monday, [long(1, 40_000)])
    _ = close(planner, monday)
    expect latest(ann, late).text_at("status") == "unscheduled"

    _ = swap_wagon(planner, tuesday, "W1", "X9")
    shipment = latest(ann, late)
    expect shipment.text_at("status") == "placed" and shipment.int_at("trains_missed") == 1
    expect shipment.text_at("containers.0.place.wagon") == "X9"
  })
}

test "a swap that's refused changes nothing" with scenarios {
  with_server(() => {
    (planner, officer, ann) = appoint_all()
    train = schedule(planner, NewTrain { max_train_kg: 50_000 })
    _ = book(ann, train, [long(1, 20_000)])
    before = planner.get("/trains/{train}/wagons")
    for other in [ann, officer, enter("/login", "admin")] {
      expect swap_wagon(other, train, "W2", "X9").status() == 403
    }

    for (refused, status, code) in [
      (swap_wagon(planner, "nothing", "W2", "X9"), 404, "not_found"),
      (swap_wagon(planner, train, "W7", "X9"), 404, "not_found"),
      (swap_wagon(planner, train, "W2", "W1"), 400, "duplicate_wagon"),
      (swap_wagon(planner, train, "W2", "W2"), 400, "duplicate_wagon"),
      (swap_wagon(planner, train, "W2", "X9", wagon(tare_kg: 50_001)), 400, "over_train_weight"),
    ] {
      expect refused.status() == status and refused.text_at("error") == code
    }

    no_limit = `{"wagon":"W2","replacement":{"number":"X9","max_imbalance_kg":5000}}`
    expect planner.post("/trains/{train}/swap", no_limit).status() == 400
    expect swap_wagon(planner, train, "W2", "").status() == 400
    expect swap_wagon(planner, train, "W2", "X9", wagon(1_001_000)).status() == 400

    expect planner.get("/trains/{train}/wagons").body == before.body
    _ = planner.post("/trains/{train}/cancel", "")
    late = swap_wagon(planner, train, "W2", "X9")
    expect late.status() == 409 and late.text_at("error") == "train_over"
  })
}

test "a pair that's too heavy for the replacement takes an empty wagon, or rolls forward"
    with scenarios {
  has_spare = each(true, false)
  with_server(() => {
    (planner, officer, ann) = appoint_all()
    train = schedule(planner, NewTrain { wagons: plain(if has_spare { 3 } else { 2 }) })
    next = schedule(planner, NewTrain { cutoff: 34, wagons: plain(1) })
    _ = book_cleared(ann, officer, train, [long(1, 35_000)])
    shorts = [2, 3].map(serial => book_cleared(ann, officer, train, [short(serial, 20_000)]))
    _ = close(planner, train)

    revised = swap_wagon(planner, train, "W2", "X9", wagon(30_000))
    expect revised.int_at("revision") == 2
    expect loads(planner, train) == if has_spare { [[1], [], [2, 3]] } else { [[1], []] }
    expect shorts.all(
      it => latest(ann, it).text_at("train") == if has_spare { train } else { next }
    )
  })
}

test "a heavier replacement takes the newest off, whether the train is open or final"
    with scenarios {
  is_final = each(true, false)
  with_server(() => {
    (planner, officer, ann) = appoint_all()
    train = schedule(planner, NewTrain { wagons: plain(2, tare_kg: 20_000), max_train_kg: 80_000 })
    bookings = [1, 2].map(serial => book_cleared(ann, officer, train, [long(serial, 20_000)]))
    if is_final { _ = close(planner, train) }

    list = swap_wagon(planner, train, "W1", "X9", wagon(tare_kg: 20_001))
    expect loads(planner, train) == [[1], []] and list.int_at("train_kg") == 60_001
    if is_final {
      expect reasons(list) == ["train_weight"] and list.int_at("revision") == 2
      expect latest(ann, bookings[1]).text_at("status") == "unscheduled"
    } else {
      expect latest(ann, bookings[1]).text_at("standby_reason") == "train_weight"
      _ = swap_wagon(planner, train, "X9", "W1", wagon(tare_kg: 20_000))
      expect loads(planner, train) == [[1], [2]]
    }

    expect swap_wagon(planner, train, "W2", "Y4", wagon(tare_kg: 60_001)).status() == 400
    tares = if is_final { 59_999 } else { 60_000 }
    expect swap_wagon(planner, train, "W2", "Y4", wagon(tare_kg: tares)).int_at("train_kg")
      == 80_000
    expect loads(planner, train) == [[], []]
  })
}

test "a shipment that needs no partner stays as it's loaded, though an older one needs it"
    with scenarios {
  with_server(() => {
    (planner, officer, ann) = appoint_all()
    train = schedule(planner, NewTrain {
      wagons: [wagon(40_000, 5_000, 20_000), wagon(60_000, 2_000, 20_000)],
      max_train_kg: 78_000,
    })

    p = book_cleared(ann, officer, train, [short(1, 8_000)])
    _ = book_cleared(ann, officer, train, [long(2, 25_000), short(3, 4_000)])
    _ = close(planner, train)
    expect loads(planner, train) == [[1, 3], [2]]

    list = swap_wagon(planner, train, "W2", "X", wagon(60_000, 2_000, 22_000))
    expect loads(planner, train) == [[3], [2]] and list.int_at("train_kg") == 71_000
    expect reasons(list) == ["train_weight"]
    expect list.text_at("left_behind.0.shipment") == p.text_at("id")
  })
}

test "a partner that comes off for weight doesn't count against an older shipment" with scenarios {
  is_final = each(true, false)
  with_server(() => {
    (planner, officer, ann) = appoint_all()
    train = schedule(planner, NewTrain { wagons: plain(3, tare_kg: 18_000), max_train_kg: 70_000 })
    cargo = [short(1, 8_000), short(2, 4_000), long(3, 4_000)]
    bookings = cargo.map(it => book_cleared(ann, officer, train, [it]))
    if is_final { _ = close(planner, train) }

    expect swap_wagon(planner, train, "W3", "X", wagon(tare_kg: 27_000)).int_at("train_kg")
      == 67_000
    expect loads(planner, train) == [[2], [], []]
    reason = if is_final { "last_miss.reason" } else { "standby_reason" }
    expect [0, 2].all(at => latest(ann, bookings[at]).text_at(reason) == "train_weight")
  })
}

test "one kilogram takes off the newest shipment, and not the one on the old wagon" with scenarios {
  with_server(() => {
    (planner, officer, ann) = appoint_all()
    train = schedule(planner, NewTrain { wagons: plain(4, tare_kg: 20_000), max_train_kg: 205_000 })
    _ = book_cleared(ann, officer, train, List.filled_by(6, at => short(at + 1, 20_000)))
    _ = book_cleared(ann, officer, train, [long(7, 5_000)])
    _ = close(planner, train)
    before = loads(planner, train)

    list = swap_wagon(planner, train, "W2", "X", wagon(tare_kg: 20_001))
    expect reasons(list) == ["train_weight"] and list.int_at("train_kg") == 200_001
    expect loads(planner, train) == before.map(load => load.filter(it => it != 7))
  })
}

test "a final list moves one other load if that keeps a shipment, and otherwise none"
    with scenarios {
  cases: List<(Size, List<Int>, List<List<Int>>, List<Text>)> = [
    (4, [40, 35, 20, 45], [[20], [35], [40], [45]], []),
    (3, [40, 20], [[], [20], [40]], []),
    (2, [40, 35], [[], [35]], ["no_room"]),
  ]

  (wagon_count, weights, expected, left_behind) = each(cases)
  with_server(() => {
    (planner, officer, ann) = appoint_all()
    train = schedule(planner, NewTrain { wagons: plain(wagon_count) })
    for tonnes in weights {
      _ = book_cleared(ann, officer, train, [long(tonnes, 1000 * tonnes)])
    }

    _ = close(planner, train)
    expect loads(planner, train)[..weights.size].map(it => it[0]) == weights

    list = swap_wagon(planner, train, "W1", "X", wagon(30_000))
    expect loads(planner, train) == expected
    expect reasons(list) == left_behind and list.int_at("revision") == 2
  })
}

test "a shipment's own loads change places, if the replacement can't balance one" with scenarios {
  with_server(() => {
    (planner, officer, ann) = appoint_all()
    train = schedule(planner, NewTrain { wagons: [wagon(40_000), wagon(40_000)] })
    _ = book_cleared(ann, officer, train, [long(1, 30_000), short(2, 12_000), short(3, 8_000)])
    _ = close(planner, train)
    expect loads(planner, train) == [[1], [2, 3]]

    expect reasons(swap_wagon(planner, train, "W2", "X", wagon(60_000, 2_000, 0))) == []
    expect loads(planner, train) == [[2, 3], [1]]
  })
}

test "a block on a final list moves back, to keep a shipment in the one ahead" with scenarios {
  with_server(() => {
    (planner, officer, ann) = appoint_all()
    train = schedule(planner, NewTrain { wagons: plain(3), in_blocks: true })
    _ = book_cleared(ann, officer, train, [long(1, 40_000)], "C")
    _ = book_cleared(ann, officer, train, [long(2, 20_000)], "A")
    _ = close(planner, train)
    expect loads(planner, train) == [[1], [2], []]

    list = swap_wagon(planner, train, "W1", "X", wagon(30_000))
    expect loads(planner, train) == [[], [1], [2]]
    expect reasons(list) == [] and list.int_at("revision") == 2
  })
}

test "of two swaps of one wagon and a departure that race, just one is recorded" with scenarios {
  with_server(() => {
    (planner, officer, ann) = appoint_all()
    train = schedule(planner)
    _ = book_cleared(ann, officer, train, [long(1)])
    _ = close(planner, train)
    statuses = simulate(only: [], () => tasks.map_index(3, i => {
      if i == 0 {
        return planner.post("/trains/{train}/depart", `{"revision":1}`).status()
      }

      swap_wagon(planner, train, "W1", "X{i}").status()
    }))

    expect [[200, 409, 409], [409, 200, 404], [409, 404, 200]].any(it => it[..] == statuses)
    winner = statuses.find(200) else panic("one is recorded")
    list = planner.get("/trains/{train}/wagons")
    expect list.text_at("wagons.0.number") == if winner == 0 { "W1" } else { "X{winner}" }
    expect list.int_at("revision") == if winner == 0 { 1 } else { 2 }
  })
}

test "if a replacement is too weak and too heavy, an older load takes a newer one's wagon"
    with scenarios {
  with_server(() => {
    (planner, officer, ann) = appoint_all()
    train = schedule(planner, NewTrain { wagons: plain(2, tare_kg: 20_000), max_train_kg: 115_000 })
    _ = book_cleared(ann, officer, train, [long(1, 40_000)])
    q = book_cleared(ann, officer, train, [long(2, 35_000)])
    _ = close(planner, train)
    expect loads(planner, train) == [[1], [2]]

    list = swap_wagon(planner, train, "W1", "X", wagon(30_000, 5_000, 21_000))
    expect loads(planner, train) == [[], [1]] and list.int_at("train_kg") == 81_000
    expect reasons(list) == ["train_weight"]
    expect list.text_at("left_behind.0.shipment") == q.text_at("id")
  })
}

test "a swap parts another shipment's pair on an open train, but not on a final list"
    with scenarios {
  is_final = each(true, false)
  with_server(() => {
    (planner, officer, ann) = appoint_all()
    train = schedule(planner)
    p = book_cleared(ann, officer, train, [short(1, 20_000), short(2, 16_000)])
    _ = book_cleared(ann, officer, train, [short(3, 19_000), short(4, 15_000)])
    if is_final { _ = close(planner, train) }
    expect loads(planner, train) == [[1, 2], [3, 4]]

    list = swap_wagon(planner, train, "W1", "X", wagon(60_000, 2_000))
    if is_final {
      expect loads(planner, train) == [[], [3, 4]] and reasons(list) == ["no_room"]
      expect list.text_at("left_behind.0.shipment") == p.text_at("id")
    } else {
      expect loads(planner, train).sorted() == [[1, 3], [2, 4]]
    }
  })
}

test "a shipment stands by for a train that can no longer carry it, until that train is final"
    with scenarios {
  with_server(() => {
    (planner, officer, ann) = appoint_all()
    monday = schedule(planner, NewTrain { wagons: plain(1) })
    tuesday = schedule(planner, NewTrain { cutoff: 34, wagons: plain(1) })
    p = book_cleared(ann, officer, monday, [long(1, 40_000)])
    _ = swap_wagon(planner, monday, "W1", "X", wagon(30_000))
    wait(1s)
    expect standing(ann, p) == (monday, "no_room")

    _ = close(planner, monday)
    wait(1s)
    expect standing(ann, p) == (tuesday, "placed") and latest(ann, p).int_at("trains_missed") == 1
  })
}
