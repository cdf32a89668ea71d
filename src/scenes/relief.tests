// New trains that take shipments which stand by on others.
import tasks
import server/scenarios
import ../main { with_server }
import ./steps {
  add_slot, appoint_all, book, cancel, close, decide, inspected, latest, loads, long, NewTrain,
  plain, schedule, short, slot_of,
}

test "a relief train takes those who stand by, if its times suit them and it has places"
    with scenarios {
  cases: List<(Int, Int, List<List<Int>>)> = [
    (10, 13, [[2], [5, 3], []]),
    (10, 13, [[2]]),
    (9, 13, [[2], [], []]),
    (11, 13, [[], [], []]),
    (10, 11, [[], [], []]),
  ]

  (cutoff, departure, expected) = each(cases)
  with_server(() => {
    (planner, officer, ann) = appoint_all()
    first = schedule(planner, NewTrain { wagons: plain(1) })
    cargo = [long(1, 20_000), long(2, 20_000), short(3, 20_000), short(4, 9_000), short(5, 22_000)]
    bookings = cargo.map(it => book(ann, first, [it]))
    _ = decide(officer, bookings[1], 2, "clear")
    second = schedule(planner, NewTrain { cutoff, departure, wagons: plain(expected.size) })
    expect loads(planner, first) == [[1]] and loads(planner, second) == expected
    for at, booking in bookings {
      shipment = latest(ann, booking)
      has_moved = expected.any(it => it.has(at + 1))
      expect shipment.text_at("train") == if has_moved { second } else { first }
      expect shipment.text_at("status") == if has_moved or at == 0 { "placed" } else { "standby" }
      expect shipment.int_at("trains_missed") == 0
      expect shipment.json_at("containers.0.is_cleared") == "{at == 1}"
    }
  })
}

test "a relief train takes the unscheduled first, and then the oldest from any train"
    with scenarios {
  with_server(() => {
    (planner, officer, ann) = appoint_all()
    trains = [12, 11].map(departure => schedule(planner, NewTrain { departure, wagons: plain(1) }))
    missed = schedule(planner, NewTrain { cutoff: 13, departure: 13, wagons: plain(1) })
    _ = book(ann, missed, [short(1, 20_000)])
    _ = close(planner, missed)
    slot = add_slot(officer, 2, 1).text_at("id")
    for at, train in trains { _ = book(ann, train, [long(2 + at)]) }
    oldest = book(ann, trains[0], [inspected(4)])
    _ = (book(ann, trains[1], [long(5)]), book(ann, trains[0], [short(6, 17_000)]))

    expect loads(planner, schedule(planner, NewTrain { departure: 13 })) == [[1, 6], [4]]
    expect slot_of(ann, oldest) == slot
  })
}

test "a relief train keeps to its blocks and its weight limit" with scenarios {
  with_server(() => {
    (planner, _, ann) = appoint_all()
    first = schedule(planner, NewTrain { wagons: plain(1) })
    _ = (book(ann, first, [long(1)]), book(ann, first, [long(2, 30_000)]))
    q = book(ann, first, [long(3, 30_000)], "B")
    _ = book(ann, first, [long(4, 15_000)], "C")

    relief = schedule(planner, NewTrain { wagons: plain(3), in_blocks: true, max_train_kg: 50_000 })
    expect loads(planner, relief) == [[4], [2], []]
    expect latest(ann, q).text_at("train") == first
      and latest(ann, q).text_at("status") == "standby"
  })
}

test "of two relief trains and a cancellation at once, each shipment ends up in one place"
    with scenarios {
  with_server(() => {
    (planner, _, ann) = appoint_all()
    first = schedule(planner, NewTrain { wagons: plain(1) })
    bookings = [1, 2, 3, 4].map(serial => book(ann, first, [long(serial)]))
    trains = simulate(only: [], () => tasks.map_index(3, i => {
      if i > 0 {
        return schedule(planner, NewTrain { departure: 13, wagons: plain(1) })
      }

      cancel(ann, bookings[0]).text_at("status")
    }))

    expect [first, trains[1], trains[2]].flat_map(it => loads(planner, it)[0]).sorted() == [2, 3, 4]
  })
}
