// Trains in blocks.
import server/scenarios
import ../main { with_server }
import ./steps {
  appoint, appoint_all, blocks_on, book, book_cleared, close, decide, latest, loads, long, NewTrain,
  plain, post_train, schedule, short, train_kg, wagon,
}

test "loads shift to keep a train in blocks, until its final list is revised" with scenarios {
  with_server(() => {
    (planner, officer, ann) = appoint_all()
    train = schedule(planner, NewTrain { wagons: plain(6), in_blocks: true })
    expect blocks_on(planner, train) == []
    _ = book_cleared(ann, officer, train, [long(1, 20_000)])
    _ = book(ann, train, [long(2, 21_000)], "C")
    held = book_cleared(ann, officer, train, [short(3, 20_000)], "B")
    _ = book_cleared(ann, officer, train, [long(4, 22_000)])
    partner = book_cleared(ann, officer, train, [short(5, 18_000)], "B")
    _ = book_cleared(ann, officer, train, [long(6, 23_000)], "C")
    expect loads(planner, train) == [[2], [6], [3, 5], [1], [4], []]
    expect train_kg(planner, train) == 124_000
    expect blocks_on(planner, train) == ["C W1 W2 2 44000", "B W3 W3 2 38000", "A W4 W5 2 42000"]

    _ = close(planner, train)
    expect loads(planner, train) == [[6], [3, 5], [1], [4], [], []]

    _ = decide(officer, held, 3, "hold")
    expect loads(planner, train) == [[6], [], [1], [4], [], []]
    expect latest(ann, partner).text_at("last_miss.reason") == "no_partner"
    list = planner.get("/trains/{train}/wagons")
    expect list.int_at("revision") == 2 and list.int_at("train_kg") == 65_000
    expect blocks_on(planner, train) == ["C W1 W1 1 23000", "A W3 W4 2 42000"]
  })
}

test "a block runs from its first loaded wagon to its last" with scenarios {
  with_server(() => {
    (planner, _, ann) = appoint_all()
    train = schedule(planner, NewTrain {
      wagons: [wagon(30_000), wagon(), wagon(30_000), wagon(), wagon(30_000)],
      in_blocks: true,
    })

    _ = book(ann, train, [long(1, 40_000), long(2, 41_000)], "B")
    expect blocks_on(planner, train) == ["B W2 W4 2 81000"]
  })
}

test "only a train in blocks has to list each stop once" with scenarios {
  with_server(() => {
    planner = appoint("pat", "planner")
    repeating = NewTrain { stops: ["A", "B", "A"] }
    refused = post_train(planner, NewTrain { ..repeating, in_blocks: true })
    expect refused.status() == 400 and refused.text_at("error") == "duplicate_stop"
    accepted = post_train(planner, repeating)
    expect accepted.json_at("in_blocks") == "false"
    expect not planner.get("/trains/{accepted.text_at("id")}/wagons").contains("blocks")
    expect post_train(planner, NewTrain { wagons: plain(1), in_blocks: true }).json_at("in_blocks")
      == "true"
  })
}

test "a strong wagon in the middle decides how many fit ahead of it and behind" with scenarios {
  is_in_blocks = each(true, false)
  with_server(() => {
    (planner, _, ann) = appoint_all()
    train = schedule(planner, NewTrain {
      wagons: [wagon(30_000), wagon(), wagon(30_000)],
      in_blocks: is_in_blocks,
    })

    _ = (book(ann, train, [long(1, 40_000)], "B"), book(ann, train, [long(2, 20_000)]))
    (r, s) = (book(ann, train, [long(3, 20_000)]), book(ann, train, [long(4, 20_000)], "C"))
    expect loads(planner, train) == if is_in_blocks { [[4], [1], [2]] } else { [[2], [1], [3]] }
    expect (if is_in_blocks { r } else { s }).text_at("standby_reason") == "no_room"
  })
}

test "an empty wagon between two blocks is only for those that belong there" with scenarios {
  with_server(() => {
    (planner, _, ann) = appoint_all()
    train =
      schedule(planner, NewTrain { wagons: [wagon(), wagon(30_000), wagon()], in_blocks: true })

    _ = (book(ann, train, [long(1, 40_000)], "B"), book(ann, train, [long(2, 40_000)], "C"))
    r = book(ann, train, [long(3, 20_000)])
    expect r.text_at("standby_reason") == "no_room"
    expect book(ann, train, [short(5, 10_000)]).text_at("standby_reason") == "no_room"
    expect book(ann, train, [short(6, 10_000)], "C").text_at("standby_reason") == "no_partner"

    _ = book(ann, train, [long(4, 20_000)], "B")
    expect loads(planner, train) == [[2], [4], [1]]
    expect latest(ann, r).text_at("standby_reason") == "no_room"
  })
}
