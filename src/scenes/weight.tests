// Tares, and a train's weight limit.
import server/scenarios
import ../main { with_server }
import ./steps {
  appoint, appoint_all, book, book_cleared, cancel, close, latest, loads, long, NewTrain, plain,
  post_train, reasons, schedule, short, train_kg,
}

test "a train weighs its containers and all its tares, which don't count against a wagon's load"
    with scenarios {
  with_server(() => {
    (planner, _, ann) = appoint_all()
    train = schedule(planner, NewTrain { wagons: plain(2, tare_kg: 1_000_000) })
    expect book(ann, train, [long(1, 60_000)]).text_at("status") == "placed"
    expect train_kg(planner, train) == 2_060_000

    canceled = planner.post("/trains/{train}/cancel", "")
    expect canceled.int_at("wagons.0.tare_kg") == 1_000_000
    expect canceled.int_at("train_kg") == 2_000_000
    expect planner.get("/trains/{schedule(planner)}/wagons").int_at("wagons.0.tare_kg") == 0
    for tare_kg in [-1, 1_000_001] {
      expect post_train(planner, NewTrain { wagons: plain(1, tare_kg: tare_kg) }).status() == 400
    }
  })
}

test "a shipment that would put the train over stands by, until a cancellation frees the weight"
    with scenarios {
  with_server(() => {
    (planner, _, ann) = appoint_all()
    train = schedule(planner, NewTrain { wagons: plain(4, tare_kg: 20_000), max_train_kg: 140_000 })
    cargo = [long(1, 30_000), long(2, 25_000), long(3, 10_000), long(4, 5_000)]
    [_, q, r, _] = cargo.map(it => book(ann, train, [it])) else panic("there are four")
    expect loads(planner, train) == [[1], [2], [4], []] and train_kg(planner, train) == 140_000
    expect latest(ann, r).text_at("standby_reason") == "train_weight"
    list = planner.get("/trains/{train}/wagons")
    expect list.text_at("standby.0.reason") == "train_weight"
    expect list.int_at("max_train_kg") == 140_000

    _ = cancel(ann, q)
    expect latest(ann, r).text_at("status") == "placed" and train_kg(planner, train) == 125_000
    too_heavy = book(ann, train, [long(5, 30_000), long(6, 30_001)])
    expect too_heavy.status() == 409 and too_heavy.text_at("error") == "does_not_fit"
    expect book(ann, train, [long(5, 30_000), long(6, 30_000)]).text_at("standby_reason")
      == "train_weight"

    timetable = ann.get("/trains")
    expect timetable.int_at("items.0.max_train_kg") == 140_000
    expect not timetable.contains(`"train_kg"`) and not timetable.contains("125000")
  })
}

test "a train's weight limit has to cover its tares" with scenarios {
  with_server(() => {
    planner = appoint("pat", "planner")
    wagons = plain(4, tare_kg: 20_000)
    refused = post_train(planner, NewTrain { wagons, max_train_kg: 79_999 })
    expect refused.status() == 400 and refused.text_at("error") == "over_train_weight"
    for kg in [80_000, 6_000_000, 100_000_000] {
      expect post_train(planner, NewTrain { wagons, max_train_kg: kg }).status() == 201
    }

    for kg in [0, 100_000_001] {
      expect post_train(planner, NewTrain { wagons: plain(1), max_train_kg: kg }).status() == 400
    }

    unlimited = schedule(planner)
    expect not planner.get("/trains/{unlimited}").contains("max_train_kg")
    expect not planner.get("/trains/{unlimited}/wagons").contains("max_train_kg")
  })
}

test "a partner that would put the train over is passed over for a lighter one" with scenarios {
  has_lighter = each(true, false)
  with_server(() => {
    (planner, officer, ann) = appoint_all()
    train = schedule(planner, NewTrain { wagons: plain(2, tare_kg: 20_000), max_train_kg: 100_000 })
    _ = book_cleared(ann, officer, train, [long(1, 20_000)])
    _ = book_cleared(ann, officer, train, [short(2, 20_000)])
    _ = book(ann, train, [short(3, 20_000)])
    _ = book_cleared(ann, officer, train, [short(4, 21_000)])
    if has_lighter { _ = book_cleared(ann, officer, train, [short(5, 19_000)]) }
    expect loads(planner, train).map(it => it.sorted()) == [[1], [2, 3]]

    list = close(planner, train)
    if has_lighter {
      expect loads(planner, train) == [[1], [2, 5]] and list.int_at("train_kg") == 99_000
      expect reasons(list) == ["not_cleared", "train_weight"]
    } else {
      expect loads(planner, train) == [[1], []]
      expect reasons(list) == ["no_partner", "not_cleared", "no_partner"]
    }
  })
}
