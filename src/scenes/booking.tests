// Booking and canceling shipments, and the places that they get.
import tasks
import server/scenarios { wait }
import ../main { with_server }
import ./steps {
  add_slot, appoint, appoint_all, book, book_cleared, cancel, decide, inspected, latest, loads,
  long, NewTrain, plain, schedule, short, wagon,
}

test "a heavy container stands by until another declarant's can balance it" with scenarios {
  with_server(() => {
    (ann, bo) = (appoint("ann", "declarant"), appoint("bo", "declarant"))
    train = schedule(appoint("pat", "planner"), NewTrain { wagons: plain(1) })
    first = book(ann, train, [short(1, 22_000)])
    expect first.status() == 201 and first.text_at("standby_reason") == "no_partner"
    expect book(bo, train, [short(2, 22_000)], to: "B").text_at("status") == "standby"

    second = book(bo, train, [short(3, 18_000)])
    expect second.json_at("containers.0.place") == `{"wagon":"W1","position":"rear"}`
    expect latest(ann, first).json_at("containers.0.place") == `{"wagon":"W1","position":"front"}`
    expect book(ann, train, [long(4)]).text_at("standby_reason") == "no_room"

    expect latest(bo, first).status() == 404
    expect ann.get("/shipments").int_at("items.size") == 2
    expect appoint("cy", "customs").get("/shipments").int_at("items.size") == 4
  })
}

test "a long container leaves a short one the only wagon that can balance it" with scenarios {
  with_server(() => {
    (planner, officer, ann) = appoint_all()
    train = schedule(planner, NewTrain { wagons: [wagon(60_000, 10_000), wagon(69_000, 4_000)] })
    booking = book_cleared(ann, officer, train, [long(1, 15_000), short(2, 6_000)])
    wait(11h)
    expect latest(ann, booking).text_at("status") == "on_final_list"
    expect loads(planner, train) == [[2], [1]]
  })
}

test "a long container moves over for two short ones that need its wagon" with scenarios {
  with_server(() => {
    (planner, officer, ann) = appoint_all()
    train = schedule(planner, NewTrain { wagons: [wagon(60_000, 10_000), wagon(69_000, 4_000)] })
    for it in [long(1, 15_000), short(2, 32_000), short(3, 20_000), short(4, 12_000)] {
      _ = book_cleared(ann, officer, train, [it])
    }

    wait(11h)
    expect loads(planner, train) == [[3, 4], [1]]
  })
}

test "a booking that could never ride is refused" with scenarios {
  with_server(() => {
    (planner, ann) = (appoint("pat", "planner"), appoint("ann", "declarant"))
    (train, other) = (schedule(planner), schedule(planner, NewTrain { cutoff: 20 }))
    expect book(planner, train, [long(1)]).status() == 403
    expect book(ann, "nothing", [long(1)]).status() == 404
    expect book(ann, train, []).status() == 400 and book(ann, train, [long(1, 0)]).status() == 400
    expect book(ann, train, [long(1), long(1)]).text_at("error") == "duplicate_container"
    expect book(ann, train, [long(1)], to: "CNXIA").text_at("error") == "not_a_stop"
    for containers in [
      [long(1, 61_000)][..],
      [short(1, 33_000)],
      [long(1), long(2), short(3, 4_000)],
    ] {
      expect book(ann, train, containers).text_at("error") == "does_not_fit"
    }

    expect book(ann, train, [long(1, 60_000), short(2, 32_000)]).status() == 201
    expect book(ann, other, [long(3), long(1)]).text_at("error") == "already_booked"
    wait(10h)
    expect book(ann, train, [long(3)]).text_at("error") == "train_closed"
  })
}

test "a train's standby list has a limit" with scenarios {
  with_server(() => {
    ann = appoint("ann", "declarant")
    train = schedule(appoint("pat", "planner"), NewTrain { wagons: plain(80) })
    for first in [0, 80] {
      expect book(ann, train, List.filled_by(80, i => long(first + i))).status() == 201
    }

    expect book(ann, train, [short(999, 4_000)]).text_at("error") == "standby_full"
  })
}

test "the planner gets a wagon list, which declarants can't see" with scenarios {
  with_server(() => {
    (planner, ann) = (appoint("pat", "planner"), appoint("ann", "declarant"))
    train = schedule(planner, NewTrain { wagons: plain(3) })
    _ = book(ann, train, [short(1, 20_000), long(2), short(3, 23_000)], to: "B")
    waiting = book(ann, train, [short(4, 20_000)])
    expect loads(planner, train) == [[2], [3, 1], []]

    list = planner.get("/trains/{train}/wagons")
    expect list.int_at("wagons.1.load_kg") == 43_000 and list.text_at("wagons.1.destination") == "B"
    expect list.text_at("wagons.0.containers.0.position") == "whole"
    expect list.int_at("standby.size") == 1
      and list.text_at("standby.0.shipment") == waiting.text_at("id")
    expect ann.get("/trains/{train}/wagons").status() == 403
  })
}

test "a canceled shipment frees its places, its slot and its containers" with scenarios {
  with_server(() => {
    (planner, officer, ann) = appoint_all()
    train = schedule(planner, NewTrain { wagons: plain(1) })
    _ = add_slot(officer, 2, 1)
    (first, second) = (book(ann, train, [inspected(1)]), book(ann, train, [long(2)]))
    _ = decide(officer, second, 2, "order_inspection")
    expect cancel(appoint("bo", "declarant"), first).status() == 404
    expect cancel(officer, first).status() == 403

    expect cancel(ann, first).text_at("status") == "canceled"
    expect cancel(ann, first).text_at("error") == "shipment_over"
    expect loads(planner, train) == [[2]]
    expect latest(ann, second).text_at("containers.0.inspection") == "reserved"
    expect book(ann, train, [long(1)]).status() == 201
  })
}

test "of several who book at once, one gets the container and one the last slot" with scenarios {
  with_server(() => {
    (planner, officer, ann) = appoint_all()
    declarants = [ann, appoint("bo", "declarant")]
    train = schedule(planner, NewTrain { wagons: plain(4) })
    _ = add_slot(officer, 2, 1)
    wanted = [long(1), long(1), inspected(2), inspected(3)]
    statuses = simulate(
      only: [],
      () => tasks.map_index(4, i => book(declarants[i % 2], train, [wanted[i]]).status()),
    )
    expect statuses[..2].sorted() == [201, 409] and statuses[2..].sorted() == [201, 409]
    expect loads(planner, train).count(it => not it.is_empty()) == 2
  })
}
