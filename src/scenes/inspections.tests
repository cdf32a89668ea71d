// Inspections, their slots, and containers that give way.
import tasks
import server/scenarios { wait }
import ../main { with_server }
import ../samples { number }
import ./steps {
  add_slot, appoint, appoint_all, book, book_cleared, cancel, decide, inspected, latest, long,
  NewTrain, plain, schedule, slot_of, standing,
}

test "a booking gets the soonest inspection slots, or is refused if they'd be too late"
    with scenarios {
  with_server(() => {
    (planner, officer, ann) = appoint_all()
    (train, later) =
      (schedule(planner, NewTrain { wagons: plain(5) }), schedule(planner, NewTrain { cutoff: 20 }))
    expect add_slot(planner, 2, 1).status() == 403 and add_slot(officer, -1, 1).status() == 400
    slots = [add_slot(officer, 10, 1), add_slot(officer, 5, 1), add_slot(officer, 2, 2)].map(
      it => it.text_at("id")
    )

    too_many = book(ann, train, [1, 2, 3, 4].map(it => inspected(it)))
    expect too_many.text_at("error") == "no_inspection_slot"
    booking = book(ann, train, [inspected(1), inspected(2), inspected(3), long(4)])
    expect [0, 1, 2].map(at => booking.text_at("containers.{at}.slot.id"))
      == [slots[2], slots[2], slots[1]]
    expect booking.text_at("containers.3.inspection") == "not_required"
    expect ann.get("/slots").int_at("items.0.reserved") == 2
    expect book(ann, later, [inspected(5)]).text_at("containers.0.slot.id") == slots[0]

    expect decide(officer, booking, 1, "clear").text_at("error") == "inspection_outstanding"
    expect decide(officer, booking, 4, "record_inspection").text_at("error") == "no_inspection"
    expect decide(officer, booking, 1, "record_inspection").text_at("containers.0.inspection")
      == "done"
    expect decide(officer, booking, 1, "clear").status() == 200
  })
}

test "a booking that can wait gives way to an urgent one, but not to one that's refused"
    with scenarios {
  with_server(() => {
    (planner, officer, ann) = appoint_all()
    bo = appoint("bo", "declarant")
    (tonight, next_week) = (schedule(planner), schedule(planner, NewTrain { cutoff: 10 + 7 * 24 }))
    (monday, tuesday) =
      (add_slot(officer, 4, 1).text_at("id"), add_slot(officer, 28, 1).text_at("id"))
    a = book(ann, next_week, [inspected(1)])
    expect slot_of(ann, a) == monday

    refused = book(bo, tonight, [inspected(2), inspected(3)])
    expect refused.status() == 409 and refused.text_at("error") == "no_inspection_slot"
    expect latest(ann, a).body == a.body

    b = book(bo, tonight, [inspected(2)])
    expect b.text_at("containers.0.slot.id") == monday and slot_of(ann, a) == tuesday
    expect [a.text_at("id"), number(1), next_week, tuesday].all(it => not b.contains(it))
    moved = latest(ann, a)
    expect moved.body.replace(moved.json_at("containers.0.slot"), a.json_at("containers.0.slot"))
      == a.body
  })
}

test "containers give way in turn, if each can stay inside its own cutoff" with scenarios {
  slot_count = each(2, 3)
  with_server(() => {
    (planner, officer, ann) = appoint_all()
    trains = [10, 34, 58].map(hours => schedule(planner, NewTrain { cutoff: hours }))
    slots = List.filled_by(slot_count, day => add_slot(officer, 4 + 24 * day, 1).text_at("id"))
    (a, b) = (book(ann, trains[1], [inspected(1)]), book(ann, trains[2], [inspected(2)]))
    expect [a, b].map(it => slot_of(ann, it)) == slots[..2]

    c = book(ann, trains[0], [inspected(3)])
    if slot_count == 3 {
      expect [c, a, b].map(it => slot_of(ann, it)) == slots
    } else {
      expect c.text_at("error") == "no_inspection_slot"
      expect [a, b].map(it => slot_of(ann, it)) == slots
    }
  })
}

test "the newest shipment gives way to an inspection that customs orders" with scenarios {
  with_server(() => {
    (planner, officer, ann) = appoint_all()
    (tonight, next_week) = (schedule(planner), schedule(planner, NewTrain { cutoff: 10 + 7 * 24 }))
    (monday, tuesday) =
      (add_slot(officer, 4, 2).text_at("id"), add_slot(officer, 28, 1).text_at("id"))
    (a, b) = (book(ann, next_week, [inspected(1)]), book(ann, next_week, [inspected(2)]))
    c = book(ann, tonight, [long(3)])
    _ = decide(officer, c, 3, "order_inspection")
    expect [a, b, c].map(it => slot_of(ann, it)) == [monday, tuesday, monday]
  })
}

test "a container that waits, rolls forward or comes off a final list can be urgent too"
    with scenarios {
  cause = each("a new slot", "a missed slot", "an order")
  with_server(() => {
    (planner, officer, ann) = appoint_all()
    trains = [5, 10, 100].map(hours => schedule(planner, NewTrain { cutoff: hours }))
    urgent =
      book_cleared(ann, officer, trains[if cause == "a new slot" { 1 } else { 0 }], [long(1)])
    if cause == "a missed slot" {
      _ = add_slot(officer, 1, 1)
      _ = decide(officer, urgent, 1, "order_inspection")
    }

    soon = add_slot(officer, 7, 1).text_at("id")
    patient = book(ann, trains[2], [inspected(2)])
    if cause == "a new slot" { _ = decide(officer, urgent, 1, "order_inspection") }
    later = add_slot(officer, 28, 1).text_at("id")
    wait(6h)
    if cause == "an order" { _ = decide(officer, urgent, 1, "order_inspection") }

    expect latest(ann, urgent).text_at("train") == trains[1]
    expect slot_of(ann, urgent) == soon and slot_of(ann, patient) == later
  })
}

test "of two urgent bookings at once, one gets the place that another gives up" with scenarios {
  with_server(() => {
    (planner, officer, ann) = appoint_all()
    (tonight, next_week) = (schedule(planner), schedule(planner, NewTrain { cutoff: 200 }))
    slots = [4, 28, 52].map(hours => add_slot(officer, hours, 1).text_at("id"))
    patient = book(ann, next_week, [inspected(1)])
    statuses = simulate(
      only: [],
      () => tasks.map_index(2, i => book(ann, tonight, [inspected(2 + i)]).status()),
    )
    expect statuses.sorted() == [201, 409] and slot_of(ann, patient) == slots[1]
  })
}

test "an ordered inspection withdraws a clearance, and a missed one is rebooked" with scenarios {
  with_server(() => {
    (planner, officer, ann) = appoint_all()
    (train, _) = (schedule(planner), schedule(planner, NewTrain { cutoff: 20 }))
    booking = book_cleared(ann, officer, train, [long(1)])
    ordered = decide(officer, booking, 1, "order_inspection")
    expect ordered.text_at("containers.0.inspection") == "awaiting_slot"
    expect ordered.json_at("containers.0.is_cleared") == "false"

    slots = [2, 4, 15].map(hours => add_slot(officer, hours, 1).text_at("id"))
    expect decide(officer, booking, 1, "order_inspection").text_at("containers.0.slot.id")
      == slots[0]
    wait(210m)
    expect decide(officer, booking, 1, "order_inspection").text_at("containers.0.slot.id")
      == slots[1]
    wait(7h)
    expect latest(ann, booking).text_at("containers.0.slot.id") == slots[2]
  })
}

test "an inspection that customs ordered outlasts canceling and booking again" with scenarios {
  with_server(() => {
    (planner, officer, ann) = appoint_all()
    train = schedule(planner)
    _ = add_slot(officer, 2, 1)
    first = book(ann, train, [long(1), long(2)])
    _ = decide(officer, first, 1, "order_inspection")
    expect cancel(ann, first).status() == 200

    second = book(appoint("bo", "declarant"), train, [long(1), long(2)])
    expect decide(officer, second, 1, "clear").status() == 409
    expect second.text_at("containers.0.inspection") == "reserved"
    expect second.text_at("containers.1.inspection") == "not_required"

    // Once it's done, the next booking starts afresh.
    _ = decide(officer, second, 1, "record_inspection")
    expect cancel(planner, second).status() == 200
    expect book(ann, train, [long(1)]).text_at("containers.0.inspection") == "not_required"
  })
}

test "a container keeps a late slot when one in time is added, even if it's ordered again"
    with scenarios {
  with_server(() => {
    (planner, officer, ann) = appoint_all()
    train = schedule(planner)
    late = add_slot(officer, 20, 1).text_at("id")
    p = book(ann, train, [long(1, 20_000)])
    _ = decide(officer, p, 1, "order_inspection")
    expect slot_of(ann, p) == late

    early = add_slot(officer, 5, 1).text_at("id")
    expect slot_of(ann, p) == late
    expect decide(officer, p, 1, "order_inspection").text_at("containers.0.slot.id") == late
    expect slot_of(ann, book(ann, train, [inspected(2, 20_000)])) == early
  })
}

test "a container that gave way keeps its slot, though it rolls to a train with an earlier cutoff"
    with scenarios {
  with_server(() => {
    (planner, officer, ann) = appoint_all()
    trains = [(10, 12), (40, 42), (20, 50)].map(((cutoff, departure)) => {
      schedule(planner, NewTrain { cutoff, departure, wagons: plain(1) })
    })

    (early, late) = (add_slot(officer, 5, 1).text_at("id"), add_slot(officer, 30, 1).text_at("id"))
    p = book(ann, trains[1], [inspected(1, 20_000)])
    expect slot_of(ann, p) == early
    _ = book(ann, trains[0], [inspected(2, 20_000)])
    expect slot_of(ann, p) == late

    _ = add_slot(officer, 15, 1)
    _ = planner.post("/trains/{trains[1]}/cancel", "")
    wait(1s)
    expect standing(ann, p) == (trains[2], "placed") and slot_of(ann, p) == late
  })
}
