// A scene runs the real server on a simulated network, disk and clock. scenes/ has a file of them
// for each subject, and scenes/steps.tests has their helpers. These ones are about the server as a
// whole: what survives a failure, and that no route gives away another declarant's records.
import tasks
import server/access_test { Customer }
import server/request_search
import server/scenarios { anonymous, as_user, wait }
import server/two_worlds
import ./scenes/steps {
  add_slot, appoint, appoint_all, book, book_cleared, cancel, close, decide, enter, hour, inspected,
  latest, loads, long, NewTrain, plain, schedule, short, swap_wagon, wait_until,
}

pub fn with_server(scene: fn()) {
  scenarios.run(main, settings: ["ADMIN_NAME=admin", "ADMIN_PASSWORD=admin password"], scene)
}

// `simulate` tries a crash, a power loss, a full disk or a failed sync at each write in turn.
test "whatever fails, an acknowledged booking is kept and a retry doesn't repeat it"
    with scenarios {
  set_time_limit(5m)
  with_server(() => {
    (planner, _, ann) = appoint_all()
    train = schedule(planner, NewTrain { cutoff: 1 })
    keyed = [1, 2].map(serial => ann.with_header("idempotency-key", "key-{serial}"))
    replies = simulate(() => tasks.map_index(2, i => book(keyed[i], train, [short(i + 1, 20_000)])))
    for reply in replies {
      if reply.end is :status(201) { expect latest(ann, reply).status() == 200 }
    }

    // A client that got no reply can't tell if it has booked, so it tries again.
    for i in 0..2 {
      expect book(keyed[i], train, [short(i + 1, 20_000)]).status() == 201
    }

    expect ann.get("/shipments").int_at("items.size") == 2
    expect loads(planner, train)[0].sorted() == [1, 2]
  })
}

test "whatever fails at the cutoff, each shipment is rolled forward once" with scenarios {
  set_time_limit(5m)
  with_server(() => {
    (planner, officer, ann) = appoint_all()
    (train, next) =
      (schedule(planner, NewTrain { cutoff: 1 }), schedule(planner, NewTrain { cutoff: 20 }))
    bookings = [
      book(ann, train, [short(1, 20_000)]),
      book_cleared(ann, officer, train, [short(2, 19_000)]),
    ]
    wait_until(hour(1) - 2s)
    expect loads(planner, train) == [[1, 2], []]
    simulate(() => wait(3s))

    wait(5m)
    expect loads(planner, train) == [[], []] and loads(planner, next) == [[1, 2], []]
    expect bookings.all(booking => latest(ann, booking).int_at("trains_missed") == 1)
  })
}

// One declarant, with shipments at several stages, and the terminal's staff.
fn set_up_customer(name: Str) -> Customer {
  unchanged = "\{\"old_password\":\"{name} password\",\"password\":\"{name} password\"}"
  declarant = as_user(name).with_login(appoint(name, "declarant").post("/password", unchanged))
  (planner, officer) =
    (appoint("pat{name.bytes[0]}", "planner"), appoint("cy{name.bytes[0]}", "customs"))
  (first, second, third) = (
    schedule(planner, NewTrain { cutoff: 1 }),
    schedule(planner, NewTrain { cutoff: 5 }),
    schedule(planner, NewTrain { cutoff: 30 }),
  )
  serial = Int(name.bytes[0]) * 100
  _ = add_slot(officer, 1, 1)
  _ = book_cleared(declarant, officer, first, [short(serial, 20_000)])
  _ = book_cleared(declarant, officer, first, [short(serial + 1, 20_000), long(serial + 2)])
  _ = book(declarant, second, [inspected(serial + 3)])
  _ = cancel(declarant, book(declarant, third, [long(serial + 4)]))
  _ = close(planner, first)
  _ = swap_wagon(planner, third, "W1", "X9")
  Customer {
    people: [declarant],
    staff: [planner, officer, enter("/login", "admin")],
    staff_only: [
      "/members/*",
      "POST /trains",
      "POST /slots",
      "/trains/:id/wagons",
      "/trains/:id/close",
      "/trains/:id/depart",
      "/trains/:id/cancel",
      "/trains/:id/swap",
      "/shipments/:id/containers/*",
    ],
  }
}

test "each route keeps declarants apart" with scenarios {
  set_time_limit(5m)

  // Declarants share the timetable, the slots and the wagons.
  access_test.run(with_server, set_up_customer, [
    :shared("GET /trains"),
    :shared("GET /trains/:id"),
    :shared("GET /slots"),
    :shared_input("POST /trains/:id/shipments", "id"),
    :shared_table("trains"),
  ])
}

// Declarants share the timetable, so how many positions are booked is no secret. Nor is it that a
// container is booked, to one who tries to book it again.
test "a declarant can't tell what another has booked, or how it stands with customs"
    with scenarios {
  set_time_limit(5m)
  secret = each("cargo", "customs")
  two_worlds.run(
    with_server,
    worlds => {
      (planner, officer, ann) = appoint_all()
      bo = appoint("bo", "declarant")
      outsiders = [bo, enter("/join", "di"), anonymous()]
      (train, _) = (
        schedule(planner, NewTrain { wagons: plain(3) }),
        schedule(planner, NewTrain { cutoff: 20 }),
      )

      // Ann's short container shares a wagon with Bo's.
      _ = book_cleared(bo, officer, train, [short(1, 20_000)])
      hidden = if secret == "cargo" {
        worlds.secretly_either(
          owner: ann,
          outsiders,
          () => book(ann, train, [short(2, 19_000), long(3, 25_000)]),
          () => book(ann, train, [short(4, 17_000), long(5, 31_000)]),
        )
      } else {
        booking = book(ann, train, [short(2, 19_000), long(3, 25_000)])
        worlds.secretly_either(
          owner: ann,
          outsiders,
          () => decide(officer, booking, 2, "clear"),
          () => decide(officer, booking, 2, "order_inspection"),
        )
      }

      expect latest(bo, hidden).status() == 404 and cancel(bo, hidden).status() == 404
      expect bo.get("/shipments").text_at("items.0.status") == "placed"
      expect book(bo, train, [short(6, 4_000)]).text_at("status") == "placed"
    },
    except: ["POST /trains/:id/shipments"],
  )
}

test "no sequence of requests breaks a rule" (seed: request_search.Seed) with scenarios {
  set_time_limit(5m)
  request_search.run(with_server, seed, name => {
    customer = set_up_customer(name)
    Customer { people: customer.people + customer.staff }
  })
}
