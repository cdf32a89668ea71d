// These break each rule on purpose. The routes never do, so nothing else would notice a weak rule.
import server/saved_state
import ./cargo { Station }
import ./dispatch
import ./inspections { Slot }
import ./samples { empty_wagon, long, number, shipment_of }
import ./shipment { Inspection }
import ./train { TrainStage }

fn booking(serials: [Int]) -> Shipment { shipment_of(serials.map(it => long(it, 20))) }

// Train T has three wagons, and the first two carry Ann's shipment A. V and Z are canceled.
fn sample_state() -> State {
  var state = State {}
  (cutoff_at, wagons) = (Moment.epoch() + 1h, List.filled(3, empty_wagon()))
  for id in ["T", "U", "V"] {
    state.trains.put(id, Train {
      name: id,
      cutoff_at,
      departs_at: cutoff_at,
      stops: ["KZALA"],
      wagons,
    })
  }

  state.slots.put("R", Slot { starts_at: Moment.epoch(), ends_at: cutoff_at, capacity: 1 })
  state.shipments.put("Z", Shipment { ..booking([9]), stage: :canceled })
  dispatch.cancel_train(edit state, "V", Moment.epoch())
  dispatch.book(edit state, "A", booking([1, 2]), "T", Moment.epoch())
  state
}

// The name of the rule that the user's edit breaks, or "" if there's none.
fn broken_rule(
  role: Role = :declarant,
  user: Str = "ann",
  before: State = sample_state(),
  make_edit: fn(edit State),
) -> Text {
  var after = copy before, tx = saved_state.fake_tx(user, Moment.epoch(), role.rank)
  make_edit(edit after)
  saved_state.run_rules(before, after, edit tx)
  tx.broken_rule.map(it => "{it.text()}") else ""
}

fn State.edit_train(edit self, id: Str, change: fn(edit Train)) {
  expect @trains.update(id, change)
}

fn State.edit_a(edit self, change: fn(edit Shipment)) { expect @shipments.update("A", change) }

test "a fair booking breaks no rule" {
  expect broken_rule(state => dispatch.book(edit state, "B", booking([3]), "T", Moment.epoch()))
    == ""
}

test "a wagon's limits can't be raised" {
  expect broken_rule(state => state.edit_train("T", it => it.wagons[2] = empty_wagon(99)))
    .contains("limits")
}

test "a train's tares, weight limit and blocks can't be changed" {
  var before = sample_state()
  before.edit_train("U", it => it = Train {
    ..it,
    in_blocks: true,
    max_train_kg: 1,
    stops: ["A", "B"],
  })

  was = before.train("U")
  changed = each(
    Train { ..was, in_blocks: false },
    Train { ..was, max_train_kg: none },
    Train { ..was, stops: ["B", "A"] },
    Train { ..was, wagons: was.wagons.map(it => Wagon(it.number, it.limits, 1)) },
  )

  expect broken_rule(before: before, state => state.trains.put("U", changed)).contains("supplied")
}

fn numbered(numbers: [Str]) -> List<Wagon> { numbers.map(it => Wagon(it, empty_wagon().limits)) }

test "only a planner swaps a wagon, and not on a train that's over" {
  (role, stage) = (each(Role.all), each(TrainStage.all))
  var before = sample_state()
  before.edit_train("U", it => it.stage = stage)
  broken = broken_rule(role, before: before, state => {
    state.edit_train("U", it => it.wagons = numbered(["W", "X", "W"]))
  })

  expect (broken == "") == (role is :planner and stage is :open | :final)
}

test "a planner can't alter, add, remove or reorder wagons, or swap two at once" {
  var before = sample_state()
  before.edit_train("U", it => it.wagons = numbered(["A", "B"]))
  wagons = each(
    numbered(["A"]) + [Wagon("B", empty_wagon(99).limits)],
    numbered(["A", "B", "X"]),
    numbered(["A"]),
    numbered(["B", "A"]),
    numbered(["A", "A"]),
    numbered(["X", "Y"]),
  )

  broken =
    broken_rule(:planner, before: before, state => state.edit_train("U", it => it.wagons = wagons))
  expect broken.contains("supplied")
}

test "a train can't be over its weight limit" {
  var before = sample_state()
  limit = each(20_002, 20_003)
  wagons = List.filled(3, Wagon("W", empty_wagon().limits, tare_kg: 1))
  before.edit_train("U", it => it = Train { ..it, wagons, max_train_kg: limit })
  broken = broken_rule(before: before, state => {
    state.shipments.put("B", Shipment { ..booking([3]), stage: :booked("U") })
    state.edit_train("U", it => expect it.wagons[0].set_load(:single(long(3, 20, "B"))))
  })

  expect broken == if limit == 20_003 { "" } else { "a train is within its weight limit" }
}

test "a train in blocks can't be out of order" {
  var before = sample_state()
  is_last_stop = each(true, false)
  stops: List<Station> = if is_last_stop { ["KZALA", "UZTAS"] } else { ["UZTAS", "KZALA"] }
  before.edit_train("T", it => it = Train { ..it, in_blocks: true, stops })
  broken = broken_rule(before: before, state => {
    state.shipments.put("B", Shipment { ..booking([3]), destination: "UZTAS" })
    last = Container { ..long(3, 20, "B"), destination: "UZTAS" }
    state.edit_train("T", it => expect it.wagons[2].set_load(:single(last)))
  })

  expect broken == if is_last_stop { "a train in blocks is in order" } else { "" }
}

test "a shipment can't be lost, altered or booked for someone else" {
  expect broken_rule(state => state.shipments.remove("A")).contains("is kept")
  expect broken_rule(state => state.edit_a(it => it.items[0].weight_kg = 1)).contains("is kept")
  expect broken_rule(state => state.shipments.put("B", Shipment {
    ..booking([3]),
    declarant: "bo",
  })).contains("is kept")
}

test "a shipment can't be split, doubled or left on another train" {
  expect broken_rule(state => state.edit_train("T", it => it.wagons[0] = empty_wagon()))
    .contains("whole")
  expect broken_rule(state => state.edit_train("T", it => it.wagons[2] = it.wagons[0]))
    .contains("whole")
  expect broken_rule(state => state.edit_a(it => it.stage = :booked("U"))).contains("whole")
}

test "a wagon can't carry a container with other figures than were booked" {
  booked = long(1, 20, "A")
  carried = each(
    booked,
    Container { ..booked, weight_kg: 19_999 },
    Container { ..booked, destination: "UZTAS" },
    Container { ..booked, number: number(3) },
  )

  broken = broken_rule(state => state.edit_train("T", train => {
    train.wagons = supplied(train)
    expect train.wagons[1].set_load(:single(long(2, 20, "A")))
    expect train.wagons[2].set_load(:single(carried))
  }))

  expect if carried == booked { broken == "" } else { broken.contains("whole") }
}

test "a shipment can't list a container twice, or be booked on a train that doesn't exist" {
  expect broken_rule(state => state.shipments.put("B", booking([3, 3]))).contains("whole")
  expect broken_rule(state => state.shipments.put("B", Shipment {
    ..booking([3]),
    stage: :booked("X"),
  })).contains("exists")

  expect broken_rule(state => state.trains.remove("U")).contains("keeps the wagons")
}

test "only customs clears a container" {
  role = each(Role.all)
  broken = broken_rule(role, state => state.edit_a(it => it.items[0].is_cleared = true))
  expect if role is :customs { broken == "" } else { broken.contains("only customs") }
}

test "only customs withdraws a clearance, and no shipment is booked with one" {
  var before = sample_state()
  before.edit_a(it => it.items[1].is_cleared = true)
  expect broken_rule(
    :planner,
    before: before,
    state => state.edit_a(it => it.items[1].is_cleared = false),
  ).contains("only customs")

  var cleared = booking([3])
  cleared.items[0].is_cleared = true
  expect broken_rule(state => state.shipments.put("B", cleared)).contains("only customs")
}

test "only customs ends an inspection, though any change may give it a slot" {
  var before = sample_state()
  from = each(Inspection.awaiting_slot, :reserved("R"))
  before.edit_a(it => it.items[1].inspection = from)

  role = each(Role.all)
  to = each(Inspection.not_required, :awaiting_slot, :reserved("R"), :done)
  broken =
    broken_rule(role, before: before, state => state.edit_a(it => it.items[1].inspection = to))
  is_fair = role is :customs or to is :awaiting_slot | :reserved(_)
  expect broken == if is_fair { "" } else { "only customs ends an inspection" }
}

test "only customs lifts its order for an inspection" {
  var before = sample_state()
  before.orders.put(number(9), Moment.epoch())
  role = each(Role.all)
  broken = broken_rule(role, before: before, state => state.orders.remove(number(9)))
  expect broken == if role is :customs { "" } else { "only customs ends an inspection" }
}

test "only its declarant or a planner cancels a shipment" {
  (role, user) = (each(Role.all), each("ann", "bo", ""))
  broken =
    broken_rule(role, user, state => dispatch.cancel_shipment(edit state, "A", Moment.epoch()))
  is_fair = role is :planner or (role is :declarant and user == "ann")
  expect if is_fair { broken == "" } else { broken.contains("cancels") }
}

test "a shipment can't be on a train that doesn't call at its destination" {
  stray = Shipment { ..booking([3]), destination: "UZTAS" }
  expect broken_rule(state => state.shipments.put("B", stray)).contains("destination")
  expect broken_rule(state => state.edit_train("T", it => it.stops = ["UZTAS"]))
    .contains("destination")
}

test "a final list can't have an uncleared container, or leave a shipment standing by" {
  expect broken_rule(state => state.edit_train("T", it => it.stage = :final)).contains("final list")
  expect broken_rule(:customs, state => {
    state.edit_a(it => for edit item in it.items { item.is_cleared = true })
    state.edit_train("T", it => it = Train { ..it, stage: :final, wagons: supplied(it) })
  }).contains("final list")
}

test "a slot can't be changed or removed" {
  expect broken_rule(state => state.slots.remove("R")) == "a slot never changes"
  expect broken_rule(state => state.slots.put("R", Slot { ..state.slot("R"), capacity: 2 }))
    == "a slot never changes"
}

test "a slot can't be overbooked" {
  capacity = each(1, 2)
  broken = broken_rule(state => {
    state.slots.put("S", Slot { starts_at: Moment.epoch(), ends_at: Moment.epoch(), capacity })
    state.edit_a(it => for edit item in it.items { item.inspection = :reserved("S") })
  })

  expect broken == if capacity == 2 { "" } else { "a slot isn't overbooked" }
}

test "what's over stays over" {
  expect broken_rule(state => state.shipments.put("Z", booking([9]))).contains("never changes")
  expect broken_rule(state => state.edit_train("V", it => it.stage = :open))
    .contains("never changes")
}
