// Runs a drawn day at the terminal, and checks after each change what the proofs leave out: the
// store's totals, and that nothing waits for a slot or a train that it could have.
import sim
import server/saved_state
import ./customs { Decision }
import ./inspections { Slot }
import ./samples { empty_wagon, sample, shipment_of }

type Step =
  | schedule
  | add_slot
  | book
  | decide
  | cancel_shipment
  | close
  | depart
  | cancel_train
  | swap

// Bookings and decisions are the commonest, so that trains and slots fill up.
const steps: List<Step> =
  Step.all + [:schedule, :add_slot, :book, :book, :book, :book, :book, :decide, :decide, :decide]

table role_for(step: Step) -> Role {
  :book or :cancel_shipment                                => :declarant
  :add_slot or :decide                                     => :customs
  :schedule or :close or :depart or :cancel_train or :swap => :planner
}

fn any_train(now: Moment) -> Train {
  cutoff_at = now + 1h * (1 + Sim.below(8))
  Train {
    name: "T",
    cutoff_at,
    departs_at: cutoff_at,
    stops: if Sim.below(3) == 0 { ["KZALA"] } else { ["KZALA", "UZTAS"] },
    wagons: List.filled_by(
      1 + Sim.below(3),
      at => Wagon("W{at}", empty_wagon(20 + Sim.below(5), 4).limits),
    ),
    max_train_kg: if Sim.below(3) == 0 { 1000 * (10 + Sim.below(30)) } else { none },
    in_blocks: Sim.below(2) == 0,
  }
}

fn any_shipment(train_id: Str, train: Train) -> Shipment {
  first = Sim.below(30)
  to = if Sim.below(4) == 0 { "UZTAS" } else { "KZALA" }
  containers = List.filled_by(1 + Sim.below(2), i => {
    sample(first + i, if Sim.below(4) == 0 { :long } else { :short }, 2 + Sim.below(10), "", to)
  })

  var shipment = shipment_of(containers, :booked(train_id), train.departs_at)
  for edit item in shipment.items {
    if Sim.below(3) == 0 { item.inspection = :awaiting_slot }
  }

  shipment
}

// `ordered` has the containers that customs has ordered to be inspected, and has yet to inspect.
fn take_step(edit state: State, edit ordered: Set<Text>, step: Step, new_id: Str, now: Moment) {
  if step is :schedule { return schedule(edit state, new_id, any_train(now), now) }
  if step is :add_slot {
    starts_at = now + 20m * (1 + Sim.below(9))
    slot = Slot { starts_at, ends_at: starts_at + 1h, capacity: 1 + Sim.below(2) }
    return inspections.add_slot(edit state, new_id, slot, now)
  }

  if step is :decide | :cancel_shipment {
    live = state.shipments.all().to_list().filter(((_, it)) => it.is_live())
    if live.is_empty() { return }
    (id, shipment) = live[Sim.below(live.size)]
    if step is :cancel_shipment { return cancel_shipment(edit state, id, now) }
    decision = if Sim.below(2) == 0 { Decision.clear } else { sim.one_of(Decision.all) }
    container = sim.one_of(shipment.items).number
    customs.decide(edit state, id, container, decision, now)
    if decision is :order_inspection { ordered.add(container) }
    if decision is :record_inspection { _ = ordered.swap_remove(container) }
    return
  }

  trains = state.trains.all().to_list().filter(((_, it)) => it.stage is :open | :final)
  if trains.is_empty() { return }
  (id, train) = trains[Sim.below(trains.size)]
  match step {
    :book => book(edit state, new_id, any_shipment(id, train), id, now)
    :close => close(edit state, id, now)
    :depart => depart(edit state, id, train.revision - Sim.below(2))
    :swap => swap_any_wagon(edit state, id, new_id, now)
    else => cancel_train(edit state, id, now)
  }
}

fn swap_any_wagon(edit state: State, train_id: Str, new_number: Str, now: Moment) {
  (before, was) = (copy state, state.train(train_id))
  at = Sim.below(was.wagons.size)
  var expected = copy was.wagons
  expected[at] =
    Wagon(new_number, empty_wagon(5 + Sim.below(25), Sim.below(9)).limits, 1000 * Sim.below(15))
  limit = was.max_train_kg else Int.max_value()
  swap_wagon(edit state, train_id, was.wagons[at].number, expected[at], now) catch refusal {
    expect refusal.status == 400 and expected.sum(it => it.tare_kg) > limit
    expect state.train(train_id) == was
    return
  }

  train = state.train(train_id)
  (wagons, left_behind, revision, replan_at) =
    (was.wagons, was.left_behind, was.revision, was.replan_at)
  expect Train { ..train, wagons, left_behind, revision, replan_at } == was
  expect train.wagons.map(it => it.emptied()) == expected.map(it => it.emptied())
  expect train.revision == was.revision + Int(was.stage is :final)
  (had_places, has_places) = (was.shipments_aboard(), train.shipments_aboard())
  if was.stage is :final { expect had_places.has_all(has_places) }
  for id in had_places.difference(has_places) {
    expect state.shipment(id).trains_missed
      == before.shipment(id).trains_missed + Int(was.stage is :final)
  }

  // If the replacement is up to it, nobody loses a place, and nothing on a final list moves.
  if expected[at].set_load(was.wagons[at].load) and makeup.train_kg(expected) <= limit {
    expect has_places.has_all(had_places)
    if was.stage is :final { expect train.wagons == expected }
  }
}

fn check_slots(state: State, now: Moment) {
  items = state.shipments.all().values().filter(it => it.is_live()).flat_map(it => it.items)
  for (id, slot) in state.slots.all().to_list() {
    promised = items.count(it => it.inspection == :reserved(id))
    expect state.reserved_places(id) == promised and promised <= slot.capacity
    if now < slot.starts_at and promised < slot.capacity {
      expect not items.any(it => it.inspection is :awaiting_slot)
    }
  }
}

fn check_orders(state: State, ordered: Set<Text>) {
  for item in state.shipments.all().values().filter(it => it.is_live()).flat_map(it => it.items) {
    if ordered.has(item.number) { expect item.inspection.is_outstanding() }
  }
}

fn check_trains(state: State, now: Moment) {
  shipments = state.shipments.all().values()
  for (id, train) in state.trains.all().to_list() {
    booked = shipments.filter(it => it.train() == id)
    expect state.booked_positions(id) == booked.sum(it => it.positions())
    expect state.booked_kg(id) == booked.sum(it => it.items.sum(item => item.weight_kg))
    expect booked.all(it => it.not_before <= train.departs_at)
    for waiting in shipments.filter(it => it.stage is :unscheduled) {
      expect train.refusal(waiting, now) is not none
    }
  }
}

// A revision only names a list if the wagons never change under the same number.
fn check_revisions(state: State, before: State) {
  for (id, was) in before.trains.all().to_list() {
    train = state.train(id)
    if was.stage is :final and train.stage is not :canceled and train.wagons != was.wagons {
      expect train.revision > was.revision
    }
  }
}

// A container only loses its slot to another slot, unless the slot has ended.
fn check_new_train(state: State, before: State, now: Moment) {
  for (id, was) in before.shipments.all().to_list() {
    for at, item in was.items {
      if item.inspection is :reserved(slot) and now < before.slot(slot).ends_at {
        expect state.shipment(id).items[at].inspection is :reserved(_)
      }
    }
  }
}

test "no slot is overbooked, no inspection is shed, and nothing waits for a free slot or train" (
  _seed: u32,
) {
  var state = State {}, ordered = Set<Text>(), now = Moment.epoch()
  for serial in 0..80 {
    now += 5m * Sim.below(4)
    step = sim.one_of(steps)
    var after = copy state, tx = saved_state.fake_tx("ann", now, role_for(step).rank)
    for id in state.open_trains() {
      // A request may come before the job has planned a train for those that rolled onto it.
      is_due = state.train(id).cutoff_at <= now
      if after.train(id).replan_at is not none and (is_due or Sim.below(2) == 0) {
        attend(edit after, id, now)
      }

      if is_due { attend(edit after, id, now) }
    }

    take_step(edit after, edit ordered, step, serial.zero_pad(2), now) catch refusal {
      expect refusal.status == 409
      continue
    }

    saved_state.run_rules(state, after, edit tx)
    expect tx.broken_rule is none
    check_revisions(after, state)
    if step is :schedule { check_new_train(after, state, now) }
    state = after
    check_slots(state, now)
    check_orders(state, ordered)
    check_trains(state, now)
  }
}

test "the 500th open train is scheduled, and the next is refused until one closes" {
  var state = State {}
  now = Moment.epoch()
  train = Train {
    name: "T",
    cutoff_at: now + 1h,
    departs_at: now + 1h,
    stops: ["KZALA"],
    wagons: [empty_wagon()],
  }

  for serial in 0..500 { schedule(edit state, "{serial}", train, now) }
  expect schedule(edit state, "next", train, now) fails error.Error { status: 409, .. }

  close(edit state, "0", now)
  expect schedule(edit state, "next", train, now) succeeds
}

test "the 10,000th slot to come is added, and the next is refused until some have ended" {
  var state = State {}
  now = Moment.epoch()
  for serial in 1..10_000 {
    state.slots.put("{serial}", Slot { starts_at: now + 1h, ends_at: now + 2h, capacity: 1 })
  }

  slot = Slot { starts_at: now + 3h, ends_at: now + 4h, capacity: 1 }
  expect inspections.add_slot(edit state, "last", slot, now) succeeds
  expect inspections.add_slot(edit state, "next", slot, now) fails error.Error { status: 409, .. }
  expect inspections.add_slot(edit state, "next", slot, now + 2h) succeeds
}
