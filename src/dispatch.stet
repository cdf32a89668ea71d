// What happens to shipments and trains together. Each function is all or part of one change.
//
// One plan can take seconds, so a change that takes shipments off a train plans no other. The
// claims that count calls of `Train.load` hold it to that.
part proofs/dispatch

import error
import ./access { Role }
import ./cargo { Container }
import ./changes { is_fair, is_new, may_cancel, only_moves }
import ./inspections
import ./loading_terms { doubles_nothing, takes_nothing_off }
import ./makeup { Freedom }
import ./packing { are_same_wagons, carries, swaps_only }
import ./relief
import ./rolling { is_loaded_without }
import ./shipment { Shipment }
import ./state { State }
import ./swapping { has_replacement, is_up_to_it, suits_tares }
import ./train { has_whole_bookings, LeftBehind, max_booked_positions, max_open_trains, Train }
import ./validity {
  books_nothing_twice, carries_only_bookings, honors_orders, is_ashore, is_linked, is_loaded,
  is_placed, is_valid, keeps_other_places, keeps_places, keeps_slots, spoils_no_other,
  spoils_nothing,
}
import ./wagon { Wagon }

pub fn schedule(edit state: State, id: Str, take train: Train, now: Moment) {
  proved require train.stage is :open and every wagon in train.wagons { wagon.load is :empty }
  proved require train.can_run()
  claim if succeeds and is_valid(old state) { is_valid(state) and only_moves(state, old state) }
  claim if succeeds and is_valid(old state) { keeps_places(state, old state) }
  claim if succeeds and is_valid(old state) { keeps_slots(state, old state) }
  claim if succeeds and is_valid(old state) {
    state.trains.row(id) is some(saved) and are_same_wagons(saved.wagons, (old train).wagons)
  }

  if state.open_trains().size >= max_open_trains {
    fail error.conflict("There are already {max_open_trains} open trains.", code: "too_many_trains")
  }

  state.trains.insert(id, train)
  prove only_moves(state, old state), keeps_slots(state, old state)
  take_unscheduled(edit state, id, now)
  prove if is_valid(old state) { is_valid(state) and only_moves(state, old state) }
  prove if is_valid(old state) {
    keeps_places(state, old state) and keeps_slots(state, old state)
  }

  prove if is_valid(old state) {
    state.trains.row(id) is some(saved)
      and saved.stage is :open
      and are_same_wagons(saved.wagons, (old train).wagons)
  }

  take_standby(edit state, id, now)
}

// Books unscheduled shipments on this one train, and plans it at once if it gets any.
fn take_unscheduled(edit state: State, train_id: Str, now: Moment) {
  claim spoils_nothing(state, old state), only_moves(state, old state)
  claim if is_linked(old state) { keeps_places(state, old state) }
  claim keeps_slots(state, old state)
  claim every id: Text {
    state.trains.row(id)?.stage == (old state).trains.row(id)?.stage
  }

  rolling.roll_forward(edit state, state.unscheduled(), [train_id], now)
  train = state.train(train_id)
  if train.stage is :open and train.replan_at is not none { replan(edit state, train_id) }
}

fn take_standby(edit state: State, train_id: Str, now: Moment) {
  spec is_ready = is_valid(old state) and (old state).trains.row(train_id)?.stage is some(:open)
  claim if is_ready { is_valid(state) and only_moves(state, old state) }
  claim if is_ready {
    keeps_places(state, old state) and keeps_slots(state, old state)
  }

  relieved = relief.relieve(edit state, train_id, now)
  if relieved.is_empty() { return }

  // A full standby list may have room now.
  with_room = state.open_trains().filter(it => relieved.has(it))
  rolling.roll_forward(edit state, state.unscheduled(), with_room, now)
}

pub fn book(edit state: State, id: Str, take shipment: Shipment, train_id: Str, now: Moment) {
  proved require shipment.stage == :booked(train_id)
    and shipment.lists_each_once()
    and is_new(shipment)
  claim if succeeds and is_valid(old state) { is_valid(state) }
  claim if succeeds and is_valid(old state) { keeps_places(state, old state) }
  claim every role: Int {
    if succeeds and is_valid(old state) { is_fair(state, old state, old shipment.declarant, role) }
  }

  claim if succeeds and is_valid(old state) {
    state.shipments.row(id) is some(saved) and saved.has_cargo_of(old shipment)
  }

  train = error.found(state.trains.get(train_id))
  if train.refusal(shipment, now) is some(refusal) {
    fail error.conflict("{refusal.message}", code: "{refusal}")
  }

  if state.booked_positions(train_id) + shipment.positions() > max_booked_positions {
    fail error.conflict("The train's standby list is full.", code: "standby_full")
  }

  if shipment.items.any(it => state.is_booked(it.number)) {
    fail error.conflict("One of the containers is already booked.", code: "already_booked")
  }

  state.shipments.insert(id, inspections.with_orders(state, shipment))
  prove if honors_orders(old state) { honors_orders(state) }
  prove if books_nothing_twice(old state) { books_nothing_twice(state) }
  prove every role: Int { is_fair(state, old state, old shipment.declarant, role) }
  inspections.reserve_for_waiting(edit state, now)
  if not inspections.can_finish_by(state, state.shipment(id), train.cutoff_at) {
    fail error.conflict("No inspection slot is free before the cutoff.", code: "no_inspection_slot")
  }

  // Only its train's wagons are left to bring in line.
  prove if is_valid(old state) {
    is_linked(state) and spoils_no_other(state, old state, train_id)
  }

  replan(edit state, train_id)
}

fn replan(edit state: State, train_id: Str) {
  claim if is_linked(old state) and (old state).trains.row(train_id)?.stage is some(:open) {
    spoils_nothing(state, old state) and is_loaded(state, train_id)
  }

  claim if (old state).trains.row(train_id)?.stage is some(:open) { only_moves(state, old state) }
  claim if (old state).trains.row(train_id)?.stage is some(:open) { keeps_places(state, old state) }
  claim identical(state.shipments, (old state).shipments)
  claim state.trains.differs_only_at((old state).trains, train_id)
  claim every id: Text {
    state.trains.row(id)?.stage == (old state).trains.row(id)?.stage
  }

  var train = state.train(train_id)
  bookings = state.bookings(train_id)
  prove if is_loaded(state, train_id) and train.stage is :open {
    has_whole_bookings(train.wagons, bookings, train.stage)
  }

  train.load(bookings, :rearrange)
  state.trains.put(train_id, train)
}

// Does what's due for an open train. It doesn't test the time, since `now` is in whole milliseconds
// and so can fall just short of a cutoff that has come.
pub fn attend(edit state: State, train_id: Str, now: Moment) {
  claim if succeeds and is_valid(old state) { is_valid(state) and only_moves(state, old state) }
  claim if succeeds and is_valid(old state) { keeps_other_places(state, old state, train_id) }

  // Planning a train for the shipments that rolled onto it takes nothing off.
  claim if (old state).trains.row(train_id) is some(was)
      and was.stage is :open
      and was.replan_at is not none {
    succeeds and keeps_places(state, old state)
  }

  train = state.train(train_id)
  if train.stage is :open and train.replan_at is not none { return replan(edit state, train_id) }
  close(edit state, train_id, now)
}

// Makes the final list. It happens at the cutoff, unless the planner asks for it sooner.
pub fn close(edit state: State, train_id: Str, now: Moment) {
  claim if succeeds and is_valid(old state) { is_valid(state) and only_moves(state, old state) }
  claim if succeeds and is_valid(old state) { keeps_other_places(state, old state, train_id) }
  claim succeeds == ((old state).trains.row(train_id)?.stage is some(:open))
  claim Train.load.calls.size <= 1

  if error.found(state.trains.get(train_id)).stage is not :open {
    fail error.conflict("The train is already closed.", code: "train_closed")
  }

  make_final_list(edit state, train_id, :rearrange, now)
}

// Call this after a change to one of the train's shipments that may take it off a final list.
pub fn revise(edit state: State, train_id: Str, now: Moment) {
  claim if is_linked(old state)
      and (old state).trains.row(train_id)?.stage is some(:open | :final) {
    spoils_nothing(state, old state)
      and is_loaded(state, train_id)
      and only_moves(state, old state)
      and keeps_other_places(state, old state, train_id)
  }

  claim if (old state).trains.row(train_id) is some(was) {
    state.trains.row(train_id) is some(listed) and is_next_list(listed, was, old state, train_id)
  }

  claim Train.load.calls.size <= 1

  // Loading may have begun, so the containers that aren't affected stay where they are.
  make_final_list(edit state, train_id, :keep_pairs, now)
}

fn make_final_list(edit state: State, train_id: Str, freedom: Freedom, now: Moment) {
  claim if is_linked(old state)
      and (old state).trains.row(train_id)?.stage is some(:open | :final) {
    spoils_nothing(state, old state)
      and is_loaded(state, train_id)
      and only_moves(state, old state)
      and keeps_other_places(state, old state, train_id)
  }

  claim if (old state).trains.row(train_id) is some(was) {
    state.trains.row(train_id) is some(listed) and is_next_list(listed, was, old state, train_id)
  }

  var train = state.train(train_id)
  bookings = state.bookings(train_id)
  prove if is_loaded(state, train_id) and train.stage is :final {
    has_whole_bookings(train.wagons, bookings, train.stage)
  }

  train.stage = :final
  train.load(bookings, freedom)
  issue_final_list(edit state, train_id, train, bookings, now)
}

// Saves a train that has just been planned as its next revision, and moves on the shipments that it
// leaves behind.
fn issue_final_list(
  edit state: State,
  train_id: Str,
  take train: Train,
  bookings: [(Text, Shipment)],
  now: Moment,
) {
  proved require train.stage is :final
  spec is_ready = is_linked(old state) and is_final_plan(old train, bookings, old state, train_id)
  claim if is_ready {
    spoils_nothing(state, old state)
      and is_loaded(state, train_id)
      and only_moves(state, old state)
      and keeps_other_places(state, old state, train_id)
  }

  claim state.trains.row(train_id) is some(listed)
    and listed.revision == (old train).revision + 1
    and identical(listed.wagons, (old train).wagons)

  train.revision += 1
  aboard = train.shipments_aboard()
  missed = bookings.filter(((id, _)) => not aboard.has(id))
  left_behind = missed.map(((id, shipment)) => LeftBehind {
    shipment: id,
    reason: train.miss_reason(id, shipment),
  })

  train.left_behind.extend(left_behind)
  spec closed = train
  state.trains.put(train_id, train)
  prove if is_ready { is_linked(state) }
  prove if is_ready { only_moves(state, old state) }
  prove every (id, shipment) in bookings {
    if is_ready and aboard.has(id) { is_placed(closed, id, shipment) }
  } by {
    rider_is_placed(closed, bookings, id, shipment)
  }

  prove every (id, _) in bookings {
    aboard.has(id) or any it in left_behind { it.shipment == id }
  }

  prove every it in left_behind {
    any booking in bookings { booking.0 == it.shipment and not aboard.has(it.shipment) }
  }

  prove if is_ready { is_loaded_without(state, train_id, left_behind) }
  rolling.leave_behind(edit state, train_id, left_behind, now)
}

// `revision` is the final list that the planner loaded.
pub fn depart(edit state: State, train_id: Str, revision: Int) {
  claim if succeeds and is_valid(old state) { is_valid(state) and only_moves(state, old state) }
  claim succeeds
    == ((old state).trains.row(train_id) is some(was)
      and was.stage is :final
      and was.revision == revision)

  claim if fails { identical(state, old state) }
  claim if succeeds and (old state).trains.row(train_id) is some(was) {
    identical(state.trains.row(train_id), some(Train { ..was, stage: :departed }))
  }

  var train = error.found(state.trains.get(train_id))
  if train.stage is not :final {
    fail error.conflict("The train is {train.stage}.", code: "not_final")
  }

  if revision != train.revision {
    fail error.conflict(
      "The final list's latest revision is {train.revision}.",
      code: "wrong_revision",
    )
  }

  train.stage = :departed
  state.trains.put(train_id, train)
  bookings = state.bookings(train_id)
  spec left = state
  for done, (id, shipment) in bookings {
    invariant departs(state, left, train_id, bookings[..done])

    state.shipments.put(id, Shipment { ..shipment, stage: :departed(train_id) })
  }

  prove every id: Text {
    if (old state).shipments.row(id) is some(was) and was.train() == train_id {
      state.shipments.row(id) is some(now) and now.stage == :departed(train_id) and now.is_like(was)
    } else {
      identical(state.shipments.row(id), (old state).shipments.row(id))
    }
  }

  prove if is_valid(old state) { is_linked(state) }
  prove if is_valid(old state) { is_loaded(state, train_id) }
  prove if is_valid(old state) { spoils_no_other(state, old state, train_id) }
}

// Replaces the wagon that has this number with an empty one.
pub fn swap_wagon(edit state: State, train_id: Str, number: Str, replacement: Wagon, now: Moment) {
  proved require replacement.load is :empty
  claim if succeeds and is_valid(old state) { is_valid(state) }
  claim every user: Text {
    if succeeds and is_valid(old state) { is_fair(state, old state, user, Role.planner.rank) }
  }

  claim if succeeds and is_valid(old state) { keeps_other_places(state, old state, train_id) }
  claim if fails { identical(state, old state) }
  claim succeeds
    == ((old state).trains.row(train_id) is some(was)
      and was.stage is :open | :final
      and was.wagons.find_where(it => it.number == number) is some(at)
      and was.wagons.all(it => it.number != replacement.number)
      and suits_tares(replacement, was, at))

  claim if succeeds and is_valid(old state) {
    (old state).trains.row(train_id) is some(was)
      and state.trains.row(train_id) is some(saved)
      and was.wagons.find_where(it => it.number == number) is some(at)
      and has_replacement(saved.wagons, was.wagons, at, replacement)
      and if is_up_to_it(replacement, was, at) { takes_nothing_off(saved.wagons, was.wagons) }
  }

  // A final list gets one new revision, which has nothing that the last one didn't.
  claim if succeeds
      and is_valid(old state)
      and (old state).trains.row(train_id) is some(was)
      and was.stage is :final {
    state.trains.row(train_id) is some(saved)
      and saved.revision == was.revision + 1
      and takes_nothing_off(was.wagons, saved.wagons)
  }

  var train = error.found(state.trains.get(train_id))
  train.check_live()
  at = error.found(train.wagons.find_where(it => it.number == number))
  error.check(
    train.wagons.all(it => it.number != replacement.number),
    "The replacement is already on the train.",
    code: "duplicate_wagon",
  )

  error.check(
    swapping.can_run_empty(train, at, replacement),
    "The wagons alone would be over the train's weight limit.",
    code: "over_train_weight",
  )

  spec was = train
  bookings = state.bookings(train_id)
  prove if is_valid(state) { has_whole_bookings(train.wagons, bookings, train.stage) }
  swapping.swap(edit train, at, replacement, bookings)
  prove swaps_only(train.wagons, was.wagons, at)
  state.trains.put(train_id, train)
  prove every user: Text { is_fair(state, old state, user, Role.planner.rank) }
  prove if honors_orders(old state) { honors_orders(state) }
  prove if books_nothing_twice(old state) { books_nothing_twice(state) }
  prove if is_valid(old state) {
    is_linked(state) and spoils_no_other(state, old state, train_id)
  }

  prove if is_valid(old state) and train.stage is :open { is_loaded(state, train_id) }
  prove if is_valid(old state) and is_up_to_it(replacement, was, at) {
    is_loaded(state, train_id) and takes_nothing_off(train.wagons, was.wagons)
  }

  prove every it: Container {
    if is_valid(old state)
        and was.stage is :final
        and state.shipments.row(it.shipment) is some(shipment)
        and shipment.train() == train_id
        and shipment.declares(it.shipment, it) {
      carries(was.wagons, it)
    }
  }

  if train.stage is :final {
    return issue_final_list(edit state, train_id, train, bookings, now)
  }

  take_unscheduled(edit state, train_id, now)
}

pub fn cancel_train(edit state: State, train_id: Str, now: Moment) {
  claim if succeeds and is_valid(old state) { is_valid(state) and only_moves(state, old state) }
  claim if succeeds and is_valid(old state) { keeps_other_places(state, old state, train_id) }
  claim Train.load never called

  var train = error.found(state.trains.get(train_id))
  train.check_live()
  missed =
    state.bookings(train_id).map(((id, _)) => LeftBehind { shipment: id, reason: :train_canceled })
  train.stage = :canceled
  train.unload_all()
  train.left_behind.extend(missed)
  state.trains.put(train_id, train)
  prove if is_valid(old state) { is_linked(state) }
  prove only_moves(state, old state)
  rolling.leave_behind(edit state, train_id, missed, now)
}

pub fn cancel_shipment(edit state: State, id: Str, now: Moment) {
  claim if succeeds and is_valid(old state) { is_valid(state) }
  claim every user: Text {
    every role: Int {
      if succeeds
          and is_valid(old state)
          and (old state).shipments.row(id) is some(was)
          and may_cancel(was, user, role) {
        is_fair(state, old state, user, role)
      }
    }
  }

  shipment = state.shipment(id)
  shipment.check_live()
  state.shipments.put(id, Shipment { ..shipment, stage: :canceled })
  prove if honors_orders(old state) { honors_orders(state) }
  prove if books_nothing_twice(old state) { books_nothing_twice(state) }
  prove every user: Text {
    every role: Int {
      if may_cancel(shipment, user, role) { is_fair(state, old state, user, role) }
    }
  }

  inspections.reserve_for_waiting(edit state, now)

  train_id = shipment.train() else return
  if state.train(train_id).stage is :final { return revise(edit state, train_id, now) }
  prove if is_valid(old state) {
    is_linked(state) and spoils_no_other(state, old state, train_id)
  }

  replan(edit state, train_id)
  prove if is_valid(old state) { is_valid(state) }
  take_unscheduled(edit state, train_id, now)
}
