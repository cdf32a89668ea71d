// What's proved of each change to the saved data. None of this runs. `State.rules` has every route
// and job prove `is_fair`.
import ./access { Role }
import ./packing { are_same_wagons, swaps_only }
import ./shipment { Shipment }
import ./state { State }
import ./validity { books_nothing_twice, honors_orders }

// Whether this user, who has this role, may have made the change.
pub spec fn is_fair(state: State, before: State, user: Text, role: Int) -> Bool {
  opaque
  keeps_records(state, before)
    and swaps_fairly(state, before, role)
    and (role == Role.customs.rank or identical(state.orders, before.orders))
    and every id: Text {
      if state.shipments.row(id) is some(now) {
        match before.shipments.row(id) {
          none => now.declarant == user and is_new(now)
          some(was) => (now.is_like(was) or role == Role.customs.rank)
            and if now.stage is :canceled and was.stage is not :canceled {
              may_cancel(was, user, role)
            }
        }
      }
    }
}

pub spec fn is_new(shipment: Shipment) -> Bool {
  shipment.stage is not :canceled and every item in shipment.items { not item.is_cleared }
}

pub spec fn may_cancel(shipment: Shipment, user: Text, role: Int) -> Bool {
  role == Role.planner.rank or (role == Role.declarant.rank and user == shipment.declarant)
}

// Whether each train has the wagons that it had, unless a planner has swapped one.
pub spec fn swaps_fairly(state: State, before: State, role: Int) -> Bool {
  every id: Text {
    if before.trains.row(id) is some(was) and state.trains.row(id) is some(now) {
      are_same_wagons(now.wagons, was.wagons)
        or (role == Role.planner.rank
          and any at in 0..was.wagons.size { swaps_only(now.wagons, was.wagons, at) })
    }
  }
}

pub spec fn swaps_nothing(state: State, before: State) -> Bool {
  every id: Text {
    if before.trains.row(id) is some(was) and state.trains.row(id) is some(now) {
      are_same_wagons(now.wagons, was.wagons)
    }
  }
}

// Whether nothing is lost, no figures but a wagon's are altered, and what's over is just as it was.
pub spec fn keeps_records(state: State, before: State) -> Bool {
  (every id: Text {
    if before.shipments.row(id) is some(was) {
      state.shipments.row(id) is some(now)
        and now.has_cargo_of(was)
        and if was.stage is :departed(_) | :canceled { identical(now, was) }
    }
  })
    and (every id: Text {
      if before.trains.row(id) is some(was) {
        state.trains.row(id) is some(now)
          and now.stops == was.stops
          and now.in_blocks == was.in_blocks
          and now.max_train_kg == was.max_train_kg
          and if was.stage is :departed | :canceled { identical(now, was) }
      }
    })
    and every id: Text {
      if before.slots.row(id) is some(was) { state.slots.row(id) == was }
    }
}

// Whether a step does just what anyone's change may set off: it moves shipments between trains,
// wagons and slots, and adds, cancels and clears none. Each train keeps its wagons.
pub spec fn only_moves(state: State, before: State) -> Bool {
  opaque
  keeps_records(state, before)
    and swaps_nothing(state, before)
    and identical(state.orders, before.orders)
    and every id: Text {
      if state.shipments.row(id) is some(now) {
        before.shipments.row(id) is some(was)
          and now.is_like(was)
          and if now.stage is :canceled { was.stage is :canceled }
      }
    }
}

proof fn moves_add_up(state: State, between: State, before: State) {
  about only_moves(state, between), only_moves(between, before)

  require only_moves(state, between), only_moves(between, before)

  claim only_moves(state, before)
}

proof fn moves_stay_fair(state: State, between: State, before: State, user: Text, role: Int) {
  about only_moves(state, between), is_fair(between, before, user, role)

  require only_moves(state, between), is_fair(between, before, user, role)

  claim is_fair(state, before, user, role)
}

proof fn moves_book_nothing_twice(state: State, before: State) {
  about only_moves(state, before)

  require only_moves(state, before), books_nothing_twice(before)

  claim books_nothing_twice(state)
}

proof fn moves_honor_orders(state: State, before: State) {
  about only_moves(state, before)

  require only_moves(state, before), honors_orders(before)

  claim honors_orders(state)
}
