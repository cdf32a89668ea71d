// Moves shipments that stand by onto a train that has just been scheduled.
part proofs/relief

import ./cargo { Container, shipments_of }
import ./changes { only_moves }
import ./loading_terms { takes_nothing_off }
import ./makeup { Freedom }
import ./packing { carries }
import ./shipment { Shipment }
import ./shortlist
import ./state { State }
import ./train { has_whole_bookings, lists_each_once, max_booked_positions, Train }
import ./validity {
  is_ashore, is_linked, is_loaded, is_valid, keeps_places, keeps_slots, rides_whole,
}

// Whether the shipment stands by on another train, and this one suits it.
spec fn may_move(state: State, id: Text, train_id: Text) -> Bool {
  state.shipments.row(id) is some(shipment)
    and shipment.stage is :booked(source_id)
    and source_id != train_id
    and state.trains.row(source_id) is some(source)
    and state.trains.row(train_id) is some(train)
    and source.stage is :open
    and is_ashore(source, id)
    and train.stops.has(shipment.destination)
    and shipment.not_before <= train.departs_at
    and (train.cutoff_at == source.cutoff_at
      or (train.cutoff_at < source.cutoff_at and every item in shipment.items { item.is_cleared }))
}

// Whether the only change is that the train has a new plan, and some that may move now ride on it.
spec fn only_relieves(state: State, before: State, train_id: Text) -> Bool {
  opaque
  state.trains.differs_only_at(before.trains, train_id)
    and state.trains.row(train_id) is some(train)
    and before.trains.row(train_id) is some(earlier)
    and train.stage == earlier.stage
    and train.stops == earlier.stops
    and train.cutoff_at == earlier.cutoff_at
    and train.departs_at == earlier.departs_at
    and takes_nothing_off(train.wagons, earlier.wagons)
    and every id: Text {
      identical(state.shipments.row(id), before.shipments.row(id))
        or (may_move(before, id, train_id)
          and before.shipments.row(id) is some(was)
          and identical(state.shipments.row(id), some(Shipment { ..was, stage: :booked(train_id) }))
          and rides_whole(train, id, was))
    }
}

// Moves those that get places on the train, and returns the trains that they came from.
pub fn relieve(edit state: State, train_id: Str, now: Moment) -> Set<Text> {
  spec is_ready = is_valid(old state) and (old state).trains.row(train_id)?.stage is some(:open)
  claim if is_ready { is_valid(state) and only_moves(state, old state) }
  claim if is_ready { only_relieves(state, old state, train_id) }
  claim if is_ready {
    keeps_places(state, old state) and keeps_slots(state, old state)
  }

  var waiting = movable(state, train_id, now)
  var sources = Set<Text>(), offered = Set<Text>()

  // One plan is enough, unless more stand by than a shortlist has room for. Then it goes on until a
  // shortlist has nobody new, and ends with those that suit the places which are left.
  for freedom in [Freedom.rearrange, :keep_pairs] {
    invariant if is_ready { is_valid(state) and only_moves(state, old state) }
    invariant if is_ready { only_relieves(state, old state, train_id) }
    invariant if is_ready {
      every it in waiting { is_movable(state, it, train_id) }
    }

    loop {
      invariant if is_ready { is_valid(state) and only_moves(state, old state) }
      invariant if is_ready { only_relieves(state, old state, train_id) }
      invariant if is_ready {
        every it in waiting { is_movable(state, it, train_id) }
      }

      booked = state.bookings(train_id).flat_map(((id, it)) => it.containers(id))
      room = max_booked_positions - state.booked_positions(train_id)
      train = state.train(train_id)
      chosen = shortlist.choose(train.wagons, train.makeup(), booked, waiting, room, freedom)
      if offered.has_all(chosen) { break }
      offered = chosen
      spec before = state
      offer(edit state, train_id, waiting.filter(it => offered.has(it.shipment)), edit sources)
      aboard = state.train(train_id).shipments_aboard()
      waiting.retain(it => not aboard.has(it.shipment))
      prove every it in waiting {
        if is_ready { is_movable(state, it, train_id) }
      } by {
        others_may_still_move(state, before, train_id, it)
      }
    }
  }

  sources
}

// The containers of the shipments that may move to the train if it has places, oldest first.
fn movable(state: State, train_id: Str, now: Moment) -> List<Container> {
  claim if is_linked(state) {
    every it in result { is_movable(state, it, train_id) }
  }

  train = state.train(train_id)
  var found = List<Container>()
  for source_id in state.open_trains() {
    invariant if is_linked(state) {
      every it in found { is_movable(state, it, train_id) }
    }

    source = state.train(source_id)
    if source_id == train_id or not source.is_open(now) or source.cutoff_at < train.cutoff_at {
      continue
    }

    aboard = source.shipments_aboard()
    for (id, shipment) in state.bookings(source_id) {
      invariant if is_linked(state) {
        every it in found { is_movable(state, it, train_id) }
      }

      if not aboard.has(id)
          and (source.cutoff_at == train.cutoff_at or shipment.is_cleared())
          and train.refusal(shipment, now) is none {
        found.append(shipment.containers(id))
      }
    }
  }

  found.sort_by(it => it.shipment[..])
  found
}

// Plans the train as if these shipments were booked on it after its own, and moves those that get
// places. The trains that they leave need no new plan, since they had no places there.
fn offer(edit state: State, train_id: Str, containers: [Container], edit sources: Set<Text>) {
  spec is_ready = is_valid(old state)
    and (old state).trains.row(train_id)?.stage is some(:open)
    and every it in containers { may_move(old state, it.shipment, train_id) }
  claim if is_ready { is_valid(state) and only_moves(state, old state) }
  claim if is_ready { only_relieves(state, old state, train_id) }

  ids = shipments_of(containers).keys()
  prove ids.all_distinct(it => it)
  offered = ids.map(id => (id, state.shipment(id)))
  prove every (id, shipment) in offered { identical(state.shipments.row(id), some(shipment)) }
  prove if is_ready {
    every (id, _) in offered { may_move(state, id, train_id) }
  }

  var train = state.train(train_id)
  bookings = state.bookings(train_id) + offered
  prove every (id, shipment) in bookings { identical(state.shipments.row(id), some(shipment)) }
  prove if is_ready { lists_each_once(bookings) }
  prove if is_ready { has_whole_bookings(train.wagons, bookings, train.stage) } by {
    offers_change_no_booking(state, train_id, train, bookings)
  }

  train.load(bookings, :rearrange)
  aboard = train.shipments_aboard()
  spec planned = train
  prove if is_ready {
    every (id, shipment) in bookings {
      if aboard.has(id) { rides_whole(planned, id, shipment) } else { is_ashore(planned, id) }
    }
  }

  state.trains.put(train_id, train)
  for done, (id, shipment) in offered {
    invariant boards(state, old state, train_id, offered[..done], aboard)

    if not aboard.has(id) { continue }
    sources.add(shipment.train() else panic("it stands by for a train"))
    state.shipments.put(id, Shipment { ..shipment, stage: :booked(train_id) })
  }

  prove boards(state, old state, train_id, offered, aboard)
  prove if is_ready { only_relieves(state, old state, train_id) }
  prove if is_ready { only_moves(state, old state) }
  prove if is_ready { is_linked(state) }
  prove if is_ready { is_loaded(state, train_id) }
  prove every id: Text {
    if is_ready and id != train_id { is_loaded(state, id) }
  } by {
    source_stays_loaded(state, old state, train_id, id)
  }
}
