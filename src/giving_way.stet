// Gets an urgent container an inspection slot in time, by moving containers that can wait.
//
// However many give way in turn, the last of them takes the soonest place that's free. So the
// urgent container is given that place first, as any other would be, and this only trades places.
part proofs/giving_way

import ./changes { only_moves }
import ./inspections { promised }
import ./shipment { Shipment }
import ./state { State }
import ./validity { gives_way_in_time, is_in_time, only_reserves }

// A container that's on an open train, and has a place in a slot that hasn't started.
data Holder {
  shipment: Text,
  serial: Size,  // A newer shipment's is higher.
  item: Size,
  cutoff_at: Moment,
  slot: Text,
  ends_at: Moment,
  is_urgent: Bool,
}

data Move { holder: Holder, to: Text }

// `urgent` has the numbers of the containers that were just given slots which end too late.
pub fn make_way(edit state: State, urgent: Set<Text>, now: Moment) {
  claim only_reserves(state, old state), only_moves(state, old state)
  claim gives_way_in_time(state, old state)
  claim every slot: Text { promised(state, slot) == promised(old state, slot) }

  if urgent.is_empty() { return }
  places = holders(state, urgent, now).sorted_by(it => it.ends_at)
  var moves = List<Move>()
  takers = trade(places)
  prove every it in takers { it.is_true_of(state) }
  prove are_distinct(takers)
  for at, holder in takers {
    invariant every it in moves { it.is_sound(state) }
    invariant every it in moves { takers[..at].has(it.holder) }
    invariant moves.all_distinct(it => (it.holder.shipment, it.holder.item))
    invariant every slot: Text {
      gain(moves, slot)
        == places[..at].count(it => it.slot == slot) - takers[..at].count(it => it.slot == slot)
    }

    if holder.slot != places[at].slot { moves.push(Move { holder, to: places[at].slot }) }
  }

  prove every slot: Text { gain(moves, slot) == 0 }
  save(edit state, moves.sorted_by(it => it.holder.serial))
}

// Oldest shipment first.
fn holders(state: State, urgent: Set<Text>, now: Moment) -> List<Holder> {
  claim every it in result { it.is_true_of(state) }
  claim are_distinct(result)

  var found = List<Holder>(), cutoffs = Map<Text, Moment?>()  // A train is slow to read.
  ids = state.shipments.all_with_key(it => it.has_slot, true).keys()
  for serial, id in ids {
    invariant every train, cutoff in cutoffs {
      if cutoff is some(at) { closes_at(state, train, at) }
    }

    invariant every it in found { it.serial < serial and it.shipment == ids[it.serial] }

    shipment = state.shipment(id)
    :booked(train_id) = shipment.stage else continue
    cutoff_at = cutoffs.get_or_insert_by(train_id, () => state.open_cutoff(train_id)) else continue
    for at, item in shipment.items {
      invariant every it in found { it.is_true_of(state) }
      invariant every it in found { it.serial < serial or it.item < at }
      invariant are_distinct(found)

      :reserved(slot_id) = item.inspection else continue
      slot = state.slot(slot_id)
      if slot.starts_at <= now { continue }
      found.push(Holder {
        shipment: id,
        serial,
        item: at,
        cutoff_at,
        slot: slot_id,
        ends_at: slot.ends_at,
        is_urgent: urgent.has(item.number),
      })
    }
  }

  found
}

// Returns who ends up in each holder's place. The places are in the order that they end, which for
// the urgent ones is also the order that they were given in.
fn trade(places: [Holder]) -> List<Holder> {
  claim is_permutation(result, places)
  claim every at, place in places { may_have(result[at], place) }

  var takers = copy places
  for at, place in places {
    invariant every i, it in places { may_have(takers[i], it) }

    if not place.is_urgent { continue }
    chain = find_chain(places, takers, at) else continue
    spec before = takers
    for done, giver in chain {
      invariant every i, it in places { i == at or may_have(takers[i], it) }
      invariant takers[at] == before[if done == 0 { at } else { chain[done - 1] }]
      invariant every k in done..chain.size { takers[chain[k]] == before[chain[k]] }

      takers.swap(giver, at)
    }
  }

  takers
}

// The places whose containers give way, in turn, to the one at `late`. The last of them takes its
// place. Returns none if that can't leave each inside its own cutoff.
fn find_chain(places: [Holder], takers: [Holder], late: Size) -> List<Size>? {
  proved require late < places.size == takers.size
  claim if result is some(chain) {
    is_chain(chain, places, takers, late)
      and places[late].ends_at <= takers[chain.last() else late].cutoff_at
  }

  var chain = List<Size>(), deadline = takers[late].cutoff_at
  var best: Size? = none  // Of the places that end by the deadline, the first to give way.
  for at in 0..late + 1 {
    invariant deadline == takers[chain.last() else late].cutoff_at
    invariant every it in chain { takers[it].cutoff_at <= deadline }
    invariant if best is some(it) { it < at and places[it].ends_at <= deadline }

    if places[at].ends_at > deadline {
      giver = try best
      if takers[giver].cutoff_at < places[at].ends_at { return none }
      chain.push(giver)
      deadline = takers[giver].cutoff_at
      if places[late].ends_at <= deadline { break }
    }

    if best is not some(other)
        or rank(takers[at], places[at]) > rank(takers[other], places[other]) {
      best = at
    }
  }

  chain
}

// The highest gives way.
fn rank(taker: Holder, place: Holder) -> (Moment, Size, Moment, Size) {
  (taker.cutoff_at, taker.serial, place.ends_at, taker.item)
}

// Saving a shipment indexes all its containers again, so a run of moves in one is saved once.
fn save(edit state: State, moves: [Move]) {
  proved require every it in moves { it.is_sound(state) }
  proved require moves.all_distinct(it => (it.holder.shipment, it.holder.item))
  claim only_reserves(state, old state), only_moves(state, old state)
  claim gives_way_in_time(state, old state)
  claim every slot: Text {
    promised(state, slot) == promised(old state, slot) + gain(moves, slot)
  }

  var at: Size = 0
  while at < moves.size {
    invariant only_reserves(state, old state), only_moves(state, old state)
    invariant gives_way_in_time(state, old state)
    invariant every k in at..moves.size {
      state.shipments.row(moves[k].holder.shipment) is some(it) and moves[k].holder.is_in(it)
    }

    invariant every slot: Text {
      promised(state, slot) == promised(old state, slot) + gain(moves[..at], slot)
    }

    id = moves[at].holder.shipment
    var shipment = state.shipment(id)
    spec was = shipment
    spec first = at
    while at < moves.size and moves[at].holder.shipment == id {
      invariant shipment.stage == was.stage and shipment.is_like(was)
      invariant every i, item in was.items {
        shipment.items[i].inspection == item.inspection
          or (item.inspection is :reserved(_)
            and shipment.items[i].inspection is :reserved(slot)
            and is_in_time(old state, was, slot))
      }

      invariant every k in at..moves.size {
        if moves[k].holder.shipment == id { moves[k].holder.is_in(shipment) }
      }

      invariant every slot: Text {
        shipment.places_in(slot)
          == was.places_in(slot) + gain(moves[..at], slot) - gain(moves[..first], slot)
      }

      shipment.items[moves[at].holder.item].inspection = :reserved(moves[at].to)
      at += 1
    }

    state.shipments.put(id, shipment)
  }
}
