// Gets an urgent container an inspection slot in time, by moving containers that can wait.
//
// However many give way in turn, the last of them takes the soonest place that's free. So the
// urgent container is given that place first, as any other would be, and this only trades places.
import ./state { State }

// A container that's on an open train, and has a place in a slot that hasn't started.
data Holder {
  shipment: Text,
  serial: Size,  // A newer shipment's is higher.
  item: Size,
  cutoff_at: Moment,
  slot: Text,
  ends_at: Moment,
  is_urgent: Bool,
}

data Move { holder: Holder, to: Text }

// `urgent` has the numbers of the containers that were just given slots which end too late.
pub fn make_way(edit state: State, urgent: Set<Text>, now: Moment) {
  if urgent.is_empty() { return }
  places = holders(state, urgent, now).sorted_by(it => it.ends_at)
  var moves = List<Move>()
  for at, holder in trade(places) {
    if holder.slot != places[at].slot { moves.push(Move { holder, to: places[at].slot }) }
  }

  save(edit state, moves.sorted_by(it => it.holder.serial))
}

// Oldest shipment first.
fn holders(state: State, urgent: Set<Text>, now: Moment) -> List<Holder> {
  var found = List<Holder>(), cutoffs = Map<Text, Moment?>()  // A train is slow to read.
  for serial, id in state.shipments.all_with_key(it => it.has_slot, true).keys() {
    shipment = state.shipment(id)
    :booked(train_id) = shipment.stage else continue
    cutoff_at = cutoffs.get_or_insert_by(train_id, () => state.open_cutoff(train_id)) else continue
    for at, item in shipment.items {
      :reserved(slot_id) = item.inspection else continue
      slot = state.slot(slot_id)
      if slot.starts_at <= now { continue }
      found.push(Holder {
        shipment: id,
        serial,
        item: at,
        cutoff_at,
        slot: slot_id,
        ends_at: slot.ends_at,
        is_urgent: urgent.has(item.number),
      })
    }
  }

  found
}

// Returns who ends up in each holder's place. The places are in the order that they end, which for
// the urgent ones is also the order that they were given in.
fn trade(places: [Holder]) -> List<Holder> {
  var takers = copy places
  for at, place in places {
    if not place.is_urgent { continue }
    for giver in find_chain(places, takers, at) else continue { takers.swap(giver, at) }
  }

  takers
}

// The places whose containers give way, in turn, to the one at `late`. The last of them takes its
// place. Returns none if that can't leave each inside its own cutoff.
fn find_chain(places: [Holder], takers: [Holder], late: Size) -> List<Size>? {
  var chain = List<Size>(), deadline = takers[late].cutoff_at
  var best: Size? = none  // Of the places that end by the deadline, the first to give way.
  for at in 0..=late {
    if places[at].ends_at > deadline {
      giver = try best
      chain.push(giver)
      deadline = takers[giver].cutoff_at
      if places[late].ends_at <= deadline { break }
      if places[at].ends_at > deadline { return none }
    }

    if best is not some(other)
        or rank(takers[at], places[at]) > rank(takers[other], places[other]) {
      best = at
    }
  }

  chain
}

// The highest gives way.
fn rank(taker: Holder, place: Holder) -> (Moment, Size, Moment, Size) {
  (taker.cutoff_at, taker.serial, place.ends_at, taker.item)
}

// Saving a shipment indexes all its containers again, so a run of moves in one is saved once.
fn save(edit state: State, moves: [Move]) {
  var at: Size = 0
  while at < moves.size {
    id = moves[at].holder.shipment
    var shipment = state.shipment(id)
    while at < moves.size and moves[at].holder.shipment == id {
      shipment.items[moves[at].holder.item].inspection = :reserved(moves[at].to)
      at += 1
    }

    state.shipments.put(id, shipment)
  }
}
