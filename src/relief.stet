// Moves shipments that stand by onto a train that has just been scheduled.
import ./cargo { Container }
import ./loading { Freedom }
import ./shipment { Shipment }
import ./shortlist
import ./state { State }
import ./train { max_booked_positions, Train }

// Returns the trains that they came from.
pub fn relieve(edit state: State, train_id: Str, now: Moment) -> Set<Text> {
  var waiting = movable(state, state.train(train_id), train_id, now)
  var sources = Set<Text>(), offered = Set<Text>()

  // One plan is enough, unless more stand by than a shortlist has room for. Then it goes on until a
  // shortlist has nobody new, and ends with those that suit the places which are left.
  for freedom in [Freedom.rearrange, :keep_pairs] {
    loop {
      booked = state.bookings(train_id).flat_map(((id, it)) => it.containers(id))
      room = max_booked_positions - state.booked_positions(train_id)
      chosen = shortlist.choose(state.train(train_id).wagons, booked, waiting, room, freedom)
      if offered.has_all(chosen) { break }
      offered = chosen
      offer(edit state, train_id, waiting.filter(it => offered.has(it.shipment)), edit sources)
      aboard = state.train(train_id).shipments_aboard()
      waiting.retain(it => not aboard.has(it.shipment))
    }
  }

  sources
}

// The containers of the shipments that may move to the train if it has places, oldest first.
fn movable(state: State, train: Train, train_id: Str, now: Moment) -> List<Container> {
  var found = List<Container>()
  for source_id in state.open_trains() {
    source = state.train(source_id)
    if source_id == train_id or source.cutoff_at < train.cutoff_at { continue }
    aboard = source.shipments_aboard()
    for (id, shipment) in state.bookings(source_id) {
      if not aboard.has(id)
          and (source.cutoff_at == train.cutoff_at or shipment.is_cleared())
          and train.refusal(shipment, now) is none {
        found.append(shipment.containers(id))
      }
    }
  }

  found.sort_by(it => it.shipment[..])
  found
}

// Plans the train as if these shipments were booked on it after its own, and moves those that get
// places. The trains that they leave need no new plan, since they had no places there.
fn offer(edit state: State, train_id: Str, containers: [Container], edit sources: Set<Text>) {
  offered = state.shipments.get_all(loading.shipments_of(containers).keys())
  var train = state.train(train_id)
  train.load(state.bookings(train_id) + offered, :rearrange)
  aboard = train.shipments_aboard()
  state.trains.put(train_id, train)
  for (id, shipment) in offered {
    if not aboard.has(id) { continue }
    sources.add(shipment.train() else panic("it stands by for a train"))
    state.shipments.put(id, Shipment { ..shipment, stage: :booked(train_id) })
  }
}
