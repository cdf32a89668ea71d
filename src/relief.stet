// Moves shipments that stand by onto a train that has just been scheduled.
import ./cargo { Container }
import ./loading
import ./shipment { Shipment }
import ./state { State }
import ./train { max_booked_positions, Train }

// Returns the trains that they came from.
pub fn relieve(edit state: State, train_id: Str, now: Moment) -> Set<Text> {
  var sources = Set<Text>()
  waiting = movable(state, state.train(train_id), train_id, now)
  offered = oldest(waiting, max_booked_positions - state.booked_positions(train_id))
  if not offered.is_empty() { offer(edit state, train_id, offered, edit sources) }
  sources
}

// As many whole shipments as take no more than `room` positions.
fn oldest(waiting: [Container], room: Int) -> List<Container> {
  var found = List<Container>(), left = room
  for shipment in waiting.chunks_by(it => it.shipment[..]) {
    left -= shipment.sum(it => it.length.positions)
    if left < 0 { break }
    found.extend(shipment)
  }

  found
}

// The containers of the shipments that may move to the train if it has places, oldest first.
fn movable(state: State, train: Train, train_id: Str, now: Moment) -> List<Container> {
  var found = List<Container>()
  for source_id in state.open_trains() {
    source = state.train(source_id)
    if source_id == train_id or source.cutoff_at < train.cutoff_at { continue }
    aboard = source.shipments_aboard()
    for (id, shipment) in state.bookings(source_id) {
      if not aboard.has(id)
          and (source.cutoff_at == train.cutoff_at or shipment.is_cleared())
          and train.refusal(shipment, now) is none {
        found.append(shipment.containers(id))
      }
    }
  }

  found.sort_by(it => it.shipment[..])
  found
}

// Plans the train as if these shipments were booked on it after its own, and moves those that get
// places. The trains that they leave need no new plan, since they had no places there.
fn offer(edit state: State, train_id: Str, containers: [Container], edit sources: Set<Text>) {
  offered = state.shipments.get_all(loading.shipments_of(containers).keys())
  var train = state.train(train_id)
  train.load(state.bookings(train_id) + offered, :rearrange)
  aboard = train.shipments_aboard()
  state.trains.put(train_id, train)
  for (id, shipment) in offered {
    if not aboard.has(id) { continue }
    sources.add(shipment.train() else panic("it stands by for a train"))
    state.shipments.put(id, Shipment { ..shipment, stage: :booked(train_id) })
  }
}
