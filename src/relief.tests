// Schedules relief trains for drawn standby lists, and for lists that are too long for one plan.
import sim
import server/saved_state
import ./dispatch
import ./exhaustive { can_all_ride }
import ./samples { empty_wagon, long, sample, shipment_of, short }
import ./wagon { is_safe, Wagon }

fn at_hour(hour: Int) -> Moment { Moment.epoch() + 1h * hour }

fn train_of(wagons: [Wagon], cutoff: Int = 10, departure: Int = 13) -> Train {
  Train {
    name: "T",
    cutoff_at: at_hour(cutoff),
    departs_at: at_hour(departure),
    stops: ["KZALA"],
    wagons,
  }
}

// Has the shipments stand by, oldest first, on as many trains as they need. None has a place.
fn standing_by(shipments: [List<Container>]) -> State {
  var state = State {}, source = 0
  train = train_of([empty_wagon()], departure: 12)
  for serial, containers in shipments {
    shipment = shipment_of(containers, not_before: train.departs_at)
    if state.booked_positions("{source}") + shipment.positions() > 320 { source += 1 }
    state.trains.put("{source}", train)
    state.shipments.put(serial.zero_pad(4), Shipment { ..shipment, stage: :booked("{source}") })
  }

  state
}

// The serial numbers of the containers that a relief train leaves with.
fn taken_by(train: Train, take state: State) -> List<Int> {
  dispatch.schedule(edit state, "relief", train, at_hour(0))
  expect state.booked_positions("relief") <= 320
  packing.containers_on(state.train("relief").wagons)
    .map(it => it.number[4..].to_int() else panic("it's a serial number"))
    .sorted()
}

// 400 shipments, which is more than one plan takes.
fn crowd(shipment: fn(Int) -> List<Container>) -> List<List<Container>> {
  List.filled_by(400, at => shipment(1000 + 10 * at))
}

test "an old container goes first, though its only partner is at the end of a long list" {
  shipments = [[short(1, 20)]] + crowd(it => [long(it, 25)]) + [[short(2, 22)], [short(3, 19)]]
  expect taken_by(train_of([empty_wagon(), empty_wagon()]), standing_by(shipments)) == [1, 2, 1000]
}

test "a crowd that can have no partners doesn't hide the shipments behind it" {
  threes: List<List<Container>> = [
    [short(1, 9), short(2, 9), short(3, 17)],
    [short(4, 9), short(5, 9), short(6, 17)],
  ]
  state = standing_by(crowd(it => [short(it, 31)]) + threes)
  expect taken_by(train_of(List.filled(3, empty_wagon())), state) == [1, 2, 3, 4, 5, 6]
}

test "a crowd that doesn't suit the last wagons doesn't hide the shipments behind it" {
  behind: List<List<Container>> = [[long(1, 9), long(2, 9)], [short(3, 7)], [short(4, 7)]]
  wagons = [empty_wagon(), empty_wagon(15), empty_wagon(15), empty_wagon(15)]
  expect taken_by(train_of(wagons), standing_by(crowd(it => [long(it, 50)]) + behind))
    == [1, 2, 3, 4, 1000]

  odd = crowd(it => [short(it, 20), short(it + 1, 20), short(it + 2, 20)])
  expect taken_by(train_of([empty_wagon(), empty_wagon()]), standing_by(odd + [[long(1, 25)]]))
    == [1]
}

test "a crowd that would put the train over doesn't hide the lighter shipments behind it" {
  train = Train { ..train_of(List.filled(4, empty_wagon())), max_train_kg: 70_000 }
  behind: List<List<Container>> = [[long(1, 9)], [short(2, 7)], [short(3, 7)]]
  expect taken_by(train, standing_by(crowd(it => [long(it, 45)]) + behind)) == [1, 2, 3, 1000]

  // Each of these is light enough, but not with a partner.
  expect taken_by(train, standing_by(crowd(it => [short(it, 22)]) + behind))
    == [1, 2, 3, 1000, 1010]
}

test "a crowd whose block is full doesn't hide the shipments for other stops" {
  // The oldest needs the strong wagon, so the other two are only for later stops.
  wagons = [empty_wagon(30), empty_wagon(30), empty_wagon(60)]
  train = Train { ..train_of(wagons), stops: ["KZALA", "B", "C"], in_blocks: true }
  oldest: List<List<Container>> = [[sample(1, :long, 40, "1", "B")]]
  behind: List<List<Container>> = [
    [short(2, 9, to: "C")],
    [short(3, 9, to: "C")],
    [sample(4, :long, 9, "4", "B")],
  ]
  expect taken_by(train, standing_by(oldest + crowd(it => [long(it, 20)]) + behind)) == [1, 2, 3, 4]
}

test "a relief train's own standby list counts toward its limit, and gets partners first" {
  var state = standing_by(crowd(it => [long(it, 25)]) + [[short(2, 9)]])
  for serial in 0..315 {
    container = if serial == 0 { short(1, 9) } else { short(100 + serial, 31) }
    state.shipments.put("late {serial}", shipment_of([container], :unscheduled, at_hour(13)))
  }

  expect taken_by(train_of(List.filled(9, empty_wagon())), state) == [1, 2, 1000, 1010]
}

test "an unscheduled shipment takes the room that a relief train makes on a full list" {
  var state = standing_by(List.filled_by(160, at => [long(at, 25)]))
  expect state.trains.update("0", it => it.stops.push("UZTAS"))
  late = shipment_of([short(999, 4, to: "UZTAS")], :unscheduled, state.train("0").departs_at)
  state.shipments.put("late", late)

  dispatch.schedule(edit state, "relief", train_of([empty_wagon()]), at_hour(0))
  expect state.shipment("late").stage == :booked("0")
}

fn any_containers(serial: Int) -> List<Container> {
  List.filled_by(max(Sim.below(4), 1), at => if Sim.below(3) == 0 {
    long(10 * serial + at, 3 + Sim.below(30))
  } else {
    short(10 * serial + at, 3 + Sim.below(12))
  })
}

// Several trains whose times differ, each planned for its share of the shipments.
fn any_terminal(train_count: Int, shipment_count: Int) -> State {
  var state = State {}
  for id in 0..train_count {
    train = train_of([empty_wagon()], sim.one_of([9, 10, 10, 11]), sim.one_of([12, 13, 14]))
    state.trains.put("{id}", train)
  }

  for serial in 0..shipment_count {
    id = "{Sim.below(train_count)}"
    shipment = shipment_of(
      any_containers(serial),
      :booked(id),
      state.train(id).departs_at,
      Sim.below(2) == 0,
    )
    state.shipments.put(serial.zero_pad(4), shipment)
  }

  for id in state.open_trains() {
    bookings = state.bookings(id)
    expect state.trains.update(id, it => it.load(bookings, :rearrange))
  }

  state
}

// The rule's conditions, but for getting places, given a train that closes at 10 and leaves at 13.
fn may_move(state: State, id: Str, shipment: Shipment) -> Bool {
  source = state.train(shipment.train() else return false)
  not packing.containers_on(source.wagons).any(it => it.shipment == id)
    and shipment.not_before <= at_hour(13)
    and (source.cutoff_at == at_hour(10)
      or (source.cutoff_at > at_hour(10) and shipment.items.all(it => it.is_cleared)))
}

fn check_relief(before: State, wagons: [Wagon]) {
  var state = copy before, tx = saved_state.fake_tx("pat", at_hour(0))
  dispatch.schedule(edit state, "relief", train_of(wagons), at_hour(0))
  saved_state.run_rules(before, state, edit tx)
  expect tx.broken_rule is none
  for (id, train) in before.trains.all().to_list() { expect state.train(id) == train }

  loaded = state.train("relief").wagons
  aboard = packing.containers_on(loaded)
  var left = List<List<Container>>()
  for (id, was) in before.shipments.all().to_list() {
    containers = was.containers(id)
    if not aboard.has(containers[0]) {
      expect state.shipment(id) == was
      if may_move(before, id, was) { left.push(containers) }
      continue
    }

    expect may_move(before, id, was)
    expect state.shipment(id) == Shipment { ..was, stage: :booked("relief") }

    // A long container is nobody's partner, so it never passes an older one that's no heavier.
    if containers is [only] and only.length is :long {
      expect not left.any(
        it => it is [older] and older.length is :long and older.weight_kg <= only.weight_kg
      )
    }
  }

  spare = loaded.filter(it => it.load is :empty)
  expect left.all(it => not can_all_ride(spare, it))
  lone = left.filter(it => it.size == 1).map(it => it[0])
  for at, front in lone {
    expect spare.all(wagon => lone[..at].all(rear => not is_safe(:pair(front, rear), wagon.limits)))
  }
}

fn any_wagons() -> List<Wagon> {
  List.filled_by(1 + Sim.below(6), _ => empty_wagon(8 + Sim.below(25), Sim.below(6)))
}

test "only those who may move do, and none stays that the spare wagons could take" (_seed: u32) {
  for _ in 0..20 {
    check_relief(any_terminal(3, 4 + Sim.below(20)), any_wagons())
  }

  check_relief(any_terminal(12, 900), any_wagons())
}
