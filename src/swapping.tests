import sim
import ./cargo { Station }
import ./drawn { Traffic }
import ./exhaustive { can_all_ride, can_join_blocks, can_slip_in, fewest_moves }
import ./makeup { train_kg }
import ./packing { ashore }
import ./samples { bookings_of, empty_wagon, long, planned, riders_by_wagon, sample, short }
import ./train { TrainStage }
import ./wagon { Load }

test "containers that the replacement can't carry come before an older one that stands by" {
  booked = [long(1, 20), short(2, 8), long(3, 40)]
  var train = planned([empty_wagon(50), empty_wagon(60)], booked)
  expect riders_by_wagon(train.wagons) == [["1"], ["3"]]

  // The short container could ride alone on the replacement.
  swap(edit train, 1, empty_wagon(30, 10), bookings_of(booked))
  expect riders_by_wagon(train.wagons) == [["3"], ["1"]]
}

test "a pair that would unbalance the replacement changes partners with another" {
  booked = [short(1, 20), short(2, 18), short(3, 20), short(4, 18), long(5, 10)]
  var train = planned([empty_wagon(), empty_wagon()], booked)
  expect riders_by_wagon(train.wagons) == [["1", "2"], ["3", "4"]]
  swap(edit train, 1, empty_wagon(60, 0), bookings_of(booked))
  expect riders_by_wagon(train.wagons).sorted() == [["1", "3"], ["2", "4"]]
}

test "a shipment that finds no other place comes off whole, and its room goes to standby" {
  booked = [long(1, 40, "A"), long(2, 40, "A"), long(3, 35), long(4, 20)]
  var train = planned([empty_wagon(), empty_wagon()], booked)
  swap(edit train, 1, empty_wagon(30), bookings_of(booked))
  expect riders_by_wagon(train.wagons) == [["3"], ["4"]]
}

fn with_tare(tonnes: Int) -> Wagon { Wagon("X", empty_wagon().limits, 1000 * tonnes) }

test "a heavier replacement costs the newest their places, unless they're light enough to stay" {
  cases: List<(Int, List<List<Text>>)> = [
    (0, [["1"], ["2"], ["3"]]),
    (1, [["1"], ["2"], []]),
    (10, [["1"], [], ["3"]]),
    (25, [["1"], [], []]),
    (45, [[], [], []]),
  ]

  (tare, expected) = each(cases)
  booked = [long(1, 20), long(2, 20), long(3, 5)]
  var train = planned(List.filled(3, empty_wagon()), booked, max_train_kg: 45_000)
  swap(edit train, 0, with_tare(tare), bookings_of(booked))
  expect riders_by_wagon(train.wagons) == expected
}

test "the oldest stays with its partner, or else leaves their weight to newer containers" {
  tare = each(27, 28)
  booked = [short(1, 20), long(2, 15), short(3, 20), long(4, 12)]
  var train = planned(List.filled(4, empty_wagon()), booked, max_train_kg: 67_000)
  expect riders_by_wagon(train.wagons) == [["2"], ["1", "3"], ["4"], []]
  swap(edit train, 3, with_tare(tare), bookings_of(booked))
  expect riders_by_wagon(train.wagons)
    == if tare == 27 { [[], ["1", "3"], [], []] } else { [["2"], [], ["4"], []] }
}

test "a container whose partner comes off for weight takes a lighter one that stood by" {
  booked = [short(1, 20), short(2, 20), short(3, 18)]
  var train = planned([empty_wagon()], booked, max_train_kg: 40_000)
  swap(edit train, 0, with_tare(2), bookings_of(booked))
  expect riders_by_wagon(train.wagons) == [["1", "3"]]
}

test "on a train in blocks, the containers go over to a replacement that's stronger than they need" {
  booked = [long(1, 20), long(2, 20), long(3, 20)]
  var train = planned([empty_wagon(), empty_wagon()], booked, in_blocks: true)
  swap(edit train, 0, empty_wagon(69), bookings_of(booked))
  expect riders_by_wagon(train.wagons) == [["1"], ["2"]]
}

test "loads close up in their blocks if a swap makes the wagons identical" {
  (tonnes, in_blocks) = (each(60, 69), each(true, false))
  var train = planned([empty_wagon(30), empty_wagon()], [long(1, 40)], in_blocks: in_blocks)
  swap(edit train, 0, empty_wagon(tonnes), bookings_of([long(1, 40)]))
  expect riders_by_wagon(train.wagons)
    == if in_blocks and tonnes == 60 { [["1"], []] } else { [[], ["1"]] }
}

fn any_wagon() -> Wagon {
  Wagon("W", empty_wagon(8 + Sim.below(18), Sim.below(7)).limits, 1000 * Sim.below(6))
}

const traffic = Traffic { destinations: ["KZALA", "KZALA", "UZTAS"], long_one_in: 3 }

test "after any swap, an open train can run, and leaves off nothing that could get on" (
  _seed: u32,
) {
  for _ in 0..10 {
    shipments =
      List.filled_by(2 + Sim.below(7), id => traffic.any_shipment(id, max(Sim.below(3), 1)))
    (booked, wagons) =
      (shipments.flat_map(it => it), List.filled_by(1 + Sim.below(4), _ => any_wagon()))
    limit = 1000 * (5 * wagons.size + Sim.below(60))
    var train = planned(wagons, booked, limit, Sim.below(2) == 0)
    for _ in 0..4 {
      (at, replacement) = (Sim.below(wagons.size), any_wagon())
      var expected = copy train.wagons
      expected[at] = replacement
      is_up_to_it = expected[at].set_load(train.wagons[at].load) and train_kg(expected) <= limit
      swap(edit train, at, replacement, bookings_of(booked))

      aboard = containers_on(train.wagons)
      expect train_kg(train.wagons) <= limit
      if train.in_blocks {
        expect aboard.map(it => it.destination).reversed().is_sorted()
      }

      if is_up_to_it and train.wagons != expected {
        expect ashore(train.wagons, containers_on(expected)).is_empty()
        expect aboard.size > containers_on(expected).size or packing.are_alike(expected)
      }

      for shipment in shipments {
        if shipment.all(it => aboard.has(it)) { continue }
        expect not shipment.any(it => aboard.has(it))
        if train_kg(train.wagons) + shipment.sum(it => it.weight_kg) > limit { continue }
        expect not if train.in_blocks {
          can_join_blocks(train.wagons, shipment, train.stops)
        } else {
          can_all_ride(train.wagons.map(it => it.emptied()), aboard + shipment)
        }
      }
    }
  }
}

// A drawn train, open or final, and what's booked on it. Any weight limit leaves little to spare.
fn any_train(is_final: Bool, has_limit: Bool) -> (Train, List<Container>) {
  wagons = List.filled_by(2 + Sim.below(5), _ => any_wagon())
  var booked = traffic.any_cargo(2 + Sim.below(7), () => max(Sim.below(3), 1))
  var train = planned(wagons, booked, in_blocks: Sim.below(2) == 0)
  if has_limit {
    train.max_train_kg = train_kg(train.wagons) + 1 + 1000 * Sim.below(3)
  }

  if is_final {
    train.stage = :final
    booked.retain(it => containers_on(train.wagons).has(it))
  }

  (train, booked)
}

fn after_swap(take train: Train, at: Size, replacement: Wagon, booked: [Container]) -> List<Wagon> {
  swap(edit train, at, replacement, bookings_of(booked))
  train.wagons
}

fn subsets_of(ids: [Text]) -> List<List<Text>> {
  var subsets: List<List<Text>> = [[]]
  for id in ids { subsets.append(subsets.map(it => it + [id])) }
  subsets
}

// The shipments that keep their places by the rule, which tries every set of partners. `wagons` has
// the replacement, and `loads` has what each wagon carried.
fn oldest_within(limit: Int, wagons: [Wagon], loads: [Load]) -> List<Text> {
  cargo = loads.flat_map(it => it.containers())
  ids = shipments_of(cargo).keys().sorted()
  balanced = subsets_of(ids).filter(subset => {
    for at, load in loads {
      :pair(_, _) = load else continue
      [only] = load.containers().filter(it => subset.has(it.shipment)) else continue
      choices = if is_safe(load, wagons[at].limits) { wagons[at..at + 1] } else { wagons }
      if not choices.any(it => is_safe(:single(only), it.limits)) { return false }
    }

    true
  })

  var kept = List<Text>()
  for id in ids {
    fewest = balanced
        .filter(subset => subset.has(id) and kept.all(it => subset.has(it)))
        .min_by(it => it.size)
      else panic("all of them balance")
    cargo_kg = cargo.sum(it => if fewest.has(it.shipment) { it.weight_kg } else { 0 })
    if wagons.sum(it => it.tare_kg) + cargo_kg <= limit { kept = fewest }
  }

  kept
}

test "after a heavier replacement, each shipment in turn stays if it and its partners are in limit" (
  _seed: u32,
) {
  for _ in 0..20 {
    (train, booked) = any_train(Sim.below(2) == 0, true)
    (at, limit) = (Sim.below(train.wagons.size), train.max_train_kg else panic("it has one"))
    was = train.wagons[at]
    var wagons = train.wagons.map(it => it.emptied())
    wagons[at] = Wagon("X", was.limits, was.tare_kg + 1000 * Sim.below(20))
    if train_kg(wagons) > limit { continue }

    kept = oldest_within(limit, wagons, train.wagons.map(it => it.load))
    after = after_swap(train, at, wagons[at], booked)
    expect train_kg(after) <= limit and shipments_of(containers_on(after)).has_all(Set.of(kept))
    if train.stage is :open { continue }

    // One of those only moves to keep another shipment aboard, as its partner or to free a wagon.
    keeps_more = containers_on(after).any(it => not kept.has(it.shipment))
    for place, wagon in train.wagons {
      for it in wagon.containers() {
        if not kept.has(it.shipment) or after[place].containers().has(it) { continue }
        is_partner = after.map(now => now.containers()).any(load => {
          load.has(it) and load.any(other => not kept.has(other.shipment))
        })

        frees_wagon = after[place].containers().any(other => not wagon.containers().has(other))
        expect keeps_more and (is_partner or frees_wagon)
      }
    }
  }
}

test "a shipment that the replacement can't carry keeps its turn at the weight" {
  stage = each(TrainStage.open, :final)
  booked = [long(1, 40), long(2, 20)]
  train = Train { ..planned(List.filled(3, empty_wagon()), booked, 60_000), stage }
  after = after_swap(train, 0, Wagon("X", empty_wagon(30).limits, 1), booked)
  expect containers_on(after) == [long(1, 40)]
}

test "a shipment that no wagon can carry doesn't count against the rest" {
  stage = each(TrainStage.open, :final)
  booked = [long(1, 40), long(2, 20), long(3, 20)]
  train = Train {
    ..planned([empty_wagon(), empty_wagon(30), empty_wagon(30)], booked, 80_000),
    stage,
  }

  after = after_swap(train, 0, Wagon("X", empty_wagon(30).limits, 30_000), booked)
  expect after.map(it => it.containers()) == [[], [long(2, 20)], [long(3, 20)]]
}

// A final list whose loads stand anywhere that's in order, as they may after some revisions.
fn any_final_list() -> Train {
  stops: List<Station> = ["A", "B", "C"]
  var wagons = List.filled_by(2 + Sim.below(5), _ => any_wagon())
  calls = wagons.map(_ => max(Sim.below(4) - 1, 0)).sorted().reversed()
  for at, edit wagon in wagons {
    to = stops[calls[at]]
    for _ in 0..Sim.below(6) {
      [front, rear] = [0, 1].map(i => {
        sample(2 * at + i, :short, 1 + Sim.below(9), "{Sim.below(4)}{to}", to)
      }) else panic("there are two")

      heavy = Container { ..front, length: :long, weight_kg: front.weight_kg + rear.weight_kg }
      loads: List<Load> = [:single(heavy), :single(front), :pair(front, rear), :pair(front, rear)]
      if wagon.set_load(sim.one_of(loads)) { break }
    }
  }

  Train {
    ..planned(wagons, [], in_blocks: Sim.below(2) == 0),
    stops,
    stage: :final,
    max_train_kg: if Sim.below(3) == 0 { train_kg(wagons) + 1 } else { none },
  }
}

// What's left of each load if only these shipments stay. Each has its wagon, but the one that the
// replacement can't carry.
fn loads_of(staying: Set<Text>, wagons: [Wagon], displaced: Size?) -> List<(Load, Size?)> {
  var loads = List<(Load, Size?)>()
  for at, wagon in wagons {
    load: Load = match wagon.containers().filter(it => staying.has(it.shipment)) {
      [only] => :single(only)
      [front, rear] => :pair(front, rear)
      else => continue
    }

    loads.push((load, if displaced == at { none } else { at }))
  }

  loads
}

fn check_swap(train: Train, at: Size, replacement: Wagon) {
  var wagons = copy train.wagons
  wagons[at] = replacement
  (limit, stops) = (train.max_train_kg else Int.max_value(), train.makeup().block_stops)
  if wagons.sum(it => it.tare_kg) > limit { return }

  booked = containers_on(train.wagons).sorted_by(it => it.shipment[..])
  after = after_swap(train, at, replacement, booked)
  aboard = shipments_of(containers_on(after))
  expect train_kg(after) <= limit and can_slip_in(after, [], stops)
  expect containers_on(after).sorted_by(it => it.number[..])
    == booked.filter(it => aboard.has(it.shipment)).sorted_by(it => it.number[..])

  displaced = if is_safe(train.wagons[at].load, replacement.limits) { none } else { some(at) }

  // Those that there's weight for all stay, if moving whole loads would keep them.
  within = Set.of(oldest_within(limit, wagons, train.wagons.map(it => it.load)))
  if fewest_moves(wagons, loads_of(within, train.wagons, displaced), stops) is not none {
    expect aboard.has_all(within)
  }

  // Only weight takes off a shipment that no chain of shared wagons links to the old one.
  var linked = shipments_of(train.wagons[at].containers())
  for _ in wagons {
    for sharing in train.wagons.map(it => shipments_of(it.containers())) {
      if linked.has_any(sharing) { linked.add_all(sharing) }
    }
  }

  if train.max_train_kg is none { expect aboard.has_all(within.difference(linked)) }

  // No fewer lifts would have kept the same shipments.
  staying = loads_of(aboard, train.wagons, displaced)
  lifts = staying.count(((load, place)) => {
    place is some(from) and not load.containers().all(it => after[from].containers().has(it))
  })

  if fewest_moves(wagons, staying, stops) is some(fewest) { expect lifts <= fewest }
  if aboard == shipments_of(booked) and can_slip_in(wagons, train.wagons[at].containers(), stops) {
    expect lifts == 0
  }
}

test "a final list keeps all that moving whole loads would keep, with the fewest lifts" (
  _seed: u32,
) {
  for _ in 0..40 {
    train = any_final_list()
    check_swap(train, Sim.below(train.wagons.size), any_wagon())
  }
}

// A final list with these wagons and loads, for one stop.
fn final_list(loaded: [(Wagon, Load)], max_train_kg: Int? = none) -> Train {
  var wagons = loaded.map(it => it.0)
  for at, edit wagon in wagons { expect wagon.set_load(loaded[at].1) }
  Train { ..planned(wagons, [], max_train_kg), wagons, stage: :final }
}

test "a container that stays moves over to be a partner, if that keeps another with fewer lifts" {
  train = final_list(
    [
      (empty_wagon(8, 0), :single(long(1, 1, "B"))),
      (empty_wagon(10, 1), :pair(short(2, 5, "D"), short(3, 5, "C"))),
      (empty_wagon(9, 4), :pair(short(4, 4, "A"), short(5, 1, "C"))),
    ],
    max_train_kg: 16_001,
  )

  // There's no weight for C with its partner D. It could stay without A moving, but only if both of
  // its own containers did.
  booked = containers_on(train.wagons).sorted_by(it => it.shipment[..])
  after = after_swap(train, 0, Wagon("X", empty_wagon(8, 0).limits, 1_000), booked)
  expect riders_by_wagon(after) == [["B"], ["A", "C"], ["C"]]
}

test "a load that stays gives up its wagon, to keep one whose partner came off for weight" {
  train = final_list(
    [
      (empty_wagon(17, 4), :single(long(1, 1, "A"))),
      (empty_wagon(8, 1), :pair(short(2, 1, "C"), short(3, 1, "D"))),
      (empty_wagon(10, 2), :pair(short(4, 4, "B"), short(5, 4, "D"))),
      (empty_wagon(13, 4), :pair(short(6, 7, "E"), short(7, 5, "B"))),
    ],
    max_train_kg: 23_001,
  )

  booked = containers_on(train.wagons).sorted_by(it => it.shipment[..])
  after = after_swap(train, 0, Wagon("X", empty_wagon(17, 4).limits, 3_000), booked)
  expect riders_by_wagon(after) == [["D"], ["C", "D"], ["A"], ["B", "B"]]
}

test "a shipment that only gets back on once loads have been put back is lifted no more for that" {
  train = final_list(
    [
      (empty_wagon(16, 4), :single(short(1, 1, "A"))),
      (empty_wagon(21, 2), :pair(short(2, 7, "C"), short(3, 6, "A"))),
      (empty_wagon(24, 5), :pair(short(4, 6, "B"), short(5, 7, "A"))),
      (empty_wagon(11, 3), :single(long(6, 11, "B"))),
      (empty_wagon(22, 2), :single(short(7, 2, "A"))),
      (empty_wagon(10, 6), :empty),
    ],
    max_train_kg: 40_001,
  )

  check_swap(train, 3, Wagon("X", empty_wagon(9, 3).limits, 4_000))
}

test "on the longest train, every block moves back if that's what it takes, and no further" {
  per_block = each(1, 13, 39)
  stops: List<Station> = List.filled_by(78 / per_block, at => "S{at}")
  cargo =
    List.filled_by(78, at => sample(at, :long, 40, at.zero_pad(2), stops[(77 - at) / per_block]))
  loaded =
    cargo.map(it => (empty_wagon(), Load.single(it))) + List.filled(2, (empty_wagon(), Load.empty))
  train = Train { ..final_list(loaded), stops, in_blocks: true }

  // Only a block's first load has to move, to the wagon behind its last.
  after = after_swap(train, 0, empty_wagon(30), cargo)
  expect ashore(after, cargo).is_empty() and can_slip_in(after, [], stops)
  expect List.filled_by(78, at => after[at].load != loaded[at].1).count(it => it) == stops.size
}
