// Plans small drawn trains that are in blocks or have a weight limit, and compares them with an
// exhaustive search.
import sim
import ./cargo { Container }
import ./drawn { Traffic }
import ./exhaustive { can_all_ride, can_join_blocks }
import ./loading { plan }
import ./packing { ashore, containers_on }
import ./samples { empty_wagon, riders_by_wagon, sample, short }

const stops: List<Station> = ["A", "B", "C"]

const traffic = Traffic { destinations: ["A", "A", "B", "C"], long_one_in: 3 }

fn any_wagons(are_alike: Bool) -> List<Wagon> {
  limits = List.filled_by(6, _ => empty_wagon(8 + Sim.below(18), Sim.below(7)).limits)
  List.filled_by(2 + Sim.below(5), at => {
    Wagon("W{at}", limits[if are_alike { 0 } else { at }], 1000 * Sim.below(3))
  })
}

fn weigh(wagons: [Wagon], added: [Container] = []) -> Int {
  wagons.sum(it => it.tare_kg) + (containers_on(wagons) + added).sum(it => it.weight_kg)
}

fn Makeup.has_weight_for(self, wagons: [Wagon], added: [Container] = []) -> Bool {
  @max_train_kg is not some(limit) or weigh(wagons, added) <= limit
}

// The train can run as it's listed.
fn Makeup.check(self, wagons: [Wagon]) {
  expect @has_weight_for(wagons)
  if @block_stops is none { return }
  expect containers_on(wagons).map(it => it.destination).reversed().is_sorted()
}

// Nothing that stands by could get on by itself, or with another container as its partner.
fn Makeup.check_standby(self, wagons: [Wagon], booked: [Container]) {
  left_off = ashore(wagons, booked).chunks_by(it => it.shipment).map(it => copy it)
  lone = left_off.filter(it => it.size == 1).map(it => it[0])
  var pairs = List<List<Container>>()
  for at, front in lone {
    for rear in lone[..at] { pairs.push([front, rear]) }
  }

  for added in left_off + pairs {
    if not @has_weight_for(wagons, added) { continue }
    if @block_stops is none {
      expect not can_all_ride(wagons.filter(it => it.load is :empty), added)
    } else {
      expect not can_join_blocks(wagons, added, stops)
    }
  }
}

test "as shipments come and go, a train can run as listed, and takes all that it could" (
  _seed: u32,
) {
  for _ in 0..10 {
    are_alike = Sim.below(3) == 0
    var wagons = any_wagons(are_alike), booked = List<Container>()
    makeup = Makeup {
      max_train_kg: if Sim.below(2) == 0 {
        weigh(wagons) + 1000 * (1 + Sim.below(60))
      } else {
        none
      },
      block_stops: if Sim.below(4) > 0 { stops } else { none },
    }

    for id in 0..12 {
      before = containers_on(wagons)
      is_booking = Sim.below(4) > 0
      leaving = "{Sim.below(id + 1)}"
      if is_booking {
        booked.append(traffic.any_shipment(id, max(Sim.below(4), 1)))
      } else {
        booked.retain(it => it.shipment != leaving)
      }

      wagons = plan(wagons, booked, :rearrange, makeup)
      makeup.check(wagons)
      makeup.check_standby(wagons, booked)
      if is_booking { expect ashore(wagons, before).is_empty() }
      if are_alike and makeup.block_stops is not none {
        expect wagons.map(it => it.load is :empty).is_sorted()
      }
    }

    // The list is final now, and is revised until it's empty.
    while containers_on(wagons) is [_, ..] {
      (before, aboard) = (copy wagons, containers_on(wagons))
      held = sim.one_of(aboard)
      wagons = plan(wagons, aboard.filter(it => it.shipment != held.shipment), :keep_pairs, makeup)
      makeup.check(wagons)
      for at, wagon in before {
        if wagon.containers().any(it => it.destination != held.destination) {
          expect wagons[at] == wagon
        }
      }
    }
  }
}

test "a long container never passes an older one for its stop that's no heavier" (_seed: u32) {
  for _ in 0..20 {
    makeup = Makeup { block_stops: if Sim.below(2) == 0 { stops } else { none } }
    shipments = List.filled_by(16, id => traffic.any_shipment(id, max(Sim.below(3), 1)))
    wagons = plan(any_wagons(Sim.below(3) == 0), shipments.flat_map(it => it), :rearrange, makeup)
    (aboard, longs) = (
      containers_on(wagons),
      shipments.filter(it => it is [only] and only.length is :long).map(it => it[0]),
    )
    for at, newer in longs {
      for older in longs[..at] {
        if older.destination == newer.destination and older.weight_kg <= newer.weight_kg {
          expect aboard.has(older) or not aboard.has(newer)
        }
      }
    }
  }
}

test "on a revised list, a container that lost its partner only moves within its block" {
  // The short container for B can only ride alone on the wagon with the looser balance limit.
  is_within = each(true, false)
  (tight, loose) = (empty_wagon(60, 1), empty_wagon(60, 9))
  var wagons: List<Wagon> = if is_within { [tight, loose, tight] } else { [tight, tight, loose] }
  (staying, last) = (short(1, 8, to: "B"), sample(3, :long, 20, "3", "A"))
  expect wagons[0].set_load(:pair(staying, short(2, 8, to: "B")))
  expect wagons[if is_within { 2 } else { 1 }].set_load(:single(last))

  revised = plan(wagons, [staying, last], :keep_pairs, Makeup { block_stops: stops })
  expect riders_by_wagon(revised) == if is_within { [[], ["1"], ["3"]] } else { [[], ["3"], []] }
}

test "an older shipment gets the wagon, even if a newer one finds the partner that frees it" {
  wagons = [empty_wagon(9, 0), empty_wagon(8, 2), empty_wagon(9, 3), empty_wagon(9, 0)]
  booked = [
    sample(1, :long, 9, "1", "A"),
    short(2, 3, to: "C"),
    sample(3, :long, 1, "3", "A"),
    sample(4, :long, 9, "4", "C"),
    sample(5, :long, 9, "5", "A"),
    short(6, 1, to: "C"),
  ]

  expect riders_by_wagon(plan(wagons, booked, :rearrange, Makeup { block_stops: stops })).sorted()
    == [["1"], ["2", "6"], ["3"], ["4"]]
}

test "an older shipment gets the wagon, even if a newer one pairs another block afresh to free it" {
  var wagons: List<Wagon> = [
    empty_wagon(8, 0),
    empty_wagon(15, 2),
    empty_wagon(9, 1),
    empty_wagon(12, 4),
  ]
  shorts = [short(1, 4, to: "B"), short(2, 8, to: "B"), short(3, 7, to: "B"), short(4, 5, to: "B")]
  expect wagons[1].set_load(:pair(shorts[2], shorts[3]))
    and wagons[3].set_load(:pair(shorts[0], shorts[1]))
  longs = [sample(5, :long, 1, "5", "A"), sample(6, :long, 12, "6", "A")]
  expect riders_by_wagon(plan(wagons, shorts[..] + longs, :rearrange, Makeup {
    block_stops: stops,
  })) == [[], ["2", "3"], ["1", "4"], ["5"]]
}

test "two containers that are alone in one block pair up to make room in another" {
  var wagons = List.filled(2, empty_wagon())
  booked = [short(1, 4, to: "B"), short(2, 3, to: "B"), sample(3, :long, 20, "3", "C")]
  for at, edit wagon in wagons { expect wagon.set_load(:single(booked[at])) }
  expect riders_by_wagon(plan(wagons, booked, :rearrange, Makeup { block_stops: stops }))
    == [["3"], ["1", "2"]]
}

// Whether `needed` can all ride within the weight limit, with any of the others as partners.
fn Makeup.can_carry(self, wagons: [Wagon], needed: [Container], others: [Container]) -> Bool {
  if needed.size > 2 * wagons.size or not @has_weight_for(wagons, needed) { return false }
  first = others.first() else return can_all_ride(wagons, needed)
  @can_carry(wagons, needed, others[1..]) or @can_carry(wagons, needed + [first], others[1..])
}

test "within a weight limit, a container loses its place only if no loading has it and the others" (
  _seed: u32,
) {
  for _ in 0..40 {
    empty = List.filled(2 + Sim.below(3), empty_wagon(16 + Sim.below(10), 1 + Sim.below(4)))
    booked = List.filled_by(7 + Sim.below(5), id => short(id, 3 + Sim.below(8)))
    makeup = Makeup { max_train_kg: weigh([], booked.first_items(2 * empty.size)) }
    var wagons = copy empty
    for count in 1..=booked.size { wagons = plan(wagons, booked[..count], :rearrange, makeup) }

    cleared = booked.filter(_ => Sim.below(3) > 0)
    placed = cleared.filter(it => containers_on(wagons).has(it))
    lost = ashore(plan(wagons, cleared, :rearrange, makeup), placed)
    for container in lost {
      needed = placed.filter(it => it == container or not lost.has(it))
      expect not makeup.can_carry(empty, needed, cleared.filter(it => not placed.has(it)))
    }
  }
}

test "a new partner is a lighter one, if that lets another container keep its place too" {
  (booked, makeup) =
    ([short(1, 20), short(2, 20), short(3, 10), short(4, 10)], Makeup { max_train_kg: 60_000 })
  wagons = plan(List.filled(2, empty_wagon()), booked, :rearrange, makeup)
  cleared = [short(1, 20), short(3, 10), short(5, 22), short(6, 18), short(7, 10)]
  expect riders_by_wagon(plan(wagons, cleared, :rearrange, makeup)) == [["1", "6"], ["3", "7"]]
}

test "other wagons exchange partners, if that saves the weight to keep another container" {
  booked = [short(1, 9), short(2, 10), short(3, 6), short(4, 7), short(5, 3), short(6, 3)]
  makeup = Makeup { max_train_kg: 38_000 }
  wagons = plan(List.filled(3, empty_wagon(23, 2)), booked, :rearrange, makeup)
  cleared = [
    short(1, 9),
    short(3, 6),
    short(4, 7),
    short(5, 3),
    short(7, 6),
    short(8, 10),
    short(9, 4),
  ]
  expect riders_by_wagon(plan(wagons, cleared, :rearrange, makeup)).sorted()
    == [["1", "4"], ["3", "7"], ["5", "9"]]
}

test "a shipment that needs two partners gets the light ones, however many heavy ones are older" {
  // Each heavy one suits its first container, but leaves no weight for the second one's partner.
  heavy = List.filled_by(20, at => short(10 + at, 30))
  booked = [short(1, 28, "A"), short(2, 10, "A")] + heavy + [short(3, 23), short(4, 8)]
  wagons = plan(List.filled(2, empty_wagon()), booked, :rearrange, Makeup { max_train_kg: 70_000 })
  expect riders_by_wagon(wagons) == [["3", "A"], ["4", "A"]]
}
