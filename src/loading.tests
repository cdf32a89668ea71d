import sim
import ./drawn { Traffic }
import ./samples { empty_wagon, long, riders, short }

fn plan_afresh(wagon_count: Size, booked: [Container]) -> List<Wagon> {
  plan(List.filled(wagon_count, empty_wagon()), booked, :rearrange)
}

test "a heavy container waits for a partner, and the oldest booking gets the first" {
  expect riders(plan_afresh(2, [short(1, 19)])) == []
  expect riders(plan_afresh(2, [short(1, 19), short(2, 20), short(3, 21)])) == ["1", "2"]
}

test "a shipment that doesn't fit whole leaves the room to a later one" {
  expect riders(plan_afresh(2, [long(1, 20), long(2, 20, "A"), long(3, 20, "A"), long(4, 20)]))
    == ["1", "4"]
}

test "a shipment that has places keeps them against an older one" {
  expect riders(plan(plan_afresh(1, [long(2, 20)]), [long(1, 20), long(2, 20)], :rearrange))
    == ["2"]
}

test "a container that loses its partner gets another, or else comes off too" {
  wagons = plan_afresh(1, [short(1, 20), short(2, 20)])
  expect riders(plan(wagons, [short(1, 20), short(3, 9), short(4, 18)], :rearrange)) == ["1", "4"]
  expect riders(plan(wagons, [short(1, 20), short(3, 9)], :rearrange)) == []
}

test "a light container stays when it loses its partner" {
  expect riders(plan(plan_afresh(1, [short(1, 8), short(2, 5)]), [short(2, 5)], :keep_pairs))
    == ["2"]
}

test "two containers that lose their partners pair up, ahead of one that never had a place" {
  wagons = plan_afresh(3, [
    short(1, 22),
    short(2, 21),
    short(3, 20),
    short(4, 19),
    short(5, 9),
    short(6, 9),
  ])
  expect riders(plan(wagons, [short(7, 22), short(1, 22), short(3, 20), short(5, 9)], :rearrange))
    == ["1", "3"]
}

test "a lost partner can take a chain of shipments off, and one new partner keeps them all" {
  chain = [short(2, 28, "A"), short(3, 20, "A"), short(4, 20, "B"), short(5, 10, "B"), short(6, 10)]
  wagons = plan_afresh(4, [short(1, 28), long(7, 30)] + chain)
  expect riders(wagons) == ["1", "6", "7", "A", "B"]
  expect riders(plan(wagons, [long(7, 30)] + chain, :rearrange)) == ["7"]
  expect riders(plan(wagons, [long(7, 30), short(8, 27)] + chain, :rearrange))
    == ["6", "7", "8", "A", "B"]
}

test "a partner may bring a container that needs a partner of its own" {
  booked = [short(1, 28), short(2, 28, "A"), short(3, 12, "A"), short(4, 12), short(5, 20)]
  expect riders(plan_afresh(3, booked)) == ["1", "4", "A"]
}

test "other wagons are paired afresh only if that's allowed" {
  wagons = plan(
    plan_afresh(3, [short(1, 15), short(2, 11)]),
    [short(1, 15), short(2, 11), short(3, 20), short(4, 20), short(5, 7), short(6, 7)],
    :keep_pairs,
  )
  rest = [short(1, 15), short(2, 11), short(3, 20), short(5, 7)]
  expect riders(plan(wagons, rest, :rearrange)) == ["1", "2", "3", "5"]
  expect riders(plan(wagons, rest, :keep_pairs)) == ["1", "2"]
}

test "on mixed wagons, a shipment gets another turn once its partner is on" {
  booked = [short(1, 2, "A"), short(2, 2, "A"), short(3, 2, "A"), short(4, 1)]
  expect riders(plan([empty_wagon(11, 0), empty_wagon(10, 1)], booked, :rearrange)) == ["4", "A"]
}

test "a container takes another wagon's partner, if one that stands by can replace that" {
  wagons = plan_afresh(2, [short(1, 12), short(2, 13), short(3, 17), short(4, 20)])
  rest = [short(1, 12), short(3, 17), short(4, 20), long(5, 20), short(6, 25)]
  expect riders(plan(wagons, rest, :rearrange)) == ["1", "3", "4", "6"]
  expect riders(plan(wagons, rest, :keep_pairs)) == ["3", "4", "5"]
}

test "one that stood by gives way again, if two that had places can do without it" {
  staying = [short(1, 10), short(2, 3), short(3, 6), short(4, 4), short(5, 3)]
  var wagons = List.filled(4, empty_wagon(18, 2))
  pairs = [
    (short(1, 10), short(11, 8)),
    (short(2, 3), short(12, 3)),
    (short(3, 6), short(13, 5)),
    (short(4, 4), short(5, 3)),
  ]
  for at, (front, rear) in pairs { expect wagons[at].set_load(:pair(front, rear)) }
  expect riders(plan(wagons, staying + [short(6, 3)], :rearrange)) == ["2", "3", "4", "5"]
}

test "shipments that can't ride don't keep a container from a partner that can" {
  // Each of these loses the partner of its heavier container, and no other is light enough.
  stuck = [0, 1, 2, 3, 4].flat_map(i => [short(10 + i, 20, "S{i}"), short(20 + i, 31, "S{i}")])
  late = List.filled_by(5, i => short(30 + i, 29)) + List.filled_by(5, i => short(40 + i, 20))
  wagons = plan_afresh(11, stuck + late + [short(1, 20), short(2, 20)])
  expect containers_on(wagons).size == 22

  freedom = each(Freedom.all)
  expect riders(plan(wagons, stuck + [short(3, 20), short(4, 20)], freedom)) == ["3", "4"]
}

const traffic = Traffic {
  destinations: ["UZTAS", "KZALA", "KZALA", "KZALA", "KZALA"],
  long_one_in: 6,
}

// The shipment, those that share a wagon with it, those that share one with them, and so on.
fn linked_to(shipment: Str, wagons: [Wagon]) -> Set<Text> {
  var linked = Set<Text>()
  linked.add(shipment)
  for _ in wagons {
    for wagon in wagons {
      sharing = wagon.containers().map(it => it.shipment)
      if sharing.any(it => linked.has(it)) { linked.extend(sharing) }
    }
  }

  linked
}

test "as shipments come and go, each rides whole, and none waits for no reason" (_seed: u32) {
  var wagons = List.filled_by(1 + Sim.below(6), _ => empty_wagon(10 + Sim.below(15), Sim.below(6)))
  var booked = List<Container>()
  for id in 0..12 {
    before = copy wagons
    is_booking = Sim.below(3) > 0
    leaving = "{Sim.below(id + 1)}"
    if is_booking {
      booked.append(traffic.any_shipment(id, 1 + Sim.below(3)))
    } else {
      booked.retain(it => it.shipment != leaving)
    }

    freedom: Freedom = if Sim.below(4) == 0 { :keep_pairs } else { :rearrange }
    wagons = plan(wagons, booked, freedom)
    if freedom is :keep_pairs {
      affected = if is_booking { Set<Text>() } else { linked_to(leaving, before) }
      for at, wagon in before {
        if wagon.load is :pair(front, _) and not affected.has(front.shipment) {
          expect wagons[at] == wagon
        }
      }
    }

    riding = riders(wagons)
    expect containers_on(wagons).sorted_by(it => it.number)
      == booked.filter(it => riding.has(it.shipment))
    if is_booking { expect riders(before).all(it => riding.has(it)) }
    for shipment in shipments_of(ashore(wagons, booked)) {
      expect not packing.pack(wagons, booked.filter(it => it.shipment == shipment)).left_over
        .is_empty()
    }
  }
}

test "a wagon that pairing frees goes to the oldest that can use it" {
  // The first container needs the strong wagon's balance limit, until it has a partner.
  makeup = each(Makeup {}, Makeup { block_stops: ["KZALA"] }, Makeup { max_train_kg: 99_000 })
  wagons = plan([empty_wagon(60, 10), empty_wagon(20, 2)], [short(1, 8)], :rearrange, makeup)
  booked = [short(1, 8), long(2, 70), long(3, 40), short(4, 7), long(5, 30)]
  expect riders(plan(wagons, booked, :rearrange, makeup)) == ["1", "3", "4"]
}

test "an older shipment gets a freed wagon along with the spare one that it needs too" {
  wagons = [empty_wagon(60, 10), empty_wagon(20, 2), empty_wagon(60, 2)]
  booked = [short(1, 8), long(2, 40, "A"), long(3, 40, "A"), short(4, 7), long(5, 30)]
  expect riders(plan(wagons, booked, :rearrange)) == ["1", "4", "A"]
}

test "on the longest train, each freed wagon goes to the oldest that's waiting" {
  wagons = List.filled(40, empty_wagon(60, 10)) + List.filled(40, empty_wagon(20, 2))
  alone = List.filled_by(40, at => short(100 + at, 8, to: "S{at}"))
  older = List.filled_by(40, at => long(200 + at, 40))
  newer = alone.flat_map(it => {
    serial = 300 + 2 * (alone.find(it) else panic("it's one of them"))
    [short(serial, 7, to: it.destination), long(serial + 1, 30)]
  })

  loaded = plan(plan(wagons, alone, :rearrange), alone + older + newer, :rearrange)
  expect ashore(loaded, older).is_empty()
}
