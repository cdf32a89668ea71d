// The terms that claims use for a train's plan. None of this runs.
import ./cargo { Container }
import ./makeup { Makeup }
import ./packing {
  are_same_wagons, carries, has_spot_for, has_wagon_for, is_undisturbed, moves_nothing, places,
}
import ./wagon { Wagon }

pub spec fn carries_only(wagons: [Wagon], booked: [Container]) -> Bool {
  every it: Container {
    if carries(wagons, it) { booked.has(it) }
  }
}

pub spec fn splits_no_shipment(wagons: [Wagon], booked: [Container]) -> Bool {
  every one in booked {
    every other in booked {
      if one.shipment == other.shipment and carries(wagons, one) { carries(wagons, other) }
    }
  }
}

// Whether each shipment that has a place, or had one, is aboard in full.
pub spec fn has_no_orphans(wagons: [Wagon], booked: [Container], had_places: Set<Text>) -> Bool {
  splits_no_shipment(wagons, booked) and every it in booked {
    if had_places.has(it.shipment) { carries(wagons, it) }
  }
}

pub spec fn doubles_nothing(wagons: [Wagon]) -> Bool {
  every it: Container { places(wagons, it) <= 1 }
}

pub spec fn has_no_repeats(containers: [Container]) -> Bool {
  every it: Container { containers.count_of(it) <= 1 }
}

pub spec fn takes_nothing_off(wagons: [Wagon], before: [Wagon]) -> Bool {
  every it: Container {
    if carries(before, it) { carries(wagons, it) }
  }
}

// Whether these shipments are aboard just as they're booked, and lean on no others: any that shares
// a wagon with one of them is in the group too.
pub spec fn is_unaffected(group: [Text], wagons: [Wagon], booked: [Container]) -> Bool {
  are_all_aboard(group, wagons, booked) and shares_no_wagon(group, wagons)
}

pub spec fn shares_no_wagon(group: [Text], wagons: [Wagon]) -> Bool {
  every wagon in wagons {
    if wagon.load is :pair(front, rear) { group.has(front.shipment) == group.has(rear.shipment) }
  }
}

spec fn are_all_aboard(group: [Text], wagons: [Wagon], booked: [Container]) -> Bool {
  every it: Container {
    if group.has(it.shipment) { carries(wagons, it) == booked.has(it) }
  }
}

// Whether these shipments' containers are on the same wagons as before, in the same pairs.
pub spec fn stays_put(group: [Text], wagons: [Wagon], before: [Wagon]) -> Bool {
  wagons.size == before.size and every at in 0..before.size {
    if before[at].load is :single(front) | :pair(front, _) and group.has(front.shipment) {
      is_undisturbed(wagons[at].load, before[at].load)
    }
  }
}

// Whether a group that was unaffected on the `first` wagons is still as it was there.
pub spec fn is_in_place(
  group: [Text],
  wagons: [Wagon],
  first: [Wagon],
  booked: [Container],
) -> Bool {
  opaque
  is_unaffected(group, first, booked)
    and are_same_wagons(wagons, first)
    and stays_put(group, wagons, first)
}

proof fn adding_leaves_in_place(
  group: [Text],
  after: [Wagon],
  wagons: [Wagon],
  first: [Wagon],
  booked: [Container],
) {
  about is_in_place(group, wagons, first, booked), moves_nothing(after, wagons)

  require is_in_place(group, wagons, first, booked)
  require are_same_wagons(after, wagons), moves_nothing(after, wagons)

  claim is_in_place(group, after, first, booked)
}

proof fn in_place_is_aboard(group: [Text], wagons: [Wagon], first: [Wagon], booked: [Container]) {
  about is_in_place(group, wagons, first, booked)

  require is_in_place(group, wagons, first, booked)

  claim every it in booked {
    if group.has(it.shipment) { carries(wagons, it) }
  }
}

// Whether it's the only one of its shipment among these.
pub spec fn is_lone(container: Container, containers: [Container]) -> Bool {
  containers.has(container) and every other in containers {
    if other.shipment == container.shipment { other == container }
  }
}

// Whether a container that's a shipment by itself could get on without moving any other: alone,
// beside one that's alone now, or with another such shipment that's waiting. The train can haul
// `spare_kg` more.
pub spec fn could_board(
  container: Container,
  wagons: [Wagon],
  booked: [Container],
  spare_kg: Int,
) -> Bool {
  opaque
  (container.weight_kg <= spare_kg and has_spot_for(wagons, container)) or any partner in booked {
    partner.shipment != container.shipment
      and container.weight_kg + partner.weight_kg <= spare_kg
      and is_lone(partner, booked)
      and not carries(wagons, partner)
      and has_wagon_for(wagons, container, partner)
  }
}

pub spec fn is_stuck_needlessly(
  container: Container,
  wagons: [Wagon],
  booked: [Container],
  makeup: Makeup,
) -> Bool {
  opaque
  is_lone(container, booked)
    and not carries(wagons, container)
    and makeup.block_stops is none
    and could_board(container, wagons, booked, makeup.margin_kg(wagons))
}

// This says nothing of a train in blocks, which is only tested.
pub spec fn leaves_no_lone_one_waiting(
  wagons: [Wagon],
  booked: [Container],
  makeup: Makeup,
) -> Bool {
  every it in booked { not is_stuck_needlessly(it, wagons, booked, makeup) }
}

pub proof fn waiting_ignores_order(
  wagons: [Wagon],
  booked: [Container],
  reordered: [Container],
  makeup: Makeup,
) {
  require every it: Container { booked.has(it) == reordered.has(it) }
  require leaves_no_lone_one_waiting(wagons, booked, makeup)
  claim leaves_no_lone_one_waiting(wagons, reordered, makeup)

  prove every it: Container { is_lone(it, booked) == is_lone(it, reordered) }
}
