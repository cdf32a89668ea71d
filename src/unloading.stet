// Takes containers off wagons, and leaves the rest where they are.
import ./block_order
import ./cargo { Container }
import ./loading_terms { is_in_place }
import ./packing { are_same_wagons, carries, gross_kg, places }
import ./wagon { is_safe, Load, Wagon }

// Takes off the containers that are leaving, and any partner that can't ride alone.
pub fn unload(edit wagons: List<Wagon>, is_leaving: fn(Container) -> Bool) {
  claim every it: Container {
    if carries(wagons, it) { carries(old wagons, it) and not is_leaving(it) }
  }

  claim every it: Container { places(wagons, it) <= places(old wagons, it) }
  claim are_same_wagons(wagons, old wagons), gross_kg(wagons) <= gross_kg(old wagons)
  claim block_order.keeps_destinations(wagons, old wagons)

  claim if every it: Container { not (carries(old wagons, it) and is_leaving(it)) } {
    identical(wagons, old wagons)
  }

  claim every group: List<Text> {
    every first: List<Wagon> {
      every booked: List<Container> {
        if is_in_place(group, old wagons, first, booked)
            and every it in booked { not (group.has(it.shipment) and is_leaving(it)) } {
          is_in_place(group, wagons, first, booked)
        }
      }
    }
  }

  for edit wagon in wagons {
    if not wagon.containers().any(it => is_leaving(it)) { continue }
    staying = wagon.containers().filter(it => not is_leaving(it))
    wagon = wagon.emptied()
    if staying is [only] { _ = wagon.set_load(:single(only)) }
  }

  prove every at, was in old wagons { keeps_the_rest(wagons[at].load, was, is_leaving) }
  prove every group: List<Text> {
    every first: List<Wagon> {
      every booked: List<Container> {
        if is_in_place(group, old wagons, first, booked)
            and every it in booked { not (group.has(it.shipment) and is_leaving(it)) } {
          is_in_place(group, wagons, first, booked)
        }
      }
    }
  } by {
    unloading_leaves_in_place(group, wagons, old wagons, first, booked, is_leaving)
  }

  prove gross_kg(wagons) <= gross_kg(old wagons) by {
    packing.lighter_loads_add_up(wagons, old wagons)
  }
}

// Whether the wagon's front container is where it was, unless it had to come off.
spec fn keeps_the_rest(load: Load, was: Wagon, is_leaving: fn(Container) -> Bool) -> Bool {
  match was.load {
    :empty => true
    :single(only) => is_leaving(only) or load == was.load
    :pair(front, rear) => is_leaving(front)
      or if is_leaving(rear) {
        if is_safe(:single(front), was.limits) { load == :single(front) }
      } else {
        load == was.load
      }
  }
}

proof fn unloading_leaves_in_place(
  group: [Text],
  after: [Wagon],
  wagons: [Wagon],
  first: [Wagon],
  booked: [Container],
  is_leaving: fn(Container) -> Bool,
) {
  require is_in_place(group, wagons, first, booked), are_same_wagons(after, wagons)
  require every it in booked { not (group.has(it.shipment) and is_leaving(it)) }
  require every at, was in wagons { keeps_the_rest(after[at].load, was, is_leaving) }
  claim is_in_place(group, after, first, booked)

  prove every wagon in first {
    match wagon.load {
      :empty => true
      :single(only) => if group.has(only.shipment) { not is_leaving(only) }
      :pair(front, rear) => if group.has(front.shipment) {
        not is_leaving(front) and not is_leaving(rear)
      }
    }
  }
}
