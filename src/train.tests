// Compares final lists and refusals with an exhaustive search, on small trains.
import sim
import ./drawn { Traffic }
import ./exhaustive { can_all_be_carried, can_all_ride, can_ride_with_help, can_ride_with_luck }
import ./samples { bookings_of, empty_wagon, planned, shipment_of }

const traffic = Traffic {
  destinations: List<Text>.filled(9, "KZALA") + ["UZTAS"],
  long_one_in: 8,
  lightest: 3,
}

fn identical_wagons() -> List<Wagon> {
  List.filled(2 + Sim.below(3), empty_wagon(16 + Sim.below(10), 1 + Sim.below(4)))
}

fn mixed_wagons() -> List<Wagon> {
  List.filled_by(2 + Sim.below(3), _ => empty_wagon(8 + Sim.below(18), Sim.below(9)))
}

// The shipments on the final list.
fn Train.close(edit self, bookings: [(Text, Shipment)]) -> Set<Text> {
  @stage = :final
  @load(bookings, :rearrange)
  @shipments_aboard()
}

// Whether the `needed` shipments could all ride, with any of the other cleared ones as partners.
fn Train.could_carry(self, bookings: [(Text, Shipment)], needed: Set<Text>) -> Bool {
  helpers = bookings.filter(((id, it)) => it.is_cleared() and not needed.has(id))
  can_ride_with_help(
    @wagons.map(it => it.emptied()),
    bookings.filter(((id, _)) => needed.has(id)).flat_map(((id, it)) => it.containers(id)),
    helpers.map(((id, it)) => it.containers(id)),
  )
}

// A miss is rare, so each run of a test tries this many trains.
const trains_per_run = 40

test "a cleared container loses its place only if no loading has it and the others that had one" (
  _seed: u32,
) {
  for _ in 0..trains_per_run {
    booked = traffic.any_cargo(5 + Sim.below(6), () => 1)
    var train = planned(identical_wagons(), booked), bookings = bookings_of(booked)
    placed = train.shipments_aboard()
    for edit booking in bookings { booking.1.items[0].is_cleared = Sim.below(4) > 0 }

    kept = train.close(bookings).intersection(placed)
    for (id, shipment) in bookings {
      if not shipment.is_cleared() or not placed.has(id) or kept.has(id) { continue }
      expect not train.could_carry(bookings, kept.union(Set.of([id])))
    }
  }
}

test "one late container costs no shipment its place, if lone containers can make up for it" (
  _seed: u32,
) {
  for _ in 0..trains_per_run {
    booked = traffic.any_cargo(5 + Sim.below(5), () => max(Sim.below(4), 1))
    var train = planned(identical_wagons(), booked), bookings = bookings_of(booked)
    var others = train.shipments_aboard()
    edit late =
      bookings.first_where(((id, it)) => others.has(id) and it.items.size == 1) else continue
    late.1.items[0].is_cleared = false
    _ = others.swap_remove(late.0)

    usable = bookings.filter(((id, it)) => others.has(id) or it.items.size == 1)
    if train.could_carry(usable, others) { expect train.close(bookings).has_all(others) }
  }
}

test "on mixed wagons, no cleared shipment is left off that could ride with those on the list" (
  _seed: u32,
) {
  for _ in 0..trains_per_run {
    booked = traffic.any_cargo(1 + Sim.below(7), () => max(Sim.below(5), 1))
    var train = planned(mixed_wagons(), booked), bookings = bookings_of(booked)
    for edit booking in bookings { booking.1.items[0].is_cleared = Sim.below(4) > 0 }

    aboard = train.close(bookings)
    wagons = train.wagons.map(it => it.emptied())
    left_off = bookings
      .filter(((id, it)) => it.is_cleared() and not aboard.has(id))
      .map(((id, it)) => it.containers(id))
    for shipment in left_off {
      expect not can_all_ride(wagons, packing.containers_on(train.wagons) + shipment)
    }

    // Nor are two lone containers that could share a wagon, if the other loads took other wagons.
    loads = train.wagons.map(it => it.load).filter(it => it is not :empty)
    lone = left_off.filter(it => it.size == 1).map(it => it[0])
    for at, front in lone {
      for rear in lone[..at] {
        expect not can_all_be_carried(wagons, loads + [:pair(front, rear)])
      }
    }
  }
}

test "a train takes every shipment that it could carry, and refuses those that it plainly can't" (
  _seed: u32,
) {
  for _ in 0..trains_per_run {
    are_identical = Sim.below(2) == 0
    train = planned(if are_identical { identical_wagons() } else { mixed_wagons() }, [])
    var shipment = shipment_of(traffic.any_shipment(0, 1 + Sim.below(7)), is_cleared: true)
    if Sim.below(3) == 0 {
      for edit item in shipment.items { item.length = :long }
    }

    refusal = train.refusal(shipment, train.cutoff_at - 1h)
    if can_ride_with_luck(train.wagons, shipment.containers("0")) {
      expect refusal is none
    } else if are_identical or shipment.items.all(it => it.length is :long) {
      expect refusal is some(:does_not_fit)
    }
  }
}
