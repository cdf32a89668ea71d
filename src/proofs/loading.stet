// The terms and lemmas that only the proofs inside loading.stet use.
part of loading

// The same wagons, with no container doubled and no limit passed, unless that was so already.
spec fn is_reloading(
  wagons: [Wagon],
  before: [Wagon],
  booked: [Container],
  makeup: Makeup,
) -> Bool {
  are_same_wagons(wagons, before)
    and (if makeup.can_haul(before) { makeup.can_haul(wagons) })
    and if doubles_nothing(before) and has_no_repeats(booked) { doubles_nothing(wagons) }
}

proof fn lone_one_is_missing(
  lone: Container,
  wagons: [Wagon],
  booked: [Container],
  waiting: [Container],
  makeup: Makeup,
) {
  require is_stuck_needlessly(lone, wagons, booked, makeup), has_no_repeats(waiting)
  require every it: Container {
    waiting.has(it) == (booked.has(it) and not carries(wagons, it))
  }

  claim waiting.filter(it => it.shipment == lone.shipment) == [lone]
  claim makeup.block_stops is none, could_board(lone, wagons, waiting, makeup.margin_kg(wagons))

  spec missing = waiting.filter(it => it.shipment == lone.shipment)
  prove every it in missing { it == lone }
}
