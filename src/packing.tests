import sim
import ./exhaustive { can_all_ride }
import ./samples { empty_wagon, long, sample, short }

test "short containers are paired by weight and destination" {
  containers = [short(1, 24), short(2, 9), short(3, 24, to: "UZTAS"), short(4, 21), short(5, 12)]
  packing = pack(List.filled(3, empty_wagon()), containers)
  expect packing.wagons.map(it => it.load)
    == [:pair(short(1, 24), short(4, 21)), :pair(short(5, 12), short(2, 9)), :empty]
  expect packing.left_over == [short(3, 24, to: "UZTAS")]
}

test "a load takes the weakest wagon that bears it" {
  packing = pack([empty_wagon(70), empty_wagon(30), empty_wagon(50)], [long(1, 20), long(2, 40)])
  expect packing.wagons.map(it => it.load) == [:empty, :single(long(1, 20)), :single(long(2, 40))]
}

test "a newcomer joins a lone container, and only a repack changes a pairing" {
  first = pack(List.filled(2, empty_wagon()), [short(1, 4)]).wagons
  second = pack(first, [short(2, 8)]).wagons
  expect second[0].load == :pair(short(1, 4), short(2, 8))
  expect pack(second, [short(3, 12)]).left_over == [short(3, 12)]
  expect repack(second, [short(3, 12)]).wagons.map(it => it.load)
    == [:pair(short(3, 12), short(2, 8)), :single(short(1, 4))]
}

test "on identical wagons, everything is placed whenever that's possible" (_seed: u32) {
  wagon = empty_wagon(max_load: 10 + Sim.below(15), max_imbalance: Sim.below(8))
  wagons = List.filled(1 + Sim.below(4), wagon)
  containers = List.filled_by(Sim.below(2 * wagons.size + 1), serial => {
    to = if Sim.below(5) == 0 { "UZTAS" } else { "KZALA" }
    sample(serial, if Sim.below(6) == 0 { :long } else { :short }, 1 + Sim.below(12), "", to)
  })

  packing = pack(wagons, containers)
  expect packing.left_over.is_empty() == can_all_ride(wagons, containers)
  expect (containers_on(packing.wagons) + packing.left_over).sorted_by(it => it.number)
    == containers
}
