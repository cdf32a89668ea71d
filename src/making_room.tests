import sim
import ./exhaustive { can_join_blocks }
import ./samples { empty_wagon, long, short }

fn any_container(serial: Int) -> Container {
  tonnes = 1 + Sim.below(10)
  if Sim.below(3) == 0 { long(serial, tonnes) } else { short(serial, tonnes) }
}

test "containers join a block whenever moving whole loads would let them" (_seed: u32) {
  for _ in 0..20 {
    var wagons = List.filled_by(1 + Sim.below(5), _ => empty_wagon(4 + Sim.below(14), Sim.below(8)))
    for at, edit wagon in wagons { _ = wagon.set_load(:single(any_container(at))) }
    added = List.filled_by(1 + Sim.below(3), at => any_container(10 + at))

    // It may also get them on by pairing two that were alone, which is more than moving them.
    if can_join_blocks(wagons, added, ["KZALA"]) { expect add_to_block(wagons, added) is not none }
  }
}

test "a large shipment of long containers joins a block in which no two wagons are alike" {
  // The light loads are on the strong wagons, so every one of them has to move.
  var wagons = List.filled_by(80, at => empty_wagon(20 + at))
  for at in 40..80 { expect wagons[at].set_load(:single(long(at, 20))) }
  expect add_to_block(wagons, List.filled_by(40, at => long(100 + at, 60 + at))) is not none
}

test "a long container takes the wagon that a short one frees by joining another" {
  var wagons: List<Wagon> = [empty_wagon(60, 10), empty_wagon(20, 2)]
  expect wagons[0].set_load(:single(short(1, 8)))
  expect add_to_block(wagons, [long(2, 40), short(3, 7)]) is not none
}
