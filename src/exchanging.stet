// Keeps a container that has lost its partner aboard, by having other wagons exchange partners.
import ./cargo { Container, total_kg }
import ./loading_terms { doubles_nothing }
import ./makeup { Makeup }
import ./packing { are_same_wagons, carries, containers_on, gross_kg, places }
import ./partners { lone_among }
import ./wagon { loosest_of, spare_limits_of, Wagon }

// Like `exchange_within`, but the train stays within its weight limit, and in order.
pub fn exchange_partners(
  wagons: [Wagon],
  missing: [Container],
  pool: [Container],
  had_places: Set<Text>,
  makeup: Makeup,
) -> List<Wagon>? {
  proved require every it: Container {
    if missing.has(it) or pool.has(it) { not carries(wagons, it) }
  }

  proved require every it in missing { not pool.has(it) }
  claim if result is some(after) {
    every it: Container {
      if carries(after, it) { carries(wagons, it) or missing.has(it) or pool.has(it) }
    }
  }

  claim if result is some(after) { are_same_wagons(after, wagons) and makeup.can_haul(after) }
  claim if result is some(after) and doubles_nothing(wagons) { doubles_nothing(after) }

  cut = makeup.cut(wagons, missing[0].destination, :rearrange)
  prove if doubles_nothing(wagons) { doubles_nothing(cut.stretch) }
  cut.around(try exchange_within(cut.stretch, missing, pool, had_places, makeup.spare_kg(wagons)))
}

// Each try packs the whole train again.
const max_exchange_tries = 3

// Boards a container that has lost its place and can have none of the pool as a partner, by giving
// it another wagon's. That starts a chain of exchanges, which ends with a lone container that stood
// by: either one gets on as the last partner, or one that has only just got on comes off again.
fn exchange_within(
  wagons: [Wagon],
  missing: [Container],
  pool: [Container],
  had_places: Set<Text>,
  spare_kg: Int,
) -> List<Wagon>? {
  proved require every it: Container {
    if missing.has(it) or pool.has(it) { not carries(wagons, it) }
  }

  proved require every it in missing { not pool.has(it) }
  claim if result is some(after) {
    every it: Container {
      if carries(after, it) { carries(wagons, it) or missing.has(it) or pool.has(it) }
    }
  }

  claim if result is some(after) { are_same_wagons(after, wagons) }
  claim if result is some(after) and doubles_nothing(wagons) { doubles_nothing(after) }
  claim if result is some(after) { gross_kg(after) <= gross_kg(wagons) + spare_kg }

  [orphan] = missing else return none
  if not had_places.has(orphan.shipment) { return none }
  loosest = try loosest_of(spare_limits_of(wagons))
  freed = freed_by_exchanges(wagons, orphan)
  near = pool.filter(
    partner => orphan.weight_kg + partner.weight_kg <= spare_kg
      and freed.any(it => loosest.allow_pair(it, partner))
  )
  for partner in lone_among(near, pool).first_items(max_exchange_tries) {
    repacked = packing.repack(wagons, [orphan, partner])
    if repacked.left_over.is_empty() { return repacked.wagons }
  }

  aboard = containers_on(wagons)
  newcomers = aboard.filter(
    it => not had_places.has(it.shipment)
      and freed.has(it)
      and orphan.weight_kg - it.weight_kg <= spare_kg
  )
  emptied = wagons.map(it => it.emptied())
  for leaving in lone_among(newcomers, aboard).first_items(max_exchange_tries) {
    staying = aboard.filter(it => it != leaving)
    prove gross_kg(emptied) + total_kg(staying) <= gross_kg(wagons) - leaving.weight_kg by {
      one_fewer_is_lighter(wagons, emptied, aboard, leaving)
    }

    repacked = packing.pack(copy emptied, staying + [orphan])
    if repacked.left_over.is_empty() { return repacked.wagons }
  }

  none
}

// The containers whose place the newcomer could take, those whose place one of these could take,
// and so on. A chain may use a wagon twice, so this is only a guide.
fn freed_by_exchanges(wagons: [Wagon], newcomer: Container) -> List<Container> {
  var freed = List<Container>(), to_follow: List<Container> = [newcomer]
  var seats = wagons.flat_map(wagon => match wagon.load {
    :pair(front, rear) => [(wagon.limits, front, rear), (wagon.limits, rear, front)]
    :empty | :single(_) => []
  })

  while to_follow.pop() is some(mover) {
    for at in reverse 0..seats.size {
      (limits, staying, leaving) = seats[at]
      if not limits.allow_pair(mover, staying) or mover == staying { continue }
      freed.push(leaving)
      to_follow.push(leaving)
      _ = seats.swap_remove(at)
    }
  }

  freed
}

proof fn one_fewer_is_lighter(
  wagons: [Wagon],
  emptied: [Wagon],
  aboard: [Container],
  leaving: Container,
) {
  require are_same_wagons(emptied, wagons), every wagon in emptied { wagon.load is :empty }
  require aboard.has(leaving), every it: Container { aboard.count_of(it) == places(wagons, it) }
  claim gross_kg(emptied) + total_kg(aboard.filter(it => it != leaving))
    <= gross_kg(wagons) - leaving.weight_kg

  packing.weight_ignores_places(emptied, aboard, wagons, [])
}
