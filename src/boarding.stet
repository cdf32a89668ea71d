// Gets some waiting containers onto a train, with any partners that they need. Nothing comes off.
// loading.stet decides whose turn it is.
import ./block_order
import ./cargo { Container, weight_of }
import ./loading_terms { could_board, doubles_nothing, has_no_repeats }
import ./makeup { Freedom, Makeup }
import ./packing { are_same_wagons, carries, gross_kg, moves_nothing }
import ./partners { completes, find_partners, is_apart, pair_by_shifting, pair_off }
import ./making_room
import ./wagon { Wagon }

// Like `board`, but the train stays within its weight limit, and in order.
pub fn admit(
  wagons: [Wagon],
  missing: [Container],
  pool: [Container],
  freedom: Freedom,
  makeup: Makeup,
) -> List<Wagon>? {
  proved require every it: Container {
    if missing.has(it) or pool.has(it) { not carries(wagons, it) }
  }

  claim if result is some(after) { completes(after, wagons, missing, pool) }
  claim if result is some(after) { are_same_wagons(after, wagons) and makeup.can_haul(after) }
  claim if result is some(after) and freedom is :keep_pairs { moves_nothing(after, wagons) }
  claim if result is some(after)
      and doubles_nothing(wagons)
      and has_no_repeats(missing)
      and has_no_repeats(pool) {
    doubles_nothing(after)
  }

  claim if makeup.block_stops is none
      and missing is [only]
      and has_no_repeats(pool)
      and could_board(only, wagons, pool, makeup.margin_kg(wagons)) {
    result is not none
  }

  spare_kg = makeup.spare_kg(wagons)
  anywhere = board(wagons, missing, pool, freedom, spare_kg)
  stops = makeup.block_stops else return anywhere
  if anywhere is some(loaded) {
    if block_order.is_in_order(loaded, stops) { return loaded }
    if freedom is :rearrange and block_order.close_up(loaded, stops) is some(ordered) {
      return ordered
    }
  } else if packing.are_alike(wagons) or not might_fit(wagons, missing, spare_kg) {
    return none
  }

  // Other pairings may suit the wagons that its own block can have.
  destination = missing[0].destination
  if missing.any(it => it.destination != destination) { return none }
  cut = makeup.cut(wagons, destination, freedom)
  if board(cut.stretch, missing, pool, freedom, spare_kg) is some(loaded) {
    return cut.around(loaded)
  }

  if freedom is :keep_pairs { return none }
  cut.around(try making_room.add_to_block(cut.stretch, missing))
}

fn might_fit(wagons: [Wagon], containers: [Container], spare_kg: Int) -> Bool {
  containers.sum(it => it.length.positions) <= wagons.sum(it => it.free_positions())
    and weight_of(containers) <= spare_kg
}

// Returns the wagons with all of `missing` added, and any shipments from `pool` that they need as
// partners, if all those weigh no more than `spare_kg`. Nothing comes off.
fn board(
  wagons: [Wagon],
  missing: [Container],
  pool: [Container],
  freedom: Freedom,
  spare_kg: Int,
) -> List<Wagon>? {
  proved require every it: Container {
    if missing.has(it) or pool.has(it) { not carries(wagons, it) }
  }

  claim if result is some(after) { completes(after, wagons, missing, pool) }
  claim if result is some(after) { are_same_wagons(after, wagons) }
  claim if result is some(after) and freedom is :keep_pairs { moves_nothing(after, wagons) }
  claim if result is some(after)
      and doubles_nothing(wagons)
      and has_no_repeats(missing)
      and has_no_repeats(pool) {
    doubles_nothing(after)
  }

  claim if result is some(after) { gross_kg(after) <= gross_kg(wagons) + spare_kg }
  claim if missing is [only]
      and has_no_repeats(pool)
      and could_board(only, wagons, pool, spare_kg) {
    result is not none
  }

  if not might_fit(wagons, missing, spare_kg) { return none }
  partners_kg = spare_kg - weight_of(missing)

  added = packing.pack(copy wagons, missing)
  if added.left_over.is_empty() { return added.wagons }
  joined = missing.map(it => it.shipment)

  spec is_sound = doubles_nothing(wagons) and has_no_repeats(missing) and has_no_repeats(pool)
  prove if is_sound { is_apart(added, pool, joined) }
  if freedom is :keep_pairs {
    return find_partners(added, pool, joined, partners_kg)
      else pair_off(added, pool, joined, partners_kg)
  }

  rearranged = packing.repack(wagons, missing)
  if rearranged.left_over.is_empty() { return rearranged.wagons }
  find_partners(added, pool, joined, partners_kg)
    else find_partners(rearranged, pool, joined, partners_kg)
    else pair_off(added, pool, joined, partners_kg)
    else pair_by_shifting(added, pool, joined, partners_kg)
}
