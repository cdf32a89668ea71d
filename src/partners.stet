// Finds partners, among the shipments that are waiting in a `pool`, for short containers that can't
// ride alone. A partner brings the rest of its shipment. Throughout, `joined` is the shipments that
// are already in `packed`, and the partners may weigh `spare_kg` in all.
import ./cargo { Container, weight_of }
import ./loading_terms { doubles_nothing, has_no_repeats, is_lone }
import ./packing { are_same_wagons, carries, gross_kg, has_wagon_for, moves_nothing, Packing }
import ./making_room
import ./wagon { Limits, loosest_of, spare_limits_of, Wagon }

// Whether `after` has all of `missing` and of what's on `wagons`, and otherwise just whole
// shipments from `pool`.
pub spec fn completes(
  after: [Wagon],
  wagons: [Wagon],
  missing: [Container],
  pool: [Container],
) -> Bool {
  every it: Container {
    if carries(wagons, it) or missing.has(it) {
      carries(after, it)
    } else if carries(after, it) {
      pool.has(it) and every other in pool {
        if other.shipment == it.shipment { carries(after, other) }
      }
    }
  }
}

// Whether a search can add any of `pool`'s shipments but those in `joined`, and double nothing.
pub spec fn is_apart(packed: Packing, pool: [Container], joined: [Text]) -> Bool {
  has_no_repeats(pool) and every it: Container {
    packed.copies(it) <= 1 and (if packed.has(it) and pool.has(it) { joined.has(it.shipment) })
  }
}

// A partner's shipment may need partners in turn, so the search could take exponential time. It
// gives up after this many steps that led nowhere, or left as many containers without a partner.
const max_detours = 8

pub fn find_partners(
  packed: Packing,
  pool: [Container],
  joined: [Text],
  spare_kg: Int,
) -> List<Wagon>? {
  claim if result is some(after) { completes(after, packed.wagons, packed.left_over, pool) }
  claim if result is some(after) { are_same_wagons(after, packed.wagons) }
  claim if result is some(after) { gross_kg(after) <= packed.weight_kg() + max(spare_kg, 0) }
  claim if result is some(after) { moves_nothing(after, packed.wagons) }
  claim if result is some(after) and is_apart(packed, pool, joined) { doubles_nothing(after) }

  var detours: Int = max_detours
  found = search(packed, pool, joined, spare_kg, edit detours)
  if found is not none or detours > 0 or weight_of(pool) <= spare_kg { return found }

  // It may have spent its detours on partners that left too little weight for the rest.
  detours = max_detours
  search(packed, lightest_shipments_first(pool), joined, spare_kg, edit detours)
}

fn search(
  packed: Packing,
  pool: [Container],
  joined: [Text],
  spare_kg: Int,
  edit detours: Int,
) -> List<Wagon>? {
  claim if result is some(after) { completes(after, packed.wagons, packed.left_over, pool) }
  claim if result is some(after) { are_same_wagons(after, packed.wagons) }
  claim if result is some(after) { gross_kg(after) <= packed.weight_kg() + max(spare_kg, 0) }
  claim if result is some(after) { moves_nothing(after, packed.wagons) }
  claim if result is some(after) and is_apart(packed, pool, joined) { doubles_nothing(after) }

  stranded = packed.left_over.first() else return packed.wagons
  spare_limits = spare_limits_of(packed.wagons)
  loosest = try loosest_of(spare_limits)

  var tried = List<Text>()
  for partner in pool {
    if not loosest.allow_pair(stranded, partner) or partner.weight_kg > spare_kg { continue }
    if not spare_limits.any(it => it.allow_pair(stranded, partner)) { continue }
    if joined.has(partner.shipment) or tried.has(partner.shipment) { continue }
    if detours <= 0 { break }

    joining = pool.filter(it => it.shipment == partner.shipment)
    if weight_of(joining) > spare_kg { continue }
    left_kg = spare_kg - weight_of(joining)
    next = packing.pack(copy packed.wagons, copy packed.left_over + joining)
    if next.left_over.size == packed.left_over.size { detours -= 1 }

    // allow(may-not-terminate): each level adds another of the pool's shipments to `joined`.
    if next.left_over.size <= packed.left_over.size
        and search(next, pool, joined + [partner.shipment], left_kg, edit detours) is some(loaded) {
      return loaded
    }

    tried.push(partner.shipment)
    detours -= 1
  }

  none
}

// Gives the one container that's left over a partner that brings no others. The search may have
// spent its detours on larger shipments, and given up before it came to this one.
pub fn pair_off(packed: Packing, pool: [Container], joined: [Text], spare_kg: Int) -> List<Wagon>? {
  claim if result is some(after) { completes(after, packed.wagons, packed.left_over, pool) }
  claim if result is some(after) { are_same_wagons(after, packed.wagons) }
  claim if result is some(after) { gross_kg(after) <= packed.weight_kg() + max(spare_kg, 0) }
  claim if result is some(after) { moves_nothing(after, packed.wagons) }
  claim if result is some(after) and is_apart(packed, pool, joined) { doubles_nothing(after) }
  claim if packed.left_over is [only] and has_no_repeats(pool) and result is none {
    every partner in pool {
      if is_lone(partner, pool)
          and partner.weight_kg <= spare_kg
          and not joined.has(partner.shipment) {
        not has_wagon_for(packed.wagons, only, partner)
      }
    }
  }

  [stranded] = packed.left_over else return none
  for partner in lone_partners(stranded, spare_limits_of(packed.wagons), pool, joined, spare_kg) {
    at = packed.wagons.find_where(it => {
      it.load is :empty and it.limits.allow_pair(stranded, partner)
    }) else continue

    var wagons = copy packed.wagons
    packing.put(edit wagons[at], :pair(stranded, partner))
    return wagons
  }

  none
}

// Like `pair_off`, but other loads may shift to free a wagon that suits the pair.
pub fn pair_by_shifting(
  packed: Packing,
  pool: [Container],
  joined: [Text],
  spare_kg: Int,
) -> List<Wagon>? {
  claim if result is some(after) { completes(after, packed.wagons, packed.left_over, pool) }
  claim if result is some(after) { are_same_wagons(after, packed.wagons) }
  claim if result is some(after) { gross_kg(after) <= packed.weight_kg() + max(spare_kg, 0) }
  claim if result is some(after) and is_apart(packed, pool, joined) { doubles_nothing(after) }

  [stranded] = packed.left_over else return none
  partners = lone_partners(stranded, packed.wagons.map(it => it.limits), pool, joined, spare_kg)
  making_room.add_pair(packed.wagons, stranded, partners)
}

// The shipments of one container that might ride beside `stranded`, on a wagon with these limits.
fn lone_partners(
  stranded: Container,
  limits: [Limits],
  pool: [Container],
  joined: [Text],
  spare_kg: Int,
) -> List<Container> {
  loosest = loosest_of(limits) else return []
  near = pool.filter(
    it => loosest.allow_pair(stranded, it)
      and it.weight_kg <= spare_kg
      and not joined.has(it.shipment)
  )
  lone_among(near, pool)
}

// One that has lost its place comes first. After those, a small shipment is the likeliest to fit,
// and takes the least room from others.
pub fn best_partners_first(containers: [Container], had_places: Set<Text>) -> List<Container> {
  claim every it: Container { result.has(it) == containers.has(it) }
  claim if has_no_repeats(containers) { has_no_repeats(result) }

  sizes = shipment_sizes(containers)
  containers.sorted_by(it => (not had_places.has(it.shipment), sizes[it.shipment]))
}

pub fn lightest_shipments_first(containers: [Container]) -> List<Container> {
  claim every it: Container { result.has(it) == containers.has(it) }
  claim if has_no_repeats(containers) { has_no_repeats(result) }

  var weights = Map<Text, Int>()
  for it in containers { weights.get_or_insert(it.shipment, 0) += it.weight_kg }
  containers.sorted_by(it => weights[it.shipment])
}

// Those that are the only container of their shipment in the pool.
pub fn lone_among(some_of_pool: [Container], pool: [Container]) -> List<Container> {
  proved require every it in some_of_pool { pool.has(it) }
  claim every it in result { some_of_pool.has(it) and is_lone(it, pool) }
  claim every it in some_of_pool {
    if is_lone(it, pool) and has_no_repeats(pool) { result.has(it) }
  }

  if some_of_pool.is_empty() { return [] }
  sizes = shipment_sizes(pool)
  some_of_pool.filter(it => sizes[it.shipment] == 1)
}

fn shipment_sizes(containers: [Container]) -> Map<Text, Int> {
  claim every id: Text {
    (result.get(id) else 0) == containers.count(it => it.shipment == id)
  }

  var sizes = Map<Text, Int>()
  for container in containers { sizes.increment(container.shipment) }
  sizes
}
