// Puts containers on wagons. It knows nothing of shipments or customs.
import ./cargo { Container, total_kg }
import ./loading_terms { has_no_repeats }
import ./making_room
import ./wagon { is_safe, Limits, Load, Wagon }

pub data Packing { wagons: List<Wagon>, left_over: List<Container> }

spec fn holds(load: Load, container: Container) -> Bool {
  match load {
    :empty => false
    :single(only) => only == container
    :pair(front, rear) => front == container or rear == container
  }
}

pub spec fn carries(wagons: [Wagon], container: Container) -> Bool {
  any wagon in wagons { holds(wagon.load, container) }
}

pub spec fn Packing.has(self, container: Container) -> Bool {
  carries(@wagons, container) or @left_over.has(container)
}

pub spec fn places_in(load: Load, container: Container) -> Int {
  match load {
    :empty => 0
    :single(only) => Int(only == container)
    :pair(front, rear) => Int(front == container) + Int(rear == container)
  }
}

// How many times the container is on the wagons.
pub spec fn places(wagons: [Wagon], container: Container) -> Int {
  claim result >= 0 and (result > 0) == carries(wagons, container)

  wagons.sum(wagon => places_in(wagon.load, container))
}

pub spec fn Packing.copies(self, container: Container) -> Int {
  places(@wagons, container) + @left_over.count_of(container)
}

pub spec fn are_same_wagons(wagons: [Wagon], before: [Wagon]) -> Bool {
  wagons.size == before.size
    and every at in 0..before.size { is_same_wagon(wagons[at], before[at]) }
}

// Whatever their loads are.
pub spec fn is_same_wagon(one: Wagon, other: Wagon) -> Bool {
  one.number == other.number and one.limits == other.limits and one.tare_kg == other.tare_kg
}

// Whether the wagon at this place has a number that the train didn't, and the rest are the same.
pub spec fn swaps_only(wagons: [Wagon], before: [Wagon], place: Int) -> Bool {
  wagons.size == before.size and 0 <= place < before.size and every at in 0..before.size {
    before[at].number != wagons[place].number
      and (at == place or is_same_wagon(wagons[at], before[at]))
  }
}

spec fn contents(load: Load) -> [Container] {
  match load {
    :empty => []
    :single(only) => [only]
    :pair(front, rear) => [front, rear]
  }
}

// What the wagons weigh, with their loads.
pub spec fn gross_kg(wagons: [Wagon]) -> Int {
  opaque
  wagons.sum(wagon => wagon.tare_kg + total_kg(contents(wagon.load)))
}

pub spec fn tares_kg(wagons: [Wagon]) -> Int { wagons.sum(it => it.tare_kg) }

pub spec fn Packing.weight_kg(self) -> Int { gross_kg(@wagons) + total_kg(@left_over) }

// A train's weight depends on which containers it has, and not on where they are.
pub proof fn weight_ignores_places(
  one: [Wagon],
  ashore: [Container],
  other: [Wagon],
  rest: [Container],
) {
  require are_same_wagons(one, other)
  require every it: Container {
    places(one, it) + ashore.count_of(it) == places(other, it) + rest.count_of(it)
  }

  claim gross_kg(one) + total_kg(ashore) == gross_kg(other) + total_kg(rest)

  spec first = one.flat_map(it => contents(it.load))
  spec second = other.flat_map(it => contents(it.load))
  lists_contents(one)
  lists_contents(other)
  prove is_permutation(first + ashore, second + rest)
}

pub proof fn lighter_loads_add_up(wagons: [Wagon], before: [Wagon]) {
  require are_same_wagons(wagons, before)
  require every at, was in before { wagons[at].load.weight_kg() <= was.load.weight_kg() }
  claim gross_kg(wagons) <= gross_kg(before)

  if wagons.size > 0 {
    lighter_loads_add_up(wagons[..wagons.size - 1], before[..wagons.size - 1])
  }
}

proof fn lists_contents(wagons: [Wagon]) {
  spec listed = wagons.flat_map(it => contents(it.load))
  claim every it: Container { listed.count_of(it) == places(wagons, it) }
  claim gross_kg(wagons) == wagons.sum(it => it.tare_kg) + total_kg(listed)
}

// Whether every container is where it was. A lone one may have gained a partner.
pub spec fn is_undisturbed(load: Load, before: Load) -> Bool {
  match before {
    :empty => true
    :single(only) => load == before or (load is :pair(front, _) and front == only)
    :pair(_, _) => load == before
  }
}

pub spec fn moves_nothing(wagons: [Wagon], before: [Wagon]) -> Bool {
  wagons.size == before.size
    and every at in 0..before.size { is_undisturbed(wagons[at].load, before[at].load) }
}

// Whether the container could go on one of these wagons as they are, with no partner from ashore.
pub spec fn has_spot_for(wagons: [Wagon], container: Container) -> Bool {
  any wagon in wagons {
    match wagon.load {
      :empty => is_safe(:single(container), wagon.limits)
      :single(front) => is_safe(:pair(front, container), wagon.limits)
      :pair(_, _) => false
    }
  }
}

pub spec fn has_wagon_for(wagons: [Wagon], front: Container, rear: Container) -> Bool {
  any wagon in wagons {
    wagon.load is :empty and is_safe(:pair(front, rear), wagon.limits)
  }
}

pub fn containers_on(wagons: [Wagon]) -> List<Container> {
  claim every it: Container { result.has(it) == carries(wagons, it) }
  claim every it: Container { result.count_of(it) == places(wagons, it) }

  wagons.flat_map(it => it.containers())
}

// Those of the containers that aren't on the wagons.
pub fn ashore(wagons: [Wagon], containers: [Container]) -> List<Container> {
  claim every it: Container {
    result.has(it) == (containers.has(it) and not carries(wagons, it))
  }

  claim if has_no_repeats(containers) { has_no_repeats(result) }

  aboard = Set.of(containers_on(wagons))
  containers.filter(it => not aboard.has(it))
}

pub fn carries_all(wagons: [Wagon], containers: [Container]) -> Bool {
  claim result == every it in containers { carries(wagons, it) }

  ashore(wagons, containers).is_empty()
}

// Which wagon each container is on.
pub fn homes_on(wagons: [Wagon]) -> Map<Container, Size> {
  var homes = Map<Container, Size>()
  for at, wagon in wagons {
    for it in wagon.containers() { homes[it] = at }
  }

  homes
}

// Adds containers to the wagons, without moving any that are already on one.
//
// The long ones go first, and then the short ones from the heaviest down, each with the heaviest
// partner that it can have. On empty wagons that all have the same limits, that places everything
// whenever anything could. Mixed wagons make the problem NP-hard, and there it's a good guess.
pub fn pack(take wagons: List<Wagon>, containers: [Container]) -> Packing {
  claim every it: Container {
    result.has(it) == (carries(old wagons, it) or containers.has(it))
  }

  claim every it: Container {
    result.copies(it) == places(old wagons, it) + containers.count_of(it)
  }

  claim are_same_wagons(result.wagons, old wagons), moves_nothing(result.wagons, old wagons)
  claim result.weight_kg() == gross_kg(old wagons) + total_kg(containers)
  claim if containers is [only] and not result.left_over.is_empty() {
    result.left_over == [only]
      and identical(result.wagons, old wagons)
      and not has_spot_for(old wagons, only)
  }

  order = weakest_first(wagons)
  var waiting = containers.reversed(), left_over = List<Container>()
  waiting.sort_by(it => (it.length.positions, it.weight_kg))

  while waiting.pop() is some(container) {
    invariant every it: Container {
      (carries(wagons, it) or left_over.has(it) or waiting.has(it))
        == (carries(old wagons, it) or containers.has(it))
    }

    invariant every it: Container {
      places(wagons, it) + left_over.count_of(it) + waiting.count_of(it)
        == places(old wagons, it) + containers.count_of(it)
    }

    invariant are_same_wagons(wagons, old wagons), moves_nothing(wagons, old wagons)
    invariant if containers is [only] and waiting.size + left_over.size > 0 {
      waiting + left_over == [only]
        and identical(wagons, old wagons)
        and (left_over.is_empty() or not has_spot_for(old wagons, only))
    }

    match find_spot(wagons, order, container, waiting) {
      some(:with_partner(at, partner)) =>
        put(edit wagons[at], :pair(container, waiting.remove(partner)))
      some(:beside(at)) => {
        :single(front) = wagons[at].load else panic("the wagon has one container")
        put(edit wagons[at], :pair(front, container))
      }
      some(:alone(at)) => put(edit wagons[at], :single(container))
      none => left_over.push(container)
    }
  }

  proof weight_ignores_places(wagons, left_over, old wagons, containers)
  Packing { wagons, left_over }
}

// Like `pack`, but it takes everything off first, and so may change any pairing. Where the wagons
// differ and `pack` leaves some over, it searches for a way to load them all.
pub fn repack(wagons: [Wagon], containers: [Container]) -> Packing {
  claim every it: Container {
    result.has(it) == (carries(wagons, it) or containers.has(it))
  }

  claim every it: Container {
    result.copies(it) == places(wagons, it) + containers.count_of(it)
  }

  claim are_same_wagons(result.wagons, wagons)
  claim result.weight_kg() == gross_kg(wagons) + total_kg(containers) by {
    weight_ignores_places(result.wagons, result.left_over, wagons, containers)
  }

  (emptied, all) = (wagons.map(it => it.emptied()), containers_on(wagons) + containers)
  packed = pack(emptied, all)
  if packed.left_over.is_empty() or are_alike(wagons) { return packed }
  loaded = making_room.add_all(packed.wagons, packed.left_over)
    else making_room.add_all(emptied, all)
    else return packed
  Packing { wagons: loaded, left_over: [] }
}

pub fn are_alike(wagons: [Wagon]) -> Bool { wagons.all(it => it.limits == wagons[0].limits) }

// Trying the wagons in this order saves the strong ones for the loads that need them.
fn weakest_first(wagons: [Wagon]) -> List<Size> {
  claim every at in 0..wagons.size { result.has(at) }

  var order = List.filled_by(wagons.size, at => Size(at))
  order.sort_by(at => (wagons[at].limits.max_load_kg, wagons[at].limits.max_imbalance_kg))
  order
}

type Spot = with_partner(wagon: Size, partner: Size) | beside(wagon: Size) | alone(wagon: Size)

fn find_spot(wagons: [Wagon], order: [Size], container: Container, waiting: [Container]) -> Spot? {
  claim match result {
    some(:with_partner(at, partner)) => at < wagons.size
      and partner < waiting.size
      and wagons[at].load is :empty
      and is_safe(:pair(container, waiting[partner]), wagons[at].limits)
    some(:beside(at)) => at < wagons.size
      and wagons[at].load is :single(front)
      and is_safe(:pair(front, container), wagons[at].limits)
    some(:alone(at)) => at < wagons.size
      and wagons[at].load is :empty
      and is_safe(:single(container), wagons[at].limits)
    none => true
  }

  claim if result is none and every at in 0..wagons.size { order.has(at) } {
    not has_spot_for(wagons, container)
  }

  for at in order {
    wagon = wagons[at]
    if container.length is :long or wagon.load is not :empty { continue }
    if heaviest_partner(wagon.limits, container, waiting) is some(partner) {
      return :with_partner(at, partner)
    }
  }

  for at in order {
    if wagons[at].load is :single(front) and wagons[at].limits.allow_pair(front, container) {
      return :beside(at)
    }
  }

  for at in order {
    if wagons[at].load is :empty and wagons[at].limits.allow_alone(container) { return :alone(at) }
  }

  none
}

// `waiting` has only short containers by now, lightest first.
fn heaviest_partner(limits: Limits, container: Container, waiting: [Container]) -> Size? {
  too_heavy =
    waiting.partition_point(it => it.weight_kg + container.weight_kg <= limits.max_load_kg)
  for at in reverse 0..too_heavy {
    if limits.allow_pair(container, waiting[at]) { return at }
    if container.weight_kg - waiting[at].weight_kg > limits.max_imbalance_kg { break }
  }

  none
}

pub fn put(edit wagon: Wagon, take load: Load) {
  proved require is_safe(load, wagon.limits)

  if not wagon.set_load(load) { panic("the spot was chosen for this load") }
}
