// Makes room on a train whose wagons differ, by shifting whole loads from one wagon to another.
// `packing.pack` never does that, so it can give away the only wagon that suits a later load.
// moving.stet compares it with the other modules that move loads.
import ./cargo { Container, total_kg }
import ./packing { are_same_wagons, gross_kg, places, places_in }
import ./wagon { Limits, Load, Wagon }

// A wagon that's empty, or that will be if its load shifts to an earlier opening in the list.
data Opening { wagon: Size, limits: Limits, shifts_to: Size? }

// One opening for each kind of wagon that can be had. Those that need the fewest shifts come first.
fn find_openings(wagons: [Wagon]) -> List<Opening> {
  var openings = List<Opening>(), others = List.filled_by(wagons.size, at => Size(at))
  var shifts_to: Size? = none
  loop {
    found = others.first_where(at => match shifts_to {
      none => wagons[at].load is :empty
      some(earlier) => openings[earlier].limits.allow(wagons[at].load)
    })

    if found is some(at) {
      limits = wagons[at].limits
      openings.push(Opening { wagon: at, limits, shifts_to })
      others.retain(other => wagons[other].limits != limits)
    } else {
      next = shifts_to.map(it => it + 1) else 0
      if next == openings.size { return openings }
      shifts_to = next
    }
  }
}

// Returns the wagons with the load added, if any of their openings allows it.
fn shift_in(wagons: [Wagon], openings: [Opening], load: Load) -> List<Wagon>? {
  claim if result is some(after) { are_same_wagons(after, wagons) }
  claim if result is some(after) {
    every it: Container {
      places(after, it) == places(wagons, it) + places_in(load, it)
    }
  }

  var at = try openings.find_where(it => it.limits.allow(load))
  var after = copy wagons, moving = copy load
  loop {
    invariant are_same_wagons(after, wagons)
    invariant every it: Container {
      places(after, it) + places_in(moving, it) == places(wagons, it) + places_in(load, it)
    }

    Opening { wagon, shifts_to, .. } = openings[at]
    displaced = copy after[wagon].load
    if not after[wagon].set_load(moving) { panic("the opening was chosen for this load") }
    if displaced is :empty { return after }
    moving = displaced
    at = shifts_to else panic("an opening's load has somewhere to go")
  }
}

// Returns the wagons with the container added, beside the first of `partners` that there's room
// for.
pub fn add_pair(wagons: [Wagon], container: Container, partners: [Container]) -> List<Wagon>? {
  claim if result is some(after) { are_same_wagons(after, wagons) }
  claim if result is some(after) {
    any partner in partners {
      gross_kg(after) == gross_kg(wagons) + container.weight_kg + partner.weight_kg
        and every it: Container {
          places(after, it) == places(wagons, it) + Int(it == container) + Int(it == partner)
        }
    }
  }

  if partners.is_empty() { return none }
  openings = find_openings(wagons)
  for partner in partners {
    loaded = shift_in(wagons, openings, :pair(container, partner)) else continue
    proof packing.weight_ignores_places(loaded, [], wagons, [container, partner])
    return loaded
  }

  none
}

// Trying every pairing could take exponential time, so a search gives up after about this many
// tests of a load against a wagon. That's enough to try them all on a small train.
const max_effort = 50_000

// What it costs to copy a wagon or a container, in those tests.
const copy_effort = 10

// Returns the wagons with all the containers added, if it finds a way. It splits no pair.
pub fn add_all(wagons: [Wagon], containers: [Container]) -> List<Wagon>? {
  claim if result is some(after) { are_same_wagons(after, wagons) }
  claim if result is some(after) { adds(after, wagons, containers) }

  var effort: Int = max_effort
  search(wagons, lightest_first(containers), edit effort)
}

// Like `add_all`, but a container may also join one that's alone, and there's effort enough for a
// search that takes back no choice. So it misses no way to add one container, or long ones.
pub fn add_to_block(wagons: [Wagon], containers: [Container]) -> List<Wagon>? {
  claim if result is some(after) { are_same_wagons(after, wagons) }
  claim if result is some(after) { adds(after, wagons, containers) }
  claim if result is some(after) { gross_kg(after) == gross_kg(wagons) + total_kg(containers) } by {
    if result is some(after) { packing.weight_ignores_places(after, [], wagons, containers) }
  }

  lone = List.filled_by(wagons.size, at => Size(at)).filter(at => {
    wagons[at].load is :single(front)
      and containers.any(rear => wagons.any(it => it.limits.allow_pair(front, rear)))
  })

  if add_with(wagons, containers, []) is some(after) { return after }
  if containers.size > 1 and lone.size > 1 { return add_with(wagons, containers, lone) }
  for at in lone { return add_with(wagons, containers, [at]) else continue }
  none
}

// The loads on the wagons at `reloading` come off first, and go back on with the containers.
fn add_with(wagons: [Wagon], containers: [Container], reloading: [Size]) -> List<Wagon>? {
  claim if result is some(after) { are_same_wagons(after, wagons) }
  claim if result is some(after) { adds(after, wagons, containers) }

  var rest = copy wagons, waiting = copy containers
  for at in reloading {
    waiting.append(rest[at].containers())
    rest[at] = rest[at].emptied()
  }

  var effort = max_effort + waiting.size * step_effort(wagons.size, wagons, waiting)
  search(rest, lightest_first(waiting), edit effort)
}

fn lightest_first(containers: [Container]) -> List<Container> {
  containers.sorted_by(it => (it.length.positions, it.weight_kg))
}

fn step_effort(openings: Size, wagons: [Wagon], waiting: [Container]) -> Int {
  (openings + copy_effort) * (wagons.size + waiting.size)
}

spec fn adds(after: [Wagon], wagons: [Wagon], containers: [Container]) -> Bool {
  every it: Container {
    places(after, it) == places(wagons, it) + containers.count_of(it)
  }
}

// Tries the last container with each partner, from the heaviest down, and then alone. Which wagon
// it takes doesn't matter, since it can be shifted later.
fn search(wagons: [Wagon], waiting: [Container], edit effort: Int) -> List<Wagon>? {
  claim if result is some(after) { are_same_wagons(after, wagons) }
  claim if result is some(after) { adds(after, wagons, waiting) }

  container = waiting.last() else return copy wagons
  others = waiting[..waiting.size - 1]
  if waiting.sum(it => it.length.positions) > 2 * wagons.count(it => it.load is :empty) {
    return none
  }

  openings = find_openings(wagons)
  effort -= step_effort(openings.size, wagons, waiting)
  for at in reverse 0..others.size {
    if effort < 0 { return none }

    // Most partners fail this, and it copies nothing.
    if not openings.any(it => it.limits.allow_pair(container, others[at])) { continue }
    next = shift_in(wagons, openings, :pair(container, others[at])) else continue

    // allow(may-not-terminate): each level has fewer containers waiting.
    return search(next, others[..at] + others[at + 1..], edit effort) else continue
  }

  if effort < 0 { return none }
  search(try shift_in(wagons, openings, :single(container)), others, edit effort)
}
