// Moves whole loads between wagons with the fewest crane lifts, for a train whose loading may have
// begun. It misses no way to seat them, in blocks or not. moving.stet compares it with the other
// modules that move loads.
import ./block_order
import ./cargo { Container }
import ./makeup { Makeup }
import ./moving { Move, reloaded }
import ./packing { are_same_wagons, containers_on, homes_on, places, places_in }
import ./wagon { Limits, Load, Wagon }

// How many of the loads on `before` have a container that's now on another wagon.
pub fn count_lifts(wagons: [Wagon], before: [Wagon]) -> Int {
  homes = homes_on(wagons)
  var count = 0
  for at, was in before {
    if was.containers().any(it => homes.get(it) is some(home) and home != at) { count += 1 }
  }

  count
}

// Returns the wagons with just these containers, paired as they are on `paired`, if the train can
// run so. As many loads as possible are on the wagon that they're on now.
pub fn arrange(
  wagons: [Wagon],
  containers: [Container],
  paired: [Wagon],
  makeup: Makeup,
) -> List<Wagon>? {
  claim if result is some(after) { are_same_wagons(after, wagons) and makeup.allows(after) }
  claim if result is some(after) {
    every it: Container { places(after, it) <= places(paired, it) }
  }

  staying = Set.of(containers)
  if not Set.of(containers_on(paired)).has_all(staying) { return none }
  loads = paired.map(it => load_of(it, staying))
  moves = try seat_blocks(wagons.map(it => it.limits), blocks_from_front(loads, wagons, makeup))
  after = reloaded(wagons, loads, it => it, moves)
  if makeup.block_stops is some(stops) and not block_order.is_in_order(after, stops) {
    panic("each block is seated behind the last")
  }

  if makeup.spare_kg(after) < 0 { none } else { after }
}

// What's left of the wagon's load, whether or not it's safe there.
fn load_of(wagon: Wagon, staying: Set<Container>) -> Load {
  claim every it: Container { places_in(result, it) <= places_in(wagon.load, it) }

  match wagon.load {
    :pair(front, rear) if staying.has(front) and staying.has(rear) => wagon.load
    :single(only) | :pair(only, _) if staying.has(only) => :single(only)
    :pair(_, only) if staying.has(only) => :single(only)
    else => :empty
  }
}

// A load, with the least limits that allow it, and the wagon that it's on now, if any.
data Rider { load: Size, needs: Limits, home: Size? }

fn Rider.lifts_to(self, wagon: Size) -> Int { Int(@home != wagon) }

// From the front of the train. One that isn't in blocks has just one.
fn blocks_from_front(loads: [Load], wagons: [Wagon], makeup: Makeup) -> List<List<Rider>> {
  homes = homes_on(wagons)
  stops = makeup.block_stops else []
  var blocks = List.filled(stops.size + 1, List<Rider>())
  for at, load in loads {
    containers = load.containers()
    stop = stops.find((containers.first() else continue).destination) else 0
    home = containers.filter_map(it => homes.get(it)).first()
    blocks[stop].push(Rider { load: at, needs: load.needs(), home })
  }

  blocks.filter(it => not it.is_empty()).reversed()
}

// Seats for some blocks, all ahead of the wagon at `end`.
data Seating { moves: List<Move> = [], end: Size = 0, lifts: Int = 0 }

// Tries each block in each run of wagons behind those ahead of it. A seating that reaches further
// back is only kept if it takes fewer lifts.
fn seat_blocks(wagons: [Limits], blocks: [List<Rider>]) -> List<Move>? {
  var seatings: List<Seating> = [Seating {}], behind = blocks.sum(it => it.size)
  for block in blocks {
    behind -= block.size
    var longer = List<Seating>()
    for end in 1..=wagons.size - behind {
      var best: Seating? = none, to_beat = longer.last()?.lifts else Int.max_value()
      for ahead in seatings {
        if ahead.end + block.size > end or ahead.lifts >= to_beat { continue }
        own = seat_near_home(wagons, block, ahead.end, end) else continue
        lifts = ahead.lifts + own.lifts
        if lifts >= to_beat { continue }
        best = Seating { moves: ahead.moves + own.moves, end, lifts }
        to_beat = lifts
      }

      if best is some(seating) { longer.push(seating) }
    }

    seatings = longer
  }

  seatings.last()?.moves
}

// Seats a block on the wagons from `start` to `end`. Those that can stay where they are begin
// there, and each of the rest takes the cheapest chain of moves, which keeps the total the least.
fn seat_near_home(wagons: [Limits], block: [Rider], start: Size, end: Size) -> Seating? {
  var seated = List<Rider?>.filled(end, none), waiting = List<Rider>()
  for rider in block {
    if rider.home is some(home)
        and start <= home < end
        and seated[home] is none
        and wagons[home].cover(rider.needs) {
      seated[home] = rider
    } else {
      waiting.push(rider)
    }
  }

  for rider in waiting {
    steps = cheapest_steps(wagons, seated, start, rider)
    var to = try cheapest_free(steps, seated)
    while steps[to]?.from is some(from) {
      seated[to] = seated[from]
      to = from
    }

    seated[to] = rider
  }

  var seating = Seating { end }
  for wagon, place in seated {
    rider = place else continue
    seating.moves.push(Move { from: rider.load, to: wagon })
    seating.lifts += rider.lifts_to(wagon)
  }

  seating
}

// The last move in a chain. It brings the load that's on the wagon at `from`, or else the newcomer.
data Step { from: Size?, lifts: Int }

// For each wagon, the chain that ends by putting a load on it and adds the fewest lifts. Moving a
// load again adds none, and moving one back home saves one.
fn cheapest_steps(wagons: [Limits], seated: [Rider?], start: Size, newcomer: Rider) -> List<Step?> {
  var steps = List<Step?>.filled(seated.size, none), to_follow = Deque<(Rider, Step)>()
  to_follow.push_back((newcomer, Step { from: none, lifts: 0 }))
  while to_follow.pop_front() is some((mover, Step { from, lifts })) {
    for to in start..seated.size {
      total = lifts + mover.lifts_to(to)
      if steps[to] is some(known) and known.lifts <= total { continue }
      if not wagons[to].cover(mover.needs) { continue }
      steps[to] = Step { from, lifts: total }
      if seated[to] is some(next) {
        to_follow.push_back((next, Step { from: to, lifts: total - next.lifts_to(to) }))
      }
    }
  }

  steps
}

fn cheapest_free(steps: [Step?], seated: [Rider?]) -> Size? {
  var free = List<(Int, Size)>()
  for at, step in steps {
    if step is some(last) and seated[at] is none { free.push((last.lifts, at)) }
  }

  free.min()?.1
}
