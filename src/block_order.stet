// Keeps a train's loads in blocks. Each stop uncouples from the rear, so the last stop's block is
// at the front. Loads move whole, and wagons never do. moving.stet compares it with the other
// modules that move loads.
import ./cargo { Container, Station }
import ./moving { Move, reloaded }
import ./packing { are_same_wagons, gross_kg, places }
import ./wagon { Limits, Load, Wagon }

// Where the wagon's destination comes in the calling order, if it's loaded.
fn stop_of(wagon: Wagon, stops: [Station]) -> Size? {
  :single(front) | :pair(front, _) = wagon.load else return none
  stops.find(front.destination)
}

spec fn call_of(load: Load, stops: [Station]) -> Int? {
  :single(front) | :pair(front, _) = load else return none
  stops.find(front.destination)
}

// Whether no loaded wagon is ahead of one that's loaded for a later stop.
pub spec fn keeps_order(wagons: [Wagon], stops: [Station]) -> Bool {
  every back in 0..wagons.size {
    every front in 0..back {
      if call_of(wagons[front].load, stops) is some(ahead)
          and call_of(wagons[back].load, stops) is some(behind) {
        ahead >= behind
      }
    }
  }
}

// Whether each wagon that's loaded was loaded for the same stop before.
pub spec fn keeps_destinations(wagons: [Wagon], before: [Wagon]) -> Bool {
  opaque
  wagons.size == before.size and every at, wagon in wagons {
    if wagon.load is :single(front) | :pair(front, _) {
      before[at].load is :single(was) | :pair(was, _) and was.destination == front.destination
    }
  }
}

pub proof fn unloading_keeps_order(wagons: [Wagon], before: [Wagon], stops: [Station]) {
  require keeps_destinations(wagons, before)
  claim if keeps_order(before, stops) { keeps_order(wagons, stops) }
}

pub fn is_in_order(wagons: [Wagon], stops: [Station]) -> Bool {
  claim if result { keeps_order(wagons, stops) }

  var latest = stops.size
  for done, wagon in wagons {
    invariant every it in wagons[..done] {
      if call_of(it.load, stops) is some(call) { call >= latest }
    }

    stop = stop_of(wagon, stops) else continue
    if stop > latest { return false }
    latest = stop
  }

  true
}

// Returns the wagons with their loads in order, and as far forward as they can be. It's none only
// if there's no way to put them in order.
pub fn close_up(wagons: [Wagon], stops: [Station]) -> List<Wagon>? {
  claim if result is some(after) { has_same_loads(after, wagons) }

  var moves = List<Move>()
  _ = try line_up(wagons, loads_by_stop(wagons, stops).reversed(), span(0, wagons.size), edit moves)
  moved(wagons, moves)
}

// Returns a train that's in order with the other blocks pushed to its ends, which leaves this
// destination's block the longest stretch that it can have.
pub fn make_way(wagons: [Wagon], stops: [Station], destination: Station) -> List<Wagon> {
  claim has_same_loads(result, wagons)

  stop = stops.find(destination) else panic("the train calls there")
  (blocks, line) = (loads_by_stop(wagons, stops), span(0, wagons.size))
  var moves = List<Move>()
  ahead = line_up(wagons, blocks[stop + 1..].reversed(), line, edit moves)
    else panic("the train is in order")
  behind =
    line_up(wagons, blocks[..stop], line.reversed(), edit moves) else panic("the train is in order")
  moves.append(seat_on_weakest(wagons, blocks[stop], span(ahead, wagons.size - behind)))
  moved(wagons, moves)
}

// A train in three parts. Only the middle one may be loaded for some destination.
pub data Cut { ahead: List<Wagon> = [], stretch: List<Wagon>, behind: List<Wagon> = [] }

// Whether its parts add up to these wagons and their loads, wherever each load is.
pub spec fn Cut.is_of(self, wagons: [Wagon]) -> Bool {
  are_same_wagons(@ahead + @stretch + @behind, wagons)
    and gross_kg(@ahead) + gross_kg(@stretch) + gross_kg(@behind) == gross_kg(wagons)
    and every it: Container {
      places(@ahead, it) + places(@stretch, it) + places(@behind, it) == places(wagons, it)
    }
}

// The whole train, with its middle part loaded afresh.
pub fn Cut.around(self, stretch: [Wagon]) -> List<Wagon> {
  claim identical(result, @ahead + stretch + @behind)
  claim gross_kg(result) == gross_kg(@ahead) + gross_kg(stretch) + gross_kg(@behind)
  claim every it: Container {
    places(result, it) == places(@ahead, it) + places(stretch, it) + places(@behind, it)
  }

  @ahead + stretch + @behind
}

// Cuts a train that's in order between this destination's block, with the empty wagons on both
// sides of it, and the others.
pub fn cut(wagons: [Wagon], stops: [Station], destination: Station) -> Cut {
  claim identical(result.ahead + result.stretch + result.behind, wagons), result.is_of(wagons)

  stop = stops.find(destination) else panic("the train calls there")
  calls = wagons.map(it => stop_of(it, stops))
  start = calls.find_last_where(it => it is some(other) and other > stop).map(it => it + 1) else 0
  end = calls.find_where(it => it is some(other) and other < stop) else wagons.size
  Cut { ahead: wagons[..start], stretch: wagons[start..end], behind: wagons[end..] }
}

pub spec fn has_same_loads(wagons: [Wagon], before: [Wagon]) -> Bool {
  are_same_wagons(wagons, before)
    and gross_kg(wagons) == gross_kg(before)
    and every it: Container { places(wagons, it) == places(before, it) }
}

fn span(start: Size, end: Size) -> List<Size> {
  List.filled_by(end - start, at => Size(start + at))
}

// A load, by the wagon that it's on now and the least limits that allow it.
data BlockLoad { from: Size, needs: Limits }

// Each stop's loads, in calling order. Within a block, the least balanced come first.
fn loads_by_stop(wagons: [Wagon], stops: [Station]) -> List<List<BlockLoad>> {
  var blocks = List.filled(stops.size, List<BlockLoad>())
  for from, wagon in wagons {
    blocks[stop_of(wagon, stops) else continue].push(BlockLoad { from, needs: wagon.load.needs() })
  }

  for edit block in blocks { block.sort_by(it => -it.needs.max_imbalance_kg) }
  blocks
}

// Gives each block in turn the shortest run of the wagons in `line` that can carry it, which leaves
// the most for the rest. Returns how far along the line they reach.
fn line_up(
  wagons: [Wagon],
  blocks: [List<BlockLoad>],
  line: [Size],
  edit moves: List<Move>,
) -> Size? {
  var end: Size = 0
  for block in blocks {
    start = end
    var seated = List<Move>()

    // One more wagon seats at most one more load, so this never goes too far.
    while seated.size < block.size {
      end += block.size - seated.size
      if end > line.size { return none }
      seated = seat_on_weakest(wagons, block, line[start..end])
    }

    moves.append(seated)
  }

  end
}

// Seats as many of the loads on these wagons as there's any way to. A wagon that can balance one
// load can balance all those after it, so each need only take the weakest that bears it.
fn seat_on_weakest(wagons: [Wagon], block: [BlockLoad], run: [Size]) -> List<Move> {
  var free = run.sorted_by(at => wagons[at].limits.max_load_kg), moves = List<Move>()
  for BlockLoad { from, needs } in block {
    weakest = free.find_where(at => wagons[at].limits.cover(needs)) else continue
    moves.push(Move { from, to: free.remove(weakest) })
  }

  moves
}

fn moved(wagons: [Wagon], moves: [Move]) -> List<Wagon> {
  claim has_same_loads(result, wagons)

  after = reloaded(wagons, wagons, it => it.load, moves)
  proof packing.weight_ignores_places(after, [], wagons, [])
  after
}
