// Moves whole loads from one wagon to another. Three modules choose such moves, each for its own
// job:
// - block_order.stet puts a train's loads in order of their stops, however many have to move.
// - making_room.stet frees a wagon for containers that are getting on. It knows nothing of blocks.
// - fewest_lifts.stet is for a swap, where loading may have begun, so that each move has a cost.
import ./cargo { Container }
import ./packing { are_same_wagons, places, places_in }
import ./wagon { Load, Wagon }

// The load at `from` in some list goes on the wagon at `to`.
pub data Move { from: Size, to: Size }

// Returns the wagons with just the loads of these items. Each that isn't empty needs a move to a
// wagon of its own, on which it's safe. The loads are borrowed, since a plan may do this thousands
// of times.
pub fn reloaded<T>(
  wagons: [Wagon],
  items: [T],
  load_of: fn(T) -> read Load,
  moves: [Move],
) -> List<Wagon> {
  claim are_same_wagons(result, wagons)
  claim every it: Container {
    places(result, it) == items.sum(item => places_in(load_of(item), it))
  }

  var targets = List<Size?>.filled(items.size, none), after = wagons.map(it => it.emptied())
  for Move { from, to } in moves { targets[from] = to }
  for from, item in items {
    // Each load so far has gone to an empty wagon, so none is lost or doubled.
    invariant every it: Container {
      places(after, it) == items[..from].sum(done => places_in(load_of(done), it))
    }

    load = load_of(item)
    if load is :empty { continue }
    to = targets[from] else panic("every load was given a wagon")
    if after[to].load is not :empty or not after[to].set_load(load) {
      panic("the wagon was chosen for this load")
    }
  }

  after
}
