// Decides which shipments stay aboard when a replacement wagon isn't up to the old one's job.
import ./block_order
import ./cargo { Container, shipments_of, weight_of }
import ./fewest_lifts { count_lifts }
import ./loading
import ./loading_terms { doubles_nothing }
import ./makeup { Freedom, Makeup }
import ./packing { are_same_wagons, ashore, carries, carries_all, containers_on, places, tares_kg }
import ./swapping { Swap }
import ./unloading { unload }
import ./wagon { Wagon }

// Whether the train could haul its load, and any of these containers that aren't aboard.
pub fn has_weight_for(wagons: [Wagon], containers: [Container], makeup: Makeup) -> Bool {
  claim if result { makeup.can_haul(wagons) }
  claim if makeup.can_haul(wagons) and every it in containers { carries(wagons, it) } { result }

  weight_of(ashore(wagons, containers)) <= makeup.spare_kg(wagons)
}

pub spec fn has_light_tares(wagons: [Wagon], makeup: Makeup) -> Bool {
  if makeup.max_train_kg is some(limit) { tares_kg(wagons) <= limit }
}

// Returns the wagons with the shipments that keep their places. Weight goes first. If there's
// weight for a shipment but no wagon, the others are weighed again without it, which may let more
// stay.
pub fn keep_oldest(swap: Swap, freedom: Freedom) -> List<Wagon> {
  claim are_same_wagons(result, swap.after)
  claim if has_light_tares(swap.after, swap.makeup) and swap.makeup.has_order(swap.after) {
    swap.makeup.allows(result)
  }

  claim if doubles_nothing(swap.after) and doubles_nothing(swap.before) { doubles_nothing(result) }

  listed = containers_on(swap.before)
    .sorted_by(it => { swap.turns.find(it.shipment) else panic("it has a turn") })

  var needs = partners_needed(swap), hopeful = copy swap.turns
  var selection = weigh_in_turn(swap, listed, hopeful, needs)
  loop {
    kept = find_wagons(swap, selection, freedom)
    stranded = shipments_of(ashore(kept, selection.containers))
    if not stranded.is_empty() {
      hopeful.retain(id => not stranded.has(id))
      needs.retain(it => not stranded.has(it.partner))
      selection = weigh_in_turn(swap, listed, hopeful, needs)
    }

    if carries_all(kept, selection.containers) { return kept }
  }
}

// Returns the wagons with as many of the selection as it can place. A plan may find new partners,
// but can miss a way to keep them all that only moves whole loads.
fn find_wagons(swap: Swap, selection: Selection, freedom: Freedom) -> List<Wagon> {
  if carries_all(selection.wagons, selection.containers) { return selection.wagons }
  planned = loading.plan(selection.wagons, selection.containers, freedom, swap.makeup)
  if carries_all(planned, selection.containers) { return planned }
  fewest_lifts.arrange(swap.after, selection.containers, swap.before, swap.makeup) else planned
}

// Returns a final list with the same containers as this one, and as few loads lifted as it can. A
// plan that has to take a shipment off and put it on again may move more of it than it needs to.
pub fn with_fewest_lifts(swap: Swap, list: [Wagon]) -> List<Wagon> {
  claim if are_same_wagons(list, swap.after) { are_same_wagons(result, swap.after) }
  claim if swap.makeup.allows(list) { swap.makeup.allows(result) }
  claim if doubles_nothing(list) and doubles_nothing(swap.after) and doubles_nothing(swap.before) {
    doubles_nothing(result)
  }

  var best = copy list
  if count_lifts(best, swap.after) == 0 { return best }

  // `arrange` only moves whole loads, so it has to be told who shares a wagon with whom. The old
  // pairs part nobody, but are no use if a container needs a new partner. A new plan for just these
  // containers finds such partners, and parts few others, but may not place them all. The list's
  // own pairs always fit. On a tie, the earlier one wins.
  aboard = containers_on(list)
  replanned = loading.plan(copy swap.after, aboard, :keep_pairs, swap.makeup)
  for pairs in [swap.before[..], replanned[..], list] {
    arranged = fewest_lifts.arrange(swap.after, aboard, pairs, swap.makeup) else continue
    if count_lifts(arranged, swap.after) < count_lifts(best, swap.after) { best = arranged }
  }

  best
}

// A shipment that has a container which is only in balance beside one of the partner's.
data Need { shipment: Text, partner: Text }

// A pair that's off the replacement has no wagon yet, so it goes by the limits of them all.
fn partners_needed(swap: Swap) -> List<Need> {
  var needs = List<Need>()
  for at, was in swap.before {
    :pair(front, rear) = was.load else continue
    choices = if swap.after[at].load is :empty { swap.after[..] } else { swap.after[at..at + 1] }
    for (one, other) in [(front, rear), (rear, front)] {
      if not choices.any(it => it.limits.allow_alone(one)) {
        needs.push(Need { shipment: one.shipment, partner: other.shipment })
      }
    }
  }

  needs
}

// The containers that there's weight for, and the wagons with those of them that needn't move.
data Selection { containers: List<Container>, wagons: List<Wagon> }

// Each shipment in turn stays, with the partners that it needs, if there's weight for them beside
// those that already do.
fn weigh_in_turn(swap: Swap, listed: [Container], turns: [Text], needs: [Need]) -> Selection {
  claim are_same_wagons(result.wagons, swap.after)
  claim if swap.makeup.has_order(swap.after) { swap.makeup.has_order(result.wagons) } by {
    if swap.makeup.block_stops is some(stops) {
      block_order.unloading_keeps_order(result.wagons, swap.after, stops)
    }
  }

  claim if has_light_tares(swap.after, swap.makeup) { swap.makeup.can_haul(result.wagons) }
  claim every it: Container {
    places(result.wagons, it) <= places(swap.after, it)
      and result.containers.count_of(it) <= listed.count_of(it)
  }

  var staying = Set<Text>()
  var selection = Selection { containers: [], wagons: swap.after.map(it => it.emptied()) }
  for id in turns {
    if staying.has(id) { continue }
    group = with_partners(staying.union(Set.of([id])), needs)
    var trial = Selection {
      containers: listed.filter(it => group.has(it.shipment)),
      wagons: swap.after,
    }

    unload(edit trial.wagons, it => not group.has(it.shipment))
    if not has_weight_for(trial.wagons, trial.containers, swap.makeup) { continue }
    staying = group
    selection = trial
  }

  selection
}

// Adds the partners that the shipments need, those that they need in turn, and so on.
fn with_partners(take shipments: Set<Text>, needs: [Need]) -> Set<Text> {
  while needs.first_where(it => shipments.has(it.shipment) and not shipments.has(it.partner))
      is some(need) {
    shipments.add(need.partner)
  }

  shipments
}
