// Decides which shipments stay aboard when a replacement wagon isn't up to the old one's job.
//
// Throughout, `before` is the train as it was. `wagons` is the same train with the replacement,
// which is empty if it can't carry the old wagon's load.
import ./block_order
import ./cargo { Container, shipments_of, weight_of }
import ./fewest_lifts
import ./loading
import ./loading_terms { doubles_nothing }
import ./makeup { Freedom, Makeup }
import ./packing { are_same_wagons, ashore, carries, containers_on, places, tares_kg }
import ./unloading { unload }
import ./wagon { Wagon }

// Whether the train could haul its load, and any of these containers that aren't aboard.
pub fn has_weight_for(wagons: [Wagon], containers: [Container], makeup: Makeup) -> Bool {
  claim if result { makeup.can_haul(wagons) }
  claim if makeup.can_haul(wagons) and every it in containers { carries(wagons, it) } { result }

  weight_of(ashore(wagons, containers)) <= makeup.spare_kg(wagons)
}

pub spec fn has_light_tares(wagons: [Wagon], makeup: Makeup) -> Bool {
  if makeup.max_train_kg is some(limit) { tares_kg(wagons) <= limit }
}

// Returns the wagons with the shipments that keep their places. `turns` has those that had places,
// oldest first. If there's weight for one but no wagon, the others are weighed again without it.
pub fn keep_oldest(
  wagons: [Wagon],
  before: [Wagon],
  turns: [Text],
  freedom: Freedom,
  makeup: Makeup,
) -> List<Wagon> {
  claim are_same_wagons(result, wagons)
  claim if has_light_tares(wagons, makeup) and makeup.has_order(wagons) { makeup.allows(result) }
  claim if doubles_nothing(wagons) and doubles_nothing(before) { doubles_nothing(result) }

  listed =
    containers_on(before).sorted_by(it => turns.find(it.shipment) else panic("it has a turn"))
  var needs = partners_needed(wagons, before), hopeful = copy turns
  var selection = weigh_in_turn(wagons, listed, hopeful, needs, makeup)
  loop {
    if ashore(selection.wagons, selection.containers).is_empty() { return selection.wagons }
    kept = loading.plan(selection.wagons, selection.containers, freedom, makeup)
    stranded = shipments_of(ashore(kept, selection.containers))
    if stranded.is_empty() { return kept }
    if fewest_lifts.arrange(wagons, selection.containers, before, makeup) is some(all) {
      return all
    }

    hopeful.retain(id => not stranded.has(id))
    needs.retain(it => not stranded.has(it.partner))
    selection = weigh_in_turn(wagons, listed, hopeful, needs, makeup)
    if ashore(kept, selection.containers).is_empty() { return kept }
  }
}

// Returns a final list with the containers that `planned` has, and as few loads lifted as it can. A
// plan that has to take a shipment off and put it on again may move more of it than it needs to.
pub fn with_fewest_lifts(
  planned: [Wagon],
  wagons: [Wagon],
  before: [Wagon],
  makeup: Makeup,
) -> List<Wagon> {
  claim if are_same_wagons(planned, wagons) { are_same_wagons(result, wagons) }
  claim if makeup.allows(planned) { makeup.allows(result) }
  claim if doubles_nothing(planned) and doubles_nothing(wagons) and doubles_nothing(before) {
    doubles_nothing(result)
  }

  var best = copy planned
  if fewest_lifts.lifts(best, wagons) == 0 { return best }

  aboard = containers_on(planned)
  mended = loading.plan(copy wagons, aboard, :keep_pairs, makeup)
  for paired in [before, mended[..], planned] {
    arranged = fewest_lifts.arrange(wagons, aboard, paired, makeup) else continue
    if fewest_lifts.lifts(arranged, wagons) < fewest_lifts.lifts(best, wagons) { best = arranged }
  }

  best
}

// A shipment that has a container which is only in balance beside one of the partner's.
data Need { shipment: Text, partner: Text }

// A pair that's off the replacement has no wagon yet, so it goes by the limits of them all.
fn partners_needed(wagons: [Wagon], before: [Wagon]) -> List<Need> {
  var needs = List<Need>()
  for at, was in before {
    :pair(front, rear) = was.load else continue
    choices = if wagons[at].load is :empty { wagons } else { wagons[at..at + 1] }
    for (one, other) in [(front, rear), (rear, front)] {
      if not choices.any(it => it.limits.allow_alone(one)) {
        needs.push(Need { shipment: one.shipment, partner: other.shipment })
      }
    }
  }

  needs
}

// The containers that there's weight for, and the wagons with those of them that needn't move.
data Selection { containers: List<Container>, wagons: List<Wagon> }

// Each shipment in turn stays, with the partners that it needs, if there's weight for them beside
// those that already do.
fn weigh_in_turn(
  wagons: [Wagon],
  listed: [Container],
  turns: [Text],
  needs: [Need],
  makeup: Makeup,
) -> Selection {
  claim are_same_wagons(result.wagons, wagons)
  claim if makeup.has_order(wagons) { makeup.has_order(result.wagons) } by {
    if makeup.block_stops is some(stops) {
      block_order.unloading_keeps_order(result.wagons, wagons, stops)
    }
  }

  claim if has_light_tares(wagons, makeup) { makeup.can_haul(result.wagons) }
  claim every it: Container {
    places(result.wagons, it) <= places(wagons, it)
      and result.containers.count_of(it) <= listed.count_of(it)
  }

  var staying = Set<Text>()
  var selection = Selection { containers: [], wagons: wagons.map(it => it.emptied()) }
  for id in turns {
    if staying.has(id) { continue }
    group = with_partners(staying.union(Set.of([id])), needs)
    var trial = Selection { containers: listed.filter(it => group.has(it.shipment)), wagons }
    unload(edit trial.wagons, it => not group.has(it.shipment))
    if not has_weight_for(trial.wagons, trial.containers, makeup) { continue }
    staying = group
    selection = trial
  }

  selection
}

// Adds the partners that the shipments need, those that they need in turn, and so on.
fn with_partners(take shipments: Set<Text>, needs: [Need]) -> Set<Text> {
  while needs.first_where(it => shipments.has(it.shipment) and not shipments.has(it.partner))
      is some(need) {
    shipments.add(need.partner)
  }

  shipments
}
