// Swaps one of a train's wagons for another, which may be weaker or heavier.
import ./loading { ashore, shipments_of, unload }
import ./packing { containers_on }
import ./shipment { Shipment }
import ./train { Train }
import ./wagon { Wagon }

// Puts an empty wagon in the place of the one at `at`, and gives it that one's load if it's safe
// there. Shipments come off if its tare puts the train over. An open train is then planned again,
// and a final list is left for the caller to revise.
pub fn swap(edit train: Train, at: Size, take replacement: Wagon, bookings: [(Text, Shipment)]) {
  had_places = train.shipments_aboard()
  transferred = shipments_of(train.wagons[at].containers())
  _ = replacement.set_load(train.wagons[at].load)
  train.wagons[at] = replacement

  // Loading may have begun, and the old wagon's containers have to be lifted off anyway.
  turns = bookings.map(((id, _)) => id).filter(id => had_places.has(id))
  lighten(edit train, turns.sorted_by(id => train.stage is :final and transferred.has(id)))
  if train.stage is :open {
    replan(edit train, bookings, had_places.difference(train.shipments_aboard()).keys())
  }
}

// A plan in blocks gives each load the weakest wagon that suits it, which could take the containers
// off the replacement again. So the loads stay where they are, unless there's a reason to move.
fn replan(edit train: Train, bookings: [(Text, Shipment)], displaced: [Text]) {
  swapped = copy train.wagons
  train.load(bookings, :rearrange, displaced)
  has_same_containers = ashore(swapped, containers_on(train.wagons)).is_empty()
    and ashore(train.wagons, containers_on(swapped)).is_empty()
  must_close_up =
    packing.are_alike(swapped) and not swapped.map(it => it.load is :empty).is_sorted()
  if train.in_blocks and has_same_containers and not must_close_up { train.wagons = swapped }
}

// Brings the train within its weight limit. Each shipment in turn stays where it is, if there's
// weight for it and for the partners that it holds in balance.
fn lighten(edit train: Train, turns: [Text]) {
  makeup = train.makeup()
  if makeup.spare_kg(train.wagons) >= 0 { return }

  loaded = copy train.wagons
  var staying = Set<Text>()
  train.unload_all()
  for id in turns {
    var trial = copy loaded
    unload(edit trial, it => it.shipment != id and not staying.has(it.shipment))
    if makeup.spare_kg(trial) < 0 { continue }
    staying.add(id)
    train.wagons = trial
  }
}
