// Swaps one of a train's wagons for another, which may be weaker or heavier.
import ./block_order { keeps_destinations, keeps_order }
import ./cargo { Container }
import ./keeping { has_light_tares, has_weight_for }
import ./loading
import ./loading_terms { doubles_nothing, takes_nothing_off }
import ./packing {
  are_same_wagons, ashore, containers_on, gross_kg, is_same_wagon, places, tares_kg,
}
import ./shipment { Shipment }
import ./train { has_whole_bookings, lists_each_once, Train }
import ./wagon { is_safe, Wagon }

// Whether the replacement is in that place, and the other wagons are the same.
pub spec fn has_replacement(
  wagons: [Wagon],
  before: [Wagon],
  place: Int,
  replacement: Wagon,
) -> Bool {
  wagons.size == before.size and every at, was in before {
    is_same_wagon(wagons[at], if at == place { replacement } else { was })
  }
}

// Whether the replacement can carry that wagon's load, and the train can haul its tare.
pub spec fn is_up_to_it(replacement: Wagon, train: Train, at: Int) -> Bool {
  0 <= at < train.wagons.size
    and is_safe(train.wagons[at].load, replacement.limits)
    and if train.max_train_kg is some(limit) {
      gross_kg(train.wagons) - train.wagons[at].tare_kg + replacement.tare_kg <= limit
    }
}

// Whether the train could haul its wagons with the replacement, if they were all empty.
pub spec fn suits_tares(replacement: Wagon, train: Train, at: Int) -> Bool {
  0 <= at < train.wagons.size
    and if train.max_train_kg is some(limit) {
      tares_kg(train.wagons) - train.wagons[at].tare_kg + replacement.tare_kg <= limit
    }
}

spec fn has_loads_of(wagons: [Wagon], before: [Wagon]) -> Bool {
  wagons.size == before.size and every at, was in before { wagons[at].load == was.load }
}

// Puts an empty wagon in the place of the one at `at`, and gives it that one's load if it's safe
// there. If it isn't, other loads may move to keep it aboard, and shipments come off if the tare
// puts the train over. An open train is then planned again. The caller revises a final list's
// bookings.
pub fn swap(edit train: Train, at: Size, take replacement: Wagon, bookings: [(Text, Shipment)]) {
  proved require at < train.wagons.size and replacement.load is :empty
  claim identical(train, Train { ..old train, wagons: train.wagons, replan_at: train.replan_at })
  claim has_replacement(train.wagons, (old train).wagons, at, old replacement)
  claim if (old train).can_run() and suits_tares(old replacement, old train, at) { train.can_run() }
  claim if doubles_nothing((old train).wagons) and lists_each_once(bookings) {
    doubles_nothing(train.wagons)
  }

  claim if train.stage is :open { has_whole_bookings(train.wagons, bookings, train.stage) }
  claim if is_up_to_it(old replacement, old train, at) {
    if train.stage is not :open {
      has_loads_of(train.wagons, (old train).wagons)
    } else if has_whole_bookings((old train).wagons, bookings, train.stage) {
      takes_nothing_off(train.wagons, (old train).wagons)
    }
  }

  had_places = train.shipments_aboard()
  before = copy train.wagons
  transfer(edit train.wagons, at, replacement)

  spec swapped = train
  prove if is_up_to_it(old replacement, old train, at) {
    swapped.makeup().can_haul(swapped.wagons) and has_loads_of(swapped.wagons, (old train).wagons)
  }

  prove if (old train).can_run() and train.in_blocks { keeps_order(train.wagons, train.stops) } by {
    block_order.unloading_keeps_order(swapped.wagons, (old train).wagons, train.stops)
  }

  turns = bookings.map(((id, _)) => id).filter(id => had_places.has(id))
  makeup = train.makeup()
  has_weight = has_weight_for(train.wagons, containers_on(before), makeup)
  prove if is_up_to_it(old replacement, old train, at) { has_weight }
  if train.stage is not :open {
    if has_weight and train.wagons[at].load == before[at].load { return }
    return reload(edit train, before, turns, bookings)
  }

  if not has_weight {
    train.wagons = keeping.keep_oldest(train.wagons, before, turns, :rearrange, makeup)
  }

  replan(edit train, bookings, had_places)
}

fn transfer(edit wagons: List<Wagon>, at: Size, take replacement: Wagon) {
  proved require at < wagons.size and replacement.load is :empty
  spec added_kg = old replacement.tare_kg - (old wagons)[at].tare_kg
  claim has_replacement(wagons, old wagons, at, old replacement)
  claim every it: Container { places(wagons, it) <= places(old wagons, it) }
  claim keeps_destinations(wagons, old wagons)
  claim tares_kg(wagons) == tares_kg(old wagons) + added_kg
  claim if is_safe((old wagons)[at].load, old replacement.limits) {
    has_loads_of(wagons, old wagons) and gross_kg(wagons) == gross_kg(old wagons) + added_kg
  }

  _ = replacement.set_load(wagons[at].load)
  wagons[at] = replacement
}

// Loading may have begun, so a final list moves as little as it can. A shipment that came off for
// weight may still find another partner or wagon, and putting loads back may make room for one
// more.
fn reload(edit train: Train, before: [Wagon], turns: [Text], bookings: [(Text, Shipment)]) {
  claim identical(train, Train { ..old train, wagons: train.wagons, replan_at: train.replan_at })
  claim are_same_wagons(train.wagons, (old train).wagons)
  claim if has_light_tares((old train).wagons, (old train).makeup())
      and (old train).makeup().has_order((old train).wagons) {
    train.can_run()
  }

  claim if doubles_nothing((old train).wagons)
      and doubles_nothing(before)
      and lists_each_once(bookings) {
    doubles_nothing(train.wagons)
  }

  (swapped, makeup) = (copy train.wagons, train.makeup())
  train.wagons = keeping.keep_oldest(swapped, before, turns, :keep_pairs, makeup)
  loop {
    train.wagons = keeping.with_fewest_lifts(train.wagons, swapped, before, makeup)
    aboard = train.shipments_aboard()
    train.load(bookings, :keep_pairs)
    if aboard.has_all(train.shipments_aboard()) { return }
  }
}

// A plan in blocks gives each load the weakest wagon that suits it, which could take the containers
// off the replacement again. So the loads stay where they are, unless there's a reason to move.
fn replan(edit train: Train, bookings: [(Text, Shipment)], had_places: Set<Text>) {
  claim identical(train, Train { ..old train, wagons: train.wagons, replan_at: none })
  claim are_same_wagons(train.wagons, (old train).wagons)
  claim if (old train).can_run() { train.can_run() }
  claim if doubles_nothing((old train).wagons) and lists_each_once(bookings) {
    doubles_nothing(train.wagons)
  }

  claim has_whole_bookings(train.wagons, bookings, train.stage)
  claim if has_whole_bookings((old train).wagons, bookings, train.stage)
      and had_places == (old train).shipments_aboard() {
    takes_nothing_off(train.wagons, (old train).wagons)
  }

  swapped = copy train.wagons
  booked = train.candidates(bookings)
  train.wagons = loading.plan_favoring(had_places, swapped, booked, :rearrange, train.makeup())
  train.replan_at = none
  has_same_containers = ashore(swapped, containers_on(train.wagons)).is_empty()
    and ashore(train.wagons, containers_on(swapped)).is_empty()
  must_close_up =
    packing.are_alike(swapped) and not swapped.map(it => it.load is :empty).is_sorted()
  if train.in_blocks and has_same_containers and not must_close_up { train.wagons = swapped }
}
