// Swaps one of a train's wagons for another, which may be weaker or heavier. This module takes the
// steps in order, and keeping.stet decides who stays if some have to come off.
import ./block_order { keeps_destinations, keeps_order }
import ./cargo { Container, shipments_of }
import ./keeping { has_light_tares, has_weight_for }
import ./loading
import ./loading_terms {
  carries_only, doubles_nothing, has_no_repeats, splits_no_shipment, takes_nothing_off,
}
import ./makeup { Makeup }
import ./packing {
  are_same_wagons, carries_all, containers_on, gross_kg, is_same_wagon, places, tares_kg,
}
import ./shipment { Shipment }
import ./train { has_whole_bookings, lists_each_once, Train }
import ./wagon { is_safe, Wagon }

// Whether the replacement is in that place, and the other wagons are the same.
pub spec fn has_replacement(
  wagons: [Wagon],
  before: [Wagon],
  place: Int,
  replacement: Wagon,
) -> Bool {
  wagons.size == before.size and every at, was in before {
    is_same_wagon(wagons[at], if at == place { replacement } else { was })
  }
}

// Whether the replacement can carry that wagon's load, and the train can haul its tare.
pub spec fn is_up_to_it(replacement: Wagon, train: Train, at: Int) -> Bool {
  0 <= at < train.wagons.size
    and is_safe(train.wagons[at].load, replacement.limits)
    and if train.max_train_kg is some(limit) {
      gross_kg(train.wagons) - train.wagons[at].tare_kg + replacement.tare_kg <= limit
    }
}

// Whether the train could haul its wagons with the replacement, if they were all empty.
pub spec fn suits_tares(replacement: Wagon, train: Train, at: Int) -> Bool {
  0 <= at < train.wagons.size
    and if train.max_train_kg is some(limit) {
      tares_kg(train.wagons) - train.wagons[at].tare_kg + replacement.tare_kg <= limit
    }
}

spec fn has_loads_of(wagons: [Wagon], before: [Wagon]) -> Bool {
  wagons.size == before.size and every at, was in before { wagons[at].load == was.load }
}

// Whether the tares alone would be within any weight limit, with the replacement at `at`.
pub fn can_run_empty(train: Train, at: Size, replacement: Wagon) -> Bool {
  proved require at < train.wagons.size
  claim result == suits_tares(replacement, train, at)

  limit = train.max_train_kg else return true
  train.wagons.sum(it => it.tare_kg) - train.wagons[at].tare_kg + replacement.tare_kg <= limit
}

// A train's wagons at the moment of a swap, before any other load has moved.
pub data Swap {
  before: List<Wagon>,
  after: List<Wagon>,  // The replacement has the old wagon's load, or is empty if that isn't safe.
  turns: List<Text>,   // The shipments that had places, oldest first.
  makeup: Makeup,
}

// Whether the train can still haul all that it had.
fn Swap.has_weight(self) -> Bool { has_weight_for(@after, containers_on(@before), @makeup) }

// Puts an empty wagon in the place of the one at `at`, and plans the train for what that changes.
// The caller moves on any shipments that come off a final list.
pub fn swap(edit train: Train, at: Size, take replacement: Wagon, bookings: [(Text, Shipment)]) {
  proved require at < train.wagons.size and replacement.load is :empty
  claim identical(train, Train { ..old train, wagons: train.wagons, replan_at: none })
  claim has_replacement(train.wagons, (old train).wagons, at, old replacement)
  claim if (old train).can_run() and suits_tares(old replacement, old train, at) { train.can_run() }
  claim if doubles_nothing((old train).wagons) and lists_each_once(bookings) {
    doubles_nothing(train.wagons)
  }

  claim if train.stage is :open or has_whole_bookings((old train).wagons, bookings, train.stage) {
    has_whole_bookings(train.wagons, bookings, train.stage)
  }

  claim if is_up_to_it(old replacement, old train, at) {
    if train.stage is not :open {
      has_loads_of(train.wagons, (old train).wagons)
    } else if has_whole_bookings((old train).wagons, bookings, train.stage) {
      takes_nothing_off(train.wagons, (old train).wagons)
    }
  }

  had_places = train.shipments_aboard()
  swap = Swap {
    before: train.wagons,
    after: with_replacement(train.wagons, at, replacement),
    turns: bookings.map(((id, _)) => id).filter(id => had_places.has(id)),
    makeup: train.makeup(),
  }

  prove if is_up_to_it(old replacement, old train, at) {
    swap.makeup.can_haul(swap.after) and has_loads_of(swap.after, swap.before)
  }

  prove if (old train).can_run() and train.in_blocks { keeps_order(swap.after, train.stops) }

  train.replan_at = none
  train.wagons = if train.stage is :open {
    plan_open_train(swap, train.candidates(bookings))
  } else if swap.has_weight() and swap.after[at].load == swap.before[at].load {
    swap.after
  } else {
    plan_final_list(swap, train.candidates(bookings))
  }
}

fn with_replacement(take wagons: List<Wagon>, at: Size, take replacement: Wagon) -> List<Wagon> {
  proved require at < wagons.size and replacement.load is :empty
  spec added_kg = old replacement.tare_kg - (old wagons)[at].tare_kg
  claim has_replacement(result, old wagons, at, old replacement)
  claim every it: Container { places(result, it) <= places(old wagons, it) }
  claim keeps_destinations(result, old wagons)
  claim tares_kg(result) == tares_kg(old wagons) + added_kg
  claim if is_safe((old wagons)[at].load, old replacement.limits) {
    has_loads_of(result, old wagons) and gross_kg(result) == gross_kg(old wagons) + added_kg
  }

  _ = replacement.set_load(wagons[at].load)
  wagons[at] = replacement
  wagons
}

// If the train is now too heavy, the oldest shipments stay. Then any that have lost their places
// look for others, ahead of those that stand by.
fn plan_open_train(swap: Swap, booked: [Container]) -> List<Wagon> {
  claim is_plan_for(result, swap, booked)
  claim if swap.makeup.can_haul(swap.after)
      and has_loads_of(swap.after, swap.before)
      and carries_only(swap.before, booked)
      and splits_no_shipment(swap.before, booked) {
    takes_nothing_off(result, swap.before)
  }

  kept = if swap.has_weight() { swap.after } else { keeping.keep_oldest(swap, :rearrange) }
  had_places = shipments_of(containers_on(swap.before))
  planned = loading.plan_favoring(had_places, kept, booked, :rearrange, swap.makeup)

  // A plan in blocks gives each load the weakest wagon that suits it, which could take the
  // containers off the replacement again for nothing.
  if swap.makeup.block_stops is none or is_worth_moving(planned, kept) { planned } else { kept }
}

// Whether the plan changes who's aboard, or is needed to put the empty ones last on identical
// wagons.
fn is_worth_moving(planned: [Wagon], kept: [Wagon]) -> Bool {
  not carries_all(kept, containers_on(planned))
    or not carries_all(planned, containers_on(kept))
    or (packing.are_alike(kept) and not kept.map(it => it.load is :empty).is_sorted())
}

// Loading may have begun, so a final list moves as little as it can. The oldest shipments stay, and
// then those that came off try for another partner or wagon. If one gets on, that may have moved
// loads needlessly, and putting those back may make room for one more.
fn plan_final_list(swap: Swap, booked: [Container]) -> List<Wagon> {
  claim is_plan_for(result, swap, booked)

  var list = keeping.keep_oldest(swap, :keep_pairs)
  loop {
    list = keeping.with_fewest_lifts(swap, list)
    aboard = shipments_of(containers_on(list))
    list = loading.plan(list, booked, :keep_pairs, swap.makeup)
    if aboard.has_all(shipments_of(containers_on(list))) { return list }
  }
}

// Whether the wagons are those after the swap, with whole shipments, and break no rule that held.
spec fn is_plan_for(wagons: [Wagon], swap: Swap, booked: [Container]) -> Bool {
  are_same_wagons(wagons, swap.after)
    and carries_only(wagons, booked)
    and splits_no_shipment(wagons, booked)
    and (if has_light_tares(swap.after, swap.makeup) and swap.makeup.has_order(swap.after) {
      swap.makeup.allows(wagons)
    })
    and if doubles_nothing(swap.before) and doubles_nothing(swap.after) and has_no_repeats(booked) {
      doubles_nothing(wagons)
    }
}
