// Decides which of a train's shipments ride, and on which wagons. A shipment rides whole or not at
// all, so one that drops out can take its partners' shipments with it, and those theirs.
//
// This module decides whose turn it is. boarding.stet finds the places, with partners.stet, and
// exchanging.stet is the last resort for a container that has lost its partner.
part proofs/loading

import ./block_order
import ./boarding { admit }
import ./cargo { Container, shipments_of, weight_of }
import ./exchanging { exchange_partners }
import ./loading_terms {
  carries_only, could_board, doubles_nothing, has_no_orphans, has_no_repeats, is_in_place,
  is_stuck_needlessly, is_unaffected, leaves_no_lone_one_waiting, splits_no_shipment, stays_put,
  takes_nothing_off,
}
import ./makeup { Freedom, Makeup, train_kg }
import ./packing {
  are_same_wagons, ashore, carries, containers_on, gross_kg, homes_on, moves_nothing,
}
import ./partners { best_partners_first, lightest_shipments_first }
import ./unloading { unload }
import ./wagon { Wagon }

// Returns the wagons with as many of the `booked` shipments on them as it can find places for, and
// nothing else. Those that have places now come first, and then the others in the order given.
pub fn plan(
  take wagons: List<Wagon>,
  booked: [Container],
  freedom: Freedom,
  makeup: Makeup = Makeup {},
) -> List<Wagon> {
  claim carries_only(result, booked), splits_no_shipment(result, booked)
  claim if doubles_nothing(old wagons) and has_no_repeats(booked) { doubles_nothing(result) }
  claim are_same_wagons(result, old wagons)
  claim if makeup.can_haul(old wagons) { makeup.allows(result) }

  // An empty plan would meet all the other claims, if the wagons began empty.
  claim if has_no_repeats(booked) { leaves_no_lone_one_waiting(result, booked, makeup) }

  // If shipments have only been added, none loses its places.
  claim if carries_only(old wagons, booked) and splits_no_shipment(old wagons, booked) {
    takes_nothing_off(result, old wagons)
  }

  // A revision moves no shipment unless a chain of shared wagons links it to one that has changed.
  claim every group: List<Text> {
    if freedom is :keep_pairs and is_unaffected(group, old wagons, booked) {
      stays_put(group, result, old wagons)
    }
  }

  had_places = shipments_of(containers_on(wagons))
  plan_favoring(had_places, wagons, booked, freedom, makeup)
}

// Like `plan`, but the shipments that `had_places` come first even if they've lost them all since.
pub fn plan_favoring(
  had_places: Set<Text>,
  take wagons: List<Wagon>,
  booked: [Container],
  freedom: Freedom,
  makeup: Makeup,
) -> List<Wagon> {
  claim carries_only(result, booked), splits_no_shipment(result, booked)
  claim if doubles_nothing(old wagons) and has_no_repeats(booked) { doubles_nothing(result) }
  claim are_same_wagons(result, old wagons)
  claim if makeup.can_haul(old wagons) { makeup.allows(result) }
  claim if has_no_repeats(booked) { leaves_no_lone_one_waiting(result, booked, makeup) }

  spec only_added =
    carries_only(old wagons, booked) and has_no_orphans(old wagons, booked, had_places)
  claim if only_added { takes_nothing_off(result, old wagons) }
  claim every group: List<Text> {
    if freedom is :keep_pairs and is_unaffected(group, old wagons, booked) {
      stays_put(group, result, old wagons)
    }
  }

  is_booked = Set.of(booked)
  unload(edit wagons, it => not is_booked.has(it))
  prove every group: List<Text> {
    if is_unaffected(group, old wagons, booked) { is_in_place(group, wagons, old wagons, booked) }
  }

  // Shipments may pair up in a ring, which looking for one partner at a time could miss.
  if admit(wagons, ashore(wagons, booked), [], freedom, makeup) is some(loaded) {
    return closed_up(loaded, freedom, makeup)
  }

  orphans = ashore(wagons, booked).filter(it => had_places.has(it.shipment))
  if admit(wagons, orphans, [], freedom, makeup) is some(loaded) { wagons = loaded }

  prove if only_added {
    every it: Container { carries(wagons, it) == carries(old wagons, it) }
  }

  wagons = mended(wagons, booked, had_places, freedom, makeup)
  fill(edit wagons, booked, had_places, freedom, makeup)
  closed_up(wagons, freedom, makeup)
}

// Closes the gaps that planning has left in and between a train's blocks, if loads may still move.
fn closed_up(take wagons: List<Wagon>, freedom: Freedom, makeup: Makeup) -> List<Wagon> {
  claim block_order.has_same_loads(result, old wagons)
  claim if makeup.can_haul(old wagons) { makeup.allows(result) }
  claim if freedom is :keep_pairs or makeup.block_stops is none { identical(result, old wagons) }

  stops = makeup.block_stops else return wagons
  if freedom is :rearrange {
    wagons = block_order.close_up(wagons, stops) else panic("it's in order")
  }

  if not block_order.is_in_order(wagons, stops) { panic("each step kept the train in order") }
  wagons
}

// The first containers to find new partners may use up weight that the others need. So if lighter
// partners would keep the same shipments and more, they go ahead of older ones.
fn mended(
  wagons: [Wagon],
  booked: [Container],
  had_places: Set<Text>,
  freedom: Freedom,
  makeup: Makeup,
) -> List<Wagon> {
  proved require carries_only(wagons, booked)
  claim carries_only(result, booked), splits_no_shipment(result, booked)
  claim is_reloading(result, wagons, booked, makeup)
  claim if has_no_orphans(wagons, booked, had_places) { identical(result, wagons) }
  claim every group: List<Text> {
    every first: List<Wagon> {
      if freedom is :keep_pairs and is_in_place(group, wagons, first, booked) {
        is_in_place(group, result, first, booked)
      }
    }
  }

  var usual = copy wagons
  mend(edit usual, booked, had_places, freedom, makeup, :oldest)
  waiting = ashore(usual, booked)
  lost = shipments_of(waiting).intersection(had_places)
  if lost.is_empty() or weight_of(waiting) <= makeup.spare_kg(usual) { return usual }

  var light = copy wagons
  mend(edit light, booked, had_places, freedom, makeup, :lightest)
  still_lost = shipments_of(ashore(light, booked)).intersection(had_places)
  if still_lost.size < lost.size and lost.has_all(still_lost) { light } else { usual }
}

type Preference = oldest | lightest

// Finds new partners for the containers that have lost theirs. If it can't, it takes their whole
// shipment off, and goes on to the containers that this leaves alone.
fn mend(
  edit wagons: List<Wagon>,
  booked: [Container],
  had_places: Set<Text>,
  freedom: Freedom,
  makeup: Makeup,
  preference: Preference,
) {
  proved require carries_only(wagons, booked)
  claim carries_only(wagons, booked), splits_no_shipment(wagons, booked)
  claim is_reloading(wagons, old wagons, booked, makeup)
  claim if has_no_orphans(old wagons, booked, had_places) { identical(wagons, old wagons) }

  claim every group: List<Text> {
    every first: List<Wagon> {
      if freedom is :keep_pairs and is_in_place(group, old wagons, first, booked) {
        is_in_place(group, wagons, first, booked)
      }
    }
  }

  var dropped = Set<Text>()  // These can't come back until `fill`, or this might never end.
  loop {
    invariant carries_only(wagons, booked)
    invariant is_reloading(wagons, old wagons, booked, makeup)
    invariant if has_no_orphans(old wagons, booked, had_places) { identical(wagons, old wagons) }
    invariant every group: List<Text> {
      every first: List<Wagon> {
        if freedom is :keep_pairs and is_in_place(group, old wagons, first, booked) {
          is_in_place(group, wagons, first, booked)
        }
      }
    }

    waiting = ashore(wagons, booked)
    aboard = shipments_of(containers_on(wagons))
    orphan = waiting.first_where(it => {
      aboard.has(it.shipment) or (had_places.has(it.shipment) and not dropped.has(it.shipment))
    }) else break

    prove booked.has(orphan) and not carries(wagons, orphan)
    prove if aboard.has(orphan.shipment) {
      any it in booked { it.shipment == orphan.shipment and carries(wagons, it) }
    }

    prove not has_no_orphans(wagons, booked, had_places)
    others = waiting.filter(it => it.shipment != orphan.shipment and not dropped.has(it.shipment))
    missing = waiting.filter(it => it.shipment == orphan.shipment)
    pool = best_partners_first(
      if preference is :lightest { lightest_shipments_first(others) } else { others },
      had_places,
    )
    direct = admit(wagons, missing, pool, freedom, makeup)
    may_exchange = freedom is :rearrange and (direct is none or preference is :lightest)
    exchanged = if may_exchange {
      exchange_partners(wagons, missing, pool, had_places, makeup)
    } else {
      none
    }

    if lighter_of(direct, exchanged) is some(loaded) {
      wagons = loaded
    } else {
      unload(edit wagons, it => it.shipment == orphan.shipment)
      dropped.add(orphan.shipment)
    }
  }
}

fn lighter_of(take first: List<Wagon>?, take second: List<Wagon>?) -> List<Wagon>? {
  if first is some(one) and second is some(other) and train_kg(other) < train_kg(one) {
    return second
  }

  first else second
}

// Starting a round again could take seconds on a long train with a long standby list, so a plan
// repeats at most this many turns for that. Each costs about as much as packing the train.
const max_repeated_turns = 1_000

// Gives each shipment that has no places a turn at those that are left. One that gets on can change
// the pairings, so the others then get another turn. If a new pairing may have freed a wagon, the
// round starts again from the oldest.
fn fill(
  edit wagons: List<Wagon>,
  booked: [Container],
  had_places: Set<Text>,
  freedom: Freedom,
  makeup: Makeup,
) {
  proved require carries_only(wagons, booked), splits_no_shipment(wagons, booked)
  claim carries_only(wagons, booked), splits_no_shipment(wagons, booked)
  claim is_reloading(wagons, old wagons, booked, makeup), takes_nothing_off(wagons, old wagons)
  claim if freedom is :keep_pairs { moves_nothing(wagons, old wagons) }
  claim if has_no_repeats(booked) { leaves_no_lone_one_waiting(wagons, booked, makeup) }

  turns = shipments_of(booked).keys().sorted_by(it => not had_places.has(it))
  var waiting = best_partners_first(ashore(wagons, booked), had_places), has_changed = true
  var repeats_left: Int = max_repeated_turns
  while has_changed {
    invariant if has_no_repeats(booked) and not has_changed {
      leaves_no_lone_one_waiting(wagons, booked, makeup)
    }

    invariant if has_no_repeats(booked) { has_no_repeats(waiting) }
    invariant takes_nothing_off(wagons, old wagons)
    invariant every it: Container {
      waiting.has(it) == (booked.has(it) and not carries(wagons, it))
    }

    has_changed = false
    var passed = 0
    for done, shipment in turns {
      invariant if has_no_repeats(booked) and not has_changed {
        every it in booked {
          if turns[..done].has(it.shipment) { not is_stuck_needlessly(it, wagons, booked, makeup) }
        }
      }

      invariant if freedom is :keep_pairs { moves_nothing(wagons, old wagons) }
      invariant carries_only(wagons, booked), splits_no_shipment(wagons, booked)
      invariant takes_nothing_off(wagons, old wagons)
      invariant every it: Container {
        waiting.has(it) == (booked.has(it) and not carries(wagons, it))
      }

      missing = waiting.filter(it => it.shipment == shipment)
      prove every it in booked {
        if has_no_repeats(booked)
            and it.shipment == shipment
            and is_stuck_needlessly(it, wagons, booked, makeup) {
          missing == [it]
            and makeup.block_stops is none
            and could_board(it, wagons, waiting, makeup.margin_kg(wagons))
        }
      } by {
        lone_one_is_missing(it, wagons, booked, waiting, makeup)
      }

      if missing.is_empty() { continue }
      var loaded = admit(wagons, missing, waiting, freedom, makeup) else {
        passed += 1
        continue
      }

      starts_again =
        freedom is :rearrange and 0 < passed <= repeats_left and eases_loads(loaded, wagons)
      if starts_again and only_pairings(loaded, wagons, shipment) is some(paired) {
        loaded = paired
      }

      prove takes_nothing_off(loaded, wagons)
      wagons = loaded
      waiting = ashore(wagons, waiting)
      has_changed = true
      if starts_again {
        repeats_left -= passed
        break
      }
    }
  }
}

// A shipment may get on by giving other containers new partners, which frees a wagon for it. If so,
// this returns the wagons with those pairings, but without the shipment.
fn only_pairings(loaded: [Wagon], before: [Wagon], shipment: Text) -> List<Wagon>? {
  claim if result is some(after) {
    every it: Container {
      carries(after, it) == (carries(loaded, it) and it.shipment != shipment)
    }
  }

  claim if result is some(after) {
    are_same_wagons(after, loaded) and gross_kg(after) <= gross_kg(loaded)
  }

  claim if result is some(after) and doubles_nothing(loaded) { doubles_nothing(after) }

  var after = copy loaded
  unload(edit after, it => it.shipment == shipment)
  if ashore(after, containers_on(loaded)).any(it => it.shipment != shipment) { return none }
  if eases_loads(after, before) { after } else { none }
}

// Whether the containers that were aboard before are paired so that they need fewer wagons, or so
// that one of them could ride on a wagon that it couldn't.
fn eases_loads(wagons: [Wagon], before: [Wagon]) -> Bool {
  origins = homes_on(before)
  var needed = 0
  for wagon in wagons {
    sources = wagon.containers().filter_map(it => origins.get(it))
    if not sources.is_empty() { needed += 1 }
    for at in sources {
      (now, was) = (wagon.load, before[at].load)
      if now != was and wagons.any(it => it.limits.allow(now) and not it.limits.allow(was)) {
        return true
      }
    }
  }

  needed < before.count(it => it.load is not :empty)
}
