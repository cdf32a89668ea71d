// Slow searches that miss nothing, to compare the planner with. They share no code with it.
import ./cargo { Container, Station }
import ./wagon { is_safe, Load, Wagon }

// Tries every way of loading the first container.
pub fn can_all_ride(wagons: [Wagon], containers: [Container]) -> Bool {
  first = containers.first() else return true
  for at, wagon in wagons {
    if wagons[..at].has(wagon) { continue }  // One just like it has been tried.
    others = wagons[..at] + wagons[at + 1..]
    if is_safe(:single(first), wagon.limits) and can_all_ride(others, containers[1..]) {
      return true
    }

    for i in 1..containers.size {
      if is_safe(:pair(first, containers[i]), wagon.limits)
          and can_all_ride(others, containers[1..i] + containers[i + 1..]) {
        return true
      }
    }
  }

  false
}

// Whether `needed` can all ride, with the help of any of these whole shipments.
pub fn can_ride_with_help(
  wagons: [Wagon],
  needed: [Container],
  helpers: [List<Container>],
) -> Bool {
  if needed.sum(it => it.length.positions) > 2 * wagons.size { return false }
  first = helpers.first() else return can_all_ride(wagons, needed)
  can_ride_with_help(wagons, needed, helpers[1..])
    or can_ride_with_help(wagons, needed + first, helpers[1..])
}

// Tries every way of giving each load a wagon of its own.
pub fn can_all_be_carried(wagons: [Wagon], loads: [Load]) -> Bool {
  first = loads.first() else return true
  for at, wagon in wagons {
    if is_safe(first, wagon.limits)
        and can_all_be_carried(wagons[..at] + wagons[at + 1..], loads[1..]) {
      return true
    }
  }

  false
}

// Tries every way of giving each load a wagon of its own, with those for later stops ahead.
pub fn can_run_in_blocks(wagons: [Wagon], loads: [Load], stops: [Station]) -> Bool {
  if loads.is_empty() { return true }
  if loads.size > wagons.size { return false }
  for at, load in loads {
    if loads.all(it => stop_of(it, stops) <= stop_of(load, stops))
        and is_safe(load, wagons[0].limits)
        and can_run_in_blocks(wagons[1..], loads[..at] + loads[at + 1..], stops) {
      return true
    }
  }

  can_run_in_blocks(wagons[1..], loads, stops)
}

// Tries every way of giving each load a wagon of its own, with those for later stops ahead if there
// are `stops`. Each load comes with the wagon that it's on, if any. Returns how few have to leave
// it.
pub fn fewest_moves(
  wagons: [Wagon],
  loads: [(Load, Size?)],
  stops: List<Station>?,
  next: Size = 0,
) -> Int? {
  if loads.is_empty() { return 0 }
  if loads.size > wagons.size - next { return none }
  var fewest = fewest_moves(wagons, loads, stops, next + 1)
  for at, (load, place) in loads {
    if not is_safe(load, wagons[next].limits) { continue }
    if stops is some(order) and loads.any(it => stop_of(it.0, order) > stop_of(load, order)) {
      continue
    }

    rest = fewest_moves(wagons, loads[..at] + loads[at + 1..], stops, next + 1) else continue
    moves = rest + Int(place is some(from) and from != next)
    fewest = min(moves, fewest else moves)
  }

  fewest
}

// Whether the containers could all get on with nothing else moving, alone or beside any other.
pub fn can_slip_in(wagons: [Wagon], containers: [Container], stops: List<Station>?) -> Bool {
  first = containers.first() else {
    order = stops else return true
    return wagons
      .filter(it => it.load is not :empty)
      .map(it => -stop_of(it.load, order))
      .is_sorted()
  }

  for at, wagon in wagons {
    var after = copy wagons
    load: Load = match wagon.load {
      :empty => :single(first)
      :single(front) => :pair(front, first)
      :pair(_, _) => continue
    }

    if after[at].set_load(load) and can_slip_in(after, containers[1..], stops) { return true }
  }

  false
}

// Whether the containers could all get on a train in blocks, if its loads only moved whole.
pub fn can_join_blocks(wagons: [Wagon], containers: [Container], stops: [Station]) -> Bool {
  can_join(wagons, wagons.map(it => it.load).filter(it => it is not :empty), containers, stops)
}

fn can_join(wagons: [Wagon], loads: [Load], containers: [Container], stops: [Station]) -> Bool {
  first = containers.first() else return can_run_in_blocks(wagons, loads, stops)
  for at, load in loads {
    :single(front) = load else continue
    if front.length is :short
        and front.destination == first.destination
        and can_join(
          wagons,
          loads[..at] + loads[at + 1..] + [:pair(front, first)],
          containers[1..],
          stops,
        ) {
      return true
    }
  }

  can_join(wagons, loads + [:single(first)], containers[1..], stops)
}

fn stop_of(load: Load, stops: [Station]) -> Size {
  :single(front) | :pair(front, _) = load else panic("it isn't empty")
  stops.find(front.destination) else panic("the train calls there")
}

// Whether they could all ride if any partner at all turned up. Weights are in whole tonnes.
pub fn can_ride_with_luck(wagons: [Wagon], containers: [Container]) -> Bool {
  first = containers.first() else return true
  strangers = List.filled_by(first.weight_kg / 1000, at => {
    Container { ..first, weight_kg: 1000 * (at + 1) }
  })

  for at, wagon in wagons {
    others = wagons[..at] + wagons[at + 1..]
    has_place = is_safe(:single(first), wagon.limits)
      or strangers.any(it => is_safe(:pair(first, it), wagon.limits))
    if has_place and can_ride_with_luck(others, containers[1..]) { return true }

    for i in 1..containers.size {
      if is_safe(:pair(first, containers[i]), wagon.limits)
          and can_ride_with_luck(others, containers[1..i] + containers[i + 1..]) {
        return true
      }
    }
  }

  false
}
