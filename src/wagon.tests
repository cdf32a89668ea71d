import ./samples { empty_wagon, long, short }

fn is_accepted(load: Load) -> Bool {
  var wagon = empty_wagon(max_load: 60, max_imbalance: 5)
  is_loaded = wagon.set_load(load)
  expect wagon.load == if is_loaded { load } else { Load.empty }
  is_loaded
}

test "a wagon takes up to its weight limit" {
  expect is_accepted(:single(long(1, 60))) and not is_accepted(:single(long(1, 61)))
  expect is_accepted(:pair(short(1, 30), short(2, 30)))
  expect not is_accepted(:pair(short(1, 30), short(2, 31)))
}

test "a wagon's ends differ by at most its balance limit, and an empty end weighs nothing" {
  expect is_accepted(:pair(short(1, 20), short(2, 15)))
  expect not is_accepted(:pair(short(1, 21), short(2, 15)))
  expect not is_accepted(:pair(short(1, 15), short(2, 21)))
  expect is_accepted(:single(short(1, 5))) and not is_accepted(:single(short(1, 6)))
}

test "only short containers for one destination share a wagon" {
  expect not is_accepted(:pair(short(1, 10), long(2, 10)))
  expect not is_accepted(:pair(short(1, 10), short(2, 10, to: "UZTAS")))
}
