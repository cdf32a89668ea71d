// Runs the longest train through the built server, on real sockets and files: a full standby list,
// the largest shipment, a kill, a cutoff that rolls most of it forward, and then the largest urgent
// booking, a relief train, and a train in blocks with a weight limit. It swaps wagons on the way.
import exec
import ./client { start }
import ./terminal { Booking, day, Terminal, wagon, WagonList }

// No two of its wagons have the same limits.
fn schedule_longest(terminal: Terminal, at: Moment) -> Text {
  terminal.schedule(at, ["KZALA"], List.filled_by(80, i => wagon(60_000 + i, 4_000 - i)))
}

// It fills a train, and a slot.
fn book_largest(edit terminal: Terminal, train: Str) -> Booking {
  weights = List.filled_by(160, i => 9_000 + 100 * i)
  terminal.book_shorts(train, "KZALA", weights, needs_inspection: true)
}

fn check_slot(terminal: Terminal, booking: Booking, slot: Str) {
  if not terminal.slots_of(booking).all(it => it == slot) {
    panic("a container has the wrong slot")
  }
}

fn check_full(list: WagonList) {
  for it in list.wagons {
    [front, rear] = it.containers else panic("a wagon isn't full")
    if front.weight_kg + rear.weight_kg > it.max_load_kg { panic("a wagon is overloaded") }
    if (front.weight_kg - rear.weight_kg).abs() > it.max_imbalance_kg {
      panic("a wagon is unbalanced")
    }
  }
}

// Its wagons differ widely, so that loads have to shift. It has a full standby list for 20 stops,
// and a seventh of that is never cleared.
fn close_in_blocks(edit terminal: Terminal, at: Moment) {
  stops = List.filled_by(20, i => "S{i.zero_pad(2)}")
  wagons = List.filled_by(80, i => {
    wagon(30_000 + i * 37 % 80 * 500, 2_000 + i * 53 % 80 * 100, tare_kg: 20_000)
  })

  max_train_kg = 3_600_000
  train = terminal.schedule(at, stops, wagons, in_blocks: true, max_train_kg: max_train_kg)
  next = terminal.schedule(at, stops, wagons, in_blocks: true, max_train_kg: max_train_kg)
  for i in 0..320 {
    booking = terminal.book_shorts(train, stops[i * 7 % 20], [3_000 + i * 7_919 % 27_000])
    if i % 7 > 0 { terminal.clear(booking) }
  }

  final = terminal.advance(train, "close")
  if final.stage != "final" { panic("the train didn't close") }
  for list in [final, terminal.await_plan(next)] {
    if list.train_kg > max_train_kg { panic("the train is too heavy") }
    if list.blocks.size < 20 or not list.blocks.map(it => it.destination).reversed().is_sorted() {
      panic("the blocks are wrong")
    }
  }

  if final.train_kg < max_train_kg - 60_000 { panic("the train had weight to spare") }

  // The heaviest wagon that there can be takes half the cargo off, whether the list is final or
  // not.
  for id in [train, next] {
    list = terminal.swap_wagon(id, "W41", "X", wagon(0, 0, tare_kg: 1_000_000))
    if list.train_kg > max_train_kg { panic("the train is too heavy") }
    if list.train_kg < max_train_kg - 60_000 { panic("too much came off") }
    if not list.blocks.map(it => it.destination).reversed().is_sorted() {
      panic("the blocks are wrong")
    }
  }
}

fn main() {
  var server = start(), terminal = Terminal()
  today = day(0)
  first = schedule_longest(terminal, today + 10h)
  second = schedule_longest(terminal, today + 20h)

  // The largest shipment fills the first train, and is never cleared.
  early = terminal.add_slot(today + 1h, 160)
  largest = book_largest(edit terminal, first)

  // As many stand by, each cleared, and each too heavy to ride alone.
  for i in 160..320 {
    booking = terminal.book_shorts(first, "KZALA", [10_000 + i * 37 % 160 * 100])
    terminal.clear(booking)
  }

  before = terminal.list(first)
  if before.standby.size != 160 { panic("the wrong shipments stand by") }
  _ = exec.stop(server, :kill, 0s)
  server = start()
  if terminal.list(first) != before { panic("the plan is lost") }

  final = terminal.advance(first, "close")
  check_full(final)
  if not final.wagons.flat_map(it => it.containers).all(it => it.is_cleared) {
    panic("a container isn't cleared")
  }

  if final.left_behind.size != 1 { panic("the wrong shipments are left behind") }
  check_full(terminal.await_plan(second))

  _ = terminal.advance(first, "depart")

  // The largest shipment needs every wagon, so it stands by while one of them is too weak.
  if terminal.swap_wagon(second, "W1", "X", wagon(1_000, 0)).train_kg != 0 {
    panic("a shipment is split")
  }

  check_full(terminal.swap_wagon(second, "X", "W1", wagon(60_000, 4_000)))

  // The shipment that rolled forward can wait, so all of it gives way.
  late = terminal.add_slot(today + 15h, 160)
  urgent = book_largest(edit terminal, schedule_longest(terminal, today + 5h))
  check_slot(terminal, urgent, early)
  check_slot(terminal, largest, late)

  // More stand by on three trains than one plan takes, and the oldest of them can't share a wagon.
  for weight_kg in [30_500, 30_500, 20_000] {
    crowded = schedule_longest(terminal, today + 30h)
    _ = terminal.book_shorts(crowded, "KZALA", List.filled(160, 9_000))
    for _ in 0..160 { _ = terminal.book_shorts(crowded, "KZALA", [weight_kg]) }
  }

  check_full(terminal.list(schedule_longest(terminal, today + 30h)))
  close_in_blocks(edit terminal, today + 40h)
  if exec.stop(server, :term, 10s) is not :exited(0) { panic("the server didn't stop cleanly") }
}
