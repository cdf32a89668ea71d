// Schedules relief trains that are slow to plan, in the built server. Each has stops of its own,
// which keeps it apart.
import exec
import random
import ./client { start }
import ./terminal { day, Terminal, wagon }

// Two small trains have 640 bookings, and a long one in blocks is scheduled to relieve them.
fn relieve(edit terminal: Terminal, stops: [Text]) {
  crowded =
    List.filled_by(2, _ => terminal.schedule(day(1), stops, List.filled(4, wagon(70_000, 5_000))))
  for i in 0..640 {
    _ = terminal.book_shorts(crowded[i / 320], stops[i % 3], [20_000 + 7_919 * i % 10_000])
  }

  before = crowded.map(it => terminal.list(it).wagons)
  wagons = List.filled(40, wagon(45_000, 5_000)) + List.filled(40, wagon(55_000, 10_000))
  relief = terminal.list(terminal.schedule(day(1), stops, wagons, in_blocks: true))
  if not relief.wagons.all(it => it.containers.size == 2) { panic("a wagon isn't full") }
  if relief.blocks.map(it => it.destination) != stops.reversed() { panic("the blocks are wrong") }
  if crowded.map(it => terminal.list(it).wagons) != before {
    panic("a shipment that had places moved")
  }
}

// Makes each request that plans a train, on a drawn one. Its wagons are near what a pair weighs, so
// that many shipments almost fit.
fn plan_drawn(edit terminal: Terminal, seed: Int) {
  var rng = random.new(seed)
  stops = List.filled_by(2 + rng.below(3), at => "DRAWN{seed}S{at}")
  crowded = List.filled_by(2, _ => terminal.schedule(day(1), stops, [wagon(70_000, 5_000)]))
  bookings = List.filled_by(640, i => {
    terminal.book_shorts(crowded[i / 320], stops[i % stops.size], [20_000 + rng.below(10_000)])
  })

  (weak_count, weak_kg) = (35 + rng.below(10), 44_000 + rng.below(2_000))
  wagons = List.filled(weak_count, wagon(weak_kg, 5_000))
    + List.filled(80 - weak_count, wagon(weak_kg + 9_000 + rng.below(2_000), 10_000))
  train = terminal.schedule(day(1), stops, wagons, in_blocks: true)
  for it in bookings { terminal.clear(it) }
  for it in crowded { _ = terminal.advance(it, "cancel") }

  leaving = bookings.first_where(it => terminal.train_of(it) == train) else panic("it took nobody")
  terminal.cancel(leaving)
  for at, step in ["close", "cancel"] {
    _ = terminal.swap_wagon(train, "W{1 + 40 * at + rng.below(40)}", "X{at}", wagon(30_000, 5_000))
    _ = terminal.advance(train, step)
  }
}

fn main() {
  server = start()
  var terminal = Terminal()
  for seed in 0..4 { plan_drawn(edit terminal, seed) }
  relieve(edit terminal, ["A", "B", "C"])
  if exec.stop(server, :term, 10s) is not :exited(0) { panic("the server didn't stop cleanly") }
}
