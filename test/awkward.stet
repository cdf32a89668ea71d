// Takes shipments off trains in the built server, when the later ones are long, in blocks and slow
// to plan. Each case has a stop of its own, which keeps it apart.
import exec
import web
import ./client { start }
import ./terminal { Booking, day, Terminal, wagon }

fn schedule_awkward(terminal: Terminal, at: Moment, stop: Str) -> Text {
  wagons =
    List.filled(4, wagon(50_000, 8_000)) + List.filled_by(76, k => wagon(35_000 + 10 * k, 25_000))
  terminal.schedule(at, [stop], wagons, in_blocks: true)
}

// Schedules an awkward train, ahead of any other for the stop, with this many shorts. They roll
// onto it in one plan, where booking them there would take a plan for each.
fn fill_awkward(
  edit terminal: Terminal,
  at: Moment,
  stop: Str,
  count: Size,
) -> (Text, List<Booking>) {
  (feeder, train) = (
    terminal.schedule(day(0), [stop], [wagon(60_000, 5_000)]),
    schedule_awkward(terminal, at, stop),
  )
  bookings =
    List.filled_by(count, i => terminal.book_shorts(feeder, stop, [20_000 + 7_919 * i % 5_000]))
  _ = terminal.advance(feeder, "cancel")
  _ = terminal.await_plan(train)
  (train, bookings)
}

// Three shipments come off a final list, and each rolls onto another train that's nearly full.
fn take_off(edit terminal: Terminal, stop: Str, action: Str) {
  monday = terminal.schedule(day(0), [stop], List.filled(2, wagon(60_000, 5_000)))
  cargo: List<List<Int>> = [[12_000, 24_000], [12_000], [24_000]]
  bookings = cargo.map(weights => terminal.book_shorts(monday, stop, weights))
  for it in bookings { terminal.clear(it) }
  if terminal.advance(monday, "close").train_kg != 72_000 {
    panic("a shipment missed the final list")
  }

  third = fill_awkward(edit terminal, day(3), stop, 319).0
  second = fill_awkward(edit terminal, day(2), stop, 319).0
  later = [fill_awkward(edit terminal, day(1), stop, 318).0, second, third]
  if action == "cancel" {
    _ = terminal.advance(monday, "cancel")
  } else {
    terminal.decide(bookings[0], bookings[0].numbers[0], action)
    if terminal.list(monday).revision != 2 { panic("the list wasn't revised") }
    departure = web.Request { method: "POST", body: :json(`{"revision":1}`) }
    if terminal.planner.send("/trains/{monday}/depart", departure).status() != 409 {
      panic("it departed")
    }
  }

  if terminal.list(monday).train_kg != 0 { panic("a container is still aboard") }
  for at, booking in bookings {
    if terminal.train_of(booking) != later[at] { panic("a shipment rolled to the wrong train") }
  }
}

fn close_awkward(edit terminal: Terminal, stop: Str) {
  (first, bookings) = fill_awkward(edit terminal, day(1), stop, 320)
  second = schedule_awkward(terminal, day(2), stop)
  for i, it in bookings {
    if i % 20 > 0 { terminal.clear(it) }
  }

  final = terminal.advance(first, "close")
  aboard = final.wagons.flat_map(it => it.containers)
  if aboard.size != 84 or not aboard.all(it => it.is_cleared) { panic("the final list is wrong") }
  for it in bookings {
    expected = if aboard.any(container => container.shipment == it.id) { first } else { second }
    if terminal.train_of(it) != expected { panic("a shipment is on the wrong train") }
  }

  _ = terminal.await_plan(second)
}

fn main() {
  server = start()
  var terminal = Terminal()
  for at, action in ["hold", "order_inspection", "cancel"] {
    take_off(edit terminal, "OFF{at}", action)
  }

  close_awkward(edit terminal, "CLOSE")
  if exec.stop(server, :term, 10s) is not :exited(0) { panic("the server didn't stop cleanly") }
}
