// Takes shipments off trains in the built server, when the later ones are long, in blocks and slow
// to plan. Each case has a stop of its own, which keeps it apart.
import exec
import web
import ./client { appoint_all, await_plan, number, start }
import ./terminal { Booking, Terminal }

fn schedule_awkward(terminal: Terminal, day: Int, stop: Str) -> Text {
  wagons = List.filled(4, (50_000, 8_000)) + List.filled_by(76, k => (35_000 + 10 * k, 25_000))
  terminal.schedule(day, [stop], wagons, in_blocks: true)
}

// Schedules an awkward train, ahead of any other for the stop, with this many shorts. They roll
// onto it in one plan, where booking them there would take a plan for each.
fn fill_awkward(
  edit terminal: Terminal,
  day: Int,
  stop: Str,
  count: Size,
) -> (Text, List<Booking>) {
  (feeder, train) =
    (terminal.schedule(0, [stop], [(60_000, 5_000)]), schedule_awkward(terminal, day, stop))
  bookings =
    List.filled_by(count, i => terminal.book_shorts(feeder, stop, [20_000 + 7_919 * i % 5_000]))
  _ = terminal.advance(feeder, "cancel")
  _ = await_plan(terminal.planner, train)
  (train, bookings)
}

// Three shipments come off a final list, and each rolls onto another train that's nearly full.
fn take_off(edit terminal: Terminal, stop: Str, action: Str) {
  monday = terminal.schedule(0, [stop], List.filled(2, (60_000, 5_000)))
  first = terminal.serial
  cargo: List<List<Int>> = [[12_000, 24_000], [12_000], [24_000]]
  bookings = cargo.map(weights => terminal.book_shorts(monday, stop, weights))
  for at, owner in [0, 0, 1, 2] {
    terminal.decide(bookings[owner].id, number(first + at), "clear")
  }

  if terminal.advance(monday, "close").train_kg != 72_000 {
    panic("a shipment missed the final list")
  }

  third = fill_awkward(edit terminal, 3, stop, 319).0
  second = fill_awkward(edit terminal, 2, stop, 319).0
  later = [fill_awkward(edit terminal, 1, stop, 318).0, second, third]
  if action == "cancel" {
    _ = terminal.advance(monday, "cancel")
  } else {
    terminal.decide(bookings[0].id, bookings[0].first_number, action)
    if terminal.list(monday).revision != 2 { panic("the list wasn't revised") }
    departure = web.Request { method: "POST", body: :json(`{"revision":1}`) }
    if terminal.planner.send("/trains/{monday}/depart", departure).status() != 409 {
      panic("it departed")
    }
  }

  if terminal.list(monday).train_kg != 0 { panic("a container is still aboard") }
  for at, booking in bookings {
    if terminal.train_of(booking) != later[at] { panic("a shipment rolled to the wrong train") }
  }
}

fn close_awkward(edit terminal: Terminal, stop: Str) {
  (first, bookings) = fill_awkward(edit terminal, 1, stop, 320)
  second = schedule_awkward(terminal, 2, stop)
  for i, it in bookings {
    if i % 20 > 0 { terminal.decide(it.id, it.first_number, "clear") }
  }

  final = terminal.advance(first, "close")
  aboard = final.wagons.flat_map(it => it.containers)
  if aboard.size != 84 or not aboard.all(it => it.is_cleared) { panic("the final list is wrong") }
  for it in bookings {
    expected = if aboard.any(container => container.shipment == it.id) { first } else { second }
    if terminal.train_of(it) != expected { panic("a shipment is on the wrong train") }
  }

  _ = await_plan(terminal.planner, second)
}

fn main() {
  server = start()
  (planner, officer, declarant) = appoint_all()
  var terminal = Terminal { planner, officer, declarant }
  for at, action in ["hold", "order_inspection", "cancel"] {
    take_off(edit terminal, "OFF{at}", action)
  }

  close_awkward(edit terminal, "CLOSE")
  if exec.stop(server, :term, 10s) is not :exited(0) { panic("the server didn't stop cleanly") }
}
