// Runs long trains in blocks, whose mixed wagons make them slow to plan, through the built server.
// A request that's refused ends the script. Each case has stops of its own, which keeps it apart.
import exec
import json { Json }
import web
import ./client {
  appoint_all, await_plan, book, NewContainer, NewTrain, NewWagon, number, Saved, start, WagonList,
}

data Shipment is Json { train: Text }

type Terminal { planner: web.Client, officer: web.Client, declarant: web.Client, serial: Int = 0 }

data Booking { id: Text, first_number: Text }

// Each wagon is its load limit and its balance limit.
fn Terminal.schedule(
  self,
  day: Int,
  stops: [Text],
  wagons: [(Int, Int)],
  in_blocks: Bool = false,
) -> Text {
  at = Moment.epoch() + 24h * (50_000 + day)
  @planner.post_json<Saved>("/trains", json.encode(NewTrain {
    name: "T",
    cutoff_at: at,
    departs_at: at,
    stops,
    wagons: List.filled_by(wagons.size, i => NewWagon {
      number: "W{i + 1}",
      max_load_kg: wagons[i].0,
      max_imbalance_kg: wagons[i].1,
    }),
    in_blocks,
  })).id
}

fn Terminal.book_shorts(edit self, train: Str, stop: Str, weights: [Int]) -> Booking {
  containers = List.filled_by(weights.size, i => NewContainer {
    number: number(@serial + i),
    weight_kg: weights[i],
  })

  @serial += weights.size
  Booking { id: book(@declarant, train, containers, stop), first_number: containers[0].number }
}

fn Terminal.decide(self, shipment: Str, container: Str, decision: Str) {
  _ = @officer.post_json<Saved>(
    "/shipments/{shipment}/containers/{container}/customs",
    json.object().put("decision", decision).finish(),
  )
}

fn Terminal.advance(self, train: Str, step: Str) -> WagonList {
  @planner.post_json<WagonList>("/trains/{train}/{step}", "\{}")
}

fn Terminal.list(self, train: Str) -> WagonList {
  @planner.get_json<WagonList>("/trains/{train}/wagons")
}

fn Terminal.train_of(self, booking: Booking) -> Text {
  @planner.get_json<Shipment>("/shipments/{booking.id}").train
}

fn Terminal.schedule_awkward(self, day: Int, stop: Str) -> Text {
  wagons = List.filled(4, (50_000, 8_000)) + List.filled_by(76, k => (35_000 + 10 * k, 25_000))
  @schedule(day, [stop], wagons, in_blocks: true)
}

// Schedules an awkward train, ahead of any other for the stop, with this many shorts. They roll
// onto it in one plan, where booking them there would take a plan for each.
fn Terminal.fill_awkward(edit self, day: Int, stop: Str, count: Size) -> (Text, List<Booking>) {
  (feeder, train) = (@schedule(0, [stop], [(60_000, 5_000)]), @schedule_awkward(day, stop))
  bookings = List.filled_by(count, i => @book_shorts(feeder, stop, [20_000 + 7_919 * i % 5_000]))
  _ = @advance(feeder, "cancel")
  _ = await_plan(@planner, train)
  (train, bookings)
}

// Three shipments come off a final list, and each rolls onto another train that's nearly full.
fn Terminal.take_off(edit self, stop: Str, action: Str) {
  monday = @schedule(0, [stop], List.filled(2, (60_000, 5_000)))
  first = @serial
  cargo: List<List<Int>> = [[12_000, 24_000], [12_000], [24_000]]
  bookings = cargo.map(weights => @book_shorts(monday, stop, weights))
  for at, owner in [0, 0, 1, 2] { @decide(bookings[owner].id, number(first + at), "clear") }
  if @advance(monday, "close").train_kg != 72_000 { panic("a shipment missed the final list") }

  third = @fill_awkward(3, stop, 319).0
  second = @fill_awkward(2, stop, 319).0
  later = [@fill_awkward(1, stop, 318).0, second, third]
  if action == "cancel" {
    _ = @advance(monday, "cancel")
  } else {
    @decide(bookings[0].id, bookings[0].first_number, action)
    if @list(monday).revision != 2 { panic("the list wasn't revised") }
    departure = web.Request { method: "POST", body: :json(`{"revision":1}`) }
    if @planner.send("/trains/{monday}/depart", departure).status() != 409 { panic("it departed") }
  }

  if @list(monday).train_kg != 0 { panic("a container is still aboard") }
  for at, booking in bookings {
    if @train_of(booking) != later[at] { panic("a shipment rolled to the wrong train") }
  }
}

fn Terminal.close_awkward(edit self, stop: Str) {
  (first, bookings) = @fill_awkward(1, stop, 320)
  second = @schedule_awkward(2, stop)
  for i, it in bookings {
    if i % 20 > 0 { @decide(it.id, it.first_number, "clear") }
  }

  final = @advance(first, "close")
  aboard = final.wagons.flat_map(it => it.containers)
  if aboard.size != 84 or not aboard.all(it => it.is_cleared) { panic("the final list is wrong") }
  for it in bookings {
    expected = if aboard.any(container => container.shipment == it.id) { first } else { second }
    if @train_of(it) != expected { panic("a shipment is on the wrong train") }
  }

  _ = await_plan(@planner, second)
}

// Two small trains have 640 bookings, and a long one in blocks is scheduled to relieve them.
fn Terminal.relieve(edit self, stops: [Text]) {
  crowded = List.filled_by(2, _ => @schedule(1, stops, List.filled(4, (70_000, 5_000))))
  for i in 0..640 {
    _ = @book_shorts(crowded[i / 320], stops[i % 3], [20_000 + 7_919 * i % 10_000])
  }

  before = crowded.map(it => @list(it).wagons)
  wagons = List.filled(40, (45_000, 5_000)) + List.filled(40, (55_000, 10_000))
  relief = @list(@schedule(1, stops, wagons, in_blocks: true))
  if not relief.wagons.all(it => it.containers.size == 2) { panic("a wagon isn't full") }
  if relief.blocks.map(it => it.destination) != stops.reversed() { panic("the blocks are wrong") }
  if crowded.map(it => @list(it).wagons) != before { panic("a shipment that had places moved") }
}

fn main() {
  server = start()
  (planner, officer, declarant) = appoint_all()
  var terminal = Terminal { planner, officer, declarant }
  terminal.relieve(["A", "B", "C"])
  for at, action in ["hold", "order_inspection", "cancel"] { terminal.take_off("OFF{at}", action) }
  terminal.close_awkward("CLOSE")
  if exec.stop(server, :term, 10s) is not :exited(0) { panic("the server didn't stop cleanly") }
}
