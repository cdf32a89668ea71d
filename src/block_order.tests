import sim
import ./exhaustive { can_run_in_blocks }
import ./samples { empty_wagon, sample }

const stops: List<Station> = ["A", "B", "C"]

fn any_load(serial: Int) -> Load {
  to = sim.one_of(stops)
  front = sample(serial, if Sim.below(2) == 0 { :long } else { :short }, 1 + Sim.below(9), "", to)
  rear = sample(100 + serial, :short, 1 + Sim.below(9), "", to)
  if Sim.below(2) == 0 { :single(front) } else { :pair(front, rear) }
}

// The loads are in no order, and a wagon is empty if the load that was drawn for it isn't safe.
fn any_loaded(take wagons: List<Wagon>) -> List<Wagon> {
  for serial, edit wagon in wagons { _ = wagon.set_load(any_load(serial)) }
  wagons
}

fn mixed_wagons() -> List<Wagon> {
  List.filled_by(1 + Sim.below(7), _ => empty_wagon(4 + Sim.below(14), Sim.below(8)))
}

fn loads_on(wagons: [Wagon]) -> List<Load> {
  wagons
    .filter(it => it.load is not :empty)
    .sorted_by(it => it.containers()[0].number)
    .map(it => it.load)
}

fn destinations(wagons: [Wagon]) -> Text {
  wagons.map(it => it.containers().first()?.destination else "-").join("")
}

test "loads are put in order whenever there's any way to" (_seed: u32) {
  for _ in 0..20 {
    wagons = any_loaded(mixed_wagons())
    closed = close_up(wagons, stops)
    expect (closed is not none) == can_run_in_blocks(wagons, loads_on(wagons), stops)
    if closed is some(after) {
      expect loads_on(after) == loads_on(wagons) and is_in_order(after, stops)
      expect destinations(after).replace("-", "").bytes.reversed().is_sorted()
    }
  }
}

test "on identical wagons, the empty ones are last" (_seed: u32) {
  wagons = any_loaded(List.filled(8, empty_wagon(12, 4)))
  after = close_up(wagons, stops) else panic("any wagon takes any of these loads")
  expect destinations(after).bytes == destinations(wagons).bytes.sorted().reversed()
}

test "a block's stretch has room for another load whenever the train does" (_seed: u32) {
  for _ in 0..20 {
    wagons = close_up(any_loaded(mixed_wagons()), stops) else continue
    load = any_load(50)
    :single(front) | :pair(front, _) = load else panic("it isn't empty")
    spread = make_way(wagons, stops, front.destination)
    expect loads_on(spread) == loads_on(wagons) and is_in_order(spread, stops)

    own = cut(spread, stops, front.destination).stretch
    expect loads_on(own).size == destinations(wagons).count(front.destination)
    expect can_run_in_blocks(own, loads_on(own) + [load], stops)
      == can_run_in_blocks(wagons, loads_on(wagons) + [load], stops)
  }
}
