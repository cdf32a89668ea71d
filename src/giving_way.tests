// Compares how slots are handed out with a slow model, which follows the rule word for word.
import sim
import ./inspections { Slot }
import ./samples { empty_wagon, long, shipment_of }
import ./train { Train }

// A container that needs an inspection. It has a cutoff if its train is open.
data Case { shipment: Int, item: Int, cutoff_at: Moment?, slot: Size? }

fn soonest_free(cases: [Case], slots: [Slot], now: Moment) -> Size? {
  List
    .filled_by(slots.size, at => Size(at))
    .filter(
      at => now < slots[at].starts_at and cases.count(it => it.slot == at) < slots[at].capacity
    )
    .sorted_by(at => slots[at].ends_at)
    .first()
}

// Finds the container a slot that ends by its cutoff. The cases are of no use if it returns false.
fn seat_in_time(edit cases: List<Case>, who: Size, slots: [Slot], now: Moment, turns: Int) -> Bool {
  cutoff_at = cases[who].cutoff_at else return false
  if soonest_free(cases, slots, now) is some(free) and slots[free].ends_at <= cutoff_at {
    cases[who].slot = free
    return true
  }

  var able = List<(Moment, Int, Moment, Int, Size)>()
  for at, it in cases {
    slot = slots[it.slot else continue]
    if now < slot.starts_at and slot.ends_at <= cutoff_at {
      able.push((it.cutoff_at else continue, it.shipment, slot.ends_at, it.item, at))
    }
  }

  (_, _, _, _, giver) = able.max() else return false
  cases[who].slot = cases[giver].slot.take()

  // Containers that are as urgent as each other would go on giving way forever.
  turns < cases.size and seat_in_time(edit cases, giver, slots, now, turns + 1)
}

fn model(take cases: List<Case>, slots: [Slot], now: Moment) -> List<Case> {
  for who in 0..cases.size {
    if cases[who].slot is not none { continue }
    var tried = copy cases
    if seat_in_time(edit tried, who, slots, now, 0) {
      cases = tried
    } else {
      cases[who].slot = soonest_free(cases, slots, now)
    }
  }

  cases
}

// Times are in whole hours, so that they often tie.
fn any_time() -> Moment { Moment.epoch() + 1h * Sim.below(10) }

fn any_cases(slots: [Slot], cutoffs: [Moment]) -> List<Case> {
  var cases = List<Case>()
  for shipment in 0..2 + Sim.below(8) {
    cutoff_at = cutoffs.get(Sim.below(cutoffs.size + 1))
    for item in 0..1 + Sim.below(2) {
      // Most have the soonest slot, as they would have been given.
      slot = match Sim.below(5) {
        0 => none
        1 => soonest_free(cases, slots, any_time() - 2h)
        else => soonest_free(cases, slots, Moment.epoch() - 2h)
      }

      cases.push(Case { shipment, item, cutoff_at, slot })
    }
  }

  cases
}

// Each cutoff has one train, and a shipment that has none is unscheduled.
fn state_of(cases: [Case], slots: [Slot]) -> State {
  var state = State {}
  for at, slot in slots { state.slots.put("{at}", slot) }
  for run in cases.chunks_by(it => it.shipment) {
    var shipment = shipment_of(run.map(it => long(10 * it.shipment + it.item, 20)), :unscheduled)
    for i, edit item in shipment.items {
      item.inspection = if run[i].slot is some(at) { :reserved("{at}") } else { :awaiting_slot }
    }

    if run[0].cutoff_at is some(at) {
      shipment.stage = :booked("{at}")
      state.trains.put("{at}", Train {
        name: "T",
        cutoff_at: at,
        departs_at: at,
        stops: ["KZALA"],
        wagons: [empty_wagon()],
      })
    }

    state.shipments.put("{run[0].shipment}", shipment)
  }

  state
}

test "slots are handed out, and containers give way, as the model says" (_seed: u32) {
  now = Moment.epoch()
  for _ in 0..50 {
    slots = List.filled_by(2 + Sim.below(8), _ => {
      ends_at = any_time() + 1h
      Slot { starts_at: ends_at - 1h * sim.one_of([1, 1, 2]), ends_at, capacity: 1 + Sim.below(3) }
    })

    cases = any_cases(slots, List.filled_by(5, _ => any_time()))
    var state = state_of(cases, slots)
    inspections.reserve_for_waiting(edit state, now)
    expected = state_of(model(cases, slots, now), slots)
    expect state.shipments.all().to_list() == expected.shipments.all().to_list()
  }
}
