// A declarant's booking: one or more containers that have to travel together.
import error
import json { Json }
import ./cargo { Container, ContainerNumber, GrossWeight, Length, Station }

pub type Inspection = not_required | awaiting_slot | reserved(slot: Text) | done

pub fn Inspection.is_outstanding(self) -> Bool { self is :awaiting_slot | :reserved(_) }

pub data Item {
  number: ContainerNumber,
  length: Length,
  weight_kg: GrossWeight,
  inspection: Inspection = :not_required,
  is_cleared: Bool = false,
} where not (is_cleared and inspection.is_outstanding())

// A shipment that's booked on a train either has places on its wagons, or stands by for them. One
// that has missed a train is unscheduled until there's another that can take it.
pub type Stage = booked(train: Text) | unscheduled | departed(train: Text) | canceled

pub type MissReason = not_cleared | no_partner | no_room | train_canceled | train_weight
pub MissReason is Json
pub data Miss { train: Text, reason: MissReason }

pub data Shipment {
  declarant: Text,
  destination: Station,
  items: List<Item>,
  // The departure that was first booked. The cargo may not be ready any sooner.
  not_before: Moment,
  stage: Stage,
  trains_missed: Int = 0,
  last_miss: Miss? = none,
}

pub fn Shipment.train(self) -> Text? {
  match @stage {
    :booked(train) | :departed(train) => train
    :unscheduled | :canceled => none
  }
}

// One that has departed or been canceled is only a record, and its containers can be booked again.
pub fn Shipment.is_live(self) -> Bool { @stage is :booked(_) | :unscheduled }

pub fn Shipment.check_live(self) {
  if not @is_live() {
    fail error.conflict("The shipment has departed or been canceled.", code: "shipment_over")
  }
}

// How many of the slot's places it has.
pub spec fn Shipment.places_in(self, slot: Text) -> Int {
  if @is_live() { @items.count(item => item.inspection == :reserved(slot)) } else { 0 }
}

pub fn Shipment.positions(self) -> Size { @items.sum(it => it.length.positions) }

pub fn Shipment.weight_kg(self) -> Size { @items.sum(it => it.weight_kg) }

pub fn Shipment.is_cleared(self) -> Bool { @items.all(it => it.is_cleared) }

pub fn Shipment.cleared_numbers(self) -> List<Text> {
  @items.filter(it => it.is_cleared).map(it => it.number)
}

pub spec fn Item.describes(self, container: Container) -> Bool {
  container.number == @number and container.length == @length and container.weight_kg == @weight_kg
}

// Whether it's one of this shipment's containers, with the figures that were booked.
pub spec fn Shipment.declares(self, id: Text, container: Container) -> Bool {
  container.shipment == id
    and container.destination == @destination
    and any item in @items { item.describes(container) }
}

// Whether it's live, and has a container with this number.
pub spec fn Shipment.holds(self, number: Text) -> Bool {
  @stage is :booked(_) | :unscheduled and any item in @items { item.number == number }
}

pub spec fn Shipment.lists_each_once(self) -> Bool { @items.all_distinct(item => item.number) }

pub spec fn Shipment.has_cargo_of(self, earlier: Shipment) -> Bool {
  opaque
  @declarant == earlier.declarant
    and @destination == earlier.destination
    and @items.size == earlier.items.size
    and every at, was in earlier.items {
      @items[at].number == was.number
        and @items[at].length == was.length
        and @items[at].weight_kg == was.weight_kg
    }
}

proof fn same_cargo_is_declared(later: Shipment, earlier: Shipment) {
  about later.has_cargo_of(earlier)

  require later.has_cargo_of(earlier)

  claim later.destination == earlier.destination
  claim later.lists_each_once() == earlier.lists_each_once()
  claim every number: Text {
    if later.holds(number) and earlier.is_live() { earlier.holds(number) }
  }

  claim every id: Text {
    every it: Container { later.declares(id, it) == earlier.declares(id, it) }
  }
}

// Whether it has the same cargo, and stands the same with customs. Its slots and train may differ.
pub spec fn Shipment.is_like(self, earlier: Shipment) -> Bool {
  @has_cargo_of(earlier) and @items.size == earlier.items.size and every at, was in earlier.items {
    @items[at].is_cleared == was.is_cleared
      and @items[at].inspection.is_outstanding() == was.inspection.is_outstanding()
  }
}

pub fn Shipment.containers(self, id: Str) -> List<Container> {
  claim result.size == @items.size
  claim every at, item in @items { item.describes(result[at]) }
  claim every it: Container { result.has(it) == @declares(id, it) }
  claim if @lists_each_once() {
    every it: Container { result.count_of(it) <= 1 }
  }

  @items.map(Item { number, length, weight_kg, .. } => {
    Container { number, shipment: id, destination: @destination, length, weight_kg }
  })
}

pub fn Shipment.miss_train(edit self, take miss: Miss) {
  @stage = :unscheduled
  @trains_missed += 1
  @last_miss = miss
}
