// The stored data. Every change to it has to pass the rules in rules.stet.
import server/saved_state { Tx }
import server/store
import ./changes { is_fair }
import ./inspections { Slot }
import ./rules
import ./shipment { Shipment }
import ./train { Train, TrainStage }
import ./validity { is_valid }

pub data TrainIndexes {
  timetable: store.Index<(Text, Moment)>,  // by the name of the stage
  due: store.Due,
}

pub TrainIndexes is store.Indexes<Text, Train> {
  fn add_keys(edit self, _id: Text, train: Train) {
    @timetable.add((train.stage.name, train.departs_at))
    if train.stage is :open { @due.add(train.replan_at else train.cutoff_at) }
  }
}

pub data ShipmentIndexes {
  declarant: store.Index<Text>,
  train: store.Index<Text>,
  train_positions: store.Index<Text>,
  train_kg: store.Index<Text>,
  is_unscheduled: store.Index<Bool>,
  container: store.Index<Text>,
  awaits_slot: store.Index<Bool>,
  has_slot: store.Index<Bool>,
  slot_places: store.Index<Text>,
}

pub ShipmentIndexes is store.Indexes<Text, Shipment> {
  fn add_keys(edit self, _id: Text, shipment: Shipment) {
    claim every key: Text {
      @train.has(key) == ((old @train).has(key) or shipment.train() == key)
    }

    claim every key: Bool {
      @is_unscheduled.has(key)
        == ((old @is_unscheduled).has(key) or key == (shipment.stage is :unscheduled))
    }

    claim every key: Bool {
      if @awaits_slot.has(key) { (old @awaits_slot).has(key) or shipment.is_live() }
    }

    claim every item in shipment.items {
      if shipment.is_live() { @container.has(item.number) }
    }

    claim every key: Text {
      @declarant.has(key) == ((old @declarant).has(key) or key == shipment.declarant)
    }

    @declarant.add(shipment.declarant)
    @is_unscheduled.add(shipment.stage is :unscheduled)
    if shipment.train() is some(train) {
      @train.add(train)
      @train_positions.add_amount(train, shipment.positions())
      @train_kg.add_amount(train, shipment.weight_kg())
    }

    if not shipment.is_live() { return }
    @awaits_slot.add(shipment.items.any(it => it.inspection is :awaiting_slot))
    var places = Map<Text, Int>()
    for item in shipment.items {
      @container.add_unique(item.number)
      if item.inspection is :reserved(slot) { places.increment(slot) }
    }

    if not places.is_empty() { @has_slot.add(true) }
    for slot, count in places { @slot_places.add_amount(slot, count) }
  }
}

pub data SlotIndexes { ends_at: store.Index<Moment> }

pub SlotIndexes is store.Indexes<Text, Slot> {
  fn add_keys(edit self, _id: Text, slot: Slot) { @ends_at.add(slot.ends_at) }
}

// Ids come from `tx.new_id()`, so a table that's keyed by them is in the order its rows were added.
pub type State {
  // When customs ordered each inspection that it has yet to record. They're kept by container
  // number, so that an order outlasts a booking.
  pub orders: store.Table<Text, Moment> = store.Table(),
  pub shipments: store.Table<Text, Shipment, store.InMemory, ShipmentIndexes> = store.Table(),
  pub slots: store.Table<Text, Slot, store.InMemory, SlotIndexes> = store.Table(),
  pub trains: store.Table<Text, Train, store.InMemory, TrainIndexes> = store.Table(),
}

pub State is store.Tables

pub const database = saved_state.Database<State>.new()

// These three are for ids that come from stored rows, which are never removed.
pub fn State.train(self, id: Str) -> Train { @trains.get(id) else panic("the train is stored") }

pub fn State.slot(self, id: Str) -> Slot { @slots.get(id) else panic("the slot is stored") }

pub fn State.shipment(self, id: Str) -> Shipment {
  @shipments.get(id) else panic("the shipment is stored")
}

// The shipments that are booked on a train or left on it, with their ids, oldest first.
pub fn State.bookings(self, train_id: Str) -> List<(Text, Shipment)> {
  claim every (id, shipment) in result {
    identical(@shipments.row(id), some(shipment)) and shipment.train() == train_id
  }

  claim every id: Text {
    if @shipments.row(id)?.train() == train_id {
      any booking in result { booking.0 == id }
    }
  }

  claim result.all_distinct(booking => booking.0)

  @shipments.all_with_key(it => it.train, train_id).to_list()
}

// Oldest first.
pub fn State.unscheduled(self) -> List<Text> {
  claim every id in result { @shipments.row(id)?.stage is some(:unscheduled) }

  @shipments.all_with_key(it => it.is_unscheduled, true).keys()
}

// Whether the container is in a shipment that's live.
pub fn State.is_booked(self, number: Str) -> Bool {
  claim every id: Text {
    if @shipments.row(id) is some(shipment) and shipment.holds(number) { result }
  }

  @shipments.count_by(it => it.container, number) > 0
}

// In order of departure.
pub fn State.open_trains(self) -> List<Text> {
  @trains.all_by(it => it.timetable).under(TrainStage.open.name).keys()
}

// The cutoff of the train, if it's open.
pub fn State.open_cutoff(self, train_id: Str) -> Moment? {
  train = try @trains.get(train_id)
  if train.stage is :open { train.cutoff_at } else { none }
}

pub fn State.booked_positions(self, train_id: Str) -> Size {
  @shipments.sum_by(it => it.train_positions, train_id)
}

pub fn State.booked_kg(self, train_id: Str) -> Size {
  @shipments.sum_by(it => it.train_kg, train_id)
}

pub fn State.reserved_places(self, slot_id: Str) -> Size {
  @shipments.sum_by(it => it.slot_places, slot_id)
}

pub State is saved_state.Stored {
  keeps_members = true

  fn rules(before: State, after: State, edit tx: Tx) {
    rules.guard(before, after, edit tx)

    // Every route and job has to prove this. Only the tests of the guards skip it.
    if not tx.skips_proof {
      proved require if is_valid(before) { is_valid(after) }
      proved require if is_valid(before) { is_fair(after, before, tx.user_id, tx.role) }
    }
  }
}
