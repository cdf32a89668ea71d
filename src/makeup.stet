// What's asked of a train as a whole, beyond each wagon's limits.
import ./block_order { Cut, keeps_order }
import ./cargo { Station }
import ./packing { gross_kg }
import ./wagon { Wagon }

pub type TrainWeight = Int where 1 <= it <= 100_000_000

// How much a plan may move. Once loading may have begun, it has to keep each pair on its wagon.
pub type Freedom = rearrange | keep_pairs

pub data Makeup {
  max_train_kg: TrainWeight? = none,
  block_stops: List<Station>? = none,  // In calling order, if the train is in blocks.
}

// Whether a train can run with these wagons as they're loaded.
pub spec fn Makeup.allows(self, wagons: [Wagon]) -> Bool {
  @can_haul(wagons) and @has_order(wagons)
}

pub spec fn Makeup.has_order(self, wagons: [Wagon]) -> Bool {
  if @block_stops is some(stops) { keeps_order(wagons, stops) }
}

pub spec fn Makeup.can_haul(self, wagons: [Wagon]) -> Bool {
  if @max_train_kg is some(limit) { gross_kg(wagons) <= limit }
}

pub spec fn Makeup.margin_kg(self, wagons: [Wagon]) -> Int {
  if @max_train_kg is some(limit) { limit - gross_kg(wagons) } else { Int.max_value() }
}

pub fn train_kg(wagons: [Wagon]) -> Int {
  claim result == gross_kg(wagons)

  wagons.sum(it => it.tare_kg + it.load.weight_kg())
}

// How much more the train may weigh.
pub fn Makeup.spare_kg(self, wagons: [Wagon]) -> Int {
  claim result == @margin_kg(wagons)

  limit = @max_train_kg else return Int.max_value()
  limit - train_kg(wagons)
}

// Sets apart the wagons that may be loaded for the destination, which is all of them unless the
// train is in blocks.
pub fn Makeup.cut(self, wagons: [Wagon], destination: Station, freedom: Freedom) -> Cut {
  claim result.is_of(wagons)
  claim if freedom is :keep_pairs {
    identical(result.ahead + result.stretch + result.behind, wagons)
  }

  stops = @block_stops else return Cut { stretch: wagons }
  if freedom is :keep_pairs { return block_order.cut(wagons, stops, destination) }
  block_order.cut(block_order.make_way(wagons, stops, destination), stops, destination)
}
