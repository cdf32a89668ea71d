// What's asked of a train as a whole, beyond each wagon's limits.
import ./blocks { Cut }
import ./cargo { Station }
import ./loading { Freedom }
import ./wagon { Wagon }

pub type TrainWeight = Int where 1 <= it <= 100_000_000

pub data Makeup {
  max_train_kg: TrainWeight? = none,
  block_stops: List<Station>? = none,  // In calling order, if the train is in blocks.
}

pub fn train_kg(wagons: [Wagon]) -> Int { wagons.sum(it => it.tare_kg + it.load.weight_kg()) }

// How much more the train may weigh.
pub fn Makeup.spare_kg(self, wagons: [Wagon]) -> Int {
  limit = @max_train_kg else return Int.max_value()
  limit - train_kg(wagons)
}

// Sets apart the wagons that may be loaded for the destination, which is all of them unless the
// train is in blocks.
pub fn Makeup.cut(self, wagons: [Wagon], destination: Station, freedom: Freedom) -> Cut {
  stops = @block_stops else return Cut { stretch: wagons }
  if freedom is :keep_pairs { return blocks.cut(wagons, stops, destination) }
  blocks.cut(blocks.make_way(wagons, stops, destination), stops, destination)
}
