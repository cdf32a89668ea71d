// What's asked of a train as a whole, beyond each wagon's limits.
import ./wagon { Wagon }

pub type TrainWeight = Int where 1 <= it <= 100_000_000

pub data Makeup { max_train_kg: TrainWeight? = none }

pub fn train_kg(wagons: [Wagon]) -> Int { wagons.sum(it => it.tare_kg + it.load.weight_kg()) }

// How much more the train may weigh.
pub fn Makeup.spare_kg(self, wagons: [Wagon]) -> Int {
  limit = @max_train_kg else return Int.max_value()
  limit - train_kg(wagons)
}
