// What's asked of a train as a whole, beyond each wagon's limits.
import ./wagon { Wagon }

pub fn train_kg(wagons: [Wagon]) -> Int { wagons.sum(it => it.tare_kg + it.load.weight_kg()) }
