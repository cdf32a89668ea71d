// A scheduled departure.
import ./cargo { Station }
import ./wagon { Wagon }

// The longest trains on the region's lines have about 70 wagons.
pub const max_wagons = 80

pub type TrainName = Text where 1 <= it.char_count() <= 80

pub data Train {
  name: TrainName,
  cutoff_at: Moment,  // Bookings and clearances are due by then.
  departs_at: Moment,
  stops: List<Station>,
  wagons: List<Wagon>,
}
