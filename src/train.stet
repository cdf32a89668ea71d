// A scheduled departure.
import ./wagon { Wagon }

// The longest trains on the region's lines have about 70 wagons.
pub const max_wagons = 80

pub type TrainName = Text where 1 <= it.char_count() <= 80

const station_characters = ascii_set_where(c => c is 'A'..='Z' | '0'..='9')

// A code and not a name, so that one station can't be spelled in two ways.
pub type Station = Text
  where 1 <= it.size <= 16 and it.bytes.all(c => station_characters.has(c)),
    "must be 1 to 16 capital letters or digits"

pub data Train {
  name: TrainName,
  cutoff_at: Moment,  // Bookings and clearances are due by then.
  departs_at: Moment,
  stops: List<Station>,
  wagons: List<Wagon>,
}
