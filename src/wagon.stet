// A wagon, and the limits on what it carries.

// The upper bound is far above any real wagon. It only keeps sums of weights in range.
pub type Kilograms = Int where 0 <= it <= 1_000_000

pub type WagonNumber = Text where 1 <= it.char_count() <= 32

pub data Limits {
  max_load_kg: Kilograms,
  max_imbalance_kg: Kilograms,  // between the front and the rear position
}

pub data Wagon { number: WagonNumber, limits: Limits }
