// Swaps one of a train's wagons for another, which may be weaker or heavier.
import ./shipment { Shipment }
import ./train { Train }
import ./wagon { Wagon }

// Puts an empty wagon in the place of the one at `at`, and gives it that one's load if it's safe
// there. An open train is then planned again. A final list is left for the caller to revise.
pub fn swap(edit train: Train, at: Size, take replacement: Wagon, bookings: [(Text, Shipment)]) {
  had_places = train.shipments_aboard()
  _ = replacement.set_load(train.wagons[at].load)
  train.wagons[at] = replacement
  if train.stage is :open {
    train.load(bookings, :rearrange, had_places.difference(train.shipments_aboard()).keys())
  }
}
