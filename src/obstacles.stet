// Says why a shipment has no places, or could never have any.
import ./cargo { Container, weight_of }
import ./makeup { Freedom, Makeup }
import ./packing
import ./wagon { loosest_of, Wagon }

pub type Obstacle = no_partner | no_room | train_weight

// Why a shipment that `plan` left off isn't on these wagons.
pub fn obstacle(
  wagons: [Wagon],
  shipment: [Container],
  freedom: Freedom,
  makeup: Makeup,
) -> Obstacle {
  if weight_of(shipment) > makeup.spare_kg(wagons) { return :train_weight }
  cut = makeup.cut(wagons, shipment[0].destination, freedom)
  if has_room(cut.stretch, shipment) { :no_partner } else { :no_room }
}

// Whether the shipment would fit, given partners.
fn has_room(wagons: [Wagon], shipment: [Container]) -> Bool {
  packed = packing.pack(copy wagons, shipment)
  spare = packed.wagons.filter(it => it.load is :empty)
  packed.left_over.size <= spare.size and packed.left_over.all(container => {
    spare.any(it => it.limits.could_take(container.length, container.weight_kg))
  })
}

// Whether the shipment would need no more wagons than these, if each were as good as the best.
pub fn could_pair_up(wagons: [Wagon], shipment: [Container]) -> Bool {
  loosest = loosest_of(wagons.map(it => it.limits)) else return false
  has_room(wagons.map(it => Wagon(it.number, loosest)), shipment)
}
