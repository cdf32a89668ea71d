// Containers, as far as loading them is concerned.
import json { Json }

const station_characters = ascii_set_where(c => c is 'A'..='Z' | '0'..='9')

// A code and not a name, so that one station can't be spelled in two ways.
pub type Station = Text
  where 1 <= it.size <= 16 and it.bytes.all(c => station_characters.has(c)),
    "must be 1 to 16 capital letters or digits"

// The check digit isn't tested, since shippers' own containers often have a wrong one.
pub type ContainerNumber = Text where is_container_number(it), "must be 4 capitals and 7 digits"

fn is_container_number(text: Str) -> Bool {
  text.size == 11
    and text.bytes[..4].all(c => c is 'A'..='Z')
    and text.bytes[4..].all(c => c.is_digit())
}

expect is_container_number("MSKU1234565")
expect ["", "msku1234565", "MSKU 123456", "MSKU12345650"].all(it => not is_container_number(it))

// The upper bounds are far above any real wagon. They only keep sums of weights in range.
pub type Kilograms = Int where 0 <= it <= 1_000_000
pub type GrossWeight = Int where 1 <= it <= 1_000_000

// A wagon has two positions.
pub table Length | positions: Size {
  short          | 1
  long           | 2
}

pub Length is Json

pub data Container {
  number: ContainerNumber,
  shipment: Text,
  destination: Station,
  length: Length,
  weight_kg: GrossWeight,
}

pub spec fn total_kg(containers: [Container]) -> Int {
  claim result >= 0

  containers.sum(it => it.weight_kg)
}

pub fn weight_of(containers: [Container]) -> Int {
  claim result == total_kg(containers)

  containers.sum(it => it.weight_kg)
}

pub fn shipments_of(containers: [Container]) -> Set<Text> {
  claim every id: Text {
    result.has(id) == any it in containers { it.shipment == id }
  }

  Set.of(containers.map(it => it.shipment))
}
