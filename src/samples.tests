// Containers and wagons for tests, with weights in tonnes.
import ./cargo { Container, Length }
import ./wagon { Limits, Wagon }

pub fn number(serial: Int) -> Text { "TEST{serial.zero_pad(7)}" }

pub fn sample(serial: Int, length: Length, tonnes: Int, shipment: Str, to: Str) -> Container {
  Container { number: number(serial), shipment, destination: to, length, weight_kg: tonnes * 1000 }
}

// Unless it's given a shipment, it's one by itself.
pub fn short(serial: Int, tonnes: Int, shipment: Str? = none, to: Str = "KZALA") -> Container {
  sample(serial, :short, tonnes, shipment else "{serial}"[..], to)
}

pub fn long(serial: Int, tonnes: Int, shipment: Str? = none) -> Container {
  sample(serial, :long, tonnes, shipment else "{serial}"[..], "KZALA")
}

pub fn empty_wagon(max_load: Int = 60, max_imbalance: Int = 5) -> Wagon {
  Wagon("W", Limits { max_load_kg: max_load * 1000, max_imbalance_kg: max_imbalance * 1000 })
}
