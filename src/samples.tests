// Containers, wagons, shipments and trains for tests, with weights in tonnes.
import ./cargo { Container, Length, shipments_of }
import ./packing { containers_on }
import ./shipment { Item, Shipment, Stage }
import ./train { Train }
import ./wagon { Limits, Wagon }

pub fn number(serial: Int) -> Text { "TEST{serial.zero_pad(7)}" }

pub fn sample(serial: Int, length: Length, tonnes: Int, shipment: Str, to: Str) -> Container {
  Container { number: number(serial), shipment, destination: to, length, weight_kg: tonnes * 1000 }
}

// Unless it's given a shipment, it's one by itself.
pub fn short(serial: Int, tonnes: Int, shipment: Str? = none, to: Str = "KZALA") -> Container {
  sample(serial, :short, tonnes, shipment else "{serial}"[..], to)
}

pub fn long(serial: Int, tonnes: Int, shipment: Str? = none) -> Container {
  sample(serial, :long, tonnes, shipment else "{serial}"[..], "KZALA")
}

pub fn empty_wagon(max_load: Int = 60, max_imbalance: Int = 5) -> Wagon {
  Wagon("W", Limits { max_load_kg: max_load * 1000, max_imbalance_kg: max_imbalance * 1000 })
}

// Ann's booking of these containers, on train T unless it's given a stage.
pub fn shipment_of(
  containers: [Container],
  stage: Stage = :booked("T"),
  not_before: Moment = Moment.epoch(),
  is_cleared: Bool = false,
) -> Shipment {
  items = containers.map(Container { number, length, weight_kg, .. } => {
    Item { number, length, weight_kg, is_cleared }
  })

  Shipment { declarant: "ann", destination: containers[0].destination, items, not_before, stage }
}

// Containers that are listed together, and name the same shipment, are booked as one, and cleared.
pub fn bookings_of(containers: [Container]) -> List<(Text, Shipment)> {
  containers
    .chunks_by(it => it.shipment)
    .map(own => (own[0].shipment, shipment_of(own, is_cleared: true)))
}

// An open train, which was planned after each booking.
pub fn planned(
  wagons: [Wagon],
  booked: [Container],
  max_train_kg: Int? = none,
  in_blocks: Bool = false,
) -> Train {
  var train = Train {
    name: "T",
    cutoff_at: Moment.epoch(),
    departs_at: Moment.epoch(),
    stops: ["KZALA", "UZTAS"],
    wagons,
    max_train_kg,
    in_blocks,
  }

  bookings = bookings_of(booked)
  for count in 1..=bookings.size { train.load(bookings[..count], :rearrange) }
  train
}

// The shipments that are aboard, in order of their ids.
pub fn riders(wagons: [Wagon]) -> List<Text> { shipments_of(containers_on(wagons)).keys().sorted() }

// The shipment of each container on each wagon.
pub fn riders_by_wagon(wagons: [Wagon]) -> List<List<Text>> {
  wagons.map(wagon => wagon.containers().map(it => it.shipment).sorted())
}
