// The members of a terminal, for scripts that schedule many trains. A request that's refused ends
// the script.
import json { Json }
import web
import ./client { book, NewContainer, NewTrain, NewWagon, number, Saved, WagonList }

data Shipment is Json { train: Text? }

pub data Terminal {
  planner: web.Client,
  officer: web.Client,
  declarant: web.Client,
  serial: Int = 0,
}

pub data Booking { id: Text, first_number: Text }

// Each wagon is its load limit and its balance limit.
pub fn Terminal.schedule(
  self,
  day: Int,
  stops: [Text],
  wagons: [(Int, Int)],
  in_blocks: Bool = false,
) -> Text {
  at = Moment.epoch() + 24h * (50_000 + day)
  @planner.post_json<Saved>("/trains", json.encode(NewTrain {
    name: "T",
    cutoff_at: at,
    departs_at: at,
    stops,
    wagons: List.filled_by(wagons.size, i => NewWagon {
      number: "W{i + 1}",
      max_load_kg: wagons[i].0,
      max_imbalance_kg: wagons[i].1,
    }),
    in_blocks,
  })).id
}

pub fn Terminal.book_shorts(edit self, train: Str, stop: Str, weights: [Int]) -> Booking {
  containers = List.filled_by(weights.size, i => NewContainer {
    number: number(@serial + i),
    weight_kg: weights[i],
  })

  @serial += weights.size
  Booking { id: book(@declarant, train, containers, stop), first_number: containers[0].number }
}

pub fn Terminal.decide(self, shipment: Str, container: Str, decision: Str) {
  _ = @officer.post_json<Saved>(
    "/shipments/{shipment}/containers/{container}/customs",
    json.object().put("decision", decision).finish(),
  )
}

pub fn Terminal.advance(self, train: Str, step: Str) -> WagonList {
  @planner.post_json<WagonList>("/trains/{train}/{step}", "\{}")
}

pub fn Terminal.list(self, train: Str) -> WagonList {
  @planner.get_json<WagonList>("/trains/{train}/wagons")
}

pub fn Terminal.train_of(self, booking: Booking) -> Text? {
  @planner.get_json<Shipment>("/shipments/{booking.id}").train
}
