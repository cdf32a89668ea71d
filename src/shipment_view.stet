// A shipment as it's shown to callers. It says nothing of whose containers share its wagons.
import json { Json }
import ./access
import ./cargo { Length }
import ./obstacles { Obstacle }
import ./shipment { Inspection, Miss, Shipment }
import ./state { State }
import ./wagon { Position, Wagon }

pub type Status = placed | standby | on_final_list | unscheduled | departed | canceled

pub data ShipmentView {
  id: Text,
  declarant: Text,
  destination: Text,
  status: Status,
  train: Text?,
  standby_reason: Obstacle?,
  trains_missed: Int,
  last_miss: Miss?,
  containers: List<ContainerView>,
}

pub ShipmentView is Json

pub data ContainerView {
  number: Text,
  length: Length,
  weight_kg: Int,
  inspection: Text,
  slot: Reservation?,
  is_cleared: Bool,
  place: Place?,
}

pub data Reservation { id: Text, starts_at: Moment, ends_at: Moment }
pub data Place { wagon: Text, position: Position }

// The reply to a request for one shipment. privacy.stet proves that it gives away no other.
pub fn show(state: State, user: Str, rank: Int, id: Str) -> ShipmentView {
  shipment_view(state, id, access.shipment(state, user, rank, id))
}

pub fn shipment_view(state: State, id: Str, shipment: Shipment) -> ShipmentView {
  train = shipment.train().map(it => state.train(it))
  wagons: [Wagon] = if train is some(found) { found.wagons } else { [] }
  places = places_of(id, wagons)
  status: Status = match shipment.stage {
    :booked(_) if train?.stage is some(:final) => :on_final_list
    :booked(_) => if places.is_empty() { :standby } else { :placed }
    :unscheduled => :unscheduled
    :departed(_) => :departed
    :canceled => :canceled
  }

  ShipmentView {
    id,
    declarant: shipment.declarant,
    destination: shipment.destination,
    status,
    train: shipment.train(),
    standby_reason: if status is :standby {
      train.map(it => it.obstacle(id, shipment))
    } else {
      none
    },
    trains_missed: shipment.trains_missed,
    last_miss: shipment.last_miss,
    containers: shipment.items.map(item => ContainerView {
      number: item.number,
      length: item.length,
      weight_kg: item.weight_kg,
      inspection: inspection_name(item.inspection),
      slot: reservation(state, item.inspection),
      is_cleared: item.is_cleared,
      place: places.get(item.number),
    }),
  }
}

// By container number.
fn places_of(id: Str, wagons: [Wagon]) -> Map<Text, Place> {
  var places = Map<Text, Place>()
  for wagon in wagons {
    for (position, container) in wagon.positions() {
      if container.shipment == id {
        places[container.number] = Place { wagon: wagon.number, position }
      }
    }
  }

  places
}

table inspection_name(inspection: Inspection) -> Str {
  :not_required  => "not_required"
  :awaiting_slot => "awaiting_slot"
  :reserved(_)   => "reserved"
  :done          => "done"
}

fn reservation(state: State, inspection: Inspection) -> Reservation? {
  :reserved(id) = inspection else return none
  slot = state.slot(id)
  Reservation { id, starts_at: slot.starts_at, ends_at: slot.ends_at }
}
