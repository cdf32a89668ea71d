// What a valid state means for the people who depend on it, worded apart from `is_valid`, so that
// a slip in that would show here.
import ./cargo { Container }
import ./packing { carries, places }
import ./state { State }
import ./validity { is_in_shipment, is_valid }

// Nothing on a final list is uncleared or due for inspection, or weighs other than was booked.
pub proof fn final_list_is_cleared(state: State, train_id: Text, container: Container) {
  require is_valid(state)
  require state.trains.row(train_id) is some(train)
    and train.stage is not :open
    and carries(train.wagons, container)
  claim state.shipments.row(container.shipment) is some(shipment) and any item in shipment.items {
    item.number == container.number
      and item.weight_kg == container.weight_kg
      and item.is_cleared
      and item.inspection is :not_required | :done
  }
}

// No container that customs is waiting to inspect is on a final list, however it was booked.
pub proof fn final_list_has_no_order(state: State, train_id: Text, container: Container) {
  require is_valid(state)
  require state.trains.row(train_id) is some(train)
    and train.stage is :final
    and carries(train.wagons, container)
  claim state.orders.row(container.number) is none
}

// No container leaves part of its shipment behind, or goes on a train that can't deliver it.
pub proof fn shipment_travels_together(state: State, train_id: Text, container: Container) {
  require is_valid(state)
  claim if state.trains.row(train_id) is some(train) and carries(train.wagons, container) {
    state.shipments.row(container.shipment) is some(shipment)
      and train.stops.has(shipment.destination)
      and every item in shipment.items {
        carries(train.wagons, Container {
          ..container,
          number: item.number,
          length: item.length,
          weight_kg: item.weight_kg,
        })
      }
  }
}

// No locomotive is given more than it can haul.
pub proof fn train_is_not_overweight(state: State, train_id: Text) {
  require is_valid(state)
  claim if state.trains.row(train_id) is some(train) and train.max_train_kg is some(limit) {
    train.wagons.sum(it => it.tare_kg)
        + train.wagons.sum(wagon => wagon.containers().sum(it => it.weight_kg))
      <= limit
  }
}

// On a train in blocks, no stop has to move a container that's going farther to get at its own.
pub proof fn no_stop_has_to_shunt(state: State, train_id: Text, front: Size, back: Size) {
  require is_valid(state)
  claim if state.trains.row(train_id) is some(train)
      and train.in_blocks
      and front < back < train.wagons.size {
    every ahead in train.wagons[front].containers() {
      every behind in train.wagons[back].containers() {
        train.stops.find(ahead.destination) is some(stop)
          and train.stops[..stop + 1].has(behind.destination)
      }
    }
  }
}

// No container has two places on trains that have yet to leave.
pub proof fn container_has_one_place(
  state: State,
  first_id: Text,
  one: Container,
  second_id: Text,
  other: Container,
) {
  require is_valid(state), one.number == other.number
  claim if state.trains.row(first_id) is some(first)
      and state.trains.row(second_id) is some(second)
      and first.stage is not :departed
      and second.stage is not :departed
      and carries(first.wagons, one)
      and carries(second.wagons, other) {
    first_id == second_id and one == other and places(first.wagons, one) == 1
  }

  rider_is_booked(state, first_id, one)
  rider_is_booked(state, second_id, other)
}

proof fn rider_is_booked(state: State, train_id: Text, container: Container) {
  require is_valid(state)
  claim if state.trains.row(train_id) is some(train)
      and train.stage is not :departed
      and carries(train.wagons, container) {
    is_in_shipment(state, container.number, container.shipment)
      and state.shipments.row(container.shipment) is some(shipment)
      and shipment.train() == train_id
      and shipment.lists_each_once()
      and shipment.declares(container.shipment, container)
  }
}

// No shipment is forgotten on a train that will never take it. It's on a final list, or on a train
// that has yet to choose.
pub proof fn no_booking_is_stranded(state: State, id: Text) {
  require is_valid(state)
  claim if state.shipments.row(id) is some(shipment) and shipment.stage is :booked(train_id) {
    state.trains.row(train_id) is some(train) and match train.stage {
      :open => true
      :final => every it: Container {
        if shipment.declares(id, it) { carries(train.wagons, it) }
      }
      :departed | :canceled => false
    }
  }
}
