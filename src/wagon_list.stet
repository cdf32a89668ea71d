// The planner's wagon list for one departure.
import json { Json }
import ./cargo { Container, Length }
import ./makeup { TrainWeight }
import ./obstacles { Obstacle }
import ./packing { gross_kg }
import ./state { State }
import ./train { LeftBehind, Train, TrainStage }
import ./wagon { Position, Wagon }

pub data WagonList {
  train: Text,
  name: Text,
  departs_at: Moment,
  stage: TrainStage,
  revision: Int,
  train_kg: Int,
  max_train_kg: TrainWeight?,
  blocks: List<BlockLine>?,
  wagons: List<WagonLine>,
  standby: List<StandbyLine>,
  left_behind: List<LeftBehind>,
}

pub WagonList is Json

pub data BlockLine {
  destination: Text,
  first_wagon: Text,
  last_wagon: Text,
  containers: Int,
  load_kg: Int,
}

pub data WagonLine {
  number: Text,
  max_load_kg: Int,
  max_imbalance_kg: Int,
  tare_kg: Int,
  destination: Text?,
  load_kg: Int,
  containers: List<ContainerLine>,
}

pub data ContainerLine {
  position: Position,
  number: Text,
  shipment: Text,
  length: Length,
  weight_kg: Int,
  is_cleared: Bool,
}

pub data StandbyLine { shipment: Text, reason: Obstacle }

spec fn WagonLine.shows(self, wagon: Wagon) -> Bool {
  @number == wagon.number
    and @max_load_kg == wagon.limits.max_load_kg
    and @max_imbalance_kg == wagon.limits.max_imbalance_kg
    and @tare_kg == wagon.tare_kg
    and match wagon.load {
      :empty => @containers.is_empty() and @load_kg == 0
      :single(only) => @containers is [line]
        and line.shows(only, if only.length is :long { :whole } else { :front })
        and @load_kg == only.weight_kg
        and @destination == only.destination
      :pair(front, rear) => @containers is [first, second]
        and first.shows(front, :front)
        and second.shows(rear, :rear)
        and @load_kg == front.weight_kg + rear.weight_kg
        and @destination == front.destination
    }
}

spec fn ContainerLine.shows(self, container: Container, position: Position) -> Bool {
  @position == position
    and @number == container.number
    and @shipment == container.shipment
    and @length == container.length
    and @weight_kg == container.weight_kg
}

pub fn wagon_list(state: State, id: Str, train: Train) -> WagonList {
  claim result.stage == train.stage and result.wagons.size == train.wagons.size
  claim result.train_kg == gross_kg(train.wagons) and result.max_train_kg == train.max_train_kg
  claim every at, wagon in train.wagons { result.wagons[at].shows(wagon) }

  bookings = state.bookings(id)
  aboard = train.shipments_aboard()
  cleared = Set.of(bookings.flat_map(((_, shipment)) => shipment.cleared_numbers()))
  wagons = train.wagons.map(wagon => wagon_line(wagon, cleared))
  WagonList {
    train: id,
    name: train.name,
    departs_at: train.departs_at,
    stage: train.stage,
    revision: train.revision,
    train_kg: makeup.train_kg(train.wagons),
    max_train_kg: train.max_train_kg,
    left_behind: train.left_behind,
    blocks: if train.in_blocks { block_lines(wagons) } else { none },
    wagons,
    standby: bookings.filter_map(((shipment_id, shipment)) => {
      if aboard.has(shipment_id) { return none }
      StandbyLine { shipment: shipment_id, reason: train.obstacle(shipment_id, shipment) }
    }),
  }
}

fn block_lines(wagons: [WagonLine]) -> List<BlockLine> {
  loaded = wagons.filter(it => it.destination is not none)
  loaded.chunks_by(it => it.destination).map(block => BlockLine {
    destination: block[0].destination else panic("it's loaded"),
    first_wagon: block[0].number,
    last_wagon: block[block.size - 1].number,
    containers: block.sum(it => it.containers.size),
    load_kg: block.sum(it => it.load_kg),
  })
}

fn wagon_line(wagon: Wagon, cleared: Set<Text>) -> WagonLine {
  claim result.shows(wagon)

  containers = wagon.containers()
  WagonLine {
    number: wagon.number,
    max_load_kg: wagon.limits.max_load_kg,
    max_imbalance_kg: wagon.limits.max_imbalance_kg,
    tare_kg: wagon.tare_kg,
    destination: containers.first()?.destination,
    load_kg: containers.sum(it => it.weight_kg),
    containers: wagon.positions().map(((position, container)) => {
      Container { number, shipment, length, weight_kg, .. } = container
      ContainerLine {
        position,
        number,
        shipment,
        length,
        weight_kg,
        is_cleared: cleared.has(number),
      }
    }),
  }
}
