// A wagon and its load. Only this module can load one, and it never does so unsafely.
import server/store
import ./cargo { Container, Kilograms, Length }

pub type WagonNumber = Text where 1 <= it.char_count() <= 32

pub data Limits {
  max_load_kg: Kilograms,
  max_imbalance_kg: Kilograms,  // between the front and the rear position
}

// A single long container takes both positions, and a single short one takes the front.
pub type Load = empty | single(Container) | pair(front: Container, rear: Container)

pub type Wagon {
  pub readonly number: WagonNumber,
  pub readonly limits: Limits,
  pub readonly load: Load = :empty,
  pub readonly tare_kg: Kilograms = 0,  // Its own weight, which doesn't count against its limits.
}
  claim is_safe(@load, @limits)

pub Wagon is store.Row

// The rule that the claims use. The code has its own version below, so that one slip can't change
// both.
pub fn is_safe(load: Load, limits: Limits) -> Bool {
  match load {
    :empty => true
    :single(only) => only.weight_kg <= limits.max_load_kg
      and (only.length is :long or only.weight_kg <= limits.max_imbalance_kg)
    :pair(front, rear) => front.length is :short
      and rear.length is :short
      and front.destination == rear.destination
      and front.weight_kg + rear.weight_kg <= limits.max_load_kg
      and front.weight_kg <= rear.weight_kg + limits.max_imbalance_kg
      and rear.weight_kg <= front.weight_kg + limits.max_imbalance_kg
  }
}

pub fn Limits.allow_weights(self, front_kg: Kilograms, rear_kg: Kilograms) -> Bool {
  front_kg + rear_kg <= @max_load_kg and (front_kg - rear_kg).abs() <= @max_imbalance_kg
}

pub fn Limits.allow_alone(self, container: Container) -> Bool {
  claim result == is_safe(:single(container), self)

  match container.length {
    :long => container.weight_kg <= @max_load_kg
    :short => @allow_weights(container.weight_kg, 0)
  }
}

pub fn Limits.allow_pair(self, front: Container, rear: Container) -> Bool {
  claim result == is_safe(:pair(front, rear), self)

  front.length.positions + rear.length.positions == 2
    and @allow_weights(front.weight_kg, rear.weight_kg)
    and front.destination == rear.destination
}

pub fn Limits.allow(self, load: Load) -> Bool {
  claim result == is_safe(load, self)

  match load {
    :empty => true
    :single(only) => @allow_alone(only)
    :pair(front, rear) => @allow_pair(front, rear)
  }
}

// Whether it could ride here, given the best partner that there could be.
pub fn Limits.could_take(self, length: Length, weight_kg: Kilograms) -> Bool {
  partner_kg = if length is :long { 0 } else { max(weight_kg - @max_imbalance_kg, 0) }
  weight_kg + partner_kg <= @max_load_kg
}

pub fn Wagon.new(take number: WagonNumber, limits: Limits, tare_kg: Kilograms = 0) -> Wagon {
  Wagon { number, limits, tare_kg }
}

pub fn Wagon.emptied(self) -> Wagon { Wagon(@number, @limits, @tare_kg) }

// Returns false, and leaves the wagon as it was, if the load isn't safe on it.
pub fn Wagon.set_load(edit self, take load: Load) -> Bool {
  claim result == is_safe(old load, @limits)
  claim @load == if result { old load } else { old @load }
  claim @number == old @number and @limits == old @limits and @tare_kg == old @tare_kg

  is_allowed = @limits.allow(load)
  if is_allowed { @load = load }
  is_allowed
}

pub fn Wagon.free_positions(self) -> Int {
  match @load {
    :empty => 2
    :single(only) => 2 - only.length.positions
    :pair(_, _) => 0
  }
}

pub fn Load.weight_kg(self) -> Int {
  match self {
    :empty => 0
    :single(only) => only.weight_kg
    :pair(front, rear) => front.weight_kg + rear.weight_kg
  }
}

// The least limits that allow a load, which has to be safe on some wagon.
pub fn Load.needs(self) -> Limits {
  max_imbalance_kg: Kilograms = match self {
    :empty => 0
    :single(only) => if only.length is :long { 0 } else { only.weight_kg }
    :pair(front, rear) => (front.weight_kg - rear.weight_kg).abs()
  }

  Limits { max_load_kg: @weight_kg(), max_imbalance_kg }
}

pub fn Limits.cover(self, needs: Limits) -> Bool {
  needs.max_load_kg <= @max_load_kg and needs.max_imbalance_kg <= @max_imbalance_kg
}

// The most that any of them allows. A load that this rules out needn't be tried on each wagon.
pub fn loosest_of(limits: [Limits]) -> Limits? {
  Limits {
    max_load_kg: try limits.map(it => it.max_load_kg).max(),
    max_imbalance_kg: try limits.map(it => it.max_imbalance_kg).max(),
  }
}

// The limits of the wagons that are empty.
pub fn spare_limits_of(wagons: [Wagon]) -> List<Limits> {
  wagons.filter_map(it => if it.load is :empty { it.limits } else { none })
}

pub type Position = front | rear | whole

pub fn Wagon.positions(self) -> List<(Position, Container)> {
  match @load {
    :empty => []
    :single(only) => [(if only.length is :long { :whole } else { :front }, only)]
    :pair(front, rear) => [(:front, front), (:rear, rear)]
  }
}

pub fn Wagon.containers(self) -> List<Container> { @load.containers() }

// Front first.
pub fn Load.containers(self) -> List<Container> {
  match self {
    :empty => []
    :single(only) => [only]
    :pair(front, rear) => [front, rear]
  }
}

// The harm, apart from how the rule is worded: no wagon has more on it than it can bear or hold.
pub proof fn no_wagon_is_overloaded(wagon: Wagon) {
  claim wagon.containers().sum(it => it.weight_kg) <= wagon.limits.max_load_kg
  claim wagon.containers().sum(it => it.length.positions) <= 2
}

// Nor is either end heavier than the other by more than its limit, as the wagon list places them.
pub proof fn no_wagon_is_lopsided(wagon: Wagon) {
  spec front_kg = wagon.positions().sum(((at, it)) => if at is :front { it.weight_kg } else { 0 })
  spec rear_kg = wagon.positions().sum(((at, it)) => if at is :rear { it.weight_kg } else { 0 })
  claim max(front_kg - rear_kg, rear_kg - front_kg) <= wagon.limits.max_imbalance_kg
}
