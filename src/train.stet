// A scheduled departure.
import error
import ./block_order { keeps_order }
import ./cargo { Container, Kilograms, shipments_of, Station }
import ./loading
import ./loading_terms {
  doubles_nothing, has_no_repeats, leaves_no_lone_one_waiting, shares_no_wagon, stays_put,
  takes_nothing_off,
}
import ./makeup { Freedom, Makeup, TrainWeight }
import ./obstacles { Obstacle }
import ./packing { are_same_wagons, carries, gross_kg, tares_kg }
import ./shipment { MissReason, Shipment }
import ./wagon { Wagon }

// The longest trains on the region's lines have about 70 wagons.
pub const max_wagons = 80

// Counting those that stand by, it's twice what the longest train holds. It bounds a plan's work.
pub const max_booked_positions = 4 * max_wagons

// It bounds the search for a shipment's next train.
pub const max_open_trains = 500

pub type TrainName = Text where 1 <= it.char_count() <= 80

// While a train is open, its wagon list is provisional, and may have uncleared containers.
pub type TrainStage = open | final | departed | canceled

pub data LeftBehind { shipment: Text, reason: MissReason }

pub data Train {
  name: TrainName,
  cutoff_at: Moment,  // Bookings and clearances are due by then.
  departs_at: Moment,
  stops: List<Station>,
  wagons: List<Wagon>,
  stage: TrainStage = :open,
  revision: Int = 0,          // How many final lists it has had.
  replan_at: Moment? = none,  // Set while it has bookings that its plan hasn't considered.
  left_behind: List<LeftBehind> = [],
  max_train_kg: TrainWeight? = none,
  in_blocks: Bool = false,  // If so, `wagons` is from the front, and `stops` is in calling order.
}

pub table Refusal | message: Literal {
  train_closed    | "The train is closed to bookings."
  too_early       | "The train leaves before the shipment is ready."
  not_a_stop      | "The train doesn't call at that destination."
  does_not_fit    | "The shipment is too large or too heavy for this train, even when it's empty."
}

pub fn Train.positions(self) -> Int { 2 * @wagons.size }

pub fn Train.makeup(self) -> Makeup {
  Makeup { max_train_kg: @max_train_kg, block_stops: if @in_blocks { @stops } else { none } }
}

// Whether it's within any weight limit, and in order if it's in blocks.
pub spec fn Train.can_run(self) -> Bool {
  opaque
  (if @max_train_kg is some(limit) { gross_kg(@wagons) <= limit })
    and if @in_blocks { keeps_order(@wagons, @stops) }
}

// Whether containers that weigh this much in all would leave it within any weight limit.
pub fn Train.can_take_cargo(self, cargo_kg: Int) -> Bool {
  claim result == if @max_train_kg is some(limit) { tares_kg(@wagons) + cargo_kg <= limit }

  limit = @max_train_kg else return true
  @wagons.sum(it => it.tare_kg) + cargo_kg <= limit
}

// The job that closes a train can run late, so this tests the time as well.
pub fn Train.is_open(self, now: Moment) -> Bool { @stage is :open and now < @cutoff_at }

pub fn Train.check_live(self) {
  if @stage is :departed | :canceled {
    fail error.conflict("The train is {@stage}.", code: "train_over")
  }
}

pub fn Train.shipments_aboard(self) -> Set<Text> { shipments_of(packing.containers_on(@wagons)) }

// Why the shipment can't be booked on this train, whatever else is.
pub fn Train.refusal(self, shipment: Shipment, now: Moment) -> Refusal? {
  if not @is_open(now) { return :train_closed }
  if @departs_at < shipment.not_before { return :too_early }
  if not @stops.has(shipment.destination) { return :not_a_stop }
  if not @can_take_cargo(shipment.weight_kg()) { return :does_not_fit }
  if @has_strength_for(shipment) and @has_wagons_for(shipment) { none } else { :does_not_fit }
}

// Whether its stronger wagons have positions for all the containers that no weaker one could take.
fn Train.has_strength_for(self, shipment: Shipment) -> Bool {
  var needs = List<(Kilograms, Size)>()
  for item in shipment.items {
    able = @wagons.map(it => it.limits).filter(it => it.could_take(item.length, item.weight_kg))
    weakest_kg = able.map(it => it.max_load_kg).min() else return false
    needs.push((weakest_kg, item.length.positions))
  }

  needs.all(((load_kg, _)) => {
    needed = needs.sum(((at_least, positions)) => if at_least >= load_kg { positions } else { 0 })
    needed <= 2 * @wagons.count(it => it.limits.max_load_kg >= load_kg)
  })
}

// Whether enough of the containers can share a wagon, if there aren't wagons for one each.
fn Train.has_wagons_for(self, shipment: Shipment) -> Bool {
  shipment.items.size <= @wagons.size or obstacles.could_pair_up(@wagons, shipment.containers(""))
}

// Whether a plan for these bookings may have the container: it has to be as it was booked, and once
// the train has closed, all of its shipment has to be cleared.
pub spec fn may_ride(
  container: Container,
  bookings: [(Text, Shipment)],
  stage: TrainStage,
) -> Bool {
  any booking in bookings {
    booking.1.declares(booking.0, container)
      and (stage is :open or every item in booking.1.items { item.is_cleared })
  }
}

pub spec fn lists_each_once(bookings: [(Text, Shipment)]) -> Bool {
  bookings.all_distinct(booking => booking.0)
    and every booking in bookings { booking.1.lists_each_once() }
}

// Whether each shipment that's aboard is there in full, and may still ride.
pub spec fn has_whole_bookings(
  wagons: [Wagon],
  bookings: [(Text, Shipment)],
  stage: TrainStage,
) -> Bool {
  every one: Container {
    every other: Container {
      if carries(wagons, one) and other.shipment == one.shipment {
        carries(wagons, other) == may_ride(other, bookings, stage)
      }
    }
  }
}

spec fn is_up_to_date(
  group: [Text],
  wagons: [Wagon],
  bookings: [(Text, Shipment)],
  stage: TrainStage,
) -> Bool {
  every it: Container {
    if group.has(it.shipment) { carries(wagons, it) == may_ride(it, bookings, stage) }
  }
}

// The containers that a plan for these bookings may have.
pub fn Train.candidates(self, bookings: [(Text, Shipment)]) -> List<Container> {
  claim every it: Container { result.has(it) == may_ride(it, bookings, @stage) }
  claim if lists_each_once(bookings) { has_no_repeats(result) }

  var booked = List<Container>()
  for done, (id, shipment) in bookings {
    invariant every it: Container { booked.has(it) == may_ride(it, bookings[..done], @stage) }
    invariant if lists_each_once(bookings) { has_no_repeats(booked) }

    if @stage is :open or shipment.is_cleared() { booked.append(shipment.containers(id)) }
  }

  booked
}

// Plans the wagons for these shipments, which come with their ids, oldest first.
pub fn Train.load(edit self, bookings: [(Text, Shipment)], freedom: Freedom) {
  claim has_whole_bookings(@wagons, bookings, @stage)
  claim if doubles_nothing(old @wagons) and lists_each_once(bookings) { doubles_nothing(@wagons) }
  claim are_same_wagons(@wagons, old @wagons)
  claim if (old self).can_run() { @can_run() }

  // No shipment of one container that may ride is left off while a place or a partner is free.
  claim every allowed: List<Container> {
    if lists_each_once(bookings)
        and every it: Container { allowed.has(it) == may_ride(it, bookings, @stage) } {
      leaves_no_lone_one_waiting(@wagons, allowed, @makeup())
    }
  }

  // If bookings have only been added, none loses its places.
  claim if has_whole_bookings(old @wagons, bookings, @stage) {
    takes_nothing_off(@wagons, old @wagons)
  }

  // A revision leaves alone each group of shipments that's still aboard in full, and cleared.
  claim every group: List<Text> {
    if freedom is :keep_pairs
        and shares_no_wagon(group, old @wagons)
        and is_up_to_date(group, old @wagons, bookings, @stage) {
      stays_put(group, @wagons, old @wagons)
    }
  }

  booked = @candidates(bookings)
  @wagons = loading.plan(@wagons, booked, freedom, @makeup())
  prove every allowed: List<Container> {
    if has_no_repeats(booked) and every it: Container { booked.has(it) == allowed.has(it) } {
      leaves_no_lone_one_waiting(@wagons, allowed, @makeup())
    }
  } by {
    loading_terms.waiting_ignores_order(@wagons, booked, allowed, @makeup())
  }

  @replan_at = none
}

pub fn Train.unload_all(edit self) {
  claim are_same_wagons(@wagons, old @wagons), every wagon in @wagons { wagon.load is :empty }
  claim if (old self).can_run() { @can_run() }

  @wagons = @wagons.map(it => it.emptied())
  proof packing.lighter_loads_add_up(@wagons, old @wagons)
}

// How much its latest plan could move. Loading may begin once the first final list is out, so
// that's the last one that's free to rearrange.
fn Train.latest_freedom(self) -> Freedom {
  if @revision > 1 { :keep_pairs } else { :rearrange }
}

// Why a shipment that the plan left off has no places. It only counts room that the plan could use.
pub fn Train.obstacle(self, id: Str, shipment: Shipment) -> Obstacle {
  obstacles.obstacle(@wagons, shipment.containers(id), @latest_freedom(), @makeup())
}

// Why a shipment isn't on the final list.
pub fn Train.miss_reason(self, id: Str, shipment: Shipment) -> MissReason {
  if not shipment.is_cleared() { return :not_cleared }
  match @obstacle(id, shipment) {
    :no_partner => :no_partner
    :no_room => :no_room
    :train_weight => :train_weight
  }
}
