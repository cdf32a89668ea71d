// Chooses which of the shipments that stand by on other trains a relief train is planned with.
// There can be hundreds of times as many as one plan can handle, and the oldest may be of no use.
import ./cargo { Container }
import ./loading { Freedom }
import ./packing
import ./wagon { Limits, Wagon }

// Returns the oldest shipments in `waiting` that might get places, and the partners that they need,
// up to `room` positions in all. `booked` is what the train already has, placed or not.
//
// With :rearrange, it leaves out only those that no plan could place, unless it runs out of room.
// With :keep_pairs, it takes just those that are sure to suit the places that are free.
pub fn choose(
  wagons: [Wagon],
  booked: [Container],
  waiting: [Container],
  room: Int,
  freedom: Freedom,
) -> Set<Text> {
  most = min(room, wagons.sum(it => it.free_positions()))
  small_enough = waiting.chunks_by(it => it.shipment[..]).filter(it => positions(it) <= most)
  if freedom is :rearrange {
    space = Space(wagons.map(it => it.emptied()))
    return space.pick(loading.ashore(wagons, booked), space.sift(booked, small_enough), room)
  }

  space = Space(wagons)
  sure = space.sift([], small_enough).filter(it => {
    it.size == 1 or packing.pack(copy space.wagons, it).left_over.is_empty()
  })

  // That may have dropped some containers' only partners.
  space.pick([], space.sift([], sure), room)
}

fn positions(shipment: [Container]) -> Int { shipment.sum(it => it.length.positions) }

// The wagons that aren't full. Most containers are ruled out by `loosest`, without trying each.
data Space {
  wagons: List<Wagon>,
  lone: List<(Limits, Container)>,
  spare: List<Limits>,
  loosest: Limits?,
}

fn Space.new(wagons: [Wagon]) -> Space {
  open = wagons.filter(it => it.free_positions() > 0)
  lone = open.flat_map(wagon => wagon.containers().map(it => (wagon.limits, it)))
  spare = loading.spare_limits_of(wagons)
  Space { wagons: open, lone, spare, loosest: loading.loosest_of(spare) }
}

fn Space.any_spare(self, allows: fn(Limits) -> Bool) -> Bool {
  @loosest is some(loosest) and allows(loosest) and @spare.any(it => allows(it))
}

// Whether it could get on without a partner from ashore.
fn Space.has_spot_for(self, container: Container) -> Bool {
  @any_spare(it => it.allow_alone(container))
    or @lone.any(((limits, front)) => limits.allow_pair(front, container))
}

fn Space.allows_pair(self, front: Container, rear: Container) -> Bool {
  @any_spare(it => it.allow_pair(front, rear))
}

// Keeps the shipments whose containers each have a spot, or a partner among these or `others`.
fn Space.sift(self, others: [Container], shipments: [[Container]]) -> List<[Container]> {
  var shorts = List<read Container>()
  for group in shipments + [others] {
    for container in group {
      if container.length is :short { shorts.push(container) }
    }
  }

  shorts.sort_by(it => (it.destination[..], it.weight_kg))
  shipments.filter(shipment => shipment.all(container => {
    @has_spot_for(container) or @any_spare(limits => has_partner(container, shorts, limits))
  }))
}

// `shorts` is sorted by destination and weight. The lightest that would balance the container is
// the likeliest to be light enough, though that may be the container itself.
fn has_partner(container: Container, shorts: [read Container], limits: Limits) -> Bool {
  lightest = (container.destination[..], container.weight_kg - limits.max_imbalance_kg)
  first = shorts.partition_point(it => (it.destination[..], Int(it.weight_kg)) < lightest)
  shorts[first..].first_items(2).any(it => it != container and limits.allow_pair(container, it))
}

// Takes shipments in turn until the room runs out. Before each, it takes a partner for any
// container that needs one, beginning with those that already stand by for the train.
fn Space.pick(self, ashore: [Container], queue: [[Container]], room: Int) -> Set<Text> {
  smallest_first = queue.sorted_by(it => it.size)
  var picked = Set<Text>(), unpaired = ashore.reversed(), left = room
  for turn in queue {
    while unpaired.pop() is some(container) {
      if @has_spot_for(container) { continue }
      if unpaired.find_where(it => @allows_pair(container, it)) is some(at) {
        _ = unpaired.remove(at)
        continue
      }

      helper = smallest_first.first_where(shipment => {
        shipment.any(it => @allows_pair(container, it)) and not picked.has(shipment[0].shipment)
      }) else continue

      left -= positions(helper)
      if left < 0 { return picked }
      picked.add(helper[0].shipment)
      unpaired.extend(helper)
      unpaired.push(container)
    }

    if picked.has(turn[0].shipment) { continue }
    left -= positions(turn)
    if left < 0 { break }
    picked.add(turn[0].shipment)
    unpaired.extend(turn)
  }

  picked
}
