// Chooses which of the shipments that stand by on other trains a relief train is planned with.
// There can be hundreds of times as many as one plan can handle, and the oldest may be of no use.
import ./cargo { Container, Kilograms, Station, weight_of }
import ./makeup { Freedom, Makeup }
import ./packing { ashore }
import ./wagon { Limits, loosest_of, spare_limits_of, Wagon }

// Returns the oldest shipments in `waiting` that might get places, and the partners that they need,
// up to `room` positions in all. `booked` is what the train already has, placed or not.
//
// With :rearrange, it leaves out only those that no plan could place, unless it runs out of room.
// With :keep_pairs, it takes just those that are sure to suit the places that are free.
pub fn choose(
  wagons: [Wagon],
  makeup: Makeup,
  booked: [Container],
  waiting: [Container],
  room: Int,
  freedom: Freedom,
) -> Set<Text> {
  (most, spare_kg) = (min(room, wagons.sum(it => it.free_positions())), makeup.spare_kg(wagons))
  small_enough = waiting
    .chunks_by(it => it.shipment[..])
    .filter(it => positions(it) <= most and weight_of(it) <= spare_kg)
  if freedom is :rearrange {
    spaces = Spaces(wagons.map(it => it.emptied()), Makeup {})
    return spaces.pick(ashore(wagons, booked), spaces.sift(booked, small_enough), room)
  }

  spaces = Spaces(wagons, makeup)
  sure = spaces.sift([], small_enough).filter(it => {
    it.size == 1 or packing.pack(copy spaces.open_to(it[0]).wagons, it).left_over.is_empty()
  })

  // That may have dropped some containers' only partners.
  spaces.pick([], spaces.sift([], sure), room)
}

fn positions(shipment: [Container]) -> Int { shipment.sum(it => it.length.positions) }

// The wagons that aren't full. Most containers are ruled out by `loosest`, without trying each.
data Space {
  wagons: List<Wagon>,
  lone: List<(Limits, Container)>,
  spare: List<Limits>,
  loosest: Limits?,
}

// An empty wagon counts as taking no more than `spare_kg`, which is what the train can still haul.
fn Space.new(wagons: [Wagon], spare_kg: Int) -> Space {
  open = wagons.filter(it => it.free_positions() > 0)
  lone = open.flat_map(wagon => wagon.containers().map(it => (wagon.limits, it)))
  spare =
    spare_limits_of(wagons).map(it => Limits { ..it, max_load_kg: min(it.max_load_kg, spare_kg) })
  Space { wagons: open, lone, spare, loosest: loosest_of(spare) }
}

fn Space.any_spare(self, allows: fn(Limits) -> Bool) -> Bool {
  @loosest is some(loosest) and allows(loosest) and @spare.any(it => allows(it))
}

// Whether it could get on without a partner from ashore.
fn Space.has_spot_for(self, container: Container) -> Bool {
  @any_spare(it => it.allow_alone(container))
    or @lone.any(((limits, front)) => limits.allow_pair(front, container))
}

fn Space.allows_pair(self, front: Container, rear: Container) -> Bool {
  @any_spare(it => it.allow_pair(front, rear))
}

// On a train in blocks, each destination has a space of its own.
data Spaces { whole: Space, blocks: Map<Station, Space> }

fn Spaces.new(wagons: [Wagon], makeup: Makeup) -> Spaces {
  spare_kg = makeup.spare_kg(wagons)
  var blocks = Map<Station, Space>()
  if makeup.block_stops is some(stops) {
    for stop in stops {
      blocks[stop] = Space(makeup.cut(wagons, stop, :rearrange).stretch, spare_kg)
    }
  }

  Spaces { whole: Space(wagons, spare_kg), blocks }
}

fn Spaces.open_to(self, container: Container) -> read Space {
  @blocks.get(container.destination) else @whole
}

// Keeps the shipments whose containers each have a spot, or a partner among these or `others`.
fn Spaces.sift(self, others: [Container], shipments: [[Container]]) -> List<[Container]> {
  var shorts = Map<Text, List<Kilograms>>()  // their weights, by destination
  for group in shipments + [others] {
    for it in group {
      if it.length is :short { shorts.get_or_insert(it.destination, []).push(it.weight_kg) }
    }
  }

  for _, edit weights in shorts { weights.sort_by_int(it => it) }
  shipments.filter(shipment => shipment.all(it => {
    space = @open_to(it)
    space.has_spot_for(it)
      or (it.length is :short
        and space.any_spare(limits => has_partner(it.weight_kg, shorts[it.destination], limits)))
  }))
}

// `weights` is sorted, and includes the container's own. Those that suit it are all in one run.
fn has_partner(weight_kg: Kilograms, weights: [Kilograms], limits: Limits) -> Bool {
  first = weights.partition_point(it => it < weight_kg - limits.max_imbalance_kg)
  suitable = weights[first..].first_items(2).count(it => limits.allow_weights(weight_kg, it))
  suitable > Int(limits.allow_weights(weight_kg, weight_kg))
}

// Takes shipments in turn until the room runs out. Before each, it takes a partner for any
// container that needs one, beginning with those that already stand by for the train.
fn Spaces.pick(self, ashore: [Container], queue: [[Container]], room: Int) -> Set<Text> {
  smallest_first = queue.sorted_by(it => it.size)
  var picked = Set<Text>(), unpaired = ashore.reversed(), left = room
  for turn in queue {
    while unpaired.pop() is some(container) {
      space = @open_to(container)
      if space.has_spot_for(container) { continue }
      if unpaired.find_where(it => space.allows_pair(container, it)) is some(at) {
        _ = unpaired.remove(at)
        continue
      }

      helper = smallest_first.first_where(shipment => {
        shipment.any(it => space.allows_pair(container, it))
          and not picked.has(shipment[0].shipment)
      }) else continue

      left -= positions(helper)
      if left < 0 { return picked }
      picked.add(helper[0].shipment)
      unpaired.extend(helper)
      unpaired.push(container)
    }

    if picked.has(turn[0].shipment) { continue }
    left -= positions(turn)
    if left < 0 { break }
    picked.add(turn[0].shipment)
    unpaired.extend(turn)
  }

  picked
}
