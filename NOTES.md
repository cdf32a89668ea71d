# Notes

## Open questions about the spec
- **What is a wagon's balance limit?** Taken to be the most that its two short containers may differ
  in weight. An empty position weighs nothing, so a short container that's heavier than the limit
  can't ride alone. A long container is taken to be centered, and so always balanced.
- **Do wagons come in other lengths?** Each is taken to hold one long (40 ft) container or two short
  (20 ft) ones. There's no limit on a whole train's weight.
- **When is clearance late?** Each train has a cutoff, which the planner sets.
- **Who says that an inspection is required?** Either the declarant, when booking, or customs, later.
- **May customs withdraw a clearance once the list is final?** Taken to be yes, until the train has
  left. The list is then revised, since the other choice is to load a container that customs holds.
- **How much may a declarant learn of others' bookings?** Taken to be what sharing a terminal can't
  hide: how full a train or a slot is, that a container is already booked, and whether their own
  has a place, which hints at its partner's weight and destination.
- **How long does customs' order for an inspection last?** Taken to be until customs records the
  inspection, whoever books the container next and however much later. That declarant can see that
  it's needed. An inspection that only a declarant asked for ends with its booking.
- **Should an urgent booking get an inspection slot ahead of one that can wait?** Today it doesn't. A
  booking for next week takes today's slot, and one for tonight's train is then refused.
- **Should a shipment that stands by move to a relief train?** Today it stays until its own train's
  cutoff, so a second train with the same cutoff can leave empty while it's left behind.
- **Should recording a departure name the list that was loaded?** Today it takes the latest revision.
  If customs holds a container after the train has really left, it's recorded as left behind.
- **Who may book a container?** Any declarant, first come first served. One who mistypes a number
  blocks the real booking until they or a planner cancel.

## Rules that must always hold
1. No wagon is overloaded or out of balance, and its containers all go to one place.
2. The containers of a shipment all travel on the same train, or none of them does.
3. A final loading list never has a container that isn't cleared.
4. No booking is lost or doubled: a shipment that misses its train is kept for a later one, and a
   container is never in two places.
5. Only customs clears a container, and never while an inspection of it is outstanding. Only customs
   ends an inspection, and one that it has ordered outlasts canceling and booking again.
6. An inspection slot is never promised to more containers than it can take.
7. A declarant can't see or change another declarant's shipments. Only its own declarant or a planner
   cancels one.
8. A shipment is only ever booked on a train that calls at its destination.

## Other rules
**Booking**
- A shipment has one destination. A station is a code of up to 16 capitals or digits.
- A container's number is 4 capitals and 7 digits. Its check digit isn't tested.
- A booking that has no room or no partner stands by for its train. One is refused if the train
  couldn't carry it even when empty: too few of its containers can share a wagon, or too few wagons
  are strong enough.
- A booking can't be edited, only canceled and made again. The new one starts uncleared. If it
  inherits an inspection that customs ordered, it needs a slot that ends by the cutoff, like any other.
- A container can be booked again once the planner records that its train has left.

**Places**
- A new or rolled booking never takes another shipment's places, though until the cutoff it may change
  their wagons and partners.
- Shipments that have places come first, and then those that stand by, oldest first. One that's needed
  as a partner goes ahead of its turn, smallest shipment first.
- To keep a container whose partner is late or canceled, other wagons may swap partners, up to and
  including the first final list.
- Partners come only from shipments that are booked on the same train.
- If a partner is canceled before the cutoff and there's no other, the shipment goes back to standby.
- A revised final list gains no shipments, and keeps each pair whose shipments aren't affected.

**Rolling forward**
- A shipment that misses its train moves to the first open one that could carry it and isn't fully
  booked. If all of them are, it stands by for the first. If there's none, it's unscheduled until a
  train is added or a booking is canceled.
- It never moves to a train that leaves before the one that it was first booked on.
- Once it has moved, it stays, even if it's cleared a moment later or a sooner train is added.
- It goes on rolling until it leaves or is canceled.
- If the server is down at a cutoff, the train closes when the server is back.

**Inspections**
- A container gets the soonest-ending slot that has room and hasn't started, oldest shipment first.
- A booking is refused unless its inspections can end by the cutoff. An inspection that customs orders
  waits for a slot, however late, and withdraws any clearance.
- Customs can record an inspection at any time. A container that misses its slot gets another when its
  shipment moves to another train, or when customs orders the inspection again.
- A slot can't be changed or removed. Nor can a train be changed, only canceled.

**Accounts and limits**
- An admin only gives out roles, and can't change another admin's. Accounts aren't deleted.
- Members who have a role are trusted not to fill the store, and have no quota. Old records are kept.
- A train has up to 80 wagons, and 320 positions booked, counting standby. A wagon has two positions.
- There can be 500 open trains, and 10,000 slots to come, each for up to 1,000 containers.
