# Notes

## Open questions about the spec
- **What is a wagon's balance limit?** Taken to be the most that its two short containers may differ
  in weight. An empty position weighs nothing, so a short container that's heavier than the limit
  can't ride alone. A long container is taken to be centered, and so always balanced.
- **Do wagons come in other lengths?** Each is taken to hold one long (40 ft) container or two short
  (20 ft) ones. There's no limit on a whole train's weight.
- **When is clearance late?** Each train has a cutoff, which the planner sets.
- **Who says that an inspection is required?** Either the declarant, when booking, or customs, later.
- **May customs withdraw a clearance once the list is final?** Taken to be yes, until the train has
  left. The list is then revised, since the other choice is to load a container that customs holds.

## Rules that must always hold
1. No wagon is overloaded or out of balance, and its containers all go to one place.
2. The containers of a shipment all travel on the same train, or none of them does.
3. A final loading list never has a container that isn't cleared.
4. No booking is lost or doubled: a shipment that misses its train is kept for a later one, and a
   container is never in two places.
5. Only customs clears a container, and never while an inspection of it is outstanding.
6. An inspection slot is never promised to more containers than it can take.
7. A declarant can't see or change another declarant's shipments.
