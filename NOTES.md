# Notes

## Rules that must always hold
1. No wagon is overloaded or out of balance, and its containers all go to one place.
2. The containers of a shipment all travel on the same train, or none of them does.
3. A final loading list never has a container that isn't cleared.
4. No booking is lost or doubled: a shipment that misses its train is kept for a later one, and a
   container is never in two places.
5. Only customs clears a container, and never while an inspection of it is outstanding. Only customs
   ends an inspection, and one that it has ordered outlasts canceling and booking again.
6. An inspection slot is never promised to more containers than it can take.
7. A declarant can't see or change another declarant's shipments, though a booking may move their wagons
   or slots. Only its own declarant or a planner cancels one.
8. A shipment is only ever booked on a train that calls at its destination.
9. When a container gives way, it gets another slot that ends by the cutoff of the train that it's on then.
10. Adding a train, or a new or rolled booking, never takes another shipment's places. Nor does adding a
    train cost a shipment its clearance, or leave it without a slot.
11. A departure is only ever recorded against the revision that the planner named.
12. A train can always run as listed, whether the list is provisional, final or revised: it's never over
    its weight limit, and if it's in blocks, never out of order.
13. However large and full the trains are, each closes at its cutoff, a planner can close or cancel one,
    and customs can take a container off one whose departure isn't recorded.
14. A train's wagons change only by a planner's swap, and never once it has departed or been canceled. A
    swap that's refused changes nothing.
15. A swap costs a final list no shipment if moving whole loads would keep them all, and a load that it
    didn't touch changes wagons only to keep a shipment aboard.

## Other rules
**Wagons and weight**
- An empty position weighs nothing, so a short container that's heavier than the balance limit can't ride
  alone. A long container is centered, and so always balanced.
- A train's weight counts the tares of its empty wagons too, and may be exactly its limit. A tare doesn't count
  against its wagon's load. A train whose tares alone are over its limit can't be scheduled.
- A lighter, newer shipment may get on past one that would put the train over. Weight that's freed goes to
  standby in the usual order.
- A partner's whole shipment counts too. If it would put the train over, a lighter one is looked for. Lighter
  partners also go ahead of older ones if that keeps more of the shipments that had places, and costs none of
  them its own.
- The reason is `train_weight` if the shipment's own containers would put the train over. Only
  `not_cleared` and `train_canceled` come before it.

**Blocks**
- Every loaded wagon is ahead of all those that are loaded for an earlier stop. Only loads move.
- Empty wagons may stand anywhere. If all wagons have the same limits, whatever their tares, the empty
  ones are last until a final list is revised.
- Up to and including the first final list, loads shift or change partners to make room in a block. Blocks
  never keep a shipment off if moving whole loads would let it on. One that they do keep off has the reason
  `no_room`, or `no_partner` if its block has a wagon that could take it with the right partner.
- On a revised list, a container that lost its partner stays aboard only where the order holds.

**Booking**
- Any declarant may book any container, first come first served. One who mistypes a number blocks the
  real booking until they or a planner cancel.
- Of others' bookings, a declarant learns only what sharing a terminal can't hide: how full a train or
  a slot is, that a container is already booked, and whether their own has a place, which hints at its
  partner's weight and destination. They never see what a train weighs, though `train_weight` hints at it.
- A shipment has one destination. A station is a code of up to 16 capitals or digits.
- A container's number is 4 capitals and 7 digits. Its check digit isn't tested.
- A booking is refused if the train couldn't carry it even when empty: too few of its containers can share a
  wagon, too few wagons are strong enough, or it would put the train over its weight limit.
- A booking can't be edited, only canceled and made again. The new one starts uncleared. If it
  inherits an inspection that customs ordered, it needs a slot that ends by the cutoff, like any other.
- A container can be booked again once the planner records that its train has left.

**Places**
- Up to and including the first final list, other shipments' wagons and partners may change, to make room for
  a new or rolled booking, or to keep a container whose partner is late or canceled.
- Shipments that have places come first, and then those that stand by, oldest first. One that's needed
  as a partner goes ahead of its turn, smallest shipment first. If a later one frees a wagon by pairing
  up, that wagon goes to the oldest that can use it. That's so even if a newer one found the partner.
  After 1,000 repeated turns in one plan, a newer one can get the wagon, so that rule 13 holds.
- Partners come only from shipments that are booked on the same train. If a partner is canceled before the
  cutoff and there's no other, the shipment goes back to standby.
- A revised final list gains no shipments. After a hold or a cancellation, it keeps each pair whose shipments
  aren't affected, on the same wagon.
- If the server is down at a cutoff, the train closes when the server is back.

**Swaps**
- The old wagon's containers keep their positions on the replacement. A wagon that was swapped out may come
  back. Even the swap of an empty wagon gives a final list a new revision.
- An open train then offers its room to those that stand by, and to unscheduled shipments. Its loads only move
  if one of those gets on or is booked on it, if something has to come off, or to put the empty wagons last
  among identical ones in blocks.
- Containers that the replacement can't carry look for other places, as if they had lost a partner, ahead of
  those that stand by. On a final list, other loads only move if those find none as it's loaded, and then
  within the blocks' order. No other shipment comes off to make room on a wagon.
- If the new tare puts the train over its limit, open or final, each shipment in turn stays if it's within the
  limit beside those already kept, together with any partner's shipment that it needs. One that comes off, for
  weight or for want of a wagon, doesn't count against the rest.
- The partner that a container needs is the one on its wagon, if it can't ride alone there, or on any wagon if
  the replacement can't carry the two. If they're too heavy, it looks for another partner or wagon only once
  the rest have had their turns, within the weight that's left.

**Rolling forward**
- A shipment that misses its train moves to the first open one that could carry it and isn't fully
  booked. If all of them are, it stands by for the first. If there's none, it's unscheduled until a
  train is added, a booking is canceled, a wagon is swapped or a relief train makes room on a standby list.
- A train also counts as fully booked if its tares, its bookings (standby included) and this shipment
  would exceed its weight limit.
- A shipment never moves to a train that leaves before the one that it was first booked on.
- Once it has moved, it stays, even if it's cleared a moment later or a sooner train is added, unless it
  stands by and a relief train takes it. It goes on rolling until it leaves or is canceled.

**Relief trains**
- Of the shipments that may move to it, as README.md says, a relief train takes the oldest first, from any open
  train. It needs room for each among its 320 booked positions.
- Those that move may be partners of each other, or of the shipments that it already has. One that's needed as
  a partner may go ahead of its turn.
- One that moves keeps its slots, even one that it has missed, and hasn't missed a train.

**Inspections**
- Customs' order withdraws any clearance, and lasts until customs records the inspection, whoever books the
  container next and however much later. That declarant can see that it's needed. An inspection that only a
  declarant asked for ends with its booking. So does one that was ordered before the service filed orders,
  unless customs orders it again.
- A container gets the soonest-ending slot that has room and hasn't started, oldest shipment first.
- If it's on an open train, and no such slot ends by its cutoff, another container gives way. Of those in
  slots that haven't started and that end by that cutoff, it's the one whose own train is open and has the
  latest cutoff. On a tie, it's the newest shipment's, and of those the one whose slot ends last. That
  container moves to the soonest-ending free slot that ends by its own cutoff, or has another give way in turn.
- That's so whenever a container is given a slot, even when a new train takes its unscheduled shipment. A
  container that an order takes off a final list rolls forward first, so its new train's cutoff counts.
- If giving way can't leave each of them inside its own cutoff, nothing moves. A booking is then refused, and
  moves nobody. Any other inspection takes a late slot, or waits for one.
- A container that gives way changes only its slot, and the declarant who caused that is told nothing of it.
- Customs can record an inspection at any time. A container that misses its slot gets another when its
  shipment rolls forward to another train, or when customs orders the inspection again.

**Accounts and limits**
- Accounts aren't deleted.
- Members who have a role are trusted not to fill the store, and have no quota. Old records are kept.
- A train's times can't be changed.
- A train has up to 80 wagons, and 320 positions booked, counting standby. A wagon has two positions.
- There can be 500 open trains, and 10,000 slots to come, each for up to 1,000 containers.
