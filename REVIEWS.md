# Reviews

## 2027-01-09, at e7eb903, after "Swap a defective wagon"

Two bugs were found, both in who comes off when a replacement's tare puts a train over its weight limit. Nothing broke a wagon's limits, split a shipment, or put an uncleared container on a final list.

Below, weights are in kg, shipments all go to A and are booked in the order given, and a wagon is written as (`max_load_kg`, `max_imbalance_kg`, `tare_kg`).

### Bugs

**1. A swap takes a cleared shipment off a final list, though it could stay just as it's loaded.**
- Input: a train has `max_train_kg` 78,000, W1 (40,000, 5,000, 20,000) and W2 (60,000, 2,000, 20,000). P is a short of 8,000. Q is a long of 25,000 and a short of 4,000. Customs clears both, and the train closes with the shorts on W1 and the long on W2, at 77,000. The planner swaps W2 for X (60,000, 2,000, 22,000).
- Right answer: P comes off, since it can't ride without Q and the two are 1,000 over. Q stays, with its short on W1 and its long on X, at 71,000. NOTES.md says that each shipment keeps its place "if it's still within the limit", and the ticket that the old wagon's containers go over.
- What it did: 200, and revision 2 has an empty train, at 42,000. Both are left behind with `no_partner`, though Q needs no partner. A final list never takes a shipment back.

**2. After a swap, a newer shipment keeps its place, and an older one that's within the limit loses it.**
- Input: a train has `max_train_kg` 70,000, and W1, W2 and W3 are each (60,000, 5,000, 18,000). P is a short of 8,000, Q a short of 4,000, and R a long of 4,000. P and Q are on W1, and R is on W2. The planner swaps the empty W3 for X (60,000, 5,000, 27,000), which leaves 7,000 for cargo.
- Right answer: Q stays on W1, and P and R come off. NOTES.md says that "shipments keep their places oldest first, each if it's still within the limit". P isn't within it. Q is, and can ride alone.
- What it did: R stays, and P and Q stand by with `train_weight`. If the train is cleared and closed first, the same happens, and Q misses it.

### For the owner to decide

README.md or NOTES.md allows each of these, but they could hurt a user. Each was seen.

- **A typo in a swap costs a final list its shipments for good.** With `max_load_kg` 6,000 for 60,000, the reply is 200, and a cleared long of 20,000 is unscheduled. This is the open question in NOTES.md. Should such a swap need confirming?
- **One kilogram can take off 120 tonnes.** Four wagons are each (60,000, 5,000, 20,000), and the final list is at its limit of 205,000. P is six shorts of 20,000 on W1 to W3, and the newer Q is a long of 5,000. Swapping W2 for one with a tare of 20,001 takes P off and keeps Q, since the old wagon's shipments go first. Taking Q off would have done.
- **A revised list can miss an easy loading, even on two wagons.** Both are (40,000, 5,000, 0). The only shipment has a long of 30,000 on W1, and shorts of 12,000 and 8,000 on W2. Swapping W2 for X (60,000, 2,000, 0) leaves the final list empty, with `no_room`. The long could ride on X, and the shorts on W1. Canceling a partner on a final list can do the like. It was rare in drawn trains, and README.md calls planning a heuristic, but here it can't be undone.
- **A shipment can stand by for a train that can no longer carry it.** A long of 40,000 whose only wagon is swapped for one that takes 30,000 stays there until the cutoff, while a later train is empty.
- **A container keeps a late inspection slot when one in time is added.** Customs orders an inspection, and the only slot is after the cutoff. Customs adds one before the cutoff, and orders it again. The container keeps the late slot, and a newer booking gets the new one.

### What was tried

All of it was over HTTP, on the built server.

- Every role and a stranger on the train and shipment routes, another declarant's shipment, misspelled fields, figures at their limits, odd wagon numbers, and dates up to 9999.
- A swap repeated with its `Idempotency-Key`, before and after a kill, and eight of one wagon at once. Two cutoffs that passed while the server was down. Swaps on data that 39c1a5f had saved.
- About 190,000 drawn swaps and cancellations on trains of 2 to 5 wagons, open and final, against an exhaustive search. That found both bugs.
- 37,000 drawn requests on whole terminals, with slots, relief trains and kills. No refusal changed anything, no slot was overbooked, and every changed final list had a new revision.
- 262 drawn 80-wagon trains with full standby lists, where the slowest request took 0.2 s. Closing a train with two 160-container shipments that none of 499 other trains could carry took 0.8 s, which is near the limit of a second.
