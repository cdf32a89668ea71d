# Reviews

## 2027-01-09, at e7eb903, after "Swap a defective wagon"

Two bugs were found, both in who comes off when a replacement's tare puts a train over its weight limit. Nothing broke a wagon's limits, split a shipment, or put an uncleared container on a final list.

Below, weights are in kg, shipments all go to A and are booked in the order given, and a wagon is written as (`max_load_kg`, `max_imbalance_kg`, `tare_kg`).

### Bugs

**1. A swap takes a cleared shipment off a final list, though it could stay just as it's loaded.**
- Input: a train has `max_train_kg` 78,000, W1 (40,000, 5,000, 20,000) and W2 (60,000, 2,000, 20,000). P is a short of 8,000. Q is a long of 25,000 and a short of 4,000. Customs clears both, and the train closes with the shorts on W1 and the long on W2, at 77,000. The planner swaps W2 for X (60,000, 2,000, 22,000).
- Right answer: P comes off, since it can't ride without Q and the two are 1,000 over. Q stays, with its short on W1 and its long on X, at 71,000. NOTES.md says that each shipment keeps its place "if it's still within the limit", and the ticket that the old wagon's containers go over.
- What it did: 200, and revision 2 has an empty train, at 42,000. Both are left behind with `no_partner`, though Q needs no partner. A final list never takes a shipment back.

**2. After a swap, a newer shipment keeps its place, and an older one that's within the limit loses it.**
- Input: a train has `max_train_kg` 70,000, and W1, W2 and W3 are each (60,000, 5,000, 18,000). P is a short of 8,000, Q a short of 4,000, and R a long of 4,000. P and Q are on W1, and R is on W2. The planner swaps the empty W3 for X (60,000, 5,000, 27,000), which leaves 7,000 for cargo.
- Right answer: Q stays on W1, and P and R come off. NOTES.md says that "shipments keep their places oldest first, each if it's still within the limit". P isn't within it. Q is, and can ride alone.
- What it did: R stays, and P and Q stand by with `train_weight`. If the train is cleared and closed first, the same happens, and Q misses it.

### For the owner to decide

README.md or NOTES.md allows each of these, but they could hurt a user. Each was seen.

- **A typo in a swap costs a final list its shipments for good.** With `max_load_kg` 6,000 for 60,000, the reply is 200, and a cleared long of 20,000 is unscheduled. This is the open question in NOTES.md. Should such a swap need confirming?
- **One kilogram can take off 120 tonnes.** Four wagons are each (60,000, 5,000, 20,000), and the final list is at its limit of 205,000. P is six shorts of 20,000 on W1 to W3, and the newer Q is a long of 5,000. Swapping W2 for one with a tare of 20,001 takes P off and keeps Q, since the old wagon's shipments go first. Taking Q off would have done.
- **A revised list can miss an easy loading, even on two wagons.** Both are (40,000, 5,000, 0). The only shipment has a long of 30,000 on W1, and shorts of 12,000 and 8,000 on W2. Swapping W2 for X (60,000, 2,000, 0) leaves the final list empty, with `no_room`. The long could ride on X, and the shorts on W1. Canceling a partner on a final list can do the like. It was rare in drawn trains, and README.md calls planning a heuristic, but here it can't be undone.
- **A shipment can stand by for a train that can no longer carry it.** A long of 40,000 whose only wagon is swapped for one that takes 30,000 stays there until the cutoff, while a later train is empty.
- **A container keeps a late inspection slot when one in time is added.** Customs orders an inspection, and the only slot is after the cutoff. Customs adds one before the cutoff, and orders it again. The container keeps the late slot, and a newer booking gets the new one.

### What was tried

All of it was over HTTP, on the built server.

- Every role and a stranger on the train and shipment routes, another declarant's shipment, misspelled fields, figures at their limits, odd wagon numbers, and dates up to 9999.
- A swap repeated with its `Idempotency-Key`, before and after a kill, and eight of one wagon at once. Two cutoffs that passed while the server was down. Swaps on data that 39c1a5f had saved.
- About 190,000 drawn swaps and cancellations on trains of 2 to 5 wagons, open and final, against an exhaustive search. That found both bugs.
- 37,000 drawn requests on whole terminals, with slots, relief trains and kills. No refusal changed anything, no slot was overbooked, and every changed final list had a new revision.
- 262 drawn 80-wagon trains with full standby lists, where the slowest request took 0.2 s. Closing a train with two 160-container shipments that none of 499 other trains could carry took 0.8 s, which is near the limit of a second.

## 2027-01-09, at fa1e3c8, a second look

Two more bugs were found. In both, a valid request is refused with 422 `over_cpu`, on long trains in blocks with mixed wagons. The two above are still there, since no code has changed.

Weights are in kg, and a wagon is written as (`max_load_kg`, `max_imbalance_kg`). Both bugs depend on the machine's speed, so each gives the time that it took in a scratch copy with a higher CPU limit. The limit is 1 s.

### Bugs

**3. Customs can't hold a container on a final list, and it departs. Closing or canceling a train can be refused too.**
- Input: every train calls only at A. Monday's has two wagons (60,000, 5,000). P is shorts of 12,000 and 24,000, Q a short of 12,000, and R a short of 24,000. Customs clears them all, and the train closes.
- Three later trains are then added, in blocks. Each has 4 wagons (50,000, 8,000), and then 76 of (35,000 + 10k, 25,000) for k from 0. They get 318, 319 and 319 bookings of one short, where each train's i-th, from 0, weighs 20,000 + (7,919i mod 5,000). Customs then holds P's first container.
- Right answer: 200, and a revision 2 without P. NOTES.md says that "customs may withdraw a clearance until the train's departure is recorded".
- What it did: 422, five times running, and the same for `order_inspection` and for canceling Monday's train. The container stayed cleared, and the planner then recorded the departure, with P aboard. The hold needs 1.8 s.
- With just two of those long trains, book 320 such shorts on the first, and clear all but those where i mod 20 is 0. `POST /trains/:id/close` then gets 422 each time, though README.md says that closing an open train is never refused. It needs 1.3 s. The train did still close at its cutoff.

**4. A relief train can't be scheduled when a few hundred shipments stand by.**
- Input: two trains call at A, B and C, and each has four wagons (70,000, 5,000). Each gets 320 bookings of one short. The i-th of the 640, from 0, weighs 20,000 + (7,919i mod 10,000), and they go to A, B and C in turn. The planner schedules a train in blocks with the same stops and times, and 40 wagons (45,000, 5,000) followed by 40 of (55,000, 10,000).
- Right answer: 201, with the train filled from standby. README.md gives 0.8 s as the most that scheduling took, with 160,000 standing by.
- What it did: 422 each time, and no train. It needs 1.8 s, and takes 0.03 s if it isn't in blocks. It's also refused with only the first 480 bookings, or with 35 wagons of each kind. Of about 20,000 drawn 80-wagon relief trains, 8 were refused.

### For the owner to decide

NOTES.md allows each of these, but they could hurt a user. Each was seen.

- **Partners that roll forward can be parted, and both miss another train.** Each day's train has one wagon (60,000, 5,000), and Tuesday's has a short of 4,000. P and Q are shorts of 20,000 that miss Monday's. P stands by for Tuesday's and Q for Wednesday's, which is empty and could take both. A newer long books Wednesday's wagon, and both go on Thursday.
- **A late shipment can roll to a train that has no wagon for it.** Tuesday's two wagons each have one light short, for different stops, so it counts as half booked. A long stands by there with `no_room`, while Wednesday's train is empty.
- **A container that gave way can end up with a slot after its cutoff.** It's moved to a later slot, and its train is then canceled. It rolls to one with an earlier cutoff and keeps the late slot, though one in time is free. Does rule 9's "always" cover that?
- **Nobody can take an admin's role away,** not even that admin. So one who leaves, or was appointed by mistake, can go on making customs officers. A stranger can also join under a name that looks like a member's, such as `admin` with a Cyrillic а.

### What was tried

All of it was over HTTP, on the built server, and nothing else went wrong.

- 76,000 drawn steps on small terminals, with cutoffs and slots passing in real time. Three quarters were checked against NOTES.md, for which train a shipment rolls to, who moves to a relief train, which slot is given, and whether anything waits needlessly. The rest came too near a cutoff or a slot's start or end to judge.
- 275 drawn closings of 80-wagon trains in blocks with full standby lists, where the slowest took 0.5 s. Bug 3's trains were made by hand from the slowest of those.
- Paging through every list with ties, and with damaged cursors, another list's and another declarant's.
- Times with offsets, leap seconds and nanoseconds, odd bodies for a departure, one `Idempotency-Key` from two declarants, changes of role, and a second server on the same data.
