# Reviews

## 2027-01-07, at d0a77be
One bug, which needs a caller that edits a used day by hand. None was found in days that only the six calls change.

"108+12" is 12 slots from slot 108. Days are on resource 7 with a cap of 288, and the table is the split ticket's: 0 to 1 takes 3 slots and back takes 4, 1 to 2 takes 1, and 0 to 2 takes 12.

### What was tried
All of it was from C, on a release.
- 40 million mixed requests among three days, against a new model written from SPEC.md and the tickets. Half ran on the version for older processors. They reached every conflict and reason, and every answer agreed. They had slots at the edges of words, 64-bit extremes, repeated ids, names that were nearly right, tables and caps that changed, slots filled in or freed by hand, rubbish in the ignored entries, and days and tables next to unmapped pages.
- Repeated requests, half days at the edge of a split, days side by side in an array, and each gap that README.md or NOTES.md names.
- README.md's examples. The first also works as C99, with LTO, linked statically and inside a shared object.
- Speed, which is as README.md says: 3.4 s for the campus load, 6 ns for a check, and 15 to 22 ns for a try.

### Bug: a booking that was freed by hand comes back, and its cancellation frees slots that aren't its own
1. Book id 1 at 108+12.
2. Free slots 108 to 119 by hand, in `booked`. Cancelling id 1 at 108+12 now gives `not_booked`, as it should.
3. Close the room by hand: mark slots 96 to 143 in `booked`, with building 1 in `buildings`.
4. Cancel id 1 at 108+12 again, as a retry would.
5. Book id 2 at 108+12 in building 1.

**The right answer** is `not_booked` at step 4, and an overlap at 108 at step 5. NOTES.md says that once a caller frees a booking's slots by hand, "the day no longer holds that booking", and that cancelling, moving or splitting it gives `not_booked`. README.md says that slots filled in by hand "can't be cancelled, moved or split".

**What it did:** step 4 succeeded, and left only 96 to 107 and 120 to 143 booked. Step 5 was accepted, in the middle of the closure. In place of step 4, moving id 1 to 200+12 succeeds and leaves the same hole, and splitting it at 114 succeeds too. If step 2 uses `clash_unbook`, step 4 is rightly refused.

README.md does say to start a day that's filled in by hand from all zeros. But NOTES.md allows step 2 on a used day, and sets no such limit on its rule.

### For the owner to decide
These are documented, and behave as described, but could hurt a user.
- **A try with the booking's own day in the slice can wrongly say that it fits, and the drop then aborts the calendar.** Book id 1 at 100+10 in building 0, and id 2 at 113+2 in building 1. Trying id 2 at 116+2 in building 2 gives `no_conflict` with its own day in the slice, and a missing travel buffer at 116 with an empty one. `clash_move` aborts if the slice has the booking's own day. A caller only has to forget `over != home`.
- **A half day of 48 to 95 slots can't be split at all,** though the ticket lists no such refusal. For one at 96+95, a split at 143 or at 144 gives `too_short_for_half_day`. This is NOTES.md's open question.
- **A half day in an older saved day loses its minimum, without warning.** Copy the first 1,848 bytes of a day with a half day at 96+48 into a zeroed one. Resizing it to 96+1 succeeds, and so does splitting it at 97.

These were settled by earlier tickets, and still behave as settled.
- A caller that sets no ids can still cancel someone else's booking. Book id 0 at 108+12, move it away, and book another id 0 there. A late cancellation or split of the first acts on the second.
- Cancelling a stop on the way can leave too little time, and no answer says so. With 100+10 in building 0, 113+2 in building 1 and 116+10 in building 2, cancelling the second leaves 6 slots for a journey of 12.
- Travel across midnight isn't checked: 276+12 in building 0, and 0+12 in building 2 the next day, are both accepted.
- A day that's over its cap refuses to shorten a booking unless that's enough. With a cap of 5, resizing 100+20 to 100+10 is refused, though splitting it and cancelling the second part has the same effect, and works.

## 2027-01-07, at 997cc15
No new bug. The code is as it was for the review above, whose bug is still open, and reaches further than it said. The notation, days and table are that review's too.

### What was tried
This looked at what the proofs don't reach and the last review left: the machine code on whole families of inputs, how a host runs it, and upgrades. All of it was from C, and on a release unless it says otherwise.
- **Every position, against a new model,** on both versions for x86-64. That's every range beside every pair of booked slots (1.7 billion checks), a try from every range between them (585 million), and every range split at every slot (21 million). Buildings, caps and the places moved to were drawn at random. Every answer agreed.
- **Every byte of the day** after those splits, after booking and cancelling each range, and after 7 million moves. The day was aligned to only 8 bytes, with rubbish around it and in the padding of each struct. Nothing else was written.
- **Threads and odd places to call from,** on both versions: four threads editing days side by side, four sharing one under a lock, a signal handler that interrupts a call, a 4 KB stack, and a constructor that runs before the library's. Refused requests work on a read-only day, and a check works with only the first 624 bytes mapped.
- **Upgrades.** 20,000 days were saved by each of the releases from before moves and before splits. Today's release checks them as it does days that are loaded afresh, and moves, splits and cancels their bookings. The old conflicts and reasons keep their numbers. The campus load has the same checksum on all three, and takes no more instructions today. An old header fails to link, as it should.
- **Other builds of the small callers:** -O0 to -O3, C11, C2x, C++20, three sanitizers, valgrind, `--shared` and `stet build`. They all work. The header doesn't compile as C89, which nothing promises.
- **The disassembly.** The split and the versions for older processors have no AVX, BMI or LZCNT instruction, which running them here couldn't show.

No other architecture was tried.

### The open bug also cancels a booking that never existed
1. Book id 1 at 100+10, and id 2 at 130+10.
2. Free them by hand, by zeroing `booked`.
3. Book id 3 at 105+30, and cancel it.
4. Mark slots 96 to 143 in `booked` by hand.
5. Cancel id 1 at 100+40, which nobody ever booked.

**The right answer** is `not_booked`, by NOTES.md's rule 8. **What it did:** it succeeded, and left only 96 to 99 and 140 to 143 booked. A caller is less likely to send this than the first review's retry, but a fix should be tried on both.

### For the owner to decide
These break no rule, but could hurt a user. The first review's list still stands.
- **Closing a room by hand over a booking leaves a hole when that booking is cancelled.** Book id 1 at 108+12, mark 96 to 143 by hand, and cancel id 1. Slots 108 to 119 are freed, and id 2 is then accepted there. Nothing was freed by hand, so fixing the open bug won't change this. Cancelling first avoids it.
- **A late retry of a move reverses an undo, even if every booking has its own id.** Book id 1 at 108+12, move it to 200+12, and move it back. The first request then succeeds again. README.md's advice to use different ids doesn't prevent it.
- **If a split keeps the same id, a repeated cancellation can free the other part.** Book id 1 at 108+24, and split it at 120 with a second id of 1. Cancel 120+12, and move the first part there. The repeat of that cancellation empties the day. The ticket allows the same id, and README.md's warning is under Cancelling, not Splitting.
- **Hours that are closed by hand use up the cap, and count as a building.** With a cap of 96 and slots 0 to 95 marked for the night, a check of 108+12 gives daily cap exceeded at 108. With no cap, 96+12 in building 2 gives a missing travel buffer at 96, since the night is in building 0.
- **One booking in a building that has left the table blocks its neighbouring gaps, however long they are.** Book 10+2 in building 2, and then use a table of buildings 0 and 1. A check of 250+6 gives `unknown_neighbour_building`. Moving the old booking to a known building works.
