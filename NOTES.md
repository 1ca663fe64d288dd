# Notes

## Open questions
- **Which conflict is "first"?** It's taken to be the first in the order that SPEC.md lists them (overlap, too short, travel buffer, daily cap), and not the one at the earliest slot.
- **Where does a conflict begin?** SPEC.md doesn't say for each kind. Here it's always a slot of the proposed booking, so a missing buffer is reported at the first slot of the booking that's needed for travel, and not at the start of the gap.
- **Should moving or freeing a booking be refused if it leaves its neighbours too close?** Here it isn't. Say A to C takes an hour, but A to B and B to C take five minutes each. Book A until 10:00, B from 10:05 to 10:20, and C from 10:25. Dragging B to the afternoon is answered `no_conflict`, though it leaves 25 minutes for the hour's journey. A table of quickest times avoids that. The alternative is to give `unbook` the table and have it report the conflict, which changes its signature.
- **Should `unbook` refuse a booking that's no longer in the day?** Here it frees the slots that it's given, whoever booked them. If Ann cancels, Bob takes her slots, and her cancellation arrives again, then Bob's slots are freed and a third person can book them. Refusing slots that are free or in another building would catch some such cases. Catching all of them needs a booking's id in each slot, which makes a day larger.
- **Should travel be checked across midnight?** Here a day stands alone, since SPEC.md gives a check only one day. So a booking may end at 24:00 in one building, and the next day's begin at 00:00 an hour away. The alternative is to pass in the nearest booking of the day before and of the day after.

## Rules that must always hold
1. No slot is booked twice, and accepting a booking never disturbs another.
2. A half-day booking of fewer than 48 slots is refused.
3. An accepted booking leaves time to travel from the booking before it that day, and to the one after it.
4. Once a booking is accepted, the resource's booked slots don't exceed its daily cap.
5. A booking that breaks no rule is accepted. One that does is told the first conflict, and the slot where it begins.
6. The word-at-a-time scan gives the same conflict and slot as checking slot by slot.
7. Dragging a booking anywhere, even off the day, never crashes or hangs the calendar, and never touches the heap.

## Other rules
- A half-day booking may start at any slot, and may be longer than 48 slots. A day doesn't record the flag, so `unbook` can free part of one and leave it shorter.
- A booking's neighbours are the nearest booked slots before and after it. Bookings further off aren't compared with it.
- Travel times may differ by direction. Staying in one building needs no buffer, whatever the table says.
- A request that makes no sense is answered as invalid before any conflict is looked for. The exception is a neighbour's building that isn't in the table, which is found when travel is checked: after an overlap or a short half day, and before a missing buffer on either side or the cap.
- A request that's invalid in several ways is given the first of these reasons: wrong resource, bad slot range, bad travel table, unknown building, unknown neighbour's building. `unbook` has only the first two.
- A day whose cap was lowered below what's booked takes nothing more, and the conflict is at the booking's first slot. One of its bookings can only be moved or shortened if that brings the day within its cap.
- It isn't an error to `unbook` slots that are already free.
