# Notes

## Open questions
- **Which conflict is "first"?** It's taken to be the first in the order that SPEC.md lists them (overlap, too short, travel buffer, daily cap), and not the one at the earliest slot.
- **Where does a conflict begin?** SPEC.md doesn't say for each kind. Here it's always a slot of the proposed booking, so a missing buffer is reported at the first slot of the booking that's needed for travel, and not at the start of the gap.
- **Should freeing slots ever be refused?** Here it isn't. If a table makes A to C slower than going by way of a booking in B, freeing that booking can leave A and C too close together, and nothing reports it.

## Rules that must always hold
1. No slot is booked twice, and accepting a booking never disturbs another.
2. A half-day booking of fewer than 48 slots is refused.
3. An accepted booking leaves time to travel from the booking before it, and to the one after it.
4. Once a booking is accepted, the resource's booked slots don't exceed its daily cap.
5. A booking that breaks no rule is accepted. One that does is told the first conflict, and the slot where it begins.
6. The word-at-a-time scan gives the same conflict and slot as checking slot by slot.
7. Dragging a booking anywhere, even off the day, never crashes or hangs the calendar, and never touches the heap.

## Other rules
- A day stands alone. Travel to or from a booking on another day isn't checked.
- A half-day booking may start at any slot, and may be longer than 48 slots.
- A booking's neighbours are the nearest booked slots before and after it. Bookings further off aren't compared with it.
- Travel times may differ by direction. Staying in one building needs no buffer, whatever the table says.
- A request that makes no sense is answered as invalid before any conflict is looked for. The exception is a neighbour's building that isn't in the table, which is found when travel is checked: after an overlap or a short half day, and before a missing buffer on either side or the cap.
- A request that's invalid in several ways is given the first of these reasons: wrong resource, bad slot range, bad travel table, unknown building, unknown neighbour's building. `unbook` has only the first two.
- A day whose cap was lowered below what's booked takes nothing more, and the conflict is at the booking's first slot.
- A day doesn't record which booking holds a slot, so `unbook` frees the slots that it's given, whoever booked them. Slots that are already free stay free.
