# Notes

## Open questions
None.

## Rules that must always hold
1. No slot is booked twice, and accepting a booking never disturbs another.
2. A half-day booking of fewer than 48 slots is refused.
3. An accepted booking leaves time to travel from the booking before it that day, and to the one after it.
4. Once a booking is accepted, the resource's booked slots don't exceed its daily cap.
5. A booking that breaks no rule is accepted. One that does is told the first conflict, and the slot where it begins.
6. The word-at-a-time scan gives the same conflict and slot as checking slot by slot.
7. Dragging a booking anywhere, even off the day, never crashes or hangs the calendar, and never touches the heap.
8. A cancellation frees one whole booking, the one that it names, or changes nothing. It never frees a slot that another booking holds.
9. A booking that was accepted can be cancelled once, whatever else has been booked or cancelled since.

## Other rules
- The first conflict goes by the order of kinds in SPEC.md, and not by the earliest slot. Its slot is always one of the proposed booking's own.
- A cancellation is never refused for travel or for the cap, since the meeting is off either way.
- A day stands alone, and travel across midnight isn't checked.
- A half-day booking may start at any slot, and may be longer than 48 slots.
- A booking's neighbours are the nearest booked slots before and after it. Bookings further off aren't compared with it.
- Travel times may differ by direction. Staying in one building needs no buffer, whatever the table says.
- A request that makes no sense is answered as invalid before any conflict is looked for. The exception is a neighbour's building that isn't in the table, which is found when travel is checked: after an overlap or a short half day, and before a missing buffer on either side or the cap.
- A request that's invalid in several ways is given the first of these reasons: wrong resource, bad slot range, bad travel table, unknown building, unknown neighbour's building. `unbook` has the first two, and then `not_booked`.
- A day whose cap was lowered below what's booked takes nothing more, and the conflict is at the booking's first slot. One of its bookings can only be moved or shortened if that brings the day within its cap.
- If a caller frees any of a booking's slots by hand, the day no longer holds that booking. Cancelling it gives `not_booked`, and the rest of its slots stay booked.
