# Notes

## Open questions
None.

## Rules that must always hold
1. No slot is booked twice, and no request disturbs another booking that's held. A request happens whole or not at all. A cancellation frees one whole booking, the one that it names. A move leaves the booking in exactly one place, with its id and its half-day flag. A split leaves the same slots booked in the same buildings.
2. A half-day booking of fewer than 48 slots is refused, and so is a move or a split that would make one.
3. An accepted booking leaves time to travel from the booking before it that day, and to the one after it. If both days had time for every journey before a move, they still do after it.
4. Once a booking is accepted, the resource's booked slots don't exceed its daily cap.
5. A booking that breaks no rule is accepted. One that does is told the first conflict, and the slot where it begins.
6. The word-at-a-time scan gives the same conflict and slot as checking slot by slot.
7. Dragging a booking anywhere, even off the day, never crashes or hangs the calendar, and never touches the heap. Trying a move gives the answer that making it would give, and changes nothing. With `clash_try_drag` and `clash_drag`, all of that holds whichever day is under the pointer, even the booking's own.
8. A booking lasts until it's cancelled, or another is accepted or moved onto any of its slots, and then it has ended for good. The second kind of ending frees none of its remaining slots, and a refused request ends nothing.
   - Until it ends, it's held whenever all of its slots are booked, however they came to be marked. One that's held can be cancelled once, whatever else has been booked, moved, split or cancelled since.
   - A move renames it by its new resource, start and length. A split makes it two bookings, each of which can be cancelled once without freeing the other, and the old name gives `not_booked`.
   - On a day that started from all zeros, a cancellation, a move or a split only acts on a booking that was really made and is held, whatever slots were freed or marked by hand between requests. README.md has the limit for a day that an earlier release saved.

## Other rules
- A half-day booking may start at any slot, and may be longer than 48 slots.
- A booking's neighbours are the nearest booked slots before and after it. Bookings further off aren't compared with it.
- Travel times may differ by direction. Staying in one building needs no buffer, whatever the table says, but the building still has to be in the table.
- A request that makes no sense is answered as invalid before any conflict is looked for, with the first of these reasons: wrong resource, bad slot range, bad travel table, unknown building. A neighbour's building that isn't in the table is found when travel is checked, which is after an overlap or a short half day, and before a missing buffer on either side or the cap.
- A day whose cap was lowered below what's booked takes nothing more, and the conflict is at the booking's first slot. One of its bookings can only be moved or shortened on that day if that brings the day within its cap. It can still move to another day.
- A move is refused for stranding its old neighbours even if the day was already short of time. One that leaves the booking where it is gets the same tests as any other.
