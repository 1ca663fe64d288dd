# Notes

## Open questions
None.

## Rules that must always hold
1. No slot is booked twice, and accepting a booking never disturbs another that's held.
2. A half-day booking of fewer than 48 slots is refused, and so is a move or a split that would make one.
3. An accepted booking leaves time to travel from the booking before it that day, and to the one after it.
4. Once a booking is accepted, the resource's booked slots don't exceed its daily cap.
5. A booking that breaks no rule is accepted. One that does is told the first conflict, and the slot where it begins.
6. The word-at-a-time scan gives the same conflict and slot as checking slot by slot.
7. Dragging a booking anywhere, even off the day, never crashes or hangs the calendar, and never touches the heap. With `clash_try_drag` and `clash_drag`, that holds whichever day is under the pointer.
8. A cancellation frees one whole booking, the one that it names, or changes nothing. It never frees a slot that another booking holds.
9. A booking that was accepted can be cancelled once, whatever else has been booked, moved, split or cancelled since, unless one of its slots was freed by hand. Then rule 15 decides. After a move it's named by its new resource, start and length. After a split it's two bookings, as rule 14 says.
10. A move happens whole or not at all. Afterwards the booking is in exactly one place, with its id and its half-day flag, and no other booking that's held has been disturbed.
11. If both days had time for every journey before a move, they still do after it.
12. Trying a move gives the answer that making it would give, and changes nothing. With `clash_try_drag` and `clash_drag`, that holds over the booking's own day too.
13. A split happens whole or not at all. Either way, the same slots are booked in the same buildings, and no other booking has been disturbed.
14. After a split, each part can be cancelled once without freeing the other, and the old name gives `not_booked`.
15. A booking is held whenever all of its slots are booked, however they came to be marked, until it ends. It ends for good when it's cancelled, or when another booking is accepted or moved onto any of its slots. The second kind of ending frees none of its remaining slots. Moves and splits rename a booking, and a refused request ends nothing.
16. On a day that started from all zeros, a cancellation, move or split only acts on a booking that was really made and hasn't ended, whatever slots were freed or marked by hand between requests. README.md has the limit for a day that an earlier release saved.

## Other rules
- The first conflict goes by the order of kinds in SPEC.md, and not by the earliest slot. `strands_neighbours` comes last, and is the only one whose slot isn't the proposed booking's own.
- A cancellation is never refused for travel or for the cap, since the meeting is off either way.
- A split is never refused for travel or for the cap, since it takes no new slot and adds no journey.
- A day stands alone, and travel across midnight isn't checked.
- A half-day booking may start at any slot, and may be longer than 48 slots.
- A booking's neighbours are the nearest booked slots before and after it. Bookings further off aren't compared with it.
- Travel times may differ by direction. Staying in one building needs no buffer, whatever the table says.
- A request that makes no sense is answered as invalid before any conflict is looked for. The exception is a neighbour's building that isn't in the table, which is found when travel is checked: after an overlap or a short half day, and before a missing buffer on either side or the cap.
- A request that's invalid in several ways is given the first of these reasons: wrong resource, bad slot range, bad travel table, unknown building, unknown neighbour's building. `unbook` has the first two, and then `not_booked`.
- A day whose cap was lowered below what's booked takes nothing more, and the conflict is at the booking's first slot. One of its bookings can only be moved or shortened on that day if that brings the day within its cap. It can still move to another day.
- A move is refused for stranding its old neighbours even if the day was already short of time. One that leaves the booking where it is gets the same tests as any other.
- Two old neighbours that a move would leave next to each other give `unknown_neighbour_building` even if they're in one building, when that isn't in the table.
