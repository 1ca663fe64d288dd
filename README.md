# clash
A booking clash checker for a room and equipment scheduling program in C. It checks a proposed booking against one resource's day, a bitmap of 288 five-minute slots, in about 10 ns and without touching the heap.

## Build it
    stet release clash.stet --lib c -o out
    cc -O2 -iquote out -iquote include hosts/c/calendar.c out/libclash.a -o out/calendar
    out/calendar

That runs a small caller, which drags a workshop across a day and prints each answer. out/clash.h documents every type. include/clash_drag.h adds the two functions for dragging, so ship it along with what's in out/.

On x86-64 the library holds two versions of each function but `clash_split`, and picks one as it loads: one for processors with AVX2, and one for older ones, which still need POPCNT.

## Use it
This is hosts/c/check.c.
```c
#include "clash.h"
#include <stdio.h>

int main(void) {
  // Going from building a to building b takes times[a * 2 + b] slots.
  const uint16_t times[] = {0, 3, 4, 0};
  clash_TravelTable travel = {.building_count = 2, .slots = {times, 4}};
  clash_Day day = {.resource = 7, .daily_cap = 96};

  clash_Booking lecture = {.resource = 7, .building = 0, .start = 108, .length = 12, .id = 1};
  if (clash_book(&day, &lecture, &travel).kind != clash_Answer_no_conflict) return 1;

  clash_Booking dragged = {.resource = 7, .building = 1, .start = 121, .length = 6};
  clash_Answer answer = clash_check(&day, &dragged, &travel);
  if (answer.kind == clash_Answer_conflict &&
      answer.conflict.kind == clash_ConflictKind_missing_travel_buffer) {
    printf("no time to travel at %d\n", (int)answer.conflict.slot);  // no time to travel at 121
  }
}
```

| Function | What it does |
|-|-|
| `clash_check` | Answers `no_conflict`, a `conflict`, or `invalid` with the reason, such as a booking that runs off the day |
| `clash_book` | Gives the same answer, and adds the booking to the day if it's `no_conflict` |
| `clash_unbook` | Frees the whole booking that has the same id, start and length, or else changes nothing and says why |
| `clash_try_drag` | Answers whether an existing booking can be moved or resized, on its own day or to another, and changes nothing |
| `clash_drag` | Gives the same answer, and makes the move if it's `no_conflict` |
| `clash_try_move`, `clash_move` | What those two call. They leave it to you to compare the days |
| `clash_split` | Splits a booking in two and answers `no_conflict`, or else changes nothing and says why |

A day is a plain struct that you own, and you may fill it in yourself. It holds the building of each booked slot, which is how the check knows where the neighbours are. The library keeps no state, so threads only need a lock around a day that one of them changes.

Two things are left to the caller:
- **Put each journey's quickest time in the table,** even if that's by way of another building. Otherwise cancelling a booking can leave its two neighbours too close together, and no answer says so. A move that would is refused.
- **Check travel across midnight yourself.** Each day is judged alone.

The first conflict in this table is the one that's reported.

| Conflict | When | Its slot is the booking's first that |
|-|-|-|
| `overlap` | One of its slots is already booked | is already booked |
| `too_short_for_half_day` | It has `is_half_day` set, and fewer than 48 slots | it covers |
| `missing_travel_buffer` | The gap to a neighbour in another building is shorter than the travel time | is needed for the journey |
| `daily_cap_exceeded` | The day would have more than `daily_cap` slots booked | doesn't fit under the cap |

## Moving
This is a whole drag. It's hosts/c/drag.c, which you build as you would the small caller.
```c
#include "clash_drag.h"
#include <stdio.h>

static const uint16_t times[] = {0, 3, 4, 0};
static const clash_TravelTable travel = {.building_count = 2, .slots = {times, 4}};

static void show(clash_Answer answer) {
  if (answer.kind == clash_Answer_no_conflict) puts("fits");
  if (answer.kind == clash_Answer_conflict) printf("conflict at %d\n", (int)answer.conflict.slot);
  if (answer.kind == clash_Answer_invalid) puts("invalid");
}

int main(void) {
  clash_Day monday = {.resource = 7, .daily_cap = 96}, tuesday = monday;
  clash_Booking lecture = {.resource = 7, .building = 0, .start = 108, .length = 12, .id = 1};
  clash_Booking seminar = {.resource = 7, .building = 1, .start = 126, .length = 6, .id = 2};
  show(clash_book(&monday, &lecture, &travel));   // fits
  show(clash_book(&tuesday, &seminar, &travel));  // fits

  // Over its own day, where it doesn't clash with itself.
  clash_Place to = {.resource = 7, .building = 0, .start = 114, .length = 12};
  show(clash_try_drag(&monday, &lecture, &monday, &to, &travel));  // fits

  // Over another day, where at first there's no time to get to the seminar.
  show(clash_try_drag(&monday, &lecture, &tuesday, &to, &travel));  // conflict at 123
  to.start = 111;
  show(clash_try_drag(&monday, &lecture, &tuesday, &to, &travel));  // fits

  // The drop. From now on, the lecture is named by its new place.
  clash_Answer answer = clash_drag(&monday, &lecture, &tuesday, &to, &travel);
  show(answer);  // fits
  if (answer.kind == clash_Answer_no_conflict) {
    lecture.resource = to.resource;
    lecture.building = to.building;
    lecture.start = to.start;
    lecture.length = to.length;
  }

  // A resize is a move too.
  to.length = 6;
  show(clash_drag(&tuesday, &lecture, &tuesday, &to, &travel));  // fits
}
```
A move names a booking as a cancellation does, by its resource, id, start and length. The `clash_Place` has its new resource, building, start and length, any of which may be as before. The booking keeps its id, and whether it was accepted as a half day. To change that, cancel it and book it again.

**The third argument is the day under the pointer, whichever that is.** If it's the booking's own day, the move is within that day. Any other is a second day, even an exact copy, and may be another resource's, or the same resource's on another date.

The answer is the first of these that applies.
1. `invalid`, with the same reason, if cancelling the booking would be refused.
2. Whatever stops a new booking in the new place, as if the old one were gone. Only the cap of the day that it lands on matters.
3. `strands_neighbours`, if the booking would no longer be between the nearest booked slots before and after it, and the gap between those is shorter than the journey from one's building to the other's. Its slot is the later neighbour's first, **on the day that's being left**. If the two would meet and either's building isn't in the table, the answer is `unknown_neighbour_building`.

**A late repeat of a move can undo later work,** even if every booking has its own id. Move id 1 from slot 108 to slot 200, and back. A repeat of the first request then succeeds, since nothing tells it from a new one. So discard repeats before they reach the library.

`clash_try_move` and `clash_move` take a slice as their third argument, which is empty for a move within one day and otherwise holds the other day. Any days after the first are ignored. **Never put the booking's own day in it:** `clash_try_move` would take it for a second day that has the same bookings, and `clash_move` would abort.

## Splitting
This splits a session, and then cancels each part. It's hosts/c/split.c.
```c
#include "clash.h"
#include <stdio.h>

static void show(bool has_worked) { puts(has_worked ? "done" : "refused"); }

int main(void) {
  const uint16_t times[] = {0};
  clash_TravelTable travel = {.building_count = 1, .slots = {times, 1}};
  clash_Day day = {.resource = 7, .daily_cap = 96};
  clash_Booking session = {.resource = 7, .building = 0, .start = 108, .length = 24, .id = 1};
  show(clash_book(&day, &session, &travel).kind == clash_Answer_no_conflict);  // done

  // The second part begins at slot 120, and has id 2.
  clash_Answer answer = clash_split(&day, &session, 120, 2);
  show(answer.kind == clash_Answer_no_conflict);  // done
  if (answer.kind != clash_Answer_no_conflict) return 1;

  // From now on, each part is named by its own id, start and length.
  clash_Booking first = session, second = session;
  first.length = 120 - session.start;
  second.id = 2;
  second.start = 120;
  second.length = session.length - first.length;

  show(!clash_unbook(&day, &session).is_some);  // refused
  show(!clash_unbook(&day, &second).is_some);   // done
  show(!clash_unbook(&day, &first).is_some);    // done
}
```
A split names a booking as a cancellation does, and gives the slot where the second part begins and an id for that part, which may be any id, even the same one. The first part keeps the booking's id. Both keep its building and its half-day flag, whatever the request says, and each can be moved, cancelled or split again.

The answer is the first of these that applies.
1. `invalid`, with the same reason, if cancelling the booking would be refused.
2. `invalid` with `bad_slot_range`, if the slot is outside the booking or would leave a part with no slots.
3. The conflict `too_short_for_half_day`, if the booking is a half day and a part would have fewer than 48 slots. Its slot is where the first such part begins. So **a half day needs at least 96 slots to be split.**
4. `no_conflict`, even on a day that's over its cap or short of travel time.

**If both parts have the same id, a repeated cancellation of one can free the other.** That happens if the other has since moved into its place, and nothing tells the repeat from a new request. So give the second part an id of its own.

## Cancelling
You choose each booking's `id`, from 0 to 4,294,967,295. If you set none it's 0, which is an id like any other. Ids may repeat, and never change the answer to `clash_check` or `clash_book`.

`clash_unbook` answers `not_booked` unless the day holds a booking with the request's id, start and length. That covers a repeated cancellation, free slots, part of a booking, and two bookings at once. `wrong_resource` and `bad_slot_range` come first. The request's building and half-day flag are ignored, and a cancellation is never refused for travel or for the cap.

**Two bookings with the same id, start and length can't be told apart.** If one is cancelled and the other takes its place, a repeat of that cancellation frees the second. So give different bookings different ids.

### Loading saved bookings
Filling slots in by hand makes no booking, so on a new day they can't be cancelled, moved or split. Start such a day from all zeros, and set only `resource`, `daily_cap`, `booked` and `buildings`.

To load bookings so that they can be cancelled, moved and split, book each one, with its id and its half-day flag, into a day that doesn't have their slots marked. Lift the cap while you do, and use a table of zeros. They then load in any order, even if the day is now over its cap or short of travel time. This is hosts/c/book_anyway.h.
```c
#include "clash.h"

enum { building_count = 3 };  // This has to cover every building in the day.

// Books with the cap lifted and a travel table of zeros, so that neither refuses the booking.
static clash_Answer book_anyway(clash_Day *day, const clash_Booking *booking) {
  static const uint16_t zeros[building_count * building_count] = {0};
  const clash_TravelTable no_travel = {building_count, {zeros, building_count * building_count}};

  uint16_t cap = day->daily_cap;
  day->daily_cap = clash_slots_per_day;
  clash_Answer answer = clash_book(day, booking, &no_travel);
  day->daily_cap = cap;
  return answer;
}
```
That still refuses a booking that's invalid, one that overlaps another already loaded, and a half day of fewer than 48 slots.

A day that was saved as the older struct of 1,848 bytes can be copied into a zeroed one. It has no half-day flags, so its bookings all move and split as ordinary ones unless you load them this way.

## Changing slots by hand
You may free or mark slots between calls, by changing `booked` and `buildings`.

**A booking is held whenever all of its slots are booked, however they came to be marked, until it ends. It ends for good when it's cancelled, or when another booking is accepted or moved onto any of its slots.** The second kind of ending frees none of its remaining slots. Moves and splits rename a booking, and a refused request ends nothing. Cancelling, moving or splitting a booking that isn't held gives `not_booked`.

So **freeing a booking's slots by hand doesn't end it.** If you close the room by marking them again, it's held again, and a late cancellation leaves a hole in the closure. The same hole opens if you mark over a booking that was never freed. Nothing tells those two apart, so close a room as shown below.

Earlier releases didn't always end a booking when another took its slots. If one of them saved a day whose slots had been freed by hand, that day may still have such a booking, or one made of the start of one and the end of another. Neither can be told from a real booking. To be rid of them, load the day's bookings into a new day.

## Closing a room
Book the closure with an id of its own, as a saved booking is loaded, so that neither the cap nor travel refuses it. This is hosts/c/close.c.
```c
#include "book_anyway.h"
#include <stdio.h>

static void show(bool has_worked) { puts(has_worked ? "done" : "refused"); }

int main(void) {
  const uint16_t times[] = {0, 3, 12, 4, 0, 1, 12, 1, 0};
  clash_TravelTable travel = {building_count, {times, 9}};
  clash_Day day = {.resource = 7, .daily_cap = 12};
  clash_Booking lecture = {.resource = 7, .building = 0, .start = 108, .length = 12, .id = 1};
  clash_Booking closure = {.resource = 7, .building = 0, .start = 96, .length = 48, .id = 9};
  show(clash_book(&day, &lecture, &travel).kind == clash_Answer_no_conflict);  // done

  // The closure overlaps the lecture, which has to go first.
  show(book_anyway(&day, &closure).kind == clash_Answer_no_conflict);  // refused
  show(!clash_unbook(&day, &lecture).is_some);                         // done
  show(book_anyway(&day, &closure).kind == clash_Answer_no_conflict);  // done

  // A late cancellation leaves no hole. Cancelling the closure opens the room again.
  show(!clash_unbook(&day, &lecture).is_some);  // refused
  show(!clash_unbook(&day, &closure).is_some);  // done
}
```
The closure is refused with an `overlap` while any of its slots is booked. Once it's accepted, it has ended any booking that was freed there by hand. Like any booking, it then counts towards the cap, and its building counts for its neighbours' travel.

## Speed
hosts/c/campus.c is the load that it's tuned on: 2 million drags over the days of 2,000 resources, which make 400 million checks. Build it as you would the small caller. On a shared 2.1 GHz Xeon it takes about 5.5 s, of which about 2 s is the calendar's own work. Checks at scattered positions take two to three times as long as those that follow a pointer.

A day is 1,888 bytes, but a check looks only in the first 624, and uses about 50 bytes of stack.

Trying a move takes about as long as three or four checks, even for a booking that fills the day, and about 300 bytes of stack. It copies no day. hosts/c/timing.c prints the times.

## What's proved
These hold for every day, booking and travel table, within the limits at the end of this section.

Checking and booking:
- A booking is accepted exactly when the request is valid and it has none of the four conflicts. A conflict that's reported is the first, at the slot that's listed under Use it.
- A request that makes no sense is answered as `invalid`, with the first reason that applies, before any conflict is looked for. The one exception is a neighbour's building that isn't in the table, which comes after an overlap or a short half day. NOTES.md has the order.
- Each request has only one right answer. `clash_check` and `clash_book` both give it, and so does the slot-by-slot check in plain.stet.
- An accepted booking takes its own slots, which were free, and changes no other slot, nor the day's resource or cap. The day remembers its half-day flag. A refused one changes nothing.
- Once a booking is accepted, the day's booked slots don't exceed its cap.
- When a booking is accepted, it has time for the journey from the booking before it that day, and to the one after it, even if the day is short of time elsewhere.
- If a day left time for every journey, it still does after `clash_book`.

Moving:
- `clash_try_move` and `clash_move` both give the answer that's listed under Moving, and so does the slot-by-slot try in plain.stet. A try changes nothing.
- A refused move changes neither day. An accepted one frees the old place and takes the new one, with the booking's id and half-day flag. Every other booking that either day holds keeps its slots, building, id and flag.
- After a move, the day that it landed on is within its cap, the booking has time for both of its journeys, and a half day still has at least 48 slots.
- If either day left time for every journey, it still does after `clash_move`, even if the table doesn't have the quickest times.

Splitting:
- `clash_split` gives the answer that's listed under Splitting. A refused split changes nothing. An accepted one puts the two parts in the booking's place, each with its half-day flag, and every other booking keeps its slots, id and flag.
- A split never changes which slots are booked or their buildings, nor the day's resource or cap, and never makes a half day of fewer than 48 slots.
- Straight after a split, cancelling by the old name gives `not_booked`. Each part can be cancelled once, in either order, without freeing the other.

Cancelling:
- `clash_unbook` succeeds exactly when the request is for the day's resource and the day holds a booking with that id, start and length. It then frees that booking's slots and no others. Otherwise it changes nothing, and gives the first reason that applies.

Over any series of calls, with no changes by hand between them:
- An accepted booking keeps all of its slots, its building and its half-day flag while any others are booked, moved, split and cancelled. Its own cancellation then succeeds, and an immediate repeat gives `not_booked`.
- A day holds the bookings that were booked, moved into it or made by a split, until they're cancelled, moved away or split. No call adds or drops any other, and no two of them share a slot.
- No call frees slots that you filled in by hand, if you started that day from all zeros and filled them in before any call.

Even with slots, buildings and the cap changed by hand between calls:
- On a day that started from all zeros, a cancellation succeeds exactly when it's for the day's resource and names a booking that was made, hasn't ended, and has all of its slots booked. A move or a split never acts on any other. What makes and ends a booking is as under Changing slots by hand.
- On any day, even one that an earlier release saved, a call makes and ends just the bookings that this rule says, and frees no slots of one that it ends by taking its place.
- No call allocates, frees, panics or loops forever.

The limits:
- **A booking is known only by its id, start and length.** A request that has all three counts as that booking's own, even if it was meant for an earlier one.
- **A booking that's freed by hand comes back if its slots are marked again before it ends,** and cancelling or moving it then frees them. So free a booking with `clash_unbook`.
- **A cancellation can leave too little time to travel.** That it doesn't when the table has the quickest times is only tested.
- **The proofs are about the Stet source, and stop where C begins.** C has to pass valid pointers and the true sizes of the travel table and the other day's slice, and leave its arguments unchanged during a call. It also has to keep a booking's own day out of that slice, or a try may answer wrongly and a move will abort. `clash_try_drag` and `clash_drag` see to the slice, so what's proved of moves holds for them. They're in C, so that step is only tested.

rules.stet defines the terms that the proofs use, and proved.stet has the proofs about a series of calls.

## What's checked at run time
- The header aborts the program if another argument overlaps a day that's being changed, or if the table's size is 2^48 or more. It goes by the size that C gives, which counts entries. So if you give it in bytes, `clash_check` answers `bad_travel_table`, but `clash_book`, `clash_move` and `clash_drag` may abort.
- `clash_book` and `clash_move` test again that an accepted booking is inside the day. That's proved never to fail.

## What's only tested
`stet test --scripts` builds a release, and runs the callers in hosts/c/ on it. They test:
- The machine code. Every call but `clash_split` is compared with a slot-by-slot model in C, on a million generated requests and on every range of an empty day and a full one. Long runs of bookings and cancellations, and of moves and splits among three days, are compared with plain lists. So are runs of all four with slots freed and marked by hand in between. The campus load is compared with a checksum.
- That `clash_try_drag` and `clash_drag` give the same answer and don't abort, over the booking's own day, another day or an exact copy. The long runs of moves go through them.
- The drag, the split, the closure and the way to load saved bookings that are shown above.
- The struct layout as C sees it, and the largest travel table, if the machine can map 8 GB.
- That several threads can check one day at once.
- That the header says all six calls finish, with no panic or heap use, and that the archive imports no allocator.

That an id never changes the answer to a check or a booking is tested in Stet, on generated days.

On x86-64 the callers run twice: on the version that the machine picks, and with the version for older processors forced. test/versions.sh checks that this reaches both, and says that it was skipped on a machine without AVX2 or valgrind. Nothing is run on a real older processor, or for any architecture but the machine's own.

The speed is only measured, and only for the AVX2 version.
