# clash
This library tells a room and equipment scheduling program in C whether a booking fits. It checks the booking against one resource's day, a bitmap of 288 five-minute slots, for an overlap, a half day that's too short, too little time to travel between buildings, and a daily cap. A check takes about 10 ns and never touches the heap, so a calendar can make one at every step of a drag. The library also books, cancels, moves and splits.

## Build and run it
    stet release clash.stet --lib c -o out
    cc -O2 -iquote out -iquote include hosts/c/check.c out/libclash.a -o out/check
    out/check

That builds the library and runs this example, which books a lecture and then checks a booking in another building.
```c
#include "clash.h"
#include <stdio.h>

int main(void) {
  // Going from building a to building b takes times[a * 2 + b] slots.
  const uint16_t times[] = {0, 3, 4, 0};
  clash_TravelTable travel = {.building_count = 2, .slots = {times, 4}};
  clash_Day day = {.resource = 7, .daily_cap = 96};

  clash_Booking lecture = {.resource = 7, .building = 0, .start = 108, .length = 12, .id = 1};
  if (clash_book(&day, &lecture, &travel).kind != clash_Answer_no_conflict) return 1;

  clash_Booking dragged = {.resource = 7, .building = 1, .start = 121, .length = 6};
  clash_Answer answer = clash_check(&day, &dragged, &travel);
  if (answer.kind == clash_Answer_conflict &&
      answer.conflict.kind == clash_ConflictKind_missing_travel_buffer) {
    printf("no time to travel at %d\n", (int)answer.conflict.slot);  // no time to travel at 121
  }
}
```
The other examples build in the same way, and so does hosts/c/calendar.c, a small caller that prints each answer by name. out/clash.h documents every type. include/clash_drag.h adds the two functions for dragging, so ship it along with what's in out/. The headers need C99 or later, and a compiler that accepts GNU C, such as GCC or Clang.

On x86-64 the library needs a processor with POPCNT and SSE4.1. Each function but `clash_split` and `clash_move` has a second version for processors with AVX2, and the library picks one as it loads.

## Checking and booking
`clash_check` answers `no_conflict`, a `conflict`, or `invalid` with a reason, such as a booking that runs off the day. `clash_book` gives the same answer, and adds the booking to the day if that's `no_conflict`. A request that's refused never changes a day.

The first conflict in this table is the one that's reported.

| Conflict | When | Its slot is the booking's first that |
|-|-|-|
| `overlap` | One of its slots is already booked | is already booked |
| `too_short_for_half_day` | It has `is_half_day` set, and fewer than 48 slots | it covers |
| `missing_travel_buffer` | The gap to a neighbour in another building is shorter than the travel time | is needed for the journey |
| `daily_cap_exceeded` | The day would have more than `daily_cap` slots booked | doesn't fit under the cap |

A day is a plain struct that you own. Start it from all zeros, and set its `resource` and `daily_cap`. The library keeps no state, so threads only need a lock around a day that one of them changes.

Each day is judged alone, so **check travel across midnight yourself.**

## Cancelling
A request names a booking by its resource, id, start and length, and its building and half-day flag are ignored. You choose each booking's `id`, from 0 to 4,294,967,295. If you set none it's 0, which is an id like any other. Ids may repeat, and never change the answer to a check or a booking.

`clash_unbook` frees the whole of the booking that's named. Otherwise it gives the first of `wrong_resource`, `bad_slot_range` and `not_booked` that applies. The last covers a repeated cancellation, free slots, part of a booking, and two bookings at once.

A cancellation is never refused for travel or for the cap. So **put each journey's quickest time in the table,** even if that's by way of another building. Otherwise cancelling a booking can leave its two neighbours too close together, and no answer says so.

## Moving
`clash_try_drag` answers whether a booking can be moved or resized, and changes nothing. `clash_drag` gives the same answer, and makes the move if that's `no_conflict`. This is hosts/c/drag.c.
```c
#include "clash_drag.h"
#include <stdio.h>

static const uint16_t times[] = {0, 3, 4, 0};
static const clash_TravelTable travel = {.building_count = 2, .slots = {times, 4}};

static void show(clash_Answer answer) {
  if (answer.kind == clash_Answer_no_conflict) puts("fits");
  if (answer.kind == clash_Answer_conflict) printf("conflict at %d\n", (int)answer.conflict.slot);
  if (answer.kind == clash_Answer_invalid) puts("invalid");
}

int main(void) {
  clash_Day monday = {.resource = 7, .daily_cap = 96}, tuesday = monday;
  clash_Booking lecture = {.resource = 7, .building = 0, .start = 108, .length = 12, .id = 1};
  clash_Booking seminar = {.resource = 7, .building = 1, .start = 126, .length = 6, .id = 2};
  show(clash_book(&monday, &lecture, &travel));   // fits
  show(clash_book(&tuesday, &seminar, &travel));  // fits

  // Over its own day, where it doesn't clash with itself.
  clash_Place to = {.resource = 7, .building = 0, .start = 114, .length = 12};
  show(clash_try_drag(&monday, &lecture, &monday, &to, &travel));  // fits

  // Over another day, where at first there's no time to get to the seminar.
  show(clash_try_drag(&monday, &lecture, &tuesday, &to, &travel));  // conflict at 123
  to.start = 111;
  show(clash_try_drag(&monday, &lecture, &tuesday, &to, &travel));  // fits

  // The drop. From now on, the lecture is named by its new place.
  clash_Answer answer = clash_drag(&monday, &lecture, &tuesday, &to, &travel);
  show(answer);  // fits
  if (answer.kind == clash_Answer_no_conflict) {
    lecture.resource = to.resource;
    lecture.building = to.building;
    lecture.start = to.start;
    lecture.length = to.length;
  }

  // A resize is a move too.
  to.length = 6;
  show(clash_drag(&tuesday, &lecture, &tuesday, &to, &travel));  // fits
}
```
The `clash_Place` has the booking's new resource, building, start and length, any of which may be as before. The booking keeps its id and its half-day flag. To change the flag, cancel it and book it again.

The third argument is the day under the pointer. If that's the booking's own day, the move is within that day. Any other is a second day, even an exact copy, and may be another resource's, or the same resource's on another date.

The answer is the first of these that applies.
1. It's `invalid`, with the same reason, if cancelling the booking would be refused.
2. It's whatever stops a new booking in the new place, as if the old one were gone. Only the cap of the day that it lands on matters.
3. It's `strands_neighbours` if the booking would no longer be between its neighbours, and the gap between those is shorter than their journey. The slot is the later neighbour's first, on the day that's being left. If the two would meet and either's building isn't in the table, it's `unknown_neighbour_building`.

Those two functions call `clash_try_move` and `clash_move`, whose third argument is a slice. It's empty for a move within one day, and otherwise holds the other day. Any days after the first are ignored. **Never put the booking's own day in it,** since a try may then answer wrongly and a move will abort.

## Splitting
`clash_split` splits a booking in two, given the slot where the second part begins and any id for that part. This is hosts/c/split.c.
```c
#include "clash.h"
#include <stdio.h>

static void show(bool has_worked) { puts(has_worked ? "done" : "refused"); }

int main(void) {
  const uint16_t times[] = {0};
  clash_TravelTable travel = {.building_count = 1, .slots = {times, 1}};
  clash_Day day = {.resource = 7, .daily_cap = 96};
  clash_Booking session = {.resource = 7, .building = 0, .start = 108, .length = 24, .id = 1};
  show(clash_book(&day, &session, &travel).kind == clash_Answer_no_conflict);  // done

  // The second part begins at slot 120, and has id 2.
  clash_Answer answer = clash_split(&day, &session, 120, 2);
  show(answer.kind == clash_Answer_no_conflict);  // done
  if (answer.kind != clash_Answer_no_conflict) return 1;

  // From now on, each part is named by its own id, start and length.
  clash_Booking first = session, second = session;
  first.length = 120 - session.start;
  second.id = 2;
  second.start = 120;
  second.length = session.length - first.length;

  show(!clash_unbook(&day, &session).is_some);  // refused
  show(!clash_unbook(&day, &second).is_some);   // done
  show(!clash_unbook(&day, &first).is_some);    // done
}
```
The first part keeps the booking's id. Both keep its building and its half-day flag, and each can be moved, cancelled or split again.

The answer is the first of these that applies.
1. It's `invalid`, with the same reason, if cancelling the booking would be refused.
2. It's `invalid` with `bad_slot_range` if the slot is outside the booking, or would leave a part with no slots.
3. It's `too_short_for_half_day` if the booking is a half day and a part would have fewer than 48 slots. The slot is where the first such part begins. So a half day needs at least 96 slots to be split.
4. It's `no_conflict`, even on a day that's over its cap or short of travel time.

## Repeated requests
A request that has a booking's id, start and length counts as that booking's own, even if it was meant for an earlier one.
- **Give each booking its own id, and the second part of a split too.** Otherwise, if one is cancelled and another with its id takes its place, a repeat of the cancellation frees the second.
- **Discard late repeats of a move before they reach the library,** whatever the ids are. If a booking is moved and then moved back, a repeat of the first request moves it again.

## Loading bookings and closing a room
Saved bookings have to load even if their day is now over its cap or short of travel time, and so does a closure. Book them with this function, which is hosts/c/book_anyway.h.
```c
#include "clash.h"

enum { building_count = 3 };  // This has to cover every building in the day.

// Books with the cap lifted and a travel table of zeros, so that neither refuses the booking.
static clash_Answer book_anyway(clash_Day *day, const clash_Booking *booking) {
  static const uint16_t zeros[building_count * building_count] = {0};
  const clash_TravelTable no_travel = {building_count, {zeros, building_count * building_count}};

  uint16_t cap = day->daily_cap;
  day->daily_cap = clash_slots_per_day;
  clash_Answer answer = clash_book(day, booking, &no_travel);
  day->daily_cap = cap;
  return answer;
}
```
It still refuses a booking that's invalid, one that overlaps a booked slot, and a half day of fewer than 48 slots.

To load a day, call it for each saved booking, in any order, with the booking's id and half-day flag. To close a room, book the closure with an id of its own. Like any booking, a closure counts towards the cap, and its building counts for its neighbours' travel. This is hosts/c/close.c.
```c
#include "book_anyway.h"
#include <stdio.h>

static void show(bool has_worked) { puts(has_worked ? "done" : "refused"); }

int main(void) {
  const uint16_t times[] = {0, 3, 12, 4, 0, 1, 12, 1, 0};
  clash_TravelTable travel = {building_count, {times, 9}};
  clash_Day day = {.resource = 7, .daily_cap = 12};
  clash_Booking lecture = {.resource = 7, .building = 0, .start = 108, .length = 12, .id = 1};
  clash_Booking closure = {.resource = 7, .building = 0, .start = 96, .length = 48, .id = 9};
  show(clash_book(&day, &lecture, &travel).kind == clash_Answer_no_conflict);  // done

  // The closure overlaps the lecture, which has to go first.
  show(book_anyway(&day, &closure).kind == clash_Answer_no_conflict);  // refused
  show(!clash_unbook(&day, &lecture).is_some);                         // done
  show(book_anyway(&day, &closure).kind == clash_Answer_no_conflict);  // done

  // A late cancellation leaves no hole. Cancelling the closure opens the room again.
  show(!clash_unbook(&day, &lecture).is_some);  // refused
  show(!clash_unbook(&day, &closure).is_some);  // done
}
```

## Changing slots by hand
You may mark or free slots between calls, by changing `booked` and `buildings` and none of the fields after them. Slots that you mark count in every check, but they make no booking that could be cancelled, moved or split.

Freeing a booking's slots by hand doesn't end it. A booking is *held* whenever all of its slots are booked, however they came to be marked, until it *ends*. It ends for good when it's cancelled, or when another booking is accepted or moved onto any of its slots, which frees none of its remaining slots. Moves and splits rename a booking. Cancelling, moving or splitting one that isn't held gives `not_booked`.

So if you mark slots over a booking that hasn't ended, whether or not you freed it first, cancelling or moving it later leaves a hole in them. **Free a booking with `clash_unbook`, and close a room by booking the closure.**

## Days that an earlier release saved
These still open, with two limits. To be rid of either, load the day's bookings into a new day.
- A day that was saved as the older struct of 1,848 bytes has to be copied into a zeroed one. It has no half-day flags, so its bookings all move and split as ordinary ones.
- If a day's slots had been freed by hand, it may still have a booking that should have ended, or one made of the start of one and the end of another. Neither can be told from a real booking.

## Speed
The library is tuned on hosts/c/campus.c, which makes 400 million checks in 2 million drags over the days of 2,000 resources. On a shared 2.1 GHz Xeon that takes about 5.5 s, of which about 2 s is the calendar's own work. Checks at scattered positions take two to three times as long as those that follow a pointer.

A day is 1,888 bytes, but a check looks only in the first 624, and uses about 50 bytes of stack. Trying a move copies no day, takes about as long as three or four checks, and uses about 300 bytes. hosts/c/timing.c prints the times.

## What's proved
These hold for every day, booking and travel table. The proofs are about the Stet source, so C has to pass valid pointers and true sizes, and leave its arguments unchanged during a call.

Of each of the six calls that out/clash.h declares:
- No call allocates, frees, panics or loops forever.
- Each call gives the answer that's described above, with the reasons for an invalid request in the order that NOTES.md gives. A check has only one right answer. Checks and tries agree with the slot-by-slot ones in plain.stet.
- A refused request changes nothing. An accepted one makes and ends just the bookings that it should, even on a day that was changed by hand or saved by an earlier release. Every other booking that's held keeps its slots, building, id and half-day flag, and a day keeps its resource and cap.
- A booking takes just its own slots, which were free, and a cancellation frees just the slots of the booking that it names. A move does both, and keeps the id and the flag. A split gives both parts the flag, and changes no slot or building.
- After a booking or a move, the day that it landed on is within its cap, and the booking has time for both of its journeys. No call makes a half day of fewer than 48 slots.
- If a day left time for every journey, it still does after a booking, a move or a split, even if the table doesn't have the quickest times.

Of a series of calls, with no changes by hand between them:
- An accepted booking keeps its slots, its building and its flag while any others are booked, moved, split and cancelled. Its own cancellation then succeeds, and an immediate repeat gives `not_booked`.
- Straight after a split, the old name gives `not_booked`. Each part can be cancelled once, in either order, without freeing the other.
- No call frees slots that you marked by hand on a new day, before any call.

Even with slots, buildings and the cap changed by hand between calls:
- No two bookings that a day holds share a slot.
- On a day that started from all zeros, a cancellation succeeds exactly when it's for the day's resource and names a booking that was made, hasn't ended, and has all of its slots booked. A move or a split never acts on any other.

## What's checked at run time
- The header aborts the program if another argument overlaps a day that's being changed, or if the table's size is 2^48 or more. **Give the table's size in entries.** If you give it in bytes, `clash_check` answers `bad_travel_table`, but `clash_book`, `clash_move` and `clash_drag` may abort.
- `clash_book` and `clash_move` test again that an accepted booking is inside the day. That's proved never to fail.

## What's only tested
`stet test --scripts` runs the Stet tests, and then builds a release and runs the programs in hosts/c/ on it.
- The machine code is compared with a slot-by-slot model in C, on a million generated checks and bookings, and on every range of an empty day and a full one. So are long runs of bookings, cancellations, moves and splits, with and without changes by hand. The campus load is compared with a checksum.
- `clash_try_drag` and `clash_drag` are written in C, so their choice between one day and two is only tested, over the booking's own day, another day and an exact copy.
- Every example above is run as it's shown.
- That a cancellation leaves time to travel when the table has the quickest times, and that an id never changes the answer to a check or a booking, are tested on generated days.
- Other tests cover the structs' layout, the largest travel table if the machine can map 8 GB, and several threads that check one day at once. They also see that the header says every call finishes, and that the archive imports no allocator.

On x86-64 the programs run twice, the second time with the version for older processors forced. test/versions.sh checks that this reaches both versions, and is skipped on a machine without AVX2 or valgrind. Nothing is run on a real older processor, or for any architecture but the machine's own. The speed is only measured, and only for the AVX2 version.

## Where things are
| File | What it has |
|-|-|
| schedule.stet | The types that C sees |
| clash.stet | The calls, and what each one promises |
| proved.stet | The other promises, mostly about a series of calls |
| rules.stet | The terms that the promises use |
| storage.stet | How a day records a booking |
| bitmap.stet | The scans that go a word at a time |
| plain.stet | The slot-by-slot reference |
| lemmas.stet | Steps towards the promises about the cap and travel |
| hosts/c/ | The examples, the tests in C, and their model |
