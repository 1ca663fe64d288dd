// Compares the built library with the model in model.h. The proofs are about the source, so this is
// what checks the machine code, on requests that the campus load never makes.
#include "clash_drag.h"
#include "generators.h"
#include "helpers.h"
#include "model.h"
#include <assert.h>
#include <pthread.h>
#include <string.h>

// ---- Comparing the library with the model ----

enum {
  conflict_count = clash_ConflictKind_strands_neighbours + 1,
  problem_count = clash_Problem_not_booked + 1,
};

// How often each answer was given.
typedef struct {
  long accepted, conflicts[conflict_count], problems[problem_count];
} Tally;

static void count_answer(Tally *tally, clash_Answer answer) {
  if (answer.kind == clash_Answer_no_conflict) tally->accepted++;
  if (answer.kind == clash_Answer_conflict) tally->conflicts[answer.conflict.kind]++;
  if (answer.kind == clash_Answer_invalid) tally->problems[answer.invalid]++;
}

// Checks, books, moves to where it is and cancels, on a copy of the day. The day was filled in by
// hand, so the booking can only be moved or cancelled if it was just accepted.
static void compare(const clash_Day *day, const clash_Booking *booking,
                    const clash_TravelTable *travel, Tally *tally) {
  int start = booking->start, end = start + booking->length;
  clash_Answer answer = model_check(day, booking, travel);
  assert(is_same_answer(clash_check(day, booking, travel), answer));
  count_answer(tally, answer);

  bool fits = answer.kind == clash_Answer_no_conflict;
  clash_Day actual = *day, expected = *day;
  if (fits) {
    for (int slot = start; slot < end; slot++) {
      set_slot(&expected.booked, slot, true);
      expected.buildings.data[slot] = booking->building;
    }
    expected.first_slots.data[start / 32] |= UINT32_C(1) << start % 32;
    expected.last_slots.data[(end - 1) / 32] |= UINT32_C(1) << (end - 1) % 32;
    expected.ids.data[start] = booking->id;
    expected.half_days.data[start / 32] |= (uint32_t)booking->is_half_day << start % 32;
  }
  assert(is_same_answer(clash_book(&actual, booking, travel), answer));
  assert(is_same_day(&actual, &expected));

  bool is_misplaced = is_same_answer(answer, invalid(clash_Problem_wrong_resource)) ||
                      is_same_answer(answer, invalid(clash_Problem_bad_slot_range));
  clash_Problem reason = is_misplaced ? answer.invalid : clash_Problem_not_booked;
  clash_Place same = {booking->resource, booking->building, start, booking->length};
  if (!fits) answer = invalid(reason);
  assert(is_same_answer(clash_try_move(&actual, booking, (clash_DaySlice){0}, &same, travel), answer));
  assert(is_same_answer(clash_move(&actual, booking, (clash_MutableDaySlice){0}, &same, travel), answer));
  assert(is_same_day(&actual, &expected));

  if (fits) {
    expected.booked = day->booked;
    expected.first_slots = day->first_slots;
    expected.last_slots = day->last_slots;
  }
  clash_ProblemOrNone problem = clash_unbook(&actual, booking);
  assert(problem.is_some == !fits && (fits || problem.value == reason));
  assert(is_same_day(&actual, &expected));
}

// Drags a booking from before the day to after it, and changes it at each step.
static void drag_across(const clash_Day *day, uint64_t *seed, Tally *tally) {
  for (int start = -1; start <= slot_count; start++) {
    clash_Booking booking = {.resource = day->resource, .start = start};
    if (below(seed, 16) == 0) booking.resource++;
    booking.building = any_building(seed);
    booking.length = below(seed, below(seed, 4) == 0 ? slot_count : 52);
    booking.is_half_day = below(seed, 4) == 0;
    compare(day, &booking, below(seed, 16) == 0 ? &bad_table : &campus, tally);
  }
}

// ---- The tests ----

static void test_generated_days(void) {
  uint64_t seed = 1;
  Tally tally = {0};
  for (int i = 0; i < 4000; i++) {
    clash_Day day = any_day(&seed);
    drag_across(&day, &seed, &tally);
  }

  // A check gives every answer but the two that are about a booking that's already there.
  assert(tally.accepted > 1000);
  for (int kind = 0; kind < conflict_count; kind++) {
    if (kind != clash_ConflictKind_strands_neighbours) assert(tally.conflicts[kind] > 1000);
  }
  for (int problem = 0; problem < problem_count; problem++) {
    if (problem != clash_Problem_not_booked) assert(tally.problems[problem] > 1000);
  }
}

// The model is a plain list of bookings. There are few ids and the bookings are mostly short, so
// they often touch, and a cancellation often nearly names one.
static void test_a_day_agrees_with_a_list_of_its_bookings(void) {
  const uint32_t ids[] = {0, UINT16_MAX, UINT32_MAX};
  uint64_t seed = 1;
  clash_Day day = {.daily_cap = slot_count};
  clash_Booking held[slot_count], latest_cancelled = {.length = 1};
  int count = 0, cancelled = 0, refused = 0;
  for (int step = 0; step < 200000; step++) {
    clash_Booking booking = {.start = below(&seed, slot_count)};
    booking.length = 1 + below(&seed, below(&seed, 8) == 0 ? slot_count : 6);
    booking.id = ids[below(&seed, 3)];
    if (count == 0 || below(&seed, 3) > 0) {
      if (clash_book(&day, &booking, &campus).kind == clash_Answer_no_conflict) held[count++] = booking;
      continue;
    }

    clash_Booking request = held[below(&seed, count)];
    switch (below(&seed, 6)) {
      case 0: request = latest_cancelled; break;
      case 1: request.id = booking.id; break;
      case 2: request.length = booking.length; break;
      case 3: request.start++, request.length--; break;
    }

    int at = 0;
    while (at < count && (held[at].id != request.id || held[at].start != request.start ||
                          held[at].length != request.length)) {
      at++;
    }

    clash_Day before = day, expected = {0};
    clash_ProblemOrNone problem = clash_unbook(&day, &request);
    if (at < count) {
      assert(!problem.is_some);
      latest_cancelled = request;
      held[at] = held[--count];
      cancelled++;
    } else {
      bool is_inside = request.length > 0 && request.start + request.length <= slot_count;
      assert(problem.is_some && is_same_day(&day, &before));
      assert(problem.value == (is_inside ? clash_Problem_not_booked : clash_Problem_bad_slot_range));
      refused += is_inside;
    }

    for (at = 0; at < count; at++) {
      for (int i = 0; i < held[at].length; i++) set_slot(&expected.booked, held[at].start + i, true);
    }
    assert(!memcmp(&day.booked, &expected.booked, sizeof day.booked));
  }

  assert(cancelled > 10000 && refused > 10000);
}

// The day has the diary's bookings and no other slots, each in its building and with its flag.
static void assert_agrees(const clash_Day *day, const Diary *diary) {
  clash_Day expected = day_of(diary), emptied = *day;
  assert(!memcmp(&day->booked, &expected.booked, sizeof day->booked));
  for (int slot = 0; slot < slot_count; slot++) {
    assert(!is_booked(day, slot) || day->buildings.data[slot] == expected.buildings.data[slot]);
  }
  for (const clash_Booking *booking = diary->held; booking < diary->held + diary->count; booking++) {
    assert((day->half_days.data[booking->start / 32] >> booking->start % 32 & 1) == booking->is_half_day);
    assert(!clash_unbook(&emptied, booking).is_some);
  }
}

// Tries and makes one move among the days, and often names a booking or a place that's nearly right.
static void compare_any_move(clash_Day *days, Diary *diaries, int day_count, uint64_t *seed, Tally *tally) {
  int home = below(seed, day_count), over = below(seed, 2) ? home : below(seed, day_count);
  if (diaries[home].count == 0) return;
  clash_Booking named = any_name(&diaries[home], seed);

  clash_Place to = {.resource = days[over].resource + (below(seed, 32) == 0)};
  to.building = below(seed, 2) ? named.building : any_building(seed);
  to.start = below(seed, 2) ? named.start - 8 + below(seed, 17) : below(seed, slot_count);
  to.length = named.length - 2 + below(seed, 5);
  const clash_TravelTable *travel = below(seed, 32) == 0 ? &bad_table : &campus;

  clash_Day home_before = days[home], over_before = days[over];
  clash_Answer answer = model_move(&diaries[home], &named, &diaries[over], &to, travel);
  count_answer(tally, answer);
  assert(is_same_answer(clash_try_drag(&days[home], &named, &days[over], &to, travel), answer));
  assert(is_same_day(&days[home], &home_before) && is_same_day(&days[over], &over_before));
  assert(is_same_answer(clash_drag(&days[home], &named, &days[over], &to, travel), answer));
  if (answer.kind == clash_Answer_no_conflict) {
    assert_agrees(&days[home], &diaries[home]);
    assert_agrees(&days[over], &diaries[over]);
  } else {
    assert(is_same_day(&days[home], &home_before) && is_same_day(&days[over], &over_before));
  }
}

// Two of the days are one resource's, on different dates.
static void test_moves_agree_with_lists_of_bookings(void) {
  enum { day_count = 3 };
  uint64_t seed = 1;
  Tally tally = {0};
  for (int round = 0; round < 10000; round++) {
    clash_Day days[day_count];
    Diary diaries[day_count];
    for (int i = 0; i < day_count; i++) days[i] = any_loaded_day(&seed, 7 + i / 2, &diaries[i]);
    for (int step = 0; step < 50; step++) compare_any_move(days, diaries, day_count, &seed, &tally);
  }

  assert(tally.accepted > 10000);
  for (int kind = 0; kind < conflict_count; kind++) assert(tally.conflicts[kind] > 1000);
  for (int problem = 0; problem < problem_count; problem++) assert(tally.problems[problem] > 1000);
}

// The two days are alike to the byte before each move, so only their addresses tell them apart.
static void test_moves_tell_a_day_from_its_copy(void) {
  enum { day_count = 2 };
  uint64_t seed = 1;
  Tally tally = {0};
  for (int round = 0; round < 50000; round++) {
    clash_Day days[day_count];
    Diary diaries[day_count];
    days[0] = any_loaded_day(&seed, 7, &diaries[0]);
    memcpy(&days[1], &days[0], sizeof days[0]);
    diaries[1] = diaries[0];
    compare_any_move(days, diaries, day_count, &seed, &tally);
  }

  assert(tally.accepted > 1000 && tally.conflicts[clash_ConflictKind_overlap] > 1000);
}

// Splits a booking at a slot that's inside it or nearly so.
static void compare_any_split(clash_Day *day, Diary *diary, uint64_t *seed, Tally *tally) {
  if (diary->count == 0) return;
  clash_Booking named = any_name(diary, seed);
  named.building = any_building(seed);
  int slot = named.start - 1 + below(seed, named.length + 3);
  uint32_t second_id = below(seed, 3);

  clash_Day before = *day;
  clash_Answer answer = model_split(diary, &named, slot, second_id);
  count_answer(tally, answer);
  assert(is_same_answer(clash_split(day, &named, slot, second_id), answer));
  if (answer.kind == clash_Answer_no_conflict) {
    assert_agrees(day, diary);
    assert(clash_unbook(day, &named).is_some);
  } else {
    assert(is_same_day(day, &before));
  }
}

// The third day starts with a half day that's long enough to split. The moves leave old ids and
// flags behind in slots where a second part may later begin.
static void test_splits_among_moves_agree_with_lists_of_bookings(void) {
  enum { day_count = 3 };
  uint64_t seed = 1;
  Tally splits = {0}, moves = {0};
  for (int round = 0; round < 4000; round++) {
    clash_Day days[day_count];
    Diary diaries[day_count];
    for (int i = 0; i < 2; i++) days[i] = any_loaded_day(&seed, 7, &diaries[i]);
    clash_Booking half_day = {.resource = 8, .building = 1, .start = below(&seed, 100), .is_half_day = true};
    half_day.length = 94 + below(&seed, 90);
    days[2] = (clash_Day){.resource = 8, .daily_cap = slot_count};
    diaries[2] = (Diary){.held = {half_day}, .count = 1, .resource = 8, .daily_cap = slot_count};
    assert(clash_book(&days[2], &half_day, &campus).kind == clash_Answer_no_conflict);

    for (int step = 0; step < 50; step++) {
      compare_any_move(days, diaries, day_count, &seed, &moves);
      int i = below(&seed, day_count);
      compare_any_split(&days[i], &diaries[i], &seed, &splits);
    }
  }

  assert(splits.accepted > 10000 && moves.accepted > 10000);
  assert(splits.conflicts[clash_ConflictKind_too_short_for_half_day] > 1000);
  assert(splits.problems[clash_Problem_wrong_resource] > 1000);
  assert(splits.problems[clash_Problem_bad_slot_range] > 1000);
  assert(splits.problems[clash_Problem_not_booked] > 1000);
}

// ---- Edits by hand between requests ----

// A day's booked slots, and a list of the bookings that haven't ended, whether or not they're held.
typedef struct {
  clash_Day slots;
  Diary live;
} Ledger;

static void set_slots(clash_Day *day, const clash_Booking *range, bool value) {
  for (int i = 0; i < range->length; i++) set_slot(&day->booked, range->start + i, value);
}

// Takes the booking off the list and frees its slots, if it's on the list and they're all booked.
static bool ledger_remove(Ledger *ledger, const clash_Booking *named) {
  int at;
  if (model_find(&ledger->live, named, &at).kind != clash_Answer_no_conflict) return false;
  for (int i = 0; i < named->length; i++) {
    if (!is_booked(&ledger->slots, named->start + i)) return false;
  }
  ledger->live.held[at] = ledger->live.held[--ledger->live.count];
  set_slots(&ledger->slots, named, false);
  return true;
}

// Adds the booking if it's acceptable, which ends any other that had one of its slots.
static clash_Answer ledger_add(Ledger *ledger, const clash_Booking *added) {
  clash_Answer answer = model_check(&ledger->slots, added, &campus);
  if (answer.kind != clash_Answer_no_conflict) return answer;
  Diary *live = &ledger->live;
  for (int at = live->count - 1; at >= 0; at--) {
    const clash_Booking *other = &live->held[at];
    if (other->start < added->start + added->length && added->start < other->start + other->length) {
      live->held[at] = live->held[--live->count];
    }
  }
  live->held[live->count++] = *added;
  set_slots(&ledger->slots, added, true);
  return answer;
}

// With every slot marked, the bookings on the list can be cancelled, and no other on the grid can.
static void assert_agrees_with_ledger(const clash_Day *day, const Ledger *ledger, Grid grid) {
  assert(!memcmp(&day->booked, &ledger->slots.booked, sizeof day->booked));
  clash_Day full = *day;
  memset(&full.booked, 0xff, sizeof full.booked);
  for (int first = 0; first < cell_count; first++) {
    for (int cells = 1; first + cells <= cell_count; cells++) {
      clash_Booking named = {.start = grid.start + first * grid.cell_size, .length = cells * grid.cell_size};
      for (int at; named.id < 2; named.id++) {
        bool is_live = model_find(&ledger->live, &named, &at).kind == clash_Answer_no_conflict;
        assert(clash_unbook(&full, &named).is_some == !is_live);
      }
    }
  }
}

// Makes one edit or request, on one of the two days or between them.
static void compare_any_event(clash_Day *days, Ledger *ledgers, Grid grid, uint64_t *seed, Tally *tally) {
  enum { freeing, marking, booking, cancelling, moving, splitting, kind_count };
  int kind = below(seed, kind_count), home = below(seed, 2), over = below(seed, 2);
  clash_Day *day = &days[home];
  Ledger *ledger = &ledgers[home], rest = *ledger;
  clash_Booking range = any_on_grid(grid, seed), named = any_on_grid(grid, seed);
  if (ledger->live.count > 0 && below(seed, 4) > 0) named = ledger->live.held[below(seed, ledger->live.count)];
  bool is_held = ledger_remove(&rest, &named);
  clash_Answer answer = invalid(clash_Problem_not_booked);

  if (kind == freeing || kind == marking) {
    set_slots(day, &range, kind == marking);
    set_slots(&ledger->slots, &range, kind == marking);
  } else if (kind == booking) {
    assert(is_same_answer(clash_book(day, &range, &campus), ledger_add(ledger, &range)));
  } else if (kind == cancelling) {
    assert(clash_unbook(day, &named).is_some == !is_held);
    *ledger = rest;
  } else if (kind == moving) {
    range.id = named.id;
    if (is_held) answer = ledger_add(over == home ? &rest : &ledgers[over], &range);
    if (answer.kind == clash_Answer_no_conflict) *ledger = rest;
    clash_Place to = {.start = range.start, .length = range.length};
    assert(is_same_answer(clash_try_drag(day, &named, &days[over], &to, &campus), answer));
    assert(is_same_answer(clash_drag(day, &named, &days[over], &to, &campus), answer));
    count_answer(tally, answer);
  } else {
    if (is_held) answer = model_split(&ledger->live, &named, range.start, range.id);
    assert(is_same_answer(clash_split(day, &named, range.start, range.id), answer));
  }
}

static void test_days_edited_by_hand_agree_with_lists_of_bookings(void) {
  uint64_t seed = 1;
  Tally moves = {0};
  for (int round = 0; round < 3000; round++) {
    Grid grid = {.cell_size = below(&seed, 2) ? 1 : 1 + below(&seed, slot_count / cell_count)};
    grid.start = below(&seed, slot_count - cell_count * grid.cell_size + 1);
    const clash_Day empty = {.daily_cap = slot_count};
    clash_Day days[] = {empty, empty};
    Ledger ledgers[] = {{.slots = empty}, {.slots = empty}};
    for (int step = 0; step < 60; step++) {
      compare_any_event(days, ledgers, grid, &seed, &moves);
      for (int i = 0; i < 2; i++) assert_agrees_with_ledger(&days[i], &ledgers[i], grid);
    }
  }

  assert(moves.accepted > 1000 && moves.problems[clash_Problem_not_booked] > 1000);
}

// ---- Long ranges, and threads ----

// Long ranges are compiled to vector code, some of which only runs for most of a day.
static void test_every_range_of_an_empty_day_and_a_full_one(void) {
  clash_Day empty = {.daily_cap = slot_count}, full = empty;
  memset(&full.booked, 0xff, sizeof full.booked);
  Tally tally = {0};
  for (int start = 0; start < slot_count; start++) {
    for (int length = 1; start + length <= slot_count; length++) {
      clash_Booking booking = {.building = 3, .start = start, .length = length, .id = UINT32_MAX};
      compare(&empty, &booking, &campus, &tally);
      compare(&full, &booking, &campus, &tally);
    }
  }

  assert(tally.accepted == slot_count * (slot_count + 1) / 2);
}

typedef struct {
  pthread_t thread;
  const clash_Day *day;
  uint64_t seed;
} Dragger;

static void *keep_dragging(void *context) {
  Dragger *dragger = context;
  Tally tally = {0};
  for (int i = 0; i < 500; i++) drag_across(dragger->day, &dragger->seed, &tally);
  assert(tally.accepted > 0);
  return NULL;
}

static void test_threads_share_a_day_and_a_table_without_a_lock(void) {
  enum { thread_count = 4 };
  clash_Day day = {.daily_cap = 40};
  for (int slot = 120; slot < 132; slot++) set_slot(&day.booked, slot, true);

  Dragger draggers[thread_count];
  for (int i = 0; i < thread_count; i++) {
    draggers[i] = (Dragger){.day = &day, .seed = i};
    assert(!pthread_create(&draggers[i].thread, NULL, keep_dragging, &draggers[i]));
  }
  for (int i = 0; i < thread_count; i++) assert(!pthread_join(draggers[i].thread, NULL));
}

int main(void) {
  test_generated_days();
  test_a_day_agrees_with_a_list_of_its_bookings();
  test_moves_agree_with_lists_of_bookings();
  test_moves_tell_a_day_from_its_copy();
  test_splits_among_moves_agree_with_lists_of_bookings();
  test_days_edited_by_hand_agree_with_lists_of_bookings();
  test_every_range_of_an_empty_day_and_a_full_one();
  test_threads_share_a_day_and_a_table_without_a_lock();
}
