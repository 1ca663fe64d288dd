// Compares the built library with the model in model.h. The proofs are about the source, so this is
// what checks the machine code, on requests that the campus load never makes.
#include "clash_drag.h"
#include "generators.h"
#include "helpers.h"
#include "model.h"
#include <assert.h>
#include <pthread.h>
#include <string.h>

enum {
  conflict_count = clash_ConflictKind_strands_neighbours + 1,
  problem_count = clash_Problem_not_booked + 1,
};

// How often each answer was given.
typedef struct {
  long accepted, conflicts[conflict_count], problems[problem_count];
} Tally;

static void count_answer(Tally *tally, clash_Answer answer) {
  if (answer.kind == clash_Answer_no_conflict) tally->accepted++;
  if (answer.kind == clash_Answer_conflict) tally->conflicts[answer.conflict.kind]++;
  if (answer.kind == clash_Answer_invalid) tally->problems[answer.invalid]++;
}

static clash_Answer as_answer(clash_ProblemOrNone problem) {
  return problem.is_some ? invalid(problem.value) : no_conflict;
}

// ---- One request, on a day that's filled in by hand ----

// Tries and makes a move to where the booking is. Neither may change the day.
static void assert_staying_put(clash_Day *day, const clash_Booking *booking,
                               const clash_TravelTable *travel, clash_Answer answer) {
  const clash_Day before = *day;
  clash_Place same = {booking->resource, booking->building, booking->start, booking->length};
  assert(is_same_answer(clash_try_move(day, booking, (clash_DaySlice){0}, &same, travel), answer));
  assert(is_same_answer(clash_move(day, booking, (clash_MutableDaySlice){0}, &same, travel), answer));
  assert(is_same_day(day, &before));
}

// Returns every field of a day that had no bookings, once it has accepted this one.
static clash_Day with_first_booking(clash_Day day, const clash_Booking *booking) {
  mark_by_hand(&day, booking->start, booking->length, booking->building);
  set_slot(&day.first_slots, booking->start, true);
  set_slot(&day.last_slots, booking->start + booking->length - 1, true);
  day.ids.data[booking->start] = booking->id;
  set_slot(&day.half_days, booking->start, booking->is_half_day);
  return day;
}

// The booking is accepted, can stay where it is, and gives its slots back when it's cancelled.
static void assert_taken(const clash_Day *before, const clash_Booking *booking,
                         const clash_TravelTable *travel) {
  clash_Day day = *before, expected = with_first_booking(day, booking);
  assert(is_accepted(clash_book(&day, booking, travel)));
  assert(is_same_day(&day, &expected));
  assert_staying_put(&day, booking, travel, no_conflict);

  expected.booked = before->booked;
  expected.first_slots = before->first_slots;
  expected.last_slots = before->last_slots;
  assert(!clash_unbook(&day, booking).is_some);
  assert(is_same_day(&day, &expected));
}

// The booking gets this answer, and so can't be moved or cancelled. None of that changes the day.
static void assert_refused(const clash_Day *before, const clash_Booking *booking,
                           const clash_TravelTable *travel, clash_Answer answer) {
  clash_Day day = *before;
  assert(is_same_answer(clash_book(&day, booking, travel), answer));
  assert(is_same_day(&day, before));

  bool is_misplaced =
      is_invalid(answer, clash_Problem_wrong_resource) || is_invalid(answer, clash_Problem_bad_slot_range);
  clash_Answer not_held = is_misplaced ? answer : invalid(clash_Problem_not_booked);
  assert_staying_put(&day, booking, travel, not_held);
  assert(is_same_answer(as_answer(clash_unbook(&day, booking)), not_held));
  assert(is_same_day(&day, before));
}

// Checks the booking, and then follows it through the other calls on a copy of the day.
static clash_Answer compare_check(const clash_Day *day, const clash_Booking *booking,
                                  const clash_TravelTable *travel) {
  clash_Answer answer = model_check(day, booking, travel);
  assert(is_same_answer(clash_check(day, booking, travel), answer));
  if (is_accepted(answer)) {
    assert_taken(day, booking, travel);
  } else {
    assert_refused(day, booking, travel, answer);
  }
  return answer;
}

// Drags a booking from before the day to after it, and changes it at each step.
static void drag_across(const clash_Day *day, uint64_t *seed, Tally *tally) {
  for (int start = -1; start <= slot_count; start++) {
    clash_Booking booking = any_booking_at(day->resource, start, seed);
    count_answer(tally, compare_check(day, &booking, below(seed, 16) == 0 ? &bad_table : &campus));
  }
}

static void test_generated_days(void) {
  uint64_t seed = 1;
  Tally tally = {0};
  for (int i = 0; i < 4000; i++) {
    clash_Day day = any_day(&seed);
    drag_across(&day, &seed, &tally);
  }

  // A check gives every answer but the two that are about a booking that's already there.
  assert(tally.accepted > 1000);
  for (int kind = 0; kind < conflict_count; kind++) {
    if (kind != clash_ConflictKind_strands_neighbours) assert(tally.conflicts[kind] > 1000);
  }
  for (int problem = 0; problem < problem_count; problem++) {
    if (problem != clash_Problem_not_booked) assert(tally.problems[problem] > 1000);
  }
}

// Long ranges are compiled to vector code, some of which only runs for most of a day.
static void test_every_range_of_an_empty_day_and_a_full_one(void) {
  clash_Day empty = {.daily_cap = slot_count}, full = empty;
  memset(&full.booked, 0xff, sizeof full.booked);
  Tally tally = {0};
  for (int start = 0; start < slot_count; start++) {
    for (int length = 1; start + length <= slot_count; length++) {
      clash_Booking booking = {.building = 3, .start = start, .length = length, .id = UINT32_MAX};
      count_answer(&tally, compare_check(&empty, &booking, &campus));
      count_answer(&tally, compare_check(&full, &booking, &campus));
    }
  }

  assert(tally.accepted == slot_count * (slot_count + 1) / 2);
}

typedef struct {
  pthread_t thread;
  const clash_Day *day;
  uint64_t seed;
} Dragger;

static void *keep_dragging(void *context) {
  Dragger *dragger = context;
  Tally tally = {0};
  for (int i = 0; i < 500; i++) drag_across(dragger->day, &dragger->seed, &tally);
  assert(tally.accepted > 0);
  return NULL;
}

static void test_threads_share_a_day_and_a_table_without_a_lock(void) {
  enum { thread_count = 4 };
  clash_Day day = {.daily_cap = 40};
  mark_by_hand(&day, 120, 12, 0);

  Dragger draggers[thread_count];
  for (int i = 0; i < thread_count; i++) {
    draggers[i] = (Dragger){.day = &day, .seed = i};
    assert(!pthread_create(&draggers[i].thread, NULL, keep_dragging, &draggers[i]));
  }
  for (int i = 0; i < thread_count; i++) assert(!pthread_join(draggers[i].thread, NULL));
}

// ---- Making each request of both the library and the model ----

typedef struct {
  clash_Day day;
  Diary diary;
} Twins;

static Twins loaded(Diary diary) {
  clash_Day day = {.resource = diary.slots.resource, .daily_cap = slot_count};
  for (int at = 0; at < diary.count; at++) assert(is_accepted(clash_book(&day, &diary.live[at], &no_travel)));
  day.daily_cap = diary.slots.daily_cap;
  return (Twins){day, diary};
}

static Twins empty_twins(int resource) {
  return loaded((Diary){.slots = {.resource = resource, .daily_cap = slot_count}});
}

// The day has the diary's slots in their buildings, and its bookings with their flags. Just those
// whose slots are all booked can be cancelled.
static void assert_agree(const Twins *twins) {
  const clash_Day *day = &twins->day, *expected = &twins->diary.slots;
  assert(has_same_slots(day, expected));
  for (int slot = 0; slot < slot_count; slot++) {
    assert(!is_booked(day, slot) || day->buildings.data[slot] == expected->buildings.data[slot]);
  }

  clash_Day emptied = *day;
  for (int at = 0; at < twins->diary.count; at++) {
    const clash_Booking *booking = &twins->diary.live[at];
    assert(has_slot(&day->half_days, booking->start) == booking->is_half_day);
    assert(clash_unbook(&emptied, booking).is_some == !is_all_booked(expected, booking));
  }
}

static void assert_outcome(const Twins *twins, const clash_Day *before, clash_Answer answer) {
  if (is_accepted(answer)) {
    assert_agree(twins);
  } else {
    assert(is_same_day(&twins->day, before));
  }
}

static clash_Answer compare_book(Twins *twins, const clash_Booking *booking) {
  clash_Day before = twins->day;
  clash_Answer answer = model_book(&twins->diary, booking, &campus);
  assert(is_same_answer(clash_book(&twins->day, booking, &campus), answer));
  assert_outcome(twins, &before, answer);
  return answer;
}

static clash_Answer compare_unbook(Twins *twins, const clash_Booking *named) {
  clash_Day before = twins->day;
  clash_Answer answer = model_unbook(&twins->diary, named);
  assert(is_same_answer(as_answer(clash_unbook(&twins->day, named)), answer));
  assert_outcome(twins, &before, answer);
  return answer;
}

static clash_Answer compare_move(Twins *home, const clash_Booking *named, Twins *over,
                                 const clash_Place *to, const clash_TravelTable *travel) {
  clash_Day home_before = home->day, over_before = over->day;
  clash_Answer answer = model_move(&home->diary, named, &over->diary, to, travel);
  assert(is_same_answer(clash_try_drag(&home->day, named, &over->day, to, travel), answer));
  assert(is_same_day(&home->day, &home_before) && is_same_day(&over->day, &over_before));
  assert(is_same_answer(clash_drag(&home->day, named, &over->day, to, travel), answer));
  assert_outcome(home, &home_before, answer);
  assert_outcome(over, &over_before, answer);
  return answer;
}

static clash_Answer compare_split(Twins *twins, const clash_Booking *named, int slot, uint32_t second_id) {
  clash_Day before = twins->day;
  clash_Answer answer = model_split(&twins->diary, named, slot, second_id);
  assert(is_same_answer(clash_split(&twins->day, named, slot, second_id), answer));
  assert_outcome(twins, &before, answer);
  if (is_accepted(answer)) assert(clash_unbook(&twins->day, named).is_some);
  return answer;
}

// ---- Long runs of requests ----

static void test_a_day_agrees_with_a_list_of_its_bookings(void) {
  uint64_t seed = 1;
  Tally tally = {0};
  Twins twins = empty_twins(0);
  clash_Booking latest_cancelled = {.length = 1};
  for (int step = 0; step < 200000; step++) {
    clash_Booking booking = any_short_booking(&seed);
    if (twins.diary.count == 0 || below(&seed, 3) > 0) {
      compare_book(&twins, &booking);
      continue;
    }

    clash_Booking named = any_cancellation(&twins.diary, latest_cancelled, booking, &seed);
    clash_Answer answer = compare_unbook(&twins, &named);
    count_answer(&tally, answer);
    if (is_accepted(answer)) latest_cancelled = named;
  }

  assert(tally.accepted > 10000 && tally.problems[clash_Problem_not_booked] > 10000);
}

static void compare_any_move(Twins *days, int day_count, uint64_t *seed, Tally *tally) {
  Twins *home = &days[below(seed, day_count)];
  Twins *over = below(seed, 2) ? home : &days[below(seed, day_count)];
  if (home->diary.count == 0) return;
  clash_Booking named = any_name(&home->diary, seed);
  clash_Place to = any_place(&named, over->day.resource, seed);
  count_answer(tally, compare_move(home, &named, over, &to, below(seed, 32) == 0 ? &bad_table : &campus));
}

// Two of the days are one resource's, on different dates.
static void test_moves_agree_with_lists_of_bookings(void) {
  enum { day_count = 3 };
  uint64_t seed = 1;
  Tally tally = {0};
  for (int round = 0; round < 10000; round++) {
    Twins days[day_count];
    for (int i = 0; i < day_count; i++) days[i] = loaded(any_diary(&seed, 7 + i / 2));
    for (int step = 0; step < 50; step++) compare_any_move(days, day_count, &seed, &tally);
  }

  assert(tally.accepted > 10000);
  for (int kind = 0; kind < conflict_count; kind++) assert(tally.conflicts[kind] > 1000);
  for (int problem = 0; problem < problem_count; problem++) assert(tally.problems[problem] > 1000);
}

// The two days are alike to the byte before each move, so only their addresses tell them apart.
static void test_moves_tell_a_day_from_its_copy(void) {
  enum { day_count = 2 };
  uint64_t seed = 1;
  Tally tally = {0};
  for (int round = 0; round < 50000; round++) {
    Twins days[day_count];
    days[0] = loaded(any_diary(&seed, 7));
    memcpy(&days[1], &days[0], sizeof days[0]);
    compare_any_move(days, day_count, &seed, &tally);
  }

  assert(tally.accepted > 1000 && tally.conflicts[clash_ConflictKind_overlap] > 1000);
}

// Splits a booking at a slot that's inside it or nearly so.
static void compare_any_split(Twins *twins, uint64_t *seed, Tally *tally) {
  if (twins->diary.count == 0) return;
  clash_Booking named = any_name(&twins->diary, seed);
  named.building = any_building(seed);
  int slot = named.start - 1 + below(seed, named.length + 3);
  count_answer(tally, compare_split(twins, &named, slot, below(seed, 3)));
}

// The third day starts with a half day that's long enough to split. The moves leave old ids and
// flags behind in slots where a second part may later begin.
static void test_splits_among_moves_agree_with_lists_of_bookings(void) {
  enum { day_count = 3 };
  uint64_t seed = 1;
  Tally splits = {0}, moves = {0};
  for (int round = 0; round < 4000; round++) {
    Twins days[day_count];
    for (int i = 0; i < 2; i++) days[i] = loaded(any_diary(&seed, 7));
    clash_Booking half_day = {.resource = 8, .building = 1, .start = below(&seed, 100), .is_half_day = true};
    half_day.length = 94 + below(&seed, 90);
    days[2] = empty_twins(8);
    assert(is_accepted(compare_book(&days[2], &half_day)));

    for (int step = 0; step < 50; step++) {
      compare_any_move(days, day_count, &seed, &moves);
      compare_any_split(&days[below(&seed, day_count)], &seed, &splits);
    }
  }

  assert(splits.accepted > 10000 && moves.accepted > 10000);
  assert(splits.conflicts[clash_ConflictKind_too_short_for_half_day] > 1000);
  assert(splits.problems[clash_Problem_wrong_resource] > 1000);
  assert(splits.problems[clash_Problem_bad_slot_range] > 1000);
  assert(splits.problems[clash_Problem_not_booked] > 1000);
}

// ---- Edits by hand between requests ----

// With every slot marked, the bookings on the list can be cancelled, and no other on the grid can.
static void assert_agree_on_grid(const Twins *twins, Grid grid) {
  assert(has_same_slots(&twins->day, &twins->diary.slots));
  clash_Day full = twins->day;
  memset(&full.booked, 0xff, sizeof full.booked);
  for (int first = 0; first < cell_count; first++) {
    for (int cells = 1; first + cells <= cell_count; cells++) {
      clash_Booking named = {.start = grid.start + first * grid.cell_size, .length = cells * grid.cell_size};
      for (; named.id < 2; named.id++) {
        assert(clash_unbook(&full, &named).is_some == (find_live(&twins->diary, &named) < 0));
      }
    }
  }
}

// Makes one edit or request, on one of the two days or between them.
static void compare_any_event(Twins *days, Grid grid, uint64_t *seed, Tally *moves) {
  enum { freeing, marking, booking, cancelling, moving, splitting, kind_count };
  int kind = below(seed, kind_count);
  Twins *home = &days[below(seed, 2)], *over = &days[below(seed, 2)];
  clash_Booking range = any_on_grid(grid, seed), named = any_name_on_grid(&home->diary, grid, seed);
  clash_Place to = {.start = range.start, .length = range.length};

  switch (kind) {
    case freeing:
      free_by_hand(&home->day, range.start, range.length);
      free_by_hand(&home->diary.slots, range.start, range.length);
      break;
    case marking:
      mark_by_hand(&home->day, range.start, range.length, 0);
      mark_by_hand(&home->diary.slots, range.start, range.length, 0);
      break;
    case booking: compare_book(home, &range); break;
    case cancelling: compare_unbook(home, &named); break;
    case moving: count_answer(moves, compare_move(home, &named, over, &to, &campus)); break;
    case splitting: compare_split(home, &named, range.start, range.id); break;
  }
}

static void test_days_edited_by_hand_agree_with_lists_of_bookings(void) {
  uint64_t seed = 1;
  Tally moves = {0};
  for (int round = 0; round < 3000; round++) {
    Grid grid = any_grid(&seed);
    Twins days[] = {empty_twins(0), empty_twins(0)};
    for (int step = 0; step < 60; step++) {
      compare_any_event(days, grid, &seed, &moves);
      for (int i = 0; i < 2; i++) assert_agree_on_grid(&days[i], grid);
    }
  }

  assert(moves.accepted > 1000 && moves.problems[clash_Problem_not_booked] > 1000);
}

int main(void) {
  test_generated_days();
  test_every_range_of_an_empty_day_and_a_full_one();
  test_threads_share_a_day_and_a_table_without_a_lock();
  test_a_day_agrees_with_a_list_of_its_bookings();
  test_moves_agree_with_lists_of_bookings();
  test_moves_tell_a_day_from_its_copy();
  test_splits_among_moves_agree_with_lists_of_bookings();
  test_days_edited_by_hand_agree_with_lists_of_bookings();
}
