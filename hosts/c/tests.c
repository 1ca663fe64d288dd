// Tests what only a caller in C shows. Each section says why it isn't left to the Stet tests.
#include "book_anyway.h"
#include "clash_drag.h"
#include "helpers.h"
#include <assert.h>
#include <stdio.h>
#include <stdlib.h>
#include <string.h>

#if !defined clash_stet_finishes_check || !defined clash_stet_finishes_book || \
    !defined clash_stet_finishes_unbook || !defined clash_stet_finishes_try_move || \
    !defined clash_stet_finishes_move || !defined clash_stet_finishes_split
#error "The header doesn't say that every call finishes. For some, only a release's header does."
#endif

_Static_assert(clash_Problem_wrong_resource == 0 && clash_Problem_bad_slot_range == 1 &&
                   clash_Problem_bad_travel_table == 2 && clash_Problem_unknown_building == 3 &&
                   clash_Problem_unknown_neighbour_building == 4 && clash_Problem_not_booked == 5,
               "Callers rely on the reasons' numbers.");
_Static_assert(clash_ConflictKind_overlap == 0 && clash_ConflictKind_too_short_for_half_day == 1 &&
                   clash_ConflictKind_missing_travel_buffer == 2 &&
                   clash_ConflictKind_daily_cap_exceeded == 3 && clash_ConflictKind_strands_neighbours == 4,
               "Callers rely on the conflicts' numbers.");
_Static_assert(offsetof(clash_Day, half_days) == 1848, "A saved day's older fields keep their places.");

static const uint16_t two_buildings[] = {0, 3, 5, 0};
static const clash_TravelTable campus = {.building_count = 2, .slots = {two_buildings, 4}};

static const uint16_t three_buildings[] = {0, 3, 12, 4, 0, 1, 12, 1, 0};
static const clash_TravelTable wider_campus = {.building_count = 3, .slots = {three_buildings, 9}};

// Returns whether the day's booked slots are just these two ranges, either of which may be empty.
static bool has_only(const clash_Day *day, int start, int end, int other_start, int other_end) {
  clash_Day expected = {0};
  mark_by_hand(&expected, start, end - start, 0);
  mark_by_hand(&expected, other_start, other_end - other_start, 0);
  return has_same_slots(day, &expected);
}

// ---- Drags, since only C can tell a day from its copy ----

// Tries the move and then makes it. The answers have to agree, and a refusal has to change nothing.
static clash_Answer drag(clash_Day *home, const clash_Booking *booking, clash_Day *over, clash_Place to) {
  const clash_Day home_before = *home, over_before = *over;
  clash_Answer tried = clash_try_drag(home, booking, over, &to, &wider_campus);
  clash_Answer answer = clash_drag(home, booking, over, &to, &wider_campus);
  assert(is_same_answer(tried, answer));
  if (is_accepted(answer)) return answer;

  assert(!memcmp(home, &home_before, sizeof *home) && !memcmp(over, &over_before, sizeof *over));
  return answer;
}

static void test_a_drag_over_its_own_day_is_a_move_within_it(void) {
  clash_Day day = {.resource = 7, .daily_cap = 288};
  const clash_Booking first = {.resource = 7, .id = 1, .start = 100, .length = 10};
  const clash_Booking second = {.resource = 7, .id = 2, .building = 1, .start = 113, .length = 2};
  assert(is_accepted(clash_book(&day, &first, &wider_campus)));
  assert(is_accepted(clash_book(&day, &second, &wider_campus)));

  clash_Place to = {.resource = 7, .building = 2, .start = 116, .length = 2};
  assert(is_conflict(drag(&day, &second, &day, to), clash_ConflictKind_missing_travel_buffer, 116));
  to.start = 122;
  assert(is_accepted(drag(&day, &second, &day, to)));

  to = (clash_Place){.resource = 7, .start = 99, .length = 10};
  assert(is_accepted(drag(&day, &first, &day, to)));
  assert(has_only(&day, 99, 109, 122, 124));
  assert(is_invalid(drag(&day, &first, &day, to), clash_Problem_not_booked));
}

static void test_a_copy_of_a_day_is_another_day(void) {
  clash_Day day = {.resource = 7, .daily_cap = 288};
  const clash_Booking booking = {.resource = 7, .id = 1, .start = 100, .length = 10};
  assert(is_accepted(clash_book(&day, &booking, &wider_campus)));
  clash_Day copy = day;

  clash_Place to = {.resource = 7, .start = 99, .length = 10};
  assert(is_conflict(drag(&day, &booking, &copy, to), clash_ConflictKind_overlap, 100));
  to.start = 110;
  assert(is_accepted(drag(&day, &booking, &copy, to)));
  assert(has_only(&day, 0, 0, 0, 0) && has_only(&copy, 100, 120, 0, 0));
}

// ---- The structs, as C lays them out ----

static void test_c_and_the_library_agree_on_the_bitmap(void) {
  for (int slot = 0; slot < clash_slots_per_day; slot++) {
    clash_Day by_hand = {.daily_cap = 288}, by_library = {.daily_cap = 288};
    clash_Booking booking = {.building = 1, .start = slot, .length = 1};
    mark_by_hand(&by_hand, slot, 1, 1);
    assert(is_accepted(clash_book(&by_library, &booking, &campus)));
    assert(has_same_slots(&by_hand, &by_library));
    assert(!memcmp(&by_hand.buildings, &by_library.buildings, sizeof by_hand.buildings));

    clash_Booking all_day = {.length = clash_slots_per_day};
    assert(is_conflict(clash_check(&by_hand, &all_day, &campus), clash_ConflictKind_overlap, slot));
    clash_ProblemOrNone problem = clash_unbook(&by_hand, &booking);
    assert(problem.is_some && problem.value == clash_Problem_not_booked);
    assert(!clash_unbook(&by_library, &booking).is_some);
    assert(is_accepted(clash_check(&by_library, &all_day, &campus)));
  }
}

static void test_a_day_saved_as_the_older_struct_has_no_half_days(void) {
  clash_Day day = {.resource = 7, .daily_cap = 288}, older = {0};
  const clash_Booking half_day = {.resource = 7, .id = 5, .start = 96, .length = 48, .is_half_day = true};
  assert(is_accepted(clash_book(&day, &half_day, &wider_campus)));
  free_by_hand(&day, 96, 48);
  mark_by_hand(&day, 96, 48, 0);

  const clash_Place shorter = {.resource = 7, .start = 96, .length = 47};
  assert(is_conflict(drag(&day, &half_day, &day, shorter), clash_ConflictKind_too_short_for_half_day, 96));
  memcpy(&older, &day, 1848);
  assert(is_accepted(drag(&older, &half_day, &older, shorter)));
}

// ---- Loading saved bookings ----
// moving.tests and splitting.tests have two of these cases too, but can only imitate book_anyway.h.

// Returns whether the day took them all.
static bool load(clash_Day *day, const clash_Booking *saved, size_t count) {
  bool took_all = true;
  for (size_t i = 0; i < count; i++) took_all &= is_accepted(book_anyway(day, &saved[i]));
  return took_all;
}

static void test_saved_bookings_load_over_the_cap_and_short_of_time(void) {
  const clash_Booking saved[] = {
      {.id = 1, .building = 1, .start = 110, .length = 10},
      {.id = 2, .building = 0, .start = 100, .length = 10},
      {.id = 3, .building = 0, .start = 200, .length = 48, .is_half_day = true},
  };
  clash_Day day = {.daily_cap = 5};
  assert(load(&day, saved, 3));
  assert(!load(&day, saved, 1));

  clash_Booking booking = {.building = 0, .start = 124, .length = 1};
  assert(is_conflict(clash_check(&day, &booking, &campus), clash_ConflictKind_missing_travel_buffer, 124));
  booking.start = 125;
  assert(is_conflict(clash_check(&day, &booking, &campus), clash_ConflictKind_daily_cap_exceeded, 125));
  for (int i = 0; i < 3; i++) assert(!clash_unbook(&day, &saved[i]).is_some);
  assert(is_accepted(clash_check(&day, &booking, &campus)));
}

static void test_a_saved_half_day_that_is_too_short_is_refused(void) {
  const clash_Booking saved[] = {
      {.id = 3, .start = 200, .length = 47, .is_half_day = true},
      {.id = 4, .start = 100, .length = 47},
  };
  clash_Day day = {.daily_cap = 288};
  assert(!load(&day, saved, 2));
  assert(clash_unbook(&day, &saved[0]).is_some);
  assert(!clash_unbook(&day, &saved[1]).is_some);
}

static void test_a_loaded_half_day_stays_one(void) {
  const clash_Booking saved[] = {
      {.resource = 7, .id = 5, .start = 96, .length = 48, .is_half_day = true},
      {.resource = 7, .id = 6, .building = 1, .start = 144, .length = 6},
  };
  clash_Day day = {.resource = 7, .daily_cap = 288};
  assert(load(&day, saved, 2));

  const clash_MutableDaySlice same_day = {0};
  clash_Booking named = {.resource = 7, .id = 5, .start = 96, .length = 48};
  clash_Place to = {.resource = 7, .start = 96, .length = 45};
  assert(is_conflict(clash_move(&day, &named, same_day, &to, &wider_campus), clash_ConflictKind_too_short_for_half_day, 96));
  to.length = 48;
  assert(is_conflict(clash_move(&day, &named, same_day, &to, &wider_campus), clash_ConflictKind_missing_travel_buffer, 141));
  to.start = 93;
  assert(is_accepted(clash_move(&day, &named, same_day, &to, &wider_campus)));
}

static void test_a_loaded_booking_splits_over_the_cap_and_short_of_time(void) {
  const clash_Booking saved[] = {
      {.resource = 7, .id = 1, .start = 100, .length = 20},
      {.resource = 7, .id = 2, .building = 2, .start = 120, .length = 6},
  };
  clash_Day day = {.resource = 7, .daily_cap = 5};
  assert(load(&day, saved, 2));
  assert(is_accepted(clash_split(&day, &saved[0], 110, 3)));

  clash_Booking second = {.resource = 7, .id = 3, .start = 110, .length = 10};
  assert(!clash_unbook(&day, &second).is_some);
  assert(!clash_unbook(&day, &saved[1]).is_some);
  assert(has_only(&day, 100, 110, 0, 0));
}

// ---- The largest inputs ----
// The Stet tests have some of these too, but don't run the archive, and the model doesn't go so far.

static const int64_t extremes[] = {INT64_MIN, -1, 289, INT64_MAX};

static void test_a_day_holds_a_booking_in_every_slot(void) {
  clash_Day day = {.daily_cap = 288}, empty = day;
  for (int slot = 0; slot < clash_slots_per_day; slot++) {
    clash_Booking booking = {.start = slot, .length = 1, .id = UINT32_MAX - slot};
    assert(is_accepted(clash_book(&day, &booking, &campus)));
  }

  clash_Day copy = day;
  for (int i = 0; i < clash_slots_per_day; i++) {
    int slot = i * 7 % clash_slots_per_day;
    clash_Booking booking = {.start = slot, .length = 1, .id = UINT32_MAX - slot};
    assert(!clash_unbook(&copy, &booking).is_some);
    assert(clash_unbook(&copy, &booking).is_some);
  }
  assert(has_same_slots(&copy, &empty));
}

static void test_a_whole_day_splits_into_a_booking_in_every_slot(void) {
  clash_Day day = {.daily_cap = 288}, empty = day;
  clash_Booking rest = {.length = clash_slots_per_day, .id = UINT32_MAX};
  assert(is_accepted(clash_book(&day, &rest, &campus)));
  for (int slot = 1; slot < clash_slots_per_day; slot++) {
    assert(is_accepted(clash_split(&day, &rest, slot, UINT32_MAX - slot)));
    rest.id--, rest.start++, rest.length--;
  }

  for (int slot = 0; slot < clash_slots_per_day; slot++) {
    clash_Booking part = {.start = slot, .length = 1, .id = UINT32_MAX - slot};
    assert(!clash_unbook(&day, &part).is_some);
  }
  assert(has_same_slots(&day, &empty));
}

static void test_nonsense_is_answered(void) {
  clash_Day day = {.daily_cap = 288};
  for (int i = 0; i < 16; i++) {
    clash_Booking booking = {.start = extremes[i / 4], .length = extremes[i % 4]};
    assert(is_invalid(clash_book(&day, &booking, &campus), clash_Problem_bad_slot_range));
    clash_ProblemOrNone problem = clash_unbook(&day, &booking);
    assert(problem.is_some && problem.value == clash_Problem_bad_slot_range);
  }

  clash_Booking booking = {.length = 1};
  clash_TravelTable zeroed = {0};
  assert(is_invalid(clash_check(&day, &booking, &zeroed), clash_Problem_unknown_building));
  memset(day.buildings.data, 0xff, sizeof day.buildings.data);
  assert(is_accepted(clash_check(&day, &booking, &campus)));
  mark_by_hand(&day, 287, 1, UINT16_MAX);
  assert(is_invalid(clash_check(&day, &booking, &campus), clash_Problem_unknown_neighbour_building));
}

static void test_a_move_that_makes_no_sense_is_answered(void) {
  clash_Day day = {.daily_cap = 288}, other = day;
  clash_Booking booking = {.length = clash_slots_per_day};
  clash_Place all_day = {.length = clash_slots_per_day};
  assert(is_accepted(clash_book(&day, &booking, &campus)));

  for (int i = 0; i < 32; i++) {
    clash_MutableDaySlice other_day = {&other, i / 16};
    clash_Booking named = {.start = extremes[i / 4 % 4], .length = extremes[i % 4]};
    clash_Place to = {.start = named.start, .length = named.length};
    assert(is_invalid(clash_move(&day, &named, other_day, &all_day, &campus), clash_Problem_bad_slot_range));
    assert(is_invalid(clash_move(&day, &booking, other_day, &to, &campus), clash_Problem_bad_slot_range));
  }

  assert(is_accepted(clash_move(&day, &booking, (clash_MutableDaySlice){&other, 1}, &all_day, &campus)));
}

static void test_a_split_that_makes_no_sense_is_answered(void) {
  clash_Day day = {.daily_cap = 288};
  clash_Booking booking = {.length = clash_slots_per_day};
  assert(is_accepted(clash_book(&day, &booking, &campus)));

  for (int i = 0; i < 16; i++) {
    clash_Booking named = {.start = extremes[i / 4], .length = extremes[i % 4]};
    assert(is_invalid(clash_split(&day, &named, 100, 1), clash_Problem_bad_slot_range));
    assert(is_invalid(clash_split(&day, &booking, extremes[i % 4], 1), clash_Problem_bad_slot_range));
  }
}

// The table spans 8 GB of addresses, but only its last pages are touched.
static void test_the_largest_travel_table(void) {
  const size_t count = UINT16_MAX, last = count - 1;
  uint16_t *slots = calloc(count * count, sizeof *slots);
  if (!slots) {
    puts("skipped the largest travel table, which this machine can't map");
    return;
  }

  slots[last * count + last - 1] = 10;
  clash_TravelTable travel = {.building_count = count, .slots = {slots, count * count}};
  clash_Day day = {.daily_cap = 288};
  mark_by_hand(&day, 0, 1, last);
  clash_Booking booking = {.building = last - 1, .start = 10, .length = 1};
  assert(is_conflict(clash_check(&day, &booking, &travel), clash_ConflictKind_missing_travel_buffer, 10));
  booking.start = 11;
  assert(is_accepted(clash_check(&day, &booking, &travel)));

  // A stop in building 0 takes no time to reach, but its neighbours are 10 slots apart without it.
  clash_Booking stop = {.start = 5, .length = 1};
  clash_Place to = {.start = 100, .length = 1};
  mark_by_hand(&day, 10, 1, last - 1);
  assert(is_accepted(clash_book(&day, &stop, &travel)));
  assert(is_conflict(clash_move(&day, &stop, (clash_MutableDaySlice){0}, &to, &travel),
                     clash_ConflictKind_strands_neighbours, 10));
  free(slots);
}

int main(void) {
  test_a_drag_over_its_own_day_is_a_move_within_it();
  test_a_copy_of_a_day_is_another_day();
  test_c_and_the_library_agree_on_the_bitmap();
  test_a_day_saved_as_the_older_struct_has_no_half_days();
  test_saved_bookings_load_over_the_cap_and_short_of_time();
  test_a_saved_half_day_that_is_too_short_is_refused();
  test_a_loaded_half_day_stays_one();
  test_a_loaded_booking_splits_over_the_cap_and_short_of_time();
  test_a_day_holds_a_booking_in_every_slot();
  test_a_whole_day_splits_into_a_booking_in_every_slot();
  test_nonsense_is_answered();
  test_a_move_that_makes_no_sense_is_answered();
  test_a_split_that_makes_no_sense_is_answered();
  test_the_largest_travel_table();
}
