// Tests what only a caller in C shows: the layout of the structs, and the built library at full size.
#include "clash_drag.h"
#include <assert.h>
#include <stdio.h>
#include <stdlib.h>
#include <string.h>
#include <time.h>

#if !defined clash_stet_finishes_check || !defined clash_stet_finishes_book || \
    !defined clash_stet_finishes_unbook || !defined clash_stet_finishes_try_move || \
    !defined clash_stet_finishes_move || !defined clash_stet_finishes_split
#error "The header doesn't say that every call finishes. For some, only a release's header does."
#endif

_Static_assert(clash_Problem_wrong_resource == 0 && clash_Problem_bad_slot_range == 1 &&
                   clash_Problem_bad_travel_table == 2 && clash_Problem_unknown_building == 3 &&
                   clash_Problem_unknown_neighbour_building == 4 && clash_Problem_not_booked == 5,
               "Callers rely on the reasons' numbers.");
_Static_assert(clash_ConflictKind_overlap == 0 && clash_ConflictKind_too_short_for_half_day == 1 &&
                   clash_ConflictKind_missing_travel_buffer == 2 &&
                   clash_ConflictKind_daily_cap_exceeded == 3 && clash_ConflictKind_strands_neighbours == 4,
               "Callers rely on the conflicts' numbers.");
_Static_assert(offsetof(clash_Day, half_days) == 1848, "A saved day's older fields keep their places.");

static const uint16_t two_buildings[] = {0, 3, 5, 0};
static const clash_TravelTable campus = {.building_count = 2, .slots = {two_buildings, 4}};

static const uint16_t three_buildings[] = {0, 3, 12, 4, 0, 1, 12, 1, 0};
static const clash_TravelTable wider_campus = {.building_count = 3, .slots = {three_buildings, 9}};

static bool is_conflict(clash_Answer answer, clash_ConflictKind kind, int64_t slot) {
  return answer.kind == clash_Answer_conflict && answer.conflict.kind == kind &&
         answer.conflict.slot == slot;
}

static bool is_invalid(clash_Answer answer, clash_Problem problem) {
  return answer.kind == clash_Answer_invalid && answer.invalid == problem;
}

static void mark(clash_Day *day, int slot, uint16_t building) {
  day->booked.data[slot / clash_slots_per_word] |= UINT32_C(1) << slot % clash_slots_per_word;
  day->buildings.data[slot] = building;
}

// Returns whether the day's booked slots are just these two ranges, either of which may be empty.
static bool has_only(const clash_Day *day, int start, int end, int other_start, int other_end) {
  clash_Day expected = {0};
  for (int slot = start; slot < end; slot++) mark(&expected, slot, 0);
  for (int slot = other_start; slot < other_end; slot++) mark(&expected, slot, 0);
  return !memcmp(&day->booked, &expected.booked, sizeof day->booked);
}

static void test_c_and_the_library_agree_on_the_bitmap(void) {
  for (int slot = 0; slot < clash_slots_per_day; slot++) {
    clash_Day by_hand = {.daily_cap = 288}, by_library = {.daily_cap = 288};
    clash_Booking booking = {.building = 1, .start = slot, .length = 1};
    mark(&by_hand, slot, 1);
    assert(clash_book(&by_library, &booking, &campus).kind == clash_Answer_no_conflict);
    assert(!memcmp(&by_hand.booked, &by_library.booked, sizeof by_hand.booked));
    assert(!memcmp(&by_hand.buildings, &by_library.buildings, sizeof by_hand.buildings));

    clash_Booking all_day = {.length = clash_slots_per_day};
    assert(is_conflict(clash_check(&by_hand, &all_day, &campus), clash_ConflictKind_overlap, slot));
    clash_ProblemOrNone problem = clash_unbook(&by_hand, &booking);
    assert(problem.is_some && problem.value == clash_Problem_not_booked);
    assert(!clash_unbook(&by_library, &booking).is_some);
    assert(clash_check(&by_library, &all_day, &campus).kind == clash_Answer_no_conflict);
  }
}

static void test_a_day_holds_a_booking_in_every_slot(void) {
  clash_Day day = {.daily_cap = 288}, empty = day;
  for (int slot = 0; slot < clash_slots_per_day; slot++) {
    clash_Booking booking = {.start = slot, .length = 1, .id = UINT32_MAX - slot};
    assert(clash_book(&day, &booking, &campus).kind == clash_Answer_no_conflict);
  }

  clash_Day copy = day;
  for (int i = 0; i < clash_slots_per_day; i++) {
    int slot = i * 7 % clash_slots_per_day;
    clash_Booking booking = {.start = slot, .length = 1, .id = UINT32_MAX - slot};
    assert(!clash_unbook(&copy, &booking).is_some);
    assert(clash_unbook(&copy, &booking).is_some);
  }
  assert(!memcmp(&copy.booked, &empty.booked, sizeof copy.booked));
}

enum { building_count = 3 };

// This is README.md's way to load saved bookings.
static bool load(clash_Day *day, const clash_Booking *saved, size_t count) {
  static const uint16_t zeros[building_count * building_count] = {0};
  const clash_TravelTable no_travel = {building_count, {zeros, building_count * building_count}};

  uint16_t cap = day->daily_cap;
  day->daily_cap = clash_slots_per_day;
  bool took_all = true;
  for (size_t i = 0; i < count; i++) {
    if (clash_book(day, &saved[i], &no_travel).kind != clash_Answer_no_conflict) took_all = false;
  }
  day->daily_cap = cap;
  return took_all;
}

static void test_saved_bookings_load_over_the_cap_and_short_of_time(void) {
  const clash_Booking saved[] = {
      {.id = 1, .building = 1, .start = 110, .length = 10},
      {.id = 2, .building = 0, .start = 100, .length = 10},
      {.id = 3, .building = 0, .start = 200, .length = 48, .is_half_day = true},
  };
  clash_Day day = {.daily_cap = 5};
  assert(load(&day, saved, 3));
  assert(!load(&day, saved, 1));

  clash_Booking booking = {.building = 0, .start = 124, .length = 1};
  assert(is_conflict(clash_check(&day, &booking, &campus), clash_ConflictKind_missing_travel_buffer, 124));
  booking.start = 125;
  assert(is_conflict(clash_check(&day, &booking, &campus), clash_ConflictKind_daily_cap_exceeded, 125));
  for (int i = 0; i < 3; i++) assert(!clash_unbook(&day, &saved[i]).is_some);
  assert(clash_check(&day, &booking, &campus).kind == clash_Answer_no_conflict);
}

static void test_a_saved_half_day_that_is_too_short_is_refused(void) {
  const clash_Booking saved[] = {
      {.id = 3, .start = 200, .length = 47, .is_half_day = true},
      {.id = 4, .start = 100, .length = 47},
  };
  clash_Day day = {.daily_cap = 288};
  assert(!load(&day, saved, 2));
  assert(clash_unbook(&day, &saved[0]).is_some);
  assert(!clash_unbook(&day, &saved[1]).is_some);
}

static void test_a_loaded_half_day_stays_one(void) {
  const clash_Booking saved[] = {
      {.resource = 7, .id = 5, .start = 96, .length = 48, .is_half_day = true},
      {.resource = 7, .id = 6, .building = 1, .start = 144, .length = 6},
  };
  clash_Day day = {.resource = 7, .daily_cap = 288};
  assert(load(&day, saved, 2));

  const clash_MutableDaySlice same_day = {0};
  clash_Booking named = {.resource = 7, .id = 5, .start = 96, .length = 48};
  clash_Place to = {.resource = 7, .start = 96, .length = 45};
  assert(is_conflict(clash_move(&day, &named, same_day, &to, &wider_campus), clash_ConflictKind_too_short_for_half_day, 96));
  to.length = 48;
  assert(is_conflict(clash_move(&day, &named, same_day, &to, &wider_campus), clash_ConflictKind_missing_travel_buffer, 141));
  to.start = 93;
  assert(clash_move(&day, &named, same_day, &to, &wider_campus).kind == clash_Answer_no_conflict);
}

static void test_a_loaded_booking_splits_over_the_cap_and_short_of_time(void) {
  const clash_Booking saved[] = {
      {.resource = 7, .id = 1, .start = 100, .length = 20},
      {.resource = 7, .id = 2, .building = 2, .start = 120, .length = 6},
  };
  clash_Day day = {.resource = 7, .daily_cap = 5}, expected = day;
  assert(load(&day, saved, 2));
  assert(clash_split(&day, &saved[0], 110, 3).kind == clash_Answer_no_conflict);

  clash_Booking second = {.resource = 7, .id = 3, .start = 110, .length = 10};
  assert(!clash_unbook(&day, &second).is_some);
  assert(!clash_unbook(&day, &saved[1]).is_some);
  for (int slot = 100; slot < 110; slot++) mark(&expected, slot, 0);
  assert(!memcmp(&day.booked, &expected.booked, sizeof day.booked));
}

static void test_a_whole_day_splits_into_a_booking_in_every_slot(void) {
  clash_Day day = {.daily_cap = 288}, empty = day;
  clash_Booking rest = {.length = clash_slots_per_day, .id = UINT32_MAX};
  assert(clash_book(&day, &rest, &campus).kind == clash_Answer_no_conflict);
  for (int slot = 1; slot < clash_slots_per_day; slot++) {
    assert(clash_split(&day, &rest, slot, UINT32_MAX - slot).kind == clash_Answer_no_conflict);
    rest.id--, rest.start++, rest.length--;
  }

  for (int slot = 0; slot < clash_slots_per_day; slot++) {
    clash_Booking part = {.start = slot, .length = 1, .id = UINT32_MAX - slot};
    assert(!clash_unbook(&day, &part).is_some);
  }
  assert(!memcmp(&day.booked, &empty.booked, sizeof day.booked));
}

static void test_a_split_that_makes_no_sense_is_answered(void) {
  clash_Day day = {.daily_cap = 288};
  clash_Booking booking = {.length = clash_slots_per_day};
  assert(clash_book(&day, &booking, &campus).kind == clash_Answer_no_conflict);

  const int64_t extremes[] = {INT64_MIN, -1, 289, INT64_MAX};
  for (int i = 0; i < 16; i++) {
    clash_Booking named = {.start = extremes[i / 4], .length = extremes[i % 4]};
    assert(is_invalid(clash_split(&day, &named, 100, 1), clash_Problem_bad_slot_range));
    assert(is_invalid(clash_split(&day, &booking, extremes[i % 4], 1), clash_Problem_bad_slot_range));
  }
}

// Tries the move and then makes it. The answers have to agree, and a refusal has to change nothing.
static clash_Answer drag(clash_Day *home, const clash_Booking *booking, clash_Day *over, clash_Place to) {
  const clash_Day home_before = *home, over_before = *over;
  clash_Answer tried = clash_try_drag(home, booking, over, &to, &wider_campus);
  clash_Answer answer = clash_drag(home, booking, over, &to, &wider_campus);
  assert(tried.kind == answer.kind);
  if (answer.kind == clash_Answer_no_conflict) return answer;

  assert(is_invalid(tried, answer.invalid) || is_conflict(tried, answer.conflict.kind, answer.conflict.slot));
  assert(!memcmp(home, &home_before, sizeof *home) && !memcmp(over, &over_before, sizeof *over));
  return answer;
}

static void test_a_drag_over_its_own_day_is_a_move_within_it(void) {
  clash_Day day = {.resource = 7, .daily_cap = 288};
  const clash_Booking first = {.resource = 7, .id = 1, .start = 100, .length = 10};
  const clash_Booking second = {.resource = 7, .id = 2, .building = 1, .start = 113, .length = 2};
  assert(clash_book(&day, &first, &wider_campus).kind == clash_Answer_no_conflict);
  assert(clash_book(&day, &second, &wider_campus).kind == clash_Answer_no_conflict);

  clash_Place to = {.resource = 7, .building = 2, .start = 116, .length = 2};
  assert(is_conflict(drag(&day, &second, &day, to), clash_ConflictKind_missing_travel_buffer, 116));
  to.start = 122;
  assert(drag(&day, &second, &day, to).kind == clash_Answer_no_conflict);

  to = (clash_Place){.resource = 7, .start = 99, .length = 10};
  assert(drag(&day, &first, &day, to).kind == clash_Answer_no_conflict);
  assert(has_only(&day, 99, 109, 122, 124));
  assert(is_invalid(drag(&day, &first, &day, to), clash_Problem_not_booked));
}

static void test_a_copy_of_a_day_is_another_day(void) {
  clash_Day day = {.resource = 7, .daily_cap = 288};
  const clash_Booking booking = {.resource = 7, .id = 1, .start = 100, .length = 10};
  assert(clash_book(&day, &booking, &wider_campus).kind == clash_Answer_no_conflict);
  clash_Day copy = day;

  clash_Place to = {.resource = 7, .start = 99, .length = 10};
  assert(is_conflict(drag(&day, &booking, &copy, to), clash_ConflictKind_overlap, 100));
  to.start = 110;
  assert(drag(&day, &booking, &copy, to).kind == clash_Answer_no_conflict);
  assert(has_only(&day, 0, 0, 0, 0) && has_only(&copy, 100, 120, 0, 0));
}

static void test_a_day_saved_as_the_older_struct_has_no_half_days(void) {
  clash_Day day = {.resource = 7, .daily_cap = 288}, older = {0};
  const clash_Booking half_day = {.resource = 7, .id = 5, .start = 96, .length = 48, .is_half_day = true};
  assert(clash_book(&day, &half_day, &wider_campus).kind == clash_Answer_no_conflict);
  memset(&day.booked, 0, sizeof day.booked);
  for (int slot = 96; slot < 144; slot++) mark(&day, slot, 0);

  const clash_Place shorter = {.resource = 7, .start = 96, .length = 47};
  assert(is_conflict(drag(&day, &half_day, &day, shorter), clash_ConflictKind_too_short_for_half_day, 96));
  memcpy(&older, &day, 1848);
  assert(drag(&older, &half_day, &older, shorter).kind == clash_Answer_no_conflict);
}

static void test_a_move_that_makes_no_sense_is_answered(void) {
  clash_Day day = {.daily_cap = 288}, other = day;
  clash_Booking booking = {.length = clash_slots_per_day};
  clash_Place all_day = {.length = clash_slots_per_day};
  assert(clash_book(&day, &booking, &campus).kind == clash_Answer_no_conflict);

  const int64_t extremes[] = {INT64_MIN, -1, 289, INT64_MAX};
  for (int i = 0; i < 32; i++) {
    clash_MutableDaySlice other_day = {&other, i / 16};
    clash_Booking named = {.start = extremes[i / 4 % 4], .length = extremes[i % 4]};
    clash_Place to = {.start = named.start, .length = named.length};
    assert(is_invalid(clash_move(&day, &named, other_day, &all_day, &campus), clash_Problem_bad_slot_range));
    assert(is_invalid(clash_move(&day, &booking, other_day, &to, &campus), clash_Problem_bad_slot_range));
  }

  assert(clash_move(&day, &booking, (clash_MutableDaySlice){&other, 1}, &all_day, &campus).kind ==
         clash_Answer_no_conflict);
}

static void test_nonsense_is_answered(void) {
  clash_Day day = {.daily_cap = 288};
  const int64_t extremes[] = {INT64_MIN, -1, 289, INT64_MAX};
  for (int i = 0; i < 16; i++) {
    clash_Booking booking = {.start = extremes[i / 4], .length = extremes[i % 4]};
    assert(is_invalid(clash_book(&day, &booking, &campus), clash_Problem_bad_slot_range));
    clash_ProblemOrNone problem = clash_unbook(&day, &booking);
    assert(problem.is_some && problem.value == clash_Problem_bad_slot_range);
  }

  clash_Booking booking = {.length = 1};
  clash_TravelTable zeroed = {0};
  assert(is_invalid(clash_check(&day, &booking, &zeroed), clash_Problem_unknown_building));
  memset(day.buildings.data, 0xff, sizeof day.buildings.data);
  assert(clash_check(&day, &booking, &campus).kind == clash_Answer_no_conflict);
  mark(&day, 287, UINT16_MAX);
  assert(is_invalid(clash_check(&day, &booking, &campus), clash_Problem_unknown_neighbour_building));
}

// The table spans 8 GB of addresses, but only its last pages are touched.
static void test_the_largest_travel_table(void) {
  const size_t count = UINT16_MAX, last = count - 1;
  uint16_t *slots = calloc(count * count, sizeof *slots);
  if (!slots) {
    puts("skipped the largest travel table, which this machine can't map");
    return;
  }

  slots[last * count + last - 1] = 10;
  clash_TravelTable travel = {.building_count = count, .slots = {slots, count * count}};
  clash_Day day = {.daily_cap = 288};
  mark(&day, 0, last);
  clash_Booking booking = {.building = last - 1, .start = 10, .length = 1};
  assert(is_conflict(clash_check(&day, &booking, &travel), clash_ConflictKind_missing_travel_buffer, 10));
  booking.start = 11;
  assert(clash_check(&day, &booking, &travel).kind == clash_Answer_no_conflict);

  // A stop in building 0 takes no time to reach, but its neighbours are 10 slots apart without it.
  clash_Booking stop = {.start = 5, .length = 1};
  clash_Place to = {.start = 100, .length = 1};
  mark(&day, 10, last - 1);
  assert(clash_book(&day, &stop, &travel).kind == clash_Answer_no_conflict);
  assert(is_conflict(clash_move(&day, &stop, (clash_MutableDaySlice){0}, &to, &travel),
                     clash_ConflictKind_strands_neighbours, 10));
  free(slots);
}

// With a booking at each end of the day, a check has to scan every word.
static void test_every_drag_across_a_day(void) {
  enum { rounds = 100, first_fit = 1 + 3, last_end = 287 - 5, room = last_end - first_fit };
  clash_Day day = {.daily_cap = 288};
  mark(&day, 0, 0);
  mark(&day, 287, 0);

  long checks = 0, accepted = 0;
  clock_t began = clock();
  for (int round = 0; round < rounds; round++) {
    for (int start = 0; start < clash_slots_per_day; start++) {
      for (int length = 1; start + length <= clash_slots_per_day; length++, checks++) {
        clash_Booking booking = {.building = 1, .start = start, .length = length};
        accepted += clash_check(&day, &booking, &campus).kind == clash_Answer_no_conflict;
      }
    }
  }

  printf("%ld checks, %.1f ns each\n", checks, 1e9 * (clock() - began) / CLOCKS_PER_SEC / checks);
  assert(accepted == (long)rounds * room * (room + 1) / 2);
}

// With a booking at each end of both days, a try has to scan every word. The booking that moves
// fills most of its day, so that finding it and freeing its slots do too.
static void test_every_move_of_a_long_booking(bool is_to_other_day) {
  enum { rounds = 100, first_fit = 1 + 3, last_end = 287 - 5, room = last_end - first_fit };
  clash_Day day = {.daily_cap = 288};
  mark(&day, 0, 0);
  mark(&day, 287, 0);
  clash_Day other = day;
  const clash_Day *over = is_to_other_day ? &other : &day;
  clash_Booking booking = {.building = 1, .start = first_fit, .length = room};
  assert(clash_book(&day, &booking, &campus).kind == clash_Answer_no_conflict);

  long tries = 0, accepted = 0;
  clock_t began = clock();
  for (int round = 0; round < rounds; round++) {
    for (int start = 0; start < clash_slots_per_day; start++) {
      for (int length = 1; start + length <= clash_slots_per_day; length++, tries++) {
        clash_Place to = {.building = 1, .start = start, .length = length};
        accepted += clash_try_drag(&day, &booking, over, &to, &campus).kind == clash_Answer_no_conflict;
      }
    }
  }

  printf("%ld tries on %s day, %.1f ns each\n", tries, is_to_other_day ? "another" : "the same",
         1e9 * (clock() - began) / CLOCKS_PER_SEC / tries);
  assert(accepted == (long)rounds * room * (room + 1) / 2);
}

int main(void) {
  test_c_and_the_library_agree_on_the_bitmap();
  test_a_day_holds_a_booking_in_every_slot();
  test_saved_bookings_load_over_the_cap_and_short_of_time();
  test_a_saved_half_day_that_is_too_short_is_refused();
  test_a_loaded_half_day_stays_one();
  test_a_loaded_booking_splits_over_the_cap_and_short_of_time();
  test_a_whole_day_splits_into_a_booking_in_every_slot();
  test_a_split_that_makes_no_sense_is_answered();
  test_a_drag_over_its_own_day_is_a_move_within_it();
  test_a_copy_of_a_day_is_another_day();
  test_a_day_saved_as_the_older_struct_has_no_half_days();
  test_a_move_that_makes_no_sense_is_answered();
  test_nonsense_is_answered();
  test_the_largest_travel_table();
  test_every_drag_across_a_day();
  test_every_move_of_a_long_booking(false);
  test_every_move_of_a_long_booking(true);
}
