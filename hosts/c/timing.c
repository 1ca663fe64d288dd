// Prints how long a check and a try take at their slowest, over every range of a day. It also tests
// how many of the ranges fit, but not the times.
#include "clash_drag.h"
#include "helpers.h"
#include <assert.h>
#include <stdio.h>
#include <time.h>

static const uint16_t times[] = {0, 3, 5, 0};
static const clash_TravelTable travel = {.building_count = 2, .slots = {times, 4}};

// The day's first and last slots are booked in building 0, which leaves this room in building 1.
enum { rounds = 100, first_fit = 1 + 3, last_end = 287 - 5, room = last_end - first_fit };

// It fills most of its day, so finding it and freeing its slots go through every word.
static const clash_Booking dragged = {.building = 1, .start = first_fit, .length = room};

// Tries to move `dragged` from `home` to each range of `over`. Without a home, checks a new booking.
static void time_every_range(const char *what, const clash_Day *home, const clash_Day *over) {
  long calls = 0, accepted = 0;
  clock_t began = clock();
  for (int round = 0; round < rounds; round++) {
    for (int start = 0; start < clash_slots_per_day; start++) {
      for (int length = 1; start + length <= clash_slots_per_day; length++, calls++) {
        if (home) {
          clash_Place to = {.building = 1, .start = start, .length = length};
          accepted += is_accepted(clash_try_drag(home, &dragged, over, &to, &travel));
        } else {
          clash_Booking booking = {.building = 1, .start = start, .length = length};
          accepted += is_accepted(clash_check(over, &booking, &travel));
        }
      }
    }
  }

  printf("%ld %s, %.1f ns each\n", calls, what, 1e9 * (clock() - began) / CLOCKS_PER_SEC / calls);
  assert(accepted == (long)rounds * room * (room + 1) / 2);
}

int main(void) {
  // With only its two ends booked, a scan of the day has to read every word.
  clash_Day day = {.daily_cap = 288};
  mark_by_hand(&day, 0, 1, 0);
  mark_by_hand(&day, 287, 1, 0);
  clash_Day home = day;
  assert(is_accepted(clash_book(&home, &dragged, &travel)));

  time_every_range("checks", NULL, &day);
  time_every_range("tries on the same day", &home, &home);
  time_every_range("tries on another day", &home, &day);
}
