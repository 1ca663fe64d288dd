// The load that the library is timed on: a campus calendar whose bookings are dragged about.
//
//   campus [DRAGS [STRIDE]]
//
// STRIDE is the most slots that the pointer moves between two checks. It prints a tally and a
// checksum of every answer, and on standard error the time that it took.
//
// It drags by copying the day, cancelling the booking in the copy and checking each place. A calendar
// should use clash_try_drag and clash_drag instead. This load is kept as it is so that its checksum
// and its time can be compared across releases.
#include "clash.h"
#include <inttypes.h>
#include <stdio.h>
#include <stdlib.h>
#include <time.h>

enum { resource_count = 2000, building_count = 40, most_bookings = 12, checks_per_drag = 200 };
enum { opening_slot = 8 * 12, closing_slot = 18 * 12 };

// What the calendar remembers of a booking, to pick it up or cancel it. Every id is left at 0.
typedef struct {
  uint16_t building, start, length;
  bool is_half_day;
} Entry;

typedef struct {
  Entry entries[most_bookings + 1];
  int count, usual_count;
} Diary;

static uint16_t journeys[building_count * building_count];
static const clash_TravelTable travel = {
    .building_count = building_count,
    .slots = {journeys, building_count * building_count},
};
static clash_Day days[resource_count];
static Diary diaries[resource_count];

static uint64_t seed = 1, checksum, tally[3], dropped;

static uint32_t random_bits(uint64_t *state) {
  *state = *state * 6364136223846793005u + 1442695040888963407u;
  return *state >> 32;
}

static int between(int low, int high) {
  return low + (int)((uint64_t)random_bits(&seed) * (high - low + 1) >> 32);
}

static int clamp(int n, int low, int high) { return n < low ? low : n > high ? high : n; }

static clash_Booking new_booking(int resource) {
  bool is_half_day = between(0, 19) == 0, is_out_of_hours = between(0, 9) == 0;
  int length = is_half_day ? between(46, 60) : between(6, 24);
  int start = is_out_of_hours ? between(0, clash_slots_per_day - length)
                              : between(opening_slot, closing_slot - length);
  return (clash_Booking){.resource = resource, .building = between(0, building_count - 1),
                         .start = start, .length = length, .is_half_day = is_half_day};
}

static clash_Booking booking_at(int resource, int index) {
  Entry entry = diaries[resource].entries[index];
  return (clash_Booking){.resource = resource, .building = entry.building, .start = entry.start,
                         .length = entry.length, .is_half_day = entry.is_half_day};
}

static void remember(const clash_Booking *booking) {
  Diary *diary = &diaries[booking->resource];
  diary->entries[diary->count++] =
      (Entry){booking->building, booking->start, booking->length, booking->is_half_day};
}

static void cancel(int resource, int index) {
  clash_Booking booking = booking_at(resource, index);
  if (clash_unbook(&days[resource], &booking).is_some) abort();
  Diary *diary = &diaries[resource];
  diary->entries[index] = diary->entries[--diary->count];
}

static void fill_campus(void) {
  for (int i = 0; i < building_count * building_count; i++) journeys[i] = between(1, 6);
  for (int resource = 0; resource < resource_count; resource++) {
    days[resource] = (clash_Day){.resource = resource, .daily_cap = between(96, 144)};
    Diary *diary = &diaries[resource];
    diary->usual_count = between(0, most_bookings);
    for (int tries = 0; tries < 100 && diary->count < diary->usual_count; tries++) {
      clash_Booking booking = new_booking(resource);
      if (clash_book(&days[resource], &booking, &travel).kind == clash_Answer_no_conflict) {
        remember(&booking);
      }
    }
  }
}

static void drag(int stride) {
  int home = between(0, resource_count - 1), picked = -1;
  clash_Day home_day = days[home];
  clash_Booking booking;
  if (diaries[home].count > 0 && between(0, 1)) {
    picked = between(0, diaries[home].count - 1);
    booking = booking_at(home, picked);
    if (clash_unbook(&home_day, &booking).is_some) abort();
  } else {
    booking = new_booking(home);
  }

  // The pointer moves along the row at each step, and to the next row at one step in 16.
  int resource = home, start = booking.start, last_start = clash_slots_per_day - booking.length;
  const clash_Day *day = &home_day;
  uint64_t state = seed, sum = 0;
  for (int step = 0; step < checks_per_drag; step++) {
    uint32_t bits = random_bits(&state);
    start = clamp(start + (int)((bits >> 16) * (2 * stride + 1) >> 16) - stride, 0, last_start);
    if (bits % 16 == 0) {
      resource = clamp(resource + (bits & 16 ? 1 : -1), 0, resource_count - 1);
      day = resource == home ? &home_day : &days[resource];
      booking.resource = resource;
    }

    booking.start = start;
    clash_Answer answer = clash_check(day, &booking, &travel);
    tally[answer.kind]++;
    sum = sum * 3 +
          (answer.kind == clash_Answer_conflict ? answer.conflict.slot * 4 + answer.conflict.kind + 1 : 0);
  }

  seed = state;
  checksum = checksum * 31 + sum;

  // A refused booking snaps back, so the real day only changes once the drop is accepted.
  clash_Day *target = resource == home ? &home_day : &days[resource];
  if (clash_book(target, &booking, &travel).kind != clash_Answer_no_conflict) return;
  if (picked >= 0) cancel(home, picked);
  if (resource == home) days[home] = home_day;
  remember(&booking);
  dropped++;

  // Without cancellations, every day would soon be full.
  if (diaries[resource].count > diaries[resource].usual_count) cancel(resource, 0);
}

int main(int argc, char **argv) {
  long drags = argc > 1 ? atol(argv[1]) : 2000000;
  int stride = argc > 2 ? clamp(atoi(argv[2]), 0, clash_slots_per_day) : 3;
  fill_campus();

  clock_t began = clock();
  for (long i = 0; i < drags; i++) drag(stride);
  double seconds = (double)(clock() - began) / CLOCKS_PER_SEC;

  printf("%" PRIu64 " free, %" PRIu64 " conflicts, %" PRIu64 " invalid, %" PRIu64 " dropped\n",
         tally[clash_Answer_no_conflict], tally[clash_Answer_conflict], tally[clash_Answer_invalid],
         dropped);
  printf("checksum %016" PRIx64 "\n", checksum);
  fprintf(stderr, "%.2f s, %.2f ns for each check\n", seconds, 1e9 * seconds / drags / checks_per_drag);
}
