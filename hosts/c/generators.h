// Draws the days and requests on which model_tests.c compares the library with the model.
#ifndef GENERATORS_H
#define GENERATORS_H

#include "model.h"

enum { building_count = 4 };

// The diagonal isn't zero, and the journeys take from no time up to the most that a table can say.
static const uint16_t journeys[building_count * building_count] = {
    99, 3,  70, 1,
    5,  99, 0,  33,
    12, 2,  99, UINT16_MAX,
    64, 7,  31, 99,
};
static const clash_TravelTable campus = {building_count, {journeys, building_count * building_count}};
static const clash_TravelTable bad_table = {building_count, {journeys, building_count}};

static int below(uint64_t *seed, int limit) {
  *seed = *seed * 6364136223846793005u + 1442695040888963407u;
  return (*seed >> 32) % limit;
}

// Now and then it's a building that the table doesn't have.
static uint16_t any_building(uint64_t *seed) {
  return below(seed, 16) == 0 ? building_count : below(seed, building_count);
}

// It's filled in by hand, so it may break the rules. Its free slots name a building that's unknown.
static clash_Day any_day(uint64_t *seed) {
  clash_Day day = {.resource = 7, .daily_cap = below(seed, 8) == 0 ? UINT16_MAX : below(seed, 300)};
  memset(&day.buildings, 0xff, sizeof day.buildings);
  for (int stays = below(seed, 7); stays > 0; stays--) {
    int start = below(seed, slot_count), end = start + 1 + below(seed, 40);
    uint16_t building = any_building(seed);
    for (int slot = start; slot < end && slot < slot_count; slot++) {
      set_slot(&day.booked, slot, true);
      day.buildings.data[slot] = building;
    }
  }
  return day;
}

// Loads bookings that follow one another closely, so the day may be short of time or over its cap.
static clash_Day any_loaded_day(uint64_t *seed, int resource, Diary *diary) {
  enum { count = building_count + 1 };
  static const uint16_t zeros[count * count];
  const clash_TravelTable no_travel = {count, {zeros, count * count}};

  clash_Day day = {.resource = resource, .daily_cap = slot_count};
  *diary = (Diary){.resource = resource, .daily_cap = below(seed, 400)};
  for (int left = below(seed, 8), start = below(seed, 200); left > 0; left--) {
    clash_Booking booking = {.resource = resource, .building = any_building(seed), .start = start};
    booking.id = below(seed, 2);
    booking.is_half_day = below(seed, 6) == 0;
    booking.length = booking.is_half_day ? 48 + below(seed, 4) : 1 + below(seed, 6);
    if (clash_book(&day, &booking, &no_travel).kind != clash_Answer_no_conflict) break;
    diary->held[diary->count++] = booking;
    start += booking.length + below(seed, 6);
  }
  day.daily_cap = diary->daily_cap;
  return day;
}

// Names one of the diary's bookings, or now and then gets that nearly right.
static clash_Booking any_name(const Diary *diary, uint64_t *seed) {
  clash_Booking named = diary->held[below(seed, diary->count)];
  named.is_half_day = below(seed, 2);
  switch (below(seed, 24)) {
    case 0: named.resource++; break;
    case 1: named.id++; break;
    case 2: named.length--; break;
    case 3: named.length++; break;
    case 4: named.start++, named.length--; break;
  }
  return named;
}

// Bookings and edits begin and end on a coarse grid, so that they often overlap, touch or repeat.
enum { cell_count = 8 };
typedef struct { int start, cell_size; } Grid;

static clash_Booking any_on_grid(Grid grid, uint64_t *seed) {
  int first = below(seed, cell_count), cells = 1 + below(seed, cell_count - first);
  return (clash_Booking){
      .start = grid.start + first * grid.cell_size, .length = cells * grid.cell_size, .id = below(seed, 2)};
}

#endif
