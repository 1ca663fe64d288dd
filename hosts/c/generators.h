// Draws the days and requests on which model_tests.c compares the library with the model.
#ifndef GENERATORS_H
#define GENERATORS_H

#include "model.h"

enum { building_count = 4 };

// The diagonal isn't zero, and the journeys take from no time up to the most that a table can say.
static const uint16_t journeys[building_count * building_count] = {
    99, 3,  70, 1,
    5,  99, 0,  33,
    12, 2,  99, UINT16_MAX,
    64, 7,  31, 99,
};
static const clash_TravelTable campus = {building_count, {journeys, building_count * building_count}};
static const clash_TravelTable bad_table = {building_count, {journeys, building_count}};

// Any booking that's drawn can be loaded with this, even one in the building that campus lacks.
static const uint16_t zeros[(building_count + 1) * (building_count + 1)];
static const clash_TravelTable no_travel = {building_count + 1, {zeros, sizeof zeros / sizeof *zeros}};

static int below(uint64_t *seed, int limit) {
  *seed = *seed * 6364136223846793005u + 1442695040888963407u;
  return (*seed >> 32) % limit;
}

// Now and then it's a building that the table doesn't have.
static uint16_t any_building(uint64_t *seed) {
  return below(seed, 16) == 0 ? building_count : below(seed, building_count);
}

// It's filled in by hand, so it may break the rules. Its free slots name a building that's unknown.
static clash_Day any_day(uint64_t *seed) {
  clash_Day day = {.resource = 7, .daily_cap = below(seed, 8) == 0 ? UINT16_MAX : below(seed, 300)};
  memset(&day.buildings, 0xff, sizeof day.buildings);
  for (int stays = below(seed, 7); stays > 0; stays--) {
    int start = below(seed, slot_count), end = start + 1 + below(seed, 40);
    mark_by_hand(&day, start, (end < slot_count ? end : slot_count) - start, any_building(seed));
  }
  return day;
}

// Now and then it's for the wrong resource, has no slots, or runs off the day.
static clash_Booking any_booking_at(int resource, int start, uint64_t *seed) {
  clash_Booking booking = {.resource = resource + (below(seed, 16) == 0), .start = start};
  booking.building = any_building(seed);
  booking.length = below(seed, below(seed, 4) == 0 ? slot_count : 52);
  booking.is_half_day = below(seed, 4) == 0;
  return booking;
}

// Its bookings follow one another closely, so the day may be short of time or over its cap.
static Diary any_diary(uint64_t *seed, int resource) {
  Diary diary = {.slots = {.resource = resource, .daily_cap = slot_count}};
  int daily_cap = below(seed, 400);
  for (int left = below(seed, 8), start = below(seed, 200); left > 0; left--) {
    clash_Booking booking = {.resource = resource, .building = any_building(seed), .start = start};
    booking.id = below(seed, 2);
    booking.is_half_day = below(seed, 6) == 0;
    booking.length = booking.is_half_day ? 48 + below(seed, 4) : 1 + below(seed, 6);
    if (!is_accepted(model_book(&diary, &booking, &no_travel))) break;
    start += booking.length + below(seed, 6);
  }
  diary.slots.daily_cap = daily_cap;
  return diary;
}

// There are few ids and the bookings are mostly short, so they often touch.
static clash_Booking any_short_booking(uint64_t *seed) {
  const uint32_t ids[] = {0, UINT16_MAX, UINT32_MAX};
  clash_Booking booking = {.start = below(seed, slot_count)};
  booking.length = 1 + below(seed, below(seed, 8) == 0 ? slot_count : 6);
  booking.id = ids[below(seed, 3)];
  return booking;
}

// It often repeats the latest cancellation, or nearly names a booking by mixing it up with another.
static clash_Booking any_cancellation(const Diary *diary, clash_Booking latest, clash_Booking another,
                                      uint64_t *seed) {
  clash_Booking named = diary->live[below(seed, diary->count)];
  switch (below(seed, 6)) {
    case 0: named = latest; break;
    case 1: named.id = another.id; break;
    case 2: named.length = another.length; break;
    case 3: named.start++, named.length--; break;
  }
  return named;
}

// Names one of the diary's bookings, or now and then gets that nearly right.
static clash_Booking any_name(const Diary *diary, uint64_t *seed) {
  clash_Booking named = diary->live[below(seed, diary->count)];
  named.is_half_day = below(seed, 2);
  switch (below(seed, 24)) {
    case 0: named.resource++; break;
    case 1: named.id++; break;
    case 2: named.length--; break;
    case 3: named.length++; break;
    case 4: named.start++, named.length--; break;
  }
  return named;
}

// It's often much like the booking's old place, and now and then for the wrong resource.
static clash_Place any_place(const clash_Booking *named, int resource, uint64_t *seed) {
  clash_Place to = {.resource = resource + (below(seed, 32) == 0)};
  to.building = below(seed, 2) ? named->building : any_building(seed);
  to.start = below(seed, 2) ? named->start - 8 + below(seed, 17) : below(seed, slot_count);
  to.length = named->length - 2 + below(seed, 5);
  return to;
}

// Bookings and edits begin and end on a coarse grid, so that they often overlap, touch or repeat.
enum { cell_count = 8 };
typedef struct { int start, cell_size; } Grid;

static Grid any_grid(uint64_t *seed) {
  Grid grid = {.cell_size = below(seed, 2) ? 1 : 1 + below(seed, slot_count / cell_count)};
  grid.start = below(seed, slot_count - cell_count * grid.cell_size + 1);
  return grid;
}

static clash_Booking any_on_grid(Grid grid, uint64_t *seed) {
  int first = below(seed, cell_count), cells = 1 + below(seed, cell_count - first);
  return (clash_Booking){
      .start = grid.start + first * grid.cell_size, .length = cells * grid.cell_size, .id = below(seed, 2)};
}

// It's usually one of the diary's bookings, whether or not that's held.
static clash_Booking any_name_on_grid(const Diary *diary, Grid grid, uint64_t *seed) {
  clash_Booking other = any_on_grid(grid, seed);
  return diary->count > 0 && below(seed, 4) > 0 ? diary->live[below(seed, diary->count)] : other;
}

#endif
