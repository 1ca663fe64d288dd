#include "clash.h"

enum { building_count = 3 };  // This has to cover every building in the day.

// Books with the cap lifted and a travel table of zeros, so that neither refuses the booking.
static clash_Answer book_anyway(clash_Day *day, const clash_Booking *booking) {
  static const uint16_t zeros[building_count * building_count] = {0};
  const clash_TravelTable no_travel = {building_count, {zeros, building_count * building_count}};

  uint16_t cap = day->daily_cap;
  day->daily_cap = clash_slots_per_day;
  clash_Answer answer = clash_book(day, booking, &no_travel);
  day->daily_cap = cap;
  return answer;
}
