#include "clash.h"
#include <stdio.h>

enum { building_count = 3 };

static clash_Answer close_room(clash_Day *day, const clash_Booking *closure) {
  static const uint16_t zeros[building_count * building_count] = {0};
  const clash_TravelTable no_travel = {building_count, {zeros, building_count * building_count}};

  uint16_t cap = day->daily_cap;
  day->daily_cap = clash_slots_per_day;
  clash_Answer answer = clash_book(day, closure, &no_travel);
  day->daily_cap = cap;
  return answer;
}

static void show(bool has_worked) { puts(has_worked ? "done" : "refused"); }

int main(void) {
  const uint16_t times[] = {0, 3, 12, 4, 0, 1, 12, 1, 0};
  clash_TravelTable travel = {building_count, {times, 9}};
  clash_Day day = {.resource = 7, .daily_cap = 12};
  clash_Booking lecture = {.resource = 7, .building = 0, .start = 108, .length = 12, .id = 1};
  clash_Booking closure = {.resource = 7, .building = 0, .start = 96, .length = 48, .id = 9};
  show(clash_book(&day, &lecture, &travel).kind == clash_Answer_no_conflict);  // done

  // The closure overlaps the lecture, which has to go first.
  show(close_room(&day, &closure).kind == clash_Answer_no_conflict);  // refused
  show(!clash_unbook(&day, &lecture).is_some);                        // done
  show(close_room(&day, &closure).kind == clash_Answer_no_conflict);  // done

  // A late cancellation leaves no hole. Cancelling the closure opens the room again.
  show(!clash_unbook(&day, &lecture).is_some);  // refused
  show(!clash_unbook(&day, &closure).is_some);  // done
}
