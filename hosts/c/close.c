#include "book_anyway.h"
#include <stdio.h>

static void show(bool has_worked) { puts(has_worked ? "done" : "refused"); }

int main(void) {
  const uint16_t times[] = {0, 3, 12, 4, 0, 1, 12, 1, 0};
  clash_TravelTable travel = {building_count, {times, 9}};
  clash_Day day = {.resource = 7, .daily_cap = 12};
  clash_Booking lecture = {.resource = 7, .building = 0, .start = 108, .length = 12, .id = 1};
  clash_Booking closure = {.resource = 7, .building = 0, .start = 96, .length = 48, .id = 9};
  show(clash_book(&day, &lecture, &travel).kind == clash_Answer_no_conflict);  // done

  // The closure overlaps the lecture, which has to go first.
  show(book_anyway(&day, &closure).kind == clash_Answer_no_conflict);  // refused
  show(!clash_unbook(&day, &lecture).is_some);                         // done
  show(book_anyway(&day, &closure).kind == clash_Answer_no_conflict);  // done

  // A late cancellation leaves no hole. Cancelling the closure opens the room again.
  show(!clash_unbook(&day, &lecture).is_some);  // refused
  show(!clash_unbook(&day, &closure).is_some);  // done
}
