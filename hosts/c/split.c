#include "clash.h"
#include <stdio.h>

static void show(bool has_worked) { puts(has_worked ? "done" : "refused"); }

int main(void) {
  const uint16_t times[] = {0};
  clash_TravelTable travel = {.building_count = 1, .slots = {times, 1}};
  clash_Day day = {.resource = 7, .daily_cap = 96};
  clash_Booking session = {.resource = 7, .building = 0, .start = 108, .length = 24, .id = 1};
  show(clash_book(&day, &session, &travel).kind == clash_Answer_no_conflict);  // done

  // The second part begins at slot 120, and has id 2.
  clash_Answer answer = clash_split(&day, &session, 120, 2);
  show(answer.kind == clash_Answer_no_conflict);  // done
  if (answer.kind != clash_Answer_no_conflict) return 1;

  // From now on, each part is named by its own id, start and length.
  clash_Booking first = session, second = session;
  first.length = 120 - session.start;
  second.id = 2;
  second.start = 120;
  second.length = session.length - first.length;

  show(!clash_unbook(&day, &session).is_some);  // refused
  show(!clash_unbook(&day, &second).is_some);   // done
  show(!clash_unbook(&day, &first).is_some);    // done
}
