#include "clash.h"
#include <stdio.h>

int main(void) {
  // Going from building a to building b takes times[a * 2 + b] slots.
  const uint16_t times[] = {0, 3, 4, 0};
  clash_TravelTable travel = {.building_count = 2, .slots = {times, 4}};
  clash_Day day = {.resource = 7, .daily_cap = 96};

  clash_Booking lecture = {.resource = 7, .building = 0, .start = 108, .length = 12, .id = 1};
  if (clash_book(&day, &lecture, &travel).kind != clash_Answer_no_conflict) return 1;

  clash_Booking dragged = {.resource = 7, .building = 1, .start = 121, .length = 6};
  clash_Answer answer = clash_check(&day, &dragged, &travel);
  if (answer.kind == clash_Answer_conflict &&
      answer.conflict.kind == clash_ConflictKind_missing_travel_buffer) {
    printf("no time to travel at %d\n", (int)answer.conflict.slot);  // no time to travel at 121
  }
}
