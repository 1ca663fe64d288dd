#include "clash_drag.h"
#include <stdio.h>

static const uint16_t times[] = {0, 3, 4, 0};
static const clash_TravelTable travel = {.building_count = 2, .slots = {times, 4}};

static void show(clash_Answer answer) {
  if (answer.kind == clash_Answer_no_conflict) puts("fits");
  if (answer.kind == clash_Answer_conflict) printf("conflict at %d\n", (int)answer.conflict.slot);
  if (answer.kind == clash_Answer_invalid) puts("invalid");
}

int main(void) {
  clash_Day monday = {.resource = 7, .daily_cap = 96}, tuesday = monday;
  clash_Booking lecture = {.resource = 7, .building = 0, .start = 108, .length = 12, .id = 1};
  clash_Booking seminar = {.resource = 7, .building = 1, .start = 126, .length = 6, .id = 2};
  show(clash_book(&monday, &lecture, &travel));   // fits
  show(clash_book(&tuesday, &seminar, &travel));  // fits

  // Over its own day, where it doesn't clash with itself.
  clash_Place to = {.resource = 7, .building = 0, .start = 114, .length = 12};
  show(clash_try_drag(&monday, &lecture, &monday, &to, &travel));  // fits

  // Over another day, where at first there's no time to get to the seminar.
  show(clash_try_drag(&monday, &lecture, &tuesday, &to, &travel));  // conflict at 123
  to.start = 111;
  show(clash_try_drag(&monday, &lecture, &tuesday, &to, &travel));  // fits

  // The drop. From now on, the lecture is named by its new place.
  clash_Answer answer = clash_drag(&monday, &lecture, &tuesday, &to, &travel);
  show(answer);  // fits
  if (answer.kind == clash_Answer_no_conflict) {
    lecture.resource = to.resource;
    lecture.building = to.building;
    lecture.start = to.start;
    lecture.length = to.length;
  }

  // A resize is a move too.
  to.length = 6;
  show(clash_drag(&tuesday, &lecture, &tuesday, &to, &travel));  // fits
}
