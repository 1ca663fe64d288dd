// A small caller. It fills in a projector's day, drags a new booking across it, and drops it.
#include "clash.h"
#include <stdio.h>

enum { projector = 7, slots_per_hour = 12 };
enum { library, laboratory, building_count };

static const uint16_t travel_slots[building_count * building_count] = {
    0, 3,  // from the library
    4, 0,  // from the laboratory
};
static const clash_TravelTable travel = {
    .building_count = building_count,
    .slots = {travel_slots, sizeof travel_slots / sizeof *travel_slots},
};

static const char *const conflict_names[] = {
    [clash_ConflictKind_overlap] = "overlap",
    [clash_ConflictKind_too_short_for_half_day] = "too short for a half day",
    [clash_ConflictKind_missing_travel_buffer] = "missing travel buffer",
    [clash_ConflictKind_daily_cap_exceeded] = "daily cap exceeded",
    [clash_ConflictKind_strands_neighbours] = "strands its neighbours",
};

static const char *const problem_names[] = {
    [clash_Problem_wrong_resource] = "wrong resource",
    [clash_Problem_bad_slot_range] = "not inside the day",
    [clash_Problem_bad_travel_table] = "bad travel table",
    [clash_Problem_unknown_building] = "unknown building",
    [clash_Problem_unknown_neighbour_building] = "a neighbour's building is unknown",
    [clash_Problem_not_booked] = "not booked",
};

static int slot_at(int hour, int minute) { return hour * slots_per_hour + minute / 5; }

static void print_time(int64_t slot) {
  printf("%02d:%02d", (int)(slot / slots_per_hour), (int)(slot % slots_per_hour * 5));
}

static void show(const char *action, const clash_Booking *booking, clash_Answer answer) {
  printf("%s ", action);
  print_time(booking->start);
  putchar('-');
  print_time(booking->start + booking->length);
  if (answer.kind == clash_Answer_no_conflict) {
    puts("  no conflict");
  } else if (answer.kind == clash_Answer_conflict) {
    printf("  %s at ", conflict_names[answer.conflict.kind]);
    print_time(answer.conflict.slot);
    putchar('\n');
  } else {
    printf("  invalid: %s\n", problem_names[answer.invalid]);
  }
}

int main(void) {
  clash_Day day = {.resource = projector, .daily_cap = 6 * slots_per_hour};

  clash_Booking lecture = {
      .resource = projector, .building = library, .start = slot_at(9, 0), .length = 18};
  show("book", &lecture, clash_book(&day, &lecture, &travel));

  clash_Booking workshop = {.resource = projector,
                            .building = laboratory,
                            .length = clash_half_day_slots,
                            .is_half_day = true};
  const int stops[] = {slot_at(5, 0), slot_at(8, 0), slot_at(10, 40), slot_at(21, 0), slot_at(10, 45)};
  for (size_t i = 0; i < sizeof stops / sizeof *stops; i++) {
    workshop.start = stops[i];
    show("drag", &workshop, clash_check(&day, &workshop, &travel));
  }

  const int lengths[] = {36, 60, 54};
  for (size_t i = 0; i < sizeof lengths / sizeof *lengths; i++) {
    workshop.length = lengths[i];
    show("size", &workshop, clash_check(&day, &workshop, &travel));
  }

  show("book", &workshop, clash_book(&day, &workshop, &travel));
}
