// A slow, plain model of the library, which goes slot by slot and keeps a list of a day's bookings.
// It has to stay independent, so it calls nothing in the library.
#ifndef MODEL_H
#define MODEL_H

#include "helpers.h"

enum { slot_count = 288 };

static clash_Answer invalid(clash_Problem problem) {
  return (clash_Answer){.kind = clash_Answer_invalid, .invalid = problem};
}

static clash_Answer conflict(clash_ConflictKind kind, int slot) {
  return (clash_Answer){.kind = clash_Answer_conflict, .conflict = {kind, slot}};
}

static bool is_rushed(const clash_TravelTable *travel, int from, int to, int gap) {
  return from != to && gap < travel->slots.data[from * travel->building_count + to];
}

static clash_Answer model_check(const clash_Day *day, const clash_Booking *booking,
                                const clash_TravelTable *travel) {
  int start = booking->start, end = start + booking->length, here = booking->building;
  int count = travel->building_count;
  if (booking->resource != day->resource) return invalid(clash_Problem_wrong_resource);
  if (start < 0 || end <= start || end > slot_count) return invalid(clash_Problem_bad_slot_range);
  if (travel->slots.size != (size_t)count * count) return invalid(clash_Problem_bad_travel_table);
  if (here >= count) return invalid(clash_Problem_unknown_building);

  for (int slot = start; slot < end; slot++) {
    if (is_booked(day, slot)) return conflict(clash_ConflictKind_overlap, slot);
  }
  if (booking->is_half_day && booking->length < 48) {
    return conflict(clash_ConflictKind_too_short_for_half_day, start);
  }

  int previous = start - 1, next = end;
  while (previous >= 0 && !is_booked(day, previous)) previous--;
  while (next < slot_count && !is_booked(day, next)) next++;
  int from = previous >= 0 ? day->buildings.data[previous] : here;
  int to = next < slot_count ? day->buildings.data[next] : here;
  if (from >= count || to >= count) return invalid(clash_Problem_unknown_neighbour_building);
  for (int slot = start; slot < end; slot++) {
    if (is_rushed(travel, from, here, slot - previous - 1) ||
        is_rushed(travel, here, to, next - slot - 1)) {
      return conflict(clash_ConflictKind_missing_travel_buffer, slot);
    }
  }

  int total = 0;
  for (int slot = 0; slot < slot_count; slot++) total += is_booked(day, slot);
  for (int slot = start; slot < end; slot++) {
    if (++total > day->daily_cap) return conflict(clash_ConflictKind_daily_cap_exceeded, slot);
  }
  return (clash_Answer){.kind = clash_Answer_no_conflict};
}

// A day as a plain list of its bookings.
typedef struct {
  clash_Booking held[slot_count];
  int count, resource, daily_cap;
} Diary;

// Returns the day that has just the diary's bookings.
static clash_Day day_of(const Diary *diary) {
  clash_Day day = {.resource = diary->resource, .daily_cap = diary->daily_cap};
  for (int at = 0; at < diary->count; at++) {
    const clash_Booking *booking = &diary->held[at];
    for (int slot = booking->start; slot < booking->start + booking->length; slot++) {
      set_slot(&day.booked, slot, true);
      day.buildings.data[slot] = booking->building;
    }
  }
  return day;
}

// Sets `at` to where the diary has the booking that's named, or else answers why it hasn't.
static clash_Answer model_find(const Diary *diary, const clash_Booking *named, int *at) {
  int start = named->start, end = start + named->length;
  if (named->resource != diary->resource) return invalid(clash_Problem_wrong_resource);
  if (start < 0 || end <= start || end > slot_count) return invalid(clash_Problem_bad_slot_range);
  for (*at = 0; *at < diary->count; ++*at) {
    const clash_Booking *held = &diary->held[*at];
    if (held->id == named->id && held->start == start && held->length == named->length) {
      return (clash_Answer){.kind = clash_Answer_no_conflict};
    }
  }
  return invalid(clash_Problem_not_booked);
}

// Judges by the lists, and moves the booking if it may. `landing` is `home` for a move within a day.
static clash_Answer model_move(Diary *home, const clash_Booking *named, Diary *landing,
                               const clash_Place *to, const clash_TravelTable *travel) {
  int start = named->start, at;
  clash_Answer answer = model_find(home, named, &at);
  if (answer.kind != clash_Answer_no_conflict) return answer;

  Diary rest = *home;
  rest.held[at] = rest.held[--rest.count];
  clash_Booking moved = home->held[at];
  moved.resource = to->resource, moved.building = to->building;
  moved.start = to->start, moved.length = to->length;
  clash_Day day = day_of(landing == home ? &rest : landing);
  answer = model_check(&day, &moved, travel);
  if (answer.kind != clash_Answer_no_conflict) return answer;

  const clash_Booking *earlier = NULL, *later = NULL;
  for (const clash_Booking *other = rest.held; other < rest.held + rest.count; other++) {
    if (other->start < start && (!earlier || other->start > earlier->start)) earlier = other;
    if (other->start > start && (!later || other->start < later->start)) later = other;
  }
  if (earlier && later && !(landing == home && earlier->start < to->start && to->start < later->start)) {
    if (earlier->building >= travel->building_count || later->building >= travel->building_count) {
      return invalid(clash_Problem_unknown_neighbour_building);
    }
    int gap = later->start - (earlier->start + earlier->length);
    if (is_rushed(travel, earlier->building, later->building, gap)) {
      return conflict(clash_ConflictKind_strands_neighbours, later->start);
    }
  }

  *home = rest;
  landing->held[landing->count++] = moved;
  return answer;
}

// Judges by the list, and splits the booking if it may.
static clash_Answer model_split(Diary *diary, const clash_Booking *named, int slot, uint32_t second_id) {
  int at;
  clash_Answer answer = model_find(diary, named, &at);
  if (answer.kind != clash_Answer_no_conflict) return answer;

  clash_Booking parts[] = {diary->held[at], diary->held[at]};
  parts[0].length = slot - parts[0].start;
  parts[1].id = second_id, parts[1].start = slot, parts[1].length -= parts[0].length;
  if (parts[0].length < 1 || parts[1].length < 1) return invalid(clash_Problem_bad_slot_range);
  for (int i = 0; i < 2; i++) {
    if (parts[i].is_half_day && parts[i].length < 48) {
      return conflict(clash_ConflictKind_too_short_for_half_day, parts[i].start);
    }
  }

  diary->held[at] = parts[0];
  diary->held[diary->count++] = parts[1];
  return answer;
}

#endif
