// A slow, plain model of the library, which goes slot by slot and keeps a list of a day's bookings.
// It has to stay independent, so it calls nothing in the library.
#ifndef MODEL_H
#define MODEL_H

#include "helpers.h"

enum { slot_count = 288 };

static const clash_Answer no_conflict = {.kind = clash_Answer_no_conflict};

static clash_Answer invalid(clash_Problem problem) {
  return (clash_Answer){.kind = clash_Answer_invalid, .invalid = problem};
}

static clash_Answer conflict(clash_ConflictKind kind, int slot) {
  return (clash_Answer){.kind = clash_Answer_conflict, .conflict = {kind, slot}};
}

static bool is_rushed(const clash_TravelTable *travel, int from, int to, int gap) {
  return from != to && gap < travel->slots.data[from * travel->building_count + to];
}

// Returns the last booked slot before `end`, or -1.
static int previous_booked(const clash_Day *day, int end) {
  int slot = end - 1;
  while (slot >= 0 && !is_booked(day, slot)) slot--;
  return slot;
}

// Returns the first booked slot from `start` on, or slot_count.
static int next_booked(const clash_Day *day, int start) {
  int slot = start;
  while (slot < slot_count && !is_booked(day, slot)) slot++;
  return slot;
}

static clash_Answer model_check(const clash_Day *day, const clash_Booking *booking,
                                const clash_TravelTable *travel) {
  int start = booking->start, end = start + booking->length, here = booking->building;
  int count = travel->building_count;
  if (booking->resource != day->resource) return invalid(clash_Problem_wrong_resource);
  if (start < 0 || end <= start || end > slot_count) return invalid(clash_Problem_bad_slot_range);
  if (travel->slots.size != (size_t)count * count) return invalid(clash_Problem_bad_travel_table);
  if (here >= count) return invalid(clash_Problem_unknown_building);

  for (int slot = start; slot < end; slot++) {
    if (is_booked(day, slot)) return conflict(clash_ConflictKind_overlap, slot);
  }
  if (booking->is_half_day && booking->length < 48) {
    return conflict(clash_ConflictKind_too_short_for_half_day, start);
  }

  int previous = previous_booked(day, start), next = next_booked(day, end);
  int from = previous >= 0 ? day->buildings.data[previous] : here;
  int to = next < slot_count ? day->buildings.data[next] : here;
  if (from >= count || to >= count) return invalid(clash_Problem_unknown_neighbour_building);
  for (int slot = start; slot < end; slot++) {
    if (is_rushed(travel, from, here, slot - previous - 1) ||
        is_rushed(travel, here, to, next - slot - 1)) {
      return conflict(clash_ConflictKind_missing_travel_buffer, slot);
    }
  }

  int total = 0;
  for (int slot = 0; slot < slot_count; slot++) total += is_booked(day, slot);
  for (int slot = start; slot < end; slot++) {
    if (++total > day->daily_cap) return conflict(clash_ConflictKind_daily_cap_exceeded, slot);
  }
  return no_conflict;
}

// A day as its slots, and a plain list of the bookings that haven't ended.
typedef struct {
  clash_Day slots;  // Only its resource, daily_cap, booked and buildings are used.
  clash_Booking live[slot_count];
  int count;
} Diary;

// Returns where the list has the booking that's named, or -1. Its slots may have been freed by hand.
static int find_live(const Diary *diary, const clash_Booking *named) {
  for (int at = 0; at < diary->count; at++) {
    const clash_Booking *live = &diary->live[at];
    if (live->id == named->id && live->start == named->start && live->length == named->length) return at;
  }
  return -1;
}

static bool is_all_booked(const clash_Day *day, const clash_Booking *booking) {
  for (int i = 0; i < booking->length; i++) {
    if (!is_booked(day, booking->start + i)) return false;
  }
  return true;
}

// Sets `at` to where the diary has the booking that's named, or else answers why it isn't held.
static clash_Answer model_find(const Diary *diary, const clash_Booking *named, int *at) {
  int start = named->start, end = start + named->length;
  if (named->resource != diary->slots.resource) return invalid(clash_Problem_wrong_resource);
  if (start < 0 || end <= start || end > slot_count) return invalid(clash_Problem_bad_slot_range);
  *at = find_live(diary, named);
  return *at >= 0 && is_all_booked(&diary->slots, named) ? no_conflict : invalid(clash_Problem_not_booked);
}

// Adds the booking if it's acceptable, which ends any other that had one of its slots.
static clash_Answer model_book(Diary *diary, const clash_Booking *added, const clash_TravelTable *travel) {
  clash_Answer answer = model_check(&diary->slots, added, travel);
  if (!is_accepted(answer)) return answer;

  for (int at = diary->count - 1; at >= 0; at--) {
    const clash_Booking *other = &diary->live[at];
    if (other->start < added->start + added->length && added->start < other->start + other->length) {
      diary->live[at] = diary->live[--diary->count];
    }
  }
  diary->live[diary->count++] = *added;
  mark_by_hand(&diary->slots, added->start, added->length, added->building);
  return answer;
}

static clash_Answer model_unbook(Diary *diary, const clash_Booking *named) {
  int at;
  clash_Answer answer = model_find(diary, named, &at);
  if (!is_accepted(answer)) return answer;

  free_by_hand(&diary->slots, named->start, named->length);
  diary->live[at] = diary->live[--diary->count];
  return answer;
}

// Answers whether there's time to get from one booked slot straight to the other.
static clash_Answer model_journey(const clash_Day *day, int previous, int next,
                                  const clash_TravelTable *travel) {
  int from = day->buildings.data[previous], to = day->buildings.data[next];
  if (from >= travel->building_count || to >= travel->building_count) {
    return invalid(clash_Problem_unknown_neighbour_building);
  }
  bool is_stranded = is_rushed(travel, from, to, next - previous - 1);
  return is_stranded ? conflict(clash_ConflictKind_strands_neighbours, next) : no_conflict;
}

// Moves the booking if it may. `landing` is `home` for a move within a day.
static clash_Answer model_move(Diary *home, const clash_Booking *named, Diary *landing,
                               const clash_Place *to, const clash_TravelTable *travel) {
  Diary rest = *home;
  clash_Answer answer = model_unbook(&rest, named);
  if (!is_accepted(answer)) return answer;

  clash_Booking moved = home->live[find_live(home, named)];
  moved.resource = to->resource, moved.building = to->building;
  moved.start = to->start, moved.length = to->length;
  answer = model_check(landing == home ? &rest.slots : &landing->slots, &moved, travel);
  if (!is_accepted(answer)) return answer;

  int previous = previous_booked(&rest.slots, named->start), next = next_booked(&rest.slots, named->start);
  bool stays_between = landing == home && previous < to->start && to->start < next;
  if (previous >= 0 && next < slot_count && !stays_between) {
    answer = model_journey(&rest.slots, previous, next, travel);
    if (!is_accepted(answer)) return answer;
  }

  *home = rest;
  return model_book(landing, &moved, travel);
}

static clash_Answer model_split(Diary *diary, const clash_Booking *named, int slot, uint32_t second_id) {
  int at;
  clash_Answer answer = model_find(diary, named, &at);
  if (!is_accepted(answer)) return answer;

  clash_Booking parts[] = {diary->live[at], diary->live[at]};
  parts[0].length = slot - parts[0].start;
  parts[1].id = second_id, parts[1].start = slot, parts[1].length -= parts[0].length;
  if (parts[0].length < 1 || parts[1].length < 1) return invalid(clash_Problem_bad_slot_range);
  for (int i = 0; i < 2; i++) {
    if (parts[i].is_half_day && parts[i].length < 48) {
      return conflict(clash_ConflictKind_too_short_for_half_day, parts[i].start);
    }
  }

  diary->live[at] = parts[0];
  diary->live[diary->count++] = parts[1];
  return answer;
}

#endif
