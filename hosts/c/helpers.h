// What the tests in C share. None of it calls the library.
#ifndef HELPERS_H
#define HELPERS_H

#include "clash.h"
#include <string.h>

// ---- Days ----

static inline bool has_slot(const clash_U32Array9 *bits, int slot) {
  return bits->data[slot / 32] >> slot % 32 & 1;
}

static inline void set_slot(clash_U32Array9 *bits, int slot, bool value) {
  if (has_slot(bits, slot) != value) bits->data[slot / 32] ^= UINT32_C(1) << slot % 32;
}

static inline bool is_booked(const clash_Day *day, int slot) { return has_slot(&day->booked, slot); }

static inline void mark_by_hand(clash_Day *day, int start, int length, uint16_t building) {
  for (int slot = start; slot < start + length; slot++) {
    set_slot(&day->booked, slot, true);
    day->buildings.data[slot] = building;
  }
}

static inline void free_by_hand(clash_Day *day, int start, int length) {
  for (int slot = start; slot < start + length; slot++) set_slot(&day->booked, slot, false);
}

static inline bool has_same_slots(const clash_Day *a, const clash_Day *b) {
  return !memcmp(&a->booked, &b->booked, sizeof a->booked);
}

static inline bool is_same_day(const clash_Day *a, const clash_Day *b) {
  return a->resource == b->resource && a->daily_cap == b->daily_cap && has_same_slots(a, b) &&
         !memcmp(&a->buildings, &b->buildings, sizeof a->buildings) &&
         !memcmp(&a->first_slots, &b->first_slots, sizeof a->first_slots) &&
         !memcmp(&a->last_slots, &b->last_slots, sizeof a->last_slots) &&
         !memcmp(&a->ids, &b->ids, sizeof a->ids) &&
         !memcmp(&a->half_days, &b->half_days, sizeof a->half_days);
}

// ---- Answers ----

static inline bool is_accepted(clash_Answer answer) { return answer.kind == clash_Answer_no_conflict; }

static inline bool is_conflict(clash_Answer answer, clash_ConflictKind kind, int64_t slot) {
  return answer.kind == clash_Answer_conflict && answer.conflict.kind == kind &&
         answer.conflict.slot == slot;
}

static inline bool is_invalid(clash_Answer answer, clash_Problem problem) {
  return answer.kind == clash_Answer_invalid && answer.invalid == problem;
}

static inline bool is_same_answer(clash_Answer a, clash_Answer b) {
  if (b.kind == clash_Answer_invalid) return is_invalid(a, b.invalid);
  if (b.kind == clash_Answer_conflict) return is_conflict(a, b.conflict.kind, b.conflict.slot);
  return is_accepted(a) && is_accepted(b);
}

#endif
