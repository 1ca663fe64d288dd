// How a day records its bookings. The rest of the library decides, and this is all that writes.
//
// A booking's slots are set in `booked`, with its building in `buildings`. The caller may change
// those two by hand, so they can't say which bookings there are. The other four fields do:
// - Its first slot is set in `first_slots` and its last in `last_slots`, and none of its other
//   slots is set in either.
// - Its id is in `ids` and its half-day flag in `half_days`, both at its first slot. They stay
//   there when it ends, so whatever begins a booking has to write both.
//
// For example, a booking of slots 2 to 4 and another of slot 5 are recorded like this:
//
//   slot         0 1 2 3 4 5 6
//   booked       . . x x x x .
//   first_slots  . . x . . x .
//   last_slots   . . . . x x .
//
// A booking ends when its first slot is cleared. It may leave its last slot behind, which means
// nothing alone. A first slot that's left behind is a stray, and can do harm. If the day above had
// a stray at 1 and a last slot left at 6, just clearing its two bookings would make a false one of
// slots 1 to 6. No call makes a stray, but a day that an earlier release saved may have some.

import ./bitmap
import ./rules {
  covers, end_of, has_changed_bookings, has_changed_slots, has_slot, has_split_bookings, holds,
  is_changed, is_clear, is_inside_day, is_split, share_a_slot,
}
import ./schedule { Bitmap, Booking, BookingId, Day, Slot, slots_per_day }

// The day has a booking with this id, start and length that hasn't ended, though its slots may have
// been freed by hand. This and the next are all that the rules know of the record.
pub spec fn remembers(day: Day, booking: Booking) -> Bool {
  is_inside_day(booking)
    and day.ids[booking.start] == booking.id
    and every slot in booking.start..end_of(booking) {
      has_slot(day.first_slots, slot) == (slot == booking.start)
        and has_slot(day.last_slots, slot) == (slot == end_of(booking) - 1)
    }
}

// If a booking begins at this slot, it was accepted as a half day.
pub spec fn is_half_day_at(day: Day, slot: Int) -> Bool { has_slot(day.half_days, slot) }

// Returns whether the day has a booking with this id, start and length, with all its slots booked.
pub inline fn is_held(day: Day, booking: Booking) -> Bool {
  proved require is_inside_day(booking)
  claim result == holds(day, booking)

  (first, last) = (booking.start, booking.start + booking.length - 1)
  day.ids[first] == booking.id
    and bitmap.is_all_set(day.booked, first, last + 1)
    and bitmap.is_set(day.first_slots, first)
    and (first == last or bitmap.next_set(day.first_slots, first + 1) > last)
    and bitmap.next_set(day.last_slots, first) == last
}

// Returns whether the booking that begins at this slot was accepted as a half day.
pub inline fn is_half_day(day: Day, start: Slot) -> Bool {
  claim result == is_half_day_at(day, start)

  bitmap.is_set(day.half_days, start)
}

// Adds a booking in free slots. That ends any that had one of them before it was freed by hand.
pub inline fn add(edit day: Day, booking: Booking) {
  proved require is_inside_day(booking), is_clear(day.booked, booking.start, end_of(booking))
  claim is_changed(old day, none, booking, day)

  // A booking that began earlier and reached this one leaves no stray.
  claim has_none_open_at(day, booking.start)

  (start, end) = (booking.start, booking.start + booking.length)
  bitmap.set_range(edit day.booked, start, end, true)
  day.buildings[start..end].fill(booking.building)
  end_bookings_in(edit day.first_slots, edit day.last_slots, start, end)
  begin_booking(edit day, start, booking.id, booking.is_half_day)
  bitmap.set_slot(edit day.last_slots, end - 1, true)
  proof adding_ends_others(old day, booking, day)
}

// Ends a booking that's held, and frees its slots.
pub inline fn remove(edit day: Day, booking: Booking) {
  proved require holds(day, booking)
  claim is_changed(old day, booking, none, day) and day.ids == old day.ids

  (start, end) = (booking.start, booking.start + booking.length)
  bitmap.set_range(edit day.booked, start, end, false)
  end_bookings_in(edit day.first_slots, edit day.last_slots, start, end)
  proof removing_ends_one(old day, booking, day)
}

// Makes a booking that's held stop short of slot `at`, and a second one begin there.
pub inline fn split(edit day: Day, booking: Booking, at: Slot, second_id: BookingId) {
  proved require holds(day, booking), booking.start < at < end_of(booking)
  claim is_split(old day, booking, at, second_id, day)

  bitmap.set_slot(edit day.last_slots, at - 1, true)
  begin_booking(edit day, at, second_id, is_half_day(day, booking.start))
  proof splitting_replaces_one(old day, booking, at, second_id, day)
}

inline fn begin_booking(edit day: Day, start: Slot, id: BookingId, is_half_day: Bool) {
  bitmap.set_slot(edit day.first_slots, start, true)
  day.ids[start] = id
  bitmap.set_slot(edit day.half_days, start, is_half_day)
}

// Ends every booking that has any slot from `start` up to `end`.
inline fn end_bookings_in(
  edit first_slots: Bitmap,
  edit last_slots: Bitmap,
  start: Slot,
  end: Int,
) {
  require start < end <= slots_per_day
  claim every slot in 0..slots_per_day {
    is_inside = start <= slot < end
    is_open = slot < start and is_clear(old last_slots, slot, start)
    has_slot(first_slots, slot) == (has_slot(old first_slots, slot) and not (is_inside or is_open))
      and has_slot(last_slots, slot) == (has_slot(old last_slots, slot) and not is_inside)
  }

  // A first slot with no last slot between it and `start` is a stray, or begins a booking that
  // reaches into the range. Either would pair up with a last slot beyond the range once that's
  // clear.
  from = if bitmap.previous_set(last_slots, start) is some(last) { last + 1 } else { 0 }
  bitmap.set_range(edit first_slots, from, end, false)
  bitmap.set_range(edit last_slots, start, end, false)
}

// The rest of this file is steps towards the claims above.

spec fn has_none_open_at(day: Day, slot: Int) -> Bool {
  every first in 0..288 { not is_open_at(day, first, slot) }
}

// `first` is a first slot before `slot`, and has no last slot before `slot` to go with it.
spec fn is_open_at(day: Day, first: Int, slot: Int) -> Bool {
  first < slot and has_slot(day.first_slots, first) and is_clear(day.last_slots, first, slot)
}

// Outside the booking's slots, the two days have the same first slots, last slots and ids, except
// that `after` may have lost first slots that were open at the booking's start.
spec fn is_same_elsewhere(before: Day, booking: Booking, after: Day) -> Bool {
  every slot in 0..288 {
    if not covers(booking, slot) {
      (has_slot(after.first_slots, slot) == has_slot(before.first_slots, slot)
          or is_open_at(before, slot, booking.start))
        and has_slot(after.last_slots, slot) == has_slot(before.last_slots, slot)
        and after.ids[slot] == before.ids[slot]
    }
  }
}

proof fn others_are_remembered(before: Day, booking: Booking, after: Day) {
  require is_inside_day(booking), is_same_elsewhere(before, booking, after)
  claim every other: Booking {
    if not share_a_slot(other, booking) { remembers(after, other) == remembers(before, other) }
  }
}

proof fn adding_ends_others(before: Day, booking: Booking, after: Day) {
  require remembers(after, booking), is_same_elsewhere(before, booking, after)
  require has_changed_slots(before, none, booking, after)
  claim has_changed_bookings(before, none, booking, after)

  // A booking that the new one ends wasn't held, since the first slot that they share was free.
  prove every other: Booking {
    if share_a_slot(other, booking) { not holds(before, other) }
  }

  others_are_remembered(before, booking, after)
}

proof fn removing_ends_one(before: Day, booking: Booking, after: Day) {
  require remembers(before, booking), is_same_elsewhere(before, booking, after)
  require has_changed_slots(before, booking, none, after)
  require is_clear(after.first_slots, booking.start, end_of(booking))
  require has_none_open_at(after, booking.start)
  claim has_changed_bookings(before, booking, none, after)

  others_are_remembered(before, booking, after)
}

proof fn splitting_replaces_one(
  before: Day,
  booking: Booking,
  at: Int,
  second_id: BookingId,
  after: Day,
) {
  require holds(before, booking), booking.start < at < end_of(booking)
  require remembers(after, Booking { ..booking, length: at - booking.start })
  require remembers(after, Booking {
    ..booking,
    id: second_id,
    start: at,
    length: end_of(booking) - at,
  })

  require after.booked == before.booked, is_same_elsewhere(before, booking, after)
  claim has_split_bookings(before, booking, at, second_id, after)

  others_are_remembered(before, booking, after)
}
