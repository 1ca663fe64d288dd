// The clash check, one slot at a time. It's the reference for the word-at-a-time check, so it's
// written to be obvious, and shares no code with that one.

import ./rules { booked_before, covers, has_slot, holds, is_clear, is_next, is_previous }
import ./schedule {
  Answer, Bitmap, Booking, Conflict, Day, Place, Slot, TravelTable, half_day_slots, slots_per_day,
}

pub fn check(day: Day, booking: Booking, travel: TravelTable) -> Answer {
  count = Int(travel.building_count)
  if booking.resource != day.resource { return :invalid(:wrong_resource) }
  if booking.start < 0 or booking.length < 1 or booking.length > slots_per_day - booking.start {
    return :invalid(:bad_slot_range)
  }

  if travel.slots.size != count * count { return :invalid(:bad_travel_table) }
  if booking.building >= count { return :invalid(:unknown_building) }

  start = booking.start
  end = start + booking.length
  if next_set(day.booked, start) is some(slot) and slot < end {
    return :conflict(Conflict { kind: :overlap, slot })
  }

  if booking.is_half_day and booking.length < half_day_slots {
    return :conflict(Conflict { kind: :too_short_for_half_day, slot: start })
  }

  // The booking may use the slots from `arrival` up to `departure`.
  var arrival = 0, departure = slots_per_day
  if previous_set(day.booked, start) is some(previous) {
    from = day.buildings[previous]
    if from >= count { return :invalid(:unknown_neighbour_building) }
    if from != booking.building {
      arrival = previous + 1 + travel.slots[from * count + booking.building]
    }
  }

  if next_set(day.booked, start) is some(next) {
    to = day.buildings[next]
    if to >= count { return :invalid(:unknown_neighbour_building) }
    if to != booking.building {
      departure = next - travel.slots[booking.building * count + to]
    }
  }

  for slot in start..end {
    if slot < arrival or slot >= departure {
      return :conflict(Conflict { kind: :missing_travel_buffer, slot })
    }
  }

  var total = count_set(day.booked)
  for slot in start..end {
    total += 1
    if total > day.daily_cap {
      return :conflict(Conflict { kind: :daily_cap_exceeded, slot })
    }
  }

  :no_conflict
}

pub fn try_move(
  day: Day,
  booking: Booking,
  other_day: [Day],
  to: Place,
  travel: TravelTable,
) -> Answer {
  if booking.resource != day.resource { return :invalid(:wrong_resource) }
  if booking.start < 0 or booking.length < 1 or booking.length > slots_per_day - booking.start {
    return :invalid(:bad_slot_range)
  }

  if not has_booking(day, booking) { return :invalid(:not_booked) }

  moved = Booking {
    resource: to.resource,
    building: to.building,
    start: to.start,
    length: to.length,
    is_half_day: is_set(day.half_days, booking.start),
    id: booking.id,
  }

  rest = without(day, booking)
  answer = check(other_day.first() else rest, moved, travel)
  if answer is not :no_conflict { return answer }

  previous = previous_set(rest.booked, booking.start) else return :no_conflict
  next = next_set(rest.booked, booking.start) else return :no_conflict
  if other_day.is_empty() and previous < to.start and to.start + to.length <= next {
    return :no_conflict
  }

  count = Int(travel.building_count)
  (earlier, later) = (day.buildings[previous], day.buildings[next])
  if earlier >= count or later >= count { return :invalid(:unknown_neighbour_building) }
  gap = next - previous - 1
  if earlier != later and gap < travel.slots[earlier * count + later] {
    return :conflict(Conflict { kind: :strands_neighbours, slot: next })
  }

  :no_conflict
}

fn has_booking(day: Day, booking: Booking) -> Bool {
  require 0 <= booking.start and 1 <= booking.length <= slots_per_day - booking.start
  claim result == holds(day, booking)

  (first, last) = (booking.start, booking.start + booking.length - 1)
  for slot in first..last + 1 {
    if not is_set(day.booked, slot) { return false }
    if is_set(day.first_slots, slot) != (slot == first) { return false }
    if is_set(day.last_slots, slot) != (slot == last) { return false }
  }

  day.ids[first] == booking.id
}

// Returns the day with the booking's slots free.
pub fn without(day: Day, booking: Booking) -> Day {
  require 0 <= booking.start and 1 <= booking.length <= slots_per_day - booking.start
  claim result == Day { ..day, booked: result.booked }
  claim every slot in 0..slots_per_day {
    has_slot(result.booked, slot) == (has_slot(day.booked, slot) and not covers(booking, slot))
  }

  var booked = day.booked
  for slot in booking.start..booking.start + booking.length {
    invariant every other in 0..slots_per_day {
      has_slot(booked, other)
        == (has_slot(day.booked, other) and not (booking.start <= other < slot))
    }

    booked[slot / 32] &= ~(u32(1) << (slot % 32))
  }

  Day { ..day, booked }
}

// Returns the first slot from `start` on that's set.
pub fn next_set(bits: Bitmap, start: Slot) -> Slot? {
  claim match result {
    some(slot) => is_next(bits, slot, start)
    none => is_clear(bits, start, slots_per_day)
  }

  for slot in start..slots_per_day {
    if is_set(bits, slot) { return slot }
  }

  none
}

// Returns the last slot before `end` that's set.
pub fn previous_set(bits: Bitmap, end: Slot) -> Slot? {
  claim match result {
    some(slot) => is_previous(bits, slot, end)
    none => is_clear(bits, 0, end)
  }

  for slot in reverse 0..end {
    if is_set(bits, slot) { return slot }
  }

  none
}

pub fn count_set(bits: Bitmap) -> Int {
  claim result == booked_before(bits, slots_per_day)

  var count = 0
  for slot in 0..slots_per_day {
    if is_set(bits, slot) { count += 1 }
  }

  count
}

fn is_set(bits: Bitmap, slot: Slot) -> Bool { (bits[slot / 32] >> (slot % 32)) & 1 == 1 }
