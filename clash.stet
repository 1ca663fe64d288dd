// Checks a proposed booking against a resource's day, for a scheduling program in C.

// A panic would abort the calendar.
must not panic
must terminate
must be proved

import ./bitmap
import ./plain
import ./rules
import ./schedule {
  Answer, Booking, Building, Conflict, ConflictKind, Day, Problem, Slot, TravelTable,
  half_day_slots, slots_per_day,
}

// Returns the booking's first conflict, and the slot where it begins. It changes nothing, so call
// it as often as you like while a booking is dragged.
export fn check(day: Day, booking: Booking, travel: TravelTable) -> Answer {
  claim (result is :no_conflict) == rules.is_acceptable(day, booking, travel)
  claim if result is :conflict(conflict) { rules.is_first_conflict(day, booking, travel, conflict) }
  claim if result is :invalid(problem) { rules.has_problem(day, booking, travel, problem) }
  claim same as plain.check
  claim never allocates
  claim never frees

  if placement_problem(day, booking) is some(problem) { return :invalid(problem) }
  if travel_problem(travel, booking.building) is some(problem) { return :invalid(problem) }

  // One scan finds either an overlap or the next booking.
  next = bitmap.first_booked(day.booked, booking.start)
  if next is some(slot) and slot < booking.start + booking.length {
    return conflict_at(:overlap, slot)
  }

  if booking.is_half_day and booking.length < half_day_slots {
    return conflict_at(:too_short_for_half_day, booking.start)
  }

  // The booking may use the slots from `arrival` up to `departure`.
  var arrival = 0, departure = slots_per_day
  if bitmap.last_booked(day.booked, booking.start) is some(slot) {
    from = day.buildings[slot]
    if from >= travel.building_count { return :invalid(:unknown_neighbour_building) }
    arrival = slot + 1 + travel_time(travel, from, booking.building)
  }

  if next is some(slot) {
    to = day.buildings[slot]
    if to >= travel.building_count { return :invalid(:unknown_neighbour_building) }
    departure = slot - travel_time(travel, booking.building, to)
  }

  if booking.start < arrival { return conflict_at(:missing_travel_buffer, booking.start) }
  if booking.start + booking.length > departure {
    return conflict_at(:missing_travel_buffer, max(booking.start, departure))
  }

  // A day may already be over its cap, if the cap was lowered.
  slots_left = max(day.daily_cap - bitmap.count_booked(day.booked), 0)
  if booking.length > slots_left {
    return conflict_at(:daily_cap_exceeded, booking.start + slots_left)
  }

  :no_conflict
}

// Checks the booking, and adds it to the day if the answer is no_conflict. Any other answer leaves
// the day as it was.
export fn book(edit day: Day, booking: Booking, travel: TravelTable) -> Answer {
  claim result == check(old day, booking, travel)
  claim if result is :no_conflict { rules.is_added(old day, booking, day) } else { day == old day }

  // These two judge the day that's left, and not the test that the booking passed.
  claim if result is :no_conflict { rules.booked_total(day) <= day.daily_cap }
  claim if rules.is_travelable(old day, travel) { rules.is_travelable(day, travel) }
  claim never allocates
  claim never frees

  answer = check(day, booking, travel)
  if answer is :no_conflict {
    end = booking.start + booking.length
    bitmap.set_range(edit day.booked, booking.start, end, true)
    day.buildings[booking.start..end].fill(booking.building)
    proof rules.adding_raises_total(old day, booking, day)
    proof rules.adding_keeps_travelable(old day, booking, day, travel)
  }

  answer
}

// Frees the booking's slots, whoever holds them. Call it on a copy of the day when a drag picks up
// an existing booking, so that the booking doesn't clash with itself. A problem leaves the day as
// it was.
export fn unbook(edit day: Day, booking: Booking) -> Problem? {
  claim (result is none) == (booking.resource == day.resource and rules.is_inside_day(booking))
  claim day == Day { ..old day, booked: day.booked }
  claim every slot in 0..slots_per_day {
    rules.has_slot(day.booked, slot)
      == (rules.has_slot(old day.booked, slot)
        and not (result is none and rules.covers(booking, slot)))
  }

  claim never allocates
  claim never frees

  if placement_problem(day, booking) is some(problem) { return problem }
  bitmap.set_range(edit day.booked, booking.start, booking.start + booking.length, false)
  none
}

fn placement_problem(day: Day, booking: Booking) -> Problem? {
  if booking.resource != day.resource { return :wrong_resource }
  if booking.start < 0 or not (1 <= booking.length <= slots_per_day - booking.start) {
    return :bad_slot_range
  }

  none
}

fn travel_problem(travel: TravelTable, building: Building) -> Problem? {
  count = Int(travel.building_count)
  if travel.slots.size != count * count { return :bad_travel_table }
  if building >= count { return :unknown_building }
  none
}

fn travel_time(travel: TravelTable, from: Building, to: Building) -> Int {
  require from < travel.building_count, travel_problem(travel, to) is none

  if from == to { 0 } else { travel.slots[Int(from) * travel.building_count + to] }
}

fn conflict_at(kind: ConflictKind, slot: Slot) -> Answer { :conflict(Conflict { kind, slot }) }
