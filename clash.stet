// Checks a proposed booking against a resource's day, for a scheduling program in C.

// A panic would abort the calendar.
must not panic
must terminate
must be proved

import ./bitmap
import ./lemmas
import ./plain
import ./rules
import ./schedule {
  Answer, Bitmap, Booking, BookingId, Building, Conflict, ConflictKind, Day, Place, Problem, Slot,
  TravelTable, half_day_slots, slots_per_day,
}
import ./storage

// Returns the booking's first conflict, and the slot where it begins. It changes nothing, so call
// it as often as you like while a booking is dragged.
export inline simd fn check(day: Day, booking: Booking, travel: TravelTable) -> Answer {
  claim (result is :no_conflict) == rules.is_acceptable(day, booking, travel)
  claim rules.is_right_answer(day, booking, travel, result)
  claim same as plain.check
  claim never allocates
  claim never frees

  // Nothing here is vector code. `inline` saves a second call inside the function that C calls, and
  // `simd` adds a version with newer processors' bit instructions.
  check_among(day.booked, day, booking, travel)
}

// Checks the booking as if these were the day's booked slots, so that a move needn't copy the day.
inline fn check_among(booked: Bitmap, day: Day, booking: Booking, travel: TravelTable) -> Answer {
  spec seen = Day { ..day, booked }

  claim (result is :no_conflict) == rules.is_acceptable(seen, booking, travel)
  claim rules.is_right_answer(seen, booking, travel, result)
  claim result == plain.check(seen, booking, travel)

  if placement_problem(day, booking) is some(problem) { return :invalid(problem) }
  if travel_problem(travel, booking.building) is some(problem) { return :invalid(problem) }
  (start, end) = (booking.start, booking.start + booking.length)

  // One scan finds either an overlap or the next booking.
  next = bitmap.next_set(booked, start)
  if next < end { return conflict_at(:overlap, next) }

  if booking.is_half_day and end < start + half_day_slots {
    return conflict_at(:too_short_for_half_day, start)
  }

  // Travel lets the booking keep its slots up to here, and none if it starts too soon.
  var usable_until = slots_per_day
  if next < slots_per_day {
    to = day.buildings[next]
    if to >= travel.building_count { return :invalid(:unknown_neighbour_building) }
    if to != booking.building {
      usable_until = next - travel_time(travel, booking.building, to)
    }
  }

  if bitmap.previous_set(booked, start) is some(previous) {
    from = day.buildings[previous]
    if from >= travel.building_count { return :invalid(:unknown_neighbour_building) }
    if from != booking.building
        and start <= previous + travel_time(travel, from, booking.building) {
      usable_until = start
    }
  }

  // This is before `start` if the day is already over its cap, as when the cap was lowered.
  cap_reached = start + day.daily_cap - (slots_per_day - bitmap.count_clear(booked))

  // Testing for the usual answer first keeps the work of naming a conflict off its path.
  if end <= usable_until and end <= cap_reached { return :no_conflict }
  if end > usable_until {
    return conflict_at(:missing_travel_buffer, max(start, usable_until))
  }

  conflict_at(:daily_cap_exceeded, max(start, cap_reached))
}

// Checks the booking, and adds it to the day if the answer is no_conflict. That ends any booking
// whose slots it takes after they were freed by hand. Any other answer leaves the day as it was.
export fn book(edit day: Day, booking: Booking, travel: TravelTable) -> Answer {
  claim result == check(old day, booking, travel)
  claim if result is :no_conflict {
    rules.is_changed(old day, none, booking, day)
  } else {
    day == old day
  }

  // These three judge the day that's left, and not the test that the booking passed.
  claim if result is :no_conflict { rules.booked_total(day) <= day.daily_cap }
  claim if result is :no_conflict { rules.has_time_around(day, booking, travel) }
  claim if rules.is_travelable(old day, travel) { rules.is_travelable(day, travel) }
  claim never allocates
  claim never frees

  answer = check_by_call(day, booking, travel)
  if answer is :no_conflict {
    storage.add(edit day, booking)
    proof lemmas.adding_raises_total(old day, booking, day)
    proof lemmas.adding_keeps_travelable(old day, booking, day, travel)
  }

  answer
}

// Frees the whole of the day's booking that has this id, start and length, or else gives a problem
// and leaves the day as it was. The request's building and half-day flag are ignored.
export fn unbook(edit day: Day, booking: Booking) -> Problem? {
  claim (result is none) == (booking.resource == day.resource and rules.holds(old day, booking))
  claim if result is some(problem) {
    day == old day and problem == rules.why_not_held(day, booking)
  } else {
    rules.is_changed(old day, booking, none, day) and day.ids == old day.ids
  }

  claim never allocates
  claim never frees

  if naming_problem(day, booking) is some(problem) { return problem }
  storage.remove(edit day, booking)
  none
}

// Answers whether a booking can be moved or resized, and changes nothing. `booking` names one of
// the day's bookings, as it does for `unbook`. If the new place is on the same day, `other_day` has
// to be empty. Otherwise its first day is the one that the booking moves to, and mustn't be `day`
// itself. Any after the first are ignored. clash_drag.h has a safe way to call this and `move`.
export simd fn try_move(
  day: Day,
  booking: Booking,
  other_day: [Day],
  to: Place,
  travel: TravelTable,
) -> Answer {
  claim if booking.resource == day.resource and rules.holds(day, booking) {
    arrived = rules.as_moved(day, booking, to)
    landing = other_day.first() else plain.without(day, booking)
    if rules.is_acceptable(landing, arrived, travel) {
      staying = if other_day.is_empty() { some(arrived) } else { none }
      rules.is_right_for_neighbours(day, booking, staying, travel, result)
    } else {
      rules.is_right_answer(landing, arrived, travel, result)
    }
  } else {
    result == :invalid(rules.why_not_held(day, booking))
  }

  claim same as plain.try_move
  claim never allocates
  claim never frees

  if naming_problem(day, booking) is some(problem) { return :invalid(problem) }

  moved = moved_to(day, booking, to)
  answer = if other_day.is_empty() {
    var booked = day.booked
    bitmap.set_range(edit booked, booking.start, booking.start + booking.length, false)
    proof bitmap.same_slots_are_equal(booked, plain.without(day, booking).booked)
    check_among(booked, day, moved, travel)
  } else {
    check(other_day[0], moved, travel)
  }

  if answer is not :no_conflict { return answer }
  if neighbours_refusal(day, booking, other_day.is_empty(), to, travel) is some(refusal) {
    return refusal
  }

  :no_conflict
}

// Returns why the booking's old neighbours stop it from moving to a place that's acceptable, or
// none if they don't. If this returned no_conflict itself, a try would compile to more
// instructions.
inline fn neighbours_refusal(
  day: Day,
  booking: Booking,
  is_same_day: Bool,
  to: Place,
  travel: TravelTable,
) -> Answer? {
  require placement_problem(day, booking) is none

  // They meet if there are both, and the booking is no longer between them.
  end = booking.start + booking.length
  previous = try bitmap.previous_set(day.booked, booking.start)
  next = if end < slots_per_day { bitmap.next_set(day.booked, end) } else { slots_per_day }
  if next == slots_per_day { return none }
  if is_same_day and previous < to.start < next { return none }

  (earlier, later) = (day.buildings[previous], day.buildings[next])
  if max(earlier, later) >= travel.building_count { return :invalid(:unknown_neighbour_building) }
  if earlier == later or previous + travel_time(travel, earlier, later) < next { return none }
  conflict_at(:strands_neighbours, next)
}

// Gives the answer that `try_move` would, and moves the booking if that's no_conflict. Any other
// answer leaves both days as they were.
export fn move(
  edit day: Day,
  booking: Booking,
  edit other_day: [Day],
  to: Place,
  travel: TravelTable,
) -> Answer {
  spec arrived = rules.as_moved(old day, booking, to)

  claim result == try_move(old day, booking, old other_day, to, travel)
  claim if result is not :no_conflict {
    day == old day and other_day == old other_day
  } else if other_day.is_empty() {
    rules.is_changed(old day, booking, arrived, day)
  } else {
    rules.is_changed(old day, booking, none, day)
      and rules.is_changed((old other_day)[0], none, arrived, other_day[0])
      and other_day[1..] == (old other_day)[1..]
  }

  // These judge the days that are left, and not the tests that the move passed.
  claim if result is :no_conflict {
    landing = other_day.first() else day
    landing.resource == to.resource
      and rules.holds(landing, arrived)
      and not rules.is_too_short(arrived)
      and rules.booked_total(landing) <= landing.daily_cap
      and rules.has_time_around(landing, arrived, travel)
  }

  claim if rules.is_travelable(old day, travel) { rules.is_travelable(day, travel) }
  claim if not other_day.is_empty() and rules.is_travelable((old other_day)[0], travel) {
    rules.is_travelable(other_day[0], travel)
  }

  claim never allocates
  claim never frees

  answer = try_move(day, booking, other_day, to, travel)
  if answer is not :no_conflict { return answer }

  // The claims show that neither step can now be refused.
  moved = moved_to(day, booking, to)
  _ = unbook(edit day, booking)
  proof bitmap.same_slots_are_equal(day.booked, plain.without(old day, booking).booked)
  if other_day.is_empty() {
    _ = book(edit day, moved, travel)
    proof lemmas.moving_keeps_travelable(old day, booking, moved, day, travel)
  } else {
    _ = book(edit other_day[0], moved, travel)
    proof lemmas.moving_keeps_travelable(old day, booking, none, day, travel)
  }

  :no_conflict
}

// Splits one of the day's bookings in two, or else says why not and leaves the day as it was.
// `booking` names it, as it does for `unbook`. The first part keeps its id, and the second begins
// at slot `at` and has `second_id`. The parts of a half day are half days, so each needs 48 slots.
export fn split(edit day: Day, booking: Booking, at: Int, second_id: BookingId) -> Answer {
  claim rules.is_right_for_split(old day, booking, at, result)
  claim if result is :no_conflict {
    rules.is_split(old day, booking, at, second_id, day)
  } else {
    day == old day
  }

  // This judges the day that's left, and not the tests that the split passed.
  claim every other: Booking {
    if rules.holds_short_half_day(day, other) { rules.holds_short_half_day(old day, other) }
  }

  claim never allocates
  claim never frees

  if naming_problem(day, booking) is some(problem) { return :invalid(problem) }
  (start, end) = (booking.start, booking.start + booking.length)
  if not (start < at < end) { return :invalid(:bad_slot_range) }

  if storage.is_half_day(day, start) {
    if at < start + half_day_slots { return conflict_at(:too_short_for_half_day, start) }
    if end < at + half_day_slots { return conflict_at(:too_short_for_half_day, at) }
  }

  storage.split(edit day, booking, at, second_id)
  :no_conflict
}

// Returns the day's booking in its new place, with the half-day flag that the day remembers.
inline fn moved_to(day: Day, booking: Booking, to: Place) -> Booking {
  require placement_problem(day, booking) is none

  Booking {
    resource: to.resource,
    building: to.building,
    start: to.start,
    length: to.length,
    is_half_day: storage.is_half_day(day, booking.start),
    id: booking.id,
  }
}

// Returns why the request doesn't name one of the day's bookings, or none if it does.
inline fn naming_problem(day: Day, booking: Booking) -> Problem? {
  if placement_problem(day, booking) is some(problem) { return problem }
  if not storage.is_held(day, booking) { return :not_booked }
  none
}

// `simd` keeps this from being inlined into `book`. If it were, the build would keep no guards at
// all, and stet then writes a library that only links if its caller also compiles clash_rt.c.
simd fn check_by_call(day: Day, booking: Booking, travel: TravelTable) -> Answer {
  claim same as check

  check(day, booking, travel)
}

fn placement_problem(day: Day, booking: Booking) -> Problem? {
  if booking.resource != day.resource { return :wrong_resource }
  if not (0 <= booking.start < slots_per_day) { return :bad_slot_range }
  if not (1 <= booking.length <= slots_per_day) { return :bad_slot_range }
  if booking.start + booking.length > slots_per_day { return :bad_slot_range }
  none
}

fn travel_problem(travel: TravelTable, building: Building) -> Problem? {
  count = Int(travel.building_count)
  if travel.slots.size != count * count { return :bad_travel_table }
  if building >= count { return :unknown_building }
  none
}

// Returns the table's entry, which callers have to ignore if the two buildings are the same.
fn travel_time(travel: TravelTable, from: Building, to: Building) -> Int {
  require from < travel.building_count, travel_problem(travel, to) is none

  travel.slots[Int(from) * travel.building_count + to]
}

fn conflict_at(kind: ConflictKind, slot: Slot) -> Answer { :conflict(Conflict { kind, slot }) }
