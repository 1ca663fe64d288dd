// The terms in which clash.stet and proved.stet make their promises, taken from SPEC.md and
// README.md. None of this is built, and it calls none of the code that it judges. How a day records
// a booking is in storage.stet, and the steps towards the promises are there and in lemmas.stet.

import ./schedule {
  Answer, Bitmap, Booking, BookingId, Building, Conflict, Day, Place, Problem, TravelTable,
}
import ./storage { is_half_day_at, remembers }

// ---- Slots ----

pub spec fn has_slot(bits: Bitmap, slot: Int) -> Bool {
  0 <= slot < 288 and has_bit32(bits[slot / 32], slot % 32)
}

pub spec fn is_clear(bits: Bitmap, start: Int, end: Int) -> Bool {
  every slot in start..end { not has_slot(bits, slot) }
}

// The slot is the last one before `end` that's set.
pub spec fn is_previous(bits: Bitmap, slot: Int, end: Int) -> Bool {
  slot < end and has_slot(bits, slot) and is_clear(bits, slot + 1, end)
}

// The slot is the first one from `start` on that's set.
pub spec fn is_next(bits: Bitmap, slot: Int, start: Int) -> Bool {
  start <= slot and has_slot(bits, slot) and is_clear(bits, start, slot)
}

// The number of booked slots before `end`.
pub spec fn booked_before(booked: Bitmap, end: Int) -> Int {
  if end <= 0 {
    0
  } else {
    booked_before(booked, end - 1) + Int(has_slot(booked, end - 1))
  }
}

pub spec fn booked_total(day: Day) -> Int { booked_before(day.booked, 288) }

pub spec fn end_of(booking: Booking) -> Int { booking.start + booking.length }

pub spec fn covers(booking: Booking, slot: Int) -> Bool { booking.start <= slot < end_of(booking) }

pub spec fn is_inside_day(booking: Booking) -> Bool { 0 <= booking.start < end_of(booking) <= 288 }

pub spec fn share_a_slot(one: Booking, other: Booking) -> Bool {
  one.start < end_of(other) and other.start < end_of(one)
}

// ---- The answer to a check or a booking ----

// A gap of this many slots is too short to get from one building to the other.
spec fn is_rushed(travel: TravelTable, from: Building, to: Building, gap: Int) -> Bool {
  from != to and travel.slots.get(from * travel.building_count + to) is some(time) and gap < time
}

// At this slot of the booking, the resource can't yet have come from the neighbour before it.
spec fn is_too_soon(day: Day, booking: Booking, travel: TravelTable, slot: Int) -> Bool {
  any previous in 0..288 {
    is_previous(day.booked, previous, booking.start)
      and is_rushed(travel, day.buildings[previous], booking.building, slot - previous - 1)
  }
}

// At this slot of the booking, the resource must already have left for the neighbour after it.
spec fn is_too_late(day: Day, booking: Booking, travel: TravelTable, slot: Int) -> Bool {
  any next in 0..288 {
    is_next(day.booked, next, end_of(booking))
      and is_rushed(travel, booking.building, day.buildings[next], next - slot - 1)
  }
}

pub spec fn overlaps(day: Day, booking: Booking) -> Bool {
  not is_clear(day.booked, booking.start, end_of(booking))
}

pub spec fn is_too_short(booking: Booking) -> Bool { booking.is_half_day and booking.length < 48 }

pub spec fn lacks_buffer(day: Day, booking: Booking, travel: TravelTable) -> Bool {
  is_too_soon(day, booking, travel, booking.start)
    or is_too_late(day, booking, travel, end_of(booking) - 1)
}

pub spec fn exceeds_cap(day: Day, booking: Booking) -> Bool {
  booked_total(day) + booking.length > day.daily_cap
}

// The request makes sense, the booking breaks the conflict's rule and no earlier one, and the
// conflict's slot is the first of the booking's that breaks it.
spec fn is_first_conflict(
  day: Day,
  booking: Booking,
  travel: TravelTable,
  conflict: Conflict,
) -> Bool {
  slot = conflict.slot
  is_first_slot = slot == booking.start
  knows_neighbours = not has_problem(day, booking, travel, :unknown_neighbour_building)
  makes_sense(day, booking, travel) and covers(booking, slot) and match conflict.kind {
    :overlap => is_next(day.booked, slot, booking.start)
    :too_short_for_half_day =>
      not overlaps(day, booking) and is_too_short(booking) and is_first_slot
    :missing_travel_buffer => not overlaps(day, booking)
      and not is_too_short(booking)
      and knows_neighbours
      and if is_too_soon(day, booking, travel, booking.start) {
        is_first_slot
      } else {
        is_too_late(day, booking, travel, slot)
          and (is_first_slot or not is_too_late(day, booking, travel, slot - 1))
      }
    :daily_cap_exceeded => not overlaps(day, booking)
      and not is_too_short(booking)
      and knows_neighbours
      and not lacks_buffer(day, booking, travel)
      and booked_total(day) + (slot - booking.start) >= day.daily_cap
      and (is_first_slot or booked_total(day) + (slot - booking.start) == day.daily_cap)
    // Only a move can have this one.
    :strands_neighbours => false
  }
}

spec fn has_problem(day: Day, booking: Booking, travel: TravelTable, problem: Problem) -> Bool {
  count = Int(travel.building_count)
  match problem {
    :wrong_resource => booking.resource != day.resource
    :bad_slot_range => not is_inside_day(booking)
    :bad_travel_table => travel.slots.size != count * count
    :unknown_building => booking.building >= count
    :unknown_neighbour_building => any slot in 0..288 {
      (is_previous(day.booked, slot, booking.start) or is_next(day.booked, slot, end_of(booking)))
        and day.buildings[slot] >= count
    }
    // Only a cancellation, a move or a split can have this one.
    :not_booked => false
  }
}

// The request has none of the problems that are looked for before any conflict.
spec fn makes_sense(day: Day, booking: Booking, travel: TravelTable) -> Bool {
  every problem: Problem {
    problem is :unknown_neighbour_building or not has_problem(day, booking, travel, problem)
  }
}

// The request has the problem, and none that Problem lists before it. An unknown neighbour is found
// when travel is checked, so the two conflicts that are looked for before that come first too.
spec fn is_first_problem(
  day: Day,
  booking: Booking,
  travel: TravelTable,
  problem: Problem,
) -> Bool {
  has_problem(day, booking, travel, problem)
    and (every other: Problem {
      if has_problem(day, booking, travel, other) { Int(problem) <= Int(other) }
    })
    and if problem is :unknown_neighbour_building {
      not overlaps(day, booking) and not is_too_short(booking)
    }
}

pub spec fn is_acceptable(day: Day, booking: Booking, travel: TravelTable) -> Bool {
  (every problem: Problem { not has_problem(day, booking, travel, problem) })
    and not overlaps(day, booking)
    and not is_too_short(booking)
    and not lacks_buffer(day, booking, travel)
    and not exceeds_cap(day, booking)
}

pub spec fn is_right_answer(
  day: Day,
  booking: Booking,
  travel: TravelTable,
  answer: Answer,
) -> Bool {
  match answer {
    :no_conflict => is_acceptable(day, booking, travel)
    :conflict(conflict) => is_first_conflict(day, booking, travel, conflict)
    :invalid(problem) => is_first_problem(day, booking, travel, problem)
  }
}

// ---- Naming a booking, to cancel, move or split it ----

pub spec fn is_all_booked(day: Day, booking: Booking) -> Bool {
  every slot in booking.start..end_of(booking) { has_slot(day.booked, slot) }
}

// Only a booking that's held can be cancelled, moved or split.
pub spec fn holds(day: Day, booking: Booking) -> Bool {
  remembers(day, booking) and is_all_booked(day, booking)
}

// The first reason to refuse a request that doesn't name one of the day's bookings.
pub spec fn why_not_held(day: Day, booking: Booking) -> Problem {
  if booking.resource != day.resource {
    :wrong_resource
  } else if not is_inside_day(booking) {
    :bad_slot_range
  } else {
    :not_booked
  }
}

// A cancellation can't tell these two apart.
pub spec fn is_named_alike(one: Booking, other: Booking) -> Bool {
  one.id == other.id and one.start == other.start and one.length == other.length
}

// ---- The answer to a move or a split ----

// The day's booking in a new place, with its id and the half-day flag that the day remembers.
pub spec fn as_moved(day: Day, booking: Booking, to: Place) -> Booking {
  Booking {
    resource: to.resource,
    building: to.building,
    start: to.start,
    length: to.length,
    is_half_day: is_half_day_at(day, booking.start),
    id: booking.id,
  }
}

// These slots are the booking's neighbours, and it would no longer be between them. `staying` is
// the booking in its new place, or none if that's on another day.
spec fn would_meet(
  day: Day,
  booking: Booking,
  staying: Booking?,
  previous: Int,
  next: Int,
) -> Bool {
  is_previous(day.booked, previous, booking.start)
    and is_next(day.booked, next, end_of(booking))
    and not (staying is some(moved) and previous < moved.start and end_of(moved) <= next)
}

// The answer to a move whose new place is acceptable, so that only its old neighbours can stop it.
pub spec fn is_right_for_neighbours(
  day: Day,
  booking: Booking,
  staying: Booking?,
  travel: TravelTable,
  answer: Answer,
) -> Bool {
  (every previous in 0..288 {
    every next in 0..288 {
      if would_meet(day, booking, staying, previous, next) {
        (from, to) = (day.buildings[previous], day.buildings[next])
        if from >= travel.building_count or to >= travel.building_count {
          answer is :invalid(:unknown_neighbour_building)
        } else if is_rushed(travel, from, to, next - previous - 1) {
          answer is :conflict(found) and found.kind is :strands_neighbours and found.slot == next
        } else {
          answer is :no_conflict
        }
      }
    }
  })
    and (answer is :no_conflict or any previous in 0..288 {
      any next in 0..288 { would_meet(day, booking, staying, previous, next) }
    })
}

// The first reason to refuse a split, or no_conflict if there's none.
pub spec fn is_right_for_split(day: Day, booking: Booking, at: Int, answer: Answer) -> Bool {
  (first_length, second_length) = (at - booking.start, end_of(booking) - at)
  if booking.resource != day.resource or not holds(day, booking) {
    answer == :invalid(why_not_held(day, booking))
  } else if first_length < 1 or second_length < 1 {
    answer is :invalid(:bad_slot_range)
  } else if is_half_day_at(day, booking.start) and min(first_length, second_length) < 48 {
    answer is :conflict(found)
      and found.kind is :too_short_for_half_day
      and found.slot == if first_length < 48 { booking.start } else { at }
  } else {
    answer is :no_conflict
  }
}

// ---- What an accepted request does to a day ----

// `after` is `before` with one booking gone and one added in free slots, where either may be none.
// This is what booking, cancelling and moving each do to a day.
pub spec fn is_changed(before: Day, gone: Booking?, added: Booking?, after: Day) -> Bool {
  has_changed_slots(before, gone, added, after) and has_changed_bookings(before, gone, added, after)
}

// Every other slot is as it was, with its building and the flag of any booking that begins there.
pub spec fn has_changed_slots(before: Day, gone: Booking?, added: Booking?, after: Day) -> Bool {
  after.resource == before.resource
    and after.daily_cap == before.daily_cap
    and (every slot in 0..288 {
      stays = has_slot(before.booked, slot) and not (gone is some(one) and covers(one, slot))
      if added is some(one) and covers(one, slot) {
        not stays and has_slot(after.booked, slot) and after.buildings[slot] == one.building
      } else {
        has_slot(after.booked, slot) == stays and after.buildings[slot] == before.buildings[slot]
      }
    })
    and every slot in 0..288 {
      is_half_day_at(after, slot)
        == if added is some(one) and slot == one.start {
          one.is_half_day
        } else {
          is_half_day_at(before, slot)
        }
    }
}

// Every other booking that was held still is. One that wasn't held ends if the added one has any of
// its slots.
pub spec fn has_changed_bookings(before: Day, gone: Booking?, added: Booking?, after: Day) -> Bool {
  every other: Booking {
    is_gone = gone is some(one) and is_named_alike(other, one)
    is_added = added is some(one) and is_named_alike(other, one)
    is_ended = is_gone or (added is some(one) and share_a_slot(other, one))
    holds(after, other) == (is_added or (holds(before, other) and not is_gone))
      and remembers(after, other) == (is_added or (remembers(before, other) and not is_ended))
  }
}

// `other` names one of the two parts that a split makes of the booking.
pub spec fn is_part(other: Booking, booking: Booking, at: Int, second_id: BookingId) -> Bool {
  (other.id == booking.id and other.start == booking.start and end_of(other) == at)
    or (other.id == second_id and other.start == at and end_of(other) == end_of(booking))
}

// `after` is `before` with two parts in place of the booking, each with its half-day flag. Every
// other booking keeps its slots, its id and its flag. No slot is taken, freed or put in another
// building, so the day's journeys are as they were.
pub spec fn is_split(
  before: Day,
  booking: Booking,
  at: Int,
  second_id: BookingId,
  after: Day,
) -> Bool {
  after.resource == before.resource
    and after.daily_cap == before.daily_cap
    and after.booked == before.booked
    and after.buildings == before.buildings
    and has_split_bookings(before, booking, at, second_id, after)
    and every slot in 0..288 {
      is_half_day_at(after, slot)
        == is_half_day_at(before, if slot == at { booking.start } else { slot })
    }
}

pub spec fn has_split_bookings(
  before: Day,
  booking: Booking,
  at: Int,
  second_id: BookingId,
  after: Day,
) -> Bool {
  every other: Booking {
    is_gone = is_named_alike(other, booking)
    is_added = is_part(other, booking, at, second_id)
    holds(after, other) == (is_added or (holds(before, other) and not is_gone))
      and remembers(after, other) == (is_added or (remembers(before, other) and not is_gone))
  }
}

// ---- Judging the day that a request leaves ----

// The resource can get from each booked slot to the next in time.
pub spec fn is_travelable(day: Day, travel: TravelTable) -> Bool {
  every first in 0..288 {
    every second in 0..288 {
      if has_slot(day.booked, second) and is_previous(day.booked, first, second) {
        not is_rushed(travel, day.buildings[first], day.buildings[second], second - first - 1)
      }
    }
  }
}

// The table has both slots' buildings, and the resource can leave one and reach the other in time.
// It doesn't use is_rushed, so that a slip there can't hide from the claims that use this.
spec fn arrives_in_time(day: Day, travel: TravelTable, first: Int, second: Int) -> Bool {
  count = Int(travel.building_count)
  day.buildings.get(first) is some(from)
    and day.buildings.get(second) is some(to)
    and from < count
    and to < count
    and (from == to
      or (travel.slots.get(from * count + to) is some(time) and first + time < second))
}

// The day has this booking in it, with time for the journeys to it and from it.
pub spec fn has_time_around(day: Day, booking: Booking, travel: TravelTable) -> Bool {
  every slot in 0..288 {
    (if is_previous(day.booked, slot, booking.start) {
      arrives_in_time(day, travel, slot, booking.start)
    })
      and if is_next(day.booked, slot, end_of(booking)) {
        arrives_in_time(day, travel, end_of(booking) - 1, slot)
      }
  }
}

pub spec fn holds_short_half_day(day: Day, booking: Booking) -> Bool {
  holds(day, booking) and is_half_day_at(day, booking.start) and booking.length < 48
}
