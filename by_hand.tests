// Days whose slots are freed or marked by hand between requests.

import ./clash { book, check, move, split, try_move, unbook }
import ./helpers {
  accept, book_anyway, booking_in, conflict, day_with, drop, half_day_in, loaded, mark_by_hand,
  numbered, place, shift, three_buildings, two_buildings,
}
import ./schedule { Booking, Day }

fn free_by_hand(edit day: Day, start: Int, length: Int) {
  for slot in start..start + length { day.booked[slot / 32] &= ~(u32(1) << (slot % 32)) }
}

// The booking can't be cancelled, moved or split, and trying to changes nothing.
fn expect_not_booked(before: Day, booking: Booking) {
  var day = before, no_other_day = List<Day>()
  to = place(200, booking.length)
  expect unbook(edit day, booking) == :not_booked
  expect try_move(day, booking, [], to, three_buildings()) == :invalid(:not_booked)
  expect move(edit day, booking, edit no_other_day, to, three_buildings()) == :invalid(:not_booked)
  expect split(edit day, booking, booking.start + booking.length / 2, 9) == :invalid(:not_booked)
  expect day == before
}

test "slots that are filled in by hand count in a check, and can't be cancelled" {
  var day = day_with([booking_in(1, 10, 10)])
  expect unbook(edit day, numbered(0, 10, 10)) == :not_booked
  expect check(day, booking_in(0, 22, 2), two_buildings()) == conflict(:missing_travel_buffer, 22)
  expect book(edit day, numbered(4, 24, 2), two_buildings()) == :no_conflict
  expect unbook(edit day, numbered(4, 24, 2)) is none
  expect day.booked == day_with([booking_in(1, 10, 10)]).booked
}

test "slots that are filled in by hand don't bring a cancelled booking back" {
  var day = day_with([])
  expect book(edit day, numbered(1, 108, 12), two_buildings()) == :no_conflict
  expect unbook(edit day, numbered(1, 108, 12)) is none
  mark_by_hand(edit day, 108, 12)
  expect unbook(edit day, numbered(1, 108, 12)) == :not_booked
}

test "a booking that was freed by hand has no hold on the next one in its slots" {
  var day = day_with([])
  expect book(edit day, numbered(1, 108, 12), two_buildings()) == :no_conflict
  free_by_hand(edit day, 108, 12)
  expect unbook(edit day, numbered(1, 108, 12)) == :not_booked

  (start, length) = each((108, 6), (110, 4), (114, 6), (100, 30))
  expect book(edit day, numbered(1, start, length), two_buildings()) == :no_conflict
  expect unbook(edit day, numbered(1, 108, 12)) == :not_booked
  expect unbook(edit day, numbered(1, start, length)) is none
}

test "a booking with a slot that was freed by hand can't be split" {
  var day = loaded([numbered(1, 100, 20)])
  free_by_hand(edit day, 119, 1)
  expect_not_booked(day, numbered(1, 100, 20))
}

test "the start of one ended booking and the end of another don't make a booking" {
  var day = loaded([numbered(1, 100, 10), numbered(2, 130, 10)])
  free_by_hand(edit day, 0, 288)
  accept(edit day, [numbered(3, 105, 30)])
  expect unbook(edit day, numbered(3, 105, 30)) is none

  mark_by_hand(edit day, 96, 48)
  for booking in [numbered(1, 100, 40), numbered(1, 100, 10), numbered(2, 130, 10)] {
    expect_not_booked(day, booking)
  }

  expect day.booked == day_with([booking_in(0, 96, 48)]).booked
}

test "a booking ends for good when another is accepted in the middle of it" {
  var day = loaded([numbered(1, 0, 288)])
  free_by_hand(edit day, 160, 2)
  accept(edit day, [numbered(2, 160, 2)])
  expect unbook(edit day, numbered(2, 160, 2)) is none

  mark_by_hand(edit day, 160, 2)
  expect_not_booked(day, numbered(1, 0, 288))
  expect day.booked == day_with([booking_in(0, 0, 288)]).booked
}

test "a booking ends for good when another is moved into the middle of it" {
  (visitor, to) = (numbered(2, 160, 2), place(160, 2))
  var days = [loaded([numbered(1, 0, 288)]), loaded([visitor])]
  free_by_hand(edit days[0], 160, 2)
  expect move(edit days[1], visitor, edit days[..1], to, three_buildings()) == :no_conflict
  expect move(edit days[0], visitor, edit days[1..], to, three_buildings()) == :no_conflict

  mark_by_hand(edit days[0], 160, 2)
  expect_not_booked(days[0], numbered(1, 0, 288))
  expect days[0].booked == day_with([booking_in(0, 0, 288)]).booked
}

test "ending a booking frees none of its other slots, and spares the bookings that touch it" {
  var day = loaded([numbered(1, 90, 10), numbered(2, 100, 10), numbered(3, 110, 10)])
  free_by_hand(edit day, 103, 2)
  accept(edit day, [numbered(4, 103, 2)])
  expect_not_booked(day, numbered(2, 100, 10))

  for booking in [numbered(1, 90, 10), numbered(3, 110, 10), numbered(4, 103, 2)] {
    expect unbook(edit day, booking) is none
  }

  expect day.booked == day_with([booking_in(0, 100, 3), booking_in(0, 105, 5)]).booked
}

test "a booking that hasn't ended is held whenever its slots are booked, and a refusal ends none" {
  var day = loaded([numbered(1, 108, 12)])
  free_by_hand(edit day, 108, 12)
  expect_not_booked(day, numbered(1, 108, 12))
  expect book(edit day, Booking { ..half_day_in(0, 108, 12), id: 2 }, three_buildings())
    == conflict(:too_short_for_half_day, 108)

  mark_by_hand(edit day, 96, 48)
  expect unbook(edit day, numbered(1, 108, 12)) is none
  expect day.booked == day_with([booking_in(0, 96, 12), booking_in(0, 120, 24)]).booked
}

test "a closure that's booked can't be holed by a late cancellation" {
  (lecture, closure) = (numbered(1, 108, 12), numbered(9, 96, 48))
  var day = day_with([], daily_cap: 12)
  accept(edit day, [lecture])
  before = day
  expect book_anyway(edit day, closure) == conflict(:overlap, 108)
  expect day == before

  free_by_hand(edit day, 108, 12)
  expect book_anyway(edit day, closure) == :no_conflict
  expect_not_booked(day, lecture)
  expect check(day, lecture, three_buildings()) == conflict(:overlap, 108)
  expect unbook(edit day, closure) is none
  expect day.booked == day_with([]).booked
}

test "a closure counts towards the cap, and its building counts for travel" {
  var day = day_with([], daily_cap: 60)
  expect book_anyway(edit day, numbered(9, 96, 48)) == :no_conflict
  expect check(day, booking_in(1, 146, 6), three_buildings())
    == conflict(:missing_travel_buffer, 146)
  expect check(day, booking_in(1, 147, 13), three_buildings()) == conflict(:daily_cap_exceeded, 159)
  expect check(day, booking_in(1, 147, 12), three_buildings()) == :no_conflict
}

test "a building that's changed by hand counts at that end of the booking, which is still held" {
  var day = loaded([numbered(1, 100, 10)])
  day.buildings[109] = 2
  expect check(day, booking_in(0, 121, 2), three_buildings())
    == conflict(:missing_travel_buffer, 121)
  expect check(day, booking_in(0, 122, 2), three_buildings()) == :no_conflict
  expect check(day, booking_in(0, 98, 2), three_buildings()) == :no_conflict
  expect unbook(edit day, numbered(1, 100, 10)) is none
  expect day.booked == day_with([]).booked
}

test "the slots that an ended booking leaves behind are still a neighbour" {
  var day = loaded([numbered(1, 100, 10, 1)])
  free_by_hand(edit day, 100, 2)
  accept(edit day, [numbered(2, 100, 2, 1)])
  expect unbook(edit day, numbered(2, 100, 2)) is none
  expect day.booked == day_with([booking_in(1, 102, 8)]).booked
  expect check(day, booking_in(0, 98, 2), three_buildings()) == conflict(:missing_travel_buffer, 99)
  expect check(day, booking_in(0, 97, 2), three_buildings()) == :no_conflict
  expect shift(edit day, numbered(1, 100, 10), place(200, 10)) == :invalid(:not_booked)
}

test "a move that's refused for its old neighbours ends nothing where it would have landed" {
  stop = numbered(2, 113, 2, 1)
  var day = day_with([]), other = [loaded([numbered(4, 50, 12)])]
  accept(edit day, [numbered(1, 100, 10), stop, numbered(3, 116, 10, 2)])
  free_by_hand(edit other[0], 50, 12)
  expect drop(edit day, stop, edit other, place(54, 2, 1)) == conflict(:strands_neighbours, 116)

  mark_by_hand(edit other[0], 50, 12)
  expect unbook(edit other[0], numbered(4, 50, 12)) is none
  expect other[0].booked == day_with([]).booked
}

test "one part of a split ends without the other" {
  var day = loaded([numbered(1, 108, 24)])
  expect split(edit day, numbered(1, 108, 24), 120, 2) == :no_conflict
  free_by_hand(edit day, 120, 2)
  accept(edit day, [numbered(3, 120, 2)])
  expect unbook(edit day, numbered(2, 120, 12)) == :not_booked
  expect unbook(edit day, numbered(1, 108, 12)) is none
  expect day.booked == day_with([booking_in(0, 120, 12)]).booked
}

test "a half day that's freed and marked again is still a half day" {
  var day = loaded([Booking { ..half_day_in(0, 96, 48), id: 5 }])
  free_by_hand(edit day, 96, 48)
  mark_by_hand(edit day, 96, 48)
  expect shift(edit day, numbered(5, 96, 48), place(96, 47))
    == conflict(:too_short_for_half_day, 96)
}

test "a booking that's moved within its day ends those that it lands on, and no others" {
  var day =
    loaded([numbered(1, 10, 20), numbered(2, 30, 20), numbered(3, 50, 20), numbered(4, 70, 5)])
  var no_other_day = List<Day>()
  free_by_hand(edit day, 10, 60)
  expect move(edit day, numbered(4, 70, 5), edit no_other_day, place(49, 5), three_buildings())
    == :no_conflict
  expect unbook(edit day, numbered(4, 49, 5)) is none

  mark_by_hand(edit day, 0, 288)
  for booking in [numbered(2, 30, 20), numbered(3, 50, 20), numbered(2, 30, 40)] {
    expect_not_booked(day, booking)
  }

  expect unbook(edit day, numbered(1, 10, 20)) is none
}

test "stray first slots in a day that an earlier release saved don't become a booking" {
  // Bookings at 90+20, 100+10 and 130+10 were each freed by hand, and then 105+30 was accepted.
  var day = loaded([numbered(3, 105, 30)])
  day.first_slots = day_with([90, 100, 105].map(slot => booking_in(0, slot, 1))).booked
  day.last_slots = day_with([134, 139].map(slot => booking_in(0, slot, 1))).booked
  expect unbook(edit day, numbered(3, 105, 30)) is none

  mark_by_hand(edit day, 0, 288)
  for booking in [numbered(0, 90, 50), numbered(0, 100, 40)] { expect_not_booked(day, booking) }
}
