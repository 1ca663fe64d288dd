import ./clash { check, try_move, unbook }
import ./helpers {
  accept, booking_in, campus, conflict, day_with, drop, half_day_in, loaded, numbered, place,
  projector, shift, three_buildings, two_buildings,
}
import ./plain
import ./schedule { Booking, Building, Day, Slot, TravelTable }

test "a booking moves over its own slots, which don't count against the cap" {
  var day = day_with([], daily_cap: 12)
  accept(edit day, [numbered(1, 108, 12)])
  expect shift(edit day, numbered(1, 108, 12), place(114, 12)) == :no_conflict
  expect day.booked == day_with([booking_in(0, 114, 12)]).booked
  expect shift(edit day, numbered(1, 108, 12), place(114, 12)) == :invalid(:not_booked)
  expect unbook(edit day, numbered(1, 108, 12)) == :not_booked
  expect shift(edit day, numbered(1, 114, 12), place(114, 13)) == conflict(:daily_cap_exceeded, 126)
  expect unbook(edit day, numbered(1, 114, 12)) is none
}

test "the new place is checked as a new booking would be, and may be in another building" {
  booking = numbered(1, 108, 12)
  var day = day_with([])
  accept(edit day, [booking, numbered(2, 140, 6, 1)])
  expect shift(edit day, booking, place(130, 12)) == conflict(:overlap, 140)
  expect shift(edit day, booking, place(126, 12)) == conflict(:missing_travel_buffer, 137)
  expect shift(edit day, booking, place(280, 12)) == :invalid(:bad_slot_range)
  expect shift(edit day, booking, place(128, 12, 1)) == :no_conflict
  expect check(day, booking_in(0, 120, 6), three_buildings())
    == conflict(:missing_travel_buffer, 125)
  expect check(day, booking_in(0, 108, 12), three_buildings()) == :no_conflict
}

test "a half day stays one on any day, until it's cancelled and booked again" {
  var day = day_with([]), other = [Day { resource: 8, daily_cap: 288 }]
  accept(edit day, [Booking { ..half_day_in(0, 96, 48), id: 5 }])
  expect shift(edit day, numbered(5, 96, 48), place(96, 47))
    == conflict(:too_short_for_half_day, 96)
  expect drop(edit day, numbered(5, 96, 48), edit other, place(150, 48, resource: 8))
    == :no_conflict

  moved = Booking { ..numbered(5, 150, 48), resource: 8 }
  expect shift(edit other[0], moved, place(151, 47, resource: 8))
    == conflict(:too_short_for_half_day, 151)
  expect unbook(edit other[0], moved) is none
  accept(edit other[0], [moved])
  expect shift(edit other[0], moved, place(150, 6, resource: 8)) == :no_conflict
}

test "only the cap of the day that a booking lands on matters" {
  (first, third) = (numbered(1, 108, 12), numbered(3, 200, 12))
  var day = day_with([]), other = [Day { resource: 8, daily_cap: 20 }]
  accept(edit day, [first, third])
  day.daily_cap = 5
  accept(edit other[0], [Booking { ..numbered(2, 60, 12), resource: 8 }])

  expect drop(edit day, first, edit other, place(108, 12, resource: 8))
    == conflict(:daily_cap_exceeded, 116)
  expect drop(edit day, first, edit other, place(108, 8, resource: 8)) == :no_conflict
  expect shift(edit day, third, place(210, 12)) == conflict(:daily_cap_exceeded, 215)
  expect shift(edit day, third, place(210, 5)) == :no_conflict
}

// The way from building 0 to building 2 is quicker by building 1.
fn day_with_a_stop() -> Day {
  var day = day_with([])
  accept(edit day, [numbered(1, 100, 10), numbered(2, 113, 2, 1), numbered(3, 116, 10, 2)])
  day
}

test "a stop on the way can't leave until its neighbours have time without it" {
  var day = day_with_a_stop(), other = [Day { resource: 8, daily_cap: 288 }]
  expect shift(edit day, numbered(2, 113, 2), place(200, 2, 1))
    == conflict(:strands_neighbours, 116)
  expect drop(edit day, numbered(2, 113, 2), edit other, place(113, 2, 1, resource: 8))
    == conflict(:strands_neighbours, 116)
  expect shift(edit day, numbered(2, 113, 2), place(104, 2, 1)) == conflict(:overlap, 104)
  expect shift(edit day, numbered(2, 113, 2), place(114, 1, 1)) == :no_conflict

  expect shift(edit day, numbered(3, 116, 10), place(121, 10, 2)) == :no_conflict
  expect shift(edit day, numbered(2, 114, 1), place(200, 2, 1))
    == conflict(:strands_neighbours, 121)
  expect shift(edit day, numbered(3, 121, 10), place(122, 10, 2)) == :no_conflict
  expect shift(edit day, numbered(2, 114, 1), place(200, 2, 1)) == :no_conflict
}

test "a booking at the end of the day is a neighbour on that day, and not on the next" {
  booking = numbered(2, 100, 12, 2)
  var day = day_with([]), next_day = [day_with([])]
  accept(edit day, [numbered(1, 276, 12), booking])
  expect shift(edit day, booking, place(264, 12, 2)) == conflict(:missing_travel_buffer, 264)
  expect drop(edit day, booking, edit next_day, place(0, 12, 2)) == :no_conflict
}

test "an old neighbour that isn't in the table stops a move, but not a cancellation" {
  stop = numbered(2, 113, 2)
  var day = day_with_a_stop()
  expect shift(edit day, stop, place(50, 2, 1), two_buildings())
    == :invalid(:unknown_neighbour_building)
  expect shift(edit day, stop, place(97, 2, 1), two_buildings())
    == conflict(:missing_travel_buffer, 97)
  expect unbook(edit day, stop) is none
}

test "slots filled in by hand are neighbours that can't move, and another date is another day" {
  booking = numbered(4, 30, 2)
  var day = day_with([booking_in(1, 10, 10)]), other = [day_with([])]
  accept(edit day, [booking])
  for start in [50, 280] {
    expect shift(edit day, numbered(0, 10, 10), place(start, 10)) == :invalid(:not_booked)
  }

  expect shift(edit day, booking, place(23, 2)) == conflict(:missing_travel_buffer, 23)
  expect shift(edit day, booking, place(30, 2)) == :no_conflict
  expect drop(edit day, booking, edit other, place(30, 2, resource: 8)) == :invalid(:wrong_resource)
  expect drop(edit day, booking, edit other, place(30, 2)) == :no_conflict
  expect day.booked == day_with([booking_in(1, 10, 10)]).booked
  expect other[0].booked == day_with([booking]).booked
}

test "a loaded half day stays one, and a move to where it is gets the same tests" {
  var day = loaded([Booking { ..half_day_in(0, 96, 48), id: 5 }, numbered(6, 144, 6, 1)])
  expect shift(edit day, numbered(5, 96, 48), place(96, 45))
    == conflict(:too_short_for_half_day, 96)
  expect shift(edit day, numbered(5, 96, 48), place(96, 48))
    == conflict(:missing_travel_buffer, 141)
  expect shift(edit day, numbered(5, 96, 48), place(93, 48)) == :no_conflict
}

test "a problem with the booking that's named comes before any with the table or the new place" {
  day = loaded([numbered(1, 100, 10)])
  var booking = Booking { ..numbered(2, 100, 200), resource: 8 }
  var to = place(-1, 10, building: 3, resource: 8)
  bad_table = TravelTable { ..three_buildings(), building_count: 2 }

  expect try_move(day, booking, [], to, bad_table) == :invalid(:wrong_resource)
  booking.resource = projector
  expect try_move(day, booking, [], to, bad_table) == :invalid(:bad_slot_range)
  booking.length = 10
  expect try_move(day, booking, [], to, bad_table) == :invalid(:not_booked)
  booking.id = 1
  expect try_move(day, booking, [], to, bad_table) == :invalid(:wrong_resource)
  to.resource = projector
  expect try_move(day, booking, [], to, bad_table) == :invalid(:bad_slot_range)
  to.start = 0
  expect try_move(day, booking, [], to, bad_table) == :invalid(:bad_travel_table)
  expect try_move(day, booking, [], to, three_buildings()) == :invalid(:unknown_building)
  to.building = 2
  expect try_move(day, booking, [], to, three_buildings()) == :no_conflict
}

test "a request's own half-day flag and building are ignored" {
  is_half_day = each(false, true)
  day = loaded([Booking { ..numbered(1, 96, 48), is_half_day }])
  named = Booking { ..numbered(1, 96, 48, building: 9), is_half_day: not is_half_day }
  expect try_move(day, named, [], place(96, 2), three_buildings())
    == if is_half_day { conflict(:too_short_for_half_day, 96) } else { :no_conflict }
}

test "neighbours are stranded even if they were already short of time, and after the cap" {
  stop = numbered(2, 110, 2, 1)
  var day = loaded([numbered(1, 100, 10), stop, numbered(3, 112, 10, 2)], daily_cap: 21)
  expect try_move(day, stop, [], place(200, 2), three_buildings())
    == conflict(:daily_cap_exceeded, 201)

  day.daily_cap = 22
  expect try_move(day, stop, [], place(each(0, 200), 2), three_buildings())
    == conflict(:strands_neighbours, 112)
}

test "the old neighbours' journey goes from the earlier one to the later" {
  stop = numbered(2, 110, 3)
  outward = loaded([numbered(1, 100, 10), stop, numbered(3, 113, 10, 1)])
  back = loaded([numbered(1, 100, 10, 1), stop, numbered(3, 113, 10)])
  expect try_move(outward, stop, [], place(200, 3), three_buildings()) == :no_conflict
  expect try_move(back, stop, [], place(200, 3), three_buildings())
    == conflict(:strands_neighbours, 113)
}

test "neighbours in one building need no time, but it has to be in the table" {
  stop = numbered(2, 110, 1)
  known = loaded([numbered(1, 109, 1, 1), stop, numbered(3, 111, 1, 1)])
  unknown = loaded([numbered(1, 109, 1, 3), stop, numbered(3, 111, 1, 3)])
  expect try_move(known, stop, [day_with([])], place(0, 1), campus()) == :no_conflict
  expect try_move(unknown, stop, [day_with([])], place(0, 1), campus())
    == :invalid(:unknown_neighbour_building)
}

test "a stop can't leave for another day if its neighbours share a building that's unknown" {
  (stop, to) = (numbered(2, 111, 2, 1), place(111, 2, 1, resource: 8))
  var day = day_with([]), other = [Day { resource: 8, daily_cap: 288 }]
  accept(edit day, [numbered(1, 100, 10, 2), stop, numbered(3, 114, 10, 2)])
  expect drop(edit day, stop, edit other, to, two_buildings())
    == :invalid(:unknown_neighbour_building)
  expect drop(edit day, stop, edit other, to) == :no_conflict
}

test "a booking at either end of the day has one neighbour, whose building doesn't matter" {
  booking = numbered(1, each(0, 280), 8)
  day = loaded([booking, numbered(2, 100, 1, 3)])
  expect try_move(day, booking, [day_with([])], place(0, 288), campus()) == :no_conflict
}

test "a late repeat of a move that was undone is taken for a new request" {
  var day = loaded([numbered(1, 108, 12)])
  expect shift(edit day, numbered(1, 108, 12), place(200, 12)) == :no_conflict
  expect shift(edit day, numbered(1, 200, 12), place(108, 12)) == :no_conflict
  expect shift(edit day, numbered(1, 108, 12), place(200, 12)) == :no_conflict
  expect day.booked == day_with([booking_in(0, 200, 12)]).booked
}

test "only the first other day counts" {
  var day = loaded([numbered(1, 100, 10)]), others = [day_with([]), day_with([], daily_cap: 0)]
  expect drop(edit day, numbered(1, 100, 10), edit others, place(0, 10)) == :no_conflict
  expect others == [loaded([numbered(1, 0, 10)]), day_with([], daily_cap: 0)]
}

// One of a series of bookings, and the gap after it. They follow one another closely, so that
// moving one often strands its neighbours.
data Leg {
  building: Building where it < 4,
  gap: u8 where it < 8,
  length: u8 where 1 <= it <= 64,
  is_half_day: Bool,
}

fn laid_out(first_start: Slot, legs: [Leg]) -> List<Booking> {
  var bookings = List<Booking>(), start: Int = first_start
  for id, leg in legs.first_items(8) {
    length = if leg.is_half_day { max(Int(leg.length), 48) } else { Int(leg.length) }
    if start + length > 288 { break }
    booking = numbered(u32(id), start, length, leg.building)
    bookings.push(Booking { ..booking, is_half_day: leg.is_half_day })
    start += length + leg.gap
  }

  bookings
}

test "both tries agree wherever a booking is dragged" (
  first_start: Slot,
  legs: [Leg],
  other_legs: [Leg]?,
  dragged: Leg,
  daily_cap: u16,
) {
  bookings = laid_out(first_start, legs)
  day = loaded(bookings, daily_cap)
  var other_day = List<Day>()
  if other_legs is some(others) { other_day.push(loaded(laid_out(0, others))) }
  for booking in bookings {
    for start in -1..=288 {
      to = place(start, dragged.length, dragged.building)
      expect try_move(day, booking, other_day, to, campus())
        == plain.try_move(day, booking, other_day, to, campus())
    }
  }
}
