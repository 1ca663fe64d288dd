import ./clash { book, try_move }
import ./helpers { booking_in, campus, conflict, day_with, numbered, projector }
import ./plain
import ./schedule { Booking, Building, Day, Place, Slot, TravelTable }

const three_buildings_slots: [u16; 9] = [
  0, 3, 12,
  4, 0, 1,
  12, 1, 0,
]

fn three_buildings() -> TravelTable {
  TravelTable { building_count: 3, slots: three_buildings_slots }
}

fn place(start: Int, length: Int, building: Building = 0, resource: Int = projector) -> Place {
  Place { resource, building, start, length }
}

// Loads the bookings as README.md says, so the day may be over its cap or short of time.
fn loaded(bookings: [Booking], daily_cap: u16 = 288) -> Day {
  no_travel = TravelTable { building_count: 4, slots: [0; 16] }
  var day = day_with([])
  for booking in bookings { expect book(edit day, booking, no_travel) == :no_conflict }
  Day { ..day, daily_cap }
}

test "a problem with the booking that's named comes before any with the table or the new place" {
  day = loaded([numbered(1, 100, 10)])
  var booking = Booking { ..numbered(2, 100, 200), resource: 8 }
  var to = place(-1, 10, building: 3, resource: 8)
  bad_table = TravelTable { ..three_buildings(), building_count: 2 }

  expect try_move(day, booking, [], to, bad_table) == :invalid(:wrong_resource)
  booking.resource = projector
  expect try_move(day, booking, [], to, bad_table) == :invalid(:bad_slot_range)
  booking.length = 10
  expect try_move(day, booking, [], to, bad_table) == :invalid(:not_booked)
  booking.id = 1
  expect try_move(day, booking, [], to, bad_table) == :invalid(:wrong_resource)
  to.resource = projector
  expect try_move(day, booking, [], to, bad_table) == :invalid(:bad_slot_range)
  to.start = 0
  expect try_move(day, booking, [], to, bad_table) == :invalid(:bad_travel_table)
  expect try_move(day, booking, [], to, three_buildings()) == :invalid(:unknown_building)
  to.building = 2
  expect try_move(day, booking, [], to, three_buildings()) == :no_conflict
}

test "a request's own half-day flag and building are ignored" {
  is_half_day = each(false, true)
  day = loaded([Booking { ..numbered(1, 96, 48), is_half_day }])
  named = Booking { ..numbered(1, 96, 48, building: 9), is_half_day: not is_half_day }
  expect try_move(day, named, [], place(96, 2), three_buildings())
    == if is_half_day { conflict(:too_short_for_half_day, 96) } else { :no_conflict }
}

test "neighbours are stranded even if they were already short of time, and after the cap" {
  stop = numbered(2, 110, 2, 1)
  var day = loaded([numbered(1, 100, 10), stop, numbered(3, 112, 10, 2)], daily_cap: 21)
  expect try_move(day, stop, [], place(200, 2), three_buildings())
    == conflict(:daily_cap_exceeded, 201)

  day.daily_cap = 22
  expect try_move(day, stop, [], place(each(0, 200), 2), three_buildings())
    == conflict(:strands_neighbours, 112)
}

test "the old neighbours' journey goes from the earlier one to the later" {
  stop = numbered(2, 110, 3)
  outward = loaded([numbered(1, 100, 10), stop, numbered(3, 113, 10, 1)])
  back = loaded([numbered(1, 100, 10, 1), stop, numbered(3, 113, 10)])
  expect try_move(outward, stop, [], place(200, 3), three_buildings()) == :no_conflict
  expect try_move(back, stop, [], place(200, 3), three_buildings())
    == conflict(:strands_neighbours, 113)
}

test "neighbours in one building need no time, but it has to be in the table" {
  stop = numbered(2, 110, 1)
  known = loaded([numbered(1, 109, 1, 1), stop, numbered(3, 111, 1, 1)])
  unknown = loaded([numbered(1, 109, 1, 3), stop, numbered(3, 111, 1, 3)])
  expect try_move(known, stop, [day_with([])], place(0, 1), campus()) == :no_conflict
  expect try_move(unknown, stop, [day_with([])], place(0, 1), campus())
    == :invalid(:unknown_neighbour_building)
}

test "a booking at either end of the day has one neighbour, whose building doesn't matter" {
  booking = numbered(1, each(0, 280), 8)
  day = loaded([booking, numbered(2, 100, 1, 3)])
  expect try_move(day, booking, [day_with([])], place(0, 288), campus()) == :no_conflict
}

// The stays follow one another closely, so that moving one often strands its neighbours.
data Stay {
  building: Building where it < 4,
  gap: u8 where it < 8,
  length: u8 where 1 <= it <= 64,
  is_half_day: Bool,
}

fn laid_out(first_start: Slot, stays: [Stay]) -> List<Booking> {
  var bookings = List<Booking>(), start: Int = first_start
  for id, stay in stays.first_items(8) {
    length = if stay.is_half_day { max(Int(stay.length), 48) } else { Int(stay.length) }
    if start + length > 288 { break }
    booking = numbered(u32(id), start, length, stay.building)
    bookings.push(Booking { ..booking, is_half_day: stay.is_half_day })
    start += length + stay.gap
  }

  bookings
}

test "both tries agree wherever a booking is dragged" (
  first_start: Slot,
  stays: [Stay],
  other_stays: [Stay]?,
  dragged: Stay,
  daily_cap: u16,
) {
  bookings = laid_out(first_start, stays)
  day = loaded(bookings, daily_cap)
  var other_day = List<Day>()
  if other_stays is some(others) { other_day.push(loaded(laid_out(0, others))) }
  for booking in bookings {
    for start in -1..=288 {
      to = place(start, dragged.length, dragged.building)
      expect try_move(day, booking, other_day, to, campus())
        == plain.try_move(day, booking, other_day, to, campus())
    }
  }
}
