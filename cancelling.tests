import ./clash { book, check, unbook }
import ./helpers { booking_in, conflict, day_with, half_day_in }
import ./schedule { Booking, BookingId, Building, TravelTable }

const two_buildings_slots: [u16; 4] = [0, 3, 4, 0]

fn two_buildings() -> TravelTable {
  TravelTable { building_count: 2, slots: two_buildings_slots }
}

fn numbered(id: BookingId, start: Int, length: Int, building: Building = 0) -> Booking {
  Booking { ..booking_in(building, start, length), id }
}

test "a repeated cancellation doesn't free the booking that took its place" {
  var day = day_with([])
  expect book(edit day, numbered(1, 108, 12), two_buildings()) == :no_conflict
  expect unbook(edit day, numbered(1, 108, 12)) is none
  expect book(edit day, numbered(2, 108, 12), two_buildings()) == :no_conflict

  expect unbook(edit day, numbered(1, 108, 12)) == :not_booked
  expect book(edit day, numbered(3, 108, 12), two_buildings()) == conflict(:overlap, 108)

  expect unbook(edit day, numbered(2, 108, 12)) is none
  expect book(edit day, numbered(3, 108, 12), two_buildings()) == :no_conflict
}

test "a half day is cancelled whole or not at all, whatever building and flag the request has" {
  var day = day_with([])
  expect book(edit day, Booking { ..half_day_in(0, 96, 48), id: 5 }, two_buildings())
    == :no_conflict

  before = day
  for (start, length) in [(100, 44), (96, 44), (96, 49)] {
    expect unbook(edit day, numbered(5, start, length)) == :not_booked
    expect day == before
  }

  expect unbook(edit day, numbered(5, 96, 48, building: 1)) is none
  expect day.booked == day_with([]).booked
}
