import ./clash { book, move, try_move }
import ./schedule {
  Answer, Booking, BookingId, Building, ConflictKind, Conflict, Day, Place, Slot, TravelTable,
}

pub const projector = 7

// No two journeys take the same time, and the diagonal isn't zero, so reading a wrong entry shows.
const campus_slots: [u16; 9] = [
  99, 3, 70,
  5, 99, 0,
  12, 400, 99,
]

pub fn campus() -> TravelTable { TravelTable { building_count: 3, slots: campus_slots } }

const three_buildings_slots: [u16; 9] = [
  0, 3, 12,
  4, 0, 1,
  12, 1, 0,
]

pub fn three_buildings() -> TravelTable {
  TravelTable { building_count: 3, slots: three_buildings_slots }
}

const two_buildings_slots: [u16; 4] = [0, 3, 4, 0]

// This is three_buildings without the last.
pub fn two_buildings() -> TravelTable {
  TravelTable { building_count: 2, slots: two_buildings_slots }
}

pub fn booking_in(building: Building, start: Int, length: Int) -> Booking {
  Booking { resource: projector, building, start, length }
}

pub fn numbered(id: BookingId, start: Int, length: Int, building: Building = 0) -> Booking {
  Booking { ..booking_in(building, start, length), id }
}

pub fn half_day_in(building: Building, start: Int, length: Int) -> Booking {
  Booking { ..booking_in(building, start, length), is_half_day: true }
}

// Returns a day that's filled in by hand with these bookings' slots and buildings, whether or not
// they keep the rules. They can't be cancelled.
pub fn day_with(bookings: [Booking], daily_cap: u16 = 288) -> Day {
  var day = Day { resource: projector, daily_cap }
  for booking in bookings {
    mark_by_hand(edit day, booking.start, booking.length, booking.building)
  }

  day
}

pub fn mark_by_hand(edit day: Day, start: Int, length: Int, building: Building = 0) {
  for slot in start..start + length {
    day.booked[slot / 32] |= u32(1) << (slot % 32)
    day.buildings[slot] = building
  }
}

pub fn conflict(kind: ConflictKind, slot: Slot) -> Answer { :conflict(Conflict { kind, slot }) }

pub fn place(start: Int, length: Int, building: Building = 0, resource: Int = projector) -> Place {
  Place { resource, building, start, length }
}

// This is README.md's way to load a booking or close a room, as in hosts/c/book_anyway.h.
pub fn book_anyway(edit day: Day, booking: Booking) -> Answer {
  cap = replace(edit day.daily_cap, 288)
  answer = book(edit day, booking, TravelTable { building_count: 4, slots: [0; 16] })
  day.daily_cap = cap
  answer
}

// Returns a day that has these bookings, so it may be over its cap or short of time.
pub fn loaded(bookings: [Booking], daily_cap: u16 = 288) -> Day {
  var day = day_with([], daily_cap)
  for booking in bookings { expect book_anyway(edit day, booking) == :no_conflict }
  day
}

pub fn accept(edit day: Day, bookings: [Booking], travel: TravelTable = three_buildings()) {
  for booking in bookings { expect book(edit day, booking, travel) == :no_conflict }
}

// Tries the move and then makes it. The answers have to agree, and a refusal has to change nothing.
pub fn drop(
  edit day: Day,
  booking: Booking,
  edit other_day: [Day],
  to: Place,
  travel: TravelTable = three_buildings(),
) -> Answer {
  before = (day, copy other_day)
  answer = try_move(day, booking, other_day, to, travel)
  expect move(edit day, booking, edit other_day, to, travel) == answer
  if answer is not :no_conflict { expect (day, copy other_day) == before }
  answer
}

pub fn shift(
  edit day: Day,
  booking: Booking,
  to: Place,
  travel: TravelTable = three_buildings(),
) -> Answer {
  var no_other_day = List<Day>()
  drop(edit day, booking, edit no_other_day, to, travel)
}
