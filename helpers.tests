import ./schedule {
  Answer, Booking, BookingId, Building, ConflictKind, Conflict, Day, Slot, TravelTable,
}

pub const projector = 7

// No two journeys take the same time, and the diagonal isn't zero, so reading a wrong entry shows.
const campus_slots: [u16; 9] = [
  99, 3, 70,
  5, 99, 0,
  12, 400, 99,
]

pub fn campus() -> TravelTable { TravelTable { building_count: 3, slots: campus_slots } }

pub fn booking_in(building: Building, start: Int, length: Int) -> Booking {
  Booking { resource: projector, building, start, length }
}

pub fn numbered(id: BookingId, start: Int, length: Int, building: Building = 0) -> Booking {
  Booking { ..booking_in(building, start, length), id }
}

pub fn half_day_in(building: Building, start: Int, length: Int) -> Booking {
  Booking { ..booking_in(building, start, length), is_half_day: true }
}

// Returns a day that's filled in by hand with these bookings' slots and buildings, whether or not
// they keep the rules. They can't be cancelled.
pub fn day_with(bookings: [Booking], daily_cap: u16 = 288) -> Day {
  var day = Day { resource: projector, daily_cap }
  for booking in bookings {
    for slot in booking.start..booking.start + booking.length {
      day.booked[slot / 32] |= u32(1) << (slot % 32)
      day.buildings[slot] = booking.building
    }
  }

  day
}

pub fn conflict(kind: ConflictKind, slot: Slot) -> Answer { :conflict(Conflict { kind, slot }) }
