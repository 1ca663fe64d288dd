// Steps towards the claims in clash.stet about the cap and about travel. None of them is a promise.

import ./rules {
  booked_before, booked_total, end_of, has_changed_slots, has_time_around, holds, is_inside_day,
  is_right_for_neighbours, is_travelable, lacks_buffer,
}
import ./schedule { Booking, Day, TravelTable }

pub proof fn adding_raises_total(before: Day, booking: Booking, after: Day) {
  require is_inside_day(booking), has_changed_slots(before, none, booking, after)
  claim booked_total(after) == booked_total(before) + booking.length

  prove every end in 0..289 {
    booked_before(after.booked, end)
      == booked_before(before.booked, end) + max(min(end, end_of(booking)) - booking.start, 0)
  }
}

pub proof fn adding_keeps_travelable(
  before: Day,
  booking: Booking,
  after: Day,
  travel: TravelTable,
) {
  require is_inside_day(booking), has_changed_slots(before, none, booking, after)
  require not lacks_buffer(before, booking, travel)
  claim if is_travelable(before, travel) { is_travelable(after, travel) }
}

// This can't go by way of the day without the booking, which may be short of time if the booking
// stays between its neighbours.
pub proof fn moving_keeps_travelable(
  before: Day,
  booking: Booking,
  staying: Booking?,
  after: Day,
  travel: TravelTable,
) {
  require holds(before, booking), has_changed_slots(before, booking, staying, after)
  require if staying is some(moved) {
    is_inside_day(moved) and has_time_around(after, moved, travel)
  }

  require is_right_for_neighbours(before, booking, staying, travel, :no_conflict)
  claim if is_travelable(before, travel) { is_travelable(after, travel) }
}
