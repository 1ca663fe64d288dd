import ./clash { book, check, unbook }
import ./helpers { accept, booking_in, conflict, day_with, half_day_in, numbered, two_buildings }
import ./schedule { Booking, BookingId, TravelTable }

test "a repeated cancellation doesn't free the booking that took its place" {
  var day = day_with([])
  expect book(edit day, numbered(1, 108, 12), two_buildings()) == :no_conflict
  expect unbook(edit day, numbered(1, 108, 12)) is none
  expect book(edit day, numbered(2, 108, 12), two_buildings()) == :no_conflict

  expect unbook(edit day, numbered(1, 108, 12)) == :not_booked
  expect book(edit day, numbered(3, 108, 12), two_buildings()) == conflict(:overlap, 108)

  expect unbook(edit day, numbered(2, 108, 12)) is none
  expect book(edit day, numbered(3, 108, 12), two_buildings()) == :no_conflict
}

test "a half day is cancelled whole or not at all, whatever building and flag the request has" {
  var day = day_with([])
  expect book(edit day, Booking { ..half_day_in(0, 96, 48), id: 5 }, two_buildings())
    == :no_conflict

  before = day
  for (start, length) in [(100, 44), (96, 44), (96, 49)] {
    expect unbook(edit day, numbered(5, start, length)) == :not_booked
    expect day == before
  }

  expect unbook(edit day, numbered(5, 96, 48, building: 1)) is none
  expect day.booked == day_with([]).booked
}

test "two bookings that touch stay two, even with the same id and building" {
  var day = day_with([])
  expect book(edit day, booking_in(0, 60, 6), two_buildings()) == :no_conflict
  expect book(edit day, booking_in(0, 66, 6), two_buildings()) == :no_conflict
  expect unbook(edit day, numbered(0, 60, 12)) == :not_booked
  expect unbook(edit day, numbered(0, 66, 6)) is none
  expect check(day, booking_in(0, 60, 12), two_buildings()) == conflict(:overlap, 60)
  expect check(day, booking_in(0, 66, 6), two_buildings()) == :no_conflict
}

test "a booking that has moved isn't cancelled from its old place" {
  var day = day_with([])
  expect book(edit day, numbered(9, 108, 12), two_buildings()) == :no_conflict
  expect unbook(edit day, numbered(9, 108, 12)) is none
  expect book(edit day, numbered(9, 114, 12), two_buildings()) == :no_conflict
  expect unbook(edit day, numbered(9, 108, 12)) == :not_booked
  expect day.booked == day_with([booking_in(0, 114, 12)]).booked
}

test "the wrong resource and a bad slot range come before not_booked" {
  var day = day_with([])
  expect unbook(edit day, numbered(0, 0, 1)) == :not_booked
  expect unbook(edit day, numbered(0, 280, 9)) == :bad_slot_range
  expect unbook(edit day, Booking { ..numbered(0, 280, 9), resource: 8 }) == :wrong_resource
}

test "a day remembers 288 bookings, and all 32 bits of their ids" (order: [u16; 288]) {
  var day = day_with([])
  bookings = List.filled_by(288, slot => numbered(u32(4_294_967_295 - slot), slot, 1))
  accept(edit day, bookings, two_buildings())
  expect unbook(edit day, numbered(65_535, 0, 1)) == :not_booked

  for booking in bookings.sorted_by(booking => order[booking.start]) {
    expect unbook(edit day, booking) is none
  }

  expect day.booked == day_with([]).booked
}

test "slots that are filled in by hand count in a check, and can't be cancelled" {
  var day = day_with([booking_in(1, 10, 10)])
  expect unbook(edit day, numbered(0, 10, 10)) == :not_booked
  expect check(day, booking_in(0, 22, 2), two_buildings()) == conflict(:missing_travel_buffer, 22)
  expect book(edit day, numbered(4, 24, 2), two_buildings()) == :no_conflict
  expect unbook(edit day, numbered(4, 24, 2)) is none
  expect day.booked == day_with([booking_in(1, 10, 10)]).booked
}

test "a cancellation isn't refused for travel or for the cap" {
  slots: [u16; 9] = [0, 1, 12, 1, 0, 1, 12, 1, 0]
  travel = TravelTable { building_count: 3, slots }
  (first, stop, last) = (numbered(1, 100, 10), numbered(2, 111, 2, 1), numbered(3, 114, 10, 2))
  var day = day_with([])
  accept(edit day, [first, stop, last], travel)

  day.daily_cap = 5
  expect unbook(edit day, numbered(2, 111, 2)) is none
  expect day.booked == day_with([first, last]).booked
}

test "slots that are filled in by hand don't bring a cancelled booking back" {
  var day = day_with([])
  expect book(edit day, numbered(1, 108, 12), two_buildings()) == :no_conflict
  expect unbook(edit day, numbered(1, 108, 12)) is none
  day.booked = day_with([booking_in(0, 108, 12)]).booked
  expect unbook(edit day, numbered(1, 108, 12)) == :not_booked
}

test "a booking that was freed by hand has no hold on the next one in its slots" {
  var day = day_with([])
  expect book(edit day, numbered(1, 108, 12), two_buildings()) == :no_conflict
  day.booked = day_with([]).booked
  expect unbook(edit day, numbered(1, 108, 12)) == :not_booked

  (start, length) = each((108, 6), (110, 4), (114, 6), (100, 30))
  expect book(edit day, numbered(1, start, length), two_buildings()) == :no_conflict
  expect unbook(edit day, numbered(1, 108, 12)) == :not_booked
  expect unbook(edit day, numbered(1, start, length)) is none
}

// What a cancellation knows a booking by. There are few of them, so bookings often touch, overlap
// or repeat. The slots lie on both sides of the edge of a word.
data Name { id: BookingId where it < 2, offset: u8 where it < 6, length: u8 where 1 <= it <= 3 }

fn Name.booking(self) -> Booking { numbered(@id, 29 + Int(@offset), @length) }

type Step = book(Name) | cancel(Name) | cancel_earlier(u8)

test "a day agrees with a plain list of its bookings" (by_hand: Name?, steps: [Step]) {
  var unowned = List<Booking>(), held = List<Booking>(), ever_accepted = List<Booking>()
  if by_hand is some(name) { unowned.push(name.booking()) }
  var day = day_with(unowned)

  for step in steps {
    cancelled = match step {
      :book(name) => {
        if book(edit day, name.booking(), two_buildings()) is :no_conflict {
          held.push(name.booking())
          ever_accepted.push(name.booking())
        }

        none
      }
      :cancel(name) => some(name.booking())
      :cancel_earlier(_) if ever_accepted.is_empty() => none
      :cancel_earlier(at) => some(ever_accepted[Int(at) % ever_accepted.size])
    }

    if cancelled is some(booking) {
      before = day
      if held.find(booking) is some(at) {
        expect unbook(edit day, booking) is none
        held.remove(at)
      } else {
        expect unbook(edit day, booking) == :not_booked
        expect day == before
      }
    }

    expect day.booked == day_with(unowned + held).booked
  }
}
