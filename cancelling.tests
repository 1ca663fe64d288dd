import ./clash { book, check, unbook }
import ./helpers { booking_in, conflict, day_with, half_day_in }
import ./schedule { Booking, BookingId, Building, TravelTable }

const two_buildings_slots: [u16; 4] = [0, 3, 4, 0]

fn two_buildings() -> TravelTable {
  TravelTable { building_count: 2, slots: two_buildings_slots }
}

fn numbered(id: BookingId, start: Int, length: Int, building: Building = 0) -> Booking {
  Booking { ..booking_in(building, start, length), id }
}

test "a repeated cancellation doesn't free the booking that took its place" {
  var day = day_with([])
  expect book(edit day, numbered(1, 108, 12), two_buildings()) == :no_conflict
  expect unbook(edit day, numbered(1, 108, 12)) is none
  expect book(edit day, numbered(2, 108, 12), two_buildings()) == :no_conflict

  expect unbook(edit day, numbered(1, 108, 12)) == :not_booked
  expect book(edit day, numbered(3, 108, 12), two_buildings()) == conflict(:overlap, 108)

  expect unbook(edit day, numbered(2, 108, 12)) is none
  expect book(edit day, numbered(3, 108, 12), two_buildings()) == :no_conflict
}

test "a half day is cancelled whole or not at all, whatever building and flag the request has" {
  var day = day_with([])
  expect book(edit day, Booking { ..half_day_in(0, 96, 48), id: 5 }, two_buildings())
    == :no_conflict

  before = day
  for (start, length) in [(100, 44), (96, 44), (96, 49)] {
    expect unbook(edit day, numbered(5, start, length)) == :not_booked
    expect day == before
  }

  expect unbook(edit day, numbered(5, 96, 48, building: 1)) is none
  expect day.booked == day_with([]).booked
}

// There are few ids and places, so bookings often touch, overlap or repeat. The slots lie on both
// sides of the edge of a word.
data Place { id: BookingId where it < 2, offset: u8 where it < 6, length: u8 where 1 <= it <= 3 }

fn Place.booking(self) -> Booking { numbered(@id, 29 + Int(@offset), @length) }

type Step = book(Place) | cancel(Place) | cancel_earlier(u8)

test "a day agrees with a plain list of its bookings" (by_hand: Place?, steps: [Step]) {
  var unowned = List<Booking>(), held = List<Booking>(), ever_accepted = List<Booking>()
  if by_hand is some(place) { unowned.push(place.booking()) }
  var day = day_with(unowned)

  for step in steps {
    cancelled = match step {
      :book(place) => {
        if book(edit day, place.booking(), two_buildings()) is :no_conflict {
          held.push(place.booking())
          ever_accepted.push(place.booking())
        }

        none
      }
      :cancel(place) => some(place.booking())
      :cancel_earlier(_) if ever_accepted.is_empty() => none
      :cancel_earlier(at) => some(ever_accepted[Int(at) % ever_accepted.size])
    }

    if cancelled is some(booking) {
      before = day
      if held.find(booking) is some(at) {
        expect unbook(edit day, booking) is none
        held.remove(at)
      } else {
        expect unbook(edit day, booking) == :not_booked
        expect day == before
      }
    }

    expect day.booked == day_with(unowned + held).booked
  }
}
