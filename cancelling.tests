import ./clash { book, check, unbook }
import ./helpers {
  accept, booking_in, campus, conflict, day_with, half_day_in, numbered, two_buildings,
}
import ./schedule { Booking, BookingId, Building, TravelTable }

test "a repeated cancellation doesn't free the booking that took its place" {
  var day = day_with([])
  expect book(edit day, numbered(1, 108, 12), two_buildings()) == :no_conflict
  expect unbook(edit day, numbered(1, 108, 12)) is none
  expect book(edit day, numbered(2, 108, 12), two_buildings()) == :no_conflict

  expect unbook(edit day, numbered(1, 108, 12)) == :not_booked
  expect book(edit day, numbered(3, 108, 12), two_buildings()) == conflict(:overlap, 108)

  expect unbook(edit day, numbered(2, 108, 12)) is none
  expect book(edit day, numbered(3, 108, 12), two_buildings()) == :no_conflict
}

test "a half day is cancelled whole or not at all, whatever building and flag the request has" {
  var day = day_with([])
  expect book(edit day, Booking { ..half_day_in(0, 96, 48), id: 5 }, two_buildings())
    == :no_conflict

  before = day
  for (start, length) in [(100, 44), (96, 44), (96, 49)] {
    expect unbook(edit day, numbered(5, start, length)) == :not_booked
    expect day == before
  }

  expect unbook(edit day, numbered(5, 96, 48, building: 1)) is none
  expect day.booked == day_with([]).booked
}

test "two bookings that touch stay two, even with the same id and building" {
  var day = day_with([])
  expect book(edit day, booking_in(0, 60, 6), two_buildings()) == :no_conflict
  expect book(edit day, booking_in(0, 66, 6), two_buildings()) == :no_conflict
  expect unbook(edit day, numbered(0, 60, 12)) == :not_booked
  expect unbook(edit day, numbered(0, 66, 6)) is none
  expect check(day, booking_in(0, 60, 12), two_buildings()) == conflict(:overlap, 60)
  expect check(day, booking_in(0, 66, 6), two_buildings()) == :no_conflict
}

test "a booking that has moved isn't cancelled from its old place" {
  var day = day_with([])
  expect book(edit day, numbered(9, 108, 12), two_buildings()) == :no_conflict
  expect unbook(edit day, numbered(9, 108, 12)) is none
  expect book(edit day, numbered(9, 114, 12), two_buildings()) == :no_conflict
  expect unbook(edit day, numbered(9, 108, 12)) == :not_booked
  expect day.booked == day_with([booking_in(0, 114, 12)]).booked
}

test "the wrong resource and a bad slot range come before not_booked" {
  var day = day_with([])
  expect unbook(edit day, numbered(0, 0, 1)) == :not_booked
  expect unbook(edit day, numbered(0, 280, 9)) == :bad_slot_range
  expect unbook(edit day, Booking { ..numbered(0, 280, 9), resource: 8 }) == :wrong_resource
}

test "nothing is freed for another resource, or for slots that leave the day" {
  var day = day_with([])
  accept(edit day, [booking_in(0, 0, 1), booking_in(0, 1, 287)], campus())
  before = day
  expect unbook(edit day, Booking { ..booking_in(0, 0, 1), resource: 8 }) == :wrong_resource
  expect unbook(edit day, Booking { ..booking_in(0, 287, 2), resource: 8 }) == :wrong_resource
  expect unbook(edit day, booking_in(0, each(-1, 287), 2)) == :bad_slot_range
  expect day == before
}

test "a day remembers 288 bookings, and all 32 bits of their ids" (order: [u16; 288]) {
  var day = day_with([])
  bookings = List.filled_by(288, slot => numbered(u32(4_294_967_295 - slot), slot, 1))
  accept(edit day, bookings, two_buildings())
  expect unbook(edit day, numbered(65_535, 0, 1)) == :not_booked

  for booking in bookings.sorted_by(booking => order[booking.start]) {
    expect unbook(edit day, booking) is none
  }

  expect day.booked == day_with([]).booked
}

test "a cancellation isn't refused for travel or for the cap" {
  slots: [u16; 9] = [0, 1, 12, 1, 0, 1, 12, 1, 0]
  travel = TravelTable { building_count: 3, slots }
  (first, stop, last) = (numbered(1, 100, 10), numbered(2, 111, 2, 1), numbered(3, 114, 10, 2))
  var day = day_with([])
  accept(edit day, [first, stop, last], travel)

  day.daily_cap = 5
  expect unbook(edit day, numbered(2, 111, 2)) is none
  expect day.booked == day_with([first, last]).booked
}

test "a booking can be moved onto its own slots once it's picked up" {
  var day = day_with([], daily_cap: 20)
  accept(edit day, [booking_in(0, 90, 10), booking_in(0, 100, 10)], campus())
  expect check(day, booking_in(1, 105, 10), campus()) == conflict(:overlap, 105)
  expect unbook(edit day, booking_in(0, 100, 10)) is none
  expect book(edit day, booking_in(1, 105, 10), campus()) == :no_conflict
  expect day.booked == day_with([booking_in(0, 90, 10), booking_in(1, 105, 10)]).booked
}

test "freeing a stop on the way may leave too little time, and later bookings still get theirs" {
  stop = booking_in(1, 113, 2)
  var day = day_with([])
  accept(edit day, [booking_in(0, 100, 10), stop, booking_in(2, 115, 6)], campus())
  expect unbook(edit day, stop) is none
  expect book(edit day, booking_in(0, 132, 1), campus()) == conflict(:missing_travel_buffer, 132)
  expect book(edit day, booking_in(0, 133, 1), campus()) == :no_conflict
}

// Shortens each journey to its quickest time, by way of any other buildings.
fn take_shortcuts(edit times: [u16; 9]) {
  for via in 0..3 {
    for from in 0..3 {
      for to in 0..3 {
        detour = times[from * 3 + via] + times[via * 3 + to]
        times[from * 3 + to] = min(times[from * 3 + to], detour)
      }
    }
  }
}

data Stop { building: Building where it < 3, is_canceled: Bool }

// The stops are as short and as close together as they can be, which leaves no time to spare.
test "if the table has the quickest times, freeing stops leaves time for every journey" (
  direct_times: [u8; 9],
  stops: [Stop; 6],
) {
  var times = [u16(0); 9]
  for at in 0..9 { times[at] = direct_times[at] % 48 }
  take_shortcuts(edit times)
  travel = TravelTable { building_count: 3, slots: times }

  var day = day_with([]), bookings = List<Booking>(), start = 0, here = stops[0].building
  for stop in stops {
    if stop.building != here { start += times[here * 3 + stop.building] }
    booking = booking_in(stop.building, start, 1)
    expect book(edit day, booking, travel) == :no_conflict
    bookings.push(booking)
    start += 1
    here = stop.building
  }

  for at, stop in stops {
    if stop.is_canceled { expect unbook(edit day, bookings[at]) is none }
  }

  // Each booking that's left can be picked up, and put back where it was.
  for at, stop in stops {
    if stop.is_canceled { continue }
    expect unbook(edit day, bookings[at]) is none
    expect book(edit day, bookings[at], travel) == :no_conflict
  }
}

// What a cancellation knows a booking by. There are few of them, so bookings often touch, overlap
// or repeat. The slots lie on both sides of the edge of a word.
data Name { id: BookingId where it < 2, offset: u8 where it < 6, length: u8 where 1 <= it <= 3 }

fn Name.booking(self) -> Booking { numbered(@id, 29 + Int(@offset), @length) }

type Step = book(Name) | cancel(Name) | cancel_earlier(u8)

test "a day agrees with a plain list of its bookings" (by_hand: Name?, steps: [Step]) {
  var unowned = List<Booking>(), held = List<Booking>(), ever_accepted = List<Booking>()
  if by_hand is some(name) { unowned.push(name.booking()) }
  var day = day_with(unowned)

  for step in steps {
    cancelled = match step {
      :book(name) => {
        if book(edit day, name.booking(), two_buildings()) is :no_conflict {
          held.push(name.booking())
          ever_accepted.push(name.booking())
        }

        none
      }
      :cancel(name) => some(name.booking())
      :cancel_earlier(_) if ever_accepted.is_empty() => none
      :cancel_earlier(at) => some(ever_accepted[Int(at) % ever_accepted.size])
    }

    if cancelled is some(booking) {
      before = day
      if held.find(booking) is some(at) {
        expect unbook(edit day, booking) is none
        held.remove(at)
      } else {
        expect unbook(edit day, booking) == :not_booked
        expect day == before
      }
    }

    expect day.booked == day_with(unowned + held).booked
  }
}
