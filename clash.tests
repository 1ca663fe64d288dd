import ./helpers { booking_in, campus, conflict, day_with, half_day_in }

test "an empty day takes any booking that's inside it" {
  (start, length) = each((0, 1), (287, 1), (0, 288))
  expect check(day_with([]), booking_in(0, start, length), campus()) == :no_conflict
}

test "an overlap begins at the first slot that's taken" {
  day = day_with([booking_in(0, 100, 10), booking_in(0, 120, 10)])
  expect check(day, booking_in(0, 90, 11), campus()) == conflict(:overlap, 100)
  expect check(day, booking_in(0, 109, 20), campus()) == conflict(:overlap, 109)
  expect check(day, booking_in(0, 0, 288), campus()) == conflict(:overlap, 100)
  expect check(day, booking_in(0, 110, 10), campus()) == :no_conflict
}

test "a half day needs 48 slots" {
  day = day_with([])
  expect check(day, half_day_in(0, 96, 47), campus()) == conflict(:too_short_for_half_day, 96)
  expect check(day, half_day_in(0, 96, each(48, 49)), campus()) == :no_conflict
  expect check(day, booking_in(0, 96, 47), campus()) == :no_conflict
}

test "there has to be time to come from the booking before" {
  day = day_with([booking_in(0, 100, 10)])
  expect check(day, booking_in(1, 110, 6), campus()) == conflict(:missing_travel_buffer, 110)
  expect check(day, booking_in(1, 112, 6), campus()) == conflict(:missing_travel_buffer, 112)
  expect check(day, booking_in(1, 113, 6), campus()) == :no_conflict
  expect check(day, booking_in(2, 179, 6), campus()) == conflict(:missing_travel_buffer, 179)
  expect check(day, booking_in(2, 180, 6), campus()) == :no_conflict
}

test "there has to be time to get to the booking after" {
  day = day_with([booking_in(0, 100, 10)])
  expect check(day, booking_in(1, 85, 10), campus()) == :no_conflict
  expect check(day, booking_in(1, 86, 10), campus()) == conflict(:missing_travel_buffer, 95)
  expect check(day, booking_in(1, 90, 10), campus()) == conflict(:missing_travel_buffer, 95)
  expect check(day, booking_in(1, 97, 2), campus()) == conflict(:missing_travel_buffer, 97)
}

test "a journey may take no time, or more than a day" {
  expect check(day_with([booking_in(1, 0, 1)]), booking_in(2, 1, 1), campus()) == :no_conflict
  expect check(day_with([booking_in(2, 0, 1)]), booking_in(1, 287, 1), campus())
    == conflict(:missing_travel_buffer, 287)
  expect check(day_with([booking_in(1, 287, 1)]), booking_in(2, 0, 1), campus())
    == conflict(:missing_travel_buffer, 0)
}

test "only the nearest booking on each side is a neighbour" {
  day = day_with([booking_in(0, 100, 10), booking_in(1, 113, 2)])
  expect check(day, booking_in(2, 115, 6), campus()) == :no_conflict
}

test "the cap is exceeded at the first slot that doesn't fit under it" {
  day = day_with([booking_in(0, 0, 10), booking_in(0, 278, 10)], daily_cap: 30)
  expect check(day, booking_in(0, 100, 10), campus()) == :no_conflict
  expect check(day, booking_in(0, 100, each(11, 50)), campus())
    == conflict(:daily_cap_exceeded, 110)
}

test "a day that's already at or over its cap takes nothing more" {
  day = day_with([booking_in(0, 0, 10)], daily_cap: each(0, 9, 10))
  expect check(day, booking_in(0, 100, 1), campus()) == conflict(:daily_cap_exceeded, 100)
}

test "conflicts are reported in the order of their kinds, and not of their slots" {
  day = day_with([booking_in(0, 100, 10)], daily_cap: 10)
  expect check(day, half_day_in(1, 90, 11), campus()) == conflict(:overlap, 100)
  expect check(day, half_day_in(1, 90, 10), campus()) == conflict(:too_short_for_half_day, 90)
  expect check(day, booking_in(1, 90, 10), campus()) == conflict(:missing_travel_buffer, 95)
  expect check(day, booking_in(1, 80, 10), campus()) == conflict(:daily_cap_exceeded, 80)
}

test "a booking has to have slots, all inside the day" {
  (low, high) = (Int.min_value(), Int.max_value())
  (start, length) = each(
    (-1, 5),
    (288, 1),
    (280, 9),
    (5, 0),
    (5, -1),
    (high, high),
    (1, high),
    (low, 1),
    (low, low),
  )
  expect check(day_with([]), booking_in(0, start, length), campus()) == :invalid(:bad_slot_range)
}

test "a booking isn't checked against another resource's day" {
  booking = Booking { ..booking_in(0, 0, 1), resource: 8 }
  expect check(day_with([]), booking, campus()) == :invalid(:wrong_resource)
}

test "the travel table has to be square" {
  travel = TravelTable { ..campus(), building_count: each(0, 2, 4, 65_535) }
  expect check(day_with([]), booking_in(0, 0, 1), travel) == :invalid(:bad_travel_table)
}

test "the buildings have to be in the travel table" {
  expect check(day_with([]), booking_in(3, 0, 1), campus()) == :invalid(:unknown_building)
  expect check(day_with([booking_in(3, 100, 1)]), booking_in(0, each(0, 287), 1), campus())
    == :invalid(:unknown_neighbour_building)
}

test "an unknown neighbour on either side comes before a missing buffer on the other" {
  (before, after) = each((u16(0), u16(3)), (u16(3), u16(0)))
  day = day_with([booking_in(before, 99, 1), booking_in(after, 110, 1)])
  expect check(day, booking_in(1, 100, 10), campus()) == :invalid(:unknown_neighbour_building)
}

test "the reasons and conflicts come in order, as a request is mended one fault at a time" {
  var day = day_with([booking_in(0, 100, 10), booking_in(3, 200, 1)], daily_cap: 11)
  var booking = Booking { ..half_day_in(3, 109, 180), resource: 8 }
  bad_table = TravelTable { ..campus(), building_count: 2 }

  expect check(day, booking, bad_table) == :invalid(:wrong_resource)
  booking.resource = day.resource
  expect check(day, booking, bad_table) == :invalid(:bad_slot_range)
  booking.length = 2
  expect check(day, booking, bad_table) == :invalid(:bad_travel_table)
  expect check(day, booking, campus()) == :invalid(:unknown_building)
  booking.building = 1
  expect check(day, booking, campus()) == conflict(:overlap, 109)
  booking.start = 110
  expect check(day, booking, campus()) == conflict(:too_short_for_half_day, 110)
  booking.is_half_day = false
  expect check(day, booking, campus()) == :invalid(:unknown_neighbour_building)
  day.buildings[200] = 1
  expect check(day, booking, campus()) == conflict(:missing_travel_buffer, 110)
  booking.start = 113
  expect check(day, booking, campus()) == conflict(:daily_cap_exceeded, 113)
  day.daily_cap = 13
  expect check(day, booking, campus()) == :no_conflict
}

// A generated Day or Booking would seldom be valid, so tests build them from these.
data Stay { building: Building where it < 4, start: Slot, length: Int where 1 <= it <= 64 }

fn Stay.booking(self) -> Booking {
  booking_in(@building, @start, min(@length, slots_per_day - @start))
}

test "both checks agree wherever a booking is dragged" (
  stays: [Stay],
  dragged: Stay,
  daily_cap: u8,
  is_half_day: Bool,
) {
  day = day_with(stays.first_items(6).map(stay => stay.booking()), daily_cap)
  for start in -1..=slots_per_day {
    booking = Booking { ..dragged.booking(), start, is_half_day }
    expect check(day, booking, campus()) == plain.check(day, booking, campus())
  }
}

test "an id never changes the answer" (stays: [(Stay, u32)]) {
  var with_ids = day_with([]), without_ids = day_with([])
  for (stay, id) in stays {
    booking = Booking { ..stay.booking(), id }
    answer = book(edit without_ids, stay.booking(), campus())
    expect check(with_ids, booking, campus()) == answer
    expect book(edit with_ids, booking, campus()) == answer
  }
}

test "a booking takes exactly its own slots, and gives them back" (stay: Stay) {
  booking = Booking { ..stay.booking(), building: 1 }
  var day = day_with([])
  expect book(edit day, booking, campus()) == :no_conflict
  by_hand = day_with([booking])
  expect day == Day { ..by_hand, first_slots: day.first_slots, last_slots: day.last_slots }
  expect unbook(edit day, booking) is none
  expect day.booked == day_with([]).booked
}

test "a day remembers whether a booking is a half day, whatever was there before" {
  var day = day_with([])
  for is_half_day in [true, false, true] {
    booking = Booking { ..booking_in(0, 95, 48), is_half_day }
    expect book(edit day, booking, campus()) == :no_conflict
    expect bitmap.is_set(day.half_days, 95) == is_half_day
    expect unbook(edit day, booking) is none
  }
}

test "a refused booking changes nothing" {
  before = day_with([booking_in(0, 100, 10)], daily_cap: 20)
  booking = each(
    booking_in(0, 95, 6),
    half_day_in(0, 0, 10),
    booking_in(1, 110, 1),
    booking_in(0, 0, 11),
    booking_in(0, 287, 2),
  )

  var day = copy before
  expect book(edit day, booking, campus()) != :no_conflict
  expect day == before
}

// This judges by the list of accepted bookings, and never looks at a bitmap.
test "the bookings that were accepted can all be kept" (stays: [Stay], daily_cap: u8) {
  var day = day_with([], daily_cap), accepted = List<Booking>()
  for stay in stays {
    if book(edit day, stay.booking(), campus()) is :no_conflict { accepted.push(stay.booking()) }
  }

  expect accepted.sum(booking => booking.length) <= daily_cap
  accepted.sort_by(booking => booking.start)
  for at in 1..accepted.size {
    (first, second) = (accepted[at - 1], accepted[at])
    gap = second.start - (first.start + first.length)
    expect gap >= 0
    if first.building != second.building {
      expect gap >= campus().slots[first.building * 3 + second.building]
    }
  }
}
