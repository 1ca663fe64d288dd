import ./clash { check, move, split, try_move, unbook }
import ./helpers {
  accept, booking_in, conflict, day_with, drop, half_day_in, loaded, numbered, place, shift,
  three_buildings,
}
import ./schedule { Answer, Booking, BookingId, Day }

// Makes the split. It has to leave the slots and buildings alone, and a refusal the whole day.
fn cut(edit day: Day, booking: Booking, at: Int, second_id: BookingId = 2) -> Answer {
  before = day
  answer = split(edit day, booking, at, second_id)
  expect day.booked == before.booked and day.buildings == before.buildings
  if answer is not :no_conflict { expect day == before }
  answer
}

test "each part is cancelled by its own name, and the old name is gone" {
  var day = day_with([])
  accept(edit day, [numbered(1, 108, 24)])
  expect cut(edit day, numbered(1, 108, 24), 120, second_id: 2) == :no_conflict
  expect day.booked == day_with([booking_in(0, 108, 24)]).booked
  expect cut(edit day, numbered(1, 108, 24), 120, second_id: 2) == :invalid(:not_booked)
  expect unbook(edit day, numbered(1, 108, 24)) == :not_booked
  expect unbook(edit day, numbered(2, 120, 12)) is none
  expect day.booked == day_with([booking_in(0, 108, 12)]).booked
  expect unbook(edit day, numbered(1, 108, 12)) is none
  expect day.booked == day_with([]).booked
}

test "each part needs a slot, and can be split again" {
  var day = day_with([])
  accept(edit day, [numbered(1, 108, 12)])
  for at in [108, 120, -1, 288, Int.max_value(), Int.min_value()] {
    expect cut(edit day, numbered(1, 108, 12), at) == :invalid(:bad_slot_range)
  }

  expect cut(edit day, numbered(1, 108, 12), 109, second_id: 2) == :no_conflict
  expect cut(edit day, numbered(2, 109, 11), 119, second_id: 3) == :no_conflict
  expect cut(edit day, numbered(3, 119, 1), 119) == :invalid(:bad_slot_range)
  expect unbook(edit day, numbered(2, 109, 10)) is none
  expect day.booked == day_with([booking_in(0, 108, 1), booking_in(0, 119, 1)]).booked
}

test "a problem with the booking that's named comes before one with the slot" {
  var day = day_with([booking_in(0, 10, 10)])
  accept(edit day, [numbered(1, 108, 12)])
  expect cut(edit day, Booking { ..numbered(1, 108, 12), resource: 8 }, 500)
    == :invalid(:wrong_resource)
  expect cut(edit day, numbered(1, 280, 12), 500) == :invalid(:bad_slot_range)
  expect cut(edit day, numbered(9, 108, 12), 500) == :invalid(:not_booked)
  expect cut(edit day, numbered(0, 10, 10), 15) == :invalid(:not_booked)
}

test "both parts stay in the booking's building, whatever the request says" {
  travel = three_buildings()
  var day = day_with([]), no_other_day = List<Day>()
  accept(edit day, [numbered(1, 100, 20, building: 1)])
  expect cut(edit day, numbered(1, 100, 20, building: 0), 110, second_id: 2) == :no_conflict
  expect check(day, booking_in(0, 123, 2), travel) == conflict(:missing_travel_buffer, 123)
  expect check(day, booking_in(1, 120, 2), travel) == :no_conflict

  second = numbered(2, 110, 10)
  expect move(edit day, second, edit no_other_day, place(110, 10, 2), travel)
    == conflict(:missing_travel_buffer, 110)
  expect move(edit day, second, edit no_other_day, place(111, 9, 2), travel) == :no_conflict
}

test "a split works on a day that's over its cap and short of time" {
  var day = loaded([numbered(1, 100, 20), numbered(2, 120, 6, 2)], daily_cap: 5)
  expect cut(edit day, numbered(1, 100, 20), 110, second_id: 3) == :no_conflict
  expect unbook(edit day, numbered(3, 110, 10)) is none
  expect unbook(edit day, numbered(2, 120, 6)) is none
  expect day.booked == day_with([booking_in(0, 100, 10)]).booked
}

test "a whole day splits at a word's edge and at its last slot, with any ids" {
  id: BookingId = 4_294_967_295
  var day = day_with([])
  accept(edit day, [numbered(id, 0, 288)])
  expect cut(edit day, numbered(id, 0, 288), 32, second_id: id) == :no_conflict
  expect cut(edit day, numbered(id, 32, 256), 287, second_id: 0) == :no_conflict
  expect unbook(edit day, numbered(id, 32, 255)) is none
  expect day.booked == day_with([booking_in(0, 0, 32), booking_in(0, 287, 1)]).booked
  expect unbook(edit day, numbered(id, 32, 255)) == :not_booked
}

test "a half day isn't split into a part of fewer than 48 slots" {
  var day = loaded([half_day_in(0, 0, 96), half_day_in(0, 100, 48)])
  expect cut(edit day, numbered(0, 0, 96), 47) == conflict(:too_short_for_half_day, 0)
  expect cut(edit day, numbered(0, 0, 96), 49) == conflict(:too_short_for_half_day, 49)
  expect cut(edit day, numbered(0, 100, 48), 124) == conflict(:too_short_for_half_day, 100)
  expect cut(edit day, numbered(0, 100, 48), each(100, 148)) == :invalid(:bad_slot_range)
  expect cut(edit day, numbered(0, 0, 96), 48) == :no_conflict
}

test "a half day of 95 slots is one short of being split" {
  var day = loaded([Booking { ..half_day_in(0, 96, 95), id: 1 }])
  expect cut(edit day, numbered(1, 96, 95), 143) == conflict(:too_short_for_half_day, 96)
  expect cut(edit day, numbered(1, 96, 95), 144) == conflict(:too_short_for_half_day, 144)
}

test "both parts have the booking's half-day flag, and not the request's or an earlier booking's" {
  is_half_day = each(false, true)
  earlier = Booking { ..numbered(9, 148, 48), is_half_day: not is_half_day }
  booking = Booking { ..numbered(1, 100, 96), is_half_day }
  var day = loaded([earlier])
  expect unbook(edit day, earlier) is none
  accept(edit day, [booking])

  expect cut(edit day, Booking { ..booking, is_half_day: not is_half_day }, 148) == :no_conflict
  for piece in [numbered(1, 100, 48), numbered(2, 148, 48)] {
    expect try_move(day, piece, [], place(piece.start, 47), three_buildings())
      == if is_half_day { conflict(:too_short_for_half_day, piece.start) } else { :no_conflict }
  }
}

test "the second part of a half day takes its id and its flag to another day" {
  id: BookingId = 4_294_967_295
  var day = day_with([]), other = [Day { resource: 8, daily_cap: 288 }]
  accept(edit day, [Booking { ..half_day_in(0, 96, 96), id: 1 }])
  expect cut(edit day, numbered(1, 96, 96), 144, second_id: id) == :no_conflict
  expect drop(edit day, numbered(id, 144, 48), edit other, place(241, 47, resource: 8))
    == conflict(:too_short_for_half_day, 241)
  expect drop(edit day, numbered(id, 144, 48), edit other, place(240, 48, resource: 8))
    == :no_conflict

  moved = Booking { ..numbered(id, 240, 48), resource: 8 }
  expect shift(edit other[0], moved, place(240, 47, resource: 8))
    == conflict(:too_short_for_half_day, 240)
  expect unbook(edit other[0], moved) is none
  expect other[0].booked == day_with([]).booked
  expect day.booked == day_with([booking_in(0, 96, 48)]).booked
}

test "a repeated cancellation frees the other part if that has its id and has taken its place" {
  second_id: BookingId = each(1, 2)
  second = numbered(second_id, 120, 12)
  var day = loaded([numbered(1, 108, 24)]), no_other_day = List<Day>()
  expect cut(edit day, numbered(1, 108, 24), 120, second_id) == :no_conflict
  expect unbook(edit day, second) is none
  expect move(edit day, numbered(1, 108, 12), edit no_other_day, place(120, 12), three_buildings())
    == :no_conflict
  expect unbook(edit day, second) == if second_id == 1 { none } else { some(:not_booked) }
}
