import ./helpers { booking_in, day_with }

test "a lone booked slot is found from its own side, and only from there" {
  slot = each(0..288)
  booked = day_with([booking_in(0, slot, 1)]).booked
  expect count_booked(booked) == 1
  for from in 0..288 {
    expect first_booked(booked, from) == if from <= slot { some(slot) } else { none }
    expect last_booked(booked, from) == if slot < from { some(slot) } else { none }
  }
}

test "an empty day and a full one" {
  (empty, full) = (day_with([]).booked, day_with([booking_in(0, 0, 288)]).booked)
  expect (count_booked(empty), count_booked(full)) == (0, 288)
  expect (first_booked(empty, 0), last_booked(empty, 287)) == (none, none)
  for from in 1..288 {
    expect first_booked(full, from) == from
    expect last_booked(full, from) == from - 1
  }
}
