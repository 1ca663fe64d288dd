import ./helpers { booking_in, day_with }

test "a lone booked slot is found from its own side, and only from there" {
  slot = each(0..288)
  booked = day_with([booking_in(0, slot, 1)]).booked
  expect count_free(booked) == 287
  for from in 0..288 {
    expect free_until(booked, from) == if from <= slot { slot } else { 288 }
    expect last_booked(booked, from) == if slot < from { some(slot) } else { none }
  }
}

test "an empty day and a full one" {
  (empty, full) = (day_with([]).booked, day_with([booking_in(0, 0, 288)]).booked)
  expect (count_free(empty), count_free(full)) == (288, 0)
  expect (free_until(empty, 0), last_booked(empty, 287)) == (288, none)
  for from in 1..288 {
    expect free_until(full, from) == from
    expect last_booked(full, from) == from - 1
  }
}

// Generated words are seldom zero, so `used` says which of them to keep.
test "the scans agree with the plain ones from every slot" (words: Bitmap, used: [Bool; 9]) {
  var booked = [u32(0); 9]
  for at in 0..9 {
    if used[at] { booked[at] = words[at] }
  }

  expect count_free(booked) == 288 - plain.count_booked(booked)
  for from in 0..288 {
    expect free_until(booked, from) == (plain.first_booked(booked, from) else 288)
    expect last_booked(booked, from) == plain.last_booked(booked, from)
  }
}

test "a range is set and cleared exactly, wherever it meets the edges of words" {
  start = each(0, 1, 31, 32, 33, 255, 256, 287)
  for end in start + 1..=288 {
    range = day_with([booking_in(0, start, end - start)]).booked
    var empty = [u32(0); 9], full = [u32.max_value(); 9]
    set_range(edit empty, start, end, true)
    set_range(edit full, start, end, false)
    expect empty == range
    for at in 0..9 { expect full[at] == ~range[at] }
  }
}

test "a range is full unless it has the one free slot" {
  hole = each(0, 1, 31, 32, 33, 100, 255, 256, 287)
  var booked = [u32.max_value(); 9]
  set_range(edit booked, hole, hole + 1, false)
  for start in 0..288 {
    for end in start + 1..=288 {
      expect is_full(booked, start, end) == not (start <= hole < end)
    }
  }
}
