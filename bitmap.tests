import ./helpers { booking_in, day_with }

test "a lone booked slot is found from its own side, and only from there" {
  slot = each(0..288)
  booked = day_with([booking_in(0, slot, 1)]).booked
  expect count_clear(booked) == 287
  for from in 0..288 {
    expect next_set(booked, from) == if from <= slot { slot } else { 288 }
    expect previous_set(booked, from) == if slot < from { some(slot) } else { none }
  }
}

test "an empty day and a full one" {
  (empty, full) = (day_with([]).booked, day_with([booking_in(0, 0, 288)]).booked)
  expect (count_clear(empty), count_clear(full)) == (288, 0)
  expect (next_set(empty, 0), previous_set(empty, 287)) == (288, none)
  for from in 1..288 {
    expect next_set(full, from) == from
    expect previous_set(full, from) == from - 1
  }
}

// Generated words are seldom zero, so `used` says which of them to keep.
test "the scans agree with the plain ones from every slot" (words: Bitmap, used: [Bool; 9]) {
  var booked = [u32(0); 9]
  for at in 0..9 {
    if used[at] { booked[at] = words[at] }
  }

  expect count_clear(booked) == 288 - plain.count_set(booked)
  for from in 0..288 {
    expect next_set(booked, from) == (plain.next_set(booked, from) else 288)
    expect previous_set(booked, from) == plain.previous_set(booked, from)
  }
}

test "a range is set and cleared exactly, wherever it meets the edges of words" {
  start = each(0, 1, 31, 32, 33, 255, 256, 287)
  for end in start + 1..=288 {
    range = day_with([booking_in(0, start, end - start)]).booked
    var empty = [u32(0); 9], full = [u32.max_value(); 9]
    set_range(edit empty, start, end, true)
    set_range(edit full, start, end, false)
    expect empty == range
    for at in 0..9 { expect full[at] == ~range[at] }
  }
}

test "one slot is set and cleared exactly" {
  for slot in 0..288 {
    lone = day_with([booking_in(0, slot, 1)]).booked
    var empty = [u32(0); 9], full = [u32.max_value(); 9]
    set_slot(edit empty, slot, true)
    set_slot(edit full, slot, false)
    expect empty == lone
    for at in 0..9 { expect full[at] == ~lone[at] }
  }
}

test "a range is all set unless it has the one clear slot" {
  hole = each(0, 1, 31, 32, 33, 100, 255, 256, 287)
  var booked = [u32.max_value(); 9]
  set_slot(edit booked, hole, false)
  for start in 0..288 {
    for end in start + 1..=288 {
      expect is_all_set(booked, start, end) == not (start <= hole < end)
    }
  }
}
