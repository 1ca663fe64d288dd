// Scans and changes a day's bitmap, a word at a time.

import ./plain
import ./schedule { Bitmap, Slot, slots_per_day, slots_per_word, words_per_day }

// Returns the first booked slot from `start` on.
pub fn first_booked(booked: Bitmap, start: Slot) -> Slot? {
  tested claim same as plain.first_booked

  var mask = ~low_bits(start % slots_per_word)
  for index in start / slots_per_word..words_per_day {
    word = booked[index] & mask
    if word != 0 { return index * slots_per_word + word.trailing_zeros() }
    mask = u32.max_value()
  }

  none
}

// Returns the last booked slot before `end`.
pub fn last_booked(booked: Bitmap, end: Slot) -> Slot? {
  tested claim same as plain.last_booked

  var mask = low_bits(end % slots_per_word)
  for index in reverse 0..end / slots_per_word + 1 {
    word = booked[index] & mask
    if word != 0 {
      return (index + 1) * slots_per_word - 1 - word.leading_zeros()
    }

    mask = u32.max_value()
  }

  none
}

pub fn count_booked(booked: Bitmap) -> Int {
  tested claim same as plain.count_booked

  var count = 0
  for word in booked { count += word.count_ones() }
  count
}

// Marks the slots from `start` up to `end` as booked or as free.
pub fn set_range(edit booked: Bitmap, start: Int, end: Int, is_booked: Bool) {
  require 0 <= start <= end <= slots_per_day

  for index in 0..words_per_day {
    mask = slots_before(end, index) & ~slots_before(start, index)
    booked[index] = if is_booked { booked[index] | mask } else { booked[index] & ~mask }
  }
}

// Returns the bits of the word at `index` that stand for slots before `end`.
fn slots_before(end: Size, index: Size) -> u32 {
  count = end - index * slots_per_word
  if count <= 0 { 0 } else if count < slots_per_word { low_bits(count) } else { u32.max_value() }
}

// Returns a word that has just its lowest `count` bits set.
fn low_bits(count: Int) -> u32 {
  require 0 <= count < slots_per_word

  (u32(1) << count) - 1
}
