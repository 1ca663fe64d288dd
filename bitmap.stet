// Scans and changes a day's bitmap, a word at a time.

import ./plain
import ./rules { has_slot, is_free, is_previous }
import ./schedule { Bitmap, Slot, slots_per_day, slots_per_word, words_per_day }

// Returns the first booked slot from `start` on.
pub fn first_booked(booked: Bitmap, start: Slot) -> Slot? {
  claim same as plain.first_booked

  var mask = ~low_bits(start % slots_per_word)
  for index in start / slots_per_word..words_per_day {
    word = booked[index] & mask
    if word != 0 { return index * slots_per_word + word.trailing_zeros() }
    mask = u32.max_value()
  }

  none
}

// Returns the last booked slot before `end`.
pub fn last_booked(booked: Bitmap, end: Slot) -> Slot? {
  claim same as plain.last_booked
  claim match result {
    some(slot) => is_previous(booked, slot, end)
    none => is_free(booked, 0, end)
  }

  var mask = low_bits(end % slots_per_word)
  for index in reverse 0..end / slots_per_word + 1 {
    invariant is_free(booked, index * slots_per_word, end)
    invariant mask
      == if index > end / slots_per_word { low_bits(end % slots_per_word) } else { u32.max_value() }

    word = booked[index] & mask
    prove every bit in 0..32 {
      has_bit32(word, bit) == (has_bit32(booked[index], bit) and index * slots_per_word + bit < end)
    }

    prove every bit in 32 - word.leading_zeros()..32 { not has_bit32(word, bit) }
    if word != 0 {
      slot = (index + 1) * slots_per_word - 1 - word.leading_zeros()
      prove is_previous(booked, slot, end)
      return slot
    }

    mask = u32.max_value()
  }

  none
}

pub fn count_booked(booked: Bitmap) -> Int {
  claim same as plain.count_booked

  var count = 0
  for index, word in booked {
    invariant count == plain.count_booked.after(index * slots_per_word).count

    // One step here stands for 32 passes of the plain loop.
    prove every bits in 0..slots_per_word + 1 {
      plain.count_booked.after(index * slots_per_word + bits).count
        == count + ones_below(word, bits)
    }

    count += word.count_ones()
  }

  count
}

// Marks the slots from `start` up to `end` as booked or as free.
pub fn set_range(edit booked: Bitmap, start: Int, end: Int, is_booked: Bool) {
  require 0 <= start <= end <= slots_per_day
  claim every slot in 0..slots_per_day {
    has_slot(booked, slot)
      == if start <= slot < end { is_booked } else { has_slot(old booked, slot) }
  }

  for index in 0..words_per_day {
    mask = slots_before(end, index) & ~slots_before(start, index)
    booked[index] = if is_booked { booked[index] | mask } else { booked[index] & ~mask }
  }
}

// Returns the bits of the word at `index` that stand for slots before `end`.
fn slots_before(end: Size, index: Size) -> u32 {
  claim every bit in 0..32 {
    has_bit32(result, bit) == (index * slots_per_word + bit < end)
  }

  count = end - index * slots_per_word
  if count <= 0 { 0 } else if count < slots_per_word { low_bits(count) } else { u32.max_value() }
}

// Returns a word that has just its lowest `count` bits set.
fn low_bits(count: Int) -> u32 {
  require 0 <= count < slots_per_word

  (u32(1) << count) - 1
}

// The number of bits that are set among the word's lowest `bits`.
spec fn ones_below(word: u32, bits: Int) -> Int {
  if bits <= 0 {
    0
  } else if bits >= slots_per_word {
    word.count_ones()
  } else {
    (word & low_bits(bits)).count_ones()
  }
}

proof fn one_more_bit(word: u32, bit: Int) {
  require 0 <= bit < slots_per_word

  about ones_below
  claim ones_below(word, bit + 1) == ones_below(word, bit) + Int(has_bit32(word, bit)) by {
    cases bit
  }
}
