// Scans and changes a day's bitmap, a word at a time.

import ./plain
import ./rules { has_slot, is_free, is_next, is_previous }
import ./schedule { Bitmap, Slot, slots_per_day, slots_per_word, words_per_day }

// The scans read two words as one, so a day is four pairs and then the last word by itself.
const slots_per_pair = 2 * slots_per_word
const pairs_per_day = words_per_day / 2
const last_word = words_per_day - 1
const last_word_start = last_word * slots_per_word

// Returns the first booked slot from `start` on, or the end of the day if there's none.
pub inline fn free_until(booked: Bitmap, start: Slot) -> Size {
  claim result == (plain.first_booked(booked, start) else slots_per_day)

  if start >= last_word_start {
    word = booked[last_word] >> (start % slots_per_word)
    return if word == 0 { slots_per_day } else { start + word.trailing_zeros() }
  }

  // This pair begins at the word that has `start`, so it sees at least 33 slots ahead. That's
  // enough to find most overlaps without the loop.
  ahead = pair_at(booked, start / slots_per_word) >> (start % slots_per_word)
  proof lowest_is_next(
    ahead,
    booked,
    start,
    start / slots_per_word * slots_per_word + slots_per_pair,
  )
  if ahead != 0 { return start + ahead.trailing_zeros() }

  // A `for` here would be vectorized, which is slower for three passes.
  var index = start / slots_per_pair + 1
  while index < pairs_per_day {
    invariant is_free(booked, start, index * slots_per_pair)

    pair = pair_at(booked, 2 * index)
    proof lowest_is_next(pair, booked, index * slots_per_pair, (index + 1) * slots_per_pair)
    if pair != 0 { return index * slots_per_pair + pair.trailing_zeros() }
    index += 1
  }

  proof lowest_is_next(booked[last_word], booked, last_word_start, slots_per_day)
  last_word_start + booked[last_word].trailing_zeros()
}

// Returns the last booked slot before `end`.
pub inline fn last_booked(booked: Bitmap, end: Slot) -> Slot? {
  claim same as plain.last_booked
  claim match result {
    some(slot) => is_previous(booked, slot, end)
    none => is_free(booked, 0, end)
  }

  var index = end / slots_per_pair
  if end < last_word_start {
    pair = pair_at(booked, 2 * index) & ((u64(1) << (end % slots_per_pair)) - 1)
    proof highest_is_previous(pair, booked, index * slots_per_pair, end)
    if pair != 0 {
      return (index + 1) * slots_per_pair - 1 - pair.leading_zeros()
    }
  } else {
    word = booked[last_word] & low_bits(end % slots_per_word)
    proof highest_is_previous(word, booked, last_word_start, end)
    if word != 0 { return slots_per_day - 1 - word.leading_zeros() }
  }

  while index > 0 {
    invariant is_free(booked, index * slots_per_pair, end)

    index -= 1
    pair = pair_at(booked, 2 * index)
    proof highest_is_previous(pair, booked, index * slots_per_pair, (index + 1) * slots_per_pair)
    if pair != 0 {
      return (index + 1) * slots_per_pair - 1 - pair.leading_zeros()
    }
  }

  none
}

// A sum of these counts would be vectorized, which is slower than subtracting them.
pub inline fn count_free(booked: Bitmap) -> Int {
  claim result == slots_per_day - plain.count_booked(booked)

  proof counting_by_words(booked)
  slots_per_day
    - pair_at(booked, 0).count_ones()
    - pair_at(booked, 2).count_ones()
    - pair_at(booked, 4).count_ones()
    - pair_at(booked, 6).count_ones()
    - booked[last_word].count_ones()
}

// Returns the word at `index` and the one after it, which compiles to one load.
inline fn pair_at(booked: Bitmap, index: Int) -> u64 {
  require 0 <= index < last_word
  claim every bit in 0..64 {
    has_bit(result, bit) == has_slot(booked, index * slots_per_word + bit)
  }

  claim result.count_ones() == booked[index].count_ones() + booked[index + 1].count_ones()

  proof joining_keeps_bits(booked[index], booked[index + 1])
  u64(booked[index]) | (u64(booked[index + 1]) << slots_per_word)
}

pub fn is_set(bits: Bitmap, slot: Slot) -> Bool {
  claim result == has_slot(bits, slot)

  (bits[slot / slots_per_word] >> (slot % slots_per_word)) & 1 == 1
}

// Returns whether every slot from `start` up to `end` is booked.
pub inline fn is_full(booked: Bitmap, start: Int, end: Int) -> Bool {
  require 0 <= start < end <= slots_per_day
  claim result == every slot in start..end { has_slot(booked, slot) }

  last = end - 1
  var index = start / slots_per_word, mask = ~low_bits(start % slots_per_word)
  while index < last / slots_per_word {
    invariant every bit in 0..32 {
      has_bit32(mask, bit) == (start <= index * slots_per_word + bit)
    }

    invariant every slot in start..index * slots_per_word { has_slot(booked, slot) }

    if booked[index] & mask != mask { return false }
    index += 1
    mask = u32.max_value()
  }

  mask &= u32.max_value() >> (slots_per_word - 1 - last % slots_per_word)
  booked[index] & mask == mask
}

// Marks the slots from `start` up to `end` as booked or as free.
pub fn set_range(edit booked: Bitmap, start: Int, end: Int, is_booked: Bool) {
  require 0 <= start < end <= slots_per_day
  claim every slot in 0..slots_per_day {
    has_slot(booked, slot)
      == if start <= slot < end { is_booked } else { has_slot(old booked, slot) }
  }

  last = end - 1
  var index = start / slots_per_word, mask = ~low_bits(start % slots_per_word)
  while index < last / slots_per_word {
    invariant every bit in 0..32 {
      has_bit32(mask, bit) == (start <= index * slots_per_word + bit)
    }

    invariant every slot in 0..slots_per_day {
      has_slot(booked, slot)
        == if start <= slot < index * slots_per_word {
          is_booked
        } else {
          has_slot(old booked, slot)
        }
    }

    booked[index] = with_bits(booked[index], mask, is_booked)
    index += 1
    mask = u32.max_value()
  }

  mask &= u32.max_value() >> (slots_per_word - 1 - last % slots_per_word)
  booked[index] = with_bits(booked[index], mask, is_booked)
}

// Sets one slot, and clears the others from `start` up to `end`.
pub fn set_only(edit bits: Bitmap, start: Int, end: Int, chosen: Int) {
  require 0 <= start <= chosen < end <= slots_per_day
  claim every slot in 0..slots_per_day {
    has_slot(bits, slot)
      == if start <= slot < end { slot == chosen } else { has_slot(old bits, slot) }
  }

  set_range(edit bits, start, end, false)
  set_range(edit bits, chosen, chosen + 1, true)
}

// Returns the word with the mask's bits set or cleared.
fn with_bits(word: u32, mask: u32, is_set: Bool) -> u32 {
  claim every bit in 0..32 {
    has_bit32(result, bit) == if has_bit32(mask, bit) { is_set } else { has_bit32(word, bit) }
  }

  if is_set { word | mask } else { word & ~mask }
}

// Returns a word that has just its lowest `count` bits set.
fn low_bits(count: Int) -> u32 {
  require 0 <= count < slots_per_word

  (u32(1) << count) - 1
}

// A bitmap has no spare bits, so it doesn't matter how its slots came to be set.
pub proof fn same_slots_are_equal(one: Bitmap, other: Bitmap) {
  require every slot in 0..slots_per_day { has_slot(one, slot) == has_slot(other, slot) }
  claim one == other

  prove every index in 0..words_per_day { one[index] == other[index] } by {
    same_bits_are_equal(one[index], other[index])
  }
}

proof fn same_bits_are_equal(one: u32, other: u32) {
  require every bit in 0..32 { has_bit32(one, bit) == has_bit32(other, bit) }
  claim one == other
}

// The number of bits that are set among the word's lowest `bits`.
spec fn ones_below(word: u32, bits: Int) -> Int {
  if bits <= 0 {
    0
  } else if bits >= slots_per_word {
    word.count_ones()
  } else {
    (word & low_bits(bits)).count_ones()
  }
}

proof fn one_more_bit(word: u32, bit: Int) {
  require 0 <= bit < slots_per_word

  about ones_below
  claim ones_below(word, bit + 1) == ones_below(word, bit) + Int(has_bit32(word, bit)) by {
    cases bit
  }
}

proof fn joining_keeps_bits(low: u32, high: u32) {
  spec pair = u64(low) | (u64(high) << 32)

  claim every bit in 0..32 { has_bit(pair, bit) == has_bit32(low, bit) }
  claim every bit in 32..64 { has_bit(pair, bit) == has_bit32(high, bit - 32) }
  claim pair.count_ones() == low.count_ones() + high.count_ones()
}

// The bits stand for the slots from `first` up to `end`, and any others are clear.
spec fn shows(bits: u64, booked: Bitmap, first: Int, end: Int) -> Bool {
  every bit in 0..64 {
    has_bit(bits, bit) == (first + bit < end and has_slot(booked, first + bit))
  }
}

proof fn lowest_is_next(bits: u64, booked: Bitmap, first: Int, end: Int) {
  require end <= first + 64, shows(bits, booked, first, end)
  claim if bits == 0 {
    is_free(booked, first, end)
  } else {
    is_next(booked, first + bits.trailing_zeros(), first)
  }
}

proof fn highest_is_previous(bits: u64, booked: Bitmap, first: Int, end: Int) {
  require end <= first + 64, shows(bits, booked, first, end)
  claim if bits == 0 {
    is_free(booked, first, end)
  } else {
    is_previous(booked, first + 63 - bits.leading_zeros(), end)
  }
}

proof fn counting_by_words(booked: Bitmap) {
  claim plain.count_booked(booked) == booked.sum(word => word.count_ones())

  prove every index in 0..words_per_day + 1 {
    plain.count_booked.given(booked).after(index * slots_per_word).count
      == booked[..index].sum(word => word.count_ones())
  } by {
    if index > 0 { counting_one_word(booked, index - 1) }
  }
}

// One word stands for 32 passes of the plain loop.
proof fn counting_one_word(booked: Bitmap, index: Int) {
  require 0 <= index < words_per_day

  spec first = index * slots_per_word

  claim plain.count_booked.given(booked).after(first + slots_per_word).count
    == plain.count_booked.given(booked).after(first).count + booked[index].count_ones()

  prove every bits in 0..slots_per_word + 1 {
    plain.count_booked.given(booked).after(first + bits).count
      == plain.count_booked.given(booked).after(first).count + ones_below(booked[index], bits)
  }
}
