// Scans and changes any of a day's bitmaps, a word at a time. A slot is set or clear, and what that
// means is up to the caller. The claims compare each scan with its slot-by-slot twin in plain.stet.

import ./plain
import ./rules { has_slot, is_clear, is_next, is_previous }
import ./schedule { Bitmap, Slot, slots_per_day, slots_per_word, words_per_day }

// The scans read two words as one, so a day is four pairs and then the last word by itself.
const slots_per_pair = 2 * slots_per_word
const pairs_per_day = words_per_day / 2
const last_word = words_per_day - 1
const last_word_start = last_word * slots_per_word

// Returns the first slot from `start` on that's set, or the end of the day if there's none.
pub inline fn next_set(bits: Bitmap, start: Slot) -> Size {
  claim result == (plain.next_set(bits, start) else slots_per_day)

  if start >= last_word_start {
    word = bits[last_word] >> (start % slots_per_word)
    return if word == 0 { slots_per_day } else { start + word.trailing_zeros() }
  }

  // This pair begins at the word that has `start`, so it sees at least 33 slots ahead. That's
  // enough to find most overlaps without the loop.
  ahead = pair_at(bits, start / slots_per_word) >> (start % slots_per_word)
  proof lowest_is_next(ahead, bits, start, start / slots_per_word * slots_per_word + slots_per_pair)
  if ahead != 0 { return start + ahead.trailing_zeros() }

  // A `for` here would be vectorized, which is slower for three passes.
  var index = start / slots_per_pair + 1
  while index < pairs_per_day {
    invariant is_clear(bits, start, index * slots_per_pair)

    pair = pair_at(bits, 2 * index)
    proof lowest_is_next(pair, bits, index * slots_per_pair, (index + 1) * slots_per_pair)
    if pair != 0 { return index * slots_per_pair + pair.trailing_zeros() }
    index += 1
  }

  proof lowest_is_next(bits[last_word], bits, last_word_start, slots_per_day)
  last_word_start + bits[last_word].trailing_zeros()
}

// Returns the last slot before `end` that's set.
pub inline fn previous_set(bits: Bitmap, end: Slot) -> Slot? {
  claim same as plain.previous_set
  claim match result {
    some(slot) => is_previous(bits, slot, end)
    none => is_clear(bits, 0, end)
  }

  var index = end / slots_per_pair
  if end < last_word_start {
    pair = pair_at(bits, 2 * index) & ((u64(1) << (end % slots_per_pair)) - 1)
    proof highest_is_previous(pair, bits, index * slots_per_pair, end)
    if pair != 0 {
      return (index + 1) * slots_per_pair - 1 - pair.leading_zeros()
    }
  } else {
    word = bits[last_word] & low_bits(end % slots_per_word)
    proof highest_is_previous(word, bits, last_word_start, end)
    if word != 0 { return slots_per_day - 1 - word.leading_zeros() }
  }

  while index > 0 {
    invariant is_clear(bits, index * slots_per_pair, end)

    index -= 1
    pair = pair_at(bits, 2 * index)
    proof highest_is_previous(pair, bits, index * slots_per_pair, (index + 1) * slots_per_pair)
    if pair != 0 {
      return (index + 1) * slots_per_pair - 1 - pair.leading_zeros()
    }
  }

  none
}

// A sum of these counts would be vectorized, which is slower than subtracting them.
pub inline fn count_clear(bits: Bitmap) -> Int {
  claim result == slots_per_day - plain.count_set(bits)

  proof counting_by_words(bits)
  slots_per_day
    - pair_at(bits, 0).count_ones()
    - pair_at(bits, 2).count_ones()
    - pair_at(bits, 4).count_ones()
    - pair_at(bits, 6).count_ones()
    - bits[last_word].count_ones()
}

// Returns the word at `index` and the one after it, which compiles to one load.
inline fn pair_at(bits: Bitmap, index: Int) -> u64 {
  require 0 <= index < last_word
  claim every bit in 0..64 {
    has_bit(result, bit) == has_slot(bits, index * slots_per_word + bit)
  }

  claim result.count_ones() == bits[index].count_ones() + bits[index + 1].count_ones()

  proof joining_keeps_bits(bits[index], bits[index + 1])
  u64(bits[index]) | (u64(bits[index + 1]) << slots_per_word)
}

pub fn is_set(bits: Bitmap, slot: Slot) -> Bool {
  claim result == has_slot(bits, slot)

  (bits[slot / slots_per_word] >> (slot % slots_per_word)) & 1 == 1
}

// Returns whether every slot from `start` up to `end` is set.
pub inline fn is_all_set(bits: Bitmap, start: Int, end: Int) -> Bool {
  require 0 <= start < end <= slots_per_day
  claim result == every slot in start..end { has_slot(bits, slot) }

  last = end - 1
  var index = start / slots_per_word, mask = ~low_bits(start % slots_per_word)
  while index < last / slots_per_word {
    invariant every bit in 0..32 {
      has_bit32(mask, bit) == (start <= index * slots_per_word + bit)
    }

    invariant every slot in start..index * slots_per_word { has_slot(bits, slot) }

    if bits[index] & mask != mask { return false }
    index += 1
    mask = u32.max_value()
  }

  mask &= u32.max_value() >> (slots_per_word - 1 - last % slots_per_word)
  bits[index] & mask == mask
}

// Sets or clears the slots from `start` up to `end`.
pub fn set_range(edit bits: Bitmap, start: Int, end: Int, value: Bool) {
  require 0 <= start < end <= slots_per_day
  claim every slot in 0..slots_per_day {
    has_slot(bits, slot) == if start <= slot < end { value } else { has_slot(old bits, slot) }
  }

  last = end - 1
  var index = start / slots_per_word, mask = ~low_bits(start % slots_per_word)
  while index < last / slots_per_word {
    invariant every bit in 0..32 {
      has_bit32(mask, bit) == (start <= index * slots_per_word + bit)
    }

    invariant every slot in 0..slots_per_day {
      has_slot(bits, slot)
        == if start <= slot < index * slots_per_word { value } else { has_slot(old bits, slot) }
    }

    bits[index] = with_bits(bits[index], mask, value)
    index += 1
    mask = u32.max_value()
  }

  mask &= u32.max_value() >> (slots_per_word - 1 - last % slots_per_word)
  bits[index] = with_bits(bits[index], mask, value)
}

// Sets or clears one slot.
pub fn set_slot(edit bits: Bitmap, slot: Slot, value: Bool) {
  claim every other in 0..slots_per_day {
    has_slot(bits, other) == if other == slot { value } else { has_slot(old bits, other) }
  }

  index = slot / slots_per_word
  bits[index] = with_bits(bits[index], u32(1) << (slot % slots_per_word), value)
}

// Returns the word with the mask's bits set or cleared.
fn with_bits(word: u32, mask: u32, value: Bool) -> u32 {
  claim every bit in 0..32 {
    has_bit32(result, bit) == if has_bit32(mask, bit) { value } else { has_bit32(word, bit) }
  }

  if value { word | mask } else { word & ~mask }
}

// Returns a word that has just its lowest `count` bits set.
fn low_bits(count: Int) -> u32 {
  require 0 <= count < slots_per_word

  (u32(1) << count) - 1
}

// A bitmap has no spare bits, so it doesn't matter how its slots came to be set.
pub proof fn same_slots_are_equal(one: Bitmap, other: Bitmap) {
  require every slot in 0..slots_per_day { has_slot(one, slot) == has_slot(other, slot) }
  claim one == other

  prove every index in 0..words_per_day { one[index] == other[index] } by {
    same_bits_are_equal(one[index], other[index])
  }
}

proof fn same_bits_are_equal(one: u32, other: u32) {
  require every bit in 0..32 { has_bit32(one, bit) == has_bit32(other, bit) }
  claim one == other
}

// The number of bits that are set among the word's lowest `count`.
spec fn ones_below(word: u32, count: Int) -> Int {
  if count <= 0 {
    0
  } else if count >= slots_per_word {
    word.count_ones()
  } else {
    (word & low_bits(count)).count_ones()
  }
}

proof fn one_more_bit(word: u32, bit: Int) {
  require 0 <= bit < slots_per_word

  about ones_below
  claim ones_below(word, bit + 1) == ones_below(word, bit) + Int(has_bit32(word, bit)) by {
    cases bit
  }
}

proof fn joining_keeps_bits(low: u32, high: u32) {
  spec pair = u64(low) | (u64(high) << 32)

  claim every bit in 0..32 { has_bit(pair, bit) == has_bit32(low, bit) }
  claim every bit in 32..64 { has_bit(pair, bit) == has_bit32(high, bit - 32) }
  claim pair.count_ones() == low.count_ones() + high.count_ones()
}

// The pair's bits stand for the slots from `first` up to `end`, and any others are clear.
spec fn shows(pair: u64, bits: Bitmap, first: Int, end: Int) -> Bool {
  every bit in 0..64 {
    has_bit(pair, bit) == (first + bit < end and has_slot(bits, first + bit))
  }
}

proof fn lowest_is_next(pair: u64, bits: Bitmap, first: Int, end: Int) {
  require end <= first + 64, shows(pair, bits, first, end)
  claim if pair == 0 {
    is_clear(bits, first, end)
  } else {
    is_next(bits, first + pair.trailing_zeros(), first)
  }
}

proof fn highest_is_previous(pair: u64, bits: Bitmap, first: Int, end: Int) {
  require end <= first + 64, shows(pair, bits, first, end)
  claim if pair == 0 {
    is_clear(bits, first, end)
  } else {
    is_previous(bits, first + 63 - pair.leading_zeros(), end)
  }
}

proof fn counting_by_words(bits: Bitmap) {
  claim plain.count_set(bits) == bits.sum(word => word.count_ones())

  prove every index in 0..words_per_day + 1 {
    plain.count_set.given(bits).after(index * slots_per_word).count
      == bits[..index].sum(word => word.count_ones())
  } by {
    if index > 0 { counting_one_word(bits, index - 1) }
  }
}

// One word stands for 32 passes of the plain loop.
proof fn counting_one_word(bits: Bitmap, index: Int) {
  require 0 <= index < words_per_day

  spec first = index * slots_per_word

  claim plain.count_set.given(bits).after(first + slots_per_word).count
    == plain.count_set.given(bits).after(first).count + bits[index].count_ones()

  prove every done in 0..slots_per_word + 1 {
    plain.count_set.given(bits).after(first + done).count
      == plain.count_set.given(bits).after(first).count + ones_below(bits[index], done)
  }
}
