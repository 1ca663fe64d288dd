// The terms that the claims use, taken from SPEC.md. None of this is built, and it calls none of
// the code that it judges.

import ./schedule { Bitmap }

pub spec fn has_slot(booked: Bitmap, slot: Int) -> Bool {
  0 <= slot < 288 and has_bit32(booked[slot / 32], slot % 32)
}

pub spec fn is_free(booked: Bitmap, start: Int, end: Int) -> Bool {
  every slot in start..end { not has_slot(booked, slot) }
}

// The slot is the last booked one before `end`.
pub spec fn is_previous(booked: Bitmap, slot: Int, end: Int) -> Bool {
  slot < end and has_slot(booked, slot) and is_free(booked, slot + 1, end)
}

pub proof fn one_previous(booked: Bitmap, end: Int) {
  claim every a in 0..288 {
    every b in 0..288 {
      if is_previous(booked, a, end) and is_previous(booked, b, end) { a == b }
    }
  }
}
