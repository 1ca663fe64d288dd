// What a day promises over any number of calls. These make the real calls, and are never built.

must be proved

import ./clash { book, move, split, unbook }
import ./rules { covers, has_slot, holds, is_named_alike }
import ./schedule { Bitmap, Booking, BookingId, Building, Day, Place, TravelTable, slots_per_day }

pub type Request =
  | book(Booking)
  | cancel(Booking)
  | move_within(Booking, Place)
  | move_out_to(Day, Booking, Place)
  | move_in_from(Day, Booking, Place)
  | split(Booking, Int, BookingId)

// An accepted booking keeps all of its slots, its building and its half-day flag, whatever else is
// booked, moved, split or cancelled. Then its own cancellation succeeds, and a repeat is refused.
pub fn a_booking_stays_until_cancelled(
  edit day: Day,
  booking: Booking,
  others: [Request],
  travel: TravelTable,
) -> ProofOnly<Bool> {
  proved require every request in others { not names(request, booking) }
  claim result

  if book(edit day, booking, travel) is not :no_conflict { return proof_only(true) }
  for request in others {
    invariant day.resource == booking.resource and holds(day, booking) and is_intact(day, booking)

    carry_out(edit day, request, travel)
  }

  spec was_intact = is_intact(day, booking)
  first = unbook(edit day, booking)
  second = unbook(edit day, booking)
  proof_only(was_intact and first is none and second is some(:not_booked))
}

// After a split, the old name is refused. Either part can then be cancelled first, which frees just
// its own slots. The other can still be cancelled, and neither can be twice.
pub fn each_part_is_cancelled_once(
  edit day: Day,
  booking: Booking,
  at: Int,
  second_id: BookingId,
  is_in_order: Bool,
) -> ProofOnly<Bool> {
  claim result

  if split(edit day, booking, at, second_id) is not :no_conflict { return proof_only(true) }
  first = Booking { ..booking, length: at - booking.start }
  second = Booking { ..booking, id: second_id, start: at, length: booking.length - first.length }
  (one, other) = if is_in_order { (first, second) } else { (second, first) }

  if unbook(edit day, booking) is not some(:not_booked) { return proof_only(false) }
  if unbook(edit day, one) is not none { return proof_only(false) }
  spec freed_just_one = every slot in 0..slots_per_day {
    has_slot(day.booked, slot) == (has_slot(old day.booked, slot) and not covers(one, slot))
  }

  if unbook(edit day, one) is not some(:not_booked) { return proof_only(false) }
  if unbook(edit day, other) is not none { return proof_only(false) }
  repeated = unbook(edit day, other)
  proof_only(freed_just_one and repeated is some(:not_booked))
}

// The request would cancel, move or split this booking of the day's.
spec fn names(request: Request, booking: Booking) -> Bool {
  match request {
    :cancel(named) | :move_within(named, _) | :move_out_to(_, named, _) | :split(named, _, _) =>
      is_named_alike(named, booking)
    :book(_) | :move_in_from(_, _, _) => false
  }
}

spec fn is_intact(day: Day, booking: Booking) -> Bool {
  has_slot(day.half_days, booking.start) == booking.is_half_day and every slot in 0..slots_per_day {
    if covers(booking, slot) {
      has_slot(day.booked, slot) and day.buildings[slot] == booking.building
    }
  }
}

// If a day is filled in with only its slots and buildings, no requests ever free those slots.
pub fn slots_filled_by_hand_stay_booked(
  resource: Int,
  daily_cap: u16,
  booked: Bitmap,
  buildings: [Building; slots_per_day],
  requests: [Request],
  travel: TravelTable,
) -> Day {
  claim every slot in 0..slots_per_day {
    if has_slot(booked, slot) { has_slot(result.booked, slot) }
  }

  var day = Day { resource, daily_cap, booked, buildings }
  for request in requests {
    invariant every slot in 0..slots_per_day {
      if has_slot(booked, slot) {
        has_slot(day.booked, slot)
          and every other: Booking { not (holds(day, other) and covers(other, slot)) }
      }
    }

    carry_out(edit day, request, travel)
  }

  day
}

fn carry_out(edit day: Day, request: Request, travel: TravelTable) {
  claim day.resource == old day.resource
  claim every kept: Booking {
    if holds(old day, kept) and is_intact(old day, kept) and not names(request, kept) {
      holds(day, kept) and is_intact(day, kept)
    }
  }

  match request {
    :book(booking) => { _ = book(edit day, booking, travel) }
    :cancel(booking) => { _ = unbook(edit day, booking) }
    :move_within(booking, to) => {
      var no_other_day = List<Day>()
      _ = move(edit day, booking, edit no_other_day, to, travel)
    }
    :move_out_to(other, booking, to) => {
      var other_day = [other]
      _ = move(edit day, booking, edit other_day, to, travel)
    }
    :move_in_from(other, booking, to) => {
      var source = other, this_day = [day]
      _ = move(edit source, booking, edit this_day, to, travel)
      day = this_day[0]
    }
    :split(booking, at, second_id) => { _ = split(edit day, booking, at, second_id) }
  }
}
