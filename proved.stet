// The promises that aren't about a single call: two about the rules, and the rest about a series of
// calls. Those make the real calls. None of this is built.

must be proved

import ./clash { book, move, split, unbook }
import ./rules {
  covers, has_slot, holds, is_all_booked, is_named_alike, is_part, is_right_answer, share_a_slot,
}
import ./schedule {
  Answer, Bitmap, Booking, BookingId, Building, Day, Place, TravelTable, slots_per_day,
}
import ./storage { is_half_day_at, remembers }

// Every request has at most one right answer. So the rules leave the code no choice, and a slip
// that both checks share can't be proved.
pub proof fn only_one_answer(
  day: Day,
  booking: Booking,
  travel: TravelTable,
  one: Answer,
  other: Answer,
) {
  require is_right_answer(day, booking, travel, one), is_right_answer(day, booking, travel, other)
  claim one == other
}

pub proof fn no_slot_is_held_twice(day: Day, one: Booking, other: Booking, slot: Int) {
  require holds(day, one), holds(day, other), covers(one, slot), covers(other, slot)
  claim is_named_alike(one, other)
}

pub type Request =
  | book(Booking)
  | cancel(Booking)
  | move_within(Booking, Place)
  | move_out_to(Day, Booking, Place)
  | move_in_from(Day, Booking, Place)
  | split(Booking, Int, BookingId)

// An accepted booking keeps all of its slots, its building and its half-day flag, whatever else is
// booked, moved, split or cancelled. Then its own cancellation succeeds, and a repeat is refused.
pub fn a_booking_stays_until_cancelled(
  edit day: Day,
  booking: Booking,
  others: [Request],
  travel: TravelTable,
) -> ProofOnly<Bool> {
  proved require every request in others { not names(request, booking) }
  claim result

  if book(edit day, booking, travel) is not :no_conflict { return proof_only(true) }
  for request in others {
    invariant day.resource == booking.resource and holds(day, booking) and is_intact(day, booking)

    _ = carry_out(edit day, request, travel)
  }

  spec was_intact = is_intact(day, booking)
  first = unbook(edit day, booking)
  second = unbook(edit day, booking)
  proof_only(was_intact and first is none and second is some(:not_booked))
}

// After a split, the old name is refused. Either part can then be cancelled first, which frees just
// its own slots. The other can still be cancelled, and neither can be twice.
pub fn each_part_is_cancelled_once(
  edit day: Day,
  booking: Booking,
  at: Int,
  second_id: BookingId,
  is_in_order: Bool,
) -> ProofOnly<Bool> {
  claim result

  if split(edit day, booking, at, second_id) is not :no_conflict { return proof_only(true) }
  first = Booking { ..booking, length: at - booking.start }
  second = Booking { ..booking, id: second_id, start: at, length: booking.length - first.length }
  (one, other) = if is_in_order { (first, second) } else { (second, first) }

  if unbook(edit day, booking) is not some(:not_booked) { return proof_only(false) }
  if unbook(edit day, one) is not none { return proof_only(false) }
  spec freed_just_one = every slot in 0..slots_per_day {
    has_slot(day.booked, slot) == (has_slot(old day.booked, slot) and not covers(one, slot))
  }

  if unbook(edit day, one) is not some(:not_booked) { return proof_only(false) }
  if unbook(edit day, other) is not none { return proof_only(false) }
  repeated = unbook(edit day, other)
  proof_only(freed_just_one and repeated is some(:not_booked))
}

// The request would cancel, move or split this booking of the day's.
spec fn names(request: Request, booking: Booking) -> Bool {
  match request {
    :cancel(named) | :move_within(named, _) | :move_out_to(_, named, _) | :split(named, _, _) =>
      is_named_alike(named, booking)
    :book(_) | :move_in_from(_, _, _) => false
  }
}

spec fn is_intact(day: Day, booking: Booking) -> Bool {
  is_half_day_at(day, booking.start) == booking.is_half_day and every slot in 0..slots_per_day {
    if covers(booking, slot) {
      has_slot(day.booked, slot) and day.buildings[slot] == booking.building
    }
  }
}

// If a day is filled in with only its slots and buildings, no requests ever free those slots.
pub fn slots_filled_by_hand_stay_booked(
  resource: Int,
  daily_cap: u16,
  booked: Bitmap,
  buildings: [Building; slots_per_day],
  requests: [Request],
  travel: TravelTable,
) -> Day {
  claim every slot in 0..slots_per_day {
    if has_slot(booked, slot) { has_slot(result.booked, slot) }
  }

  var day = Day { resource, daily_cap, booked, buildings }
  for request in requests {
    invariant every slot in 0..slots_per_day {
      if has_slot(booked, slot) {
        has_slot(day.booked, slot)
          and every other: Booking { not (holds(day, other) and covers(other, slot)) }
      }
    }

    _ = carry_out(edit day, request, travel)
  }

  day
}

pub type Event =
  | request(Request, TravelTable)
  | edit_by_hand(Bitmap, [Building; slots_per_day], u16)

// Start a day from all zeros, and change its slots, buildings and cap by hand between requests. A
// booking can then be cancelled exactly when the answers so far say that it was made and hasn't
// ended, and all of its slots are booked. No last request moves or splits it otherwise.
pub fn a_booking_is_held_until_it_ends(
  resource: Int,
  events: [Event],
  booking: Booking,
  last: Request,
  travel: TravelTable,
) -> ProofOnly<Bool> {
  claim result

  var day = Day { resource, daily_cap: 0 }
  spec var is_live = false
  for event in events {
    invariant day.resource == resource and remembers(day, booking) == is_live

    match event {
      :request(request, times) => {
        if carry_out(edit day, request, times) {
          spec is_live = is_live_after(request, booking, is_live)
        }
      }
      :edit_by_hand(booked, buildings, daily_cap) => {
        day = Day { ..day, booked, buildings, daily_cap }
      }
    }
  }

  spec is_held = is_live and is_all_booked(day, booking)
  var other = copy day
  is_cancelled = unbook(edit other, booking) is none
  has_acted = carry_out(edit day, last, travel)
  proof_only(
    is_cancelled == (is_held and booking.resource == resource)
      and if has_acted and names(last, booking) { is_held }
  )
}

// Whether the booking has been made and hasn't ended, once the request has been accepted. This goes
// by the requests alone, and not by how a day stores its bookings.
spec fn is_live_after(request: Request, booking: Booking, was_live: Bool) -> Bool {
  is_left = was_live and not names(request, booking)
  match request {
    :cancel(_) | :move_out_to(_, _, _) => is_left
    :split(named, at, second_id) => is_left or is_part(booking, named, at, second_id)
    :book(added) => if share_a_slot(booking, added) {
      is_named_alike(booking, added)
    } else {
      is_left
    }
    :move_within(named, to) | :move_in_from(_, named, to) => {
      added = Booking { ..named, start: to.start, length: to.length }
      if share_a_slot(booking, added) { is_named_alike(booking, added) } else { is_left }
    }
  }
}

// Returns whether the request was accepted.
fn carry_out(edit day: Day, request: Request, travel: TravelTable) -> Bool {
  claim day.resource == old day.resource
  claim every kept: Booking {
    if holds(old day, kept) and is_intact(old day, kept) and not names(request, kept) {
      holds(day, kept) and is_intact(day, kept)
    }
  }

  claim every booking: Booking {
    was_live = remembers(old day, booking)
    remembers(day, booking)
      == if result { is_live_after(request, booking, was_live) } else { was_live }
  }

  claim every booking: Booking {
    if result and names(request, booking) { holds(old day, booking) }
  }

  match request {
    :book(booking) => book(edit day, booking, travel) is :no_conflict
    :cancel(booking) => unbook(edit day, booking) is none
    :move_within(booking, to) => {
      var no_other_day = List<Day>()
      move(edit day, booking, edit no_other_day, to, travel) is :no_conflict
    }
    :move_out_to(other, booking, to) => {
      var other_day = [other]
      move(edit day, booking, edit other_day, to, travel) is :no_conflict
    }
    :move_in_from(other, booking, to) => {
      var source = other, this_day = [day]
      answer = move(edit source, booking, edit this_day, to, travel)
      day = this_day[0]
      answer is :no_conflict
    }
    :split(booking, at, second_id) => split(edit day, booking, at, second_id) is :no_conflict
  }
}
