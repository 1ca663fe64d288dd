// What a day promises over any number of calls. These make the real calls, and are never built.

must be proved

import ./clash { book, unbook }
import ./rules { covers, has_slot, holds, is_named_alike }
import ./schedule { Bitmap, Booking, Building, Day, TravelTable, slots_per_day }

pub type Request = book(Booking) | cancel(Booking)

// An accepted booking keeps all of its slots, whatever else is booked or cancelled. Then its own
// cancellation succeeds, and a repeat of that is refused.
pub fn a_booking_stays_until_cancelled(
  edit day: Day,
  booking: Booking,
  others: [Request],
  travel: TravelTable,
) -> ProofOnly<Bool> {
  proved require every request in others {
    if request is :cancel(other) { not is_named_alike(other, booking) }
  }

  claim result

  if book(edit day, booking, travel) is not :no_conflict { return proof_only(true) }
  for request in others {
    invariant day.resource == booking.resource and holds(day, booking)

    carry_out(edit day, request, travel)
  }

  spec keeps_its_slots = every slot in 0..slots_per_day {
    if covers(booking, slot) { has_slot(day.booked, slot) }
  }

  first = unbook(edit day, booking)
  second = unbook(edit day, booking)
  proof_only(keeps_its_slots and first is none and second is some(:not_booked))
}

// If a day is filled in with only its slots and buildings, no requests ever free those slots.
pub fn slots_filled_by_hand_stay_booked(
  resource: Int,
  daily_cap: u16,
  booked: Bitmap,
  buildings: [Building; slots_per_day],
  requests: [Request],
  travel: TravelTable,
) -> Day {
  claim every slot in 0..slots_per_day {
    if has_slot(booked, slot) { has_slot(result.booked, slot) }
  }

  var day = Day { resource, daily_cap, booked, buildings }
  for request in requests {
    invariant every slot in 0..slots_per_day {
      if has_slot(booked, slot) {
        has_slot(day.booked, slot)
          and every other: Booking { not (holds(day, other) and covers(other, slot)) }
      }
    }

    carry_out(edit day, request, travel)
  }

  day
}

fn carry_out(edit day: Day, request: Request, travel: TravelTable) {
  match request {
    :book(booking) => { _ = book(edit day, booking, travel) }
    :cancel(booking) => { _ = unbook(edit day, booking) }
  }
}
