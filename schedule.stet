// What the scheduling program passes in, and what it gets back. A request that makes no sense gets
// a Problem as its answer, as long as C gives valid pointers and the travel table's true size.

// A slot is five minutes, and slot 0 begins at midnight.
export const slots_per_day = 288

// The fewest slots that a half-day booking may cover.
export const half_day_slots = 48

// Nine words of 32 bits are exactly a day, so a bitmap has no spare bits.
export const slots_per_word = 32
export const words_per_day = slots_per_day / slots_per_word

pub type Slot = Int where 0 <= it < slots_per_day

pub type Bitmap = [u32; words_per_day]

// A building's row and column in the TravelTable.
pub type Building = u16

// The scheduling program chooses these. They may repeat, and 0 is an id like any other.
pub type BookingId = u32

// One resource's day.
pub data Day {
  resource: Int,

  // The most slots that may be booked. 288 or more is no cap at all.
  daily_cap: u16,

  // Slot s is booked if bit s % 32 of word s / 32 is set, counting from the lowest bit.
  booked: Bitmap = [0; words_per_day],

  // Where the resource is during each booked slot. A free slot's entry is ignored.
  buildings: [Building; slots_per_day] = [0; slots_per_day],

  // The first slot and the last of each booking that hasn't ended. One that has may leave its last
  // slot behind. Start these clear, and leave them alone when you free or mark slots by hand.
  first_slots: Bitmap = [0; words_per_day],
  last_slots: Bitmap = [0; words_per_day],

  // Each booking's id, at its first slot. The other entries are ignored.
  ids: [BookingId; slots_per_day] = [0; slots_per_day],

  // Whether each booking was accepted as a half day, at its first slot. The other bits are ignored.
  half_days: Bitmap = [0; words_per_day],
}

// A proposed booking, of `length` slots from `start` on.
pub data Booking {
  resource: Int,
  building: Building,
  start: Int,
  length: Int,
  is_half_day: Bool = false,
  id: BookingId = 0,
}

// Where a booking is moved to. It has no id or half-day flag, since the booking keeps its own.
pub data Place { resource: Int, building: Building, start: Int, length: Int }

// Going from building a to building b takes slots[a * building_count + b] slots. The entries from a
// building to itself are ignored. The size of `slots` counts entries, and not bytes.
pub data TravelTable { building_count: u16, slots: [u16] }

// If a booking has several conflicts, the first in this order is reported.
pub type ConflictKind =
  | overlap
  | too_short_for_half_day
  | missing_travel_buffer
  | daily_cap_exceeded
  // A move would leave the booking's old neighbours too little time to get from one to the other.
  | strands_neighbours

// The slot is where the conflict begins, and is one of the proposed booking's. The exception is
// strands_neighbours, whose slot is the later neighbour's first, on the day that's being left.
pub data Conflict { kind: ConflictKind, slot: Slot }

// Why a request couldn't be checked, or a booking couldn't be cancelled, moved or split. If it has
// several problems, the first in this order is reported. The first four come before any conflict.
// A move or a split reports any problem with the booking that it names before any other.
pub type Problem =
  // The booking is for one resource, and the day is another's.
  | wrong_resource
  // The length is less than one slot, or the slots aren't all inside the day. For a split, it's
  // also a slot that's outside the booking, or that would leave a part with no slots.
  | bad_slot_range
  // The table doesn't have building_count * building_count entries.
  | bad_travel_table
  // The booking's building isn't in the table.
  | unknown_building
  // A neighbouring booking's building isn't in the table. This is found when travel is checked,
  // which is after overlap and too_short_for_half_day. A move looks at its old neighbours last.
  | unknown_neighbour_building
  // The day holds no booking with this id, start and length. Only a cancellation, a move or a
  // split gets this.
  | not_booked

pub type Answer = no_conflict | conflict(Conflict) | invalid(Problem)
