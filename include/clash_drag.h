// The safe way to try a move and to make it. `home` is the booking's day, and `over` is the day under
// the pointer. If they're one day, it's a move within that day. A copy of a day is another day.
//
// This is written by hand, since only C can tell whether two pointers are to the same day.
#ifndef CLASH_DRAG_H
#define CLASH_DRAG_H

#include "clash.h"

// Answers whether the booking can be moved or resized, and changes nothing.
static inline clash_Answer clash_try_drag(const clash_Day *home, const clash_Booking *booking,
                                          const clash_Day *over, const clash_Place *to,
                                          const clash_TravelTable *travel) {
  const clash_DaySlice other_day = {over, over != home};
  return clash_try_move(home, booking, other_day, to, travel);
}

// Gives the answer that clash_try_drag would, and moves the booking if that's no_conflict. Any other
// answer leaves both days as they were.
static inline clash_Answer clash_drag(clash_Day *home, const clash_Booking *booking, clash_Day *over,
                                      const clash_Place *to, const clash_TravelTable *travel) {
  const clash_MutableDaySlice other_day = {over, over != home};
  return clash_move(home, booking, other_day, to, travel);
}

#endif
