// Finds the flight that was probably meant for a slot, but ran too early or too late to use it.
part of matching

// An unmatched flight, by its position in the season's flights. It counts toward no slot.
pub data OutsideWindow { flight: Size, minutes_late: Int }
