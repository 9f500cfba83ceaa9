// Finds a slot that's listed under two series. Its one flight could only ever credit one of them.
import ./schedule { Slot, due_minute, plain_number }
import ./timetable { Timetable }

// Whether these are two series' dates with the same airline, number, movement and time.
pub spec fn are_twins(slot: Slot, other: Slot, timetable: Timetable) -> Bool {
  slot.series != other.series
    and timetable.get(slot) is some(one)
    and timetable.get(other) is some(another)
    and one.airline == another.airline
    and plain_number(one.number) == plain_number(another.number)
    and one.movement == another.movement
    and due_minute(one, slot.week) == due_minute(another, other.week)
}
