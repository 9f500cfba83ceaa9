// Finds a slot that's listed under two series. Its one flight could only ever credit one of them.
import ./problems { Problem, Record }
import ./schedule { Movement, Slot, due_minute, plain_number }
import ./timetable { Timetable }

// Whether these are two series' dates with the same airline, number, movement and time.
pub spec fn are_twins(slot: Slot, other: Slot, timetable: Timetable) -> Bool {
  slot.series != other.series
    and timetable.get(slot) is some(one)
    and timetable.get(other) is some(another)
    and one.airline == another.airline
    and plain_number(one.number) == plain_number(another.number)
    and one.movement == another.movement
    and due_minute(one, slot.week) == due_minute(another, other.week)
}

// What no two series may both hold.
data Listing { airline: Str, number: Str, movement: Movement, minute: Int }

spec fn is_listing_of(listing: Listing, slot: Slot, timetable: Timetable) -> Bool {
  timetable.get(slot) is some(on_date)
    and listing.airline == on_date.airline
    and listing.number == plain_number(on_date.number)
    and listing.movement == on_date.movement
    and listing.minute == due_minute(on_date, slot.week)
}

// Fails with the first of the held slots that has a twin before it.
pub fn check(timetable: Timetable, held: [Slot]) fails Problem {
  claim succeeds == every slot in held {
    every other in held { not are_twins(slot, other, timetable) }
  }

  var listed_by = Map<Listing, Size>()
  for at, slot in held {
    invariant every listing, series in listed_by {
      any done in 0..at {
        held[done].series == series and is_listing_of(listing, held[done], timetable)
      }
    }

    invariant every done in 0..at {
      every listing: Listing {
        if is_listing_of(listing, held[done], timetable) {
          listed_by.get(listing) == held[done].series
        }
      }
    }

    invariant every done in 0..at {
      every other in 0..at { not are_twins(held[done], held[other], timetable) }
    }

    on_date = timetable.on(slot)
    listing = Listing {
      airline: on_date.airline,
      number: plain_number(on_date.number),
      movement: on_date.movement,
      minute: on_date.due(slot.week),
    }

    first = listed_by.get_or_insert(listing, slot.series)
    if first != slot.series {
      record = Record { list: "series", index: slot.series }
      fail :twin(record, timetable.listed[first].id, on_date.date(slot.week))
    }
  }
}
