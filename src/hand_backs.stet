// Dates that an airline gave back to the coordinator.
import json { Json }
import time { Date }
import ./schedule { Id }

// Gives back a series' dates from `from` to `to`, including both.
pub data HandBack { series: Id, from: Date, to: Date, made_on: Date }
  where from <= to, "`to` can't be before `from`"

pub type Holding = held | returned_early | returned_late

HandBack is Json

// A date can only be given back before it comes, so a miss can't be undone afterward.
fn HandBack.gives_back(self, date: Date) -> Bool { @from <= date <= @to and @made_on < date }

// Whether `holding` is what these hand-backs, which may be of any series, make of this series'
// date.
pub spec fn is_holding_of(
  holding: Holding,
  series: Id,
  date: Date,
  hand_backs: [HandBack],
  deadline: Date,
) -> Bool {
  (holding != :held) == (any given in hand_backs { is_in_advance(given, series, date) })
    and (holding == :returned_early) == any given in hand_backs {
      is_in_advance(given, series, date) and given.made_on <= deadline
    }
}

spec fn is_in_advance(given: HandBack, series: Id, date: Date) -> Bool {
  given.series == series and given.from <= date <= given.to and given.made_on < date
}

// Whether the airline still holds a date, given the hand-backs of its series.
pub fn holding_of(date: Date, hand_backs: [HandBack], deadline: Date) -> Holding {
  // A date drops out of the count just when it was given back both by the deadline and in advance.
  claim (result == :returned_early) == any given in hand_backs {
    given.from <= date <= given.to and given.made_on <= deadline and given.made_on < date
  }

  // No date is taken from an airline that didn't give it back, or held by one that did.
  claim (result != :held)
    == any given in hand_backs { given.from <= date <= given.to and given.made_on < date }

  if hand_backs.any(given => given.gives_back(date) and given.made_on <= deadline) {
    :returned_early
  } else if hand_backs.any(given => given.gives_back(date)) {
    :returned_late
  } else {
    :held
  }
}
