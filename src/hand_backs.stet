// Dates that an airline gave back to the coordinator.
import json { Json }
import time { Date }
import ./schedule { Id }

// Gives back a series' dates from `from` to `to`, including both.
pub data HandBack { series: Id, from: Date, to: Date, made_on: Date }
  where from <= to, "`to` can't be before `from`"

pub type Holding = held | returned_early | returned_late

HandBack is Json

// A date can only be given back before it comes, so a miss can't be undone afterward.
fn HandBack.gives_back(self, date: Date) -> Bool { @from <= date <= @to and @made_on < date }

// Whether the airline still holds a date, given the hand-backs of its series.
pub fn holding_of(date: Date, hand_backs: [HandBack], deadline: Date) -> Holding {
  // A date drops out of the count just when it was given back both by the deadline and in advance.
  claim (result == :returned_early) == any given in hand_backs {
    given.from <= date <= given.to and given.made_on <= deadline and given.made_on < date
  }

  // No date is taken from an airline that didn't give it back.
  claim if result != :held {
    any given in hand_backs { given.from <= date <= given.to }
  }

  if hand_backs.any(given => given.gives_back(date) and given.made_on <= deadline) {
    :returned_early
  } else if hand_backs.any(given => given.gives_back(date)) {
    :returned_late
  } else {
    :held
  }
}
