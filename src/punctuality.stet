// Spots a series that keeps operating at the wrong time.
import json { Json }
import ./verdict { AtLeastOne }

// A series is persistently mistimed once `flights` of its last `out_of` flights were.
pub data Pattern {
  flights: AtLeastOne = 4,
  out_of: AtLeastOne = 6,
  forfeits: Bool = true,  // whether the flights that continue a pattern stop counting
} where flights <= out_of, "`flights` can't be more than `out_of`"

Pattern is Json

pub type Timing = on_time | disrupted | mistimed | persistent

// Follows one airline's flights in a series, in order. It only looks back, so a flight that has
// counted isn't forfeited by what comes after it.
pub type History { pub readonly was_mistimed: List<Bool> = [] }

pub fn History.new() -> History { History {} }

// Whether one more mistimed flight, after these, would be persistent.
pub spec fn is_one_short(was_mistimed: [Bool], pattern: Pattern) -> Bool {
  recent = was_mistimed[max(was_mistimed.size - (pattern.out_of - 1), 0)..]
  recent.count(was => was) + 1 >= pattern.flights
}

// Records the next flight. A mistimed one with an excuse neither adds to a pattern nor breaks it.
// One that was on time always counts, or making an excuse could bring a pattern about.
pub fn History.record(edit self, is_on_time: Bool, has_excuse: Bool, pattern: Pattern) -> Timing {
  claim (result == :on_time) == is_on_time
  claim (result == :disrupted) == (has_excuse and not is_on_time)
  claim (result == :persistent)
    == (not is_on_time and not has_excuse and is_one_short(old @was_mistimed, pattern))
  claim @was_mistimed
    == if result == :disrupted { old @was_mistimed } else { old @was_mistimed + [not is_on_time] }

  if has_excuse and not is_on_time { return :disrupted }

  @was_mistimed.push(not is_on_time)
  if is_on_time { return :on_time }

  recent = @was_mistimed.last_items(pattern.out_of)
  if recent.count(was => was) >= pattern.flights { :persistent } else { :mistimed }
}

pub fn Timing.counts(self, pattern: Pattern) -> Bool { self != :persistent or not pattern.forfeits }

// Whether the next flight would be forfeited if it were mistimed, and had no excuse.
pub fn History.is_on_notice(self, pattern: Pattern) -> Bool {
  claim result == (pattern.forfeits and is_one_short(@was_mistimed, pattern))

  recent = @was_mistimed.last_items(pattern.out_of - 1)
  pattern.forfeits and recent.count(was => was) + 1 >= pattern.flights
}
