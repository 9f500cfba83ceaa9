// Decides whether a series is kept, from how many of its dates ended each way.
import json { Json }

pub type Percent = Int where 1 <= it <= 100

// How often a series has to be used.
pub data Threshold {
  percent: Percent = 80,      // of the dates that weren't returned
  min_dates: AtLeastOne = 5,  // A series with fewer dates left than this can't be kept.
}

pub type AtLeastOne = Int where it >= 1

pub data Tally { used: Size, excused: Size, returned: Size, missed: Size, future: Size }

pub table Verdict | label: Str {
  keep            | "keep"
  at_risk         | "at risk"
  lose            | "lose"
}

pub data Decision {
  verdict: Verdict,
  // This is none if the series is too short to be kept by any number of flights.
  flights_needed: Size?,
}

Threshold is Json
Tally is Json
Decision is Json

// Whether the series would be kept if just `more` of its future dates were flown.
pub spec fn is_kept_with(tally: Tally, threshold: Threshold, more: Int) -> Bool {
  held = tally.used + tally.excused + tally.missed + tally.future
  held >= threshold.min_dates
    and (tally.used + tally.excused + more) * 100 >= held * threshold.percent
}

// Whether `decision` is the one that the threshold calls for.
pub spec fn is_right(decision: Decision, tally: Tally, threshold: Threshold) -> Bool {
  (decision.verdict == :keep) == is_kept_with(tally, threshold, 0)
    and (decision.verdict == :lose) == not is_kept_with(tally, threshold, tally.future)
    and match decision.flights_needed {
      some(needed) => is_kept_with(tally, threshold, needed)
        and (needed == 0 or not is_kept_with(tally, threshold, needed - 1))
      none => tally.used + tally.excused + tally.missed + tally.future < threshold.min_dates
    }
}

pub fn decide(tally: Tally, threshold: Threshold) -> Decision {
  claim is_right(result, tally, threshold)

  // Nobody keeps a series that was neither flown nor excused, even by returning all of it.
  claim if result.verdict == :keep { tally.used + tally.excused > 0 }

  // A series that's at risk is told a number of flights that it has the dates for.
  claim if result.verdict == :at_risk {
    result.flights_needed is some(needed) and 1 <= needed <= tally.future
  }

  held = tally.used + tally.excused + tally.missed + tally.future
  if held < threshold.min_dates { return Decision { verdict: :lose, flights_needed: none } }

  required = (held * threshold.percent).ceil_div(100)
  needed = max(required - tally.used - tally.excused, 0)
  verdict: Verdict = if needed == 0 {
    :keep
  } else if needed <= tally.future {
    :at_risk
  } else {
    :lose
  }

  Decision { verdict, flights_needed: needed }
}
