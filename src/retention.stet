// The library's entry point: `assess` says where each of a season's series stands.
part standings, track_record, promises, proofs/retention

import json { Json }
import time { Date, TimeOfDay }
import ./changes { Change, is_as_changed }
import ./excuses { Disruption, Ruling, Scope, is_excused }
import ./hand_backs { HandBack, Holding, holding_of, is_holding_of }
import ./matching {
  Contest, Matching, OutsideWindow, fits_on_time, fits_own_number, has_plausible_flight,
  has_real_contests, is_fair, is_nearest_namesake, is_open, is_plausible, is_punctual_for,
  is_vacant, leaves_no_pair, puts_punctual_first, puts_strays_second, would_move,
}
import ./problems { Problem }
import ./punctuality { History, Timing, is_one_short }
import ./repeats { has_no_repeats }
import ./rulings { WeeklyRulings, rule_on_excuses }
import ./schedule { Code, Id, Series, Slot, due_minute, minute_of }
import ./season { Season, is_consistent }
import ./soundness {
  accepts_only_what_befell, affects, are_rulings_on, has_sound_excuse, was_going_on,
}
import ./terms { Terms, changed_terms, shows_change }
import ./timetable { Entry, Timetable, has_its_terms, is_timetable_of }
import ./twins { are_twins }
import ./verdict { Decision, Tally, decide, is_right }

pub type Outcome = used | excused | returned | missed | future

// The flight that was matched to a slot, by its position in the season's flights.
pub data Operation { flight: Size, minutes_late: Int, timing: Timing }

// What became of one date of a series.
pub data SlotDate {
  date: Date,
  outcome: Outcome,
  holding: Holding,
  operation: Operation?,
  rulings: List<Ruling>,
  // If a future date is too late to fly, but may yet be rematched, the series that it's waiting on.
  waits_on: Id?,
  // If a held date has no flight, the nearest unmatched one with its number.
  outside_window: OutsideWindow?,
  changed_to: Terms?,  // the date's terms, if they differ from the series' own
}

pub data Standing {
  id: Id,
  decision: Decision,
  tally: Tally,
  is_persistently_mistimed: Bool,
  dates: List<SlotDate>,
  changed_for_good: Terms?,  // what's kept or lost, if that differs from the series' own terms
}

pub data Report {
  standings: List<Standing>,  // in the order of the season's series
  unmatched: List<Size>,      // the flights that used no slot
}

Standing is Json
Report is Json

pub fn assess(season: Season) -> Report fails Problem {
  // SPEC.md's three rules come first.

  // One takeoff or landing counts toward at most one slot. It has only one record, and only one
  // date has that record.
  claim if succeeds { has_no_repeats(season.flights) }
  claim if succeeds {
    every series, standing in result.standings {
      every other_series, other in result.standings {
        every week, date in standing.dates {
          every other_week, other_date in other.dates {
            if date.operation is some(one)
                and other_date.operation is some(another)
                and one.flight == another.flight {
              series == other_series and week == other_week
            }
          }
        }
      }
    }
  }

  // Used, excused, returned, missed and future dates add up exactly to the series.
  claim if succeeds {
    result.standings.size == season.series.size and every index, standing in result.standings {
      accounts_for_every_date(standing, season.series[index])
    }
  }

  // An excuse covers only the dates and routes that its disruption affected, whichever partner
  // claimed it. Nobody gets one by changing a date into a disruption that has begun.
  claim if succeeds {
    every index, standing in result.standings {
      every date in standing.dates { earned_its_excuses(date, season.series[index], season) }
    }
  }

  // Each date has the terms that its series and the changes give it. The rules below go by those.
  spec dated = Timetable.new(season.series, season.changes)
  claim if succeeds { is_timetable_of(dated, season.series, season.changes) }

  // A season is refused just when its records contradict each other, or two series hold one slot.
  claim succeeds == (is_consistent(season) and has_no_twins(dated, season))

  // No change rewrites the past, and no date is credited with what's another airline's.
  claim if succeeds {
    every index, standing in result.standings {
      every date in standing.dates {
        was_changed_in_advance(date, season.series[index], season)
          and credits_its_holder(date, season.series[index], season)
      }
    }
  }

  // Each date's outcome and timing, and each series' verdict, are as README.md's rules say.
  claim if succeeds {
    every index, standing in result.standings { is_sound(standing, index, dated, season) }
  }

  // The unmatched flights are just those that no date has, and none could have saved a held date.
  claim if succeeds {
    lists_unmatched(result, season) and wastes_no_flight(result, dated, season)
  }

  // A flight that ran on time under its own number is never moved to cover another slot.
  claim if succeeds {
    moves_no_punctual_flight(result, dated, season)
      and credits_punctual_flights(result, dated, season)
  }

  // A stray flight that was on time for a vacant date gets such a date, unless each of those has
  // another flight that was on time.
  claim if succeeds { credits_stray_flights(result, dated, season) }

  // A date that was flown too early or too late doesn't look unflown, and gains nothing by that.
  claim if succeeds {
    names_nearest_flights(result, dated, season)
      and names_only_unused_flights(result, dated, season)
  }

  partners = season.check()
  timetable = Timetable.new(season.series, season.changes)
  holdings = holdings_of(season)
  held = held_slots(holdings)
  twins.check(timetable, held)
  matches = matching.find(timetable, held, season.flights, season.rules.windows, season.as_of)

  var unmatched = List<Size>()
  for flight in 0..season.flights.size {
    if not matches.slot_of.has(flight) { unmatched.push(flight) }
  }

  unflown = held.filter(slot => not matches.flight_of.has(slot))
  named = matching.name_unmatched(timetable, unflown, season.flights, unmatched)

  evidence = Evidence { season, timetable, holdings, matches, named }
  rulings = rule_on_excuses(season, timetable, partners)
  var standings = List<Standing>()
  for index, by_week in take rulings { standings.push(standing_of(index, by_week, evidence)) }

  report = Report { standings, unmatched }
  proof report_respects_changes(report, timetable, season)
  proof report_earned_its_excuses(report, timetable, season)
  proof report_shows_matching(report, holdings, held, matches, named)
  proof report_keeps_promises(report, timetable, season, held, matches)
  proof report_names_flights(report, timetable, season, held, matches, named)
  report
}

// Whether each week of each series is still held.
fn holdings_of(season: Season) -> List<List<Holding>> {
  claim result.size == season.series.size
  claim every index, holdings in result { are_holdings_of(holdings, season.series[index], season) }

  by_series = season.hand_backs.group_by(given => given.series)
  season.series.map(series => weeks_held(season, series, by_series.get(series.id) else []))
}

fn weeks_held(season: Season, series: Series, given: [HandBack]) -> List<Holding> {
  proved require given == season.hand_backs.filter(listed => listed.series == series.id)

  claim are_holdings_of(result, series, season)

  prove every listed in given { listed.series == series.id and season.hand_backs.has(listed) }
  deadline = season.rules.hand_back_deadline
  List.filled_by(series.weeks(), week => holding_of(series.date(week), given, deadline))
}

// These are in the order of the series, and then of their dates.
fn held_slots(holdings: [List<Holding>]) -> List<Slot> {
  claim every slot: Slot {
    result.has(slot) == (holdings.get(slot.series)?.get(slot.week) == :held)
  }

  var held = List<Slot>()
  for series, weeks in holdings {
    for week, holding in weeks {
      if holding == :held { held.push(Slot { series, week }) }
    }
  }

  held
}
