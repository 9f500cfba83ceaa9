// The library's entry point: `assess` says where each of a season's series stands.
import time { Date }
import ./excuses { Excuse, Ruling, is_excused, rulings_on }
import ./hand_backs { Holding, holding_of }
import ./matching { Matching }
import ./schedule { Id, Series, Slot, minute_of }
import ./season { Problem, Season }
import ./verdict { Decision, Tally, decide, is_right }

pub type Outcome = used | excused | returned | missed | future

// The flight that was matched to a slot, by its position in the season's flights.
pub data Operation { flight: Size, minutes_late: Int }

// What became of one date of a series.
pub data SlotDate {
  date: Date,
  outcome: Outcome,
  holding: Holding,
  operation: Operation?,
  rulings: List<Ruling>,
}

pub data Standing { id: Id, decision: Decision, tally: Tally, dates: List<SlotDate> }

pub data Report {
  standings: List<Standing>,  // in the order of the season's series
  unmatched: List<Size>,      // the flights that used no slot
}

pub fn assess(season: Season) -> Report fails Problem {
  season.check()
  holdings = holdings_of(season)
  matches = matching.find(season.series, held_slots(holdings), season.flights, season.rules.windows)

  claimed_for = season.excuses.group_by(excuse => excuse.series)
  var standings = List<Standing>()
  for index, series in season.series {
    claimed = claimed_for.get(series.id) else []
    standings.push(standing_of(season, index, holdings[index], claimed, matches))
  }

  var unmatched = List<Size>()
  for flight in 0..season.flights.size {
    if not matches.slot_of.has(flight) { unmatched.push(flight) }
  }

  Report { standings, unmatched }
}

// Whether each week of each series is still held.
fn holdings_of(season: Season) -> List<List<Holding>> {
  by_series = season.hand_backs.group_by(given => given.series)
  season.series.map(series => {
    given = by_series.get(series.id) else []
    List.filled_by(
      series.weeks(),
      week => holding_of(series.date(week), given, season.rules.hand_back_deadline),
    )
  })
}

fn held_slots(holdings: [List<Holding>]) -> List<Slot> {
  var held = List<Slot>()
  for series, weeks in holdings {
    for week, holding in weeks {
      if holding == :held { held.push(Slot { series, week }) }
    }
  }

  held
}

fn standing_of(
  season: Season,
  index: Size,
  holdings: [Holding],
  claimed: [Excuse],
  matches: Matching,
) -> Standing {
  claim total(result.tally) == season.series[index].weeks()
  claim is_right(result.decision, result.tally, season.rules.threshold)

  series = season.series[index]
  var dates = List<SlotDate>()
  for week in 0..series.weeks() {
    operation = matches.flight_of.get(Slot { series: index, week }).map(flight => Operation {
      flight,
      minutes_late: season.flights[flight].minutes_late(series, week),
    })

    holding = holdings[week]
    date = series.date(week)
    rulings = rulings_on(series, date, claimed, season.disruptions, season.rules.excuses)
    outcome =
      outcome_of(holding, operation is not none, is_excused(rulings), is_open(season, series, week))
    dates.push(SlotDate { date, outcome, holding, operation, rulings })
  }

  tally = tally_of(dates)
  Standing { id: series.id, decision: decide(tally, season.rules.threshold), tally, dates }
}

// A date isn't missed while a delayed flight could still use it.
fn is_open(season: Season, series: Series, week: Size) -> Bool {
  minute_of(season.as_of) <= series.due(week) + season.rules.windows.late_minutes
}

// A date that was given back late can't be flown any more, so it's missed even before it comes.
table outcome_of(holding: Holding, is_flown: Bool, has_excuse: Bool, is_open: Bool) -> Outcome {
  :returned_early | _    | _    | _    => :returned
  :held           | true | _    | _    => :used
  _               | _    | true | _    => :excused
  :held           | _    | _    | true => :future
  _               | _    | _    | _    => :missed
}

spec fn total(tally: Tally) -> Int {
  tally.used + tally.excused + tally.returned + tally.missed + tally.future
}

fn tally_of(dates: [SlotDate]) -> Tally {
  claim total(result) == dates.size

  Tally {
    used: dates.count(date => date.outcome == :used),
    excused: dates.count(date => date.outcome == :excused),
    returned: dates.count(date => date.outcome == :returned),
    missed: dates.count(date => date.outcome == :missed),
    future: dates.count(date => date.outcome == :future),
  }
}
