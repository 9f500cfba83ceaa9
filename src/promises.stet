// The terms of what `assess` promises. They restate the README's rules from the season's records,
// and no code uses them.
part of retention

spec fn is_sound(standing: Standing, series: Series, season: Season) -> Bool {
  standing.id == series.id
    and accounts_for_every_date(standing, series)
    and is_right(standing.decision, standing.tally, season.rules.threshold)
    and every week, date in standing.dates {
      is_justified(date, series, week, season) and has_right_outcome(date, series, season)
    }
}

// Each of the series' dates is listed once, and the five counts add up exactly to them.
spec fn accounts_for_every_date(standing: Standing, series: Series) -> Bool {
  first = series.first.day_number()
  first + 7 * (standing.dates.size - 1) == series.last.day_number()
    and (every week, date in standing.dates { date.date.day_number() == first + 7 * week })
    and is_tally_of(standing.tally, standing.dates)
}

spec fn is_tally_of(tally: Tally, dates: [SlotDate]) -> Bool {
  tally.used + tally.excused + tally.returned + tally.missed + tally.future == dates.size
    and tally.used == dates.count(date => date.outcome == :used)
    and tally.excused == dates.count(date => date.outcome == :excused)
    and tally.returned == dates.count(date => date.outcome == :returned)
    and tally.missed == dates.count(date => date.outcome == :missed)
    and tally.future == dates.count(date => date.outcome == :future)
}

// A used date has a plausible flight, and an excused one has a disruption that affected its date
// and route.
spec fn is_justified(date: SlotDate, series: Series, week: Int, season: Season) -> Bool {
  (if date.outcome == :used {
    date.operation is some(operation)
      and season.flights.get(operation.flight) is some(flight)
      and is_plausible(flight, series, week, season.rules.windows)
  } else {
    true
  })
    and (if date.outcome == :excused {
      is_disrupted(series, date.date, season.disruptions)
    } else {
      true
    })
}

// A date is returned, or else used, or else excused, just when the records say so. What's left is
// future or missed.
spec fn has_right_outcome(date: SlotDate, series: Series, season: Season) -> Bool {
  deadline = season.rules.hand_back_deadline
  is_returned = date.holding == :returned_early
  is_used = date.operation is some(operation)
    and not (operation.timing == :persistent and season.rules.wrong_time.forfeits)
  is_holding_of(date.holding, series.id, date.date, season.hand_backs, deadline)
    and (date.holding == :held or date.operation is none)
    and (date.outcome == :returned) == is_returned
    and (date.outcome == :used) == is_used
    and (date.outcome == :excused)
      == (not is_returned and not is_used and has_sound_excuse(series, date.date, season))
}

spec fn has_sound_excuse(series: Series, date: Date, season: Season) -> Bool {
  any excuse in season.excuses {
    excuse.series == series.id
      and covers(excuse, series, date, season.disruptions, season.rules.excuses)
  }
}
