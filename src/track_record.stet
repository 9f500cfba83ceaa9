// Decides whether a date's flight counts, and whether one still could, given the airline's earlier
// flights in the series.
part of retention

// How one airline has flown its dates of a series so far. A pattern of wrong times is its own.
data TrackRecord {
  history: History = History.new(),
  pattern_waits_on: Slot? = none,  // It's set once a rematch could undo a pattern.
}

// A date's flight, if it has one, and where that leaves the date.
data Flying { operation: Operation?, usage: Usage }
type Usage = flown | awaited | contested(open_slot: Slot) | not_flown

// Adds the airline's next date.
fn TrackRecord.add(
  edit self,
  slot: Slot,
  on_date: Series,
  has_excuse: Bool,
  evidence: Evidence,
) -> Flying {
  season = evidence.season
  rules = season.rules
  is_on_notice = @history.is_on_notice(rules.wrong_time)

  var operation: Operation? = none
  if evidence.matches.flight_of.get(slot) is some(flight) {
    minutes_late = season.flights[flight].minutes_late(on_date, slot.week)
    timing = @history.record(rules.windows.is_on_time(minutes_late), has_excuse, rules.wrong_time)
    operation = Operation { flight, minutes_late, timing }
  }

  contest = evidence.matches.contests.get(slot)
  usage =
    usage_of(season, on_date.due(slot.week), operation, contest, is_on_notice, @pattern_waits_on)
  if contest is some(open) and may_undo_pattern(open, operation) {
    @pattern_waits_on = open.open_slot
  }

  Flying { operation, usage }
}

// A date isn't missed while it could still get a flight that counts. That goes for one with a
// forfeited flight too, since a better one would take its place.
fn usage_of(
  season: Season,
  due: Int,
  operation: Operation?,
  contest: Contest?,
  is_on_notice: Bool,
  pattern_waits_on: Slot?,
) -> Usage {
  if operation is some(matched) and matched.timing.counts(season.rules.wrong_time) { return :flown }

  windows = season.rules.windows
  minutes_gone = minute_of(season.as_of) - due
  is_in_window = minutes_gone <= windows.late_minutes
  if minutes_gone <= windows.on_time_minutes or (is_in_window and not is_on_notice) {
    return :awaited
  }

  if contest is some(open) and (open.has_on_time_flight or not is_on_notice) {
    return :contested(open.open_slot)
  }

  // Only a mistimed flight is left, which would count if the pattern were undone.
  could_have_flight = is_in_window or operation is not none or contest is not none
  if could_have_flight and pattern_waits_on is some(open_slot) { return :contested(open_slot) }
  :not_flown
}

// Whether the date may yet turn out on time, or else lose a flight that wasn't.
fn may_undo_pattern(contest: Contest, operation: Operation?) -> Bool {
  operation?.timing != :on_time
    and (contest.has_on_time_flight or (contest.may_lose_flight and operation is not none))
}
