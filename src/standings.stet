// Gives each of a series' dates its outcome, and the series its verdict.
part of retention

// All that's known of the season's slots, but for the rulings.
data Evidence {
  season: read Season,
  timetable: read Timetable,
  holdings: [List<Holding>],  // by series, and then by week
  matches: read Matching,
  named: read Map<Slot, OutsideWindow>,
}

fn standing_of(index: Size, take by_week: WeeklyRulings, evidence: Evidence) -> Standing {
  proved require is_reliable(evidence), index < evidence.season.series.size
  proved require are_rulings_on(by_week, index, evidence.timetable, evidence.season)

  claim is_sound(result, index, evidence.timetable, evidence.season)
  claim follows(result.dates, index, evidence.holdings[index], evidence.matches, evidence.named)

  series = evidence.season.series[index]
  dates = dates_of(index, by_week, evidence)
  tally = tally_of(dates)
  kept = evidence.timetable.for_good(index) else panic("the series is listed")
  Standing {
    id: series.id,
    decision: decide(tally, evidence.season.rules.threshold),
    tally,
    is_persistently_mistimed: dates.any(date => date.operation?.timing == :persistent),
    dates,
    changed_for_good: changed_terms(kept, series),
  }
}

// Goes through a series in order, since each date depends on how its airline flew the earlier ones.
fn dates_of(index: Size, take by_week: WeeklyRulings, evidence: Evidence) -> List<SlotDate> {
  proved require is_reliable(evidence), index < evidence.season.series.size
  proved require are_rulings_on(by_week, index, evidence.timetable, evidence.season)

  claim are_sound_dates(result, index, evidence.timetable, evidence.season)
  claim every week, date in result { date.date == evidence.season.series[index].date(week) }
  claim follows(result, index, evidence.holdings[index], evidence.matches, evidence.named)

  var dates = List<SlotDate>(), records = Map<Text, TrackRecord>()
  dates.reserve(by_week.size)
  for week, rulings in take by_week {
    invariant dates.size == week and every airline: Text {
      (records.get(airline)?.history.was_mistimed else [])
        == mistimings(dates, airline, index, evidence.timetable)
    }

    invariant are_sound_dates(dates, index, evidence.timetable, evidence.season)
    invariant every _, record in records {
      if record.pattern_waits_on is some(open_slot) {
        evidence.season.series.get(open_slot.series) is some(rival)
          and is_being_flown(rival.id, evidence.timetable, evidence.season)
      }
    }

    slot = Slot { series: index, week }
    on_date = evidence.timetable.on(slot)
    edit record = records.get_or_insert(on_date.airline, TrackRecord {})
    flying = record.add(slot, on_date, is_excused(rulings), evidence)
    dates.push(date_of(slot, flying, rulings, evidence))
  }

  dates
}

fn date_of(slot: Slot, flying: Flying, take rulings: List<Ruling>, evidence: Evidence) -> SlotDate {
  listed = evidence.season.series
  holding = evidence.holdings[slot.series][slot.week]
  outcome = outcome_of(holding, flying.usage, is_excused(rulings))
  waits_on: Id? = if outcome == :future and flying.usage is :contested(open_slot) {
    listed[open_slot.series].id
  } else {
    none
  }

  SlotDate {
    date: listed[slot.series].date(slot.week),
    outcome,
    holding,
    operation: flying.operation,
    rulings,
    waits_on,
    outside_window: evidence.named.get(slot),
    changed_to: evidence.timetable.changed_to(slot),
  }
}

// A date that was given back late can't be flown any more, so it's missed even before it comes.
table outcome_of(holding: Holding, usage: Usage, has_excuse: Bool) -> Outcome {
  :returned_early | _                         | _    => :returned
  :held           | :flown                    | _    => :used
  _               | _                         | true => :excused
  :held           | :awaited or :contested(_) | _    => :future
  _               | _                         | _    => :missed
}

fn tally_of(dates: [SlotDate]) -> Tally {
  claim is_tally_of(result, dates)

  Tally {
    used: dates.count(date => date.outcome == :used),
    excused: dates.count(date => date.outcome == :excused),
    returned: dates.count(date => date.outcome == :returned),
    missed: dates.count(date => date.outcome == :missed),
    future: dates.count(date => date.outcome == :future),
  }
}
