// Checks that a season's records agree with each other, and with `as_of`.
part of season

pub spec fn is_consistent(season: Season) -> Bool {
  has_no_repeats(season.flights)
    and (every flight in season.flights { flight.time <= season.as_of })
    and season.series.all_distinct(series => series.id)
    and are_validly_paired(season.series)
    and season.disruptions.all_distinct(disruption => disruption.id)
    and (every given in season.hand_backs { is_valid_hand_back(season, given) })
    and (every excuse in season.excuses { is_valid_excuse(season, excuse) })
    and every change in season.changes { is_valid_change(season, change) }
}

spec fn is_valid_hand_back(season: Season, given: HandBack) -> Bool {
  names_a_date(season, given.series, given.from, given.to)
    and given.made_on <= time.date(season.as_of)
}

spec fn is_valid_excuse(season: Season, excuse: Excuse) -> Bool {
  names_a_date(season, excuse.series, excuse.from, excuse.to)
    and excuse.made_on <= time.date(season.as_of)
    and any disruption in season.disruptions { disruption.id == excuse.disruption }
}

spec fn is_valid_change(season: Season, change: Change) -> Bool {
  change.made_on <= time.date(season.as_of) and any series in season.series {
    series.id == change.series and series.has_date_within(change.from, change.to else series.last)
  }
}

spec fn names_a_date(season: Season, id: Id, from: Date, to: Date) -> Bool {
  any series in season.series { series.id == id and series.has_date_within(from, to) }
}

// Fails with the first record that contradicts another. Checking the partners takes pairing them,
// so it returns the pairs.
//
// A season that passes may still have twins, which `assess` then refuses by `twins.check`. That
// comes last because it compares the held dates' own terms, and those can only be trusted once
// every id is unique, and every hand-back and change is known to be right.
pub fn Season.check(self) -> Partners fails Problem {
  claim succeeds == is_consistent(self)
  claim if succeeds { are_partners_in(result, @series) }

  check_flights(@flights, @as_of)

  series_at = positions_of("series", @series.map(series => series.id))
  partners = pair_up(@series, series_at)
  for index, given in @hand_backs {
    invariant every done in 0..index { is_valid_hand_back(self, @hand_backs[done]) }

    record = Record { list: "hand_backs", index }
    at = series_at.get(given.series) else fail :unknown_series(record, given.series)
    @check_dates(record, @series[at], given.from, given.to, given.made_on)
  }

  disruption_at = positions_of("disruptions", @disruptions.map(disruption => disruption.id))
  for index, excuse in @excuses {
    invariant every done in 0..index { is_valid_excuse(self, @excuses[done]) }

    record = Record { list: "excuses", index }
    at = series_at.get(excuse.series) else fail :unknown_series(record, excuse.series)
    @check_dates(record, @series[at], excuse.from, excuse.to, excuse.made_on)
    if not disruption_at.has(excuse.disruption) {
      fail :unknown_disruption(record, excuse.disruption)
    }
  }

  for index, change in @changes {
    invariant every done in 0..index { is_valid_change(self, @changes[done]) }

    record = Record { list: "changes", index }
    at = series_at.get(change.series) else fail :unknown_series(record, change.series)
    @check_dates(record, @series[at], change.from, change.to else @series[at].last, change.made_on)
  }

  partners
}

// A record that includes no date of its series has a typo, which would otherwise go unnoticed.
fn Season.check_dates(self, record: Record, series: Series, from: Date, to: Date, made_on: Date)
    fails Problem {
  if not series.has_date_within(from, to) { fail :no_dates(record) }
  if made_on > time.date(@as_of) { fail :after_as_of(record) }
}

fn positions_of(list: Str, ids: [Id]) -> Map<Text, Size> fails Problem {
  claim succeeds == ids.all_distinct(id => id)
  claim if succeeds {
    every index, id in ids { result.get(id) == index }
  }

  claim if succeeds {
    every id, index in result { ids.get(index) == id }
  }

  var positions = Map<Text, Size>()
  for index, id in ids {
    prove if positions.get(id) is some(first) { first < index and ids[first] == ids[index] }
    if positions.has(id) { fail :repeated_id(Record { list, index }, id) }
    positions[id] = index
  }

  positions
}
