// Each series as it stands on each of its dates, once the changes are applied.
import time { Date }
import ./changes { Change, airline_and_route_before, as_changed, had_before, is_as_changed }
import ./schedule { Code, Id, Series, Slot }
import ./terms { Terms, changed_terms }

// Most dates have their series' own terms, so it only keeps the others.
pub type Timetable {
  pub readonly listed: [Series],
  by_series: Map<Id, List<Change>>,
  changed: Map<Slot, Series>,
  changed_for_good: Map<Size, Series>,
}

// One date of a series, with its terms and what they came from.
pub data Entry {
  date: Date,
  on_date: read Series,  // with this date's terms
  listed: read Series,   // with the series' own
  changes: [Change],     // all of the series' changes
}

pub spec fn has_its_terms(entry: Entry) -> Bool {
  is_as_changed(entry.on_date, entry.listed, entry.date, entry.changes)
}

// The airline and route that the date would have from just the changes made before `day`.
pub fn Entry.airline_and_route_before(self, day: Date) -> (Code, Code) {
  proved require has_its_terms(self)

  claim had_before(result.0, result.1, day.day_number(), @listed, @date, @changes)

  // A date's own terms come from the changes that were made before it.
  if day >= @date { return (@on_date.airline, @on_date.route) }
  airline_and_route_before(day, @listed, @date, @changes)
}

// Whether every date has the terms that these changes, which may be of any series, give it.
pub spec fn is_timetable_of(timetable: Timetable, listed: [Series], changes: [Change]) -> Bool {
  timetable.listed == listed and every index, series in listed {
    own = changes.filter(change => change.series == series.id)
    timetable.changes_to(series) == own
      and timetable.for_good(index) is some(kept)
      and is_as_changed(kept, series, series.last, own.filter(change => change.to is none))
      and every week in 0..series.weeks() {
        timetable.get(Slot { series: index, week }) is some(on_date)
          and is_as_changed(on_date, series, series.date(week), own)
      }
  }
}

pub fn Timetable.new(listed: [Series], changes: [Change]) -> Timetable {
  from listed
  claim is_timetable_of(result, listed, changes)

  by_series = changes.group_by(change => change.series)
  var changed = Map<Slot, Series>(), changed_for_good = Map<Size, Series>()
  for index, series in listed {
    invariant every slot, _ in changed { slot.series < index }
    invariant every at, _ in changed_for_good { at < index }
    invariant every done in 0..index {
      is_as_changed(
        changed_for_good.get(done) else listed[done],
        listed[done],
        listed[done].last,
        changes
          .filter(change => change.series == listed[done].id)
          .filter(change => change.to is none),
      )
    }

    invariant every done in 0..index {
      has_dates(changed, done, listed[done], listed[done].weeks(), changes)
    }

    own = by_series.get(series.id) else continue
    changed_for_good[index] =
      as_changed(series, series.last, own.filter(change => change.to is none))
    for week in 0..series.weeks() {
      invariant every slot, _ in changed {
        slot.series < index or (slot.series == index and slot.week < week)
      }

      invariant every done in 0..index {
        has_dates(changed, done, listed[done], listed[done].weeks(), changes)
      }

      invariant has_dates(changed, index, series, week, changes)

      on_date = as_changed(series, series.date(week), own)
      if on_date != series { changed[Slot { series: index, week }] = on_date }
    }
  }

  Timetable { listed, by_series, changed, changed_for_good }
}

// The series' first dates have the right terms.
spec fn has_dates(
  changed: Map<Slot, Series>,
  index: Size,
  series: Series,
  weeks: Int,
  changes: [Change],
) -> Bool {
  own = changes.filter(change => change.series == series.id)
  every week in 0..min(weeks, series.weeks()) {
    is_as_changed(
      changed.get(Slot { series: index, week }) else series,
      series,
      series.date(week),
      own,
    )
  }
}

// The slot's series, with the slot's own terms.
pub fn Timetable.get(self, slot: Slot) -> read Series? {
  @changed.get(slot) else @listed.get(slot.series)
}

pub fn Timetable.on(self, slot: Slot) -> read Series {
  @get(slot) else panic("a slot's series is listed")
}

// This is none if the slot isn't a date of a listed series.
pub fn Timetable.entry(self, slot: Slot) -> Entry? {
  // The excuses and their claims both ask this, so a slip here would change them together.
  claim (result is not none) == (@listed.get(slot.series) is some(own) and slot.week < own.weeks())
  claim if result is some(entry) {
    entry.date.day_number() == entry.listed.first.day_number() + 7 * slot.week
      and @get(slot) == entry.on_date
      and @listed.get(slot.series) == entry.listed
      and entry.changes == @changes_to(entry.listed)
  }

  listed = try @listed.get(slot.series)
  if slot.week >= listed.weeks() { return none }
  on_date = try @get(slot)
  Entry { date: listed.date(slot.week), on_date, listed, changes: @changes_to(listed) }
}

fn Timetable.changes_to(self, series: Series) -> [Change] {
  from self

  @by_series.get(series.id) else []
}

// The slot's terms, if they differ from its series' own. Most slots aren't in `changed`, and so are
// spared the comparison. One that is may still differ only in leading zeros or seconds.
pub fn Timetable.changed_to(self, slot: Slot) -> Terms? {
  on_date = try @changed.get(slot)
  changed_terms(on_date, @listed[slot.series])
}

pub fn Timetable.due(self, slot: Slot) -> Int { @on(slot).due(slot.week) }

// What's kept or lost: the series as its last date would be from the changes for good alone.
pub fn Timetable.for_good(self, series: Size) -> read Series? {
  @changed_for_good.get(series) else @listed.get(series)
}
