// Works out which slots a flight that's still to come could rematch.
part of matching

// A slot may yet be given another flight, while one that it competes with can still be flown.
pub data Contest {
  open_slot: Slot,           // of those, the one whose window closes last
  has_on_time_flight: Bool,  // whether any flight that it could be given was on time for it
  may_lose_flight: Bool,     // whether a rival could stop being vacant, and take its flight
}

// The slots that may yet be rematched, once all three rounds are over. `punctual` and `strays` are
// the candidates of the first two.
fn Matching.open_contests(
  self,
  candidates: [Candidate],
  punctual: [Candidate],
  strays: [Candidate],
  flight_count: Size,
  timetable: Timetable,
  windows: Windows,
  as_of: Moment,
) -> Map<Slot, Contest> {
  claim are_contests_among(result, candidates, timetable, minute_of(as_of) - windows.late_minutes)

  now = minute_of(as_of)
  open_from = now - windows.late_minutes
  if candidates.all(candidate => timetable.due(candidate.slot) < open_from) { return Map() }

  vacant = Set.of(strays.map(stray => stray.slot))

  // Only another punctual flight can disturb the first round, so most of its flights are settled.
  unsettled = contests_among(punctual, vacant, timetable, open_from: now - windows.on_time_minutes)
  var is_settled = List.filled(flight_count, false)
  for candidate in punctual {
    if @flight_of.get(candidate.slot) == candidate.flight and not unsettled.has(candidate.slot) {
      is_settled[candidate.flight] = true
    }
  }

  // The second round stays in play, since a late flight under a slot's own number would end its
  // vacancy.
  in_play = candidates.filter(candidate => {
    not is_settled[candidate.flight]
      and not (@flight_of.get(candidate.slot) is some(flight) and is_settled[flight])
  })

  contests_among(in_play, vacant, timetable, open_from)
}

// A new flight can only use a slot that's open, which is one that's due at `open_from` or later.
// But it may free that slot's flight for another, and so on, so it can change any match among
// rivals. If it ends the vacancy of one of the second round's slots, which are in `vacant`, that
// slot joins the last round, and may even leave another with no flight.
fn contests_among(
  candidates: [Candidate],
  vacant: Set<Slot>,
  timetable: Timetable,
  open_from: Int,
) -> Map<Slot, Contest> {
  claim are_contests_among(result, candidates, timetable, open_from)

  var contests = Map<Slot, Contest>()
  if candidates.all(candidate => timetable.due(candidate.slot) < open_from) { return contests }

  for group in rival_groups(candidates) {
    latest = group.max_by(rival => timetable.due(rival.slot)) else panic("a group has a candidate")
    open_slot = latest.slot
    if timetable.due(open_slot) < open_from { continue }

    may_lose_flight =
      group.any(rival => vacant.has(rival.slot) and timetable.due(rival.slot) >= open_from)
    initial = Contest { open_slot, has_on_time_flight: false, may_lose_flight }
    for candidate in group {
      edit contest = contests.get_or_insert(candidate.slot, initial)
      if candidate.is_on_time { contest.has_on_time_flight = true }
    }
  }

  contests
}

// Each contest is between slots that have candidates, and waits on one that's open.
spec fn are_contests_among(
  contests: Map<Slot, Contest>,
  candidates: [Candidate],
  timetable: Timetable,
  open_from: Int,
) -> Bool {
  every slot, contest in contests {
    (any candidate in candidates { candidate.slot == slot })
      and (any candidate in candidates { candidate.slot == contest.open_slot })
      and timetable.get(contest.open_slot) is some(rival)
      and due_minute(rival, contest.open_slot.week) >= open_from
  }
}
