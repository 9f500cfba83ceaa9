// Works out which slots a flight that's still to come could rematch.
part of matching

// A slot may yet be given another flight, while one that it competes with can still be flown.
pub data Contest {
  open_slot: Slot,           // of those, the one whose window closes last
  has_on_time_flight: Bool,  // whether any flight that it could be given was on time for it
  may_lose_flight: Bool,     // whether a rival could stop being vacant, and take its flight
}

// A new flight can only use a slot that's open, which is one that's due at `open_from` or later.
// But it may free that slot's flight for another, and so on, so it can change any match among
// rivals. If it ends the vacancy of one of the second round's slots, which are in `vacant`, that
// slot joins the last round, and may even leave another with no flight.
fn contests_among(
  candidates: [Candidate],
  vacant: Set<Slot>,
  timetable: Timetable,
  open_from: Int,
) -> Map<Slot, Contest> {
  claim every slot, contest in result {
    (any candidate in candidates { candidate.slot == slot })
      and (any candidate in candidates { candidate.slot == contest.open_slot })
      and timetable.get(contest.open_slot) is some(rival)
      and due_minute(rival, contest.open_slot.week) >= open_from
  }

  var contests = Map<Slot, Contest>()
  if candidates.all(candidate => timetable.due(candidate.slot) < open_from) { return contests }

  for group in rival_groups(candidates) {
    latest = group.max_by(rival => timetable.due(rival.slot)) else panic("a group has a candidate")
    open_slot = latest.slot
    if timetable.due(open_slot) < open_from { continue }

    may_lose_flight =
      group.any(rival => vacant.has(rival.slot) and timetable.due(rival.slot) >= open_from)
    initial = Contest { open_slot, has_on_time_flight: false, may_lose_flight }
    for candidate in group {
      edit contest = contests.get_or_insert(candidate.slot, initial)
      if candidate.is_on_time { contest.has_on_time_flight = true }
    }
  }

  contests
}

// Whether the candidate's slot or flight is taken for good.
fn Matching.rules_out(self, candidate: Candidate, unsettled: Map<Slot, Contest>) -> Bool {
  (@flight_of.has(candidate.slot) and not unsettled.has(candidate.slot))
    or (@slot_of.get(candidate.flight) is some(slot) and not unsettled.has(slot))
}
