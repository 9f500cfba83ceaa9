// Writes a report as text for people.
import unicode
import ./excuses { Ruling }
import ./retention { Operation, Report, SlotDate, Standing }
import ./schedule { Flight }

const headings: List<Text> = [
  "SERIES", "VERDICT", "NEEDS", "USED", "EXCUSED", "RETURNED", "MISSED", "FUTURE", "REMARKS",
]

// A table with a row for each series.
pub fn overview(report: Report) -> Text {
  var text = table_of(report.standings)
  if not report.unmatched.is_empty() {
    text.add("\n{report.unmatched.size.with_noun("flight", "flights")} matched no slot.\n")
  }

  text
}

// One series' row, and then what became of each of its dates.
pub fn details(standing: Standing, flights: [Flight]) -> Text {
  var rows: List<List<Text>> = [["DATE", "OUTCOME", "FLIGHT", "REMARKS"]]
  for date in standing.dates {
    shown = date.operation?.flight else date.outside_window?.flight
    flight = shown.map(index => name_of(flights[index])) else "-"
    rows.push(["{date.date}", date.outcome.name, flight, remarks_on_date(date).join("; ")])
  }

  "{table_of([standing])}\n{unicode.format_table(rows, [])}"
}

fn table_of(standings: [Standing]) -> Text {
  unicode.format_table([headings] + standings.map(row_of), [
    :left,
    :left,
    :right,
    :right,
    :right,
    :right,
    :right,
    :right,
  ])
}

fn row_of(standing: Standing) -> List<Text> {
  tally = standing.tally
  [
    standing.id,
    standing.decision.verdict.label,
    if standing.decision.flights_needed is some(needed) { "{needed}" } else { "-" },
    "{tally.used}",
    "{tally.excused}",
    "{tally.returned}",
    "{tally.missed}",
    "{tally.future}",
    remarks_on(standing).join(", "),
  ]
}

fn remarks_on(standing: Standing) -> List<Text> {
  var remarks = List<Text>()
  if standing.decision.flights_needed is none { remarks.push("too few dates") }
  if standing.is_persistently_mistimed { remarks.push("persistently at the wrong time") }

  outside = standing.dates.count(date => date.outside_window is not none)
  if outside > 0 { remarks.push("{outside} flown outside the window") }

  late = standing.dates.count(date => date.holding == :returned_late)
  if late > 0 { remarks.push("{late} returned late") }

  waiting = standing.dates.count(date => date.waits_on is not none)
  if waiting > 0 { remarks.push("{waiting} waiting to be rematched") }

  refused = standing.dates.count(date => date.outcome == :missed and not date.rulings.is_empty())
  if refused > 0 { remarks.push("{refused} missed with an excuse refused") }

  changed = standing.dates.count(date => date.changed_to is not none)
  if changed > 0 { remarks.push("{changed} changed") }
  if standing.changed_for_good is some(terms) { remarks.push("changed for good to {terms}") }

  remarks
}

fn name_of(flight: Flight) -> Text { "{flight.airline}{flight.number} {flight.route}" }

fn remarks_on_date(date: SlotDate) -> List<Text> {
  var remarks = List<Text>()
  if date.outside_window is some(outside) {
    remarks.push("{offset_of(outside.minutes_late)}, outside the window")
  }

  if date.holding == :returned_late { remarks.push("returned late") }
  if date.operation is some(operation) { remarks.push(timing_of(operation)) }
  if date.waits_on is some(id) { remarks.push("may be rematched if {id} flies") }
  for ruling in date.rulings { remarks.push(remark_on(ruling)) }
  if date.changed_to is some(terms) { remarks.push("changed to {terms}") }
  remarks
}

fn remark_on(ruling: Ruling) -> Text {
  remark = "{ruling.disruption} {ruling.finding.label}"
  if ruling.claimed_for is some(id) { "{remark} for {id}" } else { remark }
}

fn timing_of(operation: Operation) -> Text {
  offset = offset_of(operation.minutes_late)
  match operation.timing {
    :on_time => "on time"
    :disrupted | :mistimed => offset
    :persistent => "{offset}, persistently at the wrong time"
  }
}

fn offset_of(minutes_late: Int) -> Text {
  "{minutes_late.abs()} min {if minutes_late < 0 { "early" } else { "late" }}"
}
