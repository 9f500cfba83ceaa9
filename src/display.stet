// Writes a report as text for people.
import unicode
import ./retention { Report, Standing }

const headings: List<Text> = [
  "SERIES", "VERDICT", "NEEDS", "USED", "EXCUSED", "RETURNED", "MISSED", "FUTURE", "REMARKS",
]

// A table with a row for each series.
pub fn overview(report: Report) -> Text {
  var text = table_of(report.standings)
  if not report.unmatched.is_empty() {
    text.add("\n{report.unmatched.size.with_noun("flight", "flights")} matched no slot.\n")
  }

  text
}

fn table_of(standings: [Standing]) -> Text {
  unicode.format_table([headings] + standings.map(row_of), [
    :left,
    :left,
    :right,
    :right,
    :right,
    :right,
    :right,
    :right,
  ])
}

fn row_of(standing: Standing) -> List<Text> {
  tally = standing.tally
  [
    standing.id,
    standing.decision.verdict.label,
    if standing.decision.flights_needed is some(needed) { "{needed}" } else { "-" },
    "{tally.used}",
    "{tally.excused}",
    "{tally.returned}",
    "{tally.missed}",
    "{tally.future}",
    remarks_on(standing).join(", "),
  ]
}

fn remarks_on(standing: Standing) -> List<Text> {
  var remarks = List<Text>()
  if standing.decision.flights_needed is none { remarks.push("too few dates") }
  if standing.is_persistently_mistimed { remarks.push("persistently at the wrong time") }

  late = standing.dates.count(date => date.holding == :returned_late)
  if late > 0 { remarks.push("{late} returned late") }

  refused = standing.dates.count(date => date.outcome == :missed and not date.rulings.is_empty())
  if refused > 0 {
    remarks.push("{refused.with_noun("excuse", "excuses")} refused")
  }

  remarks
}
