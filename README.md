# Airport slot retention

Decides whether airlines have used their weekly takeoff and landing slots enough to keep them. It matches flights to slots, tests each excuse, spots persistent operation at the wrong time, and says **keep**, **at risk** or **lose**, with how many more flights each series needs.

## The command
Build it with `stet build`, which writes tmp/main.

    $ tmp/main example/season.json
    SERIES      VERDICT  NEEDS  USED  EXCUSED  RETURNED  MISSED  FUTURE  REMARKS
    BA117-Mon   keep         0     5        1         1       0       1
    AF1080-Mon  at risk      2     5        0         0       1       2  1 excuse refused
    EI151-Mon   lose         4     3        0         0       3       2  persistently at the wrong time

    $ tmp/main example/season.json --series BA117-Mon
    SERIES     VERDICT  NEEDS  USED  EXCUSED  RETURNED  MISSED  FUTURE  REMARKS
    BA117-Mon  keep         0     5        1         1       0       1

    DATE        OUTCOME   FLIGHT      REMARKS
    2027-04-05  used      BA117 JFK   on time
    2027-04-12  used      BA117 JFK   190 min late
    2027-04-19  excused   -           New York storm accepted
    2027-04-26  used      BA9117 JFK  on time
    2027-05-03  used      BA117 JFK   on time
    2027-05-10  used      BA117 JFK   on time
    2027-05-17  future    -
    2027-05-24  returned  -

With no file it reads standard input. `--json` prints every date of every series, and the flights that matched no slot. A flight is given there by its position in `flights`, from 0.

It exits with 0 whatever the verdicts are, with 1 for a mistake in the season, with 2 for a wrong option or a file that can't be read, and with 3 if output was lost.

## The library
`assess`, in src/retention.stet, takes a `Season` (src/season.stet) and returns a `Report`. It fails if the records contradict each other, and uses no files and no clock. From another module in src/:

```stet
import json
import ./retention
import ./season { Season }

pub fn series_at_risk(season_json: Str) -> List<Text> {
  report = retention.assess(json.decode_strict<Season>(season_json))
  report.standings.filter(series => series.decision.verdict == :at_risk).map(series => series.id)
}
```

## A season
example/season.json has one of everything. Dates and slot times are in UTC, and `from` and `to` include both ends. Codes, flight numbers and registrations are capital letters and digits.

| Field | What it holds |
|-|-|
| `as_of` | The time up to which the records are complete |
| `series` | `id`, `airline`, `number`, `movement` (`takeoff` or `landing`), `route` (the other airport), `time`, and the `first` and `last` of its weekly dates. List a one-off slot as a series of one date, so that its flight isn't taken for another's |
| `flights` | `airline`, `number`, `movement`, `route` and the actual `time`. Give the `aircraft` too, and a flight that's logged under two codeshare numbers is caught |
| `hand_backs` | `series`, `from`, `to` and `made_on` |
| `disruptions` | `id`, `cause`, `from`, `to`, and the `routes` and `airlines` affected, each either `"all"` or `{"only": […]}` |
| `excuses` | `series`, `disruption`, `from`, `to` and `made_on` |
| `rules` | Those below. A dot means a nested object, as in `"threshold": {"percent": 70}` |

| Rule | Default | What it means |
|-|-|-|
| `hand_back_deadline` | required | Dates given back by this day are *returned*, and drop out of the count. Those given back later are *missed* |
| `threshold.percent` | 80 | The share of the other dates that must be *used* or *excused*, rounded up |
| `threshold.min_dates` | 5 | A series with fewer dates left after its returns is lost, and has no number of flights needed |
| `windows.early_minutes`, `.late_minutes` | 180, 1080 | How far from its slot a flight may be. A date is *future* until that time has passed, or only until it's too late to be on time, if a late flight would be forfeited |
| `windows.renumbered_minutes` | 120 | How far, either way, if it's on the same route under another number |
| `windows.on_time_minutes` | 30 | Any further than this, either way, and a flight is mistimed |
| `wrong_time.flights`, `.out_of` | 4, 6 | A mistimed flight is persistent if it makes this many, out of the series' latest |
| `wrong_time.forfeits` | true | Whether a persistent flight's date is missed, or only remarked on |
| `excuses.causes` | the first seven | Which are accepted, of `weather`, `airport_closure`, `airspace_closure`, `air_traffic_control`, `government_order`, `fleet_grounding`, `strike`, `technical`, `crew_shortage` and `commercial` |
| `excuses.filing_days` | 30 | How long after a date its excuse may be made |

Flights that ran on time under their own numbers are matched first. Then as many of the rest are matched as possible, preferring the slot's own number, then its route, and then the nearest time.

A flight that's still to come can free an earlier one for another slot. A date that could gain from that stays *future*, and names the series that it's waiting on (`waits_on` in JSON).

A series is **keep** once it has enough, **at risk** while its future dates could still make up the difference, and **lose** when they couldn't.

## What's proved, and what's only tested
Proved, of every report that `assess` returns:
- Each date of each series is listed once, and the used, excused, returned, missed and future counts add up exactly to them.
- A date is excused only if a listed disruption affected that date, and the series' route and airline.
- A used date has a flight by the same airline, in the same direction, with the series' number or route, and within the early and late limits. Turning times into minutes and comparing flight numbers are only tested.
- The verdict follows from the counts, and the flights needed are the fewest that would reach the threshold. No series is kept with nothing used or excused.

Checked on every call: one flight record counts toward at most one slot. The program would stop if the matcher offered one twice, and it's proved that no report can then show one twice.

Only tested:
- That the matching is the best one (against trying every assignment), leaves punctual flights in their own slots, and doesn't depend on the order of the records.
- That a sound excuse is accepted, that hand-backs take effect, which dates are future, and which flights are persistently mistimed (against a plain model of whole seasons).
- Catching a flight that's logged twice, the other checks on input, and all of the command's reading and printing.
- Size: a summer of 10,000 series and 280,000 flights takes about a second and 170 MB.
