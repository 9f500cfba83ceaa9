# Airport slot retention

Decides whether airlines have used their weekly takeoff and landing slots enough to keep them. It matches flights to slots, tests each excuse, spots persistent operation at the wrong time, and says **keep**, **at risk** or **lose**, with how many more flights each series needs.

## The command
Build it with `stet build`, which writes tmp/main.

    $ tmp/main example/season.json
    SERIES      VERDICT  NEEDS  USED  EXCUSED  RETURNED  MISSED  FUTURE  REMARKS
    BA117-Mon   keep         0     5        1         1       0       1
    BA112-Mon   at risk      1     5        1         0       0       2
    AF1080-Mon  at risk      2     5        0         0       1       2  1 missed with an excuse refused, 2 changed, changed for good to AF1080 CDG 12:00
    EI151-Mon   lose         4     3        0         0       3       2  persistently at the wrong time

    $ tmp/main example/season.json --series BA117-Mon
    SERIES     VERDICT  NEEDS  USED  EXCUSED  RETURNED  MISSED  FUTURE  REMARKS
    BA117-Mon  keep         0     5        1         1       0       1

    DATE        OUTCOME   FLIGHT      REMARKS
    2027-04-05  used      BA117 JFK   on time
    2027-04-12  used      BA117 JFK   190 min late
    2027-04-19  excused   -           New York storm accepted
    2027-04-26  used      BA9117 JFK  on time
    2027-05-03  used      BA117 JFK   on time
    2027-05-10  used      BA117 JFK   on time
    2027-05-17  future    -
    2027-05-24  returned  -

With no file it reads standard input. `--json` prints every date of every series, and the flights that matched no slot. A flight is given there by its position in `flights`, from 0.

It exits with 0 whatever the verdicts are, with 1 for a mistake in the season, with 2 for a wrong option or a file that can't be read, and with 3 if output was lost.

## The library
`assess`, in src/retention.stet, takes a `Season` (src/season.stet) and returns a `Report`. It fails if the records contradict each other, and uses no files and no clock. It's called from within this project, and isn't a package that another can add. From another module in src/:

```stet
import json
import ./retention
import ./season { Season }

pub fn series_at_risk(season_json: Str) -> List<Text> {
  report = retention.assess(json.decode_strict<Season>(season_json))
  report.standings.filter(series => series.decision.verdict == :at_risk).map(series => series.id)
}
```

## A season
example/season.json has one of everything. Dates and slot times are in UTC, and `from` and `to` include both ends. Codes, flight numbers and registrations are capital letters and digits.

| Field | What it holds |
|-|-|
| `as_of` | The time up to which the records are complete |
| `series` | `id`, `airline`, `number`, `movement` (`takeoff` or `landing`), `route` (the other airport), `time`, the `first` and `last` of its weekly dates, and perhaps a `partner` (see "Turnarounds"). List a one-off slot as a series of one date, so that its flight isn't taken for another's |
| `flights` | `airline`, `number`, `movement`, `route` and the actual `time`. Give the `aircraft` too, and a flight that's logged under two codeshare numbers is caught, if its two times are in the same or neighboring minutes |
| `hand_backs` | `series`, `from`, `to` and `made_on` |
| `disruptions` | `id`, `cause`, `from`, `to`, and the `routes` and `airlines` affected, each either `"all"` or `{"only": […]}` |
| `excuses` | `series`, `disruption`, `from`, `to` and `made_on` |
| `changes` | `series`, `from`, `made_on`, perhaps `to`, and one or more of `airline`, `number`, `route` and `time`. See "Changes in mid-season" |
| `rules` | Those below. A dot means a nested object, as in `"threshold": {"percent": 70}` |

The season is refused if two series are *twins*: both hold a date with the same airline, number, movement and time, whatever the routes. That goes by each date's own terms, ignoring leading zeros and seconds, and a date that was given back has no twin. The message names the first series with a twin listed before it, as in `series[1]`, and its first such date. Any other mistake is named first.

| Rule | Default | What it means |
|-|-|-|
| `hand_back_deadline` | required | Dates given back by this day are *returned*, and drop out of the count. Those given back later are *missed* |
| `threshold.percent` | 80 | The share of the other dates that must be *used* or *excused*, rounded up |
| `threshold.min_dates` | 5 | A series with fewer dates left after its returns is lost, and has no number of flights needed |
| `windows.early_minutes`, `.late_minutes` | 180, 1080 | How far from its slot a flight may be. A date is *future* until that time has passed, or, if a mistimed flight would be forfeited, until it's too late to be on time |
| `windows.renumbered_minutes` | 120 | How far, either way, if it's on the same route under another number |
| `windows.on_time_minutes` | 30 | Any further than this, either way, and a flight is mistimed |
| `wrong_time.flights`, `.out_of` | 4, 6 | A mistimed flight is persistent if it makes this many, out of its airline's latest in the series. Mistimed flights on excused dates are left out |
| `wrong_time.forfeits` | true | Whether a persistent flight's date is missed, or only remarked on |
| `excuses.causes` | the first seven | Which are accepted, of `weather`, `airport_closure`, `airspace_closure`, `air_traffic_control`, `government_order`, `fleet_grounding`, `strike`, `technical`, `crew_shortage` and `commercial` |
| `excuses.filing_days` | 30 | How long after a date its excuse may be made |

A flight is *stray* if it fits no held date under its own number, and a held date is *vacant* if no flight fits it under the date's own number. Flights are matched in this order:
1. Those that ran on time under their own numbers.
2. Stray flights, with vacant dates that they fit and were on time for: as many as possible, preferring the nearest times. They stay there, even if that leaves another date without a flight.
3. As many of the rest as possible, preferring the slot's own number, then its route, and then the nearest time. Last, these slots trade flights, or take spare ones, if that puts more of them on time and leaves none of the others further from its time. So two series that swap numbers and fly on time are both kept.

Where a round's best matchings differ in which dates get a flight, dates have priority by their series' id, in character order, and then earliest first. So `BA10` comes before `BA9`.

The records can't always tell which flight was which. A delayed flight under a new number can be taken for a neighboring slot's punctual one.

A flight that's still to come can free an earlier one for another slot. A date that could gain from that stays *future*, and names the series that it's waiting on (`waits_on` in JSON).

A held date that has no flight, whatever its outcome, names the nearest unmatched flight with its airline, number and movement, if that ran within 720 minutes of the slot, either way. On a tie it names the earlier, and several dates may name one flight. The date's row shows it, with a remark such as "240 min early, outside the window", and the series' remarks count those dates. In the library's report it's `outside_window`, and in JSON such a date ends with `"outside_window":{"flight":0,"minutes_late":-240}`. The flight stays unmatched, and joins no pattern of wrong times.

A series is **keep** once it has enough, **at risk** while its future dates could still make up the difference, and **lose** when they couldn't.

## Changes in mid-season
A date's *terms* are its airline, number, route and time. A change gives some of them to its series' dates from `from` to `to`, but only to those after the day that it was made. Without `to` it's *for good*, and runs to the series' last date. A swap is two changes.

    {"series": "BA1-Mon", "from": "2027-05-03", "to": "2027-05-31", "made_on": "2027-04-20", "time": "09:30"}

Each term comes from the latest-made change that applies and gives it, or else from the series. Between changes made on one day, the later listed wins. A date keeps its movement and its UTC day, so a retime can't cross midnight: a Monday's 23:30 that's changed to 00:30 is 23 hours earlier.

Every rule goes by the date's own terms. It stays one series, with one count and one verdict, and its hand-backs and excuses name it whoever holds the date. Every holder's flights count toward it, each on its own dates. A pattern of wrong times is an airline's own, so a new holder starts clean, and one that gets the slot back resumes its own record. No other change clears it.

A date whose terms differ from the series' own has a last remark such as "changed to IB3 MAD 09:30", and the series' remarks count those dates. What's kept or lost is the terms that the last date would have from the changes for good alone. If they differ too, the series' last remark is "changed for good to IB3 MAD 09:30". In the library's report and in JSON these are a date's `changed_to` and a series' `changed_for_good`, as in `{"airline":"IB","number":"3","route":"MAD","time":"09:30"}`.

For an excuse to be accepted, its disruption must also have affected the terms that the date would have from just the changes made before the disruption's first day. Otherwise the remark is "closure refused, as the date was changed into it", and the finding in JSON is `changed_into_it`. That reason comes after those for the date, route and airline, and before those for the cause and a late claim. This doesn't catch a change that was made after a disruption was announced but before it began.

A disruption may be listed in parts. For a given date, it *continues* another that has the same cause, began earlier, ended no sooner than the day before it began, and covers the date's route and airline. Its first day, in the rule above, is that of the earliest one that it continues, through any number of parts, claimed or not. **A day's gap, or another cause, starts afresh,** so a date that's changed into one closure can still be excused by another that begins two days after it ends.

Each part is tested by its own routes and airlines, against the terms that the date had before the earliest part began. So a date that was in its way then may be changed out and back. That holds even for a route that an extension adds. Say that JFK closes on 1 April, and the extension from 5 April adds EWR. An EWR series is rerouted to BOS on 2 April, and to JFK on 6 April. The extension excuses it, because it was on one of the extension's routes before 1 April. To refuse that, list EWR's closure separately.

## Turnarounds
A series may name a `partner` by its id, so that one excuse covers a landing and its aircraft's takeoff. Naming it on either series, or on both, pairs the two. A date *goes with* the partner's date on the same day, or the day before or after, if there is one.

An excuse that's accepted for a date is also accepted for the date that goes with it, and does all that an excuse does there. **Its disruption still has to have affected that date, and its route and airline,** and the date mustn't have been changed into it. So a storm that's listed for JFK on Monday doesn't excuse a takeoff to BOS, or one on Tuesday.

An excuse also passes on if it would be accepted for the claiming date from just the changes made on or before its `made_on`. So rerouting that date on a later day can get its own ruling refused, but takes nothing from its partner. No other refused excuse is passed on.

One that's passed on is listed after the date's own rulings, with a remark such as "storm accepted for BA2-Mon", which names the series that claimed it. In the library's report that's the ruling's `claimed_for`, and in JSON the ruling ends with `"claimed_for":"BA2-Mon"`.

The season is refused, naming the series as in `series[1]`, if its partner isn't listed, has the same movement, or has no date that goes with one of its own, or if an earlier `partner` paired either of them with another.

## What's proved, and what's only tested
The claims are on `assess`, in src/retention.stet, and src/promises.stet defines their terms. They're about one call that returns. They don't compare two reports, and don't rule out a crash.

A date is *held* if it wasn't given back. A flight *fits* a date if its airline, direction, time, and number or route are as given under **used**, below.

Proved, of every season:
- It's refused just when its records contradict each other, which includes pairing series wrongly, and two series being twins. So none is assessed that has two flights in the same or neighboring minutes with the same aircraft, or the same airline, number and movement. Two records of one takeoff that are further apart, or share neither, aren't caught.
- Each date of each series is listed once, and the used, excused, returned, missed and future counts add up exactly to them.
- Each date's terms, and those that are changed for good, are just as described above, and the report has them just when they differ from the series' own. So a date's terms come only from its series and the changes that were made before its day. The rules below go by those terms, and no change adds or removes a date, or undoes a hand-back.
- A date is **returned** just when its own series gave it back, in advance and by the deadline. No date that was given back has a flight.
- It's **used** just when it was matched with a flight that isn't forfeited for a pattern of wrong times. That flight is by the airline that holds the date, in the same direction, and within the early and late limits. It has the date's number, or else its route and a time within `renumbered_minutes`.
- Otherwise it's **excused** just when it has a sound excuse, its own or its partner's. Its own is sound if it was claimed in time, the rules accept its cause, and its disruption *hit* the date. That means that the disruption affected that day, and the date's route and airline, both with and without the changes that were made once it had begun, counting those that it continues. Its partner's is sound if it's sound for the date that goes with this one, or would be from just the changes made by its `made_on`, and the disruption hit this one too. Either series may name the other.
- Every accepted excuse names a disruption that hit the date. So a date is only excused if its route and airline would be among the disruption's from just the changes made before it began, or before the earliest one that it continues did.
- Otherwise it's **future** just when it's still held, and either it isn't too late to fly it, by the windows above, or it's marked as waiting to be rematched. All other dates are **missed**.
- A date only waits on a series that has a window open, and only if its own is open or has had a flight that fits. That every date that needs to wait does so is only tested. A date may also wait when nothing could save it, so a series that's "at risk" with waiting dates may be past saving, and may have been shown as lost before.
- A matched flight is on time, mistimed or persistent just as the rules above say, going by its own airline's earlier flights in the series.
- A flight that was on time under its own number, for a date that's still held, never covers a slot with another number.
- The unmatched flights are just those that no date has.
- A held date with no flight names an unmatched one just as described above, and no other date names any. That flight is outside the date's window, and counts toward no slot. The other rules here take no account of it.
- The verdict follows from the counts, and the flights needed are the fewest that would reach the threshold if they were flown on future dates. Flying a date that's already excused adds nothing. No series is kept with nothing used or excused.

Checked on every call, which would stop the program if the matcher broke them, and proved from there to the report:
- One flight record counts toward at most one slot.
- A flight that was on time under its own number gets a slot that it was on time for, unless each of those has another such flight.
- A stray flight that fits a vacant date, and was on time for it, gets such a date, unless each of those has another flight that was on time.
- No held date goes without a flight while one that fits it is left unmatched, unless that flight was on time under its own number for a slot with another number.

Only tested:
- That no later flight turns a missed date into a used one, or "lose" into "keep", and that flying as told keeps a series and one flight fewer doesn't. Both are tried on competing series at any time of day, with and without changes, and the first also on slots that compete across a week. The second is tried on dates that can still be flown, by series with different numbers, under windows of up to six days and retimes of a few hours. NOTES.md has the cases in which it doesn't hold.
- That making an excuse never costs a date, and nor does pairing two series.
- That a later flight never uses up a punctual one that was spare, and so takes it from another date.
- That listing a disruption in parts never excuses a date that listing it whole wouldn't.
- That an excuse that passed on when it was made isn't taken back by changing the claiming series on a later day.
- That the whole report is the same whichever of two partners names the other.
- That a date lists every ruling, in order, and with the series that claimed it.
- That the matching is the best one, with its ties settled by id (against trying every assignment), and doesn't depend on the order of the series or the flights.
- That a timetable that's flown on time is all used on time, whatever its numbers, if its slots are over an hour apart and the windows are the defaults. Beyond the two rules above on flights that were on time, the proofs would let a date have any flight that fits it.
- The rules' defaults, which reason is given for refusing an excuse or a season, which twin and date are named, the checks on a single record, and all of the command's reading and printing.
- Size: a summer of 10,000 series and 280,000 flights takes about a second and 190 MB. With a change to every series, or with the series paired and every date excused, it takes under two seconds and about 300 MB. With a separate change or excuse for every date, it takes about 500 MB.
