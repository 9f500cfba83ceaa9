# Airport slot retention

At a crowded airport, an airline needs a *slot* to take off or land: a permission for one date and time. Slots are given out in *series*. A series is the same time on the same day of every week, such as BA117's takeoff at 08:25 each Monday from April to October. An airline keeps a series for next year only if it uses enough of its dates.

This program decides that for the airport's coordinator. You give it the series, the flights that really ran, the dates that were given back, and the airlines' excuses. For each series it says **keep**, **at risk** or **lose**, and how many more flights are needed. It's a library, with a small command that drives it.

## Try it
Build the command with `stet build`, which writes tmp/main. Then run it on the example season:

    $ tmp/main example/season.json
    SERIES      VERDICT  NEEDS  USED  EXCUSED  RETURNED  MISSED  FUTURE  REMARKS
    BA117-Mon   keep         0     5        1         1       0       1
    BA112-Mon   at risk      1     5        1         0       0       2
    AF1080-Mon  at risk      2     5        0         0       1       2  1 missed with an excuse refused, 2 changed, changed for good to AF1080 CDG 12:00
    EI151-Mon   lose         4     3        0         0       3       2  persistently at the wrong time

To see why a series got its verdict, ask for it date by date:

    $ tmp/main example/season.json --series BA117-Mon
    SERIES     VERDICT  NEEDS  USED  EXCUSED  RETURNED  MISSED  FUTURE  REMARKS
    BA117-Mon  keep         0     5        1         1       0       1

    DATE        OUTCOME   FLIGHT      REMARKS
    2027-04-05  used      BA117 JFK   on time
    2027-04-12  used      BA117 JFK   190 min late
    2027-04-19  excused   -           New York storm accepted
    2027-04-26  used      BA9117 JFK  on time
    2027-05-03  used      BA117 JFK   on time
    2027-05-10  used      BA117 JFK   on time
    2027-05-17  future    -
    2027-05-24  returned  -

With no file, the command reads standard input. `--json` prints every date of every series, and the flights that matched no slot. A flight is given there by its position in `flights`, from 0.

It exits with 0 whatever the verdicts are, with 1 for a mistake in the season, with 2 for a wrong option or a file that can't be read, and with 3 if output was lost.

## Reading the report
Each date of a series has one of five outcomes. It gets the first that applies.

| Outcome | What it means |
|-|-|
| returned | The airline gave the date back by the deadline, so it drops out of the count. |
| used | A flight was matched to the date, and counts. |
| excused | An excuse was accepted for the date, so it counts as flown. |
| future | The date can still get a flight that counts. |
| missed | None of those applies. That includes a date that was given back after the deadline. |

By default, a series needs 80% of the dates that weren't returned to be used or excused.

| Verdict | What it means |
|-|-|
| keep | The series has enough already. |
| at risk | It needs more flights, and its future dates could still make up the difference. Early in a season nearly every series is at risk, however well it has flown. |
| lose | Its future dates couldn't make up the difference, or it has too few dates left after its returns. |

NEEDS is the fewest flights that would keep the series, if they were flown on its future dates. Flying a date that's already excused adds nothing.

## Writing a season
A season is one JSON file. This is a small one, and example/season.json has one of everything.

```json
{
  "as_of": "2027-04-07T00:00:00Z",
  "rules": {"hand_back_deadline": "2027-01-31"},
  "series": [
    {"id": "BA1-Mon", "airline": "BA", "number": "1", "movement": "takeoff", "route": "JFK",
     "time": "08:00", "first": "2027-04-05", "last": "2027-06-07"}
  ],
  "flights": [
    {"airline": "BA", "number": "1", "movement": "takeoff", "route": "JFK", "time": "2027-04-05T08:10:00Z"}
  ]
}
```

Dates and slot times are in UTC, and `from` and `to` include both ends. Codes, flight numbers and registrations are capital letters and digits. The first four fields below are required.

| Field | What it holds |
|-|-|
| `as_of` | This is the time up to which the records are complete. |
| `rules` | These are the airport's rules, which are in the next table. |
| `series` | Each has an `id`, `airline`, `number`, `movement` (`takeoff` or `landing`), `route` (the other airport), `time`, the `first` and `last` of its weekly dates, and perhaps a `partner` (see "Turnarounds"). List a one-off slot as a series of one date, so that its flight isn't taken for another's. |
| `flights` | Each has an `airline`, `number`, `movement`, `route` and its actual `time`. Give the `aircraft` too, so that a flight that's logged under two codeshare numbers can be caught. |
| `hand_backs` | Each gives back the dates of a `series` from `from` to `to`, and has the day that it was `made_on`. It only affects the dates after that day. |
| `disruptions` | Each has an `id`, `cause`, `from`, `to`, and the `routes` and `airlines` that it affected, each either `"all"` or `{"only": […]}`. |
| `excuses` | Each blames the dates of a `series` from `from` to `to` on a `disruption`, and has the day that it was `made_on`. |
| `changes` | Each has a `series`, `from`, `made_on`, perhaps `to`, and one or more of `airline`, `number`, `route` and `time` (see "Changes in mid-season"). |

In a rule's name, a dot means a nested object, as in `"threshold": {"percent": 70}`.

| Rule | Default | What it means |
|-|-|-|
| `hand_back_deadline` | required | Dates that are given back by this day are returned. |
| `threshold.percent` | 80 | This share of the other dates must be used or excused, rounded up. |
| `threshold.min_dates` | 5 | A series with fewer dates left after its returns is lost, and has no number of flights needed. |
| `windows.early_minutes`, `.late_minutes` | 180, 1080 | A flight may be this early or late. That span is its slot's *window*. |
| `windows.renumbered_minutes` | 120 | A flight under another number may only be this far off, either way. |
| `windows.on_time_minutes` | 30 | A flight that's this close, either way, is *on time*. Any other is *mistimed*. |
| `wrong_time.flights`, `.out_of` | 4, 6 | This many mistimed flights, out of the latest so many, are a pattern of wrong times. |
| `wrong_time.forfeits` | true | This says whether a pattern costs dates, or is only remarked on. |
| `excuses.causes` | the first seven | These causes are accepted, out of `weather`, `airport_closure`, `airspace_closure`, `air_traffic_control`, `government_order`, `fleet_grounding`, `strike`, `technical`, `crew_shortage` and `commercial`. |
| `excuses.filing_days` | 30 | An excuse may be made up to this many days after its date. |

### Mistakes in a season
A season with a mistake is refused whole, and the first mistake is named, as in `series[1]`. These are the mistakes:
- A field is unknown or has a wrong value, an id is repeated, or a record is dated after `as_of`.
- A hand-back, excuse or change names something that isn't listed, or includes no date of its series. Or a change gives no airline, number, route or time.
- One flight is logged twice. That means two records in the same or neighboring minutes with the same aircraft, or with the same airline, number and movement. Records that are further apart are taken to be different flights, and so are codeshares that are logged with no aircraft.
- A series' partner isn't listed, has the same movement, or has no date within a day of one of its own. Or an earlier `partner` paired either of them with another.
- Two series are *twins*: both have a date that wasn't given back, with the same airline, number, movement and time, whatever the routes. That goes by each date as it was changed, ignoring leading zeros and seconds. The message names the first series with a twin listed before it, and its first such date. Any other mistake is named first.

## How a date is judged
### Flights
A date is *held* if it wasn't given back, early or late, and its *holder* is the airline that has it. Only a held date can be given a flight.

A flight *fits* a date if it's the holder's, has the same movement, and is within the date's window. It also needs the date's number, on any route, or else the date's route and a time within `renumbered_minutes`. So a flight can count even though it was delayed or renumbered.

Each flight is matched to at most one date that it fits. One that ran on time under its own number, for a held date, never covers another number's slot. "When slots compete for flights", below, has the rest.

A held date with no flight and no excuse is future until its window closes.

### Flying at the wrong time
A mistimed flight is *persistent* if it makes 4 mistimed flights out of its airline's latest 6 in the series, by default. Early and late flights both add to that pattern, but mistimed flights on excused dates are left out. A persistent flight is *forfeited*, so it doesn't use its date. The flights before it still count. If a mistimed flight would be forfeited, a date is only future until it's too late to be on time.

### Excuses
An excuse is accepted for a date if its disruption affected that day and the date's route and airline, the rules accept its cause, and it was made in time. The date also mustn't have been changed into the disruption, as the next section explains. Each date lists its rulings, with the reason for any refusal.

### Changes in mid-season
A date's *terms* are its airline, number, route and time. A change gives some of them to its series' dates from `from` to `to`, but only to those after the day that it was made. Without `to` it's *for good*, and runs to the series' last date. A swap is two changes.

    {"series": "BA1-Mon", "from": "2027-05-03", "to": "2027-05-31", "made_on": "2027-04-20", "time": "09:30"}

Each term comes from the latest-made change that applies and gives it, or else from the series. Between changes made on one day, the later listed wins. A date keeps its movement and its UTC day, so a retime can't cross midnight: a Monday's 23:30 that's changed to 00:30 is 23 hours earlier.

Every rule goes by the date's own terms. A changed series stays one series, with one count and one verdict, and its hand-backs and excuses name it whoever holds the date. Every holder's flights count toward it, each on its own dates. A pattern of wrong times is an airline's own, so a new holder starts clean, and one that gets the slot back resumes its own record. No other change clears it.

A date whose terms differ from the series' own has a last remark such as "changed to IB3 MAD 09:30", and the series' remarks count those dates. What's kept or lost is the terms that the last date would have from the changes for good alone. If they differ too, the series' last remark is "changed for good to IB3 MAD 09:30". In the library's report and in JSON these are a date's `changed_to` and a series' `changed_for_good`, as in `{"airline":"IB","number":"3","route":"MAD","time":"09:30"}`.

For an excuse to be accepted, its disruption must also have affected the terms that the date would have from just the changes made before the disruption's first day. Otherwise the remark is "closure refused, as the date was changed into it", and the finding in JSON is `changed_into_it`. That reason comes after those for the date, route and airline, and before those for the cause and a late claim. This doesn't catch a change that was made after a disruption was announced but before it began.

### Turnarounds
A series may name a `partner` by its id, so that one excuse covers a landing and its aircraft's takeoff. Naming it on either series, or on both, pairs the two. A date *goes with* the partner's date on the same day, or the day before or after, if there is one.

An excuse that's accepted for a date is also accepted for the date that goes with it, and does all that an excuse does there. **Its disruption still has to have affected that date, and its route and airline,** and the date mustn't have been changed into it. So a storm that's listed for JFK on Monday doesn't excuse a takeoff to BOS, or one on Tuesday.

An excuse also passes on if it would be accepted for the claiming date from just the changes made on or before its `made_on`. So rerouting that date on a later day can get its own ruling refused, but takes nothing from its partner. No other refused excuse is passed on.

One that's passed on is listed after the date's own rulings, with a remark such as "storm accepted for BA2-Mon", which names the series that claimed it. In the library's report that's the ruling's `claimed_for`, and in JSON the ruling ends with `"claimed_for":"BA2-Mon"`.

## Rarer cases and limits
NOTES.md has the rules that must always hold, and some smaller ones that aren't given here.

### Flights outside the window
A held date that has no flight, whatever its outcome, names the nearest unmatched flight with its airline, number and movement, if that ran within 720 minutes of the slot, either way. On a tie it names the earlier, and several dates may name one flight. The date's row shows it, with a remark such as "240 min early, outside the window", and the series' remarks count those dates. In the library's report it's `outside_window`, and in JSON such a date ends with `"outside_window":{"flight":0,"minutes_late":-240}`. The flight stays unmatched, and joins no pattern of wrong times.

### Disruptions that are listed in parts
A disruption may be listed in parts. For a given date, it *continues* another that has the same cause, began earlier, ended no sooner than the day before it began, and covers the date's route and airline. When the date is tested for having been changed into it, its first day is that of the earliest one that it continues, through any number of parts, claimed or not. **A day's gap, or another cause, starts afresh,** so a date that's changed into one closure can still be excused by another that begins two days after it ends.

Each part is tested by its own routes and airlines, against the terms that the date had before the earliest part began. So a date that was in its way then may be changed out and back. That holds even for a route that an extension adds. Say that JFK closes on 1 April, and the extension from 5 April adds EWR. An EWR series is rerouted to BOS on 2 April, and to JFK on 6 April. The extension excuses it, because it was on one of the extension's routes before 1 April. To refuse that, list EWR's closure separately.

### When slots compete for flights
A flight is *stray* if it fits no held date under its own number, and a held date is *vacant* if no flight fits it under the date's own number. Flights are matched in three rounds:
1. The first takes those that ran on time under their own numbers.
2. The second gives as many stray flights as possible to vacant dates that they fit and were on time for, preferring the nearest times. They stay there, even if that leaves another date without a flight.
3. The third matches as many of the rest as possible, preferring the slot's own number, then its route, and then the nearest time. Last, these slots trade flights, or take spare ones, if that puts more of them on time and leaves none of the others further from its time. So two series that swap numbers and fly on time are both kept.

The records can't always tell which flight was which. A delayed flight under a new number can be taken for a neighboring slot's punctual one.

A flight that's still to come can free an earlier one for another slot. A date that could gain from that stays *future*, and names the series that it's waiting on (`waits_on` in JSON).

Where a round's best matchings differ in which dates get a flight, dates have priority by their series' id, in character order, and then earliest first. So `BA10` comes before `BA9`. No rule settles most other ties, over which flight a date gets.

The preferences are weights that are added up. So a lesser one can win where over a hundred slots would have to swap flights in one chain, as on a shuttle that runs round the clock.

## The library
`assess`, in src/retention.stet, takes a `Season` (src/season.stet) and returns a `Report`. It fails if the records contradict each other, and uses no files and no clock. It's called from within this project, and isn't a package that another can add. From another module in src/:

```stet
import json
import ./retention
import ./season { Season }

pub fn series_at_risk(season_json: Str) -> List<Text> {
  report = retention.assess(json.decode_strict<Season>(season_json))
  report.standings.filter(series => series.decision.verdict == :at_risk).map(series => series.id)
}
```

`assess` checks the season (src/consistency.stet), works out each date's terms (src/timetable.stet), matches the flights (src/matching.stet), rules on the excuses (src/rulings.stet), and gives each series its standing (src/standings.stet). A module's tests are beside it. Those in src/cases/ run whole seasons through the command, and src/samples.tests has the helpers that they share.

## What's proved, and what's only tested
`stet prove` proves the claims, and `stet test --scripts` runs the tests. The claims are on `assess`, in src/retention.stet, and begin with SPEC.md's three rules. src/promises.stet, src/soundness.stet and src/fairness.stet define most of their terms. They're about one call that returns, so they don't compare two reports, and don't rule out a crash.

### Proved of every season
- Each date of each series is listed once, and the used, excused, returned, missed and future counts add up exactly to them.
- A season is refused just when its records contradict each other, which includes pairing series wrongly, and two series being twins. So none is assessed that has two flights in the same or neighboring minutes with the same aircraft, or the same airline, number and movement. Two records of one takeoff that are further apart, or share neither, aren't caught.
- Each date's terms, and those that are changed for good, are just as "Changes in mid-season" says, and the report has them just when they differ from the series' own. So a date's terms come only from its series and the changes that were made before its day. The rules below go by those terms, and no change adds or removes a date, or undoes a hand-back.
- A date is **returned** just when its own series gave it back, in advance and by the deadline. No date that was given back has a flight.
- It's **used** just when it was matched with a flight that isn't forfeited for a pattern of wrong times. That flight fits the date.
- Otherwise it's **excused** just when it has a sound excuse, its own or its partner's. Its own is sound if it was claimed in time, the rules accept its cause, and its disruption *hit* the date. That means that the disruption affected that day, and the date's route and airline, both with and without the changes that were made once it had begun, counting those that it continues. Its partner's is sound if it's sound for the date that goes with this one, or would be from just the changes made by its `made_on`, and the disruption hit this one too. Either series may name the other.
- Every accepted excuse names a disruption that hit the date. So a date is only excused if its route and airline would be among the disruption's from just the changes made before it began, or before the earliest one that it continues did.
- Otherwise it's **future** just when it's still held, and either it isn't too late to fly it, by the rules' windows, or it's marked as waiting to be rematched. All other dates are **missed**.
- A date only waits on a series that has a window open, and only if its own is open or has had a flight that fits. That every date that needs to wait does so is only tested. A date may also wait when nothing could save it, so a series that's "at risk" with waiting dates may be past saving, and may have been shown as lost before.
- A matched flight is on time, mistimed or persistent just as "Flying at the wrong time" says, going by its own airline's earlier flights in the series.
- A flight that was on time under its own number, for a date that's still held, never covers a slot with another number.
- The unmatched flights are just those that no date has.
- A held date with no flight names an unmatched one just as "Flights outside the window" says, and no other date names any. That flight is outside the date's window, and counts toward no slot. The other rules here take no account of it.
- The verdict follows from the counts, and the flights needed are the fewest that would reach the threshold if they were flown on future dates. Flying a date that's already excused adds nothing. No series is kept with nothing used or excused.

### Checked on every call
The program would stop if the matcher broke one of these. It's proved that the report then keeps them too.
- One flight record counts toward at most one slot.
- A flight that was on time under its own number gets a slot that it was on time for, unless each of those has another such flight.
- A stray flight that fits a vacant date, and was on time for it, gets such a date, unless each of those has another flight that was on time.
- No held date goes without a flight while one that fits it is left unmatched, unless that flight was on time under its own number for a slot with another number.

### Only tested
- No later flight turns a missed date into a used one, or "lose" into "keep". Flying as told keeps a series, and one flight fewer doesn't. Both are tried on competing series at any time of day, with and without changes, and the first also on slots that compete across a week. The second is tried on dates that can still be flown, by series with different numbers, under windows of up to six days and retimes of a few hours. NOTES.md has the cases in which it doesn't hold.
- Making an excuse never costs a date, and nor does pairing two series.
- A punctual flight that was left spare stays so whatever flies later, so a date that was given it doesn't lose it that way.
- Listing a disruption in parts never excuses a date that listing it whole wouldn't.
- An excuse that passed on when it was made isn't taken back by changing the claiming series on a later day.
- The whole report is the same whichever of two partners names the other.
- A date lists every ruling, in order, and with the series that claimed it.
- The matching is the best one, with its ties settled by id. That's tried against every assignment of up to five slots and five flights. It doesn't depend on the order of the series or the flights.
- A timetable that's flown on time is all used on time, whatever its numbers, if its slots are over an hour apart and the windows are the defaults. Beyond the two rules above on flights that were on time, the proofs would let a date have any flight that fits it.
- Tests alone cover the rules' defaults, which reason is given for refusing an excuse or a season, which twin and date are named, the checks on a single record, and all of the command's reading and printing.
- A summer of 10,000 series and 280,000 flights takes about a second and 190 MB. With a change to every series, or with the series paired and every date excused, it takes under two seconds and about 300 MB. With a separate change or excuse for every date, it takes about 500 MB.
