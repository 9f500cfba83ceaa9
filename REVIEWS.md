# Reviews

## 2027-01-09, at 54bea5e (turnarounds)
**No bug found.** All of this went through the built program, except README.md's library sample, which ran in a test.

- The 24 given cases, and README.md's examples.
- 80,000 random seasons with changes, partners, excuses and hand-backs, at any time of day and under windows of up to a week. Rulings agreed with a model that was written for this review. No excuse or pairing cost a date, nothing depended on which partner named the other or on the order of series and flights, and no later flight saved a missed date. Under the default windows, flying future dates as told kept a series with a number of its own.
- 1.6 million small timetables under windows of two to seven days, where no later flight saved a lost series. In 40,000 more, the same id always won a tie.
- About 90 odd inputs: offsets, nulls, repeated keys, huge limits, control characters in ids, a file cut short or doubled, and a report fed back in. Each was read rightly or refused.
- Size: round-the-clock shuttles that are always late or always renumbered, 234,000 flights under week-long windows, and 5,000 disruptions with 310,000 excuses. The slowest took 6 s.

### For the owner to decide
Each of these was seen, and could hurt someone, but follows a rule that's written down. The worst is first. Series have five Mondays from 2027-04-05 and the default rules, unless it says otherwise.

1. **A turnaround's other half can still be lost to a storm, with no remark.** A landing from JFK is paired with a takeoff to BOS. Both fly three dates, and miss two in a storm that's listed for JFK, which the landing claims. The landing is kept. The takeoff is lost, and its two dates say just "missed". A takeoff on the morning after a one-day storm goes the same way. The ticket says that each accepted excuse passes on, and SPEC.md that an excuse covers only what its disruption affected. This is NOTES.md's open question. If SPEC.md wins, should the date at least say why nothing was passed on?
2. **A series can be kept with no flight by changing it into a closure that's listed in two parts.** JFK closes on 04-01, and on 04-03 a BOS series is rerouted there for good. With one disruption to 05-15, its excuses are refused and it's lost. With one to 04-04 and another from 04-05, all five dates are excused and it's kept. That's against the aim of the ticket's third must-hold, and it's what happens if a coordinator lists an extension as a new disruption. Rerouting on the day before an announced closure works too, which the ticket accepts.
3. **One takeoff can keep two airlines' series.** BA1 and IB7 both hold 08:00. Each takeoff is logged under both numbers, with no `aircraft`, or with the same one at 08:00 and 08:02. Both series are kept, with five dates used each and no warning.
4. **Flying as many as I'm told can lose the series, if I fly a date that's already excused.** Two dates are used and one missed, 04-26 is excused in advance, and on 04-22 the report says "at risk", needs 1. The closure lifts, and the airline flies 04-26 on time but not 05-03. It's lost. The counts are right, since only *future* dates help, but NOTES.md's rule 4 doesn't say so. A partner's claim can now excuse a date without its airline knowing.
5. **One flight can turn every "lose" on a route into "at risk" for some hours.** BA has a takeoff to JFK every two hours, round the clock, as 84 series of 31 weeks, and always flies 60 minutes late. At 08-22 23:59 all are lost. BA99 then leaves at 00:00, and all 84 are "at risk": one shows 17 dates waiting to be rematched, and needs 22 with just 11 left to fly. By 18:01 all are lost again. NOTES.md allows the wait, but should "lose" be final?
6. **A retime across midnight loses a series that flew it.** Monday's 23:30 is changed to 00:30, and flown at 00:30 each Tuesday. All five dates are missed, and none names its flight, since it's 24 hours off.
7. **A series that was given back can be kept.** All five dates are given back late, on 02-15, and later claimed against an April storm. It's kept, with no flight.
8. **A flight's number outweighs its route.** BA1 to JFK and BA3 to BOS both hold 08:00, and only "BA3 to JFK" flies. The BOS series is kept and the JFK one is lost, though nothing flew to BOS.

## 2027-01-09, at 9fee32a (a second look, at the matching and the command)
**Two bugs found,** both rare, and both where series tie for a flight. All of this went through the built program.

- 134,000 random seasons against a brute-force model of README.md's three rounds, the patterns and the flights outside the window. Each agreed, printed the same in text as in JSON, and was unchanged by moving it to other years or adding other airlines' records.
- 1.8 million crowded days and 60,000 round-the-clock shuttles, adding a flight at a time, to see when a date loses its flight. Two did so though no vacancy had ended, and the bugs were built from one of those.
- About 25 ways of calling the command (links, pipes, closed streams, odd options and encodings), and 60 spellings of times, dates, scopes and rules. Each was read rightly or refused.
- Size: 72 summers of shuttles with random delays, or an hour out all season, with up to 20,000 flights on one route. The slowest took 5 s.

### Bugs
All series and flights are BA's takeoffs, in 2027. A series' id is its flight number, and `hand_back_deadline` is 01-31.

**1. A series is called lost, and then a flight saves it.** The rules have `"windows": {"late_minutes": 10080}`.

| Series | Route | Time | Dates |
|-|-|-|-|
| BA1 | BOS | 08:00 | 05-10 to 05-24 |
| BA2 | JFK | 10:00 | 05-10 |
| BA3 | JFK | 08:00 | 04-05 to 05-24 |
| BA4 | JFK | 12:00 | 05-10 |

The flights:
- BA3 to JFK at 08:00 on 04-12, 04-19 and 05-17, and at 08:45 on 04-05, 04-26, 05-03 and 05-24.
- On 05-10, BA1 to JFK at 09:00, BA9 to BOS at 09:00, and BA8 to JFK at 11:00.
- BA1 to BOS at 07:15 on 05-17 and 05-24.

As of 05-24 10:00, BA3 is **lose**, with 6 used, 2 missed and no date future or waiting. Add BA1 to BOS at 05-24 11:00, and as of then, or of July, BA3 is **keep**, with 7 used. Its 05-10 no longer has a flight, and its 05-24 has gone from missed to used.

The two answers can't both be right. NOTES.md's rule 4 says "I'm never told that I've lost a series that I could still save by flying, and that has no exception", and README.md that no later flight turns a missed date into a used one, or "lose" into "keep". Either BA3 is "at risk" at 10:00, or it's still lost at 11:00.

It happens **under the default rules** too. Give BA1 slots to BOS at 08:00 and 20:00 every day from 05-10 08:00 to 05-24 08:00, and fly each but the first 45 minutes early. With `late_minutes` at 1440, the 08:00 slots are enough.

**2. A punctual flight to Boston changes which of two New York series is lost.** The rules are the defaults. BA1 (BOS 12:00), BA2 (JFK 10:00), BA3 (JFK 08:00) and BA4 (JFK 12:00) each have five Mondays from 04-05. All fly the first three on time, and none flies on 04-26. On 05-03, BA1 flies to JFK at 09:00, BA8 to JFK at 11:00, and BA9 to BOS at 11:00.

As of 05-03 11:59 BA3 is **keep**, and as of 06-01 it's still kept and BA4 is lost. Add BA1 to BOS at 05-03 12:00, and as of 06-01 BA3 is **lose** and BA4 is kept.

The same series should be kept both times. The new flight fits no JFK date. With or without it, the three JFK series share the same two flights, and each that gets one is 60 minutes off, under another number. NOTES.md says "If two series have equal claim to a flight, their ids settle it", and the ids haven't changed. Rule 4's second exception lets "keep" become "lose" while a vacant slot's window is open, but doesn't explain the other winner.

### For the owner to decide
These add to the list above. Each was seen, and follows a rule that's written down. The worst is first. Series have five Mondays from 2027-04-05 and the default rules, unless it says otherwise.

1. **My partner's reroute can take back my "keep", and leave no trace.** A landing from JFK and a takeoff to JFK are paired, and fly three dates. JFK closes on 04-20, the takeoff claims the last two, and on 04-22 both are "keep". On 04-23 the takeoff is rerouted to BOS, and it then flies. The landing, which JFK's closure still stops, is lost, and its two dates say just "missed". Its airline was told that it needed nothing, so had no reason to claim. Rule 4's three exceptions don't include this.
2. **Rerouting within one storm loses both excuses, if it's listed by airport.** A storm closes JFK and EWR from 04-20. On 04-21 a JFK series is rerouted to EWR, and misses its last two dates. With one disruption for both airports it's kept. With one for each it's lost: JFK's "didn't affect this route", and it "was changed into" EWR's.
3. **Flying a date late can lose a series that cancelling it would keep.** Of eight dates, the 2nd, 3rd and 7th are on time, and the rest 45 minutes late. The series is lost, with 6 used. With the 4th not flown at all, it's kept, with 7.
4. **Reusing a number can lose a series that flew to the minute.** BA1's 08:00 to JFK always leaves at 08:00 as BA9, and is kept. BA3's 09:30 to JFK never flies. Add a weekly BA1 to BOS at 18:00, with no series, and both are lost, "persistently at the wrong time". It's like the fault that the ticket on punctual renumbered flights mended, but here the 08:00 isn't vacant.
5. **A delayed flight with a suffix looks unflown.** BA1 twice leaves 150 minutes late as BA1D. The series is lost, and those dates name no flight. Under its own number it would have been kept.
6. **A change that's made on the day is dropped with no remark.** Twice, a 20:00 slot is lent to IB on the day, and IB flies it on time. The series is lost, and those dates say just "missed".
7. **A long disruption hides a whole season at the wrong time.** An air traffic control disruption is listed for all 30 weeks, and claimed once. The 08:00 always leaves at 18:00. It's kept, with 30 used and no remark in the overview.
