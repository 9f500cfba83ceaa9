# Reviews

## 2027-01-09, at 54bea5e (turnarounds)
**No bug found.** All of this went through the built program, except README.md's library sample, which ran in a test.

- The 24 given cases, and README.md's examples.
- 80,000 random seasons with changes, partners, excuses and hand-backs, at any time of day and under windows of up to a week. Rulings agreed with a model that was written for this review. No excuse or pairing cost a date, nothing depended on which partner named the other or on the order of series and flights, and no later flight saved a missed date. Under the default windows, flying future dates as told kept a series with a number of its own.
- 1.6 million small timetables under windows of two to seven days, where no later flight saved a lost series. In 40,000 more, the same id always won a tie.
- About 90 odd inputs: offsets, nulls, repeated keys, huge limits, control characters in ids, a file cut short or doubled, and a report fed back in. Each was read rightly or refused.
- Size: round-the-clock shuttles that are always late or always renumbered, 234,000 flights under week-long windows, and 5,000 disruptions with 310,000 excuses. The slowest took 6 s.

### For the owner to decide
Each of these was seen, and could hurt someone, but follows a rule that's written down. The worst is first. Series have five Mondays from 2027-04-05 and the default rules, unless it says otherwise.

1. **A turnaround's other half can still be lost to a storm, with no remark.** A landing from JFK is paired with a takeoff to BOS. Both fly three dates, and miss two in a storm that's listed for JFK, which the landing claims. The landing is kept. The takeoff is lost, and its two dates say just "missed". A takeoff on the morning after a one-day storm goes the same way. The ticket says that each accepted excuse passes on, and SPEC.md that an excuse covers only what its disruption affected. This is NOTES.md's open question. If SPEC.md wins, should the date at least say why nothing was passed on?
2. **A series can be kept with no flight by changing it into a closure that's listed in two parts.** JFK closes on 04-01, and on 04-03 a BOS series is rerouted there for good. With one disruption to 05-15, its excuses are refused and it's lost. With one to 04-04 and another from 04-05, all five dates are excused and it's kept. That's against the aim of the ticket's third must-hold, and it's what happens if a coordinator lists an extension as a new disruption. Rerouting on the day before an announced closure works too, which the ticket accepts.
3. **One takeoff can keep two airlines' series.** BA1 and IB7 both hold 08:00. Each takeoff is logged under both numbers, with no `aircraft`, or with the same one at 08:00 and 08:02. Both series are kept, with five dates used each and no warning.
4. **Flying as many as I'm told can lose the series, if I fly a date that's already excused.** Two dates are used and one missed, 04-26 is excused in advance, and on 04-22 the report says "at risk", needs 1. The closure lifts, and the airline flies 04-26 on time but not 05-03. It's lost. The counts are right, since only *future* dates help, but NOTES.md's rule 4 doesn't say so. A partner's claim can now excuse a date without its airline knowing.
5. **One flight can turn every "lose" on a route into "at risk" for some hours.** BA has a takeoff to JFK every two hours, round the clock, as 84 series of 31 weeks, and always flies 60 minutes late. At 08-22 23:59 all are lost. BA99 then leaves at 00:00, and all 84 are "at risk": one shows 17 dates waiting to be rematched, and needs 22 with just 11 left to fly. By 18:01 all are lost again. NOTES.md allows the wait, but should "lose" be final?
6. **A retime across midnight loses a series that flew it.** Monday's 23:30 is changed to 00:30, and flown at 00:30 each Tuesday. All five dates are missed, and none names its flight, since it's 24 hours off.
7. **A series that was given back can be kept.** All five dates are given back late, on 02-15, and later claimed against an April storm. It's kept, with no flight.
8. **A flight's number outweighs its route.** BA1 to JFK and BA3 to BOS both hold 08:00, and only "BA3 to JFK" flies. The BOS series is kept and the JFK one is lost, though nothing flew to BOS.
