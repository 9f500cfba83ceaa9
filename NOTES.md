# Notes

## Open questions for the owner
- **When an extension adds a route, should a date that had left that route count as already in its way?** It does, since a disruption is judged from the first day of the earliest one that it continues. JFK closes on 04-01, and the extension from 04-05 adds EWR. An EWR series is rerouted to BOS on 04-02, and to JFK on 04-06. The extension excuses it, because it was on one of the extension's routes before 04-01. To refuse that today, list EWR's closure separately.

## Rules that must always hold
1. One takeoff or landing counts toward at most one slot.
2. Used, excused, returned, missed and future dates add up exactly to the series.
3. An excuse covers only the dates and routes that its disruption affected.
4. If I fly as many more flights as I'm told, I keep my series, and one fewer wouldn't do, except in the three cases below. I'm never told that I've lost a series that I could still save by flying, and that has no exception.
   - The count can include a past date that's only waiting to be rematched. The report marks it, and it may still end up missed. The wait is usually hours, but on a route whose slots compete round the clock it can last the season.
   - A used date can be forfeited after all, if a later flight rematches it with a mistimed one, or with none while a vacant slot's window is open, so even "keep" can become "lose". A series' own punctual flights can only do that if its dates compete with each other, as under a week-long window.
   - A delayed flight can go to a nearer slot with the same number, if that one isn't flown.
5. Nobody keeps a series without using it: not by handing it all back, nor on another airline's flights. Every holder's flights count toward it, each on its own dates. Only an accepted excuse stands in for a flight.
6. A flight that ran on time under its own number, for a date that's still held, never covers another number's slot. It isn't called mistimed either, unless a second such flight has that date.
7. Making an excuse never costs me a date.
8. A stray flight that fits a vacant date, and was on time for it, gets such a date, unless each of those has another flight that was on time.
9. A flight that's named as outside the window counts toward no slot, and naming it changes no outcome, count or verdict.
10. No change rewrites the past. A date's terms come only from its series and the changes that were made before its day.
11. A date is only used by a flight of the airline that holds that date, and only excused by a disruption that affected that date's route and airline.
12. A change never adds or removes a date, or undoes a hand-back.
13. It makes no difference which of two series names the other as its partner.
14. Pairing two series never costs either of them a date.
15. Nobody gets a date excused by changing it into a disruption that has already begun, whichever partner claims it. One that continues another began when that one did.
16. Listing a closure in back-to-back parts never excuses a date that listing it whole wouldn't.
17. An excuse that passed to my date when it was made isn't taken back by changing my partner on a later day.

## Other rules
- "Keep" means safe already. A series that still needs flights is "at risk" however well it has flown, so early in a season nearly all are.
- An excused date counts as flown, even if it was given back late. So a series whose dates are all excused is kept with no flight.
- In a pattern of wrong times, the flights that continue it are forfeited. The ones before it was established still count. A flight outside a slot's window joins no pattern.
- A series with too few dates left is lost, whatever was flown.
- A verdict is for the records up to `as_of`. An excuse that's made later can save a lost series, and a late flight, or a change to a neighboring slot that's still to come, can change which slot a flight is given.
- A date is counted once. Returned comes first, then used, excused, future and missed.
- The numbers in a series' remarks count dates.
- A date whose early flight was forfeited is still future while it can be flown on time.
- A date that can't be flown any more is also future while a slot that it competes with can be, if any flight near it would count. So is a date that's lost to a pattern of wrong times, while an earlier date in that pattern may yet be rematched with a flight that was on time, or lose its flight to a slot that stops being vacant.
- A date whose flight was forfeited has a flight, so it names none as outside the window.
- An excuse can cover dates that are still to come, if its disruption is listed as lasting that long. It can also cover a date that was given back late.
- A date's own route and airline decide whether a disruption affected it, whatever was flown.
- An accepted excuse that can't pass to the partner's date, under rule 3, 11 or 15, isn't listed there at all.
- A partner's excuse only has to be in time for the date that it claims, so it can pass to the day before when it's a day too late for that one.
- An excuse passes on even if the date that claimed it was flown or given back. Partners may be different airlines'.
- A disruption that continues another is tested by its own routes and airlines, against the terms that the date had before the earliest part began. So a date that was in its way then may be changed out and back, as if it were listed whole.
- Early and late flights add to the same pattern of wrong times.
- No flight can use a date that was given back, early or late. A hand-back only affects the dates after the day that it was made.
- A flight under the number of a date that was given back may use another slot, as a renumbered flight, even if it left at the old time.
- A date isn't vacant even if the flight that fits it under its number goes to another slot. A flight isn't stray even if the date that it fits under its number has another flight.
- A flight that keeps its number counts even on another route.
- A flight's time is compared with its slot's in whole minutes, with the seconds dropped. A window can be at most a week.
- If two flights are both on time under one slot's number, the spare one can only be the early or delayed flight of another slot with that number.
- Leading zeros don't change a flight number.
- A change that was made too late for all of its dates is accepted, and changes nothing.
- The seconds of a slot's time are dropped, so they don't make a date's terms differ, and aren't printed.
- Where flights that were on time under their own numbers tie, and one has to be left spare, it's the later. In any other tie over which flight a date gets, the answer doesn't depend on the order of the records, but no rule says what it is.
- The whole season is refused, and the first mistake named, for an unknown field, a repeated id, a record dated after `as_of`, a hand-back, excuse or change that names nothing listed or includes no date of its series, or a change that gives no term.
- It's also refused if two flights in the same or neighboring minutes have the same aircraft, or the same airline, number and movement. Records that are further apart are taken to be different flights, even with the same aircraft, and so are codeshares that are logged with no aircraft.
