# Notes
README.md defines the words that are used here.

## Rules that must always hold
1. One takeoff or landing counts toward at most one slot, and one that's named as outside the window counts toward none.
2. Used, excused, returned, missed and future dates add up exactly to the series.
3. An excuse covers only the dates, routes and airlines that its disruption affected, going by each date's own terms.
4. If I fly as many more flights as I'm told, on my future dates, I keep my series, and one fewer wouldn't do, except in the three cases below. Flying a date that's already excused adds nothing. I'm never told that I've lost a series that I could still save by flying, and that has no exception.
   - The count can include a past date that's only waiting to be rematched. The report marks it, and it may still end up missed. The wait is usually hours, but on a route whose slots compete round the clock it can last the season.
   - A used date can be forfeited after all, if a later flight rematches it with a mistimed one, or with none while a vacant slot's window is open, so even "keep" can become "lose". A series' own punctual flights can only do that if its dates compete with each other, as under a week-long window.
   - A delayed flight can go to a nearer slot with the same number, if that one isn't flown.
5. Nobody keeps a series without using it, even by handing it all back. A date is only used by a flight of the airline that holds it, and every holder's flights count toward the series. Only an accepted excuse stands in for a flight.
6. A flight that ran on time under its own number, for a date that's still held, never covers another number's slot. It isn't called mistimed either, unless a second such flight has that date.
7. Making an excuse never costs me a date, and pairing two series never costs either of them one.
8. A stray flight that fits a vacant date, and was on time for it, gets such a date, unless each of those has another flight that was on time.
9. No change rewrites the past. A date's terms come only from its series and the changes that were made before its day, and no change adds or removes a date, or undoes a hand-back.
10. Nobody gets a date excused by changing it into a disruption that has already begun, whichever partner claims it. One that continues another began when that one did, so listing a closure in back-to-back parts never excuses a date that listing it whole wouldn't.
11. It makes no difference which of two series names the other as its partner.
12. An excuse that passed to my date when it was made isn't taken back by changing my partner on a later day.

## Other rules
### Verdicts and dates
- A verdict is for the records up to `as_of`. An excuse that's made later can save a lost series, and a late flight, or a change to a neighboring slot that's still to come, can change which slot a flight is given.
- A date whose early flight was forfeited is still future while it can be flown on time.
- A date that can't be flown any more waits to be rematched while a slot that it competes with can be flown, if any flight near it would count. So does a date that's lost to a pattern of wrong times, while an earlier date in that pattern may yet be rematched with a flight that was on time, or lose its flight to a slot that stops being vacant.
- A date whose flight was forfeited has a flight, so it names none as outside the window.
- A change that was made too late for all of its dates is accepted, and changes nothing.
- The numbers in a series' remarks count dates.

### Flights
- Seconds are dropped, from a flight's time and from a slot's. So they don't make a date's terms differ, and aren't printed.
- Leading zeros don't change a flight number.
- A window can be at most a week.
- A flight under the number of a date that was given back may use another slot, as a renumbered flight, even if it left at the old time.
- Where flights that were on time under their own numbers tie, and one has to be left spare, it's the later. In any other tie over which flight a date gets, the answer doesn't depend on the order of the records, but no rule says what it is.

### Excuses
- An excuse can cover dates that are still to come, if its disruption is listed as lasting that long. It can also cover a date that was given back late. So a series whose dates are all excused is kept with no flight.
- A date's own route and airline decide whether a disruption affected it, whatever was flown.
- An excuse passes on even if the date that claimed it was flown or given back. Partners may be different airlines'.
- A partner's excuse only has to be in time for the date that it claims, so it can pass to the day before when it's a day too late for that one.
- An accepted excuse that can't pass to the partner's date, under rule 3 or 10, isn't listed there at all.
