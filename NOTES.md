# Notes

## Open questions for the owner
SPEC.md is a brief, so these were decided here.

- **Does "keep" mean safe already, or on course?** Safe already. A series that still needs flights is "at risk" however well it has flown, so early in a season nearly all are.
- **Does an excused date count as flown, or drop out of the count?** It counts as flown. A date that was handed back early drops out.
- **What does persistent operation at the wrong time cost?** The flights that continue the pattern don't count. The ones before it was established still do.
- **Can an airline keep a series by handing nearly all of it back?** No. A series with too few dates left is lost, whatever was flown.

## Rules that must always hold
1. One takeoff or landing counts toward at most one slot.
2. Used, excused, returned, missed and future dates add up exactly to the series.
3. An excuse covers only the dates and routes that its disruption affected.
4. If I fly as many more flights as I'm told, I keep my series, and one fewer wouldn't do. I'm never told that I've lost a series that I could still save.
5. Nobody keeps a series without using it: not by handing it all back, nor on another airline's flights.
6. A flight that ran on time under its own number is never moved to cover another slot, or called mistimed.
