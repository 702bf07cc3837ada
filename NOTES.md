# Notes

## Open questions
- **Should days for delivery count as a period in `reaches starting day`?** They don't. A paper with a period of 0 and 2 days for mail can move onto the day that it's counted from, and is listed as a change but not as that conflict.

## Rules that must always hold
1. Every date is the one that I'd find by counting days one at a time.
2. No calculated deadline lands on a day when the court is closed.
3. A date that a judge fixed is never moved.
4. A conflict with a judge's date is always reported.
5. A reply that falls due before the filing it answers is always reported.
6. Every date that changed is listed and gets a notice, which names the rule that moved it.
7. I never get a partial set of results, and nothing of mine is overwritten.
8. No conflict is missed because a case number was written in other capitals, or with other spaces or dashes between its parts.
9. If a closure moves a deadline that has a period above 0 onto or beyond the day that it's counted from, I'm always told.

## Other rules
- An old date is calculated from the calendar without the new closures. It isn't read from the docket.
- A starting day never moves, even if it's closed or is the date of another deadline that moved.
- A period of 0 days ends on its starting day, and then rolls like any other.
- A rule that skips only closures skips every day of one, including its weekends.
- The rule that moved a date is that of the stage at which the old and new counts part for good.
- A reply that's due on the same day as its filing isn't a conflict.
- A count that runs backward keeps its new date, even if that has already passed.
- A deadline gets a conflict for each judge's date that it crosses, however many its case has.
- An early reply or a judge's date on a closed day is reported even if the new closures didn't cause it, and its case gets a notice.
- One bad row stops the whole run. All of a file's bad rows are listed, as far as any broken CSV. Once the rows are right, look-alike case numbers are listed, then bad `answers`, and then counts that leave the calendar.
- `--today`, a starting day, a judge's date and a new closure's first day have to be within the calendar. Other holidays and closure days outside it are ignored.
- Spaces of any kind around a cell are dropped, even no-break and zero-width ones. Apart from the search for look-alike case numbers, names are then compared exactly. They can't have control characters. Filings of one case may share a name, unless a reply answers that name.
- Every column has to be in the header just once, in any order or case. Other columns and empty rows are ignored.
- Cases are reported in the order in which they first appear. `line` is the deadline's line in cases.csv.
- The two sheets are for spreadsheets, so a `'` is put before a cell that would run as a formula, or a `case`, `filing` or `moved_by` that would be changed into a number or a date, such as 007, 3.1300 or DEC-2026. Only English months are known.
