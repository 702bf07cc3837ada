# Notes

## Open questions
None.

## Rules that must always hold
1. Every date is the one that I'd find by counting days one at a time.
2. No calculated deadline lands on a day when the court is closed.
3. A date that a judge fixed is never moved.
4. A conflict with a judge's date is always reported.
5. A reply that falls due before the filing it answers is always reported.
6. Every calculated date that changed is listed and gets a notice, which names the rule that moved it.
7. I never get a partial set of results, and nothing of mine is overwritten.
8. No conflict is missed because a case number was written in two ways that look alike, as README.md describes: with other capitals from A to Z, or with other spaces or dashes, of the kinds that it lists, between its parts.
9. If a closure moves a deadline that has a period above 0 onto or beyond the day that it's counted from, I'm always told.
10. A deadline that's counted from another has the date that I'd find by counting one day at a time along its whole chain, whatever the order of the rows.
11. If a reset changes a deadline's place against a judge's date, I'm always told.
12. A docket that doesn't use `counted_from` or `reset_from` gives the same results as it would if there were no such columns.
13. With `--catch-up`, a changed deadline stays before `--today` just when it had already passed, and then I'm told. It had passed if its old date is before both `--today` and the first day of every new closure.
14. Without `--catch-up`, the results are the same as they would be if there were no such option.
15. Once I make the edits in edits.csv and mark the closures `earlier`, the next run's old dates are this run's new ones.
16. If a move leaves a reply on the same day as its filing, and it wasn't before, I'm always told.

## Other rules
- An old date is calculated from the calendar without the new closures. It isn't read from the docket, except that a judge's date that was reset has its `reset_from`.
- A closure that's shortened takes no notice back. A date that returns to its old one isn't listed.
- A `reset_from` may be before, on or after its `fixed`. If they're the same, the date stayed, but the notice still doesn't say that no judge's date has been moved, and edits.csv still lists it.
- The line about edits.csv comes after the summary. If it can't be printed, the exit code is still 0.
- A `start` never moves, even if it's closed or is the date of another deadline that moved. Only `counted_from` follows a filing, and `answers` doesn't.
- A period of 0 days ends on its starting day, and then rolls like any other. Days for delivery aren't a period, so it's never listed as `reaches starting day`.
- A rule that skips only closures skips every day of one, including its weekends.
- The rule that moved a date is that of the stage at which the old and new counts part for good. That's the period if they never meet. For a date that was brought up, it's the `--catch-up` citation.
- A reply that's due on the same day as its filing isn't a conflict if their old dates were the same too. Otherwise it's one even if the reply used to be early, and it comes after its case's other kinds.
- Without `--catch-up`, a count that runs backward keeps its new date, even if that has already passed.
- With it, being brought up is the last step of a count, for rules 1 and 10 too. A count that leaves the calendar before that step is still refused.
- If the court is closed on `--today`, a date is brought up to the next open day, whichever way its own rule rolls. If the calendar has no such day, its row is refused as a count that runs off the calendar.
- The count that's given with a judge's date is never brought up. So `fixed against count` may say that a rule would move it to a day gone by.
- A deadline that had already passed still follows its count. If a reset, or a source that was brought up, takes it to `--today` or later, it's an ordinary change, and isn't `moved into past`.
- Once a date that was brought up is put in `fixed`, it's a judge's date like any other. A later closure doesn't move it, and its conflicts say that a judge fixed it.
- The `--catch-up` citation is trimmed as a cell is, and is checked before any file is read.
- A deadline gets a conflict for each judge's date that it crosses, however many its case has, in the order of their new dates.
- An early reply "was also so before the closure" if it was early by the two old dates, which are before any reset too.
- An early reply or a judge's date on a closed day is reported even if the new closures didn't cause it, and its case gets a notice.
- One bad row stops the whole run. All of a file's bad rows are listed, as far as any broken CSV. Once the rows are right, look-alike case numbers are listed, then bad `answers`, then bad `counted_from` in line order, and then counts that leave the calendar.
- A bad row gets one message. A misplaced `counted_from` comes before a misplaced `reset_from`, and that before an incomplete count.
- A row isn't listed because of a mistake in the one that it's counted from. So its own count isn't checked until that one has both of its dates, which a judge's date always has.
- `--today`, a starting day, a judge's date, a `reset_from` and any closure's first day have to be within the calendar, even if the closure runs on into it. Holidays and a closure's later days outside it are ignored.
- Spaces of any kind around a cell are dropped, even no-break and zero-width ones. Apart from the search for look-alike case numbers, names are then compared exactly. They can't have control characters. Filings of one case may share a name, unless an `answers` or a `counted_from` gives that name.
- Every column has to be in the header just once, in any order or case, but `counted_from` and `reset_from` may be left out. Other columns are ignored, even one that nearly spells `reset_from`, and so are empty rows.
- Quotes are read as CSV has them, even in a column that's ignored. So ditto marks that are typed there by hand, on two rows running, swallow the second row with no warning.
- Cases are reported in the order in which they first appear. `line` is the deadline's line in cases.csv.
- The three sheets are for spreadsheets, so a `'` is put before a cell that would run as a formula, or a `case`, `filing` or `moved_by` that would be changed into a number or a date, such as 007, 3.1300 or DEC-2026. Only English months are known.
