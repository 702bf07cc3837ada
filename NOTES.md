# Notes

## Open questions
None.

## Rules that must always hold
1. Every date is the one that I'd find by counting days one at a time, along its whole chain if it's counted from another, whatever the order of the rows. Being brought up by `--catch-up` is the last step of that count.
2. No calculated deadline lands on a day when the court is closed.
3. A date that a judge fixed is never moved.
4. A conflict with a judge's date is always reported, even if it's a reset that changes a deadline's place against that date.
5. I'm always told if a reply falls due before the filing that it answers, or if a move leaves it on the same day as that filing when it wasn't before.
6. Every calculated date that changed is listed and gets a notice, which names the rule that moved it.
7. If a closure moves a deadline that has a period above 0 onto or beyond the day that it's counted from, I'm always told.
8. No conflict is missed because a case number was written in two ways that look alike, as README.md describes: with other capitals from A to Z, or with other spaces or dashes, of the kinds that it lists, between its parts.
9. With `--catch-up`, a changed deadline stays before `--today` just when it had already passed, and then I'm told. It had passed if its old date is before both `--today` and the first day of every new closure.
10. Once I make the edits in edits.csv and mark the closures `earlier`, the next run's old dates are this run's new ones.
11. I never get a partial set of results, and nothing of mine is overwritten.

## Other rules

### Reading the files
- Every column has to be in the header just once, in any order or case, unless it's one that may be left out. Other columns are ignored, and so are empty rows.
- Spaces of any kind around a cell or the `--catch-up` citation are dropped, even no-break and zero-width ones. Apart from the search for look-alike case numbers, names are then compared exactly. They can't have control characters.
- Filings of one case may share a name, unless an `answers` or a `counted_from` gives that name.
- A starting day, a judge's date and a `reset_from` have to be within the calendar. A closure's later days outside it are ignored, but one that begins before it is refused even if it runs on into it.
- A `reset_from` may be before, on or after its `fixed`. If they're the same, the date stayed, but the notice still doesn't say that no judge's date has been moved.

### Mistakes
- The `--catch-up` citation is checked before any file is read.
- One bad row stops the whole run. All of a file's bad rows are listed, as far as any broken CSV. Once the rows are right, look-alike case numbers are listed, then bad `answers`, then bad `counted_from` in line order, and then counts that leave the calendar.
- A bad row gets one message. A misplaced `counted_from` comes before a misplaced `reset_from`, and that before an incomplete count.
- A row isn't listed because of a mistake in the one that it's counted from. So its own count isn't checked until that one has both of its dates, which a judge's date always has.

### Counting
- A `start` never moves, even if it's closed or is the date of another deadline that moved.
- A period of 0 days ends on its starting day, and then rolls like any other. Days for delivery aren't a period, so it's never listed as `reaches starting day`.
- A rule that skips only closures skips every day of one, including its weekends.

### Catching up
- A date is brought up to the next open day whichever way its own rule rolls. Its row is refused as a count that runs off the calendar if there's no such day, or if its count left the calendar before that step.
- The count that's given with a judge's date is never brought up. So `fixed against count` may say that a rule would move it to a day gone by.
- A deadline that had already passed still follows its count. If a reset, or a source that was brought up, takes it to `--today` or later, it's an ordinary change, and isn't `moved into past`.
- Once a date that was brought up is put in `fixed`, its conflicts say that a judge fixed it.

### The results
- Cases are reported in the order in which they first appear. A deadline's crossings are in the order of the judge's new dates, and a `reply on same day` comes after its case's other kinds of conflict. `line` is the deadline's line in cases.csv.
- An early reply or a judge's date on a closed day is reported even if the new closures didn't cause it, and its case gets a notice.
- An early reply "was also so before the closure" if it was early by the two old dates, which are before any reset too.
- The three sheets are for spreadsheets, so a `'` is put before a cell that would run as a formula, or a `case`, `filing` or `moved_by` that would be changed into a number or a date, such as 007, 3.1300 or DEC-2026. Only English months are known.
- The line about edits.csv comes after the summary. If it can't be printed, the exit code is still 0.
