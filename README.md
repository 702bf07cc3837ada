# deadlines

When a courthouse closes unexpectedly, this command recalculates every open filing deadline, and says which counting rule moved each one.

    stet build -o tmp/deadlines
    tmp/deadlines example --today 2027-01-14 --out tmp/results

That prints `15 deadlines checked, 8 changed, 7 conflicts`, and makes a new folder with three files:

- **changes.csv** has each calculated date that changed, with the rule that moved it.
- **conflicts.csv** has what a clerk or a judge has to look at.
- **notices.txt** has a notice for each affected case, each on a new page. One says:

```text
Answer is now due on 2027-01-19. Rule 6(c) moved it from 2027-01-15.
  Rule 6(a): 21 days after 2026-12-22 is 2027-01-12.
  Rule 6(c): the court is closed on 2027-01-12 (Winter storm), so that rolls forward to 2027-01-14.
  Rule 6(d): for delivery by mail, 3 days after 2027-01-14 is 2027-01-17.
  Rule 6(c): the court is closed on 2027-01-17 (weekend), so that rolls forward to 2027-01-19.
```

It exits with 0 if it saved the results, even with conflicts. Otherwise it saves nothing, and exits with 1 for mistakes in the input, 2 for a wrong option or a file that it can't read, and 3 if it can't create the folder. The exception is a disk that fails at the very last step: then it exits with 3, and the folder may be there, whole.

## What you supply

Copy [example/](example), whose court and rules are made up, and edit its four files. They're in UTF-8, and dates are written as 2027-01-14.

**rules.json** has the court's name, its weekend and its counting rules. `calendar_from` and `calendar_through` say which days your list of holidays covers, and a count that leaves them is refused. So is a `--today` outside them, as soon as this file is found good. A rule is applied in this order, and each part has a `citation` for the notices:

1. Count the period `forward` or `backward`, leaving out the starting day and whatever the rule `skips`: any of `weekends`, `holidays` and `closures`.
2. If `before_delivery` is true, `roll` from a closed day to the next open one, in the roll's own direction.
3. Count the `delivery` method's extra days in the period's direction, with their own `skips`.
4. Roll past closed days.

**holidays.csv** has a `date` and a `name` for each holiday. Holidays outside the calendar are ignored, so **a holiday with a mistyped year isn't caught,** and a deadline can then land on the real one.

**closures.csv** has each closure's `first` and `last` days, its `name` and its `status`. That's `new`, or `earlier` for one that the old dates already allow for.

**cases.csv** has a row for each open deadline, in any order:

| Column | What it holds |
|-|-|
| `case`, `filing` | The case's number, and what's due |
| `rule`, `start`, `period`, `delivery` | How to count it. The period is in whole days. All four may be empty if the date is fixed |
| `fixed` | A date that a judge fixed, if any. List hearings this way too, so that they're checked |
| `answers` | For a reply, the filing of the same case that it answers, if that's still open |
| `counted_from` | In place of `start`, the one filing of the same case whose date it's counted from |
| `reset_from` | If a judge has reset something to its `fixed` date, the date that it had until then |

The last two columns may be left out, so **a misspelled `reset_from` in the header isn't caught.** The example has both:

    case,filing,rule,start,period,delivery,fixed,answers,counted_from,reset_from
    CV-109,Hearing,,,,,2027-01-27,,,2027-01-13
    CV-109,Exhibits,before-hearing,,5,hand,,,Hearing,

With `counted_from`, the old count starts on that filing's old date, and the new count on its new one. If it has a judge's date, that's used, even if it's closed. Chains may have any length, but a row that's counted from itself, directly or not, is refused. `answers` only checks the order of two filings, so a reply often has both. The notice says:

```text
Exhibits is now due on 2027-01-20. Rule 7(a) moved it from 2027-01-06.
  It's counted from Hearing, which a judge reset from 2027-01-13 to 2027-01-27.
  Rule 7(a): 5 days before 2027-01-27, counting only open days, is 2027-01-20.
```

A `reset_from` is its row's old date. The judge's order announces the reset, so it isn't listed as a change, or as `moved into past`.

Write a case's number the same way on all of its rows. Two different numbers look alike if they're equal once A to Z are made lower case, and each run of spaces and dashes is made one hyphen. Spaces include no-break and zero-width ones, and dashes are the hyphen, U+2010 to U+2015 and U+2212. The docket is then refused, and each row that doesn't have the file's first spelling is listed, in line order:

    cases.csv: line 3: case "cv-1" looks like "CV-1" on line 2

**Other mistyped numbers are separate cases,** so a conflict between them isn't found. `CV - 1` looks like `CV-1`, but `CV1` and `CV-01` don't.

## Catching up

If the court orders that papers whose deadlines moved into the past may still be filed, name that order with `--catch-up`:

    tmp/deadlines example --today 2027-01-14 --catch-up "Order 27-1" --out tmp/caught-up

A deadline that would be listed as `moved into past` is then brought up to `--today`, as the last step of its new count, and the order is its `moved_by`:

```text
Witness list is now due on 2027-01-14. Order 27-1 moved it from 2027-01-12.
  Rule 7(a): 5 days before 2027-01-20, counting only open days, is 2027-01-08 (it was 2027-01-12 before the closure: Winter storm).
  Order 27-1: 2027-01-08 has already passed, so that is brought up to 2027-01-14.
```

**If the court is closed on `--today`, it's brought up to the next open day.** If that brings it back to its old date, it isn't a change. The other conflicts use the resulting date, and so does a deadline that's counted from it, which may be brought up in its turn. A deadline that didn't move stays, even if it has passed, and so does a judge's date.

Spaces around the citation are dropped. One that's then empty, or has a control character, is a wrong option.

## Conflicts

| Conflict | What it means |
|-|-|
| reply before filing | A reply is due before the filing that it answers |
| fixed on closed day | A judge's date is on a weekend, a holiday or a closure |
| crosses fixed date | A row's place (before, on or after) against a judge's date in its case differs between their old dates and their new ones. Two judge's dates that change places get a row each |
| fixed against count | The closure or a reset would have moved this date elsewhere, had a judge not fixed it |
| moved into past | A calculated deadline moved to a day before `--today`, and there's no `--catch-up` |
| reaches starting day | A calculated deadline with a period above 0 moved, or its starting day did, and it's now on or after its new starting day if its rule counts backward, or on or before it if its rule counts forward. It keeps that date |

## What's proved, and what's tested

The proofs start once the rows of the four files have been parsed. They end with the lists of changes and conflicts that the three files are worded from. [src/promises.stet](src/promises.stet) says what each row has to come to. Two rows count as one case only if their case numbers match exactly.

**Proved,** for every run that doesn't stop on one of the checks below:

- Both calendars have the court's weekend, on its true days of the week, and every holiday. The old one has just the earlier closures, and the new one has them all.
- The docket keeps each parsed row that it's given, with its names. Each row is in exactly one batch, together with all the other rows that have its case number.
- A docket of good rows is refused as it's read exactly when two of its case numbers have the same plain spelling, so no case is split between two of those. Making that spelling, in lower case and with hyphens, is only tested.
- A row with a `fixed` date is a judge's date on that day, and is never moved or listed as a change. Its old date is its `reset_from`, if it has one. Any other row is counted by its own rule and period, from its `start` or from the old and new dates of the filing that its `counted_from` names. A reply is linked to the filing that it names.
- Each calculated date, old and new, equals the one found by counting days one at a time, along its whole chain and whatever the order of the rows. That covers the SIMD loops, and the lists of closed days that they use.
- With `--catch-up`, the last step of that count brings a calculated date that moved to before `--today` up to the first open day from `--today` on. So no changed deadline has a new date before `--today`, and none is listed as `moved into past`. No other date is brought up, and none is without the option.
- No new calculated date is on a closed day, or outside the calendar, even if it was brought up.
- Every calculated date that moved is listed with its own case, filing, line and dates, and any filing that it's counted from. Nothing else is listed. The stage that's found to have moved it is the one at which the old and new counts part for good, or the period if they never meet. That's before any date is brought up.
- Every conflict of all six kinds is listed with the right filings and dates, and each one that's listed is real. So a reset never changes a row's place against a judge's date without a conflict for that row.
- A batch is refused exactly when an `answers` or a `counted_from` doesn't name one other filing of its case, a chain never ends, or a count leaves the calendar.
- The lists come back the same from being packed for the two sheets. For the notices, they're split into one part for each affected case, with all of its changes and conflicts.
- Results are only saved for a `--today` within the calendar.
- Files are only written by one library call, which makes a new folder and is never allowed to replace one.

**Only tested:**

- Reading: trimming and checking the `--catch-up` citation, cutting cases.csv into chunks and handing each to the docket, parsing the four files, finding a row's rule by its name, accepting good rows and refusing bad ones, and which rows are listed, in what order, for look-alikes, bad names, circles and counts that leave the calendar.
- Writing: going through every batch, stopping the run if one is refused, handing its lists between the cores, wording them, including the citation in `moved_by`, and quoting and marking the sheets' cells.
- That no change or conflict is listed twice, and that cases come in the docket's order.
- That a docket without `counted_from` or `reset_from` is worded as it was before there were such columns, and a run without `--catch-up` as it was before there was such an option.
- That the folder appears whole or not at all, by simulated crashes and disk failures.

src/plain.tests is a plain version of the whole command, with its own reading of the court's files and its own day-by-day count. It shares only record types and src/input.stet, which takes rows from the CSV library and checks names. The tests compare the two, byte for byte, on generated courts and dockets, with and without `--catch-up`. Other tests add spaces, empty rows and columns to the program's sheets alone, and expect the same notices. test/large.py checks the built program's dates, `moved_by`, lines and conflicts for 500,000 deadlines against another such count, and each notice against the sheets. Then it adds look-alikes, and expects them to be refused. It checks another 125,000 with `--catch-up`. test/chains.py tries a chain, a circle and a case full of resets, each of 100,000 rows.

**Checked at run time:** indexes and sums that aren't proved safe, that each name is UTF-8, that each row has a count or a judge's date, and that a chunk and its links fit the space that's set aside for them. It isn't proved that none can fail. If one does, the program exits with 101 and there are no results, though a hidden unfinished folder may stay until the next run.

## Speed

On four cores, 2,000,000 shuffled deadlines (107 MB) take about half a second and 70 MB, and give 540 MB of results. On one core they take 1.3 seconds and 52 MB. To time that docket:

    python3 slow/storm_docket.py tmp/storm
    tmp/deadlines tmp/storm --today 2027-01-18 --out tmp/storm-results

| Share of the time | What happens | Where, in src/ |
|-|-|-|
| A fifth | Each core reads chunks of cases.csv, and packs a row into about 9 bytes | cutting, splitting, scanning, rows, docket, spellings |
| Two fifths | One core writes, while the others count and word batches of cases | batch, findings, wording, results |
| Two fifths | The disk syncs the results | |

A chunk with anything unusual in it, such as spaces around cells or a line break in one, is read by the CSV library, which takes about half as long again overall.

src/sweep.stet counts 64 deadlines at once by comparing them with each closed day. Its time grows with the span of the docket's dates: 450,000 deadlines with periods of up to a million days, spread over thousands of years, take 15 seconds.

A row with `counted_from` waits for its filing's date, so it's counted alone, and not 64 at once. A chain of 100,000 rows takes about half a second. One case is never split between cores, so a chain of 2,000,000 takes 12 seconds and 1 GB.
