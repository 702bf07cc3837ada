# deadlines

This command is for a court's clerks. When a courthouse closes unexpectedly, it recalculates every open filing deadline, and says which counting rule moved each one. It also writes the notices for the parties, and lists the conflicts that someone has to look at.

## Running it

You give it a folder that has your court's rules, holidays, closures and cases. [example/](example) is one, in which a storm shuts the court on 12 and 13 January 2027. To build the command and run it on that example, type this in the project's top folder:

    stet build -o tmp/deadlines
    tmp/deadlines example --today 2027-01-14 --out tmp/results

`--today` is the day on which the notices go out. `--out` names a folder that doesn't exist yet, so choose another name for each run.

The run prints these two lines, the second on standard error:

    15 deadlines checked, 8 changed, 7 conflicts
    deadlines: edits.csv has 1 edit to make before another closure

The new folder has four files:

- **changes.csv** has each calculated date that changed, with the rule that moved it.
- **conflicts.csv** has [the conflicts](#conflicts), which a clerk or a judge has to look at.
- **edits.csv** has what to edit in cases.csv [before another closure](#before-another-closure).
- **notices.txt** has a notice for each affected case, each on a new page. One says:

```text
Answer is now due on 2027-01-19. Rule 6(c) moved it from 2027-01-15.
  Rule 6(a): 21 days after 2026-12-22 is 2027-01-12.
  Rule 6(c): the court is closed on 2027-01-12 (Winter storm), so that rolls forward to 2027-01-14.
  Rule 6(d): for delivery by mail, 3 days after 2027-01-14 is 2027-01-17.
  Rule 6(c): the court is closed on 2027-01-17 (weekend), so that rolls forward to 2027-01-19.
```

The command exits with 0 if it saved the results, even with conflicts. Otherwise it saves nothing, and exits with 1 for mistakes in the input, 2 for a wrong option or a file that it can't read, and 3 if it can't create the folder. The exception is a disk that fails at the very last step: then it exits with 3, and the folder may be there, whole.

## What you supply

Copy [example/](example), whose court and rules are made up, and edit its four files. They're in UTF-8, and dates are written as 2027-01-14.

**rules.json** has the court's name, its weekend and its counting rules. `calendar_from` and `calendar_through` say which days your list of holidays covers, and a count that leaves them is refused. So is a `--today` outside them, as soon as this file is found good. A rule is applied in this order, and each part has a `citation` for the notices:

1. Count the period `forward` or `backward`, leaving out the starting day and whatever the rule `skips`: any of `weekends`, `holidays` and `closures`.
2. If `before_delivery` is true, `roll` from a closed day to the next open one, in the roll's own direction.
3. Count the `delivery` method's extra days in the period's direction, with their own `skips`.
4. Roll past closed days.

**holidays.csv** has a `date` and a `name` for each holiday. Holidays outside the calendar are ignored.

**closures.csv** has each closure's `first` and `last` days, its `name` and its `status`. That's `new`, or `earlier` for one that the old dates already allow for. Either kind is refused if its first day is outside the calendar.

**cases.csv** has a row for each open deadline, in any order:

| Column | What it holds |
|-|-|
| `case`, `filing` | The case's number, and what's due |
| `rule`, `start`, `period`, `delivery` | How to count it. The period is in whole days. All four may be empty if the date is fixed |
| `fixed` | A date that a judge fixed, if any. List hearings this way too, so that they're checked |
| `answers` | For a reply, the filing of the same case that it answers, if that's still open |
| `counted_from` | In place of `start`, the one filing of the same case whose date it's counted from |
| `reset_from` | If a judge has reset something to its `fixed` date, the date that it had until then |

The last two columns may be left out. The example has both:

    case,filing,rule,start,period,delivery,fixed,answers,counted_from,reset_from
    CV-109,Hearing,,,,,2027-01-27,,,2027-01-13
    CV-109,Exhibits,before-hearing,,5,hand,,,Hearing,

With `counted_from`, the old count starts on that filing's old date, and the new count on its new one. If it has a judge's date, that's used, even if it's closed. Chains may have any length, but a row that's counted from itself, directly or not, is refused. `answers` only checks the order of two filings, so a reply often has both. The notice says:

```text
Exhibits is now due on 2027-01-20. Rule 7(a) moved it from 2027-01-06.
  It's counted from Hearing, which a judge reset from 2027-01-13 to 2027-01-27.
  Rule 7(a): 5 days before 2027-01-27, counting only open days, is 2027-01-20.
```

A `reset_from` is its row's old date. The judge's order announces the reset, so it isn't listed as a change, or as `moved into past`.

Write a case's number the same way on all of its rows. Two different numbers look alike if they're equal once A to Z are made lower case, and each run of spaces and dashes is made one hyphen. Spaces include no-break and zero-width ones, and dashes are the hyphen, U+2010 to U+2015 and U+2212. The docket is then refused, and each row that doesn't have the file's first spelling is listed, in line order:

    cases.csv: line 3: case "cv-1" looks like "CV-1" on line 2

## Catching up

A count that runs backward can move a deadline to a day that has gone by. It keeps that date, and is listed as `moved into past`. If the court orders that papers whose deadlines moved into the past may still be filed, name that order with `--catch-up`:

    tmp/deadlines example --today 2027-01-14 --catch-up "Order 27-1" --out tmp/caught-up

A deadline that would be listed as `moved into past` is then brought up to `--today`, unless it had already passed. That's the last step of its new count, and the order is its `moved_by`:

```text
Witness list is now due on 2027-01-14. Order 27-1 moved it from 2027-01-12.
  Rule 7(a): 5 days before 2027-01-20, counting only open days, is 2027-01-08 (it was 2027-01-12 before the closure: Winter storm).
  Order 27-1: 2027-01-08 has already passed, so that is brought up to 2027-01-14.
```

**If the court is closed on `--today`, it's brought up to the next open day.** If that brings it back to its old date, it isn't a change. The other conflicts use the resulting date, and so does a deadline that's counted from it, which may be brought up in its turn. A deadline that didn't move stays, even if it has passed, and so does a judge's date.

**A deadline had already passed if its old date is before both `--today` and the first day of every new closure.** With no new closures, only `--today` matters. It keeps its counted date, and is still listed as `moved into past`.

Spaces around the citation are dropped. One that's then empty, or has a control character, is a wrong option.

## Before another closure

A run counts its old dates afresh from your files, and doesn't know what an earlier run announced. So after each run:

1. Send the notices.
2. Make the edits in edits.csv.
3. Mark the closures `earlier` in closures.csv.

The next run's old dates are then this run's new ones.

Each row of edits.csv says to put a `value` in a `column` of that `line` of cases.csv, so make the edits before you add, remove or sort its rows. The example with `--catch-up` gives:

    case,filing,line,column,value
    CV-106,Witness list,9,fixed,2027-01-14
    CV-109,Hearing,14,reset_from,

Every `reset_from` is to be emptied. Every deadline that was brought up, even to its old date, gets its new date in `fixed`. From then on that's a judge's date, so a closure on it is a conflict, and doesn't move it. If there are any edits, the run says so on standard error, and still exits with 0:

    deadlines: edits.csv has 2 edits to make before another closure

## Conflicts

| Conflict | What it means |
|-|-|
| reply before filing | A reply is due before the filing that it answers |
| fixed on closed day | A judge's date is on a weekend, a holiday or a closure |
| crosses fixed date | A row's place (before, on or after) against a judge's date in its case differs between their old dates and their new ones. Two judge's dates that change places get a row each |
| fixed against count | The closure or a reset would have moved this date elsewhere, had a judge not fixed it |
| moved into past | A calculated deadline moved to a day before `--today`, and there's no `--catch-up` or it had already passed |
| reaches starting day | A calculated deadline with a period above 0 moved, or its starting day did, and it's now on or after its new starting day if its rule counts backward, or on or before it if its rule counts forward. It keeps that date |
| reply on same day | A reply has the same new date as the filing that it answers, and their old dates differ. Either may be a judge's date |

## Known limits

These can give you wrong or incomplete results with no warning:

- **A holiday with a mistyped year isn't caught.** It's ignored if it's outside the calendar, and a deadline can then land on the real one.
- **A misspelled `reset_from` in the header isn't caught.** That column may be left out, so its resets are ignored.
- **Mistyped case numbers are separate cases, unless they look alike,** so a conflict between them isn't found. `CV - 1` looks like `CV-1`, but `CV1` and `CV-01` don't.
- **Ditto marks in a column of notes can swallow a row.** Quotes are read as CSV has them, even in a column that's ignored. If you type a `"` there by hand on two rows running, the second row becomes part of the first one's note.
- **A run can't tell whether you took [the steps before another closure](#before-another-closure).** If you didn't, it can miss a change, or give an old date that nobody was told.
- **A closure that's shortened takes no notice back.** A date that returns to its old one isn't listed, so you have to tell those parties yourself.

These can stop a run, or make it slow or large:

- **An input file that's a link to another folder is refused,** with exit code 2. So copy a shared holidays.csv into your folder.
- **A consolidated case can give very large results,** since a row gets a conflict for each judge's date that it crosses. If 5,000 answers move onto 2,000 judge's dates, that's 10,000,000 conflicts, which take 2.8 GB on disk and 2.7 GB of memory.
- **One case is never split between cores,** so a `counted_from` chain of 2,000,000 rows takes 12 seconds and 1 GB.
- **Counting takes longer as the docket's dates spread out.** 450,000 deadlines with periods of up to a million days, spread over thousands of years, take 15 seconds.

## What's proved, and what's tested

What's proved holds for every input, and what's only tested has been tried on many. The proofs cover the work between reading your four files and wording the results: the dates, and the lists of changes, conflicts and edits. They take your files as true. A day is closed only if the files say so, and two rows are one case only if their case numbers match exactly.

### The dates are right

- It's proved that every calculated date, old and new, is the one found by counting days one at a time, with the row's own rule and period. The count runs from its `start`, or along its whole `counted_from` chain, whatever the order of the rows. Old dates are counted with the court's weekend, every holiday and the earlier closures, and new dates with the new closures too.
- It's proved that no new calculated date is on a closed day or outside the calendar, even if it was brought up.
- It's proved that a judge's date is never moved or listed as a change. Its old date is its `reset_from`, if it has one.
- It's proved that `--catch-up` brings a calculated date that moved to before `--today` up to the first open day from `--today` on, unless it had already passed. So only a deadline that had passed can be changed to a date before `--today`, and it's then listed as `moved into past`. No other date is brought up, and none is without the option.
- It's only tested that the cells of your files become the right dates, rules and closure statuses.

### Every change and conflict is reported

- It's proved that every row that has been read is kept, and is checked together with the rest of its case.
- It's proved that every calculated date that moved is listed as a change, and that nothing else is. Each has its own case, filing, line and dates, and any filing that it's counted from.
- It's proved that a move is put down to the step at which the old and new counts part for good, or to the period if they never meet.
- It's proved that every conflict of all seven kinds is listed with the right filings and dates, and that each one that's listed is real. That includes a conflict that a reset causes.
- It's proved that each affected case's notice is made from all of its changes and conflicts, and no others. The same lists, and the edits, are kept for the three sheets.
- It's only tested that every row of your files is read, and that each list reaches its file, in order and with nothing in it twice. So is all of the wording, including the rule or order that `moved_by` names, and the quoting and marking of the sheets' cells.

### The next closure starts from the dates that you announced

- It's proved that every `reset_from` and every date that was brought up is listed as an edit, with its own case, filing, line and value, and that nothing else is.
- It's proved that the next run's old dates are this run's new ones, if you make those edits, mark the closures `earlier`, and leave the rules, holidays and rows otherwise the same.
- It's only tested that the next run accepts the edited files, and that you're reminded of the edits.

### Mistakes are caught

- It's proved that case numbers that look alike are always refused, and that others are never taken for look-alikes. Making each number lower case and hyphenated, to compare them, is only tested.
- It's proved that three mistakes are always found, and only if they're real. They are an `answers` or a `counted_from` that doesn't name just one other filing of its case, a chain that goes round in a circle, and a count that leaves the calendar.
- It's proved that a closure is only accepted if its first day is within the calendar, and that results are only saved for a `--today` within it.
- It's only tested that other bad rows and `--catch-up` citations are refused, that good ones are accepted, and that a mistake stops the run. So is which rows are listed as mistakes, and in what order.

### Your files are safe

- It's proved that the only thing that's written is one new folder, by a library call that's never allowed to replace one.
- It's only tested that the folder appears whole or not at all. The tests simulate crashes and disk failures.

### A run may stop itself

The proofs are about runs that finish. Some things are checked as the program runs: the indexes and sums that aren't proved safe, that each name is UTF-8, that each row has a count or a judge's date, and that the rows fit the space that's set aside for them. It isn't proved that none of those checks can fail. If one does, the program exits with 101 and there are no results, though a hidden unfinished folder may stay until the next run.

## For programmers

Run `stet test --fix` as you work. A change has to pass `stet prove --thorough` and `stet test --thorough --scripts`, and keep the rules in [NOTES.md](NOTES.md).

Start reading at `findings_of` in [src/findings.stet](src/findings.stet), which works out a batch of cases. Its claims are most of what's proved above, and [src/promises.stet](src/promises.stet) defines their terms. [src/next_run.stet](src/next_run.stet) has the proof about the next closure.

| The job | Its modules, in src/ |
|-|-|
| Reading the court's files | court, calendar, input |
| Reading cases.csv | cutting, splitting, scanning, rows, docket, names, spellings |
| Gathering a batch of cases | batch, links, chains |
| Working out the dates | sweep, counting, revision, catch_up |
| Finding what to report | findings, conflicts, crossings, edits, listings, refusal |
| Writing the results | wording, notices, sheets, cells, packed_findings, belt, results |

The tests in src/command/ run the whole command on a simulated machine, and have a file for each subject. Their helpers are in src/main.tests.

src/plain.tests is a plain version of the whole command, with its own reading of the court's files and its own day-by-day count. It shares only record types and src/input.stet, which takes rows from the CSV library and checks names. The tests compare the two, byte for byte, on generated courts and dockets, with and without `--catch-up`. Others make the edits that a run asks for, and compare every row's dates with the next run's. Others add spaces, empty rows and columns to the program's sheets alone, and expect the same notices.

The scripts in test/ run the built program. test/large.py checks its dates, `moved_by`, lines, conflicts and edits for 500,000 deadlines against another day-by-day count, and each notice against the sheets. Then it adds look-alikes, and expects them to be refused. It checks another 125,000 with `--catch-up`. test/chains.py tries a chain, a circle and a case full of resets, each of 100,000 rows.

### Speed

On four cores, 2,000,000 shuffled deadlines (107 MB) take about half a second and 70 MB, and give 540 MB of results. On one core they take 1.3 seconds and 52 MB. To time that docket:

    python3 slow/storm_docket.py tmp/storm
    tmp/deadlines tmp/storm --today 2027-01-18 --out tmp/storm-results

| Share of the time | What happens | Where, in src/ |
|-|-|-|
| A fifth | Each core reads chunks of cases.csv, and packs a row into about 9 bytes | cutting, splitting, scanning, rows, docket, spellings |
| Two fifths | One core writes, while the others count and word batches of cases | batch, findings, wording, results |
| Two fifths | The disk syncs the results | |

A chunk with anything unusual in it, such as spaces around cells or a line break in one, is read by the CSV library, which takes about half as long again overall.

src/sweep.stet counts 64 deadlines at once by comparing them with each closed day. A row with `counted_from` waits for its filing's date, so it's counted alone, and not 64 at once. A chain of 100,000 rows takes about half a second.
