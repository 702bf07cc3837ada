# Reviews

## 2027-01-08, after `--catch-up` (96ce62d)

**No bug was found.**

### What was tried
All of it went through the built program.

- 6,000 generated courts and dockets, with 2.5 million rows, against a day-by-day count that was written for this review. They had chains, resets, replies, `--catch-up`, every kind of rule, odd names, quotes, padding, empty rows and shuffled columns. The dates, lines, `moved_by`, kinds of conflict and notices' changes all agreed.
- `--catch-up` on a closed day, at the calendar's end, past a hearing, after a reset and with odd citations.
- Odd periods, dates, encodings and line endings, repeated rows, headers and JSON keys, and a docket that's cut short or replaced during a run.
- Two runs into one folder, signals, a write that fails, and an `--out` that exists or is a link. Nothing was overwritten or left half saved under that name.
- The 2,000,000-row docket, which gives the same bytes on one core as on four, and a dozen awkward dockets of 500,000 rows. Those took under 2 seconds, except two with counts spread over 8,000 years, which took about 30.

### For the owner to decide
The program does what the documents say in each of these, but gives no warning, and someone could be hurt. They use the example's court, with `--today 2027-01-14` unless another day is given. The worst is first.

1. **A second closure forgets an earlier `--catch-up`.** With `--catch-up`, the parties are told that these are due on 01-14 and 01-21:

       CV-1,Witness list,before-hearing,2027-01-20,5,hand,,,,
       CV-1,Objections,after-service,,7,hand,,,Witness list,

   Then mark the storm `earlier`, add a new closure on 01-21, and run with `--today 2027-01-20`. It says `0 changed, 0 conflicts`, with or without the option, though Objections is now due on a closed day. Its old date is taken to be 01-15, since old dates are counted afresh. If the new closure is on 01-15 instead, a run that day with `--catch-up` moves it "from 2027-01-15", a date that nobody was given. Putting 2027-01-14 in the witness list's `fixed` gets the right answer, 01-22. Should clerks be told to do that, or should the docket record a catch-up?
2. **An `earlier` closure with a mistyped year is ignored.** Enter one on 2027-01-14 as 2026-01-14, and CV-101's answer is moved to the 14th, when the court is closed, instead of the 15th. README.md warns of this only for holidays. Should it be refused, or warned of too?
3. **An invisible character can still split a case.** If CV-101's hearing on 01-14 has a zero-width space between two digits of its case number, or a soft hyphen (U+00AD) anywhere in it, the answer moves onto the hearing with `0 conflicts`. The two numbers look the same on screen. A full-width hyphen (U+FF0D) splits a case too. Should these be look-alikes?
4. **`--catch-up` revives a deadline that passed long before the closure.** `CV-1,Experts,before-hearing,2027-02-26,60,hand,,,,` was due on 2026-11-27. The storm moves it to 11-24, so it's brought up to 2027-01-14, seven weeks later, with `0 conflicts`. The ticket asks for that. Does the court's order mean it?
5. **`fixed against count` can name a day gone by, even with `--catch-up`.** For a witness list that's fixed on 01-14, the notice says "Without that order, Rule 7(a) would move it from 2027-01-12 to 2027-01-08". Without the judge's order it would really be brought up to 01-14, the same day. This is an open question in NOTES.md.

The owner has already accepted these, and each still does harm without a warning: a holiday with a mistyped year (a deadline was moved onto 2027-01-18), `CV1` for `CV-1` (a conflict was missed), and `reset from` in the header (a change was missed).

One that isn't silent: an input file that's a link to another folder, such as a shared holidays.csv, is refused with exit code 2 and a message that's meant for a programmer. README.md doesn't mention it.

## 2027-01-08, a second look at the same code (eed979e)

**No bug was found.**

### What was tried
This looked where the review above didn't. All of it went through the built program.

- The wording: every sentence, and the order of the rows, in all three files, against a day-by-day count and wording written for this review. That was 3,000 generated dockets with 1.9 million rows, with names like formulas, overlapping closures, notes of several lines, and dates near both ends of the years 1 to 9999. All agreed, and no cell began as a formula.
- Refusals in large dockets: the lines that are listed when bad rows, broken CSV and long notes fall across chunks, and one late mistake on one to four cores. The lines were right, and the late mistake left nothing behind. 2,000,000 bad rows take 3 seconds.
- 6,000 copies of the example with one file damaged, wrong values in rules.json, and counts off either end of the longest calendar. None panicked.
- Options in other orders and spellings, odd paths, a folder, pipe or link in place of each kind of file, closed standard streams, and changes.csv fed back in.
- 16,384 columns, a million empty rows, and a million case numbers in each of six patterns. Each took under 2 seconds.

There was no spreadsheet to open the sheets in. `5 PM` and `5 May 10:30` get no `'`, but are unlikely names.

### For the owner to decide
As above, these are allowed by the documents, use the example's court and `--today 2027-01-14`, and come worst first.

1. **A `reset_from` that's left in for the next closure can hide a deadline that moved earlier.** With these rows, the parties are told that Exhibits moved from 01-19 to 01-20:

       CV-1,Hearing,,,,,2027-01-27,,,2027-01-26
       CV-1,Exhibits,before-hearing,,5,hand,,,Hearing,

   Then mark the storm `earlier`, add a new closure on 01-22, and run with `--today 2027-01-15`. Exhibits is now due on 01-19, but it says `0 changed, 0 conflicts`, so the parties would file a day late. Emptying `reset_from` gets the right notice. Should README.md tell clerks to empty it once its notices have gone out?
2. **A closure that ends early takes no notice back.** With the storm entered as 01-12 through 01-15, and `--today 2027-01-12`, `CV-1,Answer,after-service,2026-12-24,21,hand,,,,` is moved from 01-14 to 01-19. Shorten the storm to 01-13, and a run that day says `0 changed, 0 conflicts`. The count is back to 01-14, while the parties hold a notice for 01-19. Which date stands, and should they be told?
3. **A reply can lose all of its time with `0 conflicts`.** NOTES.md says that the same day isn't a conflict, but `--catch-up` puts every deadline that it brings up on one day. These were due on 01-11 and 01-13, and with it both are due on 01-14:

       CV-1,Opposition,before-hearing,2027-01-25,9,hand,,,,
       CV-1,Reply,before-hearing,2027-01-25,7,hand,,Opposition,,

   A closure alone can do it too, by rolling an opposition from 01-12 onto its reply's 01-14. Should it be a conflict when the two weren't on the same day before?
4. **Ditto marks in a column of notes swallow a row.** Add a `note` column by hand, with a bare `"` in it on two rows running. CSV makes that one cell, so the second row gets no notice, and the only sign is that one deadline fewer is "checked". A spreadsheet wouldn't save it that way. Should a cell that holds what looks like a whole row be warned of?
5. **Capitals beyond A to Z split a case.** An answer in `PÉ-1` moves onto a hearing in `pé-1` with `0 conflicts`. README.md says A to Z, but rule 8 in NOTES.md says "other capitals". Do any case numbers have such letters?

One that isn't silent: a row for each pair that crosses adds up in a consolidated case. 5,000 answers that move onto 2,000 judge's dates give 10,000,000 conflicts, with 2.8 GB of results and 2.7 GB of memory, in 7 seconds.
