# Reviews

The owner has settled every question that these raised. README.md and NOTES.md have the rules.

## 2027-01-08, after `--catch-up` (96ce62d)

**No bug was found.**

### What was tried
All of it went through the built program.

- 6,000 generated courts and dockets, with 2.5 million rows, against a day-by-day count that was written for this review. They had chains, resets, replies, `--catch-up`, every kind of rule, odd names, quotes, padding, empty rows and shuffled columns. The dates, lines, `moved_by`, kinds of conflict and notices' changes all agreed.
- `--catch-up` on a closed day, at the calendar's end, past a hearing, after a reset and with odd citations.
- Odd periods, dates, encodings and line endings, repeated rows, headers and JSON keys, and a docket that's cut short or replaced during a run.
- Two runs into one folder, signals, a write that fails, and an `--out` that exists or is a link. Nothing was overwritten or left half saved under that name.
- The 2,000,000-row docket, which gives the same bytes on one core as on four, and a dozen awkward dockets of 500,000 rows. Those took under 2 seconds, except two with counts spread over 8,000 years, which took about 30.

### Noticed
The owner has already accepted these, and each still does harm without a warning: a holiday with a mistyped year (a deadline was moved onto 2027-01-18), `CV1` for `CV-1` (a conflict was missed), and `reset from` in the header (a change was missed).

One that isn't silent: an input file that's a link to another folder, such as a shared holidays.csv, is refused with exit code 2 and a message that's meant for a programmer. README.md doesn't mention it.

## 2027-01-08, a second look at the same code (eed979e)

**No bug was found.**

### What was tried
This looked where the review above didn't. All of it went through the built program.

- The wording: every sentence, and the order of the rows, in all three files, against a day-by-day count and wording written for this review. That was 3,000 generated dockets with 1.9 million rows, with names like formulas, overlapping closures, notes of several lines, and dates near both ends of the years 1 to 9999. All agreed, and no cell began as a formula.
- Refusals in large dockets: the lines that are listed when bad rows, broken CSV and long notes fall across chunks, and one late mistake on one to four cores. The lines were right, and the late mistake left nothing behind. 2,000,000 bad rows take 3 seconds.
- 6,000 copies of the example with one file damaged, wrong values in rules.json, and counts off either end of the longest calendar. None panicked.
- Options in other orders and spellings, odd paths, a folder, pipe or link in place of each kind of file, closed standard streams, and changes.csv fed back in.
- 16,384 columns, a million empty rows, and a million case numbers in each of six patterns. Each took under 2 seconds.

There was no spreadsheet to open the sheets in. `5 PM` and `5 May 10:30` get no `'`, but are unlikely names.

### Noticed
A row for each pair that crosses adds up in a consolidated case. 5,000 answers that move onto 2,000 judge's dates give 10,000,000 conflicts, with 2.8 GB of results and 2.7 GB of memory, in 7 seconds.
