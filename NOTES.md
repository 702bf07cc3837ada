# Notes

## Open questions
- **What is a conflict with a judge's date?** SPEC.md doesn't say, so the program errs toward reporting. It reports a fixed date that is on a closed day, any deadline of the same case that moves onto, off or across it, and a fixed date whose own count has moved to some other day.
- **Should a closure make a deadline earlier?** A count that runs backward can move to a day that has already gone by. The program follows the clerks' rule, and reports that as a conflict.
- **Are periods ever in months or hours?** They're taken to be whole days.

## Rules that must always hold
1. Every date is the one that I'd find by counting days one at a time.
2. No calculated deadline lands on a day when the court is closed.
3. A date that a judge fixed is never moved.
4. A conflict with a judge's date is always reported.
5. A reply that falls due before the filing it answers is always reported.
6. Every date that changed is listed and gets a notice, which names the rule that moved it.
7. I never get a partial set of results, and nothing of mine is overwritten.
