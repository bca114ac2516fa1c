# Notes

## Open questions
None.

## Rules that must always hold
1. No slow case vanishes. Without a period, an unfinished application counts as pending at every age that it has reached. With one, every case that was with the office during the period is pending once at each age that it had in the period, and at no other, unless it's stalled (rule 13).
2. A day spent waiting on the applicant is subtracted once, however many holds cover it, and no other day is subtracted.
3. The pending and decided counts at each age are exactly those that counting case by case gives.
4. The share still waiting never rises from one day to the next.
5. The median is the first day on which the curve is at or below one half. If too few cases have finished for that, there's no median. Rounding never changes a wait.
6. An open case's remaining wait is judged only by the counts at ages greater than its whole age since filing, and none is given if they don't support one. An unseen age, or a fall to 0, at or below its own age makes no difference.
7. No answer is given across an unseen age, which is one at which no case was pending. But a share that had already reached 0 stays 0.
8. For each type in a period, carried in plus filed equals decided plus withdrawn plus still open.
9. A period that begins on or before the earliest filing gives the same answers as no period.
10. A likely date agrees with the remaining wait: an application that stays open has waited just that many more days by that date, and not by the day before. There's no date only if there's no remaining wait, or it wouldn't have run out by 9999-12-31.
11. A likely date is after the report's date, and a higher percentage never gives an earlier one.
12. Asking for a likely date fails just when asking for the remaining wait does, and in the same way. A decision or a withdrawal after the report's date makes no difference to it.
13. A carried-in case is stalled if it wasn't decided in the period, and is no older on the report's date than on the day before the period. It's pending at no age, and changes none of the period's shares or waits. The backlog still counts it.
14. A history is refused exactly when it closes before it's filed, or has a hold that ends before it starts or starts before the filing.

## Other rules
- Only the part of a hold before the close (or the report's date) is subtracted.
- A history whose dates run backward is refused even if those dates are after the report's.
- "Deck" and "deck" are two types, to the demo as well as the package.
- The no-break space that the demo drops is U+00A0. It keeps other Unicode spaces and line breaks, and accepts an empty id.
- Applications have no ids, so one that's given twice counts twice.
- An open case is taken to have outlasted its present age, so a remaining wait is at least one day, even for a case that's on hold.
- If a period and a history both run backward, the failure is the period's.
- A case that was filed before a period is carried in even if holds have kept its age at 0.
- A period's types are in the order of their first cases that count in its backlog.
- Before day 0 the share waiting is 1, on any curve that has a case, even if age 0 is unseen.
