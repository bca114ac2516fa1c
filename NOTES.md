# Notes

README.md explains the words that these rules use.

## Rules that must always hold
1. No slow case vanishes. A case is pending once at each age that it has had, or in a period at each age that it had there, and at no other. The one exception is a stalled case, which is pending at no age and changes no share or wait, though the backlog counts it.
2. A day spent waiting on the applicant is subtracted once, however many holds cover it. No other day is subtracted, and so no part of a hold that comes after the close or the report's date.
3. The pending and decided counts at each age are exactly those that counting case by case gives.
4. The share still waiting never rises from one day to the next.
5. The median is the first day on which the curve is at or below one half. If too few cases have finished for that, there's no median. Rounding never changes a wait.
6. An open case is taken to have outlasted its whole age since filing. Its remaining wait is judged only by the counts at greater ages, and none is given if they don't support one. So it's at least a day, even on hold, and an unseen age or a fall to 0 at or below the case's own age makes no difference.
7. No answer is given across an unseen age, but a share that had already reached 0 stays 0.
8. For each type in a period, carried in plus filed equals decided plus withdrawn plus still open.
9. A period that begins on or before the earliest filing gives the same answers as no period.
10. An application that stays open has waited just its remaining wait by its likely date, and not by the day before. So the date is after the report's, and a higher percentage never gives an earlier one. There's no date only if there's no remaining wait, or it wouldn't have run out by 9999-12-31.
11. Asking for a likely date fails just when asking for the remaining wait does, and in the same way. A decision or a withdrawal after the report's date makes no difference to it.
12. A history is refused exactly when it closes before it's filed, or has a hold that ends before it starts or starts before the filing. That's so even if those dates are after the report's, or before its period.

## Other rules
- If a period and a history both run backward, the failure is the period's.
- A case that was filed before a period is carried in even if holds have kept its age at 0. A curve's `cases` includes those carried in, unless they're stalled.
- A report's types are in the order of their first cases that count, and a stalled case counts for that.
- A type whose cases are all stalled has an empty tally, and a curve with no cases. A stalled case can be asked about like any other.
- Before day 0 the share waiting is 1, on any curve that has a case, even if age 0 is unseen.
- The demo prints "not known" where there's no answer, except that a wait with no period is "too few finished".
- The demo finds its columns by name, in any order, and ignores any others.
- The only no-break space that the demo drops is U+00A0. An id may be empty.
