# Notes

## Open questions
- **What is "too few cases to reach a median"?** It's read as "the curve never falls to one half". There's no least number of cases, so a type with one decided case has a median. As always with Kaplan-Meier, a few decisions among the very oldest cases can also take the curve to one half while most younger cases are open: one case decided at 100 days, with 999 younger ones open, gives a median of 100. Each curve gives its counts, so that a publisher can ask for more.
- **How should a withdrawn application count?** SPEC.md doesn't mention them. One counts as pending until the day it's withdrawn, and never as decided. If people give up *because* their cases are slow, the figures still understate the delay: 90 withdrawn at 29 days and 10 decided at 30 give a median of 30.
- **What if a case was closed with a hold that never ended?** The hold is taken to have run until the close. If a clerk only forgot to end it, that understates the delay: a case that took 300 days, with such a hold from its second day, counts as 1 day. It could instead be refused, or the hold ignored.
- **Should an unlikely date be refused?** Only dates that run backward are. A case that was filed on the placeholder 0001-01-01 counts as a wait of 2,000 years. Refusing it would take an earliest date from the owner.
- **Calendar days or working days?** Calendar days, since those are what an applicant waits.

## Rules that must always hold
1. No slow case vanishes: an unfinished application counts as pending at every age that it has reached.
2. A day spent waiting on the applicant is subtracted once, however many holds cover it, and no other day is subtracted.
3. The pending and decided counts at each age are exactly those that counting case by case gives.
4. The share still waiting never rises from one day to the next.
5. The median is the first day on which the curve is at or below one half. If too few cases have finished for that, there's no median. Rounding never changes the answer.
6. An open case's remaining wait is judged only by the cases that waited longer than it has, and none is given if they don't support one.

## Other rules
- Only the part of a hold between the filing and the close (or the report's date) is subtracted. A hold that lies outside them isn't an error.
- A history whose dates run backward is refused even if those dates are after the report's.
- Permit types are compared exactly as they're spelled, so "Deck" and "deck" are two types.
- Applications have no ids, so one that's given twice counts twice.
- An open case is taken to have outlasted its present age, so a remaining wait is at least one day, even for a case that's on hold.
