# Reviews

## 2027-01-07, at 88e8c11
No bug was found.

### What was tried
- **An independent model,** with exact fractions and a day-by-day calendar, on 3,003 made-up offices of up to 140,000 applications, from a list and by a Caseload. Every percentile and backlog agreed, and so did shares at ten days, and remaining waits and likely dates at seven percentages. The records had many ties, up to 12 holds each (overlapping, unsorted, empty, future and endless), one-day periods, nearly equal type names, leap days and both ends of the calendar.
- **Large inputs.** A million applications, of one type or up to a million, took under a second to estimate, with a period or without. Several bad histories at the edges of the cores' parts gave the first one's index in all of 400 calls.
- **The README's slow inputs.** A million likely dates on exact ties took up to 1.4 s. On a one-day period whose curve falls far below one in a million, they took 1.7 s at 50 percent and 8.4 s at 99. A thousand types, each with a 2,000-year-old case, took 6.4 s. All of these were made up to be slow.
- **The demo,** on its sample, and on files with a byte order mark, CRLF, blank rows, no rows, stray quotes, control characters, odd dates, a repeated column, their contents twice, or a cut in a date. Files were also swapped, linked and piped. Each was read rightly or refused with a reason.
- **Importers.** Programs that use only a Caseload's likely date, or only a curve, can be released under `must only panic explicitly`. One that adds to a remaining wait has to rule out overflow itself.

### For the owner to decide
These follow README.md and NOTES.md, but could hurt a user. Dates are in 2026, and the report's date is June 30.

1. **A higher percentage can be no safer.** The README advises asking for 90 percent before booking a builder. Take a deck filed June 10 and decided June 12, three open since March 1, and a period from June 1. A deck filed June 30 gets July 2 at 50, 90 and 99 percent, on the strength of one decision. With no period it has no date at any of those. The README warns of this for waits, but not beside that advice. Should a date need more evidence, or come with the number of cases behind it?
2. **A stray space in a type hides slow cases.** Three decks were filed March 1: one was decided in 5 days, and two are open. There's no median. If the open ones are typed as `deck `, the demo prints two rows that both look like "deck", and the first says 5 days. Should the demo trim such names, or refuse them?
3. **An application that's passed twice counts twice.** Pass that decided deck twice, as overlapping exports might, and the package gives a median of 5 days where there was none. Only the demo has ids to refuse it by. Should the README warn callers?
4. **A hold with no end leaves no date** (open in NOTES.md). One deck took 30 days. Another, filed June 10 and on hold since June 20, shows "20 days" and "not known". Nothing in that row tells the counter that the office is waiting on the applicant.
5. **A past report uses later holds** (open in NOTES.md). With no hold, that deck's date is July 10. Once a hold from July 5 until August 4 is on record, the same June 30 report gives August 9, so it can't show what the applicant was told.

The README's examples of a median from one decision, withdrawals and a forgotten hold came out as it says, and a placeholder date is accepted. The owner settled those four in the ticket on periods.

## 2027-01-07, at 0d871ef
No bug was found. This review looked where the one above didn't.

### What was tried
- **A known answer.** Two million made-up cases had overlapping holds, withdrawals and a fixed daily chance of a decision, which fell to a third partway through. The true medians were 21 and then 63 days. Periods of 30 days or more gave both exactly, and the 90th percentiles to within a day. Shorter ones ran high (point 2).
- **Curves from a caller's own ages.** On 1,500 of them, the tallies, each day's share, and the remaining wait at every age and all 99 percentages agreed with exact fractions. They included no cases, runs of 65,535 to 131,071 equal waits, and the least and greatest Int as a day.
- **A Caseload that's used again,** after a report, a copy and 300,000 refusals, with some 70,000 types, half of them alike at both ends. Its types' order, backlogs and waits matched `estimate_period`'s. `remaining_waits` matched asking one at a time, on one core and on four.
- **One case with a million shuffled holds** had the right wait and date, in 0.15 s.
- **Other kinds of importer.** A released server answered 160 requests, 16 at a time, each estimating 100,000 cases, and all alike. A web page gave the same figures in the simulated browser, but wasn't tried in a real one. Seven more small programs were released under `must only panic explicitly`, and `stet prove deps` passes in an importer's project.
- **The demo** took about a second and 434 MB for a million applications with two million holds. It refused missing or misspelled columns, times of day, ambiguous dates and files that aren't UTF-8, and read reordered and extra columns rightly. Each sample file was also cut at every byte (point 3).

### For the owner to decide
These follow README.md and NOTES.md, but could hurt a user. Dates are in 2026 unless they say otherwise, and the report's date is June 30.

1. **A likely date can be sooner than any case has ever been decided.** A hundred decks were filed March 1, held from March 6 until April 5, and decided April 10, so each took 40 calendar days. A deck filed June 30 gets July 10. The README says that holds which aren't on record yet are left out, but also that "up to half of such cases take longer". Where most cases are sent back once, nearly all will. Should the date be labeled "if we need nothing more from you"?
2. **Abandoned cases slow every later period.** Three decks were filed June 1, and decided in 10, 10 and 28 days. With a period from June 1, the typical wait is 10 days. Add three that were filed 2020-03-01 and have been on hold since 2020-03-11, and it's 28 days, though the office had nothing to do on them. They're pending at age 10 in every period until they're closed. In the known-answer office, the true 63 days came out as 65 for a week and 80 for a day. The ticket on periods asked for this counting, but the README warns only that a short period can be too low. Should it warn of this too?
3. **A holds file that's cut short can pass as whole.** A deck was filed March 1 and decided March 31, with the hold `A,2026-03-02,2026-03-04`, so it took 28 days. If the file is cut after that row's last comma, the hold has no end, and the demo says 1 day with no warning. A cut between rows passes too. Should the demo warn when a file's last line has no line ending?
4. **A hold from before the filing is accepted.** Give that deck a hold from March 27 until March 29 instead, and it took 28 days. Mistype the hold's first year as 2025, and it took 2. NOTES.md allows this, though other impossible dates are refused. Should this one be?
5. **A close that's dated in the future reopens a case.** Mistype that deck's decision as 2062-03-31, and the demo lists it as open for 121 days, and its type loses its median. Past reports need this rule, so only a caller that knows today's date could catch the slip. Should the README say so?
