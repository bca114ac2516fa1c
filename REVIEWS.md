# Reviews

## 2027-01-07, at 88e8c11
No bug was found.

### What was tried
- **An independent model,** with exact fractions and a day-by-day calendar, on 3,003 made-up offices of up to 140,000 applications, from a list and by a Caseload. Every percentile and backlog agreed, and so did shares at ten days, and remaining waits and likely dates at seven percentages. The records had many ties, up to 12 holds each (overlapping, unsorted, empty, future and endless), one-day periods, nearly equal type names, leap days and both ends of the calendar.
- **Large inputs.** A million applications, of one type or up to a million, took under a second to estimate, with a period or without. Several bad histories at the edges of the cores' parts gave the first one's index in all of 400 calls.
- **The README's slow inputs.** A million likely dates on exact ties took up to 1.4 s. On a one-day period whose curve falls far below one in a million, they took 1.7 s at 50 percent and 8.4 s at 99. A thousand types, each with a 2,000-year-old case, took 6.4 s. All of these were made up to be slow.
- **The demo,** on its sample, and on files with a byte order mark, CRLF, blank rows, no rows, stray quotes, control characters, odd dates, a repeated column, their contents twice, or a cut in a date. Files were also swapped, linked and piped. Each was read rightly or refused with a reason.
- **Importers.** Programs that use only a Caseload's likely date, or only a curve, can be released under `must only panic explicitly`. One that adds to a remaining wait has to rule out overflow itself.

### For the owner to decide
These follow README.md and NOTES.md, but could hurt a user. Dates are in 2026, and the report's date is June 30.

1. **A higher percentage can be no safer.** The README advises asking for 90 percent before booking a builder. Take a deck filed June 10 and decided June 12, three open since March 1, and a period from June 1. A deck filed June 30 gets July 2 at 50, 90 and 99 percent, on the strength of one decision. With no period it has no date at any of those. The README warns of this for waits, but not beside that advice. Should a date need more evidence, or come with the number of cases behind it?
2. **A stray space in a type hides slow cases.** Three decks were filed March 1: one was decided in 5 days, and two are open. There's no median. If the open ones are typed as `deck `, the demo prints two rows that both look like "deck", and the first says 5 days. Should the demo trim such names, or refuse them?
3. **An application that's passed twice counts twice.** Pass that decided deck twice, as overlapping exports might, and the package gives a median of 5 days where there was none. Only the demo has ids to refuse it by. Should the README warn callers?
4. **A hold with no end leaves no date** (open in NOTES.md). One deck took 30 days. Another, filed June 10 and on hold since June 20, shows "20 days" and "not known". Nothing in that row tells the counter that the office is waiting on the applicant.
5. **A past report uses later holds** (open in NOTES.md). With no hold, that deck's date is July 10. Once a hold from July 5 until August 4 is on record, the same June 30 report gives August 9, so it can't show what the applicant was told.

The README's examples of a median from one decision, withdrawals and a forgotten hold came out as it says, and a placeholder date is accepted. The owner settled those four in the ticket on periods.
