# permit_waits

A Stet package that estimates how long permits take, counting unfinished applications so that slow cases don't vanish from the figures.

An average of finished cases leaves out the ones that are taking longest. This package subtracts the time that each application spent waiting on its applicant, counts the cases pending and decided at each age, and builds a Kaplan-Meier curve: the estimated share still waiting after each day. From that it gives each permit type's typical wait, and an open case's likely remaining wait and date of decision.

## Using it
Add it to your project with `stet add PATH/TO/THIS/FOLDER city/permit_waits`. Your program can say `must only panic explicitly`, but not `must not panic`: some of the package's checks are ruled out only by its claims, which an importer's proof doesn't use for that.

```stet
import city/permit_waits { Application, Hold }
import time { Date }

fn date(month: Int, day: Int) -> Date { Date.of(2026, month, day) else panic("not a date") }

fn main() {
  holds: List<Hold> = [Hold { from: date(3, 10), until: date(3, 20) }]
  recent = Application { permit_type: "deck", filed: date(6, 10) }
  applications = [
    Application { permit_type: "deck", filed: date(3, 1), outcome: :decided(date(3, 6)) },
    Application { permit_type: "deck", filed: date(3, 1), outcome: :decided(date(3, 11)) },
    Application { permit_type: "deck", filed: date(3, 1), outcome: :decided(date(4, 20)), holds },
    Application { permit_type: "deck", filed: date(3, 1) },
    recent,
  ]

  report = permit_waits.estimate(applications, date(6, 30))

  // The finished cases took 5, 10 and 40 days. Counting the open ones, the median is 40 and not 10.
  if report.typical_wait("deck") is some(days) { Console.print("A deck takes {days} days.") }
  if report.remaining_wait(recent) is some(days) { Console.print("Yours has {days} to go.") }
  if report.likely_date(recent) is some(likely) { Console.print("Its likely date is {likely}.") }
}
```
```text
A deck takes 40 days.
Yours has 20 to go.
Its likely date is 2026-07-20.
```

| Call | What it gives |
|-|-|
| `estimate(applications, as_of)` | A Report. It fails with the position of the first history whose dates run backward. |
| `Caseload.new(as_of)`, `add(application)`, `report()` | The same, one application at a time. You can carry on after one is refused. |
| `estimate_period(applications, since, as_of)`, `Caseload.for_period(since, as_of)` | The same two for a period. They also fail, with BadPeriod, if `since` is after `as_of`. |
| `report.backlog(permit_type)` | A period's `carried_in`, `filed`, `decided`, `withdrawn` and `still_open`. It's none if there's no period, or the type has no case in it. |
| `caseload.tally(permit_type)` | The lists `pending` and `decided`, indexed by age. |
| `report.typical_wait(permit_type)` | The median wait. |
| `report.remaining_wait(application, percent = 50)` | The further days within which that share of the cases that have waited as long are decided. It fails if the application wasn't open on the report's date, or its dates run backward. |
| `report.remaining_waits(applications, percent = 50)` | The `index` and `remaining` wait of every open application in a list, found on several cores. It fails with the position of the first open one whose dates run backward. |
| `report.likely_date(application, percent = 50)` | The day on which that application's remaining wait runs out. It fails just as `remaining_wait` does. |
| `report.curves` | A Curve for each type, with `cases`, `decided`, `oldest`, `share_waiting(days)`, `median()`, `percentile(percent)` and `remaining(age, percent)`. |
| `application.wait(as_of)` | One case's `age()` and `is_decided()`. |
| `Curve.of(Tally.of(waits))` | A curve from ages that you work out yourself, given as `Wait.decided(age)` or `Wait.unfinished(age)`. |

- **None means that the records don't say.** There's no median, percentile or remaining wait unless the curve gets that far, and no share beyond the oldest case unless the curve has reached 0.
- **Waits are calendar days with the office.** Time on hold, past or future, comes on top. A hold covers the day `from` and not the day `until`, and one with no `until` is still running.
- **A history's dates run backward** if it closes before it's filed, has a hold that ends before it starts, or has one that starts before the filing. It's refused for the first of those that applies. A hold may start on the filing day, or after the close.
- **A report describes the end of the day `as_of`.** A case that was closed later counts as open, and one that was filed later is left out.
- **A withdrawn case** is pending until it's withdrawn, and is never decided.
- **The median** is the first day on which the curve is at or below one half. It's never a midpoint between two days.

## What a likely date means
It's the day on which an open application's remaining wait runs out, counted from the report's date, with a period or without one. A case with 20 days to go on June 30 has a likely date of July 20.

- **It isn't a promise, and its percentage holds only if no further hold comes.** Even then, by the estimate, up to half of such cases miss the usual date. A higher percentage, such as 90, never gives an earlier date, but allows no more for holds.
- **Where holds are common, most cases can miss the date.** Say that a hundred decks were each sent back once for 30 days, and took 40 calendar days. A new one's date is 10 days off at any percentage, though all of them took longer.
- **Holds put it off,** since the wait doesn't run during one. If that case is on hold until July 10, its date is July 30. Every hold that you pass counts, even one that starts or ends after the report's date. Nothing is allowed for holds that aren't on record yet.
- **A hold with no end leaves no date,** unless the wait runs out before the hold starts. The case keeps its remaining wait, so you can still say how many days it has to go once the applicant answers.
- **Nor is there a date** if there's no remaining wait, or if it wouldn't have run out by 9999-12-31. None of these is a failure.
- **A decision or a withdrawal after the report's date** makes no difference.
- **It may fall on a weekend.**

## A recent period
Old years drown a slowdown, and passing only the recent filings would drop the old slow cases. So pass all of the applications, and the period's first day.

```stet
import city/permit_waits { Application, Outcome }
import time { Date }

fn date(month: Int, day: Int) -> Date { Date.of(2026, month, day) else panic("not a date") }

fn deck(filed: Date, outcome: Outcome) -> Application {
  Application { permit_type: "deck", filed, outcome }
}

fn main() {
  var applications = List.filled(5, deck(date(1, 5), :decided(date(1, 10))))
  applications.extend([
    deck(date(5, 22), :decided(date(6, 11))),
    deck(date(5, 27), :open),
    deck(date(5, 30), :withdrawn(date(6, 7))),
    deck(date(6, 1), :decided(date(6, 13))),
    deck(date(6, 15), :open),
  ])

  // With no period, January's quick cases would make the typical wait 5 days.
  june = permit_waits.estimate_period(applications, date(6, 1), date(6, 30))
  if june.typical_wait("deck") is some(days) { Console.print("In June, a deck took {days} days.") }
  if june.backlog("deck") is some(decks) {
    Console.print("{decks.carried_in} were carried in, and {decks.still_open} are still open.")
  }
}
```
```text
In June, a deck took 20 days.
3 were carried in, and 2 are still open.
```

- **The period** includes both `since` and `as_of`. A case that was closed before it is left out, though its history is still checked.
- **A case that was filed earlier is carried in.** It's pending from the age that a report dated the first day would give it, and at no younger age. A curve's `cases` includes it.
- **But a stalled case is pending at no age,** so that abandoned applications don't look like a slowdown. That's a carried-in case that wasn't decided in the period, and is no older on the report's date than on the day before the period. Its type's tally and curve, with `cases` and `oldest`, are as if it weren't there, and may be empty. It still counts in the backlog and in the order of types, and you can still ask about it.
- **Nothing is guessed across an unseen age,** which is one at which no case was pending. There's no share, median or percentile from the first such age on, except that a share which has reached 0 stays 0.
- **A remaining wait** uses the case's whole age since filing, and only the counts at greater ages. So an old case can have one though the curve has a gap, or has fallen to 0, at a younger age.

## How the figures can mislead
Look at a curve's `cases` and `decided`, or its tally, before you publish its waits.
- **A short period with few cases can give too low a wait.** Say that June's only filing was decided in 2 days, and three cases from March have each waited over 100. Only the quick one was pending at age 2, so the curve falls to 0 there, and June's typical wait is 2 days.
- **A median needs no least number of decisions.** One case decided at 100 days, with 999 younger ones open, gives a median of 100.
- **A withdrawn case stops counting when it's withdrawn.** If people give up because their cases are slow, that understates the delay. With 90 withdrawn at 29 days and 10 decided at 30, the median is 30.
- **A hold that never ended runs until the close.** If a clerk only forgot to end it, a case that took 300 days, with such a hold from its second day, counts as 1 day.
- **No date is refused for being unlikely.** A case that was filed on the placeholder 0001-01-01 counts as a wait of 2,000 years.

## The demo
It reads an office's records from two CSV files, and prints the typical waits and the outlook for each open case. The sample records are made up. It drops spaces, tabs and no-break spaces from both ends of each type and id, and refuses a type that's then blank. The package itself compares types exactly.

    stet build demo/main.stet -o tmp/demo
    tmp/demo demo/applications.csv demo/holds.csv 2026-12-31

```text
Permit type   Cases  Decided      Typical wait
fence            10        8            8 days
new building     10        0  too few finished
remodel          20       11          123 days
…
```

The table of open cases ends with each one's "Likely date", such as 2027-01-02, or "not known" where there's none. The figures always end with the line "Likely dates assume no further holds."

Whenever it prints figures, it warns on standard error of each file that doesn't end with a line feed, since that file may be cut short. A cut between rows can't be seen.

Add `--since 2026-07-01` to report on a period.

```text
Period: 2026-07-01 through 2026-12-31

Permit type   Carried in  Filed  Decided  Withdrawn  Still open  Typical wait
new building           4      5        0          0           9     not known
remodel                5     10        6          1           8      123 days
fence                  0      6        4          0           2        6 days
…
```

## Speed
bench/month_ends.stet estimates a city's million applications afresh as of 60 month ends. It asks each report for every type's median and 90th percentile, and every open case's remaining wait. These times are for all 60, on a Xeon server, and the records alone take 241 MB.

| Open cases are asked about | Cores | To estimate | To ask | Peak memory |
|-|-:|-:|-:|-:|
| One at a time, by `remaining_wait` | 1 | 2.7 s | 1.0 s | 251 MB |
| One at a time, by `remaining_wait` | 4 | 0.78 s | 1.0 s | 255 MB |
| Together, by `remaining_waits` | 4 | 0.78 s | 0.32 s | 262 MB |

Most of that is reading the records. `estimate` and `remaining_waits` use several cores for a list of more than 32,768 applications, and their answers are the same on any number. bench/unusual.stet times tiny and odd inputs.

A period takes about as long as no period, and bench/periods.stet times some. A likely date costs a remaining wait, and a sort of that application's holds.

Three odd inputs cost much more:
- **An exact tie** is settled afresh, with big integers, each time that it's asked about. Usually that's a microsecond or so. On ten years of records that were made up to tie with cases dropping out every day, it's 1.5 ms for each question, and that grows with the square of the days.
- **A remaining wait where the curve is below one in a million, but not 0,** takes a step for each age with decisions up to its answer. In a period that was made up to have a million open cases there, each some 200 days from its answer, asking about them all takes 1.6 s on one core.
- **A very old case,** such as one filed on the placeholder date 0001-01-01, makes its type's tally as long. That takes about 4 ms and 25 MB while the curve is built.

Each wait is compared with eight thresholds by one vector addition, so a tally's time grows with cases plus days, and not with their product. These are the best times from bench/main.stet, for a million waits on one core.

| Job | Time |
|-|-:|
| `Tally.of` | 1.2 ms |
| The same counts, taking each case through each day | 35 ms |
| The same counts, by a histogram with no vectors | 1.1 ms |

## What's proved, and what's only tested
The proofs are about the code that ships, with its tables, vectors and several cores. They run from the histories that you pass in to the answers that you get. src/history.stet ends with the rules for one case, src/kaplan_meier.stet says what each answer means, and proved.stet joins them up.

They take your records as given: two spellings of a type are two types, and an application that's passed twice counts twice. Nor do they say that an answer rests on enough cases to come true. One decision can give a date at 99 percent.

Proved, for every input:
- **A case's age** is the days from its filing to its close or the report's date, whichever is first, less each of those days that any hold covers. Overlapping holds are subtracted once, in whatever order they come. It counts as decided only if it was decided by the report's date.
- **A history is refused** exactly when it closes before it's filed, or has a hold that ends before it starts or starts before the filing. The problem that's named is the first of those that it has. `estimate` names the first such history, and `Caseload.add` changes nothing when it refuses one.
- **Every case that was filed by the report's date is counted once, under its own type,** from a list or by a Caseload, unless it was refused, or closed before the period. A type has a curve exactly when it has such a case, though a stalled one counts only in the backlog.
- **A period is refused** exactly when its first day is after the report's date.
- **In a period, a case is pending once at each age that it had there,** and at no other, unless it's stalled, when it's pending at none. A decision in the period counts once, at the case's last age.
- **Each of a backlog's five counts** is what the applications' dates show, and carried in plus filed equals decided plus withdrawn plus still open.
- **The vector tally's counts** are exactly those that counting case by case gives, and end at the oldest case. A curve's `cases`, `decided` and `oldest` are right too.
- **A median or a percentile** is the first day by which the exact Kaplan-Meier curve has that share of the cases decided. There's none if an unseen age, at which no case was pending, comes first. Rounding can't change that. `typical_wait` is the median of that type's cases.
- **A remaining wait** is exact in the same way, from the counts for the application's own type at ages greater than its own. Asking for one fails exactly when the application wasn't open on the report's date, or its dates run backward. `remaining_waits` lists every open application once and in order, and fails only for the first open one whose dates run backward.
- **A likely date** agrees with the remaining wait: an application that stays open has waited just that many more days by then, and not by the day before. Days on hold don't count. There's no date exactly when there's no remaining wait, or it wouldn't run out by 9999-12-31, as when it meets a hold with no end.
- **That date is after the report's date,** and a higher percentage never gives an earlier one. A decision or a withdrawal after the report's date doesn't change it, and asking for it fails just as `remaining_wait` does.
- **The share waiting** is between 0 and 1, and never rises. It's within 4 in 10^12 of the exact curve before it's turned into a float. A curve that has any cases gives a share for each day before its first unseen age. From there on it gives none, unless it had already reached 0. Without a period, only the ages beyond the oldest case are unseen.
- **Every call ends, and none panics.** Running out of memory is left out, and so is an Age or a Percent outside its range, which is checked at run time where you pass it.

These are proved too, and don't depend on the Kaplan-Meier formula being written down right:
- Listing a hold twice changes no case's age, and no case is younger in a later report.
- No percentile or share above 0 is given at or beyond an unseen age. No remaining wait reaches an unseen age greater than the case's own.
- Adding a stalled case anywhere in a list changes no curve's `cases`, `decided`, `oldest`, shares, percentiles or remaining waits. If its type had no curve, that gets one with no cases.
- A period that begins on or before the earliest filing has the same types, numbers of cases, shares, percentiles and remaining waits as no period.

So are these, but only where no case is carried into a period:
- No median is given that more than half of the cases are known to have outlasted.
- If half of the cases were decided by some age, there's a median, and it's no later than that.
- The same two hold for a remaining wait, at any percentage, among the cases that waited longer. It's at least a day, and there's none if no case waited longer.

The proofs assume the claims of Stet's own libraries, such as its calendar and its big integers, and that parallel work has a plain loop's result. The table of years is checked as the package is built.

Only tested:
- That `report.curves` is in the order in which the types were first seen.
- That the shortcuts for permit types and remaining waits are recorded. Only the benchmarks show that they're then taken, and a missed one would only be slow.
- That `percent` is 50 when it's left out.
- That the formula is the usual Kaplan-Meier, against a textbook example.
- The built program. On the benchmark's million histories, reports are compared with those from a plain way of reading them (test/plain.stet), which uses the package's own tally and curve. Tallies are compared with plain counts on two million cases, and so are two periods' tallies and backlogs on the million histories. Their open cases' likely dates are compared with going through the calendar a day at a time.
- That a program which imports the package can be proved and released, with the examples above and one that makes every call. That takes over a minute, so the gate leaves it out: run `slow/importers.sh` from this folder after a change.
- The demo, which reads the CSV files, and the wording of the failures.
