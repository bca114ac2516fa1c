# permit_waits

A Stet package that estimates how long permits take, counting unfinished applications so that slow cases don't vanish from the figures.

An average of finished cases leaves out the ones that are taking longest. This package subtracts the time that each application spent waiting on its applicant, counts the cases pending and decided at each age, and builds a Kaplan-Meier curve: the estimated share still waiting after each day. From that it gives each permit type's typical wait, and an open case's likely remaining wait.

## Using it
Add it to your project with `stet add PATH/TO/THIS/FOLDER city/permit_waits`. Your program can say `must only panic explicitly`, but not `must not panic`: some of the package's checks are ruled out only by its claims, which an importer's proof doesn't use for that.

```stet
import city/permit_waits { Application, Hold }
import time { Date }

fn date(month: Int, day: Int) -> Date { Date.of(2026, month, day) else panic("not a date") }

fn main() {
  holds: List<Hold> = [Hold { from: date(3, 10), until: date(3, 20) }]
  recent = Application { permit_type: "deck", filed: date(6, 10) }
  applications = [
    Application { permit_type: "deck", filed: date(3, 1), outcome: :decided(date(3, 6)) },
    Application { permit_type: "deck", filed: date(3, 1), outcome: :decided(date(3, 11)) },
    Application { permit_type: "deck", filed: date(3, 1), outcome: :decided(date(4, 20)), holds },
    Application { permit_type: "deck", filed: date(3, 1) },
    recent,
  ]

  report = permit_waits.estimate(applications, date(6, 30))

  // The finished cases took 5, 10 and 40 days. Counting the open ones, the median is 40 and not 10.
  if report.typical_wait("deck") is some(days) { Console.print("A deck takes {days} days.") }
  if report.remaining_wait(recent) is some(days) { Console.print("Yours has {days} to go.") }
}
```
```text
A deck takes 40 days.
Yours has 20 to go.
```

| Call | What it gives |
|-|-|
| `estimate(applications, as_of)` | A Report. It fails with the position of the first history whose dates run backward. |
| `Caseload.new(as_of)`, `add(application)`, `report()` | The same, one application at a time. You can carry on after one is refused. |
| `caseload.tally(permit_type)` | The lists `pending` and `decided`, indexed by age. |
| `report.typical_wait(permit_type)` | The median wait. |
| `report.remaining_wait(application, percent = 50)` | The further days within which that share of the cases that have waited as long are decided. It fails if the application wasn't open on the report's date, or its dates run backward. |
| `report.remaining_waits(applications, percent = 50)` | The `index` and `remaining` wait of every open application in a list, found on several cores. It fails with the position of the first open one whose dates run backward. |
| `report.curves` | A Curve for each type, with `cases`, `decided`, `oldest`, `share_waiting(days)`, `median()`, `percentile(percent)` and `remaining(age, percent)`. |
| `application.wait(as_of)` | One case's `age()` and `is_decided()`. |
| `Curve.of(Tally.of(waits))` | A curve from ages that you work out yourself, given as `Wait.decided(age)` or `Wait.unfinished(age)`. |

- **None means that the records don't say.** There's no median, percentile or remaining wait unless the curve gets that far, and no share beyond the oldest case unless the curve has reached 0.
- **Waits are calendar days with the office.** Time on hold, past or future, comes on top. A hold covers the day `from` and not the day `until`, and one with no `until` is still running.
- **A report describes the end of the day `as_of`.** A case that was closed later counts as open, and one that was filed later is left out.
- **A withdrawn case** is pending until it's withdrawn, and is never decided.
- **The median** is the first day on which the curve is at or below one half. It's never a midpoint between two days.

## The demo
It reads an office's records from two CSV files, and prints the typical waits and the outlook for each open case. The sample records are made up.

    stet build demo/main.stet -o tmp/demo
    tmp/demo demo/applications.csv demo/holds.csv 2026-12-31

```text
Permit type   Cases  Decided      Typical wait
fence            10        8            8 days
new building     10        0  too few finished
remodel          20       11          123 days
…
```

## Speed
bench/month_ends.stet estimates a city's million applications afresh as of 60 month ends. It asks each report for every type's median and 90th percentile, and every open case's remaining wait. These times are for all 60, on a Xeon server, and the records alone take 241 MB.

| Open cases are asked about | Cores | To estimate | To ask | Peak memory |
|-|-:|-:|-:|-:|
| One at a time, by `remaining_wait` | 1 | 2.7 s | 1.0 s | 251 MB |
| One at a time, by `remaining_wait` | 4 | 0.78 s | 1.0 s | 255 MB |
| Together, by `remaining_waits` | 4 | 0.78 s | 0.32 s | 262 MB |

Most of that is reading the records. `estimate` and `remaining_waits` use several cores for a list of more than 32,768 applications, and their answers are the same on any number. bench/unusual.stet times tiny and odd inputs.

Two odd inputs cost much more:
- **An exact tie** is settled afresh, with big integers, each time that it's asked about. Usually that's a microsecond or so. On ten years of records that were made up to tie with cases dropping out every day, it's 1.5 ms for each question, and that grows with the square of the days.
- **A very old case,** such as one filed on the placeholder date 0001-01-01, makes its type's tally as long. That takes about 4 ms and 25 MB while the curve is built.

Each wait is compared with eight thresholds by one vector addition, so a tally's time grows with cases plus days, and not with their product. These are the best times from bench/main.stet, for a million waits on one core.

| Job | Time |
|-|-:|
| `Tally.of` | 1.2 ms |
| The same counts, taking each case through each day | 35 ms |
| The same counts, by a histogram with no vectors | 1.1 ms |

## What's proved, and what's only tested
The proofs are about the code that ships, with its tables, vectors and several cores. They run from the histories that you pass in to the answers that you get. src/history.stet ends with the rules for one case, src/kaplan_meier.stet says what each answer means, and proved.stet joins them up.

Proved, for every input:
- **A case's age** is the days from its filing to its close or the report's date, whichever is first, less each of those days that any hold covers. Overlapping holds are subtracted once, in whatever order they come. It counts as decided only if it was decided by the report's date.
- **A history is refused** exactly when it closes before it's filed, or has a hold that ends before it starts. The problem that's named is one that it has. `estimate` names the first such history, and `Caseload.add` changes nothing when it refuses one.
- **Every case that had been filed is counted once, under its own type,** by `estimate` and by a Caseload. A type has a curve exactly when it has such a case.
- **The vector tally's counts** are exactly those that counting case by case gives, and end at the oldest case. A curve's `cases`, `decided` and `oldest` are right too.
- **A median or a percentile** is the first day on which the exact Kaplan-Meier product of the cases gets that far, and there's none if it never does. Rounding can't change that. `typical_wait` is the median of that type's cases.
- **A remaining wait** is exact in the same way, over the cases that waited longer. A Report gives it from the application's own type and age, and only if `is_open_on` holds, which it does from the filing until the close. `remaining_waits` lists every open application once and in order, and fails only for the first open one with a bad history.
- **The share waiting** is between 0 and 1, and never rises. It's within 4 in 10^12 of the exact product before it's turned into a float, and is none exactly when the day is beyond the oldest case and the product isn't 0.
- **Every call ends, and none panics.** Running out of memory is left out, and so is an Age or a Percent outside its range, which is checked at run time where you pass it.

These are proved too, and don't depend on the Kaplan-Meier formula being written down right:
- No median is given that more than half of the cases are known to have outlasted.
- If half of the cases were decided by some age, there's a median, and it's no later than that.
- The same two hold for a remaining wait, at any percentage, among the cases that waited longer. It's at least a day, and there's none if no case waited longer.
- Listing a hold twice changes nothing, and no case is younger in a later report.

The proofs assume the claims of Stet's own libraries, such as its calendar and its big integers, and that parallel work has a plain loop's result. The table of years is checked as the package is built.

Only tested:
- That `report.curves` is in the order in which the types were first seen, and which problem is named for a history that has both.
- That the shortcuts for permit types and remaining waits are recorded. Only the benchmarks show that they're then taken, and a missed one would only be slow.
- That `percent` is 50 when it's left out.
- That the formula is the usual Kaplan-Meier, against a textbook example.
- The built program. On the benchmark's million histories, reports are compared with those from a plain way of reading them (test/plain.stet), which uses the package's own tally and curve. Tallies are compared with plain counts on two million cases.
- That a program which imports the package can be proved and released, with the example above and one that makes every call.
- The demo, which reads the CSV files, and the wording of the failures.
