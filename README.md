# permit_waits

A Stet package that estimates how long permits take, counting unfinished applications so that slow cases don't vanish from the figures.

An average of finished cases leaves out the ones that are taking longest. This package subtracts the time that each application spent waiting on its applicant, counts the cases pending and decided at each age, and builds a Kaplan-Meier curve: the estimated share still waiting after each day. From that it gives each permit type's typical wait, and an open case's likely remaining wait.

## Using it
Add it to your project with `stet add PATH/TO/THIS/FOLDER city/permit_waits`.

```stet
import city/permit_waits { Application, Hold }
import time { Date }

fn date(month: Int, day: Int) -> Date { Date.of(2026, month, day) else panic("not a date") }

fn main() {
  holds: List<Hold> = [Hold { from: date(3, 10), until: date(3, 20) }]
  recent = Application { permit_type: "deck", filed: date(6, 10) }
  applications = [
    Application { permit_type: "deck", filed: date(3, 1), outcome: :decided(date(3, 6)) },
    Application { permit_type: "deck", filed: date(3, 1), outcome: :decided(date(3, 11)) },
    Application { permit_type: "deck", filed: date(3, 1), outcome: :decided(date(4, 20)), holds },
    Application { permit_type: "deck", filed: date(3, 1) },
    recent,
  ]

  report = permit_waits.estimate(applications, date(6, 30))

  // The finished cases took 5, 10 and 40 days. Counting the open ones, the median is 40 and not 10.
  if report.typical_wait("deck") is some(days) { Console.print("A deck takes {days} days.") }
  if report.remaining_wait(recent) is some(days) { Console.print("Yours has {days} to go.") }
}
```
```text
A deck takes 40 days.
Yours has 20 to go.
```

| Call | What it gives |
|-|-|
| `estimate(applications, as_of)` | A Report. It fails with the position of the first history whose dates run backward. |
| `Caseload.new(as_of)`, `add(application)`, `report()` | The same, one application at a time. You can carry on after one is refused. |
| `caseload.tally(permit_type)` | The lists `pending` and `decided`, indexed by age. |
| `report.typical_wait(permit_type)` | The median wait. |
| `report.remaining_wait(application, percent = 50)` | The further days within which that share of the cases that have waited as long are decided. It fails if the application wasn't open on the report's date. |
| `report.remaining_waits(applications, percent = 50)` | The `index` and `remaining` wait of every open application in a list, found on several cores. It fails with the position of the first open one whose dates run backward. |
| `report.curves` | A Curve for each type, with `cases`, `decided`, `oldest`, `share_waiting(days)`, `median()`, `percentile(percent)` and `remaining(age, percent)`. |
| `application.wait(as_of)` | One case's `age()` and `is_decided()`. |
| `Curve.of(Tally.of(waits))` | A curve from ages that you work out yourself, given as `Wait.decided(age)` or `Wait.unfinished(age)`. |

- **None means that the records don't say.** There's no median, percentile or remaining wait unless the curve gets that far, and no share beyond the oldest case unless the curve has reached 0.
- **Waits are calendar days with the office.** Time on hold, past or future, comes on top. A hold covers the day `from` and not the day `until`, and one with no `until` is still running.
- **A report describes the end of the day `as_of`.** A case that was closed later counts as open, and one that was filed later is left out.
- **A withdrawn case** is pending until it's withdrawn, and is never decided.
- **The median** is the first day on which the curve is at or below one half. It's never a midpoint between two days.

## The demo
It reads an office's records from two CSV files, and prints the typical waits and the outlook for each open case. The sample records are made up.

    stet build demo/main.stet -o tmp/demo
    tmp/demo demo/applications.csv demo/holds.csv 2026-12-31

```text
Permit type   Cases  Decided      Typical wait
fence            10        8            8 days
new building     10        0  too few finished
remodel          20       11          123 days
…
```

## Speed
bench/month_ends.stet estimates a city's million applications afresh as of 60 month ends. It asks each report for every type's median and 90th percentile, and every open case's remaining wait. These times are for all 60, on a Xeon server, and the records alone take 241 MB.

| Open cases are asked about | Cores | To estimate | To ask | Peak memory |
|-|-:|-:|-:|-:|
| One at a time, by `remaining_wait` | 1 | 2.7 s | 1.0 s | 251 MB |
| One at a time, by `remaining_wait` | 4 | 0.78 s | 1.0 s | 255 MB |
| Together, by `remaining_waits` | 4 | 0.78 s | 0.32 s | 262 MB |

Most of that is reading the records. `estimate` and `remaining_waits` use several cores for a list of more than 32,768 applications, and their answers are the same on any number. bench/unusual.stet times tiny and odd inputs.

Each wait is compared with eight thresholds by one vector addition, so a tally's time grows with cases plus days, and not with their product. These are the best times from bench/main.stet, for a million waits on one core.

| Job | Time |
|-|-:|
| `Tally.of` | 1.2 ms |
| The same counts, taking each case through each day | 35 ms |
| The same counts, by a histogram with no vectors | 1.1 ms |

## What's proved, and what's only tested
Proved, for every call that returns:
- A curve has a step for each age at which its tally has decisions, with that age's counts. The share waiting is between 0 and 1, and never rises.
- A curve's median is the first day on which the exact product of its fractions is at most one half, and there's none if it never is. Rounding can't change that. The same goes for its percentiles.
- The search for a remaining wait is exact in the same way, and uses only the steps beyond the case's age. But most remaining waits come from a list in place of that search, and the list is only tested.
- When `Caseload.add` refuses an application, it changes nothing.

Only tested:
- **A case's age:** the days since its filing, up to its close or the report's date, less each day that any hold covers, with overlapping holds subtracted once in whatever order they come. It's compared with a plain version (test/plain.stet) and with days crossed off a calendar. The numbering of days is checked for every date.
- **Which histories are refused:** those that close before they're filed, or have a hold that ends before it starts.
- **The vector tally's counts.** They're compared exactly with plain versions, on generated cases and histories, around the limit of a 16-bit lane, and on two million cases.
- That `Curve.remaining` gives what the proved search does.
- The values that `share_waiting` returns, against a plain product and a textbook example.
- That `estimate` and `Caseload.add` put every case that had been filed under its own type, and that a Report answers from the right type's curve, at the right age, and only for an open case. Whole reports are compared with the plain version's, on generated histories and on the benchmark's million.

Some indexes and sums are checked at run time.
