# permit_waits

This Stet package estimates how long permits take. It counts unfinished applications, since an average of finished ones leaves out the cases that are taking longest.

You give it an office's applications and a date. It gives you each permit type's typical wait, and an open case's likely remaining wait and date of decision.

## Using it
Add it to your project with `stet add PATH/TO/THIS/FOLDER city/permit_waits`. Then put this program in src/main.stet, and run it with `stet run`.

```stet
import city/permit_waits { Application, Hold }
import time { Date }

fn date(month: Int, day: Int) -> Date { Date.of(2026, month, day) else panic("not a date") }

fn main() {
  holds: List<Hold> = [Hold { from: date(3, 10), until: date(3, 20) }]
  recent = Application { permit_type: "deck", filed: date(6, 10) }
  applications = [
    Application { permit_type: "deck", filed: date(3, 1), outcome: :decided(date(3, 6)) },
    Application { permit_type: "deck", filed: date(3, 1), outcome: :decided(date(3, 11)) },
    Application { permit_type: "deck", filed: date(3, 1), outcome: :decided(date(4, 20)), holds },
    Application { permit_type: "deck", filed: date(3, 1) },
    recent,
  ]

  report = permit_waits.estimate(applications, date(6, 30))

  // The finished cases took 5, 10 and 40 days. Counting the open ones, the median is 40 and not 10.
  if report.typical_wait("deck") is some(days) { Console.print("A deck takes {days} days.") }
  if report.remaining_wait(recent) is some(days) { Console.print("Yours has {days} to go.") }
  if report.likely_date(recent) is some(likely) { Console.print("Its likely date is {likely}.") }
}
```
```text
A deck takes 40 days.
Yours has 20 to go.
Its likely date is 2026-07-20.
```

A *hold* is a time when the office was waiting on the applicant. A case's *age* is the number of calendar days that it has been with the office, less its days on hold. The case is *pending* at every age that it has reached, including the one at which it was decided or withdrawn.

The package counts the cases that were pending and decided at each age, which is called a *tally*. From that it builds a Kaplan-Meier *curve*, the estimated share of cases still waiting after each day. The three answers above come from the curve.
- The *typical wait* is the median, which is the first day on which the curve is at or below one half.
- A *remaining wait* is the further days within which half of the cases that have waited as long are decided. You can ask for another percentage.
- A *likely date* is the day on which the remaining wait runs out, counted from the report's date.

An answer is `none` when the records don't give one, as when too few cases have finished.

### A recent period
Old years drown a slowdown, and passing only the recent filings would drop the old slow cases. So pass all of the applications to `estimate_period`, with the period's first and last days.

A case that was closed before the period is left out. Any other that was filed before it is *carried in*, and is pending only from the age that it had on the first day. A carried-in case is *stalled* if it wasn't decided in the period, and is no older at the end than on the day before the period. A stalled case is left out of the tally and the curve, so that abandoned applications don't look like a slowdown. It still counts in the *backlog*, which says how many cases came in and what became of them.

An *unseen age* is one at which no case was pending. Without a period, only the ages beyond the oldest case are unseen, but a period can leave gaps.

```stet
import city/permit_waits { Application, Outcome }
import time { Date }

fn date(month: Int, day: Int) -> Date { Date.of(2026, month, day) else panic("not a date") }

fn deck(filed: Date, outcome: Outcome) -> Application {
  Application { permit_type: "deck", filed, outcome }
}

fn main() {
  var applications = List.filled(5, deck(date(1, 5), :decided(date(1, 10))))
  applications.extend([
    deck(date(5, 22), :decided(date(6, 11))),
    deck(date(5, 27), :open),
    deck(date(5, 30), :withdrawn(date(6, 7))),
    deck(date(6, 1), :decided(date(6, 13))),
    deck(date(6, 15), :open),
  ])

  // With no period, January's quick cases would make the typical wait 5 days.
  june = permit_waits.estimate_period(applications, date(6, 1), date(6, 30))
  if june.typical_wait("deck") is some(days) { Console.print("In June, a deck took {days} days.") }
  if june.backlog("deck") is some(decks) {
    Console.print("{decks.carried_in} were carried in, and {decks.still_open} are still open.")
  }
}
```
```text
In June, a deck took 20 days.
3 were carried in, and 2 are still open.
```

### The demo
The demo reads an office's records from two CSV files, and prints the typical waits and the outlook for each open case. Run it from this folder on the sample records, which are made up.

```sh
stet build demo/main.stet -o tmp/demo
tmp/demo demo/applications.csv demo/holds.csv 2026-12-31
```
```text
Permit type   Cases  Decided      Typical wait
fence            10        8            8 days
new building     10        0  too few finished
remodel          20       11          123 days
…
```

Add `--since 2026-07-01` to report on a period.

## What's proved, and what's only tested
These hold for every input, and are proved of the code that ships. proved.stet has the laws, and permit_waits.stet has each call's claims.
- Each case has the right age, and overlapping holds are subtracted only once.
- Every case that belongs in a report is counted once, under its own type. The tally and the backlog are exactly what counting case by case gives.
- A median, a percentile or a remaining wait is that of the exact curve, and there's none if the curve doesn't get that far. Rounding can't change one.
- The share still waiting never rises. It's within 4 in 10^12 of the exact curve before it's turned into a float.
- No answer is given across an unseen age, except that a share which has reached 0 stays 0.
- A stalled case changes no share or wait. Nor does a period that begins on or before the earliest filing.
- No median is given that most cases are known to have outlasted, and if half were decided by some age, there's a median that's no later. The same goes for remaining waits. These are proved only where no case is carried in.
- A case that stays open has waited just its remaining wait by its likely date, and not by the day before. A higher percentage never gives an earlier date.
- A call fails exactly as [Refusals](#refusals) says, and none hangs or panics. That leaves out running out of memory, and passing an age or a percentage outside its range.

The proofs assume the claims of Stet's own libraries, and that parallel work has a plain loop's result. They don't say that your records are right, or that an estimate will come true.

The rest is only tested, by `stet test --scripts`.
- The formula is compared with a textbook example of Kaplan-Meier.
- Examples cover the order of a report's types, the default of 50 percent, the failures' wording, the demo, and that the shortcuts which make lookups fast are recorded.
- The built package is compared with plain versions on a million applications.
- The programs and the demo's commands on this page are run, and a program that makes every call is proved and released in a project of its own. Each script takes under a minute, so there's no slow/ folder to run by hand.

## How the figures can mislead
Look at a curve's `cases` and `decided`, or its tally, before you publish its waits. These examples are for a report dated June 30, 2026.
- **A median can rest on one decision.** One case decided at 100 days, with 999 younger ones open, gives a median of 100.
- **So can a date at any percentage, most easily in a short period.** Say that one deck was filed June 10 and decided June 12, and three have been open since March 1. In a period from June 1, only the quick one was pending at age 2. So a deck filed June 30 gets July 2 at 50, 90 and 99 percent, though with no period it has no date.
- **A likely date assumes no further holds.** Even then, up to half of such cases miss the usual date. Say that a hundred decks were each sent back for 30 days, and took 40 calendar days. A new one's date is 10 days off at any percentage, though all of them took longer.
- **A withdrawn case stops counting when it's withdrawn.** If people give up because their cases are slow, that understates the delay. With 90 withdrawn at 29 days and 10 decided at 30, the median is 30.
- **A hold that never ended runs until the close.** If a clerk only forgot to end it, a case that took 300 days, with such a hold from its second day, counts as 1 day.
- **No date is refused for being unlikely.** A deck that was filed March 1, with its decision mistyped as 2062-03-31, counts as open for 121 days. One filed on the placeholder 0001-01-01 counts as a wait of 2,000 years.
- **An application that's passed twice counts twice,** since applications have no ids. Three decks were filed March 1, and one was decided in 5 days, so there's no typical wait. Pass that one again, and the typical wait is 5.
- **Two spellings are two types.** Slow cases under "Deck" don't count toward "deck".

## The calls
| Call | What it gives |
|-|-|
| `estimate(applications, as_of)` | A Report. |
| `estimate_period(applications, since, as_of)` | A Report on a period, which includes both of those days. |
| `Caseload.new(as_of)` or `Caseload.for_period(since, as_of)`, then `add(application)` and `report()` | The same reports, from one application at a time. |
| `caseload.tally(permit_type)` | The lists `pending` and `decided`, indexed by age. |
| `report.typical_wait(permit_type)` | The median, in days. |
| `report.remaining_wait(application, percent = 50)` | The days that an open application has to go. |
| `report.remaining_waits(applications, percent = 50)` | The `index` and `remaining` wait of every open application in a list, in order. |
| `report.likely_date(application, percent = 50)` | An open application's likely date. |
| `report.backlog(permit_type)` | The counts `carried_in`, `filed`, `decided`, `withdrawn` and `still_open`, or none if there's no period or the type has no case in it. |
| `report.curves` | A Curve for each type, with `cases`, `decided`, `oldest`, `share_waiting(days)`, `median()`, `percentile(percent)` and `remaining(age, percent)`. |
| `application.wait(as_of)` | One case's `age()` and `is_decided()`. |
| `Curve.of(Tally.of(waits))` | A curve from ages that you work out yourself, given as `Wait.decided(age)` or `Wait.unfinished(age)`. |

Your program can say `must only panic explicitly`, but not `must not panic`. Some of the package's checks are ruled out only by its claims, which an importer's proof doesn't use for that.

## Finer rules
### Dates and holds
- A report describes the end of the day `as_of`. A case that was closed later counts as open, and one that was filed later is left out.
- A hold covers the day `from` and not the day `until`, and one with no `until` is still running. It may start on the filing day, or after the close.
- A remaining wait doesn't run during a hold, even one that starts or ends after the report's date. So a hold puts off the likely date, which may fall on a weekend.
- There's no likely date if the wait meets a hold with no end, or wouldn't have run out by 9999-12-31. The case keeps its remaining wait.

### Refusals
- A history is refused if it closes before it's filed, has a hold that ends before it starts, or has one that starts before the filing. The Problem names the first of those that applies.
- A call that takes a list fails with BadHistory, which has the position of the first such history. `remaining_waits` checks only the open ones. A Caseload is unchanged by a refusal, so you can carry on adding.
- A period is refused, with BadPeriod, if `since` is after `as_of`.
- `remaining_wait` and `likely_date` fail with NotOpen if the history is sound, but the application wasn't open on the report's date.

### The demo's files
- The demo drops spaces, tabs and no-break spaces from both ends of each type and id, and refuses a type that's then blank.
- Whenever it prints figures, it ends them with "Likely dates assume no further holds." It also warns on standard error of each file that doesn't end with a line feed, since that file may be cut short. A cut between rows can't be seen.

## Speed
bench/month_ends.stet estimates a city's million applications afresh as of 60 month ends, and asks about every type and every open case. These times are for all 60, on a Xeon server, where the records alone take 241 MB.

| Open cases are asked about | Cores | To estimate | To ask | Peak memory |
|-|-:|-:|-:|-:|
| One at a time, by `remaining_wait` | 1 | 2.7 s | 1.0 s | 251 MB |
| One at a time, by `remaining_wait` | 4 | 0.78 s | 1.0 s | 255 MB |
| Together, by `remaining_waits` | 4 | 0.78 s | 0.32 s | 262 MB |

A list of more than 32,768 applications is read on several cores. Most of the time goes to reading, since SIMD tallies a million waits in 1.2 ms. A period takes about as long as no period.

Three odd inputs cost much more.
- An exact tie is settled with big integers each time that it's asked about. That usually takes a microsecond, but took 1.5 ms on ten years of records that were made up to tie.
- A remaining wait is slower where the curve is below one in a million, but not 0. Asking about a million such cases took 1.6 s on one core.
- A case that's 2,000 years old takes about 4 ms and 25 MB while its type's curve is built.
