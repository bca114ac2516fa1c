// Times the package on a million made-up applications. Time a built program, since a development
// run doesn't use vectors.

import permit_waits { Application, Hold, Tally, Wait }
import random
import time { Date }
import extra/timing

const case_count = 1_000_000
const today = 20_800

// Ten years of filings, of 20 types whose mean waits run from 15 to 300 days.
fn any_application(edit rng: random.Rng) -> Application {
  kind = rng.below(20)
  filed = today - rng.below(3650)
  wait = (-(1.0 - rng.float()).ln() * F64(15 * (kind + 1))).to_int() else panic("it's finite")
  holds = List.filled_by(max(rng.below(6) - 2, 0), _ => {
    from = filed + rng.below(wait + 1)
    Hold { from: Date.from_day_number(from), until: Date.from_day_number(from + rng.below(30)) }
  })

  Application {
    permit_type: "type {kind}",
    filed: Date.from_day_number(filed),
    outcome: if filed + wait <= today {
      :decided(Date.from_day_number(filed + wait))
    } else {
      :open
    },
    holds,
  }
}

// Takes each case through each day of its wait.
fn count_day_by_day(waits: [Wait]) -> (List<Int>, List<Int>) {
  var pending = List.filled(3650, 0), decided = List.filled(3650, 0)
  for wait in waits {
    for age in 0..=wait.age() { pending[age] += 1 }
    decided[wait.age()] += Int(wait.is_decided())
  }

  (pending, decided)
}

// Has no vectors: one counter for each age and outcome, and then a running total.
fn count_by_histogram(waits: [Wait]) -> (List<Int>, List<Int>) {
  var bins = List.filled(2 * 3650, 0)
  for wait in waits { bins[2 * wait.age() + Int(wait.is_decided())] += 1 }

  var pending = List.filled(3650, 0), total = 0
  for age in reverse 0..3650 {
    total += bins[2 * age] + bins[2 * age + 1]
    pending[age] = total
  }

  (pending, List.filled_by(3650, age => bins[2 * age + 1]))
}

fn main() {
  var rng = random.new(1)
  applications = List.filled_by(case_count, _ => any_application(edit rng))
  as_of = Date.from_day_number(today)
  report = permit_waits.estimate(applications, as_of)
  waits = timing.inputs([applications.filter_map(application => application.wait(as_of))])
  open = applications.filter(application => application.is_open_on(as_of))
  dates = timing.inputs([as_of])
  percents = timing.inputs([50])

  times = timing.run(timing.Options { rounds: 15 }, (edit bench) => {
    bench.time(
      "estimate",
      dates,
      date => permit_waits.estimate(applications, date).curves
        .values()
        .map(curve => curve.median()),
    )
    bench.time("Tally.of", waits, all => Tally.of(all))
    bench.time("day by day", waits, all => count_day_by_day(all))
    bench.time("histogram", waits, all => count_by_histogram(all))
    bench.time(
      "remaining_wait",
      percents,
      percent => open.map(application => report.remaining_wait(application, percent)),
    )
  })

  Console.print("{case_count} applications, of which {open.size} are open\n{times.text()}")
}
