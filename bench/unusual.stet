// Times inputs that are unlike the city's, to show whether tuning for it has slowed them.

import permit_waits { Application, Caseload, Curve, Hold, Tally, Wait }
import random
import time { Date }
import extra/timing
import ./city

fn renamed(applications: [Application], name: fn(Int, Str) -> Text) -> List<Application> {
  List.filled_by(applications.size, at => Application {
    ..applications[at],
    permit_type: name(at, applications[at].permit_type),
  })
}

fn with_many_holds(application: Application) -> Application {
  filed = application.filed.day_number()
  holds = List.filled_by(20, i => Hold {
    from: Date.from_day_number(filed + i * 7 % 20),
    until: Date.from_day_number(filed + i * 7 % 20 + 2),
  })

  Application { ..application, holds }
}

// Ten years of steps that multiply out to exactly one half, with cases dropping out between them so
// that no neighboring factors cancel. They're (p - 1)/p for the even p, and then for the odd.
fn tie_with_dropouts() -> Curve {
  var waits = List<Wait>(), later = 0
  for age in reverse 0..3600 {
    (decided, p) = if age < 1800 { (3, 7200 - 2 * age) } else { (1, 7199 - 2 * (age - 1800)) }
    waits.grow_by(decided, Wait.decided(age))
    waits.grow_by(decided * p - decided - later, Wait.unfinished(age))
    later = decided * p
  }

  Curve.of(Tally.of(waits))
}

fn add_one_by_one(applications: [Application]) -> Size {
  var caseload = Caseload.new(city.last_day)
  for application in applications { caseload.add(application) }

  caseload.report().curves.size
}

fn main() {
  usual = city.applications(100_000)
  var shuffled = copy usual[..], rng = random.new(2)
  rng.shuffle(edit shuffled)

  cases: List<(Text, List<Application>)> = [
    ("no applications", []),
    ("5 applications", copy usual[usual.size - 5..]),
    ("1,000 applications", copy usual[..1000]),
    ("100,000 as usual", copy usual[..]),
    ("shuffled", shuffled),
    ("short names", renamed(usual, (_, name) => name.last_bytes(5))),
    (
      "long names, alike at both ends",
      renamed(usual, (_, name) => "Permit under the code for {name} within the city limits"),
    ),
    ("a type for each", renamed(usual, (at, name) => "{name} {at}")),
    ("20 holds each, out of order", usual.map(with_many_holds)),
  ]

  inputs = cases.map(((name, applications)) => (name, timing.inputs([applications])))
  ties = timing.inputs([List.filled_by(100_000, age => Wait.decided(age))])
  worst_tie = timing.inputs([tie_with_dropouts()])
  times = timing.run(timing.Options { rounds: 9 }, (edit bench) => {
    for (name, input) in inputs {
      bench.time(name, input, all => permit_waits.estimate(all, city.last_day).curves.size)
    }

    bench.time("Caseload.add", inputs[3].1, all => add_one_by_one(all))
    bench.time("a curve of ties", ties, waits => Curve.of(Tally.of(waits)).remaining(1))
    bench.time("a tie with dropouts", worst_tie, curve => curve.median())
  })

  Console.print(times.text())
}
