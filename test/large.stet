// Runs inputs that are too large for the ordinary tests.

import permit_waits { Application, Caseload, Curve, Hold, Report, Tally, Wait }
import random
import time { Date }
import ../bench/city
import ./plain

const longest_age = 3_652_424

fn check(is_right: Bool, what: Str) {
  if not is_right { panic("wrong: {what}") }
}

// Compares a tally with counts that are kept one case at a time.
fn check_tally(count: Size, ages: Size) {
  var rng = random.new(1), waits = List<Wait>()
  var ended = List.filled(ages, 0), decided = List.filled(ages, 0)
  for _ in 0..count {
    (age, is_decided) = (rng.below(ages), rng.below(4) > 0)
    waits.push(if is_decided { Wait.decided(age) } else { Wait.unfinished(age) })
    ended[age] += 1
    decided[age] += Int(is_decided)
  }

  tally = Tally.of(waits)
  var pending = count
  for age in 0..ages {
    if pending == 0 {
      check(tally.pending.size == age, "where the tally ends")
      return
    }

    check(tally.pending[age] == pending, "the pending count at age {age} of {ages}")
    check(tally.decided[age] == decided[age], "the decided count at age {age} of {ages}")
    pending -= ended[age]
  }

  check(tally.pending.size == ages, "where the tally ends")
}

// A decision on every day that dates allow makes the longest curve, and its median is an exact tie.
fn check_longest_curve() {
  var waits = List.filled_by(longest_age, i => Wait.decided(i + 1))
  check(Curve.of(Tally.of(waits)).median() == longest_age / 2, "the longest curve's median")

  waits.grow_by(longest_age, Wait.unfinished(longest_age))
  check(Curve.of(Tally.of(waits)).median() == longest_age, "a median on the last day")

  waits.push(Wait.unfinished(longest_age))
  check(Curve.of(Tally.of(waits)).median() is none, "a median that's one case short")
}

// Each hold is three days long, and overlaps the next by two. They're given in reverse.
fn check_many_holds() {
  holds = List.filled_by(200_000, i => Hold {
    from: Date.from_day_number(200_000 - i),
    until: Date.from_day_number(200_003 - i),
  })

  application = Application { permit_type: "dam", filed: Date.from_day_number(0), holds }
  check(application.wait(Date.from_day_number(300_000)) == Wait.unfinished(99_998), "many holds")
}

// Every date that there is has to get the library's number.
fn check_every_day() {
  first = Date.of(0, 1, 1) else panic("that's a date")
  application = Application { permit_type: "dam", filed: first }
  for age in 0..=longest_age {
    as_of = Date.from_day_number(first.day_number() + age)
    check(application.wait(as_of) == Wait.unfinished(age), "a day's number")
  }
}

// Compares reports on the benchmark's city with the plain version's.
fn check_city() {
  applications = city.applications(1_000_000)
  for as_of in [city.month_ends(60)[0], city.last_day] {
    report = permit_waits.estimate(applications, as_of)
    check(plain.agrees(report, applications), "the city on {as_of}")
    for _, curve in report.curves { check_remaining_waits(curve) }
    check_likely_dates(report, applications)
  }

  for since in [city.month_ends(13)[0], city.last_day] { check_period(applications, since) }
}

// Compares a period's counts with those from taking each case through each of its ages.
fn check_period(applications: [Application], since: Date) {
  as_of = city.last_day
  report = permit_waits.estimate_period(applications, since, as_of)
  var caseload = Caseload.for_period(since, as_of), expected = Map<Text, (List<Int>, List<Int>)>()
  for application in applications {
    caseload.add(application)
    if application.outcome is :decided(closed) | :withdrawn(closed) and closed < since { continue }

    last = plain.wait(application, as_of) else continue
    first_age = plain.wait(application, since)?.age() else 0
    edit counts = expected.get_or_insert(application.permit_type, ([], []))
    if plain.is_stalled(application, since, as_of) { continue }

    counts.0.grow_to(last.age() + 1, 0)
    counts.1.grow_to(last.age() + 1, 0)
    for age in first_age..=last.age() { counts.0[age] += 1 }

    counts.1[last.age()] += Int(last.is_decided())
  }

  check_likely_dates(report, applications)
  check(report.curves.keys() == expected.keys(), "the types since {since}")
  for name, counts in expected {
    tally = caseload.tally(name) else panic("wrong: {name} has no tally")
    check((tally.pending, tally.decided) == counts, "the tally of {name} since {since}")
    check(plain.is_same_curve(report.curves[name], Curve.of(tally)), "its curve")
    check(report.backlog(name) == plain.backlog(applications, name, since, as_of), "its backlog")
  }
}

// A one-day period has a decision at each of half a million ages. With no other case, the curve
// falls to 0 at every one. With an open case beside each, it halves at every one.
fn check_longest_period_curves() {
  (ages, today) = (500_000, city.last_day)
  outcomes: List<permit_waits.Outcome> = [:decided(today), :open]
  var applications = List<Application>()
  for outcome in outcomes {
    for age in 0..ages {
      filed = Date.from_day_number(today.day_number() - age)
      applications.push(Application { permit_type: "dam", filed, outcome })
    }

    curve = permit_waits.estimate_period(applications, today, today).curves["dam"]
    for age in 0..ages - 4 {
      check(curve.remaining(age) == 1, "a remaining wait at age {age}")
      check(curve.remaining(age, 90) == if outcome is :open { 4 } else { 1 }, "one at 90 percent")
    }
  }
}

// A remaining wait has to end on the day that the curve halves. The shares are floats, so a tie may
// seem to miss by a little.
fn check_remaining_waits(curve: Curve) {
  oldest = curve.oldest else 0
  for age in 0..=oldest {
    half = share(curve, age) / 2.0
    if curve.remaining(age) is some(days) {
      check(share(curve, age + days) <= half + 1e-15, "a remaining wait that's too short")
      check(share(curve, age + days - 1) > half - 1e-15, "a remaining wait that's too long")
    } else {
      check(share(curve, oldest) > half - 1e-15, "a missing remaining wait")
    }
  }
}

fn share(curve: Curve, days: Int) -> F64 {
  curve.share_waiting(days) else panic("it's within the curve")
}

fn check_likely_dates(report: Report, applications: [Application]) {
  for application in applications {
    if not application.is_open_on(report.as_of) { continue }
    expected = plain.likely_date(application, report.as_of, report.remaining_wait(application))
    check(report.likely_date(application) == expected, "a likely date on {report.as_of}")
  }
}

// A wait of a million days meets a hold on every other day. The holds are shuffled.
fn check_farthest_date() {
  count = 1_000_000
  today = Date.from_day_number(500_000)
  finished = Application {
    permit_type: "dam",
    filed: Date.from_day_number(today.day_number() - count),
    outcome: :decided(today),
  }

  var rng = random.new(1)
  var holds = List.filled_by(count, i => Hold {
    from: Date.from_day_number(today.day_number() + 2 * i),
    until: Date.from_day_number(today.day_number() + 2 * i + 1),
  })

  rng.shuffle(edit holds)
  asked = Application { permit_type: "dam", filed: today, holds }
  date = permit_waits.estimate([finished], today).likely_date(asked)
  check(date == Date.from_day_number(today.day_number() + 2 * count), "a date beyond many holds")
}

fn main() {
  for ages in [1, 30, 3650] { check_tally(2_000_001, ages) }
  check_tally(1_000_000, longest_age + 1)
  check_longest_curve()
  check_many_holds()
  check_every_day()
  check_city()
  check_longest_period_curves()
  check_farthest_date()
}
