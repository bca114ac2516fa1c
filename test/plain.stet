// The plain version of reading histories, for the tests and scripts to compare with. It takes one
// application at a time, on one core, with the library's day numbers and an ordinary Map.

import permit_waits {
  Application, Backlog, BadHistory, Curve, OpenCase, Problem, Report, Tally, Wait,
}
import time { Date }

pub fn wait(application: Application, as_of: Date) -> Wait? fails Problem {
  closed = closed_on(application)
  if closed is some(date) and date < application.filed { fail :closed_before_filed }
  if application.holds.any(hold => hold.until is some(until) and until < hold.from) {
    fail :hold_ends_before_it_starts
  }

  if application.holds.any(hold => hold.from < application.filed) { fail :hold_starts_before_filed }
  if application.filed > as_of { return none }

  start = application.filed.day_number()
  end = min((closed else as_of).day_number(), as_of.day_number())
  var age = end - start, counted_to: Int = start
  for hold in application.holds.sorted_by(each_hold => each_hold.from) {
    from = max(hold.from.day_number(), counted_to)
    until = min((hold.until else as_of).day_number(), end)
    if from < until {
      age -= until - from
      counted_to = until
    }
  }

  is_decided = application.outcome is :decided(date) and date <= as_of
  if is_decided { Wait.decided(age) } else { Wait.unfinished(age) }
}

pub fn is_open_on(application: Application, day: Date) -> Bool {
  application.filed <= day and not (closed_on(application) is some(closed) and closed <= day)
}

// Whether a case in a period was carried in, wasn't decided, and is no older than on the day
// before.
pub fn is_stalled(application: Application, since: Date, as_of: Date) -> Bool fails Problem {
  eve = since.plus_days(-1) else return false
  wait(application, eve) is some(before)
    and wait(application, as_of) is some(after)
    and not after.is_decided()
    and after.age() <= before.age()
}

fn closed_on(application: Application) -> Date? {
  match application.outcome {
    :open => none
    :decided(date) | :withdrawn(date) => date
  }
}

// Lives through a remaining wait a day at a time, from the report's date.
pub fn likely_date(application: Application, as_of: Date, remaining: Int?) -> Date? {
  var date = as_of, left = try remaining
  while left > 0 {
    begun = application.holds.filter(hold => hold.from <= date)
    if begun.any(hold => hold.until is none) { return none }
    if begun.all(hold => hold.until is some(until) and until <= date) { left -= 1 }
    date = try date.plus_days(1)
  }

  date
}

pub fn curves(applications: [Application], as_of: Date) -> Map<Text, Curve> fails BadHistory {
  var waits = Map<Text, List<Wait>>()
  for index, application in applications {
    found = wait(application, as_of) catch problem { fail BadHistory { index, problem } }
    if found is some(added) { waits.get_or_insert(application.permit_type, []).push(added) }
  }

  Map.of_pairs(waits.map((permit_type, all) => (permit_type, Curve.of(Tally.of(all)))))
}

pub fn backlog(
  applications: [Application],
  permit_type: Str,
  since: Date,
  as_of: Date,
) -> Backlog? {
  var counts = Backlog { carried_in: 0, filed: 0, decided: 0, withdrawn: 0, still_open: 0 }
  for application in applications {
    if application.permit_type != permit_type or application.filed > as_of { continue }
    if closed_on(application) is some(closed) and closed < since { continue }

    if application.filed < since { counts.carried_in += 1 } else { counts.filed += 1 }
    match application.outcome {
      :decided(date) if date <= as_of => counts.decided += 1
      :withdrawn(date) if date <= as_of => counts.withdrawn += 1
      else => counts.still_open += 1
    }
  }

  if counts.carried_in + counts.filed == 0 { none } else { counts }
}

// Whether a report has the plain version's types, in its order, with its curves and its answers.
pub fn agrees(report: Report, applications: [Application]) -> Bool {
  expected = curves(applications, report.as_of)
  if report.curves.keys() != expected.keys() { return false }
  for permit_type, curve in expected {
    if not is_same_curve(report.curves[permit_type], curve) { return false }
    if report.typical_wait(permit_type) != curve.median() { return false }
  }

  var open_cases = List<OpenCase>()
  for index, application in applications {
    is_open = is_open_on(application, report.as_of)
    if application.is_open_on(report.as_of) != is_open { return false }
    if is_open and wait(application, report.as_of) is some(so_far) {
      remaining = expected[application.permit_type].remaining(so_far.age())
      if report.remaining_wait(application) != remaining { return false }
      open_cases.push(OpenCase { index, remaining })
    }
  }

  report.remaining_waits(applications) == open_cases
}

pub fn is_same_curve(a: Curve, b: Curve) -> Bool {
  if (a.cases, a.decided, a.oldest) != (b.cases, b.decided, b.oldest) { return false }
  for days in 0..=(a.oldest else 0) {
    if a.share_waiting(days) != b.share_waiting(days) { return false }
  }

  true
}
