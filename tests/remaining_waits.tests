// The days that an open case has to go.

import sim
import ../permit_waits {
  Application, Backlog, Caseload, Hold, OpenCase, Percent, estimate, estimate_period,
  open_cases_by_parts,
}
import ../test/plain
import ./helpers { any_application, deck_report, june_report, on, permit, plus }

test "an open case's remaining wait depends on how long the office has had it" {
  report = deck_report()
  expect report.remaining_wait(permit("deck", on(6, 9))) == 30
  expect report.remaining_wait(permit("deck", on(4, 30))) == 40
  expect report.remaining_wait(permit("deck", on(5, 30)), 90) == 70

  on_hold = permit("deck", on(4, 30), :open, [Hold { from: on(5, 10) }])
  expect report.remaining_wait(on_hold) == 20

  // It was still open on the report's date.
  expect report.remaining_wait(permit("deck", on(4, 30), :decided(on(6, 10)))) == 40
}

test "a case unlike any that has finished has no remaining wait" {
  unlike = each(permit("deck", on(3, 1)), permit("tower", on(5, 30)))
  expect deck_report().remaining_wait(unlike) is none
}

test "old cases have remaining waits beyond a fall to 0" {
  applications = [
    permit("deck", on(6, 10), :decided(on(6, 12))),
    permit("deck", on(3, 1), :decided(on(6, 29))),
    permit("deck", on(3, 1)),
    permit("deck", on(3, 20)),
  ]

  report = june_report(applications)
  expect report.typical_wait("deck") == 2
  expect [2, 50, 200].all(age => report.curves["deck"].share_waiting(age) == 0.0)
  expect report.remaining_wait(applications[3]) == 18
  expect report.remaining_wait(applications[3], 75) is none
  expect report.remaining_wait(applications[2]) is none
  expect report.remaining_waits(applications)
    == [OpenCase { index: 2, remaining: none }, OpenCase { index: 3, remaining: 18 }]
}

test "a remaining wait is exact where the share is too small to keep" {
  today = on(6, 30)
  var applications = List<Application>()
  for age in 0..200 {
    filed = plus(today, -age)
    applications.extend([permit("deck", filed), permit("deck", filed, :decided(today))])
  }

  var caseload = Caseload.for_period(today, today)
  for application in applications { caseload.add(application) }

  expect caseload.tally("deck") is some(counts)
    and counts.pending == List.filled(200, 2)
    and counts.decided == List.filled(200, 1)

  report = estimate_period(applications, today, today)
  expect (report.typical_wait("deck"), report.curves["deck"].percentile(90)) == (0, 3)
  expect report.backlog("deck")
    == Backlog { carried_in: 398, filed: 2, decided: 200, withdrawn: 0, still_open: 200 }
  (percent, expected) = each((50, 1), (75, 2), (90, 4))
  expect report.remaining_wait(applications[2 * 150], percent) == expected
}

test "every open case can be asked about at once" {
  applications = [
    permit("deck", on(6, 9)),
    permit("deck", on(3, 1), :decided(on(3, 6))),
    permit("tower", on(5, 30)),
    permit("deck", on(6, 10)),
  ]
  expect deck_report().remaining_waits(applications)
    == [OpenCase { index: 0, remaining: 30 }, OpenCase { index: 2, remaining: none }]
  expect deck_report().remaining_waits([]).is_empty()
}

test "asking about every open case is the same as asking about each" (days: u8, percent: Percent) {
  applications = List.filled_by(30, _ => any_application(sim.one_of(["deck", "new building"])))
  report = estimate(applications, plus(on(12, 3, 2024), days % 120))
  var expected = List<OpenCase>()
  for index, application in applications {
    if not plain.is_open_on(application, report.as_of) { continue }
    expected.push(OpenCase { index, remaining: report.remaining_wait(application, percent) })
  }

  expect open_cases_by_parts(report, applications, percent, 1 + Sim.below(40)) == expected
}
