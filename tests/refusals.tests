// Which histories, periods and questions are refused, and what the failure says.

import sim
import time { Date }
import ../permit_waits {
  Application, BadHistory, BadPeriod, Caseload, Hold, NotOpen, Problem, Wait, estimate,
  estimate_period, open_cases_by_parts, report_by_parts,
}
import ../test/plain
import ./helpers { any_application, deck_report, june_caseload, march_report, on, permit, plus }

test "a bad history is named by its position" {
  applications = [permit("deck", on(3, 1)), permit("deck", on(3, 10), :decided(on(3, 9)))]
  expect estimate(applications, on(3, 31)) fails BadHistory {
    index: 1,
    problem: :closed_before_filed,
  }
}

test "the first bad history is the one that's named, whichever part it's in" {
  var applications = List.filled(9, permit("deck", on(3, 1)))
  first = each(0..8)
  applications[first] = permit("deck", on(4, 20), :open, [Hold { from: on(3, 3), until: on(3, 2) }])
  applications[8] = permit("deck", on(3, 10), :decided(on(3, 9)))
  expect report_by_parts(applications, none, on(3, 31), each(1..=9)) fails refusal
    and refusal == BadHistory { index: first, problem: :hold_ends_before_it_starts }
}

test "a caseload carries on after it refuses an application" {
  var caseload = Caseload.new(on(3, 3))
  expect caseload.add(permit("sign", on(3, 2), :decided(on(3, 1)))) fails :closed_before_filed
  caseload.add(permit("deck", on(3, 1), :decided(on(3, 2))))
  caseload.add(permit("deck", on(3, 1)))
  expect caseload.tally("sign") is none
  expect caseload.tally("deck") is some(counts)
    and counts.pending == [2, 2, 1]
    and counts.decided == [0, 1, 0]
}

test "a history that runs backward is refused, though it was closed before the period" {
  applications = [permit("deck", on(6, 2)), permit("deck", on(3, 10), :decided(on(3, 5)))]
  expect estimate_period(applications, on(6, 1), on(6, 30)) fails BadHistory {
    index: 1,
    problem: :closed_before_filed,
  }

  expect june_caseload(applications) fails Problem.closed_before_filed
}

test "a hold may start on the filing day, or after the close" {
  (from, until, days) =
    each((on(3, 27), on(3, 29), 28), (on(3, 1), on(3, 3), 28), (on(4, 5), on(4, 10), 30))
  held = permit("deck", on(3, 1), :decided(on(3, 31)), [Hold { from, until }])
  expect held.wait(on(6, 30)) == Wait.decided(days)
}

test "a hold that starts before the filing is refused by every call that reads a history" {
  (from, until) = each(
    (on(3, 27, 2025), on(3, 29)),
    (on(2, 28), on(3, 3)),
    (on(2, 1), on(2, 5)),
    (on(2, 1), on(2, 1)),
  )

  sound = permit("deck", on(1, 5))
  bad = permit("deck", on(3, 1), :decided(on(3, 31)), [Hold { from, until }])
  second = BadHistory { index: 1, problem: :hold_starts_before_filed }
  for as_of in [on(6, 30), on(1, 31)] {
    expect bad.wait(as_of) fails Problem.hold_starts_before_filed
    expect estimate([sound, bad], as_of) fails BadHistory(named) and named == second
  }

  expect estimate_period([sound, bad], on(6, 1), on(6, 30)) fails BadHistory(named)
    and named == second
  expect june_caseload([bad]) fails Problem.hold_starts_before_filed

  (report, asked) = (march_report(), Application { ..bad, outcome: :open })
  expect report.remaining_wait(asked) fails Problem.hold_starts_before_filed
  expect report.likely_date(asked) fails Problem.hold_starts_before_filed
  expect report.remaining_waits([sound, asked]) fails BadHistory(named) and named == second
}

test "a history's other problems are named ahead of an early hold" {
  (early, backward) =
    (Hold { from: on(2, 1), until: on(2, 5) }, Hold { from: on(3, 5), until: on(3, 4) })
  lists: List<List<Hold>> = [
    [Hold { from: on(2, 5), until: on(2, 1) }],
    [early, backward],
    [backward, early],
  ]
  as_of = each(on(6, 30), on(1, 31))
  for holds in lists {
    closed_later = permit("deck", on(3, 1), :decided(on(3, 31)), holds)
    closed_earlier = permit("deck", on(3, 1), :decided(on(2, 28)), holds)
    expect closed_later.wait(as_of) fails :hold_ends_before_it_starts
    expect closed_earlier.wait(as_of) fails :closed_before_filed
  }
}

fn expect_plain_wait(application: Application, as_of: Date) {
  expect application.is_open_on(as_of) == plain.is_open_on(application, as_of)
  expected = plain.wait(application, as_of) catch problem {
    expect application.wait(as_of) fails named and named == problem
    return
  }

  expect application.wait(as_of) == expected
}

test "any history has the plain version's wait" (application: Application, as_of: Date) {
  expect_plain_wait(application, as_of)
}

test "a likely history has the plain version's wait, or its refusal" (days: u8) {
  as_of = plus(on(12, 3, 2024), days % 120)
  var application = any_application("deck")
  expect_plain_wait(application, as_of)

  from = plus(application.filed, -1 - Sim.below(5))
  early = Hold { from, until: sim.one_of([none, from, from.plus_days(Sim.below(9))]) }
  application.holds.insert(Sim.below(application.holds.size + 1), early)
  expect_plain_wait(application, as_of)

  backward = Hold { from: on(1, 12, 2025), until: on(1, 11, 2025) }
  application.holds.insert(Sim.below(application.holds.size + 1), backward)
  expect_plain_wait(application, as_of)

  application.holds.retain(hold => hold != early)
  expect_plain_wait(application, as_of)
}

test "a period that starts after the report's date is refused" {
  (since, as_of) = (on(7, 1), on(6, 30))
  backward = permit("deck", on(3, 10), :decided(on(3, 9)))
  expect estimate_period([], since, as_of) fails BadPeriod { .. }
  expect estimate_period([backward], since, as_of) fails BadPeriod { .. }
  expect Caseload.for_period(since, as_of) fails BadPeriod { .. }
  expect "{BadPeriod { since, as_of }}"
    == "the period's first day, 2026-07-01, is after the report's date, 2026-06-30"
}

test "only an open case with a sound history can be asked about" {
  withdrawn = permit("deck", on(5, 30), :withdrawn(on(6, 9)))
  not_open =
    each(permit("deck", on(5, 30), :decided(on(6, 9))), withdrawn, permit("deck", on(6, 10)))
  expect deck_report().remaining_wait(not_open) fails NotOpen {}

  backward = permit("deck", on(5, 30), :decided(on(5, 20)))
  expect deck_report().remaining_wait(backward) fails Problem.closed_before_filed
}

test "only an open case with a sound history can be given a likely date" {
  report = march_report()
  expect report.likely_date(permit("deck", on(3, 1), :decided(on(4, 10)))) fails NotOpen {}
  expect report.likely_date(permit("deck", on(7, 1))) fails NotOpen {}

  closed_early = permit("deck", on(3, 10), :decided(on(3, 5)))
  expect report.likely_date(closed_early) fails Problem.closed_before_filed

  backward = permit("deck", on(6, 10), :open, [Hold { from: on(9, 2), until: on(9, 1) }])
  expect report.likely_date(backward) fails Problem.hold_ends_before_it_starts
}

test "the first open case with a bad history is named by its position" {
  bad = permit("deck", on(5, 30), :open, [Hold { from: on(6, 4), until: on(6, 3) }])
  applications = [
    permit("deck", on(5, 30)),
    permit("deck", on(3, 10), :decided(on(3, 9))),
    permit("deck", on(5, 30)),
    bad,
    bad,
  ]
  expect open_cases_by_parts(deck_report(), applications, 50, each(1..=5)) fails BadHistory {
    index: 3,
    problem: :hold_ends_before_it_starts,
  }
}

test "a failure says what was wrong" {
  expect "{BadHistory { index: 3, problem: :closed_before_filed }}"
    == "the application at index 3 was refused, since it was decided or withdrawn before it was filed"
  expect "{Problem.hold_ends_before_it_starts}" == "one of its holds ends before it starts"
  expect "{Problem.hold_starts_before_filed}" == "one of its holds starts before it was filed"
  expect "{BadHistory { index: 1, problem: :hold_starts_before_filed }}"
    == "the application at index 1 was refused, since one of its holds starts before it was filed"
  expect "{NotOpen {}}" == "the application wasn't open on the report's date"
}
