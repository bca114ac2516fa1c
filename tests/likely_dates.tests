// The date on which an open case's remaining wait runs out.

import time { Date }
import ../permit_waits { Application, Hold, Outcome, Percent, estimate, report_by_parts }
import ../test/plain
import ./helpers { FewDays, any_application, june_report, march_report, on, permit, plus }

test "a likely date is the day on which the remaining wait runs out, if there is one" {
  expect march_report().likely_date(permit("deck", on(6, 10))) == on(7, 20)
  expect march_report().likely_date(permit("deck", on(6, 10)), 75) is none
  expect march_report().likely_date(permit("deck", on(3, 1))) is none
  expect march_report().likely_date(permit("fence", on(6, 10))) is none
}

test "a likely date takes a percentage, which is 50 if it's left out" {
  (older, newer) = (permit("deck", on(6, 25)), permit("deck", on(6, 30)))
  finished = [on(1, 15), on(1, 25), on(2, 4), on(2, 14)].map(
    date => permit("deck", on(1, 5), :decided(date))
  )
  report = estimate(finished + [older, newer], on(6, 30))
  (asked, dates) =
    each((older, (on(7, 5), on(7, 15), on(8, 4))), (newer, (on(7, 10), on(7, 20), on(8, 9))))

  expect report.likely_date(asked, 25) == dates.0
  expect report.likely_date(asked) == dates.1
  expect report.likely_date(asked, 90) == dates.2
}

test "a period's likely date is from the period's waits" {
  asked = permit("deck", on(6, 25))
  applications = List.filled(3, permit("deck", on(1, 5), :decided(on(1, 15))))
    + [permit("deck", on(5, 22), :decided(on(6, 21))), permit("deck", on(5, 27)), asked]
  expect estimate(applications, on(6, 30)).likely_date(asked) == on(7, 5)
  expect june_report(applications).likely_date(asked) == on(7, 25)
}

test "a likely date counts a leap day" {
  (first, second) = (permit("deck", on(1, 30, 2028)), permit("deck", on(1, 31, 2028)))
  finished = permit("deck", on(11, 1, 2027), :decided(on(12, 1, 2027)))
  report = estimate([finished, first, second], on(2, 20, 2028))
  expect report.likely_date(first) == on(2, 29, 2028)
  expect report.likely_date(second) == on(3, 1, 2028)
}

test "there's no likely date beyond the calendar's end" {
  (first, second) = (permit("deck", on(12, 1, 9999)), permit("deck", on(12, 2, 9999)))
  finished = permit("deck", on(10, 1, 9999), :decided(on(10, 31, 9999)))
  report = estimate([finished, first, second], on(12, 20, 9999))
  expect report.likely_date(first) == on(12, 31, 9999)
  expect report.remaining_wait(second) == 12
  expect report.likely_date(second) is none

  one_day = Hold { from: on(12, 30, 9999), until: on(12, 31, 9999) }
  expect report.likely_date(Application { ..first, holds: [one_day] }) is none
}

test "a close after the report's date makes no difference to a likely date" {
  outcome: Outcome = each(:open, :decided(on(7, 3)), :withdrawn(on(7, 3)))
  report = march_report()
  expect report.likely_date(permit("deck", on(6, 10), outcome)) == on(7, 20)

  // Nor does it cut a hold short.
  (until, expected): (Date?, Date?) = each((on(7, 6), on(7, 25)), (none, none))
  expect report.likely_date(permit("deck", on(6, 10), outcome, [Hold { from: on(7, 1), until }]))
    == expected
}

test "a case that's on hold has a later date, or none until the hold has an end" {
  (until, expected): (Date?, Date?) =
    each((on(6, 30), on(7, 20)), (on(7, 10), on(7, 30)), (none, none))
  held = permit("deck", on(6, 5), :open, [Hold { from: on(6, 25), until }])
  expect march_report().remaining_wait(held) == 20
  expect march_report().likely_date(held) == expected
}

test "a likely date is that of living through the remaining wait" (
  days: u8,
  period: FewDays?,
  percent: Percent,
) {
  applications = List.filled_by(30, _ => any_application("deck"))
  today = plus(on(1, 2, 2025), days % 60)
  report = report_by_parts(applications, period.map(length => plus(today, -length)), today, 9)
  for application in applications.filter(case => case.is_open_on(report.as_of)) {
    expect report.likely_date(application, percent)
      == plain.likely_date(application, report.as_of, report.remaining_wait(application, percent))
  }
}
