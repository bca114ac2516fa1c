// Answers that follow the rules, and that README.md warns of.

import ../permit_waits { estimate }
import ./helpers { june_report, on, permit }

test "in a period, a date at any percentage can rest on one decision" {
  asked = permit("deck", on(6, 30))
  applications = [permit("deck", on(6, 10), :decided(on(6, 12)))]
    + List.filled(3, permit("deck", on(3, 1)))
    + [asked]
  percent = each(50, 90, 99)
  expect june_report(applications).likely_date(asked, percent) == on(7, 2)
  expect estimate(applications, on(6, 30)).likely_date(asked, percent) is none
}

test "a close that's mistyped into the future leaves a case open" {
  report = estimate([permit("deck", on(3, 1), :decided(on(3, 31, 2062)))], on(6, 30))
  expect (report.curves["deck"].cases, report.curves["deck"].decided) == (1, 0)
  expect report.typical_wait("deck") is none
}

test "an application that's passed twice counts twice" {
  quick = permit("deck", on(3, 1), :decided(on(3, 6)))
  applications = [quick] + List.filled(2, permit("deck", on(3, 1)))
  expect estimate(applications, on(6, 30)).typical_wait("deck") is none

  report = estimate(applications + [quick], on(6, 30))
  expect (report.curves["deck"].cases, report.typical_wait("deck")) == (4, 5)
}
