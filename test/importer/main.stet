// A user's program that makes every call, and relies on the package's claims. test/importer.sh
// releases it in a project of its own.

must only panic explicitly

import permit_waits { Application, Caseload, Curve, Report, Tally, Wait }
import time { Date }

fn report_at_once(applications: [Application], as_of: Date) -> Report {
  claim if succeeds { result.describes(applications) }

  permit_waits.estimate(applications, as_of)
}

fn caseload_of(application: Application, as_of: Date) -> Caseload {
  claim if succeeds { result.holds([application]) }

  var caseload = Caseload.new(as_of)
  add_to(edit caseload, application)
  caseload
}

fn add_to(edit caseload: Caseload, application: Application) {
  claim caseload.date() == (old caseload).date()
    and caseload.first_day() == (old caseload).first_day()
  claim if succeeds { caseload.has_gained(old caseload, application) }

  caseload.add(application)
}

fn report_on(caseload: Caseload) -> Report {
  claim every name: Text {
    (waits, carried) = (caseload.waits_of(name), caseload.carried_of(name))
    result.has_curve_with(name, waits, carried)
      and result.has_backlog(name, waits, carried, caseload.withdrawn_of(name))
  }

  caseload.report()
}

fn period_at_once(applications: [Application], since: Date, as_of: Date) -> Report {
  claim if succeeds { result.since == since and result.describes(applications) }

  permit_waits.estimate_period(applications, since, as_of)
}

fn curve_of(waits: [Wait]) -> Curve {
  claim result.describes(waits) and result.cases == waits.size

  Curve.of(Tally.of(waits))
}

fn share_of(curve: Curve, days: Int) -> F64? {
  claim if result is some(share) { 0.0 <= share <= 1.0 }

  curve.share_waiting(days)
}

fn date_for(report: Report, application: Application) -> Date? {
  claim if succeeds and result is some(date) { date > report.as_of }

  report.likely_date(application)
}

fn answers_are_right(today: Date) -> Bool {
  application = Application { permit_type: "deck", filed: today }
  report = report_at_once([application], today)
  caseload = caseload_of(application, today)
  curve = curve_of([Wait.decided(3), Wait.unfinished(5)])

  application.is_open_on(today)
    and (application.wait(today) is some(wait) and wait.age() == 0 and not wait.is_decided())
    and report.typical_wait("deck") is none
    and report.remaining_wait(application) is none
    and report.remaining_waits([application]).size == 1
    and date_for(report, application) is none
    and caseload.tally("deck") is not none
    and report_on(caseload).curves.size == 1
    and period_at_once([application], today, today).backlog("deck")?.still_open == 1
    and Caseload.for_period(today, today).report().since == today
    and (curve.median(), curve.percentile(25), curve.remaining(1)) == (3, 3, 2)
    and share_of(curve, 3) == 0.5
}

fn main() -> u8 {
  if answers_are_right(Date.from_day_number(20_000)) { 0 } else { 1 }
}
