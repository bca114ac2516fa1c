// Laws that take several of the package's calls. This file is only here for its proofs.

import time { Date }
import ./permit_waits { Age, Application, Caseload, Curve, Percent, Report, Tally, Wait, estimate }
import ./src/curve
import ./src/history { waits_in }
import ./src/kaplan_meier { is_percentile, is_remaining_wait, is_share }

pub proof fn typical_wait_is_the_median(
  applications: [Application],
  as_of: Date,
  permit_type: Str,
) {
  claim if estimate(applications, as_of) returns report {
    is_percentile(waits_in(applications, permit_type, as_of), 50, report.typical_wait(permit_type))
  }
}

pub proof fn remaining_wait_is_from_its_own_type(
  applications: [Application],
  as_of: Date,
  asked: Application,
  percent: Percent,
) {
  claim if estimate(applications, as_of) returns report
      and report.remaining_wait(asked, percent) returns answer {
    is_remaining_wait(
      waits_in(applications, asked.permit_type, as_of),
      asked.age_on(as_of.day_number()),
      percent,
      answer,
    )
  }
}

// Adding applications one at a time, and carrying on past those that are refused, gives a report on
// the sound ones.
pub fn report_one_at_a_time(applications: [Application], as_of: Date) -> Report {
  claim result.as_of == as_of and result.describes(applications)

  var caseload = Caseload.new(as_of)
  for at, application in applications {
    invariant caseload.date() == as_of and caseload.holds(applications[..at])

    caseload.add(application) catch _ { continue }
  }

  caseload.report()
}

pub fn curve_of_own_waits(waits: [Wait]) -> Curve {
  claim result.describes(waits)

  Curve.of(Tally.of(waits))
}

pub proof fn curve_gives_exact_answers(
  made: Curve,
  waits: [Wait],
  age: Age,
  day: Int,
  percent: Percent,
) {
  require made.describes(waits)

  claim is_percentile(waits, 50, made.median())
  claim is_percentile(waits, percent, made.percentile(percent))
  claim is_remaining_wait(waits, age, percent, made.remaining(age, percent))
  claim is_share(waits, day, made.share_waiting(day))

  curve.percentiles_are_exact(made, waits, 50)
  curve.percentiles_are_exact(made, waits, percent)
  curve.remaining_waits_are_exact(made, waits, age, percent, made.remaining(age, percent))
  curve.shares_are_right(made, waits, day)
}
