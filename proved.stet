// Laws that take several of the package's calls. This file is only here for its proofs.

import time { Date }
import ./permit_waits { Age, Application, Caseload, Curve, Percent, Report, Tally, Wait, estimate }
import ./src/curve
import ./src/history { waits_in }
import ./src/holds
import ./src/tally { pending_at }
import ./src/kaplan_meier { are_decided, is_percentile, is_remaining_wait, is_share }

pub proof fn typical_wait_is_the_median(
  applications: [Application],
  as_of: Date,
  permit_type: Str,
) {
  claim if estimate(applications, as_of) returns report
      and report.typical_wait(permit_type) returns answer {
    is_percentile(waits_in(applications, permit_type, none, as_of), [], 50, answer)
  }
}

pub proof fn remaining_wait_is_from_its_own_type(
  applications: [Application],
  as_of: Date,
  asked: Application,
  percent: Percent,
) {
  claim if estimate(applications, as_of) returns report
      and report.remaining_wait(asked, percent) returns answer {
    is_remaining_wait(
      waits_in(applications, asked.permit_type, none, as_of),
      [],
      asked.age_on(as_of.day_number()),
      percent,
      answer,
    )
  }
}

// Adding applications one at a time, and carrying on past those that are refused, gives a report on
// the sound ones.
pub fn report_one_at_a_time(applications: [Application], as_of: Date) -> Report {
  claim result.since is none and result.as_of == as_of and result.describes(applications)

  var caseload = Caseload.new(as_of)
  for at, application in applications {
    invariant caseload.first_day() is none
      and caseload.date() == as_of
      and caseload.holds(applications[..at])

    caseload.add(application) catch _ { continue }
  }

  caseload.report()
}

pub fn curve_of_own_waits(waits: [Wait]) -> Curve {
  claim result.describes(waits)

  Curve.of(Tally.of(waits))
}

pub proof fn curve_gives_exact_answers(
  made: Curve,
  waits: [Wait],
  age: Age,
  day: Int,
  percent: Percent,
) {
  require made.describes(waits)

  claim is_percentile(waits, [], 50, made.median())
  claim is_percentile(waits, [], percent, made.percentile(percent))
  claim is_remaining_wait(waits, [], age, percent, made.remaining(age, percent))
  claim is_share(waits, [], day, made.share_waiting(day))

  curve.percentiles_are_exact(made, waits, [], 50)
  curve.remaining_waits_are_exact(made, waits, [], age, percent, made.remaining(age, percent))
  curve.shares_are_right(made, waits, [], day)
}

// The rest are harms that must never happen, worded without the rules that prevent them.

// A case that's still open is in its type's curve, and pending at every age that it has reached.
pub proof fn no_slow_case_vanishes(
  report: Report,
  applications: [Application],
  permit_type: Text,
  age: Age,
) {
  require report.since is none,
    report.describes(applications),
    every application in applications { not application.runs_backward() }

  spec filed = applications.filter(
    application => application.permit_type == permit_type and application.filed <= report.as_of
  )
  spec waits = waits_in(applications, permit_type, none, report.as_of)
  claim (report.curves.get(permit_type)?.cases else 0) == filed.size
  claim pending_at(waits, age)
    == filed.count(application => application.age_on(report.as_of.day_number()) >= age)

  each_case_has_a_wait(applications, permit_type, report.as_of, age)
}

proof fn each_case_has_a_wait(
  applications: [Application],
  permit_type: Text,
  as_of: Date,
  age: Age,
) {
  require every application in applications { not application.runs_backward() }

  spec filed = applications.filter(
    application => application.permit_type == permit_type and application.filed <= as_of
  )
  spec waits = waits_in(applications, permit_type, none, as_of)
  claim waits.size == filed.size
  claim pending_at(waits, age)
    == filed.count(application => application.age_on(as_of.day_number()) >= age)

  if applications.size > 0 {
    each_case_has_a_wait(applications[..applications.size - 1], permit_type, as_of, age)
  }
}

// The office is never said to be quicker than the records show.
pub proof fn most_cases_never_outlast_the_median(made: Curve, waits: [Wait]) {
  require made.describes(waits)

  claim if made.median() is some(median) {
    2 * waits.count(wait => wait.age() > median or wait.age() == median and not wait.is_decided())
      <= waits.size
  }

  curve.percentiles_are_exact(made, waits, [], 50)
  if made.median() is some(median) {
    kaplan_meier.unseen_ages_need_a_period(waits, 0, median, 50, median)
    kaplan_meier.percent_lies_between_known_shares(waits, -1, median, 50)
  }
}

// Nor is it said to be slower, and a median that the records show is never held back.
pub proof fn half_decided_gives_a_median(made: Curve, waits: [Wait], day: Age) {
  require made.describes(waits), not waits.is_empty()

  claim if 2 * waits.count(wait => wait.is_decided() and wait.age() <= day) >= waits.size {
    made.median() is some(median) and median <= day
  }

  curve.percentiles_are_exact(made, waits, [], 50)
  kaplan_meier.unseen_ages_need_a_period(waits, 0, day, 50, made.median())
  kaplan_meier.percent_lies_between_known_shares(waits, -1, day, 50)
}

// An applicant is never told a wait that too many of the cases that got as far went on to outlast.
pub proof fn remaining_wait_is_never_too_hopeful(
  made: Curve,
  waits: [Wait],
  age: Age,
  percent: Percent,
) {
  require made.describes(waits)

  spec older = waits.count(wait => wait.age() > age)
  claim if made.remaining(age, percent) is some(days) {
    end = age + days
    outlasted = waits.count(wait => wait.age() > end or wait.age() == end and not wait.is_decided())
    days >= 1 and older > 0 and 100 * outlasted <= (100 - percent) * older
  }

  answer = made.remaining(age, percent)
  curve.remaining_waits_are_exact(made, waits, [], age, percent, answer)
  if answer is some(days) {
    kaplan_meier.percent_lies_between_known_shares(waits, age, age + days, percent)
  }
}

// Nor is one told a longer wait than those cases show, or left with none when they show one.
pub proof fn enough_decided_gives_a_remaining_wait(
  made: Curve,
  waits: [Wait],
  age: Age,
  day: Age,
  percent: Percent,
) {
  require made.describes(waits), age < day

  spec older = waits.count(wait => wait.age() > age)
  spec decided = waits.count(wait => wait.is_decided() and age < wait.age() <= day)
  claim if older > 0 and 100 * decided >= percent * older {
    made.remaining(age, percent) is some(days) and age + days <= day
  }

  curve.remaining_waits_are_exact(made, waits, [], age, percent, made.remaining(age, percent))
  kaplan_meier.unseen_ages_need_a_period(waits, age, day, percent, made.remaining(age, percent))
  kaplan_meier.percent_lies_between_known_shares(waits, age, day, percent)
}

// Listing a hold twice, or the holds in another order, takes no more days off.
pub proof fn repeated_holds_change_nothing(a: Application, b: Application, as_of: Date) {
  require a.filed == b.filed, a.outcome == b.outcome
  require every hold in a.holds { b.holds.has(hold) }, every hold in b.holds { a.holds.has(hold) }

  claim if a.wait(as_of) returns first and b.wait(as_of) returns second { first == second }

  holds.same_holds_count_alike(
    a.holds,
    b.holds,
    a.filed.day_number(),
    a.last_seen(as_of.day_number()),
  )
}

// However its holds lie, a case is never younger in a later report, and ages by at most a day a
// day.
pub proof fn cases_never_get_younger(application: Application, earlier: Date, later: Date) {
  require earlier <= later

  claim if application.wait(earlier) returns some(before)
      and application.wait(later) returns after {
    after is some(wait)
      and 0 <= wait.age() - before.age() <= later.day_number() - earlier.day_number()
  }

  start = application.filed.day_number()
  (first, second) =
    (application.last_seen(earlier.day_number()), application.last_seen(later.day_number()))
  if start <= first <= second { range_list_join(start, first, second) }
}
