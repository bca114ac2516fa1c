// The package's laws, most of which take several of its calls. This file is only here for its
// proofs, and their lemmas are in src/proofs/.

part src/proofs/proved

import time { Date, DayNumber }
import ./permit_waits {
  Age, Application, Carried, Caseload, Curve, NotOpen, Percent, Problem, Report, Tally, Wait,
  estimate, estimate_period,
}
import ./src/cases { Cases, cases_in, cases_join }
import ./src/curve { answer_alike }
import ./src/history
import ./src/holds
import ./src/tally { cases_with, decided_with, pending_at, pending_with }
import ./src/kaplan_meier { are_decided, is_percentile, is_remaining_wait, is_share }

// What the answers are

pub proof fn typical_wait_is_the_median(
  applications: [Application],
  as_of: Date,
  permit_type: Str,
) {
  claim if estimate(applications, as_of) returns report
      and report.typical_wait(permit_type) returns answer {
    is_percentile(cases_in(applications, permit_type, none, as_of).filed, [], 50, answer)
  }
}

pub proof fn remaining_wait_is_from_its_own_type(
  applications: [Application],
  as_of: Date,
  asked: Application,
  percent: Percent,
) {
  claim if estimate(applications, as_of) returns report
      and report.remaining_wait(asked, percent) returns answer {
    is_remaining_wait(
      cases_in(applications, asked.permit_type, none, as_of).filed,
      [],
      asked.age_on(as_of.day_number()),
      percent,
      answer,
    )
  }
}

// Adding applications one at a time, and carrying on past those that are refused, gives a report on
// the sound ones.
pub fn report_one_at_a_time(applications: [Application], as_of: Date) -> Report {
  claim result.since is none and result.as_of == as_of and result.describes(applications)

  var caseload = Caseload.new(as_of)
  for at, application in applications {
    invariant caseload.first_day() is none
      and caseload.date() == as_of
      and caseload.holds(applications[..at])

    caseload.add(application) catch _ { continue }
  }

  caseload.report()
}

pub fn period_one_at_a_time(applications: [Application], since: Date, as_of: Date) -> Report {
  claim fails == (since > as_of)
  claim if succeeds {
    result.since == since and result.as_of == as_of and result.describes(applications)
  }

  var caseload = Caseload.for_period(since, as_of)
  for at, application in applications {
    invariant caseload.first_day() == since
      and caseload.date() == as_of
      and caseload.holds(applications[..at])

    caseload.add(application) catch _ { continue }
  }

  caseload.report()
}

pub fn curve_of_own_waits(waits: [Wait]) -> Curve {
  claim result.describes(waits)

  Curve.of(Tally.of(waits))
}

pub proof fn curve_gives_exact_answers(
  made: Curve,
  waits: [Wait],
  carried: [Carried],
  age: Age,
  day: Int,
  percent: Percent,
) {
  require made.describes_with(waits, carried)

  claim is_percentile(waits, carried, 50, made.median())
  claim is_percentile(waits, carried, percent, made.percentile(percent))
  claim is_remaining_wait(waits, carried, age, percent, made.remaining(age, percent))
  claim is_share(waits, carried, day, made.share_waiting(day))

  curve.percentiles_are_exact(made, waits, carried, 50)
  curve.remaining_waits_are_exact(made, waits, carried, age, percent, made.remaining(age, percent))
  curve.shares_are_right(made, waits, carried, day)
}

// Harms that must never happen, worded without the rules that prevent them

// The share that's still waiting never rises, and has no gap before a day on which it's known.
pub proof fn never_rises(made: Curve, earlier: Int, later: Int) {
  require earlier <= later

  claim if made.share_waiting(later) is some(after) {
    made.share_waiting(earlier) is some(before) and after <= before
  }

  curve.heights_keep_order(made, earlier, later)
}

// A case that's still open is in its type's curve, and pending at every age that it has reached.
pub proof fn no_slow_case_vanishes(
  report: Report,
  applications: [Application],
  permit_type: Text,
  age: Age,
) {
  require report.since is none,
    report.describes(applications),
    every application in applications { not application.runs_backward() }

  spec filed = applications.filter(
    application => application.permit_type == permit_type and application.filed <= report.as_of
  )
  spec waits = cases_in(applications, permit_type, none, report.as_of).filed
  claim (report.curves.get(permit_type)?.cases else 0) == filed.size
  claim pending_at(waits, age)
    == filed.count(application => application.age_on(report.as_of.day_number()) >= age)

  each_case_has_a_wait(applications, permit_type, report.as_of, age)
}

// The office is never said to be quicker than the records show.
pub proof fn most_cases_never_outlast_the_median(made: Curve, waits: [Wait]) {
  require made.describes(waits)

  claim if made.median() is some(median) {
    2 * waits.count(wait => wait.age() > median or wait.age() == median and not wait.is_decided())
      <= waits.size
  }

  curve.percentiles_are_exact(made, waits, [], 50)
  if made.median() is some(median) {
    kaplan_meier.percent_lies_between_known_shares(waits, -1, median, 50)
  }
}

// Nor is it said to be slower, and a median that the records show is never held back.
pub proof fn half_decided_gives_a_median(made: Curve, waits: [Wait], day: Age) {
  require made.describes(waits), not waits.is_empty()

  claim if 2 * waits.count(wait => wait.is_decided() and wait.age() <= day) >= waits.size {
    made.median() is some(median) and median <= day
  }

  curve.percentiles_are_exact(made, waits, [], 50)
  kaplan_meier.unseen_ages_need_a_period(waits, 0, day, 50, made.median())
  kaplan_meier.percent_lies_between_known_shares(waits, -1, day, 50)
}

// An applicant is never told a wait that too many of the cases that got as far went on to outlast.
pub proof fn remaining_wait_is_never_too_hopeful(
  made: Curve,
  waits: [Wait],
  age: Age,
  percent: Percent,
) {
  require made.describes(waits)

  spec older = waits.count(wait => wait.age() > age)
  claim if made.remaining(age, percent) is some(days) {
    end = age + days
    outlasted = waits.count(wait => wait.age() > end or wait.age() == end and not wait.is_decided())
    days >= 1 and older > 0 and 100 * outlasted <= (100 - percent) * older
  }

  answer = made.remaining(age, percent)
  curve.remaining_waits_are_exact(made, waits, [], age, percent, answer)
  if answer is some(days) {
    kaplan_meier.percent_lies_between_known_shares(waits, age, age + days, percent)
  }
}

// Nor is one told a longer wait than those cases show, or left with none when they show one.
pub proof fn enough_decided_gives_a_remaining_wait(
  made: Curve,
  waits: [Wait],
  age: Age,
  day: Age,
  percent: Percent,
) {
  require made.describes(waits), age < day

  spec older = waits.count(wait => wait.age() > age)
  spec decided = waits.count(wait => wait.is_decided() and age < wait.age() <= day)
  claim if older > 0 and 100 * decided >= percent * older {
    made.remaining(age, percent) is some(days) and age + days <= day
  }

  curve.remaining_waits_are_exact(made, waits, [], age, percent, made.remaining(age, percent))
  kaplan_meier.unseen_ages_need_a_period(waits, age, day, percent, made.remaining(age, percent))
  kaplan_meier.percent_lies_between_known_shares(waits, age, day, percent)
}

// Listing a hold twice, or the holds in another order, takes no more days off.
pub proof fn repeated_holds_change_nothing(a: Application, b: Application, as_of: Date) {
  require a.filed == b.filed, a.outcome == b.outcome
  require every hold in a.holds { b.holds.has(hold) }, every hold in b.holds { a.holds.has(hold) }

  claim if a.wait(as_of) returns first and b.wait(as_of) returns second { first == second }

  holds.same_holds_count_alike(
    a.holds,
    b.holds,
    a.filed.day_number(),
    a.last_seen(as_of.day_number()),
  )
}

// However its holds lie, a case is never younger in a later report, and ages by at most a day a
// day.
pub proof fn cases_never_get_younger(application: Application, earlier: Date, later: Date) {
  require earlier <= later

  claim if application.wait(earlier) returns some(before)
      and application.wait(later) returns after {
    after is some(wait)
      and 0 <= wait.age() - before.age() <= later.day_number() - earlier.day_number()
  }
}

// No wait, and no share above 0, reaches an age at which the tally shows nobody pending.
pub proof fn nothing_crosses_an_unseen_age(
  made: Curve,
  counts: Tally,
  unseen: Age,
  age: Age,
  percent: Percent,
) {
  require made.follows(counts), (counts.pending.get(unseen) else 0) == 0

  claim if made.percentile(percent) is some(days) { days < unseen }
  claim if made.remaining(age, percent) is some(days) {
    days >= 1 and not (age < unseen <= age + days)
  }

  claim if age >= unseen and made.share_waiting(age) is some(share) { share == 0.0 }
}

// The rules for periods

// Whether a case had this age on one of the days first..=last when it was with the office.
spec fn had_age(application: Application, first: DayNumber, last: DayNumber, age: Int) -> Bool {
  any day in first..=last {
    application.filed.day_number() <= day
      and not application.is_closed_by(day - 1)
      and application.age_on(day) == age
  }
}

// Unless it's stalled, a case is pending once at each age that it had in the period, and at no
// other. A decision in the period counts once, at the case's last age.
pub proof fn period_counts_each_age_once(
  applications: [Application],
  permit_type: Text,
  since: Date,
  as_of: Date,
  age: Age,
) {
  require since <= as_of, every application in applications { not application.runs_backward() }

  spec counted = cases_in(applications, permit_type, since, as_of)
  claim pending_with(counted.filed, counted.carried, age) == applications.count(case => {
    case.permit_type == permit_type
      and not case.is_stalled(since, as_of)
      and had_age(case, since.day_number(), as_of.day_number(), age)
  })

  claim decided_with(counted.filed, counted.carried, age) == applications.count(case => {
    case.permit_type == permit_type
      and case.outcome is :decided(date)
      and since <= date <= as_of
      and case.age_on(date.day_number()) == age
  })

  if applications.last() is some(last) {
    rest = applications[..applications.size - 1]
    period_counts_each_age_once(rest, permit_type, since, as_of, age)
    last_case_adds_its_counts(applications, permit_type, since, as_of, age)
    one_case_counts_once(last, permit_type, since, as_of, age)
  }
}

// Each of a backlog's counts is what the dates show, and as many cases are accounted for as came
// in. The curve has all but the stalled ones.
pub proof fn backlog_matches_the_dates(
  report: Report,
  applications: [Application],
  permit_type: Text,
  since: Date,
) {
  require report.since == since, since <= report.as_of, report.describes(applications)
  require every application in applications { not application.runs_backward() }

  spec as_of = report.as_of
  spec cases = with_office(applications, permit_type, since, as_of)
  claim (report.backlog(permit_type) is none) == cases.is_empty()
  claim (report.curves.get(permit_type)?.cases else 0)
    == cases.count(case => not case.is_stalled(since, as_of))
  claim if report.backlog(permit_type) is some(backlog) {
    backlog.carried_in == cases.count(case => case.filed < since)
      and backlog.filed == cases.count(case => case.filed >= since)
      and backlog.decided == cases.count(case => case.outcome is :decided(date) and date <= as_of)
      and backlog.withdrawn
        == cases.count(case => case.outcome is :withdrawn(date) and date <= as_of)
      and backlog.still_open == cases.count(case => case.is_open_at(as_of.day_number()))
      and backlog.carried_in + backlog.filed
        == backlog.decided + backlog.withdrawn + backlog.still_open
  }

  each_case_is_accounted_for(applications, permit_type, since, as_of)
}

spec fn with_office(
  applications: [Application],
  permit_type: Str,
  since: Date,
  as_of: Date,
) -> [Application] {
  applications.filter(case => {
    case.permit_type == permit_type
      and case.filed <= as_of
      and not case.is_closed_by(since.day_number() - 1)
  })
}

// A period that begins on or before the earliest filing gives the same answers as no period.
pub proof fn early_period_changes_nothing(
  period: Report,
  whole: Report,
  applications: [Application],
  since: Date,
  permit_type: Text,
  age: Age,
  day: Int,
  percent: Percent,
) {
  require period.since == since, whole.since is none, period.as_of == whole.as_of
  require period.describes(applications), whole.describes(applications)
  require every application in applications { since <= application.filed }

  claim period.curves.has(permit_type) == whole.curves.has(permit_type)
  claim if period.curves.get(permit_type) is some(a) and whole.curves.get(permit_type) is some(b) {
    answer_alike(a, b, age, day, percent)
  }

  none_is_carried_in(applications, permit_type, since, whole.as_of)
  if period.curves.get(permit_type) is some(a) and whole.curves.get(permit_type) is some(b) {
    curve.same_cases_answer_alike(
      a,
      b,
      cases_in(applications, permit_type, none, whole.as_of).filed,
      [],
      age,
      day,
      percent,
    )
  }
}

// An abandoned case never looks like a slowdown. Wherever it is in the list, every type has the
// same shares and waits as it would without it.
pub proof fn stalled_case_changes_nothing(
  with_it: Report,
  without: Report,
  before: [Application],
  stalled: Application,
  after: [Application],
  since: Date,
  permit_type: Text,
  age: Age,
  day: Int,
  percent: Percent,
) {
  require with_it.since == since, without.since == since, since <= with_it.as_of == without.as_of
  require with_it.describes(before + [stalled] + after), without.describes(before + after)
  require stalled.is_stalled(since, with_it.as_of)

  claim if without.curves.get(permit_type) is some(b) {
    with_it.curves.get(permit_type) is some(a) and answer_alike(a, b, age, day, percent)
  } else {
    (with_it.curves.get(permit_type)?.cases else 0) == 0
  }

  as_of = with_it.as_of
  counted = cases_in(before + after, permit_type, since, as_of)
  curve_is_of_the_others(with_it, before, stalled, after, permit_type, since)
  if with_it.curves.get(permit_type) is some(a) and without.curves.get(permit_type) is some(b) {
    curve.same_cases_answer_alike(a, b, counted.filed, counted.carried, age, day, percent)
  }
}

// The rules for likely dates

// An applicant who asks again on any later day finds that the wait has run out just when the likely
// date has come. So no date is too hopeful, and none is held back.
pub proof fn wait_runs_out_on_the_likely_date(
  report: Report,
  application: Application,
  percent: Percent,
  later: Date,
) {
  require application.outcome is :open, report.as_of <= later

  claim if report.remaining_wait(application, percent) returns some(days)
      and report.likely_date(application, percent) returns likely
      and application.wait(report.as_of) returns some(before)
      and application.wait(later) returns some(after) {
    (after.age() >= before.age() + days) == (likely is some(date) and date <= later)
      and if likely == later { after.age() == before.age() + days }
  }

  prove every days: Int, likely: Date? {
    (today, day) = (report.as_of.day_number(), later.day_number())
    if application.is_open_at(today)
        and not application.runs_backward()
        and application.runs_out_on(today, days, likely) {
      (application.age_on(day) >= application.age_on(today) + days)
        == (likely is some(date) and date <= later)
    }
  } by {
    stays_run_out(application, report.as_of.day_number(), days, likely, later.day_number())
  }
}

// A higher percentage never gives an earlier date, or a date where a lower one gives none.
pub proof fn surer_dates_are_no_earlier(
  report: Report,
  applications: [Application],
  application: Application,
  lower: Percent,
  higher: Percent,
) {
  require report.describes(applications), lower <= higher

  claim if report.likely_date(application, higher) returns some(surer)
      and report.likely_date(application, lower) returns likely {
    likely is some(date) and date <= surer
  }

  ages_are_in_order(Application { ..application, outcome: :open })
  surer_waits_are_no_shorter(report, applications, application, lower, higher)
}

pub proof fn later_close_changes_no_date(
  report: Report,
  applications: [Application],
  open: Application,
  closed: Application,
  percent: Percent,
) {
  require report.describes(applications), open == Application { ..closed, outcome: :open }

  claim if report.likely_date(closed, percent) returns first
      and report.likely_date(open, percent) returns second {
    first == second
  }
}

pub proof fn dates_fail_as_waits_do(
  report: Report,
  application: Application,
  percent: Percent,
  problem: Problem,
) {
  claim (report.likely_date(application, percent) fails NotOpen)
    == (report.remaining_wait(application, percent) fails NotOpen)
  claim (report.likely_date(application, percent) fails Problem(named) and named == problem)
    == (report.remaining_wait(application, percent) fails Problem(named) and named == problem)
}
