// The lemmas behind the laws in proved.stet.

part of proved

proof fn each_case_has_a_wait(
  applications: [Application],
  permit_type: Text,
  as_of: Date,
  age: Age,
) {
  require every application in applications { not application.runs_backward() }

  spec filed = applications.filter(
    application => application.permit_type == permit_type and application.filed <= as_of
  )
  spec waits = cases_in(applications, permit_type, none, as_of).filed
  claim waits.size == filed.size
  claim pending_at(waits, age)
    == filed.count(application => application.age_on(as_of.day_number()) >= age)

  if applications.size > 0 {
    each_case_has_a_wait(applications[..applications.size - 1], permit_type, as_of, age)
  }
}

proof fn last_case_adds_its_counts(
  applications: [Application],
  name: Text,
  since: Date,
  as_of: Date,
  age: Age,
) {
  require applications.size > 0

  spec all = cases_in(applications, name, since, as_of)
  spec rest = cases_in(applications[..applications.size - 1], name, since, as_of)
  spec last = cases_in([applications[applications.size - 1]], name, since, as_of)
  claim pending_with(all.filed, all.carried, age)
    == pending_with(rest.filed, rest.carried, age) + pending_with(last.filed, last.carried, age)
  claim decided_with(all.filed, all.carried, age)
    == decided_with(rest.filed, rest.carried, age) + decided_with(last.filed, last.carried, age)

  prove all == rest.plus(last)
}

proof fn one_case_counts_once(case: Application, name: Text, since: Date, as_of: Date, age: Age) {
  require since <= as_of, not case.runs_backward()

  spec counted = cases_in([case], name, since, as_of)
  claim pending_with(counted.filed, counted.carried, age) == Int(
    case.permit_type == name
      and not case.is_stalled(since, as_of)
      and had_age(case, since.day_number(), as_of.day_number(), age)
  )
  claim decided_with(counted.filed, counted.carried, age) == Int(
    case.permit_type == name
      and case.outcome is :decided(date)
      and since <= date <= as_of
      and case.age_on(date.day_number()) == age
  )

  no_age_is_skipped(case, since.day_number(), as_of.day_number(), age)
}

proof fn no_age_is_skipped(application: Application, first: DayNumber, last: DayNumber, age: Int) {
  require first <= last, not application.runs_backward()
  decreases last - first

  spec start = max(first, application.filed.day_number())
  claim had_age(application, first, last, age)
    == (start <= last
      and not application.is_closed_by(first - 1)
      and application.age_on(start) <= age <= application.age_on(last))

  if start < last {
    no_age_is_skipped(application, first, last - 1, age)

    // A case ages by at most a day a day.
    history.ages_never_fall(application, last - 1, last)
  }
}

// Whether these cases are the ones that were counted, for the backlog and for the curve.
spec fn add_up(cases: [Application], counted: Cases, since: Date, as_of: Date) -> Bool {
  Cases { filed, carried, withdrawn } = counted
  decided = filed.count(wait => wait.is_decided()) + carried.count(case => case.wait.is_decided())
  carried.size == cases.count(case => case.filed < since)
    and filed.size == cases.count(case => case.filed >= since)
    and decided == cases.count(case => case.outcome is :decided(date) and date <= as_of)
    and withdrawn == cases.count(case => case.outcome is :withdrawn(date) and date <= as_of)
    and cases.size == carried.size + filed.size
    and cases_with(filed, carried) == cases.count(case => not case.is_stalled(since, as_of))
    and cases.size == decided + withdrawn + cases.count(case => case.is_open_at(as_of.day_number()))
}

spec fn are_accounted_for(
  applications: [Application],
  name: Str,
  since: Date,
  as_of: Date,
) -> Bool {
  add_up(
    with_office(applications, name, since, as_of),
    cases_in(applications, name, since, as_of),
    since,
    as_of,
  )
}

proof fn each_case_is_accounted_for(
  applications: [Application],
  name: Text,
  since: Date,
  as_of: Date,
) {
  require since <= as_of, every application in applications { not application.runs_backward() }

  claim are_accounted_for(applications, name, since, as_of)

  if applications.last() is some(last) {
    rest = applications[..applications.size - 1]
    each_case_is_accounted_for(rest, name, since, as_of)
    one_case_is_accounted_for(last, name, since, as_of)
    accounts_join(rest, [last], name, since, as_of)
  }
}

proof fn one_case_is_accounted_for(application: Application, name: Text, since: Date, as_of: Date) {
  require since <= as_of, not application.runs_backward()

  claim are_accounted_for([application], name, since, as_of)
}

proof fn accounts_join(a: [Application], b: [Application], name: Text, since: Date, as_of: Date) {
  require are_accounted_for(a, name, since, as_of), are_accounted_for(b, name, since, as_of)

  claim are_accounted_for(a + b, name, since, as_of)

  cases_join(a, b, name, since, as_of)
  sums_join(
    with_office(a, name, since, as_of),
    with_office(b, name, since, as_of),
    cases_in(a, name, since, as_of),
    cases_in(b, name, since, as_of),
    since,
    as_of,
  )
}

proof fn sums_join(
  a: [Application],
  b: [Application],
  in_a: Cases,
  in_b: Cases,
  since: Date,
  as_of: Date,
) {
  require add_up(a, in_a, since, as_of), add_up(b, in_b, since, as_of)

  claim add_up(a + b, in_a.plus(in_b), since, as_of)
}

proof fn curve_is_of_the_others(
  report: Report,
  before: [Application],
  stalled: Application,
  after: [Application],
  name: Text,
  since: Date,
) {
  require report.since == since, report.describes(before + [stalled] + after)
  require stalled.is_stalled(since, report.as_of)

  spec as_of = report.as_of
  spec counted = cases_in(before + after, name, since, as_of)
  claim if report.curves.get(name) is some(made) {
    made.describes_with(counted.filed, counted.carried)
  } else {
    counted.filed.is_empty() and counted.carried.is_empty()
  }

  cases_join(before, after, name, since, as_of)
  cases_join(before, [stalled], name, since, as_of)
  cases_join(before + [stalled], after, name, since, as_of)
  prove cases_in([stalled], name, since, as_of).filed.is_empty()
  prove cases_in(before + [stalled] + after, name, since, as_of).filed == counted.filed
  if report.curves.get(name) is some(made) {
    curve.stalled_case_is_ignored(
      made,
      counted.filed,
      cases_in(before, name, since, as_of).carried,
      cases_in([stalled], name, since, as_of).carried,
      cases_in(after, name, since, as_of).carried,
    )
  }
}

proof fn none_is_carried_in(
  applications: [Application],
  permit_type: Text,
  since: Date,
  as_of: Date,
) {
  require every application in applications { since <= application.filed }

  claim cases_in(applications, permit_type, since, as_of).carried.is_empty()
  claim cases_in(applications, permit_type, since, as_of).filed
    == cases_in(applications, permit_type, none, as_of).filed

  if applications.size > 0 {
    none_is_carried_in(applications[..applications.size - 1], permit_type, since, as_of)
  }
}

proof fn ages_are_in_order(application: Application) {
  claim every earlier: DayNumber, later: DayNumber {
    if application.filed.day_number() <= earlier <= later and not application.runs_backward() {
      application.age_on(earlier) <= application.age_on(later)
    }
  }
}

proof fn surer_waits_are_no_shorter(
  report: Report,
  applications: [Application],
  application: Application,
  lower: Percent,
  higher: Percent,
) {
  require report.describes(applications), lower <= higher

  claim if report.remaining_wait(application, higher) returns some(surer)
      and report.remaining_wait(application, lower) returns likely {
    likely is some(days) and days <= surer
  }
}

proof fn stays_run_out(
  application: Application,
  today: DayNumber,
  days: Int,
  likely: Date?,
  day: DayNumber,
) {
  require application.outcome is :open, not application.runs_backward()
  require application.filed.day_number() <= today <= day,
    application.runs_out_on(today, days, likely)

  claim (application.age_on(day) >= application.age_on(today) + days)
    == (likely is some(date) and date.day_number() <= day)

  ages_are_in_order(application)
}
