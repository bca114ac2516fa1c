// Estimates how long permits take, counting unfinished applications so that slow cases don't vanish
// from the figures.
//
// Start with `estimate` or `estimate_period`, or with a Caseload if the applications arrive one at
// a time. If you already have each case's age, use `Curve.of(Tally.of(waits))`.

pub module

// Most claims cover only the calls that return, so these prove that no input makes one panic or
// hang.
must not panic
must terminate

part src/reading, src/open_cases, src/terms, src/proofs/permit_waits

import parallel
import time { Date }
import ./src/backlog
import ./src/case_store { CaseStore }
import ./src/cases { Cases, cases_in, cases_join, one_case_each_at_most }
import ./src/curve
import ./src/days
import ./src/history
import ./src/holds
import ./src/kaplan_meier { is_percentile, is_remaining_wait, no_cases_give_no_answer }
import ./src/names { Shortcuts }
import ./src/steps
import ./src/tally
import ./src/wait

pub type Application = history.Application
pub type Outcome = history.Outcome
pub type Hold = holds.Hold
pub type Problem = history.Problem
pub type Age = wait.Age
pub type Wait = wait.Wait
pub type Carried = wait.Carried
pub type Tally = tally.Tally
pub type Curve = curve.Curve
pub type Percent = steps.Percent
pub type Backlog = backlog.Backlog

// Making a report

// Estimates the waits as they stood at the end of the day `as_of`. A long list is read on several
// cores.
pub fn estimate(applications: [Application], as_of: Date) -> Report fails BadHistory {
  claim fails == applications.any(application => application.runs_backward())
  claim if fails bad { is_first_bad(applications, bad.index, bad.problem) }
  claim if succeeds {
    result.since is none and result.as_of == as_of and result.describes(applications)
  }

  estimate_in_parts(applications, none, as_of, usual_part_size)
}

// The same for the days from `since` through `as_of`. Pass the older applications too, since one
// that was still with the office counts from the age that it had on the first day. But one that
// grew no older in the period, and wasn't decided in it, counts only in the backlog.
pub fn estimate_period(applications: [Application], since: Date, as_of: Date) -> Report
    fails BadPeriod | BadHistory {
  claim fails == (since > as_of or applications.any(application => application.runs_backward()))
  claim (fails BadPeriod) == (since > as_of)
  claim if fails BadHistory(bad) { is_first_bad(applications, bad.index, bad.problem) }
  claim if succeeds {
    result.since == since and result.as_of == as_of and result.describes(applications)
  }

  if since > as_of { fail BadPeriod { since, as_of } }
  estimate_in_parts(applications, since, as_of, usual_part_size)
}

// Asking a report

// A curve for each permit type, in the order in which the types were first seen.
pub type Report {
  pub readonly since: Date?,  // The period's first day, or none if there's no period.
  pub readonly as_of: Date,
  pub readonly curves: Map<Text, Curve>,
  backlogs: Map<Text, Backlog>,
  shortcuts: Shortcuts,
}

// The median wait for a permit type, in days. Returns none if too few of its cases have finished to
// reach one before an unseen age, or if it has no cases at all.
pub fn Report.typical_wait(self, permit_type: Str) -> Age? {
  claim every applications: List<Application> {
    if @describes(applications) {
      cases = cases_in(applications, permit_type, @since, @as_of)
      is_percentile(cases.filed, cases.carried, 50, result)
    }
  } by {
    counted = cases_in(applications, permit_type, @since, @as_of)
    if @curves.get(permit_type) is some(found) {
      curve.percentiles_are_exact(found, counted.filed, counted.carried, 50)
    }
  }

  (try @curves.get(permit_type)).median()
}

// The likely further wait of an open application, counted from the report's date: the days within
// which half of the cases of its type that have waited as long are decided, or another percentage
// of them. Time on hold comes on top. Returns none if too few such cases have finished to say.
pub fn Report.remaining_wait(self, application: Application, percent: Percent = 50) -> Int?
    fails Problem | NotOpen {
  spec today = @as_of.day_number()

  claim fails == (application.runs_backward() or not application.is_open_at(today))
  claim (fails NotOpen) == (not application.runs_backward() and not application.is_open_at(today))
  claim if fails Problem(problem) { application.has_problem(problem) }
  claim if succeeds {
    @is_outlook(application.permit_type, application.age_on(today), percent, result)
  }

  so_far = application.wait(@as_of) else fail NotOpen {}
  if not application.is_open_on(@as_of) { fail NotOpen {} }
  @remaining(application.permit_type, so_far.age(), percent)
}

// The likely date of an open application's decision: the day on which its `remaining_wait` runs
// out. The wait doesn't run during the application's holds, including those after the report's
// date. Returns none if there's no remaining wait, or if it wouldn't have run out by 9999-12-31, as
// when it meets a hold that has no end.
//
// The percentage holds only if no further hold comes. Where holds are common, most cases can miss
// the date.
pub fn Report.likely_date(self, application: Application, percent: Percent = 50) -> Date?
    fails Problem | NotOpen {
  spec today = @as_of.day_number()

  claim fails == (application.runs_backward() or not application.is_open_at(today))
  claim (fails NotOpen) == (not application.runs_backward() and not application.is_open_at(today))
  claim if fails Problem(problem) { application.has_problem(problem) }
  claim if succeeds and result is some(date) { date > @as_of }
  claim if succeeds and @remaining_wait(application, percent) returns to_go {
    application.runs_out_on(today, to_go, result)
  }

  remaining = try @remaining_wait(application, percent)
  holds.after_unheld_days(application.holds, days.day_number(@as_of), remaining)
}

// An application that was open on a report's date, by its position in the list.
pub data OpenCase { index: Int, remaining: Int? }

// The `remaining_wait` of every application that was open on the report's date, in the list's
// order. A long list is searched on several cores. Only the open applications' histories are
// checked.
pub fn Report.remaining_waits(
  self,
  applications: [Application],
  percent: Percent = 50,
) -> List<OpenCase> fails BadHistory {
  claim fails == applications.any(application => @refuses(application))
  claim if fails bad { @refuses_first(applications, bad.index, bad.problem) }
  claim if succeeds { @lists_open_cases(applications, 0, percent, result) }

  @remaining_waits_in_parts(applications, percent, usual_part_size)
}

// A permit type's five counts for the period. Returns none if it has no cases in the period, or if
// the report has no period.
pub fn Report.backlog(self, permit_type: Str) -> Backlog? { @backlogs.get(permit_type) }

// One application at a time

// The waits of each permit type. It keeps four bytes for each application, or 16 for one that's
// carried into a period.
pub type Caseload { since: Date?, as_of: Date, stores: Map<Text, CaseStore>, shortcuts: Shortcuts }
  claim runs_forward(@since, @as_of)
  claim every _, store in @stores { store.cases().size() > 0 }

pub fn Caseload.new(as_of: Date) -> Caseload {
  claim result.since is none and result.as_of == as_of and result.holds([])

  Caseload.empty(none, as_of)
}

// A caseload for the days from `since` through `as_of`.
pub fn Caseload.for_period(since: Date, as_of: Date) -> Caseload fails BadPeriod {
  claim fails == (since > as_of)
  claim if succeeds {
    result.since == since and result.as_of == as_of and result.holds([])
  }

  if since > as_of { fail BadPeriod { since, as_of } }
  Caseload.empty(since, as_of)
}

// Adds an application, whether or not it has finished. One that was filed after the caseload's date
// didn't exist yet, and is left out. So is one that was closed before its period.
pub fn Caseload.add(edit self, application: Application) fails Problem {
  claim fails == application.runs_backward()
  claim if fails problem {
    application.has_problem(problem) and identical(self, old self)
  }

  claim @since == old @since and @as_of == old @as_of
  claim if succeeds { @has_gained(old self, application) }

  if application.wait(@as_of) is some(added) { @push(application, added, @since) }
}

// The pending and decided counts behind a permit type's curve, or none if it has no cases. They're
// empty if all of its cases are stalled.
pub fn Caseload.tally(self, permit_type: Str) -> Tally? {
  spec cases = @cases_of(permit_type)

  claim (result is none) == (cases.size() == 0)
  claim if result is some(counted) { counted.counts_with(cases.filed, cases.carried) }

  (try @stores.get(permit_type)).tally()
}

// A report on the applications so far. More can be added afterward.
pub fn Caseload.report(self) -> Report {
  claim result.since == @since and result.as_of == @as_of
  claim every name: Text { result.has_figures_of(name, @cases_of(name)) }

  Report.of(self)
}

// Failures

// Says which application was refused, by its position in the list, and why.
pub data BadHistory { index: Int, problem: Problem }

BadHistory is Shown {
  fn text(self) -> Text {
    "the application at index {@index} was refused, since {@problem}"
  }
}

// A period's first day was after the report's date.
pub data BadPeriod { since: Date, as_of: Date }

BadPeriod is Shown {
  fn text(self) -> Text {
    "the period's first day, {@since}, is after the report's date, {@as_of}"
  }
}

// A remaining wait was asked for an application that was closed, or not yet filed, on the report's
// date.
pub data NotOpen {}

NotOpen is Shown {
  fn text(self) -> Text { "the application wasn't open on the report's date" }
}
