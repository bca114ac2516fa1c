// Estimates how long permits take, counting unfinished applications so that slow cases don't vanish
// from the figures.
//
// Start with `estimate` or `estimate_period`, or with a Caseload if the applications arrive one at
// a time. If you already have each case's age, use `Curve.of(Tally.of(waits))`.

pub module

// Most claims cover only the calls that return, so these prove that no input makes one panic or
// hang.
must not panic
must terminate

part src/proofs/permit_waits

import parallel
import time { Date }
import ./src/backlog
import ./src/case_store { CaseStore }
import ./src/cases { Cases, cases_in }
import ./src/curve
import ./src/days
import ./src/history
import ./src/holds
import ./src/kaplan_meier { is_percentile, is_remaining_wait, no_cases_give_no_answer }
import ./src/names { Shortcuts }
import ./src/steps
import ./src/tally
import ./src/wait

pub type Application = history.Application
pub type Outcome = history.Outcome
pub type Hold = holds.Hold
pub type Problem = history.Problem
pub type Age = wait.Age
pub type Wait = wait.Wait
pub type Carried = wait.Carried
pub type Tally = tally.Tally
pub type Curve = curve.Curve
pub type Percent = steps.Percent
pub type Backlog = backlog.Backlog

// Says which application was refused, by its position in the list, and why.
pub data BadHistory { index: Int, problem: Problem }

BadHistory is Shown {
  fn text(self) -> Text {
    "the application at index {@index} was refused, since {@problem}"
  }
}

spec fn is_first_bad(applications: [Application], index: Int, problem: Problem) -> Bool {
  0 <= index < applications.size
    and applications[index].has_problem(problem)
    and every i in 0..index { not applications[i].runs_backward() }
}

// A remaining wait was asked for an application that was closed, or not yet filed, on the report's
// date.
pub data NotOpen {}

NotOpen is Shown {
  fn text(self) -> Text { "the application wasn't open on the report's date" }
}

// A period's first day was after the report's date.
pub data BadPeriod { since: Date, as_of: Date }

BadPeriod is Shown {
  fn text(self) -> Text {
    "the period's first day, {@since}, is after the report's date, {@as_of}"
  }
}

spec fn runs_forward(since: Date?, as_of: Date) -> Bool {
  not (since is some(first_day) and first_day > as_of)
}

// Estimates the waits as they stood at the end of the day `as_of`. A long list is read on several
// cores.
pub fn estimate(applications: [Application], as_of: Date) -> Report fails BadHistory {
  claim fails == applications.any(application => application.runs_backward())
  claim if fails bad { is_first_bad(applications, bad.index, bad.problem) }
  claim if succeeds {
    result.since is none and result.as_of == as_of and result.describes(applications)
  }

  estimate_in_parts(applications, none, as_of, usual_part_size)
}

// The same for the days from `since` through `as_of`. Pass the older applications too, since one
// that was still with the office counts from the age that it had on the first day. But one that
// grew no older in the period, and wasn't decided in it, counts only in the backlog.
pub fn estimate_period(applications: [Application], since: Date, as_of: Date) -> Report
    fails BadPeriod | BadHistory {
  claim fails == (since > as_of or applications.any(application => application.runs_backward()))
  claim (fails BadPeriod) == (since > as_of)
  claim if fails BadHistory(bad) { is_first_bad(applications, bad.index, bad.problem) }
  claim if succeeds {
    result.since == since and result.as_of == as_of and result.describes(applications)
  }

  if since > as_of { fail BadPeriod { since, as_of } }
  estimate_in_parts(applications, since, as_of, usual_part_size)
}

// The applications that a core reads at a time. They take about a millisecond.
const usual_part_size = 32_768

fn estimate_in_parts(
  applications: [Application],
  since: Date?,
  as_of: Date,
  part_size: Size,
) -> Report fails BadHistory {
  require part_size > 0
  proved require runs_forward(since, as_of)

  claim fails == applications.any(application => application.runs_backward())
  claim if fails bad { is_first_bad(applications, bad.index, bad.problem) }
  claim if succeeds {
    result.since == since and result.as_of == as_of and result.describes(applications)
  }

  if applications.size <= part_size { return Caseload.of(applications, 0, since, as_of).report() }

  var whole = Caseload.empty(since, as_of)
  parts = read_parts(applications, since, as_of, part_size)
  prove parts.size * part_size >= applications.size
  for at, part in take parts {
    spec done = applications[..min(at * part_size, applications.size)]

    invariant whole.since == since and whole.as_of == as_of and whole.holds(done)

    spec both = applications[..min((at + 1) * part_size, applications.size)]
    prove both == done + applications.chunk_up_to(at, part_size)
    prove every name: Text {
      whole.cases_of(name).plus(part.cases_of(name)) == cases_in(both, name, since, as_of)
        and cases_in(both, name, since, as_of).size() <= both.size
    } by {
      one_case_each_at_most(both, name, since, as_of)
    }

    whole.append(part)
  }

  Report.of(whole, uses_cores: true)
}

// Adds the cases of a later part of the same list.
fn Caseload.append(edit self, take later: Caseload) {
  proved require every name: Text {
    @cases_of(name).plus(later.cases_of(name)).size() <= Size.max_items()
  }

  claim @since == old @since and @as_of == old @as_of
  claim every name: Text {
    @cases_of(name) == (old self).cases_of(name).plus((old later).cases_of(name))
  }

  spec added = later
  entries = (take later.stores).into_list()
  for at, (permit_type, store) in take entries {
    invariant every name: Text {
      @cases_of(name) == (old self).cases_of(name).plus(added.cases_among_first(at, name))
    }

    if edit @stores.get(permit_type) is some(earlier) {
      earlier.append(store)
    } else {
      @stores.put(permit_type, store)
    }
  }
}

// A type's cases, or no cases unless it's one of this many first types.
spec fn Caseload.cases_among_first(self, types: Int, permit_type: Str) -> Cases {
  if @stores.position(permit_type) is some(position) and position < types {
    @cases_of(permit_type)
  } else {
    Cases {}
  }
}

fn Report.of(caseload: Caseload, uses_cores: Bool = false) -> Report {
  claim result.since == caseload.since and result.as_of == caseload.as_of
  claim every name: Text { result.has_figures_of(name, caseload.cases_of(name)) }

  (since, as_of) = (caseload.since, caseload.as_of)
  stores = caseload.stores
  curves = if uses_cores {
    parallel.filled_by(stores.size, at => Curve.of(stores.value_at(at).tally()))
  } else {
    List.filled_by(stores.size, at => Curve.of(stores.value_at(at).tally()))
  }

  prove every at, made in curves {
    made.describes_with(stores.value_at(at).cases().filed, stores.value_at(at).cases().carried)
  }

  var report = Report { since, as_of, curves: Map(), backlogs: Map(), shortcuts: Shortcuts.new() }
  report.curves.reserve(curves.size)
  for at, made in take curves {
    invariant report.since == since and report.as_of == as_of
    invariant every name: Text {
      report.has_figures_of(name, caseload.cases_among_first(at, name))
    }

    permit_type = stores.key_at(at)
    if since is not none {
      report.backlogs[permit_type] = stores.value_at(at).backlog(made.decided)
    }

    report.curves[permit_type] = made
    report.shortcuts.remember(permit_type, at)
  }

  report
}

fn read_parts(
  applications: [Application],
  since: Date?,
  as_of: Date,
  part_size: Size,
) -> List<Caseload> fails BadHistory {
  require part_size > 0
  proved require runs_forward(since, as_of)

  claim fails == applications.any(application => application.runs_backward())
  claim if fails bad { is_first_bad(applications, bad.index, bad.problem) }
  claim if succeeds {
    result.size == applications.size.ceil_div(part_size) and every at, part in result {
      part.since == since
        and part.as_of == as_of
        and part.holds(applications.chunk_up_to(at, part_size))
    }
  }

  parallel.filled_by(
    applications.size.ceil_div(part_size),
    part => Caseload.of(applications.chunk_up_to(part, part_size), part * part_size, since, as_of),
  )
}

// The waits of each permit type. It keeps four bytes for each application, or 16 for one that's
// carried into a period.
pub type Caseload { since: Date?, as_of: Date, stores: Map<Text, CaseStore>, shortcuts: Shortcuts }
  claim runs_forward(@since, @as_of)
  claim every _, store in @stores { store.cases().size() > 0 }

pub fn Caseload.new(as_of: Date) -> Caseload {
  claim result.since is none and result.as_of == as_of and result.holds([])

  Caseload.empty(none, as_of)
}

// A caseload for the days from `since` through `as_of`.
pub fn Caseload.for_period(since: Date, as_of: Date) -> Caseload fails BadPeriod {
  claim fails == (since > as_of)
  claim if succeeds {
    result.since == since and result.as_of == as_of and result.holds([])
  }

  if since > as_of { fail BadPeriod { since, as_of } }
  Caseload.empty(since, as_of)
}

inline fn Caseload.empty(since: Date?, as_of: Date) -> Caseload {
  proved require runs_forward(since, as_of)

  Caseload { since, as_of, stores: Map(), shortcuts: Shortcuts.new() }
}

// Reads part of a list, which starts at `first_index` in the whole.
fn Caseload.of(
  applications: [Application],
  first_index: Size,
  since: Date?,
  as_of: Date,
) -> Caseload fails BadHistory {
  proved require runs_forward(since, as_of)

  // This call gets a copy of the loop with no tests for a period, which saves about 3%.
  if since is none { return read_part(applications, first_index, none, as_of) }
  read_part(applications, first_index, since, as_of)
}

inline fn read_part(
  applications: [Application],
  first_index: Size,
  since: Date?,
  as_of: Date,
) -> Caseload fails BadHistory {
  proved require runs_forward(since, as_of)

  claim fails == applications.any(application => application.runs_backward())
  claim if fails bad {
    is_first_bad(applications, bad.index - first_index, bad.problem)
  }

  claim if succeeds {
    result.since == since and result.as_of == as_of and result.holds(applications)
  }

  today = days.day_number(as_of)
  var caseload = Caseload.empty(since, as_of)
  for at, application in applications {
    invariant caseload.since == since
      and caseload.as_of == as_of
      and caseload.holds(applications[..at])
    invariant every i in 0..at { not applications[i].runs_backward() }

    history.prefetch_after(applications, at)
    found = history.wait_by(application, today) catch problem {
      fail BadHistory { index: first_index + at, problem }
    }

    if found is some(added) { caseload.push(application, added, since) }
  }

  caseload
}

// Adds an application, whether or not it has finished. One that was filed after the caseload's date
// didn't exist yet, and is left out. So is one that was closed before its period.
pub fn Caseload.add(edit self, application: Application) fails Problem {
  claim fails == application.runs_backward()
  claim if fails problem {
    application.has_problem(problem) and identical(self, old self)
  }

  claim @since == old @since and @as_of == old @as_of
  claim if succeeds { @has_gained(old self, application) }

  if application.wait(@as_of) is some(added) { @push(application, added, @since) }
}

// Adds an application, given its wait. `since` is always the caseload's own. It's passed in so that
// a caller with no period can give a constant none, which compiles away the tests for a period.
inline fn Caseload.push(edit self, application: Application, added: Wait, since: Date?) {
  proved require application.wait_on(@as_of.day_number()) == added and since == @since

  claim @has_gained(old self, application)

  if since is some(first_day) and history.is_closed_before(application, first_day) { return }

  is_withdrawn = since is not none and application.outcome is :withdrawn(date) and date <= @as_of
  position = @shortcuts.position_or_insert(edit @stores, application.permit_type, CaseStore.new)
  edit store = @stores.value_at(position)
  if since is some(first_day) and application.filed < first_day {
    case = history.carry_in(application, added, first_day, proof_only(@as_of))
    store.add_carried(case, is_withdrawn)
  } else {
    store.add_filed(added, is_withdrawn)
  }
}

spec fn Caseload.cases_of(self, permit_type: Str) -> Cases {
  if @stores.get(permit_type) is some(store) { store.cases() } else { Cases {} }
}

// Whether it has each of these applications that counts under its own type, and no other.
pub spec fn Caseload.holds(self, applications: [Application]) -> Bool {
  every name: Text {
    @cases_of(name) == cases_in(applications, name, @since, @as_of)
  }
}

// Whether it has all that it had before, and this application if that counts.
pub spec fn Caseload.has_gained(self, before: Caseload, application: Application) -> Bool {
  every name: Text {
    @cases_of(name) == before.cases_of(name).plus(cases_in([application], name, @since, @as_of))
  }
}

pub spec fn Caseload.date(self) -> Date { @as_of }

pub spec fn Caseload.first_day(self) -> Date? { @since }

// An importer's claims read a type's filed, carried and withdrawn cases by these three.
pub spec fn Caseload.waits_of(self, permit_type: Str) -> [Wait] { @cases_of(permit_type).filed }

pub spec fn Caseload.carried_of(self, permit_type: Str) -> [Carried] {
  @cases_of(permit_type).carried
}

pub spec fn Caseload.withdrawn_of(self, permit_type: Str) -> Int {
  @cases_of(permit_type).withdrawn
}

// The pending and decided counts behind a permit type's curve, or none if it has no cases. They're
// empty if all of its cases are stalled.
pub fn Caseload.tally(self, permit_type: Str) -> Tally? {
  spec cases = @cases_of(permit_type)

  claim (result is none) == (cases.size() == 0)
  claim if result is some(counted) { counted.counts_with(cases.filed, cases.carried) }

  (try @stores.get(permit_type)).tally()
}

// A report on the applications so far. More can be added afterward.
pub fn Caseload.report(self) -> Report {
  claim result.since == @since and result.as_of == @as_of
  claim every name: Text { result.has_figures_of(name, @cases_of(name)) }

  Report.of(self)
}

// A curve for each permit type, in the order in which the types were first seen.
pub type Report {
  pub readonly since: Date?,  // The period's first day, or none if there's no period.
  pub readonly as_of: Date,
  pub readonly curves: Map<Text, Curve>,
  backlogs: Map<Text, Backlog>,
  shortcuts: Shortcuts,
}

// Whether each type's curve and backlog are those of its own applications, and there are no others.
pub spec fn Report.describes(self, applications: [Application]) -> Bool {
  every name: Text {
    @has_figures_of(name, cases_in(applications, name, @since, @as_of))
  }
}

spec fn Report.has_figures_of(self, permit_type: Str, cases: Cases) -> Bool {
  @has_curve_with(permit_type, cases.filed, cases.carried)
    and @has_backlog(permit_type, cases.filed, cases.carried, cases.withdrawn)
}

// Whether a type has the curve of these cases, or no curve if there are none.
pub spec fn Report.has_curve_with(
  self,
  permit_type: Str,
  waits: [Wait],
  carried: [Carried],
) -> Bool {
  if @curves.get(permit_type) is some(curve) {
    waits.size + carried.size > 0 and curve.describes_with(waits, carried)
  } else {
    waits.is_empty() and carried.is_empty()
  }
}

// The same with no case carried in, for an importer's claims.
pub spec fn Report.has_curve_of(self, permit_type: Str, waits: [Wait]) -> Bool {
  @has_curve_with(permit_type, waits, [])
}

// Whether a type has the backlog of these cases, or none if it has no cases or there's no period.
pub spec fn Report.has_backlog(
  self,
  permit_type: Str,
  waits: [Wait],
  carried: [Carried],
  withdrawn: Int,
) -> Bool {
  is_due = @since is not none and waits.size + carried.size > 0
  if @backlogs.get(permit_type) is some(counted) {
    is_due and counted.counts(waits, carried, withdrawn)
  } else {
    not is_due
  }
}

// A permit type's five counts for the period. Returns none if it has no cases in the period, or if
// the report has no period.
pub fn Report.backlog(self, permit_type: Str) -> Backlog? { @backlogs.get(permit_type) }

// The median wait for a permit type, in days. Returns none if too few of its cases have finished to
// reach one before an unseen age, or if it has no cases at all.
pub fn Report.typical_wait(self, permit_type: Str) -> Age? {
  claim every applications: List<Application> {
    if @describes(applications) {
      cases = cases_in(applications, permit_type, @since, @as_of)
      is_percentile(cases.filed, cases.carried, 50, result)
    }
  } by {
    counted = cases_in(applications, permit_type, @since, @as_of)
    if @curves.get(permit_type) is some(found) {
      curve.percentiles_are_exact(found, counted.filed, counted.carried, 50)
    }
  }

  (try @curves.get(permit_type)).median()
}

// The likely further wait of an open application, counted from the report's date: the days within
// which half of the cases of its type that have waited as long are decided, or another percentage
// of them. Time on hold comes on top. Returns none if too few such cases have finished to say.
pub fn Report.remaining_wait(self, application: Application, percent: Percent = 50) -> Int?
    fails Problem | NotOpen {
  spec today = @as_of.day_number()

  claim fails == (application.runs_backward() or not application.is_open_at(today))
  claim (fails NotOpen) == (not application.runs_backward() and not application.is_open_at(today))
  claim if fails Problem(problem) { application.has_problem(problem) }
  claim if succeeds {
    @is_outlook(application.permit_type, application.age_on(today), percent, result)
  }

  so_far = application.wait(@as_of) else fail NotOpen {}
  if not application.is_open_on(@as_of) { fail NotOpen {} }
  @remaining(application.permit_type, so_far.age(), percent)
}

// Whether `answer` is the remaining wait at this age, by the applications that the report
// describes.
pub spec fn Report.is_outlook(
  self,
  permit_type: Str,
  age: Int,
  percent: Int,
  answer: Int?,
) -> Bool {
  every applications: List<Application> {
    if @describes(applications) {
      cases = cases_in(applications, permit_type, @since, @as_of)
      is_remaining_wait(cases.filed, cases.carried, age, percent, answer)
    }
  }
}

// The likely date of an open application's decision: the day on which its `remaining_wait` runs
// out. The wait doesn't run during the application's holds, including those after the report's
// date. Returns none if there's no remaining wait, or if it wouldn't have run out by 9999-12-31, as
// when it meets a hold that has no end.
//
// The percentage holds only if no further hold comes. Where holds are common, most cases can miss
// the date.
pub fn Report.likely_date(self, application: Application, percent: Percent = 50) -> Date?
    fails Problem | NotOpen {
  spec today = @as_of.day_number()

  claim fails == (application.runs_backward() or not application.is_open_at(today))
  claim (fails NotOpen) == (not application.runs_backward() and not application.is_open_at(today))
  claim if fails Problem(problem) { application.has_problem(problem) }
  claim if succeeds and result is some(date) { date > @as_of }
  claim if succeeds and @remaining_wait(application, percent) returns to_go {
    application.runs_out_on(today, to_go, result)
  }

  remaining = try @remaining_wait(application, percent)
  holds.after_unheld_days(application.holds, days.day_number(@as_of), remaining)
}

// An application that was open on a report's date, by its position in the list.
pub data OpenCase { index: Int, remaining: Int? }

// The `remaining_wait` of every application that was open on the report's date, in the list's
// order. A long list is searched on several cores. Only the open applications' histories are
// checked.
pub fn Report.remaining_waits(
  self,
  applications: [Application],
  percent: Percent = 50,
) -> List<OpenCase> fails BadHistory {
  claim fails == applications.any(application => @refuses(application))
  claim if fails bad { @refuses_first(applications, bad.index, bad.problem) }
  claim if succeeds { @lists_open_cases(applications, 0, percent, result) }

  @remaining_waits_in_parts(applications, percent, usual_part_size)
}

fn Report.remaining_waits_in_parts(
  self,
  applications: [Application],
  percent: Percent,
  part_size: Size,
) -> List<OpenCase> fails BadHistory {
  require part_size > 0

  claim fails == applications.any(application => @refuses(application))
  claim if fails bad { @refuses_first(applications, bad.index, bad.problem) }
  claim if succeeds { @lists_open_cases(applications, 0, percent, result) }

  found = parallel.filled_by(applications.size.ceil_div(part_size), part => {
    @open_cases_in(applications.chunk_up_to(part, part_size), part * part_size, percent)
  })

  proof parts_join(self, applications, percent, part_size, found, found.size)
  found.flatten()
}

// Searches part of a list, which starts at `first_index` in the whole.
inline fn Report.open_cases_in(
  self,
  applications: [Application],
  first_index: Size,
  percent: Percent,
) -> List<OpenCase> fails BadHistory {
  claim fails == applications.any(application => @refuses(application))
  claim if fails bad {
    @refuses_first(applications, bad.index - first_index, bad.problem)
  }

  claim if succeeds {
    @lists_open_cases(applications, first_index, percent, result)
  }

  positions = history.find_open(applications, @as_of)
  var found = List<OpenCase>()
  found.reserve_exact(positions.size)
  for done, at in positions {
    invariant found.size == done and every i in 0..done {
      application = applications[positions[i]]
      found[i].index == first_index + positions[i]
        and not application.runs_backward()
        and @is_outlook(
          application.permit_type,
          application.age_on(@as_of.day_number()),
          percent,
          found[i].remaining,
        )
    }

    index = first_index + at
    so_far = applications[at].wait(@as_of) catch problem { fail BadHistory { index, problem } }
    age = (so_far else never).age()
    found.push(OpenCase {
      index,
      remaining: @remaining(applications[at].permit_type, age, percent),
    })
  }

  found
}

spec fn Report.refuses(self, application: Application) -> Bool {
  application.is_open_at(@as_of.day_number()) and application.runs_backward()
}

spec fn Report.refuses_first(
  self,
  applications: [Application],
  index: Int,
  problem: Problem,
) -> Bool {
  0 <= index < applications.size
    and @refuses(applications[index])
    and applications[index].has_problem(problem)
    and every i in 0..index { not @refuses(applications[i]) }
}

// Whether `found` has each open application once, in order, with its remaining wait, and no other.
spec fn Report.lists_open_cases(
  self,
  applications: [Application],
  first_index: Int,
  percent: Int,
  found: [OpenCase],
) -> Bool {
  today = @as_of.day_number()
  (every j in 0..found.size {
    every i in 0..j { found[i].index < found[j].index }
  })
    and (every at, application in applications {
      not application.is_open_at(today) or any each in found { each.index == first_index + at }
    })
    and every each in found {
      applications.get(each.index - first_index) is some(application)
        and application.is_open_at(today)
        and @is_outlook(application.permit_type, application.age_on(today), percent, each.remaining)
    }
}

inline fn Report.remaining(self, permit_type: Str, age: Age, percent: Percent) -> Int? {
  claim @is_outlook(permit_type, age, percent, result) by {
    prove every applications: List<Application> {
      if @describes(applications) {
        cases = cases_in(applications, permit_type, @since, @as_of)
        is_remaining_wait(cases.filed, cases.carried, age, percent, result)
      }
    } by {
      counted = cases_in(applications, permit_type, @since, @as_of)
      if @curves.get(permit_type) is some(found) {
        curve.remaining_waits_are_exact(found, counted.filed, counted.carried, age, percent, result)
      } else {
        no_cases_give_no_answer(counted.filed, age, percent)
      }
    }
  }

  position = try @shortcuts.position(@curves, permit_type)
  @curves.value_at(position).remaining(age, percent)
}
