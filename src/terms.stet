// The terms in which permit_waits.stet states its claims. An importer's claims can use the `pub`
// ones too.

part of permit_waits

// Refusals

spec fn is_first_bad(applications: [Application], index: Int, problem: Problem) -> Bool {
  0 <= index < applications.size
    and applications[index].has_problem(problem)
    and every i in 0..index { not applications[i].runs_backward() }
}

spec fn runs_forward(since: Date?, as_of: Date) -> Bool {
  not (since is some(first_day) and first_day > as_of)
}

spec fn Report.refuses(self, application: Application) -> Bool {
  application.is_open_at(@as_of.day_number()) and application.runs_backward()
}

spec fn Report.refuses_first(
  self,
  applications: [Application],
  index: Int,
  problem: Problem,
) -> Bool {
  0 <= index < applications.size
    and @refuses(applications[index])
    and applications[index].has_problem(problem)
    and every i in 0..index { not @refuses(applications[i]) }
}

// Reports

// Whether each type's curve and backlog are those of its own applications, and there are no others.
pub spec fn Report.describes(self, applications: [Application]) -> Bool {
  every name: Text {
    @has_figures_of(name, cases_in(applications, name, @since, @as_of))
  }
}

spec fn Report.has_figures_of(self, permit_type: Str, cases: Cases) -> Bool {
  @has_curve_with(permit_type, cases.filed, cases.carried)
    and @has_backlog(permit_type, cases.filed, cases.carried, cases.withdrawn)
}

// Whether a type has the curve of these cases, or no curve if there are none.
pub spec fn Report.has_curve_with(
  self,
  permit_type: Str,
  waits: [Wait],
  carried: [Carried],
) -> Bool {
  if @curves.get(permit_type) is some(curve) {
    waits.size + carried.size > 0 and curve.describes_with(waits, carried)
  } else {
    waits.is_empty() and carried.is_empty()
  }
}

// The same with no case carried in, for an importer's claims.
pub spec fn Report.has_curve_of(self, permit_type: Str, waits: [Wait]) -> Bool {
  @has_curve_with(permit_type, waits, [])
}

// Whether a type has the backlog of these cases, or none if it has no cases or there's no period.
pub spec fn Report.has_backlog(
  self,
  permit_type: Str,
  waits: [Wait],
  carried: [Carried],
  withdrawn: Int,
) -> Bool {
  is_due = @since is not none and waits.size + carried.size > 0
  if @backlogs.get(permit_type) is some(counted) {
    is_due and counted.counts(waits, carried, withdrawn)
  } else {
    not is_due
  }
}

// Whether `answer` is the remaining wait at this age, by the applications that the report
// describes.
pub spec fn Report.is_outlook(
  self,
  permit_type: Str,
  age: Int,
  percent: Int,
  answer: Int?,
) -> Bool {
  every applications: List<Application> {
    if @describes(applications) {
      cases = cases_in(applications, permit_type, @since, @as_of)
      is_remaining_wait(cases.filed, cases.carried, age, percent, answer)
    }
  }
}

// Whether `found` has each open application once, in order, with its remaining wait, and no other.
spec fn Report.lists_open_cases(
  self,
  applications: [Application],
  first_index: Int,
  percent: Int,
  found: [OpenCase],
) -> Bool {
  today = @as_of.day_number()
  (every j in 0..found.size {
    every i in 0..j { found[i].index < found[j].index }
  })
    and (every at, application in applications {
      not application.is_open_at(today) or any each in found { each.index == first_index + at }
    })
    and every each in found {
      applications.get(each.index - first_index) is some(application)
        and application.is_open_at(today)
        and @is_outlook(application.permit_type, application.age_on(today), percent, each.remaining)
    }
}

// Caseloads

// Whether it has each of these applications that counts under its own type, and no other.
pub spec fn Caseload.holds(self, applications: [Application]) -> Bool {
  every name: Text {
    @cases_of(name) == cases_in(applications, name, @since, @as_of)
  }
}

// Whether it has all that it had before, and this application if that counts.
pub spec fn Caseload.has_gained(self, before: Caseload, application: Application) -> Bool {
  every name: Text {
    @cases_of(name) == before.cases_of(name).plus(cases_in([application], name, @since, @as_of))
  }
}

pub spec fn Caseload.date(self) -> Date { @as_of }

pub spec fn Caseload.first_day(self) -> Date? { @since }

spec fn Caseload.cases_of(self, permit_type: Str) -> Cases {
  if @stores.get(permit_type) is some(store) { store.cases() } else { Cases {} }
}

// An importer's claims read a type's filed, carried and withdrawn cases by these three.
pub spec fn Caseload.waits_of(self, permit_type: Str) -> [Wait] { @cases_of(permit_type).filed }

pub spec fn Caseload.carried_of(self, permit_type: Str) -> [Carried] {
  @cases_of(permit_type).carried
}

pub spec fn Caseload.withdrawn_of(self, permit_type: Str) -> Int {
  @cases_of(permit_type).withdrawn
}
