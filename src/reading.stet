// Reads applications into a caseload, and makes its report. A long list is read in parts, on
// several cores, and the parts are then joined.

part of permit_waits

// The applications that a core reads at a time. They take about a millisecond.
const usual_part_size = 32_768

fn estimate_in_parts(
  applications: [Application],
  since: Date?,
  as_of: Date,
  part_size: Size,
) -> Report fails BadHistory {
  require part_size > 0
  proved require runs_forward(since, as_of)

  claim fails == applications.any(application => application.runs_backward())
  claim if fails bad { is_first_bad(applications, bad.index, bad.problem) }
  claim if succeeds {
    result.since == since and result.as_of == as_of and result.describes(applications)
  }

  if applications.size <= part_size { return Caseload.of(applications, 0, since, as_of).report() }

  var whole = Caseload.empty(since, as_of)
  parts = read_parts(applications, since, as_of, part_size)
  prove parts.size * part_size >= applications.size
  for at, part in take parts {
    spec done = applications[..min(at * part_size, applications.size)]

    invariant whole.since == since and whole.as_of == as_of and whole.holds(done)

    spec both = applications[..min((at + 1) * part_size, applications.size)]
    prove both == done + applications.chunk_up_to(at, part_size)
    prove every name: Text {
      whole.cases_of(name).plus(part.cases_of(name)) == cases_in(both, name, since, as_of)
        and cases_in(both, name, since, as_of).size() <= both.size
    } by {
      cases_join(done, applications.chunk_up_to(at, part_size), name, since, as_of)
      one_case_each_at_most(both, name, since, as_of)
    }

    whole.append(part)
  }

  Report.of(whole, uses_cores: true)
}

fn read_parts(
  applications: [Application],
  since: Date?,
  as_of: Date,
  part_size: Size,
) -> List<Caseload> fails BadHistory {
  require part_size > 0
  proved require runs_forward(since, as_of)

  claim fails == applications.any(application => application.runs_backward())
  claim if fails bad { is_first_bad(applications, bad.index, bad.problem) }
  claim if succeeds {
    result.size == applications.size.ceil_div(part_size) and every at, part in result {
      part.since == since
        and part.as_of == as_of
        and part.holds(applications.chunk_up_to(at, part_size))
    }
  }

  parallel.filled_by(
    applications.size.ceil_div(part_size),
    part => Caseload.of(applications.chunk_up_to(part, part_size), part * part_size, since, as_of),
  )
}

// Reads part of a list, which starts at `first_index` in the whole.
fn Caseload.of(
  applications: [Application],
  first_index: Size,
  since: Date?,
  as_of: Date,
) -> Caseload fails BadHistory {
  proved require runs_forward(since, as_of)

  // This call gets a copy of the loop with no tests for a period, which saves about 3%.
  if since is none { return read_part(applications, first_index, none, as_of) }
  read_part(applications, first_index, since, as_of)
}

inline fn read_part(
  applications: [Application],
  first_index: Size,
  since: Date?,
  as_of: Date,
) -> Caseload fails BadHistory {
  proved require runs_forward(since, as_of)

  claim fails == applications.any(application => application.runs_backward())
  claim if fails bad {
    is_first_bad(applications, bad.index - first_index, bad.problem)
  }

  claim if succeeds {
    result.since == since and result.as_of == as_of and result.holds(applications)
  }

  today = days.day_number(as_of)
  var caseload = Caseload.empty(since, as_of)
  for at, application in applications {
    invariant caseload.since == since
      and caseload.as_of == as_of
      and caseload.holds(applications[..at])
    invariant every i in 0..at { not applications[i].runs_backward() }

    history.prefetch_after(applications, at)
    found = history.wait_by(application, today) catch problem {
      fail BadHistory { index: first_index + at, problem }
    }

    spec before = caseload
    if found is some(added) { caseload.push(application, added, since) }

    // It held those before this one, and has gained this one if it counts.
    proof holds_one_more(before, caseload, applications, at)
  }

  caseload
}

inline fn Caseload.empty(since: Date?, as_of: Date) -> Caseload {
  proved require runs_forward(since, as_of)

  Caseload { since, as_of, stores: Map(), shortcuts: Shortcuts.new() }
}

// Adds an application, given its wait. `since` is always the caseload's own. It's passed in so that
// a caller with no period can give a constant none, which compiles away the tests for a period.
inline fn Caseload.push(edit self, application: Application, added: Wait, since: Date?) {
  proved require application.wait_on(@as_of.day_number()) == added and since == @since

  claim @has_gained(old self, application)

  if since is some(first_day) and history.is_closed_before(application, first_day) { return }

  is_withdrawn = since is not none and application.outcome is :withdrawn(date) and date <= @as_of
  position = @shortcuts.position_or_insert(edit @stores, application.permit_type, CaseStore.new)
  edit store = @stores.value_at(position)
  if since is some(first_day) and application.filed < first_day {
    case = history.carry_in(application, added, first_day, proof_only(@as_of))
    store.add_carried(case, is_withdrawn)
  } else {
    store.add_filed(added, is_withdrawn)
  }
}

// Adds the cases of a later part of the same list.
fn Caseload.append(edit self, take later: Caseload) {
  proved require every name: Text {
    @cases_of(name).plus(later.cases_of(name)).size() <= Size.max_items()
  }

  claim @since == old @since and @as_of == old @as_of
  claim every name: Text {
    @cases_of(name) == (old self).cases_of(name).plus((old later).cases_of(name))
  }

  spec added = later
  entries = (take later.stores).into_list()
  for at, (permit_type, store) in take entries {
    invariant every name: Text {
      @cases_of(name) == (old self).cases_of(name).plus(added.cases_among_first(at, name))
    }

    if edit @stores.get(permit_type) is some(earlier) {
      earlier.append(store)
    } else {
      @stores.put(permit_type, store)
    }
  }
}

fn Report.of(caseload: Caseload, uses_cores: Bool = false) -> Report {
  claim result.since == caseload.since and result.as_of == caseload.as_of
  claim every name: Text { result.has_figures_of(name, caseload.cases_of(name)) }

  (since, as_of) = (caseload.since, caseload.as_of)
  stores = caseload.stores
  curves = if uses_cores {
    parallel.filled_by(stores.size, at => Curve.of(stores.value_at(at).tally()))
  } else {
    List.filled_by(stores.size, at => Curve.of(stores.value_at(at).tally()))
  }

  prove every at, made in curves {
    made.describes_with(stores.value_at(at).cases().filed, stores.value_at(at).cases().carried)
  }

  var report = Report { since, as_of, curves: Map(), backlogs: Map(), shortcuts: Shortcuts.new() }
  report.curves.reserve(curves.size)
  for at, made in take curves {
    invariant report.since == since and report.as_of == as_of
    invariant every name: Text {
      report.has_figures_of(name, caseload.cases_among_first(at, name))
    }

    permit_type = stores.key_at(at)
    if since is not none {
      report.backlogs[permit_type] = stores.value_at(at).backlog(made.decided)
    }

    report.curves[permit_type] = made
    report.shortcuts.remember(permit_type, at)
  }

  report
}

// A type's cases, or no cases unless it's one of this many first types.
spec fn Caseload.cases_among_first(self, types: Int, permit_type: Str) -> Cases {
  if @stores.position(permit_type) is some(position) and position < types {
    @cases_of(permit_type)
  } else {
    Cases {}
  }
}
