// Only what needs the module's private names is here. The other tests are in tests/, by subject.

import ./tests/helpers { on, permit }

// These two let a test split a short list into parts, as the package splits a long one.
pub fn report_by_parts(
  applications: [Application],
  since: Date?,
  as_of: Date,
  part_size: Size,
) -> Report fails BadHistory {
  estimate_in_parts(applications, since, as_of, part_size)
}

pub fn open_cases_by_parts(
  report: Report,
  applications: [Application],
  percent: Percent,
  part_size: Size,
) -> List<OpenCase> fails BadHistory {
  report.remaining_waits_in_parts(applications, percent, part_size)
}

// With no shortcuts, every claim would still be met, and reading would only be slow.
test "a caseload and its report each keep a shortcut to every type" {
  names = ["new building", "roof repair", "solar panels"]
  var caseload = Caseload.new(on(3, 10))
  for name in names { caseload.add(permit(name, on(3, 1))) }

  report = caseload.report()
  for position, name in names {
    expect caseload.shortcuts.find(caseload.stores, name) == position
    expect report.shortcuts.find(report.curves, name) == position
  }
}
