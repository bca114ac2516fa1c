// Why reading or searching a list a piece at a time gives what taking it whole would.

part of permit_waits

proof fn holds_one_more(before: Caseload, after: Caseload, applications: [Application], at: Size) {
  require at < applications.size, after.since == before.since, after.as_of == before.as_of
  require before.holds(applications[..at]), after.has_gained(before, applications[at])

  claim after.holds(applications[..at + 1])

  prove applications[..at + 1] == applications[..at] + [applications[at]]
  prove every name: Text {
    after.cases_of(name) == cases_in(applications[..at + 1], name, after.since, after.as_of)
  } by {
    cases_join(applications[..at], [applications[at]], name, after.since, after.as_of)
  }
}

proof fn parts_join(
  report: Report,
  applications: [Application],
  percent: Int,
  part_size: Size,
  found: [List<OpenCase>],
  count: Int,
) {
  require part_size > 0,
    0 <= count <= found.size,
    found.size == applications.size.ceil_div(part_size)
  require every part, cases in found {
    report.lists_open_cases(
      applications.chunk_up_to(part, part_size),
      part * part_size,
      percent,
      cases,
    )
  }

  claim report.lists_open_cases(
    applications[..min(count * part_size, applications.size)],
    0,
    percent,
    found[..count].flat_map(cases => cases),
  )

  if count > 0 {
    parts_join(report, applications, percent, part_size, found, count - 1)
  }
}
