// Why searching a list in parts finds what searching it whole would.

part of permit_waits

proof fn parts_join(
  report: Report,
  applications: [Application],
  percent: Int,
  part_size: Size,
  found: [List<OpenCase>],
  count: Int,
) {
  require part_size > 0,
    0 <= count <= found.size,
    found.size == applications.size.ceil_div(part_size)
  require every part, cases in found {
    report.lists_open_cases(
      applications.chunk_up_to(part, part_size),
      part * part_size,
      percent,
      cases,
    )
  }

  claim report.lists_open_cases(
    applications[..min(count * part_size, applications.size)],
    0,
    percent,
    found[..count].flat_map(cases => cases),
  )

  if count > 0 {
    parts_join(report, applications, percent, part_size, found, count - 1)
  }
}
