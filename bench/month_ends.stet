// Times a report on a million applications as of each of 60 month ends, with every type's typical
// wait and 90th percentile, and every open case's remaining wait. The answers' checksum goes to
// standard output, so that two builds can be compared, and the times go to standard error.
//
// It asks about one application at a time, or with the argument `together`, by `remaining_waits`.

import permit_waits { Application, Report }
import ./city

fn mix(edit checksum: Int, days: Int?) { checksum = checksum *% 31 +% (days else -1) }

fn ask(report: Report, applications: [Application], is_together: Bool, edit checksum: Int) {
  for permit_type, curve in report.curves {
    mix(edit checksum, report.typical_wait(permit_type))
    mix(edit checksum, curve.percentile(90))
  }

  if is_together {
    for open_case in report.remaining_waits(applications) {
      mix(edit checksum, open_case.remaining)
    }

    return
  }

  for application in applications {
    if application.is_open_on(report.as_of) {
      mix(edit checksum, report.remaining_wait(application))
    }
  }
}

fn main() {
  is_together = Env.args() is ["together"]
  applications = city.applications(1_000_000)
  var checksum = 0, estimating = 0s, asking = 0s
  for as_of in city.month_ends(60) {
    start = Clock.monotonic()
    report = permit_waits.estimate(applications, as_of)
    estimated = Clock.monotonic()
    ask(report, applications, is_together, edit checksum)
    estimating += estimated - start
    asking += Clock.monotonic() - estimated
  }

  Console.print("checksum {checksum}")
  Log.line("{estimating.ms()} ms to estimate, and {asking.ms()} ms to ask")
}
