// The dates, applications and reports that the tests share.

import sim
import time { Date }
import ../permit_waits {
  Application, Caseload, Hold, Outcome, Report, Tally, estimate, estimate_period, report_by_parts,
}

pub fn on(month: Int, day: Int, year: Int = 2026) -> Date {
  Date.of(year, month, day) else panic("that's a date")
}

pub fn plus(date: Date, days: Int) -> Date { date.plus_days(days) else panic("that's a date") }

pub fn permit(
  permit_type: Str,
  filed: Date,
  outcome: Outcome = :open,
  holds: List<Hold> = [],
) -> Application {
  Application { permit_type, filed, outcome, holds }
}

pub type FewDays = Int where 0 <= it < 16

// Its days run from late in one year to early March, and it has up to 12 holds, which may lie
// beyond its close.
pub fn any_application(permit_type: Str) -> Application {
  filed = plus(on(12, 13, 2024), Sim.below(60))
  closed = plus(filed, Sim.below(40))
  var holds = List.filled_by(Sim.below(sim.one_of([1, 4, 13])), _ => {
    from = plus(filed, max(Sim.below(50) - 5, 0))
    Hold { from, until: if Sim.below(12) == 0 { none } else { plus(from, Sim.below(9)) } }
  })

  if Sim.below(2) == 0 { holds.sort_by(hold => hold.from) }
  outcomes: List<Outcome> = [:open, :decided(closed), :decided(closed), :withdrawn(closed)]
  permit(permit_type, filed, sim.one_of(outcomes), holds)
}

// By this report, dated June 9, the decks took 5, 30 and 80 days.
pub fn deck_report() -> Report {
  estimate(
    [
      permit("deck", on(3, 1), :decided(on(3, 6))),
      permit("deck", on(3, 1), :decided(on(3, 31))),
      permit("deck", on(3, 1), :decided(on(5, 20))),
    ],
    on(6, 9),
  )
}

// By this report, a deck that has waited 20 days has 20 to go.
pub fn march_report() -> Report {
  finished = [on(3, 6), on(3, 11), on(4, 10)].map(date => permit("deck", on(3, 1), :decided(date)))
  estimate(finished + [permit("deck", on(3, 1)), permit("deck", on(6, 10))], on(6, 30))
}

pub fn june_caseload(applications: [Application]) -> Caseload {
  var caseload = Caseload.for_period(on(6, 1), on(6, 30))
  for application in applications { caseload.add(application) }

  caseload
}

// A test that calls this runs once for each way of making a report.
pub fn june_report(applications: [Application]) -> Report {
  match each(0..3) {
    0 => estimate_period(applications, on(6, 1), on(6, 30))
    1 => report_by_parts(applications, on(6, 1), on(6, 30), 2)
    else => june_caseload(applications).report()
  }
}

pub fn june_tally(applications: [Application]) -> Tally {
  june_caseload(applications).tally("deck") else panic("there are decks")
}

// Each pair is a count, and the last age that has it.
pub fn runs(pairs: [(Int, Int)]) -> List<Int> {
  var counts = List<Int>()
  for (count, last_age) in pairs { counts.grow_to(last_age + 1, count) }

  counts
}
