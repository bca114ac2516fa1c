// The cases that count in a period's backlog, and not in its curve.

import sim
import ../permit_waits {
  Application, Backlog, Curve, Hold, Outcome, Tally, estimate, estimate_period, report_by_parts,
}
import ./helpers {
  FewDays, any_application, june_caseload, june_report, june_tally, on, permit, plus, runs,
}

test "abandoned cases don't slow a later period" {
  abandoned = permit("deck", on(3, 1, 2020), :open, [Hold { from: on(3, 11, 2020) }])
  finished = [on(6, 11), on(6, 11), on(6, 29)].map(date => permit("deck", on(6, 1), :decided(date)))
  applications = finished + List.filled(3, abandoned)

  report = june_report(applications)
  expect (report.curves["deck"].cases, report.typical_wait("deck")) == (3, 10)
  expect june_tally(applications).pending == runs([(3, 10), (1, 28)])
  expect report.backlog("deck")
    == Backlog { carried_in: 3, filed: 3, decided: 3, withdrawn: 0, still_open: 3 }
  expect report.remaining_wait(abandoned) == 18
  expect report.likely_date(abandoned) is none

  for all in [
    estimate(applications, on(6, 30)),
    estimate_period(applications, abandoned.filed, on(6, 30)),
  ] {
    expect (all.curves["deck"].cases, all.typical_wait("deck")) == (6, 28)
  }
}

test "a case that has been on hold since its filing is still carried in" {
  held = permit("deck", on(5, 1), :withdrawn(on(7, 1)), [Hold { from: on(5, 1) }])
  expect june_tally([held]).pending.is_empty()
  expect june_report([held]).backlog("deck")
    == Backlog { carried_in: 1, filed: 0, decided: 0, withdrawn: 0, still_open: 1 }
}

test "a case is pending if it aged a day in the period, or was filed or decided in it" {
  cases: List<(Application, List<Int>)> = [
    (permit("deck", on(5, 1), :open, [Hold { from: on(5, 31) }]), []),
    (permit("deck", on(5, 1), :open, [Hold { from: on(6, 1) }]), [31]),
    (permit("deck", on(5, 1), :open, [Hold { from: on(5, 11), until: on(6, 30) }]), []),
    (permit("deck", on(5, 1), :open, [Hold { from: on(5, 21), until: on(6, 29) }]), [20, 21]),
    (permit("deck", on(5, 1), :decided(on(6, 20)), [Hold { from: on(5, 8) }]), [7]),
    (permit("deck", on(5, 1), :withdrawn(on(6, 20)), [Hold { from: on(5, 4) }]), []),
    (
      permit("deck", on(5, 1), :open, [
        Hold { from: on(5, 6), until: on(6, 15) },
        Hold { from: on(6, 15) },
      ]),
      [],
    ),
    (permit("deck", on(6, 10), :open, [Hold { from: on(6, 10) }]), [0]),
  ]

  for (application, ages) in cases { expect june_tally([application]).pending == ones_at(ages) }

  applications = cases.map(case => case.0)
  expect june_tally(applications).pending == ones_at([0, 7, 20, 21, 31])
  expect june_tally(applications).decided == runs([(0, 6), (1, 7), (0, 31)])

  report = june_report(applications)
  expect report.curves["deck"] == Curve.of(june_tally(applications))
  expect report.curves["deck"].cases == 4
  expect report.backlog("deck")
    == Backlog { carried_in: 7, filed: 1, decided: 1, withdrawn: 1, still_open: 6 }
}

fn ones_at(ages: [Int]) -> List<Int> {
  List.filled_by((ages.max() else -1) + 1, age => Int(ages.has(age)))
}

test "a case that's withdrawn on the first day is stalled if it was on hold the day before" {
  applications = [
    permit("deck", on(5, 1), :withdrawn(on(6, 1))),
    permit("deck", on(5, 1), :withdrawn(on(6, 1)), [Hold { from: on(5, 31), until: on(6, 1) }]),
  ]
  expect june_tally(applications).pending == runs([(0, 30), (1, 31)])

  report = june_report(applications)
  expect report.curves["deck"].cases == 1
  expect report.backlog("deck")
    == Backlog { carried_in: 2, filed: 0, decided: 0, withdrawn: 2, still_open: 0 }
}

test "a type with only a stalled case keeps its place and its backlog, and has an empty curve" {
  fence = permit("fence", on(5, 1), :open, [Hold { from: on(5, 4) }])
  applications = [fence, permit("deck", on(6, 1)), permit("deck", on(6, 2))]
  expect june_caseload(applications).tally("fence") == Tally.of([])

  report = june_report(applications)
  expect report.curves.keys() == ["fence", "deck"]
  expect report.curves["fence"].cases == 0 and report.curves["fence"].oldest is none
  expect report.typical_wait("fence") is none
  expect report.backlog("fence")
    == Backlog { carried_in: 1, filed: 0, decided: 0, withdrawn: 0, still_open: 1 }
  expect report.remaining_wait(fence) is none
  expect report.likely_date(fence) is none
}

test "a case that the office couldn't work on in a period changes nothing in its curve" (
  count: FewDays,
  start: u8,
  length: FewDays,
) {
  since = plus(on(12, 18, 2024), start % 90)
  as_of = plus(since, length)
  others = [permit("deck", since)] + List.filled_by(2 * count, _ => any_application("deck"))

  // Two holds share the days from the period's eve to its end between them.
  head_start = 1 + Sim.below(30)
  (filed, split) = (plus(since, -head_start), plus(since, Sim.below(length + 2) - 1))
  outcomes: List<Outcome> = [
    :open,
    :withdrawn(plus(since, Sim.below(20))),
    :decided(plus(as_of, 1)),
  ]
  held = permit("deck", filed, sim.one_of(outcomes), [
    Hold { from: split, until: if Sim.below(2) == 0 { none } else { as_of } },
    Hold { from: plus(filed, Sim.below(head_start)), until: split },
  ])

  var all = copy others[..]
  all.insert(Sim.below(all.size + 1), held)
  expect report_by_parts(all, since, as_of, 1 + Sim.below(40)).curves
    == estimate_period(others, since, as_of).curves
}
