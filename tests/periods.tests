// A period's tallies, waits and backlogs.

import sim
import time { Date }
import ../permit_waits {
  Application, Backlog, Caseload, Curve, Hold, estimate, estimate_period, report_by_parts,
}
import ../test/plain
import ./helpers {
  FewDays, any_application, june_caseload, june_report, june_tally, on, permit, plus, runs,
}

test "a period shows a slowdown that older cases would drown" {
  (b, e) = (permit("deck", on(5, 27)), permit("deck", on(6, 15)))
  var applications = List.filled(5, permit("deck", on(1, 5), :decided(on(1, 10))))
  applications.extend([
    permit("deck", on(5, 22), :decided(on(6, 11))),
    b,
    permit("deck", on(5, 30), :withdrawn(on(6, 7))),
    permit("deck", on(6, 1), :decided(on(6, 13))),
    e,
  ])

  expect june_tally(applications).pending
    == runs([(2, 1), (3, 4), (4, 8), (3, 9), (4, 12), (3, 15), (2, 20), (1, 34)])

  report = june_report(applications)
  expect [12, 20].map(age => report.curves["deck"].share_waiting(age)) == [0.75, 0.375]
  expect (report.curves["deck"].cases, report.typical_wait("deck")) == (5, 20)
  expect Curve.of(june_tally(applications)).cases == 5
  expect report.remaining_wait(e) == 5
  expect report.remaining_wait(b) is none
  expect report.backlog("deck")
    == Backlog { carried_in: 3, filed: 2, decided: 2, withdrawn: 1, still_open: 2 }

  for all in [
    estimate(applications, on(6, 30)),
    estimate_period(applications, on(1, 5), on(6, 30)),
  ] {
    expect (all.curves["deck"].cases, all.typical_wait("deck")) == (10, 5)
  }
}

test "a period includes its first day and its last, and no others" {
  applications = [
    permit("deck", on(5, 22), :decided(on(5, 31))),
    permit("deck", on(5, 22), :decided(on(6, 1))),
    permit("deck", on(5, 22), :decided(on(7, 1))),
    permit("deck", on(7, 1)),
    permit("fence", on(5, 22), :withdrawn(on(5, 31))),
  ]

  expect june_tally(applications).pending == runs([(0, 9), (2, 10), (1, 39)])
  expect june_tally(applications).decided == runs([(0, 9), (1, 10), (0, 39)])
  expect june_caseload(applications).tally("fence") is none

  report = june_report(applications)
  expect report.curves.keys() == ["deck"]
  expect report.typical_wait("deck") is none
  expect report.backlog("deck")
    == Backlog { carried_in: 2, filed: 0, decided: 1, withdrawn: 0, still_open: 1 }
  expect [-1, 0, 10].map(age => report.curves["deck"].share_waiting(age)) == [1.0, none, none]
}

test "holds are subtracted on both sides of a period's first day" {
  counts = june_tally([
    permit("deck", on(5, 1), :decided(on(6, 16)), [
      Hold { from: on(5, 11), until: on(5, 26) },
      Hold { from: on(5, 21), until: on(6, 6) },
    ]),
    permit("deck", on(5, 1), :open, [Hold { from: on(5, 4) }]),
    permit("deck", on(5, 1), :decided(on(6, 20)), [Hold { from: on(5, 8) }]),
  ])

  expect counts.pending == runs([(0, 6), (1, 7), (0, 9), (1, 20)])
  expect Curve.of(counts).cases == 2
  expect counts.decided == runs([(0, 6), (1, 7), (0, 19), (1, 20)])
}

test "no answer is guessed across unseen ages" {
  recent = permit("deck", on(6, 20))
  applications = [
    permit("deck", on(6, 20), :decided(on(6, 25))),
    recent,
    recent,
    permit("deck", on(3, 1), :decided(on(6, 9))),
  ]
  expect june_tally(applications).pending == runs([(3, 5), (2, 10), (0, 91), (1, 100)])

  report = june_report(applications)
  decks = report.curves["deck"]
  expect decks.share_waiting(10) is some(share) and (share - 2.0 / 3.0).abs() < 1e-15
  expect [11, 100, 101].all(age => decks.share_waiting(age) is none)
  expect decks.percentile(25) == 5
  expect report.typical_wait("deck") is none
  expect report.remaining_wait(recent) is none
}

// The plain version lives through the period, and notes each age that the case has on a day when
// it's with the office. A stalled case has none that counts.
fn ages_in_period(application: Application, since: Date, as_of: Date) -> List<Int> {
  if plain.is_stalled(application, since, as_of) { return [] }

  var ages = List<Int>()
  for days in 0..=as_of.day_number() - since.day_number() {
    today = plus(since, days)
    if application.outcome is :decided(closed) | :withdrawn(closed) and closed < today { break }

    if plain.wait(application, today) is some(so_far) { ages.push_unique(so_far.age()) }
  }

  ages
}

test "a period's counts are those of living through it" (
  count: FewDays,
  start: u8,
  length: FewDays,
) {
  applications =
    List.filled_by(2 * count, _ => any_application(sim.one_of(["deck", "new building"])))
  since = plus(on(12, 3, 2024), start % 120)
  as_of = plus(since, 2 * length)
  var caseload = Caseload.for_period(since, as_of)
  var pending = List<Int>(), decisions = List<Int>()
  for application in applications {
    caseload.add(application)
    if application.permit_type != "deck" { continue }

    ages = ages_in_period(application, since, as_of)
    last_age = ages.last() else continue
    pending.grow_to(last_age + 1, 0)
    decisions.grow_to(last_age + 1, 0)
    for age in ages { pending[age] += 1 }

    decisions[last_age] += Int(application.outcome is :decided(date) and date <= as_of)
  }

  if caseload.tally("deck") is some(counts) {
    expect counts.pending == pending and counts.decided == decisions
  } else {
    expect pending.is_empty()
  }

  at_once = report_by_parts(applications, since, as_of, 1 + Sim.below(40))
  expect at_once.curves == caseload.report().curves
  expect at_once.curves.keys() == caseload.report().curves.keys()
}

test "a period from the earliest filing changes no answer" (
  count: FewDays,
  earlier: FewDays,
  days: u8,
) {
  applications = List.filled_by(1 + 2 * count, _ => any_application(sim.one_of(["deck", "sign"])))
  earliest = applications.map(application => application.filed).min() else never
  (since, as_of) = (plus(earliest, -earlier), plus(earliest, days))
  expect plain.agrees(estimate_period(applications, since, as_of), applications)
}

test "there's no backlog without a period, or for a type with no case in it" {
  applications = [permit("deck", on(5, 22), :withdrawn(on(5, 31)))]
  expect estimate(applications, on(6, 30)).backlog("deck") is none
  expect june_report(applications).backlog("deck") is none
}

test "a backlog has the counts that the dates give" (count: FewDays, start: u8, length: FewDays) {
  applications = List.filled_by(3 * count, _ => any_application(sim.one_of(["deck", "sign"])))
  since = plus(on(12, 3, 2024), start % 120)
  as_of = plus(since, length)
  report = report_by_parts(applications, since, as_of, 1 + Sim.below(50))
  expect report.backlog("deck") == plain.backlog(applications, "deck", since, as_of)
}

test "a caseload can be added to after a report, which stays as it was" {
  var caseload = june_caseload([permit("deck", on(6, 1), :decided(on(6, 11)))])
  first = caseload.report()
  for _ in 0..2 { caseload.add(permit("deck", on(6, 1))) }

  second = caseload.report()
  expect second.typical_wait("deck") is none
  expect second.backlog("deck")
    == Backlog { carried_in: 0, filed: 3, decided: 1, withdrawn: 0, still_open: 2 }
  expect first.typical_wait("deck") == 10
  expect first.backlog("deck")
    == Backlog { carried_in: 0, filed: 1, decided: 1, withdrawn: 0, still_open: 0 }
}

test "a long list with every kind of case gives the same as one application at a time" {
  held = permit("deck", on(5, 1), :open, [Hold { from: on(5, 4) }])
  recent = permit("deck", on(6, 18))
  var applications: List<Application> = [permit("fence", on(1, 5), :decided(on(1, 10)))]
  for _ in 0..14_000 {
    applications.extend([
      permit("deck", on(5, 1), :withdrawn(on(6, 1))),
      held,
      permit("deck", on(6, 1), :decided(on(6, 11))),
      permit("deck", on(5, 27), :decided(on(6, 16))),
      recent,
    ])
  }

  applications.push(Application { ..held, permit_type: "fence" })
  at_once = estimate_period(applications, on(6, 1), on(6, 30))
  one_at_a_time = june_caseload(applications).report()
  expect at_once.curves == one_at_a_time.curves
  for report in [at_once, one_at_a_time] {
    decks = report.curves["deck"]
    expect report.curves.keys() == ["deck", "fence"]
    expect (decks.cases, decks.decided, decks.oldest) == (56_000, 28_000, 31)
    expect report.typical_wait("deck") == 20
    expect report.backlog("deck") == Backlog {
      carried_in: 42_000,
      filed: 28_000,
      decided: 28_000,
      withdrawn: 14_000,
      still_open: 28_000,
    }

    expect (report.remaining_wait(held), report.likely_date(held)) == (17, none)
    expect (report.remaining_wait(recent), report.likely_date(recent)) == (8, on(7, 8))
    expect report.curves["fence"].cases == 0
    expect report.backlog("fence")
      == Backlog { carried_in: 1, filed: 0, decided: 0, withdrawn: 0, still_open: 1 }
  }
}
