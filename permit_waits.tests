import sim
import ./test/plain

fn on(month: Int, day: Int, year: Int = 2026) -> Date {
  Date.of(year, month, day) else panic("that's a date")
}

fn plus(date: Date, days: Int) -> Date { date.plus_days(days) else panic("that's a date") }

fn permit(
  permit_type: Str,
  filed: Date,
  outcome: Outcome = :open,
  holds: List<Hold> = [],
) -> Application {
  Application { permit_type, filed, outcome, holds }
}

test "open cases lengthen the typical wait" {
  finished = [
    permit("deck", on(3, 1), :decided(on(3, 6))),
    permit("deck", on(3, 1), :decided(on(3, 11))),
    permit("deck", on(3, 1), :decided(on(4, 10))),
  ]
  expect estimate(finished, on(6, 9)).typical_wait("deck") == 10

  var all = copy finished[..]
  all.extend([permit("deck", on(3, 1)), permit("deck", on(3, 11))])
  expect estimate(all, on(6, 9)).typical_wait("deck") == 40

  all.extend([permit("deck", on(3, 21)), permit("deck", on(3, 31))])
  expect estimate(all, on(6, 9)).typical_wait("deck") is none
}

test "each permit type has its own figures" {
  applications = [
    permit("sign", on(3, 1), :decided(on(3, 4))),
    permit("tower", on(3, 1)),
    permit("deck", on(3, 1), :decided(on(3, 21))),
    permit("sign", on(3, 30)),
  ]
  report = estimate(applications, on(3, 31))
  expect report.curves.map((name, curve) => "{name} {curve.decided}/{curve.cases}")
    == ["sign 1/2", "tower 0/1", "deck 1/1"]
  expect ["sign", "tower", "deck", "Deck", "deck "].map(name => report.typical_wait(name))
    == [3, none, 20, none, none]
}

test "a report for an earlier date knows nothing of what came later" {
  applications = [
    permit("deck", on(3, 1), :decided(on(4, 20))),
    permit("sign", on(4, 10), :decided(on(4, 11))),
  ]
  report = estimate(applications, on(3, 31))
  expect report.curves.keys() == ["deck"]
  expect report.typical_wait("deck") is none
}

test "no applications give an empty report" { expect estimate([], on(3, 1)).curves.is_empty() }

test "a bad history is named by its position" {
  applications = [permit("deck", on(3, 1)), permit("deck", on(3, 10), :decided(on(3, 9)))]
  expect estimate(applications, on(3, 31)) fails BadHistory {
    index: 1,
    problem: :closed_before_filed,
  }
}

test "the first bad history is the one that's named, whichever part it's in" {
  var applications = List.filled(9, permit("deck", on(3, 1)))
  first = each(0..8)
  applications[first] = permit("deck", on(4, 20), :open, [Hold { from: on(3, 3), until: on(3, 2) }])
  applications[8] = permit("deck", on(3, 10), :decided(on(3, 9)))
  expect estimate_in_parts(applications, none, on(3, 31), each(1..=9)) fails refusal
    and refusal == BadHistory { index: first, problem: :hold_ends_before_it_starts }
}

test "a caseload carries on after it refuses an application" {
  var caseload = Caseload.new(on(3, 3))
  expect caseload.add(permit("sign", on(3, 2), :decided(on(3, 1)))) fails :closed_before_filed
  caseload.add(permit("deck", on(3, 1), :decided(on(3, 2))))
  caseload.add(permit("deck", on(3, 1)))
  expect caseload.tally("sign") is none
  expect caseload.tally("deck") is some(counts)
    and counts.pending == [2, 2, 1]
    and counts.decided == [0, 1, 0]
}

// With no shortcuts, every claim would still be met, and reading would only be slow.
test "a caseload and its report each keep a shortcut to every type" {
  names = ["new building", "roof repair", "solar panels"]
  var caseload = Caseload.new(on(3, 10))
  for name in names { caseload.add(permit(name, on(3, 1))) }

  report = caseload.report()
  for position, name in names {
    expect caseload.shortcuts.find(caseload.cases, name) == position
    expect report.shortcuts.find(report.curves, name) == position
  }
}

fn deck_report() -> Report {
  estimate(
    [
      permit("deck", on(3, 1), :decided(on(3, 6))),
      permit("deck", on(3, 1), :decided(on(3, 31))),
      permit("deck", on(3, 1), :decided(on(5, 20))),
    ],
    on(6, 9),
  )
}

test "an open case's remaining wait depends on how long the office has had it" {
  report = deck_report()
  expect report.remaining_wait(permit("deck", on(6, 9))) == 30
  expect report.remaining_wait(permit("deck", on(4, 30))) == 40
  expect report.remaining_wait(permit("deck", on(5, 30)), 90) == 70

  on_hold = permit("deck", on(4, 30), :open, [Hold { from: on(5, 10) }])
  expect report.remaining_wait(on_hold) == 20

  // It was still open on the report's date.
  expect report.remaining_wait(permit("deck", on(4, 30), :decided(on(6, 10)))) == 40
}

test "a case unlike any that has finished has no remaining wait" {
  unlike = each(permit("deck", on(3, 1)), permit("tower", on(5, 30)))
  expect deck_report().remaining_wait(unlike) is none
}

test "only an open case with a sound history can be asked about" {
  withdrawn = permit("deck", on(5, 30), :withdrawn(on(6, 9)))
  not_open =
    each(permit("deck", on(5, 30), :decided(on(6, 9))), withdrawn, permit("deck", on(6, 10)))
  expect deck_report().remaining_wait(not_open) fails NotOpen {}

  backward = permit("deck", on(5, 30), :decided(on(5, 20)))
  expect deck_report().remaining_wait(backward) fails Problem.closed_before_filed
}

test "every open case can be asked about at once" {
  applications = [
    permit("deck", on(6, 9)),
    permit("deck", on(3, 1), :decided(on(3, 6))),
    permit("tower", on(5, 30)),
    permit("deck", on(6, 10)),
  ]
  expect deck_report().remaining_waits(applications)
    == [OpenCase { index: 0, remaining: 30 }, OpenCase { index: 2, remaining: none }]
  expect deck_report().remaining_waits([]).is_empty()
}

test "the first open case with a bad history is named by its position" {
  bad = permit("deck", on(5, 30), :open, [Hold { from: on(6, 4), until: on(6, 3) }])
  applications = [
    permit("deck", on(5, 30)),
    permit("deck", on(3, 10), :decided(on(3, 9))),
    permit("deck", on(5, 30)),
    bad,
    bad,
  ]
  expect deck_report().remaining_waits_in_parts(applications, 50, each(1..=5)) fails BadHistory {
    index: 3,
    problem: :hold_ends_before_it_starts,
  }
}

test "a failure says what was wrong" {
  expect "{BadHistory { index: 3, problem: :closed_before_filed }}"
    == "the application at index 3 was refused, since it was decided or withdrawn before it was filed"
  expect "{Problem.hold_ends_before_it_starts}" == "one of its holds ends before it starts"
  expect "{Problem.hold_starts_before_filed}" == "one of its holds starts before it was filed"
  expect "{BadHistory { index: 1, problem: :hold_starts_before_filed }}"
    == "the application at index 1 was refused, since one of its holds starts before it was filed"
  expect "{NotOpen {}}" == "the application wasn't open on the report's date"
}

// A history in small numbers, so that holds overlap and ages tie.
type FewDays = Int where 0 <= it < 16
type Ending = open | decided(FewDays) | withdrawn(FewDays)
type Sketch { is_deck: Bool, filed: FewDays, ending: Ending, holds: List<(FewDays, FewDays?)> }

// A sketch counts its days from this one.
const day_zero = on(10, 4, 2024)

fn Sketch.application(self) -> Application {
  filed = plus(day_zero, @filed)
  outcome: Outcome = match @ending {
    :open => :open
    :decided(after) => :decided(plus(filed, after))
    :withdrawn(after) => :withdrawn(plus(filed, after))
  }

  holds = @holds.map(((from, length)) => Hold {
    from: plus(filed, from),
    until: length.map(days => plus(filed, from + days)),
  })

  permit(if @is_deck { "deck" } else { "sign" }, filed, outcome, holds)
}

// The plain version lives through the calendar a day at a time, and counts as it goes.
fn Sketch.count_plainly(self, as_of: Int, edit pending: [Int], edit decisions: [Int]) {
  var age = 0
  for today in @filed..=as_of {
    if today == @filed { pending[0] += 1 }
    if @ending is :decided(after) and today == @filed + after { decisions[age] += 1 }
    if @ending is :decided(after) | :withdrawn(after) and today == @filed + after { return }

    is_held = @holds.any(((from, length)) => from <= today - @filed < from + (length else 99))
    if today < as_of and not is_held {
      age += 1
      pending[age] += 1
    }
  }
}

test "the counts from whole histories match the plain version" (sketches: [Sketch], back: FewDays) {
  as_of = 25 - back
  var caseload = Caseload.new(plus(day_zero, as_of)), pending = [0; 26], decisions = [0; 26]
  for sketch in sketches {
    caseload.add(sketch.application())
    if sketch.is_deck { sketch.count_plainly(as_of, edit pending, edit decisions) }
  }

  ages = pending.count(count => count > 0)
  if caseload.tally("deck") is some(counts) {
    expect counts.pending == pending[..ages] and counts.decided == decisions[..ages]
  } else {
    expect ages == 0
  }
}

test "any history has the plain version's wait" (application: Application, as_of: Date) {
  expect_plain_wait(application, as_of)
}

fn expect_plain_wait(application: Application, as_of: Date) {
  expect application.is_open_on(as_of) == plain.is_open_on(application, as_of)
  expected = plain.wait(application, as_of) catch problem {
    expect application.wait(as_of) fails named and named == problem
    return
  }

  expect application.wait(as_of) == expected
}

// Its days run from late in one year to early March, and it has up to 12 holds, which may lie
// beyond its close.
fn any_application(permit_type: Str) -> Application {
  filed = plus(on(12, 13, 2024), Sim.below(60))
  closed = plus(filed, Sim.below(40))
  var holds = List.filled_by(Sim.below(sim.one_of([1, 4, 13])), _ => {
    from = plus(filed, max(Sim.below(50) - 5, 0))
    Hold { from, until: if Sim.below(12) == 0 { none } else { plus(from, Sim.below(9)) } }
  })

  if Sim.below(2) == 0 { holds.sort_by(hold => hold.from) }
  outcomes: List<Outcome> = [:open, :decided(closed), :decided(closed), :withdrawn(closed)]
  permit(permit_type, filed, sim.one_of(outcomes), holds)
}

test "a likely history has the plain version's wait, or its refusal" (days: u8) {
  as_of = plus(on(12, 3, 2024), days % 120)
  var application = any_application("deck")
  expect_plain_wait(application, as_of)

  from = plus(application.filed, -1 - Sim.below(5))
  early = Hold { from, until: sim.one_of([none, from, from.plus_days(Sim.below(9))]) }
  application.holds.insert(Sim.below(application.holds.size + 1), early)
  expect_plain_wait(application, as_of)

  backward = Hold { from: on(1, 12, 2025), until: on(1, 11, 2025) }
  application.holds.insert(Sim.below(application.holds.size + 1), backward)
  expect_plain_wait(application, as_of)

  application.holds.retain(hold => hold != early)
  expect_plain_wait(application, as_of)
}

// Names of any length, of which many differ in only one letter.
fn any_name() -> Text {
  size = sim.one_of([0, 3, 7, 8, 9, 15, 16, 17, 25, 32, 33, 50])
  before = Sim.below(size + 1)
  if before == size {
    "a".repeat(size)
  } else {
    "a".repeat(before) + "b" + "a".repeat(size - before - 1)
  }
}

test "a report has the plain version's answers" (count: FewDays, days: u8) {
  names = List.filled_by(1 + Sim.below(8), _ => any_name())
  applications = List.filled_by(3 * count, _ => any_application(sim.one_of(names)))
  as_of = plus(on(12, 3, 2024), days % 120)
  expect plain.agrees(estimate(applications, as_of), applications)
  expect plain.agrees(estimate_in_parts(applications, none, as_of, 1 + Sim.below(20)), applications)
}

test "asking about every open case is the same as asking about each" (days: u8, percent: Percent) {
  applications = List.filled_by(30, _ => any_application(sim.one_of(["deck", "new building"])))
  report = estimate(applications, plus(on(12, 3, 2024), days % 120))
  var expected = List<OpenCase>()
  for index, application in applications {
    if not plain.is_open_on(application, report.as_of) { continue }
    expected.push(OpenCase { index, remaining: report.remaining_wait(application, percent) })
  }

  expect report.remaining_waits_in_parts(applications, percent, 1 + Sim.below(40)) == expected
}

// Periods

fn june_caseload(applications: [Application]) -> Caseload {
  var caseload = Caseload.for_period(on(6, 1), on(6, 30))
  for application in applications { caseload.add(application) }

  caseload
}

// A test that calls this runs once for each way of making a report.
fn june_report(applications: [Application]) -> Report {
  match each(0..3) {
    0 => estimate_period(applications, on(6, 1), on(6, 30))
    1 => estimate_in_parts(applications, on(6, 1), on(6, 30), 2)
    else => june_caseload(applications).report()
  }
}

fn june_tally(applications: [Application]) -> Tally {
  june_caseload(applications).tally("deck") else panic("there are decks")
}

// Each pair is a count, and the last age that has it.
fn runs(pairs: [(Int, Int)]) -> List<Int> {
  var counts = List<Int>()
  for (count, last_age) in pairs { counts.grow_to(last_age + 1, count) }

  counts
}

test "a period shows a slowdown that older cases would drown" {
  (b, e) = (permit("deck", on(5, 27)), permit("deck", on(6, 15)))
  var applications = List.filled(5, permit("deck", on(1, 5), :decided(on(1, 10))))
  applications.extend([
    permit("deck", on(5, 22), :decided(on(6, 11))),
    b,
    permit("deck", on(5, 30), :withdrawn(on(6, 7))),
    permit("deck", on(6, 1), :decided(on(6, 13))),
    e,
  ])

  expect june_tally(applications).pending
    == runs([(2, 1), (3, 4), (4, 8), (3, 9), (4, 12), (3, 15), (2, 20), (1, 34)])

  report = june_report(applications)
  expect [12, 20].map(age => report.curves["deck"].share_waiting(age)) == [0.75, 0.375]
  expect (report.curves["deck"].cases, report.typical_wait("deck")) == (5, 20)
  expect Curve.of(june_tally(applications)).cases == 5
  expect report.remaining_wait(e) == 5
  expect report.remaining_wait(b) is none
  expect report.backlog("deck")
    == Backlog { carried_in: 3, filed: 2, decided: 2, withdrawn: 1, still_open: 2 }

  for all in [
    estimate(applications, on(6, 30)),
    estimate_period(applications, on(1, 5), on(6, 30)),
  ] {
    expect (all.curves["deck"].cases, all.typical_wait("deck")) == (10, 5)
  }
}

test "a period includes its first day and its last, and no others" {
  applications = [
    permit("deck", on(5, 22), :decided(on(5, 31))),
    permit("deck", on(5, 22), :decided(on(6, 1))),
    permit("deck", on(5, 22), :decided(on(7, 1))),
    permit("deck", on(7, 1)),
    permit("fence", on(5, 22), :withdrawn(on(5, 31))),
  ]

  expect june_tally(applications).pending == runs([(0, 9), (2, 10), (1, 39)])
  expect june_tally(applications).decided == runs([(0, 9), (1, 10), (0, 39)])
  expect june_caseload(applications).tally("fence") is none

  report = june_report(applications)
  expect report.curves.keys() == ["deck"]
  expect report.typical_wait("deck") is none
  expect report.backlog("deck")
    == Backlog { carried_in: 2, filed: 0, decided: 1, withdrawn: 0, still_open: 1 }
  expect [-1, 0, 10].map(age => report.curves["deck"].share_waiting(age)) == [1.0, none, none]
}

test "holds are subtracted on both sides of a period's first day" {
  counts = june_tally([
    permit("deck", on(5, 1), :decided(on(6, 16)), [
      Hold { from: on(5, 11), until: on(5, 26) },
      Hold { from: on(5, 21), until: on(6, 6) },
    ]),
    permit("deck", on(5, 1), :open, [Hold { from: on(5, 4) }]),
    permit("deck", on(5, 1), :decided(on(6, 20)), [Hold { from: on(5, 8) }]),
  ])

  expect counts.pending == runs([(0, 6), (1, 7), (0, 9), (1, 20)])
  expect Curve.of(counts).cases == 2
  expect counts.decided == runs([(0, 6), (1, 7), (0, 19), (1, 20)])
}

test "no answer is guessed across unseen ages" {
  recent = permit("deck", on(6, 20))
  applications = [
    permit("deck", on(6, 20), :decided(on(6, 25))),
    recent,
    recent,
    permit("deck", on(3, 1), :decided(on(6, 9))),
  ]
  expect june_tally(applications).pending == runs([(3, 5), (2, 10), (0, 91), (1, 100)])

  report = june_report(applications)
  decks = report.curves["deck"]
  expect decks.share_waiting(10) is some(share) and (share - 2.0 / 3.0).abs() < 1e-15
  expect [11, 100, 101].all(age => decks.share_waiting(age) is none)
  expect decks.percentile(25) == 5
  expect report.typical_wait("deck") is none
  expect report.remaining_wait(recent) is none
}

test "old cases have remaining waits beyond a fall to 0" {
  applications = [
    permit("deck", on(6, 10), :decided(on(6, 12))),
    permit("deck", on(3, 1), :decided(on(6, 29))),
    permit("deck", on(3, 1)),
    permit("deck", on(3, 20)),
  ]

  report = june_report(applications)
  expect report.typical_wait("deck") == 2
  expect [2, 50, 200].all(age => report.curves["deck"].share_waiting(age) == 0.0)
  expect report.remaining_wait(applications[3]) == 18
  expect report.remaining_wait(applications[3], 75) is none
  expect report.remaining_wait(applications[2]) is none
  expect report.remaining_waits(applications)
    == [OpenCase { index: 2, remaining: none }, OpenCase { index: 3, remaining: 18 }]
}

test "a remaining wait is exact where the share is too small to keep" {
  today = on(6, 30)
  var applications = List<Application>()
  for age in 0..200 {
    filed = plus(today, -age)
    applications.extend([permit("deck", filed), permit("deck", filed, :decided(today))])
  }

  var caseload = Caseload.for_period(today, today)
  for application in applications { caseload.add(application) }

  expect caseload.tally("deck") is some(counts)
    and counts.pending == List.filled(200, 2)
    and counts.decided == List.filled(200, 1)

  report = estimate_period(applications, today, today)
  expect (report.typical_wait("deck"), report.curves["deck"].percentile(90)) == (0, 3)
  expect report.backlog("deck")
    == Backlog { carried_in: 398, filed: 2, decided: 200, withdrawn: 0, still_open: 200 }
  (percent, expected) = each((50, 1), (75, 2), (90, 4))
  expect report.remaining_wait(applications[2 * 150], percent) == expected
}

test "a period that starts after the report's date is refused" {
  (since, as_of) = (on(7, 1), on(6, 30))
  expect estimate_period([], since, as_of) fails BadPeriod { .. }
  expect estimate_period(
    [permit("deck", on(3, 10), :decided(on(3, 9)))],
    since,
    as_of,
  ) fails BadPeriod { .. }
  expect Caseload.for_period(since, as_of) fails BadPeriod { .. }
  expect "{BadPeriod { since, as_of }}"
    == "the period's first day, 2026-07-01, is after the report's date, 2026-06-30"
}

test "a history that runs backward is refused, though it was closed before the period" {
  applications = [permit("deck", on(6, 2)), permit("deck", on(3, 10), :decided(on(3, 5)))]
  expect estimate_period(applications, on(6, 1), on(6, 30)) fails BadHistory {
    index: 1,
    problem: :closed_before_filed,
  }

  expect june_caseload(applications) fails Problem.closed_before_filed
}

// The plain version lives through the period, and notes each age that the case has on a day when
// it's with the office. A stalled case has none that counts.
fn ages_in_period(application: Application, since: Date, as_of: Date) -> List<Int> {
  if plain.is_stalled(application, since, as_of) { return [] }

  var ages = List<Int>()
  for days in 0..=as_of.day_number() - since.day_number() {
    today = plus(since, days)
    if application.outcome is :decided(closed) | :withdrawn(closed) and closed < today { break }

    if plain.wait(application, today) is some(so_far) { ages.push_unique(so_far.age()) }
  }

  ages
}

test "a period's counts are those of living through it" (
  count: FewDays,
  start: u8,
  length: FewDays,
) {
  applications =
    List.filled_by(2 * count, _ => any_application(sim.one_of(["deck", "new building"])))
  since = plus(on(12, 3, 2024), start % 120)
  as_of = plus(since, 2 * length)
  var caseload = Caseload.for_period(since, as_of)
  var pending = List<Int>(), decisions = List<Int>()
  for application in applications {
    caseload.add(application)
    if application.permit_type != "deck" { continue }

    ages = ages_in_period(application, since, as_of)
    last_age = ages.last() else continue
    pending.grow_to(last_age + 1, 0)
    decisions.grow_to(last_age + 1, 0)
    for age in ages { pending[age] += 1 }

    decisions[last_age] += Int(application.outcome is :decided(date) and date <= as_of)
  }

  if caseload.tally("deck") is some(counts) {
    expect counts.pending == pending and counts.decided == decisions
  } else {
    expect pending.is_empty()
  }

  at_once = estimate_in_parts(applications, since, as_of, 1 + Sim.below(40))
  expect at_once.curves == caseload.report().curves
  expect at_once.curves.keys() == caseload.report().curves.keys()
}

test "a period from the earliest filing changes no answer" (
  count: FewDays,
  earlier: FewDays,
  days: u8,
) {
  applications = List.filled_by(1 + 2 * count, _ => any_application(sim.one_of(["deck", "sign"])))
  earliest = applications.map(application => application.filed).min() else never
  (since, as_of) = (plus(earliest, -earlier), plus(earliest, days))
  expect plain.agrees(estimate_period(applications, since, as_of), applications)
}

test "there's no backlog without a period, or for a type with no case in it" {
  applications = [permit("deck", on(5, 22), :withdrawn(on(5, 31)))]
  expect estimate(applications, on(6, 30)).backlog("deck") is none
  expect june_report(applications).backlog("deck") is none
}

test "a case that has been on hold since its filing is still carried in" {
  held = permit("deck", on(5, 1), :withdrawn(on(7, 1)), [Hold { from: on(5, 1) }])
  expect june_tally([held]).pending.is_empty()
  expect june_report([held]).backlog("deck")
    == Backlog { carried_in: 1, filed: 0, decided: 0, withdrawn: 0, still_open: 1 }
}

test "a backlog has the counts that the dates give" (count: FewDays, start: u8, length: FewDays) {
  applications = List.filled_by(3 * count, _ => any_application(sim.one_of(["deck", "sign"])))
  since = plus(on(12, 3, 2024), start % 120)
  as_of = plus(since, length)
  report = estimate_in_parts(applications, since, as_of, 1 + Sim.below(50))
  expect report.backlog("deck") == plain.backlog(applications, "deck", since, as_of)
}

// Stalled cases

test "abandoned cases don't slow a later period" {
  abandoned = permit("deck", on(3, 1, 2020), :open, [Hold { from: on(3, 11, 2020) }])
  finished = [on(6, 11), on(6, 11), on(6, 29)].map(date => permit("deck", on(6, 1), :decided(date)))
  applications = finished + List.filled(3, abandoned)

  report = june_report(applications)
  expect (report.curves["deck"].cases, report.typical_wait("deck")) == (3, 10)
  expect june_tally(applications).pending == runs([(3, 10), (1, 28)])
  expect report.backlog("deck")
    == Backlog { carried_in: 3, filed: 3, decided: 3, withdrawn: 0, still_open: 3 }
  expect report.remaining_wait(abandoned) == 18
  expect report.likely_date(abandoned) is none

  for all in [
    estimate(applications, on(6, 30)),
    estimate_period(applications, abandoned.filed, on(6, 30)),
  ] {
    expect (all.curves["deck"].cases, all.typical_wait("deck")) == (6, 28)
  }
}

test "a case is pending if it aged a day in the period, or was filed or decided in it" {
  cases: List<(Application, List<Int>)> = [
    (permit("deck", on(5, 1), :open, [Hold { from: on(5, 31) }]), []),
    (permit("deck", on(5, 1), :open, [Hold { from: on(6, 1) }]), [31]),
    (permit("deck", on(5, 1), :open, [Hold { from: on(5, 11), until: on(6, 30) }]), []),
    (permit("deck", on(5, 1), :open, [Hold { from: on(5, 21), until: on(6, 29) }]), [20, 21]),
    (permit("deck", on(5, 1), :decided(on(6, 20)), [Hold { from: on(5, 8) }]), [7]),
    (permit("deck", on(5, 1), :withdrawn(on(6, 20)), [Hold { from: on(5, 4) }]), []),
    (
      permit("deck", on(5, 1), :open, [
        Hold { from: on(5, 6), until: on(6, 15) },
        Hold { from: on(6, 15) },
      ]),
      [],
    ),
    (permit("deck", on(6, 10), :open, [Hold { from: on(6, 10) }]), [0]),
  ]

  for (application, ages) in cases { expect june_tally([application]).pending == ones_at(ages) }

  applications = cases.map(case => case.0)
  expect june_tally(applications).pending == ones_at([0, 7, 20, 21, 31])
  expect june_tally(applications).decided == runs([(0, 6), (1, 7), (0, 31)])

  report = june_report(applications)
  expect report.curves["deck"] == Curve.of(june_tally(applications))
  expect report.curves["deck"].cases == 4
  expect report.backlog("deck")
    == Backlog { carried_in: 7, filed: 1, decided: 1, withdrawn: 1, still_open: 6 }
}

fn ones_at(ages: [Int]) -> List<Int> {
  List.filled_by((ages.max() else -1) + 1, age => Int(ages.has(age)))
}

test "a type with only a stalled case keeps its place and its backlog, and has an empty curve" {
  fence = permit("fence", on(5, 1), :open, [Hold { from: on(5, 4) }])
  applications = [fence, permit("deck", on(6, 1)), permit("deck", on(6, 2))]
  expect june_caseload(applications).tally("fence") == Tally.of([])

  report = june_report(applications)
  expect report.curves.keys() == ["fence", "deck"]
  expect report.curves["fence"].cases == 0 and report.curves["fence"].oldest is none
  expect report.typical_wait("fence") is none
  expect report.backlog("fence")
    == Backlog { carried_in: 1, filed: 0, decided: 0, withdrawn: 0, still_open: 1 }
  expect report.remaining_wait(fence) is none
  expect report.likely_date(fence) is none
}

test "a case that the office couldn't work on in a period changes nothing in its curve" (
  count: FewDays,
  start: u8,
  length: FewDays,
) {
  since = plus(on(12, 18, 2024), start % 90)
  as_of = plus(since, length)
  others = [permit("deck", since)] + List.filled_by(2 * count, _ => any_application("deck"))

  // Two holds share the days from the period's eve to its end between them.
  head_start = 1 + Sim.below(30)
  (filed, split) = (plus(since, -head_start), plus(since, Sim.below(length + 2) - 1))
  outcomes: List<Outcome> = [
    :open,
    :withdrawn(plus(since, Sim.below(20))),
    :decided(plus(as_of, 1)),
  ]
  held = permit("deck", filed, sim.one_of(outcomes), [
    Hold { from: split, until: if Sim.below(2) == 0 { none } else { as_of } },
    Hold { from: plus(filed, Sim.below(head_start)), until: split },
  ])

  var all = copy others[..]
  all.insert(Sim.below(all.size + 1), held)
  expect estimate_in_parts(all, since, as_of, 1 + Sim.below(40)).curves
    == estimate_period(others, since, as_of).curves
}

// Likely dates

// By this report, a deck that has waited 20 days has 20 to go.
fn march_report() -> Report {
  finished = [on(3, 6), on(3, 11), on(4, 10)].map(date => permit("deck", on(3, 1), :decided(date)))
  estimate(finished + [permit("deck", on(3, 1)), permit("deck", on(6, 10))], on(6, 30))
}

test "a likely date is the day on which the remaining wait runs out, if there is one" {
  expect march_report().likely_date(permit("deck", on(6, 10))) == on(7, 20)
  expect march_report().likely_date(permit("deck", on(6, 10)), 75) is none
  expect march_report().likely_date(permit("deck", on(3, 1))) is none
  expect march_report().likely_date(permit("fence", on(6, 10))) is none
}

test "a likely date takes a percentage, which is 50 if it's left out" {
  (older, newer) = (permit("deck", on(6, 25)), permit("deck", on(6, 30)))
  finished = [on(1, 15), on(1, 25), on(2, 4), on(2, 14)].map(
    date => permit("deck", on(1, 5), :decided(date))
  )
  report = estimate(finished + [older, newer], on(6, 30))
  (asked, dates) =
    each((older, (on(7, 5), on(7, 15), on(8, 4))), (newer, (on(7, 10), on(7, 20), on(8, 9))))

  expect report.likely_date(asked, 25) == dates.0
  expect report.likely_date(asked) == dates.1
  expect report.likely_date(asked, 90) == dates.2
}

test "a period's likely date is from the period's waits" {
  asked = permit("deck", on(6, 25))
  applications = List.filled(3, permit("deck", on(1, 5), :decided(on(1, 15))))
    + [permit("deck", on(5, 22), :decided(on(6, 21))), permit("deck", on(5, 27)), asked]
  expect estimate(applications, on(6, 30)).likely_date(asked) == on(7, 5)
  expect june_report(applications).likely_date(asked) == on(7, 25)
}

test "a likely date counts a leap day" {
  (first, second) = (permit("deck", on(1, 30, 2028)), permit("deck", on(1, 31, 2028)))
  finished = permit("deck", on(11, 1, 2027), :decided(on(12, 1, 2027)))
  report = estimate([finished, first, second], on(2, 20, 2028))
  expect report.likely_date(first) == on(2, 29, 2028)
  expect report.likely_date(second) == on(3, 1, 2028)
}

test "there's no likely date beyond the calendar's end" {
  (first, second) = (permit("deck", on(12, 1, 9999)), permit("deck", on(12, 2, 9999)))
  finished = permit("deck", on(10, 1, 9999), :decided(on(10, 31, 9999)))
  report = estimate([finished, first, second], on(12, 20, 9999))
  expect report.likely_date(first) == on(12, 31, 9999)
  expect report.remaining_wait(second) == 12
  expect report.likely_date(second) is none

  one_day = Hold { from: on(12, 30, 9999), until: on(12, 31, 9999) }
  expect report.likely_date(Application { ..first, holds: [one_day] }) is none
}

test "a close after the report's date makes no difference to a likely date" {
  outcome: Outcome = each(:open, :decided(on(7, 3)), :withdrawn(on(7, 3)))
  report = march_report()
  expect report.likely_date(permit("deck", on(6, 10), outcome)) == on(7, 20)

  // Nor does it cut a hold short.
  (until, expected): (Date?, Date?) = each((on(7, 6), on(7, 25)), (none, none))
  expect report.likely_date(permit("deck", on(6, 10), outcome, [Hold { from: on(7, 1), until }]))
    == expected
}

test "only an open case with a sound history can be given a likely date" {
  report = march_report()
  expect report.likely_date(permit("deck", on(3, 1), :decided(on(4, 10)))) fails NotOpen {}
  expect report.likely_date(permit("deck", on(7, 1))) fails NotOpen {}
  expect report.likely_date(
    permit("deck", on(3, 10), :decided(on(3, 5)))
  ) fails Problem.closed_before_filed

  backward = permit("deck", on(6, 10), :open, [Hold { from: on(9, 2), until: on(9, 1) }])
  expect report.likely_date(backward) fails Problem.hold_ends_before_it_starts
}

test "a case that's on hold has a later date, or none until the hold has an end" {
  (until, expected): (Date?, Date?) =
    each((on(6, 30), on(7, 20)), (on(7, 10), on(7, 30)), (none, none))
  held = permit("deck", on(6, 5), :open, [Hold { from: on(6, 25), until }])
  expect march_report().remaining_wait(held) == 20
  expect march_report().likely_date(held) == expected
}

test "a likely date is that of living through the remaining wait" (
  days: u8,
  period: FewDays?,
  percent: Percent,
) {
  applications = List.filled_by(30, _ => any_application("deck"))
  today = plus(on(1, 2, 2025), days % 60)
  report = estimate_in_parts(applications, period.map(length => plus(today, -length)), today, 9)
  for application in applications.filter(case => case.is_open_on(report.as_of)) {
    expect report.likely_date(application, percent)
      == plain.likely_date(application, report.as_of, report.remaining_wait(application, percent))
  }
}

// Holds from before the filing

test "a hold may start on the filing day, or after the close" {
  (from, until, days) =
    each((on(3, 27), on(3, 29), 28), (on(3, 1), on(3, 3), 28), (on(4, 5), on(4, 10), 30))
  held = permit("deck", on(3, 1), :decided(on(3, 31)), [Hold { from, until }])
  expect held.wait(on(6, 30)) == Wait.decided(days)
}

test "a hold that starts before the filing is refused by every call that reads a history" {
  (from, until) = each(
    (on(3, 27, 2025), on(3, 29)),
    (on(2, 28), on(3, 3)),
    (on(2, 1), on(2, 5)),
    (on(2, 1), on(2, 1)),
  )

  bad = permit("deck", on(3, 1), :decided(on(3, 31)), [Hold { from, until }])
  second = BadHistory { index: 1, problem: :hold_starts_before_filed }
  for as_of in [on(6, 30), on(1, 31)] {
    expect bad.wait(as_of) fails Problem.hold_starts_before_filed
    expect estimate([permit("deck", on(1, 5)), bad], as_of) fails BadHistory(named)
      and named == second
  }

  expect estimate_period([permit("deck", on(1, 5)), bad], on(6, 1), on(6, 30)) fails BadHistory(
    named
  ) and named == second
  expect june_caseload([bad]) fails Problem.hold_starts_before_filed

  (report, asked) = (march_report(), Application { ..bad, outcome: :open })
  expect report.remaining_wait(asked) fails Problem.hold_starts_before_filed
  expect report.likely_date(asked) fails Problem.hold_starts_before_filed
  expect report.remaining_waits([permit("deck", on(1, 5)), asked]) fails BadHistory(named)
    and named == second
}

test "a history's other problems are named ahead of an early hold" {
  (early, backward) =
    (Hold { from: on(2, 1), until: on(2, 5) }, Hold { from: on(3, 5), until: on(3, 4) })
  lists: List<List<Hold>> = [
    [Hold { from: on(2, 5), until: on(2, 1) }],
    [early, backward],
    [backward, early],
  ]
  as_of = each(on(6, 30), on(1, 31))
  for holds in lists {
    closed_later = permit("deck", on(3, 1), :decided(on(3, 31)), holds)
    closed_earlier = permit("deck", on(3, 1), :decided(on(2, 28)), holds)
    expect closed_later.wait(as_of) fails :hold_ends_before_it_starts
    expect closed_earlier.wait(as_of) fails :closed_before_filed
  }
}
