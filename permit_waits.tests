import sim
import ./test/plain

fn day(number: Int) -> Date { Date.from_day_number(20_000 + number) }

fn decided(permit_type: Str, filed: Int, on: Int) -> Application {
  Application { permit_type, filed: day(filed), outcome: :decided(day(on)) }
}

fn open(permit_type: Str, filed: Int) -> Application {
  Application { permit_type, filed: day(filed) }
}

test "open cases lengthen the typical wait" {
  finished = [decided("deck", 0, 5), decided("deck", 0, 10), decided("deck", 0, 40)]
  expect estimate(finished, day(100)).typical_wait("deck") == 10

  var all = copy finished[..]
  all.extend([open("deck", 0), open("deck", 10)])
  expect estimate(all, day(100)).typical_wait("deck") == 40

  all.extend([open("deck", 20), open("deck", 30)])
  expect estimate(all, day(100)).typical_wait("deck") is none
}

test "each permit type has its own figures" {
  applications = [decided("sign", 0, 3), open("tower", 0), decided("deck", 0, 20), open("sign", 29)]
  report = estimate(applications, day(30))
  expect report.curves.map((name, curve) => "{name} {curve.decided}/{curve.cases}")
    == ["sign 1/2", "tower 0/1", "deck 1/1"]
  expect ["sign", "tower", "deck", "Deck", "deck "].map(name => report.typical_wait(name))
    == [3, none, 20, none, none]
}

test "a report for an earlier date knows nothing of what came later" {
  applications = [decided("deck", 0, 50), decided("sign", 40, 41)]
  report = estimate(applications, day(30))
  expect report.curves.keys() == ["deck"]
  expect report.typical_wait("deck") is none
}

test "no applications give an empty report" { expect estimate([], day(0)).curves.is_empty() }

test "a bad history is named by its position" {
  expect estimate([open("deck", 0), decided("deck", 9, 8)], day(30)) fails BadHistory {
    index: 1,
    problem: :closed_before_filed,
  }
}

test "the first bad history is the one that's named, whichever part it's in" {
  var applications = List.filled(9, open("deck", 0))
  first = each(0..8)
  applications[first] = Application {
    ..open("deck", 50),
    holds: [Hold { from: day(2), until: day(1) }],
  }

  applications[8] = decided("deck", 9, 8)
  _ = estimate_in_parts(applications, none, day(30), each(1..=9)) catch refusal {
    expect refusal == BadHistory { index: first, problem: :hold_ends_before_it_starts }
    return
  }

  panic("it should have been refused")
}

test "a caseload carries on after it refuses an application" {
  var caseload = Caseload.new(day(2))
  expect caseload.add(decided("sign", 1, 0)) fails :closed_before_filed
  caseload.add(decided("deck", 0, 1))
  caseload.add(open("deck", 0))
  expect caseload.tally("sign") is none
  expect caseload.tally("deck") is some(counts)
    and counts.pending == [2, 2, 1]
    and counts.decided == [0, 1, 0]
}

// With no shortcuts, every claim would still be met, and reading would only be slow.
test "a caseload and its report each keep a shortcut to every type" {
  names = ["new building", "roof repair", "solar panels"]
  var caseload = Caseload.new(day(9))
  for name in names { caseload.add(open(name, 0)) }

  report = caseload.report()
  for position, name in names {
    expect caseload.shortcuts.find(caseload.cases, name) == position
    expect report.shortcuts.find(report.curves, name) == position
  }
}

fn deck_report() -> Report {
  estimate([decided("deck", 0, 5), decided("deck", 0, 30), decided("deck", 0, 80)], day(100))
}

test "an open case's remaining wait depends on how long the office has had it" {
  report = deck_report()
  expect report.remaining_wait(open("deck", 100)) == 30
  expect report.remaining_wait(open("deck", 60)) == 40
  expect report.remaining_wait(open("deck", 90), 90) == 70

  on_hold = Application { ..open("deck", 60), holds: [Hold { from: day(70) }] }
  expect report.remaining_wait(on_hold) == 20

  // It was still open on the report's date.
  expect report.remaining_wait(decided("deck", 60, 101)) == 40
}

test "a case unlike any that has finished has no remaining wait" {
  expect deck_report().remaining_wait(each(open("deck", 0), open("tower", 90))) is none
}

test "only an open case with a sound history can be asked about" {
  withdrawn = Application { ..open("deck", 90), outcome: :withdrawn(day(100)) }
  not_open = each(decided("deck", 90, 100), withdrawn, open("deck", 101))
  expect deck_report().remaining_wait(not_open) fails NotOpen {}
  expect deck_report().remaining_wait(decided("deck", 90, 80)) fails Problem.closed_before_filed
}

test "every open case can be asked about at once" {
  applications = [open("deck", 100), decided("deck", 0, 5), open("tower", 90), open("deck", 101)]
  expect deck_report().remaining_waits(applications)
    == [OpenCase { index: 0, remaining: 30 }, OpenCase { index: 2, remaining: none }]
  expect deck_report().remaining_waits([]).is_empty()
}

test "the first open case with a bad history is named by its position" {
  bad = Application { ..open("deck", 90), holds: [Hold { from: day(95), until: day(94) }] }
  applications = [open("deck", 90), decided("deck", 9, 8), open("deck", 90), bad, bad]
  expect deck_report().remaining_waits_in_parts(applications, 50, each(1..=5)) fails BadHistory {
    index: 3,
    problem: :hold_ends_before_it_starts,
  }
}

test "a failure says what was wrong" {
  expect "{BadHistory { index: 3, problem: :closed_before_filed }}"
    == "the application at index 3 was refused, since it was decided or withdrawn before it was filed"
  expect "{Problem.hold_ends_before_it_starts}" == "one of its holds ends before it starts"
  expect "{NotOpen {}}" == "the application wasn't open on the report's date"
}

// A history in small numbers, so that holds overlap and ages tie.
type FewDays = Int where 0 <= it < 16
type Ending = open | decided(FewDays) | withdrawn(FewDays)
type Sketch { is_deck: Bool, filed: FewDays, ending: Ending, holds: List<(FewDays, FewDays?)> }

fn Sketch.application(self) -> Application {
  Application {
    permit_type: if @is_deck { "deck" } else { "sign" },
    filed: day(@filed),
    outcome: match @ending {
      :open => :open
      :decided(after) => :decided(day(@filed + after))
      :withdrawn(after) => :withdrawn(day(@filed + after))
    },
    holds: @holds.map(((from, length)) => Hold {
      from: day(@filed + from),
      until: length.map(n => day(@filed + from + n)),
    }),
  }
}

// The plain version lives through the calendar a day at a time, and counts as it goes.
fn Sketch.count_plainly(self, as_of: Int, edit pending: [Int], edit decisions: [Int]) {
  var age = 0
  for today in @filed..=as_of {
    if today == @filed { pending[0] += 1 }
    if @ending is :decided(after) and today == @filed + after { decisions[age] += 1 }
    if @ending is :decided(after) | :withdrawn(after) and today == @filed + after { return }

    is_held = @holds.any(((from, length)) => from <= today - @filed < from + (length else 99))
    if today < as_of and not is_held {
      age += 1
      pending[age] += 1
    }
  }
}

test "the counts from whole histories match the plain version" (sketches: [Sketch], back: FewDays) {
  as_of = 25 - back
  var caseload = Caseload.new(day(as_of)), pending = [0; 26], decisions = [0; 26]
  for sketch in sketches {
    caseload.add(sketch.application())
    if sketch.is_deck { sketch.count_plainly(as_of, edit pending, edit decisions) }
  }

  ages = pending.count(count => count > 0)
  if caseload.tally("deck") is some(counts) {
    expect counts.pending == pending[..ages] and counts.decided == decisions[..ages]
  } else {
    expect ages == 0
  }
}

test "any history has the plain version's wait" (application: Application, as_of: Date) {
  expect_plain_wait(application, as_of)
}

fn expect_plain_wait(application: Application, as_of: Date) {
  expect application.is_open_on(as_of) == plain.is_open_on(application, as_of)
  expect answer_of(() => application.wait(as_of)) == answer_of(() => plain.wait(application, as_of))
}

fn answer_of(read_wait: fn() -> Wait? fails Problem) -> (Wait?, Problem?) {
  found = read_wait() catch problem { return (none, problem) }
  (found, none)
}

// Its days run from late in one year to early March, and it has up to 12 holds, which may lie
// beyond its close.
fn any_application(permit_type: Str) -> Application {
  filed = 70 + Sim.below(60)
  closed = day(filed + Sim.below(40))
  var holds = List.filled_by(Sim.below(sim.one_of([1, 4, 13])), _ => {
    from = filed + max(Sim.below(50) - 5, 0)
    Hold {
      from: day(from),
      until: if Sim.below(12) == 0 { none } else { day(from + Sim.below(9)) },
    }
  })

  if Sim.below(2) == 0 { holds.sort_by(hold => hold.from) }
  outcomes: List<Outcome> = [:open, :decided(closed), :decided(closed), :withdrawn(closed)]
  Application { permit_type, filed: day(filed), outcome: sim.one_of(outcomes), holds }
}

test "a likely history has the plain version's wait, or its refusal" (days: u8) {
  as_of = day(60 + days % 120)
  var application = any_application("deck")
  expect_plain_wait(application, as_of)

  from = Date.from_day_number(application.filed.day_number() - 1 - Sim.below(5))
  early = Hold { from, until: sim.one_of([none, from, from.plus_days(Sim.below(9))]) }
  application.holds.insert(Sim.below(application.holds.size + 1), early)
  expect_plain_wait(application, as_of)

  backward = Hold { from: day(100), until: day(99) }
  application.holds.insert(Sim.below(application.holds.size + 1), backward)
  expect_plain_wait(application, as_of)

  application.holds.retain(hold => hold != early)
  expect_plain_wait(application, as_of)
}

// Names of any length, of which many differ in only one letter.
fn any_name() -> Text {
  size = sim.one_of([0, 3, 7, 8, 9, 15, 16, 17, 25, 32, 33, 50])
  before = Sim.below(size + 1)
  if before == size {
    "a".repeat(size)
  } else {
    "a".repeat(before) + "b" + "a".repeat(size - before - 1)
  }
}

test "a report has the plain version's answers" (count: FewDays, days: u8) {
  names = List.filled_by(1 + Sim.below(8), _ => any_name())
  applications = List.filled_by(3 * count, _ => any_application(sim.one_of(names)))
  as_of = day(60 + days % 120)
  expect plain.agrees(estimate(applications, as_of), applications)
  expect plain.agrees(estimate_in_parts(applications, none, as_of, 1 + Sim.below(20)), applications)
}

test "asking about every open case is the same as asking about each" (days: u8, percent: Percent) {
  applications = List.filled_by(30, _ => any_application(sim.one_of(["deck", "new building"])))
  report = estimate(applications, day(60 + days % 120))
  var expected = List<OpenCase>()
  for index, application in applications {
    if not plain.is_open_on(application, report.as_of) { continue }
    expected.push(OpenCase { index, remaining: report.remaining_wait(application, percent) })
  }

  expect report.remaining_waits_in_parts(applications, percent, 1 + Sim.below(40)) == expected
}

// Periods

fn on(month: Int, number: Int) -> Date { Date.of(2026, month, number) else panic("that's a date") }

fn deck(filed: Date, outcome: Outcome = :open, holds: List<Hold> = []) -> Application {
  Application { permit_type: "deck", filed, outcome, holds }
}

fn june_caseload(applications: [Application]) -> Caseload {
  var caseload = Caseload.for_period(on(6, 1), on(6, 30))
  for application in applications { caseload.add(application) }

  caseload
}

// A test that calls this runs once for each way of making a report.
fn june_report(applications: [Application]) -> Report {
  match each(0..3) {
    0 => estimate_period(applications, on(6, 1), on(6, 30))
    1 => estimate_in_parts(applications, on(6, 1), on(6, 30), 2)
    else => june_caseload(applications).report()
  }
}

fn june_tally(applications: [Application]) -> Tally {
  june_caseload(applications).tally("deck") else panic("there are decks")
}

// Each pair is a count, and the last age that has it.
fn runs(pairs: [(Int, Int)]) -> List<Int> {
  var counts = List<Int>()
  for (count, last_age) in pairs { counts.grow_to(last_age + 1, count) }

  counts
}

test "a period shows a slowdown that older cases would drown" {
  (b, e) = (deck(on(5, 27)), deck(on(6, 15)))
  var applications = List.filled(5, deck(on(1, 5), :decided(on(1, 10))))
  applications.extend([
    deck(on(5, 22), :decided(on(6, 11))),
    b,
    deck(on(5, 30), :withdrawn(on(6, 7))),
    deck(on(6, 1), :decided(on(6, 13))),
    e,
  ])

  expect june_tally(applications).pending
    == runs([(2, 1), (3, 4), (4, 8), (3, 9), (4, 12), (3, 15), (2, 20), (1, 34)])

  report = june_report(applications)
  expect [12, 20].map(age => report.curves["deck"].share_waiting(age)) == [0.75, 0.375]
  expect (report.curves["deck"].cases, report.typical_wait("deck")) == (5, 20)
  expect Curve.of(june_tally(applications)).cases == 5
  expect report.remaining_wait(e) == 5
  expect report.remaining_wait(b) is none
  expect report.backlog("deck")
    == Backlog { carried_in: 3, filed: 2, decided: 2, withdrawn: 1, still_open: 2 }

  for all in [
    estimate(applications, on(6, 30)),
    estimate_period(applications, on(1, 5), on(6, 30)),
  ] {
    expect (all.curves["deck"].cases, all.typical_wait("deck")) == (10, 5)
  }
}

test "a period includes its first day and its last, and no others" {
  applications = [
    deck(on(5, 22), :decided(on(5, 31))),
    deck(on(5, 22), :decided(on(6, 1))),
    deck(on(5, 22), :decided(on(7, 1))),
    deck(on(7, 1)),
    Application { permit_type: "fence", filed: on(5, 22), outcome: :withdrawn(on(5, 31)) },
  ]

  expect june_tally(applications).pending == runs([(0, 9), (2, 10), (1, 39)])
  expect june_tally(applications).decided == runs([(0, 9), (1, 10), (0, 39)])
  expect june_caseload(applications).tally("fence") is none

  report = june_report(applications)
  expect report.curves.keys() == ["deck"]
  expect report.typical_wait("deck") is none
  expect report.backlog("deck")
    == Backlog { carried_in: 2, filed: 0, decided: 1, withdrawn: 0, still_open: 1 }
  expect [-1, 0, 10].map(age => report.curves["deck"].share_waiting(age)) == [1.0, none, none]
}

test "holds are subtracted on both sides of a period's first day" {
  counts = june_tally([
    deck(on(5, 1), :decided(on(6, 16)), [
      Hold { from: on(5, 11), until: on(5, 26) },
      Hold { from: on(5, 21), until: on(6, 6) },
    ]),
    deck(on(5, 1), :open, [Hold { from: on(5, 4) }]),
    deck(on(5, 1), :decided(on(6, 20)), [Hold { from: on(5, 8) }]),
  ])

  expect counts.pending == runs([(0, 6), (1, 7), (0, 9), (1, 20)])
  expect Curve.of(counts).cases == 2
  expect counts.decided == runs([(0, 6), (1, 7), (0, 19), (1, 20)])
}

test "no answer is guessed across unseen ages" {
  recent = deck(on(6, 20))
  applications = [
    deck(on(6, 20), :decided(on(6, 25))),
    recent,
    recent,
    deck(on(3, 1), :decided(on(6, 9))),
  ]
  expect june_tally(applications).pending == runs([(3, 5), (2, 10), (0, 91), (1, 100)])

  report = june_report(applications)
  decks = report.curves["deck"]
  expect decks.share_waiting(10) is some(share) and (share - 2.0 / 3.0).abs() < 1e-15
  expect [11, 100, 101].all(age => decks.share_waiting(age) is none)
  expect decks.percentile(25) == 5
  expect report.typical_wait("deck") is none
  expect report.remaining_wait(recent) is none
}

test "old cases have remaining waits beyond a fall to 0" {
  applications = [
    deck(on(6, 10), :decided(on(6, 12))),
    deck(on(3, 1), :decided(on(6, 29))),
    deck(on(3, 1)),
    deck(on(3, 20)),
  ]

  report = june_report(applications)
  expect report.typical_wait("deck") == 2
  expect [2, 50, 200].all(age => report.curves["deck"].share_waiting(age) == 0.0)
  expect report.remaining_wait(applications[3]) == 18
  expect report.remaining_wait(applications[3], 75) is none
  expect report.remaining_wait(applications[2]) is none
  expect report.remaining_waits(applications)
    == [OpenCase { index: 2, remaining: none }, OpenCase { index: 3, remaining: 18 }]
}

test "a remaining wait is exact where the share is too small to keep" {
  today = on(6, 30)
  var applications = List<Application>()
  for age in 0..200 {
    filed = Date.from_day_number(today.day_number() - age)
    applications.extend([deck(filed), deck(filed, :decided(today))])
  }

  var caseload = Caseload.for_period(today, today)
  for application in applications { caseload.add(application) }

  expect caseload.tally("deck") is some(counts)
    and counts.pending == List.filled(200, 2)
    and counts.decided == List.filled(200, 1)

  report = estimate_period(applications, today, today)
  expect (report.typical_wait("deck"), report.curves["deck"].percentile(90)) == (0, 3)
  expect report.backlog("deck")
    == Backlog { carried_in: 398, filed: 2, decided: 200, withdrawn: 0, still_open: 200 }
  (percent, expected) = each((50, 1), (75, 2), (90, 4))
  expect report.remaining_wait(applications[2 * 150], percent) == expected
}

test "a period that starts after the report's date is refused" {
  (since, as_of) = (on(7, 1), on(6, 30))
  expect estimate_period([], since, as_of) fails BadPeriod { .. }
  expect estimate_period([decided("deck", 9, 8)], since, as_of) fails BadPeriod { .. }
  expect Caseload.for_period(since, as_of) fails BadPeriod { .. }
  expect "{BadPeriod { since, as_of }}"
    == "the period's first day, 2026-07-01, is after the report's date, 2026-06-30"
}

test "a history that runs backward is refused, though it was closed before the period" {
  applications = [deck(on(6, 2)), deck(on(3, 10), :decided(on(3, 5)))]
  expect estimate_period(applications, on(6, 1), on(6, 30)) fails BadHistory {
    index: 1,
    problem: :closed_before_filed,
  }

  expect june_caseload(applications) fails Problem.closed_before_filed
}

// The plain version lives through the period, and notes each age that the case has on a day when
// it's with the office. A stalled case has none that counts.
fn ages_in_period(application: Application, since: Int, as_of: Int) -> List<Int> {
  if plain.is_stalled(application, day(since), day(as_of)) { return [] }

  var ages = List<Int>()
  for today in since..=as_of {
    if application.outcome is :decided(closed) | :withdrawn(closed) and closed < day(today) {
      break
    }

    if plain.wait(application, day(today)) is some(so_far) { ages.push_unique(so_far.age()) }
  }

  ages
}

test "a period's counts are those of living through it" (
  count: FewDays,
  start: u8,
  length: FewDays,
) {
  applications =
    List.filled_by(2 * count, _ => any_application(sim.one_of(["deck", "new building"])))
  since = 60 + start % 120
  as_of = since + 2 * length
  var caseload = Caseload.for_period(day(since), day(as_of))
  var pending = List<Int>(), decisions = List<Int>()
  for application in applications {
    caseload.add(application)
    if application.permit_type != "deck" { continue }

    ages = ages_in_period(application, since, as_of)
    last_age = ages.last() else continue
    pending.grow_to(last_age + 1, 0)
    decisions.grow_to(last_age + 1, 0)
    for age in ages { pending[age] += 1 }

    decisions[last_age] += Int(application.outcome is :decided(date) and date <= day(as_of))
  }

  if caseload.tally("deck") is some(counts) {
    expect counts.pending == pending and counts.decided == decisions
  } else {
    expect pending.is_empty()
  }

  at_once = estimate_in_parts(applications, day(since), day(as_of), 1 + Sim.below(40))
  expect at_once.curves == caseload.report().curves
  expect at_once.curves.keys() == caseload.report().curves.keys()
}

test "a period from the earliest filing changes no answer" (
  count: FewDays,
  earlier: FewDays,
  days: u8,
) {
  applications = List.filled_by(1 + 2 * count, _ => any_application(sim.one_of(["deck", "sign"])))
  earliest = applications.map(application => application.filed.day_number()).min() else never
  (since, as_of) = (Date.from_day_number(earliest - earlier), Date.from_day_number(earliest + days))
  expect plain.agrees(estimate_period(applications, since, as_of), applications)
}

test "there's no backlog without a period, or for a type with no case in it" {
  applications = [deck(on(5, 22), :withdrawn(on(5, 31)))]
  expect estimate(applications, on(6, 30)).backlog("deck") is none
  expect june_report(applications).backlog("deck") is none
}

test "a case that has been on hold since its filing is still carried in" {
  held = deck(on(5, 1), :withdrawn(on(7, 1)), [Hold { from: on(5, 1) }])
  expect june_tally([held]).pending.is_empty()
  expect june_report([held]).backlog("deck")
    == Backlog { carried_in: 1, filed: 0, decided: 0, withdrawn: 0, still_open: 1 }
}

test "a backlog has the counts that the dates give" (count: FewDays, start: u8, length: FewDays) {
  applications = List.filled_by(3 * count, _ => any_application(sim.one_of(["deck", "sign"])))
  (since, as_of) = (day(60 + start % 120), day(60 + start % 120 + length))
  report = estimate_in_parts(applications, since, as_of, 1 + Sim.below(50))
  expect report.backlog("deck") == plain.backlog(applications, "deck", since, as_of)
}

// Stalled cases

test "abandoned cases don't slow a later period" {
  abandoned = deck(iso("2020-03-01"), :open, [Hold { from: iso("2020-03-11") }])
  finished = [on(6, 11), on(6, 11), on(6, 29)].map(date => deck(on(6, 1), :decided(date)))
  applications = finished + List.filled(3, abandoned)

  report = june_report(applications)
  expect (report.curves["deck"].cases, report.typical_wait("deck")) == (3, 10)
  expect june_tally(applications).pending == runs([(3, 10), (1, 28)])
  expect report.backlog("deck")
    == Backlog { carried_in: 3, filed: 3, decided: 3, withdrawn: 0, still_open: 3 }
  expect report.remaining_wait(abandoned) == 18
  expect report.likely_date(abandoned) is none

  for all in [
    estimate(applications, on(6, 30)),
    estimate_period(applications, abandoned.filed, on(6, 30)),
  ] {
    expect (all.curves["deck"].cases, all.typical_wait("deck")) == (6, 28)
  }
}

test "a case is pending if it aged a day in the period, or was filed or decided in it" {
  cases: List<(Application, List<Int>)> = [
    (deck(on(5, 1), :open, [Hold { from: on(5, 31) }]), []),
    (deck(on(5, 1), :open, [Hold { from: on(6, 1) }]), [31]),
    (deck(on(5, 1), :open, [Hold { from: on(5, 11), until: on(6, 30) }]), []),
    (deck(on(5, 1), :open, [Hold { from: on(5, 21), until: on(6, 29) }]), [20, 21]),
    (deck(on(5, 1), :decided(on(6, 20)), [Hold { from: on(5, 8) }]), [7]),
    (deck(on(5, 1), :withdrawn(on(6, 20)), [Hold { from: on(5, 4) }]), []),
    (
      deck(on(5, 1), :open, [Hold { from: on(5, 6), until: on(6, 15) }, Hold { from: on(6, 15) }]),
      [],
    ),
    (deck(on(6, 10), :open, [Hold { from: on(6, 10) }]), [0]),
  ]

  for (application, ages) in cases { expect june_tally([application]).pending == ones_at(ages) }

  applications = cases.map(case => case.0)
  expect june_tally(applications).pending == ones_at([0, 7, 20, 21, 31])
  expect june_tally(applications).decided == runs([(0, 6), (1, 7), (0, 31)])

  report = june_report(applications)
  expect report.curves["deck"] == Curve.of(june_tally(applications))
  expect report.curves["deck"].cases == 4
  expect report.backlog("deck")
    == Backlog { carried_in: 7, filed: 1, decided: 1, withdrawn: 1, still_open: 6 }
}

fn ones_at(ages: [Int]) -> List<Int> {
  List.filled_by((ages.max() else -1) + 1, age => Int(ages.has(age)))
}

test "a type with only a stalled case keeps its place and its backlog, and has an empty curve" {
  fence = Application { permit_type: "fence", filed: on(5, 1), holds: [Hold { from: on(5, 4) }] }
  applications = [fence, deck(on(6, 1)), deck(on(6, 2))]
  expect june_caseload(applications).tally("fence") == Tally.of([])

  report = june_report(applications)
  expect report.curves.keys() == ["fence", "deck"]
  expect report.curves["fence"].cases == 0 and report.curves["fence"].oldest is none
  expect report.typical_wait("fence") is none
  expect report.backlog("fence")
    == Backlog { carried_in: 1, filed: 0, decided: 0, withdrawn: 0, still_open: 1 }
  expect report.remaining_wait(fence) is none
  expect report.likely_date(fence) is none
}

test "a case that the office couldn't work on in a period changes nothing in its curve" (
  count: FewDays,
  start: u8,
  length: FewDays,
) {
  (since, as_of) = (75 + start % 90, 75 + start % 90 + length)
  others = [open("deck", since)] + List.filled_by(2 * count, _ => any_application("deck"))

  // Two holds share the days from the period's eve to its end between them.
  (filed, split) = (since - 1 - Sim.below(30), since - 1 + Sim.below(length + 2))
  outcomes: List<Outcome> = [
    :open,
    :withdrawn(day(since + Sim.below(20))),
    :decided(day(as_of + 1)),
  ]
  held = deck(day(filed), sim.one_of(outcomes), [
    Hold { from: day(split), until: if Sim.below(2) == 0 { none } else { day(as_of) } },
    Hold { from: day(filed + Sim.below(since - filed)), until: day(split) },
  ])

  var all = copy others[..]
  all.insert(Sim.below(all.size + 1), held)
  expect estimate_in_parts(all, day(since), day(as_of), 1 + Sim.below(40)).curves
    == estimate_period(others, day(since), day(as_of)).curves
}

// Likely dates

// By this report, a deck that has waited 20 days has 20 to go.
fn march_report() -> Report {
  finished = [on(3, 6), on(3, 11), on(4, 10)].map(date => deck(on(3, 1), :decided(date)))
  estimate(finished + [deck(on(3, 1)), deck(on(6, 10))], on(6, 30))
}

test "a likely date is the day on which the remaining wait runs out, if there is one" {
  expect march_report().likely_date(deck(on(6, 10))) == on(7, 20)
  expect march_report().likely_date(deck(on(6, 10)), 75) is none
  expect march_report().likely_date(deck(on(3, 1))) is none
  expect march_report().likely_date(Application { permit_type: "fence", filed: on(6, 10) }) is none
}

test "a likely date takes a percentage, which is 50 if it's left out" {
  (older, newer) = (deck(on(6, 25)), deck(on(6, 30)))
  finished = [on(1, 15), on(1, 25), on(2, 4), on(2, 14)].map(date => deck(on(1, 5), :decided(date)))
  report = estimate(finished + [older, newer], on(6, 30))
  (asked, dates) =
    each((older, (on(7, 5), on(7, 15), on(8, 4))), (newer, (on(7, 10), on(7, 20), on(8, 9))))

  expect report.likely_date(asked, 25) == dates.0
  expect report.likely_date(asked) == dates.1
  expect report.likely_date(asked, 90) == dates.2
}

test "a period's likely date is from the period's waits" {
  asked = deck(on(6, 25))
  applications = List.filled(3, deck(on(1, 5), :decided(on(1, 15))))
    + [deck(on(5, 22), :decided(on(6, 21))), deck(on(5, 27)), asked]
  expect estimate(applications, on(6, 30)).likely_date(asked) == on(7, 5)
  expect june_report(applications).likely_date(asked) == on(7, 25)
}

fn iso(text: Str) -> Date { Date.parse(text) else panic("that's a date") }

test "a likely date counts a leap day" {
  (first, second) = (deck(iso("2028-01-30")), deck(iso("2028-01-31")))
  finished = deck(iso("2027-11-01"), :decided(iso("2027-12-01")))
  report = estimate([finished, first, second], iso("2028-02-20"))
  expect report.likely_date(first) == iso("2028-02-29")
  expect report.likely_date(second) == iso("2028-03-01")
}

test "there's no likely date beyond the calendar's end" {
  (first, second) = (deck(iso("9999-12-01")), deck(iso("9999-12-02")))
  finished = deck(iso("9999-10-01"), :decided(iso("9999-10-31")))
  report = estimate([finished, first, second], iso("9999-12-20"))
  expect report.likely_date(first) == iso("9999-12-31")
  expect report.remaining_wait(second) == 12
  expect report.likely_date(second) is none

  one_day = Hold { from: iso("9999-12-30"), until: iso("9999-12-31") }
  expect report.likely_date(Application { ..first, holds: [one_day] }) is none
}

test "a close after the report's date makes no difference to a likely date" {
  outcome: Outcome = each(:open, :decided(on(7, 3)), :withdrawn(on(7, 3)))
  report = march_report()
  expect report.likely_date(deck(on(6, 10), outcome)) == on(7, 20)

  // Nor does it cut a hold short.
  (until, expected): (Date?, Date?) = each((on(7, 6), on(7, 25)), (none, none))
  expect report.likely_date(deck(on(6, 10), outcome, [Hold { from: on(7, 1), until }])) == expected
}

test "only an open case with a sound history can be given a likely date" {
  report = march_report()
  expect report.likely_date(deck(on(3, 1), :decided(on(4, 10)))) fails NotOpen {}
  expect report.likely_date(deck(on(7, 1))) fails NotOpen {}
  expect report.likely_date(deck(on(3, 10), :decided(on(3, 5)))) fails Problem.closed_before_filed

  backward = deck(on(6, 10), :open, [Hold { from: on(9, 2), until: on(9, 1) }])
  expect report.likely_date(backward) fails Problem.hold_ends_before_it_starts
}

test "a case that's on hold has a later date, or none until the hold has an end" {
  (until, expected): (Date?, Date?) =
    each((on(6, 30), on(7, 20)), (on(7, 10), on(7, 30)), (none, none))
  held = deck(on(6, 5), :open, [Hold { from: on(6, 25), until }])
  expect march_report().remaining_wait(held) == 20
  expect march_report().likely_date(held) == expected
}

test "a likely date is that of living through the remaining wait" (
  days: u8,
  period: FewDays?,
  percent: Percent,
) {
  applications = List.filled_by(30, _ => any_application("deck"))
  today = 90 + days % 60
  report = estimate_in_parts(applications, period.map(length => day(today - length)), day(today), 9)
  for application in applications.filter(case => case.is_open_on(report.as_of)) {
    expect report.likely_date(application, percent)
      == plain.likely_date(application, report.as_of, report.remaining_wait(application, percent))
  }
}

// Holds from before the filing

const early_hold = "one of its holds starts before it was filed"

fn march_deck(holds: List<Hold>) -> Application { deck(on(3, 1), :decided(on(3, 31)), holds) }

fn refusal_of<T>(call: fn() -> T fails Problem | NotOpen | BadHistory | BadPeriod) -> Text? {
  _ = call() catch failure { return "{failure}" }
  none
}

test "a hold may start on the filing day, or after the close" {
  (from, until, days) =
    each((on(3, 27), on(3, 29), 28), (on(3, 1), on(3, 3), 28), (on(4, 5), on(4, 10), 30))
  expect march_deck([Hold { from, until }]).wait(on(6, 30)) == Wait.decided(days)
}

test "a hold that starts before the filing is refused by every call that reads a history" {
  (from, until) = each(
    (iso("2025-03-27"), on(3, 29)),
    (on(2, 28), on(3, 3)),
    (on(2, 1), on(2, 5)),
    (on(2, 1), on(2, 1)),
  )

  bad = march_deck([Hold { from, until }])
  second = "the application at index 1 was refused, since {early_hold}"
  for as_of in [on(6, 30), on(1, 31)] {
    expect refusal_of(() => bad.wait(as_of)) == early_hold
    expect refusal_of(() => estimate([deck(on(1, 5)), bad], as_of)) == second
  }

  expect refusal_of(() => estimate_period([deck(on(1, 5)), bad], on(6, 1), on(6, 30))) == second
  expect refusal_of(() => june_caseload([bad])) == early_hold

  (report, asked) = (march_report(), Application { ..bad, outcome: :open })
  expect refusal_of(() => report.remaining_wait(asked)) == early_hold
  expect refusal_of(() => report.likely_date(asked)) == early_hold
  expect refusal_of(() => report.remaining_waits([deck(on(1, 5)), asked])) == second
}

test "a history's other problems are named ahead of an early hold" {
  (early, backward) =
    (Hold { from: on(2, 1), until: on(2, 5) }, Hold { from: on(3, 5), until: on(3, 4) })
  lists: List<List<Hold>> = [
    [Hold { from: on(2, 5), until: on(2, 1) }],
    [early, backward],
    [backward, early],
  ]
  as_of = each(on(6, 30), on(1, 31))
  for holds in lists {
    expect march_deck(holds).wait(as_of) fails :hold_ends_before_it_starts
    expect deck(on(3, 1), :decided(on(2, 28)), holds).wait(as_of) fails :closed_before_filed
  }
}
