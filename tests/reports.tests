// Ages, tallies and typical waits, with no period.

import sim
import ../permit_waits { Application, Caseload, Hold, Outcome, estimate, report_by_parts }
import ../test/plain
import ./helpers { FewDays, any_application, on, permit, plus }

test "open cases lengthen the typical wait" {
  finished = [
    permit("deck", on(3, 1), :decided(on(3, 6))),
    permit("deck", on(3, 1), :decided(on(3, 11))),
    permit("deck", on(3, 1), :decided(on(4, 10))),
  ]
  expect estimate(finished, on(6, 9)).typical_wait("deck") == 10

  var all = copy finished[..]
  all.extend([permit("deck", on(3, 1)), permit("deck", on(3, 11))])
  expect estimate(all, on(6, 9)).typical_wait("deck") == 40

  all.extend([permit("deck", on(3, 21)), permit("deck", on(3, 31))])
  expect estimate(all, on(6, 9)).typical_wait("deck") is none
}

test "each permit type has its own figures" {
  applications = [
    permit("sign", on(3, 1), :decided(on(3, 4))),
    permit("tower", on(3, 1)),
    permit("deck", on(3, 1), :decided(on(3, 21))),
    permit("sign", on(3, 30)),
  ]
  report = estimate(applications, on(3, 31))
  expect report.curves.map((name, curve) => "{name} {curve.decided}/{curve.cases}")
    == ["sign 1/2", "tower 0/1", "deck 1/1"]
  expect ["sign", "tower", "deck", "Deck", "deck "].map(name => report.typical_wait(name))
    == [3, none, 20, none, none]
}

test "a report for an earlier date knows nothing of what came later" {
  applications = [
    permit("deck", on(3, 1), :decided(on(4, 20))),
    permit("sign", on(4, 10), :decided(on(4, 11))),
  ]
  report = estimate(applications, on(3, 31))
  expect report.curves.keys() == ["deck"]
  expect report.typical_wait("deck") is none
}

test "no applications give an empty report" { expect estimate([], on(3, 1)).curves.is_empty() }

// Names of any length, of which many differ in only one letter.
fn any_name() -> Text {
  size = sim.one_of([0, 3, 7, 8, 9, 15, 16, 17, 25, 32, 33, 50])
  before = Sim.below(size + 1)
  if before == size {
    "a".repeat(size)
  } else {
    "a".repeat(before) + "b" + "a".repeat(size - before - 1)
  }
}

test "a report has the plain version's answers" (count: FewDays, days: u8) {
  names = List.filled_by(1 + Sim.below(8), _ => any_name())
  applications = List.filled_by(3 * count, _ => any_application(sim.one_of(names)))
  as_of = plus(on(12, 3, 2024), days % 120)
  expect plain.agrees(estimate(applications, as_of), applications)
  expect plain.agrees(report_by_parts(applications, none, as_of, 1 + Sim.below(20)), applications)
}

// A history in small numbers, so that holds overlap and ages tie.
type Ending = open | decided(FewDays) | withdrawn(FewDays)
type Sketch { is_deck: Bool, filed: FewDays, ending: Ending, holds: List<(FewDays, FewDays?)> }

// A sketch counts its days from this one.
const day_zero = on(10, 4, 2024)

fn Sketch.application(self) -> Application {
  filed = plus(day_zero, @filed)
  outcome: Outcome = match @ending {
    :open => :open
    :decided(after) => :decided(plus(filed, after))
    :withdrawn(after) => :withdrawn(plus(filed, after))
  }

  holds = @holds.map(((from, length)) => Hold {
    from: plus(filed, from),
    until: length.map(days => plus(filed, from + days)),
  })

  permit(if @is_deck { "deck" } else { "sign" }, filed, outcome, holds)
}

// The plain version lives through the calendar a day at a time, and counts as it goes.
fn Sketch.count_plainly(self, as_of: Int, edit pending: [Int], edit decisions: [Int]) {
  var age = 0
  for today in @filed..=as_of {
    if today == @filed { pending[0] += 1 }
    if @ending is :decided(after) and today == @filed + after { decisions[age] += 1 }
    if @ending is :decided(after) | :withdrawn(after) and today == @filed + after { return }

    is_held = @holds.any(((from, length)) => from <= today - @filed < from + (length else 99))
    if today < as_of and not is_held {
      age += 1
      pending[age] += 1
    }
  }
}

test "the counts from whole histories match the plain version" (sketches: [Sketch], back: FewDays) {
  as_of = 25 - back
  var caseload = Caseload.new(plus(day_zero, as_of)), pending = [0; 26], decisions = [0; 26]
  for sketch in sketches {
    caseload.add(sketch.application())
    if sketch.is_deck { sketch.count_plainly(as_of, edit pending, edit decisions) }
  }

  ages = pending.count(count => count > 0)
  if caseload.tally("deck") is some(counts) {
    expect counts.pending == pending[..ages] and counts.decided == decisions[..ages]
  } else {
    expect ages == 0
  }
}
