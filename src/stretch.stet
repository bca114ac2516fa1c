// A run of ages over which the records give one unbroken curve.
//
// It ends before an unseen age, or just after a fall to 0. No wait can cross either: nothing is
// known across the first, and the second has decided every case. Only cases that were carried in
// can lie beyond, and their stretch starts again from the full height.

import ./steps { Step, are_heights_right, height, is_staircase, scaled }
import ./tally { Tally, decided_with, pending_with }
import ./wait { Carried, Wait }

// It has the ages first..end.
pub type Stretch {
  pub readonly first: Size,
  pub readonly end: Size,
  pub readonly steps: List<Step>,
}
  claim is_staircase(@steps) and are_heights_right(@steps)
  claim @first <= @end and every step in @steps { @first <= step.age < @end }

// The stretch that starts at this age. It's empty if that age is unseen.
pub fn Stretch.of(tally: Tally, first: Size) -> Stretch {
  require first <= tally.pending.size

  claim result.first == first and result.follows(tally)

  // The first stretch usually has all of the steps.
  var steps = List<Step>()
  if first == 0 {
    steps.reserve_exact(tally.decided.count(count => count != 0))
  }

  for age in first..tally.pending.size {
    invariant every step in steps { first <= step.age < age and has_counts(step, tally) }

    pending = tally.pending[age]
    if pending == 0 { return Stretch { first, end: age, steps } }
    if tally.decided[age] == 0 { continue }

    undecided = pending - tally.decided[age]
    waiting = scaled(height(steps, steps.size), undecided, pending)
    steps.push(Step { age, pending, undecided, waiting })
    if undecided == 0 { return Stretch { first, end: age + 1, steps } }
  }

  Stretch { first, end: tally.pending.size, steps }
}

pub fn Stretch.falls_to_zero(self) -> Bool { @steps.last() is some(last) and last.undecided == 0 }

spec fn has_counts(step: Step, tally: Tally) -> Bool {
  step.age < tally.pending.size
    and step.pending == tally.pending[step.age]
    and step.undecided == step.pending - tally.decided[step.age]
}

// Whether it ends where it should, and has a step for each of its ages that has decisions, with
// that age's counts, and no other.
pub spec fn Stretch.follows(self, tally: Tally) -> Bool {
  @end <= tally.pending.size
    and (every age in @first..@end { tally.pending[age] > 0 })
    and (every age in @first..@end - 1 { tally.decided[age] < tally.pending[age] })
    and (@falls_to_zero() or (tally.pending.get(@end) else 0) == 0)
    and @steps.map(step => Int(step.age))
      == range_list(@first, @end).filter(age => tally.decided[age] != 0)
    and every step in @steps { has_counts(step, tally) }
}

// The same, in terms of the cases.
pub spec fn Stretch.describes(self, waits: [Wait], carried: [Carried]) -> Bool {
  (every age in @first..@end { pending_with(waits, carried, age) > 0 })
    and (@falls_to_zero() or pending_with(waits, carried, @end) == 0)
    and (every step in @steps {
      step.pending == pending_with(waits, carried, step.age)
        and step.undecided == step.pending - decided_with(waits, carried, step.age)
        and (step.undecided > 0 or step.age == @end - 1)
    })
    and every age in @first..@end {
      decided_with(waits, carried, age) == 0 or any step in @steps { step.age == age }
    }
}
