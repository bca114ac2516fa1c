// The Kaplan-Meier curve: the estimated share of cases that are still waiting after each day.

import ./tally { Tally }
import ./wait { Age }

// Shares are whole numbers of parts, so that their rounding is easy to bound.
const whole = 1_000_000_000_000_000_000

type Parts = Int where 0 <= it <= whole

// An age at which cases were decided. The curve is level between its steps.
type Step {
  age: Age,
  pending: Size,
  undecided: Size,
  waiting: Parts,  // The curve's height after this step, rounded down.
} where undecided < pending

pub type Curve {
  pub readonly cases: Int,
  pub readonly decided: Int,
  pub readonly oldest: Age?,  // This is none if there are no cases.
  steps: List<Step>,
}
  claim is_staircase(@steps)

spec fn is_staircase(steps: [Step]) -> Bool {
  every j in 0..steps.size {
    every i in 0..j {
      steps[i].age < steps[j].age and steps[i].waiting >= steps[j].waiting
    }
  }
}

pub fn Curve.of(tally: Tally) -> Curve {
  var steps = List<Step>()
  for age, pending in tally.pending {
    invariant is_staircase(steps)
    invariant every step in steps { step.age < age }

    if tally.decided[age] == 0 { continue }
    undecided = pending - tally.decided[age]
    waiting = scaled(height(steps, steps.size), undecided, pending)
    steps.push(Step { age, pending, undecided, waiting })
  }

  Curve {
    cases: tally.pending.first() else 0,
    decided: tally.decided.sum(),
    oldest: if tally.pending.is_empty() { none } else { tally.pending.size - 1 },
    steps,
  }
}

fn scaled(share: Parts, undecided: Size, pending: Size) -> Parts {
  require undecided < pending

  claim result <= share

  Int(i128(share) * i128(undecided) / i128(pending))
}

// The curve's height once it has taken this many steps.
fn height(steps: [Step], taken: Size) -> Parts {
  require taken <= steps.size

  if taken == 0 { whole } else { steps[taken - 1].waiting }
}

fn Curve.steps_taken_by(self, age: Int) -> Size {
  claim result <= @steps.size
  claim every i, step in @steps { (i < result) == (step.age <= age) }

  @steps.partition_point(step => step.age <= age)
}

// The estimated share of cases, from 0 to 1, that are still waiting after this many days. Returns
// none beyond the oldest case, where nothing is known, unless the curve has already reached 0.
pub fn Curve.share_waiting(self, days: Int) -> F64? {
  claim if @oldest is some(oldest) and days <= oldest { result is not none }
  claim if result is some(share) { 0.0 <= share <= 1.0 }

  oldest = try @oldest
  has_ended = @steps.last() is some(last) and last.undecided == 0
  if days > oldest and not has_ended { return none }
  F64(height(@steps, @steps_taken_by(days))) / F64(whole)
}

pub proof fn never_rises(curve: Curve, earlier: Int, later: Int) {
  require earlier <= later

  claim if curve.share_waiting(later) is some(after) {
    curve.share_waiting(earlier) is some(before) and after <= before
  }
}
