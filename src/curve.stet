// The Kaplan-Meier curve: the estimated share of cases that are still waiting after each day.

import ./steps {
  Percent, Step, are_halfway, are_heights_right, decides, first_to_decide, halfway_ages, height,
  is_remaining, is_staircase, scaled, taken_by, unsettled, whole,
}
import ./tally { Tally }
import ./wait { Age }

pub type Curve {
  pub readonly cases: Int,
  pub readonly decided: Int,
  pub readonly oldest: Age?,  // This is none if there are no cases.
  steps: List<Step>,
  halfway_ages: List<u32>,  // These answer most calls of `remaining` with no search.
}
  claim is_staircase(@steps) and are_heights_right(@steps)
  claim are_halfway(@steps, @halfway_ages)

spec fn has_counts(step: Step, tally: Tally) -> Bool {
  step.age < tally.pending.size
    and step.pending == tally.pending[step.age]
    and step.undecided == step.pending - tally.decided[step.age]
}

pub fn Curve.of(tally: Tally) -> Curve {
  // There's a step for each age that has decisions, with that age's counts, and no other.
  claim result.steps.map(step => Int(step.age))
    == range_list(0, tally.decided.size).filter(age => tally.decided[age] != 0)
  claim every step in result.steps { has_counts(step, tally) }

  var steps = List<Step>()
  steps.reserve_exact(tally.decided.count(count => count != 0))
  for age, pending in tally.pending {
    invariant every step in steps { step.age < age and has_counts(step, tally) }

    if tally.decided[age] == 0 { continue }
    undecided = pending - tally.decided[age]
    waiting = scaled(height(steps, steps.size), undecided, pending)
    steps.push(Step { age, pending, undecided, waiting })
  }

  Curve {
    cases: tally.pending.first() else 0,
    decided: tally.decided.sum(),
    oldest: if tally.pending.is_empty() { none } else { tally.pending.size - 1 },
    halfway_ages: halfway_ages(steps),
    steps,
  }
}

fn Curve.steps_taken_by(self, age: Int) -> Size {
  claim result == taken_by(@steps, age)

  @steps.partition_point(step => step.age <= age)
}

// The estimated share of cases, from 0 to 1, that are still waiting after this many days. Returns
// none beyond the oldest case, where nothing is known, unless the curve has already reached 0.
pub fn Curve.share_waiting(self, days: Int) -> F64? {
  claim if @oldest is some(oldest) and days <= oldest { result is not none }
  claim if result is some(share) { 0.0 <= share <= 1.0 }

  oldest = try @oldest
  has_ended = @steps.last() is some(last) and last.undecided == 0
  if days > oldest and not has_ended { return none }
  F64(height(@steps, @steps_taken_by(days))) / F64(whole)
}

// The first day by which this percentage of cases are decided, or none if the curve never gets
// there.
pub fn Curve.percentile(self, percent: Percent) -> Age? {
  claim every i, step in @steps {
    decides(@steps, 0, i + 1, percent) == (result is some(day) and day <= step.age)
  }

  claim if result is some(day) { @steps.any(step => step.age == day) }

  @steps[try first_to_decide(@steps, 0, percent)].age
}

// The typical wait: the first day by which half of the cases are decided. Returns none if too few
// have finished to reach it.
pub fn Curve.median(self) -> Age? {
  claim every i, step in @steps {
    decides(@steps, 0, i + 1, 50) == (result is some(day) and day <= step.age)
  }

  claim if result is some(day) { @steps.any(step => step.age == day) }

  @percentile(50)
}

// For a case that's still undecided at this age, the further days within which this percentage of
// such cases are decided. Returns none if too few of them have finished to say.
pub inline fn Curve.remaining(self, age: Age, percent: Percent = 50) -> Int? {
  claim is_remaining(@steps, age, percent, result)

  if percent == 50 and @halfway_ages.get(age) is some(halfway) and halfway != unsettled {
    return Int(halfway) - age
  }

  @search_for_remaining(age, percent)
}

fn Curve.search_for_remaining(self, age: Age, percent: Percent) -> Int? {
  claim is_remaining(@steps, age, percent, result)

  @steps[try first_to_decide(@steps, @steps_taken_by(age), percent)].age - age
}

pub proof fn never_rises(curve: Curve, earlier: Int, later: Int) {
  require earlier <= later

  claim if curve.share_waiting(later) is some(after) {
    curve.share_waiting(earlier) is some(before) and after <= before
  }

  prove curve.steps_taken_by(earlier) <= curve.steps_taken_by(later)
  prove height(curve.steps, curve.steps_taken_by(later))
    <= height(curve.steps, curve.steps_taken_by(earlier))
}
