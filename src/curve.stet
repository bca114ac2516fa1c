// The Kaplan-Meier curve: the estimated share of cases that are still waiting after each day.

part proofs/curve

import ./kaplan_meier {
  are_decided, denominator, is_close, is_percentile, is_remaining_wait, is_share, numerator,
}
import ./steps {
  Parts, Percent, Step, are_halfway, are_heights_right, decides, first_to_decide, halfway_ages,
  height, is_remaining, is_staircase, pending_product, rounding_is_bounded, scaled, taken_by,
  undecided_product, unsettled, whole,
}
import ./tally { Tally, decided_at, decisions_add_up, pending_at }
import ./wait { Age, Wait, max_age }

pub type Curve {
  pub readonly cases: Int,
  pub readonly decided: Int,
  pub readonly oldest: Age?,  // This is none if there are no cases.
  steps: List<Step>,
  halfway_ages: List<u32>,  // These answer most calls of `remaining` with no search.
}
  claim is_staircase(@steps) and are_heights_right(@steps)
  claim are_halfway(@steps, @halfway_ages)

spec fn has_counts(step: Step, tally: Tally) -> Bool {
  step.age < tally.pending.size
    and step.pending == tally.pending[step.age]
    and step.undecided == step.pending - tally.decided[step.age]
}

// Whether it has the tally's totals, and a step for each age that has decisions, with that age's
// counts, and no other.
pub spec fn Curve.follows(self, tally: Tally) -> Bool {
  @steps.map(step => Int(step.age))
      == range_list(0, tally.decided.size).filter(age => tally.decided[age] != 0)
    and (every step in @steps { has_counts(step, tally) })
    and @cases == tally.cases
    and @decided == tally.decided.sum()
    and (@oldest else -1) == tally.pending.size - 1
}

// Whether it's the curve of these cases.
pub spec fn Curve.describes(self, waits: [Wait]) -> Bool {
  @cases == waits.size
    and @decided == waits.count(wait => wait.is_decided())
    and (every wait in waits { @oldest is some(oldest) and wait.age() <= oldest })
    and (@oldest is none or any wait in waits { wait.age() == @oldest })
    and are_steps_of(@steps, waits)
}

spec fn are_steps_of(steps: [Step], waits: [Wait]) -> Bool {
  (every step in steps {
    step.pending == pending_at(waits, step.age)
      and step.undecided == step.pending - decided_at(waits, step.age)
  })
    and every wait in waits {
      not wait.is_decided() or any step in steps { step.age == wait.age() }
    }
}

pub fn Curve.of(tally: Tally) -> Curve {
  claim result.follows(tally)

  var steps = List<Step>(), decided = 0
  steps.reserve_exact(tally.decided.count(count => count != 0))
  for age, pending in tally.pending {
    invariant every step in steps { step.age < age and has_counts(step, tally) }

    if tally.decided[age] == 0 { continue }
    decided += tally.decided[age]
    undecided = pending - tally.decided[age]
    waiting = scaled(height(steps, steps.size), undecided, pending)
    steps.push(Step { age, pending, undecided, waiting })
  }

  Curve {
    cases: tally.cases,
    decided,
    oldest: if tally.pending.is_empty() { none } else { tally.pending.size - 1 },
    halfway_ages: halfway_ages(steps),
    steps,
  }
}

fn Curve.steps_taken_by(self, age: Int) -> Size {
  claim result <= @steps.size

  claim result == taken_by(@steps, age)

  @steps.partition_point(step => step.age <= age)
}

// The estimated share of cases, from 0 to 1, that are still waiting after this many days. Returns
// none beyond the oldest case, where nothing is known, unless the curve has already reached 0.
pub fn Curve.share_waiting(self, days: Int) -> F64? {
  claim if @oldest is some(oldest) and days <= oldest { result is not none }
  claim if result is some(share) { 0.0 <= share <= 1.0 }
  claim if result is some(share) {
    share == F64(height(@steps, taken_by(@steps, days))) / F64(whole)
  }

  oldest = try @oldest
  has_ended = @steps.last() is some(last) and last.undecided == 0
  if days > oldest and not has_ended { return none }
  F64(height(@steps, @steps_taken_by(days))) / F64(whole)
}

// The first day by which this percentage of cases are decided, or none if the curve never gets
// there.
pub fn Curve.percentile(self, percent: Percent) -> Age? {
  claim every i, step in @steps {
    decides(@steps, 0, i + 1, percent) == (result is some(day) and day <= step.age)
  }

  claim if result is some(day) { @steps.any(step => step.age == day) }

  @steps[try first_to_decide(@steps, 0, percent)].age
}

// The typical wait: the first day by which half of the cases are decided. Returns none if too few
// have finished to reach it.
pub fn Curve.median(self) -> Age? {
  claim every i, step in @steps {
    decides(@steps, 0, i + 1, 50) == (result is some(day) and day <= step.age)
  }

  claim if result is some(day) { @steps.any(step => step.age == day) }

  @percentile(50)
}

pub spec fn Curve.has_remaining(self, age: Int, percent: Int, answer: Int?) -> Bool {
  is_remaining(@steps, age, percent, answer)
}

// For a case that's still undecided at this age, the further days within which this percentage of
// such cases are decided. Returns none if too few of them have finished to say.
pub inline fn Curve.remaining(self, age: Age, percent: Percent = 50) -> Int? {
  claim @has_remaining(age, percent, result)

  if percent == 50 and @halfway_ages.get(age) is some(halfway) and halfway != unsettled {
    return Int(halfway) - age
  }

  @search_for_remaining(age, percent)
}

fn Curve.search_for_remaining(self, age: Age, percent: Percent) -> Int? {
  claim is_remaining(@steps, age, percent, result)

  @steps[try first_to_decide(@steps, @steps_taken_by(age), percent)].age - age
}

pub proof fn never_rises(curve: Curve, earlier: Int, later: Int) {
  require earlier <= later

  claim if curve.share_waiting(later) is some(after) {
    curve.share_waiting(earlier) is some(before) and after <= before
  }

  (first, second) = (taken_by(curve.steps, earlier), taken_by(curve.steps, later))
  floats_keep_order(height(curve.steps, second), height(curve.steps, first))
}

// The answers of a curve are those of the Kaplan-Meier product over its cases.
pub proof fn percentiles_are_exact(curve: Curve, waits: [Wait], percent: Percent) {
  require curve.describes(waits)

  claim is_percentile(waits, percent, curve.percentile(percent))

  answer = curve.percentile(percent)
  prove every day: Int {
    are_decided(waits, -1, day, percent) == (answer is some(first) and first <= day)
  } by {
    days_match_steps(curve.steps, waits, -1, day)
  }
}

pub proof fn remaining_waits_are_exact(
  curve: Curve,
  waits: [Wait],
  age: Int,
  percent: Percent,
  answer: Int?,
) {
  require curve.describes(waits), curve.has_remaining(age, percent, answer)

  claim is_remaining_wait(waits, age, percent, answer)

  prove every day: Int {
    are_decided(waits, age, day, percent) == (answer is some(days) and age + days <= day)
  } by {
    days_match_steps(curve.steps, waits, age, day)
  }
}

pub proof fn shares_are_right(curve: Curve, waits: [Wait], day: Int) {
  require curve.describes(waits)

  claim is_share(waits, day, curve.share_waiting(day))

  taken = taken_by(curve.steps, day)
  height_is_close(curve.steps, waits, day)
  days_match_steps(curve.steps, waits, -1, day)
  prove (pending_at(waits, day) > 0) == (curve.oldest is some(oldest) and day <= oldest)
  if pending_at(waits, day) == 0 {
    prove every step in curve.steps { step.age <= day } by { prove pending_at(waits, step.age) > 0 }
    only_last_step_ends(curve.steps, waits, taken)
  }
}
