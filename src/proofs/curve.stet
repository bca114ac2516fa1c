// Ties a curve to the cases that it was made from.

part of curve

pub proof fn describes_what_was_tallied(curve: Curve, tally: Tally, waits: [Wait]) {
  require curve.follows(tally), tally.counts(waits)

  about curve.follows(tally), tally.counts(waits)

  claim curve.describes(waits)

  decisions_add_up(waits, [], tally.decided)
  prove every wait in waits {
    if wait.is_decided() {
      any step in curve.steps { step.age == wait.age() }
    }
  } by {
    prove tally.decided[wait.age()] != 0
    prove curve.steps.map(step => Int(step.age)).has(wait.age())
  }
}

// A product over days is the product over their steps, since the other days have no decisions.
proof fn days_match_steps(steps: [Step], waits: [Wait], after: Int, through: Int) {
  require is_staircase(steps), are_steps_of(steps, waits)
  decreases max(through - after, 0)

  spec from = taken_by(steps, after)
  spec to = taken_by(steps, through)
  claim numerator(waits, after, through) == undecided_product(steps, from, to)
  claim denominator(waits, after, through) == pending_product(steps, from, to)

  if after < through {
    days_match_steps(steps, waits, after, through - 1)
    day_has_step_or_no_decisions(steps, waits, through)
  }
}

proof fn day_has_step_or_no_decisions(steps: [Step], waits: [Wait], day: Int) {
  require is_staircase(steps), are_steps_of(steps, waits)

  spec before = taken_by(steps, day - 1)
  claim if decided_at(waits, day) == 0 {
    taken_by(steps, day) == before
  } else {
    taken_by(steps, day) == before + 1 and steps[before].age == day
  }
}

proof fn height_is_close(steps: [Step], waits: [Wait], day: Int) {
  require is_staircase(steps), are_heights_right(steps), are_steps_of(steps, waits)
  require steps.size <= 1 << 48

  claim is_close(waits, day, height(steps, taken_by(steps, day)))

  taken = taken_by(steps, day)
  days_match_steps(steps, waits, -1, day)
  rounding_is_bounded(steps, 0, taken)
  prove every i in 0..steps.size { i <= steps[i].age }
  prove taken <= max_age + 1
}

// A step that leaves nobody waiting has no other after it.
proof fn only_last_step_ends(steps: [Step], waits: [Wait], taken: Int) {
  require is_staircase(steps), are_steps_of(steps, waits), 0 <= taken <= steps.size

  claim (undecided_product(steps, 0, taken) == 0) == (taken > 0 and steps[taken - 1].undecided == 0)

  if taken > 1 { only_last_step_ends(steps, waits, taken - 1) }
}

proof fn floats_keep_order(low: Parts, high: Parts) {
  require low <= high

  claim F64(low) / F64(whole) <= F64(high) / F64(whole)
}
