// Ties a curve to the cases that it was made from.

part of curve

pub proof fn describes_what_was_tallied(
  curve: Curve,
  tally: Tally,
  waits: [Wait],
  carried: [Carried],
) {
  require curve.follows(tally), tally.counts_with(waits, carried)

  about curve.follows(tally), tally.counts_with(waits, carried)

  claim curve.describes_with(waits, carried)

  decisions_add_up(waits, carried, tally.decided)
  stretch_describes_what_was_tallied(curve.opening, tally, waits, carried)
}

proof fn stretch_describes_what_was_tallied(
  stretch: Stretch,
  tally: Tally,
  waits: [Wait],
  carried: [Carried],
) {
  require stretch.follows(tally), tally.counts_with(waits, carried)

  claim stretch.describes(waits, carried)

  prove every age in stretch.first..stretch.end {
    if tally.decided[age] != 0 {
      any step in stretch.steps { step.age == age }
    }
  } by {
    prove range_list(stretch.first, stretch.end)[age - stretch.first] == age
    prove range_list(stretch.first, stretch.end).filter(at => tally.decided[at] != 0).has(age)
  }
}

// The answers of a curve are those of the Kaplan-Meier product over its cases.
pub proof fn percentiles_are_exact(
  curve: Curve,
  waits: [Wait],
  carried: [Carried],
  percent: Percent,
) {
  require curve.describes_with(waits, carried)

  claim is_percentile(waits, carried, percent, curve.percentile(percent))

  answer = curve.percentile(percent)
  prove every day: Int {
    if are_seen(waits, carried, -1, day) {
      are_decided(waits, carried, -1, day, percent) == (answer is some(first) and first <= day)
    }
  } by {
    steps_settle_seen_days(curve.opening, waits, carried, -1, day, percent)
  }
}

pub proof fn remaining_waits_are_exact(
  curve: Curve,
  waits: [Wait],
  carried: [Carried],
  age: Age,
  percent: Percent,
  answer: Int?,
) {
  require curve.describes_with(waits, carried), curve.has_remaining(age, percent, answer)

  claim is_remaining_wait(waits, carried, age, percent, answer)

  if age + 1 < curve.opening.end {
    stretch_is_exact(curve.opening, waits, carried, age, percent, answer)
  } else {
    prove every stretch in curve.later {
      if stretch.first <= age + 1 < stretch.end
          and is_remaining(stretch.steps, age, percent, answer) {
        is_remaining_wait(waits, carried, age, percent, answer)
      }
    } by {
      stretch_is_exact(stretch, waits, carried, age, percent, answer)
    }
  }
}

pub proof fn shares_are_right(curve: Curve, waits: [Wait], carried: [Carried], day: Int) {
  require curve.describes_with(waits, carried)

  claim is_share(waits, carried, day, curve.share_waiting(day))

  opening = curve.opening
  if day < opening.end {
    height_is_close(opening, waits, carried, day)
  } else if opening.falls_to_zero() {
    prove are_seen(waits, carried, -1, opening.end - 1)
    stays_at_zero(waits, carried, -1, opening.end - 1, opening.end - 1)
    stays_at_zero(waits, carried, -1, opening.end - 1, day)
    prove height(opening.steps, taken_by(opening.steps, day)) == 0
    prove is_close(waits, carried, day, 0)
  } else {
    prove every last: Int {
      if are_seen(waits, carried, -1, last) {
        last < opening.end and numerator(waits, carried, -1, last) != 0
      }
    } by {
      days_match_steps(opening, waits, carried, -1, last)
      only_last_step_ends(opening, waits, carried, taken_by(opening.steps, last))
    }
  }
}

// A product over days is the product over their steps, since the other days have no decisions.
proof fn days_match_steps(
  stretch: Stretch,
  waits: [Wait],
  carried: [Carried],
  after: Int,
  through: Int,
) {
  require stretch.describes(waits, carried), stretch.first <= after + 1, through < stretch.end
  decreases max(through - after, 0)

  spec from = taken_by(stretch.steps, after)
  spec to = taken_by(stretch.steps, through)
  claim numerator(waits, carried, after, through) == undecided_product(stretch.steps, from, to)
  claim denominator(waits, carried, after, through) == pending_product(stretch.steps, from, to)

  if after < through {
    days_match_steps(stretch, waits, carried, after, through - 1)
    day_has_step_or_no_decisions(stretch, waits, carried, through)
  }
}

proof fn day_has_step_or_no_decisions(
  stretch: Stretch,
  waits: [Wait],
  carried: [Carried],
  day: Int,
) {
  require stretch.describes(waits, carried), stretch.first <= day < stretch.end

  spec steps = stretch.steps
  spec before = taken_by(steps, day - 1)
  claim if decided_with(waits, carried, day) == 0 {
    taken_by(steps, day) == before
  } else {
    taken_by(steps, day) == before + 1 and steps[before].age == day
  }
}

// Seen ages go on past a stretch only if it fell to 0, and by then any percentage is decided.
proof fn steps_settle_seen_days(
  stretch: Stretch,
  waits: [Wait],
  carried: [Carried],
  after: Int,
  day: Int,
  percent: Percent,
) {
  require stretch.describes(waits, carried), are_seen(waits, carried, after, day)
  require after + 1 == stretch.first or stretch.first <= after + 1 < stretch.end

  spec steps = stretch.steps
  claim are_decided(waits, carried, after, day, percent)
    == decides(steps, taken_by(steps, after), taken_by(steps, day), percent)

  days_match_steps(stretch, waits, carried, after, min(day, stretch.end - 1))
  if day >= stretch.end { stays_at_zero(waits, carried, after, stretch.end - 1, day) }
}

proof fn stretch_is_exact(
  stretch: Stretch,
  waits: [Wait],
  carried: [Carried],
  age: Int,
  percent: Percent,
  answer: Int?,
) {
  require stretch.describes(waits, carried), stretch.first <= age + 1 < stretch.end
  require is_remaining(stretch.steps, age, percent, answer)

  claim is_remaining_wait(waits, carried, age, percent, answer)

  prove every day: Int {
    if are_seen(waits, carried, age, day) {
      are_decided(waits, carried, age, day, percent) == (answer is some(days) and age + days <= day)
    }
  } by {
    steps_settle_seen_days(stretch, waits, carried, age, day, percent)
  }
}

proof fn height_is_close(stretch: Stretch, waits: [Wait], carried: [Carried], day: Int) {
  require stretch.describes(waits, carried), stretch.first == 0, day < stretch.end

  spec steps = stretch.steps
  claim is_close(waits, carried, day, height(steps, taken_by(steps, day)))

  taken = taken_by(steps, day)
  days_match_steps(stretch, waits, carried, -1, day)
  rounding_is_bounded(steps, 0, taken)
  prove every i in 0..steps.size { i <= steps[i].age }
  prove taken <= max_age + 1
}

// A step that leaves nobody waiting has no other after it.
proof fn only_last_step_ends(stretch: Stretch, waits: [Wait], carried: [Carried], taken: Int) {
  require stretch.describes(waits, carried), 0 <= taken <= stretch.steps.size

  claim stretch.falls_to_zero() or undecided_product(stretch.steps, 0, taken) != 0

  if taken > 0 { only_last_step_ends(stretch, waits, carried, taken - 1) }
}

pub proof fn same_cases_answer_alike(
  a: Curve,
  b: Curve,
  waits: [Wait],
  carried: [Carried],
  age: Age,
  day: Int,
  percent: Percent,
) {
  require a.describes_with(waits, carried), b.describes_with(waits, carried)

  claim answer_alike(a, b, age, day, percent)

  shares_agree(a, b, waits, carried, day)
  percentiles_are_exact(a, waits, carried, percent)
  percentiles_are_exact(b, waits, carried, percent)
  remaining_waits_are_exact(a, waits, carried, age, percent, a.remaining(age, percent))
  remaining_waits_are_exact(b, waits, carried, age, percent, b.remaining(age, percent))
}

proof fn shares_agree(a: Curve, b: Curve, waits: [Wait], carried: [Carried], day: Int) {
  require a.describes_with(waits, carried), b.describes_with(waits, carried)

  claim identical(a.share_waiting(day), b.share_waiting(day))

  prove a.oldest == b.oldest
  prove a.opening.falls_to_zero() == b.opening.falls_to_zero()

  last = min(day, a.opening.end - 1)
  heights_agree(a.opening, b.opening, waits, carried, last)
  prove taken_by(a.opening.steps, day) == taken_by(a.opening.steps, last)
}

proof fn heights_agree(a: Stretch, b: Stretch, waits: [Wait], carried: [Carried], day: Int) {
  require a.describes(waits, carried), a.first == 0, day < a.end
  require b.describes(waits, carried), b.first == 0, day < b.end
  decreases max(day + 1, 0)

  claim height(a.steps, taken_by(a.steps, day)) == height(b.steps, taken_by(b.steps, day))

  if day >= 0 {
    heights_agree(a, b, waits, carried, day - 1)
    day_has_step_or_no_decisions(a, waits, carried, day)
    day_has_step_or_no_decisions(b, waits, carried, day)
  }
}

pub proof fn stalled_case_is_ignored(
  curve: Curve,
  waits: [Wait],
  before: [Carried],
  stalled: [Carried],
  after: [Carried],
) {
  require curve.describes_with(waits, before + stalled + after)
  require every case in stalled { case.is_stalled() }

  claim curve.describes_with(waits, before + after)

  prove every age: Int {
    pending_with(waits, before + stalled + after, age) == pending_with(waits, before + after, age)
      and decided_with(waits, before + stalled + after, age)
        == decided_with(waits, before + after, age)
  }
}

pub proof fn heights_keep_order(curve: Curve, earlier: Int, later: Int) {
  require earlier <= later

  spec steps = curve.opening.steps
  spec before = height(steps, taken_by(steps, earlier))
  spec after = height(steps, taken_by(steps, later))
  claim F64(after) / F64(whole) <= F64(before) / F64(whole)
}
