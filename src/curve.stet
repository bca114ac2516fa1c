// The Kaplan-Meier curve: the estimated share of cases that are still waiting after each day.

part proofs/curve

import ./kaplan_meier {
  are_decided, are_seen, denominator, is_close, is_percentile, is_remaining_wait, is_share,
  numerator, stays_at_zero,
}
import ./steps {
  Parts, Percent, Step, are_halfway, decides, first_to_decide, halfway_ages, height, is_remaining,
  is_staircase, pending_product, rounding_is_bounded, taken_by, undecided_product, unsettled, whole,
}
import ./stretch { Stretch }
import ./tally { Tally, cases_with, decided_with, decisions_add_up, is_oldest, pending_with }
import ./wait { Age, Carried, Wait, max_age }

pub type Curve {
  pub readonly cases: Int,  // This includes those that were carried in, unless they're stalled.
  pub readonly decided: Int,
  pub readonly oldest: Age?,  // This is none if there are no cases.
  opening: Stretch,           // Shares and percentiles come from this alone.
  later: List<Stretch>,       // These give only remaining waits. Without a period, there are none.
  halfway_ages: List<u32>,    // These answer most calls of `remaining` with no search.
}
  claim @opening.first == 0 and are_in_order(@later)
  claim are_halfway(@opening.steps, @halfway_ages)

spec fn are_in_order(later: [Stretch]) -> Bool {
  every j in 0..later.size {
    every i in 0..j { later[i].end <= later[j].first }
  }
}

spec fn is_in_stretch(opening: Stretch, later: [Stretch], age: Int) -> Bool {
  age < opening.end or any stretch in later { stretch.first <= age < stretch.end }
}

// Whether it has the tally's totals, and the tally's stretches with no seen age left out.
pub spec fn Curve.follows(self, tally: Tally) -> Bool {
  @opening.follows(tally)
    and (every stretch in @later { stretch.follows(tally) })
    and (every age, pending in tally.pending {
      pending == 0 or is_in_stretch(@opening, @later, age)
    })
    and @cases == tally.cases
    and @decided == tally.decided.sum()
    and (@oldest else -1) == tally.pending.size - 1
}

// Whether it's the curve of these cases.
pub spec fn Curve.describes_with(self, waits: [Wait], carried: [Carried]) -> Bool {
  @cases == cases_with(waits, carried)
    and @decided
      == waits.count(wait => wait.is_decided()) + carried.count(case => case.wait.is_decided())
    and is_oldest(waits, carried, @oldest else -1)
    and @opening.describes(waits, carried)
    and (every stretch in @later { stretch.describes(waits, carried) })
    and every age: Size {
      pending_with(waits, carried, age) == 0 or is_in_stretch(@opening, @later, age)
    }
}

pub spec fn Curve.describes(self, waits: [Wait]) -> Bool { @describes_with(waits, []) }

// Whether two curves have the same totals, and the same answers to these questions.
pub spec fn answer_alike(a: Curve, b: Curve, age: Age, day: Int, percent: Percent) -> Bool {
  (a.cases, a.decided, a.oldest) == (b.cases, b.decided, b.oldest)
    and identical(a.share_waiting(day), b.share_waiting(day))
    and a.percentile(percent) == b.percentile(percent)
    and a.remaining(age, percent) == b.remaining(age, percent)
}

pub fn Curve.of(tally: Tally) -> Curve {
  claim result.follows(tally)

  opening = Stretch.of(tally, 0)
  var later = List<Stretch>(), end = opening.end
  for age in opening.end..tally.pending.size {
    invariant every stretch in later { stretch.end <= end and stretch.follows(tally) }
    invariant end <= tally.pending.size and every passed in 0..max(age, end) {
      tally.pending[passed] == 0 or is_in_stretch(opening, later, passed)
    }

    if age < end or tally.pending[age] == 0 { continue }
    next = Stretch.of(tally, age)
    end = next.end
    later.push(next)
  }

  var decided = 0
  for count in tally.decided { decided += count }

  Curve {
    cases: tally.cases,
    decided,
    oldest: if tally.pending.is_empty() { none } else { tally.pending.size - 1 },
    halfway_ages: halfway_ages(opening.steps),
    opening,
    later,
  }
}

fn steps_taken_by(steps: [Step], age: Int) -> Size {
  proved require is_staircase(steps)

  claim result <= steps.size

  claim result == taken_by(steps, age)

  steps.partition_point(step => step.age <= age)
}

// The estimated share of cases, from 0 to 1, that are still waiting after this many days. Returns
// none from the first age at which no case was pending, unless the curve has already reached 0.
pub fn Curve.share_waiting(self, days: Int) -> F64? {
  claim if @oldest is not none and days < @opening.end { result is not none }
  claim if result is some(share) { 0.0 <= share <= 1.0 }
  claim if result is some(share) {
    share == F64(height(@opening.steps, taken_by(@opening.steps, days))) / F64(whole)
  }

  if @oldest is none or days >= @opening.end and not @opening.falls_to_zero() { return none }
  F64(height(@opening.steps, steps_taken_by(@opening.steps, days))) / F64(whole)
}

// The first day by which this percentage of cases are decided, or none if the curve doesn't get
// there before an unseen age.
pub fn Curve.percentile(self, percent: Percent) -> Age? {
  claim every i, step in @opening.steps {
    decides(@opening.steps, 0, i + 1, percent) == (result is some(day) and day <= step.age)
  }

  claim if result is some(day) { @opening.steps.any(step => step.age == day) }

  @opening.steps[try first_to_decide(@opening.steps, 0, percent)].age
}

// The typical wait: the first day by which half of the cases are decided. Returns none if too few
// have finished to reach it before an unseen age.
pub fn Curve.median(self) -> Age? {
  claim every i, step in @opening.steps {
    decides(@opening.steps, 0, i + 1, 50) == (result is some(day) and day <= step.age)
  }

  claim if result is some(day) { @opening.steps.any(step => step.age == day) }

  @percentile(50)
}

// Whether `answer` is that of the stretch which has the next age, or none if that age is unseen.
pub spec fn Curve.has_remaining(self, age: Int, percent: Int, answer: Int?) -> Bool {
  if not is_in_stretch(@opening, @later, age + 1) { return answer is none }
  if age + 1 < @opening.end { return is_remaining(@opening.steps, age, percent, answer) }
  any stretch in @later {
    stretch.first <= age + 1 < stretch.end and is_remaining(stretch.steps, age, percent, answer)
  }
}

// For a case that's still undecided at this age, the further days within which this percentage of
// such cases are decided. Returns none if too few of them have finished to say, or if an unseen age
// comes first.
pub inline fn Curve.remaining(self, age: Age, percent: Percent = 50) -> Int? {
  claim @has_remaining(age, percent, result)

  if percent == 50 and @halfway_ages.get(age) is some(halfway) and halfway != unsettled {
    return Int(halfway) - age
  }

  @search_for_remaining(age, percent)
}

fn Curve.search_for_remaining(self, age: Age, percent: Percent) -> Int? {
  claim @has_remaining(age, percent, result)

  if age + 1 < @opening.end { return remaining_in(@opening, age, percent) }
  stretch = try @later.get(@later.partition_point(passed => passed.end <= age + 1))
  if age + 1 < stretch.first { return none }
  remaining_in(stretch, age, percent)
}

inline fn remaining_in(stretch: Stretch, age: Age, percent: Percent) -> Int? {
  claim is_remaining(stretch.steps, age, percent, result)

  steps = stretch.steps
  steps[try first_to_decide(steps, steps_taken_by(steps, age), percent)].age - age
}
