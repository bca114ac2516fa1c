// The steps of a curve, and the question of when they've taken it down by a given share.
//
// The true curve is a product of fractions. With an even number of cases it often lands exactly on
// one half, where any rounding could move the median or lose it. So each step keeps a rounded
// height, which settles nearly every question at once, and a close call is settled exactly.

part proofs/steps

import big { Integer }
import ./wait { Age }

// Heights are whole numbers of parts, so that their rounding is easy to bound.
pub const whole = 1_000_000_000_000_000_000

pub type Parts = Int where 0 <= it <= whole
pub type Percent = Int where 1 <= it <= 99

// An age at which cases were decided. The curve is level between its steps.
pub data Step {
  age: Age,
  pending: Size,
  undecided: Size,
  waiting: Parts,  // The curve's height after this step, rounded down.
} where undecided < pending

// The curve's height once it has taken this many steps.
pub fn height(steps: [Step], taken: Size) -> Parts {
  require taken <= steps.size

  if taken == 0 { whole } else { steps[taken - 1].waiting }
}

pub fn scaled(share: Parts, undecided: Size, pending: Size) -> Parts {
  require undecided < pending

  claim result <= share
  claim is_rounded_down(result, share, undecided, pending)

  Int(i128(share) * i128(undecided) / i128(pending))
}

spec fn is_rounded_down(after: Int, before: Int, undecided: Int, pending: Int) -> Bool {
  after * pending <= before * undecided < (after + 1) * pending
}

pub spec fn are_heights_right(steps: [Step]) -> Bool {
  every i, step in steps {
    is_rounded_down(
      step.waiting,
      if i == 0 { whole } else { steps[i - 1].waiting },
      step.undecided,
      step.pending,
    )
  }
}

pub spec fn is_staircase(steps: [Step]) -> Bool {
  every j in 0..steps.size {
    every i in 0..j {
      steps[i].age < steps[j].age and steps[i].waiting >= steps[j].waiting
    }
  }
}

// How many steps the curve has taken by the end of this day.
pub spec fn taken_by(steps: [Step], day: Int) -> Int {
  claim 0 <= result <= steps.size
  claim if is_staircase(steps) {
    every i, step in steps { (i < result) == (step.age <= day) }
  }

  steps.find_where(step => step.age > day) else steps.size
}

// Of the cases that are waiting before the steps from..to, the share that's waiting after them is
// undecided_product / pending_product.
pub spec fn undecided_product(steps: [Step], from: Int, to: Int) -> Int {
  claim result >= 0

  if 0 <= from < to <= steps.size {
    undecided_product(steps, from, to - 1) * steps[to - 1].undecided
  } else {
    1
  }
}

pub spec fn pending_product(steps: [Step], from: Int, to: Int) -> Int {
  claim result >= 1

  if 0 <= from < to <= steps.size {
    pending_product(steps, from, to - 1) * steps[to - 1].pending
  } else {
    1
  }
}

// Whether the steps from..to decide at least this percentage of the cases, with no rounding.
pub spec fn decides(steps: [Step], from: Int, to: Int, percent: Int) -> Bool {
  100 * undecided_product(steps, from, to) <= (100 - percent) * pending_product(steps, from, to)
}

// Whether `remaining` is the fewest further days within which this percentage of the cases that
// outlast `age` are decided, or none if they never are.
pub spec fn is_remaining(steps: [Step], age: Int, percent: Int, remaining: Int?) -> Bool {
  passed = taken_by(steps, age)
  if remaining is some(days) and not (days >= 1 and steps.any(step => step.age == age + days)) {
    return false
  }

  every i in passed..steps.size {
    decides(steps, passed, i + 1, percent)
      == (remaining is some(days) and age + days <= steps[i].age)
  }
}

// Finds the first step by which this percentage of the cases that came to step `from` are decided.
pub fn first_to_decide(steps: [Step], from: Size, percent: Percent) -> Size? {
  proved require from <= steps.size and are_heights_right(steps)

  claim if result is some(found) { from <= found < steps.size }
  claim every last in from..steps.size {
    decides(steps, from, last + 1, percent) == (result is some(found) and found <= last)
  }

  var low = from, high = steps.size
  if height(steps, from) < least_useful_height { (low, high) = narrow_afresh(steps, from, percent) }
  while low < high {
    invariant from <= low <= high <= steps.size

    // The steps below `low` fall short, and those from `high` on are enough.
    invariant every last in from..low { not decides(steps, from, last + 1, percent) }
    invariant every last in high..steps.size { decides(steps, from, last + 1, percent) }
    decreases high - low

    middle = low + (high - low) / 2
    prove every last in from..=middle {
      if decides(steps, from, last + 1, percent) { decides(steps, from, middle + 1, percent) }
    } by {
      stays_decided(steps, from, last + 1, middle + 1, percent)
    }

    if has_decided(steps, from, middle + 1, percent) { high = middle } else { low = middle + 1 }
  }

  if low < steps.size { low } else { none }
}

// A period's curve can fall so low that every call is close, and would need big integers.
const least_useful_height = whole / 1_000_000

// Walks the steps from `from` as if the curve had its full height there. The steps below the first
// result fall short, and those from the second on are enough.
fn narrow_afresh(steps: [Step], from: Size, percent: Percent) -> (Size, Size) {
  proved require from <= steps.size

  claim from <= result.0 <= result.1 <= steps.size
  claim every last in from..result.0 { not decides(steps, from, last + 1, percent) }
  claim every last in result.1..steps.size { decides(steps, from, last + 1, percent) }

  goal = (100 - percent) * (whole / 100)
  var low: Size = from, waiting: Parts = whole
  for at in from..steps.size {
    invariant from <= low <= at
    invariant every last in from..low { not decides(steps, from, last + 1, percent) }
    invariant is_fresh_height(steps, from, at, waiting)

    next = scaled(waiting, steps[at].undecided, steps[at].pending)
    proof fresh_height_goes_on(steps, from, at, waiting, next, percent)
    waiting = next
    if waiting > goal { low = at + 1 }
    if waiting + (at + 1 - from) < goal { return (low, at) }
  }

  (low, steps.size)
}

// For each age from 0, the age by which half of the cases that have outlasted it are decided. That
// age never falls, so one pass finds them all.
//
// A close call is marked `unsettled` and left for `first_to_decide`, since settling every one could
// take a pass each. The list has at most a few ages for each step, so that a curve with few steps
// stays small however far apart they are.
pub fn halfway_ages(steps: [Step]) -> List<u32> {
  proved require is_staircase(steps) and are_heights_right(steps)

  claim are_halfway(steps, result)

  size = min(4 * steps.size, steps.last()?.age else 0)
  var ages = List<u32>(), last = 0
  ages.reserve_exact(size)
  for from, step in steps {
    invariant are_halfway(steps, ages) and 0 <= last <= steps.size
    invariant ages.size == if from == 0 { 0 } else { min(steps[from - 1].age, size) }
    invariant every i in from..last { 2 * steps[i].waiting > height(steps, from) }

    start = height(steps, from)
    last = max(last, from)
    while last < steps.size and 2 * steps[last].waiting > start {
      invariant from <= last <= steps.size
        and every i in from..last { 2 * steps[i].waiting > start }

      last += 1
    }

    if last == steps.size or ages.size == size { break }

    // Each step has rounded away less than one part.
    is_settled = 2 * (steps[last].waiting + (last + 1 - from)) < start
    halfway = if is_settled { u32(steps[last].age) } else { unsettled }
    prove every age in ages.size..step.age {
      if is_settled { is_remaining(steps, age, 50, steps[last].age - age) }
    } by {
      prove taken_by(steps, age) == from
      halves_at(steps, from, last)
    }

    spec listed = ages.size
    while ages.size < min(step.age, size) {
      invariant are_halfway(steps, ages) and listed <= ages.size <= min(step.age, size)

      ages.push(halfway)
    }
  }

  ages
}

// No case that has outlasted an age is decided at age 0.
pub const unsettled = 0

pub spec fn are_halfway(steps: [Step], ages: [u32]) -> Bool {
  every age, halfway in ages {
    halfway == unsettled or is_remaining(steps, age, 50, halfway - age)
  }
}

fn has_decided(steps: [Step], from: Size, to: Size, percent: Percent) -> Bool {
  proved require from <= to <= steps.size and are_heights_right(steps)

  claim result == decides(steps, from, to, percent)

  spec undecided = undecided_product(steps, from, to)
  spec pending = pending_product(steps, from, to)
  proof rounding_is_bounded(steps, from, to)
  proof bounds_settle(
    undecided,
    pending,
    height(steps, from),
    height(steps, to),
    to - from,
    100 - percent,
  )

  // Each step has rounded away less than one part.
  goal = i128(100 - percent) * i128(height(steps, from))
  if 100 * i128(height(steps, to)) > goal { return false }
  if 100 * i128(height(steps, to) + (to - from)) < goal { return true }
  has_decided_exactly(steps, from, to, percent)
}

// Unless unfinished cases drop out between two steps, the cases that the first leaves undecided are
// those pending at the second, and the two factors cancel. That keeps the numbers short in the
// usual close call, where none has dropped out.
fn has_decided_exactly(steps: [Step], from: Size, to: Size, percent: Percent) -> Bool {
  proved require from <= to <= steps.size

  claim result == decides(steps, from, to, percent)

  var numerator = Integer.from_int(1), denominator = Integer.from_int(1)
  var deferred = 1  // The numerator's latest factor, which the next step may cancel.
  for at in from..to {
    invariant numerator.value() * deferred * pending_product(steps, from, at)
      == denominator.value() * undecided_product(steps, from, at)

    if steps[at].pending != deferred {
      numerator = numerator.mul_int(deferred)
      denominator = denominator.mul_int(steps[at].pending)
    }

    deferred = steps[at].undecided
  }

  proof equal_fractions_compare_alike(
    numerator.value() * deferred,
    denominator.value(),
    undecided_product(steps, from, to),
    pending_product(steps, from, to),
    100 - percent,
  )
  numerator.mul_int(100 * deferred).compare(denominator.mul_int(100 - percent)) <= 0
}
