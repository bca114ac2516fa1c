// Why rounded heights settle a question just as the exact curve would.

part of steps

// Rounded heights that are clearly on either side of one half show where the exact curve halves.
proof fn halves_at(steps: [Step], from: Size, last: Size) {
  require from <= last < steps.size, are_heights_right(steps)
  require every i in from..last { 2 * steps[i].waiting > height(steps, from) }
  require 2 * (steps[last].waiting + (last + 1 - from)) < height(steps, from)

  claim every i in from..steps.size { decides(steps, from, i + 1, 50) == (last <= i) }

  prove every i in from..=last { decides(steps, from, i + 1, 50) == (i == last) } by {
    rounding_is_bounded(steps, from, i + 1)
    bounds_settle(
      undecided_product(steps, from, i + 1),
      pending_product(steps, from, i + 1),
      height(steps, from),
      height(steps, i + 1),
      i + 1 - from,
      50,
    )
  }
}

// No step raises the exact curve, which is why a binary search works.
proof fn stays_decided(steps: [Step], from: Int, to: Int, later: Int, percent: Int) {
  require 0 <= from <= to <= later <= steps.size, percent <= 100

  claim if decides(steps, from, to, percent) { decides(steps, from, later, percent) }

  if to < later { stays_decided(steps, from, to, later - 1, percent) }
}

// A rounded height is never above the exact one, and is at most one part below it for each step.
pub proof fn rounding_is_bounded(steps: [Step], from: Size, to: Size) {
  require from <= to <= steps.size, are_heights_right(steps)

  // `height` is code, so it takes only a list that can exist. An importer's proof has to be told.
  require steps.size <= Size.max_items()

  spec exact = height(steps, from) * undecided_product(steps, from, to)
  claim height(steps, to) * pending_product(steps, from, to) <= exact
  claim exact <= (height(steps, to) + to - from) * pending_product(steps, from, to)

  if from < to {
    step = steps[to - 1]
    rounding_is_bounded(steps, from, to - 1)
    error_grows_by_one(
      height(steps, from) * undecided_product(steps, from, to - 1),
      pending_product(steps, from, to - 1),
      height(steps, to - 1),
      step.waiting,
      to - 1 - from,
      step.undecided,
      step.pending,
    )
  }
}

// The same bound, for a height that was `whole` before the step `from`.
spec fn is_fresh_height(steps: [Step], from: Int, to: Int, waiting: Int) -> Bool {
  waiting * pending_product(steps, from, to)
    <= whole * undecided_product(steps, from, to)
    <= (waiting + (to - from)) * pending_product(steps, from, to)
}

proof fn fresh_height_goes_on(
  steps: [Step],
  from: Size,
  at: Size,
  before: Int,
  after: Int,
  percent: Percent,
) {
  require from <= at < steps.size, is_fresh_height(steps, from, at, before)
  require is_rounded_down(after, before, steps[at].undecided, steps[at].pending)

  spec goal = (100 - percent) * (whole / 100)
  claim is_fresh_height(steps, from, at + 1, after)
  claim if after > goal { not decides(steps, from, at + 1, percent) }
  claim if after + (at + 1 - from) < goal {
    every last in at..steps.size { decides(steps, from, last + 1, percent) }
  }

  error_grows_by_one(
    whole * undecided_product(steps, from, at),
    pending_product(steps, from, at),
    before,
    after,
    at - from,
    steps[at].undecided,
    steps[at].pending,
  )
  bounds_settle(
    undecided_product(steps, from, at + 1),
    pending_product(steps, from, at + 1),
    whole,
    after,
    at + 1 - from,
    100 - percent,
  )
  prove every last in at..steps.size {
    if decides(steps, from, at + 1, percent) { decides(steps, from, last + 1, percent) }
  } by {
    stays_decided(steps, from, at + 1, last + 1, percent)
  }
}

proof fn error_grows_by_one(
  top: Int,
  bottom: Int,
  before: Int,
  after: Int,
  error: Int,
  undecided: Int,
  pending: Int,
) {
  require bottom >= 1, error >= 0, 0 <= undecided < pending
  require before * bottom <= top <= (before + error) * bottom
  require is_rounded_down(after, before, undecided, pending)

  claim after * (bottom * pending) <= top * undecided
  claim top * undecided <= (after + error + 1) * (bottom * pending)
}

proof fn bounds_settle(top: Int, bottom: Int, start: Int, end: Int, error: Int, limit: Int) {
  require bottom >= 1, start >= 0
  require end * bottom <= start * top <= (end + error) * bottom

  claim if 100 * end > limit * start { 100 * top > limit * bottom }
  claim if 100 * (end + error) < limit * start { 100 * top <= limit * bottom }
}

proof fn equal_fractions_compare_alike(a: Int, b: Int, c: Int, d: Int, limit: Int) {
  require b >= 1, d >= 1, a * d == b * c

  claim (100 * a <= limit * b) == (100 * c <= limit * d)
}
