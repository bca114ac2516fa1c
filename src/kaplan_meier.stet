// What the answers mean, worked out from the cases alone with no tally, curve or rounding. Only
// claims use this. The cases are `waits`, which count from age 0, and those carried into a period.

part proofs/kaplan_meier

import ./steps { whole }
import ./tally { cases_with, decided_at, decided_with, pending_at, pending_with }
import ./wait { Carried, Wait }

// Of the cases that are waiting after the day `after`, the share that's waiting after the day
// `through` is numerator / denominator. Each day with decisions multiplies it by the share of its
// pending cases that weren't decided.
pub spec fn numerator(waits: [Wait], carried: [Carried], after: Int, through: Int) -> Int {
  decreases max(through - after, 0)

  if through <= after { return 1 }
  decided = decided_with(waits, carried, through)
  numerator(waits, carried, after, through - 1)
    * if decided == 0 { 1 } else { pending_with(waits, carried, through) - decided }
}

pub spec fn denominator(waits: [Wait], carried: [Carried], after: Int, through: Int) -> Int {
  decreases max(through - after, 0)

  claim result >= 1

  if through <= after { return 1 }
  decided = decided_with(waits, carried, through)
  denominator(waits, carried, after, through - 1)
    * if decided == 0 { 1 } else { pending_with(waits, carried, through) }
}

pub spec fn are_decided(
  waits: [Wait],
  carried: [Carried],
  after: Int,
  through: Int,
  percent: Int,
) -> Bool {
  100 * numerator(waits, carried, after, through)
    <= (100 - percent) * denominator(waits, carried, after, through)
}

// Whether some case was pending at every age above `after`, up to and including `through`.
pub spec fn are_seen(waits: [Wait], carried: [Carried], after: Int, through: Int) -> Bool {
  every age in after + 1..=through { pending_with(waits, carried, age) > 0 }
}

// Whether `answer` is the first day by which this percentage of the cases are decided, or none if
// that doesn't happen before an unseen age. Every case is waiting after day -1.
pub spec fn is_percentile(waits: [Wait], carried: [Carried], percent: Int, answer: Int?) -> Bool {
  if answer is some(first) and not are_seen(waits, carried, -1, first) { return false }
  every day: Int {
    not are_seen(waits, carried, -1, day)
      or are_decided(waits, carried, -1, day, percent) == (answer is some(first) and first <= day)
  }
}

// The same for the cases that outlast `age`, in days from that age.
pub spec fn is_remaining_wait(
  waits: [Wait],
  carried: [Carried],
  age: Int,
  percent: Int,
  answer: Int?,
) -> Bool {
  if answer is some(days) and not are_seen(waits, carried, age, age + days) { return false }
  every day: Int {
    not are_seen(waits, carried, age, day)
      or are_decided(waits, carried, age, day, percent)
        == (answer is some(days) and age + days <= day)
  }
}

// Whether `answer` is the share that's waiting after this day.
pub spec fn is_share(waits: [Wait], carried: [Carried], day: Int, answer: F64?) -> Bool {
  match answer {
    none => not is_share_known(waits, carried, day)
    some(share) => is_share_known(waits, carried, day) and any parts in 0..=whole {
      share == F64(parts) / F64(whole) and is_close(waits, carried, day, parts)
    }
  }
}

// It's known until the first unseen age, and for good if it was 0 before then.
spec fn is_share_known(waits: [Wait], carried: [Carried], day: Int) -> Bool {
  if cases_with(waits, carried) == 0 { return false }
  are_seen(waits, carried, -1, day) or any last in 0..day {
    are_seen(waits, carried, -1, last) and numerator(waits, carried, -1, last) == 0
  }
}

// Whether parts / whole is at most the exact share, and short of it by at most 4 in 10^12.
pub spec fn is_close(waits: [Wait], carried: [Carried], day: Int, parts: Int) -> Bool {
  parts * denominator(waits, carried, -1, day)
    <= whole * numerator(waits, carried, -1, day)
    <= (parts + 4 * whole / 1_000_000_000_000) * denominator(waits, carried, -1, day)
}
