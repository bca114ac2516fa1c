// What the answers mean, worked out from the cases alone with no tally, curve or rounding. Only
// claims use this.

part proofs/kaplan_meier

import ./steps { whole }
import ./tally { decided_at, pending_at }
import ./wait { Wait }

// Of the cases that are waiting after the day `after`, the share that's waiting after the day
// `through` is numerator / denominator. Each day with decisions multiplies it by the share of its
// pending cases that weren't decided.
pub spec fn numerator(waits: [Wait], after: Int, through: Int) -> Int {
  decreases max(through - after, 0)

  if through <= after { return 1 }
  decided = decided_at(waits, through)
  numerator(waits, after, through - 1)
    * if decided == 0 { 1 } else { pending_at(waits, through) - decided }
}

pub spec fn denominator(waits: [Wait], after: Int, through: Int) -> Int {
  decreases max(through - after, 0)

  if through <= after { return 1 }
  decided = decided_at(waits, through)
  denominator(waits, after, through - 1) * if decided == 0 { 1 } else { pending_at(waits, through) }
}

pub spec fn are_decided(waits: [Wait], after: Int, through: Int, percent: Int) -> Bool {
  100 * numerator(waits, after, through) <= (100 - percent) * denominator(waits, after, through)
}

// Whether `answer` is the first day by which this percentage of the cases are decided, or none if
// they never are. Every case is waiting after day -1.
pub spec fn is_percentile(waits: [Wait], percent: Int, answer: Int?) -> Bool {
  every day: Int {
    are_decided(waits, -1, day, percent) == (answer is some(first) and first <= day)
  }
}

// The same for the cases that outlast `age`, in days from that age.
pub spec fn is_remaining_wait(waits: [Wait], age: Int, percent: Int, answer: Int?) -> Bool {
  every day: Int {
    are_decided(waits, age, day, percent) == (answer is some(days) and age + days <= day)
  }
}

// Whether `answer` is the share that's waiting after this day. That's known up to the oldest case,
// and for good once it's 0.
pub spec fn is_share(waits: [Wait], day: Int, answer: F64?) -> Bool {
  match answer {
    none => pending_at(waits, day) == 0 and numerator(waits, -1, day) != 0
    some(share) => (pending_at(waits, day) > 0 or numerator(waits, -1, day) == 0)
      and any parts in 0..=whole {
        share == F64(parts) / F64(whole) and is_close(waits, day, parts)
      }
  }
}

// Whether parts / whole is at most the exact share, and short of it by at most 4 in 10^12.
pub spec fn is_close(waits: [Wait], day: Int, parts: Int) -> Bool {
  parts * denominator(waits, -1, day)
    <= whole * numerator(waits, -1, day)
    <= (parts + 4 * whole / 1_000_000_000_000) * denominator(waits, -1, day)
}
