// Counts the days that an application spent waiting on its applicant.

import time { Date, DayNumber }
import ./days { day_number }

// A time when the office was waiting on the applicant. It covers the day `from` and not the day
// `until`, which is none while the applicant has yet to answer.
pub data Hold { from: Date, until: Date? = none }

spec fn Hold.covers(self, day: Int) -> Bool {
  @from.day_number() <= day and if @until is some(until) { day < until.day_number() } else { true }
}

spec fn is_held(holds: [Hold], day: Int) -> Bool {
  any hold in holds { hold.covers(day) }
}

pub spec fn count_held(holds: [Hold], start: Int, end: Int) -> Int {
  range_list(start, end).count(day => is_held(holds, day))
}

// Counts the days in start..end that a hold covers. The holds may overlap, and be in any order.
pub fn held_days(holds: [Hold], start: DayNumber, end: DayNumber) -> Int {
  require start <= end

  claim result == count_held(holds, start, end)

  // Most histories are already in order, and so need no copy.
  if is_in_order(holds) { return sweep(holds, start, end) }
  in_order = holds.sorted_by(hold => day_number(hold.from))
  prove every day in start..end { is_held(in_order, day) == is_held(holds, day) }
  sweep(in_order, start, end)
}

fn is_in_order(holds: [Hold]) -> Bool {
  for i in 1..holds.size {
    if day_number(holds[i].from) < day_number(holds[i - 1].from) { return false }
  }

  true
}

// Each hold adds only the days that lie beyond those already counted.
fn sweep(holds: [Hold], start: DayNumber, end: DayNumber) -> Int {
  proved require start <= end
  proved require every j in 0..holds.size {
    every i in 0..j { holds[i].from.day_number() <= holds[j].from.day_number() }
  }

  claim result == count_held(holds, start, end)

  var held = 0, counted_to: Int = start
  for at, hold in holds {
    invariant held == count_held(holds, start, counted_to)
    invariant every i in 0..at {
      every day in counted_to..end { not holds[i].covers(day) }
    }

    from = max(day_number(hold.from), counted_to)
    until = if hold.until is some(date) { min(day_number(date), end) } else { end }
    if from < until {
      // The earlier holds have ended and the later ones haven't begun, so the gap is free.
      prove every day in counted_to..from { not is_held(holds, day) }
      proof free_days_add_nothing(holds, start, counted_to, from)
      proof held_days_add_one_each(holds, start, from, until)

      held += until - from
      counted_to = until
    }
  }

  proof free_days_add_nothing(holds, start, counted_to, end)
  held
}

proof fn free_days_add_nothing(holds: [Hold], start: Int, from: Int, until: Int) {
  require start <= from <= until, every day in from..until { not is_held(holds, day) }

  claim count_held(holds, start, until) == count_held(holds, start, from)
}

proof fn held_days_add_one_each(holds: [Hold], start: Int, from: Int, until: Int) {
  require start <= from <= until, every day in from..until { is_held(holds, day) }

  claim count_held(holds, start, until) == count_held(holds, start, from) + until - from
}
