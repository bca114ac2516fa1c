// Turns an application's history into the time that it has waited on the office.

import time { Date }
import ./days { day_number }
import ./holds { Hold, count_held, held_days }
import ./wait { Wait }

pub type Outcome = open | decided(Date) | withdrawn(Date)

pub data Application {
  permit_type: Text,
  filed: Date,
  outcome: Outcome = :open,
  holds: List<Hold> = [],
}

// Dates that run backward. At least one of them is wrong, and any guess would skew the figures.
pub type Problem = closed_before_filed | hold_ends_before_it_starts

Problem is Shown {
  fn text(self) -> Text {
    match self {
      :closed_before_filed => "it was decided or withdrawn before it was filed"
      :hold_ends_before_it_starts => "one of its holds ends before it starts"
    }
  }
}

// Returns the wait as it stood at the end of the day `as_of`, so a later decision isn't known yet.
// Returns none if the application was filed after that day.
pub fn Application.wait(self, as_of: Date) -> Wait? fails Problem {
  spec filed = @filed.day_number()
  spec last_seen = match @outcome {
    :open => as_of.day_number()
    :decided(date) | :withdrawn(date) => min(date.day_number(), as_of.day_number())
  }

  claim fails == @runs_backward()
  claim if succeeds { (result is none) == (filed > as_of.day_number()) }
  claim if succeeds and result is some(wait) {
    wait.age() == last_seen - filed - count_held(@holds, filed, last_seen)
      and wait.is_decided() == (@outcome is :decided(date) and date.day_number() == last_seen)
  }

  start = day_number(@filed)
  today = day_number(as_of)
  closed = @closed_on().map(date => day_number(date))
  if closed is some(day) and day < start { fail :closed_before_filed }
  if @holds.any(ends_before_it_starts) { fail :hold_ends_before_it_starts }
  if start > today { return none }

  end = min(closed else today, today)
  age = end - start - held_days(@holds, start, end)
  if @outcome is :decided(_) and closed == end { Wait.decided(age) } else { Wait.unfinished(age) }
}

// Whether it had been filed, and neither decided nor withdrawn, by the end of this day.
pub fn Application.is_open_on(self, day: Date) -> Bool {
  @filed <= day and not (@closed_on() is some(closed) and closed <= day)
}

fn Application.closed_on(self) -> Date? {
  match @outcome {
    :open => none
    :decided(date) | :withdrawn(date) => date
  }
}

fn ends_before_it_starts(hold: Hold) -> Bool { hold.until is some(until) and until < hold.from }

pub spec fn Application.runs_backward(self) -> Bool {
  is_closed_early = match @outcome {
    :open => false
    :decided(date) | :withdrawn(date) => date.day_number() < @filed.day_number()
  }

  is_closed_early or any hold in @holds { hold.until is some(until) and until < hold.from }
}
