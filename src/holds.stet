// Counts the days that an application spent waiting on its applicant.

part proofs/holds

import time { Date, DayNumber }
import ./days { Day, day_number, far_future, first_day, last_day }

// A time when the office was waiting on the applicant. It covers the day `from` and not the day
// `until`, which is none while the applicant has yet to answer.
pub data Hold { from: Date, until: Date? = none }

spec fn Hold.covers(self, day: Int) -> Bool {
  @from.day_number() <= day and if @until is some(until) { day < until.day_number() } else { true }
}

spec fn is_held(holds: [Hold], day: Int) -> Bool {
  any hold in holds { hold.covers(day) }
}

pub spec fn count_held(holds: [Hold], start: Int, end: Int) -> Int {
  range_list(start, end).count(day => is_held(holds, day))
}

pub spec fn has_backward_hold(holds: [Hold]) -> Bool {
  any hold in holds { hold.until is some(until) and until < hold.from }
}

// The numbers of a hold's `from` and `until`.
type Span = (Day, Day)

inline fn Hold.days(self) -> Span {
  claim result == @span()

  (day_number(@from), if @until is some(until) { day_number(until) } else { far_future })
}

pub inline fn ends_before_it_starts(hold: Hold) -> Bool {
  claim result == (hold.until is some(until) and until < hold.from)

  (from, until) = hold.days()
  until < from
}

// Counts the days in start..end that a hold covers. The holds may overlap, and be in any order.
// Returns none if one of them ends before it starts.
pub inline fn held_days(holds: [Hold], start: DayNumber, end: DayNumber) -> Int? {
  require start <= end

  claim (result is none) == has_backward_hold(holds)
  claim if result is some(days) { days == count_held(holds, start, end) }

  spec spans = spans_of(holds)
  proof spans_stand_for_holds(holds, start, end)

  // Most histories are already in order, and so are checked and counted in one pass.
  var sweep = Sweep { counted_to: start }, latest = Int.min_value()
  for at, hold in holds {
    invariant sweep.has_counted(spans[..at], start, end, latest)

    (from, until) = hold.days()
    if until < from { return none }
    if from < latest { return held_days_in_any_order(holds, start, end) }
    proof sweep_goes_on(sweep, spans, at, start, end, latest)
    latest = from
    sweep.add(from, until, end)
  }

  sweep.held
}

// Counts held days, given the holds in order of their first days.
type Sweep { counted_to: Day, held: Int = 0 }

// Each hold adds only the days that lie beyond those already counted, and before `end`.
inline fn Sweep.add(edit self, from: Day, until: Day, end: DayNumber) {
  reached = max(min(until, end), @counted_to)
  @held += max(reached - max(from, @counted_to), 0)
  @counted_to = reached
}

const lanes = 8

type Lane = i32 where first_day <= it <= far_future
type Lanes = [Lane; lanes]

// Sorting a few holds would mostly be mispredicted branches. So each takes a lane of a vector, and
// finds how far the holds that would sort before it reach. A spare lane has an empty hold.
simd fn held_days_in_any_order(holds: [Hold], start: DayNumber, end: DayNumber) -> Int? {
  proved require start <= end

  claim (result is none) == has_backward_hold(holds)
  claim if result is some(days) { days == count_held(holds, start, end) }

  if holds.size > lanes { return held_days_by_sorting(holds, start, end) }

  spec spans = spans_of(holds)
  proof spans_stand_for_holds(holds, start, end)

  var froms: Lanes = [far_future; lanes], untils: Lanes = [far_future; lanes]
  for at, hold in holds {
    invariant every i in 0..at { spans[i].0 == froms[i] <= untils[i] == spans[i].1 }

    (from, until) = hold.days()
    if until < from { return none }
    (froms[at], untils[at]) = (i32(from), i32(until))
  }

  // The lane's number breaks a tie between two holds that start together.
  var order = [i32(0); lanes]
  for lane in 0..lanes { order[lane] = froms[lane] * lanes + i32(lane) }

  var firsts: Lanes = [0; lanes]
  for lane in 0..lanes { firsts[lane] = max(froms[lane], i32(start)) }
  for other in 0..lanes {
    invariant every lane in 0..lanes {
      firsts[lane] == first_new_day(froms, untils, start, lane, other)
    }

    for lane in 0..lanes {
      reach = if order[other] < order[lane] { untils[other] } else { i32(start) }
      firsts[lane] = max(firsts[lane], reach)
    }
  }

  proof lanes_count_once(spans, froms, untils, firsts, start, end)
  var held = i32(0)
  for lane in 0..lanes { held += max(min(untils[lane], i32(end)) - firsts[lane], 0) }
  held
}

fn held_days_by_sorting(holds: [Hold], start: DayNumber, end: DayNumber) -> Int? {
  proved require start <= end

  claim (result is none) == has_backward_hold(holds)
  claim if result is some(days) { days == count_held(holds, start, end) }

  if holds.any(ends_before_it_starts) { return none }

  var spans = holds.map(hold => hold.days()), sweep = Sweep { counted_to: start }
  spans.sort_by(((from, _)) => from)
  proof spans_stand_for_holds(holds, start, end)
  proof order_is_ignored(spans, spans_of(holds), start, end)
  for at, (from, until) in spans {
    spec latest = if at == 0 { Int.min_value() } else { spans[at - 1].0 }

    // Once they're sorted, it's the same sweep as in `held_days`.
    invariant sweep.has_counted(spans[..at], start, end, latest)

    proof sweep_goes_on(sweep, spans, at, start, end, latest)
    sweep.add(from, until, end)
  }

  sweep.held
}

pub spec fn count_unheld(holds: [Hold], start: Int, end: Int) -> Int {
  end - start - count_held(holds, start, end)
}

// The first date by which this many days, from the day `start` on, have passed with no hold.
// Returns none if the calendar ends first, as it does once a hold with no end has begun.
pub fn after_unheld_days(holds: [Hold], start: DayNumber, days: Size) -> Date? {
  proved require days >= 1 and not has_backward_hold(holds)

  claim (result is none) == (count_unheld(holds, start, last_day) < days)
  claim if result is some(date) {
    start < date.day_number()
      and count_unheld(holds, start, date.day_number()) == days
      and count_unheld(holds, start, date.day_number() - 1) == days - 1
  }

  var spans = holds.map(hold => hold.days()), reached: Day = start, left = days
  spans.sort_by(((from, _)) => from)
  proof spans_cover_held_days(holds, spans)
  for at, (from, until) in spans {
    invariant start <= reached and 1 <= left == days - count_unheld(holds, start, reached)
    invariant every i in 0..at { spans[i].1 <= reached }

    unheld = max(from - reached, 0)
    if unheld >= left { break }
    proof gap_counts(holds, start, reached, reached + unheld, max(reached, until))
    left -= unheld
    reached = max(reached, until)
  }

  // No hold covers the days that are left, so each of them counts, up to the calendar's end.
  spec end = min(reached + left, far_future)
  prove every day in reached..end { not is_spanned(spans, day) }
  proof gap_counts(holds, start, reached, end, end)
  proof gap_counts(holds, start, reached, max(end - 1, reached), max(end - 1, reached))
  proof unheld_days_add_up(holds, start, min(end, last_day), max(end - 1, last_day))
  Date.from_day_number(try DayNumber.of(reached + left))
}
