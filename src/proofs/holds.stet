// Why each way of counting held days counts a day once.

part of holds

spec fn Hold.span(self) -> Span {
  (@from.day_number(), if @until is some(until) { until.day_number() } else { far_future })
}

spec fn spans_of(holds: [Hold]) -> [Span] { holds.map(hold => hold.span()) }

spec fn is_spanned(spans: [Span], day: Int) -> Bool {
  any span in spans { span.0 <= day < span.1 }
}

spec fn count_spanned(spans: [Span], start: Int, end: Int) -> Int {
  range_list(start, end).count(day => is_spanned(spans, day))
}

proof fn spans_stand_for_holds(holds: [Hold], start: DayNumber, end: DayNumber) {
  spec spans = spans_of(holds)
  claim count_held(holds, start, end) == count_spanned(spans, start, end)
  claim has_backward_hold(holds) == any span in spans { span.1 < span.0 }

  prove every i, hold in holds {
    (spans[i].1 < spans[i].0) == (hold.until is some(until) and until < hold.from)
  }
}

pub proof fn same_holds_count_alike(a: [Hold], b: [Hold], start: Int, end: Int) {
  require every hold in a { b.has(hold) }, every hold in b { a.has(hold) }

  claim count_held(a, start, end) == count_held(b, start, end)

  prove every day in start..end { is_held(a, day) == is_held(b, day) }
}

proof fn order_is_ignored(a: [Span], b: [Span], start: Int, end: Int) {
  require is_permutation(a, b)

  claim count_spanned(a, start, end) == count_spanned(b, start, end)
}

// No later span starts before `latest`, and from that day on the spanned days are one run.
spec fn Sweep.has_counted(self, done: [Span], start: Int, end: Int, latest: Int) -> Bool {
  start <= @counted_to <= end
    and @held == count_spanned(done, start, end)
    and every day in max(start, latest)..end { is_spanned(done, day) == (day < @counted_to) }
}

proof fn sweep_goes_on(sweep: Sweep, spans: [Span], at: Int, start: Int, end: Int, latest: Int) {
  require 0 <= at < spans.size, latest <= spans[at].0
  require sweep.has_counted(spans[..at], start, end, latest)

  spec from = spans[at].0
  spec until = spans[at].1
  spec reached = max(min(until, end), sweep.counted_to)
  claim count_spanned(spans[..at + 1], start, end)
    == sweep.held + max(reached - max(from, sweep.counted_to), 0)
  claim every day in max(start, from)..end { is_spanned(spans[..at + 1], day) == (day < reached) }

  run_adds_its_length(
    spans[..at],
    spans[..at + 1],
    start,
    end,
    max(from, sweep.counted_to),
    reached,
  )
}

proof fn run_adds_its_length(
  before: [Span],
  after: [Span],
  start: Int,
  end: Int,
  from: Int,
  to: Int,
) {
  require start <= from, start <= end
  require every day in start..end {
    Int(is_spanned(after, day)) == Int(is_spanned(before, day)) + Int(from <= day < to)
  }

  decreases end - start

  claim count_spanned(after, start, end)
    == count_spanned(before, start, end) + max(min(to, end) - from, 0)

  if start < end { run_adds_its_length(before, after, start, end - 1, from, to) }
}

spec fn sorts_before(froms: Lanes, a: Int, b: Int) -> Bool {
  froms[a] * lanes + a < froms[b] * lanes + b
}

// The first day that a lane can add, once it has been compared with this many others.
spec fn first_new_day(froms: Lanes, untils: Lanes, start: Int, lane: Int, compared: Int) -> Int {
  require 0 <= lane < lanes, 0 <= compared <= lanes

  claim result >= max(froms[lane], start)
  claim every other in 0..compared {
    if sorts_before(froms, other, lane) { untils[other] <= result }
  }

  claim result == max(froms[lane], start)
    or any other in 0..compared { sorts_before(froms, other, lane) and untils[other] == result }

  if compared == 0 { return max(froms[lane], start) }
  other = compared - 1
  reach = if sorts_before(froms, other, lane) { untils[other] } else { start }
  max(first_new_day(froms, untils, start, lane, other), reach)
}

proof fn lanes_count_once(
  spans: [Span],
  froms: Lanes,
  untils: Lanes,
  firsts: Lanes,
  start: Int,
  end: Int,
) {
  require spans.size <= lanes, start <= end <= far_future
  require every i, span in spans { span.0 == froms[i] and span.1 == untils[i] }
  require every i in spans.size..lanes { froms[i] == far_future }
  require every lane in 0..lanes {
    firsts[lane] == first_new_day(froms, untils, start, lane, lanes)
  }

  decreases end - start

  claim count_spanned(spans, start, end)
    == range_list(0, lanes).sum(lane => max(min(untils[lane], end) - firsts[lane], 0))

  if start < end {
    day = end - 1
    lanes_count_once(spans, froms, untils, firsts, start, day)
    prove every i, span in spans {
      if span.0 <= day < span.1 {
        any lane in 0..lanes { firsts[lane] <= day < untils[lane] }
      }
    } by {
      some_lane_adds(froms, untils, firsts, start, day, i)
    }

    if range_list(0, lanes).first_where(lane => firsts[lane] <= day < untils[lane]) is some(owner) {
      prove every lane in 0..lanes { (firsts[lane] <= day < untils[lane]) == (lane == owner) }
      sum_differs_at(
        range_list(0, lanes),
        owner,
        lane => max(min(untils[lane], end) - firsts[lane], 0),
        lane => max(min(untils[lane], day) - firsts[lane], 0),
      )
    } else {
      prove not is_spanned(spans, day)
    }
  }
}

// A lane that covers a day either adds it, or leaves it to one that sorts earlier.
proof fn some_lane_adds(
  froms: Lanes,
  untils: Lanes,
  firsts: Lanes,
  start: Int,
  day: Int,
  covering: Int,
) {
  require 0 <= covering < lanes, start <= day, froms[covering] <= day < untils[covering]
  require every lane in 0..lanes {
    firsts[lane] == first_new_day(froms, untils, start, lane, lanes)
  }

  decreases (froms[covering] + far_future) * lanes + covering

  claim any lane in 0..lanes { firsts[lane] <= day < untils[lane] }

  if range_list(0, lanes)
        .first_where(other => sorts_before(froms, other, covering) and day < untils[other])
      is some(earlier) {
    some_lane_adds(froms, untils, firsts, start, day, earlier)
  }
}

proof fn spans_cover_held_days(holds: [Hold], spans: [Span]) {
  require is_permutation(spans, spans_of(holds)), not has_backward_hold(holds)

  claim every span in spans { span.0 <= span.1 }
  claim every day: Int {
    day >= far_future or is_spanned(spans, day) == is_held(holds, day)
  }
}

// A gap between holds, from..to, adds its length, and the held days after it add nothing.
proof fn gap_counts(holds: [Hold], start: Int, from: Int, to: Int, end: Int) {
  require start <= from <= to <= end, every day in from..end { is_held(holds, day) == (day >= to) }
  decreases end - from

  claim count_unheld(holds, start, end) == count_unheld(holds, start, from) + to - from

  if from < end { gap_counts(holds, start, from, min(to, end - 1), end - 1) }
}

proof fn unheld_days_add_up(holds: [Hold], start: Int, middle: Int, end: Int) {
  require start <= middle <= end

  claim count_unheld(holds, start, end)
    == count_unheld(holds, start, middle) + count_unheld(holds, middle, end)
  claim count_unheld(holds, middle, end) >= 0
}
