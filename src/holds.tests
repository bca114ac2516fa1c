fn hold(from: u8, until: u8?) -> Hold {
  Hold { from: Date.from_day_number(from), until: until.map(day => Date.from_day_number(day)) }
}

test "a hold covers its first day and not its last" {
  expect held_days([], 0, 30) == 0
  expect held_days([hold(5, 9)], 0, 30) == 4
  expect held_days([hold(5, 5)], 0, 30) == 0
}

test "overlapping holds are subtracted once" {
  expect held_days([hold(5, 10), hold(8, 12)], 0, 30) == 7
  expect held_days([hold(5, 10), hold(5, 10)], 0, 30) == 5
  expect held_days([hold(5, 10), hold(10, 12)], 0, 30) == 7
  expect held_days([hold(1, 20), hold(3, 4), hold(6, 9)], 0, 30) == 19
}

test "holds may be in any order" {
  expect held_days([hold(20, 25), hold(8, 12), hold(5, 10)], 0, 30) == 12
}

test "only the days between the start and the end count" {
  expect held_days([hold(0, 12), hold(18, 99)], 10, 20) == 4
  expect held_days([hold(0, 5), hold(25, none)], 10, 20) == 0
  expect held_days([hold(15, none), hold(16, 18)], 10, 20) == 5
}

test "a hold that ends before it starts is found wherever it is" {
  count = each(0, 1, lanes - 1, lanes, lanes + 1)
  is_in_order = each(true, false)
  var holds = List.filled_by(count, i => hold(u8(if is_in_order { i } else { 20 - i }), 25))
  holds.insert(each(0..=count), hold(10, 9))
  expect held_days(holds, 0, 30) is none
}

test "holds out of order are counted once, whether or not they fit in a vector" {
  count = each(2..=lanes + 2)
  holds = List.filled_by(count, i => hold(u8(20 - i), u8(23 - i)))
  expect held_days(holds, 0, 30) == count + 2
  expect held_days(holds + [hold(20, 25)], 0, 30) == count + 4
}

type EarlyDay = u8 where it < 40

test "held days match days crossed off a calendar" (
  spans: [(EarlyDay, EarlyDay?)],
  a: EarlyDay,
  b: EarlyDay,
) {
  var calendar = [false; 40]
  for (from, until) in spans {
    for day in Int(from)..Int(until else 39) { calendar[day] = true }
  }

  (start, end) = (Int(min(a, b)), Int(max(a, b)))
  crossed = calendar[start..end].count(is_crossed => is_crossed)
  holds = spans.map(((from, until)) => hold(from, until.map(day => u8(day))))
  sound = holds.filter(drawn => (drawn.until else drawn.from) >= drawn.from)
  expect held_days(sound, start, end) == crossed
  expect held_days(sound.sorted_by(drawn => drawn.from), start, end) == crossed
  expect (held_days(holds, start, end) is none) == (sound.size < holds.size)
}

fn ten_days_after(start: DayNumber, holds: [Hold]) -> DayNumber? {
  after_unheld_days(holds, start, 10)?.day_number()
}

test "a wait is put off once by each held day that it meets" {
  expect ten_days_after(20, []) == 30
  expect ten_days_after(20, [hold(5, 20), hold(25, 25)]) == 30
  expect ten_days_after(20, [hold(5, 23)]) == 33
  expect ten_days_after(20, [hold(24, 28), hold(22, 26), hold(23, 24), hold(22, 26)]) == 36

  // It meets the later hold only because of the earlier one.
  expect ten_days_after(20, [hold(32, 40), hold(22, 25)]) == 41
}

test "a hold that starts as a wait runs out is too late to put it off" {
  expect ten_days_after(20, [hold(30, each(50, none))]) == 30
  expect ten_days_after(20, [hold(29, 50)]) == 51
}

test "a wait that meets a hold with no end never runs out" {
  expect ten_days_after(20, [hold(each(5, 20, 29), none)]) is none
}
