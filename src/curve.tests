import sim
import ./wait { Wait }

fn curve_of(decided: [Int], unfinished: [Int] = []) -> Curve {
  waits = decided.map(age => Wait.decided(age)) + unfinished.map(age => Wait.unfinished(age))
  Curve.of(Tally.of(waits))
}

// The weeks of remission of the 21 treated patients in Freireich's trial of 1963, which is the
// usual textbook example of the method.
fn textbook_curve() -> Curve {
  curve_of([6, 6, 6, 7, 10, 13, 16, 22, 23], [6, 9, 10, 11, 17, 19, 20, 25, 32, 32, 34, 35])
}

test "the textbook example has its published curve" {
  curve = textbook_curve()
  expect (curve.cases, curve.decided, curve.oldest) == (21, 9, 35)
  expect [5, 6, 7, 9, 10, 13, 16, 22, 23, 35].map(
    day => (curve.share_waiting(day) else -1.0).to_fixed(3)
  ) == ["1.000", "0.857", "0.807", "0.807", "0.753", "0.690", "0.627", "0.538", "0.448", "0.448"]
}

test "an unfinished case holds the curve up" {
  expect curve_of([2], [9, 9, 9]).share_waiting(2) == 0.75
  expect curve_of([2], [2, 2, 2]).share_waiting(2) == 0.75
  expect curve_of([], [9]).share_waiting(9) == 1.0
}

test "a case can be decided on the day that it's filed" {
  expect curve_of([0, 3]).share_waiting(-1) == 1.0
  expect curve_of([0, 3]).share_waiting(0) == 0.5
}

test "nothing is known beyond the oldest case, unless nobody is left" {
  expect curve_of([2], [9]).share_waiting(10) is none
  expect curve_of([9], [9]).share_waiting(10) is none
  expect curve_of([9], [2]).share_waiting(Int.max_value()) == 0.0
  expect curve_of([]).share_waiting(0) is none
}

// Ages are few, so that ties are common.
type FewDays = Int where 0 <= it < 12

test "the curve is the product of each day's share left undecided" (
  decided: [FewDays],
  unfinished: [FewDays],
) {
  curve = curve_of(decided.map(age => Int(age)), unfinished.map(age => Int(age)))
  var product = 1.0
  for day in 0..12 {
    pending = decided.count(age => age >= day) + unfinished.count(age => age >= day)
    if pending == 0 { break }
    product *= 1.0 - F64(decided.count(age => age == day)) / F64(pending)
    expect curve.share_waiting(day) is some(share) and (share - product).abs() < 1e-14
  }
}

test "the textbook example has its published median" {
  expect textbook_curve().median() == 23
  expect textbook_curve().percentile(25) == 13
  expect textbook_curve().percentile(75) is none
}

test "there's no median until enough cases have finished" {
  expect curve_of([]).median() is none
  expect curve_of([], [5, 6, 7]).median() is none
  expect curve_of([1, 2], [30, 30, 30]).median() is none
  expect curve_of([1, 2, 30], [30, 30]).median() == 30
}

test "a curve that lands exactly on one half has reached its median" {
  half = each(1..60)
  ages = List.filled_by(half, i => i + 1)
  expect curve_of(ages, List.filled(half, 99)).median() == half
  expect curve_of(ages, List.filled(half + 1, 99)).median() is none
}

test "a tie is found when cases drop out along the way" {
  // The curve is 14/15 × 9/12 × 5/7.
  curve = curve_of([1, 2, 2, 2, 3, 3], [1, 1, 2, 2, 9, 9, 9, 9, 9])
  expect curve.median() == 3
  expect curve.percentile(51) is none
}

// The plain version multiplies out the fractions day by day, for the cases older than `waited`.
fn plain_percentile(decided: [Int], unfinished: [Int], waited: Int, percent: Int) -> Int? {
  var numerator: i128 = 1, denominator: i128 = 1
  for day in waited + 1..12 {
    pending = decided.count(age => age >= day) + unfinished.count(age => age >= day)
    if pending == 0 { break }
    numerator *= i128(pending - decided.count(age => age == day))
    denominator *= i128(pending)
    if 100 * numerator <= i128(100 - percent) * denominator { return day }
  }

  none
}

test "percentiles match exact fractions" (
  some_decided: [FewDays],
  some_unfinished: [FewDays],
  percent: Percent,
) {
  // With 400 cases, twelve days' products still fit in an i128.
  decided = some_decided.first_items(200).map(age => Int(age))
  unfinished = some_unfinished.first_items(200).map(age => Int(age))
  curve = curve_of(decided, unfinished)
  expect curve.median() == plain_percentile(decided, unfinished, -1, 50)
  expect curve.percentile(percent) == plain_percentile(decided, unfinished, -1, percent)
}

test "no median is given that most cases are known to have outlasted" (
  decided: [FewDays],
  unfinished: [FewDays],
) {
  curve = curve_of(decided.map(age => Int(age)), unfinished.map(age => Int(age)))
  if curve.median() is some(median) {
    outlasted = decided.count(age => age > median) + unfinished.count(age => age >= median)
    expect 2 * outlasted <= decided.size + unfinished.size
  } else {
    expect decided.is_empty() or decided.size < unfinished.size
  }
}

test "a case that has outlasted the quick ones is judged by the slow ones" {
  curve = curve_of([1, 1, 1, 1, 2, 50, 60, 70])
  expect curve.median() == 1
  expect curve.remaining(2) == 58
  expect curve.remaining(2, 90) == 68
  expect curve.remaining(69) == 1
}

test "there's no remaining wait unless enough older cases have finished" {
  expect curve_of([1, 2, 3, 20], [30, 30]).remaining(10) is none
  expect curve_of([1, 2, 3]).remaining(each(3, 4, 1000)) is none
  expect curve_of([]).remaining(0) is none
}

test "remaining waits match exact fractions" (
  some_decided: [FewDays],
  some_unfinished: [FewDays],
  age: FewDays,
  percent: Percent,
) {
  decided = some_decided.first_items(200).map(days => Int(days))
  unfinished = some_unfinished.first_items(200).map(days => Int(days))
  curve = curve_of(decided, unfinished)
  expect curve.remaining(age)
    == plain_percentile(decided, unfinished, age, 50).map(day => day - age)
  expect curve.remaining(age, percent)
    == plain_percentile(decided, unfinished, age, percent).map(day => day - age)
}

test "the listed remaining waits are those that a search finds" (decided: [u8], unfinished: [u8]) {
  curve = curve_of(decided.map(age => Int(age)), unfinished.map(age => Int(age)))
  for age in 0..=256 {
    expect curve.remaining(age) == curve.search_for_remaining(age, 50)
  }
}

test "a remaining wait is right when every other age is an exact tie" {
  curve = curve_of(List.filled_by(40, i => i + 1))
  for age in 0..40 { expect curve.remaining(age) == (40 - age).ceil_div(2) }
}

// An empty list would meet its claim too, and only be slow.
test "a remaining wait is listed unless it's an exact tie" {
  expect curve_of([1, 2, 3, 4, 5]).halfway_ages == [3, unsettled, 4, unsettled, 5]
}

test "a curve with few steps lists few remaining waits, and still gives the others" {
  curve = curve_of([3000, 3001, 3002])
  expect curve.halfway_ages.size <= 12
  age = each(0, 11, 12, 2999)
  expect curve.remaining(age) == 3001 - age
}

fn carried_in(first_age: Int, wait: Wait) -> Carried { Carried { first_age, wait } }

test "a remaining wait can start at an unseen age, but can't cross one" {
  curve = Curve.of(tally.with_carried([[Wait.unfinished(2)]], [carried_in(4, Wait.decided(6))]))
  expect [0, 2, 3, 5, 6].map(age => curve.remaining(age)) == [none, none, 3, 1, none]
  expect [2, 3, 6, 7].map(day => curve.share_waiting(day)) == [1.0, none, none, none]
  expect curve.percentile(1) is none
}

test "the age just after a fall to 0 starts afresh" {
  older = [carried_in(3, Wait.decided(3)), carried_in(3, Wait.decided(5))]
  curve = Curve.of(tally.with_carried([[Wait.decided(2)]], older))
  expect (curve.cases, curve.decided, curve.oldest) == (3, 3, 5)
  expect [1, 2, 3].map(age => curve.remaining(age)) == [1, 1, 2]
  expect curve.share_waiting(each(2, 3, 6)) == 0.0
}

// The plain version for a period. It lists the exact share after each day from `waited`, and stops
// at an unseen age.
fn plain_shares(counts: Tally, waited: Int) -> List<(i128, i128)> {
  var numerator: i128 = 1, denominator: i128 = 1, shares = List<(i128, i128)>()
  for day in waited + 1..counts.pending.size {
    if counts.pending[day] == 0 { break }
    numerator *= i128(counts.pending[day] - counts.decided[day])
    denominator *= i128(counts.pending[day])
    shares.push((numerator, denominator))
  }

  shares
}

test "with cases carried in, every answer matches exact fractions" (
  count: FewDays,
  drawn_percent: Percent,
) {
  // Short stays make unseen ages and falls to 0 common.
  waits = List.filled_by(Sim.below(4), _ => Wait.of(Sim.below(6), Sim.below(2) == 0))
  carried = List.filled_by(count, _ => {
    first_age = Sim.below(12)
    carried_in(first_age, Wait.of(first_age + Sim.below(5), Sim.below(3) > 0))
  })

  counts = tally.with_carried([waits], carried)
  curve = Curve.of(counts)
  for percent in [50, drawn_percent] {
    for waited in -1..17 {
      found = plain_shares(counts, waited)
        .find_where(((top, bottom)) => 100 * top <= i128(100 - percent) * bottom)
      if waited == -1 {
        expect curve.percentile(percent) == found
      } else {
        expect curve.remaining(waited, percent) == found.map(at => at + 1)
      }
    }
  }

  shares = plain_shares(counts, -1)
  for day in 0..17 {
    if shares.get(day) is some((top, bottom)) {
      expect curve.share_waiting(day) is some(share)
        and (share - F64(top) / F64(bottom)).abs() < 1e-14
    } else {
      expect curve.share_waiting(day) == if shares.any(((top, _)) => top == 0) { 0.0 } else { none }
    }
  }
}
