test "a call too close for the rounded heights is settled exactly" {
  // The curve ends at (m + 1)/(2m + 1) × k/(k + 1). That's one half when k is 2m + 1, and for the
  // next k either way it misses by about a thousandth of a part.
  m = 10_000_000_000
  k = 2 * m + each(0, 1, 2)
  first = Step { age: 1, pending: k + 1, undecided: k, waiting: scaled(whole, k, k + 1) }
  waiting = scaled(first.waiting, m + 1, 2 * m + 1)
  second = Step { age: 2, pending: 2 * m + 1, undecided: m + 1, waiting }
  expect first_to_decide([first, second], 0, 50) == if k <= 2 * m + 1 { 1 } else { none }
}
