test "a call too close for the rounded heights is settled exactly" {
  // The curve ends at (m + 1)/(2m + 1) × k/(k + 1). That's one half when k is 2m + 1, and for the
  // next k either way it misses by about a thousandth of a part.
  m = 10_000_000_000
  k = 2 * m + each(0, 1, 2)
  first = Step { age: 1, pending: k + 1, undecided: k, waiting: scaled(whole, k, k + 1) }
  waiting = scaled(first.waiting, m + 1, 2 * m + 1)
  second = Step { age: 2, pending: 2 * m + 1, undecided: m + 1, waiting }
  expect first_to_decide([first, second], 0, 50) == if k <= 2 * m + 1 { 1 } else { none }
}

// Each pair is a step's undecided and pending counts.
fn steps_of(counts: [(Int, Int)]) -> List<Step> {
  var steps = List<Step>()
  for age, (undecided, pending) in counts {
    waiting = scaled(height(steps, age), undecided, pending)
    steps.push(Step { age, pending, undecided, waiting })
  }

  steps
}

test "an answer doesn't depend on how low the curve had already fallen" (
  drawn: [(u8, u8)],
  halvings: u8,
  drawn_percent: Percent,
) {
  counts = drawn.map(((a, b)) => (Int(a % 8), Int(a % 8) + 1 + b % 2))
  fallen = steps_of(List.filled(halvings % 80, (1, 2)) + counts)
  for percent in [50, 75, drawn_percent] {
    expect first_to_decide(fallen, halvings % 80, percent)
      == first_to_decide(steps_of(counts), 0, percent).map(found => found + halvings % 80)
  }
}
