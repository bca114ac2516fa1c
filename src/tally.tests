// The plain version takes each case through each day of its wait.
fn plain_tally(cases: [(Int, Bool)]) -> Tally {
  var pending = List<Int>(), decided = List<Int>()
  for (age, is_decided) in cases {
    pending.grow_to(age + 1, 0)
    decided.grow_to(age + 1, 0)
    for day in 0..=age { pending[day] += 1 }
    if is_decided { decided[age] += 1 }
  }

  Tally { pending, decided, cases: cases.size }
}

fn tally_of(cases: [(Int, Bool)]) -> Tally {
  Tally.of(cases.map(((age, is_decided)) => {
    if is_decided { Wait.decided(age) } else { Wait.unfinished(age) }
  }))
}

test "a case is pending at every age that it reached" {
  tally = Tally.of([Wait.decided(1), Wait.unfinished(4), Wait.decided(3), Wait.unfinished(1)])
  expect tally.pending == [4, 4, 2, 2, 1]
  expect tally.decided == [0, 1, 0, 1, 0]
}

test "no cases give no ages" {
  expect Tally.of([]) == Tally { pending: [], decided: [], cases: 0 }
}

test "the counts match the plain version" (drawn: [(u8, Bool)]) {
  cases = drawn.map(((age, is_decided)) => (Int(age), is_decided))
  expect tally_of(cases) == plain_tally(cases)
}

test "every pair of ranks in the first three blocks matches the plain version" {
  cases = [(each(0..12), each(false, true)), (each(0..12), each(false, true))]
  expect tally_of(cases) == plain_tally(cases)
}

test "a lane doesn't overflow, however many waits are equal" {
  count = each(batch_size - 1, batch_size, batch_size + 1, 2 * batch_size + 3)
  tally = Tally.of(List.filled(count, Wait.decided(1)))
  expect tally.pending == [count, count]
  expect tally.decided == [0, count]
}

test "several lists are tallied as one" (drawn: [List<(u8, Bool)>]) {
  lists = drawn.map(cases => cases.map(((age, is_decided)) => Wait.of(age, is_decided)))
  expect of_lists(lists.map(waits => waits[..]))
    == plain_tally(drawn.flatten().map(((age, is_decided)) => (Int(age), is_decided)))
}

test "a lane doesn't overflow when many lists each favor the first bank" {
  waits = List.filled(each(1, 3), Wait.decided(0))
  expect of_lists(List.filled(70_000, waits[..])).decided == [70_000 * waits.size]
}

test "a case that's carried in is pending only from its first age" {
  tally = with_carried([[Wait.decided(1)]], [Carried { first_age: 3, wait: Wait.decided(4) }])
  expect tally == Tally { pending: [1, 1, 0, 1, 1], decided: [0, 1, 0, 0, 1], cases: 2 }
}

test "with cases carried in, the counts are those of each case in turn" (
  filed: [(u8, Bool)],
  older: [(u8, u8, Bool)],
  stalled_ages: [u8],
) {
  waits = filed.map(((age, is_decided)) => Wait.of(age, is_decided))
  carried = older.map(((a, b, is_decided)) => Carried {
    first_age: min(a, b),
    wait: Wait.of(max(a, b), is_decided),
  })

  stalled = stalled_ages.map(age => Carried { first_age: none, wait: Wait.unfinished(age) })
  tally = with_carried([waits], stalled + carried)
  all = waits.map(wait => Carried { first_age: 0, wait }) + carried
  expect tally.cases == all.size
  expect tally.pending.size == (all.map(case => case.wait.age() + 1).max() else 0)
  for age, pending in tally.pending {
    expect pending
      == all.count(case => case.first_age is some(first) and first <= age <= case.wait.age())
    expect tally.decided[age] == all.count(case => case.wait == Wait.decided(age))
  }
}
