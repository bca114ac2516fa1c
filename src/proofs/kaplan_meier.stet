// What follows from the Kaplan-Meier product.

part of kaplan_meier

pub proof fn no_cases_give_no_answer(waits: [Wait], age: Int, percent: Int) {
  require waits.is_empty(), percent > 0

  claim is_percentile(waits, percent, none) and is_remaining_wait(waits, age, percent, none)

  prove every day: Int {
    not are_decided(waits, -1, day, percent) and not are_decided(waits, age, day, percent)
  } by {
    stays_level(waits, -1, day)
  }
}

proof fn stays_level(waits: [Wait], after: Int, through: Int) {
  require every wait in waits { not wait.is_decided() }
  decreases max(through - after, 0)

  claim numerator(waits, after, through) == 1 and denominator(waits, after, through) == 1

  if after < through { stays_level(waits, after, through - 1) }
}

spec fn known_waiting(waits: [Wait], day: Int) -> Int {
  waits.count(wait => wait.age() > day or wait.age() == day and not wait.is_decided())
}

spec fn known_decided(waits: [Wait], day: Int) -> Int {
  waits.count(wait => wait.is_decided() and wait.age() <= day)
}

pub proof fn halving_lies_between_known_shares(waits: [Wait], day: Int) {
  require day >= 0

  claim if are_decided(waits, -1, day, 50) { 2 * known_waiting(waits, day) <= waits.size }
  claim if 2 * known_decided(waits, day) >= waits.size > 0 { are_decided(waits, -1, day, 50) }

  lies_between_known_shares(waits, day)
}

// The share waiting is at least that of the cases known to be waiting, and at most that of those
// not known to be decided.
proof fn lies_between_known_shares(waits: [Wait], day: Int) {
  require day >= -1
  decreases day + 1

  spec top = numerator(waits, -1, day)
  spec bottom = denominator(waits, -1, day)
  claim bottom >= 1
  claim known_waiting(waits, day) * bottom <= top * waits.size
  claim top * waits.size <= (waits.size - known_decided(waits, day)) * bottom

  if day >= 0 {
    lies_between_known_shares(waits, day - 1)
    counts_move_on(waits, day)
    stays_between(
      numerator(waits, -1, day - 1) * waits.size,
      denominator(waits, -1, day - 1),
      known_waiting(waits, day - 1),
      waits.size - known_decided(waits, day - 1),
      pending_at(waits, day),
      decided_at(waits, day),
    )
  }
}

proof fn counts_move_on(waits: [Wait], day: Int) {
  claim known_waiting(waits, day) == pending_at(waits, day) - decided_at(waits, day)
  claim known_decided(waits, day) == known_decided(waits, day - 1) + decided_at(waits, day)
  claim pending_at(waits, day) <= known_waiting(waits, day - 1)
}

proof fn stays_between(top: Int, bottom: Int, least: Int, most: Int, pending: Int, decided: Int) {
  require bottom >= 1, least * bottom <= top <= most * bottom, 0 <= decided <= pending <= least

  claim pending * bottom <= top
  claim (pending - decided) * (bottom * pending) <= top * (pending - decided)
  claim top * (pending - decided) <= (most - decided) * (bottom * pending)
}
