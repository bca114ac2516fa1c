// What follows from the Kaplan-Meier product.

part of kaplan_meier

pub proof fn no_cases_give_no_answer(waits: [Wait], age: Int, percent: Int) {
  require waits.is_empty(), percent > 0

  claim is_percentile(waits, [], percent, none) and is_remaining_wait(waits, [], age, percent, none)

  prove every day: Int {
    not are_decided(waits, [], -1, day, percent) and not are_decided(waits, [], age, day, percent)
  } by {
    stays_level(waits, -1, day)
  }
}

proof fn stays_level(waits: [Wait], after: Int, through: Int) {
  require every wait in waits { not wait.is_decided() }
  decreases max(through - after, 0)

  claim numerator(waits, [], after, through) == 1 and denominator(waits, [], after, through) == 1

  if after < through { stays_level(waits, after, through - 1) }
}

pub proof fn stays_at_zero(waits: [Wait], carried: [Carried], after: Int, fall: Int, day: Int) {
  require after < fall <= day
  require decided_with(waits, carried, fall) == pending_with(waits, carried, fall) > 0
  decreases day - fall

  claim numerator(waits, carried, after, day) == 0

  if fall < day { stays_at_zero(waits, carried, after, fall, day - 1) }
}

// With no case carried in, the product can only reach 0 before the first unseen age.
proof fn zero_is_seen(waits: [Wait], day: Int) {
  decreases max(day + 1, 0)

  claim (numerator(waits, [], -1, day) == 0) == any last in 0..day + 1 {
    are_seen(waits, [], -1, last) and numerator(waits, [], -1, last) == 0
  }

  if day >= 0 { zero_is_seen(waits, day - 1) }
}

spec fn known_waiting(waits: [Wait], day: Int) -> Int {
  waits.count(wait => wait.age() > day or wait.age() == day and not wait.is_decided())
}

spec fn known_decided(waits: [Wait], after: Int, day: Int) -> Int {
  waits.count(wait => wait.is_decided() and after < wait.age() <= day)
}

pub proof fn percent_lies_between_known_shares(waits: [Wait], after: Int, day: Int, percent: Int) {
  require after < day, 0 <= percent <= 100

  spec cases = waits.count(wait => wait.age() > after)
  claim if are_decided(waits, [], after, day, percent) {
    100 * known_waiting(waits, day) <= (100 - percent) * cases
  }

  claim if cases > 0 and 100 * known_decided(waits, after, day) >= percent * cases {
    are_decided(waits, [], after, day, percent)
  }

  lies_between_known_shares(waits, after, day)
  shares_compare(
    numerator(waits, [], after, day),
    denominator(waits, [], after, day),
    cases,
    known_waiting(waits, day),
    cases - known_decided(waits, after, day),
    100 - percent,
  )
}

proof fn shares_compare(top: Int, bottom: Int, cases: Int, least: Int, most: Int, limit: Int) {
  require bottom >= 1, cases >= 0, least * bottom <= top * cases <= most * bottom

  claim if 100 * top <= limit * bottom { 100 * least <= limit * cases }
  claim if cases > 0 and 100 * most <= limit * cases { 100 * top <= limit * bottom }
}

// Of the cases that outlast `after`, the share waiting is at least that of the cases known to be
// waiting, and at most that of those not known to be decided.
proof fn lies_between_known_shares(waits: [Wait], after: Int, day: Int) {
  require after <= day
  decreases day - after

  spec cases = waits.count(wait => wait.age() > after)
  spec top = numerator(waits, [], after, day)
  spec bottom = denominator(waits, [], after, day)
  claim bottom >= 1
  claim (if day == after { cases } else { known_waiting(waits, day) }) * bottom <= top * cases
  claim top * cases <= (cases - known_decided(waits, after, day)) * bottom

  if after < day {
    lies_between_known_shares(waits, after, day - 1)
    counts_move_on(waits, after, day)
    stays_between(
      numerator(waits, [], after, day - 1) * cases,
      denominator(waits, [], after, day - 1),
      if day - 1 == after { cases } else { known_waiting(waits, day - 1) },
      cases - known_decided(waits, after, day - 1),
      pending_at(waits, day),
      decided_at(waits, day),
    )
  }
}

proof fn counts_move_on(waits: [Wait], after: Int, day: Int) {
  require after < day

  claim known_waiting(waits, day) == pending_at(waits, day) - decided_at(waits, day)
  claim known_decided(waits, after, day)
    == known_decided(waits, after, day - 1) + decided_at(waits, day)
  claim pending_at(waits, day) <= known_waiting(waits, day - 1)
  claim pending_at(waits, day) <= waits.count(wait => wait.age() > after)
}

proof fn stays_between(top: Int, bottom: Int, least: Int, most: Int, pending: Int, decided: Int) {
  require bottom >= 1, least * bottom <= top <= most * bottom, 0 <= decided <= pending <= least

  claim pending * bottom <= top
  claim (pending - decided) * (bottom * pending) <= top * (pending - decided)
  claim top * (pending - decided) <= (most - decided) * (bottom * pending)
}

// With no case carried in, the only unseen ages are those beyond the oldest case, where the product
// no longer moves. So they hold back no wait, and a share is known up to the oldest case, and for
// good once it's 0.
pub proof fn unseen_ages_need_a_period(
  waits: [Wait],
  age: Int,
  day: Int,
  percent: Int,
  answer: Int?,
) {
  require age >= 0, Int.min_value() <= day <= Int.max_value()

  claim if is_percentile(waits, [], percent, answer) {
    are_decided(waits, [], -1, day, percent) == (answer is some(first) and first <= day)
  }

  claim if is_remaining_wait(waits, [], age, percent, answer) {
    are_decided(waits, [], age, day, percent) == (answer is some(days) and age + days <= day)
  }

  claim is_share_known(waits, [], day)
    == (pending_at(waits, day) > 0 or numerator(waits, [], -1, day) == 0)

  zero_is_seen(waits, day)
  if day >= 0 {
    unseen_ages_need_a_period(waits, age, day - 1, percent, answer)
  }
}
