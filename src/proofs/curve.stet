// Ties a curve to the cases that it was made from.

part of curve

pub proof fn describes_what_was_tallied(curve: Curve, tally: Tally, waits: [Wait]) {
  require curve.follows(tally), tally.counts(waits)

  claim curve.describes(waits)

  decisions_add_up(waits, tally.decided)
  prove every wait in waits {
    if wait.is_decided() {
      any step in curve.steps { step.age == wait.age() }
    }
  } by {
    prove tally.decided[wait.age()] != 0
    prove curve.steps.map(step => Int(step.age)).has(wait.age())
  }
}

proof fn decisions_add_up(waits: [Wait], decided: [Int]) {
  require every age, count in decided { count == decided_at(waits, age) }

  claim decided.sum() == waits.count(wait => wait.is_decided() and wait.age() < decided.size)

  if decided.size > 0 {
    decisions_add_up(waits, decided[..decided.size - 1])
    one_more_age(waits, decided.size - 1)
  }
}

proof fn one_more_age(waits: [Wait], age: Int) {
  claim waits.count(wait => wait.is_decided() and wait.age() < age + 1)
    == waits.count(wait => wait.is_decided() and wait.age() < age) + decided_at(waits, age)
}
