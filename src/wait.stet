// One application's wait, packed into four bytes so that millions can be tallied quickly.

// The number of days between the first Date and the last.
pub const max_age = 3_652_424

// The days that an application has spent waiting on the office.
pub type Age = Int where 0 <= it <= max_age

// Twice the age, plus one if the case was decided. Counting the ranks at or above each threshold
// then gives both of a tally's counts.
internal type Rank = u32 where it <= 2 * max_age + 1

pub type Wait { internal readonly rank: Rank }

Wait is Equal

// The wait of a case that was decided at this age.
pub fn Wait.decided(age: Age) -> Wait {
  claim result.age() == age and result.is_decided()

  Wait { rank: u32(2 * age + 1) }
}

// The wait of a case that had no decision when it was last seen, at this age.
pub fn Wait.unfinished(age: Age) -> Wait {
  claim result.age() == age and not result.is_decided()

  Wait { rank: u32(2 * age) }
}

internal fn Wait.of(age: Age, is_decided: Bool) -> Wait {
  claim result.age() == age and result.is_decided() == is_decided

  Wait { rank: u32(2 * age + Int(is_decided)) }
}

pub fn Wait.age(self) -> Age { Int(@rank) / 2 }

pub fn Wait.is_decided(self) -> Bool { @rank % 2 == 1 }

// A case that was filed before a period began. It counts only from the age that it had on the
// period's first day. A stalled case, which grew no older in the period and wasn't decided in it,
// says nothing about the office's pace then. So it has no first age, and is pending at none.
pub data Carried { first_age: Age?, wait: Wait }
  where if first_age is some(age) { age <= wait.age() } else { not wait.is_decided() }

pub fn Carried.is_stalled(self) -> Bool { @first_age is none }
