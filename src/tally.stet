// Counts the cases that were pending, and those that were decided, at each age.
//
// Both counts come from one question for each threshold: how many waits have a rank at least this
// high? Comparing every wait with every threshold would take cases × days steps. So the thresholds
// are grouped in blocks, each the size of a vector. A wait answers all the questions of its own
// block with one vector addition, and a running total answers those of the lower blocks at the end.

part proofs/tally

import ./wait { Carried, Wait, max_age }

// Both lists are indexed by age, and end at the oldest case's. A case is pending at every age that
// it reached, including the one at which it was decided, but one that was carried in isn't pending
// below its first age. A stalled case is left out altogether.
pub type Tally {
  pub readonly pending: List<Int>,
  pub readonly decided: List<Int>,
  internal readonly cases: Int,
} where pending.size == decided.size
  claim @pending.size <= max_age + 1 and @decided.sum() <= Size.largest()
  claim every age, count in @pending { 0 <= @decided[age] <= count <= Size.largest() }

Tally is Equal

const lanes = 8

// Neighboring waits add to different banks, so that a run of equal waits doesn't make each addition
// wait for the last.
const banks = 2

// The most waits that can be added before a 16-bit lane could overflow.
const batch_size = banks * 0xffff

type Row = [u16; lanes]
type Block = [Row; banks]

const empty_block: Block = [[0; lanes]; banks]

// Row r says which of a block's thresholds are reached by the block's r-th rank.
const thresholds_reached: [Row; lanes] = [
  [1, 0, 0, 0, 0, 0, 0, 0],
  [1, 1, 0, 0, 0, 0, 0, 0],
  [1, 1, 1, 0, 0, 0, 0, 0],
  [1, 1, 1, 1, 0, 0, 0, 0],
  [1, 1, 1, 1, 1, 0, 0, 0],
  [1, 1, 1, 1, 1, 1, 0, 0],
  [1, 1, 1, 1, 1, 1, 1, 0],
  [1, 1, 1, 1, 1, 1, 1, 1],
]

pub spec fn pending_at(waits: [Wait], age: Int) -> Int { waits.count(wait => wait.age() >= age) }

pub spec fn decided_at(waits: [Wait], age: Int) -> Int {
  waits.count(wait => wait.age() == age and wait.is_decided())
}

pub spec fn pending_with(waits: [Wait], carried: [Carried], age: Int) -> Int {
  pending_at(waits, age)
    + carried.count(case => case.first_age is some(first) and first <= age <= case.wait.age())
}

pub spec fn decided_with(waits: [Wait], carried: [Carried], age: Int) -> Int {
  decided_at(waits, age) + carried.count(case => case.wait.age() == age and case.wait.is_decided())
}

pub spec fn cases_with(waits: [Wait], carried: [Carried]) -> Int {
  waits.size + carried.count(case => not case.is_stalled())
}

// Whether this is the age of the oldest case that isn't stalled, or -1 if there are none.
pub spec fn is_oldest(waits: [Wait], carried: [Carried], age: Int) -> Bool {
  (every wait in waits { wait.age() <= age })
    and (every case in carried { case.is_stalled() or case.wait.age() <= age })
    and (age == -1
      or (any wait in waits { wait.age() == age })
      or any case in carried { not case.is_stalled() and case.wait.age() == age })
}

// Whether it ends at the oldest case's age, and has the counts that counting case by case gives.
pub spec fn Tally.counts_with(self, waits: [Wait], carried: [Carried]) -> Bool {
  @cases == cases_with(waits, carried)
    and is_oldest(waits, carried, @pending.size - 1)
    and every age in 0..@pending.size {
      @pending[age] == pending_with(waits, carried, age)
        and @decided[age] == decided_with(waits, carried, age)
    }
}

pub spec fn Tally.counts(self, waits: [Wait]) -> Bool { @counts_with(waits, []) }

pub spec fn joined(lists: [[Wait]]) -> [Wait] { lists.flat_map(waits => waits) }

pub fn Tally.of(waits: [Wait]) -> Tally {
  claim result.counts(waits)

  of_lists([waits])
}

// The tally of several lists' waits together.
pub fn of_lists(lists: [[Wait]]) -> Tally {
  proved require joined(lists).size <= Size.largest()

  claim result.counts(joined(lists))

  var ages = 0
  for at, waits in lists {
    invariant every wait in joined(lists[..at]) { wait.age() < ages }
    invariant ages == 0 or any wait in joined(lists[..at]) { wait.age() == ages - 1 }

    if not waits.is_empty() { ages = max(ages, Int(highest_rank(waits)) / 2 + 1) }
  }

  // There's one threshold more than there are ranks, for the last age's subtraction.
  at_least = count_at_least(lists, 2 * ages + 1)
  spec all = joined(lists)
  prove every age in 0..ages {
    at_least[2 * age] == pending_at(all, age)
      and at_least[2 * age + 1] - at_least[2 * age + 2] == decided_at(all, age)
  }

  decided = List.filled_by(ages, age => at_least[2 * age + 1] - at_least[2 * age + 2])
  proof decisions_add_up(all, [], decided)

  Tally { pending: List.filled_by(ages, age => at_least[2 * age]), decided, cases: at_least[0] }
}

// The same, along with the cases that were carried in.
pub fn with_carried(lists: [[Wait]], carried: [Carried]) -> Tally {
  proved require joined(lists).size + carried.size <= Size.largest()

  claim result.counts_with(joined(lists), carried)

  filed = of_lists(lists)
  if carried.is_empty() { return filed }

  // Each is counted at all of its ages, and then taken off those below its first.
  (firsts, lasts) = first_and_last_waits(carried)
  (entered, whole) = (Tally.of(firsts), Tally.of(lasts))
  ages = max(filed.pending.size, whole.pending.size)
  spec waits = joined(lists)
  prove every age in 0..ages {
    count_at(filed.pending, age) + count_at(whole.pending, age) - count_at(entered.pending, age + 1)
        == pending_with(waits, carried, age)
      and count_at(filed.decided, age) + count_at(whole.decided, age)
        == decided_with(waits, carried, age)
  } by {
    counts_at_any_age(filed, waits, age)
    counts_at_any_age(whole, lasts, age)
    counts_at_any_age(entered, firsts, age + 1)
    younger_ages_come_off(firsts, lasts, carried, age)
  }

  pending = List.filled_by(ages, age => {
    count_at(filed.pending, age) + count_at(whole.pending, age) - count_at(entered.pending, age + 1)
  })

  decided = List.filled_by(ages, age => count_at(filed.decided, age) + count_at(whole.decided, age))
  proof decisions_add_up(waits, carried, decided)

  Tally { pending, decided, cases: filed.cases + whole.cases }
}

// How long each case that isn't stalled had waited at a period's start, and at its end.
fn first_and_last_waits(carried: [Carried]) -> (List<Wait>, List<Wait>) {
  claim are_ends_of(result.0, result.1, carried)

  var firsts = List<Wait>(), lasts = List<Wait>()
  firsts.reserve_exact(carried.size)
  lasts.reserve_exact(carried.size)
  for case in carried {
    first_age = case.first_age else continue
    firsts.push(Wait.unfinished(first_age))
    lasts.push(case.wait)
  }

  (firsts, lasts)
}

// No case is pending or decided beyond the oldest.
fn count_at(counts: [Int], age: Size) -> Int { counts.get(age) else 0 }

simd fn highest_rank(waits: [Wait]) -> u32 {
  claim every wait in waits { wait.rank <= result }
  claim waits.is_empty() or any wait in waits { wait.rank == result }

  var highest: u32 = 0
  for at, wait in waits {
    invariant if at == 0 {
      highest == 0
    } else {
      any i in 0..at { waits[i].rank == highest }
    }

    highest = max(highest, wait.rank)
  }

  highest
}

// Counts the waits whose rank is at least 0, at least 1 and so on. The result is padded to a whole
// number of blocks.
fn count_at_least(lists: [[Wait]], thresholds: Size) -> List<Int> {
  proved require joined(lists).size <= Size.largest() and are_below(joined(lists), thresholds)

  claim result.size >= thresholds
  claim every threshold, total in result { total == count_from(joined(lists), threshold) }

  var blocks = List.filled(thresholds.ceil_div(lanes), empty_block)
  var at_least = List.filled(blocks.size * lanes, 0)
  var room = batch_size
  proof empty_blocks_hold_nothing(blocks)
  for at, waits in lists {
    // No lane can overflow within the next `room` waits.
    invariant at_least.size >= thresholds and has_room(blocks, room, 0)

    // Each wait so far is counted once, in the blocks or in the totals.
    invariant have_counted(blocks, at_least, joined(lists[..at]))

    prove joined(lists) == joined(lists[..at]) + waits + joined(lists[at + 1..])
    spec var counted: [Wait] = joined(lists[..at])
    for batch in waits.chunks(batch_size) {
      // That holds between a list's batches too.
      invariant have_counted(blocks, at_least, counted)

      if batch.size > room {
        drain(edit blocks, edit at_least)
        room = batch_size
      }

      count_batch(batch, edit blocks, proof_only(room))
      spec counted = counted + batch

      // The first bank gets an odd batch's extra wait, so that uses up as much room as a pair.
      room -= batch.size.round_up(banks)
    }
  }

  drain(edit blocks, edit at_least)
  at_least
}

simd fn count_batch(batch: [Wait], edit blocks: [Block], room: ProofOnly<Int>) {
  require batch.size <= batch_size
  proved require has_room(blocks, room, 0) and batch.size <= room
  proved require are_below(batch, blocks.size * lanes)

  claim have_gained(blocks, old blocks, batch)
  claim has_room(blocks, room - batch.size - batch.size % banks, 0)

  paired = batch.size - batch.size % banks
  for at in 0..paired by banks {
    for bank in 0..banks {
      // The blocks have gained just the waits before this one.
      invariant have_gained(blocks, old blocks, batch[..at + bank])
      invariant has_room(blocks, room - at, bank)

      count_one(batch[at + bank], edit blocks, bank)
    }
  }

  for bank, wait in batch[paired..] {
    invariant have_gained(blocks, old blocks, batch[..paired + bank])
    invariant has_room(blocks, room - paired, bank)

    count_one(wait, edit blocks, bank)
  }
}

inline fn count_one(wait: Wait, edit blocks: [Block], bank: Int) {
  proved require 0 <= bank < banks and is_at_most(blocks, bank, 0xffff - 1)
  proved require wait.rank < blocks.size * lanes

  claim have_gained(blocks, old blocks, [wait])
  claim every index in 0..blocks.size {
    every each in 0..banks {
      every lane in 0..lanes {
        blocks[index][each][lane] <= (old blocks)[index][each][lane] + Int(each == bank)
      }
    }
  }

  edit row = blocks[wait.rank / lanes][bank]
  reached = thresholds_reached[wait.rank % lanes]

  // This never wraps, since a bank is drained before it has more than 0xffff waits.
  var sum: Row = [0; lanes]
  for lane in 0..lanes { sum[lane] = row[lane] +% reached[lane] }
  prove every lane in 0..lanes { sum[lane] == row[lane] + Int(lane <= wait.rank % lanes) }
  row = sum
  prove every threshold in 0..blocks.size * lanes {
    count_in(blocks, threshold) == count_in(old blocks, threshold) + Int(wait.rank >= threshold)
  } by {
    one_more(old blocks, blocks, Int(wait.rank), threshold)
  }
}

// Adds the blocks' counts to the totals, and empties the blocks.
simd fn drain(edit blocks: [Block], edit at_least: [Int]) {
  require at_least.size == blocks.size * lanes
  proved require every threshold, total in at_least {
    0 <= total + count_in(blocks, threshold) <= Size.largest()
  }

  claim every threshold, total in at_least {
    total == (old at_least)[threshold] + count_in(old blocks, threshold)
  }

  claim every block in blocks { block == empty_block }

  var in_higher_blocks = 0
  for index in reverse 0..blocks.size {
    // The running total is the waits in the blocks that are done.
    invariant in_higher_blocks == count_in(old blocks, index * lanes)

    var counts = [in_higher_blocks; lanes]
    for row in blocks[index] {
      for lane in 0..lanes { counts[lane] += row[lane] }
    }

    // Each lane now has all the waits that reach its threshold, from this block and those above.
    prove every lane in 0..lanes { counts[lane] == count_in(old blocks, index * lanes + lane) }
    for lane in 0..lanes { at_least[index * lanes + lane] += counts[lane] }

    // All the waits in a block reach its first threshold.
    in_higher_blocks = counts[0]
    blocks[index] = empty_block
  }
}
