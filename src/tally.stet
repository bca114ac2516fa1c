// Counts the cases that were pending, and those that were decided, at each age.
//
// Both counts come from one question for each threshold: how many waits have a rank at least this
// high? Comparing every wait with every threshold would take cases × days steps. So the thresholds
// are grouped in blocks, each the size of a vector. A wait answers all the questions of its own
// block with one vector addition, and a running total answers those of the lower blocks at the end.

import ./wait { Wait }

// Both lists are indexed by age, and end at the oldest case's. A case is pending at every age that
// it reached, including the one at which it was decided.
pub type Tally { pub readonly pending: List<Int>, pub readonly decided: List<Int> }
  where pending.size == decided.size

Tally is Equal

const lanes = 8

// Neighboring waits add to different banks, so that a run of equal waits doesn't make each addition
// wait for the last.
const banks = 2

// The most waits that can be added before a 16-bit lane could overflow.
const batch_size = banks * 0xffff

type Row = [u16; lanes]
type Block = [Row; banks]

const empty_block: Block = [[0; lanes]; banks]

// Row r says which of a block's thresholds are reached by the block's r-th rank.
const thresholds_reached: [Row; lanes] = [
  [1, 0, 0, 0, 0, 0, 0, 0],
  [1, 1, 0, 0, 0, 0, 0, 0],
  [1, 1, 1, 0, 0, 0, 0, 0],
  [1, 1, 1, 1, 0, 0, 0, 0],
  [1, 1, 1, 1, 1, 0, 0, 0],
  [1, 1, 1, 1, 1, 1, 0, 0],
  [1, 1, 1, 1, 1, 1, 1, 0],
  [1, 1, 1, 1, 1, 1, 1, 1],
]

pub fn Tally.of(waits: [Wait]) -> Tally {
  tested claim waits.all(wait => wait.age() < result.pending.size)
  tested claim every age in 0..result.pending.size {
    result.pending[age] == waits.count(wait => wait.age() >= age)
      and result.decided[age] == waits.count(wait => wait.age() == age and wait.is_decided())
  }

  of_lists([waits])
}

// The tally of several lists' waits together.
pub fn of_lists(lists: [[Wait]]) -> Tally {
  var ages = 0
  for waits in lists {
    if not waits.is_empty() { ages = max(ages, Int(highest_rank(waits)) / 2 + 1) }
  }

  // There's one threshold more than there are ranks, for the last age's subtraction.
  at_least = count_at_least(lists, 2 * ages + 1)
  Tally {
    pending: List.filled_by(ages, age => at_least[2 * age]),
    decided: List.filled_by(ages, age => at_least[2 * age + 1] - at_least[2 * age + 2]),
  }
}

simd fn highest_rank(waits: [Wait]) -> u32 {
  var highest: u32 = 0
  for wait in waits { highest = max(highest, wait.rank) }

  highest
}

// Counts the waits whose rank is at least 0, at least 1 and so on. The result is padded to a whole
// number of blocks. Every rank has to be less than `thresholds`.
fn count_at_least(lists: [[Wait]], thresholds: Size) -> List<Int> {
  var blocks = List.filled(thresholds.ceil_div(lanes), empty_block)
  var at_least = List.filled(blocks.size * lanes, 0)
  var room = batch_size
  for waits in lists {
    for batch in waits.chunks(batch_size) {
      if batch.size > room {
        drain(edit blocks, edit at_least)
        room = batch_size
      }

      count_batch(batch, edit blocks)

      // The first bank gets an odd batch's extra wait, so that uses up as much room as a pair.
      room -= batch.size.round_up(banks)
    }
  }

  drain(edit blocks, edit at_least)
  at_least
}

simd fn count_batch(batch: [Wait], edit blocks: [Block]) {
  require batch.size <= batch_size

  paired = batch.size - batch.size % banks
  for at in 0..paired by banks {
    for bank in 0..banks { count_one(batch[at + bank], edit blocks, bank) }
  }

  for bank, wait in batch[paired..] { count_one(wait, edit blocks, bank) }
}

inline fn count_one(wait: Wait, edit blocks: [Block], bank: Int) {
  edit row = blocks[wait.rank / lanes][bank]
  reached = thresholds_reached[wait.rank % lanes]

  // This never wraps, since a bank is drained before it has more than 0xffff waits.
  var sum: Row = [0; lanes]
  for lane in 0..lanes { sum[lane] = row[lane] +% reached[lane] }
  row = sum
}

// Adds the blocks' counts to the totals, and empties the blocks.
simd fn drain(edit blocks: [Block], edit at_least: [Int]) {
  require at_least.size == blocks.size * lanes

  var in_higher_blocks = 0
  for index in reverse 0..blocks.size {
    var counts = [in_higher_blocks; lanes]
    for row in blocks[index] {
      for lane in 0..lanes { counts[lane] += row[lane] }
    }

    for lane in 0..lanes { at_least[index * lanes + lane] += counts[lane] }

    // All the waits in a block reach its first threshold.
    in_higher_blocks = counts[0]
    blocks[index] = empty_block
  }
}
