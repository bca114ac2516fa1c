// What the blocks and the totals hold while waits are being counted.

part of tally

spec fn count_from(waits: [Wait], threshold: Int) -> Int {
  waits.count(wait => wait.rank >= threshold)
}

pub proof fn decisions_add_up(waits: [Wait], carried: [Carried], decided: [Int]) {
  require every age, count in decided { count == decided_with(waits, carried, age) }

  claim decided.sum()
    == waits.count(wait => wait.is_decided() and wait.age() < decided.size)
      + carried.count(case => case.wait.is_decided() and case.wait.age() < decided.size)

  if decided.size > 0 {
    decisions_add_up(waits, carried, decided[..decided.size - 1])
  }
}

proof fn counts_at_any_age(tally: Tally, waits: [Wait], age: Size) {
  require tally.counts(waits)

  claim count_at(tally.pending, age) == pending_at(waits, age)
  claim count_at(tally.decided, age) == decided_at(waits, age)
}

spec fn are_ends_of(firsts: [Wait], lasts: [Wait], carried: [Carried]) -> Bool {
  counted = carried.filter(case => not case.is_stalled())
  firsts == counted.map(case => Wait.unfinished(case.first_age else 0))
    and lasts == counted.map(case => case.wait)
}

proof fn younger_ages_come_off(firsts: [Wait], lasts: [Wait], carried: [Carried], age: Int) {
  require are_ends_of(firsts, lasts, carried)

  claim pending_at(lasts, age) - pending_at(firsts, age + 1) == pending_with([], carried, age)
  claim decided_at(lasts, age) == decided_with([], carried, age)
}

spec fn are_below(waits: [Wait], threshold: Int) -> Bool {
  every wait in waits { wait.rank < threshold }
}

// How many of the waits in the blocks reach a threshold: its own lane, and every higher block.
spec fn count_in(blocks: [Block], threshold: Int) -> Int {
  decreases max(blocks.size * lanes - threshold, 0)

  if not (0 <= threshold < blocks.size * lanes) { return 0 }
  (index, lane) = (threshold / lanes, threshold % lanes)
  blocks[index][0][lane] + blocks[index][1][lane] + count_in(blocks, (index + 1) * lanes)
}

// Whether each wait is counted once, either in the blocks or in the totals.
spec fn have_counted(blocks: [Block], at_least: [Int], waits: [Wait]) -> Bool {
  at_least.size == blocks.size * lanes and every threshold, total in at_least {
    total + count_in(blocks, threshold) == count_from(waits, threshold)
  }
}

spec fn have_gained(blocks: [Block], before: [Block], waits: [Wait]) -> Bool {
  every threshold in 0..blocks.size * lanes {
    count_in(blocks, threshold) == count_in(before, threshold) + count_from(waits, threshold)
  }
}

spec fn is_at_most(blocks: [Block], bank: Int, most: Int) -> Bool {
  0 <= bank < banks and every block in blocks {
    every lane in 0..lanes { block[bank][lane] <= most }
  }
}

// Whether this many more waits, shared evenly between the banks, would overflow no lane. The first
// `served` banks have had one of them already.
spec fn has_room(blocks: [Block], room: Int, served: Int) -> Bool {
  0 <= room <= batch_size and room % banks == 0 and every bank in 0..banks {
    is_at_most(blocks, bank, 0xffff - room / banks + Int(bank < served))
  }
}

proof fn empty_blocks_hold_nothing(blocks: [Block]) {
  require every block in blocks { block == empty_block }

  claim every threshold in 0..blocks.size * lanes { count_in(blocks, threshold) == 0 }

  prove every threshold in 0..blocks.size * lanes { count_in(blocks, threshold) == 0 } by {
    nothing_from(blocks, threshold)
  }
}

proof fn nothing_from(blocks: [Block], threshold: Int) {
  require every block in blocks { block == empty_block }
  decreases max(blocks.size * lanes - threshold, 0)

  claim count_in(blocks, threshold) == 0

  if 0 <= threshold < blocks.size * lanes { nothing_from(blocks, (threshold / lanes + 1) * lanes) }
}

// A wait that's added to its own block's lanes is also counted for every lower block's.
proof fn one_more(before: [Block], after: [Block], rank: Int, threshold: Int) {
  require after.size == before.size, 0 <= rank < before.size * lanes, 0 <= threshold
  require every index in 0..before.size {
    every lane in 0..lanes {
      after[index][0][lane] + after[index][1][lane]
        == before[index][0][lane]
          + before[index][1][lane]
          + Int(index == rank / lanes and lane <= rank % lanes)
    }
  }

  decreases max(before.size * lanes - threshold, 0)

  claim count_in(after, threshold) == count_in(before, threshold) + Int(rank >= threshold)

  if threshold < before.size * lanes {
    one_more(before, after, rank, (threshold / lanes + 1) * lanes)
  }
}
