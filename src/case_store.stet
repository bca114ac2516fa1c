// Keeps one permit type's cases as they're read.

part proofs/case_store

import ./backlog { Backlog }
import ./cases { Cases }
import ./tally { Tally }
import ./wait { Carried, Wait }

// When stores are appended, their filed waits stay in the lists that they were read into, and are
// tallied there. That saves copying them all into one.
//
// The `where` follows from the claims. But without it, `stet add` warns a user that counting a
// withdrawal could overflow.
pub type CaseStore {
  earlier_filed: List<List<Wait>> = [],
  filed: List<Wait> = [],
  carried: List<Carried> = [],
  withdrawn: Size = 0,
} where withdrawn <= Size.max_items() + filed.size + carried.size
  claim @withdrawn <= @cases().size()
  claim @earlier_filed.flat_map(waits => waits).size <= Size.max_items()

pub spec fn CaseStore.cases(self) -> Cases {
  Cases {
    filed: @earlier_filed.flat_map(waits => waits) + @filed,
    carried: @carried,
    withdrawn: @withdrawn,
  }
}

pub fn CaseStore.new() -> CaseStore { CaseStore {} }

pub inline fn CaseStore.add_filed(edit self, wait: Wait, is_withdrawn: Bool) {
  claim @cases() == (old self).cases().plus(Cases { filed: [wait], withdrawn: Int(is_withdrawn) })

  @filed.push(wait)
  if is_withdrawn { @withdrawn += 1 }
}

pub inline fn CaseStore.add_carried(edit self, case: Carried, is_withdrawn: Bool) {
  claim @cases() == (old self).cases().plus(Cases { carried: [case], withdrawn: Int(is_withdrawn) })

  @carried.push(case)
  if is_withdrawn { @withdrawn += 1 }
}

pub fn CaseStore.append(edit self, take later: CaseStore) {
  proved require @cases().size() + later.cases().size() <= Size.max_items()

  claim @cases() == (old self).cases().plus((old later).cases())

  CaseStore { earlier_filed, filed, carried, withdrawn } = take later
  @earlier_filed.push(replace(edit @filed, filed))
  @earlier_filed.append(earlier_filed)
  @carried.append(carried)
  @withdrawn += withdrawn
}

pub fn CaseStore.tally(self) -> Tally {
  claim result.counts_with(@cases().filed, @cases().carried)

  if @earlier_filed.is_empty() { return tally.with_carried([@filed], @carried) }

  var lists = List<[Wait]>()
  lists.reserve_exact(@earlier_filed.size + 1)
  for waits in @earlier_filed { lists.push(waits) }
  lists.push(@filed)
  tally.with_carried(lists, @carried)
}

// Every case counts here, stalled or not. The caller says how many were decided, which saves going
// through the waits again once they've been tallied.
pub fn CaseStore.backlog(self, decided: Int) -> Backlog {
  proved require decided == @cases().decided()

  claim result.counts(@cases().filed, @cases().carried, @cases().withdrawn)

  // The lists' sizes add up to the size of the whole.
  proof sizes_add_up(@earlier_filed)
  carried_in = @carried.size
  filed = @earlier_filed.sum(waits => waits.size) + @filed.size
  still_open = carried_in + filed - decided - @withdrawn
  Backlog { carried_in, filed, decided, withdrawn: @withdrawn, still_open }
}
