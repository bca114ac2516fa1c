// How one type's cases came into a period, and what had become of them by its end.

import ./wait { Carried, Wait }

pub data Backlog { carried_in: Int, filed: Int, decided: Int, withdrawn: Int, still_open: Int }

pub spec fn Backlog.counts(self, waits: [Wait], carried: [Carried], withdrawn: Int) -> Bool {
  @carried_in == carried.size
    and @filed == waits.size
    and @decided
      == waits.count(wait => wait.is_decided()) + carried.count(case => case.wait.is_decided())
    and @withdrawn == withdrawn
    and @carried_in + @filed == @decided + @withdrawn + @still_open
}
