// How one type's cases came into a period, and what had become of them by its end.

import ./curve { Curve }
import ./wait { Carried, Wait }

pub data Backlog { carried_in: Int, filed: Int, decided: Int, withdrawn: Int, still_open: Int }

// The backlog of a curve's cases, given the two counts that the curve doesn't keep.
pub fn behind(curve: Curve, carried_in: Size, withdrawn: Size) -> Backlog {
  proved require 0 <= curve.decided <= curve.cases

  Backlog {
    carried_in,
    filed: curve.cases - carried_in,
    decided: curve.decided,
    withdrawn,
    still_open: curve.cases - curve.decided - withdrawn,
  }
}

pub spec fn Backlog.counts(self, waits: [Wait], carried: [Carried], withdrawn: Int) -> Bool {
  @carried_in == carried.size
    and @filed == waits.size
    and @decided
      == waits.count(wait => wait.is_decided()) + carried.count(case => case.wait.is_decided())
    and @withdrawn == withdrawn
    and @carried_in + @filed == @decided + @withdrawn + @still_open
}
