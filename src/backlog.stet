// How one type's cases came into a period, and what had become of them by its end.

import ./curve { Curve }
import ./wait { Carried, Wait }

pub data Backlog { carried_in: Int, filed: Int, decided: Int, withdrawn: Int, still_open: Int }

// The backlog of a curve's type, given the counts that the curve doesn't keep. Stalled cases count
// here, though the curve leaves them out.
pub fn behind(curve: Curve, carried_in: Size, filed: Size, withdrawn: Size) -> Backlog {
  proved require 0 <= curve.decided <= carried_in + filed

  Backlog {
    carried_in,
    filed,
    decided: curve.decided,
    withdrawn,
    still_open: carried_in + filed - curve.decided - withdrawn,
  }
}

pub spec fn Backlog.counts(self, waits: [Wait], carried: [Carried], withdrawn: Int) -> Bool {
  @carried_in == carried.size
    and @filed == waits.size
    and @decided
      == waits.count(wait => wait.is_decided()) + carried.count(case => case.wait.is_decided())
    and @withdrawn == withdrawn
    and @carried_in + @filed == @decided + @withdrawn + @still_open
}
