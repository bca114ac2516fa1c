// How one type's cases came into a period, and what had become of them by its end.

import ./curve { Curve }
import ./wait { Carried, Wait }

pub data Backlog { carried_in: Int, filed: Int, decided: Int, withdrawn: Int, still_open: Int }

// The backlog of a curve's type, given what the curve doesn't keep. Stalled cases count here,
// though the curve leaves them out.
pub fn behind(curve: Curve, carried: [Carried], withdrawn: Size) -> Backlog {
  proved require 0 <= curve.decided <= curve.cases <= Size.largest()

  filed = curve.cases - carried.count(case => not case.is_stalled())
  Backlog {
    carried_in: carried.size,
    filed,
    decided: curve.decided,
    withdrawn,
    still_open: carried.size + filed - curve.decided - withdrawn,
  }
}

pub spec fn Backlog.counts(self, waits: [Wait], carried: [Carried], withdrawn: Int) -> Bool {
  @carried_in == carried.size
    and @filed == waits.size
    and @decided
      == waits.count(wait => wait.is_decided()) + carried.count(case => case.wait.is_decided())
    and @withdrawn == withdrawn
    and @carried_in + @filed == @decided + @withdrawn + @still_open
}
