// Which of the applications count under one permit type, and how. Only claims use this.

part proofs/cases

import time { Date }
import ./history { Application }
import ./wait { Carried, Wait }

// One type's cases. Without a period, all of them are in `filed`, and withdrawals aren't counted.
pub spec data Cases { filed: List<Wait> = [], carried: List<Carried> = [], withdrawn: Int = 0 }

pub spec fn Cases.size(self) -> Int { @filed.size + @carried.size }

pub spec fn Cases.decided(self) -> Int {
  @filed.count(wait => wait.is_decided()) + @carried.count(case => case.wait.is_decided())
}

pub spec fn Cases.plus(self, later: Cases) -> Cases {
  Cases {
    filed: @filed + later.filed,
    carried: @carried + later.carried,
    withdrawn: @withdrawn + later.withdrawn,
  }
}

// One type's cases for the days from `since` through `as_of`. With no `since`, there's no period.
pub spec fn cases_in(
  applications: [Application],
  permit_type: Str,
  since: Date?,
  as_of: Date,
) -> Cases {
  Cases {
    filed: filed_in(applications, permit_type, since, as_of),
    carried: carried_in(applications, permit_type, since, as_of),
    withdrawn: withdrawn_in(applications, permit_type, since, as_of),
  }
}

// The waits of the applications of one type that were filed from `since` through `as_of`.
spec fn filed_in(
  applications: [Application],
  permit_type: Str,
  since: Date?,
  as_of: Date,
) -> [Wait] {
  applications.flat_map(application => {
    if application.permit_type == permit_type and application.filed_in(since, as_of) is some(wait) {
      [wait]
    } else {
      []
    }
  })
}

// The cases of one type that were carried into that period.
spec fn carried_in(
  applications: [Application],
  permit_type: Str,
  since: Date?,
  as_of: Date,
) -> [Carried] {
  claim if since is none { result.is_empty() }

  applications.flat_map(application => {
    if application.permit_type == permit_type
        and application.carried_into(since, as_of) is some(case) {
      [case]
    } else {
      []
    }
  })
}

// How many cases of one type were withdrawn in that period. Without a period, they aren't counted.
spec fn withdrawn_in(
  applications: [Application],
  permit_type: Str,
  since: Date?,
  as_of: Date,
) -> Int {
  applications.count(application => {
    application.permit_type == permit_type
      and not application.runs_backward()
      and application.outcome is :withdrawn(date)
      and since is some(first_day)
      and first_day <= date <= as_of
  })
}
