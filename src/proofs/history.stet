// What follows from the rules for one case.

part of history

pub proof fn ages_never_fall(application: Application, earlier: DayNumber, later: DayNumber) {
  require application.filed.day_number() <= earlier <= later, not application.runs_backward()

  claim 0 <= application.age_on(earlier) <= application.age_on(later)
  claim application.age_on(later) - application.age_on(earlier) <= later - earlier
}

pub proof fn one_wait_each_at_most(
  applications: [Application],
  permit_type: Str,
  since: Date?,
  as_of: Date,
) {
  claim waits_in(applications, permit_type, since, as_of).size
      + carried_in(applications, permit_type, since, as_of).size
    <= applications.size

  if applications.size > 0 {
    one_wait_each_at_most(applications[..applications.size - 1], permit_type, since, as_of)
  }
}
