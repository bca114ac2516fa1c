// What follows from the rules for one case.

part of history

pub proof fn ages_never_fall(application: Application, earlier: DayNumber, later: DayNumber) {
  require application.filed.day_number() <= earlier <= later, not application.runs_backward()

  claim 0 <= application.age_on(earlier) <= application.age_on(later)
  claim application.age_on(later) - application.age_on(earlier) <= later - earlier
}
