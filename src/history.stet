// Turns an application's history into the time that it has waited on the office.

part proofs/history

import time { Date, DayNumber }
import ./days { Day, day_number, far_future, last_day }
import ./holds { Hold, count_held, ends_before_it_starts, has_backward_hold, held_days }
import ./wait { Age, Carried, Wait }

pub type Outcome = open | decided(Date) | withdrawn(Date)

pub data Application {
  permit_type: Text,
  filed: Date,
  outcome: Outcome = :open,
  holds: List<Hold> = [],
}

// Dates that run backward. At least one of them is wrong, and any guess would skew the figures.
pub type Problem = closed_before_filed | hold_ends_before_it_starts | hold_starts_before_filed

Problem is Shown {
  fn text(self) -> Text {
    match self {
      :closed_before_filed => "it was decided or withdrawn before it was filed"
      :hold_ends_before_it_starts => "one of its holds ends before it starts"
      :hold_starts_before_filed => "one of its holds starts before it was filed"
    }
  }
}

// Returns the wait as it stood at the end of the day `as_of`, so a later decision isn't known yet.
// Returns none if the application was filed after that day.
pub fn Application.wait(self, as_of: Date) -> Wait? fails Problem {
  claim fails == @runs_backward()
  claim if fails problem { @has_problem(problem) }
  claim if succeeds { result == @wait_on(as_of.day_number()) }

  wait_by(self, day_number(as_of))
}

// The same for a day's number, which a loop over many applications works out once.
pub inline fn wait_by(application: Application, today: DayNumber) -> Wait? fails Problem {
  claim fails == application.runs_backward()
  claim if fails problem { application.has_problem(problem) }
  claim if succeeds { result == application.wait_on(today) }

  // A history that has a wait is sound, so only the others take the extra passes over their holds.
  found = wait_if_sound(application, today)
  if found is none and first_problem(application) is some(problem) { fail problem }
  found
}

// The problem that a history is refused for. Of several, it's the first in this order.
inline fn first_problem(application: Application) -> Problem? {
  filed = day_number(application.filed)
  if closing_day(application.outcome) < filed { return :closed_before_filed }
  if application.holds.any(ends_before_it_starts) { return :hold_ends_before_it_starts }
  if has_hold_before(application, filed) { return :hold_starts_before_filed }
  none
}

// Returns none if the application hadn't been filed, or its history has a problem.
inline fn wait_if_sound(application: Application, today: DayNumber) -> Wait? {
  claim result == application.wait_on(today)

  filed = day_number(application.filed)
  closed = closing_day(application.outcome)
  end = min(closed, today)
  if end < filed or has_hold_before(application, filed) { return none }

  held = try held_days(application.holds, filed, end)
  Wait.of(end - filed - held, (application.outcome is :decided(_)) & (closed <= today))
}

inline fn has_hold_before(application: Application, day: DayNumber) -> Bool {
  application.holds.any(hold => day_number(hold.from) < day)
}

// A case that was filed before the day `since`, given its wait on the report's date.
pub fn carry_in(
  application: Application,
  wait: Wait,
  since: Date,
  as_of: ProofOnly<Date>,
) -> Carried {
  proved require application.filed < since <= as_of
  proved require application.wait_on(as_of.day_number()) == wait

  claim result.wait == wait and result.first_age == application.first_age(since, as_of)

  // Its first age is no greater than its last.
  proof ages_never_fall(application, since.day_number(), as_of.day_number())
  proof ages_never_fall(application, since.day_number() - 1, since.day_number())
  first_day = day_number(since)
  first_age = age_by(application, first_day)

  // Most cases have aged since the first day, which saves reading the history again for its eve.
  is_stalled = first_age == wait.age()
    and not wait.is_decided()
    and age_by(application, first_day - 1) == first_age
  Carried { first_age: if is_stalled { none } else { first_age }, wait }
}

fn age_by(application: Application, day: DayNumber) -> Age {
  proved require application.filed.day_number() <= day and not application.runs_backward()

  claim result == application.age_on(day)

  so_far = wait_by(application, day) catch _ { never }
  (so_far else never).age()
}

inline fn closing_day(outcome: Outcome) -> Day {
  match outcome {
    :open => far_future
    :decided(date) | :withdrawn(date) => day_number(date)
  }
}

// Starts loading what a loop over the applications will need soon. A record has to arrive before
// its name and its holds can be found, so it's asked for further ahead.
pub inline fn prefetch_after(applications: [Application], at: Size) {
  applications.prefetch(at + 48)
  if applications.get(at + 16) is some(later) { later.prefetch_name_and_holds() }
}

inline fn Application.prefetch_name_and_holds(self) {
  @permit_type.bytes.prefetch(0)
  @holds.prefetch(0)
  @holds.prefetch(2)
  @holds.prefetch(@holds.size - 1)
}

// The positions of the applications that are open on this day. It starts loading their histories.
pub fn find_open(applications: [Application], day: Date) -> List<Int> {
  claim result
    == range_list(0, applications.size).filter(at => applications[at].is_open_at(day.day_number()))

  var found = List<Int>()
  for at, application in applications {
    applications.prefetch(at + 48)
    if application.is_open_on(day) {
      application.prefetch_name_and_holds()
      found.push(at)
    }
  }

  found
}

// Whether it had been filed, and neither decided nor withdrawn, by the end of this day.
pub inline fn Application.is_open_on(self, day: Date) -> Bool {
  claim result == @is_open_at(day.day_number())

  // In years of records, the year alone rules out most cases.
  if @filed.year > day.year { return false }
  if @outcome is :decided(date) and date.year < day.year { return false }

  @filed <= day and not (@closed_on() is some(closed) and closed <= day)
}

pub inline fn is_closed_before(application: Application, day: Date) -> Bool {
  claim result == application.is_closed_by(day.day_number() - 1)

  closing_day(application.outcome) < day_number(day)
}

fn Application.closed_on(self) -> Date? {
  match @outcome {
    :open => none
    :decided(date) | :withdrawn(date) => date
  }
}

// The rules, for claims. They use the library's day numbers, and none of the code above.

pub spec fn Application.runs_backward(self) -> Bool {
  @is_closed_early() or has_backward_hold(@holds) or @has_early_hold()
}

// Whether this is the problem to name. Of several, that's the first in this list.
pub spec fn Application.has_problem(self, problem: Problem) -> Bool {
  match problem {
    :closed_before_filed => @is_closed_early()
    :hold_ends_before_it_starts => has_backward_hold(@holds) and not @is_closed_early()
    :hold_starts_before_filed =>
      @has_early_hold() and not (@is_closed_early() or has_backward_hold(@holds))
  }
}

spec fn Application.has_early_hold(self) -> Bool {
  any hold in @holds { hold.from < @filed }
}

spec fn Application.is_closed_early(self) -> Bool { @is_closed_by(@filed.day_number() - 1) }

pub spec fn Application.is_closed_by(self, day: Int) -> Bool {
  match @outcome {
    :open => false
    :decided(date) | :withdrawn(date) => date.day_number() <= day
  }
}

pub spec fn Application.is_open_at(self, day: Int) -> Bool {
  @filed.day_number() <= day and not @is_closed_by(day)
}

pub spec fn Application.last_seen(self, today: Int) -> Int {
  match @outcome {
    :open => today
    :decided(date) | :withdrawn(date) => min(date.day_number(), today)
  }
}

// The days from its filing to its close or to `today`, whichever is first, that no hold covers.
pub spec fn Application.age_on(self, today: DayNumber) -> Int {
  (filed, last_seen) = (@filed.day_number(), @last_seen(today))
  last_seen - filed - count_held(@holds, filed, last_seen)
}

// Its wait, or none if it hadn't been filed or has no sound history.
pub spec fn Application.wait_on(self, today: DayNumber) -> Wait? {
  claim (result is none) == (@filed.day_number() > today or @runs_backward())
  claim if result is some(wait) {
    wait.age() == @age_on(today)
      and wait.is_decided() == (@outcome is :decided(date) and date.day_number() <= today)
  }

  if @filed.day_number() > today or @runs_backward() { return none }
  Wait.of(@age_on(today), @outcome is :decided(date) and date.day_number() <= today)
}

// Whether `answer` is the first date by which it would have waited `remaining` more days than by
// `today`, if it stayed open, or none if there's no such date.
pub spec fn Application.runs_out_on(
  self,
  today: DayNumber,
  remaining: Int?,
  answer: Date?,
) -> Bool {
  still_open = Application { ..self, outcome: :open }
  to_go = remaining else return answer is none
  age = @age_on(today) + to_go
  date = answer else return still_open.age_on(last_day) < age
  today < date.day_number()
    and still_open.age_on(date.day_number()) == age
    and still_open.age_on(date.day_number() - 1) < age
}

// Its wait, if it was filed from `since` through `as_of`. With no `since`, there's no period.
pub spec fn Application.filed_in(self, since: Date?, as_of: Date) -> Wait? {
  if since is some(first_day) and @filed < first_day { return none }
  @wait_on(as_of.day_number())
}

// Whether it was filed before a period, wasn't decided by the period's end, and was no older then
// than on the day before the period.
pub spec fn Application.is_stalled(self, since: Date, as_of: Date) -> Bool {
  @filed < since
    and not (@outcome is :decided(date) and date <= as_of)
    and @age_on(as_of.day_number()) <= @age_on(since.day_number() - 1)
}

// The first age at which a case that was carried into a period is pending, if there is one.
spec fn Application.first_age(self, since: Date, as_of: Date) -> Int? {
  if @is_stalled(since, as_of) { none } else { @age_on(since.day_number()) }
}

// Its first age and its wait, if it was filed before the period and not closed before it.
pub spec fn Application.carried_into(self, since: Date?, as_of: Date) -> Carried? {
  first_day = try since
  if not (@filed < first_day <= as_of) or @is_closed_by(first_day.day_number() - 1) { return none }
  wait = try @wait_on(as_of.day_number())
  proof ages_never_fall(self, first_day.day_number(), as_of.day_number())
  Carried { first_age: @first_age(first_day, as_of), wait }
}
