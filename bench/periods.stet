// Times a period's report, and every open case's remaining wait, on about a million applications.

import permit_waits { Application }
import time { Date }
import ./city

fn days_ago(days: Int) -> Date { Date.from_day_number(city.last_day.day_number() - days) }

fn add_decks(edit decks: List<Application>, age: Int, decided: Size, open: Size) {
  deck = Application { permit_type: "deck", filed: days_ago(age) }
  decks.grow_by(decided, Application { ..deck, outcome: :decided(city.last_day) })
  decks.grow_by(open, deck)
}

// In a one-day period, each of the first 100 ages has one decision and this many open cases. Ten
// years of a slow backlog lie beyond them.
fn backlog_behind_quick_cases(open: Size) -> List<Application> {
  var decks = List<Application>()
  for age in 0..100 { add_decks(edit decks, age, 1, open) }
  for age in 100..3650 { add_decks(edit decks, age, 1, 280) }

  decks
}

fn time_period(name: Str, applications: [Application], days: Int) {
  start = Clock.monotonic()
  report = permit_waits.estimate_period(applications, days_ago(days - 1), city.last_day)
  estimated = Clock.monotonic()
  open_cases = report.remaining_waits(applications)
  (estimating, asking) = ((estimated - start).ms(), (Clock.monotonic() - estimated).ms())
  Console.print("{name}: {estimating} ms to estimate, {asking} ms to ask about {open_cases.size}")
}

fn main() {
  applications = city.applications(1_000_000)
  for days in [1, 30, 365, 3653] {
    time_period("the city's last {days} days", applications, days)
  }

  time_period("beyond a fall to 0", backlog_behind_quick_cases(0), 1)
  time_period("beyond a tiny share", backlog_behind_quick_cases(1), 1)
}
