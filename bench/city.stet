// Makes up a large city's ten years of permit records.

import permit_waits { Application, Hold }
import random
import time { Date }

pub const last_day = Date.of(2026, 12, 31) else panic("that's a date")

const days_of_records = 3652
const longest_wait = 2200

const sectors: List<Text> = ["Residential", "Commercial", "Industrial", "Institutional"]

const works: List<Text> = [
  "electrical work",
  "plumbing work",
  "roof repair",
  "interior remodel",
  "solar panels",
  "heating system",
  "new addition",
  "demolition",
  "sign or awning",
  "new building",
]

// The records are in order of filing, and a type is less common the later it is in the list.
pub fn applications(count: Size) -> List<Application> {
  names = works.flat_map(work => sectors.map(sector => "{sector} {work}"))
  weights = List.filled_by(names.size, rank => 1.0 / F64(rank + 1))
  var rng = random.new(1)
  List.filled_by(count, index => {
    kind = rng.weighted(weights) else panic("the weights are positive")
    filed = last_day.day_number() - (count - 1 - index) * days_of_records / count
    any_application(edit rng, names[kind], filed, 50 + 3 * kind)
  })
}

// The last days of this many months, up to the end of the records.
pub fn month_ends(count: Size) -> List<Date> {
  List.filled_by(count, month => {
    last_day.plus_months(month + 1 - count) else panic("that's within the calendar")
  })
}

fn any_application(edit rng: random.Rng, name: Str, filed: Int, usual_wait: Int) -> Application {
  drawn = (F64(usual_wait) * (1.1 * rng.normal()).exp()).to_int_clamped(0, longest_wait)
  wait = if rng.chance(0.02) { 0 } else { drawn }
  Application {
    permit_type: name,
    filed: Date.from_day_number(filed),
    outcome: match past_date(filed + wait) {
      none => :open
      some(date) => if rng.chance(0.052) { :withdrawn(date) } else { :decided(date) }
    },
    holds: if rng.chance(0.5) { [] } else { any_holds(edit rng, filed, wait) },
  }
}

// One history in five has its holds out of order, and one hold in twenty was never closed.
fn any_holds(edit rng: random.Rng, filed: Int, wait: Int) -> List<Hold> {
  span = min(wait, last_day.day_number() - filed)
  var holds = List.filled_by(1 + rng.below(6), _ => {
    from = filed + rng.below(span + 1)
    until = if rng.chance(0.05) { none } else { past_date(from + 1 + rng.below(wait / 3 + 1)) }
    Hold { from: Date.from_day_number(from), until }
  })

  if rng.chance(0.8) { holds.sort_by(hold => hold.from) }
  holds
}

fn past_date(day: Int) -> Date? {
  if day <= last_day.day_number() { Date.from_day_number(day) } else { none }
}
