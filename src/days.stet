// Numbers the days. Reading a history is mostly this, so it's done by two lookups in place of the
// divisions in `Date.day_number`.
//
// Both tables count half days. A leap year has one extra, and so does each month after February, so
// the two make a leap day only when they come together.

import time { Date, DayNumber, Year }

// The numbers of 0000-01-01 and 9999-12-31, where the calendar starts and ends.
pub const first_day = -719_528
pub const last_day = 2_932_896

// Later than every date. It stands for the end of a wait or a hold that hasn't ended.
pub const far_future = 3_000_000

// A date's number, or `far_future`.
pub type Day = Int where first_day <= it <= far_future

// The days from the eve of 0000-01-01 to 1970-01-01.
const epoch = 1 - first_day

// These ranges are the tables' own, and show that the sum is always a DayNumber.
type YearStart = i32 where -2 * epoch <= it <= 5_865_062
type MonthStart = Int where 0 <= it <= 669

const year_starts: [YearStart] = List<YearStart>.filled_by(10_000, year => year_start(year))
const month_starts: [MonthStart; 12] = [0, 62, 119, 181, 241, 303, 363, 425, 487, 547, 609, 669]

fn year_start(year: Year) -> YearStart {
  leap_days_before = (year + 3) / 4 - (year + 99) / 100 + (year + 399) / 400
  is_leap = year % 4 == 0 and (year % 100 != 0 or year % 400 == 0)
  i32(2 * (365 * year + leap_days_before - epoch) + Int(is_leap))
}

// A proof can't read so long a table, so the build checks it.
const is_table_right: Bool = has_year_starts(year_starts)

fn has_year_starts(starts: [YearStart]) -> Bool {
  starts.size == 10_000 and every year in 0..10_000 { starts[year] == year_start(year) }
}

pub inline fn day_number(date: Date) -> DayNumber {
  claim result == date.day_number()

  prove is_table_right
  prove year_starts[date.year] == year_start(date.year)
  ((Int(year_starts[date.year]) + month_starts[date.month - 1]) >> 1) + date.day
}
