// Numbers the days. Reading a history is mostly this, and `Date.day_number` takes several times as
// many instructions, since its divisions allow for negative years.

import time { Date, DayNumber }

// The days from March 1 to the first of each month. A year that starts in March has its leap day
// last.
const month_starts: [u16; 12] = [306, 337, 0, 31, 61, 92, 122, 153, 184, 214, 245, 275]

// Counting from March of the year -400 keeps every number positive. This is 1970-01-01's count.
const epoch = 865_566

pub inline fn day_number(date: Date) -> DayNumber {
  claim result == date.day_number()

  year = u32(date.year + 400 - Int(date.month <= 2))
  centuries = year / 100
  year_start = 365 * year + year / 4 - centuries + centuries / 4
  Int(year_start) + Int(month_starts[date.month - 1]) + date.day - epoch
}
