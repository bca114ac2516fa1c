test "days are numbered as the library numbers them" {
  year = each(0, 1, 1900, 1970, 2000, 2024, 2027, 9999)
  month = each(1..=12)
  for day in [1, 28, 29, 31] {
    if Date.of(year, month, day) is some(date) { expect day_number(date) == date.day_number() }
  }
}
