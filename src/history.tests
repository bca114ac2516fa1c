fn date(text: Str) -> Date { Date.parse(text) else panic("that's a date") }

fn filed_in_march(outcome: Outcome, holds: List<Hold> = []) -> Application {
  Application { permit_type: "deck", filed: date("2024-03-01"), outcome, holds }
}

const april_first = date("2024-04-01")

test "a decided case waited until its decision" {
  expect filed_in_march(:decided(date("2024-03-11"))).wait(april_first) == Wait.decided(10)
  expect filed_in_march(:decided(date("2024-03-01"))).wait(april_first) == Wait.decided(0)
  expect filed_in_march(:decided(april_first)).wait(april_first) == Wait.decided(31)
}

test "an open case has waited until the report's date" {
  expect filed_in_march(:open).wait(april_first) == Wait.unfinished(31)
  expect filed_in_march(:open).wait(date("2024-03-01")) == Wait.unfinished(0)
}

test "a withdrawn case waited until it was withdrawn, and wasn't decided" {
  expect filed_in_march(:withdrawn(date("2024-03-11"))).wait(april_first) == Wait.unfinished(10)
}

test "what happened after the report's date isn't known" {
  later = date("2024-04-02")
  expect filed_in_march(each(:decided(later), :withdrawn(later))).wait(april_first)
    == Wait.unfinished(31)
  expect filed_in_march(:open).wait(date("2024-02-29")) is none
}

test "holds are subtracted, and one that's still running stops the clock" {
  holds: List<Hold> = [
    Hold { from: date("2024-03-21") },
    Hold { from: date("2024-03-03"), until: date("2024-03-08") },
    Hold { from: date("2024-03-06"), until: date("2024-03-10") },
  ]

  expect filed_in_march(:open, holds).wait(april_first) == Wait.unfinished(13)
  expect filed_in_march(:decided(date("2024-03-25")), holds).wait(april_first) == Wait.decided(13)
  expect filed_in_march(:decided(date("2024-03-05")), holds).wait(april_first) == Wait.decided(2)
}

test "dates that run backward are refused" {
  early = date("2024-02-29")
  expect filed_in_march(each(:decided(early), :withdrawn(early)))
    .wait(april_first) fails :closed_before_filed

  backward = Hold { from: date("2024-03-09"), until: date("2024-03-08") }
  expect filed_in_march(:open, [backward]).wait(april_first) fails :hold_ends_before_it_starts
}

test "the longest wait that dates allow fits" {
  oldest = Application { permit_type: "deck", filed: date("0000-01-01") }
  expect oldest.wait(date("9999-12-31")) == Wait.unfinished(3_652_424)
}
