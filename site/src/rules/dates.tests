import ./helpers { date }

test "a date is read in any of its usual forms" {
  for text in [
    "2026-03-04", "4 March 2026", "4th mar 26", "Mar 4, 2026", "04/03/2026", "4.3.26",
    "2026-03-04T09:30:00Z", "04/03/2026 09:30",
  ] {
    expect read(text, :day_first) == date("2026-03-04")
  }
}

// A date that's misread as a later one would let an old yes outrank a newer refusal.
test "every day of a leap year reads back from each form" {
  months = ["Jan", "Feb", "Mar", "Apr", "May", "Jun", "Jul", "Aug", "Sept", "Oct", "Nov", "Dec"]
  for number in 0..366 {
    on = date("2024-01-01").plus_days(number) else panic("that's in 2024")
    month = months[on.month - 1]
    for text in ["{on}", "{on} 23:59", "{on.day} {month} 2024", "{month} {on.day}, 24"] {
      expect read(text, :day_first) == on and read(text, :month_first) == on
    }

    expect read("{on.day}/{on.month}/24", :day_first) == on
    expect read("{on.month}/{on.day}/2024", :month_first) == on
  }
}

test "the order only matters for a date that's all numbers" {
  expect read("04/03/2026", :month_first) == date("2026-04-03")
  expect read("4 March 2026", :month_first) == date("2026-03-04")
  expect read("2026-03-04", :month_first) == date("2026-03-04")
}

test "a date that's partial or impossible isn't guessed at" {
  for text in ["", "March 2026", "4/3", "31/02/2026", "3/25/2026", "4/3/202", "4 ma 2026"] {
    expect read(text, :day_first) is none
  }
}

test "an upcoming day is the next one after the statement" {
  expect read_upcoming(["spring"], date("2026-11-10")) == date("2027-03-01")
  expect read_upcoming(["spring"], date("2026-02-28")) == date("2026-03-01")
  expect read_upcoming(["june"], date("2026-06-01")) == date("2027-06-01")
  expect read_upcoming(["15th", "june"], date("2026-06-01")) == date("2026-06-15")
  expect read_upcoming(["1", "may", "2028"], date("2026-06-01")) == date("2028-05-01")
  expect read_upcoming(["1", "may", "2020"], date("2026-06-01")) is none
  expect read_upcoming(["later"], date("2026-06-01")) is none
}

test "no text makes the reader panic" (text: Text, order: DateOrder) { _ = read(text, order) }
