import ./helpers { on }

expect day_text(on("2027-03-05")) == "Fri 5 Mar 2027"
expect on("9999-12-31") == last_day
expect read_day("2027-02-29") is none

test "the first day is found among unsorted spans" {
  spans = [Span { first: 20, last: 25 }, Span { first: 5, last: 9 }]
  expect first_within(spans, 0) == 5
  expect first_within(spans, 9) == 9
  expect first_within(spans, 10) == 20
  expect first_within(spans, 26) == no_day
}

test "a closed weekday is the one that the calendar gives" (day: Day, closed: Weekday) {
  is_skipped = Closures { weekdays: [closed] }.skip(day) != day
  expect is_skipped == (time.Date.from_day_number(day).weekday() == Int(closed) + 1)
}

test "a holiday is skipped whole" {
  easter = Closures { spans: [Span { first: on("2027-03-26"), last: on("2027-03-29") }] }
  expect easter.skip(on("2027-03-25")) == on("2027-03-25")
  expect easter.skip(on("2027-03-26")) == on("2027-03-30")
}

test "the last day is found among unsorted spans" {
  spans = [Span { first: 20, last: 25 }, Span { first: 5, last: 9 }]
  expect [30, 20, 19, 4].map(day => Int(last_within(spans, Day(day)))) == [25, 20, 9, first_day - 1]
}

test "a closure is skipped backward too" {
  closures = Closures { weekdays: [:thursday], spans: [Span { first: 3, last: 5 }] }
  expect [7, 6, 5, 3].map(day => Int(closures.skip_back(Day(day)))) == [6, 6, 2, 2]
}
