// Days, and the sets of days on which people can move or sales can close.
import time
import zone

// A day is counted from 1 January 1970, so that the next one is `day + 1`.
pub type Day = time.DayNumber

pub const first_day: Day = -719_528  // 1 January 0000
pub const last_day: Day = 2_932_896  // 31 December 9999

// This stands for "no day". It comes after every day, so whatever waits for it has no day either.
pub const no_day = Int(last_day) + 1

pub type DayOrNone = Int where first_day <= it <= no_day

pub type Weekday = monday | tuesday | wednesday | thursday | friday | saturday | sunday

// A run of days, including both ends.
pub data Span { first: Day, last: Day } where first <= last

pub fn Span.reaches_calendar_end(self) -> Bool { @first == first_day or @last == last_day }

pub fn Span.overlaps(self, other: Span) -> Bool { @first <= other.last and other.first <= @last }

// The days on which no sale can close, whoever is involved.
pub data Closures { weekdays: List<Weekday> = [], spans: List<Span> = [] }

pub spec fn covers(spans: [Span], day: Int) -> Bool {
  any span in spans { span.first <= day <= span.last }
}

pub spec fn is_closed(closures: Closures, day: Int) -> Bool {
  // Day 0 was a Thursday.
  covers(closures.spans, day)
    or any weekday in closures.weekdays { Int(weekday) == (day + 3).floor_mod(7) }
}

// Returns the first day that's in one of the spans and isn't before `from`. The spans may overlap,
// and be in any order.
pub fn first_within(spans: [Span], from: Day) -> DayOrNone {
  claim result >= from
  claim result == no_day or covers(spans, result)
  claim every day in from..result { not covers(spans, day) }

  var first: DayOrNone = no_day
  for span in spans {
    if span.last >= from { first = min(first, max(span.first, from)) }
  }

  first
}

// Returns `day` if it's open, and otherwise the day after the closure that it's in.
pub fn Closures.skip(self, day: Day) -> DayOrNone {
  claim result >= day
  claim (result == day) == not is_closed(self, day)
  claim every skipped in day..result { is_closed(self, skipped) }

  for span in @spans {
    if span.first <= day <= span.last { return span.last + 1 }
  }

  if @has_weekday_of(day) { day + 1 } else { day }
}

// A search that goes backward ends on the day before the first if it finds nothing.
pub type DayOrEarlier = Int where first_day - 1 <= it <= last_day

// Returns the last day that's in one of the spans and isn't after `until`.
pub fn last_within(spans: [Span], until: Day) -> DayOrEarlier {
  claim result <= until
  claim result < first_day or covers(spans, result)
  claim every day in result + 1..=until { not covers(spans, day) }

  var last: DayOrEarlier = first_day - 1
  for span in spans {
    if span.first <= until { last = max(last, min(span.last, until)) }
  }

  last
}

// Returns `day` if it's open, and otherwise the day before the closure that it's in.
pub fn Closures.skip_back(self, day: Day) -> DayOrEarlier {
  claim result <= day
  claim (result == day) == not is_closed(self, day)
  claim every skipped in result + 1..=day { is_closed(self, skipped) }

  for span in @spans {
    if span.first <= day <= span.last { return span.first - 1 }
  }

  if @has_weekday_of(day) { day - 1 } else { day }
}

pub fn Closures.has_weekday_of(self, day: Day) -> Bool {
  @weekdays.any(weekday => Int(weekday) == (day + 3).floor_mod(7))
}

// Reads a date such as 2027-03-05.
pub fn read_day(text: Str) -> Day? { time.Date.parse(text)?.day_number() }

// Writes a day as in "Fri 5 Mar 2027".
pub fn day_text(day: Day) -> Text {
  zone.format("%a %-d %b %Y", time.Date.from_day_number(day).start_of_day())
}
