import ./calendar { Closures, Span, last_day }
import ./market { Party }
import ./samples { Diary, Mover, Movers, day_count, depends, home_count, market_of }

// In the model, `day_count` stands for no day.
pub fn breaks_no_rule(movers: [Mover], diary: Diary, days: [Int]) -> Bool {
  for home, day in days {
    if day == day_count { continue }
    if not diary.is_open(day) { return false }
    if diary.due[home] is some(due) and day < due { return false }
    if diary.agreed_for(home) is some(agreed) and day != agreed { return false }
    for mover in movers {
      if (mover.is_selling(home) or mover.is_buying(home)) and not mover.is_free(day) {
        return false
      }
    }

    for other, other_day in days {
      if other_day > day and depends(movers, home, other) { return false }
    }
  }

  true
}

test "each day is the earliest in any schedule that works" (movers: Movers, diary: Diary) {
  choices = day_count + 1
  var earliest = List.filled(home_count, no_day)
  for number in 0..choices.pow(home_count) {
    days = List.filled_by(home_count, home => number / choices.pow(home) % choices)
    if not breaks_no_rule(movers, diary, days) { continue }
    for home, day in days {
      if day < day_count { earliest[home] = min(earliest[home], day) }
    }
  }

  expect earliest_days(market_of(movers, diary), 0).map(day => Int(day)) == earliest
}

// Two parties swap homes, and each has to sell first.
fn swap_of(first: [Span], second: [Span], closures: Closures = Closures {}) -> Market {
  Market {
    parties: [
      Party { available: first, must_sell: [0] },
      Party { available: second, must_sell: [1] },
    ],
    sales: [Sale { sellers: [0], buyers: [1] }, Sale { sellers: [1], buyers: [0] }],
    closures,
  }
}

fn span(first: Day, last: Day) -> Span { Span { first, last } }

test "a swap takes the first day that both are free" {
  expect earliest_days(swap_of([span(30, 40), span(1, 5)], [span(6, 9), span(40, 50)]), 0)
    == [40, 40]
  expect earliest_days(swap_of([span(1, 5)], [span(6, last_day)]), 0) == [no_day, no_day]
}

test "nothing is dated before the start, or on a closed day" {
  always_free = [span(0, last_day)]
  weekends = Closures { weekdays: [:saturday, :sunday], spans: [span(4, 4)] }

  // Day 2 was a Saturday.
  expect earliest_days(swap_of(always_free, always_free, weekends), 2) == [5, 5]
}

test "a swap closes on the day that either sale is agreed for, or not at all" {
  var market = swap_of([span(0, 20)], [span(0, last_day)])
  for (agreed, day) in [(-1, no_day), (0, 0), (20, 20), (21, no_day), (Int(last_day), no_day)] {
    market.sales[1].agreed = Day(agreed)
    expect earliest_days(market, 0).map(each => Int(each)) == [day, day]
  }
}

test "the last day of the calendar can be used" {
  expect earliest_days(swap_of([span(0, last_day)], [span(last_day, last_day)]), 0)
    == [last_day, last_day]
}

expect earliest_days(Market { parties: [], sales: [] }, 0).is_empty()
