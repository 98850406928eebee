import ./samples { Diary, Movers, SmallDay, day_count, home_count, market_of }
import ./schedule { breaks_no_rule, earliest_days }

test "each day is the latest in any schedule that works and meets the deadlines" (
  movers: Movers,
  diary: Diary,
  wishes: [SmallDay?; home_count],
) {
  market = market_of(movers, diary)
  earliest = earliest_days(market, 0)
  deadlines: List<DayOrNone> =
    List.filled_by(home_count, home => max(earliest[home], wishes[home] else no_day))

  // In the model, `day_count` stands for no day.
  choices = day_count + 1
  var latest = List.filled(home_count, 0)
  for number in 0..choices.pow(home_count) {
    picked = List.filled_by(home_count, home => number / choices.pow(home) % choices)
    days = picked.map(day => if day == day_count { no_day } else { day })
    is_in_time = every home, day in days { day <= deadlines[home] }
    if not is_in_time or not breaks_no_rule(movers, diary, picked) { continue }
    for home, day in days { latest[home] = max(latest[home], day) }
  }

  expect latest_days(market, 0, Dependence(market), earliest, deadlines).map(day => Int(day))
    == latest
}
