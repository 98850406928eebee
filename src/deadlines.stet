// Finds the latest day on which each sale can close. It's the search for the earliest, in reverse.
import ./calendar { Day, DayOrEarlier, DayOrNone, covers, first_day, last_day, last_within, no_day }
import ./dependence { Dependence }
import ./market { Market, PartyId, Sale, Wait, must_wait }
import ./schedule { can_move, each_suits, is_workable, suits }

// Whether each sale's day in `days` is no later than its day in `bounds`.
pub spec fn are_within(days: [DayOrNone], bounds: [DayOrNone]) -> Bool {
  days.size == bounds.size and every id, day in days { day <= bounds[id] }
}

// Whether no workable schedule that meets the deadlines has a later day for any sale.
pub spec fn is_never_early(
  market: Market,
  start: Int,
  deadlines: [DayOrNone],
  days: [DayOrNone],
) -> Bool {
  days.size == market.sales.size and every other: List<DayOrNone> {
    if is_workable(market, start, other) and are_within(other, deadlines) {
      are_within(other, days)
    }
  }
}

// Whether each sale that has a date in `before` has one in `after`.
pub spec fn keeps_dates(before: [DayOrNone], after: [DayOrNone]) -> Bool {
  before.size == after.size and every sale, day in before { day == no_day or after[sale] != no_day }
}

// The deadlines that only keep each sale from losing its date.
pub fn calendar_ends(days: [DayOrNone]) -> List<DayOrNone> {
  claim are_within(days, result)
  claim every other: List<DayOrNone> { are_within(other, result) == keeps_dates(days, other) }

  days.map(day => if day == no_day { no_day } else { last_day })
}

// Returns the last day by which each of these parties has had a free day, counting back from
// `until`.
fn all_free_since(market: Market, parties: [PartyId], until: Day) -> DayOrEarlier {
  require parties.all(party => party < market.parties.size)
  claim result <= until
  claim result < until or every party in parties { covers(market.parties[party].available, until) }
  claim every day in result + 1..=until { not can_move(market, parties, day) }

  var earliest: DayOrEarlier = until
  for party in parties {
    earliest = min(earliest, last_within(market.parties[party].available, until))
  }

  earliest
}

// Returns the last day up to `until` that suits a sale, given an `earliest` one that does. A sale
// that needn't have a day is given none.
fn last_suitable_day(
  market: Market,
  sale: Sale,
  start: Day,
  earliest: DayOrNone,
  until: DayOrNone,
) -> DayOrNone {
  proved require earliest <= until, earliest == no_day or suits(market, sale, start, earliest)
  claim result <= until
  claim result == no_day or suits(market, sale, start, result)
  claim every day in result + 1..=until { day != no_day and not suits(market, sale, start, day) }
  claim terminates

  if until == no_day { return no_day }
  if sale.agreed is some(agreed) { return agreed }

  parties = sale.parties()
  var day = until
  while day > earliest {
    next = min(market.closures.skip_back(day), all_free_since(market, parties, day))
    if next == day { break }
    day = next
  }

  day
}

// Returns the latest workable schedule that meets each sale's deadline, given an `earliest` one
// that does. A sale whose deadline is `no_day` holds no other back.
pub fn latest_days(
  market: Market,
  start: Day,
  dependence: Dependence,
  earliest: [DayOrNone],
  deadlines: [DayOrNone],
) -> List<DayOrNone> {
  proved require is_workable(market, start, earliest), are_within(earliest, deadlines)
  claim is_workable(market, start, result), are_within(result, deadlines)
  claim is_never_early(market, start, deadlines, result)
  claim terminates

  // Going there and back in this order, a long chain or ring settles in a pass or two.
  order = dependence.backward_order()
  there = market.waits().sorted_by(wait => order[wait.later])
  waits = there + there.reversed()

  var days = List.filled_by(market.sales.size, id => {
    last_suitable_day(market, market.sales[id], start, earliest[id], deadlines[id])
  })

  loop {
    // A day only ever moves earlier, and never past where a workable schedule would have it.
    invariant is_never_early(market, start, deadlines, days)
    invariant each_suits(market, start, days),
      are_within(earliest, days),
      are_within(days, deadlines)
    decreases days.sum(day => day - first_day)

    if not bring_forward(market, start, waits, earliest, edit days) { return days }
  }
}

// Brings forward each sale that's dated after one that waits for it, and returns whether any was.
fn bring_forward(
  market: Market,
  start: Day,
  waits: [Wait],
  earliest: [DayOrNone],
  edit days: List<DayOrNone>,
) -> Bool {
  proved require is_workable(market, start, earliest), are_within(earliest, days)
  proved require each_suits(market, start, days)
  proved require every wait in waits { must_wait(market, wait.earlier, wait.later) }
  claim each_suits(market, start, days), are_within(days, old days)
  claim every other: List<DayOrNone> {
    if is_workable(market, start, other) and are_within(other, old days) { are_within(other, days) }
  }

  claim result or every wait in waits { days[wait.earlier] <= days[wait.later] }
  claim if result {
    days.sum(day => day - first_day) < (old days).sum(day => day - first_day)
  }

  var has_changed = false
  for at, wait in waits {
    // A pass that changes nothing has found every wait in order.
    invariant has_changed or every done in waits[..at] { days[done.earlier] <= days[done.later] }

    Wait { earlier, later } = wait
    if days[earlier] > days[later] {
      days[earlier] =
        last_suitable_day(market, market.sales[earlier], start, earliest[earlier], days[later])
      has_changed = true
    }
  }

  has_changed
}
