// Finds the earliest day on which each sale can close.
import ./calendar { Day, DayOrNone, covers, first_within, is_closed, no_day }
import ./market { Market, PartyId, Sale, Wait, must_wait }

// Whether sales can close on `day`, and all of these parties can move then.
pub spec fn can_move(market: Market, parties: [PartyId], day: Int) -> Bool {
  not is_closed(market.closures, day) and every party in parties {
    party < market.parties.size and covers(market.parties[party].available, day)
  }
}

// Whether a sale could close on `day` if it waited for no other.
pub spec fn suits(market: Market, sale: Sale, start: Int, day: Int) -> Bool {
  day >= start
    and (sale.agreed is none or sale.agreed == day)
    and can_move(market, sale.sellers, day)
    and can_move(market, sale.buyers, day)
    and every step in sale.steps {
      if step.due is some(due) { due <= day }
    }
}

// Whether there's an item for each sale, which is either a day that suits it or `no_day`.
pub spec fn each_suits(market: Market, start: Int, days: [DayOrNone]) -> Bool {
  days.size == market.sales.size and every id, sale in market.sales {
    days[id] == no_day or suits(market, sale, start, days[id])
  }
}

// Whether these days break no rule.
pub spec fn is_workable(market: Market, start: Int, days: [DayOrNone]) -> Bool {
  each_suits(market, start, days) and every earlier in 0..days.size, later in 0..days.size {
    if must_wait(market, earlier, later) { days[earlier] <= days[later] }
  }
}

// Whether no workable schedule has an earlier day for any sale, or a day where these have none.
pub spec fn is_never_late(market: Market, start: Int, days: [DayOrNone]) -> Bool {
  days.size == market.sales.size and every other: List<DayOrNone> {
    if is_workable(market, start, other) {
      every id, day in days { day <= other[id] }
    }
  }
}

// Returns the first day, from `from` on, that's open and that all of these parties are free on.
pub fn first_shared_day(market: Market, parties: [PartyId], from: DayOrNone) -> DayOrNone {
  require parties.all(party => party < market.parties.size)
  claim result >= from
  claim result == no_day or can_move(market, parties, result)
  claim every day in from..result { not can_move(market, parties, day) }

  var day = from
  while day < no_day {
    next = max(market.closures.skip(day), all_free_by(market, parties, day))
    if next == day { return day }
    day = next
  }

  no_day
}

fn all_can_move(market: Market, parties: [PartyId], day: Day) -> Bool {
  require parties.all(party => party < market.parties.size)
  claim result == can_move(market, parties, day)

  market.closures.skip(day) == day and all_free_by(market, parties, day) == day
}

// Returns the first day by which each of these parties has had a free day, counting from `from`.
fn all_free_by(market: Market, parties: [PartyId], from: Day) -> DayOrNone {
  require parties.all(party => party < market.parties.size)
  claim result >= from
  claim result > from or every party in parties { covers(market.parties[party].available, from) }
  claim every day in from..result { not can_move(market, parties, day) }

  var latest: DayOrNone = from
  for party in parties {
    latest = max(latest, first_within(market.parties[party].available, from))
  }

  latest
}

// Returns the first day, from `start` on, by which all of a sale's steps are due to be finished.
pub fn ready_day(sale: Sale, start: Day) -> Day {
  claim result >= start
  claim every step in sale.steps {
    if step.due is some(due) { due <= result }
  }

  claim result == start or any step in sale.steps { step.due == result }

  var day = start
  for step in sale.steps {
    if step.due is some(due) { day = max(day, due) }
  }

  day
}

// Returns the first day, from `from` on, that suits a sale.
fn first_suitable_day(market: Market, sale: Sale, start: Day, from: DayOrNone) -> DayOrNone {
  claim result >= from
  claim result == no_day or suits(market, sale, start, result)
  claim every day in from..result { not suits(market, sale, start, day) }

  ready = max(from, ready_day(sale, start))
  agreed = sale.agreed else return first_shared_day(market, sale.parties(), ready)
  if ready <= agreed and all_can_move(market, sale.parties(), agreed) { agreed } else { no_day }
}

// Returns a day for each sale, or `no_day` for one that can't close.
//
// Each sale begins at the first day that suits it, and is put back only as far as a sale that it
// waits for forces it. The sales of a ring put each other back until they meet or run out of days.
pub fn earliest_days(market: Market, start: Day) -> List<DayOrNone> {
  claim is_workable(market, start, result)
  claim is_never_late(market, start, result)
  claim terminates

  waits = market.waits()
  var days = market.sales.map(sale => first_suitable_day(market, sale, start, start))
  loop {
    // A day only ever moves later, and never past where a workable schedule would have it.
    invariant is_never_late(market, start, days)
    decreases days.sum(day => no_day - day)

    if not put_back(market, start, waits, edit days) { return days }
  }
}

// Puts back each sale that's dated before one that it waits for, and returns whether any was.
fn put_back(market: Market, start: Day, waits: [Wait], edit days: List<DayOrNone>) -> Bool {
  proved require each_suits(market, start, days), is_never_late(market, start, days)
  proved require every wait in waits { must_wait(market, wait.earlier, wait.later) }
  claim each_suits(market, start, days), is_never_late(market, start, days)
  claim result or every wait in waits { days[wait.earlier] <= days[wait.later] }
  claim if result {
    days.sum(day => no_day - day) < (old days).sum(day => no_day - day)
  }

  var has_changed = false
  for at, wait in waits {
    invariant has_changed or every done in waits[..at] { days[done.earlier] <= days[done.later] }
    invariant days.sum(day => no_day - day) + Int(has_changed)
      <= (old days).sum(day => no_day - day)

    if days[wait.later] < days[wait.earlier] {
      days[wait.later] =
        first_suitable_day(market, market.sales[wait.later], start, days[wait.earlier])
      has_changed = true
    }
  }

  has_changed
}
