// Explains the sales that have no date.
part proofs/conflicts

import ./calendar { Day, DayOrNone, covers, first_within, is_closed, no_day }
import ./dependence {
  dependence_is_transitive, is_self_contained, is_stopped, waiting_is_depending,
}
import ./grouping { are_groups_of, group_shares_a_day, is_group, later_sales_hold_up_fewer }
import ./market { Market, PartyId, SaleId, is_involved, must_wait, parties_in }
import ./risks { Risks, number_held_up }
import ./schedule {
  can_move, each_suits, first_shared_day, is_never_late, is_workable, ready_day, suits,
}

// A sale, or a ring of them, that can't close.
pub data Conflict { sales: List<SaleId>, cause: Cause }

pub type Cause =
  // It can't close before `from`, after which `parties` are never free together. With any one of
  // them left out, the rest would be.
  | never_free(parties: List<PartyId>, from: Day)
  | two_dates(first: Day, last: Day)           // Two sales of a ring are agreed for these days.
  | too_soon(agreed: Day, first: Day)          // It isn't ready then, but could close on `first`.
  | closed(agreed: Day)                        // No sale can close on that day.
  | busy(agreed: Day, parties: List<PartyId>)  // These are all who can't move on that day.

// Whether all that a conflict says is true.
pub spec fn is_real(market: Market, start: Int, days: [DayOrNone], conflict: Conflict) -> Bool {
  Conflict { sales, cause } = conflict
  days.size == market.sales.size
    and is_group(market, sales)
    and (every sale in sales { days[sale] == no_day })
    and is_true_of(market, start, days, sales, cause)
}

spec fn is_true_of(
  market: Market,
  start: Int,
  days: [DayOrNone],
  sales: [SaleId],
  cause: Cause,
) -> Bool {
  match cause {
    :never_free(parties, from) => (every party in parties { is_involved(market, sales, party) })
      and is_held_until(market, start, days, sales, from)
      and (every day in from..no_day { not can_move(market, parties, day) })
      and every party in parties { is_to_blame(market, parties, party, from) }
    :two_dates(first, last) =>
      first < last and is_agreed(market, sales, first) and is_agreed(market, sales, last)
    :too_soon(agreed, first) => is_agreed(market, sales, agreed)
      and would_work(market, start, days, sales, first)
      and any from in agreed + 1..=first {
        is_held_until(market, start, days, sales, from)
          and every day in from..first { not suits_everyone(market, sales, day) }
      }
    :closed(agreed) => is_agreed(market, sales, agreed) and is_closed(market.closures, agreed)
    :busy(agreed, parties) => is_agreed(market, sales, agreed)
      and parties.size > 0
      and every party in 0..market.parties.size {
        parties.has(party)
          == (is_involved(market, sales, party)
            and not covers(market.parties[party].available, agreed))
      }
  }
}

// Whether one of these sales is agreed for `day`.
spec fn is_agreed(market: Market, sales: [SaleId], day: Int) -> Bool {
  any sale in sales {
    sale < market.sales.size and market.sales[sale].agreed == day
  }
}

// Whether `day` is open, and every party to these sales can move then.
spec fn suits_everyone(market: Market, sales: [SaleId], day: Int) -> Bool {
  not is_closed(market.closures, day) and every party in 0..market.parties.size {
    if is_involved(market, sales, party) { covers(market.parties[party].available, day) }
  }
}

// Whether these sales would have no conflict if they were agreed for `day`.
spec fn would_work(
  market: Market,
  start: Int,
  days: [DayOrNone],
  sales: [SaleId],
  day: Int,
) -> Bool {
  day >= start
    and suits_everyone(market, sales, day)
    and every sale in sales { is_ready(market, days, sale, day) }
}

// Whether a sale's steps are due by `day`, and the dated sales that it waits for have closed.
spec fn is_ready(market: Market, days: [DayOrNone], sale: SaleId, day: Int) -> Bool {
  sale < market.sales.size
    and (every step in market.sales[sale].steps {
      if step.due is some(due) { due <= day }
    })
    and every earlier, closes in days {
      if must_wait(market, earlier, sale) { closes == no_day or closes <= day }
    }
}

// Whether `day` is the start, or one of these sales has to wait until then for a step or a sale.
spec fn is_held_until(
  market: Market,
  start: Int,
  days: [DayOrNone],
  sales: [SaleId],
  day: Int,
) -> Bool {
  day == start or any sale in sales {
    (sale < market.sales.size and any step in market.sales[sale].steps { step.due == day })
      or any earlier in 0..days.size { must_wait(market, earlier, sale) and days[earlier] == day }
  }
}

// Whether the rest of `parties` are free together on some day.
spec fn is_to_blame(market: Market, parties: [PartyId], party: Int, from: Int) -> Bool {
  any day in from..no_day {
    not is_closed(market.closures, day) and every other in parties {
      other == party
        or (other < market.parties.size and covers(market.parties[other].available, day))
    }
  }
}

// Whether a sale has a day, or is in one of these conflicts, or depends on a sale that is.
pub spec fn is_explained(
  market: Market,
  days: [DayOrNone],
  conflicts: [Conflict],
  sale: SaleId,
) -> Bool {
  days.get(sale) != no_day or any conflict in conflicts { is_stopped(market, sale, conflict.sales) }
}

// Returns the conflicts of a chain, given its sales and the groups that they fall into.
pub fn conflicts_among(
  market: Market,
  start: Day,
  days: [DayOrNone],
  risks: Risks,
  sales: [SaleId],
  groups: [List<SaleId>],
) -> List<Conflict> {
  proved require is_workable(market, start, days), is_never_late(market, start, days)
  proved require risks.are_of(market),
    is_self_contained(market, sales),
    are_groups_of(market, sales, groups)
  claim every conflict in result { is_real(market, start, days, conflict) }
  claim every sale in sales { is_explained(market, days, result, sale) }

  var conflicts = List<Conflict>()
  for group in groups {
    if conflict_in(market, start, days, risks, group) is some(conflict) { conflicts.push(conflict) }
  }

  prove every sale in sales { is_explained(market, days, conflicts, sale) } by {
    leads_back_to_a_conflict(market, days, sales, groups, conflicts, sale)
  }

  conflicts
}

// `group` is one sale or one ring. It has no conflict of its own if it has a day, or lacks one only
// because a sale that it waits for does.
fn conflict_in(
  market: Market,
  start: Day,
  days: [DayOrNone],
  risks: Risks,
  group: [SaleId],
) -> Conflict? {
  proved require is_workable(market, start, days), is_never_late(market, start, days)
  proved require risks.are_of(market), is_group(market, group)
  claim if result is some(conflict) {
    conflict.sales == group and is_real(market, start, days, conflict)
  } else {
    is_dated_or_waiting(market, days, group)
  }

  proof group_shares_a_day(market, start, days, group)
  if days[group[0]] != no_day { return none }

  from = not_before(market, start, days, risks, group)
  parties = parties_in(market, group)
  day = first_shared_day(market, parties, from)
  if day == no_day {
    blamed = fewest_to_blame(market, parties, from)
    return Conflict { sales: copy group, cause: :never_free(blamed, from) }
  }

  agreed = group.filter_map(sale => market.sales[sale].agreed)
  if objection_to(market, agreed, parties, from, day) is some(cause) {
    return Conflict { sales: copy group, cause }
  }

  proof could_close_unless_waiting(market, start, days, group, parties, agreed.min() else day)
  none
}

// Why sales that close together, and not before `from`, can't keep their agreed dates. Returns none
// if they can, or if they have none. `first` is the first day from then on that suits the parties.
fn objection_to(
  market: Market,
  agreed: [Day],
  parties: [PartyId],
  from: Day,
  first: Day,
) -> Cause? {
  (day, last) = (try agreed.min(), try agreed.max())
  if day != last { return :two_dates(day, last) }
  if day < from { return :too_soon(day, first) }
  if market.closures.skip(day) != day { return :closed(day) }

  busy = parties.filter(party => first_within(market.parties[party].available, day) != day)
  if busy.is_empty() { none } else { :busy(day, busy) }
}

// The first day by which these sales' steps are due, and the dated sales that they need have
// closed.
fn not_before(market: Market, start: Day, days: [DayOrNone], risks: Risks, sales: [SaleId]) -> Day {
  proved require risks.are_of(market), days.size == market.sales.size
  claim result >= start, is_held_until(market, start, days, sales, result)
  claim every sale in sales { is_ready(market, days, sale, result) }

  var from = start
  for sale in sales {
    from = last_closing(market, days, risks, sale, ready_day(market.sales[sale], from))
  }

  from
}

// The last day of any dated sale that this one waits for, or `from` if that's later.
fn last_closing(market: Market, days: [DayOrNone], risks: Risks, sale: SaleId, from: Day) -> Day {
  proved require risks.are_of(market), days.size == market.sales.size
  claim result >= from
  claim every earlier, day in days {
    if must_wait(market, earlier, sale) { day == no_day or day <= result }
  }

  claim result == from
    or any earlier in 0..days.size { must_wait(market, earlier, sale) and days[earlier] == result }

  var last = from
  for earlier in risks.dependence.prerequisites_of(market, sale) {
    if Day.of(days[earlier]) is some(day) { last = max(last, day) }
  }

  last
}

// Leaves out each party without whom the rest still have no day.
fn fewest_to_blame(market: Market, everyone: [PartyId], from: Day) -> List<PartyId> {
  proved require every day in from..no_day { not can_move(market, everyone, day) }
  claim every party in result {
    everyone.has(party) and is_to_blame(market, result, party, from)
  }

  claim every day in from..no_day { not can_move(market, result, day) }

  var parties = copy everyone
  for at in reverse 0..everyone.size {
    invariant at <= parties.size, every party in parties { everyone.has(party) }

    // Leaving out more parties only frees more days, so one that was to blame still is.
    invariant every party in parties[at..] { is_to_blame(market, parties, party, from) }

    party = parties.remove(at)
    if first_shared_day(market, parties, from) != no_day { parties.insert(at, party) }
  }

  parties
}
