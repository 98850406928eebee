// Explains the sales that have no date.
import ./calendar { Day, DayOrNone, no_day }
import ./market { Market, PartyId, SaleId, parties_in }
import ./risks { Risks }
import ./schedule { first_shared_day, ready_day }

// A sale, or a ring of them, that can't close before `from`, after which `parties` are never free
// together. With any one of them left out, the rest of `parties` would be.
pub data Conflict { sales: List<SaleId>, parties: List<PartyId>, from: Day }

// `group` is one sale or one ring. It has no conflict of its own if it has a day, or lacks one only
// because a sale that it waits for does.
pub fn conflict_in(
  market: Market,
  start: Day,
  days: [DayOrNone],
  risks: Risks,
  group: [SaleId],
) -> Conflict? {
  proved require risks.are_of(market)

  if days[group[0]] != no_day { return none }

  var from = start
  for sale in group {
    from = ready_day(market.sales[sale], from)
    for earlier in risks.dependence.needed_by(market, sale) {
      if Day.of(days[earlier]) is some(day) { from = max(from, day) }
    }
  }

  var parties = parties_in(market, group)
  if first_shared_day(market, parties, from) != no_day { return none }

  for at in reverse 0..parties.size {
    party = parties.remove(at)
    if first_shared_day(market, parties, from) != no_day { parties.insert(at, party) }
  }

  Conflict { sales: copy group, parties, from }
}
