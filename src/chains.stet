// Assembles a market into chains, each with its rings and its conflicts.
import ./calendar { Day, DayOrNone }
import ./conflicts { Conflict, conflicts_among, is_explained, is_real }
import ./dependence { depends_on, stands_apart }
import ./grouping { are_tied, connected_sales, groups_of, is_group }
import ./market { Market, PartyId, Role, SaleId, is_involved, parties_in }
import ./risks { Risks }
import ./schedule { is_never_late, is_workable }
import ./withdrawals { Withdrawal, counts_withdrawals, withdrawals_among }

// Sales that are connected through parties who both sell and buy. Each comes after those that it
// waits for, unless they're in one ring.
pub data Chain {
  sales: List<SaleId>,
  parties: List<PartyId>,
  withdrawals: Map<PartyId, Withdrawal>,  // what each party would stop in this chain
  rings: List<List<SaleId>> = [],         // In each, every sale waits for every other.
  conflicts: List<Conflict> = [],
  withdrawn: PartyId? = none,  // a party that's supposed to have withdrawn
}

// Whether a chain has the right parties, counts, rings and conflicts, once the `fallen` sales have
// fallen through.
pub spec fn is_sound(
  market: Market,
  start: Int,
  days: [DayOrNone],
  fallen: Set<SaleId>,
  chain: Chain,
) -> Bool {
  stands_apart(market, chain.sales)
    and (every party: PartyId {
      chain.parties.has(party) == is_involved(market, chain.sales, party)
    })
    and counts_withdrawals(market, chain.sales, chain.withdrawals)
    and lists_rings(market, fallen, chain.sales, chain.rings)
    and (every conflict in chain.conflicts { is_real(market, start, days, conflict) })
    and every sale in chain.sales {
      fallen.has(sale) or is_explained(market, days, chain.conflicts, sale)
    }
}

// Whether each of `rings` is a whole ring, and none is missing among the sales that still stand.
spec fn lists_rings(
  market: Market,
  fallen: Set<SaleId>,
  sales: [SaleId],
  rings: [List<SaleId>],
) -> Bool {
  (every ring in rings { ring.size > 1 and is_group(market, ring) })
    and every sale in sales, other in 0..market.sales.size {
      if other != sale and are_tied(market, sale, other) and not fallen.has(sale) {
        any ring in rings { ring.has(sale) }
      }
    }
}

pub spec fn share_no_sale(chains: [Chain]) -> Bool {
  every first in 0..chains.size, second in 0..first, sale in chains[first].sales {
    not chains[second].sales.has(sale)
  }
}

pub fn after_withdrawal(
  market: Market,
  start: Day,
  days: [DayOrNone],
  fallen: Set<SaleId>,
  chain: Chain,
  party: PartyId,
) -> Chain {
  proved require is_sound(market, start, days, fallen, chain)
  proved require every earlier in fallen, later in 0..market.sales.size {
    if depends_on(market, later, earlier) { fallen.has(later) }
  }

  claim is_sound(market, start, days, fallen, result), result.sales == chain.sales
  claim every conflict in result.conflicts { chain.conflicts.has(conflict) }

  conflicts = chain.conflicts.filter(conflict => not fallen.has(conflict.sales[0]))
  prove every sale in chain.sales, conflict in chain.conflicts, cause in conflict.sales {
    if depends_on(market, sale, cause) and not fallen.has(sale) { conflicts.has(conflict) }
  } by {
    prove are_tied(market, cause, conflict.sales[0])
  }

  prove every sale in chain.sales {
    fallen.has(sale) or is_explained(market, days, conflicts, sale)
  }

  Chain {
    ..chain,
    rings: chain.rings.filter(ring => not fallen.has(ring[0])),
    conflicts,
    withdrawn: if chain.parties.has(party) { party } else { chain.withdrawn },
  }
}

pub fn assemble(
  market: Market,
  start: Day,
  roles: [Role],
  risks: Risks,
  days: [DayOrNone],
) -> List<Chain> {
  proved require is_workable(market, start, days), is_never_late(market, start, days)
  proved require risks.are_of(market)
  claim every chain in result { is_sound(market, start, days, Set(), chain) }
  claim every sale in 0..market.sales.size {
    any chain in result { chain.sales.has(sale) }
  }

  claim share_no_sale(result)

  ranks = risks.dependence.ranks()
  connected_sales(market, roles).map(sales => {
    chain_from(market, start, risks, days, in_order(market, sales, ranks))
  })
}

fn in_order<K: Ordered + Plain>(market: Market, sales: [SaleId], keys: [K]) -> List<SaleId> {
  proved require stands_apart(market, sales)
  claim stands_apart(market, result), every sale: SaleId { result.has(sale) == sales.has(sale) }

  sales.sorted_by(sale => keys[sale])
}

fn chain_from(
  market: Market,
  start: Day,
  risks: Risks,
  days: [DayOrNone],
  sales: [SaleId],
) -> Chain {
  proved require is_workable(market, start, days), is_never_late(market, start, days)
  proved require risks.are_of(market), stands_apart(market, sales)
  claim is_sound(market, start, days, Set(), result)
  claim every sale: SaleId { result.sales.has(sale) == sales.has(sale) }

  groups = groups_of(market, risks, sales)
  by_day = in_order(market, sales, days)
  Chain {
    sales: by_day,
    parties: parties_in(market, by_day),
    withdrawals: withdrawals_among(market, risks, by_day),
    rings: rings_among(market, by_day, groups),
    conflicts: conflicts_among(market, start, days, risks, sales, groups),
  }
}

fn rings_among(market: Market, sales: [SaleId], groups: [List<SaleId>]) -> List<List<SaleId>> {
  proved require every group in groups { is_group(market, group) }
  proved require every sale in sales {
    any group in groups { group.has(sale) }
  }

  claim lists_rings(market, Set(), sales, result)

  groups.filter(group => group.size > 1)
}

// The parties whose withdrawal would do the most harm, or nobody if they're all alike.
pub fn Chain.weakest_links(self) -> List<PartyId> {
  weak_links = @weak_links()
  worst = weak_links.first() else return []
  weakest = weak_links.filter(party => @withdrawals[party].stopped == @withdrawals[worst].stopped)
  if weakest.size == @parties.size { [] } else { weakest }
}

// The parties whose withdrawal would break the chain, beginning with the worst.
pub fn Chain.weak_links(self) -> List<PartyId> {
  claim every party: PartyId {
    result.has(party) == (@parties.has(party) and @withdrawals[party].breaks_chain())
  }

  @parties
    .filter(party => @withdrawals[party].breaks_chain())
    .sorted_by(party => -@withdrawals[party].stopped)
}
