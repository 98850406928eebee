// Counts the sales of one chain that each party's withdrawal would stop.
import ./counting { counts_members, counts_subset }
import ./dependence {
  depends_on, holds_all_it_depends_on, holds_all_that_depend_on_it, is_stopped, stands_apart,
}
import ./market { Market, PartyId, SaleId, is_involved, takes_part }
import ./risks { Risks }

// The number of sales that a party's withdrawal would stop, of which it's a party to `own`.
pub data Withdrawal { stopped: Size, own: Size }

// Whether a sale can't close if this party withdraws.
pub spec fn is_lost_with(market: Market, sale: Int, party: Int) -> Bool {
  any own in 0..market.sales.size {
    takes_part(market.sales, party, own) and depends_on(market, sale, own)
  }
}

spec fn is_among(sales: [SaleId], sale: Int) -> Bool {
  any each in sales { each == sale }
}

pub spec fn counts_withdrawal(
  market: Market,
  sales: [SaleId],
  party: Int,
  withdrawal: Withdrawal,
) -> Bool {
  all = range_list(0, market.sales.size)
  withdrawal.stopped
      == all.count(sale => is_among(sales, sale) and is_lost_with(market, sale, party))
    and withdrawal.own
      == all.count(sale => is_among(sales, sale) and takes_part(market.sales, party, sale))
}

// Whether there's a true count for everyone who takes part in these sales.
pub spec fn counts_withdrawals(
  market: Market,
  sales: [SaleId],
  withdrawals: Map<PartyId, Withdrawal>,
) -> Bool {
  opaque
  every party: PartyId {
    if is_involved(market, sales, party) {
      withdrawals.get(party) is some(withdrawal)
        and counts_withdrawal(market, sales, party, withdrawal)
    }
  }
}

pub fn withdrawals_among(
  market: Market,
  risks: Risks,
  sales: [SaleId],
) -> Map<PartyId, Withdrawal> {
  proved require risks.are_of(market), stands_apart(market, sales)
  claim counts_withdrawals(market, sales, result)

  var withdrawals = Map<PartyId, Withdrawal>()
  for party, own in sales_by_party(market, sales) {
    withdrawals[party] = withdrawal_of(market, risks, sales, party, own.keys())
  }

  withdrawals
}

spec fn is_listed(by_party: Map<PartyId, Set<SaleId>>, party: PartyId, sale: SaleId) -> Bool {
  by_party.get(party) is some(own) and own.has(sale)
}

fn sales_by_party(market: Market, sales: [SaleId]) -> Map<PartyId, Set<SaleId>> {
  claim every party: PartyId, sale: SaleId {
    is_listed(result, party, sale) == (sales.has(sale) and takes_part(market.sales, party, sale))
  }

  var by_party = Map<PartyId, Set<SaleId>>()
  for sale in sales { add_sale(edit by_party, sale, market.sales[sale].parties()) }

  by_party
}

fn add_sale(edit by_party: Map<PartyId, Set<SaleId>>, sale: SaleId, parties: [PartyId]) {
  claim every party: PartyId, other: SaleId {
    is_listed(by_party, party, other)
      == (is_listed(old by_party, party, other) or (other == sale and parties.has(party)))
  }

  for party in parties { by_party.get_or_insert(party, Set()).add(sale) }
}

fn withdrawal_of(
  market: Market,
  risks: Risks,
  sales: [SaleId],
  party: PartyId,
  own: [SaleId],
) -> Withdrawal {
  proved require risks.are_of(market), stands_apart(market, sales), own.all_distinct(sale => sale)
  proved require every sale: SaleId {
    own.has(sale) == (sales.has(sale) and takes_part(market.sales, party, sale))
  }

  claim counts_withdrawal(market, sales, party, result)

  proof stops_only_its_chain(market, sales, party, own)
  proof counts_members(own, sale => Int(sale), market.sales.size)
  proof count_same(
    range_list(0, market.sales.size),
    sale => any each in own { Int(each) == sale },
    sale => is_among(sales, sale) and takes_part(market.sales, party, sale),
  )
  Withdrawal { stopped: risks.dependence.count_stopped_with(market, own), own: own.size }
}

// A party's sales in a chain stop all of that chain that its withdrawal would, and nothing outside.
proof fn stops_only_its_chain(market: Market, sales: [SaleId], party: PartyId, own: [SaleId]) {
  require stands_apart(market, sales)
  require every sale: SaleId {
    own.has(sale) == (sales.has(sale) and takes_part(market.sales, party, sale))
  }

  claim every sale in 0..market.sales.size {
    is_stopped(market, sale, own) == (is_among(sales, sale) and is_lost_with(market, sale, party))
  }

  prove every later in 0..market.sales.size, earlier in 0..market.sales.size {
    if depends_on(market, later, earlier) { sales.has(later) == sales.has(earlier) }
  } by {
    if sales.has(later) { holds_all_it_depends_on(market, sales, later, earlier) }
    if sales.has(earlier) { holds_all_that_depend_on_it(market, sales, later, earlier) }
  }
}

// A withdrawal breaks the chain if it stops a sale that's only between other people.
pub fn Withdrawal.breaks_chain(self) -> Bool { @stopped > @own }

pub proof fn weak_links_stop_others(
  market: Market,
  sales: [SaleId],
  party: PartyId,
  withdrawal: Withdrawal,
) {
  require counts_withdrawal(market, sales, party, withdrawal)
  claim withdrawal.breaks_chain() == any sale in 0..market.sales.size {
    is_among(sales, sale)
      and is_lost_with(market, sale, party)
      and not takes_part(market.sales, party, sale)
  }

  prove every sale in 0..market.sales.size { depends_on(market, sale, sale) }

  // Its own sales are among those that it stops, so the counts differ just when it stops another.
  counts_subset(
    market.sales.size,
    sale => is_among(sales, sale) and takes_part(market.sales, party, sale),
    sale => is_among(sales, sale) and is_lost_with(market, sale, party),
  )
}
