// Works out which sales stop when one is delayed, or when a party withdraws.
import ./counting { counts_members, counts_subset }
import ./dependence { Dependence, depends_on, is_stopped }
import ./market { Market, PartyId, Role, SaleId, are_roles, takes_part }

// The number of sales that can't close until this one's steps are finished, counting itself.
pub spec fn number_held_up(market: Market, sale: Int) -> Int {
  range_list(0, market.sales.size).count(other => depends_on(market, other, sale))
}

// Whether a sale can't close if this party withdraws.
pub spec fn is_lost_with(market: Market, sale: Int, party: Int) -> Bool {
  any own in 0..market.sales.size {
    takes_part(market.sales, party, own) and depends_on(market, sale, own)
  }
}

// Whether a party's withdrawal would stop a sale that's only between other people.
pub spec fn stops_others(market: Market, party: Int) -> Bool {
  any sale in 0..market.sales.size {
    is_lost_with(market, sale, party) and not takes_part(market.sales, party, sale)
  }
}

spec fn counts_withdrawal(market: Market, party: Int, withdrawal: Withdrawal) -> Bool {
  sales = range_list(0, market.sales.size)
  withdrawal.stopped == sales.count(sale => is_lost_with(market, sale, party))
    and withdrawal.own == sales.count(sale => takes_part(market.sales, party, sale))
}

pub type Risks {
  pub readonly dependence: Dependence,
  pub readonly held_up: List<Size>,            // for each sale
  pub readonly withdrawals: List<Withdrawal>,  // for each party
}

// Whether every count is the true one for this market.
pub spec fn Risks.are_of(self, market: Market) -> Bool {
  opaque
  @dependence.is_of(market)
    and @held_up.size == market.sales.size
    and @withdrawals.size == market.parties.size
    and (every sale, count in @held_up { count == number_held_up(market, sale) })
    and every party, withdrawal in @withdrawals { counts_withdrawal(market, party, withdrawal) }
}

// The number of sales that a party's withdrawal would stop, of which it's a party to `own`.
pub data Withdrawal { stopped: Size, own: Size }

pub fn Risks.new(market: Market, roles: [Role]) -> Risks {
  proved require roles.size == market.parties.size, are_roles(market.sales, roles)
  claim result.are_of(market)

  dependence = Dependence(market)
  held_up = List.filled_by(market.sales.size, sale => count_held_up(market, dependence, sale))
  withdrawals = List.filled_by(roles.size, party => withdrawal_of(market, dependence, roles, party))
  Risks { dependence, held_up, withdrawals }
}

fn count_held_up(market: Market, dependence: Dependence, sale: SaleId) -> Size {
  proved require dependence.is_of(market)
  claim result == number_held_up(market, sale)

  dependence.count_stopped_with(market, [sale])
}

fn withdrawal_of(
  market: Market,
  dependence: Dependence,
  roles: [Role],
  party: PartyId,
) -> Withdrawal {
  proved require dependence.is_of(market), are_roles(market.sales, roles)
  claim counts_withdrawal(market, party, result)

  own = roles[party].sales()
  prove every sale in 0..market.sales.size {
    is_stopped(market, sale, own) == is_lost_with(market, sale, party)
  }

  proof counts_members(own, sale => Int(sale), market.sales.size)
  proof count_same(
    range_list(0, market.sales.size),
    sale => any each in own { Int(each) == sale },
    sale => takes_part(market.sales, party, sale),
  )
  Withdrawal { stopped: dependence.count_stopped_with(market, own), own: own.size }
}

// A withdrawal breaks the chain if it stops a sale that's only between other people.
pub fn Withdrawal.breaks_chain(self) -> Bool { @stopped > @own }

// Those of `parties` whose withdrawal would do the most harm, or nobody if they're all alike.
pub fn Risks.weakest_links(self, parties: [PartyId]) -> List<PartyId> {
  weak_links = @weak_links(parties)
  worst = weak_links.first() else return []
  weakest = weak_links.filter(party => @withdrawals[party].stopped == @withdrawals[worst].stopped)
  if weakest.size == parties.size { [] } else { weakest }
}

// Those of `parties` whose withdrawal would break the chain, beginning with the worst.
pub fn Risks.weak_links(self, parties: [PartyId]) -> List<PartyId> {
  claim every party: PartyId {
    result.has(party) == (parties.has(party) and @withdrawals[party].breaks_chain())
  }

  parties
    .filter(party => @withdrawals[party].breaks_chain())
    .sorted_by(party => -@withdrawals[party].stopped)
}

pub proof fn weak_links_stop_others(risks: Risks, market: Market, party: PartyId) {
  require risks.are_of(market), party < market.parties.size
  claim risks.withdrawals[party].breaks_chain() == stops_others(market, party)

  prove every sale in 0..market.sales.size { depends_on(market, sale, sale) }

  counts_subset(
    market.sales.size,
    sale => takes_part(market.sales, party, sale),
    sale => is_lost_with(market, sale, party),
  )
}
