// Works out which sales stop when one is delayed, or when a party withdraws.
import graph { Graph }
import ./market { Market, PartyId, Role, SaleId }

pub type Risks {
  waited_for_by: Graph,
  // For each sale, the number that its unfinished steps hold up, counting itself.
  pub readonly held_up: List<Size>,
  pub readonly withdrawals: List<Withdrawal>,  // for each party
}

// The number of sales that a party's withdrawal would stop, of which it's a party to `own`.
pub data Withdrawal { stopped: Size, own: Size }

pub fn Risks.new(market: Market, roles: [Role]) -> Risks {
  edges = market.waits().map(wait => (Int(wait.earlier), Int(wait.later)))
  waited_for_by =
    Graph.from_edges(market.sales.size, edges) else panic("a market's ids are in range")
  held_up: List<Size> =
    List.filled_by(market.sales.size, sale => waited_for_by.reachable([sale]).size)
  withdrawals = roles.map(role => {
    own = role.sales()
    Withdrawal { stopped: reachable(waited_for_by, own).size, own: own.size }
  })

  Risks { waited_for_by, held_up, withdrawals }
}

fn reachable(waited_for_by: Graph, sales: [SaleId]) -> List<u32> {
  // allow(slow-guard): the search visits each of these sales anyway.
  waited_for_by.reachable(sales.map(sale => Int(sale)))
}

// These sales, and every sale that waits for one of them, however indirectly.
pub fn Risks.stopped_with(self, sales: [SaleId]) -> List<SaleId> {
  reachable(@waited_for_by, sales).map(sale => Size(sale))
}

// A withdrawal breaks the chain if it stops a sale that's only between other people.
pub fn Withdrawal.breaks_chain(self) -> Bool { @stopped > @own }

// Those of `parties` whose withdrawal would do the most harm, or nobody if they're all alike.
pub fn Risks.weakest_links(self, parties: [PartyId]) -> List<PartyId> {
  weak_links = @weak_links(parties)
  worst = weak_links.first() else return []
  weakest = weak_links.filter(party => @withdrawals[party].stopped == @withdrawals[worst].stopped)
  if weakest.size == parties.size { [] } else { weakest }
}

// Those of `parties` whose withdrawal would break the chain, beginning with the worst.
pub fn Risks.weak_links(self, parties: [PartyId]) -> List<PartyId> {
  parties
    .filter(party => @withdrawals[party].breaks_chain())
    .sorted_by(party => -@withdrawals[party].stopped)
}
