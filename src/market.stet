// Who is selling what to whom, and what waits for what. A Market holds no text, so nothing that's
// worked out from one can give away a name or an address.
import ./calendar { Closures, Day, Span }

pub type SaleId = Size   // a position in Market.sales
pub type PartyId = Size  // a position in Market.parties

// A person or a household that moves as one.
pub data Party {
  available: List<Span>,
  must_sell: List<SaleId> = [],  // These have to close before, or with, any of its purchases.
  same_day: Bool = false,        // It can't be between homes, so they wait for its purchases too.
}

pub table StepKind | title: Str {
  buyer            | "Find a buyer"
  mortgage         | "Mortgage"
  valuation        | "Valuation"
  survey           | "Survey"
  inspection       | "Inspection"
  searches         | "Searches"
  enquiries        | "Enquiries"
  repairs          | "Repairs"
  deposit          | "Deposit"
  contract         | "Contract"
  other            | "Other step"
}

// Something that has to be finished before a sale can close.
pub data Step { kind: StepKind, due: Day? = none }

// The sale of one property, which is also its buyers' purchase.
pub data Sale {
  sellers: List<PartyId>,
  buyers: List<PartyId>,
  steps: List<Step> = [],
  agreed: Day? = none,  // It closes on this day or not at all.
}

pub data Market { parties: List<Party>, sales: List<Sale>, closures: Closures = Closures {} }
  where parties.all(party => party.must_sell.all(sale => sale < sales.size)),
    sales.all(sale => sale.sellers.all(party => party < parties.size)),
    sales.all(sale => sale.buyers.all(party => party < parties.size))

// Whether two markets differ in nothing but their sales' steps.
pub spec fn differ_only_in_steps(a: Market, b: Market) -> Bool {
  a.parties == b.parties
    and a.closures == b.closures
    and a.sales.size == b.sales.size
    and every id, sale in a.sales {
      b.sales[id].sellers == sale.sellers
        and b.sales[id].buyers == sale.buyers
        and b.sales[id].agreed == sale.agreed
    }
}

pub fn Market.with_steps_finished(self) -> Market {
  claim differ_only_in_steps(self, result), every sale in result.sales { sale.steps.size == 0 }

  Market { ..self, sales: @sales.map(sale => Sale { ..sale, steps: [] }) }
}

// `later` can't close before `earlier`, though it may close on the same day.
pub data Wait { earlier: SaleId, later: SaleId }

// Whether `buyer` is buying `purchase`, and can't without selling `sale`.
pub spec fn needs(market: Market, buyer: Int, purchase: Int, sale: Int) -> Bool {
  0 <= purchase < market.sales.size
    and 0 <= buyer < market.parties.size
    and market.sales[purchase].buyers.any(each => each == buyer)
    and market.parties[buyer].must_sell.any(each => each == sale)
}

pub spec fn has_wait(waits: [Wait], earlier: Int, later: Int) -> Bool {
  any wait in waits { wait.earlier == earlier and wait.later == later }
}

pub spec fn must_wait(market: Market, earlier: Int, later: Int) -> Bool {
  any buyer in 0..market.parties.size {
    needs(market, buyer, later, earlier)
      or (market.parties[buyer].same_day and needs(market, buyer, earlier, later))
  }
}

pub fn Market.waits(self) -> List<Wait> {
  claim every wait in result { must_wait(self, wait.earlier, wait.later) }
  claim every wait in result { wait.earlier < @sales.size and wait.later < @sales.size }
  claim every earlier: Int, later: Int {
    if must_wait(self, earlier, later) { has_wait(result, earlier, later) }
  }

  var waits = List<Wait>()
  for purchase, bought in @sales {
    invariant every done in 0..purchase, buyer in @sales[done].buyers {
      has_waits_of(waits, @parties[buyer], done)
    }

    for buyer in bought.buyers { waits.append(@parties[buyer].waits(purchase)) }
  }

  waits
}

spec fn has_waits_of(waits: [Wait], buyer: Party, purchase: Int) -> Bool {
  every sale in buyer.must_sell {
    has_wait(waits, sale, purchase) and (not buyer.same_day or has_wait(waits, purchase, sale))
  }
}

// The waits that come from this party's being a buyer in `purchase`.
fn Party.waits(self, purchase: SaleId) -> List<Wait> {
  claim has_waits_of(result, self, purchase)

  var waits = List<Wait>()
  for sale in @must_sell {
    waits.push(Wait { earlier: sale, later: purchase })
    if @same_day { waits.push(Wait { earlier: purchase, later: sale }) }
  }

  waits
}

// The sellers and then the buyers. Someone who buys out a joint owner is in it twice.
pub fn Sale.parties(self) -> List<PartyId> { @sellers + @buyers }

pub spec fn is_involved(market: Market, sales: [SaleId], party: Int) -> Bool {
  any sale in sales { takes_part(market.sales, party, sale) }
}

// Buyers come before sellers, so that a simple chain reads from its bottom to its top.
pub fn parties_in(market: Market, sales: [SaleId]) -> List<PartyId> {
  claim every party: PartyId { result.has(party) == is_involved(market, sales, party) }

  Set.of(sales.flat_map(sale => market.sales[sale].buyers + market.sales[sale].sellers)).keys()
}

// What one party is selling and buying.
pub data Role { sells: List<SaleId> = [], buys: List<SaleId> = [] }

pub spec fn is_seller(sales: [Sale], party: Int, sale: Int) -> Bool {
  0 <= sale < sales.size and any seller in sales[sale].sellers { seller == party }
}

pub spec fn is_buyer(sales: [Sale], party: Int, sale: Int) -> Bool {
  0 <= sale < sales.size and any buyer in sales[sale].buyers { buyer == party }
}

pub spec fn takes_part(sales: [Sale], party: Int, sale: Int) -> Bool {
  is_seller(sales, party, sale) or is_buyer(sales, party, sale)
}

pub spec fn are_roles(sales: [Sale], roles: [Role]) -> Bool {
  every party in 0..roles.size, sale: SaleId {
    roles[party].sells.has(sale) == is_seller(sales, party, sale)
      and roles[party].buys.has(sale) == is_buyer(sales, party, sale)
  }
}

pub fn roles_of(party_count: Size, sales: [Sale]) -> List<Role> {
  claim result.size == party_count, are_roles(sales, result)

  var by_party = List.filled(party_count, Role {})
  for id, sale in sales { add_to_roles(edit by_party, id, sale) }

  by_party
}

fn add_to_roles(edit roles: List<Role>, id: SaleId, sale: Sale) {
  claim roles.size == (old roles).size
  claim every party in 0..roles.size, other: SaleId {
    roles[party].sells.has(other)
      == ((old roles)[party].sells.has(other) or (other == id and sale.sellers.has(party)))
  }

  claim every party in 0..roles.size, other: SaleId {
    roles[party].buys.has(other)
      == ((old roles)[party].buys.has(other) or (other == id and sale.buyers.has(party)))
  }

  for seller in sale.sellers { roles[seller].sells.push(id) }

  for buyer in sale.buyers { roles[buyer].buys.push(id) }
}

// Every sale that the party takes part in, once each.
pub fn Role.sales(self) -> List<SaleId> {
  claim result.all_distinct(sale => sale)
  claim every sale: SaleId { result.has(sale) == (@sells.has(sale) or @buys.has(sale)) }

  Set.of(@sells + @buys).keys()
}

// Whether it sells one home and buys another.
pub fn Role.is_moving(self) -> Bool { @sells.any(sold => @buys.any(bought => bought != sold)) }

// A party that only sells, as a builder does, or only buys, may be in any number of chains.
pub fn Role.links_its_sales(self) -> Bool { not @sells.is_empty() and not @buys.is_empty() }
