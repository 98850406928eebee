// The names for a client's edition. They're built up from aliases, and not by removing the names
// that we know of, since a title or a step can mention anyone in any spelling.
import ./market { Market, PartyId }
import ./names { Names }
import ./plan { Plan }

// Whether two sets of names agree on all that's this client's own: their name, and the address of
// each home that they sell alone.
pub spec fn agree_on_own(market: Market, client: Int, a: Names, b: Names) -> Bool {
  a.parties.get(client) == b.parties.get(client) and every id, sale in market.sales {
    if sale.sellers.size == 1 and sale.sellers[0] == client {
      a.addresses.get(id) == b.addresses.get(id)
    }
  }
}

pub fn names_for(plan: Plan, real: Names, client: PartyId) -> Names {
  aliases(plan, client, real.parties[client], own_addresses(plan.market, real, client))
}

// For each sale, its address if the client is its only seller.
fn own_addresses(market: Market, real: Names, client: PartyId) -> List<Text?> {
  List.filled_by(market.sales.size, id => {
    if market.sales[id].sellers == [client] { real.addresses[id] } else { none }
  })
}

// Aliases are numbered along the client's chain, so they say nothing of the agent's other business.
fn aliases(plan: Plan, client: PartyId, name: Str, addresses: [Text?]) -> Names {
  chain = plan.chain_of(client)
  var shown = Names {
    title: "Your chain, {name}",
    parties: plan.market.parties.map(_ => "Another party"),
    addresses: plan.market.sales.map(_ => "Another home"),
    steps: plan.market.sales.map(sale => sale.steps.map(step => step.kind.title)),
    reader: client,
  }

  shown.parties[client] = "{name} (you)"
  for at, party in chain.parties.filter(party => party != client) {
    shown.parties[party] = "Party {at + 1}"
  }

  role = plan.roles[client]
  for at, sale in chain.sales {
    home = addresses[sale] else "Home {at + 1}"
    shown.addresses[sale] = if role.buys.has(sale) {
      "{home} (your purchase)"
    } else if role.sells.has(sale) {
      "{home} (your sale)"
    } else {
      home
    }
  }

  shown
}
