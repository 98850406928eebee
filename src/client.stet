// The names for a client's edition. They're built up from aliases, and not by removing the names
// that we know of, since a title, a step or an address can mention anyone in any spelling.
import ./market { PartyId }
import ./names { Names }
import ./plan { Plan }

// The client's `name` is all that it's given of the listing's text. Aliases are numbered along the
// chains that are shown, so they say nothing of any others.
pub fn names_for(plan: Plan, client: PartyId, name: Str) -> Names {
  var shown = Names {
    title: "Your chain, {name}",
    parties: plan.market.parties.map(_ => "Another party"),
    addresses: plan.market.sales.map(_ => "Another home"),
    steps: plan.market.sales.map(sale => sale.steps.map(step => step.kind.title)),
    reader: client,
  }

  shown.parties[client] = "{name} (you)"
  parties = Set.of(plan.chains.flat_map(chain => chain.parties)).keys()
  for at, party in parties.filter(party => party != client) {
    shown.parties[party] = "Party {at + 1}"
  }

  role = plan.roles[client]
  for at, sale in plan.chains.flat_map(chain => chain.sales) {
    home = "Home {at + 1}"
    shown.addresses[sale] = if role.buys.has(sale) {
      "{home} (your purchase)"
    } else if role.sells.has(sale) {
      "{home} (your sale)"
    } else {
      home
    }
  }

  shown
}
