// The names for a client's edition. They're built up from aliases, and not by removing the names
// that we know of, since a title or a step can mention anyone in any spelling.
import ./market { Market, PartyId }
import ./names { Names, key }
import ./phrases { Phrases, holds }
import ./plan { Plan }

spec fn sells_alone(market: Market, client: Int, sale: Int) -> Bool {
  0 <= sale < market.sales.size
    and market.sales[sale].sellers.size == 1
    and market.sales[sale].sellers[0] == client
}

// Whether an address holds the whole of a name or address, or what comes before its first #.
spec fn mentions(address: Str, words: Str) -> Bool {
  before_note = key(words.cut('#').0)
  holds(key(address), key(words)) or (before_note.size > 0 and holds(key(address), before_note))
}

// Whether a client is shown a home's address in place of its alias.
spec fn may_see(market: Market, real: Names, client: Int, sale: Int) -> Bool {
  opaque
  sells_alone(market, client, sale)
    and real.addresses.get(sale) is some(address)
    and not address.has('#')
    and (every party, name in real.parties { party == client or not mentions(address, name) })
    and every other, elsewhere in real.addresses {
      sells_alone(market, client, other) or not mentions(address, elsewhere)
    }
}

pub fn names_for(plan: Plan, real: Names, client: PartyId) -> Names {
  aliases(plan, client, real.parties[client], own_addresses(plan.market, real, client))
}

// For each sale, its address if the client may see it.
fn own_addresses(market: Market, real: Names, client: PartyId) -> List<Text?> {
  claim result.size == market.sales.size
  claim every sale, shown in result {
    shown == if may_see(market, real, client, sale) { real.addresses.get(sale) } else { none }
  }

  secrets = phrases_of(secrets_from(market, real, client))
  List.filled_by(market.sales.size, sale => {
    address = real.addresses[sale]
    is_shown = market.sales[sale].sellers == [client]
      and not address.has('#')
      and not secrets.is_any_in(key(address))
    if is_shown { address } else { none }
  })
}

// Every other party's name, and the address of each home that the client doesn't sell alone.
fn secrets_from(market: Market, real: Names, client: PartyId) -> List<Text> {
  claim every party, name in real.parties { party == client or result.has(name) }
  claim every sale, address in real.addresses {
    sells_alone(market, client, sale) or result.has(address)
  }

  claim every secret in result {
    (any party, name in real.parties { party != client and secret == name })
      or any sale, address in real.addresses {
        not sells_alone(market, client, sale) and secret == address
      }
  }

  names = List
    .filled_by(real.parties.size, party => party)
    .filter(party => party != client)
    .map(party => real.parties[party])
  addresses = List
    .filled_by(real.addresses.size, sale => sale)
    .filter(sale => market.sales[sale].sellers != [client])
    .map(sale => real.addresses[sale])
  names + addresses
}

// Each counts as a whole, and by the part before its first # unless that's blank.
fn phrases_of(secrets: [Text]) -> Phrases {
  claim every secret in secrets {
    before_note = key(secret.cut('#').0)
    result.all.has(key(secret)) and (before_note.size == 0 or result.all.has(before_note))
  }

  claim every phrase in result.all {
    any secret in secrets {
      phrase == key(secret) or (phrase.size > 0 and phrase == key(secret.cut('#').0))
    }
  }

  before_notes = secrets.map(secret => key(secret.cut('#').0)).filter(part => not part.is_empty())
  Phrases(secrets.map(secret => key(secret)) + before_notes)
}

// Aliases are numbered along the chains that are shown, so they say nothing of any others.
fn aliases(plan: Plan, client: PartyId, name: Str, addresses: [Text?]) -> Names {
  var shown = Names {
    title: "Your chain, {name}",
    parties: plan.market.parties.map(_ => "Another party"),
    addresses: plan.market.sales.map(_ => "Another home"),
    steps: plan.market.sales.map(sale => sale.steps.map(step => step.kind.title)),
    reader: client,
  }

  shown.parties[client] = "{name} (you)"
  parties = Set.of(plan.chains.flat_map(chain => chain.parties)).keys()
  for at, party in parties.filter(party => party != client) {
    shown.parties[party] = "Party {at + 1}"
  }

  role = plan.roles[client]
  for at, sale in plan.chains.flat_map(chain => chain.sales) {
    home = addresses[sale] else "Home {at + 1}"
    shown.addresses[sale] = if role.buys.has(sale) {
      "{home} (your purchase)"
    } else if role.sells.has(sale) {
      "{home} (your sale)"
    } else {
      home
    }
  }

  shown
}
