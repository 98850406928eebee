import ./helpers { on, spring }
import ./listing
import ./palette

fn spring_for(reader: PartyId, form: Form) -> Text {
  listed = listing.read(spring)
  start = on("2027-03-01")
  make(listed.market, listed.names, Request { form, start, today: start, client: reader })
}

// The words that pick out a person or a place. Each is sought alone, since lines wrap between them.
fn proper_words(text: Str) -> List<Str> {
  common = ["The", "of", "and", "Close", "Homes"]
  text.split_in(ascii_set(" ,'")).filter(word => word.size > 2 and not common.has(word))
}

test "no client sees a word of another party's name, or of any address" {
  listed = listing.read(spring)
  reader = Size(each(0..11))
  output = spring_for(reader, each(Form.all))

  var others = listed.names.addresses, own = listed.names.parties[reader]
  for party, name in listed.names.parties {
    if party != reader { others.push(name) }
  }

  expect output.contains(own)
  for word in proper_words(others.join(" ") + " Spring keeps Probate") {
    expect own.contains(word) or not output.contains(word)
  }
}

test "a client sees their own chain, with its dates and the kind of each step" {
  expect spring_for(2, :report) == """
    Your chain, Priya Shah
    Earliest workable dates from Mon 1 Mar 2027, if every step is finished in time

    Chain 1: 5 sales, not before Tue 30 Mar 2027
      Wed 3 Mar 2027       Home 1 (your sale)
                           Priya Shah (you) -> Party 1
                           To do: Mortgage (due Wed 3 Mar 2027, holds up 5 sales)
      Thu 18 Mar 2027      Home 2
      or later             Party 3 -> Party 2
                           To do: Searches (due Tue 9 Mar 2027, holds up 4 sales)
      Thu 18 Mar 2027      Home 3 (your purchase)
      or later             Party 4 and Party 5 -> Priya Shah (you) and Party 3
                           To do: Survey (due Wed 10 Mar 2027, holds up 4 sales)
                           To do: Other step (holds up 4 sales)
      Thu 18 Mar 2027      Home 4
      or later             Party 6 -> Party 5
      Tue 30 Mar 2027      Home 5
      or later             Party 7 -> Party 4
                           To do: Other step (due Fri 26 Mar 2027, holds up 1 sale)
      One withdrawal would break the chain:
        Party 1 would stop 5 of 5 sales
        Priya Shah (you) would stop 5 of 5 sales
        Party 2 would stop 4 of 5 sales
        Party 3 would stop 4 of 5 sales
        Party 4 would stop 4 of 5 sales
        Party 5 would stop 4 of 5 sales
      Must close together: Home 2; Home 3 (your purchase).

    """
}

test "a home that a client sells with a joint owner is marked as their sale" {
  expect spring_for(4, :report).contains("Home 3 (your sale)\n")
}

// Ann sells two homes alone and one with Di, and buys one. Fay's sale is in another chain.
fn anns_report(address: Str) -> Text {
  parties = ["Ann Shah", "Bo Larsen", "Di", "Zoë Weiß", "Fay Wong", "Gus & Co."]
  listed = listing.read("""
    property: {address}
    seller: Ann Shah
    buyer: Bo Larsen
    property: 2 Ash Road
    seller: Ann Shah
    property: The Barn
    seller: Ann Shah
    seller: Di
    property: 3 Oak Lane
    seller: Zoë Weiß
    buyer: Ann Shah
    property: 9 Yew Close
    seller: Fay Wong
    buyer: Gus & Co.
    {parties.map(name => "party: {name}\navailable: any day\nsell first: no\n").join("")}
    """)

  make(listed.market, listed.names, Request { form: :report, start: 0, today: 0, client: 0 })
}

test "a client's own home gets its alias, whatever its address holds" {
  address = each("Elm", "Elm # a note", "Elm (Bo Larsen)", "Elm (BoLarsen)", "Flat 2, 3 Oak Lane")
  expect anns_report(address) == anns_report("Ash")
  expect anns_report(address).contains("  Home 1 (your sale)\n")
}

test "a conflict is explained to a client without names" {
  expect spring_for(8, :report).contains("suits both Party 1 and The Costas (you) on or after")
}

test "a client can find themselves in the picture" {
  expect spring_for(2, :svg).count(palette.highlight) == 1
}
