// The words that go with a Market.
import unicode
import ./market { PartyId }

// Each list is in the order of the Market's own. `steps` has a list for each sale.
pub data Names {
  title: Text,
  parties: List<Text>,
  addresses: List<Text>,
  steps: List<List<Text>>,
  reader: PartyId? = none,  // the client, in a client's edition
}

// Two spellings are the same name or address if they have the same key.
pub fn key(name: Str) -> Text { unicode.name_key(unicode.words(name).join(" ")) }

pub fn Names.find_party(self, name: Str) -> PartyId? {
  wanted = key(name)
  @parties.find_where(party => key(party) == wanted)
}
