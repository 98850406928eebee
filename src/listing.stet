// Turns an agent's file into a Market and its Names, and refuses one that doesn't hang together.
import ./entries { Field, Household, Property, Todo }
import ./market { Market, Party, PartyId, Sale, SaleId, Step, StepKind }
import ./names { Names, key }

pub data Listing { market: Market, names: Names }

pub fn read(text: Str) -> Listing {
  listed = entries.read(text)
  if listed.properties.is_empty() {
    fail entries.Mistake { line: 1, message: "no property is listed" }
  }

  sale_ids = number_by_name(listed.properties.map(property => property.address))
  party_ids = number_by_name(listed.households.map(household => household.name))

  var sales = List<Sale>()
  for property in listed.properties { sales.push(sale_of(property, party_ids)) }

  var parties = List<Party>()
  for id, role in market.roles_of(listed.households.size, sales) {
    parties.push(party_of(listed.households[id], role, sale_ids))
  }

  Listing {
    market: Market { parties, sales, closures: listed.closures },
    names: Names {
      title: listed.title else "Linked home sales",
      parties: listed.households.map(household => household.name.value),
      addresses: listed.properties.map(property => property.address.value),
      steps: listed.properties.map(property => todos_of(property).map(todo => todo.text)),
    },
  }
}

fn number_by_name(fields: [Field]) -> Map<Text, Size> {
  var ids = Map<Text, Size>()
  for id, field in fields {
    if ids.get(key(field.value)) is some(first) {
      fail field.mistake("{field.value} is already listed on line {fields[first].line}")
    }

    ids[key(field.value)] = id
  }

  ids
}

fn sale_of(property: Property, party_ids: Map<Text, PartyId>) -> Sale {
  if property.sellers.is_empty() {
    fail property.address.mistake("{property.address.value} needs a 'seller:'")
  }

  sellers = find_parties(property.sellers, party_ids)
  if property.agreed is some(agreed) and property.buyers.is_empty() {
    fail agreed.field.mistake("{property.address.value} needs a buyer before a date can be agreed")
  }

  Sale {
    sellers,
    buyers: find_parties(property.buyers, party_ids),
    steps: todos_of(property).map(todo => Step { kind: kind_of(todo.text), due: todo.due }),
    agreed: property.agreed?.day,
  }
}

fn find_parties(fields: [Field], party_ids: Map<Text, PartyId>) -> List<PartyId> {
  var found = List<PartyId>()
  for field in fields {
    id = party_ids.get(key(field.value))
      else fail field.mistake("there's no 'party: {field.value}'")
    if found.has(id) {
      fail field.mistake("{field.value} is already a {field.key} here")
    }

    found.push(id)
  }

  found
}

// A property without a buyer has a step to find one, whether or not the agent wrote it down.
fn todos_of(property: Property) -> List<Todo> {
  var todos = property.todos
  if property.buyers.is_empty() and not todos.any(todo => kind_of(todo.text) is :buyer) {
    todos.insert(0, Todo { text: StepKind.buyer.title })
  }

  todos
}

// A step is of the kind whose title it begins with, as "Survey, booked with Mr Hale" is a survey.
fn kind_of(text: Str) -> StepKind {
  words = text.lower_ascii()
  for kind in StepKind.all {
    rest = words.strip_prefix(kind.title.lower_ascii()) else continue
    if not (rest.get(0) is some(next) and next.is_letter()) { return kind }
  }

  :other
}

fn party_of(household: Household, role: market.Role, sale_ids: Map<Text, SaleId>) -> Party {
  name = household.name
  if role.sales().is_empty() {
    fail name.mistake("{name.value} isn't a seller or a buyer anywhere")
  }

  if household.available.is_empty() {
    fail name.mistake("{name.value} needs an 'available:', with dates or 'any day'")
  }

  // There's no default, since a wrong guess could date a purchase before the sale that pays for it.
  if role.is_moving() and household.sell_first.is_empty() {
    fail name.mistake("{name.value} is selling and buying, so needs 'sell first:' yes or no")
  }

  must_sell = must_sell_of(household, role.sells, sale_ids)
  var same_day = false
  if household.same_day is some(field) {
    same_day = answer(field) else fail field.mistake("'same day:' has to be yes or no")
    if same_day and must_sell.is_empty() {
      fail field.mistake("'same day: yes' needs something to 'sell first:'")
    }
  }

  Party { available: household.available.map(period => period.span), must_sell, same_day }
}

fn must_sell_of(
  household: Household,
  sells: [SaleId],
  sale_ids: Map<Text, SaleId>,
) -> List<SaleId> {
  name = household.name.value
  var must_sell = List<SaleId>()
  for field in household.sell_first {
    if answer(field) is some(is_yes) {
      if household.sell_first.size > 1 {
        fail field.mistake("'sell first: {field.value}' has to be {name}'s only 'sell first:'")
      }

      if is_yes and sells.is_empty() { fail field.mistake("{name} isn't the seller of anything") }
      if is_yes { must_sell.extend(sells) }
    } else if sale_ids.get(key(field.value)) is some(sale) and sells.has(sale) {
      must_sell.push_unique(sale)
    } else {
      fail field.mistake("'{field.value}' isn't yes, no or a property that {name} is selling")
    }
  }

  must_sell
}

fn answer(field: Field) -> Bool? {
  match field.value.lower_ascii() {
    "yes" => true
    "no" => false
    else => none
  }
}
