import ./helpers { mistake_in }
import ./market { Wait }

// Ann sells Elm to Bo, and buys Oak from Cy. `about_ann` begins on line 13.
fn with_ann(about_ann: Str) -> Text {
  """
    property: Elm
    seller: Ann
    buyer: Bo
    property: Oak
    seller: Cy
    buyer: ANN
    party: Bo
    available: any day
    party: Cy
    available: any day
    party: Ann
    available: any day
    {about_ann}
    """
}

fn waits_in(text: Str) -> List<Wait> { read(text).market.waits() }

test "who must sell first" {
  oak_waits = Wait { earlier: 0, later: 1 }
  expect waits_in(with_ann("sell first: no")).is_empty()
  expect waits_in(with_ann("sell first: Yes")) == [oak_waits]
  expect waits_in(with_ann("sell first: elm\nsame day: no")) == [oak_waits]
  expect waits_in(with_ann("sell first: yes\nsame day: yes"))
    == [oak_waits, Wait { earlier: 1, later: 0 }]
}

test "someone with two homes may need to sell both, or only one" {
  flat = "property: Flat\nseller: Ann"
  expect waits_in(with_ann("sell first: yes\n{flat}")).map(wait => wait.earlier) == [0, 2]
  expect waits_in(with_ann("sell first: Flat\n{flat}")).map(wait => wait.earlier) == [2]
}

test "buying out a joint owner isn't a move" {
  listing = read("""
    property: Elm
    seller: Ann
    seller: Bo
    buyer: Ann
    party: Ann
    available: any day
    party: Bo
    available: any day
    """)

  expect listing.market.sales[0].parties() == [0, 1, 0]
}

test "a property with no buyer has one step to find one" {
  for todo in ["", "todo: find a buyer, by auction"] {
    listing = read(with_ann("sell first: no\nproperty: Flat\nseller: Ann\n{todo}"))
    expect listing.market.sales[2].steps == [Step { kind: :buyer }]
  }
}

test "an agreed date needs a buyer, who may be listed after it" {
  flat = with_ann("sell first: no\nproperty: Flat\nagreed: 1970-01-08\nseller: Ann")
  expect mistake_in(read, flat) == "15: Flat needs a buyer before a date can be agreed"
  expect read("{flat}\nbuyer: Bo").market.sales.map(sale => sale.agreed) == [none, none, 7]
}

expect kind_of("Survey, booked with Mr Hale") == :survey and kind_of("MORTGAGE") == :mortgage
expect kind_of("Contractor's quote") == :other and kind_of("Chase the survey") == :other

test "a listing that doesn't hang together is refused" {
  for (about_ann, expected) in [
    ("", "11: Ann is selling and buying, so needs 'sell first:' yes or no"),
    ("sell first: Oak", "13: 'Oak' isn't yes, no or a property that Ann is selling"),
    ("sell first: no\nsell first: Elm", "13: 'sell first: no' has to be Ann's only 'sell first:'"),
    ("sell first: no\nsame day: yes", "14: 'same day: yes' needs something to 'sell first:'"),
    ("sell first: yes\nsame day: maybe", "14: 'same day:' has to be yes or no"),
    ("property: ELM", "13: ELM is already listed on line 1"),
    ("party: bo", "13: bo is already listed on line 7"),
    ("property: Ash", "13: Ash needs a 'seller:'"),
    ("property: Ash\nseller: Di", "14: there's no 'party: Di'"),
    ("property: Ash\nseller: Cy\nseller: Cy", "15: Cy is already a seller here"),
    ("sell first: no\nparty: Di", "14: Di isn't a seller or a buyer anywhere"),
    (
      "sell first: no\nparty: Di\nproperty: Ash\nseller: Di",
      "14: Di needs an 'available:', with dates or 'any day'",
    ),
  ] {
    expect mistake_in(read, with_ann(about_ann)) == expected
  }

  expect mistake_in(read, "") == "1: no property is listed"
  expect mistake_in(
    read,
    with_ann("sell first: no").replace("party: Bo", "party: Bo\nsell first: yes"),
  ) == "8: Bo isn't the seller of anything"
}
