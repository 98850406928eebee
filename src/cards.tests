import ./helpers { on, spring }
import ./listing

// The pieces of text on a card, with | between them.
fn words_on(card: Card) -> Text {
  card.drawing.xml()
    .split_text("</text>")
    .filter_map(piece => piece.cut_last('>').1)
    .filter(text => not text.is_blank())
    .join("|")
}

fn spring_plan(start: Str) -> (Plan, Names) {
  listed = listing.read(spring)
  day = on(start)
  (Plan(listed.market, day, today: day), listed.names)
}

test "a house shows its address, its ring, its unfinished steps and its date" {
  (plan, names) = spring_plan("2027-03-01")
  expect words_on(house(plan, names, Slack(plan), plan.chains[0], 1, 2))
    == "18 Tanner&#39;s Row|Must close with 1 other|4|Searches|due Tue 9 Mar 2027|holds up 4 sales|10 days to spare|last chance Fri 19 Mar 2027|Thu 18 Mar 2027|or later"
  expect words_on(house(plan, names, Slack(plan), plan.chains[1], 5, 3))
    == "31 Beacon Hill|Must close with 2 others|Dates conflict"
}

test "a household shows how it moves, and what its withdrawal would stop" {
  (plan, names) = spring_plan("2027-03-01")
  cards = [0, 2, 3, 7].map(
    party => words_on(household(plan, names, plan.chains[0], Size(party), party < 3))
  )
  expect cards == [
    "Noor Haddad|buying only|Weakest link|withdrawal would stop 5 of 5",
    "Priya Shah|must sell first|15 days between homes|Weakest link|withdrawal would stop 5 of 5",
    "Tom Okafor|must move in one day|withdrawal would stop 4 of 5",
    "Fieldgate Homes|selling only",
  ]
}

expect roof_depth(house_width / 2) == 0 and roof_depth(0) == roof_height
