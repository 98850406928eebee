import ./agency { Agency, seed_count }
import ./helpers { plan_of }
import ./listing
import ./samples { Diary, Mover, market_of, moving }
import ./truth { Truth }

test "the sale that's named is the first that would be in conflict a day later" {
  made_up = Agency(each(0..seed_count))
  truth = Truth(made_up)
  plan = plan_of(made_up)
  slack = Slack(plan)
  for chain in plan.chains {
    named = first_conflicts(plan, slack, chain)
    for home in chain.sales {
      for step in 0..plan.market.sales[home].steps.size {
        last_chance =
          truth.missed_chance_of(home, step, []) else truth.limits_of(home, step, [])?.last_chance
        expect named.get((home, step)).map(sale => Int(sale)) == last_chance?.conflict_at
      }
    }
  }
}

// Ann's sale pays for Ash and Birch. Bo sells Ash to buy Cedar, and Cy sells Birch to buy it too.
// The homes are listed backward, and only Elm has a step.
fn named_with(bo_until: Str, birch_buyer_until: Str) -> Text {
  listed = listing.read("""
    property: Cedar\nseller: Di\nbuyer: Bo\nbuyer: Cy
    property: Birch\nseller: Cy\nbuyer: Ann\nbuyer: Ed
    property: Ash\nseller: Bo\nbuyer: Ann
    property: Elm\nseller: Ann\nbuyer: Al\ntodo: Survey
    party: Al\navailable: any day
    party: Ann\navailable: any day\nsell first: yes
    party: Bo\navailable: until {bo_until}\nsell first: yes
    party: Cy\navailable: any day\nsell first: yes
    party: Di\navailable: any day
    party: Ed\navailable: until {birch_buyer_until}
    """)

  plan = Plan(listed.market, 0, today: 0)
  listed.names.addresses[first_conflicts(plan, Slack(plan), plan.chains[0])[(3, 0)]]
}

test "a sale behind a conflict is named only if it would have a conflict of its own" {
  // Birch would still close, too late for Bo to buy Cedar.
  expect named_with("2027-03-10", "2027-03-31") == "Cedar"

  // Neither Ash nor Birch would close, so no date would put Cedar back.
  expect named_with("2027-03-10", "2027-03-10") == "Birch"
}

test "a delay ends in a conflict at the sale whose agreed date it misses" {
  movers: List<Mover> = [moving(0, 1), moving(1, 2), moving(2, 3)]
  plan = Plan(market_of(movers, Diary { agreed: [(1, 1), (2, 2)] }), 0, today: 0)
  slack = Slack(plan)
  named = first_conflicts(plan, slack, plan.chains[0])
  found = plan.chains[0].sales.map(sale => {
    :in_time(limits) =
      slack.timing(sale, plan.market.sales[sale].steps[0]) else panic("no step is late")
    (limits.last_chance, named[(sale, 0)])
  })

  expect found == [(1, 1), (1, 1), (2, 2), (3, 3)]
}
