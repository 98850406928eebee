import ./samples { Mover, Movers, hangs_on, homes, market_of, moving }

fn risks_of(movers: [Mover]) -> Risks { Risks(market_of(movers)) }

test "a step holds up its own sale and each that hangs on it" (movers: Movers) {
  for home, count in risks_of(movers).held_up {
    expect count == homes().count(other => hangs_on(movers, other, home))
  }
}

test "a sale that's reached by two routes is counted once" {
  risks = risks_of([moving(1, 3), moving(2, 3), moving(0, 1), moving(0, 2)])
  expect risks.held_up == [4, 2, 2, 1]
}
