import ./market { roles_of }
import ./samples { Mover, Movers, hangs_on, homes, market_of }

fn risks_of(movers: [Mover]) -> Risks {
  sample = market_of(movers)
  Risks(sample, roles_of(movers.size, sample.sales))
}

test "a step holds up its own sale and each that hangs on it" (movers: Movers) {
  for home, count in risks_of(movers).held_up {
    expect count == homes().count(other => hangs_on(movers, other, home))
  }
}

test "a withdrawal stops the party's sales and each that hangs on them" (movers: Movers) {
  risks = risks_of(movers)
  for id, mover in movers {
    own = homes().filter(home => mover.is_in(home))
    stopped = homes().filter(other => own.any(home => hangs_on(movers, other, home)))
    expect risks.withdrawals[id] == Withdrawal { stopped: stopped.size, own: own.size }
    expect risks.weak_links([id]).has(id) == (stopped != own)
  }
}

fn moving(from: samples.Home, to: samples.Home) -> Mover {
  Mover { sells: [from, none], buys: [to, none], order: :sell_first, busy: [none, none] }
}

test "a sale that's reached by two routes is counted once" {
  risks = risks_of([moving(1, 3), moving(2, 3), moving(0, 1), moving(0, 2)])
  expect risks.held_up == [4, 2, 2, 1]
}

test "the bottom of a chain is its weakest link, and the top is none" {
  risks = risks_of([moving(2, 3), moving(1, 2), moving(0, 1)])
  expect risks.weak_links([0, 1, 2]) == [2, 1] and risks.weakest_links([0, 1, 2]) == [2]
}

test "in a ring, every link is weak and none is the weakest" {
  risks = risks_of([moving(0, 1), moving(1, 2), moving(2, 0)])
  expect risks.weak_links([0, 1, 2]) == [0, 1, 2] and risks.weakest_links([0, 1, 2]).is_empty()
}
