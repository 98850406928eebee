import ./plan { Plan }
import ./samples { Mover, Movers, hangs_on, homes, market_of, moving }

fn chains_of(movers: [Mover]) -> List<Chain> { Plan(market_of(movers), 0, today: 0).chains }

test "a withdrawal stops the party's sales and each that hangs on them" (movers: Movers) {
  chains = chains_of(movers)
  for id, mover in movers {
    own = homes().filter(home => mover.is_in(home))
    stopped = homes().filter(other => own.any(home => hangs_on(movers, other, home)))
    for chain in chains {
      own_here = own.count(home => chain.sales.has(home))
      stopped_here = stopped.count(home => chain.sales.has(home))
      expect (chain.withdrawals.get(id) else Withdrawal { stopped: 0, own: 0 })
        == Withdrawal { stopped: stopped_here, own: own_here }
      expect chain.weak_links().has(id) == (stopped_here != own_here)
    }
  }
}

test "the bottom of a chain is its weakest link, and the top is none" {
  chain = chains_of([moving(2, 3), moving(1, 2), moving(0, 1)])[0]
  expect chain.weak_links() == [2, 1] and chain.weakest_links() == [2]
}

test "in a ring, every link is weak and none is the weakest" {
  chain = chains_of([moving(0, 1), moving(1, 2), moving(2, 0)])[0]
  expect chain.weak_links().sorted() == [0, 1, 2] and chain.weakest_links().is_empty()
}
