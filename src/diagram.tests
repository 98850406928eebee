import ./samples { Home, Mover, Movers, market_of }

test "each move has its arrow, which joins two rows" (movers: Movers) {
  dated = Plan(market_of(movers), 0, today: 0)
  for chain in dated.chains {
    Diagram { figures, rows, arrows } = Diagram(dated, chain)
    expect arrows.all(arrow => rows[arrow.from] != rows[arrow.to])

    ends = arrows.map(arrow => (figures[arrow.from], figures[arrow.to]))
    for home in chain.sales {
      for id, mover in movers {
        expect ends.count(pair => pair == (:house(home), :household(id)))
          == Int(mover.is_selling(home))
        expect ends.count(pair => pair == (:household(id), :house(home)))
          == Int(mover.is_buying(home))
      }
    }
  }
}

fn row_of(moves: [(Home?, Home?)], figure: Figure) -> Int {
  movers = moves.map(((from, to)) => Mover {
    sells: [from, none],
    buys: [to, none],
    order: :sell_first,
    busy: [none, none],
  })

  dated = Plan(market_of(movers), 0, today: 0)
  diagram = Diagram(dated, dated.chains[0])
  diagram.rows[diagram.figures.find(figure) else panic("it's in the first chain")]
}

test "a short branch joins a long one from the side" {
  moves: List<(Home?, Home?)> = [(0, 1), (1, 3), (2, 3), (2, none)]
  expect [0, 1, 2, 3].map(home => row_of(moves, :house(Size(home)))) == [0, 2, 2, 4]
  expect row_of(moves, :household(3)) == 3
}

test "households that swap homes pass each other between them" {
  moves: List<(Home?, Home?)> = [(0, 1), (1, 0)]
  expect row_of(moves, :household(0)) == 1 and row_of(moves, :household(1)) == 1
}
