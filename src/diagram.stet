// Turns a chain into rows of houses and households, with an arrow out of each home that's sold and
// into each that's bought.
import graph { Graph }
import ./chains { Chain }
import ./layout { Arrow }
import ./market { PartyId, SaleId }
import ./plan { Plan }

pub type Figure = house(SaleId) | household(PartyId)

// Houses are in odd rows and households in even ones, unless no household comes first.
pub data Diagram { figures: List<Figure>, rows: List<Size>, arrows: List<Arrow> }

pub fn Diagram.new(plan: Plan, chain: Chain) -> Diagram {
  figures = chain.sales.map(sale => Figure.house(sale))
    + chain.parties.map(party => Figure.household(party))
  var households = Map<PartyId, Size>()
  for at, party in chain.parties { households[party] = chain.sales.size + at }

  var arrows = List<Arrow>()
  for house, id in chain.sales {
    sale = plan.market.sales[id]
    for buyer in sale.buyers { arrows.push(Arrow { from: households[buyer], to: house }) }
    for seller in sale.sellers { arrows.push(Arrow { from: house, to: households[seller] }) }
  }

  Diagram { rows: rows_of(figures, arrows), figures, arrows }
}

// Every arrow points down, apart from those that close a loop.
fn rows_of(figures: [Figure], arrows: [Arrow]) -> List<Size> {
  moves = Graph.from_edges(figures.size, arrows.map(arrow => (Int(arrow.from), Int(arrow.to))))
    else panic("arrows join figures")

  order = moves.postorder(List.filled_by(figures.size, id => id)).reversed()
  var position = List.filled(figures.size, 0)
  for at, id in order { position[id] = at }
  downward = moves.filter_edges((from, edge) => position[from] < position[edge.target])

  var rows = figures.map(figure => if figure is :house(_) { 1 } else { 0 })
  for id in order {
    for next in downward.successors(id) { rows[next] = max(rows[next], rows[id] + 1) }
  }

  // A short branch slides down to where it joins a longer one. A household that goes no further
  // down doesn't hold it back, and is placed afterward.
  is_last: List<Bool> = List.filled_by(figures.size, id => {
    figures[id] is :household(_) and downward.successors(id).is_empty()
  })

  for id in reverse order {
    below = downward.successors(id).filter(next => not is_last[next]).map(next => rows[next])
    if below.min() is some(nearest) { rows[id] = nearest - 1 }
  }

  upward = downward.reversed()
  for id in order {
    if not is_last[id] { continue }
    lowest_sold =
      upward.successors(id).map(house => rows[house]).max() else panic("it sells a home")
    is_looping_back = not moves.successors(id).is_empty()
    rows[id] = if is_looping_back { lowest_sold - 1 } else { lowest_sold + 1 }
  }

  top = rows.min() else panic("a chain has a sale")
  rows.map(row => Size(row - top))
}
