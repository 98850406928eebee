// Draws one chain: its heading, its houses and households, and the notes below them.
import markup
import ./arrows { Stroke }
import ./cards { Card }
import ./chains { Chain }
import ./diagram { Diagram, Figure }
import ./layout { Block, Leg, Rect }
import ./market { SaleId }
import ./names { Names }
import ./palette { Tone }
import ./plan { Plan }
import ./slack { Slack }
import ./typeset { Column }
import ./wording

const padding = 24
const least_width = 400

// The ring that each sale is in, if it's in one, as a position in Chain.rings.
type RingOf = Map<SaleId, Int>

pub fn draw(plan: Plan, names: Names, slack: Slack, chain: Chain, number: Int) -> Card {
  scene = scene_of(plan, names, slack, chain)
  width = max(scene.width, least_width)

  var heading = Column(width, :start), notes = Column(width, :start)
  heading.add("Chain {number}", :heading, palette.ink)
  heading.add(wording.chain_text(plan, names, chain), :body, palette.faint_ink)
  for ring in chain.rings {
    notes.add(wording.ring_text(names, ring), :body, palette.ring)
  }

  for conflict in chain.conflicts {
    for at, sentence in wording.conflict_sentences(plan, names, conflict) {
      notes.add(sentence, if at == 0 { :strong } else { :body }, Tone.bad.dark)
    }
  }

  scene_top = padding + heading.height() + padding
  notes_top = scene_top + scene.height + padding
  height = if notes.height() == 0 { notes_top } else { notes_top + notes.height() + padding }
  drawing: Html = """
    <rect width="{width + 2 * padding}" height="{height}" rx="12" fill="{palette.paper}" stroke="{palette.rule}"/>
    {heading.draw(padding, padding)}{scene.at(padding + (width - scene.width) / 2, scene_top)}{notes.draw(padding, notes_top)}
    """

  Card { width: width + 2 * padding, height, drawing }
}

fn scene_of(plan: Plan, names: Names, slack: Slack, chain: Chain) -> Card {
  var ring_of: RingOf = Map()
  for index, ring in chain.rings {
    for sale in ring { ring_of[sale] = index }
  }

  sketch = Diagram(plan, chain)
  weakest = Set.of(chain.weakest_links())
  drawn = sketch.figures.map(figure => match figure {
    :house(sale) => cards.house(
      plan,
      names,
      slack,
      chain,
      sale,
      ring_of.get(sale).map(ring => chain.rings[ring].size) else 1,
    )
    :household(party) => {
      card = cards.household(plan, names, chain, party, weakest.has(party))
      if names.reader == party { cards.highlighted(card) } else { card }
    }
  })

  blocks = List.filled_by(drawn.size, at => Block {
    row: sketch.rows[at],
    width: drawn[at].width,
    height: drawn[at].height,
  })

  placed = layout.arrange(blocks, sketch.arrows)

  var parts = List<Html>()
  for at, card in drawn { parts.push(card.at(placed.rects[at].x, placed.rects[at].y)) }
  for at, arrow in sketch.arrows {
    (from, to) = (sketch.figures[arrow.from], sketch.figures[arrow.to])
    var legs = copy placed.routes[at]
    last = legs.size - 1
    legs[0].from_y = meet(from, placed.rects[arrow.from], legs[0].x, legs[0].from_y)
    legs[last].to_y = meet(to, placed.rects[arrow.to], legs[last].x, legs[last].to_y)
    parts.push(arrows.draw(legs, stroke_of(plan, ring_of, from, to)))
  }

  Card { width: placed.width, height: placed.height, drawing: Html.join(parts) }
}

// An arrow that reaches the top of a house's rectangle goes on down to its sloping roof.
fn meet(figure: Figure, rect: Rect, x: Int, y: Int) -> Int {
  if figure is :house(_) and y == rect.y { y + cards.roof_depth(x - rect.x) } else { y }
}

fn stroke_of(plan: Plan, ring_of: RingOf, from: Figure, to: Figure) -> Stroke {
  if [from, to].any(end => end is :house(sale) and plan.outcome(sale) is :falls_through) {
    return :broken
  }

  match (from, to) {
    (:house(sale), :household(party)) => {
      role = plan.roles[party]
      if plan.market.parties[party].must_sell.has(sale) {
        if shares_ring(ring_of, sale, role.buys) { :ring } else { :move }
      } else if role.buys.any(purchase => purchase != sale) {
        :loose
      } else {
        :move
      }
    }
    (:household(party), :house(purchase)) => {
      if shares_ring(ring_of, purchase, plan.market.parties[party].must_sell) {
        :ring
      } else {
        :move
      }
    }
    else => panic("an arrow joins a house and a household")
  }
}

fn shares_ring(ring_of: RingOf, sale: SaleId, others: [SaleId]) -> Bool {
  ring = ring_of.get(sale) else return false
  others.any(other => other != sale and ring_of.get(other) == ring)
}
