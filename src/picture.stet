// Puts the chains on a page, with a title and a key, and writes it as SVG.
import markup
import ./arrows { Stroke }
import ./cards { Card }
import ./names { Names }
import ./palette { Tone }
import ./panel
import ./plan { Plan }
import ./slack { Slack }
import ./typeset { Column }
import ./wording

const margin = 28
const gutter = 20
const usual_width = 1500  // Chains go side by side while they fit in this.

pub fn svg(plan: Plan, names: Names) -> Text {
  slack = Slack(plan)
  panels = List.filled_by(plan.chains.size, at => {
    panel.draw(plan, names, slack, plan.chains[at], at + 1)
  })

  chains = shelve(panels, usual_width, gutter)

  var heading = Column(chains.width, :start)
  heading.add(names.title, :title, palette.ink)
  heading.add(wording.start_text(plan), :body, palette.faint_ink)
  key = shelve(key_items(plan), chains.width, 4)

  chains_top = margin + heading.height() + gutter
  key_top = chains_top + chains.height + gutter
  (width, height) = (chains.width + 2 * margin, key_top + key.height + margin)
  page: Html = """
    <svg xmlns="http://www.w3.org/2000/svg" width="{width}" height="{height}" viewBox="0 0 {width} {height}" font-family="Helvetica, Arial, sans-serif" role="img">
    <title>{names.title}</title>
    <rect width="{width}" height="{height}" fill="{palette.page}"/>
    {heading.draw(margin, margin)}{chains.at(margin, chains_top)}{key.at(margin, key_top)}</svg>

    """

  page.xml()
}

// Sets cards from left to right, and begins a new shelf when the next would pass `room`.
fn shelve(items: [Card], room: Int, gap: Int) -> Card {
  var parts = List<Html>(), x = 0, y = 0, width = 0, height = 0
  for item in items {
    if x > 0 and x + item.width > room {
      x = 0
      y = height + gap
    }

    parts.push(item.at(x, y))
    width = max(width, x + item.width)
    height = max(height, y + item.height)
    x += item.width + gap
  }

  Card { width, height, drawing: Html.join(parts) }
}

fn key_items(plan: Plan) -> List<Card> {
  has_withdrawal = plan.chains.any(chain => chain.withdrawn is not none)
  strokes = Stroke.all.filter(stroke => has_withdrawal or stroke != :broken)
  var items = strokes.map(stroke => key_item(arrows.sample(stroke), stroke.meaning))
  badge: Html = "<circle cx='16' cy='10' r='8' fill='{Tone.pending.dark}'/>"
  outline: Html = "<rect x='2' y='3' width='28' height='14' rx='7' fill='{palette.paper}' stroke='{Tone.bad.dark}'/>"
  items.push(key_item(badge, "sales that a step holds up, counting its own"))
  items.push(key_item(outline, "a withdrawal here would stop other people's sales"))

  amber: Html = "<rect x='2' y='3' width='28' height='14' rx='3' fill='{Tone.pending.pale}' stroke='{Tone.pending.dark}'/>"
  zero: Html = "<ellipse cx='16' cy='10' rx='4' ry='6' fill='none' stroke='{Tone.bad.dark}' stroke-width='2.5'/>"
  items.push(key_item(amber, "amber date: unsure, so the sale may close later"))
  items.push(key_item(zero, "days to spare before a step delays its chain, in red if 0"))
  items.push(key_item("", "last chance: if the step is any later, a sale loses its date"))
  items
}

fn key_item(symbol: Html, meaning: Str) -> Card {
  text_width = typeset.width_of(meaning, :small)
  var words = Column(text_width, :start)
  words.add(meaning, :small, palette.faint_ink)
  Card { width: 40 + text_width + 16, height: 20, drawing: "{symbol}{words.draw(40, 2)}" }
}
