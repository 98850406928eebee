// Draws the arrows that households move along.
import markup
import ./layout { Leg }
import ./palette { Tone }

pub table Stroke | color: Str    | width: Int | dashes: Str | meaning: Str {
  move           | palette.ink   | 2          | "none"      | "a household moves out, or in"
  ring           | palette.ring  | 4          | "none"      | "ties sales that must close together"
  loose          | palette.ink   | 2          | "5 5"       | "the purchase needn't wait for this sale"
  broken         | Tone.bad.dark | 2          | "2 4"       | "a move that would be called off"
}

const head_length = 12

// `legs` run from the arrow's tail to its tip.
pub fn draw(legs: [Leg], stroke: Stroke) -> Html {
  require legs.size >= 2

  tip = legs[legs.size - 1]
  direction = (tip.to_y - legs[0].from_y).sign()
  neck = tip.to_y - direction * head_length
  var path = "M{legs[0].x} {legs[0].from_y}V{legs[0].to_y}"
  for at in 1..legs.size {
    (before, leg) = (legs[at - 1], legs[at])

    // The line straightens out before the head, and stops there so as not to blunt it.
    from_y = if (leg.from_y - neck) * direction > 0 { neck } else { leg.from_y }
    to_y = if at == legs.size - 1 { neck } else { leg.to_y }
    bend = (before.to_y + from_y) / 2
    path.add("C{before.x} {bend} {leg.x} {bend} {leg.x} {from_y}V{to_y}")
  }

  spread = 4 + stroke.width
  head: Html = "<path d='M{tip.x - spread} {neck}H{tip.x + spread}L{tip.x} {tip.to_y}Z' fill='{stroke.color}'/>"
  "{line(path, stroke)}{head}\n"
}

// A short piece of line, for the key.
pub fn sample(stroke: Stroke) -> Html { line("M2 10H30", stroke) }

fn line(path: Str, stroke: Stroke) -> Html {
  """
    <path d="{path}" fill="none" stroke="{stroke.color}" stroke-width="{stroke.width}" stroke-dasharray="{stroke.dashes}"/>
    """
}

test "the head points the way that the arrow goes" {
  (top, bottom) = (Leg { x: 10, from_y: 0, to_y: 0 }, Leg { x: 50, from_y: 100, to_y: 100 })
  expect draw([top, bottom], :move).xml().contains("M44 88H56L50 100Z")
  expect draw([bottom, top], :move).xml().contains("M4 12H16L10 0Z")
}
