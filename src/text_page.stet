// Lays out the plain text that `report` and `chase` print.
import printf
import ./chains { Chain }
import ./names { Names }
import ./plan { Plan }
import ./wording

// The title and a subtitle, and then each chain's heading and body.
pub fn lines(
  plan: Plan,
  names: Names,
  subtitle: Str,
  body_of: fn(Chain) -> List<Text>,
) -> List<Text> {
  claim every chain in plan.chains, line in body_of(chain) { result.has(line) }

  var page: List<Text> = [names.title, subtitle]
  for index, chain in plan.chains {
    page.extend(["", "Chain {index + 1}: {wording.chain_text(plan, names, chain)}"])
    page.append(body_of(chain))
  }

  page
}

const left_width = 20

// A line in two columns. A left one that overflows still has a space after it.
pub fn row(left: Str, right: Str) -> Text { "  {left.pad_end(left_width)} {right}" }

// Joins the lines, with nothing in them that a terminal would take as a command.
pub fn printable(page: [Text]) -> Text {
  page.map(line => "{printf.replace_control_chars(line)}\n").join("")
}
