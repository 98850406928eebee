// Checks a whole report, line by line, against what it has to say.
import ./view { View, in_order_of }

pub fn expect_report(expected: View, output: Str) {
  sections = output.split_text("\n\n").list()
  expect sections[0] == "{expected.title}\n{expected.subtitle()}"
  expect sections.size == 1 + expected.chains.size
  for at, chain in expected.chains {
    shown = sections[at + 1].lines().map(line => line.trim())
    expect shown[0] == "Chain {at + 1}: {expected.summary(chain)}"
    expect shown[1..].join("\n") == chain_lines(expected, chain, sections[at + 1] + "\n").join("\n")
  }
}

fn first_line(expected: View, home: Int) -> Text {
  "{expected.outcome(home).pad_end(21)}{expected.addresses[home]}"
}

fn chain_lines(expected: View, chain: [Int], shown: Str) -> List<Text> {
  truth = expected.truth
  var lines = List<Text>()
  homes = in_order_of(shown, chain, home => "{first_line(expected, home)}\n")
  for home in homes {
    listed = truth.agency.homes[home]
    buyers: Text = if listed.buyers.is_empty() {
      "no buyer yet"
    } else {
      expected.named(listed.buyers)
    }

    mark: Text = if expected.says_or_later(home) { "or later".pad_end(21) } else { "" }
    lines.push(first_line(expected, home))
    lines.push("{mark}{expected.named(listed.sellers)} -> {buyers}")
    if expected.agreement(home) is some(agreed) { lines.push(agreed) }
    for todo in expected.todos(home) {
      lines.push("To do: {todo.text} ({todo.remarks().join(", ")})")
    }
  }

  weak_links =
    in_order_of(shown, expected.weak_links(chain), person => " {expected.names[person]} would stop")
  if not weak_links.is_empty() { lines.push("One withdrawal would break the chain:") }
  for person in weak_links.sorted_by(person => -truth.count_stopped_in(chain, person)) {
    stopped = truth.count_stopped_in(chain, person)
    lines.push("{expected.names[person]} would stop {stopped} of {chain.size} sales")
  }

  lines.append(expected.notes(chain, shown))
  expect homes.map(home => truth.days[home] else Int.max_value()).is_sorted()
  lines
}
