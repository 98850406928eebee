// Checks the whole of what `chase` prints against what it has to say.
import ./view { View, counted, in_order_of }

// `report` is the same edition's, and gives the order of ties.
pub fn expect_chase(expected: View, output: Str, report: Str) {
  var lines: List<Text> = [
    expected.title,
    "How long each step can slip without delaying its chain, for dates from {expected.day(0)}",
  ]

  for at, chain in expected.chains {
    lines.extend(["", "Chain {at + 1}: {expected.summary(chain)}"])
    homes = in_order_of(report, chain, home => "  {expected.addresses[home]}\n")
    steps = homes.filter(home => not expected.has_fallen(home)).flat_map(home => {
      expected.steps(home).map(todo => (todo.limits?.to_spare, step_lines(expected, home, todo)))
    })

    if steps.is_empty() { lines.push("  No steps to chase") }
    for (_, words) in steps.sorted_by(step => (step.0 is none, step.0 else 0)) { lines.push(words) }
  }

  expect output == lines.join("\n") + "\n"
}

fn step_lines(expected: View, home: Int, todo: view.Todo) -> Text {
  next_line = "\n" + " ".repeat(23)
  left = todo.limits.map(limits => "{counted(limits.to_spare, "day")} to spare")
    else expected.outcome(home)
  var lines = "  {left.pad_end(21)}{expected.addresses[home]}: {todo.text}"
  lines.add("{next_line}{todo.due else "no due date"}")
  if todo.limits is some(limits) {
    lines.add(", needed by {expected.day(limits.needed_by)}")
    if limits.last_chance is some(last) {
      lines.add("{next_line}last chance {expected.day(last.day)}")
      lines.add(", or dates conflict at {expected.addresses[last.conflict_at]}")
    }
  }

  lines
}
