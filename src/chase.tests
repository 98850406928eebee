// Checks the whole of what `chase` prints against what it has to say.
import ./view { Timing, View, counted, in_order_of }

// `report` is the same edition's, and gives the order of ties.
pub fn expect_chase(expected: View, output: Str, report: Str) {
  var lines: List<Text> = [
    expected.title,
    "How long each step can slip without delaying its chain, for dates from {expected.day(0)}",
  ]

  for at, chain in expected.chains {
    lines.extend(["", "Chain {at + 1}: {expected.summary(chain)}"])
    homes = in_order_of(report, chain, home => "  {expected.addresses[home]}\n")
    steps = homes.filter(home => not expected.has_fallen(home)).flat_map(home => {
      expected.steps(home).map(todo => (urgency(todo.timing), step_lines(expected, home, todo)))
    })

    if steps.is_empty() { lines.push("  No steps to chase") }
    for (_, words) in steps.sorted_by(step => step.0) { lines.push(words) }
  }

  expect output == lines.join("\n") + "\n"
}

fn urgency(timing: Timing) -> (Int, Int) {
  match timing {
    :too_late(_) => (0, 0)
    :in_time(limits) => (1, limits.to_spare)
    :no_limits => (2, 0)
  }
}

fn step_lines(expected: View, home: Int, todo: view.Todo) -> Text {
  next_line = "\n" + " ".repeat(23)
  left: Text = match todo.timing {
    :too_late(_) => "Too late"
    :in_time(limits) => "{counted(limits.to_spare, "day")} to spare"
    :no_limits => expected.outcome(home)
  }

  var lines = "  {left.pad_end(21)}{expected.addresses[home]}: {todo.text}"
  lines.add("{next_line}{todo.due else "no due date"}")
  if todo.timing is :in_time(limits) { lines.add(", needed by {expected.day(limits.needed_by)}") }
  if todo.timing.last_chance() is some(last) {
    lines.add("{next_line}last chance {expected.day(last.day)}")
    lines.add(", or dates conflict at {expected.addresses[last.conflict_at]}")
  }

  lines
}
