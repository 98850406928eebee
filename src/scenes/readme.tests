// Keeps the example in README.md true.
import time
import server/scenarios { run_command, write_file }
import ./tool { set_today, with_tool }

const readme: Str = embed "../../README.md"
const elm: Str = embed "../../examples/elm.txt"

// Whether these lines are the whole of one of the README's indented blocks.
fn is_shown(lines: [Str]) -> Bool {
  block = lines.map(line => if line.is_empty() { "\n" } else { "    {line}\n" }).join("")
  readme.contains(":\n\n{block}\n")
}

test "the README's example runs as shown, before, during and after its dates" with scenarios {
  expect is_shown(elm.lines())

  today = time.Date.parse(each("2027-01-09", "2027-03-12", "2040-01-01")) else panic("it's a date")
  with_tool(() => {
    set_today(today)
    write_file("elm", elm)
    for command in ["report", "chase"] {
      expect is_shown(run_command("{command} elm --from 2027-03-01").stdout.lines())
    }

    write_file("late", elm.replace("due: 2027-03-10", "due: 2027-03-22"))
    expect is_shown(run_command("chase late --from 2027-03-01").stdout.lines()[4..7])
  })
}
