// What `draw` makes of the example.
import server/scenarios { run_command, write_file }
import ../helpers { spring }
import ./tool { with_tool }

test "the example's picture has each house, household, date and arrow" with scenarios {
  with_tool(() => {
    svg = run_command("draw spring --from 2027-03-01").stdout
    expect svg.starts_with("<svg ") and svg.ends_with("</svg>\n")
    for words in ["Plot 9, Kestrel Rise", "Ruth Adler", "Tue 30 Mar 2027", "holds up 5 sales"] {
      expect svg.contains(">{words}</text>")
    }

    expect svg.count(">Dates conflict<") == 3 and svg.count(">Weakest link<") == 2

    // One of each kind of line is in the key.
    expect svg.count(`stroke-width="4" stroke-dasharray`) == 8 + 1
    expect svg.count(`stroke-width="2" stroke-dasharray="none"`) == 10 + 1
  })
}

test "a sale that a purchase needn't wait for has a dashed arrow" with scenarios {
  with_tool(() => {
    write_file(
      "loose",
      spring.replace("2027-03-01\n  sell first: yes", "2027-03-01\n  sell first: no"),
    )
    expect run_command("draw loose").stdout.count(`stroke-dasharray="5 5"`) == 1 + 1
  })
}
