// What would fall through if a party withdrew.
import server/scenarios { run_command, write_file }
import ../helpers { spring }
import ./tool { refusal, with_tool }

test "--withdraw shows which sales would fall through" with scenarios {
  with_tool(() => {
    write_file("one-word", spring.replace("Tom Okafor", "Tom").replace("Priya Shah", "Priya"))
    printed = run_command("report one-word --from 2027-03-01 --withdraw Tom").stdout
    expect printed.contains(
      "Chain 1: a withdrawal by Tom would stop 4 of 5 sales\n  Wed 3 Mar 2027 "
    )
    expect printed.count("Falls through") == 4 and printed.count("Dates conflict") == 3

    svg = run_command("draw one-word --from 2027-03-01 --withdraw Tom --client Priya").stdout
    expect svg.count(">Falls through<") == 4 and svg.count(">Withdraws<") == 1
    expect svg.contains("a withdrawal by Party 3") and not svg.contains("Tom")
    expect run_command("draw one --withdraw Cy")
      == refusal(2, "there's no 'party: Cy' in the listing")
  })
}
