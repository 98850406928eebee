// Tests the command's options and exit codes. The tests of each feature are in scenes/.
import server/scenarios { CommandResult, move_clock, read_file, run_command, write_file }
import ./scenes/tool { march, one_sale, refusal, set_today, spring_report, with_tool }

test "the example's report is printed or saved" with scenarios {
  with_tool(() => {
    expect run_command("report spring --from 2027-03-01") == CommandResult { stdout: spring_report }
    expect run_command("report spring --from 2027-03-01 --out saved") == CommandResult {}
    expect read_file("saved") == spring_report
  })
}

test "a second withdrawal or client is refused, and doesn't replace the first" with scenarios {
  option = each("--withdraw", "--client")
  with_tool(() => {
    expect run_command("report spring {option} 'Tom Okafor' {option} 'Ruth Adler'")
      == refusal(2, "{option} was given twice (see --help)")
  })
}

test "dates begin today unless --from says otherwise" with scenarios {
  with_tool(() => {
    now = calendar.day_text(time.date(Clock.now()).day_number())
    expect run_command("report one").stdout.contains("1 sale, complete by {now}\n")
  })
}

test "with no time zone, --from is needed, and a step is overdue once it is everywhere"
    with scenarios {
  with_tool(() => {
    set_today(march(3))
    expect run_command("TZ=Nowhere report spring").exit_code == 2
    move_clock(23h)
    expect run_command("TZ=Nowhere report spring --from 2027-04-01").stdout
      .contains("(due Wed 3 Mar")
    move_clock(2h)
    expect run_command("TZ=Nowhere report spring --from 2027-04-01").stdout
      .contains("(overdue since Wed 3 Mar")
  })
}

test "each way to fail has its exit code" with scenarios {
  command = each("report", "chase")
  with_tool(() => {
    write_file("bad", "property: Elm\nseller: Ann")
    expect run_command("{command} bad") == refusal(1, "line 2: there's no 'party: Ann'")
    expect run_command("{command} gone") == refusal(2, `"gone": no such file or folder`)
    expect run_command("{command} one -o one") == refusal(2, "--out would overwrite the listing")
    expect read_file("one") == one_sale
    expect run_command("{command} one --from March").exit_code == 2
    expect run_command("{command} one -o gone/saved")
      == refusal(3, `"gone/saved": no such file or folder`)
  })
}
