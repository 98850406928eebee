// Overdue steps, and the dates that say "or later".
import server/scenarios { run_command }
import ./tool { expect_printed, march, set_today, with_tool }

test "a step whose date has passed is overdue" with scenarios {
  with_tool(() => {
    set_today(march(4))
    expect run_command("report spring --from 2027-03-04").stdout
      .contains("Noor's bank (overdue since Wed 3 Mar 2027, holds up 5 sales)")
  })
}

test "a step that isn't due yet isn't overdue, however late the sales begin" with scenarios {
  with_tool(() => {
    set_today(march(1))
    expect run_command("report spring --from 2027-04-01").stdout
      .contains("Noor's bank (due Wed 3 Mar 2027, holds up 5 sales)")
  })
}

test "a date that hangs on an unsold home, or an overdue or undated step, says 'or later'"
    with scenarios {
  listed = """
    property: 1 Ash Road
      seller: Bea
    property: 2 Birch Road
      seller: Cal
      buyer: Bea
      todo: Searches
      due: 2026-04-07
    property: 3 Cedar Road
      seller: Ed
      buyer: Dee
      todo: Mortgage offer
      due: 2026-03-02
    property: 4 Damson Road
      seller: Fay
      buyer: Ed
      todo: Survey
      due: 2026-02-20
    property: 5 Elm Road
      seller: Hal
      buyer: Gus
      todo: Enquiries
    property: 6 Fir Road
      seller: Ida
      buyer: Hal
      todo: Contract
      due: 2026-03-10
    party: Bea
      available: any day
      sell first: yes
    party: Cal
      available: any day
    party: Dee
      available: any day
    party: Ed
      available: any day
      sell first: yes
    party: Fay
      available: any day
    party: Gus
      available: any day
    party: Hal
      available: any day
      sell first: no
    party: Ida
      available: any day
    """

  expect_printed(
    listed,
    "report --from 2026-03-02",
    """
      Linked home sales
      Earliest workable dates from Mon 2 Mar 2026, if every step is finished in time

      Chain 1: 2 sales, not before Tue 7 Apr 2026
        Mon 2 Mar 2026       1 Ash Road
        or later             Bea -> no buyer yet
                             To do: Find a buyer (holds up 2 sales)
        Tue 7 Apr 2026       2 Birch Road
        or later             Cal -> Bea
                             To do: Searches (due Tue 7 Apr 2026, holds up 1 sale)

      Chain 2: 2 sales, not before Mon 2 Mar 2026
        Mon 2 Mar 2026       3 Cedar Road
                             Ed -> Dee
                             To do: Mortgage offer (due Mon 2 Mar 2026, holds up 2 sales)
        Mon 2 Mar 2026       4 Damson Road
        or later             Fay -> Ed
                             To do: Survey (overdue since Fri 20 Feb 2026, holds up 1 sale)
        One withdrawal would break the chain:
          Dee would stop 2 of 2 sales

      Chain 3: 2 sales, not before Tue 10 Mar 2026
        Mon 2 Mar 2026       5 Elm Road
        or later             Hal -> Gus
                             To do: Enquiries (holds up 1 sale)
        Tue 10 Mar 2026      6 Fir Road
                             Ida -> Hal
                             To do: Contract (due Tue 10 Mar 2026, holds up 1 sale)

      """,
  )
}
