// The steps that have already cost a sale its date.
import server/scenarios { run_command, write_file }
import ./tool { expect_printed, one_sale, with_tool }

const late_offer = """
  property: 1 Ash Road
    seller: Bea
    buyer: Al
    todo: Mortgage offer
    due: 2026-03-23
  property: 2 Birch Road
    seller: Cal
    buyer: Bea
    agreed: 2026-03-20
  property: 3 Cedar Road
    seller: Dee
    buyer: Cal
    agreed: 2026-04-30
  party: Al
    available: any day
  party: Bea
    available: any day
    sell first: yes
  party: Cal
    available: any day
    sell first: no
  party: Dee
    available: any day
  """

test "a step that has already cost a sale its agreed date is too late" with scenarios {
  expect_printed(
    late_offer,
    "chase --from 2026-03-02",
    """
      Linked home sales
      How long each step can slip without delaying its chain, for dates from Mon 2 Mar 2026

      Chain 1: 3 sales, 1 without a date
        Too late             1 Ash Road: Mortgage offer
                             due Mon 23 Mar 2026
                             last chance Fri 20 Mar 2026, or dates conflict at 2 Birch Road

      """,
  )
}

test "a step isn't too late for a sale that falls through" with scenarios {
  expect_printed(
    late_offer,
    "chase --from 2026-03-02 --withdraw Cal",
    """
      Linked home sales
      How long each step can slip without delaying its chain, for dates from Mon 2 Mar 2026

      Chain 1: a withdrawal by Cal would stop 2 of 3 sales
        0 days to spare      1 Ash Road: Mortgage offer
                             due Mon 23 Mar 2026, needed by Mon 23 Mar 2026

      """,
  )
}

const two_late_steps = """
  closed: Saturday, Sunday
  property: 1 Ash Road
    seller: Bea
    buyer: Al
    todo: Survey
    due: 2026-03-13
    todo: Mortgage offer
    due: 2026-03-16
  property: 2 Birch Road
    seller: Cal
    buyer: Bea
    todo: Enquiries
    todo: Searches
    due: 2026-03-30
  property: 3 Cedar Road
    seller: Dee
    buyer: Cal
    todo: Contract
    due: 2026-03-10
  party: Al
    available: 2026-03-02 to 2026-03-14, from 2026-04-06
  party: Bea
    available: any day
    sell first: yes
  party: Cal
    available: until 2026-03-27
    sell first: yes
  party: Dee
    available: 2026-03-02 to 2026-03-12, from 2026-03-10
  """

test "steps that are too late come first, even if their own sales have no date" with scenarios {
  expect_printed(
    two_late_steps,
    "chase --from 2026-03-02",
    """
      Linked home sales
      How long each step can slip without delaying its chain, for dates from Mon 2 Mar 2026

      Chain 1: 3 sales, 2 without a date
        Too late             1 Ash Road: Mortgage offer
                             due Mon 16 Mar 2026
                             last chance Fri 13 Mar 2026, or dates conflict at 2 Birch Road
        Too late             2 Birch Road: Searches
                             due Mon 30 Mar 2026
                             last chance Fri 27 Mar 2026, or dates conflict at 2 Birch Road
        24 days to spare     1 Ash Road: Survey
                             due Fri 13 Mar 2026, needed by Mon 6 Apr 2026
        Dates conflict       2 Birch Road: Enquiries
                             no due date
        Waits on a conflict  3 Cedar Road: Contract
                             due Tue 10 Mar 2026

      """,
  )
}

test "a house says which of its steps are too late, even if it has no date" with scenarios {
  with_tool(() => {
    write_file("listed", two_late_steps)
    svg = run_command("draw listed --from 2026-03-02").stdout
    expect svg.count(">too late<") == 2 and svg.count(" to spare<") == 1
    expect svg.contains(">last chance Fri 13 Mar 2026<")
      and svg.contains(">last chance Fri 27 Mar 2026<")
  })
}

test "a step is too late if it's due after the last working day of the calendar" with scenarios {
  with_tool(() => {
    listed = one_sale.replace("buyer: Bo", "buyer: Bo\ntodo: Survey\ndue: 9999-12-31")
    write_file("listed", "closed: Friday\n{listed}")
    expect run_command("chase listed --from 2027-03-01").stdout.ends_with("""
        Too late             Elm: Survey
                             due Fri 31 Dec 9999
                             last chance Thu 30 Dec 9999, or dates conflict at Elm

      """)
  })
}

test "a client is told which steps are too late, by their kinds" with scenarios {
  expect_printed(
    two_late_steps,
    "chase --from 2026-03-02 --client Bea",
    """
      Your chain, Bea
      How long each step can slip without delaying its chain, for dates from Mon 2 Mar 2026

      Chain 1: 3 sales, 2 without a date
        Too late             Home 1 (your sale): Mortgage
                             due Mon 16 Mar 2026
                             last chance Fri 13 Mar 2026, or dates conflict at Home 2 (your purchase)
        Too late             Home 2 (your purchase): Searches
                             due Mon 30 Mar 2026
                             last chance Fri 27 Mar 2026, or dates conflict at Home 2 (your purchase)
        24 days to spare     Home 1 (your sale): Survey
                             due Fri 13 Mar 2026, needed by Mon 6 Apr 2026
        Dates conflict       Home 2 (your purchase): Enquiries
                             no due date
        Waits on a conflict  Home 3: Contract
                             due Tue 10 Mar 2026

      """,
  )
}
