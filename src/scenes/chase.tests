// The limits that `chase` gives the steps that are in time, and their order.
import server/scenarios { CommandResult, read_file, run_command, write_file }
import ./tool { expect_printed, march, one_sale, set_today, with_tool }

test "the step with the fewest days to spare comes first" with scenarios {
  listed = """
    title: Hill Street office
    closed: Saturday, Sunday
    property: 1 Ash Road
      seller: Bea
      buyer: Al
      todo: Mortgage offer
      due: 2026-03-10
    property: 2 Birch Road
      seller: Cal
      buyer: Bea
      todo: Searches
      due: 2026-04-07
      todo: Enquiries
    property: 3 Cedar Road
      seller: Dee
      buyer: Cal
      todo: Survey
      due: 2026-02-20
    property: 4 Damson Road
      seller: Ed
      buyer: Dee
      todo: Probate
      due: 2026-05-20
    property: 5 Elm Road
      seller: Fay
    party: Al
      available: any day
    party: Bea
      available: any day
      sell first: yes
    party: Cal
      available: any day
      sell first: yes
    party: Dee
      available: any day
      sell first: yes
    party: Ed
      available: any day
    party: Fay
      available: any day
    """

  expect_printed(
    listed,
    "chase --from 2026-03-02",
    """
      Hill Street office
      How long each step can slip without delaying its chain, for dates from Mon 2 Mar 2026

      Chain 1: 4 sales, not before Wed 20 May 2026
        0 days to spare      4 Damson Road: Probate
                             due Wed 20 May 2026, needed by Wed 20 May 2026
        43 days to spare     2 Birch Road: Searches
                             due Tue 7 Apr 2026, needed by Wed 20 May 2026
        71 days to spare     1 Ash Road: Mortgage offer
                             due Tue 10 Mar 2026, needed by Wed 20 May 2026
        79 days to spare     2 Birch Road: Enquiries
                             no due date, needed by Wed 20 May 2026
        79 days to spare     3 Cedar Road: Survey
                             overdue since Fri 20 Feb 2026, needed by Wed 20 May 2026

      Chain 2: 1 sale, not before Mon 2 Mar 2026
        0 days to spare      5 Elm Road: Find a buyer
                             no due date, needed by Mon 2 Mar 2026

      """,
  )
}

test "a gap in someone's dates brings a last chance forward" with scenarios {
  listed = """
    closed: Saturday, Sunday
    property: 1 Ash Road
      seller: Bea
      buyer: Al
      todo: Mortgage offer
      due: 2026-03-12
    property: 2 Birch Road
      seller: Cal
      buyer: Bea
      todo: Searches
      due: 2026-03-05
    property: 3 Cedar Road
      seller: Dee
      buyer: Cal
      todo: Repairs
      due: 2026-03-28
    party: Al
      available: any day
    party: Bea
      available: until 2026-03-15, from 2026-05-01
      sell first: yes
    party: Cal
      available: any day
      sell first: yes
    party: Dee
      available: until 2026-04-19
    """

  expect_printed(
    listed,
    "chase --from 2026-03-02",
    """
      Linked home sales
      How long each step can slip without delaying its chain, for dates from Mon 2 Mar 2026

      Chain 1: 3 sales, complete by Mon 30 Mar 2026
        1 day to spare       1 Ash Road: Mortgage offer
                             due Thu 12 Mar 2026, needed by Fri 13 Mar 2026
                             last chance Fri 13 Mar 2026, or dates conflict at 3 Cedar Road
        2 days to spare      3 Cedar Road: Repairs
                             due Sat 28 Mar 2026, needed by Mon 30 Mar 2026
                             last chance Fri 17 Apr 2026, or dates conflict at 3 Cedar Road
        8 days to spare      2 Birch Road: Searches
                             due Thu 5 Mar 2026, needed by Fri 13 Mar 2026
                             last chance Fri 13 Mar 2026, or dates conflict at 3 Cedar Road

      """,
  )
}

test "a sale without a date limits no step that's in time, and its own come last" with scenarios {
  listed = """
    property: 1 Ash Road
      seller: Bea
      buyer: Al
      todo: Mortgage offer
      due: 2026-03-04
      todo: Deposit
      due: 2026-03-10
    property: 2 Birch Road
      seller: Cal
      buyer: Bea
      todo: Searches
      due: 2026-03-03
    property: 3 Cedar Road
      seller: Dee
      buyer: Cal
      todo: Contract
    property: 4 Damson Road
      seller: Ed
      buyer: Fay
    party: Al
      available: any day
    party: Bea
      available: any day
      sell first: yes
    party: Cal
      available: until 2026-03-06
      sell first: yes
    party: Dee
      available: any day
    party: Ed
      available: any day
    party: Fay
      available: any day
    """

  expect_printed(
    listed,
    "chase --from 2026-03-02",
    """
      Linked home sales
      How long each step can slip without delaying its chain, for dates from Mon 2 Mar 2026

      Chain 1: 3 sales, 2 without a date
        Too late             1 Ash Road: Deposit
                             due Tue 10 Mar 2026
                             last chance Fri 6 Mar 2026, or dates conflict at 2 Birch Road
        6 days to spare      1 Ash Road: Mortgage offer
                             due Wed 4 Mar 2026, needed by Tue 10 Mar 2026
        Dates conflict       2 Birch Road: Searches
                             due Tue 3 Mar 2026
        Waits on a conflict  3 Cedar Road: Contract
                             no due date

      Chain 2: 1 sale, complete by Mon 2 Mar 2026
        No steps to chase

      """,
  )
}

const joint_purchase = """
  closed: Saturday, Sunday
  property: 7 Orchard Close
    seller: Helen
    buyer: Priya
    buyer: Tom
    todo: Survey
    due: 2026-03-10
  property: Flat 4, Canal Wharf
    seller: Priya
    buyer: Noor
    todo: Mortgage offer from Noor's bank
    due: 2026-03-03
  property: 18 Tanner's Row
    seller: Tom
    buyer: Lin
    todo: Searches
    due: 2026-03-10
  property: 2 Mill Cottages
    seller: Crane
    buyer: Helen
    todo: Probate for Mrs Crane
    due: 2026-04-14
  party: Noor
    available: any day
  party: Lin
    available: until 2026-03-22
  party: Priya
    available: any day
    sell first: yes
  party: Tom
    available: any day
    sell first: yes
    same day: yes
  party: Helen
    available: any day
    sell first: yes
  party: Crane
    available: any day
  """

test "the steps of a ring share their limits" with scenarios {
  expect_printed(
    joint_purchase,
    "chase --from 2026-03-02",
    """
      Linked home sales
      How long each step can slip without delaying its chain, for dates from Mon 2 Mar 2026

      Chain 1: 4 sales, complete by Tue 14 Apr 2026
        0 days to spare      2 Mill Cottages: Probate for Mrs Crane
                             due Tue 14 Apr 2026, needed by Tue 14 Apr 2026
        10 days to spare     7 Orchard Close: Survey
                             due Tue 10 Mar 2026, needed by Fri 20 Mar 2026
                             last chance Fri 20 Mar 2026, or dates conflict at 7 Orchard Close
        10 days to spare     18 Tanner's Row: Searches
                             due Tue 10 Mar 2026, needed by Fri 20 Mar 2026
                             last chance Fri 20 Mar 2026, or dates conflict at 7 Orchard Close
        17 days to spare     Flat 4, Canal Wharf: Mortgage offer from Noor's bank
                             due Tue 3 Mar 2026, needed by Fri 20 Mar 2026
                             last chance Fri 20 Mar 2026, or dates conflict at 7 Orchard Close

      """,
  )
}

test "a client's steps to chase have aliases and kinds" with scenarios {
  expect_printed(
    joint_purchase,
    "chase --from 2026-03-02 --client Priya",
    """
      Your chain, Priya
      How long each step can slip without delaying its chain, for dates from Mon 2 Mar 2026

      Chain 1: 4 sales, complete by Tue 14 Apr 2026
        0 days to spare      Home 4: Other step
                             due Tue 14 Apr 2026, needed by Tue 14 Apr 2026
        10 days to spare     Home 2 (your purchase): Survey
                             due Tue 10 Mar 2026, needed by Fri 20 Mar 2026
                             last chance Fri 20 Mar 2026, or dates conflict at Home 2 (your purchase)
        10 days to spare     Home 3: Searches
                             due Tue 10 Mar 2026, needed by Fri 20 Mar 2026
                             last chance Fri 20 Mar 2026, or dates conflict at Home 2 (your purchase)
        17 days to spare     Home 1 (your sale): Mortgage
                             due Tue 3 Mar 2026, needed by Fri 20 Mar 2026
                             last chance Fri 20 Mar 2026, or dates conflict at Home 2 (your purchase)

      """,
  )
}

const closed_on_fridays = """
  closed: Friday, Saturday, Sunday
  property: 1 Ash Road
    seller: Ann
    buyer: Bo
    todo: Survey
    due: 2026-03-04
    todo: Searches
    due: 2026-03-11
  property: Plot 1
    seller: Fieldgate
    buyer: Ann
    todo: Roof
    due: 2026-04-20
  property: 2 Birch Road
    seller: Cy
    buyer: Di
    todo: Mortgage offer
    due: 2026-05-12
  property: Plot 2
    seller: Fieldgate
    buyer: Cy
    todo: Kitchen
    due: 2026-03-19
  party: Bo
    available: any day
  party: Ann
    available: any day
    sell first: yes
  party: Fieldgate
    available: until 2026-04-30
  party: Cy
    available: any day
    sell first: no
  party: Di
    available: any day
  """

test "each of a builder's chains has its own end" with scenarios {
  expect_printed(
    closed_on_fridays,
    "chase --from 2026-03-02",
    """
      Linked home sales
      How long each step can slip without delaying its chain, for dates from Mon 2 Mar 2026

      Chain 1: 2 sales, complete by Mon 20 Apr 2026
        0 days to spare      Plot 1: Roof
                             due Mon 20 Apr 2026, needed by Mon 20 Apr 2026
                             last chance Thu 30 Apr 2026, or dates conflict at Plot 1
        40 days to spare     1 Ash Road: Searches
                             due Wed 11 Mar 2026, needed by Mon 20 Apr 2026
                             last chance Thu 30 Apr 2026, or dates conflict at Plot 1
        47 days to spare     1 Ash Road: Survey
                             due Wed 4 Mar 2026, needed by Mon 20 Apr 2026
                             last chance Thu 30 Apr 2026, or dates conflict at Plot 1

      Chain 2: 2 sales, complete by Tue 12 May 2026
        0 days to spare      2 Birch Road: Mortgage offer
                             due Tue 12 May 2026, needed by Tue 12 May 2026
        42 days to spare     Plot 2: Kitchen
                             due Thu 19 Mar 2026, needed by Thu 30 Apr 2026
                             last chance Thu 30 Apr 2026, or dates conflict at Plot 2

      """,
  )
}

test "the survivors of a withdrawal have their steps listed" with scenarios {
  expect_printed(
    closed_on_fridays,
    "chase --from 2026-03-02 --withdraw Fieldgate",
    """
      Linked home sales
      How long each step can slip without delaying its chain, for dates from Mon 2 Mar 2026

      Chain 1: a withdrawal by Fieldgate would stop 1 of 2 sales
        0 days to spare      1 Ash Road: Searches
                             due Wed 11 Mar 2026, needed by Wed 11 Mar 2026
        7 days to spare      1 Ash Road: Survey
                             due Wed 4 Mar 2026, needed by Wed 11 Mar 2026

      Chain 2: a withdrawal by Fieldgate would stop 1 of 2 sales
        0 days to spare      2 Birch Road: Mortgage offer
                             due Tue 12 May 2026, needed by Tue 12 May 2026

      """,
  )
}

// Returns what `chase` says of a survey at Elm, on 1 March 2027.
fn chased_survey(due: Str, options: Str) -> Text {
  set_today(march(1))
  write_file("listed", one_sale.replace("buyer: Bo", "buyer: Bo\ntodo: Survey\n{due}"))
  run_command("chase listed {options}").stdout.lines()[4].trim()
}

test "a step that's overdue or has no due date counts from today, however late --from is"
    with scenarios {
  with_tool(() => {
    for due in ["", "due: 2027-02-01", "due: 2027-03-01"] {
      expect chased_survey(due, "--from 2027-03-11") == "10 days to spare     Elm: Survey"
      expect chased_survey(due, "") == "0 days to spare      Elm: Survey"
    }

    expect chased_survey("due: 2027-03-04", "--from 2027-03-11")
      == "7 days to spare      Elm: Survey"
    expect chased_survey("", "--from 9999-12-31") == "2,912,018 days to spare Elm: Survey"
  })
}

test "a step to chase can't send commands to the terminal" with scenarios {
  with_tool(() => {
    write_file("odd", one_sale.replace("buyer: Bo", "buyer: Bo\ntodo: A\u{1b}[2J"))
    expect run_command("chase odd --out saved") == CommandResult {}
    expect read_file("saved") is some(saved) and saved.contains("[2J") and not saved.has('\u{1b}')
  })
}
