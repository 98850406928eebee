// A client's edition, in which everyone else and every home has an alias.
import server/scenarios { run_command }
import ./tool { expect_printed, refusal, with_tool }

test "--client takes a party's name in any case, and never falls back to the full edition"
    with scenarios {
  with_tool(() => {
    printed = run_command("report one --client ANN").stdout
    expect printed.contains("Ann (you) -> Party 1") and not printed.contains("Bo")
    expect run_command("draw one --client An")
      == refusal(2, "there's no 'party: An' in the listing")
  })
}

test "a client's sale and her buyer get aliases, however either is spelled" with scenarios {
  (spelled, buyer) = each(("AYŞE YILMAZ", "Ayşe Yılmaz"), ("Pat O’Brien", "Pat O'Brien"))
  listed = """
    property: 12 Elm Road (sold to {spelled})
      seller: Ann
      buyer: {buyer}
    party: Ann
      available: any day
    party: {buyer}
      available: any day
    """

  expect_printed(
    listed,
    "report --from 2026-03-02 --client Ann",
    """
      Your chain, Ann
      Earliest workable dates from Mon 2 Mar 2026, if every step is finished in time

      Chain 1: 1 sale, complete by Mon 2 Mar 2026
        Mon 2 Mar 2026       Home 1 (your sale)
                             Ann (you) -> Party 1

      """,
  )
}

test "a client's sale gets an alias in place of its whole line, with any note" with scenarios {
  listed = """
    property: 12 Elm Road # chase Bo
      seller: Ann Shah
      buyer: Bo Larsen
    party: Ann Shah
      available: any day
    party: Bo Larsen
      available: any day
    """

  expect_printed(
    listed,
    "report --from 2027-03-01 --client 'Ann Shah'",
    """
      Your chain, Ann Shah
      Earliest workable dates from Mon 1 Mar 2027, if every step is finished in time

      Chain 1: 1 sale, complete by Mon 1 Mar 2027
        Mon 1 Mar 2027       Home 1 (your sale)
                             Ann Shah (you) -> Party 1

      """,
  )
}

test "a client's sales and purchase are numbered by date, and another chain is left out"
    with scenarios {
  listed = """
    property: Flat 2, 3 Oak Lane
      seller: Ann Shah
      buyer: Bo Larsen
    property: 13 Oak Lane
      seller: Ann Shah
      buyer: Di Patel
      todo: Survey
      due: 2027-03-02
    property: 5 Ash Road (FAY  WONG's keys)
      seller: Ann Shah
      buyer: Ed Hill
      todo: Searches
      due: 2027-03-03
    property: 3 Oak Lane
      seller: Cy Moore
      buyer: Ann Shah
      todo: Contract
      due: 2027-03-04
    property: 9 Yew Close
      seller: Fay Wong
      buyer: Gus Reid
    party: Ann Shah
      available: any day
      sell first: no
    party: Bo Larsen
      available: any day
    party: Cy Moore
      available: any day
    party: Di Patel
      available: any day
    party: Ed Hill
      available: any day
    party: Fay Wong
      available: any day
    party: Gus Reid
      available: any day
    """

  expect_printed(
    listed,
    "report --from 2027-03-01 --client 'Ann Shah'",
    """
      Your chain, Ann Shah
      Earliest workable dates from Mon 1 Mar 2027, if every step is finished in time

      Chain 1: 4 sales, complete by Thu 4 Mar 2027
        Mon 1 Mar 2027       Home 1 (your sale)
                             Ann Shah (you) -> Party 1
        Tue 2 Mar 2027       Home 2 (your sale)
                             Ann Shah (you) -> Party 2
                             To do: Survey (due Tue 2 Mar 2027, holds up 1 sale)
        Wed 3 Mar 2027       Home 3 (your sale)
                             Ann Shah (you) -> Party 3
                             To do: Searches (due Wed 3 Mar 2027, holds up 1 sale)
        Thu 4 Mar 2027       Home 4 (your purchase)
                             Party 4 -> Ann Shah (you)
                             To do: Contract (due Thu 4 Mar 2027, holds up 1 sale)

      """,
  )
}

test "someone who buys several of a client's homes has one alias" with scenarios {
  listed = """
    property: Flat 2, 3 Oak Lane
      seller: Ann
      buyer: Bo
    property: 8 Elm Road (ring Di Moore)
      seller: Ann
      buyer: Bo
      todo: Survey
      due: 2026-03-03
    property: 13 Oak Lane
      seller: Ann
      buyer: Bo
      todo: Searches
      due: 2026-03-04
    property: 3 Oak Lane # empty
      seller: Cy
      buyer: Ann
      todo: Contract
      due: 2026-03-05
    property: #4 Fir Road
      seller: Di Moore # cash
      buyer: Ed
    party: Ann
      available: any day
      sell first: no
    party: Bo
      available: any day
    party: Cy
      available: any day
    party: Di Moore # cash
      available: any day
    party: Ed
      available: any day
    """

  expect_printed(
    listed,
    "report --from 2026-03-02 --client Ann",
    """
      Your chain, Ann
      Earliest workable dates from Mon 2 Mar 2026, if every step is finished in time

      Chain 1: 4 sales, complete by Thu 5 Mar 2026
        Mon 2 Mar 2026       Home 1 (your sale)
                             Ann (you) -> Party 1
        Tue 3 Mar 2026       Home 2 (your sale)
                             Ann (you) -> Party 1
                             To do: Survey (due Tue 3 Mar 2026, holds up 1 sale)
        Wed 4 Mar 2026       Home 3 (your sale)
                             Ann (you) -> Party 1
                             To do: Searches (due Wed 4 Mar 2026, holds up 1 sale)
        Thu 5 Mar 2026       Home 4 (your purchase)
                             Party 2 -> Ann (you)
                             To do: Contract (due Thu 5 Mar 2026, holds up 1 sale)

      """,
  )
}
