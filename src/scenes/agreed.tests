// Agreed dates: how they're shown, and the conflict when one doesn't work.
import server/scenarios { run_command, write_file }
import ./tool { expect_printed, one_sale, refusal, with_tool }

const one_agreed = """
  property: 1 Ash Road
    seller: Bea
    buyer: Al
    agreed: 2026-03-20
  party: Al
    available: any day
  party: Bea
    available: any day
  """

test "a sale gets its agreed date in place of the earliest" with scenarios {
  expect_printed(
    one_agreed,
    "report --from 2026-03-02",
    """
      Linked home sales
      Earliest workable dates from Mon 2 Mar 2026, if every step is finished in time

      Chain 1: 1 sale, complete by Fri 20 Mar 2026
        Fri 20 Mar 2026      1 Ash Road
                             Bea -> Al
                             Agreed for Fri 20 Mar 2026

      """,
  )
}

test "the sales around an agreed one still close as early as they can" with scenarios {
  listed = """
    closed: Saturday, Sunday
    property: 1 Ash Road
      seller: Bea
      buyer: Al
      todo: Mortgage offer
      due: 2026-03-10
    property: 2 Birch Road
      seller: Cal
      buyer: Bea
      todo: Searches
      due: 2026-03-12
      agreed: 2026-03-27
    property: 3 Cedar Road
      seller: Dee
      buyer: Cal
      todo: Survey
      due: 2026-03-05
    party: Al
      available: any day
    party: Bea
      available: any day
      sell first: yes
    party: Cal
      available: any day
      sell first: yes
    party: Dee
      available: from 2026-03-16
    """

  expect_printed(
    listed,
    "report --from 2026-03-02",
    """
      Linked home sales
      Earliest workable dates from Mon 2 Mar 2026, if every step is finished in time

      Chain 1: 3 sales, complete by Fri 27 Mar 2026
        Tue 10 Mar 2026      1 Ash Road
                             Bea -> Al
                             To do: Mortgage offer (due Tue 10 Mar 2026, holds up 3 sales)
        Fri 27 Mar 2026      2 Birch Road
                             Cal -> Bea
                             Agreed for Fri 27 Mar 2026
                             To do: Searches (due Thu 12 Mar 2026, holds up 2 sales)
        Fri 27 Mar 2026      3 Cedar Road
                             Dee -> Cal
                             To do: Survey (due Thu 5 Mar 2026, holds up 1 sale)
        One withdrawal would break the chain:
          Al would stop 3 of 3 sales
          Bea would stop 3 of 3 sales

      """,
  )
}

const two_agreed = """
  closed: Saturday, Sunday
  property: 1 Ash Road
    seller: Bea
    buyer: Al
    agreed: 2026-03-13
  property: 2 Birch Road
    seller: Cal
    buyer: Bea
    agreed: 2026-04-10
    todo: Contract
    due: 2026-03-18
  property: 3 Cedar Road
    seller: Dee
    buyer: Cal
  party: Al
    available: any day
  party: Bea
    available: any day
    sell first: yes
  party: Cal
    available: any day
    sell first: yes
  party: Dee
    available: any day
  """

test "a client is shown the agreed dates in their chain" with scenarios {
  expect_printed(
    two_agreed,
    "report --from 2026-03-02 --client Bea",
    """
      Your chain, Bea
      Earliest workable dates from Mon 2 Mar 2026, if every step is finished in time

      Chain 1: 3 sales, complete by Fri 10 Apr 2026
        Fri 13 Mar 2026      Home 1 (your sale)
                             Bea (you) -> Party 1
                             Agreed for Fri 13 Mar 2026
        Fri 10 Apr 2026      Home 2 (your purchase)
                             Party 2 -> Bea (you)
                             Agreed for Fri 10 Apr 2026
                             To do: Contract (due Wed 18 Mar 2026, holds up 2 sales)
        Fri 10 Apr 2026      Home 3
                             Party 3 -> Party 2
        One withdrawal would break the chain:
          Party 1 would stop 3 of 3 sales
          Bea (you) would stop 3 of 3 sales

      """,
  )
}

test "a sale that falls through still shows its agreed date" with scenarios {
  expect_printed(
    two_agreed,
    "report --from 2026-03-02 --withdraw Cal",
    """
      Linked home sales
      Earliest workable dates from Mon 2 Mar 2026, if every step is finished in time

      Chain 1: a withdrawal by Cal would stop 2 of 3 sales
        Fri 13 Mar 2026      1 Ash Road
                             Bea -> Al
                             Agreed for Fri 13 Mar 2026
        Falls through        2 Birch Road
                             Cal -> Bea
                             Agreed for Fri 10 Apr 2026
        Falls through        3 Cedar Road
                             Dee -> Cal

      """,
  )
}

test "a house shows its agreed date on one line, in every edition" with scenarios {
  options = each("", "--client Bea", "--withdraw Cal")
  with_tool(() => {
    write_file("listed", two_agreed)
    svg = run_command("draw listed --from 2026-03-02 {options}").stdout
    expect svg.count("Agreed") == 2
    expect svg.contains(">Agreed for Fri 13 Mar 2026<")
      and svg.contains(">Agreed for Fri 10 Apr 2026<")
  })
}

test "an agreed date that ends a chain gives its steps days to spare" with scenarios {
  listed = """
    closed: Saturday, Sunday
    property: 1 Ash Road
      seller: Bea
      buyer: Al
      agreed: 2026-04-17
    property: 2 Birch Road
      seller: Cal
      buyer: Bea
      todo: Searches
      due: 2026-03-12
    party: Al
      available: any day
    party: Bea
      available: any day
      sell first: no
    party: Cal
      available: any day
    """

  expect_printed(
    listed,
    "chase --from 2026-03-02",
    """
      Linked home sales
      How long each step can slip without delaying its chain, for dates from Mon 2 Mar 2026

      Chain 1: 2 sales, complete by Fri 17 Apr 2026
        36 days to spare     2 Birch Road: Searches
                             due Thu 12 Mar 2026, needed by Fri 17 Apr 2026

      """,
  )
}

test "an agreed date never has someone buy before selling" with scenarios {
  expect_printed(
    two_agreed.replace("2026-03-13", "2026-04-13"),
    "report --from 2026-03-02",
    """
      Linked home sales
      Earliest workable dates from Mon 2 Mar 2026, if every step is finished in time

      Chain 1: 3 sales, 2 without a date
        Mon 13 Apr 2026      1 Ash Road
                             Bea -> Al
                             Agreed for Mon 13 Apr 2026
        Dates conflict       2 Birch Road
                             Cal -> Bea
                             Agreed for Fri 10 Apr 2026
                             To do: Contract (due Wed 18 Mar 2026, holds up 2 sales)
        Waits on a conflict  3 Cedar Road
                             Dee -> Cal
        One withdrawal would break the chain:
          Al would stop 3 of 3 sales
          Bea would stop 3 of 3 sales
        Conflict at 2 Birch Road.
          The agreed date is Fri 10 Apr 2026, but no date before Mon 13 Apr 2026 is workable.

      """,
  )
}

test "a conflict doesn't suggest a day on which someone can't move" with scenarios {
  listed = """
    closed: Saturday, Sunday
    property: 1 Ash Road
      seller: Bea
      buyer: Al
      agreed: 2026-03-20
      todo: Mortgage offer
      due: 2026-03-23
    party: Al
      available: any day
    party: Bea
      available: 2026-03-20, from 2026-04-11
    """

  expect_printed(
    listed,
    "report --from 2026-03-02",
    """
      Linked home sales
      Earliest workable dates from Mon 2 Mar 2026, if every step is finished in time

      Chain 1: 1 sale, 1 without a date
        Dates conflict       1 Ash Road
                             Bea -> Al
                             Agreed for Fri 20 Mar 2026
                             To do: Mortgage offer (due Mon 23 Mar 2026, holds up 1 sale)
        Conflict at 1 Ash Road.
          The agreed date is Fri 20 Mar 2026, but no date before Mon 13 Apr 2026 is workable.

      """,
  )
}

test "a conflict says what's wrong with an agreed date" with scenarios {
  with_tool(() => {
    for (before, after, start, reason) in [
      (
        "  agreed: 2026-03-13\n",
        "",
        "2026-04-11",
        "The agreed date is Fri 10 Apr 2026, but no date before Mon 13 Apr 2026 is workable.",
      ),
      (
        "2026-03-18",
        "2026-04-11",
        "2026-03-02",
        "The agreed date is Fri 10 Apr 2026, but no date before Mon 13 Apr 2026 is workable.",
      ),
      (
        "2026-04-10",
        "2026-04-11",
        "2026-03-02",
        "The agreed date is Sat 11 Apr 2026, which isn't a working day.",
      ),
      (
        "Cal\n  available: any day",
        "Cal\n  available: from 2026-05-01",
        "2026-03-02",
        "The agreed date is Fri 10 Apr 2026, when Cal can't move.\n    Cal can move from Fri 1 May 2026.",
      ),
      (
        "party: Cal",
        "  same day: yes\nparty: Cal",
        "2026-03-02",
        "They must close together, but one is agreed for Fri 13 Mar 2026 and another for Fri 10 Apr 2026.",
      ),
    ] {
      write_file("listed", two_agreed.replace(before, after))
      expect run_command("report listed --from {start}").stdout.ends_with(" Road.\n    {reason}\n")
    }
  })
}

test "a completed sale is a conflict until it's taken out as the README says" with scenarios {
  taken_out = two_agreed
    .replace("property: 1 Ash Road\n  seller: Bea\n  buyer: Al\n  agreed: 2026-03-13\n", "")
    .replace("party: Al\n  available: any day\n", "")
    .replace("sell first: yes\nparty: Cal", "sell first: no\nparty: Cal")
  with_tool(() => {
    write_file("listed", two_agreed)
    expect run_command("report listed --from 2026-03-16").stdout
      .contains("Chain 1: 3 sales, 3 without a date\n")
    write_file("listed", taken_out)
    expect run_command("report listed --from 2026-03-16").stdout
      .contains("Chain 1: 2 sales, complete by Fri 10 Apr 2026\n")
  })
}

test "a date may be agreed at either end of the calendar" with scenarios {
  with_tool(() => {
    for (date, words) in [
      ("0000-01-01", "Dates conflict "),
      ("9999-12-30", "last chance Thu 30 Dec 9999, or dates conflict at Elm\n"),
      ("9999-12-31", "needed by Fri 31 Dec 9999\n"),
    ] {
      write_file("listed", one_sale.replace("buyer: Bo", "buyer: Bo\nagreed: {date}\ntodo: Survey"))
      chased = run_command("chase listed --from 2027-03-01").stdout
      expect chased.contains(words) and chased.count("last chance") == words.count("last chance")
    }
  })
}

test "a mistaken agreed line is reported with its number" with scenarios {
  command = each("report", "draw", "chase")
  with_tool(() => {
    for (listed, message) in [
      (
        one_agreed.replace("party: Al", "  agreed: 2026-03-27\nparty: Al"),
        "line 5: 1 Ash Road already has an 'agreed:'",
      ),
      (
        one_agreed.replace("  buyer: Al\n", "").replace("party: Al\n  available: any day\n", ""),
        "line 3: 1 Ash Road needs a buyer before a date can be agreed",
      ),
      (
        one_agreed.replace("2026-03-20", "next Friday"),
        "line 4: 'next Friday' isn't a date such as 2027-03-05",
      ),
    ] {
      write_file("listed", listed)
      expect run_command("{command} listed --from 2026-03-02") == refusal(1, message)
    }
  })
}
