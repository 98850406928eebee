// The sales that have no date because their parties are never free together.
import server/scenarios { run_command, write_file }
import ./tool { one_sale, with_tool }

test "a party whose dates have all passed is a conflict" with scenarios {
  with_tool(() => {
    write_file(
      "late",
      one_sale.replace("Bo\navailable: any day", "Bo\navailable: 2027-02-20, until 2027-02-01"),
    )
    expect run_command("report late --from 2027-03-01").stdout.ends_with("""
        Conflict at Elm.
          There's no working day that suits Bo on or after Mon 1 Mar 2027.
          Bo can move until Mon 1 Feb 2027 and on Sat 20 Feb 2027.

      """)
  })
}

test "a sale that's behind a conflict says so, and the conflict is explained once" with scenarios {
  with_tool(() => {
    write_file(
      "stuck",
      """
        property: Elm
        seller: Ann
        buyer: Bo
        property: Oak
        seller: Cy
        buyer: Ann
        party: Ann
        available: from 2027-03-10
        sell first: yes
        party: Bo
        available: until 2027-03-09
        party: Cy
        available: any day
        """,
    )

    expect run_command("report stuck --from 2027-03-01").stdout.ends_with("""
      Chain 1: 2 sales, 2 without a date
        Dates conflict       Elm
                             Ann -> Bo
        Waits on a conflict  Oak
                             Cy -> Ann
        One withdrawal would break the chain:
          Bo would stop 2 of 2 sales
        Conflict at Elm.
          There's no working day that suits both Bo and Ann on or after Mon 1 Mar 2027.
          Bo can move until Tue 9 Mar 2027.
          Ann can move from Wed 10 Mar 2027.

      """)

    svg = run_command("draw stuck --from 2027-03-01").stdout
    for words in ["Dates conflict", "Waits on a conflict", "Conflict at Elm."] {
      expect svg.count(">{words}<") == 1
    }
  })
}
