// Which sales are in one chain, when a builder sells to several.
import server/scenarios
import ./tool { expect_printed }

const two_plots = """
  property: 1 Ash Road
    seller: Ann
    buyer: Bo
  property: Plot 1
    seller: Fieldgate
    buyer: Ann
  property: 2 Birch Road
    seller: Cy
    buyer: Di
  property: Plot 2
    seller: Fieldgate
    buyer: Cy
    todo: Roof
    due: 2027-09-30
  party: Ann
    available: any day
    sell first: yes
  party: Bo
    available: any day
  party: Cy
    available: any day
    sell first: yes
    same day: yes
  party: Di
    available: any day
  party: Fieldgate
    available: any day
  """

test "a builder's buyers are in separate chains, each with its own counts" with scenarios {
  expect_printed(
    two_plots,
    "report --from 2027-03-01",
    """
      Linked home sales
      Earliest workable dates from Mon 1 Mar 2027, if every step is finished in time

      Chain 1: 2 sales, complete by Mon 1 Mar 2027
        Mon 1 Mar 2027       1 Ash Road
                             Ann -> Bo
        Mon 1 Mar 2027       Plot 1
                             Fieldgate -> Ann
        One withdrawal would break the chain:
          Bo would stop 2 of 2 sales

      Chain 2: 2 sales, complete by Thu 30 Sep 2027
        Thu 30 Sep 2027      2 Birch Road
                             Cy -> Di
        Thu 30 Sep 2027      Plot 2
                             Fieldgate -> Cy
                             To do: Roof (due Thu 30 Sep 2027, holds up 2 sales)
        One withdrawal would break the chain:
          Di would stop 2 of 2 sales
          Fieldgate would stop 2 of 2 sales
        Must close together: 2 Birch Road; Plot 2.

      """,
  )
}

test "a builder's buyer isn't shown a stranger's sales or date" with scenarios {
  expect_printed(
    two_plots,
    "report --from 2027-03-01 --client Ann",
    """
      Your chain, Ann
      Earliest workable dates from Mon 1 Mar 2027, if every step is finished in time

      Chain 1: 2 sales, complete by Mon 1 Mar 2027
        Mon 1 Mar 2027       Home 1 (your sale)
                             Ann (you) -> Party 1
        Mon 1 Mar 2027       Home 2 (your purchase)
                             Party 2 -> Ann (you)
        One withdrawal would break the chain:
          Party 1 would stop 2 of 2 sales

      """,
  )
}

test "a builder's withdrawal is counted in each of its chains" with scenarios {
  listed = two_plots.replace("buyer: Bo\n", "buyer: Bo\n  todo: Enquiries\n")
  expect_printed(
    listed,
    "report --from 2027-03-01 --withdraw Fieldgate",
    """
      Linked home sales
      Earliest workable dates from Mon 1 Mar 2027, if every step is finished in time

      Chain 1: a withdrawal by Fieldgate would stop 1 of 2 sales
        Mon 1 Mar 2027       1 Ash Road
        or later             Ann -> Bo
        Falls through        Plot 1
                             Fieldgate -> Ann

      Chain 2: a withdrawal by Fieldgate would stop 2 of 2 sales
        Falls through        2 Birch Road
                             Cy -> Di
        Falls through        Plot 2
                             Fieldgate -> Cy

      """,
  )
}

test "a builder's edition has all its chains, and aliases run on through them" with scenarios {
  listed = """
    property: 9 Yew Close
      seller: Fay
      buyer: Gus
    property: Plot 1
      seller: Fieldgate
      buyer: Lark Lettings
    property: 1 Ash Road
      seller: Ann
      buyer: Lark Lettings
    property: Plot 2
      seller: Fieldgate
      buyer: Ann
      todo: Roof
      due: 2027-09-30
    party: Ann
      available: any day
      sell first: yes
    party: Fay
      available: any day
    party: Fieldgate
      available: any day
    party: Gus
      available: any day
    party: Lark Lettings
      available: any day
    """

  expect_printed(
    listed,
    "report --from 2027-03-01 --client Fieldgate",
    """
      Your chain, Fieldgate
      Earliest workable dates from Mon 1 Mar 2027, if every step is finished in time

      Chain 1: 1 sale, complete by Mon 1 Mar 2027
        Mon 1 Mar 2027       Home 1 (your sale)
                             Fieldgate (you) -> Party 1

      Chain 2: 2 sales, complete by Thu 30 Sep 2027
        Mon 1 Mar 2027       Home 2
                             Party 2 -> Party 1
        Thu 30 Sep 2027      Home 3 (your sale)
                             Fieldgate (you) -> Party 2
                             To do: Other step (due Thu 30 Sep 2027, holds up 1 sale)
        One withdrawal would break the chain:
          Party 1 would stop 2 of 2 sales

      """,
  )
}
