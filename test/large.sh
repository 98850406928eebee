#!/bin/sh
# Runs listings that are far larger than any agent's through the built program, $PROGRAM.
set -eu

size=${SIZE:-2000}

# Party i sells home i and buys home i + 1. The homes are listed backward, which is the slowest
# order to date them in. Party 1 can't move before June.
#   listing IS_RING SAME_DAY LAST_PARTYS_DATES
listing() {
  awk -v n="$size" -v ring="$1" -v same_day="$2" -v last="$3" 'BEGIN {
    for (i = n; i >= 1; i--) {
      print "property: Street " i "\nseller: Family " i "\ntodo: Survey"
      if (i > 1) print "buyer: Family " i - 1; else if (ring == "yes") print "buyer: Family " n
      print "party: Family " i "\nsell first: yes\nsame day: " same_day
      print "available: " (i == 1 ? "from 2027-06-01" : i == n ? last : "any day")
    }
  }' > listing
}

# Checks that both forms have this text the given number of times.
expect_count() {
  for command in report draw; do
    "$PROGRAM" "$command" listing --from 2027-03-01 --out out $3
    count=$(grep -c -E -- "(^  |>)$1" out)
    [ "$count" = "$2" ] || { echo "$command: expected '$1' $2 times, but got $count"; exit 1; }
  done
}

listing no no 'any day'
expect_count 'Tue 1 Jun 2027( |<)' "$size" ''

sed 's/from 2027-06-01/until 2027-01-01/' listing > stuck
mv stuck listing
expect_count 'Waits on a conflict' "$((size - 2))" ''
expect_count ' *(To do: Survey \()?holds up 999 sales' 1 ''

listing no yes 'any day'
expect_count 'Tue 1 Jun 2027( |<)' "$size" ''

listing yes no 'until 2027-05-31'
expect_count 'Dates conflict' "$size" ''

sed 's/Family 7$/Seven/' listing > renamed
mv renamed listing
expect_count 'Falls through' "$size" '--withdraw Seven --client Seven'
if grep -E 'Family|Street' out; then exit 1; fi

# A builder sells a plot to each family, so that each is a chain by itself.
awk -v n="$size" 'BEGIN {
  print "party: Builder\navailable: any day"
  for (i = 1; i <= n; i++) {
    print "property: Plot " i " for Family " i "\nseller: Builder\nbuyer: Family " i
    print "party: Family " i "\navailable: any day"
  }
}' > listing
expect_count 'Mon 1 Mar 2027( |<)' "$size" '--client Builder'
if grep -E 'Family|Plot' out; then exit 1; fi
expect_count 'Falls through' "$size" '--withdraw Builder'

# Checks that `chase` prints this text the given number of times.
expect_chased() {
  "$PROGRAM" chase listing --from 2027-03-01 --out out
  count=$(grep -c -F -- "$1" out)
  [ "$count" = "$2" ] || { echo "chase: expected '$1' $2 times, but got $count"; exit 1; }
}

# Every step's delay has to be followed to the top of the chain. Street 1 has a buyer to find too.
listing no no 'until 2027-06-30'
expect_chased 'needed by Tue 1 Jun 2027' "$((size + 1))"
expect_chased "last chance Wed 30 Jun 2027, or dates conflict at Street $size" "$((size + 1))"

listing yes no 'until 2027-06-30'
expect_chased 'needed by Tue 1 Jun 2027' "$size"
expect_chased "last chance Wed 30 Jun 2027, or dates conflict at Street $size" "$size"

# A builder has until July to sell five times as many plots, each of which is a chain.
awk -v n="$((5 * size))" 'BEGIN {
  print "party: Builder\navailable: until 2027-06-30"
  for (i = 1; i <= n; i++) {
    print "property: Plot " i "\nseller: Builder\nbuyer: Family " i "\ntodo: Roof\ndue: 2027-04-01"
    print "party: Family " i "\navailable: any day"
  }
}' > listing
expect_chased '  0 days to spare' "$((5 * size))"
expect_chased 'last chance Wed 30 Jun 2027' "$((5 * size))"

# The top of a chain is agreed, so every step below has that day as its last chance.
listing no no 'any day'
awk '{ print } NR == 1 { print "agreed: 2027-06-18" }' listing > agreed
mv agreed listing
expect_count 'Tue 1 Jun 2027( |<)' "$((size - 1))" ''
expect_chased "last chance Fri 18 Jun 2027, or dates conflict at Street $size" "$((size + 1))"

# Every sale of a ring is agreed, for a day that works and then for one that's too soon for Family 1.
listing yes no 'any day'
awk '{ print } /^property/ { print "agreed: 2027-06-18" }' listing > agreed
mv agreed listing
expect_count ' *Agreed for Fri 18 Jun 2027' "$size" ''
expect_count 'Fri 18 Jun 2027( |<)' "$size" ''
expect_chased 'last chance Fri 18 Jun 2027' "$size"

sed 's/2027-06-18/2027-05-18/' listing > early
mv early listing
expect_count 'Dates conflict' "$size" ''

# Every step is due after the top of the chain has to have moved, so each is too late by itself.
listing no no 'until 2027-06-30'
awk '{ print } /^todo/ { print "due: 2027-07-01" }' listing > late
mv late listing
expect_chased '  Too late  ' "$size"
expect_chased "last chance Wed 30 Jun 2027, or dates conflict at Street $size" "$size"
"$PROGRAM" draw listing --from 2027-03-01 --out out
[ "$(grep -c '>too late<' out)" = "$size" ] || { echo "draw: a step isn't too late"; exit 1; }
