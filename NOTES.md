# Notes

## Open questions about the spec
- **Does a sale fall through when its seller's purchase does?** Taken as no: someone who must sell
  first could still sell and then rent. A party who won't is listed with `same day: yes`, and then
  it does.
- **Is the home that a client is buying "another party's address"?** Taken as yes, and so is a home
  that the client sells with someone else. A client's edition gives an address only where the
  client is the only seller.

## Rules that must always hold
1. No purchase is dated before a sale that it depends on.
2. The sales in a closed ring share one date, or none of them has a date and the conflict is shown.
3. Nobody is given a date on which they can't move.
4. Every date is the earliest that works, and a sale is left without one only if none works.
5. A client's edition contains no other party's name or address.
6. A withdrawal or an unfinished step is counted against every sale that it stops, and no other.

## Other rules
- A purchase may close on the same day as the sale that it depends on, and a sale on the day that
  its last step is due.
- A step with no due date, or an overdue one, doesn't move any date. An overdue one is marked.
- A step is overdue if it was due before today, however late `--from` is. With a `--from` in the
  past, it's judged as of that day.
- A property with no buyer gets a "Find a buyer" step, and is dated as if one will be found.
- The number of sales that a step holds up includes its own.
- A withdrawal stops every sale that the party is in, even as one of two buyers. It "breaks the
  chain" if it also stops a sale that the party isn't in. Those of them that stop the most are drawn
  as the weakest links, unless that's everyone in the chain.
- `--withdraw` leaves the steps and the weak links out of that party's chain.
- "Days between homes" runs from a party's last sale to its first purchase. A purchase that has no
  date or falls through is passed over. It isn't shown if none is left, or if any of the party's
  sales won't close.
- Sales that share a party are in one chain, even if neither waits for the other.
- A conflict names a set of parties who are never free together, of whom none could be left out.
  There may be other such sets. A client's edition gives those parties' dates, under their aliases.
- A sale that has no date only because of an earlier conflict says "Waits on a conflict".
- A party may be both a seller and a buyer of one home, as when buying out a joint owner.
- The client's own name and address are printed as the agent typed them, whatever they mention.
- Any kind of line break ends a line, including the soft ones in text pasted from a notes app.
- Weekends are working days unless `closed` lists them.
- Every seller and buyer needs a `party` entry with `available`, and every party has to be in a
  sale. Nothing is guessed: the first mistake is reported with its line.
- `--out` may not be the listing itself.
