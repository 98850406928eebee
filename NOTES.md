# Notes

## Open questions about the spec
None.

## Rules that must always hold
1. No purchase is dated before a sale that it depends on.
2. The sales in a closed ring share one date, or none of them has a date and the conflict is shown.
3. Nobody is given a date on which they can't move.
4. Every date is the earliest that works, and a sale is left without one only if none works. For a
   sale with an agreed date, no other date works.
5. Outside the client's own name, a client's edition has no name or address at all.
   That goes for `draw`, `report` and `chase`.
6. An unfinished step is counted against every sale that it stops, and no other.
7. A date says "or later" exactly when it's unsure.
8. Every sale is in one chain, with all that it depends on, and a withdrawal is counted there
   against every sale that it stops, and no other.
9. A step due on its needed-by day never delays its chain's end or costs a sale its date, and one due
   a day later always does one or the other.
10. A step due on its last chance costs no sale its date, and one due a day later does. For a step
    that's too late, that supposes that every other step is finished.
11. A sale with an agreed date is never given a different date.
12. Bringing each step that's too late forward to its last chance gives a date to every sale that
    finishing all the steps would.

## Other rules
- A sale doesn't fall through when its seller's purchase does, since the seller could still sell and
  then rent. A party who won't is listed with `same day: yes`, and then it does.
- A withdrawal stops every sale that the party is in, even if it's just one of two buyers.
- A loop of moves isn't a closed ring if someone in it needn't sell first. So two households that
  swap homes may get different dates, with no conflict, if one has `sell first: no`.
- A space that's left out isn't spacing, so `done: Mortgageoffer` can go with `todo: Mortgage offer`.
- A client may see other parties' dates: a conflict gives the available dates of those that it
  names, under their aliases.
- A purchase may close on the same day as the sale that it depends on, and a sale on the day that
  its last step is due.
- A step is marked as overdue if it was due before today, however late `--from` is. With a `--from`
  in the past, it's judged as of that day.
- A property with no buyer gets a "Find a buyer" step. Its date is unsure even if that step has a
  due date.
- Being unsure moves no date. A sale without a date gets no mark, and the sales that survive
  `--withdraw` keep theirs.
- The number of sales that a step holds up includes its own.
- A withdrawal "breaks the chain" if it stops a sale of that chain that the party isn't in. Those of
  them that stop the most there are drawn as the weakest links, unless that's everyone in the chain.
- `--withdraw` leaves the steps and the weak links out of that party's chains in `draw` and `report`,
  but `chase` lists the survivors' steps. It changes nothing in the edition of a client who shares no
  chain with that party.
- A chain in which some sales have no date still has an end, which is the latest date of the others.
- In the picture, days to spare are red only if there are 0, even on an overdue step.
- If the time zone can't be told, `--from` is needed, and today is the date in the last zone to reach
  it. So a step that counts from today may show a day more to spare than it has.
- A client's chains are numbered from 1, and the title is "Your chain" even if there are several.
- "Days between homes" runs from a party's last sale to its first purchase. A purchase that has no
  date or falls through is passed over. It isn't shown if none is left, or if any of the party's
  sales won't close.
- A conflict names a set of parties who are never free together, of whom none could be left out.
  There may be other such sets. Only if there's none does it blame an agreed date, for the first of
  these that applies: its ring has two, it's too soon, it's a closed day, or some parties can't move
  on it, who are all named.
- An agreed date says "or later" if it's unsure, like any other date.
- An `agreed` between a `todo` and its `due` is reported at the `due`, as any other line there is.
- A step has no last chance if only closed weekdays are left after it, up to Fri 31 Dec 9999. But
  a step that's due on one of those days is too late, as rule 12 needs.
- A sale that has no date only because of an earlier conflict says "Waits on a conflict".
- A party may be both a seller and a buyer of one home, as when buying out a joint owner. It then
  both sells and buys, so it links its sales.
- Any kind of line break ends a line, including the soft ones in text pasted from a notes app.
- An open-ended period that a party has twice is inside itself, and so is a mistake. Only `any day`,
  `from DATE` and `until DATE` can make another period a mistake in this way, and only one at a time.
- Weekends are working days unless `closed` lists them.
- Every seller and buyer needs a `party` entry with `available`, and every party has to be in a
  sale. Nothing is guessed: the first mistake is reported with its line.
- `--out` may not be the listing itself.
