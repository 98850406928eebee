# Notes

## Rules that must always hold
- No purchase is dated before a sale that it depends on.
- The sales in a closed ring share one date, or none of them has a date and the conflict is shown.
- Nobody is given a date on which they can't move.
- Every date is the earliest that works, and a sale is left without one only if none works. A sale
  with an agreed date is never given a different one.
- Outside the client's own name, a client's edition has no name or address at all. That goes for
  `draw`, `report` and `chase`.
- A date says "or later" exactly when it's unsure, and a sale without a date never does.
- Every sale is in one chain, with all that it depends on. An unfinished step or a withdrawal is
  counted against every sale of that chain that it stops, and no other.
- A step due on its needed-by day never delays its chain's end or costs a sale its date, and one due
  a day later always does one or the other.
- A step due on its last chance costs no sale its date, and one due a day later does. For a step
  that's too late, that supposes that every other step is finished. Bringing each such step forward
  to its last chance gives a date to every sale that finishing all the steps would.

## Other rules

### Reading
- A party may be both a seller and a buyer of one home, as when buying out a joint owner. It then
  both sells and buys, so it links its sales.
- A property with no buyer gets a "Find a buyer" step.
- Any kind of line break ends a line, including the soft ones in text pasted from a notes app.
- A space that's left out isn't spacing, so `done: Mortgageoffer` can go with `todo: Mortgage offer`.
- Only `any day`, `from DATE` and `until DATE` can make a period that's inside them a mistake, and
  only one at a time. One of those that a party has twice is inside itself.
- A period whose dates are written out to 0000-01-01 or 9999-12-31 may have others inside it. But it
  may not overlap a different one that reaches an end of the calendar too, however that's written.
- `--out` may not be the listing itself.

### Dates and conflicts
- Weekends are working days unless `closed` lists them.
- A purchase may close on the same day as the sale that it depends on, and a sale on the day that
  its last step is due.
- A loop of moves isn't a closed ring if someone in it needn't sell first. So two households that
  swap homes may get different dates, with no conflict, if one has `sell first: no`.
- A conflict names one set of parties who are never free together, though there may be others. Only
  if there's none does it blame an agreed date, for the first of these that applies: its ring has
  two, it's too soon, it's a closed day, or some parties can't move on it.

### Steps
- A step is marked as overdue if it was due before today, however late `--from` is. With a `--from`
  in the past, it's judged as of that day.
- If the time zone can't be told, `--from` is needed, and today is the date in the last zone to reach
  it. So a step that counts from today may show a day more to spare than it has.
- A chain in which some sales have no date still has an end, which is the latest date of the others.
- A step has no last chance if only closed weekdays are left after it, up to Fri 31 Dec 9999. But a
  step that's due on one of those days is too late, since it costs its sale a date.

### Withdrawals and clients
- A withdrawal stops every sale that the party is in, even if it's just one of two buyers.
- Of the parties whose withdrawal would break a chain, those that stop the most there are drawn as
  the weakest links, unless that's everyone in the chain.
- `--withdraw` leaves the steps and the weak links out of that party's chains in `draw` and `report`,
  but `chase` lists the survivors' steps. A client who shares no chain with that party sees no sign
  of it.
- A client may see other parties' dates: a conflict gives the available dates of those that it
  names, under their aliases.
- A client's chains are numbered from 1, and the title is "Your chain" even if there are several.
