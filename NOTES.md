# Notes

## Open questions about the spec
- **Does a sale fall through when its seller's purchase does?** Taken as no: someone who must sell
  first could still sell and then rent. A party who won't is listed with `same day: yes`, and then
  it does.
- **Is the home that a client is buying "another party's address"?** Taken as yes, and so is a home
  that the client sells with someone else. A client's edition gives an address only where the
  client is the only seller.

## Rules that must always hold
1. No purchase is dated before a sale that it depends on.
2. The sales in a closed ring share one date, or none of them has a date and the conflict is shown.
3. Nobody is given a date on which they can't move.
4. Every date is the earliest that works, and a sale is left without one only if none works.
5. A client's edition contains no other party's name or address.
6. A withdrawal or an unfinished step is counted against every sale that it stops, and no other.
