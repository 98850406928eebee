# Reviews

## 9 January 2027, at d52f86c
**No bug found.**

### What was tried
- 8,000 random listings of up to 12 homes, with rings, buy-outs, agreed dates, closed days, overdue
  steps and withdrawals. Every date, kind of conflict, needed-by day, count of days to spare and last
  chance in `report` and `chase` matched a brute-force model written for this review. Every picture
  parsed as XML, and no client's edition held anyone else's name, address or step.
- 1,000 listings with no `agreed` line, against the program from before the ticket: all three
  commands print the same bytes.
- Agreed dates that are malformed, today, yesterday and at each end of the calendar. Six time zones,
  one of them unknown. A byte-order mark, UTF-16, Latin-1, markup and control characters.
- `--out` at the listing through a soft and a hard link, at a folder and at a missing folder, and
  printing to a full disk.
- Chains and rings of 10,000 sales, with staggered due dates and holidays: under 2 s each. The
  slowest run was 4 s, to draw an investor who buys from each of 1,000 households in one chain.
- One picture with agreed dates, rings and conflicts, looked at in a browser.

### For the owner to decide
README.md or NOTES.md allows each of these, but each could hurt a user. The worst is first.

1. **A client's own address can still show another party's whole name or address.** The spec says
   that it never does, but only the listed spelling is caught. Each of these is printed as typed:

   | The other party or home | The address that the client sells alone |
   |-|-|
   | `Pat O'Brien` | `12 Elm Road (sold to Pat O’Brien)`, with a curly apostrophe |
   | `Bo Larsen`, pasted with an invisible U+200B, U+2060 or U+FEFF after it | `12 Elm (Bo Larsen)` |
   | `Bo Larsen (cash)` | `12 Elm Road (sold to Bo Larsen)` |
   | `3 Oak Lane, Leeds` | `12 Elm Road (moving to 3 Oak Lane)` |
   | `田中太郎` | `桜町1-2（買主は田中太郎様）`, since letters touch the name |

   In the first two, the agent sees the same name in both places, and so expects it to be hidden.
   Should those count as the same name, or should a client's own home always get its alias?

2. **Once a step is too late for an agreed date, `chase` says that it has time to spare.**

       property: 1 Ash Road
         seller: Bea
         buyer: Al
         todo: Mortgage offer
         due: 2027-03-22
       property: 2 Birch Road
         seller: Cal
         buyer: Bea
         agreed: 2027-03-19
       property: 3 Cedar Road
         seller: Dee
         buyer: Cal
         agreed: 2027-04-30
       party: Al
         available: any day
       party: Bea
         available: any day
         sell first: yes
       party: Cal
         available: any day
         sell first: no
       party: Dee
         available: any day

   `chase --from 2027-03-01` gives the mortgage offer "39 days to spare", "needed by Fri 30 Apr 2027"
   and no last chance, although it alone costs 2 Birch Road its agreed date. If it's due on 19 March,
   it has "0 days to spare". The only hint is "1 without a date" in the heading, and the conflict in
   `report` doesn't name the step. This follows from "a sale that has no date limits nothing". Should
   such a step come first, as already too late?

3. **The day after a sale completes, its chain looks broken.** In that listing, take out the step and
   give Cal `sell first: yes`. From 20 March, 2 Birch Road says "Dates conflict", and Dee's edition
   says "Waits on a conflict" of her own sale, which is on course for 30 April. This is the second
   open question in NOTES.md, and it will come up in any chain that completes over several days.

4. **An agreed date can say "or later".** In that listing, take out just the `due` line. 2 Birch Road
   then says "Fri 19 Mar 2027 or later" and "Agreed for Fri 19 Mar 2027", though the ticket says that
   it's never given a different date. What's at risk is the date itself. Should it have other words?
