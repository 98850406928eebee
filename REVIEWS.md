# Reviews

## 9 January 2027, second review, at f5077fc
**One bug found.**

### The bug
**A Turkish name in capitals gets into another client's edition.**

    property: 12 Elm Road (sold to AYŞE YILMAZ)
      seller: Ann
      buyer: Ayşe Yılmaz
      todo: Survey
    party: Ann
      available: any day
    party: Ayşe Yılmaz
      available: any day

Run `report`, `chase` or `draw` with `--from 2027-03-01 --client Ann`.
- **The right answer** is "Home 1 (your sale)". The address holds the buyer's whole name, and differs
  only by capitals, since the capital of `ı` is `I`. SPEC.md allows no other party's name, and
  README.md says that one is caught "apart from capitals and spacing".
- **The program** prints "12 Elm Road (sold to AYŞE YILMAZ) (your sale)", with no warning. It does
  hide "Ayşe Yılmaz" there, and "AYŞE KAYA" if the party is Ayşe Kaya.

It also leaks if the party is in capitals and the address isn't, and for `Ali Demir` as `ALİ DEMİR`.
So does the Greek `Νίκος` as `ΝΙΚΟΣ`, whose capitals drop the accent as usual. Likewise `AYŞE YILMAZ`
is refused as a `buyer`, a `--client` or a `--withdraw`, with "there's no 'party: AYŞE YILMAZ'".

### What was tried
- 23 pairs of spellings of a name, in several scripts, with other capitals, spaces and forms of accent.
- The geometry of 2,500 random pictures of up to 40 homes, with up to three sellers and buyers each.
  All 80,737 arrows joined the right house and household, and none crossed another card. No cards
  overlapped. `chase` with both `--client` and `--withdraw` ran on each without a panic.
- One picture in a browser, with a buy-out, a swap, very long words, Cyrillic, Arabic and Hebrew.
- examples/spring.txt cut at every byte, given twice over, and with each entry's first line commented
  out. Names that look like keys, and 20 ways of writing `closed` and `available`. None panicked.
- A listing from a pipe, a report piped back in, `--out` at a listing that's read as /dev/stdin, and
  eight runs saving to one file at once. Nothing was lost.
- Chains and rings of 300 sales whose parties each list up to 180 single days: under 0.5 s each.

### For the owner to decide
These are besides the first review's four. The worst is first, and 1 to 3 use this listing, with
`--from 2027-03-01`:

    property: 1 Ash Road
      seller: Bea
      buyer: Al
      todo: Mortgage offer
      due: 2027-03-22
    property: 2 Birch Road
      seller: Cal
      buyer: Dee
    party: Al
      available: any day
    party: Bea
      available: 2027-03-19, from 2027-04-12
    party: Cal
      available: any day
    party: Dee
      available: any day

1. **Dates added below `any day` do nothing, with no warning.** Add `available: 2027-04-01 to
   2027-04-30` under Dee, and her sale is still "complete by Mon 1 Mar 2027". Periods add up, as
   README.md says, yet adding `from 2027-04-01` is refused. Should both be?
2. **A conflict can seem to offer a date that doesn't work.** Give 1 Ash Road `agreed: 2027-03-19`,
   and it says "no date before Mon 22 Mar 2027 is workable". That's true, but an agent who then gets
   22 March agreed has a new conflict, as Bea can't move. Should it give 12 April, the first that works?
3. **Commenting out just a `property` line joins its sale to the one above.** With `# property: 2
   Birch Road`, 1 Ash Road is "Bea and Cal -> Al and Dee". Dee's edition calls it "Home 1 (your
   purchase)", with Al's date and mortgage. Should a `seller` after a step be refused?
4. **Aliases can swap from one edition to the next.** In examples/spring.txt, change the probate's due
   date to 2027-03-10. In Priya Shah's edition, Home 4 and Home 5 trade places, as do Party 6 and
   Party 7. Comparing the two, she'd think that Home 4 has a new step. Should aliases stay put?

## 9 January 2027, at d52f86c
**No bug found.**

### What was tried
- 8,000 random listings of up to 12 homes, with rings, buy-outs, agreed dates, closed days, overdue
  steps and withdrawals. Every date, kind of conflict, needed-by day, count of days to spare and last
  chance in `report` and `chase` matched a brute-force model written for this review. Every picture
  parsed as XML, and no client's edition held anyone else's name, address or step.
- 1,000 listings with no `agreed` line, against the program from before the ticket: all three
  commands print the same bytes.
- Agreed dates that are malformed, today, yesterday and at each end of the calendar. Six time zones,
  one of them unknown. A byte-order mark, UTF-16, Latin-1, markup and control characters.
- `--out` at the listing through a soft and a hard link, at a folder and at a missing folder, and
  printing to a full disk.
- Chains and rings of 10,000 sales, with staggered due dates and holidays: under 2 s each. The
  slowest run was 4 s, to draw an investor who buys from each of 1,000 households in one chain.
- One picture with agreed dates, rings and conflicts, looked at in a browser.

### For the owner to decide
README.md or NOTES.md allows each of these, but each could hurt a user. The worst is first.

1. **A client's own address can still show another party's whole name or address.** The spec says
   that it never does, but only the listed spelling is caught. Each of these is printed as typed:

   | The other party or home | The address that the client sells alone |
   |-|-|
   | `Pat O'Brien` | `12 Elm Road (sold to Pat O’Brien)`, with a curly apostrophe |
   | `Bo Larsen`, pasted with an invisible U+200B, U+2060 or U+FEFF after it | `12 Elm (Bo Larsen)` |
   | `Bo Larsen (cash)` | `12 Elm Road (sold to Bo Larsen)` |
   | `3 Oak Lane, Leeds` | `12 Elm Road (moving to 3 Oak Lane)` |
   | `田中太郎` | `桜町1-2（買主は田中太郎様）`, since letters touch the name |

   In the first two, the agent sees the same name in both places, and so expects it to be hidden.
   Should those count as the same name, or should a client's own home always get its alias?

2. **Once a step is too late for an agreed date, `chase` says that it has time to spare.**

       property: 1 Ash Road
         seller: Bea
         buyer: Al
         todo: Mortgage offer
         due: 2027-03-22
       property: 2 Birch Road
         seller: Cal
         buyer: Bea
         agreed: 2027-03-19
       property: 3 Cedar Road
         seller: Dee
         buyer: Cal
         agreed: 2027-04-30
       party: Al
         available: any day
       party: Bea
         available: any day
         sell first: yes
       party: Cal
         available: any day
         sell first: no
       party: Dee
         available: any day

   `chase --from 2027-03-01` gives the mortgage offer "39 days to spare", "needed by Fri 30 Apr 2027"
   and no last chance, although it alone costs 2 Birch Road its agreed date. If it's due on 19 March,
   it has "0 days to spare". The only hint is "1 without a date" in the heading, and the conflict in
   `report` doesn't name the step. This follows from "a sale that has no date limits nothing". Should
   such a step come first, as already too late?

3. **The day after a sale completes, its chain looks broken.** In that listing, take out the step and
   give Cal `sell first: yes`. From 20 March, 2 Birch Road says "Dates conflict", and Dee's edition
   says "Waits on a conflict" of her own sale, which is on course for 30 April. This is the second
   open question in NOTES.md, and it will come up in any chain that completes over several days.

4. **An agreed date can say "or later".** In that listing, take out just the `due` line. 2 Birch Road
   then says "Fri 19 Mar 2027 or later" and "Agreed for Fri 19 Mar 2027", though the ticket says that
   it's never given a different date. What's at risk is the date itself. Should it have other words?
