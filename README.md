# homechain

homechain is a command for estate agents whose sales wait on one another. The agent writes a
*listing*, which is a text file of properties, their buyers and sellers, and the days on which each
party can move. homechain works out which sales form a chain, which have to close together, and the
earliest date on which each can close. It also shows which unfinished step to chase first, and whose
withdrawal would break the chain. It can print all this or draw it, either for the agent or in an
anonymous edition for one client.

The main rules about dates and anonymity are proved, while reading the listing, the wording and the
drawing are only tested. [The last section](#whats-proved-and-whats-tested) says which is which.

## A first run

In examples/elm.txt, Ann has to sell her home to Bo before she can buy Cy's:

    title: Elm Road
    closed: Saturday, Sunday, 2027-03-26 to 2027-03-29

    property: 12 Elm Road
      seller: Ann Shah
      buyer: Bo Larsen
      done: Survey
      todo: Mortgage offer
      due: 2027-03-10

    property: 3 Oak Lane
      seller: Cy Moore
      buyer: Ann Shah
      todo: Searches
      due: 2027-03-15

    party: Ann Shah
      available: 2027-03-01 to 2027-03-19, from 2027-04-01
      sell first: yes

    party: Bo Larsen
      available: any day

    party: Cy Moore
      available: 2027-03-17 to 2027-03-25

Build the program, and ask it for a report:

    stet build -o tmp/homechain
    tmp/homechain report examples/elm.txt --from 2027-03-01

It prints this, on whatever day you run it:

    Elm Road
    Earliest workable dates from Mon 1 Mar 2027, if every step is finished in time

    Chain 1: 2 sales, complete by Wed 17 Mar 2027
      Wed 10 Mar 2027      12 Elm Road
                           Ann Shah -> Bo Larsen
                           To do: Mortgage offer (due Wed 10 Mar 2027, holds up 2 sales)
      Wed 17 Mar 2027      3 Oak Lane
                           Cy Moore -> Ann Shah
                           To do: Searches (due Mon 15 Mar 2027, holds up 1 sale)
      One withdrawal would break the chain:
        Bo Larsen would stop 2 of 2 sales

Under each address are its seller and its buyer. Ann's sale can close as soon as the mortgage offer
is due, but her purchase has to wait until Cy can move.

These commands draw the same chain, make Ann's edition of it, show what would fall through if Bo
withdrew, and draw a larger example:

    tmp/homechain draw examples/elm.txt --from 2027-03-01 --out tmp/elm.svg
    tmp/homechain draw examples/elm.txt --from 2027-03-01 --client "Ann Shah" --out tmp/ann.svg
    tmp/homechain report examples/elm.txt --from 2027-03-01 --withdraw "Bo Larsen"
    tmp/homechain draw examples/spring.txt --from 2027-03-01 --out tmp/spring.svg

## Commands and options

`report` lists the chains as text, `draw` makes an SVG picture of them, and `chase` lists the
unfinished steps by how long each can slip. All three take every option, once each.

| Option | What it does |
|-|-|
| `--from DATE` | No sale closes before this day. Without it, dates begin today. |
| `--client NAME` | It makes that party's edition, in which everyone else is anonymous. |
| `--withdraw NAME` | It shows what would fall through if that party withdrew. |
| `--out FILE` | It saves the output instead of printing it. |

The exit code is 1 for a mistake in the listing, 2 for a bad option or a file that can't be read, and
3 if the output can't be written. A conflict of dates is shown in the output, and isn't an error.

## The listing

A listing has a `property` entry for each home that's for sale, and a `party` entry for each person
or household that moves as one. Every seller and buyer needs a `party` entry with an `available`
line, and every party has to be in a sale. Nothing is guessed, and the first mistake is reported with
its line number.

| Line | What it says |
|-|-|
| `title`, `closed` | These are optional, and go at the top. No sale closes on the weekdays and dates in `closed`. |
| `seller`, `buyer` | There is one line for each party. Households that combine are two buyers of one home, and those that separate are two sellers. A property may have no buyer yet. |
| `todo`, `due`, `done` | `todo` is an unfinished step, and `done` is a finished one. A `due` straight after a `todo` gives the day that it should be finished, if that's known. A property may not have a `todo` and a `done` with the same words, so once a step is finished, change its `todo` to `done` and take out its `due`. |
| `agreed` | This is the one date on which the parties have agreed to complete. A property may have one such line, if it has a buyer. It can go anywhere under the property, except between a `todo` and its `due`. |
| `available` | This lists any of `DATE`, `DATE to DATE`, `from DATE`, `until DATE` and `any day`, with commas between. The party can move on a day that's in any of them. Open-ended ones (the last three) may not overlap, so write `DATE to DATE` and not `from DATE, until DATE`. The same goes for `closed`. A party may not have a date or period that's wholly inside one of its open-ended ones either, since it would change nothing. |
| `sell first` | Anyone who sells one home and buys another needs this. It says `yes`, `no`, or the address of a home that must be sold, on a line for each. |
| `same day` | This says `yes` if the party can't be between homes, so that those sales and its purchases must close together. |

A line that begins with `#` is a comment, but a `#` later in a line is ordinary text. Indenting,
spacing and capitals don't matter. Invisible direction marks (U+061C, U+200E, U+200F, U+202A to
U+202E and U+2066 to U+2069) are ignored, here and in the names given to `--client` and `--withdraw`.

## Chains and dates

A party that both sells and buys links all its sales into one chain, whether or not they wait for
each other. A party that buys nothing, such as a builder, or sells nothing, links none. It appears
in each chain where it has a sale, and there only that chain's sales count toward what its
withdrawal would stop. `--withdraw` acts on all of its chains. Chains are in the order of their
first property in the listing.

A purchase *depends on* the sales that its buyers must `sell first`, and on all that those depend on.
A sale depends on its seller's purchase only through `same day: yes`, or by way of a ring, since the
seller could otherwise sell and then rent. A *ring*, or closed ring, is a set of sales that all
depend on one another, and so must close together.

Each sale gets the earliest date that works. If none does, it says "Dates conflict", and a note below
its chain says why. A sale that has no date only because it depends on such a sale says "Waits on a
conflict".

A date is unsure if its sale, or any sale that it depends on, has no buyer, an overdue step, or an
unfinished step with no due date. It then says "or later", its house is amber instead of green, and
its chain's heading says "not before" instead of "complete by".

## Which step to chase

`chase` lists each chain's unfinished steps, beginning with any that are too late, and then those
that have the fewest days to spare:

    tmp/homechain chase examples/elm.txt --from 2027-03-01

For the listing above, it prints this:

    Elm Road
    How long each step can slip without delaying its chain, for dates from Mon 1 Mar 2027

    Chain 1: 2 sales, complete by Wed 17 Mar 2027
      2 days to spare      3 Oak Lane: Searches
                           due Mon 15 Mar 2027, needed by Wed 17 Mar 2027
                           last chance Fri 19 Mar 2027, or dates conflict at 3 Oak Lane
      7 days to spare      12 Elm Road: Mortgage offer
                           due Wed 10 Mar 2027, needed by Wed 17 Mar 2027
                           last chance Fri 19 Mar 2027, or dates conflict at 3 Oak Lane

Each limit supposes that only that step's due date changes. A chain's end is its latest sale's date.
- **Needed by** is the latest due date with which no sale loses its date and the chain ends no later.
  **Sales may still move within the chain,** so a step that's in time for the chain can put back its
  own sale, and those that wait for it.
- **Days to spare** are the calendar days from its due date to that day. If it's overdue or has no
  due date, they count from today, or from `--from` if that's past.
- **Last chance** is the latest due date with which no sale loses its date, and is left out if any
  later day would do. It names the sale that a day later would lose its date and say "Dates
  conflict", or the first in the listing if several would.

Rings, closed days and gaps in availability all count. With `--withdraw`, the sales that fall through
are left out.

A step is **too late** if it's due after the last chance that it would have if every other step were
finished, even if its own sale has no date. It shows that last chance and the sale that it names, in
place of its other limits. Such steps are in the report's order. If you change the mortgage offer's
due date to 2027-03-22, `chase` says this of it:

      Too late             12 Elm Road: Mortgage offer
                           due Mon 22 Mar 2027
                           last chance Fri 19 Mar 2027, or dates conflict at 3 Oak Lane

For any other step, a sale that has no date limits nothing. That sale's own steps come last, with no
limits.

In the picture, a step that's too late says "too late" in red, with its last chance. Each other step
on a dated house gives its days to spare, in red only if there are 0, and its last chance if it has
one.

## Agreed dates

A property with an `agreed` line gets that date in place of the earliest one, and so does any sale
that must close with it. The other sales still close as early as they can. The report and the house
say "Agreed for Fri 19 Mar 2027" in every edition, even if the sale falls through or has no date.

**An agreed date is never moved.** If it doesn't work, the sale gets no date, and a conflict says
why. That happens if it's a closed day, if one of the parties can't move then, if the same ring has
another agreed date, or if it's before `--from` (or today), a step's due date or a sale that has to
close first. So it also sets a last chance for the sale's steps, and for those of the sales that it
depends on. If it's too soon, the conflict says "no date before" the first day that's late enough,
isn't closed and suits every party of the sale or its ring.

## Once a sale completes

Nothing in a listing says that a sale has completed. **An agreed date that's past is a conflict,**
and the sales that depend on it wait on that. So take these out of the listing:
- The `property` line and all the lines under it. Any that are left would join the entry above.
- The whole `party` entry of anyone who's now in no sale.
- Any `sell first` line that names that home. If a seller now has no home that must be sold first,
  give it just `sell first: no`, and take out its `same day` line.

## A client's edition

A client's edition shows only the chains where they have a sale. Other people become "Party 2", and
every home gets an alias such as "Home 3", including the client's own, which is "Home 1 (your sale)".
The numbers run on from one chain to the next, and someone who appears again keeps their alias. A
step is shown only by its kind, if its first words are exactly Find a buyer, Mortgage, Valuation,
Survey, Inspection, Searches, Enquiries, Repairs, Deposit or Contract, and otherwise as "Other step".

**Aliases can change between editions.** They're numbered in the order of the sales' dates, so when a
date moves, or a sale is added or taken out, "Home 4" or "Party 6" may mean another than it did.

Names have two limits:
- **The client's own name prints as typed** on its `party` line, so keep notes about other people
  out of it.
- **A name in Turkish or Greek capitals may not match its `party` line.** "AYŞE YILMAZ" isn't taken
  for "Ayşe Yılmaz", nor "ΝΙΚΟΣ" for "Νίκος", as a `seller`, a `buyer`, a `--client` or a
  `--withdraw`. The name is refused, so spell it as that line does.

## What's proved, and what's tested

Here the *start* is `--from`, or today. `stet prove` checks the proofs, and `stet test --scripts`
runs the tests.

These rules are proved, for any listing once it has been read:
- **Dates.** No purchase is dated before a sale that it depends on, or has a date when that sale has
  none. A sale's date suits all its buyers and sellers, isn't a closed day, and isn't before the
  start or a step's due date. A sale with an agreed date has that date or none. All of that holds
  after a withdrawal too. No schedule that keeps these rules gives any sale an earlier date, or a
  date where this gives none. The search for the dates always ends.
- **Unsure dates.** A date counts as unsure exactly when its sale, or one that it depends on, has no
  buyer, an overdue step or a step with no due date. That holds after a withdrawal too.
- **Rings.** The sales of a ring all have the same date, or all have none. A chain lists each of its
  rings that hasn't fallen through, whole, and nothing that isn't a ring.
- **Conflicts.** A sale that has no date, and hasn't fallen through, is in a conflict that its own
  chain lists, or depends on a sale that is. The reason that a conflict gives is true:
  - If no working day suits some parties from a given day on, they're all in its sales, and there
    would be such a day without any one of them.
  - If it blames an agreed date, one of its sales has that date. And, as it says, another has a
    different one, or the date is too soon, or it's closed, or just the parties named can't move
    on it.
  - The given day is the start, a step's due date or the date of a sale that has to close first. A
    date that's too soon is before such a day.
  - "No date before" gives the first day, from that one on, that isn't closed and suits every party
    of the conflict's sales. By then their steps are due, and the dated sales that they wait for
    have closed.
- **Steps and withdrawals.** A step is counted as holding up its own sale and all that depend on it.
  `--withdraw` stops the party's sales, all that depend on them and no others. Each chain counts just
  the stopped sales that are in it, and the withdrawal breaks the chain exactly when one of those is
  a sale that the party isn't in.
- **Days between homes** are the nights on which a party has sold all its homes and is waiting for
  one that it will get, with or without a withdrawal.
- **Needed by and last chance,** for a step that isn't too late. Suppose that just its due date
  changes. These two limits protect only the sales that have a date now and haven't fallen through,
  so **they don't protect an agreed date that's already missed.** Once a step that was too late has
  been brought forward, the others may have less time.
  - If the step is due by its needed-by day, every such sale still has a date and the chain ends no
    later. If it's due after that, a sale loses its date or the chain ends later. Every step of a
    dated sale has a needed-by day, and its days to spare count up to it as described above.
  - If it's due by its last chance, every such sale still has a date. If it's due after that, one
    doesn't. If it has no last chance, any day before the last week of the year 9999 will do.
- **Too late.** Leave aside the sales that fall through.
  - Bringing each step that's too late forward to its last chance gives a date to every sale that
    finishing all the steps would.
  - Suppose that every other step is finished. A step is too late exactly when it then costs a sale
    its date. Any day up to the last chance that it shows would cost none, and any later day would.
- **Chains.** The agent's edition has every sale in exactly one chain, with all that it depends on
  and all that depend on it. A chain's parties are the sellers and buyers of its sales. A client's
  edition keeps the chains where they have a sale, and no others.
- **The report** has a line for each sale and ring in its chains, and drops none of a conflict's
  lines.
- **A client's edition,** from any of the three commands, copies only one thing from the listing's
  text, which is the client's name. The title, the other names, every address, and a step's wording
  beyond its kind change nothing in it.

The proofs rely on those that come with Stet's graph library, and say nothing of a run that panics.
They stop before the wording and the drawing.

The following are only tested:
- Reading the listing and the options. That includes which homes `sell first` means, each step's
  kind, finding the parties that `--client` and `--withdraw` name, and telling today's date.
- That sales are in one chain just when they're connected through parties who sell and buy, that
  each sale and party is listed there once and in order, and the order of chains and aliases.
- Which steps are called overdue, choosing the weakest links, and saying "Waits on a conflict" and
  not "Dates conflict" of a sale that has no conflict of its own.
- Which reason a conflict gives when there are several, which sale a last chance names, and the order
  of the steps in `chase`.
- Showing an unsure date with "or later", "not before" and amber.
- Putting the right dates, counts and words in `report` and `chase`, and all of the picture. The tests
  make up 150 listings of up to 12 homes with no agreed dates, and 150 that may have them, and run
  each from its text through every command: as it is, with a withdrawal, and for a client. Every line
  of text, and every house, household, arrow and note in the picture, is compared with a slow model
  that shares no code with the program. The model finds a step's limits by trying each later due
  date.
- Keeping houses from overlapping. Widths of text are estimated for Helvetica or Arial.
- Size. A chain or ring of 2,000 sales takes a fraction of a second, and one of 10,000 a second or
  two. 10,000 sales in short chains take a fraction of a second.
