Spring completions
Earliest workable dates from Mon 1 Mar 2027, if every step is finished in time

Chain 1: 5 sales, not before Tue 30 Mar 2027
  Wed 3 Mar 2027       Flat 4, Canal Wharf
                       Priya Shah -> Noor Haddad
                       To do: Mortgage offer from Noor's bank (due Wed 3 Mar 2027, holds up 5 sales)
  Thu 18 Mar 2027      18 Tanner's Row
  or later             Tom Okafor -> The Lindqvists
                       To do: Searches (due Tue 9 Mar 2027, holds up 4 sales)
  Thu 18 Mar 2027      7 Orchard Close
  or later             Helen Brandt and Marcus Brandt -> Priya Shah and Tom Okafor
                       To do: Survey (due Wed 10 Mar 2027, holds up 4 sales)
                       To do: Agree who keeps the shed (holds up 4 sales)
  Thu 18 Mar 2027      Plot 9, Kestrel Rise
  or later             Fieldgate Homes -> Marcus Brandt
  Tue 30 Mar 2027      2 Mill Cottages
  or later             Estate of Edith Crane -> Helen Brandt
                       To do: Probate for Mrs Crane (due Fri 26 Mar 2027, holds up 1 sale)
  One withdrawal would break the chain:
    Noor Haddad would stop 5 of 5 sales
    Priya Shah would stop 5 of 5 sales
    The Lindqvists would stop 4 of 5 sales
    Tom Okafor would stop 4 of 5 sales
    Helen Brandt would stop 4 of 5 sales
    Marcus Brandt would stop 4 of 5 sales
  Must close together: 18 Tanner's Row; 7 Orchard Close.

Chain 2: 3 sales, 3 without a date
  Dates conflict       31 Beacon Hill
                       The Costas -> Ruth Adler
  Dates conflict       The Old Forge
                       Wen and Li Zhao -> The Costas
                       To do: Contract (holds up 3 sales)
  Dates conflict       5 Harbour View
                       Ruth Adler -> Wen and Li Zhao
  One withdrawal would break the chain:
    Ruth Adler would stop 3 of 3 sales
    The Costas would stop 3 of 3 sales
    Wen and Li Zhao would stop 3 of 3 sales
  Must close together: 31 Beacon Hill; The Old Forge; 5 Harbour View.
  Conflict at 31 Beacon Hill; The Old Forge; 5 Harbour View.
    There's no working day that suits both Ruth Adler and The Costas on or after Mon 1 Mar 2027.
    Ruth Adler can move from Mon 19 Apr 2027.
    The Costas can move from Thu 1 Apr 2027 to Fri 16 Apr 2027.
