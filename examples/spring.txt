# Everyone and everywhere here is made up.
title: Spring completions
closed: Saturday, Sunday, 2027-03-26 to 2027-03-29

# Priya and Tom each sell a home to buy one together. Its owners are separating.

property: Flat 4, Canal Wharf
  seller: Priya Shah
  buyer: Noor Haddad
  done: Survey
  todo: Mortgage offer from Noor's bank
  due: 2027-03-03

property: 18 Tanner's Row
  seller: Tom Okafor
  buyer: The Lindqvists
  todo: Searches
  due: 2027-03-09

property: 7 Orchard Close
  seller: Helen Brandt
  seller: Marcus Brandt
  buyer: Priya Shah
  buyer: Tom Okafor
  todo: Survey
  due: 2027-03-10
  todo: Agree who keeps the shed

property: 2 Mill Cottages
  seller: Estate of Edith Crane
  buyer: Helen Brandt
  todo: Probate for Mrs Crane
  due: 2027-03-26

property: Plot 9, Kestrel Rise
  seller: Fieldgate Homes
  buyer: Marcus Brandt

party: Noor Haddad
  available: any day

party: The Lindqvists
  available: 2027-03-01 to 2027-03-19

party: Priya Shah
  available: from 2027-03-01
  sell first: yes

party: Tom Okafor
  available: 2027-03-08 to 2027-03-12, 2027-03-18 to 2027-04-30
  sell first: yes
  same day: yes

party: Helen Brandt
  available: from 2027-03-15
  sell first: yes

party: Marcus Brandt
  available: any day
  sell first: yes

party: Estate of Edith Crane
  available: any day

party: Fieldgate Homes
  available: from 2027-03-18

# Three households each buy the next one's home, but two of them are never free together.

property: 31 Beacon Hill
  seller: The Costas
  buyer: Ruth Adler

property: The Old Forge
  seller: Wen and Li Zhao
  buyer: The Costas
  todo: Contract

property: 5 Harbour View
  seller: Ruth Adler
  buyer: Wen and Li Zhao

party: The Costas
  available: 2027-04-01 to 2027-04-16
  sell first: yes

party: Wen and Li Zhao
  available: any day
  sell first: yes

party: Ruth Adler
  available: from 2027-04-19
  sell first: yes
