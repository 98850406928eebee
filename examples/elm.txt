title: Elm Road
closed: Saturday, Sunday, 2027-03-26 to 2027-03-29

property: 12 Elm Road
  seller: Ann Shah
  buyer: Bo Larsen
  done: Survey
  todo: Mortgage offer
  due: 2027-03-10

property: 3 Oak Lane
  seller: Cy Moore
  buyer: Ann Shah
  todo: Searches
  due: 2027-03-15

party: Ann Shah
  available: 2027-03-01 to 2027-03-19, from 2027-04-01
  sell first: yes

party: Bo Larsen
  available: any day

party: Cy Moore
  available: 2027-03-17 to 2027-03-25
