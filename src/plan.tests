import ./agency { Agency, seed_count }
import ./conflicts { Conflict }
import ./helpers { plan_of }
import ./samples { Diary, Mover, Movers, day_count, depends, hangs_on, homes, market_of }
import ./truth { Truth }

test "each sale is in one chain, with all that a mover links to it, and after those it waits for" (
  movers: Movers,
) {
  var labels = homes()
  for mover in movers {
    if mover.sells == [none, none] or mover.buys == [none, none] { continue }
    joined = homes().filter(home => mover.is_in(home)).map(home => labels[home])
    for edit label in labels {
      if joined.has(label) { label = joined[0] }
    }
  }

  chains = Plan(market_of(movers), 0, today: 0).chains
  expect chains.flat_map(chain => chain.sales).sorted() == homes()
  for chain in chains {
    expect chain.sales.sorted() == homes().filter(home => labels[home] == labels[chain.sales[0]])
    for id, mover in movers {
      expect chain.parties.has(id) == chain.sales.any(home => mover.is_in(home))
    }

    for at, home in chain.sales {
      for next in chain.sales[at..] {
        expect not depends(movers, home, next) or hangs_on(movers, next, home)
      }
    }
  }
}

test "a ring is all the sales that wait for each other, and has one day or none" (
  movers: Movers,
  diary: Diary,
) {
  plan = Plan(market_of(movers, diary), 0, today: 0)
  rings = plan.chains.flat_map(chain => chain.rings)
  for home in homes() {
    together =
      homes().filter(other => hangs_on(movers, home, other) and hangs_on(movers, other, home))
    expect rings.count(ring => ring.has(home)) == Int(together.size > 1)
    expect rings.has(together) == (together.size > 1)
    expect together.all(other => plan.outcome(other) == plan.outcome(home))
  }
}

fn share_a_day(movers: [Mover], diary: Diary, parties: [PartyId], from: Int) -> Bool {
  for day in from..day_count {
    if diary.is_open(day) and parties.all(party => movers[party].is_free(day)) { return true }
  }

  false
}

test "every sale without a day is traced to a conflict, which blames nobody needlessly" (
  movers: Movers,
  diary: Diary,
) {
  plan = Plan(market_of(movers, diary), 0, today: 0)
  for home in homes() {
    has_cause =
      homes().any(other => plan.outcome(other) is :in_conflict and hangs_on(movers, home, other))
    expect has_cause == (plan.outcome(home) is not :dated(_))
  }

  for conflict in plan.chains.flat_map(chain => chain.conflicts) {
    agreed = conflict.sales.filter_map(home => diary.agreed_for(home)).map(day => Int(day))
    match conflict.cause {
      :never_free(parties, from) => {
        expect not share_a_day(movers, diary, parties, from)
        for party in parties {
          expect conflict.sales.any(home => movers[party].is_in(home))
          expect share_a_day(movers, diary, parties.filter(other => other != party), from)
        }
      }
      :two_dates(first, last) => expect first != last and agreed.has(first) and agreed.has(last)
      :too_soon(day, first) => expect agreed.has(day) and day < first
      :closed(day) => expect agreed.has(day) and not diary.is_open(day)
      :busy(day, parties) => {
        expect agreed.has(day) and not parties.is_empty()
        for id, mover in movers {
          is_involved = conflict.sales.any(home => mover.is_in(home))
          expect parties.has(id) == (is_involved and not mover.is_free(day))
        }
      }
    }
  }
}

test "a sale that's only behind a conflict isn't blamed" {
  plan = Plan(
    market_of([
      Mover { sells: [none, none], buys: [0, none], order: :any_order, busy: [0, 1] },
      Mover { sells: [0, none], buys: [1, none], order: :sell_first, busy: [2, 3] },
    ]),
    0,
    today: 0,
  )

  expect homes().map(home => plan.outcome(home))
    == [:in_conflict, :behind_conflict, :dated(0), :dated(0)]
  expect plan.chains[0].conflicts == [Conflict { sales: [0], cause: :never_free([0, 1], 0) }]
}

test "a withdrawal fells what hangs on the party's sales, and changes nothing else" (
  movers: Movers,
) {
  before = Plan(market_of(movers), 0, today: 0)
  for id, mover in movers {
    var after = copy before
    after.withdraw(id)
    for home in homes() {
      falls = homes().any(own => mover.is_in(own) and hangs_on(movers, home, own))
      expect after.outcome(home)
        == (if falls { Outcome.falls_through } else { before.outcome(home) })
    }
  }
}

test "a made-up listing gets the dates that going through the calendar gives" {
  truth = Truth(Agency(each(0..seed_count)))
  start = truth.agency.start.day_number()
  plan = plan_of(truth.agency)
  for home, day in truth.days {
    expect plan.outcome(Size(home)) == match day {
      some(later_by) => Outcome.dated(start + later_by)
      none => if truth.is_in_conflict(home) { :in_conflict } else { :behind_conflict }
    }
  }
}

test "agreeing the day that a conflict suggests ends that conflict" {
  made_up = Agency(each(0..seed_count))
  for conflict in plan_of(made_up).chains.flat_map(chain => chain.conflicts) {
    :too_soon(_, suggested) = conflict.cause else continue
    var changed = copy made_up
    for home in conflict.sales {
      changed.homes[home].agreed = suggested - made_up.start.day_number()
    }

    expect not Truth(changed).is_in_conflict(conflict.sales[0])
  }
}

fn expect_days_between_homes(plan: Plan, truth: Truth, fallen: [Int]) {
  for person in 0..truth.agency.people.size {
    nights = truth.nights_between_homes(person, fallen)
    expect plan.days_between_homes(Size(person)) == if nights > 0 { nights } else { none }
  }
}

test "the days between homes are the nights without one, whoever withdraws" {
  truth = Truth(Agency(each(0..seed_count)))
  before = plan_of(truth.agency)
  expect_days_between_homes(before, truth, [])
  for person in 0..truth.agency.people.size {
    var after = copy before
    after.withdraw(Size(person))
    expect_days_between_homes(after, truth, truth.stopped_by(person))
  }
}

test "someone with two sales and two purchases is between the last sale and the first purchase" {
  plan = Plan(
    market_of(
      [
        Mover { sells: [0, 1], buys: [2, 3], order: :any_order, busy: [none, none] },
        Mover { sells: [none, none], buys: [0, none], order: :any_order, busy: [none, none] },
        Mover { sells: [2, none], buys: [none, none], order: :any_order, busy: [none, none] },
        Mover { sells: [3, none], buys: [none, none], order: :any_order, busy: [none, none] },
      ],
      Diary { due: [0, 1, 2, 3] },
    ),
    0,
    today: 0,
  )

  expect plan.days_between_homes(0) == 1

  // They keep a home whose buyer withdraws, and make do with whichever purchase is left.
  for (withdrawn, days) in [(0, none), (1, none), (2, some(2)), (3, some(1))] {
    var after = copy plan
    after.withdraw(Size(withdrawn))
    expect after.days_between_homes(0) == days
  }
}
