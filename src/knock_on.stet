// Follows a delay along a chain, to find where dates would conflict if a last chance were missed.
import ./calendar { Day, DayOrNone, no_day }
import ./chains { Chain }
import ./market { Market, PartyId, SaleId, parties_in }
import ./plan { Plan }
import ./schedule { first_shared_day }
import ./slack { Slack, Timing }

// One dated sale, or a ring of them. `next` has the places of the groups that wait for it.
type DatedGroup {
  sales: List<SaleId>,
  parties: List<PartyId>,
  day: DayOrNone,
  is_agreed: Bool,
  next: List<Size> = [],
}

// A sale, and a position in its steps.
type StepId = (SaleId, Size)

pub type KnockOns = Map<StepId, SaleId>

// For each step that has a last chance, the first sale in the listing that would lose its date and
// say "Dates conflict" if the step were due a day after that.
pub fn first_conflicts(plan: Plan, slack: Slack, chain: Chain) -> KnockOns {
  var found: KnockOns = Map()
  as_planned = dated_groups(plan, chain, sale => plan.closing_day(sale))
  follow_delays(edit found, plan.market, slack, as_planned, timing => {
    if timing is :in_time(limits) { limits.last_chance } else { none }
  })

  // The last chance of a step that's too late supposes that every other step is finished.
  if_finished = dated_groups(plan, chain, sale => slack.day_if_finished(sale))
  follow_delays(edit found, plan.market, slack, if_finished, timing => {
    if timing is :too_late(day) { day } else { none }
  })

  found
}

// Adds the steps for which `last_chance_of` has a day. Those of one sale or ring all have the same
// day, so their delay is followed just once.
fn follow_delays(
  edit found: KnockOns,
  market: Market,
  slack: Slack,
  groups: [DatedGroup],
  last_chance_of: fn(Timing) -> Day?,
) {
  for place, group in groups {
    var first: SaleId? = none
    for sale in group.sales {
      for at, step in market.sales[sale].steps {
        last_chance = last_chance_of(slack.timing(sale, step)) else continue
        if first is none {
          first = conflicts_after(market, groups, place, last_chance + 1).min()
        }

        found[(sale, at)] = first else panic("a missed last chance ends in a conflict")
      }
    }
  }
}

// Each group comes after those that it waits for, as a chain's sales do.
fn dated_groups(plan: Plan, chain: Chain, day_of: fn(SaleId) -> DayOrNone) -> List<DatedGroup> {
  leaders = Map.of_pairs(chain.rings.flat_map(ring => ring.map(sale => (sale, ring[0]))))
  dated = chain.sales.filter(sale => day_of(sale) != no_day)
  var groups = List<DatedGroup>(), places = Map<SaleId, Size>()
  for place, sales in dated.chunks_by(sale => leaders.get(sale) else sale) {
    parties = parties_in(plan.market, sales)
    is_agreed = sales.any(sale => plan.market.sales[sale].agreed is not none)
    groups.push(DatedGroup { sales: copy sales, parties, day: day_of(sales[0]), is_agreed })
    for sale in sales { places[sale] = place }

    needed = sales.flat_map(sale => plan.risks.dependence.prerequisites_of(plan.market, sale))
    for earlier in Set.of(needed.map(sale => places[sale])) {
      if earlier != place { groups[earlier].next.push(place) }
    }
  }

  groups
}

// Returns the sales that would be in conflict if the group at `late` couldn't close before `from`.
// As in a report, one that waits on a conflict may have its own too, from the dates that are left.
//
// This repeats the rules of `earliest_days`, so a change to those belongs here too. That function
// would date the whole market again for each sale with a last chance, where this makes one pass
// over the rest of a chain. It also wouldn't tell a sale in conflict from one that waits on it.
fn conflicts_after(
  market: Market,
  groups: [DatedGroup],
  late: Size,
  from: DayOrNone,
) -> List<SaleId> {
  var not_before = groups.map(group => group.day), is_waiting = groups.map(_ => false)
  not_before[late] = from

  var conflicts = List<SaleId>()
  for place in late..groups.size {
    group = groups[place]
    if not_before[place] == group.day and not is_waiting[place] { continue }

    misses_agreed = group.is_agreed and not_before[place] > group.day
    day = if misses_agreed {
      no_day
    } else {
      first_shared_day(market, group.parties, not_before[place])
    }

    if day == no_day { conflicts.extend(group.sales) }
    for next in group.next {
      if day == no_day or is_waiting[place] {
        is_waiting[next] = true
      } else {
        not_before[next] = max(not_before[next], day)
      }
    }
  }

  conflicts
}
