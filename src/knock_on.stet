// Follows a delay along a chain, to find where dates would conflict if a last chance were missed.
import ./calendar { Day, DayOrNone, no_day }
import ./chains { Chain }
import ./lateness { Lateness }
import ./market { Market, PartyId, SaleId, parties_in }
import ./plan { Plan }
import ./schedule { first_shared_day }
import ./slack { Slack }

// One dated sale, or a ring of them. `next` has the places of the links that wait for it.
type Link {
  sales: List<SaleId>,
  parties: List<PartyId>,
  day: DayOrNone,
  is_agreed: Bool,
  next: List<Size> = [],
}

// For each sale whose steps have a last chance, the first sale in the listing that would lose its
// date and say "Dates conflict" if one of them were due a day after that.
pub fn first_conflicts(plan: Plan, slack: Slack, chain: Chain) -> Map<SaleId, SaleId> {
  conflicts_by_sale(plan.market, links_of(plan, chain, sale => plan.closing_day(sale)), sale => {
    if plan.market.sales[sale].steps.is_empty() { none } else { slack.limits(sale)?.last_chance }
  })
}

// The same for each sale with a step that's too late, if every other step were finished.
pub fn missed_conflicts(plan: Plan, lateness: Lateness, chain: Chain) -> Map<SaleId, SaleId> {
  conflicts_by_sale(plan.market, links_of(plan, chain, sale => lateness.earliest[sale]), sale => {
    plan.market.sales[sale].steps.filter_map(step => lateness.missed_chance(sale, step)).min()
  })
}

// The sales of a ring that have a last chance all have the same one.
fn conflicts_by_sale(
  market: Market,
  links: [Link],
  last_chance_of: fn(SaleId) -> Day?,
) -> Map<SaleId, SaleId> {
  var found = Map<SaleId, SaleId>()
  for place, link in links {
    last_chance = link.sales.filter_map(sale => last_chance_of(sale)).min() else continue
    first = conflicts_after(market, links, place, last_chance + 1).min()
      else panic("a missed last chance ends in a conflict")
    for sale in link.sales { found[sale] = first }
  }

  found
}

// Each link comes after those that it waits for, as a chain's sales do.
fn links_of(plan: Plan, chain: Chain, day_of: fn(SaleId) -> DayOrNone) -> List<Link> {
  leaders = Map.of_pairs(chain.rings.flat_map(ring => ring.map(sale => (sale, ring[0]))))
  dated = chain.sales.filter(sale => day_of(sale) != no_day)
  var links = List<Link>(), places = Map<SaleId, Size>()
  for place, sales in dated.chunks_by(sale => leaders.get(sale) else sale) {
    parties = parties_in(plan.market, sales)
    is_agreed = sales.any(sale => plan.market.sales[sale].agreed is not none)
    links.push(Link { sales: copy sales, parties, day: day_of(sales[0]), is_agreed })
    for sale in sales { places[sale] = place }

    needed = sales.flat_map(sale => plan.risks.dependence.needed_by(plan.market, sale))
    for earlier in Set.of(needed.map(sale => places[sale])) {
      if earlier != place { links[earlier].next.push(place) }
    }
  }

  links
}

// Returns the sales that would be in conflict if the link at `late` couldn't close before `from`.
// As in a report, one that waits on a conflict may have its own too, from the dates that are left.
fn conflicts_after(market: Market, links: [Link], late: Size, from: DayOrNone) -> List<SaleId> {
  var not_before = links.map(link => link.day), is_waiting = links.map(_ => false)
  not_before[late] = from

  var conflicts = List<SaleId>()
  for place in late..links.size {
    link = links[place]
    if not_before[place] == link.day and not is_waiting[place] { continue }

    misses_agreed = link.is_agreed and not_before[place] > link.day
    day = if misses_agreed {
      no_day
    } else {
      first_shared_day(market, link.parties, not_before[place])
    }

    if day == no_day { conflicts.extend(link.sales) }
    for next in link.next {
      if day == no_day or is_waiting[place] {
        is_waiting[next] = true
      } else {
        not_before[next] = max(not_before[next], day)
      }
    }
  }

  conflicts
}
