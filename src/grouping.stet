// Finds the sales that are in one chain, and those that have to close together.
part proofs/grouping

import graph { Graph }
import ./calendar { Day, DayOrNone }
import ./counting { counts_subset }
import ./dependence {
  days_follow_dependence, dependence_is_transitive, depends_by_a_wait, depends_on, graph_of,
  holds_all_it_depends_on, is_self_contained, stands_apart, waiting_is_depending,
}
import ./market { Market, Role, SaleId, must_wait }
import ./risks { Risks, number_held_up }
import ./schedule { is_workable }

// Whether two sales are the same one, or are in a closed ring.
pub spec fn are_tied(market: Market, a: Int, b: Int) -> Bool {
  depends_on(market, a, b) and depends_on(market, b, a)
}

// Whether `group` is the whole of a ring, or one sale that's in no ring.
pub spec fn is_group(market: Market, group: [SaleId]) -> Bool {
  group.size > 0 and group.all_distinct(sale => sale) and every member in group {
    member < market.sales.size
      and every sale in 0..market.sales.size { group.has(sale) == are_tied(market, sale, member) }
  }
}

// Whether `groups` are the groups of all these sales, and of no others.
pub spec fn are_groups_of(market: Market, sales: [SaleId], groups: [List<SaleId>]) -> Bool {
  (every group in groups {
    is_group(market, group) and every member in group { sales.has(member) }
  })
    and every sale in sales {
      any group in groups { group.has(sale) }
    }
}

// Splits the sales into those that are connected through parties who both sell and buy.
pub fn connected_sales(market: Market, roles: [Role]) -> List<List<SaleId>> {
  claim every sales in result { stands_apart(market, sales) }
  claim every sale in 0..market.sales.size {
    any sales in result { sales.has(sale) }
  }

  claim every first in 0..result.size, second in 0..first, sale in result[first] {
    not result[second].has(sale)
  }

  links = links_of(market, roles)
  var found = List<List<SaleId>>(), seen = Set<SaleId>()
  for sale in 0..market.sales.size {
    invariant every done in seen {
      any sales in found { sales.has(done) }
    }

    invariant every sales in found, done in sales { seen.has(done) }
    invariant no_link_leaves(links, seen)

    if seen.has(sale) { continue }
    sales = linked_with(market, links, sale)
    seen.extend(sales)
    found.push(sales)
  }

  found
}

spec fn has_waits(links: Graph, market: Market) -> Bool {
  links.node_count == market.sales.size and every sale in 0..market.sales.size, other: u32 {
    if must_wait(market, Int(other), sale) or must_wait(market, sale, Int(other)) {
      links.has_edge(sale, other)
    }
  }
}

spec fn goes_both_ways(links: Graph) -> Bool {
  every from in 0..links.node_count, to in 0..links.node_count {
    if links.has_edge(from, u32(to)) { links.has_edge(to, u32(from)) }
  }
}

// Whether no link leads out of these sales.
spec fn no_link_leaves(links: Graph, sales: Set<SaleId>) -> Bool {
  every from in 0..links.node_count, to in 0..links.node_count {
    if sales.has(from) and links.has_edge(from, u32(to)) { sales.has(to) }
  }
}

// Sales that wait for each other share a party in any listing, but a Market doesn't promise that.
fn links_of(market: Market, roles: [Role]) -> Graph {
  claim has_waits(result, market), goes_both_ways(result)

  var edges = market.waits().map(wait => (Int(wait.later), Int(wait.earlier)))
  edges.append(roles.flat_map(role => edges_of(role)))
  graph_of(market, edges + edges.map(edge => (edge.1, edge.0)))
}

fn edges_of(role: Role) -> List<(Int, Int)> {
  if not role.links_its_sales() { return [] }
  sales = role.sales()
  sales.map(sale => (Int(sales[0]), Int(sale)))
}

fn linked_with(market: Market, links: Graph, sale: SaleId) -> List<SaleId> {
  proved require has_waits(links, market)
  claim result.has(sale), stands_apart(market, result)
  claim every from in result, to in 0..links.node_count {
    if links.has_edge(from, u32(to)) { result.has(to) }
  }

  claim every seen: Set<SaleId> {
    if goes_both_ways(links) and no_link_leaves(links, seen) and not seen.has(sale) {
      every member in result { not seen.has(member) }
    }
  }

  // allow(slow-guard): it only checks the one sale.
  found = links.reachable([sale])
  prove every member in found, other in 0..market.sales.size {
    if must_wait(market, other, member) or must_wait(market, member, other) {
      any each in found { each == other }
    }
  }

  prove every seen: Set<SaleId> {
    if goes_both_ways(links) and no_link_leaves(links, seen) and not seen.has(sale) {
      every i in 0..found.size { not seen.has(found[i]) }
    }
  } by {
    finds_none_seen(links, seen, sale, found, found.size)
  }

  found.map(each => Size(each)).sorted()
}

// Returns the group of each of these sales, once each.
pub fn groups_of(market: Market, risks: Risks, sales: [SaleId]) -> List<List<SaleId>> {
  proved require risks.are_of(market)
  proved require is_self_contained(market, sales)
  claim are_groups_of(market, sales, result)

  var groups = List<List<SaleId>>(), seen = Set<SaleId>()
  for at, sale in sales {
    invariant every done in seen {
      any group in groups { group.has(done) }
    }

    invariant every done in sales[..at] { seen.has(done) }

    if seen.has(sale) { continue }
    group = group_of(market, risks, sale)
    prove every member in group { sales.has(member) } by {
      holds_all_it_depends_on(market, sales, sale, member)
    }

    seen.extend(group)
    groups.push(group)
  }

  groups
}

// A sale that depends on this one holds up fewer, unless they're in a ring.
fn group_of(market: Market, risks: Risks, sale: SaleId) -> List<SaleId> {
  require sale < market.sales.size
  proved require risks.are_of(market)
  claim result.has(sale), is_group(market, result)

  // Most sales are in no ring, which shows without a search.
  needed = risks.dependence.prerequisites_of(market, sale)
  if needed.all(other => other == sale or risks.held_up[other] != risks.held_up[sale]) {
    proof is_in_no_ring(market, sale)
    return [sale]
  }

  stopped = risks.dependence.stopped_with(market, [sale])
  group = stopped.filter(other => risks.held_up[other] == risks.held_up[sale]).sorted()
  prove every other in 0..market.sales.size {
    group.has(other) == are_tied(market, other, sale)
  } by {
    if depends_on(market, other, sale) { later_sales_hold_up_fewer(market, other, sale) }
  }

  proof is_group_of(market, group, sale)
  group
}
