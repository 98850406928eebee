part of grouping

pub proof fn later_sales_hold_up_fewer(market: Market, later: Int, earlier: Int) {
  require 0 <= earlier < market.sales.size, depends_on(market, later, earlier)
  claim number_held_up(market, later) <= number_held_up(market, earlier)
  claim (number_held_up(market, later) == number_held_up(market, earlier))
    == depends_on(market, earlier, later)

  prove depends_on(market, earlier, earlier)
  prove every sale in 0..market.sales.size {
    if depends_on(market, sale, later) { depends_on(market, sale, earlier) }
  } by {
    dependence_is_transitive(market, sale, later, earlier)
  }

  counts_subset(
    market.sales.size,
    sale => depends_on(market, sale, later),
    sale => depends_on(market, sale, earlier),
  )
}

proof fn is_in_no_ring(market: Market, sale: SaleId) {
  require sale < market.sales.size
  require every other in 0..market.sales.size {
    if other != sale and must_wait(market, other, sale) {
      number_held_up(market, other) != number_held_up(market, sale)
    }
  }

  claim is_group(market, [sale])

  prove every other in 0..market.sales.size {
    if are_tied(market, other, sale) { other == sale }
  } by {
    if other != sale {
      depends_by_a_wait(market, sale, other)
      prove every last in 0..market.sales.size {
        if must_wait(market, last, sale) and depends_on(market, last, other) { last == sale }
      } by {
        dependence_is_transitive(market, last, other, sale)
        waiting_is_depending(market, sale, last)
        later_sales_hold_up_fewer(market, last, sale)
      }
    }
  }
}

proof fn is_group_of(market: Market, group: [SaleId], sale: SaleId) {
  require sale < market.sales.size,
    group.all_distinct(each => each),
    every member in group { member < market.sales.size }
  require every other in 0..market.sales.size { group.has(other) == are_tied(market, other, sale) }
  claim group.has(sale), is_group(market, group)

  prove every member in group, other in 0..market.sales.size {
    are_tied(market, other, member) == are_tied(market, other, sale)
  } by {
    if are_tied(market, other, member) { dependence_is_transitive(market, other, member, sale) }
  }
}

pub proof fn group_shares_a_day(market: Market, start: Day, days: [DayOrNone], group: [SaleId]) {
  require is_workable(market, start, days), is_group(market, group)
  claim every sale in group { days[sale] == days[group[0]] }

  prove every sale in group { days[sale] == days[group[0]] } by {
    days_follow_dependence(market, start, days, sale, group[0])

    // Each depends on the other, so neither is the earlier.
    days_follow_dependence(market, start, days, group[0], sale)
  }
}

// A search that begins outside the sales that were seen never enters them, as no link leads out.
proof fn finds_none_seen(links: Graph, seen: Set<SaleId>, sale: SaleId, found: [u32], count: Int) {
  require goes_both_ways(links),
    no_link_leaves(links, seen),
    not seen.has(sale),
    0 <= count <= found.size
  require every i in 0..found.size {
    found[i] < links.node_count
      and (found[i] == sale or any j in 0..i { links.has_edge(found[j], found[i]) })
  }

  claim every i in 0..count { not seen.has(found[i]) }

  if count > 0 { finds_none_seen(links, seen, sale, found, count - 1) }
}
