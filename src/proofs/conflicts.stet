part of conflicts

spec fn waits_for_undated(market: Market, days: [DayOrNone], group: [SaleId]) -> Bool {
  any sale in group, earlier in 0..days.size {
    must_wait(market, earlier, sale) and days[earlier] == no_day and not group.has(earlier)
  }
}

spec fn is_dated_or_waiting(market: Market, days: [DayOrNone], group: [SaleId]) -> Bool {
  (every sale in group { days.get(sale) != no_day }) or waits_for_undated(market, days, group)
}

spec fn is_accounted_for(
  market: Market,
  days: [DayOrNone],
  conflicts: [Conflict],
  group: [SaleId],
) -> Bool {
  is_dated_or_waiting(market, days, group) or any conflict in conflicts { conflict.sales == group }
}

// Unless an undated group waits for another, giving it this day would break no rule. But no
// workable schedule dates a sale that ours doesn't.
proof fn could_close_unless_waiting(
  market: Market,
  start: Day,
  days: [DayOrNone],
  group: [SaleId],
  parties: [PartyId],
  day: DayOrNone,
) {
  require is_workable(market, start, days), is_never_late(market, start, days)
  require group.size > 0,
    every sale in group { is_ready(market, days, sale, day) and days[sale] == no_day }
  require start <= day < no_day, can_move(market, parties, day)
  require every sale in group {
    market.sales[sale].agreed is none or market.sales[sale].agreed == day
  }

  require every party: PartyId {
    if is_involved(market, group, party) { parties.has(party) }
  }

  claim waits_for_undated(market, days, group)

  if not waits_for_undated(market, days, group) {
    spec other: [DayOrNone] =
      range_list(0, days.size).map(sale => if group.has(sale) { day } else { days[sale] })
    prove every sale in group { suits(market, market.sales[sale], start, day) } by {
      prove every party in market.sales[sale].sellers { is_involved(market, group, party) }
      prove every party in market.sales[sale].buyers { is_involved(market, group, party) }
    }

    prove each_suits(market, start, other)
    prove is_workable(market, start, other)
    prove days[group[0]] <= other[group[0]]
  }
}

// Each step back from an undated sale reaches one that holds up more, so the steps end at a
// conflict.
proof fn leads_back_to_a_conflict(
  market: Market,
  days: [DayOrNone],
  sales: [SaleId],
  groups: [List<SaleId>],
  conflicts: [Conflict],
  sale: SaleId,
) {
  require days.size == market.sales.size, sales.has(sale)
  require is_self_contained(market, sales), are_groups_of(market, sales, groups)
  require every group in groups { is_accounted_for(market, days, conflicts, group) }
  claim is_explained(market, days, conflicts, sale)
  decreases market.sales.size - number_held_up(market, sale)

  group = groups.first_where(each => each.has(sale)) else return
  prove every member in group, earlier in 0..days.size {
    if must_wait(market, earlier, member) and days[earlier] == no_day and not group.has(earlier) {
      is_explained(market, days, conflicts, sale)
    }
  } by {
    waiting_is_depending(market, member, earlier)
    dependence_is_transitive(market, sale, member, earlier)
    later_sales_hold_up_fewer(market, sale, earlier)
    leads_back_to_a_conflict(market, days, sales, groups, conflicts, earlier)
  }
}
