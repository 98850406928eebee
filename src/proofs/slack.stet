part of slack

// A schedule still works if the step is now due by its sale's day.
proof fn allows_new_due(
  market: Market,
  changed: Market,
  start: Day,
  sale: SaleId,
  at: Size,
  due: Day,
  days: [DayOrNone],
) {
  require has_new_due(market, changed, sale, at, due)
  require is_workable(market, start, days), due <= days[sale]
  claim is_workable(changed, start, days)
}

// A schedule that works when the step is due after its sale's day would have worked before.
proof fn allows_old_due(
  market: Market,
  changed: Market,
  start: Day,
  sale: SaleId,
  at: Size,
  due: Day,
  before: [DayOrNone],
  after: [DayOrNone],
) {
  require has_new_due(market, changed, sale, at, due)
  require is_workable(market, start, before), before[sale] <= due
  require is_workable(changed, start, after)
  claim is_workable(market, start, after), due <= after[sale]
}

// If one chain ends on time in `after`, then with the others left as they were, they all do.
proof fn is_within_on_time(
  plan: Plan,
  slack: Slack,
  chain: Chain,
  before: [DayOrNone],
  after: [DayOrNone],
) {
  require slack.is_of(plan, before), plan.chains.has(chain)
  require is_workable(plan.market, plan.start, before), is_workable(plan.market, plan.start, after)
  require keeps_dates(before, after), ends_no_later(chain.sales, before, after)
  claim every sale in chain.sales { after[sale] <= slack.on_time[sale] }

  spec mixed: [DayOrNone] = range_list(0, before.size)
    .map(sale => if chain.sales.has(sale) { after[sale] } else { before[sale] })
  prove stands_apart(plan.market, chain.sales)
  prove is_workable(plan.market, plan.start, mixed)
  prove keeps_dates(before, mixed)
  prove every other in plan.chains { ends_no_later(other.sales, before, mixed) }
  prove are_within(mixed, slack.on_time)
}
