// Works out how late the steps of each sale could be.
part proofs/slack

import ./calendar { Closures, Day, DayOrNone, first_day, is_closed, last_day, no_day }
import ./chains { Chain, share_no_sale }
import ./deadlines { are_within, calendar_ends, keeps_dates, latest_days }
import ./dependence { stands_apart }
import ./lateness { Lateness }
import ./market { Market, SaleId, Step, differ_only_in_steps, must_wait }
import ./plan { Plan }
import ./schedule { each_suits, earliest_days, is_workable, suits }

// The latest due dates for any one step of a sale. With `last_chance` no sale loses its date, and
// with `needed_by` its chain doesn't end later either.
pub data Limits { needed_by: Day, last_chance: Day? }

// How one step stands. One that's too late has just the last chance that it missed, since its
// sale's limits would give it days to spare.
pub type Timing =
  | too_late(last_chance: Day)
  | in_time(Limits)
  | undated  // Its sale has no date or falls through, so it has no limits.

// A step may be due on any day up to its sale's in some schedule that works. So its limits are that
// sale's days in the latest schedule that ends each chain on time, and in the latest of all.
pub type Slack {
  on_time: List<DayOrNone>,
  latest: List<DayOrNone>,
  closures: Closures,
  lateness: Lateness,
}

// Whether none of a chain's sales that have dates in `before` is later in `after` than all of them
// were.
spec fn ends_no_later(sales: [SaleId], before: [DayOrNone], after: [DayOrNone]) -> Bool {
  before.size == after.size and every sale in sales {
    sale < before.size
      and (before[sale] == no_day
        or any last in sales { last < before.size and after[sale] <= before[last] < no_day })
  }
}

spec fn is_on_time(chains: [Chain], before: [DayOrNone], after: [DayOrNone]) -> Bool {
  keeps_dates(before, after) and every chain in chains { ends_no_later(chain.sales, before, after) }
}

// Whether these are the two latest schedules, for a plan whose sales close on `days`.
spec fn Slack.is_of(self, plan: Plan, days: [DayOrNone]) -> Bool {
  @closures == plan.market.closures
    and is_workable(plan.market, plan.start, @latest)
    and is_workable(plan.market, plan.start, @on_time)
    and keeps_dates(days, @latest)
    and is_on_time(plan.chains, days, @on_time)
    and (every sale, day in days { (day == no_day) == (@on_time[sale] == no_day) })
    and every other: List<DayOrNone> {
      if is_workable(plan.market, plan.start, other) and keeps_dates(days, other) {
        are_within(other, @latest)
          and (not is_on_time(plan.chains, days, other) or are_within(other, @on_time))
      }
    }
}

pub fn Slack.new(plan: Plan) -> Slack {
  claim result.is_of(plan, plan.closing_days()), result.lateness.is_of(plan)

  days = plan.closing_days()
  dependence = plan.risks.dependence
  Slack {
    on_time: latest_days(plan.market, plan.start, dependence, days, chain_ends(plan.chains, days)),
    latest: latest_days(plan.market, plan.start, dependence, days, calendar_ends(days)),
    closures: plan.market.closures,
    lateness: Lateness(plan),
  }
}

// The deadlines that keep each sale from losing its date, and each chain from ending later.
fn chain_ends(chains: [Chain], days: [DayOrNone]) -> List<DayOrNone> {
  proved require share_no_sale(chains),
    every chain in chains, sale in chain.sales { sale < days.size }
  claim are_within(days, result)
  claim every other: List<DayOrNone> {
    are_within(other, result) == is_on_time(chains, days, other)
  }

  var ends = calendar_ends(days)
  for at, chain in chains {
    invariant are_within(days, ends), keeps_dates(days, ends)
    invariant every done in chains[..at], sale in done.sales {
      days[sale] == no_day or is_end(done.sales, days, ends[sale])
    }

    invariant every sale, end in ends {
      end >= last_day or any done in chains[..at] { done.sales.has(sale) }
    }

    end_together(edit ends, chain.sales, days)
  }

  ends
}

// Whether `day` is the latest date of these sales.
spec fn is_end(sales: [SaleId], days: [DayOrNone], day: Int) -> Bool {
  day != no_day
    and (any last in sales { last < days.size and days[last] == day })
    and every sale in sales {
      sale < days.size and (days[sale] <= day or days[sale] == no_day)
    }
}

fn end_together(edit ends: List<DayOrNone>, sales: [SaleId], days: [DayOrNone]) {
  proved require ends.size == days.size, every sale in sales { sale < days.size }
  claim ends.size == days.size
  claim every sale, end in ends {
    if sales.has(sale) and days[sale] != no_day {
      is_end(sales, days, end)
    } else {
      end == (old ends)[sale]
    }
  }

  dated = sales.filter(sale => days[sale] != no_day)
  last = dated.map(sale => days[sale]).max() else return
  for sale in dated { ends[sale] = last }
}

pub fn Slack.timing(self, sale: SaleId, step: Step) -> Timing {
  claim match result {
    :too_late(day) => @lateness.missed_chance(sale, step) == day
    :in_time(limits) => @lateness.missed_chance(sale, step) is none and @limits(sale) == limits
    :undated => @lateness.missed_chance(sale, step) is none and @limits(sale) is none
  }

  if @lateness.missed_chance(sale, step) is some(day) { return :too_late(day) }
  if @limits(sale) is some(limits) { :in_time(limits) } else { :undated }
}

// The day that a sale would have if every step were finished.
pub fn Slack.day_if_finished(self, sale: SaleId) -> DayOrNone { @lateness.earliest[sale] }

// Returns none for a sale that has no date or falls through. Other modules have to ask `timing`,
// since these don't apply to a step that's too late.
fn Slack.limits(self, sale: SaleId) -> Limits? {
  needed_by = try Day.of(@on_time[sale])
  latest = try Day.of(@latest[sale])
  Limits {
    needed_by,
    last_chance: if ends_the_calendar(@closures, latest) { none } else { latest },
  }
}

// Whether only closed weekdays are left after `day`. Running out of calendar is no last chance.
fn ends_the_calendar(closures: Closures, day: Day) -> Bool {
  claim result or day < last_day
  claim if result { day > last_day - 7 or is_closed(closures, day) }

  every later in day + 1..=min(day + 7, last_day) { closures.has_weekday_of(later) }
}

pub fn Limits.days_to_spare(self, plan: Plan, step: Step) -> Int {
  claim result == @needed_by - max(step.due else first_day, min(plan.today, plan.start))

  if step.due is some(due) and not plan.is_overdue(step) { return @needed_by - due }
  @needed_by - min(plan.today, plan.start)
}

// Whether `changed` is `market` but for one step's due date.
spec fn has_new_due(market: Market, changed: Market, sale: SaleId, at: Size, due: Int) -> Bool {
  differ_only_in_steps(market, changed)
    and sale < market.sales.size
    and at < market.sales[sale].steps.size
    and every id, before in market.sales {
      after = changed.sales[id]
      after.steps.size == before.steps.size and every place, step in after.steps {
        step.due == if id == sale and place == at { due } else { before.steps[place].due }
      }
    }
}

// Change one step's due date, and date every sale afresh. No sale loses its date and the chain ends
// no later just when the step is due by its needed-by day.
pub proof fn needed_by_is_exact(
  plan: Plan,
  slack: Slack,
  chain: Chain,
  sale: SaleId,
  at: Size,
  due: Day,
  changed: Market,
  before: List<DayOrNone>,
  after: List<DayOrNone>,
) {
  require plan.chains.has(chain), chain.sales.has(sale), plan.outcome(sale) is :dated(_)
  require before == plan.closing_days(), slack.is_of(plan, before)
  require has_new_due(plan.market, changed, sale, at, due),
    after == earliest_days(changed, plan.start)

  claim slack.limits(sale) is some(limits)
    and (due <= limits.needed_by)
      == (keeps_dates(before, after) and ends_no_later(chain.sales, before, after))

  if due <= slack.on_time[sale] {
    allows_new_due(plan.market, changed, plan.start, sale, at, due, slack.on_time)
  } else if keeps_dates(before, after) and ends_no_later(chain.sales, before, after) {
    allows_old_due(plan.market, changed, plan.start, sale, at, due, before, after)
    is_within_on_time(plan, slack, chain, before, after)
  }
}

// No sale loses its date just when the step is due by its last chance. If it has none, then any day
// will do until the calendar's last week.
pub proof fn last_chance_is_exact(
  plan: Plan,
  slack: Slack,
  sale: SaleId,
  at: Size,
  due: Day,
  changed: Market,
  before: List<DayOrNone>,
  after: List<DayOrNone>,
) {
  require sale < plan.market.sales.size, plan.outcome(sale) is :dated(_)
  require before == plan.closing_days(), slack.is_of(plan, before)
  require has_new_due(plan.market, changed, sale, at, due),
    after == earliest_days(changed, plan.start)

  claim slack.limits(sale) is some(limits) and match limits.last_chance {
    some(day) => day < last_day and (due <= day) == keeps_dates(before, after)
    none => due > last_day - 7 or keeps_dates(before, after)
  }

  if due <= slack.latest[sale] {
    allows_new_due(plan.market, changed, plan.start, sale, at, due, slack.latest)
  } else {
    allows_old_due(plan.market, changed, plan.start, sale, at, due, before, after)
  }
}
