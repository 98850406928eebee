// Works out how late the steps of each sale could be.
import ./calendar { Closures, Day, DayOrNone, last_day, no_day }
import ./deadlines { latest_days }
import ./market { SaleId, Step }
import ./plan { Plan }

// The latest due dates for any one step of a sale. With `last_chance` no sale loses its date, and
// with `needed_by` its chain doesn't end later either.
pub data Limits { needed_by: Day, last_chance: Day? }

// A step may be due on any day up to its sale's in some schedule that works. So its limits are that
// sale's days in the latest schedule that ends each chain on time, and in the latest of all.
pub type Slack { on_time: List<DayOrNone>, latest: List<DayOrNone>, closures: Closures }

pub fn Slack.new(plan: Plan) -> Slack {
  days = List.filled_by(plan.market.sales.size, sale => plan.closing_day(sale))
  any_day: List<DayOrNone> = days.map(day => if day == no_day { no_day } else { last_day })
  var chain_ends = copy any_day
  for chain in plan.chains {
    dated = chain.sales.filter(sale => days[sale] != no_day)
    end = dated.map(sale => days[sale]).max() else continue
    for sale in dated { chain_ends[sale] = end }
  }

  Slack {
    on_time: latest_days(plan.market, plan.start, plan.risks.dependence, days, chain_ends),
    latest: latest_days(plan.market, plan.start, plan.risks.dependence, days, any_day),
    closures: plan.market.closures,
  }
}

// Returns none for a sale that has no date or falls through.
pub fn Slack.limits(self, sale: SaleId) -> Limits? {
  needed_by = try Day.of(@on_time[sale])
  latest = try Day.of(@latest[sale])
  Limits {
    needed_by,
    last_chance: if ends_the_calendar(@closures, latest) { none } else { latest },
  }
}

// Whether only closed weekdays are left after `day`. Running out of calendar is no last chance.
fn ends_the_calendar(closures: Closures, day: Day) -> Bool {
  every later in day + 1..=min(day + 7, last_day) { closures.has_weekday_of(later) }
}

pub fn Limits.days_to_spare(self, plan: Plan, step: Step) -> Int {
  if step.due is some(due) and not plan.is_overdue(step) { return @needed_by - due }
  @needed_by - min(plan.today, plan.start)
}
