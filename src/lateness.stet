// Finds the steps that are too late. Such a step is due after the last chance that it would have if
// every other step were finished.
import ./calendar { Day, DayOrNone, no_day }
import ./deadlines { are_within, calendar_ends, keeps_dates, latest_days }
import ./market { Market, SaleId, Step, differ_only_in_steps, must_wait }
import ./plan { Plan }
import ./schedule { can_move, earliest_days, is_workable }

// The first and last days on which each sale could close if every step were finished. A sale that
// falls through has neither.
pub type Lateness { pub readonly earliest: List<DayOrNone>, latest: List<DayOrNone> }

// Whether these days would break no rule if every step were finished.
spec fn works_if_finished(market: Market, start: Int, days: [DayOrNone]) -> Bool {
  days.size == market.sales.size
    and (every id, sale in market.sales {
      days[id] == no_day
        or (days[id] >= start
          and (sale.agreed is none or sale.agreed == days[id])
          and can_move(market, sale.sellers, days[id])
          and can_move(market, sale.buyers, days[id]))
    })
    and every earlier in 0..days.size, later in 0..days.size {
      if must_wait(market, earlier, later) { days[earlier] <= days[later] }
    }
}

// Whether `days` has a date for each sale that has one in `best`, unless it falls through.
spec fn dates_as_many(plan: Plan, best: [DayOrNone], days: [DayOrNone]) -> Bool {
  best.size == days.size and every sale, day in best {
    day == no_day or plan.has_fallen(sale) or days[sale] != no_day
  }
}

// Whether `latest` dates all the sales that finishing every step would, and as late as could be.
pub spec fn Lateness.is_of(self, plan: Plan) -> Bool {
  works_if_finished(plan.market, plan.start, @latest)
    and (every sale, day in @latest { day == no_day or not plan.has_fallen(sale) })
    and every other: List<DayOrNone> {
      if works_if_finished(plan.market, plan.start, other) {
        dates_as_many(plan, other, @latest)
          and (not keeps_dates(@latest, other) or are_within(other, @latest))
      }
    }
}

pub fn Lateness.new(plan: Plan) -> Lateness {
  claim result.is_of(plan)

  finished = plan.market.with_steps_finished()
  prove every days: List<DayOrNone> {
    is_workable(finished, plan.start, days) == works_if_finished(plan.market, plan.start, days)
  }

  earliest = plan.without_fallen(earliest_days(finished, plan.start))
  latest =
    latest_days(finished, plan.start, plan.risks.dependence, earliest, calendar_ends(earliest))
  Lateness { earliest, latest }
}

// Returns the last chance of a step that's too late, and none for any other.
pub fn Lateness.missed_chance(self, sale: SaleId, step: Step) -> Day? {
  last_chance = try Day.of(@latest[sale])
  if step.due is some(due) and due > last_chance { last_chance } else { none }
}

// Whether `mended` is `market` with each step that's too late due on its last chance.
spec fn is_mended(market: Market, lateness: Lateness, mended: Market) -> Bool {
  differ_only_in_steps(market, mended)
    and lateness.latest.size == market.sales.size
    and every id, sale in market.sales {
      mended.sales[id].steps.size == sale.steps.size and every at, step in sale.steps {
        mended.sales[id].steps[at].due == (lateness.missed_chance(id, step) else step.due)
      }
    }
}

// Bring each step that's too late forward to its last chance, and date every sale afresh. Each sale
// that finishing all the steps would give a date has one, unless it falls through.
pub proof fn chasing_late_steps_is_enough(
  plan: Plan,
  lateness: Lateness,
  mended: Market,
  if_finished: List<DayOrNone>,
  if_mended: List<DayOrNone>,
) {
  require lateness.is_of(plan), is_mended(plan.market, lateness, mended)
  require if_finished == earliest_days(plan.market.with_steps_finished(), plan.start)
  require if_mended == earliest_days(mended, plan.start)

  claim dates_as_many(plan, if_finished, if_mended)

  prove works_if_finished(plan.market, plan.start, if_finished)
  prove is_workable(mended, plan.start, lateness.latest)
}

// Whether `alone` is `market` with every step finished but this one of `sale`.
spec fn has_only_step(market: Market, alone: Market, sale: SaleId, step: Step) -> Bool {
  differ_only_in_steps(market, alone)
    and sale < market.sales.size
    and alone.sales[sale].steps == [step]
    and every id, other in alone.sales { id == sale or other.steps.size == 0 }
}

// Finish every step but one, which may be due on any day. It's too late just when it costs a sale
// the date that finishing it too would give, and that's just when it's due after its last chance.
pub proof fn too_late_is_exact(
  plan: Plan,
  lateness: Lateness,
  sale: SaleId,
  step: Step,
  alone: Market,
  if_finished: List<DayOrNone>,
  if_alone: List<DayOrNone>,
) {
  require lateness.is_of(plan), has_only_step(plan.market, alone, sale, step)
  require if_finished == earliest_days(plan.market.with_steps_finished(), plan.start)
  require if_alone == earliest_days(alone, plan.start)

  claim (lateness.missed_chance(sale, step) is none) == dates_as_many(plan, if_finished, if_alone)
  claim if lateness.missed_chance(sale, step) is some(day) {
    every other: Step {
      (lateness.missed_chance(sale, other) is none) == ((other.due else day) <= day)
    }
  }

  prove works_if_finished(plan.market, plan.start, if_finished)
  prove works_if_finished(plan.market, plan.start, if_alone)
  prove is_workable(plan.market.with_steps_finished(), plan.start, lateness.latest)

  if lateness.missed_chance(sale, step) is none {
    prove is_workable(alone, plan.start, lateness.latest)
  }
}
