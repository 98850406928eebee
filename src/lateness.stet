// Finds the steps that are too late. Such a step is due after the last chance that it would have if
// every other step were finished.
import ./calendar { Day, DayOrNone, no_day }
import ./deadlines { calendar_ends, latest_days }
import ./market { SaleId, Step }
import ./plan { Plan }
import ./schedule { earliest_days }

// The first and last days on which each sale could close if every step were finished. A sale that
// falls through has neither.
pub type Lateness { pub readonly earliest: List<DayOrNone>, latest: List<DayOrNone> }

pub fn Lateness.new(plan: Plan) -> Lateness {
  finished = plan.market.with_steps_finished()
  earliest = plan.without_fallen(earliest_days(finished, plan.start))
  latest =
    latest_days(finished, plan.start, plan.risks.dependence, earliest, calendar_ends(earliest))
  Lateness { earliest, latest }
}

// Returns the last chance of a step that's too late, and none for any other.
pub fn Lateness.missed_chance(self, sale: SaleId, step: Step) -> Day? {
  last_chance = try Day.of(@latest[sale])
  if step.due is some(due) and due > last_chance { last_chance } else { none }
}
