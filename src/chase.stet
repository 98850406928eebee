// Writes a plan's unfinished steps as plain text, beginning with those that are too late, and then
// those that can slip the least.
import ./calendar { Day, day_text }
import ./chains { Chain }
import ./knock_on { KnockOns, first_conflicts }
import ./market { SaleId }
import ./names { Names }
import ./plan { Plan }
import ./slack { Slack }
import ./text_page { printable, row }
import ./wording

// The lines for a chain's steps, in the three parts that they're listed in.
type Agenda { too_late: List<Text> = [], in_time: List<Entry> = [], undated: List<Text> = [] }

type Entry { days_to_spare: Int, lines: List<Text> }

pub fn text(plan: Plan, names: Names) -> Text {
  slack = Slack(plan)
  start = day_text(plan.start)
  subtitle = "How long each step can slip without delaying its chain, for dates from {start}"
  printable(text_page.lines(plan, names, subtitle, chain => chain_body(plan, names, slack, chain)))
}

fn chain_body(plan: Plan, names: Names, slack: Slack, chain: Chain) -> List<Text> {
  knock_ons = first_conflicts(plan, slack, chain)
  var agenda = Agenda {}
  for sale in chain.sales {
    if plan.outcome(sale) is :falls_through { continue }
    for at in 0..plan.market.sales[sale].steps.size {
      agenda.add(plan, names, slack, knock_ons, sale, at)
    }
  }

  // The sort is stable, so ties keep the report's order.
  agenda.in_time.sort_by_int(entry => entry.days_to_spare)
  lines = agenda.too_late + agenda.in_time.flat_map(entry => entry.lines) + agenda.undated
  if lines.is_empty() { ["  No steps to chase"] } else { lines }
}

fn Agenda.add(
  edit self,
  plan: Plan,
  names: Names,
  slack: Slack,
  knock_ons: KnockOns,
  sale: SaleId,
  at: Size,
) {
  step = plan.market.sales[sale].steps[at]
  title = "{names.addresses[sale]}: {names.steps[sale][at]}"
  due: Text = wording.due_text(plan, step) else "no due date"
  match slack.timing(sale, step) {
    :too_late(day) => {
      missed = last_chance_row(day, names.addresses[knock_ons[(sale, at)]])
      @too_late.append([row("Too late", title), row("", due), missed])
    }
    :in_time(limits) => {
      days_to_spare = limits.days_to_spare(plan, step)
      var lines: List<Text> = [
        row(wording.spare_text(days_to_spare), title),
        row("", "{due}, needed by {day_text(limits.needed_by)}"),
      ]

      if limits.last_chance is some(day) {
        lines.push(last_chance_row(day, names.addresses[knock_ons[(sale, at)]]))
      }

      @in_time.push(Entry { days_to_spare, lines })
    }
    :undated => {
      outcome = wording.outcome_text(plan.outcome(sale))
      @undated.append([row(outcome, title), row("", due)])
    }
  }
}

fn last_chance_row(day: Day, conflict: Str) -> Text {
  row("", "{wording.last_chance_text(day)}, or dates conflict at {conflict}")
}
