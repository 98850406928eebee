// Writes a plan's unfinished steps as plain text, beginning with those that can slip the least.
import ./calendar { day_text }
import ./chains { Chain }
import ./knock_on { first_conflicts }
import ./market { SaleId }
import ./names { Names }
import ./plan { Plan }
import ./report { date_width }
import ./slack { Slack }
import ./wording

// One step's lines. It has no days to spare if its sale has no date.
type Entry { to_spare: Int?, lines: List<Text> }

pub fn text(plan: Plan, names: Names) -> Text {
  slack = Slack(plan)
  var lines: List<Text> = [
    names.title,
    "How long each step can slip without delaying its chain, for dates from {day_text(plan.start)}",
  ]

  for index, chain in plan.chains {
    lines.extend(["", report.chain_heading(plan, names, chain, index + 1)])
    lines.append(chain_body(plan, names, slack, chain))
  }

  report.printable(lines)
}

fn chain_body(plan: Plan, names: Names, slack: Slack, chain: Chain) -> List<Text> {
  conflicts = first_conflicts(plan, slack, chain)
  var entries = List<Entry>()
  for sale in chain.sales {
    if plan.outcome(sale) is :falls_through { continue }
    for at in 0..plan.market.sales[sale].steps.size {
      entries.push(entry_of(plan, names, slack, conflicts, sale, at))
    }
  }

  if entries.is_empty() { return ["  No steps to chase"] }

  // The sort is stable, so ties keep the report's order.
  entries.sort_by_int(entry => entry.to_spare else Int.max_value())
  entries.flat_map(entry => entry.lines)
}

fn entry_of(
  plan: Plan,
  names: Names,
  slack: Slack,
  conflicts: Map<SaleId, SaleId>,
  sale: SaleId,
  at: Size,
) -> Entry {
  step = plan.market.sales[sale].steps[at]
  title = "{names.addresses[sale]}: {names.steps[sale][at]}"
  due: Text = wording.due_text(plan, step) else "no due date"
  limits = slack.limits(sale) else {
    outcome = wording.outcome_text(plan.outcome(sale))
    return Entry { to_spare: none, lines: [row(outcome, title), row("", due)] }
  }

  to_spare = limits.days_to_spare(plan, step)
  var lines: List<Text> = [
    row(wording.spare_text(to_spare), title),
    row("", "{due}, needed by {day_text(limits.needed_by)}"),
  ]

  if limits.last_chance is some(day) {
    conflict = names.addresses[conflicts[sale]]
    lines.push(row("", "{wording.last_chance_text(day)}, or dates conflict at {conflict}"))
  }

  Entry { to_spare, lines }
}

// A count that overflows its column still has a space after it.
fn row(left: Str, right: Str) -> Text { "  {left.pad_end(date_width - 1)} {right}" }
