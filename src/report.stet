// Writes a plan as plain text.
import printf
import ./chains { Chain }
import ./market { SaleId }
import ./names { Names }
import ./plan { Plan }
import ./wording

pub fn text(plan: Plan, names: Names) -> Text {
  var lines: List<Text> = [names.title, wording.start_text(plan)]
  for index, chain in plan.chains {
    lines.extend(["", "Chain {index + 1}: {wording.chain_text(plan, names, chain)}"])
    for sale in chain.sales { lines.append(sale_lines(plan, names, chain, sale)) }
    lines.append(weak_link_lines(plan, names, chain))
    for ring in chain.rings { lines.push("  {wording.ring_text(names, ring)}") }
    for conflict in chain.conflicts {
      for at, sentence in wording.conflict_sentences(plan, names, conflict) {
        lines.push(if at == 0 { "  {sentence}" } else { "    {sentence}" })
      }
    }
  }

  lines.map(line => "{printf.replace_control_chars(line)}\n").join("")
}

const date_width = 21

fn sale_lines(plan: Plan, names: Names, chain: Chain, id: SaleId) -> List<Text> {
  sale = plan.market.sales[id]
  indent = " ".repeat(2 + date_width)
  sellers = wording.parties_text(names, sale.sellers)
  buyers: Text = if sale.buyers.is_empty() {
    "no buyer yet"
  } else {
    wording.parties_text(names, sale.buyers)
  }

  var lines: List<Text> = [
    "  {wording.outcome_text(plan.outcome(id)).pad_end(date_width)}{names.addresses[id]}",
    "{indent}{sellers} -> {buyers}",
  ]

  for at, step in wording.steps_shown(plan, chain, id) {
    due: Text = wording.due_text(plan, step).map(text => "{text}, ") else ""
    lines.push("{indent}To do: {names.steps[id][at]} ({due}{wording.held_up_text(plan, id)})")
  }

  lines
}

fn weak_link_lines(plan: Plan, names: Names, chain: Chain) -> List<Text> {
  weak_links = plan.risks.weak_links(chain.parties)
  if weak_links.is_empty() or chain.withdrawn is not none { return [] }

  var lines: List<Text> = ["  One withdrawal would break the chain:"]
  for party in weak_links {
    stopped = plan.risks.withdrawals[party].stopped
    lines.push("    {names.parties[party]} would stop {stopped} of {chain.sales.size} sales")
  }

  lines
}
