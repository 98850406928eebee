// Writes a plan as plain text.
import ./chains { Chain }
import ./conflicts { Conflict }
import ./market { SaleId }
import ./names { Names }
import ./plan { Plan }
import ./text_page { printable, row }
import ./wording

pub fn text(plan: Plan, names: Names) -> Text { printable(all_lines(plan, names)) }

fn all_lines(plan: Plan, names: Names) -> List<Text> {
  claim every chain in plan.chains, sale in chain.sales { result.has(date_line(plan, names, sale)) }
  claim every chain in plan.chains, ring in chain.rings { result.has(ring_line(names, ring)) }
  claim every chain in plan.chains, conflict in chain.conflicts, line in conflict_lines(
    plan, names, conflict,
  ) {
    result.has(line)
  }

  text_page.lines(plan, names, wording.start_text(plan), chain => chain_body(plan, names, chain))
}

fn chain_body(plan: Plan, names: Names, chain: Chain) -> List<Text> {
  claim every sale in chain.sales { result.has(date_line(plan, names, sale)) }
  claim every ring in chain.rings { result.has(ring_line(names, ring)) }
  claim every conflict in chain.conflicts, line in conflict_lines(plan, names, conflict) {
    result.has(line)
  }

  chain.sales.flat_map(sale => sale_lines(plan, names, chain, sale))
    + weak_link_lines(names, chain)
    + chain.rings.map(ring => ring_line(names, ring))
    + chain.conflicts.flat_map(conflict => conflict_lines(plan, names, conflict))
}

fn ring_line(names: Names, ring: [SaleId]) -> Text { "  {wording.ring_text(names, ring)}" }

fn conflict_lines(plan: Plan, names: Names, conflict: Conflict) -> List<Text> {
  sentences = wording.conflict_sentences(plan, names, conflict)
  List.filled_by(sentences.size, at => if at == 0 {
    "  {sentences[at]}"
  } else {
    "    {sentences[at]}"
  })
}

fn date_line(plan: Plan, names: Names, sale: SaleId) -> Text {
  row(wording.outcome_text(plan.outcome(sale)), names.addresses[sale])
}

fn sale_lines(plan: Plan, names: Names, chain: Chain, id: SaleId) -> List<Text> {
  claim result.has(date_line(plan, names, id))

  sale = plan.market.sales[id]
  sellers = wording.parties_text(names, sale.sellers)
  buyers: Text = if sale.buyers.is_empty() {
    "no buyer yet"
  } else {
    wording.parties_text(names, sale.buyers)
  }

  caveat: Text = wording.caveat_text(plan, id) else ""
  var lines: List<Text> = [date_line(plan, names, id), row(caveat, "{sellers} -> {buyers}")]
  if wording.agreed_text(plan, id) is some(agreed) { lines.push(row("", agreed)) }

  for at, step in wording.steps_shown(plan, chain, id) {
    due: Text = wording.due_text(plan, step).map(text => "{text}, ") else ""
    lines.push(row("", "To do: {names.steps[id][at]} ({due}{wording.held_up_text(plan, id)})"))
  }

  lines
}

fn weak_link_lines(names: Names, chain: Chain) -> List<Text> {
  weak_links = chain.weak_links()
  if weak_links.is_empty() or chain.withdrawn is not none { return [] }

  var lines: List<Text> = ["  One withdrawal would break the chain:"]
  for party in weak_links {
    stopped = chain.withdrawals[party].stopped
    lines.push("    {names.parties[party]} would stop {stopped} of {chain.sales.size} sales")
  }

  lines
}
