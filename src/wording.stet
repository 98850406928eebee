// The phrases that say what a plan means.
import ./calendar { Day, Span, day_text, first_day, last_day }
import ./chains { Chain }
import ./conflicts { Conflict }
import ./market { PartyId, SaleId, Step }
import ./names { Names }
import ./plan { Outcome, Plan }

pub fn sales_text(count: Int) -> Text { count.with_noun("sale", "sales") }

// Joins items as in "a, b and c".
pub fn list_text(items: [Text]) -> Text {
  if items.size < 2 { return items.join("") }
  "{items[..items.size - 1].join(", ")} and {items[items.size - 1]}"
}

pub fn parties_text(names: Names, parties: [PartyId]) -> Text {
  list_text(parties.map(party => names.parties[party]))
}

pub fn start_text(plan: Plan) -> Text {
  "Earliest workable dates from {day_text(plan.start)}, if every step is finished in time"
}

pub fn chain_text(plan: Plan, names: Names, chain: Chain) -> Text {
  if chain.withdrawn is some(party) {
    fallen = chain.sales.count(sale => plan.outcome(sale) is :falls_through)
    return "a withdrawal by {names.parties[party]} would stop {fallen} of {sales_text(chain.sales.size)}"
  }

  undated = chain.sales.count(sale => plan.outcome(sale) is not :dated(_))
  if plan.outcome(chain.sales[chain.sales.size - 1]) is :dated(last) {
    is_unsure = chain.sales.any(sale => plan.has_unsure_date(sale))
    bound = if is_unsure { "not before" } else { "complete by" }
    "{sales_text(chain.sales.size)}, {bound} {day_text(last)}"
  } else {
    "{sales_text(chain.sales.size)}, {undated} without a date"
  }
}

// The steps to show. A supposed withdrawal is shown without any, since it would change their
// counts.
pub fn steps_shown(plan: Plan, chain: Chain, sale: SaleId) -> List<Step> {
  if chain.withdrawn is none { plan.market.sales[sale].steps } else { [] }
}

pub fn outcome_text(outcome: Outcome) -> Text {
  match outcome {
    :dated(day) => day_text(day)
    :in_conflict => "Dates conflict"
    :behind_conflict => "Waits on a conflict"
    :falls_through => "Falls through"
  }
}

// What stands under a sale's date, if anything does.
pub fn caveat_text(plan: Plan, sale: SaleId) -> Text? {
  if plan.has_unsure_date(sale) { "or later" } else { none }
}

// A sale shows its agreed date whatever becomes of it.
pub fn agreed_text(plan: Plan, sale: SaleId) -> Text? {
  "Agreed for {day_text(try plan.market.sales[sale].agreed)}"
}

// Returns none for a step with no due date.
pub fn due_text(plan: Plan, step: Step) -> Text? {
  due = try step.due
  if plan.is_overdue(step) { "overdue since {day_text(due)}" } else { "due {day_text(due)}" }
}

pub fn held_up_text(plan: Plan, sale: SaleId) -> Text {
  "holds up {sales_text(plan.risks.held_up[sale])}"
}

pub fn spare_text(days: Int) -> Text { "{days.with_noun("day", "days")} to spare" }

pub fn last_chance_text(day: Day) -> Text { "last chance {day_text(day)}" }

pub fn role_text(plan: Plan, id: PartyId) -> Str {
  role = plan.roles[id]
  party = plan.market.parties[id]
  if role.sells.is_empty() { return "buying only" }
  if role.buys.is_empty() { return "selling only" }
  if not role.is_moving() { return "staying on" }
  if party.must_sell.is_empty() { return "needn't sell first" }
  if party.same_day { "must move in one day" } else { "must sell first" }
}

pub fn ring_text(names: Names, ring: [SaleId]) -> Text {
  "Must close together: {ring.map(sale => names.addresses[sale]).join("; ")}."
}

pub fn conflict_sentences(plan: Plan, names: Names, conflict: Conflict) -> List<Text> {
  sales = conflict.sales.map(sale => names.addresses[sale]).join("; ")
  reasons: List<Text> = match conflict.cause {
    :never_free(parties, from) => with_dates_of(
      plan,
      names,
      parties,
      "{no_day_text(names, parties)} on or after {day_text(from)}.",
    )
    :two_dates(first, last) => [
      "They must close together, but one is agreed for {day_text(first)} and another for {day_text(last)}.",
    ]
    :too_soon(agreed, first) => [
      "The agreed date is {day_text(agreed)}, but no date before {day_text(first)} is workable.",
    ]
    :closed(agreed) => ["The agreed date is {day_text(agreed)}, which isn't a working day."]
    :busy(agreed, parties) => with_dates_of(
      plan,
      names,
      parties,
      "The agreed date is {day_text(agreed)}, when {parties_text(names, parties)} can't move.",
    )
  }

  ["Conflict at {sales}."] + reasons
}

fn no_day_text(names: Names, parties: [PartyId]) -> Text {
  who = parties_text(names, parties)
  match parties.size {
    0 => "There's no working day"
    1 => "There's no working day that suits {who}"
    2 => "There's no working day that suits both {who}"
    else => "There's no working day that suits all of {who}"
  }
}

// Follows a sentence about some parties with one for each, which says when it can move.
fn with_dates_of(plan: Plan, names: Names, parties: [PartyId], problem: Str) -> List<Text> {
  var sentences: List<Text> = [problem]
  for party in parties {
    spans = plan.market.parties[party].available.sorted_by(span => span.first)
    sentences.push(
      "{names.parties[party]} can move {list_text(spans.map(span => span_text(span)))}."
    )
  }

  sentences
}

fn span_text(span: Span) -> Text {
  if span.first == span.last { return "on {day_text(span.first)}" }
  match (span.first == first_day, span.last == last_day) {
    (true, true) => "on any day"
    (true, false) => "until {day_text(span.last)}"
    (false, true) => "from {day_text(span.first)}"
    (false, false) => "from {day_text(span.first)} to {day_text(span.last)}"
  }
}
