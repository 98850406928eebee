// Draws one house or one household, with its top left corner at the origin.
import markup
import ./chains { Chain }
import ./market { PartyId, SaleId }
import ./names { Names }
import ./palette { Tone }
import ./plan { Plan }
import ./slack { Slack }
import ./typeset { Column }
import ./wording

pub data Card { width: Int, height: Int, drawing: Html }

const house_width = 252
const roof_height = 54
const eaves = 10
const wall_width = house_width - 2 * eaves
const inside_left = eaves + 10
const inside_width = house_width - 2 * inside_left
const household_width = 196

// How far the roof is below the top of a house's card, at `x` from its left.
pub fn roof_depth(x: Int) -> Int { (2 * x - house_width).abs() * roof_height / house_width }

pub fn house(
  plan: Plan,
  names: Names,
  slack: Slack,
  chain: Chain,
  sale: SaleId,
  ring_size: Int,
) -> Card {
  var heading = Column(inside_width, :middle)
  heading.add(names.addresses[sale], :heading, palette.ink)
  if ring_size > 1 {
    heading.add(
      "Must close with {(ring_size - 1).with_noun("other", "others")}",
      :small_strong,
      palette.ring,
    )
  }

  if wording.agreed_text(plan, sale) is some(agreed) {
    heading.add(agreed, :small_strong, palette.ink)
  }

  var parts: List<Html> = [heading.draw(inside_left, roof_height + 8)]
  var y = roof_height + heading.height() + 16
  for at in 0..wording.steps_shown(plan, chain, sale).size {
    note = step_note(plan, names, slack, sale, at)
    parts.push(note.at(inside_left, y))
    y += note.height + 6
  }

  outcome = plan.outcome(sale)
  tone: Tone = match outcome {
    :dated(_) => if plan.has_unsure_date(sale) { :pending } else { :good }
    :in_conflict | :falls_through => :bad
    :behind_conflict => :plain
  }

  floor = ground_floor(wording.outcome_text(outcome), wording.caveat_text(plan, sale), tone)
  parts.push(floor.at(inside_left, y + 4))
  height = y + 4 + floor.height
  roof = if outcome is :falls_through {
    palette.faded
  } else if ring_size > 1 {
    palette.ring
  } else {
    palette.roof
  }

  if outcome is :falls_through { parts.push(cross()) }
  Card { width: house_width, height, drawing: "{shell(height, roof)}{parts}" }
}

pub fn Card.at(self, x: Int, y: Int) -> Html {
  "<g transform='translate({x} {y})'>\n{@drawing}</g>\n"
}

fn shell(height: Int, roof: Str) -> Html {
  middle = house_width / 2
  """
    <rect x="{eaves}" y="{roof_height}" width="{wall_width}" height="{height - roof_height}" fill="{palette.wall}" stroke="{roof}" stroke-width="1.5"/>
    <rect x="{house_width - 44}" y="16" width="16" height="32" fill="{roof}"/>
    <path d="M0 {roof_height}L{middle} 0L{house_width} {roof_height}Z" fill="{roof}"/>
    <circle cx="{middle}" cy="32" r="11" fill="{palette.wall}"/>
    <path d="M{middle} 20v24m-12-12h24" stroke="{roof}" stroke-width="2"/>

    """
}

fn cross() -> Html {
  "<path d='M{house_width / 2 - 16} 16l32 32m0-32l-32 32' stroke='{Tone.bad.dark}' stroke-width='7' stroke-linecap='round'/>\n"
}

// The front door, and a plaque beside it.
fn ground_floor(plaque: Str, caveat: Text?, tone: Tone) -> Card {
  left = 36
  var words = Column(inside_width - left, :middle)
  words.add(plaque, :strong, tone.dark)
  if caveat is some(text) { words.add(text, :small_strong, tone.dark) }

  plaque_height = words.height() + 14
  height = plaque_height + 10
  drawing: Html = """
    <path d="M2 {height}V12a12 12 0 0 1 24 0V{height}Z" fill="{tone.dark}"/>
    <circle cx="20" cy="{height / 2 + 4}" r="2" fill="{tone.pale}"/>
    <rect x="{left}" y="0" width="{inside_width - left}" height="{plaque_height}" rx="5" fill="{tone.pale}" stroke="{tone.dark}"/>
    {words.draw(left, 7)}
    """

  Card { width: inside_width, height, drawing }
}

// An unfinished step, with a badge for the number of sales that it holds up. Its limits go below
// the badge, where a date fits on one line.
fn step_note(plan: Plan, names: Names, slack: Slack, sale: SaleId, at: Int) -> Card {
  step = plan.market.sales[sale].steps[at]
  tone: Tone = if plan.is_overdue(step) { :bad } else { :pending }
  var words = Column(inside_width - 48, :start), badge = Column(44, :middle)
  words.add(names.steps[sale][at], :small_strong, palette.ink)
  if wording.due_text(plan, step) is some(due) { words.add(due, :small, tone.dark) }
  words.add(wording.held_up_text(plan, sale), :small, tone.dark)
  badge.add("{plan.risks.held_up[sale]}", :strong, palette.paper)

  var below = Column(inside_width - 14, :start)
  match slack.timing(sale, step) {
    :too_late(day) => {
      below.add("too late", :small_strong, Tone.bad.dark)
      below.add(wording.last_chance_text(day), :small, palette.ink)
    }
    :in_time(limits) => {
      to_spare = limits.days_to_spare(plan, step)
      color = if to_spare == 0 { Tone.bad.dark } else { palette.ink }
      below.add(wording.spare_text(to_spare), :small_strong, color)
      if limits.last_chance is some(day) {
        below.add(wording.last_chance_text(day), :small, palette.ink)
      }
    }
    :undated => {}
  }

  top_height = words.height() + 10
  height = top_height + below.height()
  drawing: Html = """
    <rect width="{inside_width}" height="{height}" rx="5" fill="{tone.pale}"/>
    <circle cx="22" cy="{top_height / 2}" r="15" fill="{tone.dark}"/>
    {badge.draw(0, (top_height - badge.height()) / 2)}{words.draw(44, 5)}{below.draw(7, top_height - 5)}
    """

  Card { width: inside_width, height, drawing }
}

pub fn household(plan: Plan, names: Names, chain: Chain, party: PartyId, is_weakest: Bool) -> Card {
  var words = Column(household_width - 24, :middle)
  words.add(names.parties[party], :strong, palette.ink)
  words.add(wording.role_text(plan, party), :small, palette.faint_ink)
  if plan.days_between_homes(party) is some(days) {
    words.add("{days.with_noun("day", "days")} between homes", :small, palette.faint_ink)
  }

  if chain.withdrawn == party {
    words.add("Withdraws", :strong, Tone.bad.dark)
    return pill(words, Tone.bad.pale, Tone.bad.dark, 3)
  }

  withdrawal = chain.withdrawals[party]
  if chain.withdrawn is not none or not withdrawal.breaks_chain() {
    return pill(words, Tone.plain.pale, Tone.plain.dark, 1)
  }

  if is_weakest { words.add("Weakest link", :small_strong, Tone.bad.dark) }
  words.add(
    "withdrawal would stop {withdrawal.stopped} of {chain.sales.size}",
    :small,
    Tone.bad.dark,
  )
  if is_weakest {
    pill(words, Tone.bad.pale, Tone.bad.dark, 3)
  } else {
    pill(words, palette.paper, Tone.bad.dark, 1)
  }
}

// Puts a glow around a household's card, for the client to find themselves by.
pub fn highlighted(card: Card) -> Card {
  drawing: Html = """
    <rect x="-7" y="-7" width="{card.width + 14}" height="{card.height + 14}" rx="29" fill="{palette.highlight}"/>
    {card.drawing}
    """

  Card { ..card, drawing }
}

fn pill(words: Column, fill: Str, outline: Str, outline_width: Int) -> Card {
  height = words.height() + 16
  drawing: Html = """
    <rect width="{household_width}" height="{height}" rx="22" fill="{fill}" stroke="{outline}" stroke-width="{outline_width}"/>
    {words.draw(12, 8)}
    """

  Card { width: household_width, height, drawing }
}
