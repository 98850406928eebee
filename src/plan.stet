// Holds all that is worked out about a market, and says what becomes of each sale.
import ./calendar { Day, DayOrNone, no_day }
import ./chains { Chain, after_withdrawal, assemble, is_sound, share_no_sale }
import ./dependence {
  days_follow_dependence, dependence_is_transitive, depends_on, is_stopped, waiting_is_depending,
}
import ./doubts { is_unsure, unsure_sales }
import ./grouping { are_tied }
import ./market {
  Market, PartyId, Role, SaleId, Step, are_roles, is_buyer, is_involved, is_seller, must_wait,
  roles_of, takes_part,
}
import ./risks { Risks }
import ./schedule { earliest_days, is_never_late, is_workable }
import ./withdrawals { is_lost_with }

pub type Outcome = dated(Day) | in_conflict | behind_conflict | falls_through

pub type Plan {
  pub readonly market: Market,
  pub readonly start: Day,
  pub readonly today: Day,
  pub readonly roles: List<Role>,
  pub readonly chains: List<Chain>,
  pub readonly risks: Risks,
  days: List<DayOrNone>,
  conflicting: Set<SaleId>,
  unsure: Set<SaleId>,
  fallen: Set<SaleId> = Set(),
}
  claim is_workable(@market, @start, @days), is_never_late(@market, @start, @days)
  claim @roles.size == @market.parties.size, are_roles(@market.sales, @roles)
  claim @risks.are_of(@market)
  claim every sale in 0..@market.sales.size {
    @unsure.has(sale) == is_unsure(@market, @start, @today, sale)
  }
  claim every earlier in @fallen, later in 0..@market.sales.size {
    if depends_on(@market, later, earlier) { @fallen.has(later) }
  }
  claim every chain in @chains { is_sound(@market, @start, @days, @fallen, chain) }
  claim share_no_sale(@chains)
  claim every chain in @chains, conflict in chain.conflicts, sale in conflict.sales {
    @conflicting.has(sale)
  }

pub spec fn Plan.shows(self, sale: SaleId) -> Bool {
  any chain in @chains { chain.sales.has(sale) }
}

pub spec fn Plan.has_fallen(self, sale: SaleId) -> Bool { @fallen.has(sale) }

pub fn Plan.new(take market: Market, start: Day, today: Day) -> Plan {
  claim result.market == old market, result.start == start, result.today == today
  claim every sale: SaleId { not result.has_fallen(sale) }
  claim every sale in 0..result.market.sales.size { result.shows(sale) }

  days = earliest_days(market, start)
  roles = roles_of(market.parties.size, market.sales)
  risks = Risks(market)
  chains = assemble(market, start, roles, risks, days)
  conflicting =
    Set.of(chains.flat_map(chain => chain.conflicts.flat_map(conflict => conflict.sales)))
  unsure = unsure_sales(market, start, today, risks)
  Plan { market, start, today, roles, chains, risks, days, conflicting, unsure }
}

pub fn Plan.is_overdue(self, step: Step) -> Bool { doubts.is_overdue(step, @start, @today) }

// Leaves every chain that the party has no sale in out of what's shown.
pub fn Plan.keep_chains_of(edit self, party: PartyId) {
  claim every chain in @chains { is_involved(@market, chain.sales, party) }
  claim every chain in old @chains {
    if is_involved(@market, chain.sales, party) { @chains.has(chain) }
  }

  claim every sale: SaleId {
    if (old self).shows(sale) and takes_part(@market.sales, party, sale) { @shows(sale) }
  }

  @chains = @chains.filter(chain => chain.parties.has(party))
}

// Supposes that a party withdraws. The sales that are left keep their days, since none of them
// waits for one that falls through.
pub fn Plan.withdraw(edit self, party: PartyId) {
  claim @market == old @market, @start == old @start, @today == old @today
  claim every sale in 0..@market.sales.size {
    @has_fallen(sale) == ((old self).has_fallen(sale) or is_lost_with(@market, sale, party))
  }

  claim every sale: SaleId { @shows(sale) == (old self).shows(sale) }

  own = @roles[party].sales()
  prove every sale in 0..@market.sales.size {
    is_stopped(@market, sale, own) == is_lost_with(@market, sale, party)
  }

  prove every earlier in 0..@market.sales.size, later in 0..@market.sales.size, cause in own {
    if depends_on(@market, later, earlier) and depends_on(@market, earlier, cause) {
      depends_on(@market, later, cause)
    }
  } by {
    dependence_is_transitive(@market, later, earlier, cause)
  }

  @fallen.extend(@risks.dependence.stopped_with(@market, own))
  @chains = @chains.map(chain => after_withdrawal(@market, @start, @days, @fallen, chain, party))
}

pub fn Plan.outcome(self, sale: SaleId) -> Outcome {
  claim if result is :dated(day) { day == @days[sale] }
  claim (result is :dated(_)) == (not @fallen.has(sale) and @days[sale] != no_day)
  claim (result is :falls_through) == @has_fallen(sale)

  if @fallen.has(sale) { return :falls_through }
  if Day.of(@days[sale]) is some(day) { return :dated(day) }
  if @conflicting.has(sale) { :in_conflict } else { :behind_conflict }
}

pub fn Plan.has_unsure_date(self, sale: SaleId) -> Bool {
  claim result == (@outcome(sale) is :dated(_) and is_unsure(@market, @start, @today, sale))

  @outcome(sale) is :dated(_) and @unsure.has(sale)
}

pub fn Plan.closing_day(self, sale: SaleId) -> DayOrNone {
  if @fallen.has(sale) { no_day } else { @days[sale] }
}

// Those that fall through have no day, and nor do any that wait for them.
pub fn Plan.closing_days(self) -> List<DayOrNone> {
  claim is_workable(@market, @start, result)
  claim every sale, day in result { day == @closing_day(sale) }

  prove every earlier in 0..@days.size, later in 0..@days.size {
    if must_wait(@market, earlier, later) { @closing_day(earlier) <= @closing_day(later) }
  } by {
    waiting_is_depending(@market, later, earlier)
  }

  List.filled_by(@days.size, sale => @closing_day(sale))
}

// Takes the sales that fall through out of another schedule.
pub fn Plan.without_fallen(self, days: [DayOrNone]) -> List<DayOrNone> {
  proved require days.size == @market.sales.size
  claim result.size == days.size
  claim every sale, day in result {
    day == if @has_fallen(sale) { no_day } else { days[sale] }
  }

  claim every earlier in 0..days.size, later in 0..days.size {
    if must_wait(@market, earlier, later) and days[earlier] <= days[later] {
      result[earlier] <= result[later]
    }
  }

  prove every earlier in 0..days.size, later in 0..days.size {
    if must_wait(@market, earlier, later) and @fallen.has(earlier) { @fallen.has(later) }
  } by {
    waiting_is_depending(@market, later, earlier)
  }

  List.filled_by(days.size, sale => if @fallen.has(sale) { no_day } else { days[sale] })
}

spec fn Plan.has_closed(self, sale: SaleId, day: Int) -> Bool {
  sale < @days.size and not @fallen.has(sale) and @days[sale] <= day and @days[sale] != no_day
}

// Whether a party has sold all its homes by the night of `day`, and is waiting for one that it
// will get.
spec fn Plan.is_between_homes(self, party: PartyId, day: Int) -> Bool {
  (any sale: SaleId { is_seller(@market.sales, party, sale) })
    and (every sale: SaleId {
      if is_seller(@market.sales, party, sale) { @has_closed(sale, day) }
    })
    and (any sale: SaleId {
      is_buyer(@market.sales, party, sale) and @has_closed(sale, no_day)
    })
    and every sale: SaleId {
      if is_buyer(@market.sales, party, sale) { not @has_closed(sale, day) }
    }
}

// How long a party goes from its last sale to its first purchase, if it's ever without a home.
pub fn Plan.days_between_homes(self, party: PartyId) -> Int? {
  claim if result is some(nights) {
    nights > 0 and any first: Int {
      every day: Int {
        @is_between_homes(party, day) == (first <= day < first + nights)
      }
    }
  } else {
    every day: Int { not @is_between_homes(party, day) }
  }

  // A builder is drawn in each of its chains, so don't go through all its sales each time.
  if not @roles[party].links_its_sales() { return none }

  sold = try @roles[party].sells.map(sale => @closing_day(sale)).max()
  bought = try @roles[party].buys.map(sale => @closing_day(sale)).min()
  prove every day: Int {
    @is_between_homes(party, day) == (sold <= day < bought < no_day)
  }

  if sold < bought < no_day { bought - sold } else { none }
}

// Nobody has to pay for a home before the sale that pays for it, whoever has withdrawn. A purchase
// has a date only if each sale that its buyers must make first has one, which isn't later. For a
// buyer who can't be between homes, the two have the same date or neither has any.
pub proof fn nobody_buys_before_selling(
  plan: Plan,
  buyer: PartyId,
  purchase: SaleId,
  sale: SaleId,
) {
  require purchase < plan.market.sales.size, plan.market.sales[purchase].buyers.has(buyer)
  require plan.market.parties[buyer].must_sell.has(sale)

  claim if plan.outcome(purchase) is :dated(bought) {
    plan.outcome(sale) is :dated(sold) and sold <= bought
  }

  claim if plan.market.parties[buyer].same_day and plan.outcome(sale) is :dated(sold) {
    plan.outcome(purchase) == :dated(sold)
  }

  waiting_is_depending(plan.market, purchase, sale)
  if plan.market.parties[buyer].same_day { waiting_is_depending(plan.market, sale, purchase) }
}

// Nobody books for the wrong day: a sale with an agreed date is shown with that date or with none.
pub proof fn agreed_dates_are_kept(plan: Plan, sale: SaleId, agreed: Day) {
  require sale < plan.market.sales.size, plan.market.sales[sale].agreed == agreed

  claim if plan.outcome(sale) is :dated(day) { day == agreed }
}

// The sales of a closed ring all have the same date or all have none. Unless they've fallen
// through, their chain lists them as a ring.
pub proof fn rings_are_shown(plan: Plan, chain: Chain, sale: SaleId, other: SaleId) {
  require plan.chains.has(chain), chain.sales.has(sale), not plan.has_fallen(sale)
  require other != sale, other < plan.market.sales.size, are_tied(plan.market, sale, other)

  claim any ring in chain.rings { ring.has(sale) and ring.has(other) }
  claim if plan.outcome(sale) is :dated(day) { plan.outcome(other) == :dated(day) }

  days_follow_dependence(plan.market, plan.start, plan.days, sale, other)

  // Each depends on the other, so neither is the earlier.
  days_follow_dependence(plan.market, plan.start, plan.days, other, sale)
}

// No sale is left without a date and without a reason. Its own chain lists a true conflict, at a
// sale that's marked as conflicting and that this one is or depends on.
pub proof fn conflicts_are_shown(plan: Plan, chain: Chain, sale: SaleId) {
  require plan.chains.has(chain), chain.sales.has(sale)

  claim if plan.outcome(sale) is :in_conflict | :behind_conflict {
    any conflict in chain.conflicts, cause in conflict.sales {
      depends_on(plan.market, sale, cause) and plan.outcome(cause) is :in_conflict
    }
  }
}
