// Assembles a market into chains and rings, dates them, and explains the sales that have no date.
import ./calendar { Day, DayOrNone, no_day }
import ./dependence { dependence_is_transitive, depends_on, is_stopped, waiting_is_depending }
import ./grouping { are_tied, connected_sales, groups_of, is_group, is_self_contained }
import ./market { Market, PartyId, Role, SaleId, are_roles, must_wait, roles_of }
import ./risks { Risks, is_lost_with }
import ./schedule { earliest_days, first_shared_day, is_never_late, is_workable, ready_day }

// Sales that are connected through their parties. Each comes after those that it waits for, unless
// they're in one ring.
pub data Chain {
  sales: List<SaleId>,
  parties: List<PartyId>,
  rings: List<List<SaleId>> = [],  // In each, every sale waits for every other.
  conflicts: List<Conflict> = [],
  withdrawn: PartyId? = none,  // a party that's supposed to have withdrawn
}

// A sale, or a ring of them, that can't close before `from`, after which `parties` are never free
// together. With any one of them left out, the rest of `parties` would be.
pub data Conflict { sales: List<SaleId>, parties: List<PartyId>, from: Day }

pub type Outcome = dated(Day) | in_conflict | behind_conflict | falls_through

pub type Plan {
  pub readonly market: Market,
  pub readonly start: Day,
  pub readonly roles: List<Role>,
  pub readonly chains: List<Chain>,
  pub readonly risks: Risks,
  days: List<DayOrNone>,
  conflicting: Set<SaleId>,
  fallen: Set<SaleId> = Set(),
}
  claim is_workable(@market, @start, @days), is_never_late(@market, @start, @days)
  claim @roles.size == @market.parties.size, are_roles(@market.sales, @roles)
  claim @risks.are_of(@market)
  claim every earlier in @fallen, later in 0..@market.sales.size {
    if depends_on(@market, later, earlier) { @fallen.has(later) }
  }
  claim every chain in @chains { is_sound(@market, @fallen, chain) }

spec fn is_sound(market: Market, fallen: Set<SaleId>, chain: Chain) -> Bool {
  is_self_contained(market, chain.sales) and lists_rings(market, fallen, chain.sales, chain.rings)
}

// Whether each of `rings` is a whole ring, and none is missing among the sales that still stand.
spec fn lists_rings(
  market: Market,
  fallen: Set<SaleId>,
  sales: [SaleId],
  rings: [List<SaleId>],
) -> Bool {
  (every ring in rings { ring.size > 1 and is_group(market, ring) })
    and every sale in sales, other in 0..market.sales.size {
      if other != sale and are_tied(market, sale, other) and not fallen.has(sale) {
        any ring in rings { ring.has(sale) }
      }
    }
}

pub spec fn Plan.shows(self, sale: SaleId) -> Bool {
  any chain in @chains { chain.sales.has(sale) }
}

pub spec fn Plan.has_fallen(self, sale: SaleId) -> Bool { @fallen.has(sale) }

pub fn Plan.new(take market: Market, start: Day) -> Plan {
  claim result.market == old market, result.start == start
  claim every sale: SaleId { not result.has_fallen(sale) }
  claim every sale in 0..result.market.sales.size { result.shows(sale) }

  days = earliest_days(market, start)
  roles = roles_of(market.parties.size, market.sales)
  risks = Risks(market, roles)
  chains = assemble(market, start, roles, risks, days)
  conflicting =
    Set.of(chains.flat_map(chain => chain.conflicts.flat_map(conflict => conflict.sales)))
  Plan { market, start, roles, chains, risks, days, conflicting }
}

pub fn Plan.chain_of(self, party: PartyId) -> Chain {
  @chains.first_where(chain => chain.parties.has(party)) else panic("every party is in a chain")
}

// Leaves every other chain out of what's shown.
pub fn Plan.keep_chain_of(edit self, party: PartyId) { @chains = [@chain_of(party)] }

// Supposes that a party withdraws. The sales that are left keep their days, since none of them
// waits for one that falls through.
pub fn Plan.withdraw(edit self, party: PartyId) {
  claim @market == old @market, @start == old @start
  claim every sale in 0..@market.sales.size {
    @has_fallen(sale) == ((old self).has_fallen(sale) or is_lost_with(@market, sale, party))
  }

  claim every sale: SaleId { @shows(sale) == (old self).shows(sale) }

  own = @roles[party].sales()
  prove every sale in 0..@market.sales.size {
    is_stopped(@market, sale, own) == is_lost_with(@market, sale, party)
  }

  prove every earlier in 0..@market.sales.size, later in 0..@market.sales.size, cause in own {
    if depends_on(@market, later, earlier) and depends_on(@market, earlier, cause) {
      depends_on(@market, later, cause)
    }
  } by {
    dependence_is_transitive(@market, later, earlier, cause)
  }

  @fallen.extend(@risks.dependence.stopped_with(@market, own))
  @chains = @chains.map(chain => after_withdrawal(@market, @fallen, chain, party))
}

fn after_withdrawal(market: Market, fallen: Set<SaleId>, chain: Chain, party: PartyId) -> Chain {
  proved require is_sound(market, fallen, chain)
  proved require every earlier in fallen, later in 0..market.sales.size {
    if depends_on(market, later, earlier) { fallen.has(later) }
  }

  claim is_sound(market, fallen, result), result.sales == chain.sales

  Chain {
    ..chain,
    rings: chain.rings.filter(ring => not fallen.has(ring[0])),
    conflicts: chain.conflicts.filter(conflict => not fallen.has(conflict.sales[0])),
    withdrawn: if chain.parties.has(party) { party } else { chain.withdrawn },
  }
}

pub fn Plan.outcome(self, sale: SaleId) -> Outcome {
  claim if result is :dated(day) { day == @days[sale] }
  claim (result is :dated(_)) == (not @fallen.has(sale) and @days[sale] != no_day)
  claim (result is :falls_through) == @has_fallen(sale)

  if @fallen.has(sale) { return :falls_through }
  if Day.of(@days[sale]) is some(day) { return :dated(day) }
  if @conflicting.has(sale) { :in_conflict } else { :behind_conflict }
}

fn Plan.closing_day(self, sale: SaleId) -> DayOrNone {
  if @fallen.has(sale) { no_day } else { @days[sale] }
}

// How long a party goes from its last sale to its first purchase, if it's ever without a home.
pub fn Plan.days_between_homes(self, party: PartyId) -> Int? {
  sold = try @roles[party].sells.map(sale => @closing_day(sale)).max()
  bought = try @roles[party].buys.map(sale => @closing_day(sale)).min()
  if sold < bought < no_day { bought - sold } else { none }
}

fn assemble(
  market: Market,
  start: Day,
  roles: [Role],
  risks: Risks,
  days: [DayOrNone],
) -> List<Chain> {
  proved require risks.are_of(market)
  claim every chain in result { is_sound(market, Set(), chain) }
  claim every sale in 0..market.sales.size {
    any chain in result { chain.sales.has(sale) }
  }

  ranks = risks.dependence.ranks()
  connected_sales(market, roles).map(sales => {
    chain_from(market, start, risks, days, in_order(market, sales, ranks))
  })
}

fn in_order<K: Ordered + Plain>(market: Market, sales: [SaleId], keys: [K]) -> List<SaleId> {
  proved require is_self_contained(market, sales)
  claim is_self_contained(market, result),
    every sale: SaleId { result.has(sale) == sales.has(sale) }

  sales.sorted_by(sale => keys[sale])
}

fn chain_from(
  market: Market,
  start: Day,
  risks: Risks,
  days: [DayOrNone],
  sales: [SaleId],
) -> Chain {
  proved require risks.are_of(market), is_self_contained(market, sales)
  claim is_sound(market, Set(), result), every sale in sales { result.sales.has(sale) }

  groups = groups_of(market, risks, sales)
  by_day = in_order(market, sales, days)
  Chain {
    sales: by_day,
    parties: parties_in(market, by_day),
    rings: rings_among(market, by_day, groups),
    conflicts: groups.filter_map(group => conflict_in(market, start, days, risks, group)),
  }
}

fn rings_among(market: Market, sales: [SaleId], groups: [List<SaleId>]) -> List<List<SaleId>> {
  proved require every group in groups { is_group(market, group) }
  proved require every sale in sales {
    any group in groups { group.has(sale) }
  }

  claim lists_rings(market, Set(), sales, result)

  prove every group in groups, sale in group, other in 0..market.sales.size {
    if other != sale and are_tied(market, sale, other) { group.size > 1 }
  } by {
    prove group.has(other)
  }

  groups.filter(group => group.size > 1)
}

// Buyers come before sellers, so that a simple chain reads from its bottom to its top.
fn parties_in(market: Market, sales: [SaleId]) -> List<PartyId> {
  Set.of(sales.flat_map(sale => market.sales[sale].buyers + market.sales[sale].sellers)).keys()
}

// `group` is one sale or one ring. It has no conflict of its own if it has a day, or lacks one only
// because a sale that it waits for does.
fn conflict_in(
  market: Market,
  start: Day,
  days: [DayOrNone],
  risks: Risks,
  group: [SaleId],
) -> Conflict? {
  proved require risks.are_of(market)

  if days[group[0]] != no_day { return none }

  var from = start
  for sale in group {
    from = ready_day(market.sales[sale], from)
    for earlier in risks.dependence.needed_by(market, sale) {
      if Day.of(days[earlier]) is some(day) { from = max(from, day) }
    }
  }

  var parties = parties_in(market, group)
  if first_shared_day(market, parties, from) != no_day { return none }

  for at in reverse 0..parties.size {
    party = parties.remove(at)
    if first_shared_day(market, parties, from) != no_day { parties.insert(at, party) }
  }

  Conflict { sales: copy group, parties, from }
}

// What's shown keeps the first rule after any withdrawals too: a purchase has a date only if each
// sale that it depends on has one, which isn't later.
pub proof fn nobody_is_shown_buying_before_selling(plan: Plan, purchase: SaleId, sale: SaleId) {
  require must_wait(plan.market, sale, purchase)

  claim if plan.outcome(purchase) is :dated(bought) {
    plan.outcome(sale) is :dated(sold) and sold <= bought
  }

  waiting_is_depending(plan.market, purchase, sale)
}
