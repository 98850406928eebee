// Assembles a market into chains and rings, dates them, and explains the sales that have no date.
import graph { Graph }
import ./calendar { Day, DayOrNone, no_day }
import ./dependence { depends_on, depends_through, is_stopped }
import ./market { Market, PartyId, Role, SaleId, are_roles, must_wait, roles_of }
import ./risks { Risks, is_lost_with }
import ./schedule { earliest_days, first_shared_day, is_never_late, is_workable, ready_day }

// Sales that are connected through their parties. Each comes after those that it waits for, unless
// they're in one ring.
pub data Chain {
  sales: List<SaleId>,
  parties: List<PartyId>,
  rings: List<List<SaleId>> = [],  // In each, every sale waits for every other.
  conflicts: List<Conflict> = [],
  withdrawn: PartyId? = none,  // a party that's supposed to have withdrawn
}

// A sale, or a ring of them, that can't close before `from`, after which `parties` are never free
// together. With any one of them left out, the rest of `parties` would be.
pub data Conflict { sales: List<SaleId>, parties: List<PartyId>, from: Day }

pub type Outcome = dated(Day) | in_conflict | behind_conflict | falls_through

pub type Plan {
  pub readonly market: Market,
  pub readonly start: Day,
  pub readonly roles: List<Role>,
  pub readonly chains: List<Chain>,
  pub readonly risks: Risks,
  days: List<DayOrNone>,
  conflicting: Set<SaleId>,
  fallen: Set<SaleId> = Set(),
}
  claim is_workable(@market, @start, @days), is_never_late(@market, @start, @days)
  claim @roles.size == @market.parties.size, are_roles(@market.sales, @roles)
  claim @risks.are_of(@market)
  claim every earlier in @fallen, later in 0..@market.sales.size {
    if must_wait(@market, earlier, later) { @fallen.has(later) }
  }

pub spec fn Plan.has_fallen(self, sale: SaleId) -> Bool { @fallen.has(sale) }

pub fn Plan.new(take market: Market, start: Day) -> Plan {
  claim result.market == old market, result.start == start
  claim every sale: SaleId { not result.has_fallen(sale) }

  days = earliest_days(market, start)
  roles = roles_of(market.parties.size, market.sales)
  chains = assemble(market, start, roles, days)
  conflicting =
    Set.of(chains.flat_map(chain => chain.conflicts.flat_map(conflict => conflict.sales)))
  risks = Risks(market, roles)
  Plan { market, start, roles, chains, risks, days, conflicting }
}

pub fn Plan.chain_of(self, party: PartyId) -> Chain {
  @chains.first_where(chain => chain.parties.has(party)) else panic("every party is in a chain")
}

// Leaves every other chain out of what's shown.
pub fn Plan.keep_chain_of(edit self, party: PartyId) { @chains = [@chain_of(party)] }

// Supposes that a party withdraws. The sales that are left keep their days, since none of them
// waits for one that falls through.
pub fn Plan.withdraw(edit self, party: PartyId) {
  claim @market == old @market, @start == old @start
  claim every sale in 0..@market.sales.size {
    @has_fallen(sale) == ((old self).has_fallen(sale) or is_lost_with(@market, sale, party))
  }

  own = @roles[party].sales()
  prove every sale in 0..@market.sales.size {
    is_stopped(@market, sale, own) == is_lost_with(@market, sale, party)
  }

  prove every earlier in 0..@market.sales.size, later in 0..@market.sales.size, cause in own {
    if must_wait(@market, earlier, later) and depends_on(@market, earlier, cause) {
      depends_on(@market, later, cause)
    }
  } by {
    depends_through(@market, later, earlier, cause)
  }

  @fallen.extend(@risks.dependence.stopped_with(@market, own))
  for edit chain in @chains {
    if chain.parties.has(party) { chain.withdrawn = party }
    chain.rings.retain(ring => not @fallen.has(ring[0]))
    chain.conflicts.retain(conflict => not @fallen.has(conflict.sales[0]))
  }
}

pub fn Plan.outcome(self, sale: SaleId) -> Outcome {
  claim if result is :dated(day) { day == @days[sale] }
  claim (result is :dated(_)) == (not @fallen.has(sale) and @days[sale] != no_day)
  claim (result is :falls_through) == @has_fallen(sale)

  if @fallen.has(sale) { return :falls_through }
  if Day.of(@days[sale]) is some(day) { return :dated(day) }
  if @conflicting.has(sale) { :in_conflict } else { :behind_conflict }
}

fn Plan.closing_day(self, sale: SaleId) -> DayOrNone {
  if @fallen.has(sale) { no_day } else { @days[sale] }
}

// How long a party goes from its last sale to its first purchase, if it's ever without a home.
pub fn Plan.days_between_homes(self, party: PartyId) -> Int? {
  sold = try @roles[party].sells.map(sale => @closing_day(sale)).max()
  bought = try @roles[party].buys.map(sale => @closing_day(sale)).min()
  if sold < bought < no_day { bought - sold } else { none }
}

fn assemble(market: Market, start: Day, roles: [Role], days: [DayOrNone]) -> List<Chain> {
  waits_for = graph_of(market, market.waits().map(wait => (wait.later, wait.earlier)))
  groups = waits_for.strongly_connected_components()
  linked = graph_of(market, roles.flat_map(role => links_of(role))).connected_components()

  var chains = List.filled(linked.count, Chain { sales: [], parties: [] })
  for members in groups.to_lists() {
    group = members.sorted().map(sale => Size(sale))
    edit chain = chains[linked.labels[group[0]]]
    chain.sales.extend(group)
    if group.size > 1 { chain.rings.push(group) }
    if conflict_in(market, start, days, waits_for, group) is some(conflict) {
      chain.conflicts.push(conflict)
    }
  }

  for edit chain in chains {
    chain.sales.sort_by(sale => days[sale])
    chain.parties = parties_in(market, chain.sales)
  }

  chains
}

fn graph_of(market: Market, edges: [(Int, Int)]) -> Graph {
  Graph.from_edges(market.sales.size, edges) else panic("a market's ids are in range")
}

fn links_of(role: Role) -> List<(Int, Int)> {
  sales = role.sales()
  sales.map(sale => (Int(sales[0]), Int(sale)))
}

// Buyers come before sellers, so that a simple chain reads from its bottom to its top.
fn parties_in(market: Market, sales: [SaleId]) -> List<PartyId> {
  Set.of(sales.flat_map(sale => market.sales[sale].buyers + market.sales[sale].sellers)).keys()
}

// `group` is one sale or one ring. It has no conflict of its own if it has a day, or lacks one only
// because a sale that it waits for does.
fn conflict_in(
  market: Market,
  start: Day,
  days: [DayOrNone],
  waits_for: Graph,
  group: [SaleId],
) -> Conflict? {
  if days[group[0]] != no_day { return none }

  var from = start
  for sale in group {
    from = ready_day(market.sales[sale], from)
    for earlier in waits_for.successors(sale) {
      if Day.of(days[earlier]) is some(day) { from = max(from, day) }
    }
  }

  var parties = parties_in(market, group)
  if first_shared_day(market, parties, from) != no_day { return none }

  for at in reverse 0..parties.size {
    party = parties.remove(at)
    if first_shared_day(market, parties, from) != no_day { parties.insert(at, party) }
  }

  Conflict { sales: copy group, parties, from }
}

// What's shown keeps the first rule after any withdrawals too: a purchase has a date only if each
// sale that it depends on has one, which isn't later.
pub proof fn nobody_is_shown_buying_before_selling(plan: Plan, purchase: SaleId, sale: SaleId) {
  require must_wait(plan.market, sale, purchase)

  claim if plan.outcome(purchase) is :dated(bought) {
    plan.outcome(sale) is :dated(sold) and sold <= bought
  }
}
