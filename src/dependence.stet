// What it means for one sale to depend on another through any number of others, and the search that
// finds them all.
part proofs/dependence

import graph { Graph }
import ./calendar { Day, DayOrNone }
import ./counting { counts_members }
import ./market { Market, SaleId, must_wait }
import ./schedule { is_workable }

spec data Links { count: Int }

// Whether `later` is `earlier`, or waits for it however indirectly.
pub spec fn depends_on(market: Market, later: Int, earlier: Int) -> Bool {
  opaque
  any links: Links { depends_within(market, later, earlier, links.count) }
}

spec fn depends_within(market: Market, later: Int, earlier: Int, links: Int) -> Bool {
  later == earlier
    or (links > 0 and any between in 0..market.sales.size {
      must_wait(market, between, later) and depends_within(market, between, earlier, links - 1)
    })
}

// Whether `sale` can't close unless all of `causes` do.
pub spec fn is_stopped(market: Market, sale: Int, causes: [SaleId]) -> Bool {
  any cause in causes { depends_on(market, sale, cause) }
}

pub spec fn number_stopped(market: Market, causes: [SaleId]) -> Int {
  range_list(0, market.sales.size).count(sale => is_stopped(market, sale, causes))
}

// Whether `sales` has each sale that's stopped with `causes`, once, and no other.
pub spec fn lists_stopped(market: Market, sales: [SaleId], causes: [SaleId]) -> Bool {
  sales.all_distinct(sale => sale)
    and (every sale in sales {
      sale < market.sales.size and is_stopped(market, sale, causes)
    })
    and every sale in 0..market.sales.size {
      if is_stopped(market, sale, causes) { sales.has(sale) }
    }
}

// Whether `sales` has every sale that one of them waits for.
pub spec fn is_self_contained(market: Market, sales: [SaleId]) -> Bool {
  every later in sales {
    later < market.sales.size and every earlier in 0..market.sales.size {
      if must_wait(market, earlier, later) { sales.has(earlier) }
    }
  }
}

// Whether no sale among these waits for one outside them, or the other way round.
pub spec fn stands_apart(market: Market, sales: [SaleId]) -> Bool {
  is_self_contained(market, sales) and every earlier in sales, later in 0..market.sales.size {
    if must_wait(market, earlier, later) { sales.has(later) }
  }
}

pub type Dependence { waits_for: Graph, waited_for_by: Graph }

pub spec fn Dependence.is_of(self, market: Market) -> Bool {
  @waits_for.node_count == market.sales.size
    and @waited_for_by.node_count == market.sales.size
    and every sale in 0..market.sales.size, other: u32 {
      @waits_for.has_edge(sale, other) == must_wait(market, Int(other), sale)
        and @waited_for_by.has_edge(sale, other) == must_wait(market, sale, Int(other))
    }
}

pub fn Dependence.new(market: Market) -> Dependence {
  claim result.is_of(market)

  waits = market.waits()
  Dependence {
    waits_for: graph_of(market, waits.map(wait => (Int(wait.later), Int(wait.earlier)))),
    waited_for_by: graph_of(market, waits.map(wait => (Int(wait.earlier), Int(wait.later)))),
  }
}

pub fn graph_of(market: Market, edges: [(Int, Int)]) -> Graph {
  Graph.from_edges(market.sales.size, edges) else panic("a market's ids are in range")
}

// The sales that this one waits for directly.
pub fn Dependence.prerequisites_of(self, market: Market, sale: SaleId) -> List<SaleId> {
  proved require @is_of(market)
  claim every earlier: SaleId { result.has(earlier) == must_wait(market, earlier, sale) }

  @waits_for.successors(sale).map(earlier => Size(earlier))
}

// A number for each sale, which is higher than for those that it depends on outside its ring. The
// library doesn't prove that, so it only decides the order in which sales are listed.
pub fn Dependence.ranks(self) -> List<u32> { @waits_for.strongly_connected_components().labels }

// A number for each sale, which is lower than for those that it depends on, and runs backward round
// a ring. That only decides how soon a search settles.
pub fn Dependence.backward_order(self) -> List<Int> {
  var places = List.filled(@waited_for_by.node_count, 0)
  for place, sale in @waited_for_by.postorder(List.filled_by(places.size, sale => sale)) {
    places[sale] = place
  }

  places
}

// These sales, and every sale that waits for one of them, however indirectly.
pub fn Dependence.stopped_with(self, market: Market, causes: [SaleId]) -> List<SaleId> {
  proved require @is_of(market)
  claim lists_stopped(market, result, causes)

  @search(market, causes).map(sale => Size(sale))
}

pub fn Dependence.count_stopped_with(self, market: Market, causes: [SaleId]) -> Size {
  proved require @is_of(market)
  claim result == number_stopped(market, causes)

  @search(market, causes).size
}

fn Dependence.search(self, market: Market, causes: [SaleId]) -> List<u32> {
  proved require @is_of(market)
  claim result.size == number_stopped(market, causes), result.all_distinct(sale => sale)
  claim every sale in result {
    sale < market.sales.size and is_stopped(market, sale, causes)
  }

  claim every sale in 0..market.sales.size {
    if is_stopped(market, sale, causes) {
      any found in result { found == sale }
    }
  }

  // allow(slow-guard): the search visits each of these sales anyway.
  found = @waited_for_by.reachable(causes.map(sale => Int(sale)))

  proof finds_only_stopped(market, causes, found, found.size)

  prove every earlier in found, later in 0..market.sales.size {
    if must_wait(market, earlier, later) {
      any sale in found { sale == later }
    }
  } by {
    prove @waited_for_by.has_edge(earlier, u32(later))
  }

  proof finds_all_stopped(market, causes, found)
  proof counts_members(found, sale => Int(sale), market.sales.size)
  proof count_same(
    range_list(0, market.sales.size),
    sale => is_found(found, sale),
    sale => is_stopped(market, sale, causes),
  )
  found
}
