part of dependence

proof fn depends_if_within(market: Market, later: Int, earlier: Int, links: Int) {
  require depends_within(market, later, earlier, links)
  claim depends_on(market, later, earlier)
}

pub proof fn depends_through(market: Market, later: Int, between: Int, earlier: Int) {
  require must_wait(market, between, later), depends_on(market, between, earlier)
  claim depends_on(market, later, earlier)

  prove every links: Links {
    if depends_within(market, between, earlier, links.count) { depends_on(market, later, earlier) }
  } by {
    if links.count >= 0 {
      depends_if_within(market, later, earlier, links.count + 1)
    } else {
      depends_if_within(market, later, earlier, 1)
    }
  }
}

pub proof fn waiting_is_depending(market: Market, later: Int, earlier: Int) {
  require must_wait(market, earlier, later)
  claim depends_on(market, later, earlier)

  depends_through(market, later, earlier, earlier)
}

pub proof fn dependence_is_transitive(market: Market, later: Int, between: Int, earlier: Int) {
  require depends_on(market, later, between), depends_on(market, between, earlier)
  claim depends_on(market, later, earlier)

  prove every links: Links {
    if depends_within(market, later, between, links.count) { depends_on(market, later, earlier) }
  } by {
    depends_onward(market, later, between, earlier, links.count)
  }
}

proof fn depends_onward(market: Market, later: Int, between: Int, earlier: Int, links: Int) {
  require depends_within(market, later, between, links), depends_on(market, between, earlier)
  claim depends_on(market, later, earlier)
  decreases links

  if later != between {
    prove every last in 0..market.sales.size {
      if must_wait(market, last, later) and depends_within(market, last, between, links - 1) {
        depends_on(market, later, earlier)
      }
    } by {
      depends_onward(market, last, between, earlier, links - 1)
      depends_through(market, later, last, earlier)
    }
  }
}

pub proof fn holds_all_it_depends_on(
  market: Market,
  sales: [SaleId],
  later: SaleId,
  earlier: SaleId,
) {
  require is_self_contained(market, sales), sales.has(later), depends_on(market, later, earlier)
  claim sales.has(earlier)

  prove every links: Links {
    if depends_within(market, later, earlier, links.count) { sales.has(earlier) }
  } by {
    holds_within(market, sales, later, earlier, links.count)
  }
}

proof fn holds_within(market: Market, sales: [SaleId], later: SaleId, earlier: SaleId, links: Int) {
  require is_self_contained(market, sales),
    sales.has(later),
    depends_within(market, later, earlier, links)
  claim sales.has(earlier)
  decreases links

  if later != earlier {
    prove every last in 0..market.sales.size {
      if must_wait(market, last, later) and depends_within(market, last, earlier, links - 1) {
        sales.has(earlier)
      }
    } by {
      holds_within(market, sales, last, earlier, links - 1)
    }
  }
}

pub proof fn holds_all_that_depend_on_it(
  market: Market,
  sales: [SaleId],
  later: SaleId,
  earlier: SaleId,
) {
  require stands_apart(market, sales), sales.has(earlier)
  require later < market.sales.size, depends_on(market, later, earlier)
  claim sales.has(later)

  spec rest: [SaleId] =
    range_list(0, market.sales.size).map(sale => Size(sale)).filter(sale => not sales.has(sale))
  prove every sale: SaleId {
    rest.has(sale) == (sale < market.sales.size and not sales.has(sale))
  }

  if not sales.has(later) { holds_all_it_depends_on(market, rest, later, earlier) }
}

pub proof fn days_follow_dependence(
  market: Market,
  start: Day,
  days: [DayOrNone],
  later: SaleId,
  earlier: SaleId,
) {
  require is_workable(market, start, days), later < days.size, depends_on(market, later, earlier)
  claim earlier < days.size and days[earlier] <= days[later]

  spec by_then: [SaleId] =
    range_list(0, days.size).filter(sale => days[sale] <= days[later]).map(sale => Size(sale))
  prove every sale: SaleId {
    by_then.has(sale) == (sale < days.size and days[sale] <= days[later])
  }

  holds_all_it_depends_on(market, by_then, later, earlier)
}

// A sale depends on another only by way of one that it waits for directly.
pub proof fn depends_by_a_wait(market: Market, later: Int, earlier: Int) {
  require later != earlier, depends_on(market, later, earlier)
  claim has_last_link(market, later, earlier)

  prove every links: Links {
    if depends_within(market, later, earlier, links.count) { has_last_link(market, later, earlier) }
  } by {
    finds_last_link(market, later, earlier, links.count)
  }
}

spec fn has_last_link(market: Market, later: Int, earlier: Int) -> Bool {
  any last in 0..market.sales.size {
    last != later and must_wait(market, last, later) and depends_on(market, last, earlier)
  }
}

proof fn finds_last_link(market: Market, later: Int, earlier: Int, links: Int) {
  require later != earlier, depends_within(market, later, earlier, links)
  claim has_last_link(market, later, earlier)
  decreases links

  if depends_within(market, later, earlier, links - 1) {
    finds_last_link(market, later, earlier, links - 1)
  }
}

// Each sale that a search finds is a cause, or waits for one that it found before.
proof fn finds_only_stopped(market: Market, causes: [SaleId], found: [u32], count: Int) {
  require 0 <= count <= found.size
  require every i in 0..found.size {
    causes.has(found[i]) or any j in 0..i { must_wait(market, found[j], found[i]) }
  }

  claim every i in 0..count { is_stopped(market, found[i], causes) }

  if count > 0 {
    finds_only_stopped(market, causes, found, count - 1)
    sale = found[count - 1]
    prove every j in 0..count - 1, cause in causes {
      if must_wait(market, found[j], sale) and depends_on(market, found[j], cause) {
        depends_on(market, sale, cause)
      }
    } by {
      depends_through(market, sale, found[j], cause)
    }
  }
}

spec fn is_found(found: [u32], sale: Int) -> Bool {
  any each in found { each == sale }
}

spec fn is_complete(market: Market, found: [u32]) -> Bool {
  every earlier in found, later in 0..market.sales.size {
    if must_wait(market, earlier, later) { is_found(found, later) }
  }
}

proof fn finds_all_stopped(market: Market, causes: [SaleId], found: [u32]) {
  require is_complete(market, found), every cause in causes { is_found(found, cause) }
  claim every sale in 0..market.sales.size {
    if is_stopped(market, sale, causes) { is_found(found, sale) }
  }

  prove every sale in 0..market.sales.size, cause in causes, links: Links {
    if depends_within(market, sale, cause, links.count) { is_found(found, sale) }
  } by {
    finds_within(market, found, sale, cause, links.count)
  }
}

proof fn finds_within(market: Market, found: [u32], sale: Int, cause: Int, links: Int) {
  require is_complete(market, found), is_found(found, cause)
  require depends_within(market, sale, cause, links)
  claim is_found(found, sale)
  decreases links

  if sale != cause {
    prove every between in 0..market.sales.size {
      if depends_within(market, between, cause, links - 1) { is_found(found, between) }
    } by {
      finds_within(market, found, between, cause, links - 1)
    }
  }
}
