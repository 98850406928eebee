// Works out which sales stop when one is delayed.
import ./dependence { Dependence, depends_on }
import ./market { Market, SaleId }

// The number of sales that can't close until this one's steps are finished, counting itself.
pub spec fn number_held_up(market: Market, sale: Int) -> Int {
  range_list(0, market.sales.size).count(other => depends_on(market, other, sale))
}

pub type Risks {
  pub readonly dependence: Dependence,
  pub readonly held_up: List<Size>,  // for each sale
}

// Whether every count is the true one for this market.
pub spec fn Risks.are_of(self, market: Market) -> Bool {
  opaque
  @dependence.is_of(market)
    and @held_up.size == market.sales.size
    and every sale, count in @held_up { count == number_held_up(market, sale) }
}

pub fn Risks.new(market: Market) -> Risks {
  claim result.are_of(market)

  dependence = Dependence(market)
  held_up = List.filled_by(market.sales.size, sale => count_held_up(market, dependence, sale))
  Risks { dependence, held_up }
}

fn count_held_up(market: Market, dependence: Dependence, sale: SaleId) -> Size {
  proved require dependence.is_of(market)
  claim result == number_held_up(market, sale)

  dependence.count_stopped_with(market, [sale])
}
