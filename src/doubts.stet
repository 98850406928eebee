// Finds the sales that may close later than their dates, since nobody knows when they'll be ready.
import ./calendar { Day }
import ./dependence { depends_on, is_stopped }
import ./market { Market, Sale, SaleId, Step }
import ./risks { Risks }

// Whether a sale has no buyer, an overdue step, or an unfinished step with no due date.
spec fn is_in_doubt(sale: Sale, start: Int, today: Int) -> Bool {
  sale.buyers.size == 0 or any step in sale.steps {
    if step.due is some(due) { due < today and due < start } else { true }
  }
}

// Whether a sale is in doubt, or depends on one that is.
pub spec fn is_unsure(market: Market, start: Int, today: Int, sale: Int) -> Bool {
  any cause in 0..market.sales.size {
    is_in_doubt(market.sales[cause], start, today) and depends_on(market, sale, cause)
  }
}

pub fn unsure_sales(market: Market, start: Day, today: Day, risks: Risks) -> Set<SaleId> {
  proved require risks.are_of(market)
  claim every sale in 0..market.sales.size {
    result.has(sale) == is_unsure(market, start, today, sale)
  }

  causes = List
    .filled_by(market.sales.size, sale => Size(sale))
    .filter(sale => not is_on_course(market.sales[sale], start, today))
  Set.of(risks.dependence.stopped_with(market, causes))
}

fn is_on_course(sale: Sale, start: Day, today: Day) -> Bool {
  claim result == not is_in_doubt(sale, start, today)

  not sale.buyers.is_empty()
    and sale.steps.all(step => step.due is not none and not is_overdue(step, start, today))
}

// A plan that starts in the past shows things as they stood then.
pub fn is_overdue(step: Step, start: Day, today: Day) -> Bool {
  step.due is some(due) and due < min(today, start)
}
