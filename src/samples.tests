// Small generated markets, in which sales often share parties and form rings.
import ./calendar { Span }
import ./market { Market, Party, Sale, Step }

pub const home_count = 4
pub const day_count = 4

pub type Home = Int where 0 <= it < home_count
pub type SmallDay = Int where 0 <= it < day_count
pub type Order = any_order | sell_first | same_day

// A party that sells and buys up to two homes each, and is free on the first days but for `busy`.
pub data Mover { sells: [Home?; 2], buys: [Home?; 2], order: Order, busy: [SmallDay?; 2] }

pub type Movers = List<Mover> where it.size <= 6

pub fn Mover.is_selling(self, home: Int) -> Bool { @sells.any(each => each == home) }
pub fn Mover.is_buying(self, home: Int) -> Bool { @buys.any(each => each == home) }
pub fn Mover.is_in(self, home: Int) -> Bool { @is_selling(home) or @is_buying(home) }
pub fn Mover.is_free(self, day: Int) -> Bool { not @busy.any(each => each == day) }

// Whether, in the words of the spec, somebody can't close `later` until `earlier` has closed.
pub fn depends(movers: [Mover], later: Int, earlier: Int) -> Bool {
  movers.any(mover => {
    (mover.order != :any_order and mover.is_selling(earlier) and mover.is_buying(later))
      or (mover.order == :same_day and mover.is_buying(earlier) and mover.is_selling(later))
  })
}

// Whether `later` is `earlier`, or depends on it through any number of other sales.
pub fn hangs_on(movers: [Mover], later: Int, earlier: Int, steps: Int = home_count) -> Bool {
  if later == earlier { return true }
  steps > 0
    and homes()
      .any(next => depends(movers, later, next) and hangs_on(movers, next, earlier, steps - 1))
}

pub fn homes() -> List<Size> { List.filled_by(home_count, home => Size(home)) }

// Each home has one unfinished step, which is due on its day in `due`.
pub fn market_of(movers: [Mover], due: [SmallDay; home_count] = [0; home_count]) -> Market {
  var parties = List<Party>()
  var sales =
    due.map(day => Sale { sellers: [], buyers: [], steps: [Step { kind: :other, due: day }] })
  for id, mover in movers {
    var party = Party { available: [], same_day: mover.order == :same_day }
    for day in 0..day_count {
      if mover.is_free(day) { party.available.push(Span { first: day, last: day }) }
    }

    for home in 0..home_count {
      if mover.is_selling(home) { sales[home].sellers.push(id) }
      if mover.is_selling(home) and mover.order != :any_order { party.must_sell.push(home) }
      if mover.is_buying(home) { sales[home].buyers.push(id) }
    }

    parties.push(party)
  }

  Market { parties, sales }
}
