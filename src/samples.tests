// Small generated markets, in which sales often share parties and form rings.
import ./calendar { Closures, Day, Span, Weekday, last_day }
import ./market { Market, Party, Sale, Step }

pub const home_count = 4
pub const day_count = 4

pub type Home = Int where 0 <= it < home_count
pub type SmallDay = Int where 0 <= it < day_count
pub type Order = any_order | sell_first | same_day

// A party that sells and buys up to two homes each, and is free on the first days but for `busy`.
pub data Mover {
  sells: [Home?; 2],
  buys: [Home?; 2],
  order: Order,
  busy: [SmallDay?; 2],
  can_keep_second: Bool = false,  // `order` only applies to the first of `sells`.
}

pub type Movers = List<Mover> where it.size <= 6

// Each home has one unfinished step, which may have a due date. One day may be closed by its date,
// and one by its weekday. Up to two homes have agreed dates.
pub data Diary {
  due: [SmallDay?; home_count] = [none; home_count],
  holiday: SmallDay? = none,
  weekly_closure: SmallDay? = none,
  agreed: [(Home, SmallDay)?; 2] = [none; 2],
}

const weekdays: [Weekday; day_count] = [:thursday, :friday, :saturday, :sunday]

pub fn Diary.is_open(self, day: Int) -> Bool { @holiday != day and @weekly_closure != day }

pub fn Diary.agreed_for(self, home: Int) -> SmallDay? {
  @agreed.filter_map(entry => entry).first_where(entry => entry.0 == home).map(entry => entry.1)
}

pub fn Mover.is_selling(self, home: Int) -> Bool { @sells.any(each => each == home) }
pub fn Mover.is_buying(self, home: Int) -> Bool { @buys.any(each => each == home) }
pub fn Mover.is_in(self, home: Int) -> Bool { @is_selling(home) or @is_buying(home) }
pub fn Mover.is_free(self, day: Int) -> Bool { not @busy.any(each => each == day) }

pub fn Mover.must_sell(self, home: Int) -> Bool {
  @order != :any_order and if @can_keep_second { @sells[0] == home } else { @is_selling(home) }
}

// Whether, in the words of the spec, somebody can't close `later` until `earlier` has closed.
pub fn depends(movers: [Mover], later: Int, earlier: Int) -> Bool {
  movers.any(mover => {
    (mover.must_sell(earlier) and mover.is_buying(later))
      or (mover.order == :same_day and mover.is_buying(earlier) and mover.must_sell(later))
  })
}

// Whether `later` is `earlier`, or depends on it through any number of other sales.
pub fn hangs_on(movers: [Mover], later: Int, earlier: Int, steps: Int = home_count) -> Bool {
  if later == earlier { return true }
  steps > 0
    and homes()
      .any(next => depends(movers, later, next) and hangs_on(movers, next, earlier, steps - 1))
}

pub fn moving(from: Home, to: Home) -> Mover {
  Mover { sells: [from, none], buys: [to, none], order: :sell_first, busy: [none, none] }
}

pub fn homes() -> List<Size> { List.filled_by(home_count, home => Size(home)) }

pub fn market_of(movers: [Mover], diary: Diary = Diary {}) -> Market {
  var parties = List<Party>()
  var sales =
    diary.due.map(due => Sale { sellers: [], buyers: [], steps: [Step { kind: :other, due }] })
  for home in 0..home_count {
    sales[home].agreed = diary.agreed_for(home).map(day => Day(day))
  }

  for id, mover in movers {
    var party = Party { available: [], same_day: mover.order == :same_day }
    for day in 0..day_count {
      if mover.is_free(day) { party.available.push(Span { first: day, last: day }) }
    }

    for home in 0..home_count {
      if mover.is_selling(home) { sales[home].sellers.push(id) }
      if mover.must_sell(home) { party.must_sell.push(home) }
      if mover.is_buying(home) { sales[home].buyers.push(id) }
    }

    parties.push(party)
  }

  // The models know of no later days, so those are closed.
  var closures = Closures { spans: [Span { first: day_count, last: last_day }] }
  if diary.holiday is some(day) { closures.spans.push(Span { first: day, last: day }) }
  if diary.weekly_closure is some(day) { closures.weekdays.push(weekdays[day]) }
  Market { parties, sales, closures }
}
