// What an edition of a made-up agency has to say, in either form. Like the Truth that it's worded
// from, it calls none of the program's code.
import ./agency { Agency, Period }
import ./truth { LastChance, StepLimits, Truth }

// A step that's too late has the last chance that it missed, in place of any limits.
pub type Timing = too_late(LastChance) | in_time(StepLimits) | no_limits

fn timing_of(truth: Truth, home: Int, step: Int, fallen: [Int]) -> Timing {
  if truth.missed_chance_of(home, step, fallen) is some(missed) { return :too_late(missed) }
  if truth.limits_of(home, step, fallen) is some(limits) { :in_time(limits) } else { :no_limits }
}

pub fn Timing.last_chance(self) -> LastChance? {
  match self {
    :too_late(missed) => missed
    :in_time(limits) => limits.last_chance
    :no_limits => none
  }
}

pub data View {
  truth: Truth,
  title: Text,
  chains: List<List<Int>>,
  names: List<Text>,
  addresses: List<Text>,
  timings: List<List<Timing>>,  // for each step of each home
  withdrawn: Int? = none,
  client: Int? = none,
}

pub fn View.new(truth: Truth, withdrawn: Int? = none) -> View {
  fallen: List<Int> = withdrawn.map(person => truth.stopped_by(person)) else []
  View {
    truth,
    title: agency.title,
    chains: Set.of(truth.agency.all_homes().map(home => truth.chain_of(home))).keys(),
    names: truth.agency.people.map(person => person.name),
    addresses: truth.agency.homes.map(home => home.address),
    timings: truth.agency.all_homes().map(home => {
      List.filled_by(truth.agency.steps_of(home).size, step => timing_of(truth, home, step, fallen))
    }),
    withdrawn,
  }
}

// A client's aliases are numbered in the order of the agent's own report.
pub fn View.for_client(self, client: Int, agents_report: Str) -> View {
  made_up = @truth.agency
  chains = @chains.filter(chain => made_up.people_in(chain).has(client))
  homes =
    chains.flat_map(chain => in_order_of(agents_report, chain, home => "  {@addresses[home]}\n"))
  var edition = View { ..self, title: "Your chain, {@names[client]}", chains, client }
  edition.names[client] = "{@names[client]} (you)"
  for at, person in made_up.people_in(homes).filter(person => person != client) {
    edition.names[person] = "Party {at + 1}"
  }

  for at, home in homes {
    listed = made_up.homes[home]
    edition.addresses[home] = "Home {at + 1}"
    if listed.buyers.has(client) {
      edition.addresses[home].add(" (your purchase)")
    } else if listed.sellers.has(client) {
      edition.addresses[home].add(" (your sale)")
    }
  }

  edition
}

// The capitalized words of the listing that this edition mustn't hold anywhere, even unseen.
pub fn View.secrets(self) -> List<Text> {
  client = @client else return []
  made_up = @truth.agency
  others = made_up.people.map(person => person.name)
    + made_up.homes.map(home => home.address)
    + ["Zenith Quill Barchester Hale Crane"]
  others.join(" ")
    .split_in(ascii_set(" ,'"))
    .filter(word => word.size > 2 and word != word.lower_ascii())
    .filter(word => not made_up.people[client].name.contains(word))
    .map(word => Text(word))
}

// The command's options for this edition.
pub fn View.options(self) -> Text {
  var options = "--from {@truth.agency.start}"
  if @withdrawn is some(id) {
    options.add(" --withdraw \"{@truth.agency.people[id].name}\"")
  }

  if @client is some(id) { options.add(" --client \"{@truth.agency.people[id].name}\"") }
  options
}

// Where the rules leave an order open, a test takes it from the output.
pub fn in_order_of(output: Str, items: [Int], words: fn(Int) -> Text) -> List<Int> {
  items.sorted_by(item => output.find_bytes(words(item)) else output.size)
}

pub fn counted(count: Int, noun: Str) -> Text {
  if count == 1 { "1 {noun}" } else { "{count} {noun}s" }
}

fn joined(items: [Text]) -> Text {
  var text = ""
  for at, item in items {
    if at > 0 {
      text.add(if at == items.size - 1 { " and " } else { ", " })
    }

    text.add(item)
  }

  text
}

pub fn View.named(self, people: [Int]) -> Text { joined(people.map(person => @names[person])) }

pub fn View.day(self, day: Int) -> Text {
  date = @truth.agency.date(day)
  month = "JanFebMarAprMayJunJulAugSepOctNovDec"[3 * date.month - 3..3 * date.month]
  "{@truth.agency.weekday(day)[..3]} {date.day} {month} {date.year}"
}

pub fn View.subtitle(self) -> Text {
  "Earliest workable dates from {@day(0)}, if every step is finished in time"
}

pub fn View.has_fallen(self, home: Int) -> Bool {
  @withdrawn is some(person) and @truth.stopped_by(person).has(home)
}

pub fn View.has_withdrawal(self, home: Int) -> Bool {
  @withdrawn is some(person) and @truth.agency.people_in(@truth.chain_of(home)).has(person)
}

pub fn View.outcome(self, home: Int) -> Text {
  if @has_fallen(home) { return "Falls through" }
  if @truth.days[home] is some(day) { return @day(day) }
  if @truth.is_in_conflict(home) { "Dates conflict" } else { "Waits on a conflict" }
}

pub fn View.says_or_later(self, home: Int) -> Bool {
  @truth.days[home] is not none and not @has_fallen(home) and @truth.is_unsure(home)
}

pub fn View.agreement(self, home: Int) -> Text? {
  @truth.agency.homes[home].agreed.map(day => "Agreed for {@day(day)}")
}

pub fn View.summary(self, chain: [Int]) -> Text {
  sales = counted(chain.size, "sale")
  if @withdrawn is some(person) and @has_withdrawal(chain[0]) {
    stopped = @truth.count_stopped_in(chain, person)
    return "a withdrawal by {@names[person]} would stop {stopped} of {sales}"
  }

  days = chain.filter_map(home => @truth.days[home])
  if days.size == chain.size and days.max() is some(last) {
    is_sure = chain.all(home => not @truth.is_unsure(home))
    if is_sure { "{sales}, complete by {@day(last)}" } else { "{sales}, not before {@day(last)}" }
  } else {
    "{sales}, {chain.size - days.size} without a date"
  }
}

// An unfinished step's wording, and what's said of it.
pub data Todo { text: Text, due: Text?, held_up: Int, timing: Timing }

pub fn Todo.remarks(self) -> List<Text> {
  holds_up = "holds up {counted(@held_up, "sale")}"
  if @due is some(due) { [due, holds_up] } else { [holds_up] }
}

pub fn View.steps(self, home: Int) -> List<Todo> {
  held_up = @truth.stopped_with([home]).size
  tasks = @truth.agency.steps_of(home)
  List.filled_by(tasks.size, at => {
    task = tasks[at]
    due = task.due.map(day => {
      is_overdue = day < @truth.agency.today and day < 0
      if is_overdue { "overdue since {@day(day)}" } else { "due {@day(day)}" }
    })

    text = if @client is none { task.text } else { task.kind }
    Todo { text, due, held_up, timing: @timings[home][at] }
  })
}

// The steps that a report or a picture shows.
pub fn View.todos(self, home: Int) -> List<Todo> {
  if @has_withdrawal(home) { [] } else { @steps(home) }
}

pub fn View.weak_links(self, chain: [Int]) -> List<Int> {
  if @has_withdrawal(chain[0]) { return [] }
  @truth.agency.people_in(chain).filter(person => @truth.breaks(chain, person))
}

fn View.ring_addresses(self, home: Int) -> Text {
  @truth.ring_of(home).map(member => @addresses[member]).join("; ")
}

// The sentences about a chain's rings and conflicts, given those that were `shown`.
pub fn View.notes(self, chain: [Int], shown: Str) -> List<Text> {
  leaders = chain.filter(home => @truth.ring_of(home)[0] == home and not @has_fallen(home))
  rings = leaders.filter(home => @truth.ring_of(home).size > 1)
  conflicts = leaders.filter(home => @truth.is_in_conflict(home))

  var notes = in_order_of(shown, rings, home => "together: {@ring_addresses(home)}.")
    .map(home => "Must close together: {@ring_addresses(home)}.")
  for home in in_order_of(shown, conflicts, home => "Conflict at {@ring_addresses(home)}.") {
    heading = "Conflict at {@ring_addresses(home)}."
    notes.push(heading)
    notes.append(@explanation(home, (shown.cut_text(heading).1 else "").cut_text("Conflict at").0))
  }

  notes
}

// It may blame any of the parties who are never free together, if none of them could be left out.
fn View.explanation(self, home: Int, shown: Str) -> List<Text> {
  from = @truth.not_before(home)
  involved = @truth.agency.people_in(@truth.ring_of(home))
  in_order = in_order_of(shown, involved, person => "{@names[person]} can move ")
  if @truth.share_a_day(involved, from) { return @objection(home, in_order) }

  blamed = in_order.filter(person => shown.contains("{@names[person]} can move "))
  expect not @truth.share_a_day(blamed, from)
  for person in blamed {
    expect @truth.share_a_day(blamed.filter(other => other != person), from)
  }

  quantity = if blamed.size == 1 { "" } else if blamed.size == 2 { "both " } else { "all of " }
  problem = "There's no working day that suits {quantity}{@named(blamed)} on or after {@day(from)}."
  [problem] + blamed.map(person => @availability(person))
}

// What's wrong with the agreed date of a home or its ring, whose parties could move on another day.
fn View.objection(self, home: Int, involved: [Int]) -> List<Text> {
  made_up = @truth.agency
  dates = made_up.agreed_dates(@truth.ring_of(home)).sorted()
  (day, last) = (dates[0], dates[dates.size - 1])
  if day != last {
    return [
      "They must close together, but one is agreed for {@day(day)} and another for {@day(last)}.",
    ]
  }

  opening = "The agreed date is {@day(day)}"
  from = @truth.not_before(home)
  if day < from {
    var first = from
    while not made_up.can_move(involved, first) { first += 1 }
    return ["{opening}, but no date before {@day(first)} is workable."]
  }

  if not made_up.can_move([], day) { return ["{opening}, which isn't a working day."] }

  busy = involved.filter(person => not made_up.can_move([person], day))
  ["{opening}, when {@named(busy)} can't move."] + busy.map(person => @availability(person))
}

fn View.availability(self, person: Int) -> Text {
  free = @truth.agency.people[person].free.sorted_by(period => period.first else Int.min_value())
  "{@names[person]} can move {joined(free.map(period => @period(period)))}."
}

fn View.period(self, period: Period) -> Text {
  match (period.first, period.last) {
    (none, none) => "on any day"
    (some(first), none) => "from {@day(first)}"
    (none, some(last)) => "until {@day(last)}"
    (some(first), some(last)) if first == last => "on {@day(first)}"
    (some(first), some(last)) => "from {@day(first)} to {@day(last)}"
  }
}
