// Makes up an agent's business from a seed, and writes it as a listing. It uses none of the
// program's types, so a test that begins here covers the reading too.
import random { Rng }
import time

// Tests use the seeds below this. Raise it for a longer search.
pub const seed_count = 300

// The agencies from this seed on have agreed dates.
const first_agreed_seed = 150

// Days are counted from the agency's `start`. No date that it lists is as late as this.
pub const days_listed = 30

// An end that's none is open.
pub data Period { first: Int?, last: Int? }

pub data Task { text: Text, kind: Text, due: Int? = none }

pub data Home {
  address: Text,
  sellers: List<Int>,
  buyers: List<Int>,
  tasks: List<Task>,
  agreed: Int? = none,
}

pub data Person {
  name: Text,
  free: List<Period>,
  must_sell: List<Int> = [],
  same_day: Bool = false,
}

pub data Agency {
  start: time.Date,
  today: Int = 0,  // the day on which the command is run
  homes: List<Home> = [],
  people: List<Person> = [],
  closed_weekdays: List<Text> = [],
  holidays: List<Period> = [],
}

pub const title = "Zenith & Quill's <confidential> list"

const weekdays: List<Text> = [
  "Monday", "Tuesday", "Wednesday", "Thursday", "Friday", "Saturday", "Sunday",
]

// The capitalized words in addresses and names are ones that the program never writes itself.
const streets: List<Text> = [
  "12 Elm road",
  "flat 4, Canal wharf",
  "18 Tanner's row",
  "7 Orchard close",
  "2 Mill cottages",
  "plot 9, Kestrel rise, behind the old water tower",
  "31 Beacon hill",
  "the old Forge",
  "5 Harbour view",
  "1 Église lane",
  "Rose & Crown yard",
  "12 Larch road",
]

const first_names: List<Text> = ["Ingrid", "Bartholomew", "Zoë", "Kwame", "Priya", "Hiro", "Ruth"]
const surnames: List<Text> = ["Shah", "O'Neill", "Lindqvist", "Okafor", "Zhao", "Brandt", "Costa"]

const tasks: List<Task> = [
  Task { text: "Mortgage offer from Barchester bank", kind: "Mortgage" },
  Task { text: "survey, booked with Hale", kind: "Survey" },
  Task { text: "Contractor's quote", kind: "Other step" },
  Task { text: "Probate for Crane", kind: "Other step" },
]

pub fn indexes(count: Int) -> List<Int> { List.filled_by(count, at => at) }

pub fn Period.has(self, day: Int) -> Bool { (@first else day) <= day <= (@last else day) }

pub fn Agency.sold_by(self, person: Int) -> List<Int> {
  indexes(@homes.size).filter(home => @homes[home].sellers.has(person))
}

pub fn Agency.bought_by(self, person: Int) -> List<Int> {
  indexes(@homes.size).filter(home => @homes[home].buyers.has(person))
}

pub fn Agency.date(self, day: Int) -> time.Date {
  @start.plus_days(day) else panic("it's far from the calendar's ends")
}

pub fn Agency.weekday(self, day: Int) -> Str { weekdays[@date(day).weekday() - 1] }

pub fn Agency.all_homes(self) -> List<Int> { indexes(@homes.size) }

pub fn Agency.people_in(self, homes: [Int]) -> List<Int> {
  Set.of(homes.flat_map(home => @homes[home].buyers + @homes[home].sellers)).keys()
}

pub fn Agency.homes_of(self, person: Int) -> List<Int> {
  @all_homes().filter(home => @people_in([home]).has(person))
}

pub fn Agency.agreed_dates(self, homes: [Int]) -> List<Int> {
  homes.filter_map(home => @homes[home].agreed)
}

// A home's unfinished steps, which begin with finding a buyer if it has none.
pub fn Agency.steps_of(self, home: Int) -> List<Task> {
  var steps = @homes[home].tasks
  if @homes[home].buyers.is_empty() {
    steps.insert(0, Task { text: "Find a buyer", kind: "Find a buyer" })
  }

  steps
}

fn Agency.pays_with(self, purchase: Int, sale: Int) -> List<Int> {
  @homes[purchase].buyers.filter(buyer => @people[buyer].must_sell.has(sale))
}

pub fn Agency.depends(self, later: Int, earlier: Int) -> Bool {
  not @pays_with(later, earlier).is_empty()
    or @pays_with(earlier, later).any(buyer => @people[buyer].same_day)
}

pub fn Agency.can_move(self, people: [Int], day: Int) -> Bool {
  not @closed_weekdays.has(@weekday(day))
    and not @holidays.any(period => period.has(day))
    and people.all(person => @people[person].free.any(period => period.has(day)))
}

pub fn Agency.new(seed: Int) -> Agency {
  var rng = random.new(seed)

  // The dates may cross the end of a year, or a leap day.
  start = time.Date.of(2027, 12, 10)?.plus_days(rng.below(80)) else panic("that's a date")
  var agency = Agency { start, closed_weekdays: rng.sample(weekdays, Size(rng.below(4))) }
  for _ in 0..rng.below(3) { agency.holidays.push(short_period(edit rng, 4)) }

  for address in rng.sample(streets, Size(1 + rng.below(streets.size))) {
    var home = Home {
      address,
      sellers: [],
      buyers: [],
      tasks: rng.sample(tasks, Size(rng.below(3))),
    }

    for edit task in home.tasks {
      if rng.chance(0.6) { task.due = rng.below(20) - 4 }
    }

    for _ in 0..1 + Int(rng.chance(0.2)) {
      home.sellers.push_unique(agency.pick(edit rng, indexes(agency.people.size), 0.2))
    }

    agency.homes.push(home)
  }

  // Most buyers are sellers who have nowhere to go yet, which is what makes chains and rings.
  for home in 0..agency.homes.size {
    for _ in 0..Int(rng.chance(0.85)) + Int(rng.chance(0.2)) {
      is_anyone = rng.chance(0.2)
      movers = indexes(agency.people.size)
        .filter(person => is_anyone or agency.bought_by(person).is_empty())
      buyer = agency.pick(edit rng, movers, 0.75)
      agency.homes[home].buyers.push_unique(buyer)
    }
  }

  for person in 0..agency.people.size {
    var must_sell = agency.sold_by(person)
    must_sell.retain(_ => rng.chance(0.8))
    agency.people[person].same_day = not must_sell.is_empty() and rng.chance(0.2)
    agency.people[person].must_sell = must_sell
  }

  agency.today = rng.below(9) - 5
  if seed >= first_agreed_seed { agency.agree_dates(edit rng) }
  agency
}

// Most dates suit the sale's own parties. Some are the same for several sales, and some are past.
fn Agency.agree_dates(edit self, edit rng: Rng) {
  popular = rng.below(days_listed)
  for home in 0..@homes.size {
    if @homes[home].buyers.is_empty() or rng.chance(0.5) { continue }
    free = indexes(days_listed).filter(day => @can_move(@people_in([home]), day))
    @homes[home].agreed = match rng.below(8) {
      0 => rng.below(days_listed + 4) - 4
      1 | 2 | 3 => popular
      else => rng.choice(free) else popular
    }
  }
}

// Adds a note to some of the addresses, which may mention anyone or any home.
pub fn Agency.with_notes(self, seed: Int) -> Agency {
  var rng = random.new(seed), noted = self
  mentions = @people.map(person => person.name) + @homes.map(home => home.address)
  for edit home in noted.homes {
    mention = mentions[rng.below(mentions.size)]
    home.address.add(match rng.below(5) {
      0 => " # ring Hale"
      1 => " (see {mention})"
      2 => "/{mention.upper_ascii()}"
      else => ""
    })
  }

  noted
}

// Returns one of `known` with this chance, and otherwise adds someone new.
fn Agency.pick(edit self, edit rng: Rng, known: [Int], chance: F64) -> Int {
  if rng.chance(chance) and rng.choice(known) is some(person) { return person }

  id = @people.size
  name = "{first_names[id % first_names.size]} {surnames[id / first_names.size]}"
  var free = List<Period>()
  for _ in 0..1 + rng.below(3) { add_period(edit free, free_period(edit rng)) }
  @people.push(Person { name, free: without_inner_periods(free) })
  id
}

// A listing can't have two open-ended periods that overlap, so those are joined into one.
fn add_period(edit periods: List<Period>, added: Period) {
  var joined = added
  for at in reverse 0..periods.size {
    if not periods[at].is_open_and_meets(added) { continue }
    other = periods.remove(at)
    joined = Period { first: joined.first_of_both(other), last: joined.last_of_both(other) }
  }

  periods.push(joined)
}

// Nor can it have a period inside an open-ended one. Leaving that out changes nobody's days.
fn without_inner_periods(periods: [Period]) -> List<Period> {
  open = periods.filter(period => period.first is none or period.last is none)
  periods.filter(period => match (period.first, period.last) {
    (some(first), some(last)) => not open.any(outer => outer.has(first) and outer.has(last))
    else => true
  })
}

fn Period.is_open_and_meets(self, other: Period) -> Bool {
  [self, other].all(period => period.first is none or period.last is none)
    and indexes(days_listed).any(day => @has(day) and other.has(day))
}

fn Period.first_of_both(self, other: Period) -> Int? { min(try @first, try other.first) }

fn Period.last_of_both(self, other: Period) -> Int? { max(try @last, try other.last) }

fn short_period(edit rng: Rng, most_days: Int) -> Period {
  first = rng.below(days_listed + 4) - 4
  Period { first, last: min(first + rng.below(most_days), days_listed - 1) }
}

fn free_period(edit rng: Rng) -> Period {
  day = rng.below(days_listed)
  match rng.below(8) {
    0 | 1 => Period { first: none, last: none }
    2 | 3 => Period { first: day, last: none }
    4 => Period { first: none, last: day }
    5 => Period { first: day, last: day }
    else => short_period(edit rng, 20)
  }
}

fn Agency.period_text(self, period: Period) -> Text {
  match (period.first, period.last) {
    (none, none) => "any day"
    (some(first), none) => "from {@date(first)}"
    (none, some(last)) => "until {@date(last)}"
    (some(first), some(last)) if first == last => "{@date(first)}"
    (some(first), some(last)) => "{@date(first)} to {@date(last)}"
  }
}

pub fn Agency.listing(self) -> Text {
  var lines: List<Text> = ["title: {title}"]
  closed = @closed_weekdays + @holidays.map(period => @period_text(period))
  if not closed.is_empty() { lines.push("closed: {closed.join(", ")}") }

  for home in @homes {
    lines.extend(["", "property: {home.address}", "  done: Valuation"])
    if home.agreed is some(day) { lines.push("  agreed: {@date(day)}") }
    for seller in home.sellers { lines.push("  seller: {@people[seller].name}") }
    for buyer in home.buyers { lines.push("  buyer: {@people[buyer].name.upper_ascii()}") }
    for task in home.tasks {
      lines.push("  todo: {task.text}")
      if task.due is some(day) { lines.push("  due: {@date(day)}") }
    }
  }

  for id, person in @people {
    lines.extend(["", "party: {person.name}"])
    lines.push("  available: {person.free.map(period => @period_text(period)).join(", ")}")
    if person.must_sell.is_empty() {
      lines.push("  sell first: no")
    } else if person.must_sell == @sold_by(id) {
      lines.push("  sell first: yes")
    } else {
      for home in person.must_sell { lines.push("  sell first: {@homes[home].address}") }
    }

    if person.same_day { lines.push("  same day: yes") }
  }

  lines.join("\n")
}
