// Works out slowly what's true of an agency, from SPEC.md and NOTES.md. It calls none of the
// program's code, and dates the sales by another method.
import ./agency { Agency, Task, days_listed, indexes, seed_count }

// Once the listed dates are past, every week is like the last.
const horizon = days_listed + 7

pub data Truth {
  agency: Agency,
  hangs_on: List<List<Bool>>,  // whether one home is another, or waits for it however indirectly
  days: List<Int?>,
}

pub fn Truth.share_a_day(self, people: [Int], from: Int) -> Bool {
  any day in from..max(from + 7, horizon) { @agency.can_move(people, day) }
}

fn Agency.ready_day(self, home: Int) -> Int {
  max(@homes[home].tasks.filter_map(task => task.due).max() else 0, 0)
}

// Whether these homes could all close on a day, if they were ready and waited for no others.
fn Agency.can_close(self, homes: [Int], day: Int) -> Bool {
  @agreed_dates(homes).all(agreed => agreed == day) and @can_move(@people_in(homes), day)
}

// Goes through the calendar, and on each day closes every sale that can close.
fn Agency.closing_days(self) -> List<Int?> {
  var days: List<Int?> = @homes.map(_ => none)
  last_ready = @all_homes().map(home => @ready_day(home)).max() else 0
  for day in 0..max(horizon, last_ready + 7) {
    var closing = @all_homes().filter(home => {
      days[home] is none and @ready_day(home) <= day and @can_close([home], day)
    })

    for _ in 0..closing.size {
      left_open = @all_homes().filter(home => days[home] is none and not closing.has(home))
      closing.retain(home => not left_open.any(other => @depends(home, other)))
    }

    for home in closing { days[home] = day }
  }

  days
}

pub fn Truth.new(agency: Agency) -> Truth {
  homes = agency.all_homes()
  var hangs_on = homes.map(a => homes.map(b => a == b or agency.depends(a, b)))
  for through in homes {
    for a in homes {
      for b in homes {
        if hangs_on[a][through] and hangs_on[through][b] { hangs_on[a][b] = true }
      }
    }
  }

  Truth { agency, hangs_on, days: agency.closing_days() }
}

// These homes, and those that can't close without one of them.
pub fn Truth.stopped_with(self, homes: [Int]) -> List<Int> {
  @agency.all_homes().filter(later => homes.any(home => @hangs_on[later][home]))
}

pub fn Truth.stopped_by(self, person: Int) -> List<Int> { @stopped_with(@agency.homes_of(person)) }

pub fn Truth.count_stopped_in(self, chain: [Int], person: Int) -> Int {
  @stopped_by(person).count(home => chain.has(home))
}

pub fn Truth.breaks(self, chain: [Int], person: Int) -> Bool {
  @stopped_by(person).any(home => chain.has(home) and not @agency.homes_of(person).has(home))
}

fn Agency.is_in_doubt(self, home: Int) -> Bool {
  @homes[home].buyers.is_empty() or @homes[home].tasks.any(task => match task.due {
    some(day) => day < @today and day < 0
    none => true
  })
}

// Whether nobody knows when this home, or one that it can't close without, will be ready.
pub fn Truth.is_unsure(self, home: Int) -> Bool {
  @agency.all_homes().any(other => @hangs_on[home][other] and @agency.is_in_doubt(other))
}

// The homes that have to close with this one, including itself.
pub fn Truth.ring_of(self, home: Int) -> List<Int> {
  @stopped_with([home]).filter(other => @hangs_on[home][other])
}

fn Agency.sells_and_buys(self, person: Int) -> Bool {
  not @sold_by(person).is_empty() and not @bought_by(person).is_empty()
}

pub fn Truth.chain_of(self, home: Int) -> List<Int> {
  var chain: List<Int> = [home]
  for _ in @agency.homes {
    links = @agency.people_in(chain).filter(person => @agency.sells_and_buys(person))
    chain = @agency.all_homes().filter(other => {
      other == home or @agency.people_in([other]).any(person => links.has(person))
    })
  }

  chain
}

// The first day that a home's ring is ready, and the sales with dates that it depends on are done.
pub fn Truth.not_before(self, home: Int) -> Int {
  var day = 0
  for member in @ring_of(home) {
    day = max(day, @agency.ready_day(member))
    for earlier, closes in @days {
      if @agency.depends(member, earlier) { day = max(day, closes else 0) }
    }
  }

  day
}

// Whether a home would have no date, even if those that it depends on and that have none did.
pub fn Truth.is_in_conflict(self, home: Int) -> Bool {
  (ring, from) = (@ring_of(home), @not_before(home))
  not any day in from..max(from + 7, horizon) { @agency.can_close(ring, day) }
}

// The nights on which someone has sold all their homes, and is waiting for one that they will get.
pub fn Truth.nights_between_homes(self, person: Int, fallen: [Int]) -> Int {
  (sold, bought) = (@agency.sold_by(person), @agency.bought_by(person))
  if sold.is_empty() or not bought.any(home => @has_closed(home, horizon, fallen)) { return 0 }
  indexes(horizon).count(night => {
    sold.all(home => @has_closed(home, night, fallen))
      and not bought.any(home => @has_closed(home, night, fallen))
  })
}

fn Truth.has_closed(self, home: Int, night: Int, fallen: [Int]) -> Bool {
  not fallen.has(home) and @days[home] is some(day) and day <= night
}

// What would be true if only this step's due date were changed.
fn Truth.if_due(self, home: Int, step: Int, due: Int) -> Truth {
  var changed = @agency
  changed.homes[home].tasks = @agency.steps_of(home)
  changed.homes[home].tasks[step].due = due
  Truth { ..self, agency: changed, days: changed.closing_days() }
}

fn Truth.end_of(self, homes: [Int]) -> Int? { homes.filter_map(home => @days[home]).max() }

pub data LastChance { day: Int, conflict_at: Int }
pub data StepLimits { needed_by: Int, to_spare: Int, last_chance: LastChance? }

// Tries each later due date in turn. Returns none if the step's sale has fallen or has no date.
pub fn Truth.limits_of(self, home: Int, step: Int, fallen: [Int]) -> StepLimits? {
  dated = @agency.all_homes().filter(other => @days[other] is not none and not fallen.has(other))
  if not dated.has(home) { return none }

  chain = @chain_of(home).filter(other => dated.has(other))
  var needed_by = try @days[home], last_chance: LastChance? = none
  for due in needed_by + 1..=horizon {
    then = @if_due(home, step, due)
    lost = dated.filter(other => then.days[other] is none)
    if not lost.is_empty() {
      conflict_at = lost.first_where(other => then.is_in_conflict(other)) else panic("one does")
      last_chance = LastChance { day: due - 1, conflict_at }
      break
    }

    if then.end_of(chain) == @end_of(chain) { needed_by = due }
  }

  from = match @agency.steps_of(home)[step].due {
    some(due) if due >= @agency.today or due >= 0 => due
    else => if @agency.today > 0 { 0 } else { @agency.today }
  }

  StepLimits { needed_by, to_spare: needed_by - from, last_chance }
}

// What would be true if every step were finished.
pub fn Truth.if_finished(self) -> Truth {
  var changed = @agency
  for edit home in changed.homes { home.tasks.clear() }
  Truth { ..self, agency: changed, days: changed.closing_days() }
}

// The last chance that a step would have if every other were finished, if it's due after that.
pub fn Truth.missed_chance_of(self, home: Int, step: Int, fallen: [Int]) -> LastChance? {
  due = try @agency.steps_of(home)[step].due
  var alone = @if_finished()
  alone.agency.homes[home].tasks = [Task { text: "the only step", kind: "Other step" }]
  last = try alone.limits_of(home, 0, fallen)?.last_chance
  if due > last.day { last } else { none }
}

// A test of made-up agencies is only as good as they are varied.
test "the usual seeds give every situation that the rules mention" {
  var seen = Set<Text>()
  for seed in 0..seed_count {
    truth = Truth(Agency(seed))
    made_up = truth.agency
    for id, home in made_up.homes {
      ring_size = truth.ring_of(id).size
      place = if ring_size > 2 { "large ring" } else if ring_size == 2 { "pair" } else { "sale" }
      if truth.days[id] is not none {
        seen.add("{place} with a date")
      } else {
        seen.add(if truth.is_in_conflict(id) { "{place} in conflict" } else { "{place} waiting" })
      }

      if home.buyers.is_empty() { seen.add("no buyer") }
      if home.buyers.any(buyer => home.sellers.has(buyer)) { seen.add("buying out") }
      if home.tasks.any(task => task.due is none) { seen.add("no due date") }
      for due in home.tasks.filter_map(task => task.due) {
        if due < min(made_up.today, 0) { seen.add("overdue") }
        if made_up.today == due and due < 0 { seen.add("due today, before the start") }
        if made_up.today < due < 0 { seen.add("due later, before the start") }
        if 0 <= due < made_up.today { seen.add("due after a start that is past") }
      }

      if truth.days[id] is not none and not made_up.is_in_doubt(id) {
        seen.add(if truth.is_unsure(id) { "unsure through another" } else { "sure" })
      }

      if not made_up.can_move([], truth.not_before(id)) { seen.add("ready on a closed day") }
      if not home.tasks.is_empty() and truth.limits_of(id, 0, []) is some(limits) {
        seen.add(match limits.last_chance {
          none => "no last chance"
          some(last) if last.conflict_at != id => "last chance for another sale"
          some(last) if last.day > limits.needed_by => "last chance after it's needed"
          some(_) => "needed by its last chance"
        })
      }
    }

    for id, person in made_up.people {
      (sold, bought) = (made_up.sold_by(id).size, made_up.bought_by(id).size)
      if bought > 0 and 0 < person.must_sell.size < sold { seen.add("must sell only some") }
      if bought > 1 and sold > 0 { seen.add("two purchases") }

      chains = Set.of(made_up.homes_of(id).map(home => truth.chain_of(home))).keys()
      if chains.size > 1 {
        seen.add(if sold > 0 { "sells in two chains" } else { "buys in two chains" })
      }

      if 0 < chains.count(chain => truth.breaks(chain, id)) < chains.size {
        seen.add("breaks only some chains")
      }

      if chains.size < sold + bought and min(sold, bought) == 0 {
        seen.add("twice in a chain that others link")
      }
    }
  }

  expect seen.keys().sorted() == [
    "breaks only some chains",
    "buying out",
    "buys in two chains",
    "due after a start that is past",
    "due later, before the start",
    "due today, before the start",
    "large ring in conflict",
    "large ring waiting",
    "large ring with a date",
    "last chance after it's needed",
    "last chance for another sale",
    "must sell only some",
    "needed by its last chance",
    "no buyer",
    "no due date",
    "no last chance",
    "overdue",
    "pair in conflict",
    "pair waiting",
    "pair with a date",
    "ready on a closed day",
    "sale in conflict",
    "sale waiting",
    "sale with a date",
    "sells in two chains",
    "sure",
    "twice in a chain that others link",
    "two purchases",
    "unsure through another",
  ]
}

fn Truth.agreed_situation(self, home: Int, agreed: Int) -> Text {
  ring = @ring_of(home)
  dates = @agency.agreed_dates(ring)
  if @days[home] is not none {
    if dates.size > 1 { return "kept, and agreed twice in a ring" }
    if ring.size > 1 { return "kept by a ring" }
    return if @is_unsure(home) { "kept, but unsure" } else { "kept" }
  }

  if not @is_in_conflict(home) { return "waits on a conflict" }
  if not @share_a_day(@agency.people_in(ring), @not_before(home)) { return "no day would do" }
  if dates.any(other => other != agreed) { return "two in a ring" }
  if agreed < 0 { return "before the start" }
  if agreed < @agency.ready_day(home) { return "before a step is due" }
  if agreed < @not_before(home) { return "before a sale that it needs" }
  if @agency.can_move([], agreed) { "someone can't move" } else { "closed" }
}

test "the usual seeds give everything that can become of an agreed date" {
  var seen = Set<Text>()
  for seed in 0..seed_count {
    truth = Truth(Agency(seed))
    homes = truth.agency.homes
    if homes.all(home => home.agreed is none) { continue }
    for id, home in homes {
      if home.agreed is some(agreed) { seen.add(truth.agreed_situation(id, agreed)) }
      if home.tasks.is_empty() { continue }
      at = truth.limits_of(id, 0, [])?.last_chance?.conflict_at else continue
      if homes[at].agreed is not none {
        seen.add(if at == id { "limits its own step" } else { "limits another sale's step" })
      }
    }
  }

  expect seen.keys().sorted() == [
    "before a sale that it needs",
    "before a step is due",
    "before the start",
    "closed",
    "kept",
    "kept by a ring",
    "kept, and agreed twice in a ring",
    "kept, but unsure",
    "limits another sale's step",
    "limits its own step",
    "no day would do",
    "someone can't move",
    "two in a ring",
    "waits on a conflict",
  ]
}

test "the usual seeds give each kind of step that's too late" {
  var seen = Set<Text>()
  for seed in 0..seed_count {
    truth = Truth(Agency(seed))
    for id in truth.agency.all_homes() {
      for step in 0..truth.agency.steps_of(id).size {
        at = truth.missed_chance_of(id, step, [])?.conflict_at else continue
        seen.add(if truth.days[id] is none { "on an undated sale" } else { "on a dated sale" })
        seen.add(if at == id { "for its own sale" } else { "for another sale" })
        seen.add(if truth.agency.homes[at].agreed is none { "not agreed" } else { "agreed" })
        if truth.ring_of(id).size > 1 { seen.add("in a ring") }
        if truth.agency.steps_of(id).size > 1 { seen.add("beside another step") }
      }
    }
  }

  expect seen.keys().sorted() == [
    "agreed",
    "beside another step",
    "for another sale",
    "for its own sale",
    "in a ring",
    "not agreed",
    "on a dated sale",
    "on an undated sale",
  ]
}
