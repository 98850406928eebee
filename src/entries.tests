import random
import ./agency { Agency, seed_count }
import ./helpers { mistake_in, on }

test "each way to give dates" {
  entries = read("""
    party: Ann
      available: 2027-03-01, 2027-03-08 to 2027-03-12
      Available: From 2027-05-01,until 2027-01-31
    party: Bo
      available: any day
    """)

  expect entries.households[0].available.map(period => (period.span.first, period.span.last)) == [
    (on("2027-05-01"), last_day),
    (first_day, on("2027-01-31")),
    (on("2027-03-01"), on("2027-03-01")),
    (on("2027-03-08"), on("2027-03-12")),
  ]
  expect entries.households[1].available.map(period => period.span)
    == [Span { first: first_day, last: last_day }]
}

// Each has the days from 1 to 5 March that it takes in.
const open_ended: List<(Text, List<Int>)> = [
  ("any day", [1, 2, 3, 4, 5]),
  ("from 2027-03-02", [2, 3, 4, 5]),
  ("from 2027-03-03", [3, 4, 5]),
  ("from 2027-03-04", [4, 5]),
  ("until 2027-03-02", [1, 2]),
  ("until 2027-03-03", [1, 2, 3]),
  ("until 2027-03-04", [1, 2, 3, 4]),
]

// A person could mean the days that are in either period, or only those that are in both.
test "open-ended periods are refused just when they have two meanings, or hide a party's other" {
  (first, first_days) = open_ended[each(0..open_ended.size)]
  (second, second_days) = open_ended[each(0..open_ended.size)]
  (heading, key) = each(("party: Ann", "available"), ("title: Spring", "closed"))
  between = each(", ", ", 2026-01-01, ", "\n{key}: ")

  in_both = first_days.filter(day => second_days.has(day))
  in_either = Set.of(first_days + second_days)
  has_one_meaning = in_both.is_empty() or in_both.size == in_either.size
  text = "{heading}\n{key}: {first}{between}{second}"
  is_inside = first == second
    or (between.contains("2026") and [first, second].any(period => not period.starts_with("from")))
  expect (mistake_in(read, text) == "none")
    == (has_one_meaning and not (key == "available" and is_inside))
}

// These are like `open_ended`, and none reaches 1 or 5 March.
const bounded: List<(Text, List<Int>)> = [
  ("2027-03-02", [2]),
  ("2027-03-03", [3]),
  ("2027-03-04", [4]),
  ("2027-03-02 to 2027-03-03", [2, 3]),
  ("2027-03-03 to 2027-03-04", [3, 4]),
  ("from 2027-03-02 to 2027-03-04", [2, 3, 4]),
]

// Such a period would be ignored, though whoever wrote it meant something by it.
test "a party's period is refused just when an open-ended one has all its days, in either order" {
  periods = open_ended + bounded
  (outer, outer_days) = periods[each(0..periods.size)]
  (inner, inner_days) = bounded[each(0..bounded.size)]
  (first, second) = if each(true, false) { (outer, inner) } else { (inner, outer) }
  (between, line) = each((", ", 2), ("\navailable: ", 3), ("\nsame day: no\navailable: ", 4))

  mistake = mistake_in(read, "party: Ann\navailable: {first}{between}{second}")
  if open_ended.has((outer, outer_days)) and inner_days.all(day => outer_days.has(day)) {
    expect mistake.starts_with("{line}: ")
    expect mistake.contains("take out '{outer}'") and mistake.contains("take out '{inner}'")
  } else {
    expect mistake == "none"
  }

  expect mistake_in(read, "party: Ann\navailable: {first}\nparty: Bo\navailable: {second}")
    == "none"
  expect mistake_in(read, "closed: {first}, {second}") == "none"
}

test "one open-ended period inside another is told what to take out" {
  expect mistake_in(read, "party: Ann\navailable: any day\navailable: Any  day")
    == "3: 'any day' is there twice, so take out one of them"
  for periods in ["any, until 2027-03-05", "until 2027-03-05, any"] {
    expect mistake_in(read, "party: Ann\navailable: {periods}")
      .starts_with("2: 'until 2027-03-05' is inside 'any', so take out 'any' if Ann ")
  }
}

test "a period is allowed if it's only inside a bounded one, or two open-ended ones together" {
  periods = each(
    "2027-03-01 to 9999-12-31, 2027-04-01",
    "until 2027-03-02, from 2027-03-03, 2027-03-02 to 2027-03-03",
  )

  expect mistake_in(read, "party: Ann\navailable: {periods}") == "none"
}

test "a period that's written out to the end of the calendar can't be limited by another" {
  expect mistake_in(read, "party: Bea\navailable: 2026-03-09 to 9999-12-31, from 2026-04-01")
    == "2: 'from 2026-04-01' can't limit the dates before it, so write them as one period"
}

test "of the periods that are inside a new one, an open-ended one is named first" {
  expect mistake_in(read, "party: Ann\navailable: 2027-03-01, from 2027-04-01, any day")
    .starts_with("2: 'from 2027-04-01' is inside 'any day'")
}

test "a file saved on Windows, with comments and stray spaces" {
  entries =
    read("\u{feff}closed: Sunday, 2027-03-26\r\n# a note\r\n\r\nproperty :  Flat  #2: top \r\n")
  expect entries.closures.weekdays == [:sunday] and entries.closures.spans.size == 1
  expect entries.properties[0].address.value == "Flat #2: top"
}

// These are all the breaks after which Unicode says that a new line has to begin.
const endings: List<Text> = ["\n", "\r\n", "\r", "\u{b}", "\u{c}", "\u{85}", "\u{2028}", "\u{2029}"]

test "a listing has the same entries, on the same lines, however each line ends" {
  seed = each(0..seed_count)
  var rng = random.new(seed)
  lines = Agency(seed)
    .listing()
    .lines()
    .map(line => Text(if line.is_empty() { "# a note" } else { line }))
  pasted = lines.map(line => line + endings[rng.below(endings.size)])
  expect read(pasted.join("")) == read(lines.join("\n"))
}

test "the joiners that some names are spelled with are kept" {
  name = "A\u{200c}n\u{200d}n"
  expect read("party: {name}").households[0].name.value == name
}

test "a due date belongs to the step above it" {
  entries = read("property: A\ntodo: Survey\ndue: 2027-03-05\ndone: Searches\ntodo: Contract")
  expect entries.properties[0].todos
    == [Todo { text: "Survey", due: on("2027-03-05") }, Todo { text: "Contract" }]
}

// The spellings in each list have the same words.
const steps: List<List<Text>> = [
  ["Survey", "SURVEY"],
  ["Survey of roof", "survey \t of\u{a0}ROOF "],
  ["État des lieux", "e\u{301}tat  des lieux"],
]

data StepLine { is_done: Bool, step: StepNumber, spelling: Spelling, begins_property: Bool }
type StepNumber = Int where 0 <= it < steps.size
type Spelling = Int where 0 <= it < 2

test "a listing is refused just where a property first has a step both to do and done" (
  drawn: List<StepLine>,
) {
  var lines: List<Text> = ["property: A"], seen = Set<(Bool, Int)>()
  for line in drawn {
    if line.begins_property and seen.size > 1 {
      lines.push("property: B{lines.size}")
      seen.clear()
    }

    lines.push("{if line.is_done { "done" } else { "todo" }}: {steps[line.step][line.spelling]}")
    mistake = mistake_in(read, lines.join("\n"))
    if seen.has((not line.is_done, line.step)) {
      expect mistake.starts_with("{lines.size}: ") and mistake.contains("take out the 'todo:'")
      return
    }

    expect mistake == "none"
    seen.add((line.is_done, line.step))
  }
}

test "an agreed date may go anywhere under its property, except before a due date" {
  var lines: List<Text> = ["property: A", "seller: Ann", "buyer: Bo", "todo: x", "due: 2027-03-05"]
  at = each(1..=5)
  lines.insert(at, "Agreed:  2027-03-19")
  text = lines.join("\n") + "\nproperty: B"
  if at == 4 {
    expect mistake_in(read, text) == "6: 'due:' has to come straight after a 'todo:'"
  } else {
    expect read(text).properties.map(property => property.agreed?.day) == [on("2027-03-19"), none]
  }
}

test "a property has one agreed date, and nothing else has any" {
  expect mistake_in(read, "property: A\nagreed: 2027-03-05\nbuyer: Bo\nagreed: 2027-03-05")
    == "4: A already has an 'agreed:'"
  expect mistake_in(read, "agreed: 2027-03-05").starts_with("1: 'agreed:' can't go at the top")
  expect mistake_in(read, "party: Ann\nagreed: 2027-03-05")
    .starts_with("2: 'agreed:' can't go under a")
}

test "anything but a single date is refused in the same words as a due date" {
  value =
    each("soon", "2027-02-30", "2027-03-05, 2027-03-06", "2027-03-05 to 2027-03-06", "any day")
  expect mistake_in(read, "property: A\ntodo: x\n{each("due", "agreed")}: {value}")
    == "3: '{value}' isn't a date such as 2027-03-05"
}

test "a mistake is reported with its line" {
  expect mistake_in(read, "\nAnn") == "2: expected a line such as 'seller: Ann Shah'"
  expect mistake_in(read, "party:") == "1: there's nothing after 'party:'"
  expect mistake_in(read, "title: a\ntitle: b") == "2: there's already a title"
  expect mistake_in(read, "seller: Ann").starts_with("1: 'seller:' can't go at the top")
  expect mistake_in(read, "party: Ann\nbuyer: Bo").starts_with("2: 'buyer:' can't go under a party")
  expect mistake_in(read, "property: A\nprice: 1")
    .starts_with("2: 'price:' can't go under a property")
  expect mistake_in(read, "property: A\ntodo: x\ndone: y\ndue: 2027-03-05")
    == "4: 'due:' has to come straight after a 'todo:'"
  expect mistake_in(read, "party: Ann\nsame day: no\nsame day: yes")
    == "3: Ann already has a 'same day:'"
  expect mistake_in(read, "closed: 2027-02-30") == "1: '2027-02-30' isn't a date such as 2027-03-05"
  expect mistake_in(read, "closed: 2027-03-02 to 2027-03-01")
    == "1: '2027-03-02 to 2027-03-01' ends before it begins"
  expect mistake_in(read, "closed: 2027-03-02,").starts_with("1: '' isn't DATE")
  expect mistake_in(read, "closed: {Weekday.all.map(day => day.name).join(",")}")
    == "1: every weekday is closed"
}
