// Reads the lines of a listing into entries, which still refer to each other by name.
import unicode
import ./calendar { Closures, Day, Span, Weekday, first_day, last_day, read_day }
import ./names

pub data Mistake { line: Int, message: Text }

// A line such as "seller: Ann Shah".
pub data Field { line: Int, key: Text, value: Text }

pub data Todo { text: Text, due: Day? = none }

pub data Agreement { field: Field, day: Day }

pub data Property {
  address: Field,
  sellers: List<Field> = [],
  buyers: List<Field> = [],
  todos: List<Todo> = [],
  agreed: Agreement? = none,
  // the first 'todo:' or 'done:' with each wording, by its key
  step_lines: Map<Text, Field> = Map(),
}

// One item of an 'available:' or 'closed:' line, such as "from 2027-04-01".
//
// It's open-ended if it's written as "any day", "from DATE" or "until DATE". So "2027-04-01 to
// 9999-12-31" isn't, though its span is the same, and reaches an end of the calendar.
pub data Period { text: Text, span: Span, is_open_ended: Bool }

pub data Household {
  name: Field,
  available: List<Period> = [],  // The open-ended ones come first.
  sell_first: List<Field> = [],
  same_day: Field? = none,
}

pub data Entries {
  title: Text? = none,
  closures: Closures = Closures {},
  properties: List<Property> = [],
  households: List<Household> = [],
}

type Section = top | property | party

pub fn Field.mistake(self, message: Str) -> Mistake { Mistake { line: @line, message } }

pub fn read(text: Str) -> Entries {
  var entries = Entries {}, section = Section.top, previous_key = ""
  for index, line in lines_of(without_direction_marks(text)) {
    content = unicode.trim(line)
    if content.is_empty() or content.starts_with("#") { continue }

    field = read_field(index + 1, content)
    if field.key == "property" {
      section = :property
      entries.properties.push(Property { address: field })
    } else if field.key == "party" {
      section = :party
      entries.households.push(Household { name: field })
    } else {
      match section {
        :top => entries.add(field)
        :property => entries.properties[entries.properties.size - 1].add(field, previous_key)
        :party => entries.households[entries.households.size - 1].add(field)
      }
    }

    previous_key = field.key
  }

  entries
}

// These marks can't be seen, and often come along with a name that's pasted.
pub fn without_direction_marks(text: Str) -> Text {
  unicode.split_where(text, is_direction_mark).join("")
}

fn is_direction_mark(c: Char) -> Bool {
  c is '\u{61c}' | '\u{200e}' | '\u{200f}' | '\u{202a}'..='\u{202e}' | '\u{2066}'..='\u{2069}'
}

// Whatever an editor shows as a new line is one, so that no line can hide inside another.
const line_breaks: List<Text> = ["\r\n", "\r", "\u{b}", "\u{c}", "\u{85}", "\u{2028}", "\u{2029}"]

fn lines_of(text: Str) -> List<Text> {
  var plain = Text(text)
  for line_break in line_breaks { plain = plain.replace(line_break, "\n") }
  plain.lines().map(line => Text(line))
}

fn read_field(line: Int, content: Str) -> Field {
  (key, some(value)) = content.cut(':')
    else fail Mistake { line, message: "expected a line such as 'seller: Ann Shah'" }

  field = Field { line, key: tidy(key).lower_ascii(), value: tidy(value) }
  if field.value.is_empty() { fail field.mistake("there's nothing after '{field.key}:'") }
  field
}

fn tidy(text: Str) -> Text { unicode.words(text).join(" ") }

fn Field.unexpected(self, place: Str, keys: Str) -> Mistake {
  @mistake("'{@key}:' can't go {place}, where the choices are {keys}")
}

fn Entries.add(edit self, field: Field) {
  match field.key {
    "title" if @title is none => @title = field.value
    "title" => fail field.mistake("there's already a title")
    "closed" => for item in take field.items() {
      if Weekday.from_name(item) is some(weekday) {
        @closures.weekdays.push_unique(weekday)
      } else {
        period = field.period(item)
        field.refuse_if_limiting(period, @closures.spans, span => span)
        @closures.spans.push(period.span)
      }
    }
    else => fail field.unexpected("at the top", "title, closed, property and party")
  }

  if @closures.weekdays.size == Weekday.all.size { fail field.mistake("every weekday is closed") }
}

fn Property.add(edit self, field: Field, previous_key: Str) {
  match field.key {
    "seller" => @sellers.push(field)
    "buyer" => @buyers.push(field)
    "agreed" if @agreed is none => @agreed = Agreement { field, day: field.day(field.value) }
    "agreed" => fail field.mistake("{@address.value} already has an 'agreed:'")
    "todo" => {
      @note_step(field)
      @todos.push(Todo { text: field.value })
    }
    "due" if previous_key == "todo" => @todos[@todos.size - 1].due = field.day(field.value)
    "due" => fail field.mistake("'due:' has to come straight after a 'todo:'")
    "done" => @note_step(field)  // It's for the agent's own record, and holds nothing up.
    else => fail field.unexpected("under a property", "seller, buyer, agreed, todo, due and done")
  }
}

// A 'done:' doesn't cancel a 'todo:', so the sale would still wait for a step that has both.
fn Property.note_step(edit self, field: Field) {
  first = @step_lines.get_or_insert(names.key(field.value), field)
  if first.key == field.key { return }

  (todo, done) = if field.key == "todo" { (field, first) } else { (first, field) }
  fail field.mistake(
    "'{todo.value}' is both to do and done, so take out the 'todo:' on line {todo.line} and any 'due:' for it, or if it isn't finished, take out the 'done:' on line {done.line}"
  )
}

fn Household.add(edit self, field: Field) {
  match field.key {
    "available" => for item in take field.items() { @add_period(field, field.period(item)) }
    "sell first" => @sell_first.push(field)
    "same day" if @same_day is none => @same_day = field
    "same day" => fail field.mistake("{@name.value} already has a 'same day:'")
    else => fail field.unexpected("under a party", "available, sell first and same day")
  }
}

// A period that's inside an open-ended one would change nothing, though it was written to. Those
// are kept at the front, so that each of a long list of dates isn't compared with all the rest.
fn Household.add_period(edit self, field: Field, take added: Period) {
  open_count = @available.find_where(period => not period.is_open_ended) else @available.size
  for outer in @available[..open_count] { @refuse_if_inside(field, added, outer) }
  if added.is_open_ended {
    for inner in @available { @refuse_if_inside(field, inner, added) }
  }

  field.refuse_if_limiting(added, @available, period => period.span)
  if added.is_open_ended { @available.insert(open_count, added) } else { @available.push(added) }
}

fn Household.refuse_if_inside(self, field: Field, inner: Period, outer: Period) {
  if inner == outer {
    fail field.mistake("'{inner.text}' is there twice, so take out one of them")
  }

  if outer.span.first <= inner.span.first and inner.span.last <= outer.span.last {
    fail field.mistake(
      "'{inner.text}' is inside '{outer.text}', so take out '{outer.text}' if {@name.value} can't move on all those days, or else take out '{inner.text}'"
    )
  }
}

fn Field.items(self) -> List<Text> { @value.split(',').map(item => item.trim().lower_ascii()) }

fn Field.day(self, text: Str) -> Day {
  read_day(text) else fail @mistake("'{text}' isn't a date such as 2027-03-05")
}

// Periods add up, but whoever writes "from 1 April, until 30 April" doesn't mean every day. This
// goes by where they end, so it covers a period that's written out to 9999-12-31 too.
fn Field.refuse_if_limiting<T>(self, added: Period, earlier: [T], span_of: fn(T) -> Span) {
  if not added.span.reaches_calendar_end() { return }
  for each in earlier {
    other = span_of(each)
    if other.reaches_calendar_end() and other.overlaps(added.span) and other != added.span {
      fail @mistake("'{added.text}' can't limit the dates before it, so write them as one period")
    }
  }
}

fn Field.period(self, take item: Text) -> Period {
  (first, last, is_open_ended) = match item.words().list() {
    ["any"] | ["any", "day"] => (first_day, last_day, true)
    [day] => (@day(day), @day(day), false)
    ["from", day] => (@day(day), last_day, true)
    ["until", day] => (first_day, @day(day), true)
    [start, "to", end] | ["from", start, "to", end] => (@day(start), @day(end), false)
    else => fail @mistake("'{item}' isn't DATE, DATE to DATE, from DATE, until DATE or any day")
  }

  if first > last { fail @mistake("'{item}' ends before it begins") }
  Period { text: item, span: Span { first, last }, is_open_ended }
}
