// Reads a picture back, and checks each house, household and arrow against what it has to say.
import ./palette { Tone }
import ./view { View, counted }
import ./agency

// A `g` element. `words` has the text of those inside it too, with a space where a line wraps.
type Group { x: Int, y: Int, tags: List<Text> = [], words: Text = "", inside: List<Group> = [] }

fn attribute(tag: Str, name: Str) -> Text {
  (_, some(rest)) = tag.replace("'", "\"").cut_text(" {name}=\"") else panic("a tag lacks a value")
  rest.cut('"').0
}

fn numbers(tag: Str, name: Str) -> List<Int> {
  attribute(tag, name).split_in(ascii_set(" (),CHLMVZ")).filter_map(piece => piece.to_int())
}

fn unescaped(text: Str) -> Text {
  text.replace("&#39;", "'").replace("&lt;", "<").replace("&gt;", ">").replace("&amp;", "&")
}

fn read_groups(output: Str) -> Group {
  var open: List<Group> = [Group { x: 0, y: 0 }]
  for piece in output.split('<') {
    (tag, text) = piece.cut('>')
    top = open.size - 1
    if tag.starts_with("g ") {
      shift = numbers(tag, "transform")
      open.push(Group { x: open[top].x + shift[0], y: open[top].y + shift[1] })
    } else if tag == "/g" {
      closed = open.remove(top)
      open[top - 1].inside.push(closed)
    } else if tag.starts_with("text ") {
      for edit group in open { group.words.add("{unescaped(text else "")} ") }
    } else {
      open[top].tags.push(tag)
    }
  }

  expect open.size == 1
  open.remove(0)
}

// Whether a point is on a card, whose last rectangle is its outline, or whose first is its wall.
fn Group.holds(self, x: Int, y: Int) -> Bool {
  rects = @tags.filter(tag => tag.starts_with("rect "))
  is_house = not @inside.is_empty()
  rect = if is_house { rects[0] } else { rects[rects.size - 1] }
  (left, top) = if is_house { (numbers(rect, "x")[0], numbers(rect, "y")[0]) } else { (0, 0) }
  left <= x - @x <= left + numbers(rect, "width")[0]
    and 0 <= y - @y <= top + numbers(rect, "height")[0]
}

// The words on the one card that's at a point of the scene.
fn Group.card_at(self, x: Int, y: Int) -> Text {
  cards = @inside.filter(card => card.holds(@x + x, @y + y))
  expect cards.size == 1
  cards[0].words.trim()
}

// An arrow from the card with these words to the card with those, and how it's drawn.
type Move = (Text, Text, Text)

fn moves_in(scene: Group) -> List<Move> {
  scene.tags.filter(tag => tag.starts_with("path ")).chunks(2).map(paths => {
    (line, head) = (numbers(paths[0], "d"), numbers(paths[1], "d"))
    expect (line[line.size - 3], line[line.size - 1]) == (head[3], head[1])
    style = match (
      attribute(paths[0], "stroke-width")[..],
      attribute(paths[0], "stroke-dasharray")[..],
    ) {
      ("2", "none") => "solid"
      ("4", "none") => "thick"
      ("2", "5 5") => "dashed"
      ("2", "2 4") => "dotted"
      else => panic("that line isn't in the key")
    }

    (scene.card_at(line[0], line[1]), scene.card_at(head[3], head[4]), style)
  })
}

fn house_words(expected: View, home: Int) -> Text {
  var words: List<Text> = [expected.addresses[home]]
  others = expected.truth.ring_of(home).size - 1
  if others > 0 and not expected.has_fallen(home) {
    words.push("Must close with {counted(others, "other")}")
  }

  if expected.agreement(home) is some(agreed) { words.push(agreed) }
  for todo in expected.todos(home) {
    words.push("{todo.held_up} {todo.text} {todo.remarks().join(" ")}")
    match todo.timing {
      :too_late(_) => words.push("too late")
      :in_time(limits) => words.push("{counted(limits.to_spare, "day")} to spare")
      :no_limits => {}
    }

    if todo.timing.last_chance() is some(last) {
      words.push("last chance {expected.day(last.day)}")
    }
  }

  words.push(expected.outcome(home))
  if expected.says_or_later(home) { words.push("or later") }
  words.join(" ")
}

fn role_words(made_up: agency.Agency, id: Int) -> Str {
  (sold, bought) = (made_up.sold_by(id), made_up.bought_by(id))
  if sold.is_empty() { return "buying only" }
  if bought.is_empty() { return "selling only" }
  if made_up.homes_of(id).size == 1 { return "staying on" }
  if made_up.people[id].same_day { return "must move in one day" }
  if made_up.people[id].must_sell.is_empty() { "needn't sell first" } else { "must sell first" }
}

fn household_words(expected: View, chain: [Int], person: Int) -> Text {
  truth = expected.truth
  var words: List<Text> = [expected.names[person], role_words(truth.agency, person)]
  nights = truth.nights_between_homes(person, chain.filter(home => expected.has_fallen(home)))
  if nights > 0 { words.push("{counted(nights, "day")} between homes") }
  if expected.withdrawn == person { words.push("Withdraws") }

  weak_links = expected.weak_links(chain)
  if weak_links.has(person) {
    stopped = truth.count_stopped_in(chain, person)
    is_worst = weak_links.all(other => truth.count_stopped_in(chain, other) <= stopped)
    alike = weak_links.count(other => truth.count_stopped_in(chain, other) == stopped)
    if is_worst and alike < truth.agency.people_in(chain).size { words.push("Weakest link") }
    words.push("withdrawal would stop {stopped} of {chain.size}")
  }

  words.join(" ")
}

// `tied` has the homes that the mover links to this one, by having to sell one to buy the other.
fn line_style(expected: View, home: Int, tied: [Int]) -> Text {
  if expected.has_fallen(home) { return "dotted" }
  is_in_ring = tied.any(other => other != home and expected.truth.ring_of(home).has(other))
  if is_in_ring { "thick" } else { "solid" }
}

fn moves_of(expected: View, chain: [Int], person: Int) -> List<Move> {
  made_up = expected.truth.agency
  household = household_words(expected, chain, person)
  (must_sell, bought) = (made_up.people[person].must_sell, made_up.bought_by(person))
  var moves = List<Move>()
  for home in made_up.sold_by(person).filter(sold => chain.has(sold)) {
    var style = line_style(expected, home, if must_sell.has(home) { bought } else { [] })
    is_loose = not must_sell.has(home) and bought.any(other => other != home)
    if is_loose and style == "solid" { style = "dashed" }
    moves.push((house_words(expected, home), household, style))
  }

  for home in bought.filter(purchase => chain.has(purchase)) {
    moves.push((household, house_words(expected, home), line_style(expected, home, must_sell)))
  }

  moves
}

pub fn expect_picture(expected: View, output: Str) {
  page = read_groups(output)
  expect page.words.starts_with("{expected.title} {expected.subtitle()} Chain 1 ")
  for piece in output.split_text("<text ").filter(each => each.contains(" to spare</text>")) {
    expect (attribute(piece, "fill") == Tone.bad.dark) == piece.contains(">0 days")
  }

  for piece in output.split_text("<text ").filter(each => each.contains(">too late</text>")) {
    expect attribute(piece, "fill") == Tone.bad.dark
  }

  // The key explains the limits and the amber, and none of it runs off the page.
  key = page.inside[1]
  for start in ["days to spare ", "last chance: ", "amber date: "] {
    item =
      key.inside.first_where(each => each.words.starts_with(start)) else panic("it's explained")
    expect item.x + 40 + typeset.width_of(item.words, :small) <= numbers(output, "width")[0]
  }

  panels = page.inside[0].inside
  expect panels.size == expected.chains.size
  for at, chain in expected.chains {
    scene = panels[at].inside[0]
    people = expected.truth.agency.people_in(chain)
    cards = chain.map(home => house_words(expected, home))
      + people.map(person => household_words(expected, chain, person))
    expect scene.inside.map(card => Text(card.words.trim())).sorted() == cards.sorted()
    for card in scene.inside {
      expect card.tags.any(tag => tag.contains(palette.highlight)) == card.words.contains("(you)")

      // A house's plaque is green if it has a sure date, and amber if it has an unsure one.
      if card.inside.last() is some(plaque) {
        is_green = plaque.tags.any(tag => tag.contains(Tone.good.dark))
        is_amber = plaque.tags.any(tag => tag.contains(Tone.pending.dark))
        is_unsure = plaque.words.contains("or later")
        expect is_green == (plaque.words.bytes.any(byte => byte.is_digit()) and not is_unsure)
        expect is_amber == is_unsure
      }
    }

    expect moves_in(scene).sorted()
      == people.flat_map(person => moves_of(expected, chain, person)).sorted()

    (heading, some(notes)) = panels[at].words.cut_text(scene.words) else panic("it holds the scene")
    expect heading == "Chain {at + 1} {expected.summary(chain)} "
    expect notes.trim() == expected.notes(chain, notes).join(" ")
  }
}
