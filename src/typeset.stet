// Wraps text to a width, and writes it as SVG.
import markup
import unicode
import unicode/wrapping

pub table Font | size: Int | weight: Int | leading: Int {
  title        | 26        | 700         | 34
  heading      | 16        | 700         | 22
  strong       | 14        | 700         | 18
  body         | 13        | 400         | 18
  small_strong | 12        | 700         | 16
  small        | 12        | 400         | 16
}

pub type Align = start | middle

type Line { text: Text, font: Font, color: Text }

// Lines of text, one below another.
pub type Column { width: Int, align: Align, lines: List<Line> }

pub fn Column.new(width: Int, align: Align) -> Column { Column { width, align, lines: [] } }

pub fn Column.add(edit self, text: Str, font: Font, color: Str) {
  room = F64(@width * fine_units)
  for row in wrapping.at_spaces(text, room, words => F64(fine_width(words, font))) {
    for piece in split_to_fit(row, font, @width) { @lines.push(Line { text: piece, font, color }) }
  }
}

pub fn Column.height(self) -> Int { @lines.sum(line => line.font.leading) }

pub fn Column.draw(self, left: Int, top: Int) -> Html {
  x = if @align is :middle { left + @width / 2 } else { left }
  var texts = List<Html>(), y = top
  for line in @lines {
    font = line.font
    baseline = y + font.leading / 2 + font.size * 3 / 8
    texts.push("""
      <text x="{x}" y="{baseline}" font-size="{font.size}" font-weight="{font.weight}" fill="{line.color}" text-anchor="{@align.name}">{line.text}</text>

      """)

    y += font.leading
  }

  Html.join(texts)
}

// Cuts up a word that's too wide for a line by itself.
fn split_to_fit(text: Str, font: Font, width: Int) -> List<Text> {
  var pieces = List<Text>(), piece = ""
  for grapheme in unicode.graphemes(text) {
    if not piece.is_empty() and width_of(piece + grapheme, font) > width {
      pieces.push(replace(edit piece, ""))
    }

    piece.add(grapheme)
  }

  pieces.push(piece)
  pieces
}

// The viewer chooses the font, so this is an estimate, which is a little generous for Helvetica.
pub fn width_of(text: Str, font: Font) -> Int { fine_width(text, font).ceil_div(fine_units) }

// Words are measured in fractions of a pixel, so that rounding doesn't add up along a line.
const fine_units = 10_000

fn fine_width(text: Str, font: Font) -> Int {
  var hundredths = 0
  for c in text.chars { hundredths += char_width(c) }
  hundredths * font.size * (if font.weight > 400 { 108 } else { 100 })
}

// In hundredths of the font's size.
fn char_width(c: Char) -> Int {
  match c {
    ' ' | 'i' | 'j' | 'l' | 'I' | '.' | ',' | ':' | ';' | '\'' => 29
    'f' | 'r' | 't' | '-' | '(' | ')' => 35
    'm' | 'w' | 'M' => 85
    'W' | '@' | '%' => 100
    'A'..='Z' | '&' => 73
    '!'..='~' => 57
    else => 65 * unicode.char_width(c)
  }
}
