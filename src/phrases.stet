// Looks for whole names and addresses in a text.
import unicode

// Whether `phrase` is somewhere in `text` with no letter or digit touching it.
pub spec fn holds(text: Str, phrase: Str) -> Bool {
  any start in 0..text.size { untouched(text, start, phrase.size) == phrase }
}

// With their sizes at hand, a search takes no longer for thousands of phrases than for a few.
pub type Phrases { pub readonly all: Set<Text>, sizes: Set<Size> }
  claim every phrase in @all { @sizes.has(phrase.size) }

pub fn Phrases.new(phrases: [Text]) -> Phrases {
  claim every phrase: Text { result.all.has(phrase) == phrases.has(phrase) }

  Phrases { all: Set.of(phrases), sizes: Set.of(phrases.map(phrase => phrase.size)) }
}

pub fn Phrases.is_any_in(self, text: Str) -> Bool {
  claim result == any phrase in @all { holds(text, phrase) }

  any start in 0..text.size {
    @sizes.any(size => untouched(text, start, size) is some(piece) and @all.has(piece))
  }
}

// The `size` bytes of the text at `start`, unless a letter or a digit touches them.
fn untouched(text: Str, start: Size, size: Size) -> Str? {
  piece = try text.slice(start, start + size)
  var before = text[..start], after = text[start + size..]
  if is_letter_or_digit(before.next_back()) or is_letter_or_digit(after.next_char()) { return none }
  piece
}

fn is_letter_or_digit(neighbor: Char?) -> Bool {
  neighbor is some(c) and (unicode.is_letter(c) or unicode.is_digit(c))
}
