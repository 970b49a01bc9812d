// Makes people's text fit to print, and breaks it into rows, losing none of it.
import printf
import unicode
import unicode/wrapping

// Returns the text as one line of single-spaced words, with nothing that could steer a terminal.
pub fn printable(text: Str) -> Text { printf.replace_control_chars(unicode.words(text).join(" ")) }

// Fills rows up to `width` columns. A longer word has a row to itself, and is only broken if it's
// wider than `max_width`.
pub fn wrap(text: Str, width: Int, max_width: Int) -> List<Text> {
  if text.is_empty() { return [] }

  rows = wrapping.at_spaces(text, F64(width), word => F64(unicode.display_width(word)))
  rows.flat_map(row => break_word(row, max_width))
}

fn break_word(word: Str, max_width: Int) -> List<Text> {
  var pieces = List<Text>(), piece = "", piece_width = 0
  for (character, width) in characters(word, max_width) {
    if piece_width + width > max_width {
      pieces.push(replace(edit piece, ""))
      piece_width = 0
    }

    piece.add(character)
    piece_width += width
  }

  pieces.push(piece)
  pieces
}

// Returns the characters that a person sees, with the columns to allow for each. One that no row
// could hold is taken apart, and since its parts can widen each other, each is allowed two.
fn characters(word: Str, max_width: Int) -> List<(Text, Int)> {
  var found = List<(Text, Int)>()
  for grapheme in unicode.graphemes(word) {
    width = unicode.display_width(grapheme)
    if width <= max_width {
      found.push((grapheme, width))
    } else {
      for part in grapheme.chars { found.push(("{part}", 2)) }
    }
  }

  found
}

pub fn widest(rows: [Text]) -> Int { rows.map(row => unicode.display_width(row)).max() else 0 }

expect wrap("Taking out the bins", 10, 12) == ["Taking out", "the bins"]
expect wrap("a dishwasherful", 5, 13) == ["a", "dishwasherful"]
expect wrap("洗濯物を干す", 5, 5) == ["洗濯", "物を", "干す"]
expect wrap("e\u{301}e\u{301}e\u{301}", 2, 2) == ["e\u{301}e\u{301}", "e\u{301}"]
expect widest(wrap("\u{1100}".repeat(9), 4, 4)) == 4

test "every row fits, and nothing but spaces is lost" (words: List<Text>) {
  text = unicode.words(words.join(" ")).join(" ")
  rows = wrap(text, 4, 6)
  expect widest(rows) <= 6
  expect rows.join("").replace(" ", "") == text.replace(" ", "")
}
