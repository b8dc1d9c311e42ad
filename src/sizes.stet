// The order of sizes, and the different ways of writing one.
import unicode

// From the smallest up, with the spellings of each.
const lettered: List<List<Text>> = [
  with_xs(3, "small"),
  with_xs(2, "small"),
  ["xs", "x-small", "x small", "extra small", "extra-small"],
  ["s", "small"],
  ["m", "medium"],
  ["l", "large"],
  ["xl", "x-large", "x large", "extra large", "extra-large"],
  with_xs(2, "large"),
  with_xs(3, "large"),
  with_xs(4, "large"),
  with_xs(5, "large"),
]

// The X's may be written out or counted, as in "xxl", "xx-large" or "2x large".
fn with_xs(count: Size, word: Str) -> List<Text> {
  ["x".repeat(count), "{count}x"].flat_map(xs => ["{xs}{word[..1]}", "{xs}-{word}", "{xs} {word}"])
}

pub const abbreviations: List<Text> = lettered.map(size => size[0])

// Writes a size without the differences that never make it another one: its case, a decimal comma,
// and the spaces in "S / M" or "9 ½". Other punctuation may count, as in 1/2 and 1-2.
pub fn normalized(label: Str) -> Text {
  chars = unicode.name_key(label).char_list()
  var text = ""
  for at, char in chars {
    neighbors = [chars.get(at - 1) else ' ', chars.get(at + 1) else ' ']
    if char == ' ' and neighbors.any(next => needs_no_space(next)) { continue }
    text.push_char(if char == ',' and neighbors.all(next => next.is_digit()) { '.' } else { char })
  }

  text
}

fn needs_no_space(char: Char) -> Bool {
  char is '/' | '-' | '+' or unicode.category(char) is :other_number
}

fn lettered_position(label: Str) -> Size? {
  spelling = normalized(label)
  lettered.find_where(size => size.has(spelling))
}

// Two labels with the same key are the same size, as "M" and "Medium" are.
pub fn key(label: Str) -> Text {
  position = lettered_position(label) else return normalized(label)
  lettered[position][0]
}

// Returns every way that's known to write a size, normalized.
pub fn spellings(label: Str) -> List<Text> {
  position = lettered_position(label) else return [normalized(label)]
  lettered[position]
}

fn is_one_word(spelling: Str) -> Bool { not spelling.has(' ') and not spelling.has('-') }

// Returns the words that find a size. "Extra large" isn't among them, since "large" would then find
// it too, so that's searched for by its abbreviation.
pub fn search_words(label: Str) -> Text {
  position = lettered_position(label) else return label
  lettered[position].filter(spelling => is_one_word(spelling)).join(" ")
}

// Lettered sizes come first, and then the others in natural order.
pub fn sort_key(label: Str) -> (Int, List<Piece>) {
  position = lettered_position(label) else return (lettered.size, natural_key(label))
  (position, [])
}

// Some text and the number that follows it, as the length of its whole part and then its digits.
pub type Piece = (Text, Int, Text)

// Sorts alphabetically, but by the value of each number, so that "EU 9.5" is before "EU 10".
pub fn natural_key(label: Str) -> List<Piece> {
  var pieces = List<Piece>(), text = "", digits = ""
  for char in unicode.name_key(label).chars {
    is_point = char is '.' | ',' and not digits.is_empty() and not digits.has('.')
    if char.is_digit() or is_point {
      digits.push_char(if is_point { '.' } else { char })
      continue
    }

    if not digits.is_empty() {
      pieces.push(piece(text, digits))
      (text, digits) = ("", "")
    }

    text.push_char(char)
  }

  pieces.push(piece(text, digits))
  pieces
}

fn piece(text: Str, digits: Str) -> Piece {
  number = digits[digits.skip(0, "0")..]
  (text, number.find_or_end('.'), number)
}
