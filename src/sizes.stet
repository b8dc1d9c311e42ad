// The order of sizes, and the different ways of writing one.
import unicode
import ./natural_order { Piece }

// From the smallest up, with the spellings of each.
const lettered_spellings: List<List<Text>> = [
  with_xs(3, "small"),
  with_xs(2, "small"),
  ["xs", "x-small", "x small", "extra small", "extra-small"],
  ["s", "small"],
  ["m", "medium"],
  ["l", "large"],
  ["xl", "x-large", "x large", "extra large", "extra-large"],
  with_xs(2, "large"),
  with_xs(3, "large"),
  with_xs(4, "large"),
  with_xs(5, "large"),
]

// The X's may be written out or counted, as in "xxl", "xx-large" or "2x large".
fn with_xs(count: Size, word: Str) -> List<Text> {
  ["x".repeat(count), "{count}x"].flat_map(xs => ["{xs}{word[..1]}", "{xs}-{word}", "{xs} {word}"])
}

pub const abbreviations: List<Text> = lettered_spellings.map(size => size[0])

// Writes a size without the differences that never make it another one: its case, a decimal comma,
// and the spaces in "S / M" or "9 ½". Other punctuation may count, as in 1/2 and 1-2.
pub fn normalized(label: Str) -> Text {
  chars = unicode.name_key(label).char_list()
  var text = ""
  for at, char in chars {
    neighbors = [chars.get(at - 1) else ' ', chars.get(at + 1) else ' ']
    if char == ' ' and neighbors.any(next => needs_no_space(next)) { continue }
    text.push_char(if char == ',' and neighbors.all(next => next.is_digit()) { '.' } else { char })
  }

  text
}

fn needs_no_space(char: Char) -> Bool {
  char is '/' | '-' | '+' or unicode.category(char) is :other_number
}

fn lettered_position(label: Str) -> Size? {
  spelling = normalized(label)
  lettered_spellings.find_where(size => size.has(spelling))
}

// Two labels with the same key are the same size, as "M" and "Medium" are.
pub fn key(label: Str) -> Text {
  position = lettered_position(label) else return normalized(label)
  lettered_spellings[position][0]
}

// Returns every way that's known to write a size, normalized.
pub fn spellings(label: Str) -> List<Text> {
  position = lettered_position(label) else return [normalized(label)]
  lettered_spellings[position]
}

fn is_one_word(spelling: Str) -> Bool { not spelling.has(' ') and not spelling.has('-') }

// Returns the words that find a size. "Extra large" isn't among them, since "large" would then find
// it too, so that's searched for by its abbreviation.
pub fn search_words(label: Str) -> Text {
  position = lettered_position(label) else return label
  lettered_spellings[position].filter(spelling => is_one_word(spelling)).join(" ")
}

// Lettered sizes come first, and then the others in natural order.
pub fn sort_key(label: Str) -> (Int, List<Piece>) {
  if lettered_position(label) is some(position) { return (position, []) }
  (lettered_spellings.size, natural_order.sort_key(label))
}
