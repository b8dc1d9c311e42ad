// The order of colors, brands and other labels, and of the sizes that aren't lettered.
import unicode

// Some text and the number that follows it, as the length of its whole part and then its digits.
pub type Piece = (Text, Int, Text)

// Sorts alphabetically, but by the value of each number, so that "EU 9.5" is before "EU 10".
pub fn sort_key(label: Str) -> List<Piece> {
  var pieces = List<Piece>(), text = "", digits = ""
  for char in unicode.name_key(label).chars {
    is_point = char is '.' | ',' and not digits.is_empty() and not digits.has('.')
    if char.is_digit() or is_point {
      digits.push_char(if is_point { '.' } else { char })
      continue
    }

    if not digits.is_empty() {
      pieces.push(piece(text, digits))
      (text, digits) = ("", "")
    }

    text.push_char(char)
  }

  pieces.push(piece(text, digits))
  pieces
}

fn piece(text: Str, digits: Str) -> Piece {
  number = digits[digits.skip(0, "0")..]
  (text, number.find_or_end('.'), number)
}
