// Which of a file's sizes a typed word names.
import unicode
import ./catalog { blank_label }
import ./sizes
import ./words

// One way to write a size, in lower case, and the position of that size's label.
type Spelling { text: Text, value: Size }

// Spellings that differ only in punctuation or accents share a key.
pub type SizeNames { by_key: Map<Text, List<Spelling>> }

pub fn SizeNames.of(labels: [Text]) -> SizeNames {
  var by_key = Map<Text, List<Spelling>>()
  for value, label in labels {
    if label == blank_label or key(label).is_empty() { continue }
    for text in sizes.spellings(label) {
      by_key.get_or_insert(key(text), []).push(Spelling { text, value })
    }
  }

  SizeNames { by_key }
}

// Returns the position of the size that `typed` is the whole of. Where only punctuation tells two
// sizes apart, as with 10 and 10+, it's the longest that was typed in full, or else the shortest.
pub fn SizeNames.find(self, typed: Str) -> Size? {
  alike = try @by_key.get(key(typed))
  lowered = unicode.name_key(typed)
  nearest = alike.max_by(spelling => {
    if lowered.contains(spelling.text) { spelling.text.size } else { -spelling.text.size }
  })

  nearest?.value
}

// A search skips a numeral such as ½, but 9½ isn't the size 9.
fn key(text: Str) -> Text {
  var result = words.searchable(text)
  for char in text.chars {
    if unicode.category(char) is :other_number | :letter_number { result.push_char(char) }
  }

  result
}
