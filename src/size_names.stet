// Which of a file's sizes a typed word names.
import ./catalog { blank_label }
import ./sizes
import ./words { searchable }

// One way to write a size, normalized, and the position of that size's label.
type Spelling { text: Text, value: Size }

// Spellings that differ only in punctuation or accents share a key.
pub type SizeNames {
  by_key: Map<Text, List<Spelling>>,
  // The most parts that a size can be typed in, which is with a space after each character.
  pub readonly max_parts: Size,
}

pub fn SizeNames.of(labels: [Text]) -> SizeNames {
  var by_key = Map<Text, List<Spelling>>(), max_parts = 0
  for value, label in labels {
    if label == blank_label or searchable(label).is_empty() { continue }
    for text in sizes.spellings(label) {
      by_key.get_or_insert(searchable(text), []).push(Spelling { text, value })
      max_parts = max(max_parts, text.char_count())
    }
  }

  SizeNames { by_key, max_parts }
}

// Returns the position of the size that `typed` is the whole of. Where only punctuation tells two
// sizes apart, as with 10 and 10+, it's the longest that was typed in full, or else the shortest.
pub fn SizeNames.find(self, typed: Str) -> Size? {
  alike = try @by_key.get(searchable(typed))
  written = sizes.normalized(typed)
  nearest = alike.max_by(spelling => {
    if written.contains(spelling.text) { spelling.text.size } else { -spelling.text.size }
  })

  nearest?.value
}

// Returns whether `typed` names a size, and has the punctuation that the size is written with.
pub fn SizeNames.is_written(self, typed: Str) -> Bool {
  alike = @by_key.get(searchable(typed)) else return false
  alike.any(spelling => sizes.normalized(typed).contains(spelling.text))
}

// Returns whether these parts of a query make up one size, as "EU" and "42" may. Bare punctuation
// comes between two words, unless it's the size's own, as in "S / M".
pub fn SizeNames.has_in_parts(self, parts: [Str]) -> Bool {
  alike = @by_key.get(searchable(parts.join(" "))) else return false
  parts.all(part => not searchable(part).is_empty()) or alike.any(spelling => {
    spelling.is_in(parts)
      and not spelling.is_in(parts[1..])
      and not spelling.is_in(parts[..parts.size - 1])
  })
}

fn Spelling.is_in(self, parts: [Str]) -> Bool {
  sizes.normalized(parts.join("")).contains(@text.replace(" ", ""))
}
