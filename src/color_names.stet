// Which typed words are a file's colors, or words of one.
import ./words { searchable }

// For each word, the positions of the colors that have it.
pub type ColorNames { by_word: Map<Text, Set<Size>> }

pub fn ColorNames.of(colors: [Text]) -> ColorNames {
  var by_word = Map<Text, Set<Size>>()
  for at, color in colors {
    for word in searchable(color).words() { by_word.get_or_insert(word, Set()).add(at) }
  }

  ColorNames { by_word }
}

// Returns whether every word of `typed` is a whole word of one and the same color, in any order.
pub fn ColorNames.has(self, typed: Str) -> Bool {
  key = searchable(typed)
  typed_words = key.words().list()
  first = typed_words.first() else return false
  candidates = @by_word.get(first) else return false
  candidates.any(color => {
    typed_words.all(word => @by_word.get(word) is some(colors) and colors.has(color))
  })
}
