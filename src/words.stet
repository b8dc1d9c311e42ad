// How typed words are found. One that names a size stands for that size, and any other has keys.
// A variant's search text and a key are both lower-case words with a space before each, so a key is
// in the text exactly when it begins one of the words there.
import text_search
import unicode
import ./color_names { ColorNames }
import ./filters { Meaning, Word }
import ./size_names { SizeNames }
import ./sizes

// What a file's sizes and colors are called, which decides what a typed word means.
pub data Vocabulary { sizes: SizeNames, colors: ColorNames }

// These are read as one word even if the file lacks them, or "extra large" would name the size L.
const built_in_sizes = SizeNames.of(sizes.abbreviations)

// Splits what's in the search box. Repeats and bare punctuation aren't filters, and are left out.
pub fn parse(query: Str, vocabulary: Vocabulary) -> List<Word> {
  var words = List<Word>(), seen = Set<Meaning>()
  for typed in split(query, vocabulary.sizes) {
    meaning = meaning_of(typed, vocabulary) else continue
    if seen.add(meaning) { words.push(Word { typed, meaning }) }
  }

  words
}

// Writes words for the search box. They're set apart if they would otherwise be read as one size,
// as "extra" and "large" would once a word between them has been dropped.
pub fn query_for(words: List<Word>, vocabulary: Vocabulary) -> Text {
  typed = words.map(word => word.typed)
  typed.join(if parse(typed.join(" "), vocabulary) == words { " " } else { " · " })
}

fn meaning_of(typed: Str, vocabulary: Vocabulary) -> Meaning? {
  if vocabulary.sizes.find(typed) is some(value) { return :size(value) }
  key = searchable(typed)
  if key.is_empty() { return none }
  keys: List<Text> = if abbreviation(typed) is some(short) {
    [key, searchable(short)]
  } else {
    [key]
  }

  if vocabulary.colors.has(typed) { :color(keys) } else { :text(keys) }
}

// Returns the one word for a size that's typed in two, such as "xl" for "Extra Large".
fn abbreviation(typed: Str) -> Text? {
  if searchable(typed).words().count() < 2 { return none }
  sizes.abbreviations[try built_in_sizes.find(typed)]
}

// Splits at spaces and after commas, except inside a size such as "extra large", "EU 42" or "S,M".
// The longest size wins.
fn split(query: Str, names: SizeNames) -> List<Text> {
  spans = part_spans(query)
  parts = spans.map(((from, to)) => query[from..to])
  var found = List<Text>(), start = 0
  while start < parts.size {
    var count = min(parts.size - start, max(names.max_parts, built_in_sizes.max_parts))
    while count > 1 and not is_one_size(parts[start..start + count], names) { count -= 1 }

    // A comma reads as if a space followed it, unless the file writes the size without one.
    as_typed = unicode.words(query[spans[start].0..spans[start + count - 1].1]).join(" ")
    found.push(
      if names.is_written(as_typed) { as_typed } else { parts[start..start + count].join(" ") }
    )
    start += count
  }

  found
}

// Returns where each part of the query starts and ends. A part ends at a space, or after a comma
// that isn't between two digits.
fn part_spans(query: Str) -> List<(Size, Size)> {
  chars = query.char_list()
  var spans = List<(Size, Size)>(), start: Size = 0, end: Size = 0
  for at, char in chars {
    end += char.utf8_size()
    (before, after) = (chars.get(at - 1) else ' ', chars.get(at + 1) else ' ')
    is_in_number = unicode.is_digit(before) and unicode.is_digit(after)
    if char.is_space() {
      start = end
    } else if after.is_space() or (is_comma(char) and not is_in_number) {
      spans.push((start, end))
      start = end
    }
  }

  spans
}

// Chinese, Japanese and Arabic keyboards have commas of their own.
fn is_comma(char: Char) -> Bool { char is ',' | '，' | '、' | '،' }

fn is_one_size(parts: [Str], names: SizeNames) -> Bool {
  names.has_in_parts(parts) or built_in_sizes.has_in_parts(parts)
}

// The line breaks keep a word such as "t-shirt" from being found across two fields.
pub fn search_text(fields: [Text]) -> Text { fields.map(field => searchable(field)).join("\n") }

// A `sign` belongs to the letter before it, as a vowel does in Hindi. A character that stands
// `alone` is a word by itself, since Chinese and Japanese have no spaces, and nor has 9½.
type Role = letter | sign | alone | gap

fn role_of(char: Char) -> Role {
  match unicode.category(char) {
    :other_number | :letter_number => :alone
    :nonspacing_mark | :spacing_mark if not unicode.is_default_ignorable(char) => :sign
    _ if not unicode.is_letter(char) and not unicode.is_digit(char) => :gap
    else => if unicode.char_width(char) == 2 { :alone } else { :letter }
  }
}

pub fn searchable(text: Str) -> Text {
  var result = "", previous = Role.gap
  for char in text_search.fold(text).chars {
    // "Men's" is one word.
    if char is '\'' | '’' { continue }

    role = role_of(char)
    if role is :sign {
      if previous is not :gap { result.push_char(char) }
      continue
    }

    if role is :alone or (role is :letter and previous is not :letter) { result.push(' ') }
    if role is not :gap { result.push_char(char) }
    previous = role
  }

  result
}
