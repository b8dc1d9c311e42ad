fn with_sizes(labels: [Text]) -> Vocabulary {
  Vocabulary { sizes: SizeNames.of(labels), colors: ColorNames.of([]) }
}

fn finds(query: Str, fields: [Text]) -> Bool {
  parse(query, with_sizes([])).all(word => {
    word.meaning is :text(keys) and keys.any(key => search_text(fields).contains(key))
  })
}

// Returns the words of a query, in a catalog that has these sizes.
fn typed_words(query: Str, labels: [Text] = []) -> List<Text> {
  parse(query, with_sizes(labels)).map(word => word.typed)
}

test "a word finds the words that begin with it" {
  expect finds("jack", ["Rain Jacket"]) and finds("JACKET, rain", ["Rain Jacket"])
  expect not finds("red", ["Tapered"]) and not finds("men", ["Women's"])
  expect not finds("rain hat", ["Rain Jacket"])
}

test "accents and punctuation don't matter" {
  expect finds("ecru", ["Écru"]) and finds("écru", ["ECRU"]) and finds("mens", ["Men’s"])
  expect finds("shirt", ["T-Shirt"]) and finds("t-shirt", ["T shirt"])
  expect not finds("t-shirt", ["T", "Shirt"])
}

test "a word is found inside text that has no spaces" {
  expect finds("夹克", ["防雨夹克"]) and not finds("克夹", ["防雨夹克"])
}

test "a vowel sign or a fraction is part of what's looked for" {
  expect not finds("पीला", ["पुलोवर"])  // "Yellow" isn't the start of "pullover".
  expect not finds("9½", ["9"]) and finds("9½", ["9 ½"]) and finds("9", ["9½"])
}

test "a word is found straight after Chinese" { expect finds("gore", ["防水GORE-TEX夹克"]) }

test "repeats and bare punctuation aren't words" {
  expect typed_words(" Blue - blue  hat ") == ["Blue", "hat"]
  expect typed_words("l hat Large", ["L"]) == ["l", "hat"]
}

test "a size in two parts is one word, and isn't mistaken for its second part" {
  expect typed_words("red Extra Large hat") == ["red", "Extra Large", "hat"]
  query = each("extra large", "X-Large", "xl")
  expect finds(query, [sizes.search_words("Extra Large")])
  expect not finds(query, [sizes.search_words("Large")])
}

test "any of the file's sizes may be typed in parts, and the longest wins" {
  labels: List<Text> = ["L", "XL", "42", "EU 42", "EU 42 Wide", "S/M", "One size"]
  expect typed_words("eu 42 hat 42 One Size", labels) == ["eu 42", "hat", "42", "One Size"]
  expect typed_words("eu 42 wide eu 43", labels) == ["eu 42 wide", "eu", "43"]
  size = each("extra large,", "x large", "s / m", "s / m,")
  expect typed_words("red {size} hat", labels) == ["red", size, "hat"]
}

test "bare punctuation doesn't join a size that has none" {
  expect typed_words("hat - l - eu - 42", ["L", "EU 42"]) == ["hat", "l", "eu", "42"]
}

type Part = extra | large | eu | nine | red

test "words that are written back read the same, whichever were dropped" (
  parts: List<(Part, Bool)>,
) {
  vocabulary = with_sizes(["L", "XL", "EU nine", "nine", "nine/large", "nine,eu"])
  all = parse(parts.map(((part, _)) => part.name).join(each(" ", ",")), vocabulary)
  var kept = List<Word>()
  for at, word in all {
    if parts[at].1 { kept.push(word) }
  }

  expect parse(query_for(kept, vocabulary), vocabulary) == kept
}

table Item    | text: Str {
  blue        | "blue"
  hyphenated  | "t-shirt"
  extra       | "extra"
  large       | "Large"
  s           | "s"
  m           | "m"
  eu          | "eu"
  number      | "42"
  decimal     | "9,5"
  in_brackets | "(l)"
  chinese     | "夹克"
  nothing     | ""
}

table Comma | text: Str {
  plain     | ","
  wide      | "，"
  in_a_list | "、"
  arabic    | "،"
}

test "a comma parts words as a comma and a space do, unless it's between two digits" (
  items: List<(Item, Comma)>,
) {
  vocabulary = with_sizes(["S", "M", "L", "XL", "S/M", "9", "9.5", "42", "EU 42"])
  var tight = "", spaced = ""
  for at, (item, comma) in items {
    is_in_number = item is :number | :decimal and items.get(at + 1) is some((:number | :decimal, _))
    tight.add("{item.text}{comma.text}")
    spaced.add("{item.text}{comma.text}{if is_in_number { "" } else { " " }}")
  }

  expect parse(tight, vocabulary) == parse(spaced, vocabulary)
}

// Each of these is a different size, though most differ only in their punctuation.
table Listed | text: Str {
  s          | "S"
  m          | "M"
  comma      | "S,M"
  spaced     | "S, M"
  slash      | "S/M"
  three      | "S,M,L"
  jeans      | "W32,L34"
  decimal    | "EU 9,5"
  bare_comma | "10,+"
  ten        | "10"
}

test "a size keeps its own commas, and other commas still part words" (
  others: List<Listed>,
  size: Listed,
  is_spaced: Bool,
) {
  labels = Set.of(others + [size]).keys().map(listed => Text(listed.text))
  typed = ["shoes", "merino", size.text, "lined"].join(if is_spaced { ", " } else { "," })
  expect parse(typed, with_sizes(labels)).map(word => word.meaning) == [
    :text([" shoes"]),
    :text([" merino"]),
    :size(labels.find(size.text) else panic("it's one of them")),
    :text([" lined"]),
  ]
}

table Phrase  | text: Str {
  extra       | "Extra"
  x           | "X"
  large       | "Large"
  small       | "small"
  hyphenated  | "X-Large"
  abbreviated | "XL"
  duffel      | "Duffel"
  in_brackets | "(2XL)"
}

test "where no word names a size, a text is found by typing any stretch of it" (
  before: List<Phrase>,
  stretch: List<Phrase>,
  after: List<Phrase>,
) {
  text = (before + stretch + after).map(phrase => phrase.text).join(" ")
  expect finds(stretch.map(phrase => phrase.text).join(" "), [text])
}

// None of these begins another, though several would without their signs or fractions.
table Vocable     | text: Str {
  gore            | "Gore"
  ecru            | "Écru"
  hindi_yellow    | "पीला"
  hindi_pullover  | "पुलोवर"
  thai_color      | "สี"
  thai_high       | "สูง"
  nine_and_half   | "9½"
  nine_and_third  | "9⅓"
  chinese_jacket  | "夹克"
  chinese_raining | "防雨"
}

table Gap | text: Str {
  space   | " "
  hyphen  | "-"
  emoji   | "❤️"
  chinese | "的"
}

test "a word is found in just the texts that have it, in any script" (
  written: List<(Vocable, Gap)>,
) {
  text = written.map(((word, gap)) => "{word.text}{gap.text}").join("")
  for typed in Vocable.all {
    expect finds(typed.text, [text]) == written.any(((word, _)) => word == typed)
  }
}
