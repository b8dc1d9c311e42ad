fn finds(query: Str, fields: [Text]) -> Bool {
  parse(query).all(word => search_text(fields).contains(word.key))
}

test "a word finds the words that begin with it" {
  expect finds("jack", ["Rain Jacket"]) and finds("JACKET, rain", ["Rain Jacket"])
  expect not finds("red", ["Tapered"]) and not finds("men", ["Women's"])
  expect not finds("rain hat", ["Rain Jacket"])
}

test "accents and punctuation don't matter" {
  expect finds("ecru", ["Écru"]) and finds("écru", ["ECRU"]) and finds("mens", ["Men’s"])
  expect finds("shirt", ["T-Shirt"]) and finds("t-shirt", ["T shirt"])
  expect not finds("t-shirt", ["T", "Shirt"])
}

test "a word is found inside text that has no spaces" {
  expect finds("夹克", ["防雨夹克"]) and not finds("克夹", ["防雨夹克"])
}

test "repeats and bare punctuation aren't words" {
  expect parse(" Blue - blue  hat ").map(word => word.typed) == ["Blue", "hat"]
}

test "a size in two parts is one word, and isn't mistaken for its second part" {
  expect parse("red Extra Large hat").map(word => word.typed) == ["red", "Extra Large", "hat"]
  query = each("extra large", "X-Large", "xl")
  expect finds(query, [sizes.search_words("Extra Large")])
  expect not finds(query, [sizes.search_words("Large")])
}
