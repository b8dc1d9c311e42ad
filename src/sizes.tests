fn sorted(labels: List<Text>) -> List<Text> { labels.sorted_by(label => sort_key(label)) }

test "lettered sizes go from small to large" {
  expect sorted(["XL", "One size", "2XL", "s", "Large", "XS", "M"])
    == ["XS", "s", "M", "Large", "XL", "2XL", "One size"]
}

test "numbers go by their value" {
  expect sorted(["10", "9,5", "9.25", "9", "10.5"]) == ["9", "9.25", "9,5", "10", "10.5"]
  expect sorted(["W32 L30", "W30 L32", "W30 L8"]) == ["W30 L8", "W30 L32", "W32 L30"]
}

test "any label can be sorted" (label: Text) {
  expect sorted([label, "1.", "9".repeat(400), "1.2.3"]).size == 4
}

test "spellings of one size have one key" {
  expect key("Medium") == key("M") and key("2XL") == key("xxl") and key("L") != key("XL")
}

test "a size is found by its name, but XL isn't found by large" {
  expect search_words("M") == "m medium" and search_words("Extra Large") == "xl"
  expect search_words("10.5") == "10.5"
}
