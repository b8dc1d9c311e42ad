// Returns the label of the size that `typed` names.
fn named(typed: Str, labels: [Text]) -> Text? { labels[try SizeNames.of(labels).find(typed)] }

test "every spelling names a size, whatever its case and punctuation" {
  labels: List<Text> = ["Large", "XL", "2XL", "9.5", "S/M"]
  expect named(each("l", "LARGE", "l,", "(L)"), labels) == "Large"
  expect named(each("xl", "extra large", "Extra-Large", "x-large."), labels) == "XL"
  expect named(each("xxl", "2xl", "xx-large"), labels) == "2XL"
  expect named("9,5", labels) == "9.5" and named("s-m", labels) == "S/M"
}

test "a part of a size doesn't name it, and nor does a size that the file lacks" {
  labels: List<Text> = ["L", "9.5", "8½", "S/M", "EU 42"]
  expect named(each("lar", "9", "95", "8", "m", "small", "42", "eu", "xl"), labels) is none
}

test "a blank size has no name, and nor has one that's only punctuation" {
  expect named(each("none", "(none)", "-", ""), ["-", blank_label]) is none
}

test "sizes that differ only in punctuation are told apart" {
  labels: List<Text> = ["10+", "10", "1/2", "1-2", "M+", "Medium", "9½", "9"]
  label = each(labels)
  expect named(label, labels) == label and named("{label},", labels) == label
  expect named("m", labels) == "Medium"
}
