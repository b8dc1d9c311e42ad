// Types words with only commas between them.
import ./counter { Counter }
import ./shops { outdoor }

test "a comma parts words, unless it's between two digits" {
  expect Counter(outdoor()).after("blue,medium").result_text()
    == "Summit Rain Jacket 189.00 Blue M Alder Fleece Jacket 69.00 Blue M Merino T-Shirt 45.00 Blue M"
  expect Counter(outdoor()).after("10,brown").result_text() == "Scree Hiking Boots 149.00 Brown 10"
  expect Counter(outdoor())
    .after("boots,9,5")
    .result_text()
    .starts_with("Nothing in stock fits. Sold out: Scree Hiking Boots Loosening")
}

test "each word between commas has its own suggestion" {
  counter = Counter(outdoor()).after("blue,rain,jacket,medium\t100")
  expect counter.result_text().contains("would bring back: 2 products Drop “blue,” ")
  expect counter.after("\r\r").result_text()
    == "Harbor Rain Jacket 69.00 Red M Drizzle Packable Rain Jacket 59.00 Yellow M"
}
