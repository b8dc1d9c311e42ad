const header = "product,size,color,price,stock\n"

// Returns the line and the message with which a file is refused.
fn refusal(text: Str) -> Text {
  _ = read(text) catch e { return "{e.line}: {e.problem.message().unquoted()}" }
  "accepted"
}

test "columns may be in any order and case, and others are details" {
  sheet =
    read("Stock, Brand ,Colour,SKU,Price,Size,Product\n3,Fjell,Blue,J1,89.5,M,\" Rain\n Jacket\"")
  expect sheet.detail_names == ["Brand"]
  expect sheet.rows == [
    Row {
      line: 2,
      product: "Rain Jacket",
      size: "M",
      color: "Blue",
      price: 89.50,
      stock: 3,
      sku: "J1",
      description: "",
      details: ["Fjell"],
    },
  ]
}

test "a spreadsheet's semicolons, byte-order mark and blank rows and columns are read" {
  sheet = read("\u{feff}product;size;color;price;stock;\r\n;;;;;\r\nHat;M;Red;12,50;1;\r\n")
  expect sheet.detail_names.is_empty()
  expect sheet.rows.map(row => (row.line, row.price)) == [(3, 12.50)]
}

test "a file without the right columns is refused" {
  expect refusal("") == "1: there's no product column"
  expect refusal("product,size,color,price\n") == "1: there's no stock column"
  expect read("product,size,color,Colour,price,stock\n") fails Invalid {
    line: 1,
    problem: :not_csv(:duplicate_column),
  }

  expect refusal("product,size,color,price,stock,\nHat,M,Red,5,1,wool")
    == "2: this row has a cell in a column that has no heading"
}

test "a line of another file's separators is blamed, and not the headings below it" {
  expect refusal(";;;;\n;;;;\n{header}Hat,M,Red,5,1") == "1: there's no product column"
}

test "a title is blamed, and not the blank row above it" {
  expect refusal("||||\nWinter stock\nproduct|size|color|price|stock")
    == "2: there's no product column"
}

test "a bad row is refused with its line" {
  good = "{header}Hat,M,Red,5,1\n"
  expect refusal(good) == "accepted"
  expect refusal("{good} ,M,Red,5,1") == "3: the product has no name"
  expect refusal("{good}Hat,L,Red,-5,1") == "3: the price should look like 89.50, but is -5"
  expect refusal("{good}Hat,L,Red,5,-1")
    == "3: the stock should be a whole number, 0 or more, but is -1"
  expect read("{good}Hat,L,Red,5,") fails Invalid { line: 3, problem: :bad_stock("") }
  expect read("{good}Hat,L,Red,5,50,1") fails Invalid {
    line: 3,
    problem: :not_csv(:wrong_cell_count),
  }
}

test "a bad row doesn't make the commas in other rows pass for the separator" {
  file = """
    product|size|color|price|stock|description
    Winter stock
    Hat|M|Red|5|1|light, warm
    Cap|M|Red|5|1|light, cool
    """

  expect read(file) fails Invalid { line: 2, problem: :not_csv(:wrong_cell_count) }
  expect refusal(file.replace("stock|", "count|")) == "1: there's no stock column"
}

test "a quote that's never closed is blamed on its own row, and not on the next that has one" {
  below = "Cap,M,Red,5,1\n\"Scarf, long\",M,Red,5,1\n"
  message = "a quoted cell runs on to line 4, where there's text after a cell's closing quote"
  expect refusal("{header}Hat,M,\"Red,5,1\n{below}") == "2: {message}"
  expect refusal("\nproduct,size,\"color,price,stock\n{below}") == "2: {message}"
  expect refusal("{header}Hat,M,\"Red,5,1\nCap,M,Red,5,1\n") == "2: a quote isn't closed"
}

test "a file in another encoding is refused with the first line that shows it" {
  latin_1 = concat(["{header}Hat,M,Red,5,1\nHat,M,", [0xc9], "cru,5,1\n"])
  expect read(latin_1) fails Invalid { line: 3, problem: :not_utf8 }
}

test "no text causes a panic" (text: Text) { _ = refusal(each(text, header + text)) }

test "a stock that's lowered loses its leading zeros, and no other does" {
  file = "{header}Hat,M,Red,010,010\nHat,L,Red,010,010"
  expect with_stock(file, Map.of_pairs([(3, 9)]))
    == "{header}Hat,M,Red,010,010\nHat,L,Red,010,9".bytes
}

// Whatever a number might be written with. It's left to `read` to say which cells are stocks.
table Scrap  | text: Str {
  zero       | "0"
  seven      | "7"
  minus      | "-"
  plus       | "+"
  point      | "."
  comma      | ","
  exponent   | "e"
  grouping   | "_"
  space      | " "
  no_break   | "\u{a0}"
  new_line   | "\n"
  true_minus | "−"
  wide_zero  | "０"
}

// Returns every text of up to `limit` scraps.
fn cells_of(limit: Int) -> List<Text> {
  if limit == 0 { return [""] }
  [Text("")] + cells_of(limit - 1).flat_map(cell => Scrap.all.map(scrap => cell + scrap.text))
}

test "however a stock that loads is written, the file loads with the one that replaces it" {
  (quote, stock) = (each("", "\""), each(0, 4, catalog.max_stock))
  for cell in cells_of(4) {
    file = "{header}Hat,M,Red,5,{quote}{cell}{quote}\nHat,L,Red,5,1\n"
    var expected = read(file) catch _ { continue }
    expected.rows[0].stock = stock
    expect read(with_stock(file, Map.of_pairs([(2, stock)]))) == expected
  }
}

test "the largest stock loads, and one more doesn't" {
  expect read("{header}Hat,M,Red,5,{catalog.max_stock}").rows[0].stock == catalog.max_stock
  expect read("{header}Hat,M,Red,5,{catalog.max_stock + 1}") fails Invalid {
    line: 2,
    problem: :bad_stock(_),
  }
}

test "a line of semicolons in a file with commas is refused" {
  expect read("{header};;;;\nHat,M,Red,5,1") fails Invalid {
    line: 2,
    problem: :not_csv(:wrong_cell_count),
  }
}
