// Types sizes in the search box, and reads what the screen then shows.
import ./counter { Counter }
import ./shops { outdoor }

// A screen that's wide enough to cut nothing off the example shop.
const wide = (120, 30)

test "a typed size lists, prices and counts that size alone" {
  counter = Counter(outdoor(), wide).after("blue rain jacket s")
  expect counter.shows(" 1 of 12 products") and counter.shows("Harbor Rain Jacket 89.00 Blue S │")
  expect counter.shows("│[ ] S 1")
    and not counter.shows(each("[ ] XS", "[ ] M ", "[ ] L", "[ ] XL"))
}

test "a typed size is one filter in the suggestions and the sold-out line" {
  counter = Counter(outdoor(), wide).after("black jacket s")
  expect counter.shows(" 0 of 12 products")
  expect counter.shows("Sold out: Summit Rain Jacket, Ridge Down Jacket │")
  expect counter.shows(
    "2 products Drop “black” Harbor Rain Jacket 69.00–89.00, Alder Fleece Jacket 69.00 │"
  )
  expect counter.shows("2 products Drop “s” Summit Rain Jacket 189.00, Ridge Down Jacket 219.00 │")
  expect counter.shows("1 product Drop “jacket” Harbor Rain Pants 55.00 │")
}

test "a typed size isn't looked for in SKUs" {
  counter = Counter(outdoor(), wide).after("boots 10")
  expect counter.shows(" 2 of 12 products")
  expect counter.shows("Scree Hiking Boots 149.00 Brown 10 │")
  expect counter.shows("Puddle Rain Boots 39.95 Green 10 · Yellow 10 │")
}

test "a size may be typed in any spelling, and only that size is marked in the grid" {
  query = each("red jacket l", "Red Jacket LARGE", "red jacket l,")
  counter = Counter(outdoor(), wide).after(query)
  expect counter.shows(" 2 of 12 products") and counter.shows("Harbor Rain Jacket 69.00 Red L │")
  expect counter.shows("Ridge Down Jacket 219.00 Red L │")

  // The other mark is in the grid's legend.
  grid = counter.after("\r\r")
  expect grid.shows("│ L 89.00 ×3 ✓ 69.00 ×8 │") and grid.text().count("✓") == 2
}

test "a word that isn't a whole size still finds the start of a name or a SKU" {
  (query, row) = each(
    ("su", "Summit Rain Jacket 189.00 Black M, L · Blue M, L │"),
    ("1010", "Scree Hiking Boots 149.00 Brown 8, 9, 10 │"),
    ("1001-red-m", "Harbor Rain Jacket 69.00 Red M │"),
  )

  counter = Counter(outdoor(), wide).after(query)
  expect counter.shows(" 1 of 12 products") and counter.shows(row)
}

test "a size that's sold out doesn't find a longer one" {
  file = "product,size,color,price,stock\nTrail Shoe,9,Brown,80,0\nTrail Shoe,9.5,Brown,85,2"
  expect Counter(file).after("shoe 9").shows("Nothing in stock fits. Sold out: Trail Shoe │")
  expect Counter(file).after("shoe 9.5").shows("Trail Shoe 85.00 Brown 9.5 │")
}

test "a word in a product's name is a size if the file has that size" {
  pack_alone = "product,size,color,price,stock\nSmall Pack,One size,Red,30,1\n"
  file = "{pack_alone}Tee,S,Red,10,1"
  small = Counter(file).after("small")
  expect small.shows(" 1 of 2 products") and small.shows("Tee 10.00 Red S │")

  both = Counter(file).after("small pack")
  expect both.shows(" 0 of 2 products")
  expect both.shows("1 product Drop “small” Small Pack 30.00 │")
  expect Counter(pack_alone).after("small pack").shows("Small Pack 30.00 Red One size │")
}

test "dropping a word doesn't leave the box naming a size that isn't a filter" {
  file = "product,size,color,price,stock\nExtra Warm Hat,L,Blue,5,1\nCap,XL,Green,5,1"
  counter = Counter(file).after("extra red large\r\r")
  expect counter.shows("│extra · large │") and counter.shows("Extra Warm Hat 5.00 Blue L │")
}

test "extra large isn't L in a file that has no XL, even before a comma" {
  file = "product,size,color,price,stock,description\nHat,L,Red,30,1,Extra warm"
  expect Counter(file).after("hat extra large{each("", ",")} red").shows(" 0 of 1 product")
}

test "extra large finds a name that has those words, in a file that has no XL" {
  file = "product,size,color,price,stock\nExtra Large Duffel,One size,Red,30,1\nCap,L/XL,Red,5,1"
  expect Counter(file).after("extra large duffel").shows("Extra Large Duffel 30.00 Red One size")
  expect Counter(file).after("extra large cap").shows("Cap 5.00 Red L/XL")
}
