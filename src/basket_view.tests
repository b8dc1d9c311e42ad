// Fills and empties the basket by its keys.
import ./counter { Counter, down, escape, left, outdoor, reset, right, squeezed, up }

fn new_counter() -> Counter { Counter(outdoor(), (80, 24)) }

test "the last one goes off the shelf as soon as it's in the basket" {
  var counter = new_counter()
  counter.press("red rain jacket medium\r\r+")
  window = counter.window("Harbor Rain Jacket").text()
  expect window.contains("Nothing of this product matches any more.")
  expect window.contains(" M sold out sold out ")
  expect window.contains("Red, M: 69.00, sold out, SKU 1001-RED-M · 1 in the basket")

  counter.press("+")
  expect counter.window("Harbor Rain Jacket").text()
    == window.replace("basket", "basket There's none left to put in the basket.")

  counter.press(escape)
  expect counter.shows("Basket: 1 item, 69.00") and not counter.shows("none left")
  expect counter.window("0 of 12 products")
    .text()
    .starts_with(
      "Nothing in stock fits. Sold out: Harbor Rain Jacket Loosening a filter would bring back: "
        + "2 products Drop “red” "
    )
}

test "the counts are those of what's left on the shelf" {
  var counter = new_counter()
  expect counter.window("Size").text().contains("[ ] XS 2")
  counter.press("\r{down}{down}\r+++{down}{down}+")
  counter.press(escape)
  expect counter.shows("Basket: 4 items, 236.00") and counter.shows(" 11 of 12 products")
  expect counter.window("Size").text().contains("[ ] XS 1")
  counter.press("\x1b[Z{right}{down.repeat(9)}")
  expect counter.window("Color").text().contains("[ ] Yellow 1")
}

test "a variant that doesn't match can be put in, and taken out again" {
  var counter = new_counter()
  counter.press("red rain jacket medium\r\r{left}{up}")
  before = counter.frame.text()
  counter.press("+")
  expect counter.shows("Blue, S: 89.00, 1 in stock, SKU 1001-BLU-S · 1 in the basket")
  counter.press("-")
  expect counter.frame.text() == before
  counter.press("-")
  expect counter.shows("There's none in the basket to take out.")
}

test "a combination that isn't carried has none to move" {
  var counter = new_counter()
  counter.open("harbor red l")
  (key, told) = each(("+", "none left to put in"), ("-", "none in the basket"))
  counter.press("{down}{key}")
  expect counter.shows("Red, XL: not carried") and counter.shows(told)
  expect not counter.shows("Basket:")
}

test "closing a product that left the list and came back goes to its row" {
  var counter = new_counter()
  counter.press("yellow\r{down}\r{down}+{up}++++-\r")
  expect squeezed(ui.highlighted_text(counter.frame)) == "Puddle Rain Boots 39.95 Yellow 9"
}

test "Ctrl-R keeps the basket, and + and - in a list are still typed" {
  var counter = new_counter()
  counter.press("beanie\r\r+{reset}\r+\r-")
  expect counter.shows("Basket: 1 item, 19.00") and counter.query() == "+ -"
}

test "a long name doesn't push the basket's count off the line under the grid" {
  var counter = Counter("product,size,color,price,stock\nCap,M,{"Navy ".repeat(20)},5,3", (80, 24))
  counter.press("\r\r++")
  expect counter.shows("… · 2 in the basket")
}

test "14 rows still have room for a suggestion beside the basket's line" {
  var counter = Counter(outdoor(), (80, 14))
  counter.press("red rain jacket medium\r\r+\r")
  expect counter.shows("Basket: 1 item, 69.00") and counter.shows("2 products Drop “red”")
  counter.press("\r")
  expect counter.query() == "rain jacket medium"
}
