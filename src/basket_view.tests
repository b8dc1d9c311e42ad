// Fills and empties the basket by its keys.
import ./counter { Counter, squeezed }
import ./keys { down, escape, left, open_basket, pasted, quit, reset, right, shift_tab, up }
import ./shops { outdoor }

fn new_counter() -> Counter { Counter(outdoor()) }

test "the last one goes off the shelf as soon as it's in the basket" {
  var counter = new_counter()
  counter.press("red rain jacket medium\r\r+")
  window = counter.window("Harbor Rain Jacket").text()
  expect window.contains("Nothing of this product matches any more.")
  expect window.contains(" M sold out sold out ")
  expect window.contains("Red, M: 69.00, sold out, SKU 1001-RED-M · 1 in the basket")

  counter.press("+")
  expect counter.window("Harbor Rain Jacket").text()
    == window.replace("basket", "basket There's none left to put in the basket.")

  counter.press(escape)
  expect counter.shows("Basket: 1 item for 69.00") and not counter.shows("none left")
  expect counter.window("0 of 12 products")
    .text()
    .starts_with(
      "Nothing in stock fits. Sold out: Harbor Rain Jacket Loosening a filter would bring back: "
        + "2 products Drop “red” "
    )

  counter.press("{open_basket}-")
  expect counter.window("Basket").text().starts_with("The basket is empty.")
  counter.press(escape)
  expect counter.shows("Harbor Rain Jacket 69.00 Red M") and not counter.shows("Basket")
}

test "the counts are those of what's left on the shelf" {
  var counter = new_counter()
  expect counter.window("Size").text().contains("[ ] XS 2")
  counter.press("\r{down}{down}\r+++{down}{down}+")
  counter.press(escape)
  expect counter.shows("Basket: 4 items for 236.00") and counter.shows(" 11 of 12 products")
  expect counter.window("Size").text().contains("[ ] XS 1")
  counter.press("{shift_tab}{right}{down.repeat(9)}")
  expect counter.window("Color").text().contains("[ ] Yellow 1")
}

test "a variant that doesn't match can be put in, and taken out again" {
  var counter = new_counter()
  counter.press("red rain jacket medium\r\r{left}{up}")
  before = counter.frame.text()
  counter.press("+")
  expect counter.shows("Blue, S: 89.00, 1 in stock, SKU 1001-BLU-S · 1 in the basket")
  counter.press("-")
  expect counter.frame.text() == before
  counter.press("-")
  expect counter.shows("There's none in the basket to take out.")
}

test "a combination that isn't carried has none to move" {
  var counter = new_counter()
  counter.open("harbor red l")
  (key, told) = each(("+", "none left to put in"), ("-", "none in the basket"))
  counter.press("{down}{key}")
  expect counter.shows("Red, XL: not carried") and counter.shows(told)
  expect not counter.shows("Basket:")
}

test "closing a product that left the list and came back goes to its row" {
  var counter = new_counter()
  counter.press("yellow\r{down}\r{down}+{up}++++-\r")
  expect counter.highlighted() == "Puddle Rain Boots 39.95 Yellow 9"
}

test "Ctrl-R keeps the basket, and + and - in a list are still typed" {
  var counter = new_counter()
  counter.press("beanie\r\r+{reset}\r+\r-")
  expect counter.shows("Basket: 1 item for 19.00") and counter.query() == "+ -"
}

test "a long name doesn't push the basket's count off the line under the grid" {
  var counter = Counter("product,size,color,price,stock\nCap,M,{"Navy ".repeat(20)},5,3")
  counter.press("\r\r++")
  expect counter.shows("… · 2 in the basket")
}

test "14 rows still have room for a suggestion beside the basket's line" {
  var counter = Counter(outdoor(), (80, 14))
  counter.press("red rain jacket medium\r\r+\r")
  expect counter.shows("Basket: 1 item for 69.00") and counter.shows("2 products Drop “red”")
  counter.press("\r")
  expect counter.query() == "rain jacket medium"
}

// The rows above the window's rule.
fn Counter.entries(self) -> List<Text> {
  rows = @window("Basket").rows.map(row => squeezed(row))
  rule = rows.find_where(row => row.contains("───")) else panic("the total is below a rule")
  rows[1..rule].filter(row => not row.is_empty())
}

test "each variant has one entry, in the order added, and + and - work on the one selected" {
  var counter = new_counter()
  counter.open("puddle green 10")
  counter.press("+")
  counter.open("harbor red m")
  counter.press("+")
  counter.open("puddle green 10")
  counter.press("+{open_basket}")
  expect counter.entries()
    == ["Puddle Rain Boots, Green, 10 2 39.95 79.90", "Harbor Rain Jacket, Red, M 1 69.00 69.00"]
  expect counter.shows("Total: 3 items for 148.90")

  counter.press("{down}+")
  expect counter.shows("There's none left") and counter.shows("Total: 3 items for 148.90")
  counter.press("-+")
  expect counter.entries() == ["Puddle Rain Boots, Green, 10 3 39.95 119.85"]

  // The product is still open underneath.
  counter.press(escape)
  expect counter.shows("Green, 10: 39.95, 1 in stock, SKU 1011-GRE-10 · 3 in the basket")
}

test "Ctrl-B opens the basket from anywhere, and Esc goes back there" {
  var counter = new_counter()
  counter.press("beanie\r\r+{reset}")
  counter.press(each("red", "\t5", "{down}{right}{down}", "\r{down}", "zzz\r", "\r\r{down}"))
  before = counter.frame
  counter.press("{open_basket}x{open_basket}")
  counter.paste("y")
  expect counter.entries() == ["Wool Beanie, Blue, One size 1 19.00 19.00"]
  counter.press(escape)
  expect counter.frame.runs() == before.runs()
}

test "Ctrl-R closes the basket's window for a new search" {
  var counter = new_counter()
  counter.press("beanie\r\r+{open_basket}{reset}boots")
  expect counter.query() == "boots" and counter.shows("Basket: 1 item for 19.00")
}

test "a long basket scrolls, and its total stays in sight" {
  var file = "product,size,color,price,stock\n"
  for size in 1..=40 { file.add("Sock,{size},Red,0.10,1\n") }
  var counter = Counter(file)
  counter.press("\r\r{"+{down}".repeat(40)}{open_basket}{down.repeat(39)}")
  expect counter.highlighted() == "Sock, Red, 40 1 0.10 0.10"
  expect counter.shows("Total: 40 items for 4.00") and counter.shows("^Q quit")
}

test "the help line has the keys for where she is, and those that work everywhere" {
  (keys, hints) = each(
    ("", "Tab next ↓ choices Enter results"),
    (down, "Space tick ←→ column Tab results"),
    ("\r", "Enter open Shift-Tab choices"),
    ("\r\r", "+/- to basket Esc close"),
    (open_basket, "Enter sell +/- quantity Esc close"),
  )

  var counter = new_counter()
  counter.press(keys)
  line = squeezed(counter.frame.text().lines()[23].replace("·", ""))
  expect line.starts_with(hints) and line.ends_with("^B basket F5 reload ^R reset ^Q quit")
}

test "Ctrl-Q warns of a basket wherever she is, and quits if it's pressed again" {
  var counter = new_counter()
  counter.press("beanie\r\r+{each("", "\r", reset, open_basket)}{quit}")
  expect not counter.has_quit() and counter.shows("The basket isn't empty. Press Ctrl-Q again")
  counter.press(quit)
  expect counter.has_quit()
}

test "a key or a paste takes the warning back" {
  var counter = new_counter()
  counter.press("beanie\r\r+{each("", reset, open_basket)}{quit}")
  counter.press(each(down, "x", escape, pasted("x")))
  expect not counter.shows("Ctrl-Q again")
  counter.press(quit)
  expect not counter.has_quit() and counter.shows("Ctrl-Q again")
}

test "a click that ticks a choice takes the warning back too" {
  var counter = new_counter()
  counter.press("beanie\r\r+{reset}{quit}")
  counter.click(5, 4)
  expect counter.shows("[x] XS") and not counter.shows("Ctrl-Q again")
  counter.press(quit)
  expect not counter.has_quit()
}

test "Ctrl-Q quits at once when the basket has been emptied" {
  var counter = new_counter()
  counter.press("beanie\r\r+-{quit}")
  expect counter.has_quit()
}
