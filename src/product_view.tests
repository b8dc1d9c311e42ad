// Opens a product, and moves in its grid.
import ./counter { Counter }
import ./keys { down, escape, left, reset, right }
import ./shops { small_shop }

test "opening a product shows every size and color, and marks what matches" {
  counter = Counter(small_shop).after("red\t90\r\r")
  expect counter.shows("Fjell · Taped seams") and counter.shows("Price of what matches: 90.00 ")
  expect counter.shows("│ Blue Red │") and not counter.shows("Space tick")
  expect counter.shows("│ S 80.00 ×1 – │")
  expect counter.shows("│ M sold out ✓ 90.00 ×2 │")
  expect counter.shows("│ L – 95.00 ×7 │")
}

test "the grid's cursor starts on a match, and describes each cell" {
  expect Counter(small_shop).after("red\r\r").shows("Red, M: 90.00, 2 in stock, SKU H3")
  expect Counter(small_shop).after("red\r\r{left}{left}").shows("Blue, M: 85.00, sold out, SKU H2")
  expect Counter(small_shop).after("red\r\r{left}{down}{down}").shows("Blue, L: not carried")
}

test "closing a product goes back to its row, and Ctrl-R to a new search" {
  expect Counter(small_shop).after("\r{down}\r{escape}").highlighted().starts_with("Summit")
  expect Counter(small_shop).after("red\r\r{reset}").text() == Counter(small_shop).text()
}

test "a grid that's larger than the screen is paged" {
  var file = "product,size,color,price,stock\n"
  for size in 1..=40 {
    for color in 1..=12 {
      file.add("Sock,{size},Shade {color},{size}.{color.zero_pad(2)},1\n")
    }
  }

  first = Counter(file).after("\r\r")
  expect first.shows("↓ → Shade 1 ") and first.shows("Shade 1, 1: 1.01, 1 in stock")
  last = Counter(file).after("\r\r{down.repeat(50)}{right.repeat(20)}")
  expect last.shows("↑ ←") and last.shows("✓ 40.12 ×1")
}

test "a cell that's cut off doesn't pass for a smaller stock" {
  file = "product,size,color,price,stock\nSock,Extra wide and long,Red,189,125"
  expect Counter(file, (24, 14)).after("\r\r").frame.text().contains("✓ 189.00 ×1… ")

  // With more room, the size goes on to another row and neither is cut.
  var counter = Counter(file, (36, 14))
  counter.press("\r\r")
  expect counter.window("Sock").rows[3..5] == [" Extra wide and   ✓ 189.00 ×125", " long"]
}
