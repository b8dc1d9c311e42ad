// Changes the file while the catalog is open, and presses F5.
import io
import system { FakeDisk }
import ./counter { Counter, start }
import ./keys { down, escape, open_basket, page_down, reload, reset, right, shift_tab }
import ./shops { edit_file, outdoor, sun_hat }

with Fs, Disk, FileInfo, FileControl = FakeDisk.new()

test "a reload keeps the boxes and the ticks, and a refused one keeps everything" {
  var counter = start()
  counter.press("{down}{right}{down} rain jacket medium\t100")
  expect counter.shows(" 0 of 12 products · Color: Blue ─")

  io.save("shop.csv", outdoor().replace("M,Blue,89.00,0", "M,Blue,89.00,5") + sun_hat)
  counter.press(reload)
  listed = "Product Price In stock Harbor Rain Jacket 89.00 Blue M"
  expect counter.window("1 of 13 products · Color: Blue").text() == listed
  expect counter.query() == "rain jacket medium" and counter.window("Max price").text() == "100"

  edit_file("M,Blue,89.00,5", "M,Blue,89.00,five")
  counter.press(reload)
  expect counter.shows("line 3: the stock should be a whole number, 0 or more, but is five")
  expect counter.window("1 of 13 products · Color: Blue").text() == listed
}

test "a file that's missing or refused leaves the product open and the basket as it was" {
  var counter = start()
  counter.press("beanie\r\r+")
  before = counter.frame.text()
  (file, why) = each((none, "no such file"), (some(""), "line 1: there's no product column"))
  if file is some(text) { io.save("shop.csv", text) } else { io.remove("shop.csv") }
  counter.press(reload)
  expect counter.window("Wool Beanie").text().contains(why)
  counter.press("x")
  expect counter.frame.text() == before
}

test "F5 closes a product, and leaves the basket's window open" {
  var counter = start()
  counter.press("beanie\r\r+{reload}")
  expect counter.shows("Reloaded the file.") and not counter.shows("Rib knit")
  counter.press("\r{open_basket}{reload}")
  expect counter.window("Basket").text().contains("Reloaded the file.")
  counter.press(escape)
  expect counter.shows("Basket: 1 item for 19.00") and not counter.shows("Rib knit")
}

test "she's told of each change to the basket and of each tick that's dropped" {
  var counter = start()
  counter.press("beanie\r\r+{right}++{right}+++{reset}harbor red m\r\r+{reset}{down}{right}")
  counter.press("{down.repeat(2)} {down}{down}{down} ")
  expect counter.shows("Color: Brown/Red ─")
  edit_file("Brown", "Tan")
  edit_file("Blue,19.00,3", "Navy,19.00,3")
  edit_file("Gray,19.00,6", "Gray,17.00,0")
  edit_file("Red,19.00,4", "Red,21.50,2")
  counter.press(reload)
  expect counter.frame.text().lines()[17..23] == [
    "Wool Beanie, Blue, One size is gone, and was taken out of the basket.",
    "Wool Beanie, Gray, One size is sold out, and was taken out of the basket.",
    "Wool Beanie, Red, One size has a new price: 21.50, not 19.00.",
    "Wool Beanie, Red, One size was cut from 3 to 2, all that's in stock.",
    "Color: Brown is gone from the file, so its tick was dropped.",
    " Basket: 3 items for 112.00",
  ]

  expect counter.shows("Color: Red ─")
}

test "more changes than fit are shown a page at a time, and moving in the basket keeps them" {
  var file = "product,size,color,price,stock\n"
  for size in 1..=40 { file.add("Sock,{size},Red,0.10,1\n") }
  var counter = start(file)
  is_in_basket = each(false, true)
  counter.press("\r\r{"+{down}".repeat(40)}{if is_in_basket { open_basket } else { "" }}")
  edit_file("0.10", "0.20")
  counter.press(reload)
  if is_in_basket { counter.press(down) }

  var seen = ""
  for _ in 0..8 {
    expect counter.shows("40 items for 8.00")
    seen.add(counter.frame.text())
    counter.press(page_down)
  }

  for size in 1..=40 {
    expect seen.contains("Sock, Red, {size} has a new price: 0.20, not 0.10.")
  }
}

test "the cursors stay on their product and their choice, and Ctrl-R goes to the top" {
  var counter = start()
  counter.press("{down}{right}{down}\t{down.repeat(10)}")
  edit_file("Description\n", "Description\n{sun_hat}")
  counter.press(reload)
  expect counter.highlighted().starts_with("Puddle Rain Boots")
  counter.press(shift_tab)
  expect counter.highlighted() == "[ ] Blue 5"
  counter.press(reset)
  expect counter.window("13 of 13 products").rows[1].starts_with("Sun Hat")
}

test "the column that has the focus may go, and a longer name is given its room" {
  var counter = start()
  counter.press("{down}{right}{right}{right} ")
  color = "Midnight Navy ".repeat(12).trim_end()
  io.save("shop.csv", "product,size,color,price,stock\nCap,M,{color},5,1")
  counter.press(reload)
  expect counter.shows("Brand: Fjell is gone from the file")
  expect counter.window("Color").text() == "[ ] {color} 1"
  counter.press(escape)
  counter.press("{down} ")
  expect counter.shows("[x] Midnight")
}

test "a word is a size once the file has that size" {
  var counter = start("product,size,color,price,stock\nSmall Pack,L,Red,30,1\n")
  counter.press("small")
  edit_file("30,1\n", "30,1\nTee,S,Red,10,1\n")
  counter.press(reload)
  expect counter.window("1 of 2 products").text() == "Product Price In stock Tee 10.00 Red S"
}

type Width = Int where 40 <= it <= 80
type Height = Int where 14 <= it <= 24
type WordCount = Int where 1 <= it <= 30
type Where = main_screen | grid | basket

test "all of a message can be read, in any window of a small screen" (
  place: Where,
  word_count: WordCount,
  width: Width,
  height: Height,
) {
  var file = "product,size,color,price,stock\n"
  for size in 1..=30 { file.add("Sock,{size},Red,1,1\n") }
  var counter = Counter(file, (width, height))
  counter.press("\r\r+")
  if place is not :grid {
    counter.press(if place is :basket { open_basket } else { "\r" })
  }

  words = List.filled_by(word_count, at => "w{at}x")
  io.save("shop.csv", "{file}Sock,M,Red,1,{words.join(" ")}")
  counter.press(reload)
  var seen = ""
  for _ in 0..9 {
    seen.add(counter.frame.text())
    if counter.shows("Page Down") { counter.press(page_down) }
  }

  expect words.all(word => seen.contains(word))
}

test "F5 says in its own words why the file can't be used" {
  var counter = start("product,size,color,price,stock\nCap,M,Red,5,1\n")
  edit_file("Red,5", "Red,ten euros")
  counter.press(reload)
  expect counter.shows(
    `Can't reload the file: line 2: the price should look like 89.50, but is "ten euros"`
  )

  io.remove("shop.csv")
  counter.press(reload)
  expect counter.shows("Can't reload the file: shop.csv: no such file or folder")
  expect counter.shows("Cap 5.00 Red M")
}
