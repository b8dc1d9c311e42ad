import io
import system { FakeDisk }
import ./counter { Counter }
import ./keys { click_at, down, escape, left, open_basket, reload, reset, right, shift_tab, undo }
import ./load
import ./sheet
import ./shops { outdoor }

const shop = """
  product,size,color,price,stock,sku,Brand,description
  Harbor Rain Jacket,S,Blue,80,1,H1,Fjell,Taped seams
  Harbor Rain Jacket,M,Blue,85,0,H2,,
  Harbor Rain Jacket,M,Red,90,2,H3,,
  Harbor Rain Jacket,L,Red,95,7,H4,,
  Summit Rain Jacket,M,Blue,160,3,S1,Northway,
  Summit Rain Jacket,L,Green,99,1,S2,,
  Fleece,M,Blue,40,4,F1,Fjell,
  """

test "each product is shown with the prices and combinations that are in stock" {
  counter = Counter(shop)
  expect counter.shows("3 of 3 products")
  expect counter.shows("Harbor Rain Jacket 80.00–95.00 Blue S · Red M, L")
}

test "typing narrows the products and their prices" {
  counter = Counter(shop).after("blue rain jacket medium")
  expect counter.shows("1 of 3 products") and counter.shows("Summit Rain Jacket 160.00 Blue M")
}

test "the limit narrows a price range" {
  expect Counter(shop).after("\t90").shows("Harbor Rain Jacket 80.00–90.00 Blue S · Red M ")
}

test "a limit that isn't a price is pointed out, and not applied" {
  counter = Counter(shop).after("\t9o")
  expect counter.shows("Not a price") and counter.shows("3 of 3 products")
}

test "typing in a list adds a word to the search, and $ goes to the limit" {
  expect Counter(shop).after("rain\rgreen").shows("│rain green │")
  expect Counter(shop).after("\r$50").shows("1 of 3 products")
  expect Counter(shop).after("ra\r{escape}").after("in").shows("│rain │")
}

test "the selection goes back to the top when the filters change" {
  expect Counter(shop).after("\r{down}").highlighted().starts_with("Summit")
  expect Counter(shop).after("\r{down}blue\r").highlighted().starts_with("Harbor")
}

test "Ctrl-R starts again for the next customer" {
  expect Counter(shop).after("red\t90\r{reset}").text() == Counter(shop).text()
}

test "a control character in the file isn't sent to the terminal" {
  expect not Counter(shop.replace("Fleece", "\x1b[2J")).text().has('\x1b')
}

test "each remaining choice has its count, and the rest are hidden" {
  counter = Counter(shop).after("blue")
  expect counter.shows("[ ] S 1 ") and counter.shows("[ ] M 2 ") and not counter.shows("[ ] L")
}

test "ticking a size and a color lists the products that have that combination" {
  counter = Counter(shop).after("{down}{down} {right} ")
  expect counter.shows("[x] M") and counter.shows("[x] Blue") and counter.shows("2 of 3 products")
  expect not counter.shows("Harbor")
}

test "a second color shows the total that it gives, and what it adds" {
  counter = Counter(shop).after("{down}{down} {right} ")
  expect counter.shows("[ ] Red (+1) 3 ")
  expect counter.after("{down} ").shows("3 of 3 products")
}

test "a choice can still be read beside counts in the hundreds" {
  var file = "product,size,color,price,stock,brand,fabric\n"
  for number in 0..900 {
    file.add("{number},M,{["Black", "Blue", "Brown"][number % 3]},5,1,,\n")
  }

  counter = Counter(file).after("{down}{right} ")
  expect counter.shows("[ ] Blue")
    and counter.shows("[ ] Brown")
    and counter.text().count("(+300) 600") == 2
}

test "a click on counts that have a row of their own ticks the choice above them" {
  counter = Counter(outdoor()).after("{down}{right}{right}{down}{down} {click_at(54, 5)}")
  expect counter.shows("6 of 12 products · Category: Jackets/Accessories")
}

const look_alikes = """
  product,size,color,price,stock,brand,category
  Cap,M,Midnight Navy / Black,10.00,1,Fjell,Hats
  Cap,M,Midnight Navy / White,10.00,0,Fjell,Hats
  Hat,M,Midnight Navy / White,12.00,2,Fjell,Hats
  """

test "a long choice is shown whole, ticked or not, and a click on its second row ticks it" {
  var counter = Counter(look_alikes)
  colors = counter.window("Color")
  expect colors.text() == "[ ] Midnight Navy / Black 1 [ ] Midnight Navy / White 1"

  row = colors.rows.find_where(text => text.contains("White")) else panic("it's shown")
  counter.click(colors.left + colors.rows[row].cut_text("White").0.size, colors.top + row)
  expect counter.window("Color").text()
    == "[ ] Midnight Navy / Black (+1) 2 [x] Midnight Navy / White"
  expect counter.window("1 of 2 products · Color: Midnight Navy / White").text()
    == "Product Price In stock Hat 12.00 Midnight Navy / White M"
}

test "a cell that says (none) is the same choice as a blank one" {
  file = """
    product,size,color,price,stock,brand
    Cap,M,Red,10.00,1,
    Hat,M,Red,12.00,1,(None)
    Bag,M,Red,15.00,1,Fjell
    """

  expect Counter(file).window("brand").text() == "[ ] Fjell 1 [ ] (none) 2"
  expect Counter(file).after("{down}{right}{right}{down} ").result_text()
    == "Cap 10.00 Red M Hat 12.00 Red M"
}

test "ticking again unticks" {
  expect Counter(shop).after("{down} \r{escape}").text() == Counter(shop).text()
}

test "the cursor stays on its choice when others disappear" {
  expect Counter(shop).after("{down}{right}{down}{down}{left}{down} {right}").highlighted()
    == "[ ] Red 1"
}

test "a click ticks a choice" {
  expect Counter(shop).after(click_at(29, 5)).shows("[x] Green")
}

test "attributes that don't fit across the screen are reached with Right" {
  first = Counter(shop, (40, 24)).after(down)
  expect not first.shows("Fjell")
  last = first.after("{right}{right}")
  expect last.after(" ").shows("[x] Fjell")
  expect last.after("{left}{left} ").shows("[x] S")
}

test "Tab goes from any column to the products, and Shift-Tab comes back" {
  expect Counter(shop).after("{down}\t").highlighted().starts_with("Harbor")
  expect Counter(shop).after("{down}{right}\t{shift_tab}").highlighted() == "[ ] Blue 3"
}

test "when nothing fits, each filter is shown with what loosening it brings back" {
  counter = Counter(shop).after("rain blue medium\t100")
  expect counter.shows("Nothing in stock fits. Sold out: Harbor Rain Jacket")
  expect counter.shows("1 product Raise the max price to 160.00 Summit Rain Jacket 160.00")
  expect counter.shows("1 product Drop “rain” Fleece 40.00")
  expect counter.shows("1 product Drop “blue” Harbor Rain Jacket 90.00")
  expect counter.shows("1 product Drop “medium” Harbor Rain Jacket 80.00")
  expect counter.shows("1 product Drop the max price Summit Rain Jacket 160.00")
}

test "Enter follows a suggestion, and the boxes show the change" {
  raised = Counter(shop).after("rain blue medium\t100\r\r")
  expect raised.shows("│160.00 │") and raised.shows("Summit Rain Jacket 160.00 Blue M")
  dropped = Counter(shop).after("Rain blue Medium\t100\r{down}{down}\r")
  expect dropped.shows("│Rain Medium │") and dropped.shows("Harbor Rain Jacket 90.00 Red M")
}

test "ticks are named, and filters are dropped together if no one is enough" {
  counter = Counter(shop).after("{down} {right} green fleece\r")
  expect counter.shows("Nothing fits.")
  expect counter.shows("1 product Drop “green” and “fleece” Harbor")
  expect counter.shows("0 products Drop Size: S")
}

test "an empty file, or one that's sold out, says so" {
  header = "product,size,color,price,stock\n"
  keys = "{down} {right} \t\r\r"
  expect Counter(header).after(keys).shows("The file has no products.")
  expect Counter("{header}Hat,M,Red,5,0").after(keys).shows("Nothing in stock fits. Sold out: Hat")
}

test "lines that look empty are skipped, and a refusal still counts them" {
  file = ",,,,\nproduct,size,color,price,stock\n   \nCap,M,Red,10.00,1\n"
  expect Counter(file).result_text() == "Cap 10.00 Red M"
  expect load.from_csv(file.replace("10.00", "ten")) fails sheet.Invalid {
    line: 4,
    problem: :bad_price("ten"),
  }
}

test "opening a product shows every size and color, and marks what matches" {
  counter = Counter(shop).after("red\t90\r\r")
  expect counter.shows("Fjell · Taped seams") and counter.shows("Price of what matches: 90.00 ")
  expect counter.shows("│ Blue Red │") and not counter.shows("Space tick")
  expect counter.shows("│ S 80.00 ×1 – │")
  expect counter.shows("│ M sold out ✓ 90.00 ×2 │")
  expect counter.shows("│ L – 95.00 ×7 │")
}

test "the grid's cursor starts on a match, and describes each cell" {
  expect Counter(shop).after("red\r\r").shows("Red, M: 90.00, 2 in stock, SKU H3")
  expect Counter(shop).after("red\r\r{left}{left}").shows("Blue, M: 85.00, sold out, SKU H2")
  expect Counter(shop).after("red\r\r{left}{down}{down}").shows("Blue, L: not carried")
}

test "closing a product goes back to its row, and Ctrl-R to a new search" {
  expect Counter(shop).after("\r{down}\r{escape}").highlighted().starts_with("Summit")
  expect Counter(shop).after("red\r\r{reset}").text() == Counter(shop).text()
}

test "a grid that's larger than the screen is paged" {
  var file = "product,size,color,price,stock\n"
  for size in 1..=40 {
    for color in 1..=12 {
      file.add("Sock,{size},Shade {color},{size}.{color.zero_pad(2)},1\n")
    }
  }

  first = Counter(file).after("\r\r")
  expect first.shows("↓ → Shade 1 ") and first.shows("Shade 1, 1: 1.01, 1 in stock")
  last = Counter(file).after("\r\r{down.repeat(50)}{right.repeat(20)}")
  expect last.shows("↑ ←") and last.shows("✓ 40.12 ×1")
}

test "long colors stand whole over their cells" {
  var counter = Counter(look_alikes)
  counter.press("{reset}\r\r")
  expect counter.window("Cap").rows[3..5] == [
    "         Midnight Navy / Black    Midnight Navy / White",
    " M     ✓ 10.00 ×1                 sold out",
  ]
}

test "a cell that's cut off doesn't pass for a smaller stock" {
  file = "product,size,color,price,stock\nSock,Extra wide and long,Red,189,125"
  expect Counter(file, (24, 14)).after("\r\r").frame.text().contains("✓ 189.00 ×1… ")

  // With more room, the size goes on to another row and neither is cut.
  var counter = Counter(file, (36, 14))
  counter.press("\r\r")
  expect counter.window("Sock").rows[3..5] == [" Extra wide and   ✓ 189.00 ×125", " long"]
}

test "the title above the products names every tick" {
  expect Counter(shop)
    .after("{down} {down} {right} ")
    .shows("3 of 3 products · Size: S/M · Color: Blue ")
}

// A screen that's wide enough to cut nothing off the example shop.
const wide = (120, 30)

test "a typed size lists, prices and counts that size alone" {
  counter = Counter(outdoor(), wide).after("blue rain jacket s")
  expect counter.shows(" 1 of 12 products") and counter.shows("Harbor Rain Jacket 89.00 Blue S │")
  expect counter.shows("│[ ] S 1")
    and not counter.shows(each("[ ] XS", "[ ] M ", "[ ] L", "[ ] XL"))
}

test "a typed size is one filter in the suggestions and the sold-out line" {
  counter = Counter(outdoor(), wide).after("black jacket s")
  expect counter.shows(" 0 of 12 products")
  expect counter.shows("Sold out: Summit Rain Jacket, Ridge Down Jacket │")
  expect counter.shows(
    "2 products Drop “black” Harbor Rain Jacket 69.00–89.00, Alder Fleece Jacket 69.00 │"
  )
  expect counter.shows("2 products Drop “s” Summit Rain Jacket 189.00, Ridge Down Jacket 219.00 │")
  expect counter.shows("1 product Drop “jacket” Harbor Rain Pants 55.00 │")
}

test "a comma parts words, unless it's between two digits" {
  expect Counter(outdoor()).after("blue,medium").result_text()
    == "Summit Rain Jacket 189.00 Blue M Alder Fleece Jacket 69.00 Blue M Merino T-Shirt 45.00 Blue M"
  expect Counter(outdoor()).after("10,brown").result_text() == "Scree Hiking Boots 149.00 Brown 10"
  expect Counter(outdoor())
    .after("boots,9,5")
    .result_text()
    .starts_with("Nothing in stock fits. Sold out: Scree Hiking Boots Loosening")
}

test "each word between commas has its own suggestion" {
  counter = Counter(outdoor()).after("blue,rain,jacket,medium\t100")
  expect counter.result_text().contains("would bring back: 2 products Drop “blue,” ")
  expect counter.after("\r\r").result_text()
    == "Harbor Rain Jacket 69.00 Red M Drizzle Packable Rain Jacket 59.00 Yellow M"
}

test "a paste in a list is another word in the search box" {
  var counter = Counter(outdoor())
  counter.press("blue\r")
  counter.paste("1002-BLU-M")
  expect counter.is_in_search_box() and counter.window("Search").text() == "blue 1002-BLU-M"
  expect counter.window("1 of 12 products").text()
    == "Product Price In stock Summit Rain Jacket 189.00 Blue M"
}

test "the last suggestion of a list that has scrolled is followed" {
  query = "harbor rain jacket blue medium fjell shell taped seams"
  var counter = Counter(outdoor())
  counter.press("{query}\t100\r")
  expect not counter.frame.text().contains("Drop the max price")
  counter.press(down.repeat(9))
  expect counter.highlighted() == "0 products Drop the max price"
  counter.press("\r")
  expect counter.window("Max price").text() == "any" and counter.window("Search").text() == query
}

test "a typed size isn't looked for in SKUs" {
  counter = Counter(outdoor(), wide).after("boots 10")
  expect counter.shows(" 2 of 12 products")
  expect counter.shows("Scree Hiking Boots 149.00 Brown 10 │")
  expect counter.shows("Puddle Rain Boots 39.95 Green 10 · Yellow 10 │")
}

test "a size may be typed in any spelling, and only that size is marked in the grid" {
  query = each("red jacket l", "Red Jacket LARGE", "red jacket l,")
  counter = Counter(outdoor(), wide).after(query)
  expect counter.shows(" 2 of 12 products") and counter.shows("Harbor Rain Jacket 69.00 Red L │")
  expect counter.shows("Ridge Down Jacket 219.00 Red L │")

  // The other mark is in the grid's legend.
  grid = counter.after("\r\r")
  expect grid.shows("│ L 89.00 ×3 ✓ 69.00 ×8 │") and grid.text().count("✓") == 2
}

test "a word that isn't a whole size still finds the start of a name or a SKU" {
  (query, row) = each(
    ("su", "Summit Rain Jacket 189.00 Black M, L · Blue M, L │"),
    ("1010", "Scree Hiking Boots 149.00 Brown 8, 9, 10 │"),
    ("1001-red-m", "Harbor Rain Jacket 69.00 Red M │"),
  )

  counter = Counter(outdoor(), wide).after(query)
  expect counter.shows(" 1 of 12 products") and counter.shows(row)
}

test "a size that's sold out doesn't find a longer one" {
  file = "product,size,color,price,stock\nTrail Shoe,9,Brown,80,0\nTrail Shoe,9.5,Brown,85,2"
  expect Counter(file).after("shoe 9").shows("Nothing in stock fits. Sold out: Trail Shoe │")
  expect Counter(file).after("shoe 9.5").shows("Trail Shoe 85.00 Brown 9.5 │")
}

test "a word in a product's name is a size if the file has that size" {
  pack_alone = "product,size,color,price,stock\nSmall Pack,One size,Red,30,1\n"
  file = "{pack_alone}Tee,S,Red,10,1"
  small = Counter(file).after("small")
  expect small.shows(" 1 of 2 products") and small.shows("Tee 10.00 Red S │")

  both = Counter(file).after("small pack")
  expect both.shows(" 0 of 2 products")
  expect both.shows("1 product Drop “small” Small Pack 30.00 │")
  expect Counter(pack_alone).after("small pack").shows("Small Pack 30.00 Red One size │")
}

test "dropping a word doesn't leave the box naming a size that isn't a filter" {
  file = "product,size,color,price,stock\nExtra Warm Hat,L,Blue,5,1\nCap,XL,Green,5,1"
  counter = Counter(file).after("extra red large\r\r")
  expect counter.shows("│extra · large │") and counter.shows("Extra Warm Hat 5.00 Blue L │")
}

test "a size is found however the file writes it" {
  (typed, written) = each(("9.5", "9,5"), ("s/m", "S / M"), ("xl", "Extra-Large"))
  file = "product;size;color;price;stock\nClog;{typed};Red;10;0\nBoot;{written};Red;20;1"
  expect Counter(file).after(typed).shows("Boot 20.00 Red {typed} │")
}

test "sizes that differ in punctuation or a space are two, and each is found as it's written" {
  (first, second) = each(("S/M", "S-M"), ("EU 42", "EU42"))
  file = "product,size,color,price,stock\nCap,{first},Red,10,1\nCap,{second},Red,20,1"
  (size, price) = each((first, 10), (second, 20))
  expect Counter(file).after(size.lower_ascii()).shows("Cap {price}.00 Red {size} │")
}

test "extra large isn't L in a file that has no XL, even before a comma" {
  file = "product,size,color,price,stock,description\nHat,L,Red,30,1,Extra warm"
  expect Counter(file).after("hat extra large{each("", ",")} red").shows(" 0 of 1 product")
}

test "extra large finds a name that has those words, in a file that has no XL" {
  file = "product,size,color,price,stock\nExtra Large Duffel,One size,Red,30,1\nCap,L/XL,Red,5,1"
  expect Counter(file).after("extra large duffel").shows("Extra Large Duffel 30.00 Red One size")
  expect Counter(file).after("extra large cap").shows("Cap 5.00 Red L/XL")
}

type Extent = Int where 0 <= it <= 100

test "no keys or clicks cause a panic, on a screen of any size" (
  choices: List<u8>,
  columns: Extent,
  rows: Extent,
) with Fs, Disk, FileInfo, FileControl = FakeDisk.new() {
  io.save("shop.csv", shop)
  var counter = Counter(shop, (columns, rows))
  for choice in choices.first_items(40) {
    if choice % 8 == 7 {
      keys: List<Text> = [
        "r",
        "9",
        "$",
        reset,
        escape,
        open_basket,
        reload,
        undo,
        "\r\r+",
        "\r\r+{open_basket}\r",
      ]
      counter.press(keys[choice / 8 % keys.size])
    } else {
      counter.send_active_event(choice)
    }
  }
}
