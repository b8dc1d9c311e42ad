// A Session runs the view with no terminal.
import io
import system { FakeDisk }
import ./counter { Counter, squeezed }
import ./keys { click_at, down, escape, left, open_basket, reload, reset, right, shift_tab, undo }
import ./load
import ./sheet
import ./shops { outdoor }

const shop = """
  product,size,color,price,stock,sku,Brand,description
  Harbor Rain Jacket,S,Blue,80,1,H1,Fjell,Taped seams
  Harbor Rain Jacket,M,Blue,85,0,H2,,
  Harbor Rain Jacket,M,Red,90,2,H3,,
  Harbor Rain Jacket,L,Red,95,7,H4,,
  Summit Rain Jacket,M,Blue,160,3,S1,Northway,
  Summit Rain Jacket,L,Green,99,1,S2,,
  Fleece,M,Blue,40,4,F1,Fjell,
  """

// Sends each group of keys in turn, and returns the last frame.
fn frame_after(groups: [Str], file: Str = shop, size: (Int, Int) = (80, 24)) -> tui.Frame {
  var screen = Screen.new(App.new(load.from_csv(file)), "shop.csv"), session = ui.Session.new(size)
  for keys in groups {
    session.send_keys(keys)
    _ = render(edit session, edit screen)
  }

  render(edit session, edit screen)
}

fn render(edit session: ui.Session, edit screen: Screen) -> tui.Frame {
  session.render((edit provider) => with ui.View = edit provider { show(edit screen) })
}

// Returns the screen's text with each run of spaces as one.
fn text_after(groups: [Str], file: Str = shop) -> Text {
  squeezed(frame_after(groups, file).text())
}

fn selection_after(groups: [Str]) -> Text { squeezed(ui.highlighted_text(frame_after(groups))) }

test "each product is shown with the prices and combinations that are in stock" {
  text = text_after([])
  expect text.contains("3 of 3 products")
  expect text.contains("Harbor Rain Jacket 80.00–95.00 Blue S · Red M, L")
}

test "typing narrows the products and their prices" {
  text = text_after(["blue rain jacket medium"])
  expect text.contains("1 of 3 products") and text.contains("Summit Rain Jacket 160.00 Blue M")
}

test "the limit narrows a price range" {
  expect text_after(["\t90"]).contains("Harbor Rain Jacket 80.00–90.00 Blue S · Red M ")
}

test "a limit that isn't a price is pointed out, and not applied" {
  text = text_after(["\t9o"])
  expect text.contains("Not a price") and text.contains("3 of 3 products")
}

test "typing in a list adds a word to the search, and $ goes to the limit" {
  expect text_after(["rain\r", "green"]).contains("│rain green │")
  expect text_after(["\r$50"]).contains("1 of 3 products")
  expect text_after(["ra\r", escape, "in"]).contains("│rain │")
}

test "the selection goes back to the top when the filters change" {
  expect selection_after(["\r", down]).starts_with("Summit")
  expect selection_after(["\r", down, "blue\r"]).starts_with("Harbor")
}

test "Ctrl-R starts again for the next customer" {
  expect text_after(["red\t90\r", reset]) == text_after([])
}

test "a control character in the file isn't sent to the terminal" {
  expect not text_after([], shop.replace("Fleece", "\x1b[2J")).has('\x1b')
}

test "each remaining choice has its count, and the rest are hidden" {
  text = text_after(["blue"])
  expect text.contains("[ ] S 1 ") and text.contains("[ ] M 2 ") and not text.contains("[ ] L")
}

test "ticking a size and a color lists the products that have that combination" {
  text = text_after([down, down, " ", right, " "])
  expect text.contains("[x] M") and text.contains("[x] Blue") and text.contains("2 of 3 products")
  expect not text.contains("Harbor")
}

test "a second color shows the total that it gives, and what it adds" {
  keys = [down, down, " ", right, " "]
  expect text_after(keys).contains("[ ] Red (+1) 3 ")
  expect text_after([down, down, " ", right, " ", down, " "]).contains("3 of 3 products")
}

test "a choice can still be read beside counts in the hundreds" {
  var file = "product,size,color,price,stock,brand,fabric\n"
  for number in 0..900 {
    file.add("{number},M,{["Black", "Blue", "Brown"][number % 3]},5,1,,\n")
  }

  text = text_after([down, right, " "], file)
  expect text.contains("[ ] Blue") and text.contains("[ ] Brown") and text.count("(+300) 600") == 2
}

test "a click on counts that have a row of their own ticks the choice above them" {
  file = outdoor()
  click = click_at(54, 5)
  expect text_after([down, right, right, down, down, " ", click], file)
    .contains("6 of 12 products · Category: Jackets/Accessories")
}

const look_alikes = """
  product,size,color,price,stock,brand,category
  Cap,M,Midnight Navy / Black,10.00,1,Fjell,Hats
  Cap,M,Midnight Navy / White,10.00,0,Fjell,Hats
  Hat,M,Midnight Navy / White,12.00,2,Fjell,Hats
  """

test "a long choice is shown whole, ticked or not, and a click on its second row ticks it" {
  var counter = Counter(look_alikes, (80, 24))
  colors = counter.window("Color")
  expect colors.text() == "[ ] Midnight Navy / Black 1 [ ] Midnight Navy / White 1"

  row = colors.rows.find_where(text => text.contains("White")) else panic("it's shown")
  counter.click(colors.left + colors.rows[row].cut_text("White").0.size, colors.top + row)
  expect counter.window("Color").text()
    == "[ ] Midnight Navy / Black (+1) 2 [x] Midnight Navy / White"
  expect counter.window("1 of 2 products · Color: Midnight Navy / White").text()
    == "Product Price In stock Hat 12.00 Midnight Navy / White M"
}

test "a cell that says (none) is the same choice as a blank one" {
  file = """
    product,size,color,price,stock,brand
    Cap,M,Red,10.00,1,
    Hat,M,Red,12.00,1,(None)
    Bag,M,Red,15.00,1,Fjell
    """

  expect Counter(file, (80, 24)).window("brand").text() == "[ ] Fjell 1 [ ] (none) 2"
  expect results_after("{down}{right}{right}{down} ", file) == "Cap 10.00 Red M Hat 12.00 Red M"
}

test "ticking again unticks" {
  expect text_after([down, " ", "\r", escape]) == text_after([])
}

test "the cursor stays on its choice when others disappear" {
  expect selection_after([down, right, down, down, left, down, " ", right]) == "[ ] Red 1"
}

test "a click ticks a choice" { expect text_after([click_at(29, 5)]).contains("[x] Green") }

test "attributes that don't fit across the screen are reached with Right" {
  narrow = (40, 24)
  expect not frame_after([down], size: narrow).text().contains("Fjell")
  expect frame_after([down, right, right, " "], size: narrow).text().contains("[x] Fjell")
  expect frame_after([down, right, right, left, left, " "], size: narrow).text().contains("[x] S")
}

test "Tab goes from any column to the products, and Shift-Tab comes back" {
  expect selection_after([down, "\t"]).starts_with("Harbor")
  expect selection_after([down, right, "\t", shift_tab]) == "[ ] Blue 3"
}

test "when nothing fits, each filter is shown with what loosening it brings back" {
  text = text_after(["rain blue medium\t100"])
  expect text.contains("Nothing in stock fits. Sold out: Harbor Rain Jacket")
  expect text.contains("1 product Raise the max price to 160.00 Summit Rain Jacket 160.00")
  expect text.contains("1 product Drop “rain” Fleece 40.00")
  expect text.contains("1 product Drop “blue” Harbor Rain Jacket 90.00")
  expect text.contains("1 product Drop “medium” Harbor Rain Jacket 80.00")
  expect text.contains("1 product Drop the max price Summit Rain Jacket 160.00")
}

test "Enter follows a suggestion, and the boxes show the change" {
  raised = text_after(["rain blue medium\t100\r\r"])
  expect raised.contains("│160.00 │") and raised.contains("Summit Rain Jacket 160.00 Blue M")
  dropped = text_after(["Rain blue Medium\t100\r", down, down, "\r"])
  expect dropped.contains("│Rain Medium │") and dropped.contains("Harbor Rain Jacket 90.00 Red M")
}

test "ticks are named, and filters are dropped together if no one is enough" {
  keys = [down, " ", right, " ", "green fleece\r"]
  expect text_after(keys).contains("Nothing fits.")
  expect text_after(keys).contains("1 product Drop “green” and “fleece” Harbor")
  expect text_after(keys).contains("0 products Drop Size: S")
}

test "an empty file, or one that's sold out, says so" {
  header = "product,size,color,price,stock\n"
  keys = [down, " ", right, " \t\r\r"]
  expect text_after(keys, header).contains("The file has no products.")
  expect text_after(keys, "{header}Hat,M,Red,5,0").contains("Nothing in stock fits. Sold out: Hat")
}

test "lines that look empty are skipped, and a refusal still counts them" {
  file = ",,,,\nproduct,size,color,price,stock\n   \nCap,M,Red,10.00,1\n"
  expect results_after("", file) == "Cap 10.00 Red M"
  expect load.from_csv(file.replace("10.00", "ten")) fails sheet.Invalid {
    line: 4,
    problem: :bad_price("ten"),
  }
}

test "opening a product shows every size and color, and marks what matches" {
  text = text_after(["red\t90\r\r"])
  expect text.contains("Fjell · Taped seams") and text.contains("Price of what matches: 90.00 ")
  expect text.contains("│ Blue Red │") and not text.contains("Space tick")
  expect text.contains("│ S 80.00 ×1 – │")
  expect text.contains("│ M sold out ✓ 90.00 ×2 │")
  expect text.contains("│ L – 95.00 ×7 │")
}

test "the grid's cursor starts on a match, and describes each cell" {
  expect text_after(["red\r\r"]).contains("Red, M: 90.00, 2 in stock, SKU H3")
  expect text_after(["red\r\r", left, left]).contains("Blue, M: 85.00, sold out, SKU H2")
  expect text_after(["red\r\r", left, down, down]).contains("Blue, L: not carried")
}

test "closing a product goes back to its row, and Ctrl-R to a new search" {
  expect selection_after(["\r", down, "\r", escape]).starts_with("Summit")
  expect text_after(["red\r\r", reset]) == text_after([])
}

test "a grid that's larger than the screen is paged" {
  var file = "product,size,color,price,stock\n"
  for size in 1..=40 {
    for color in 1..=12 {
      file.add("Sock,{size},Shade {color},{size}.{color.zero_pad(2)},1\n")
    }
  }

  first = text_after(["\r\r"], file)
  expect first.contains("↓ → Shade 1 ") and first.contains("Shade 1, 1: 1.01, 1 in stock")
  last = text_after(["\r\r", down.repeat(50), right.repeat(20)], file)
  expect last.contains("↑ ←") and last.contains("✓ 40.12 ×1")
}

test "long colors stand whole over their cells" {
  var counter = Counter(look_alikes, (80, 24))
  counter.press("{reset}\r\r")
  expect counter.window("Cap").rows[3..5] == [
    "         Midnight Navy / Black    Midnight Navy / White",
    " M     ✓ 10.00 ×1                 sold out",
  ]
}

test "a cell that's cut off doesn't pass for a smaller stock" {
  file = "product,size,color,price,stock\nSock,Extra wide and long,Red,189,125"
  expect frame_after(["\r\r"], file, (24, 14)).text().contains("✓ 189.00 ×1… ")

  // With more room, the size goes on to another row and neither is cut.
  var counter = Counter(file, (36, 14))
  counter.press("\r\r")
  expect counter.window("Sock").rows[3..5] == [" Extra wide and   ✓ 189.00 ×125", " long"]
}

test "the title above the products names every tick" {
  expect text_after([down, " ", down, " ", right, " "])
    .contains("3 of 3 products · Size: S/M · Color: Blue ")
}

// The example shop, on a screen that's wide enough to cut nothing off.
fn outdoor_after(groups: [Str]) -> Text {
  squeezed(frame_after(groups, outdoor(), (120, 30)).text())
}

test "a typed size lists, prices and counts that size alone" {
  text = outdoor_after(["blue rain jacket s"])
  expect text.contains(" 1 of 12 products") and text.contains("Harbor Rain Jacket 89.00 Blue S │")
  expect text.contains("│[ ] S 1")
    and not text.contains(each("[ ] XS", "[ ] M ", "[ ] L", "[ ] XL"))
}

test "a typed size is one filter in the suggestions and the sold-out line" {
  text = outdoor_after(["black jacket s"])
  expect text.contains(" 0 of 12 products")
  expect text.contains("Sold out: Summit Rain Jacket, Ridge Down Jacket │")
  expect text.contains(
    "2 products Drop “black” Harbor Rain Jacket 69.00–89.00, Alder Fleece Jacket 69.00 │"
  )
  expect text.contains("2 products Drop “s” Summit Rain Jacket 189.00, Ridge Down Jacket 219.00 │")
  expect text.contains("1 product Drop “jacket” Harbor Rain Pants 55.00 │")
}

// Returns the panel of products or suggestions.
fn results_after(keys: Str, file: Str) -> Text {
  var counter = Counter(file, (80, 24))
  counter.press(keys)
  results = counter.panels().last() else panic("there are panels")
  results.text().trim_prefix("Product Price In stock ")
}

test "a comma parts words, unless it's between two digits" {
  expect results_after("blue,medium", outdoor())
    == "Summit Rain Jacket 189.00 Blue M Alder Fleece Jacket 69.00 Blue M Merino T-Shirt 45.00 Blue M"
  expect results_after("10,brown", outdoor()) == "Scree Hiking Boots 149.00 Brown 10"
  expect results_after("boots,9,5", outdoor())
    .starts_with("Nothing in stock fits. Sold out: Scree Hiking Boots Loosening")
}

test "each word between commas has its own suggestion" {
  keys = "blue,rain,jacket,medium\t100"
  expect results_after(keys, outdoor()).contains("would bring back: 2 products Drop “blue,” ")
  expect results_after("{keys}\r\r", outdoor())
    == "Harbor Rain Jacket 69.00 Red M Drizzle Packable Rain Jacket 59.00 Yellow M"
}

test "a paste in a list is another word in the search box" {
  var counter = Counter(outdoor(), (80, 24))
  counter.press("blue\r")
  counter.paste("1002-BLU-M")
  expect counter.is_in_search_box() and counter.window("Search").text() == "blue 1002-BLU-M"
  expect counter.window("1 of 12 products").text()
    == "Product Price In stock Summit Rain Jacket 189.00 Blue M"
}

test "the last suggestion of a list that has scrolled is followed" {
  query = "harbor rain jacket blue medium fjell shell taped seams"
  var counter = Counter(outdoor(), (80, 24))
  counter.press("{query}\t100\r")
  expect not counter.frame.text().contains("Drop the max price")
  counter.press(down.repeat(9))
  expect counter.highlighted() == "0 products Drop the max price"
  counter.press("\r")
  expect counter.window("Max price").text() == "any" and counter.window("Search").text() == query
}

test "a typed size isn't looked for in SKUs" {
  text = outdoor_after(["boots 10"])
  expect text.contains(" 2 of 12 products")
  expect text.contains("Scree Hiking Boots 149.00 Brown 10 │")
  expect text.contains("Puddle Rain Boots 39.95 Green 10 · Yellow 10 │")
}

test "a size may be typed in any spelling, and only that size is marked in the grid" {
  query = each("red jacket l", "Red Jacket LARGE", "red jacket l,")
  text = outdoor_after([query])
  expect text.contains(" 2 of 12 products") and text.contains("Harbor Rain Jacket 69.00 Red L │")
  expect text.contains("Ridge Down Jacket 219.00 Red L │")

  // The other mark is in the grid's legend.
  grid = outdoor_after([query, "\r\r"])
  expect grid.contains("│ L 89.00 ×3 ✓ 69.00 ×8 │") and grid.count("✓") == 2
}

test "a word that isn't a whole size still finds the start of a name or a SKU" {
  (query, row) = each(
    ("su", "Summit Rain Jacket 189.00 Black M, L · Blue M, L │"),
    ("1010", "Scree Hiking Boots 149.00 Brown 8, 9, 10 │"),
    ("1001-red-m", "Harbor Rain Jacket 69.00 Red M │"),
  )

  text = outdoor_after([query])
  expect text.contains(" 1 of 12 products") and text.contains(row)
}

test "a size that's sold out doesn't find a longer one" {
  file = "product,size,color,price,stock\nTrail Shoe,9,Brown,80,0\nTrail Shoe,9.5,Brown,85,2"
  expect text_after(["shoe 9"], file).contains("Nothing in stock fits. Sold out: Trail Shoe │")
  expect text_after(["shoe 9.5"], file).contains("Trail Shoe 85.00 Brown 9.5 │")
}

test "a word in a product's name is a size if the file has that size" {
  pack_alone = "product,size,color,price,stock\nSmall Pack,One size,Red,30,1\n"
  file = "{pack_alone}Tee,S,Red,10,1"
  small = text_after(["small"], file)
  expect small.contains(" 1 of 2 products") and small.contains("Tee 10.00 Red S │")

  both = text_after(["small pack"], file)
  expect both.contains(" 0 of 2 products")
  expect both.contains("1 product Drop “small” Small Pack 30.00 │")
  expect text_after(["small pack"], pack_alone).contains("Small Pack 30.00 Red One size │")
}

test "dropping a word doesn't leave the box naming a size that isn't a filter" {
  file = "product,size,color,price,stock\nExtra Warm Hat,L,Blue,5,1\nCap,XL,Green,5,1"
  text = text_after(["extra red large\r\r"], file)
  expect text.contains("│extra · large │") and text.contains("Extra Warm Hat 5.00 Blue L │")
}

test "a size is found however the file writes it" {
  (typed, written) = each(("9.5", "9,5"), ("s/m", "S / M"), ("xl", "Extra-Large"))
  file = "product;size;color;price;stock\nClog;{typed};Red;10;0\nBoot;{written};Red;20;1"
  expect text_after([typed], file).contains("Boot 20.00 Red {typed} │")
}

test "sizes that differ in punctuation or a space are two, and each is found as it's written" {
  (first, second) = each(("S/M", "S-M"), ("EU 42", "EU42"))
  file = "product,size,color,price,stock\nCap,{first},Red,10,1\nCap,{second},Red,20,1"
  (size, price) = each((first, 10), (second, 20))
  expect text_after([size.lower_ascii()], file).contains("Cap {price}.00 Red {size} │")
}

test "extra large isn't L in a file that has no XL, even before a comma" {
  file = "product,size,color,price,stock,description\nHat,L,Red,30,1,Extra warm"
  expect text_after(["hat extra large{each("", ",")} red"], file).contains(" 0 of 1 product")
}

test "extra large finds a name that has those words, in a file that has no XL" {
  file = "product,size,color,price,stock\nExtra Large Duffel,One size,Red,30,1\nCap,L/XL,Red,5,1"
  expect text_after(["extra large duffel"], file).contains("Extra Large Duffel 30.00 Red One size")
  expect text_after(["extra large cap"], file).contains("Cap 5.00 Red L/XL")
}

type Extent = Int where 0 <= it <= 100

test "no keys or clicks cause a panic, on a screen of any size" (
  choices: List<u8>,
  columns: Extent,
  rows: Extent,
) with Fs, Disk, FileInfo, FileControl = FakeDisk.new() {
  io.save("shop.csv", shop)
  var screen = Screen.new(App.new(load.from_csv(shop)), "shop.csv")
  var session = ui.Session.new((columns, rows))
  _ = render(edit session, edit screen)
  for choice in choices.first_items(40) {
    events = session.active_events()
    if choice % 8 == 7 {
      keys: List<Text> = [
        "r",
        "9",
        "$",
        reset,
        escape,
        open_basket,
        reload,
        undo,
        "\r\r+",
        "\r\r+{open_basket}\r",
      ]
      session.send_keys(keys[choice / 8 % keys.size])
    } else {
      session.send_event(events[choice % events.size])
    }

    _ = render(edit session, edit screen)
  }
}
