// Types colors in shops whose descriptions mention them.
import ./app { App }
import ./counter { Counter, squeezed }
import ./load
import ./shops { names_found }

const shop = """
  product,size,color,price,stock,description
  Shell,M,Blue,89.00,0,Also comes in blue
  Shell,M,Red,49.00,1,
  Blue Ridge Vest,M,Red,30.00,1,
  Parka,M,Navy Blue,120.00,2,
  Smock,M,Red,60.00,1,Navy trim and a bluebird print
  """

test "a color that's sold out isn't made up for by a description" {
  var counter = Counter(shop)
  counter.press("blue shell medium")
  expect counter.window("0 of 4 products").rows.map(row => squeezed(row)) == [
    "Nothing in stock fits. Sold out: Shell",
    "Loosening a filter would bring back:",
    "2 products Drop “shell” Blue Ridge Vest 30.00, Parka 120.00",
    "1 product Drop “blue” Shell 49.00",
    "0 products Drop “medium”",
  ]
}

test "a color is found in a name, and any other word in a description too" {
  (query, names): (Str, List<Text>) = each(
    ("blue", ["Blue Ridge Vest", "Parka"]),
    ("NAVY", ["Parka"]),
    ("trim", ["Smock"]),
    ("bluebird", ["Smock"]),
    ("blu", ["Shell", "Blue Ridge Vest", "Parka", "Smock"]),
  )

  expect names_found(shop, query) == names
}

test "a word is only a color if it's whole, and joined words only if one color has them all" {
  file = """
    product,size,color,price,stock,description
    Cap,M,Light Navy Blue,10,0,
    Hat,M,,12,1,Warm and light
    Scarf,M,Red,15,1,Blue-navy stripes and a red-blue fringe
    Sock,M,Red,5,1,None warmer
    """

  (query, count, row) = each(
    ("light", 0, "Nothing in stock fits. Sold out: Cap"),
    ("blue-navy", 0, "Nothing fits."),
    ("ligh", 1, "Hat 12.00 (none) M"),
    ("red-blue", 1, "Scarf 15.00 Red M"),
    ("none", 1, "Sock 5.00 Red M"),
  )

  var counter = Counter(file)
  counter.press(query)
  expect counter.shows("╭ {count} of 4 products") and counter.shows("│{row} │")
}

// "Blu" and "bluebird" are words of their own, though one begins "blue" and the other begins with
// it.
table Shade | text: Str {
  navy      | "Navy"
  blue      | "blue"
  blu       | "Blu"
  bluebird  | "Bluebird"
  ecru      | "Écru"
  hunters   | "Hunter’s"
  none_word | "None"
  chinese   | "蓝"
}

table Joint | text: Str {
  space     | " "
  hyphen    | "-"
  slash     | "/"
  ampersand | " & "
}

type Shades = List<Shade> where it.size <= 3

fn joined(shades: [Shade], joint: Str) -> Text { shades.map(shade => Text(shade.text)).join(joint) }

// A color with no shades is blank.
data Color { shades: Shades, joint: Joint, is_in_stock: Bool }

type Colors = List<Color> where it.size <= 8

fn Color.cell(self) -> Text { joined(@shades, @joint.text) }

// Only the smock has a description, and nothing else about it has any of the shades.
fn shop_with(colors: [Color], description: Str) -> Text {
  var file = "product,size,color,price,stock,description\nSmock,M,Red,1,1,{description}\n"
  for at, color in colors {
    file.add("Cap {at},M,{color.cell()},1,{Int(color.is_in_stock)},\n")
  }

  file
}

test "typing one of the file's colors lists what it would with no descriptions" (colors: Colors) {
  for color in colors {
    file = shop_with(colors, "Also comes in {color.cell()}")
    for typed in [color.cell(), color.cell().upper_ascii(), joined(color.shades, "-")] {
      expect names_found(file, typed) == names_found(shop_with(colors, ""), typed)
    }
  }
}

test "a description is searched unless all that's typed is words of one color" (
  colors: Colors,
  shades: Shades,
) {
  if shades.is_empty() { return }
  file = shop_with(colors, "Trimmed in {joined(shades, " ")}")
  is_color = colors.any(color => shades.all(shade => color.shades.has(shade)))
  expect names_found(file, joined(shades, "-")).has("Smock") == not is_color
}

test "a reload decides afresh which words are colors" {
  without_navy = shop.replace("Navy Blue", "Green")
  var app = App.new(load.from_csv(without_navy))
  app.set_query("navy smock")
  for (file, count) in [(Text(shop), 0), (without_navy, 1)] {
    _ = app.reload(load.from_csv(file))
    expect app.results.listings.size == count
  }
}
