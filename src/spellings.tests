// Writes sizes in all the ways that a file or an assistant might. How a size is written mustn't
// change what's found.
import ./app { App }
import ./catalog { size_attribute }
import ./counter { Counter }
import ./load
import ./sheet { Invalid }
import ./shops { names_found }

// Some of these differ only in punctuation, and are different sizes all the same.
type Fit =
  | xxxs
  | xxs
  | xs
  | s
  | l
  | xl
  | xxl
  | xxxl
  | xxxxl
  | xxxxxl
  | two_x
  | nine
  | nine_and_a_half
  | nine_to_five
  | s_to_m
  | s_and_m
  | ten_up

// From the smallest up.
const lettered: List<Fit> = [:xxxs, :xxs, :xs, :s, :l, :xl, :xxl, :xxxl, :xxxxl, :xxxxxl]

fn Fit.writings(self) -> List<Text> {
  match self {
    :xs => in_two_words("X", "Small") + in_two_words("Extra", "Small") + ["XS"]
    :s => ["S", "Small"]
    :l => ["L", "Large"]
    :xl => in_two_words("X", "Large") + in_two_words("Extra", "Large") + ["XL"]
    :xxxs | :xxs | :xxl | :xxxl | :xxxxl | :xxxxxl => {
      count = @name.count("x")
      (letter, word) = if @name.ends_with("s") { ("S", "Small") } else { ("L", "Large") }
      ["X".repeat(count), "{count}X"].flat_map(xs => in_two_words(xs, word) + ["{xs}{letter}"])
    }
    :two_x => ["2X"]
    :nine => ["9"]
    :nine_and_a_half => ["9.5", "9,5"]
    :nine_to_five => around("9", "-", "5")
    :s_to_m => around("S", "-", "M")
    :s_and_m => around("S", "/", "M")
    :ten_up => ["10+", "10 +"]
  }
}

fn in_two_words(first: Str, second: Str) -> List<Text> {
  around(first, "-", second) + ["{first} {second}"]
}

fn around(before: Str, mark: Str, after: Str) -> List<Text> {
  ["{before}{mark}{after}", "{before} {mark} {after}", "{before} {mark}{after}"]
}

data Written { fit: Fit, pick: u8, is_shouted: Bool }

fn Written.cell(self) -> Text {
  writings = @fit.writings()
  writing = writings[@pick % writings.size]
  if @is_shouted { writing.upper_ascii() } else { writing }
}

// Each row is a product of its own, which has the first word of each size that's written in two.
fn shop_of(rows: [Written]) -> App {
  var file = "product;size;color;price;stock\n"
  for at, row in rows { file.add("Extra XX Hat {at};{row.cell()};Red;1;1\n") }
  App.new(load.from_csv(file))
}

fn listed(app: App) -> List<Size> { app.results.listings.map(listing => listing.product) }

fn rows_in(fit: Fit, rows: [Written]) -> List<Size> {
  var positions = List<Size>()
  for at, row in rows {
    if row.fit == fit { positions.push(at) }
  }

  positions
}

test "a size is one choice, and any way of typing it finds all its rows" (rows: List<Written>) {
  var app = shop_of(rows)
  fits = Set.of(rows.map(row => row.fit))
  expect app.results.offers[size_attribute].size == fits.size
  for fit in fits {
    for typed in fit.writings() {
      app.set_query("hat {typed} red")
      expect listed(app) == rows_in(fit, rows)
    }
  }
}

table Surround | before: Str | after: Str {
  nothing      | ""          | ""
  comma        | ""          | ","
  brackets     | "("         | ")"
  dashes       | "- "        | " -"
}

test "a size in two words is never read as its second, whether or not the file has it" (
  rows: List<Written>,
  surround: Surround,
) {
  var app = shop_of(rows)
  for fit in lettered.filter(other => other is not :s | :l) {
    for typed in fit.writings() {
      app.set_query("hat {surround.before}{typed}{surround.after} red")
      expect listed(app) == rows_in(fit, rows)
    }
  }
}

test "lettered sizes go from small to large however they're written, and before the rest" (
  rows: List<Written>,
) {
  catalog = shop_of(rows).shelf
  ranks = rows.map(row => lettered.find(row.fit) else lettered.size)
  positions = catalog.products.map(product => product.variants[0].values[size_attribute])
  for a, rank in ranks {
    for b, other in ranks {
      if rank < other { expect positions[a] < positions[b] }
    }
  }
}

test "a file that gives one variant in two writings of its size is refused" {
  fit = each(Fit.all)
  for first in fit.writings() {
    for second in fit.writings() {
      file = "product;size;color;price;stock\nHat;{first};Red;1;1\nHat;{second};Red;1;1\n"
      expect load.from_csv(file) fails Invalid { line: 3, problem: :repeated_variant(2) }
    }
  }
}

const outsizes = """
  product,size,color,price,stock
  Tee,XXS,Blue,10,1
  Parka,XX-Small,Blue,20,1
  Vest,3X-Large,Blue,30,1
  Coat,XXL,Blue,40,1
  Hat,2X Large,Blue,50,1
  Robe,5XL,Blue,60,1
  Cape,L,Blue,70,1
  """

test "a size's X's may be written out or counted, in the file or in the search box" {
  (query, names) = each(
    ("xxs", "Tee, Parka"),
    ("2x-small", "Tee, Parka"),
    ("3xl", "Vest"),
    ("3x large", "Vest"),
    ("2xl", "Coat, Hat"),
    ("5x-large", "Robe"),
    ("large", "Cape"),
  )

  expect names_found(outsizes, query).join(", ") == names
}

test "sizes with several X's are counted together, and are in order" {
  app = App.new(load.from_csv(outsizes))
  choices = app.results.offers[size_attribute].map(offer => {
    "{app.shelf.label(size_attribute, offer.choice.value)} {offer.count}"
  })

  expect choices == ["XXS 2", "L 1", "XXL 2", "3X-Large 1", "5XL 1"]
}

test "3XL repeats a variant in 3X-Large" {
  expect load.from_csv("{outsizes}\nVest,3XL,Blue,35,1") fails Invalid {
    line: 9,
    problem: :repeated_variant(4),
  }
}

test "2X alone is a size of its own" {
  file = "{outsizes}\nSmock,2X,Blue,80,1"
  expect names_found(file, "2x") == ["Smock"] and names_found(file, "2x large") == ["Coat", "Hat"]
}

test "a size is found however the file writes it" {
  (typed, written) = each(("9.5", "9,5"), ("s/m", "S / M"), ("xl", "Extra-Large"))
  file = "product;size;color;price;stock\nClog;{typed};Red;10;0\nBoot;{written};Red;20;1"
  expect Counter(file).after(typed).shows("Boot 20.00 Red {typed} │")
}

test "sizes that differ in punctuation or a space are two, and each is found as it's written" {
  (first, second) = each(("S/M", "S-M"), ("EU 42", "EU42"))
  file = "product,size,color,price,stock\nCap,{first},Red,10,1\nCap,{second},Red,20,1"
  (size, price) = each((first, 10), (second, 20))
  expect Counter(file).after(size.lower_ascii()).shows("Cap {price}.00 Red {size} │")
}
