// Sizes, colors and brands with names of any length. Each has to be whole if there's room for it.
import extra/tui
import ./counter { Counter }
import ./keys { down, home, left, open_basket, reset, right }

type Width = Int where 40 <= it <= 100
type Height = Int where 14 <= it <= 30

table Piece  | text: Str {
  word       | "Navy "
  long_word  | "Midnight "
  slash      | "/ "
  hyphenated | "Blue-Gray "
  unbroken   | "Nachtblau"
  wide       | "深蓝色"
  accented   | "E\u{301}cru "
}

type Pieces = List<Piece> where it.size <= 4

table Length | repeats: Int {
  short      | 1
  long       | 4
  very_long  | 20
}

data Name { pieces: Pieces, length: Length }
type Names = List<Name> where 1 <= it.size <= 4

// The first letter puts them in order, and the last is where a name that's cut would lose it.
fn written(names: [Name]) -> List<Text> {
  List.filled_by(names.size, at => {
    letter = ["A", "B", "C", "D"][at]
    middle = names[at].pieces.map(piece => piece.text).join("").repeat(names[at].length.repeats)
    "{letter}{middle}{letter}"
  })
}

// A name may go on to the next row anywhere.
fn unspaced(text: Str) -> Text { text.words().list().join("") }

// Going on to the next row never wastes as much as half of the room.
fn has_room(name: Str, columns: Int, rows: Int) -> Bool {
  tui.display_width(name) <= if rows == 1 { columns } else { columns * rows / 2 }
}

fn is_shown(shown: Str, name: Str, may_be_cut: Bool) -> Bool {
  start = unspaced(shown).strip_suffix("…") else return unspaced(shown) == unspaced(name)
  may_be_cut and not start.is_empty() and unspaced(name).starts_with(start)
}

// The choices have two fifths of the screen's rows.
fn choice_rows(height: Height) -> Int { height * 2 / 5 }

// Borders, the box, the scrollbar and a row for the counts take up some of the room.
fn choice_has_room(name: Str, width: Width, height: Height) -> Bool {
  has_room(name, width - 7, choice_rows(height) - 3)
}

fn Counter.check_choice(self, box: Str, name: Str, counts: Str, may_be_cut: Bool) {
  row = unspaced(@highlighted())
  shown = row.strip_prefix(box)?.strip_suffix(counts) else panic("{row} lacks {box} or {counts}")
  expect is_shown(shown, name, may_be_cut)
}

type Column = size | color | brand

test "a choice is whole if there's room, is one step, and is ticked by a click on any row" (
  names: Names,
  column: Column,
  clicked_rows: [u8?; 4],
  width: Width,
  height: Height,
) {
  labels = written(names)
  var file = "product,size,color,brand,fabric,price,stock\n"
  for at, label in labels {
    cells = Column.all.map(other => if other == column { label } else { "" }).join(",")
    for number in 0..=at { file.add("Hat {at}.{number},{cells},,1,1\n") }
  }

  var counter = Counter(file, (width, height)), listed = 0
  counter.press("{down}{right.repeat(Int(column))}{home}")
  for at, label in labels {
    gain = at + 1
    counts = if listed == 0 { "{gain}" } else { "(+{gain}){listed + gain}" }
    may_be_cut = not choice_has_room(label, width, height)
    counter.check_choice("[]", label, counts, may_be_cut)
    if clicked_rows[at] is some(pick) {
      places = counter.highlighted_places()
      (x, y) = places[pick % places.size]
      counter.click(x, y)
      listed += gain
      counter.check_choice("[x]", label, "", may_be_cut)
      expect counter.frame.text().contains("╭ {listed} of ")
    }

    // That goes for the choices that the cursor isn't on, too.
    if labels.all(other => choice_has_room(other, width, height)) {
      expect not counter.frame.text().lines()[3..][..choice_rows(height)].join("").contains("…")
    }

    counter.press(down)
  }
}

// Returns what a row of the screen has from one column up to another. Some characters take two.
fn columns_of(row: Str, start: Int, end: Int) -> Text {
  var text = "", taken = ""
  for char in row.chars {
    taken.push_char(char)
    if start < tui.display_width(taken) <= end { text.push_char(char) }
  }

  text
}

// Returns the size that's beside the grid's cursor, and the color that's over it.
fn Counter.headings(self) -> (Text, Text) {
  lines = @frame.text().lines()
  top = lines.find_where(line => line.contains("Price of what matches")) else panic("it's open")
  left_edge = tui.display_width(lines[top].cut_text("Price of what matches").0)
  rows =
    lines[top + 2..].split_where(line => line.contains("│ ───")).first() else panic("it's ruled")

  // Each size's first row has its cells, and the cursor is as wide as its column.
  (x, y) = @highlighted_places()[0]
  cursor = @frame.runs()[y].first_where(run => run.style.reverse) else panic("it's on that row")
  at = y - top - 2
  first_size = rows.find_where(row => row.contains("✓")) else panic("every cell matches")
  height = 1 + (rows[at + 1..].find_where(row => row.contains("✓")) else rows.size - at - 1)
  first_cell = tui.display_width(rows[at].cut_text("✓").0)
  size = rows[at..at + height].map(row => columns_of(row, left_edge, first_cell))
  color = rows[..first_size].map(row => columns_of(row, x, x + tui.display_width(cursor.text)))
  (size.join(""), color.join(""))
}

fn widest(names: [Text]) -> Int { names.map(name => tui.display_width(name)).max() else 0 }

test "a grid's sizes and colors are whole if there's room, beside and over their own cells" (
  size_names: Names,
  color_names: Names,
  width: Width,
  height: Height,
) {
  (sizes, colors) = (written(size_names), written(color_names))
  var file = "product,size,color,price,stock\n"
  for row, size in sizes {
    for column, color in colors { file.add("Hat,{size},{color},{row + 1},{column + 1}\n") }
  }

  // This is what the window leaves for names. Where both kinds are long, each has half of it.
  (columns, rows) = (width * 95 / 100 - 8, height - 9)
  (size_columns, size_rows) = if widest(colors) <= 8 {
    (columns - 8, rows - 1)
  } else {
    (columns / 2, rows / 2)
  }

  (color_columns, color_rows) = if widest(sizes) <= 4 {
    (columns - 4, rows - 1)
  } else {
    (columns / 2, rows / 2)
  }

  var counter = Counter(file, (width, height))
  counter.press("\r\r")
  for row, size in sizes {
    for column, color in colors {
      expect unspaced(counter.highlighted()) == "✓{row + 1}.00×{column + 1}"
      (beside, over) = counter.headings()
      expect is_shown(beside, size, may_be_cut: not has_room(size, size_columns, size_rows))
      expect is_shown(over, color, may_be_cut: not has_room(color, color_columns, color_rows))
      counter.press(right)
    }

    counter.press("{down}{left.repeat(colors.size)}")
  }
}

test "an entry in the basket is whole if there's room, and always has its figures" (
  names: [Name; 3],
  width: Width,
  height: Height,
) {
  [product, color, size] = written(names) else panic("there are three")
  file = "product,size,color,price,stock\n{product},{size},{color},12.50,3\n"
  var counter = Counter(file, (width, height))
  counter.press("\r\r++{open_basket}")
  row = unspaced(counter.highlighted())
  shown = row.strip_suffix("212.5025.00") else panic("{row} lacks its figures")
  name = "{product}, {color}, {size}"
  expect is_shown(shown, name, may_be_cut: not has_room(name, width * 95 / 100 - 5, height - 8))
}

const look_alikes = """
  product,size,color,price,stock,brand,category
  Cap,M,Midnight Navy / Black,10.00,1,Fjell,Hats
  Cap,M,Midnight Navy / White,10.00,0,Fjell,Hats
  Hat,M,Midnight Navy / White,12.00,2,Fjell,Hats
  """

test "a long choice is shown whole, ticked or not, and a click on its second row ticks it" {
  var counter = Counter(look_alikes)
  colors = counter.window("Color")
  expect colors.text() == "[ ] Midnight Navy / Black 1 [ ] Midnight Navy / White 1"

  row = colors.rows.find_where(text => text.contains("White")) else panic("it's shown")
  counter.click(colors.left + colors.rows[row].cut_text("White").0.size, colors.top + row)
  expect counter.window("Color").text()
    == "[ ] Midnight Navy / Black (+1) 2 [x] Midnight Navy / White"
  expect counter.window("1 of 2 products · Color: Midnight Navy / White").text()
    == "Product Price In stock Hat 12.00 Midnight Navy / White M"
}

test "long colors stand whole over their cells" {
  var counter = Counter(look_alikes)
  counter.press("{reset}\r\r")
  expect counter.window("Cap").rows[3..5] == [
    "         Midnight Navy / Black    Midnight Navy / White",
    " M     ✓ 10.00 ×1                 sold out",
  ]
}
