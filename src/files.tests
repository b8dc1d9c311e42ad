// Writes generated files in all the ways that a spreadsheet might. A good one has to be loaded
// whole, and one with a bad row refused with that row's line. A sale may only change some digits.
import ./basket { Basket }
import ./catalog { Place }
import ./counter { Counter }
import ./load
import ./sheet { Invalid, Problem }
import ./shop_file

table Separator | text: Str {
  comma         | ","
  semicolon     | ";"
  tab           | "\t"
  bar           | "|"
}

table Ending | text: Str {
  lf         | "\n"
  crlf       | "\r\n"
}

// `loaded` is what the program should make of the cell.
table Prose  | cell: Str                   | loaded: Str {
  plain      | "Warm"                      | "Warm"
  padded     | "  Très  chaud "            | "Très chaud"
  commas     | "light, warm, dry"          | "light, warm, dry"
  semicolons | "light; warm; dry"          | "light; warm; dry"
  bars       | "men|women"                 | "men|women"
  tabs       | "men\twomen"                | "men women"
  quotes     | "12\" \"long\""             | "12\" \"long\""
  two_lines  | "Warm\nand dry"             | "Warm and dry"
  paragraphs | "Warm\r\n\r\nHat,M,Red,5,1" | "Warm Hat,M,Red,5,1"
  blank_rows | "Warm\n,,\n \n;;\n||\ndry"  | "Warm ,, ;; || dry"
}

table Price | cell: Str | loaded: Str {
  whole     | "89"      | "89.00"
  point     | "$89.5"   | "89.50"
  comma     | "0,05"    | "0.05"
}

// What a stock cell may have around its digits. None starts with a line break, since its opening
// quote would then properly close the one that a test below leaves open.
table Padding | before: Str | after: Str {
  bare        | ""          | ""
  spaces      | "  "        | " "
  plus        | "+"         | ""
  tab         | "\t"        | "\t"
  no_break    | "\u{a0}"    | "\u{3000}"
  line_break  | " \n"       | "\r\n"
}

type Name = hat | coat | vest

data Row {
  name: Name,
  price: Price,
  stock: u8,
  padding: Padding,
  sku: Prose,
  has_details: Bool,
  is_quoted: Bool,
}

type Entry = row(Row) | blank_line | separators | blank_cells(BlankCells)

table Blank | cell: Str {
  empty     | ""
  spaces    | "   "
  tab       | "\t"
  no_break  | "\u{a0}"
  quoted    | "\"\""
}

// A line with nothing in it may have fewer cells than the headings, or more.
type BlankCells = List<Blank> where it.size <= 12
type BlankLines = List<BlankCells> where it.size <= 3

data Layout {
  separator: Separator,
  ending: Ending,
  has_mark: Bool,
  above_headings: BlankLines,
  has_last_ending: Bool,
  // How many of the columns are moved from the start to the end.
  rotation: u8,
  description: Prose,
  // Of a column that describes the product.
  heading: Prose,
}

type Column = product | size | color | price | stock | sku | description | detail | unnamed

// A file that's being written. `variants` says what each good row should be loaded as.
type File { layout: Layout, bytes: List<u8> = [], variants: List<Text> = [] }

fn File.new(layout: Layout) -> File {
  var file = File { layout }
  if layout.has_mark { file.bytes.extend("\u{feff}") }
  file.add(layout.above_headings.map(cells => Entry.blank_cells(cells)))
  _ = file.add_cells(Column.all.map(column => match column {
    :detail => file.written(layout.heading.cell)
    :unnamed => file.written("")
    else => file.written(column.name)
  }))

  file
}

fn File.written(self, cell: Str, is_quoted: Bool = false) -> List<u8> {
  needs_quotes = cell.contains(@layout.separator.text) or cell.has('"') or cell.has('\n')
  if is_quoted or needs_quotes {
    concat(["\"", cell.replace("\"", "\"\""), "\""])
  } else {
    copy cell.bytes
  }
}

// No two rows have the same size, so none repeats another.
fn File.cells(self, row: Row) -> List<List<u8>> {
  Column.all.map(column => {
    cell: Text = match column {
      :product => row.name.name
      :size => "EU {@variants.size}"
      :color => "Red"
      :price => row.price.cell
      :stock => "{row.padding.before}{row.stock}{row.padding.after}"
      :sku => row.sku.cell
      :description => if row.has_details { @layout.description.cell } else { "" }
      :detail => if row.has_details { "Fjell" } else { "" }
      :unnamed => ""
    }

    @written(cell, row.is_quoted)
  })
}

fn File.line_at(self, at: Size) -> Size { @bytes[..at].count(byte => byte == '\n') + 1 }

// Returns the line that the row starts on.
fn File.add_cells(edit self, cells: [List<u8>]) -> Size {
  line = @line_at(@bytes.size)
  for at in 0..cells.size {
    if at > 0 { @bytes.extend(@layout.separator.text) }
    @bytes.extend(cells[(at + @layout.rotation) % cells.size])
  }

  @bytes.extend(@layout.ending.text)
  line
}

fn File.add_row(edit self, row: Row) -> Size {
  line = @add_cells(@cells(row))
  @variants.push(
    "{row.name.name}, EU {@variants.size}, Red, {row.price.loaded}, {row.stock}, {row.sku.loaded}"
  )
  line
}

fn File.add(edit self, entries: [Entry]) {
  for entry in entries {
    match entry {
      :row(row) => _ = @add_row(row)
      :blank_line => @bytes.extend(@layout.ending.text)
      :separators => _ = @add_cells(Column.all.map(_ => @written("")))
      :blank_cells(cells) => _ = @add_cells(cells.map(blank => copy blank.cell.bytes))
    }
  }
}

fn File.finished(self) -> List<u8> {
  cut = if @layout.has_last_ending { 0 } else { @layout.ending.text.size }
  copy @bytes[..@bytes.size - cut]
}

test "a good file is loaded whole" (layout: Layout, entries: List<Entry>) {
  var file = File(layout)
  file.add(entries)
  loaded = load.from_csv(file.finished())
  expect loaded.attributes.map(attribute => attribute.name)
    == ["Size", "Color", layout.heading.loaded]

  var variants = List<Text>()
  for product in loaded.products {
    has_details =
      entries.any(entry => entry is :row(row) and row.name.name == product.name and row.has_details)
    expect product.description == if has_details { layout.description.loaded } else { "" }
    for variant in product.variants {
      expect loaded.label(2, variant.values[2]) == if has_details { "Fjell" } else { "(none)" }
      place =
        "{product.name}, {loaded.label(0, variant.values[0])}, {loaded.label(1, variant.values[1])}"
      variants.push("{place}, {variant.price}, {variant.stock}, {variant.sku}")
    }
  }

  expect variants.sorted() == file.variants.sorted()
}

test "a sale leaves the very bytes that the file would have had with less stock" (
  layout: Layout,
  entries: List<(Entry, u8)>,
) {
  var before = File(layout), after = File(layout), sold = Basket.new()
  before.add(entries.map(((entry, _)) => entry))
  loaded = load.from_csv(before.finished())

  var rows_so_far = Map<Name, Size>()
  for (entry, wanted) in entries {
    :row(row) = entry else {
      after.add([entry])
      continue
    }

    quantity = min(wanted, row.stock)
    _ = after.add_row(Row { ..row, stock: row.stock - quantity })
    product =
      loaded.products.find_where(other => other.name == row.name.name) else panic("it was loaded")
    sold.set_quantity(Place { product, variant: rows_so_far.get(row.name) else 0 }, quantity)
    rows_so_far.get_or_insert(row.name, 0) += 1
  }

  expect shop_file.after_sale(before.finished(), loaded, sold) == after.finished()

  // The catalog goes on from the shelf, without reading the file again.
  lowered = load.from_csv(after.finished())
  expect lowered == sold.taken_from(loaded)

  // An undo brings back every byte, and the catalog that was loaded from them.
  expect shop_file.after_undo(after.finished(), lowered, sold) == before.finished()
  expect sold.returned_to(lowered) == loaded
}

table BadPrice | cell: Str {
  blank        | ""
  word         | "free"
  negative     | "-5"
  thousands    | "1,250"
  two_marks    | "1.250,00"
  huge         | "99999999999999999999"
}

table BadStock | cell: Str {
  blank        | ""
  word         | "many"
  negative     | "-1"
  fraction     | "1.5"
  huge         | "99999999999999999999"
}

type Fault =
  | no_name
  | price(BadPrice)
  | stock(BadStock)
  | unnamed_cell
  | missing_cell
  | extra_cell
  | only_a_note
  | stray_quote
  | text_after_quote
  | lone_return
  | latin_1

// Spoils a good row's cells, and returns what the program should say of them.
fn File.spoil(self, edit cells: List<List<u8>>, fault: Fault) -> Problem {
  color = Int(Column.color)
  match fault {
    :no_name => {
      cells[Int(Column.product)] = @written(" ")
      :no_product_name
    }
    :price(price) => {
      cells[Int(Column.price)] = @written(price.cell)
      :bad_price(price.cell)
    }
    :stock(stock) => {
      cells[Int(Column.stock)] = @written(stock.cell)
      :bad_stock(stock.cell)
    }
    :unnamed_cell => {
      cells[Int(Column.unnamed)] = @written("wool")
      :unnamed_column
    }
    :missing_cell => {
      _ = cells.remove(color)
      :not_csv(:wrong_cell_count)
    }
    :extra_cell => {
      cells.push(@written("50"))
      :not_csv(:wrong_cell_count)
    }
    :only_a_note => {
      cells = [@written("Winter stock")]
      :not_csv(:wrong_cell_count)
    }
    :stray_quote => {
      cells[color] = copy "Red \"wine".bytes
      :not_csv(:bare_quote)
    }
    :text_after_quote => {
      cells[color] = copy "\"Red\" wine".bytes
      :not_csv(:text_after_quote)
    }
    :lone_return => {
      cells[color] = copy "Red\rwine".bytes
      :not_csv(:bare_cr)
    }
    :latin_1 => {
      cells[color] = concat(["Ros", [0xe9], " wine"])
      :not_utf8
    }
  }
}

fn refusal(file: File) -> Invalid? {
  _ = load.from_csv(file.finished()) catch invalid { return invalid }
  none
}

test "a bad row among good ones is refused with its line" (
  layout: Layout,
  before: List<Entry>,
  row: Row,
  fault: Fault,
  after: List<Entry>,
) {
  var file = File(layout)
  file.add(before)
  var cells = file.cells(row)
  problem = file.spoil(edit cells, fault)
  first_line = file.add_cells(cells)
  file.add(after)

  // A row may take several lines. If one character is at fault, its line is given too.
  line = if file.bytes.find_bytes("wine") is some(at) { file.line_at(at) } else { first_line }
  expect refusal(file) == match problem {
    :not_csv(kind) if line > first_line => Invalid {
      line: first_line,
      problem: :runs_on(line, kind),
    }
    else => Invalid { line, problem }
  }
}

// The quote takes in all that follows, up to the next one, which may be in a good row.
test "a quote that's never closed is refused with its own row's line" (
  layout: Layout,
  before: List<Entry>,
  row: Row,
  after: List<Entry>,
) {
  var file = File(layout)
  file.add(before)
  var cells = file.cells(row)
  cells[Int(Column.color)] = copy "\"Red".bytes
  line = file.add_cells(cells)
  file.add(after)
  invalid = refusal(file) else panic("it was loaded")
  expect invalid.line == line and invalid.problem is :not_csv(_) | :runs_on(_, _)
}

// The least that a line can have in it. A separator is something too, where it doesn't separate.
type Least = letter | zero | dash | quoted_separator | other_separator

test "a line with anything in it is refused with its line, and never skipped" (
  layout: Layout,
  before: List<Entry>,
  blanks: BlankCells,
  least: Least,
  is_above_headings: Bool,
  after: List<Entry>,
) {
  var file = if is_above_headings { File { layout } } else { File(layout) }
  file.add(before.filter(entry => not is_above_headings or entry is not :row(_)))
  cell = file.written(match least {
    :letter => "x"
    :zero => "0"
    :dash => "-"
    :quoted_separator => if layout.separator is :tab { "\t." } else { layout.separator.text }
    :other_separator => if layout.separator is :comma { ";;;;" } else { ",,,," }
  })

  line = file.add_cells(blanks.map(blank => copy blank.cell.bytes) + [cell])
  if is_above_headings {
    file.bytes.append(File(Layout { ..layout, has_mark: false }).bytes)
  }

  file.add(after)
  expect refusal(file)?.line == line
}

type Clash = same_variant | other_description | other_detail

test "a row that clashes with an earlier one is refused with its line" (
  layout: Layout,
  before: List<Entry>,
  first: Row,
  between: List<Entry>,
  second: Row,
  clash: Clash,
  after: List<Entry>,
) {
  var file = File(layout)
  file.add(before)
  size = "eu  {file.variants.size}"
  first_line = file.add_row(Row { ..first, has_details: true })
  file.add(between)

  // Names that differ only in case or spacing are the same.
  var cells = file.cells(second)
  cells[Int(Column.product)] = file.written(" {first.name.name.upper_ascii()}")
  (column, cell, problem) = match clash {
    :same_variant => (Column.size, size, Problem.repeated_variant(first_line))
    :other_description => (Column.description, "Cool", Problem.differs_in_product("description"))
    :other_detail => (Column.detail, "Nord", Problem.differs_in_product(layout.heading.loaded))
  }

  cells[Int(column)] = file.written(cell)
  line = file.add_cells(cells)
  file.add(after)
  expect refusal(file) == Invalid { line, problem }
}

test "lines that look empty are skipped, and a refusal still counts them" {
  file = ",,,,\nproduct,size,color,price,stock\n   \nCap,M,Red,10.00,1\n"
  expect Counter(file).result_text() == "Cap 10.00 Red M"
  expect load.from_csv(file.replace("10.00", "ten")) fails Invalid {
    line: 4,
    problem: :bad_price("ten"),
  }
}
