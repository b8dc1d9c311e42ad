// Reads the CSV file, in which each row is a variant, and checks every cell. It also rewrites
// the stock after a sale or an undo.
import csv
import unicode
import ./catalog { Money, parse_price }
import ./naming

// `detail_names` are the headings of the columns that describe a product, such as its brand.
pub data Sheet { detail_names: List<Text>, rows: List<Row> }

pub data Row {
  line: Size,
  product: Text,
  size: Text,
  color: Text,
  price: Money,
  stock: Size,
  sku: Text,
  description: Text,
  details: List<Text>,
}

pub data Invalid { line: Size, problem: Problem }

pub type Problem =
  | not_utf8
  | not_csv(csv.ErrorKind)
  | runs_on(last_line: Size, kind: csv.ErrorKind)
  | missing_column(Text)
  | unnamed_column
  | no_product_name
  | bad_price(Text)
  | bad_stock(Text)
  | repeated_variant(first_line: Size)
  | differs_in_product(column: Text)

pub fn Problem.message(self) -> LogLine {
  match self {
    :not_utf8 => "this isn't UTF-8 text, so save the file as CSV UTF-8"
    :not_csv(kind) => "{kind.message()}"
    :runs_on(last_line, kind) => "a quoted cell runs on to line {last_line}, where {kind.message()}"
    :missing_column(name) => "there's no {name} column"
    :unnamed_column => "this row has a cell in a column that has no heading"
    :no_product_name => "the product has no name"
    :bad_price(cell) => "the price should look like 89.50, but is {cell}"
    :bad_stock(cell) => "the stock should be a whole number, 0 or more, but is {cell}"
    :repeated_variant(first_line) => "line {first_line} already has this product, size and color"
    :differs_in_product(column) => "an earlier row gives this product a different {column}"
  }
}

const required_columns: List<Text> = ["product", "size", "color", "price", "stock"]
const optional_columns: List<Text> = ["sku", "description"]

pub fn read(file: [u8]) -> Sheet {
  text = file.utf8() else {
    index = file.split('\n').list().find_where(line => line.utf8() is none)
      else panic("no character contains a line break's byte")
    fail Invalid { line: index + 1, problem: :not_utf8 }
  }

  var reader = csv.reader(text, separator_of(text))
  read_rows(edit reader) catch csv.ParseError(e) { fail not_csv(reader.line, e) }
}

// Returns a file that `read` accepts, with a new stock in the rows that start on these lines. Only
// the digits of those cells change, so any quotes, spaces or plus sign around them stay.
pub fn with_stock(file: [u8], stock_by_line: Map<Size, Size>) -> List<u8> {
  text = file.utf8() else panic("the file has been read")
  rewritten = rewrite_stock(text, stock_by_line) catch _ { panic("the file has been read") }
  rewritten.into_bytes()
}

fn rewrite_stock(text: Str, stock_by_line: Map<Size, Size>) -> Text {
  separator = separator_of(text)
  var reader = csv.reader(text, separator), changes = List<csv.Change>()
  _ = next_row(edit reader)
  column = reader.row.find_where(heading => column_key(heading) == "stock")
    else panic("the stock column is required")

  while next_row(edit reader) {
    stock = stock_by_line.get(reader.line) else continue
    changes.push(:set(reader.row_number, column, with_digits(reader.row[column], stock)))
  }

  if changes.size != stock_by_line.size { panic("a row starts on each of the lines") }
  csv.with_changes(text, csv.Writer.for_programs(separator), changes)
}

const digits = ascii_set("0123456789")

// A zero may be written as -0, and that sign mustn't stay on another number.
fn with_digits(stock_cell: Str, stock: Size) -> Text {
  start = stock_cell.find_in(digits) else panic("a stock has digits")
  "{stock_cell[..start].trim_suffix("-")}{stock}{stock_cell[stock_cell.skip(start, digits)..]}"
}

// A quote that's never closed takes in the rows below it, and only shows at the next quote, which
// may be in a good row. So this names the line that the bad row starts on.
fn not_csv(first_line: Size, found: csv.ParseError) -> Invalid {
  if first_line < found.line {
    return Invalid { line: first_line, problem: :runs_on(found.line, found.kind) }
  }

  Invalid { line: found.line, problem: :not_csv(found.kind) }
}

// Skips the lines that have nothing but spaces and separators, as a spreadsheet saves a blank row.
// A `csv.named_reader` would take one for the headings, or refuse it for its number of cells.
fn next_row(edit reader: csv.Reader) -> Bool {
  while reader.next() {
    if not reader.row.all(cell => cell.is_blank()) { return true }
  }

  false
}

fn read_rows(edit reader: csv.Reader) -> Sheet {
  if not next_row(edit reader) {
    fail Invalid { line: 1, problem: :missing_column("product") }
  }

  headings = reader.row.map(heading => tidy(heading))
  names = headings.map(heading => column_key(heading))
  named = names.filter(name => not name.is_empty())
  if Set.of(named).size < named.size {
    fail Invalid { line: reader.line, problem: :not_csv(:duplicate_column) }
  }

  for name in required_columns {
    if not names.has(name) {
      fail Invalid { line: reader.line, problem: :missing_column(name) }
    }
  }

  var detail_columns = List<Size>()
  for column, name in names {
    is_known = required_columns.has(name) or optional_columns.has(name)
    if not is_known and not name.is_empty() { detail_columns.push(column) }
  }

  var rows = List<Row>()
  while next_row(edit reader) {
    rows.push(read_row(reader, names, detail_columns) catch problem {
      fail Invalid { line: reader.line, problem }
    })
  }

  Sheet { detail_names: detail_columns.map(column => headings[column]), rows }
}

// The headings decide, and a guess from the rows only breaks a tie. One bad row can mislead the
// guess, and the file would then be refused for headings that are right, or for a blank row.
fn separator_of(text: Str) -> csv.Separator {
  guessed = csv.guess_separator(text)
  separators: List<csv.Separator> = [guessed, ',', ';', '\t', '|']
  best = separators.max_by(separator => {
    (required_headings_found(text, separator), first_line_used(text, separator))
  })

  best else guessed
}

fn first_line_used(text: Str, separator: csv.Separator) -> Size {
  var reader = csv.reader(text, separator)
  _ = next_row(edit reader) catch _ { false }
  reader.line
}

// The headings are the first row that has a letter, whichever separator the lines above it have.
fn required_headings_found(text: Str, separator: csv.Separator) -> Int {
  var reader = csv.reader(text, separator)
  while reader.next() catch _ { false } {
    if reader.row.any(heading => heading.chars.any(char => unicode.is_letter(char))) {
      return reader.row.count(heading => required_columns.has(column_key(heading)))
    }
  }

  0
}

fn read_row(reader: csv.Reader, names: [Text], detail_columns: [Size]) -> Row {
  if reader.row.size != names.size { fail Problem.not_csv(:wrong_cell_count) }
  for column, name in names {
    if name.is_empty() and not reader.row[column].is_blank() { fail Problem.unnamed_column }
  }

  product = cell(reader, names, "product")
  if product.is_empty() { fail Problem.no_product_name }
  price = cell(reader, names, "price")
  stock = cell(reader, names, "stock")
  Row {
    line: reader.line,
    product,
    size: cell(reader, names, "size"),
    color: cell(reader, names, "color"),
    price: parse_price(price) else fail Problem.bad_price(price),
    stock: parse_stock(stock) else fail Problem.bad_stock(stock),
    sku: cell(reader, names, "sku"),
    description: cell(reader, names, "description"),
    details: detail_columns.map(column => tidy(reader.row[column])),
  }
}

// An optional column that the file lacks reads as blank.
fn cell(reader: csv.Reader, names: [Text], name: Str) -> Text {
  column = names.find(name) else return ""
  tidy(reader.row[column])
}

fn parse_stock(text: Str) -> Size? { Size.of(try text.to_int()) }

fn column_key(heading: Str) -> Text {
  key = naming.key(tidy(heading))
  if key == "colour" { "color" } else { key }
}

// Trims a cell, and puts it on one line.
fn tidy(text: Str) -> Text { unicode.words(text).join(" ") }
