// Turns a file's rows into a catalog.
import ./catalog {
  Attribute, Catalog, Product, Variant, blank_label, color_attribute, size_attribute,
}
import ./color_names { ColorNames }
import ./naming
import ./sheet { Invalid, Row, Sheet }
import ./size_names { SizeNames }
import ./sizes
import ./words { Vocabulary }
import ./natural_order

// The rows of one product, and what they say about it as a whole.
type Group { name: Text, description: Text = "", details: List<Text>, rows: List<Row> = [] }

// An attribute, and the position of the label for each way that the file spells one.
type Column { attribute: Attribute, positions: Map<Text, Size> }

pub fn from_csv(file: [u8]) -> Catalog {
  var Sheet { detail_names, rows } = sheet.read(file)
  for edit row in rows {
    clear_if_none(edit row.size)
    clear_if_none(edit row.color)
  }

  size_column = column(size_attribute, "Size", rows.map(row => row.size), sizes.sort_key)
  color_column =
    column(color_attribute, "Color", rows.map(row => row.color), natural_order.sort_key)
  groups = group_by_product(rows, detail_names)

  var columns: List<Column> = [size_column, color_column]
  for at, name in detail_names {
    cells = groups.map(group => group.details[at])
    columns.push(column(columns.size, name, cells, natural_order.sort_key))
  }

  Catalog {
    attributes: columns.map(each_column => each_column.attribute),
    products: groups.map(group => product(group, columns)),
    vocabulary: Vocabulary {
      sizes: SizeNames.of(size_column.attribute.labels),
      colors: ColorNames.of(color_column.positions.keys()),
    },
  }
}

fn group_by_product(take rows: List<Row>, detail_names: [Text]) -> List<Group> {
  var groups = Map<Text, Group>()
  for row in take rows {
    edit group = groups.get_or_insert_by(naming.key(row.product), () => {
      Group { name: row.product, details: row.details }
    })

    merge(edit group.description, row.description, "description", row.line)
    for at, name in detail_names {
      merge(edit group.details[at], row.details[at], name, row.line)
    }

    group.rows.push(row)
  }

  // This comes last, since "(none)" disagrees with a brand on another row, and a blank doesn't.
  var merged = groups.values()
  for edit group in merged {
    for edit detail in group.details { clear_if_none(edit detail) }
  }

  merged
}

fn clear_if_none(edit cell: Text) {
  if naming.means_blank(cell) { cell.clear() }
}

// What describes a product need only be on one of its rows, but two rows can't disagree. If they
// do, they may well be two products with one name, which mustn't be counted as one.
fn merge(edit known: Text, cell: Str, heading: Str, line: Size) {
  if cell.is_empty() or cell == known { return }
  if known.is_empty() {
    known = cell
  } else if naming.key(known) != naming.key(cell) {
    fail Invalid { line, problem: :differs_in_product(heading) }
  }
}

// Cells that are the same choice share a label, which is the first of their spellings.
fn column<K: Ordered + Owned>(
  attribute: Size,
  name: Str,
  cells: [Text],
  sort_key: fn(Str) -> K,
) -> Column {
  var spellings = Map<Text, List<Text>>()
  for spelling in Set.of(cells) {
    spellings.get_or_insert(naming.label_key(attribute, spelling), []).push(spelling)
  }

  var sorted = spellings.values().map(same => (same[0].is_empty(), sort_key(same[0]), same))
  sorted.sort()

  var labels = List<Text>(), positions = Map<Text, Size>()
  for position, (is_blank, _, same) in sorted {
    labels.push(if is_blank { blank_label } else { same[0] })
    for spelling in same { positions[spelling] = position }
  }

  Column { attribute: Attribute { name, labels }, positions }
}

fn product(group: Group, columns: [Column]) -> Product {
  product_text = words.search_text([group.name] + group.details)
  description_text = words.searchable(group.description)
  var variants = List<Variant>(), first_lines = Map<List<Size>, Size>()
  for row in group.rows {
    var cells: List<Text> = [row.size, row.color]
    cells.extend(group.details)
    values = List.filled_by(columns.size, at => {
      columns[at].positions.get(cells[at]) else panic("a column is made from these cells")
    })

    if first_lines.get(values) is some(first_line) {
      fail Invalid { line: row.line, problem: :repeated_variant(first_line) }
    }

    first_lines[values] = row.line

    own_text = words.search_text([row.color, sizes.search_words(row.size), row.sku])
    before_description = "{own_text}\n{product_text}\n"
    variants.push(Variant {
      values,
      price: row.price,
      stock: row.stock,
      sku: row.sku,
      search_text: "{before_description}{description_text}",
      description_start: before_description.size,
      line: row.line,
    })
  }

  Product { name: group.name, description: group.description, variants }
}
