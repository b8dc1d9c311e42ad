// What a product's window should show, by the slow model.
import extra/tui
import ./counter { Counter, between, squeezed }
import ./keys { down, left, right, up }
import ./model { Column, Found, Item, Price, Request, Shop }

// `items` are all of the product's variants, and `found` has those that match.
pub data Grid { found: Found, items: List<Item>, sizes: List<Text>, colors: List<Text> }

pub fn Grid.of(shop: Shop, found: Found) -> Grid {
  items = shop.items.filter(item => item.name == found.name)
  Grid { found, items, sizes: labels_used(items, :size), colors: labels_used(items, :color) }
}

fn labels_used(items: [Item], column: Column) -> List<Text> {
  column.labels().filter(label => items.any(item => item.label(column) == label))
}

pub data Place { size: Text, color: Text }

fn place_of(item: Item) -> Place { Place { size: item.label(:size), color: item.label(:color) } }

pub fn Grid.start(self) -> Place { place_of(@found.items[0]) }

fn Grid.cell(self, place: Place) -> Text {
  item = @items.first_where(other => place_of(other) == place) else return "–"
  if item.stock == 0 { return "sold out" }
  mark = if @found.items.has(item) { "✓ " } else { "" }
  "{mark}{item.price.shown} ×{item.stock}"
}

fn Grid.description(self, place: Place) -> Text {
  name = "{place.color}, {place.size}"
  item = @items.first_where(other => place_of(other) == place) else return "{name}: not carried"
  stock = if item.stock == 0 { "sold out" } else { "{item.stock} in stock" }
  sku = if item.sku is :blank { "" } else { ", SKU {item.sku.cell}" }
  "{name}: {item.price.shown}, {stock}{sku}"
}

// The headings that are on the screen.
pub data Page { sizes: List<Text>, colors: List<Text> }

// Checks each cell by the headings that it's drawn beside and under, and all the text around them.
pub fn Grid.check_window(self, counter: Counter, cursor: Place) -> Page {
  window = counter.window(@found.name.label)
  [above, table_rows, below] = window.rows.split_where(row => row.contains("───")).list()
    else panic("two lines divide the window")

  item = @items[0]
  details = [item.brand.cell, item.fabric.cell, item.description.cell].filter(cell => cell != "")
  var top: List<Text> = if details.is_empty() { [] } else { [details.join(" · ")] }
  top.push("Price of what matches: {@found.price_range()}")
  room = window.width - 2  // There's a margin on each side.
  expect above.map(row => squeezed(row)) == top.map(line => Text(tui.truncate(line, room)))
  expect squeezed(below[0]) == tui.truncate(@description(cursor), room)
  expect counter.highlighted() == @cell(cursor)

  // A cell's mark is in the two columns before its heading.
  heading = table_rows[0]
  colors = heading.words().filter(word => @colors.has(word)).map(word => Text(word))
  starts = colors.map(color => heading.cut_text(color).0.char_count() - 2) + [window.width]
  rows = table_rows[1..].filter(row => not row.is_blank())  // The last page may not be full.
  sizes = rows.map(row => between(row, 0, starts[0]))
  for at, size in sizes {
    for index, color in colors {
      expect between(rows[at], starts[index], starts[index + 1]) == @cell(Place { size, color })
    }
  }

  expect sizes.has(cursor.size) and colors.has(cursor.color)
  (is_above, is_below) = hidden_around(sizes, @sizes)
  (is_left, is_right) = hidden_around(colors, @colors)
  expect ["↑", "↓", "←", "→"].map(arrow => heading.contains(arrow))
    == [is_above, is_below, is_left, is_right]

  Page { sizes, colors }
}

// A page skips no label. Returns whether there are more before it, and after it.
fn hidden_around(shown: [Text], labels: [Text]) -> (Bool, Bool) {
  first = labels.find(shown[0]) else panic("{shown[0]} isn't one of {labels}")
  expect labels[first..].first_items(shown.size) == shown
  (first > 0, first + shown.size < labels.size)
}

fn moved(label: Text, labels: [Text], step: Int) -> Text {
  at = labels.find(label) else panic("the cursor is in the grid")
  labels.get(at + step) else label
}

type Arrow = up | down | left | right
type Arrows = List<Arrow> where it.size <= 12

// From where a page has a few cells, to where the largest grid fits.
type Width = Int where 40 <= it <= 80
type Height = Int where 12 <= it <= 18

test "every page of a grid shows what the model does, wherever the cursor goes" (
  generated: List<Item>,
  limit: Price?,
  arrows: Arrows,
  width: Width,
  height: Height,
) {
  shop = Shop.of(generated.map(item => Item { ..item, name: :coat }))
  found = Request { limit }.answer(shop).first() else return
  grid = Grid.of(shop, found)
  var counter = Counter(shop.file, (width, height)), cursor = grid.start()
  counter.press("\t{limit?.cell else ""}\r\r")
  _ = grid.check_window(counter, cursor)
  for arrow in arrows {
    (key, rows, columns) = match arrow {
      :up => (up, -1, 0)
      :down => (down, 1, 0)
      :left => (left, 0, -1)
      :right => (right, 0, 1)
    }

    counter.press(key)
    cursor = Place {
      size: moved(cursor.size, grid.sizes, rows),
      color: moved(cursor.color, grid.colors, columns),
    }

    _ = grid.check_window(counter, cursor)
  }
}

type AnyWidth = Int where 28 <= it <= 50
type LabelWidth = Int where 1 <= it <= 20

test "a cell shows its whole price and stock, or else ends in an ellipsis" (
  price: u32,
  spare: u32,
  size_width: LabelWidth,
  width: AnyWidth,
) {
  stock = Int(spare) + 1
  file = "product,size,color,price,stock\nSock,{"w".repeat(size_width)},Red,{price},{stock}"
  var counter = Counter(file, (width, 20))
  counter.press("\r\r")
  shown = counter.highlighted()
  whole = "✓ {price}.00 ×{stock}"
  expect shown == whole or (shown.strip_suffix("…") is some(start) and whole.starts_with(start))
}
