// The window that shows one product's grid of variants.
import extra/term_ui as ui
import extra/tui { Frame, Style }
import ./app { App }
import ./basket_view
import ./catalog { Place, Variant, color_attribute, size_attribute }
import ./grid { Grid }
import ./listing
import ./notice { Notice }
import ./wording
import ./wrapping

const corner_width = 4  // The corner needs room for four arrows.
const gap = 2
const mark_width = 2

const heading = Style { bold: true }
const matching = Style { color: :green, bold: true }
const unavailable = Style { dim: true }

// `product` is a position in the catalog. `row` and `column` are the cursor's place in the grid.
pub type ProductView { pub readonly product: Size, grid: Frozen<Grid>, row: Size, column: Size }

// The cursor starts on a variant that matches.
pub fn ProductView.open(app: App, position: Size) -> ProductView {
  product = app.shelf.products[position]
  first_match = product.variants.first_where(variant => app.filters.accepts(variant))
    else panic("a listed product has a variant that matches")

  grid = Grid.of(product)
  (row, column) = grid.position(first_match)
  ProductView { product: position, grid: Frozen.of(grid), row, column }
}

// Returns false once the assistant has closed it.
pub fn ProductView.show(edit self, edit app: App, edit notice: Notice) -> Bool {
  name = copy app.shelf.products[@product].name
  var is_open = true
  ui.dialog("product", name, width: :percent(95), () => {
    product = app.shelf.products[@product]
    about = wording.about(app.shelf.value, product)
    if not about.is_empty() { ui.label(about) }
    if listing.price_range(product, app.filters) is some(prices) {
      ui.label("Price of what matches: {wording.price_range(prices)}", style: matching)
    } else {
      ui.label("Nothing of this product matches any more.", style: Style { color: :yellow })
    }

    ui.separator()
    ui.with_size(height: :fit, (width, _) => {
      layout = @layout(app, width)
      height = tallest(layout.colors) + layout.sizes.sum(size => size.size)
      ui.canvas(height: :at_most(height), (edit frame) => @draw(app, layout, edit frame))
    })

    ui.separator()
    @cursor_line(app)
    notice.show(max_rows: 2)
    ui.label("✓ matches   × in stock   – not carried", style: ui.theme().muted)

    if ui.is_pressed(:up) and @row > 0 { @row -= 1 }
    if ui.is_pressed(:down) and @row + 1 < @grid.sizes.size { @row += 1 }
    if ui.is_pressed(:left) and @column > 0 { @column -= 1 }
    if ui.is_pressed(:right) and @column + 1 < @grid.colors.size { @column += 1 }
    basket_view.quantity_keys(edit app, @place_at(@row, @column), edit notice)
    if ui.is_pressed(:escape) or ui.is_pressed(:enter) { is_open = false }
  })

  is_open
}

fn ProductView.place_at(self, row: Size, column: Size) -> Place? {
  Place { product: @product, variant: try @grid.at(row, column) }
}

fn ProductView.size_label(self, app: App, row: Size) -> Text {
  app.shelf.label(size_attribute, @grid.sizes[row])
}

fn ProductView.color_label(self, app: App, column: Size) -> Text {
  app.shelf.label(color_attribute, @grid.colors[column])
}

// What's in the basket is kept in sight, however long the rest of the line is.
fn ProductView.cursor_line(self, app: App) {
  quantity = @place_at(@row, @column).map(place => app.basket.quantity(place)) else 0
  in_basket = if quantity == 0 { "" } else { " · {quantity} in the basket" }
  ui.component("cursor", () => ui.with_size(height: :fixed(1), (width, _) => {
    room = max(width - tui.display_width(in_basket), 0)
    ui.label("{tui.truncate(@cursor_text(app), room)}{in_basket}")
  }))
}

fn ProductView.cursor_text(self, app: App) -> Text {
  name = "{@color_label(app, @column)}, {@size_label(app, @row)}"
  place = @place_at(@row, @column) else return "{name}: not carried"
  variant = app.shelf.variant(place)
  stock = if variant.stock == 0 { "sold out" } else { "{variant.stock} in stock" }
  sku = if variant.sku.is_empty() { "" } else { ", SKU {variant.sku}" }
  "{name}: {variant.price}, {stock}{sku}"
}

// The grid at one width. `sizes` and `colors` have the rows of text that each heading takes.
type Layout {
  size_width: Int,
  column_widths: List<Int>,
  sizes: List<List<Text>>,
  colors: List<List<Text>>,
}

// The widths are kept within `room`, since the frame would cut off a number without showing that it
// had. A size goes on to further rows before it would crowd out a cell.
fn ProductView.layout(self, app: App, room: Size) -> Layout {
  sizes = List.filled_by(@grid.sizes.size, row => @size_label(app, row))
  colors = List.filled_by(@grid.colors.size, column => @color_label(app, column))
  var cell_width = 0
  for variant in app.shelf.products[@product].variants {
    cell_width = max(cell_width, tui.display_width(cell(app, variant).0))
  }

  for_sizes = share(widest(sizes), mark_width + widest(colors), room - gap)
  size_width = min(max(min(for_sizes, room - gap - cell_width), corner_width), room)
  column_room = max(room - size_width - gap, mark_width)
  column_widths = colors.map(color => {
    min(max(cell_width, mark_width + tui.display_width(color)), column_room)
  })

  Layout {
    size_width,
    column_widths,
    sizes: sizes.map(size => wrapping.rows(size, size_width)),
    colors: colors.map(color => wrapping.rows(color, column_room - mark_width)),
  }
}

// Returns how much of the room goes to the first of two that want it. Each can have half, and
// whatever the other doesn't want.
fn share(wanted: Int, other_wants: Int, room: Int) -> Int {
  min(wanted, max(room - other_wants, room / 2))
}

fn widest(labels: [Text]) -> Int { labels.map(label => tui.display_width(label)).max() else 0 }

fn tallest(headings: [List<Text>]) -> Int { headings.map(rows => rows.size).max() else 0 }

// Draws the page of the grid that the cursor is on. Arrows in the corner point to the other pages.
fn ProductView.draw(self, app: App, layout: Layout, edit frame: Frame) {
  Layout { size_width, column_widths, sizes, colors } = layout
  (left, right) = page(@column, column_widths.map(width => gap + width), frame.columns - size_width)
  color_height = max(share(tallest(colors[left..right]), tallest(sizes), frame.rows), 1)
  room_below = frame.rows - color_height
  (top, bottom) = page(@row, sizes.map(size => size.size), room_below)

  more = [
    (top > 0, "↑"),
    (bottom < @grid.sizes.size, "↓"),
    (left > 0, "←"),
    (right < @grid.colors.size, "→"),
  ]
  for at, (has_more, arrow) in more {
    if has_more { frame.put(at, 0, arrow, heading) }
  }

  y_of =
    List.filled_by(bottom - top, at => color_height + sizes[top..top + at].sum(size => size.size))
  for row in top..bottom {
    put_heading(edit frame, 0, y_of[row - top], wrapping.cut(sizes[row], room_below, size_width))
  }

  var x = size_width + gap
  for column in left..right {
    width = column_widths[column]
    color = wrapping.cut(colors[column], color_height, width - mark_width)
    put_heading(edit frame, x + mark_width, 0, color)
    for row in top..bottom {
      (text, style) = if @place_at(row, column) is some(place) {
        cell(app, app.shelf.variant(place))
      } else {
        ("  –", unavailable)
      }

      is_cursor = row == @row and column == @column
      fitted = tui.truncate(text, width).pad_end(width)
      frame.put(x, y_of[row - top], fitted, Style { ..style, reverse: is_cursor })
    }

    x += width + gap
  }
}

fn put_heading(edit frame: Frame, x: Int, y: Int, rows: [Text]) {
  for at, text in rows { frame.put(x, y + at, text, heading) }
}

// Returns the start and end of the page that has the cursor. A page has as many of the rows or
// columns as fit in the room, and at least one.
fn page(cursor: Size, extents: [Int], room: Int) -> (Size, Size) {
  var start: Size = 0, used = 0
  for at, extent in extents {
    if at > start and used + extent > room {
      if at > cursor { return (start, at) }
      (start, used) = (at, 0)
    }

    used += extent
  }

  (start, extents.size)
}

// The mark says what matches on a terminal that has no colors.
fn cell(app: App, variant: Variant) -> (Text, Style) {
  if variant.stock == 0 { return ("  sold out", unavailable) }
  text = "{variant.price} ×{variant.stock}"
  if app.filters.accepts(variant) { ("✓ {text}", matching) } else { ("  {text}", Style {}) }
}
