// The window that shows one product's grid of variants.
import extra/term_ui as ui
import extra/tui { Frame, Style }
import ./app { App }
import ./catalog { Variant, color_attribute, size_attribute }
import ./grid { Grid }
import ./listing { Listing }
import ./wording

// Longer labels are cut short in the headings, and are given in full below the grid.
const max_heading_width = 16
const gap = 2
const mark_width = 2

const heading = Style { bold: true }
const matching = Style { color: :green, bold: true }
const unavailable = Style { dim: true }

// `row` and `column` are the cursor's place in the grid.
pub type ProductView { listing: Listing, grid: Frozen<Grid>, row: Size, column: Size }

// The cursor starts on a variant that matches.
pub fn ProductView.open(app: App, listing: Listing) -> ProductView {
  product = app.catalog.products[listing.product]
  first_match = product.variants.first_where(variant => app.filters.accepts(variant))
    else panic("a listed product has a variant that matches")

  grid = Grid.of(product)
  (row, column) = grid.position(first_match)
  ProductView { listing, grid: Frozen.of(grid), row, column }
}

// Returns false once the assistant has closed it.
pub fn ProductView.show(edit self, app: App) -> Bool {
  product = app.catalog.products[@listing.product]
  var is_open = true
  ui.dialog("product", product.name, width: :percent(95), () => {
    about = wording.about(app.catalog.value, product)
    if not about.is_empty() { ui.label(about) }
    ui.label("Price of what matches: {wording.price_range(@listing.prices)}", style: matching)
    ui.separator()
    ui.canvas(height: :at_most(@grid.sizes.size + 1), (edit frame) => @draw(app, edit frame))
    ui.separator()
    ui.label(@cursor_text(app))
    ui.label("✓ matches   × in stock   – not carried", style: ui.theme().muted)

    if ui.is_pressed(:up) and @row > 0 { @row -= 1 }
    if ui.is_pressed(:down) and @row + 1 < @grid.sizes.size { @row += 1 }
    if ui.is_pressed(:left) and @column > 0 { @column -= 1 }
    if ui.is_pressed(:right) and @column + 1 < @grid.colors.size { @column += 1 }
    if ui.is_pressed(:escape) or ui.is_pressed(:enter) { is_open = false }
  })

  is_open
}

fn ProductView.size_label(self, app: App, row: Size) -> Text {
  app.catalog.label(size_attribute, @grid.sizes[row])
}

fn ProductView.color_label(self, app: App, column: Size) -> Text {
  app.catalog.label(color_attribute, @grid.colors[column])
}

fn ProductView.cursor_text(self, app: App) -> Text {
  name = "{@color_label(app, @column)}, {@size_label(app, @row)}"
  variant = @grid.at(@row, @column) else return "{name}: not carried"
  stock = if variant.stock == 0 { "sold out" } else { "{variant.stock} in stock" }
  sku = if variant.sku.is_empty() { "" } else { ", SKU {variant.sku}" }
  "{name}: {variant.price}, {stock}{sku}"
}

// Draws the page of the grid that the cursor is on. Arrows in the corner point to the other pages.
fn ProductView.draw(self, app: App, edit frame: Frame) {
  (size_width, cell_width) = @widths(app, frame.columns)
  (top, bottom) = page(@row, frame.rows - 1, @grid.sizes.size)
  (left, right) =
    page(@column, (frame.columns - size_width) / (gap + cell_width), @grid.colors.size)

  more = [
    (top > 0, "↑"),
    (bottom < @grid.sizes.size, "↓"),
    (left > 0, "←"),
    (right < @grid.colors.size, "→"),
  ]
  for at, (has_more, arrow) in more {
    if has_more { frame.put(at, 0, arrow, heading) }
  }

  for row in top..bottom {
    frame.put(0, 1 + row - top, tui.truncate(@size_label(app, row), size_width), heading)
  }

  for column in left..right {
    x = size_width + gap + (column - left) * (gap + cell_width)
    color = tui.truncate(@color_label(app, column), cell_width - mark_width)
    frame.put(x + mark_width, 0, color, heading)
    for row in top..bottom {
      (text, style) = if @grid.at(row, column) is some(variant) {
        cell(app, variant)
      } else {
        ("  –", unavailable)
      }

      is_cursor = row == @row and column == @column
      fitted = tui.truncate(text, cell_width).pad_end(cell_width)
      frame.put(x, 1 + row - top, fitted, Style { ..style, reverse: is_cursor })
    }
  }
}

// Returns the widths of the row headings and of a cell. They're kept within `room`, since the frame
// would cut off a number without showing that it had.
fn ProductView.widths(self, app: App, room: Size) -> (Int, Int) {
  var size_width = 4, cell_width = 0  // The corner needs room for four arrows.
  for row in 0..@grid.sizes.size {
    size_width = max(size_width, heading_width(@size_label(app, row)))
  }

  for column in 0..@grid.colors.size {
    cell_width = max(cell_width, mark_width + heading_width(@color_label(app, column)))
  }

  for _, variant in @grid.variants {
    cell_width = max(cell_width, tui.display_width(cell(app, variant).0))
  }

  (min(size_width, room), min(cell_width, max(room - size_width - gap, mark_width)))
}

fn heading_width(label: Str) -> Int { min(tui.display_width(label), max_heading_width) }

// Returns the start and end of the page that has the cursor, for pages with this much room.
fn page(cursor: Size, room: Int, count: Size) -> (Size, Size) {
  page_size = max(room, 1)
  start = cursor - cursor % page_size
  (start, min(start + page_size, count))
}

// The mark says what matches on a terminal that has no colors.
fn cell(app: App, variant: Variant) -> (Text, Style) {
  if variant.stock == 0 { return ("  sold out", unavailable) }
  text = "{variant.price} ×{variant.stock}"
  if app.filters.accepts(variant) { ("✓ {text}", matching) } else { ("  {text}", Style {}) }
}
