// A column of choices for each attribute, with a count beside each.
import extra/term_ui as ui
import extra/tui { Style }
import ./app { App }
import ./catalog { Catalog, Choice }
import ./facets { Offer }
import ./renumbering { Renumbering }
import ./wrapping

pub const height_percent = 40
const min_column_width = 20

// What a column's border and scrollbar, and the box before each name, take up.
const border = 2
const scrollbar = 1
const box_width = 4

const ticked = Style { color: :green, bold: true }

// `current` is the attribute that last had the focus. A cursor is a value and not a row, so that it
// stays on its choice while others come and go.
pub type ChoiceColumns {
  current: Size = 0,
  cursors: Map<Size, Size> = Map(),
  // A column that was out of sight can't take the focus until a later pass has drawn it.
  awaits_focus: Bool = false,
  // The width that each column needs in an area of this size. There may be too many names to
  // measure at every key.
  widths: List<Size> = [],
  measured_for: (Size, Size)? = none,
}

pub fn ChoiceColumns.new() -> ChoiceColumns { ChoiceColumns {} }

pub fn ChoiceColumns.focus(self) { ui.focus(list_name(@current)) }

// Keeps each cursor on its choice after a reload, which may have added or removed whole columns.
pub fn ChoiceColumns.follow(edit self, before: Catalog, after: Catalog, renumbering: Renumbering) {
  if before.attributes == after.attributes { return }
  moved = @cursors.filter_map((attribute, value) => renumbering.choice(Choice { attribute, value }))
  @cursors = Map.of(moved, choice => (choice.attribute, choice.value))
  @current = min(@current, after.attributes.size - 1)
  @measured_for = none
}

fn list_name(attribute: Size) -> Text { "attribute {attribute}" }

// Shows as many columns as fit, always including the current one.
pub fn ChoiceColumns.show(edit self, edit app: App) {
  count = app.shelf.attributes.size
  ui.with_size(height: :percent(height_percent), (width, height) => {
    if @measured_for != (width, height) {
      @widths = app.shelf.attributes.map(each => width_needed(each.labels, width, height))
      @measured_for = (width, height)
    }

    var first = @current, end = @current + 1
    while first > 0 and @widths[first - 1..end].sum() <= width { first -= 1 }
    while end < count and @widths[first..end + 1].sum() <= width { end += 1 }
    ui.row(
      height: :fill,
      () => for attribute in first..end {
        before = if attribute == first and first > 0 { "‹ " } else { "" }
        after = if attribute == end - 1 and end < count { " ›" } else { "" }
        title = "{before}{app.shelf.attributes[attribute].name}{after}"
        ui.component(list_name(attribute), () => {
          ui.panel(title, width: :weighted(u16(@widths[attribute])), height: :fill, () => {
            ui.with_size((columns, rows) => @column(edit app, attribute, columns - scrollbar, rows))
          })
        })
      },
    )
  })
}

// A column is made wider until each name fits in it, with a row to spare for its counts. A name
// that the whole area couldn't hold is cut anyway, so it doesn't push the other columns out.
fn width_needed(names: [Text], area_width: Size, area_height: Size) -> Size {
  height = area_height - border
  var width: Size = min_column_width
  for name in names {
    if rows_needed(name, area_width) > height { continue }
    while width < area_width and rows_needed(name, width) > max(height - 1, 1) { width += 1 }
  }

  width
}

fn rows_needed(name: Str, column_width: Size) -> Size {
  wrapping.rows(name, column_width - border - scrollbar - box_width).size
}

fn ChoiceColumns.column(edit self, edit app: App, attribute: Size, width: Int, height: Size) {
  offers = copy app.results.offers[attribute]
  cursor = @cursors.get(attribute) else 0
  row = offers.find_where(offer => offer.choice.value >= cursor) else max(offers.size - 1, 0)
  chosen = ui.list(list_name(attribute), offers.size, row, at => {
    offer = offers[at]
    offer_rows(app, offer, width, height)
    if ui.is_clicked() {
      @cursors[attribute] = offer.choice.value
      app.toggle(offer.choice)
    }
  })

  if chosen != row { @cursors[attribute] = offers[chosen].choice.value }
  if @awaits_focus and attribute == @current {
    @focus()
    @awaits_focus = not ui.has_focus(list_name(attribute))
  } else if not @awaits_focus and ui.has_focus(list_name(attribute)) {
    @current = attribute
  }

  is_toggled = ui.is_pressed(:char(' ')) or ui.is_pressed(:enter)
  if is_toggled and offers.get(chosen) is some(offer) { app.toggle(offer.choice) }
  if ui.is_pressed(:left) and attribute > 0 { @move_to(attribute - 1) }
  if ui.is_pressed(:right) and attribute + 1 < app.shelf.attributes.size { @move_to(attribute + 1) }

  // The columns are one stop for Tab, however many there are.
  if ui.is_pressed(:tab) { ui.focus("results") }
  if ui.is_pressed(:tab, mods: :shift) { ui.focus("price") }
}

fn ChoiceColumns.move_to(edit self, attribute: Size) {
  (@current, @awaits_focus) = (attribute, true)
}

// The counts come after the name, on its last row if they fit there. A choice is never taller than
// its list, or they'd be out of sight.
fn offer_rows(app: App, offer: Offer, width: Int, height: Size) {
  is_ticked = app.filters.ticks.has(offer.choice)
  counts = if is_ticked { [] } else { counts_of(app, offer) }
  name_width = width - box_width
  last_width = if is_ticked { name_width } else { name_width - tui.row_width(counts) - 1 }

  name = app.shelf.label(offer.choice.attribute, offer.choice.value)
  rows = wrapping.leaving_room(name, name_width, height, last_width)

  (box, style) = if is_ticked { ("[x]", ticked) } else { ("[ ]", Style {}) }
  for at, text in rows {
    ui.row(() => {
      line = "{(if at == 0 { box } else { "" }).pad_end(box_width)}{text}".trim_end()
      ui.label(line, style: style, width: :fill)
      if at == rows.size - 1 { ui.styled_text(runs: counts, wraps: false, width: :fit) }
    })
  }
}

fn counts_of(app: App, offer: Offer) -> List<tui.Run> {
  // Beside a ticked blue, "Red 7" alone would read as seven red products.
  gain = if app.filters.ticks.any(tick => tick.attribute == offer.choice.attribute) {
    "(+{(offer.count - app.results.listings.size).with_commas()}) "
  } else {
    ""
  }

  [tui.Run { text: gain, style: ui.theme().muted }, tui.Run { text: offer.count.with_commas() }]
}
