// A column of choices for each attribute, with a count beside each.
import extra/term_ui as ui
import extra/tui { Style }
import ./app { App }
import ./facets { Offer }

const min_column_width = 20

// Counts go on a row of their own before they'd cut a name, with its box, to less than this.
const min_name_width = 12

const ticked = Style { color: :green, bold: true }

// `current` is the attribute that last had the focus. A cursor is a value and not a row, so that it
// stays on its choice while others come and go.
pub type ChoiceColumns {
  current: Size = 0,
  cursors: Map<Size, Size> = Map(),
  // A column that was out of sight can't take the focus until a later pass has drawn it.
  awaits_focus: Bool = false,
}

pub fn ChoiceColumns.new() -> ChoiceColumns { ChoiceColumns {} }

pub fn ChoiceColumns.focus(self) { ui.focus(list_name(@current)) }

fn list_name(attribute: Size) -> Text { "attribute {attribute}" }

// Shows as many columns as fit, always including the current one.
pub fn ChoiceColumns.show(edit self, edit app: App) {
  count = app.catalog.attributes.size
  ui.with_size(height: :percent(40), (width, _) => {
    shown = max(width / min_column_width, 1)
    first = max(@current + 1 - shown, 0)
    end = min(first + shown, count)
    ui.row(
      height: :fill,
      () => for attribute in first..end {
        before = if attribute == first and first > 0 { "‹ " } else { "" }
        after = if attribute == end - 1 and end < count { " ›" } else { "" }
        title = "{before}{app.catalog.attributes[attribute].name}{after}"
        ui.component(list_name(attribute), () => {
          ui.panel(title, width: :fill, height: :fill, () => @column(edit app, attribute))
        })
      },
    )
  })
}

fn ChoiceColumns.column(edit self, edit app: App, attribute: Size) {
  offers = copy app.results.offers[attribute]
  cursor = @cursors.get(attribute) else 0
  row = offers.find_where(offer => offer.choice.value >= cursor) else max(offers.size - 1, 0)
  chosen = ui.list(list_name(attribute), offers.size, row, at => {
    offer = offers[at]
    offer_row(app, offer)
    if ui.is_clicked() {
      @cursors[attribute] = offer.choice.value
      app.toggle(offer.choice)
    }
  })

  if chosen != row { @cursors[attribute] = offers[chosen].choice.value }
  if @awaits_focus and attribute == @current {
    @focus()
    @awaits_focus = not ui.has_focus(list_name(attribute))
  } else if not @awaits_focus and ui.has_focus(list_name(attribute)) {
    @current = attribute
  }

  is_toggled = ui.is_pressed(:char(' ')) or ui.is_pressed(:enter)
  if is_toggled and offers.get(chosen) is some(offer) { app.toggle(offer.choice) }
  if ui.is_pressed(:left) and attribute > 0 { @move_to(attribute - 1) }
  if ui.is_pressed(:right) and attribute + 1 < app.catalog.attributes.size {
    @move_to(attribute + 1)
  }

  // The columns are one stop for Tab, however many there are.
  if ui.is_pressed(:tab) { ui.focus("results") }
  if ui.is_pressed(:tab, mods: :shift) { ui.focus("price") }
}

fn ChoiceColumns.move_to(edit self, attribute: Size) {
  (@current, @awaits_focus) = (attribute, true)
}

fn offer_row(app: App, offer: Offer) {
  choice = offer.choice
  label = app.catalog.label(choice.attribute, choice.value)
  if app.filters.ticks.has(choice) { return ui.label("[x] {label}", style: ticked) }

  // Beside a ticked blue, "Red 7" alone would read as seven red products.
  gain = if app.filters.ticks.any(tick => tick.attribute == choice.attribute) {
    "(+{(offer.count - app.results.listings.size).with_commas()}) "
  } else {
    ""
  }

  count = offer.count.with_commas()
  counts = [tui.Run { text: gain, style: ui.theme().muted }, tui.Run { text: count }]
  name = "[ ] {label}"
  ui.with_size(height: :fit, (width, _) => {
    room = width - gain.size - count.size - 1
    is_one_row = room >= min(tui.display_width(name), min_name_width)
    if not is_one_row { ui.label(name) }
    ui.row(gap: 1, () => {
      ui.label(if is_one_row { name } else { "" }, width: :fill)
      ui.styled_text(runs: counts, wraps: false, width: :fit)
    })
  })
}
