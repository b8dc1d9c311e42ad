// The basket on the screen.
import extra/term_ui as ui
import extra/tui { Style }
import ./app { App }
import ./basket
import ./catalog { Place }
import ./notice { Notice }
import ./wording
import ./wrapping

const gap = 2
const scrollbar = 1
const figure_headings: List<Text> = ["Qty", "Price", "Amount"]

// The rows that are neither entries nor a notice: the border, the headings, the total and its rule,
// and a margin that keeps the help line in sight.
const other_rows = 7

const strong = Style { bold: true }

// The main screen's line about the basket.
pub fn summary(app: App) {
  if app.basket.is_empty() { return }
  ui.label(" Basket: {wording.contents(app.shelf.value, app.basket)}", style: strong)
}

// Handles + and - for the variant under a window's cursor, if there is one.
pub fn quantity_keys(edit app: App, cursor: Place?, edit notice: Notice) {
  if ui.is_pressed(:char('+')) {
    is_moved = cursor is some(place) and app.put_in(place)
    if not is_moved { notice = Notice(["There's none left to put in the basket."]) }
  }

  if ui.is_pressed(:char('-')) {
    is_moved = cursor is some(place) and app.take_out(place)
    if not is_moved { notice = Notice(["There's none in the basket to take out."]) }
  }
}

// The window that lists the basket. `selected` is the position of an entry.
pub type BasketView { selected: Size = 0 }

pub fn BasketView.new() -> BasketView { BasketView {} }

pub type Wish = stay | close | sell

// Returns what the assistant has asked of the window.
pub fn BasketView.show(edit self, edit app: App, edit notice: Notice, screen_rows: Int) -> Wish {
  var wish = Wish.stay
  ui.dialog(
    "basket",
    "Basket",
    width: :percent(95),
    height: :fixed(max(screen_rows - 2, 0)),
    () => {
      ui.with_size((width, height) => @entries(app, width - scrollbar, height - 1))
      ui.separator()
      ui.text(
        "Total: {wording.contents(app.shelf.value, app.basket)}",
        style: strong,
        align: :right,
      )
      notice.show(max_rows: screen_rows - other_rows - min(app.basket.entries.size, 3))

      quantity_keys(edit app, app.basket.entries.keys().get(@selected), edit notice)
      if ui.is_pressed(:escape) { wish = :close }
      if ui.is_pressed(:enter) { wish = :sell }
    },
  )

  wish
}

fn BasketView.entries(edit self, app: App, width: Int, height: Int) {
  places = app.basket.entries.keys()
  figures = places.map(place => figures_of(app, place))
  widths = List.filled_by(figure_headings.size, column => {
    max(figures.map(row => row[column].size).max() else 0, figure_headings[column].size)
  })

  heading = if places.is_empty() { "The basket is empty." } else { "Product, color, size" }
  ui.row(width: :fixed(max(width, 0)), style: strong, () => {
    ui.label(heading, width: :fill)
    if not places.is_empty() { ui.label(in_columns(figure_headings, widths), width: :fit) }
  })

  @selected = ui.list("entries", places.size, @selected, at => {
    name = wording.variant_name(app.shelf.value, places[at])
    entry_rows(name, in_columns(figures[at], widths), width, height)
  })
}

fn figures_of(app: App, place: Place) -> List<Text> {
  (quantity, price) = (app.basket.quantity(place), app.shelf.variant(place).price)
  ["{quantity}", "{price}", wording.cents(basket.amount(price, quantity))]
}

fn in_columns(cells: [Text], widths: [Int]) -> Text {
  List.filled_by(cells.size, at => cells[at].pad_start(gap + widths[at])).join("")
}

// The figures come after the name, on its last row if they fit there. An entry is never taller than
// its list, or they'd be out of sight.
fn entry_rows(name: Str, figures: Str, width: Int, height: Int) {
  rows = wrapping.leaving_room(name, width, height, last_width: width - figures.size)
  for at, text in rows {
    ui.row(() => {
      ui.label(text, width: :fill)
      if at == rows.size - 1 { ui.label(figures, width: :fit) }
    })
  }
}
