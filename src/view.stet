// What the screen shows, and what each key does.
part errands

import extra/term_ui as ui
import extra/tui { Style }
import ./app { App, Reload }
import ./basket_view { BasketView }
import ./catalog { Catalog }
import ./choice_columns { ChoiceColumns }
import ./filters { Filters }
import ./loosening { Suggestion }
import ./notice { Notice }
import ./product_view { ProductView }
import ./sale { Sale }
import ./wording

// The search, and where the assistant is in it. `selected` is a position in the results.
pub type Screen {
  pub readonly app: App,
  path: Path,
  columns: ChoiceColumns = ChoiceColumns.new(),
  selected: Size = 0,
  open_product: ProductView? = none,
  // If a product is open too, this is on top of it.
  open_basket: BasketView? = none,
  notice: Notice = Notice(),
  // The last key was a Ctrl-Q that only warned her.
  is_warned: Bool = false,
  // Behind `Saves.count()` only if a sale or an undo was interrupted.
  saves_begun: Int = 0,
  // What F9 would undo.
  last_sale: Sale? = none,
}

pub fn Screen.new(take app: App, take path: Path) -> Screen { Screen { app, path } }

// What a key has asked of the file.
type Errand = reload | sell | undo

// The rows of the boxes, the results at their smallest, the basket's line and the help line.
const other_rows = 8

const warning = Style { color: :red, bold: true }
const best = Style { color: :green, bold: true }

const product_columns = [
  ui.TableColumn { title: "Product", width: :weighted(4) },
  ui.TableColumn { title: "Price", width: :fit, align: :right },
  ui.TableColumn { title: " In stock", width: :weighted(5) },
]

// This runs again after every key, so change the state only inside a handler.
pub fn show(edit screen: Screen) {
  filters_before: Filters = screen.app.filters
  var errand: Errand? = none
  ui.with_size((width, height) => {
    ui.row(() => {
      search_box(edit screen)
      price_box(edit screen)
    })

    screen.columns.show(edit screen.app)
    results_panel(edit screen)
    on_top(edit screen, height, edit errand)
    basket_view.summary(screen.app)

    ui.intercept_keys(event => global_key(edit screen, event, edit errand))
    ui.on_event(event => type_into_search(edit screen.app, event))
    ui.label(help(screen, width), style: ui.theme().muted)
  })

  // A click can tick a choice, and doesn't pass through `global_key`.
  if screen.app.filters != filters_before {
    (screen.selected, screen.notice, screen.is_warned) = (0, Notice(), false)
  }

  // This comes last, since the rest of a pass has positions in the catalog as it was.
  match errand {
    some(:reload) => screen.reload()
    some(:sell) => screen.make_trade(:sale)
    some(:undo) => screen.make_trade(:undo)
    none => {}
  }
}

// Draws the window that's on top, which has the notice. If none is open, that's below the results.
fn on_top(edit screen: Screen, height: Size, edit errand: Errand?) {
  if edit screen.open_basket is some(window) {
    match window.show(edit screen.app, edit screen.notice, height) {
      :stay => {}
      :close => screen.open_basket = none
      :sell => errand = :sell
    }
  } else if edit screen.open_product is some(window) {
    // The product may leave the list and come back, as its last match goes in and out of the
    // basket.
    row = screen.app.results.listings.find_where(listing => listing.product == window.product)
    screen.selected = row else screen.selected
    if not window.show(edit screen.app, edit screen.notice) { screen.open_product = none }
  } else {
    screen.notice.show(max_rows: height - height * choice_columns.height_percent / 100 - other_rows)
  }
}

// These work everywhere, even while a window is open.
fn global_key(edit screen: Screen, event: tui.Event, edit errand: Errand?) -> Bool {
  was_warned = replace(edit screen.is_warned, false)

  // She can look through the basket without losing what she was told about it.
  is_move = event is :key(:up | :down | :page_up | :page_down | :home | :end, :plain)
  if was_warned or not is_move or screen.open_basket is none { screen.notice = Notice() }

  match event {
    :key(:char('q'), :ctrl) => if was_warned or screen.app.basket.is_empty() {
      ui.quit()
    } else {
      screen.is_warned = true
      screen.notice =
        Notice(["The basket isn't empty. Press Ctrl-Q again to quit without selling."])
    }
    :key(:char('b'), :ctrl) => if screen.open_basket is none { screen.open_basket = BasketView() }
    :key(:function(5), :plain) => errand = :reload
    :key(:function(9), :plain) => errand = :undo
    :key(:char('r'), :ctrl) => {
      screen.app.clear()
      (screen.selected, screen.open_product, screen.open_basket) = (0, none, none)
      ui.focus("search")
    }
    else => return false
  }

  true
}

const global_hints: List<Text> = ["^B basket", "F5 reload", "^R reset", "^Q quit"]

// If the line is too long it's set closer, and then loses the last of the hints for this place.
fn help(screen: Screen, width: Size) -> Text {
  var hints = local_hints(screen), separator = " · "
  loop {
    line = " {hints.join(separator)}{separator}{global_hints.join(separator)}"
    if tui.display_width(line) <= width or hints.size == 1 { return line }
    if separator == " · " { separator = "  " } else { _ = hints.pop() }
  }
}

fn local_hints(screen: Screen) -> List<Text> {
  if screen.open_basket is not none {
    ["Enter sell", "+/- quantity", "Esc close", "Arrows move"]
  } else if screen.open_product is not none {
    ["+/- to basket", "Esc close", "Arrows move"]
  } else if ui.has_focus("search") or ui.has_focus("price") {
    ["Tab next", "↓ choices", "Enter results"]
  } else if ui.has_focus("results") {
    action = if screen.app.results.listings.is_empty() { "loosen" } else { "open" }
    ["Enter {action}", "Shift-Tab choices", "Esc search"]
  } else {
    ["Space tick", "←→ column", "Tab results", "Esc search"]
  }
}

fn search_box(edit screen: Screen) {
  ui.panel("Search", width: :fill, () => {
    var query = copy screen.app.query
    if ui.text_input("search", edit query, placeholder: "a name, color, size or SKU") {
      ui.focus("results")
    }

    if query != screen.app.query { screen.app.set_query(query) }
    box_keys(screen.columns)
  })
}

fn price_box(edit screen: Screen) {
  is_bad = screen.app.has_bad_price()
  ui.panel(if is_bad { "Not a price" } else { "Max price" }, width: :fixed(20), () => {
    ui.column(style: if is_bad { warning } else { Style {} }, () => {
      var text = copy screen.app.price_text
      if ui.text_input("price", edit text, placeholder: "any") { ui.focus("results") }
      if text != screen.app.price_text { screen.app.set_price_text(text) }
    })

    box_keys(screen.columns)
  })
}

fn box_keys(columns: ChoiceColumns) {
  if ui.is_pressed(:down) { columns.focus() }
}

// A paste, or a letter or a digit that's typed in a list, starts another word in the search box. So
// none of those keys is a shortcut.
fn type_into_search(edit app: App, event: tui.Event) -> Bool {
  match event {
    :key(:escape | :char('/'), :plain) => ui.focus("search")
    :key(:char('$'), :plain) => ui.focus("price")
    :key(:char(char), :plain) if char != ' ' => add_to_search(edit app, "{char}")
    :paste(text) => add_to_search(edit app, on_one_line(text))
    else => return false
  }

  true
}

fn add_to_search(edit app: App, text: Str) {
  app.set_query("{app.query.trim_end()} ".trim_start() + text)
  ui.focus("search")
}

// As in the box itself, a paste's line breaks become spaces, and any at its end are dropped.
fn on_one_line(pasted: Str) -> Text {
  var lines = pasted.replace("\r\n", "\n").replace("\r", "\n").lines().map(line => Text(line))
  while lines.last() is some("") { _ = lines.pop() }
  lines.join(" ")
}

fn results_panel(edit screen: Screen) {
  count = screen.app.results.listings.size
  var title = "{count.with_commas()} of {wording.product_count(screen.app.shelf.products.size)}"
  for ticks in wording.ticks_summary(screen.app.shelf.value, screen.app.filters) {
    title.add(" · {ticks}")
  }

  ui.panel(title, height: :fill, () => {
    if ui.is_pressed(:tab, mods: :shift) { screen.columns.focus() }
    if count > 0 { product_list(edit screen) } else { suggestion_list(edit screen) }
  })
}

fn product_list(edit screen: Screen) {
  app = screen.app
  listings = app.results.listings
  screen.selected = ui.table_list(
    "results",
    product_columns,
    listings.size,
    screen.selected,
    (row, column) => {
      product = app.listed_product(row)
      match column {
        0 => ui.label(product.name)
        1 => ui.label(wording.price_range(listings[row].prices), align: :right)
        else => ui.label(" {wording.matching_variants(app.shelf.value, product, app.filters)}")
      }
    },
  )

  if ui.is_pressed(:enter) {
    screen.open_product = ProductView.open(app, listings[screen.selected].product)
  }
}

fn suggestion_list(edit screen: Screen) {
  app = screen.app
  suggestions = app.results.suggestions
  ui.label(why_nothing_fits(app), style: Style { color: :yellow })
  ui.with_size((_, rows) => {
    // On a short screen, the basket's line takes this one's row and not the only suggestion's.
    if not suggestions.is_empty() and rows > 1 { ui.label("Loosening a filter would bring back:") }
    screen.selected = ui.list("results", suggestions.size, screen.selected, row => {
      suggestion_row(app, suggestions[row], is_best: row == 0)
    })
  })

  if screen.selected < suggestions.size and ui.is_pressed(:enter) {
    screen.app.loosen(screen.selected)
  }
}

fn suggestion_row(app: App, suggestion: Suggestion, is_best: Bool) {
  Suggestion { change, listings, .. } = suggestion
  muted = ui.theme().muted
  style = if listings.is_empty() { muted } else if is_best { best } else { Style {} }
  ui.row(style: style, () => {
    // The count comes first, so that a narrow screen cuts off the names and not that.
    ui.label(wording.product_count(listings.size), align: :right, width: :fixed(16))
    ui.styled_text(
      runs: [
        tui.Run { text: "  {wording.filter_change(app.shelf.value, app.filters, change)}" },
        tui.Run { text: "  {wording.names_with_prices(app.shelf.value, listings)}", style: muted },
      ],
      wraps: false,
      width: :fill,
    )
  })
}

fn why_nothing_fits(app: App) -> Text {
  if app.shelf.products.is_empty() { return "The file has no products." }
  if app.results.sold_out.is_empty() { return "Nothing fits." }
  "Nothing in stock fits. Sold out: {wording.product_names(app.shelf.value, app.results.sold_out)}"
}
