// What the screen shows, and what each key does.
import extra/term_ui as ui
import extra/tui { Style }
import ./app { App }
import ./filters { Filters }
import ./wording

// The search, and where the assistant is in it. `selected` is a position in the results.
pub type Screen { app: App, selected: Size = 0 }

pub fn Screen.new(take app: App) -> Screen { Screen { app } }

const warning = Style { color: :red, bold: true }

const product_columns = [
  ui.TableColumn { title: "Product", width: :weighted(4) },
  ui.TableColumn { title: "Price", width: :fit, align: :right },
  ui.TableColumn { title: " In stock", width: :weighted(5) },
]

// This runs again after every key, so change the state only inside a handler.
pub fn show(edit screen: Screen) {
  filters_before: Filters = screen.app.filters
  ui.row(() => {
    search_box(edit screen.app)
    price_box(edit screen.app)
  })

  product_list(edit screen)

  if ui.is_pressed(:char('r'), mods: :ctrl, help: "reset") {
    screen.app.clear()
    ui.focus("search")
  }

  if ui.is_pressed(:char('q'), mods: :ctrl, help: "quit") { ui.quit() }
  ui.on_event(event => type_into_search(edit screen.app, event))
  ui.key_help()

  if screen.app.filters != filters_before { screen.selected = 0 }
}

fn search_box(edit app: App) {
  ui.panel("Search", width: :fill, () => {
    var query = copy app.query
    if ui.text_input("search", edit query, placeholder: "blue rain jacket") { ui.focus("results") }
    if query != app.query { app.set_query(query) }
  })
}

fn price_box(edit app: App) {
  title = if app.has_bad_price() { "Not a price" } else { "Max price" }
  ui.panel(title, width: :fixed(18), () => {
    ui.column(style: if app.has_bad_price() { warning } else { Style {} }, () => {
      var text = copy app.price_text
      if ui.text_input("price", edit text, placeholder: "any") { ui.focus("results") }
      if text != app.price_text { app.set_price_text(text) }
    })
  })
}

// A letter or a digit that's typed in a list starts another word in the search box, so none of them
// is a shortcut.
fn type_into_search(edit app: App, event: tui.Event) -> Bool {
  match event {
    :key(:escape | :char('/'), :plain) => ui.focus("search")
    :key(:char('$'), :plain) => ui.focus("price")
    :key(:char(char), :plain) if char != ' ' => {
      app.set_query("{app.query.trim_end()} {char}".trim_start())
      ui.focus("search")
    }
    else => return false
  }

  true
}

fn product_list(edit screen: Screen) {
  app = screen.app
  listings = app.results.listings
  title = "{listings.size} of {app.catalog.products.size.with_noun("product", "products")}"
  ui.panel(title, height: :fill, () => {
    screen.selected = ui.table_list(
      "results",
      product_columns,
      listings.size,
      screen.selected,
      (row, column) => {
        product = app.listed_product(row)
        match column {
          0 => ui.label(product.name)
          1 => ui.label(wording.price_range(listings[row].prices), align: :right)
          else => ui.label(" {wording.matching_variants(app.catalog.value, product, app.filters)}")
        }
      },
    )
  })
}
