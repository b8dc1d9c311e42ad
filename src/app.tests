// Runs whole searches, from the file's text on, beside the slow model.
import ./grid { Grid }
import ./load
import ./model { Fit, Hue, Item, Name, Price, Request, Spelling, Term, distinct }

type Step = tick_size(Fit) | tick_color(Hue) | search(List<Term>) | limit(Price?) | loosen(u8)

fn Request.loosened(self, change: loosening.Change) -> Request {
  var next = copy self
  match change {
    :raise_limit(price) => next.limit = price.to_int(:down)
    :drop(dropped) => for filter in dropped {
      match filter {
        :word(word) => {
          (_, dropped_wish) = @words.first_where(((typed, _)) => typed == word.typed)
            else panic("only a word that was typed can be dropped")
          next.words.retain(((_, wish)) => wish != dropped_wish)
        }
        :ticks(0) => next.sizes.clear()
        :ticks(_) => next.colors.clear()
        :max_price => next.limit = none
      }
    }
  }

  next
}

fn lines(app: App, listings: [Listing]) -> List<Text> {
  unsorted = listings.map(listing => {
    "{app.catalog.products[listing.product].name} {listing.prices.low} {listing.prices.high}"
  })

  unsorted.sorted()
}

fn open(items: [Item]) -> App {
  rows = items.map(item => {
    "{item.name.label},{item.size.label},{item.color.name},{item.price},{item.stock}\n"
  })

  App.new(load.from_csv("product,size,color,price,stock\n{rows.join("")}"))
}

fn toggle_label(edit app: App, edit request: Request, attribute: Size, label: Text) {
  value = app.catalog.attributes[attribute].labels.find(label) else return
  app.toggle(Choice { attribute, value })
  request = request.toggled(attribute, label)
}

fn take_step(edit app: App, edit request: Request, step: Step, items: [Item]) {
  match step {
    :tick_size(size) => toggle_label(edit app, edit request, 0, size.label)
    :tick_color(color) => toggle_label(edit app, edit request, 1, color.name)
    :search(terms) => {
      request.words = terms.map(term => (term.typed(), term.wish(items)))
      app.set_query(terms.map(term => term.typed()).join(" "))
    }
    :limit(limit) => {
      request.limit = limit
      app.set_price_text(if limit is some(price) { "{price}" } else { "" })
    }
    :loosen(pick) => if app.results.suggestions.size > 0 {
      position = pick % app.results.suggestions.size
      request = request.loosened(app.results.suggestions[position].change)
      app.loosen(position)
    }
  }
}

fn check_counts(app: App, request: Request, items: [Item], attribute: Size) {
  ticks = if attribute == 0 { request.sizes } else { request.colors }
  for value, label in app.catalog.attributes[attribute].labels {
    if ticks.has(label) { continue }

    after = request.toggled(attribute, label)
    remains =
      items.any(item => after.fits(item) and [item.size.label, item.color.name][attribute] == label)
    offer = app.results.offers[attribute].first_where(shown => shown.choice.value == value)
    expect offer?.count == if remains { after.answer(items).size } else { none }
  }
}

fn check_suggestions(app: App, request: Request, items: [Item]) {
  for suggestion in app.results.suggestions {
    expect lines(app, suggestion.listings) == request.loosened(suggestion.change).answer(items)
  }

  // The limit is raised to the lowest price that brings something back, if there is one.
  raised = app.results.suggestions.filter_map(suggestion => {
    if suggestion.change is :raise_limit(price) { price.to_int(:down) } else { none }
  })

  enough = [1, 2, 3, 4].filter(limit => Request { ..request, limit }.answer(items).size > 0)
  expect raised == enough.first_items(1)
}

fn check_sold_out(app: App, request: Request, items: [Item]) {
  sold_out = items.filter(item => item.stock == 0 and request.fits(Item { ..item, stock: 1 }))
  expect Set.of(app.results.sold_out.map(at => app.catalog.products[at].name))
    == Set.of(sold_out.map(item => Text(item.name.label)))
}

fn check_steps(items: [Item], steps: [Step]) {
  var app = open(items), request = Request {}
  for step in steps {
    take_step(edit app, edit request, step, items)
    expect lines(app, app.results.listings) == request.answer(items)
    for attribute in 0..2 { check_counts(app, request, items, attribute) }
    if app.results.listings.is_empty() {
      check_suggestions(app, request, items)
      check_sold_out(app, request, items)
    }

    // The boxes always say what the filters are.
    expect words.parse(app.query, app.catalog.size_names) == app.filters.words
    expect parse_price(app.price_text) == app.filters.max_price
  }
}

test "every search agrees with the model" (generated: List<Item>, steps: List<Step>) {
  check_steps(distinct(generated), steps)
}

// Few generated searches are short enough to list anything, so this tries each size by itself.
test "every spelling of every size agrees with the model" (generated: List<Item>, size: Fit) {
  steps = Spelling.all.map(spelling => Step.search([:size(size, spelling)]))
  check_steps(distinct(generated), steps)
}

test "the grids hold exactly the file's rows" (generated: List<Item>) {
  items = distinct(generated)
  loaded = open(items).catalog
  var cells = List<Text>()
  for product in loaded.products {
    grid = Grid.of(product)
    for row, size in grid.sizes {
      for column, color in grid.colors {
        variant = grid.at(row, column) else continue
        place = "{product.name} {loaded.label(0, size)} {loaded.label(1, color)}"
        cells.push("{place} {variant.price} {variant.stock}")
      }
    }
  }

  rows = items.map(item => {
    "{item.name.label} {item.size.label} {item.color.name} {item.price}.00 {item.stock}"
  })

  expect cells.sorted() == rows.sorted()
}

// Sizes that are made of these often begin one another, or differ only in punctuation.
table SizePart | text: Str {
  nine         | "9"
  five         | "5"
  half         | "½"
  eu           | "EU"
  point        | "."
  slash        | "/"
  plus         | "+"
  space        | " "
}

test "a size that's typed as its column shows it finds that size alone" (
  generated: List<List<SizePart>>,
) {
  rows = generated.map(parts => parts.first_items(4).map(part => part.text).join(""))
  var file = "product,size,color,price,stock\n"
  for at, size in rows { file.add("Shoe {at},{size},Red,1,1\n") }

  var app = App.new(load.from_csv(file))
  for value, label in copy app.catalog.attributes[0].labels {
    if label == catalog.blank_label or label.trim_chars(ascii_set("./+ ")).is_empty() { continue }
    app.set_query("shoe {label} red")
    expect app.results.offers[0].map(offer => offer.choice.value) == [value]
  }
}
