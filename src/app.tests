// Runs whole searches, from the file's text on, beside the slow model.
import ./grid { Grid }
import ./load
import ./model {
  Column, Field, Fit, Found, Item, Price, Request, Shop, Spelling, Stock, Term, Tick,
}

type Step =
  | tick(Column, u8)
  | search(List<Term>)
  | describe(row: u8, List<Field>)
  | limit(Price?)
  | loosen(u8)
  | put_in(row: u8)
  | take_out(row: u8)
  | clear

fn price_of(money: catalog.Money) -> Price {
  Price.all.first_where(price => price.shown == "{money}")
    else panic("no row has the price {money}")
}

fn modeled(change: loosening.FilterChange) -> model.Change {
  match change {
    :raise_limit(price) => :raise_limit(price_of(price))
    :drop(dropped) => :drop(dropped.map(filter => match filter {
      :word(word) => model.Filter.word(word.typed)
      :ticks(attribute) => model.Filter.ticks(Column.all[attribute])
      :max_price => model.Filter.limit
    }))
  }
}

fn check_listings(app: App, listings: [Listing], expected: [Found]) {
  listed = listings.map(listing => {
    prices = (price_of(listing.prices.low), price_of(listing.prices.high))
    (app.shelf.products[listing.product].name, prices)
  })

  expect listed == expected.map(found => (Text(found.name.label), found.prices()))
}

fn type_terms(edit app: App, edit request: Request, shop: Shop, terms: [Term]) {
  request = request.searching(shop, terms)
  app.set_query(terms.map(term => term.typed()).join(" "))
}

fn place_of(shop: Shop, row: Size) -> Place {
  name = shop.items[row].name
  product = shop.names().find(name) else panic("every row's product has a name")
  Place { product, variant: shop.items[..row].count(item => item.name == name) }
}

// The model has no basket. Its `shop` just has that much less stock than the file has.
fn take_step(edit app: App, edit request: Request, edit shop: Shop, in_file: Shop, step: Step) {
  match step {
    :put_in(pick) => if shop.items.size > 0 {
      row = pick % shop.items.size
      is_left = shop.items[row].stock > 0
      expect app.put_in(place_of(shop, row)) == is_left
      if is_left { shop.items[row].stock -= 1 }
    }
    :take_out(pick) => if shop.items.size > 0 {
      row = pick % shop.items.size
      is_taken = shop.items[row].stock < in_file.items[row].stock
      expect app.take_out(place_of(shop, row)) == is_taken
      if is_taken { shop.items[row].stock += 1 }
    }
    :tick(column, pick) => {
      labels = app.shelf.attributes[Int(column)].labels
      if labels.is_empty() { return }
      value = pick % labels.size
      request = request.toggled(Tick { column, label: labels[value] })
      app.toggle(Choice { attribute: Int(column), value })
    }
    :search(terms) => type_terms(edit app, edit request, shop, terms)
    :describe(row, fields) => type_terms(edit app, edit request, shop, shop.describe(row, fields))
    :limit(limit) => {
      request.limit = limit
      app.set_price_text(limit?.cell else "")
    }
    :loosen(pick) => if app.results.suggestions.size > 0 {
      position = pick % app.results.suggestions.size
      request = request.changed(modeled(app.results.suggestions[position].change))
      app.loosen(position)
    }
    :clear => {
      request = Request {}
      app.clear()
    }
  }
}

fn check_choices(app: App, request: Request, shop: Shop) {
  expect app.shelf.attributes.map(attribute => attribute.name)
    == Column.all.map(column => Text(column.title))
  for attribute, column in Column.all {
    offered = app.results.offers[attribute].map(offer => {
      count: Int? = if app.filters.ticks.has(offer.choice) { none } else { offer.count }
      (Text(app.shelf.label(attribute, offer.choice.value)), count)
    })

    expect offered == request.choices(shop, column)
  }
}

fn check_suggestions(app: App, request: Request, shop: Shop) {
  suggestions = app.results.suggestions
  request.check_suggested(shop, suggestions.map(suggestion => modeled(suggestion.change)))
  for suggestion in suggestions {
    after = request.changed(modeled(suggestion.change))
    check_listings(app, suggestion.listings, after.answer(shop))
  }
}

fn check_search(app: App, request: Request, shop: Shop) {
  check_listings(app, app.results.listings, request.answer(shop))
  check_choices(app, request, shop)
  if app.results.listings.is_empty() {
    check_suggestions(app, request, shop)
    expect app.results.sold_out.map(at => app.shelf.products[at].name)
      == request.sold_out(shop).map(name => Text(name.label))
  }

  // The boxes always say what the filters are.
  expect words.parse(app.query, app.shelf.vocabulary) == app.filters.words
  expect parse_price(app.price_text) == app.filters.max_price
}

fn check_steps(in_file: Shop, steps: [Step]) {
  var app = App.new(load.from_csv(in_file.file)), request = Request {}, shop = copy in_file
  for step in steps {
    take_step(edit app, edit request, edit shop, in_file, step)
    check_search(app, request, shop)
  }
}

type Edit = keep | set(Price, Stock) | remove

// Most of the second file's rows are the first's, with another price or stock, or in another order.
test "after a reload, the search and the basket agree with the model" (
  generated: List<Item>,
  steps: List<Step>,
  added: List<Item>,
  edits: List<Edit>,
  is_reversed: Bool,
) {
  before = Shop.of(generated)
  var app = App.new(load.from_csv(before.file)), request = Request {}, shelf = copy before
  for step in steps { take_step(edit app, edit request, edit shelf, before, step) }

  var kept = List<Item>()
  for at, item in before.items {
    match edits.get(at) else :keep {
      :keep => kept.push(item)
      :set(price, stock) => kept.push(Item { ..item, price, stock })
      :remove => {}
    }
  }

  after = Shop.of(added.first_items(2) + if is_reversed { kept.reversed() } else { kept })
  reload = app.reload(load.from_csv(after.file))

  var left = copy after, change_count = 0
  for at, item in before.items {
    quantity = item.stock - shelf.items[at].stock
    if quantity == 0 { continue }
    row = after.items.find_where(other => other.is_same_variant(item) and other.stock > 0) else {
      change_count += 1
      continue
    }

    now = after.items[row]
    left.items[row].stock -= min(quantity, now.stock)
    expect app.basket.quantity(place_of(after, row)) == min(quantity, now.stock)
    change_count += Int(now.price != item.price) + Int(now.stock < quantity)
  }

  reloaded = request.reloaded(after)
  expect reload.changes.size == change_count
  expect reload.dropped_ticks.size == request.ticks.size - reloaded.ticks.size
  check_search(app, reloaded, left)
}

test "every search agrees with the model" (generated: List<Item>, steps: List<Step>) {
  check_steps(Shop.of(generated), steps)
}

// Few generated searches are short enough to list anything, so this tries each size by itself.
test "every spelling of every size agrees with the model" (generated: List<Item>, size: Fit) {
  steps = Spelling.all.map(spelling => Step.search([:size(size, spelling)]))
  check_steps(Shop.of(generated), steps)
}

test "each word by itself agrees with the model" (generated: List<Item>, terms: List<Term>) {
  check_steps(Shop.of(generated), terms.map(term => Step.search([term])))
}

test "words with only commas between them agree with the model" (
  generated: List<Item>,
  row: u8,
  fields: List<Field>,
  others: List<Term>,
) {
  shop = Shop.of(generated)
  terms = shop.describe(row, fields) + others.first_items(1)
  var query = ""
  for term in terms {
    typed = term.typed()
    is_between_digits = query.bytes.last()?.is_digit() == true and typed.get(0)?.is_digit() == true
    query.add(if is_between_digits { ", {typed}" } else { ",{typed}" })
  }

  var app = App.new(load.from_csv(shop.file))
  app.set_query(query)
  request = Request {}.searching(shop, terms)
  expect app.filters.words.size == request.words.size
  check_listings(app, app.results.listings, request.answer(shop))
  check_choices(app, request, shop)
}

test "no more than five combinations are suggested, as in the model" {
  base = Item {
    name: :coat,
    size: :large,
    color: :blank,
    price: :low,
    stock: 1,
    sku: :blank,
    brand: :blank,
    fabric: :blank,
    description: :blank,
  }

  // Each row has two of the four things that are asked for, which makes six pairs.
  shop = Shop.of([
    Item { ..base, size: :small, color: :blue },
    Item { ..base, size: :small, sku: :a },
    Item { ..base, size: :small, name: :hat },
    Item { ..base, color: :blue, sku: :a },
    Item { ..base, color: :blue, name: :hat },
    Item { ..base, sku: :a, name: :hat },
  ])

  terms: List<Term> = [:size(:small, :short), :color(:blue), :sku(:a), :name(:hat)]
  expect Request {}.searching(shop, terms).smallest_combinations(shop).size == 6
  check_steps(shop, [:search(terms)])
}

test "the grids hold exactly the file's rows" (generated: List<Item>) {
  shop = Shop.of(generated)
  loaded = load.from_csv(shop.file)
  var cells = List<Text>()
  for product in loaded.products {
    grid = Grid.of(product)
    for row, size in grid.sizes {
      for column, color in grid.colors {
        at = grid.at(row, column) else continue
        variant = product.variants[at]
        place = "{product.name} {loaded.label(0, size)} {loaded.label(1, color)}"
        cells.push("{place} {variant.price} {variant.stock} {variant.sku}")
      }
    }
  }

  rows = shop.items.map(item => {
    place = "{item.name.label} {item.label(:size)} {item.label(:color)}"
    "{place} {item.price.shown} {item.stock} {item.sku.cell}"
  })

  expect cells.sorted() == rows.sorted()
}

// Sizes that are made of these often begin one another, or differ only in punctuation.
table SizePart | text: Str {
  nine         | "9"
  five         | "5"
  half         | "½"
  eu           | "EU"
  point        | "."
  slash        | "/"
  plus         | "+"
  feet         | "'"
  space        | " "
}

test "a size that's typed as its column shows it finds that size alone" (
  generated: List<List<SizePart>>,
) {
  rows = generated.map(parts => parts.first_items(4).map(part => part.text).join(""))
  var file = "product,size,color,price,stock\n"
  for at, size in rows { file.add("Shoe {at},{size},Red,1,1\n") }

  var app = App.new(load.from_csv(file))
  for value, label in copy app.shelf.attributes[0].labels {
    if label == catalog.blank_label or label.trim_chars(ascii_set("./+' ")).is_empty() { continue }
    app.set_query("shoe {label} red")
    expect app.results.offers[0].map(offer => offer.choice.value) == [value]
  }
}
