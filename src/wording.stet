// How the catalog's values are put into words.
import ./basket { Basket, BasketChange, Cents }
import ./catalog { Catalog, Choice, Place, Product, blank_label, color_attribute, size_attribute }
import ./filters { Filter, Filters }
import ./listing { Listing, PriceRange }
import ./loosening { FilterChange }
import ./sale { Obstacle, Sale }
import ./shop_file { Unusable }

// No terminal is wide enough for a row that names more products than this.
const max_names = 50

pub fn price_range(prices: PriceRange) -> Text {
  if prices.low == prices.high { "{prices.low}" } else { "{prices.low}–{prices.high}" }
}

// Names the matching variants a color at a time, as in "Blue S, M · Red L". Separate lists of
// colors and sizes would suggest combinations that aren't there.
pub fn matching_variants(catalog: Catalog, product: Product, filters: Filters) -> Text {
  pairs = product.variants.filter_map(variant => {
    if not filters.accepts(variant) { return none }
    (variant.values[color_attribute], variant.values[size_attribute])
  })

  var text = "", last_color: Size? = none
  for (color, size) in pairs.sorted() {
    if last_color == color {
      text.add(", ")
    } else {
      if last_color is not none { text.add(" · ") }
      text.add("{catalog.label(color_attribute, color)} ")
    }

    text.add(catalog.label(size_attribute, size))
    last_color = color
  }

  text
}

// Returns a product's details, such as its brand, and its description.
pub fn about(catalog: Catalog, product: Product) -> Text {
  var parts = List<Text>()
  for attribute in color_attribute + 1..catalog.attributes.size {
    label = catalog.label(attribute, product.variants[0].values[attribute])
    if label != blank_label { parts.push(label) }
  }

  if not product.description.is_empty() { parts.push(product.description) }
  parts.join(" · ")
}

pub fn product_count(count: Int) -> Text { count.with_noun("product", "products") }

// Writes a sum just as a price is written.
pub fn cents(sum: Cents) -> Text { "{sum / 100}.{Int(sum % 100).zero_pad(2)}" }

// As in "3 items for 148.90".
pub fn contents(catalog: Catalog, items: Basket) -> Text {
  "{items.item_count().with_noun("item", "items")} for {cents(items.total(catalog))}"
}

pub fn variant_name(catalog: Catalog, place: Place) -> Text {
  values = catalog.variant(place).values
  color = catalog.label(color_attribute, values[color_attribute])
  size = catalog.label(size_attribute, values[size_attribute])
  "{catalog.products[place.product].name}, {color}, {size}"
}

pub fn failed_reload(unusable: Unusable) -> Text {
  why = match unusable {
    :unreadable(error) => error.unquoted()
    :invalid(invalid) => "line {invalid.line}: {invalid.problem.message().unquoted()}"
  }

  "Can't reload the file: {why}"
}

pub fn basket_change(catalog: Catalog, changed: BasketChange) -> Text {
  name = variant_name(catalog, changed.place)
  match changed.kind {
    :gone => "{name} is gone, and was taken out of the basket."
    :sold_out => "{name} is sold out, and was taken out of the basket."
    :cut(was, now) => "{name} was cut from {was} to {now}, all that's in stock."
    :repriced(was, now) => "{name} has a new price: {now}, not {was}."
  }
}

pub fn missing_variants(count: Int) -> Text {
  "The file has {count.with_noun("fewer variant")}. Another program may be saving it."
}

pub fn undone(sold: Sale) -> Text {
  "Undid the sale of {contents(sold.file_after.value, sold.basket)}"
}

pub fn undo_obstacle(catalog: Catalog, obstacle: Obstacle) -> Text {
  name = variant_name(catalog, obstacle.place)
  match obstacle.kind {
    :gone => "{name} is gone from the file."
    :too_many => "{name} would have too large a stock."
  }
}

pub fn dropped_tick(catalog: Catalog, tick: Choice) -> Text {
  name = "{catalog.attributes[tick.attribute].name}: {catalog.label(tick.attribute, tick.value)}"
  "{name} is gone from the file, so its tick was dropped."
}

pub fn product_names(catalog: Catalog, positions: [Size]) -> Text {
  positions.first_items(max_names).map(at => catalog.products[at].name).join(", ")
}

pub fn names_with_prices(catalog: Catalog, listings: [Listing]) -> Text {
  named = listings.first_items(max_names).map(listing => {
    "{catalog.products[listing.product].name} {price_range(listing.prices)}"
  })

  named.join(", ")
}

pub fn filter_change(catalog: Catalog, filters: Filters, suggested: FilterChange) -> Text {
  match suggested {
    :raise_limit(price) => "Raise the max price to {price}"
    :drop(dropped) => {
      names = dropped.map(filter => filter_name(catalog, filters, filter))
      "Drop {names.join(" and ")}"
    }
  }
}

// Names every tick, since some may be scrolled out of sight.
pub fn ticks_summary(catalog: Catalog, filters: Filters) -> List<Text> {
  ticked = filters.active().filter(filter => filter is :ticks(_))
  ticked.map(filter => filter_name(catalog, filters, filter))
}

fn filter_name(catalog: Catalog, filters: Filters, filter: Filter) -> Text {
  match filter {
    :word(word) => "“{word.typed}”"
    :max_price => "the max price"
    :ticks(attribute) => {
      ticks = filters.ticks.filter(tick => tick.attribute == attribute)
      labels = ticks.map(tick => Text(catalog.label(attribute, tick.value)))
      "{catalog.attributes[attribute].name}: {labels.join("/")}"
    }
  }
}
