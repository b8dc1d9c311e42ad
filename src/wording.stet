// How the catalog's values are put into words.
import ./catalog { Catalog, Product, color_attribute, size_attribute }
import ./filters { Filters }
import ./listing { PriceRange }

pub fn price_range(prices: PriceRange) -> Text {
  if prices.low == prices.high { "{prices.low}" } else { "{prices.low}–{prices.high}" }
}

// Names the matching variants a color at a time, as in "Blue S, M · Red L". Separate lists of
// colors and sizes would suggest combinations that aren't there.
pub fn matching_variants(catalog: Catalog, product: Product, filters: Filters) -> Text {
  pairs = product.variants.filter_map(variant => {
    if not filters.accepts(variant) { return none }
    (variant.values[color_attribute], variant.values[size_attribute])
  })

  var text = "", last_color: Size? = none
  for (color, size) in pairs.sorted() {
    if last_color == color {
      text.add(", ")
    } else {
      if last_color is not none { text.add(" · ") }
      text.add("{catalog.label(color_attribute, color)} ")
    }

    text.add(catalog.label(size_attribute, size))
    last_color = color
  }

  text
}
