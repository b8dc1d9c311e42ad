// The search in progress: what has been typed and ticked, and what that finds. This module knows
// nothing about the screen.
import unicode
import ./catalog { Catalog, Product, parse_price }
import ./filters { Filters }
import ./listing { Listing, list_matches }
import ./words

pub data Results { listings: List<Listing> }

fn search(catalog: Catalog, filters: Filters) -> Results {
  Results { listings: list_matches(catalog.products, filters) }
}

// The large parts are Frozen because the event loop copies its state at each key.
pub type App {
  pub readonly catalog: Frozen<Catalog>,
  pub readonly query: Text = "",
  pub readonly price_text: Text = "",
  pub readonly filters: Filters,
  pub readonly results: Frozen<Results>,
}
  // What's shown is never left over from earlier filters.
  claim @results.value == search(@catalog.value, @filters)

pub fn App.new(take catalog: Catalog) -> App {
  filters = Filters {}
  results = search(catalog, filters)
  App { catalog: Frozen.of(catalog), filters, results: Frozen.of(results) }
}

fn App.set_filters(edit self, take filters: Filters) {
  @results = Frozen.of(search(@catalog.value, filters))
  @filters = filters
}

pub fn App.set_query(edit self, query: Str) {
  @query = query
  @set_filters(Filters { ..@filters, words: words.parse(query) })
}

// Text that isn't a price sets no limit, and `has_bad_price` reports it.
pub fn App.set_price_text(edit self, text: Str) {
  @price_text = text
  @set_filters(Filters { ..@filters, max_price: parse_price(unicode.trim(text)) })
}

pub fn App.has_bad_price(self) -> Bool { @filters.max_price is none and not @price_text.is_blank() }

pub fn App.clear(edit self) {
  (@query, @price_text) = ("", "")
  @set_filters(Filters {})
}

pub fn App.listed_product(self, position: Size) -> read Product {
  @catalog.products[@results.listings[position].product]
}
