// The search in progress: what has been typed and ticked, what's in the basket, and what that
// finds. This module knows nothing about the screen.
//
// The file less the basket is the shelf, and the shelf with the filters gives the results.
import unicode
import ./basket { Basket, BasketChange }
import ./catalog { Catalog, Choice, Place, Product, parse_price, size_attribute }
import ./facets { Offer, are_exact_offers }
import ./filters { Filters }
import ./listing { Listing, is_exact_list, list_matches, sells_size_at }
import ./loosening { Suggestion, are_exact_suggestions, are_the_sold_out }
import ./renumbering { Renumbering }
import ./words

pub data Results {
  listings: List<Listing>,
  // A list for each attribute.
  offers: List<List<Offer>>,
  // These two are only filled in when there are no listings.
  suggestions: List<Suggestion> = [],
  sold_out: List<Size> = [],
}

// All that a search has to give. App claims it of the results that it holds.
spec fn Results.are_exact(self, catalog: Catalog, filters: Filters) -> Bool {
  Catalog { attributes, products, .. } = catalog
  is_exact_list(@listings, products, filters)
    and @offers.size == attributes.size
    and (every attribute, offers in @offers {
      are_exact_offers(offers, products, filters, attribute, attributes[attribute].labels.size)
    })
    and (if @listings.size == 0 {
      are_exact_suggestions(@suggestions, products, filters)
        and are_the_sold_out(@sold_out, products, filters)
    } else {
      @suggestions.size == 0 and @sold_out.size == 0
    })
    and (if @listings.size == 0 and loosening.has_stock(products) {
      @suggestions.size > 0 and @suggestions[0].listings.size > 0
    })
}

// What would let the customer down, worded without the rules that `are_exact` is made of.
spec fn Results.mislead_nobody(self, products: [Product], filters: Filters) -> Bool {
  (every offers in @offers {
    every offer in offers { filters.ticks.has(offer.choice) or offer.count > 0 }
  })
    and (if filters.max_price is some(limit) {
      every listing in @listings { listing.prices.high <= limit }
    })
    and (every word in filters.words {
      if word.meaning is :size(size) { @cover_one_size(products, filters.ticks, size) }
    })
    and (every word in filters.words {
      if word.meaning is :color(keys) { @owe_nothing_to_descriptions(products, keys) }
    })
}

// Each quoted price is one that the size is on the shelf at, and no other size can be ticked.
spec fn Results.cover_one_size(self, products: [Product], ticks: [Choice], size: Size) -> Bool {
  (every listing in @listings {
    listing.product < products.size
      and sells_size_at(products[listing.product], size, listing.prices.low)
      and sells_size_at(products[listing.product], size, listing.prices.high)
  })
    and (if @offers.get(size_attribute) is some(offers) {
      every offer in offers { ticks.has(offer.choice) or offer.choice.value == size }
    })
}

// Each product that's listed has a variant on the shelf that has the word outside its description.
spec fn Results.owe_nothing_to_descriptions(self, products: [Product], keys: [Text]) -> Bool {
  every listing in @listings {
    listing.product < products.size and any variant in products[listing.product].variants {
      variant.stock > 0 and any key in keys { variant.text_before_description().contains(key) }
    }
  }
}

fn search(catalog: Catalog, filters: Filters) -> Results {
  claim result.are_exact(catalog, filters)
  claim result.mislead_nobody(catalog.products, filters)

  listings = list_matches(catalog.products, filters)
  offers = List.filled_by(catalog.attributes.size, attribute => {
    facets.offers(catalog.products, filters, attribute, catalog.attributes[attribute].labels.size)
  })

  if not listings.is_empty() { return Results { listings, offers } }

  Results {
    listings,
    offers,
    suggestions: loosening.suggestions(catalog.products, filters),
    sold_out: loosening.sold_out(catalog.products, filters),
  }
}

// The large parts are Frozen because the event loop copies its state at each key.
pub type App {
  // The file as it was last read or saved.
  pub readonly in_file: Frozen<Catalog>,
  pub readonly basket: Basket = Basket.new(),
  // What's on the shelf, which is the file less the basket. This is what's searched and shown.
  pub readonly shelf: Frozen<Catalog>,
  pub readonly query: Text = "",
  pub readonly price_text: Text = "",
  pub readonly filters: Filters,
  pub readonly results: Frozen<Results>,
}
  claim @basket.fits(@in_file.value) and @basket.leaves(@shelf.value, @in_file.value)

  // What's shown is never left over from earlier filters, or from an earlier basket or file.
  claim @results.value == search(@shelf.value, @filters)
  claim @results.are_exact(@shelf.value, @filters)
  claim @results.mislead_nobody(@shelf.products, @filters)
  claim every method except [rebuild, reload, record_sale, record_undo] {
    identical(@in_file, old @in_file)
  }
  claim every method except [put_in, take_out, rebuild, reload, record_sale, record_undo] {
    identical(@shelf, old @shelf) and identical(@basket, old @basket)
  }

pub fn App.new(take catalog: Catalog) -> App {
  claim identical(result.shelf.value, catalog) and result.filters == Filters {}

  filters = Filters {}
  results = search(catalog, filters)
  in_file = Frozen.of(catalog)
  App { in_file, shelf: in_file, filters, results: Frozen.of(results) }
}

// Works out the shelf and the results afresh, for a new file or a new basket.
fn App.rebuild(
  edit self,
  take in_file: Frozen<Catalog>,
  take basket: Basket,
  take filters: Filters,
) {
  proved require basket.fits(in_file.value)

  @shelf = if basket.is_empty() { in_file } else { Frozen.of(basket.taken_from(in_file.value)) }
  @results = Frozen.of(search(@shelf.value, filters))
  (@in_file, @basket, @filters) = (in_file, basket, filters)
}

// The basket has `change` more of this variant, and the rest of it and the filters are as before.
spec fn App.differs_by(self, before: App, place: Place, change: Int) -> Bool {
  @filters == before.filters and every other: Place {
    @basket.quantity(other)
      == before.basket.quantity(other) + if other == place { change } else { 0 }
  }
}

// Moves one from the shelf to the basket. Returns false if there's none left.
pub fn App.put_in(edit self, place: Place) -> Bool {
  claim result == ((old @basket).quantity(place) < @in_file.variant(place).stock)
  claim @differs_by(old self, place, Int(result))

  if @shelf.variant(place).stock == 0 { return false }
  var basket = copy @basket
  basket.set_quantity(place, basket.quantity(place) + 1)
  @rebuild(@in_file, basket, @filters)
  true
}

// Moves one from the basket to the shelf. Returns false if the basket has none.
pub fn App.take_out(edit self, place: Place) -> Bool {
  claim result == ((old @basket).quantity(place) > 0)
  claim @differs_by(old self, place, -Int(result))

  if @basket.quantity(place) == 0 { return false }
  var basket = copy @basket
  basket.set_quantity(place, basket.quantity(place) - 1)
  @rebuild(@in_file, basket, @filters)
  true
}

// Call this once the file has been saved less the basket. The shelf and the results stay as they
// are.
pub fn App.record_sale(edit self) {
  claim (old @basket).leaves(@in_file.value, (old @in_file).value) and @basket.is_empty()
  claim @filters == old @filters

  (@in_file, @basket) = (@shelf, Basket.new())
}

// Call this once the file has been saved with these goods back in stock.
pub fn App.record_undo(edit self, returned: Basket) {
  claim returned.leaves((old @in_file).value, @in_file.value)
  claim identical(@basket, old @basket) and @filters == old @filters

  @rebuild(Frozen.of(returned.returned_to(@in_file.value)), @basket, @filters)
}

// What a reload did. The ticks and the changes have their positions in the catalog from before it.
pub data Reload {
  renumbering: Renumbering,
  dropped_ticks: List<Choice>,
  changes: List<BasketChange>,
}

// Takes the file as it is now, and keeps the boxes, the ticks and the basket as far as it can.
pub fn App.reload(edit self, take fresh: Catalog) -> Reload {
  claim identical(@in_file.value, fresh)
  claim @query == old @query and @price_text == old @price_text
  claim @filters.max_price == (old @filters).max_price
  claim every tick in (old @filters).ticks {
    if result.renumbering.choice(tick) is some(now) {
      @filters.ticks.has(now)
    } else {
      result.dropped_ticks.has(tick)
    }
  }

  claim (old @basket).carries_over_to(
    @basket,
    result.changes,
    (old @in_file).value,
    fresh,
    result.renumbering,
  )

  renumbering = Renumbering.between(@in_file.value, fresh)
  (basket, changes) = @basket.carried_over(@in_file.value, fresh, renumbering)
  dropped_ticks = @filters.ticks.filter(tick => renumbering.choice(tick) is none)
  filters = Filters {
    // The file's sizes and colors decide which words name one.
    words: words.parse(@query, fresh.vocabulary),
    ticks: @filters.ticks.filter_map(tick => renumbering.choice(tick)),
    max_price: @filters.max_price,
  }

  @rebuild(Frozen.of(fresh), basket, filters)
  Reload { renumbering, dropped_ticks, changes }
}

fn App.set_filters(edit self, take filters: Filters) {
  @results = Frozen.of(search(@shelf.value, filters))
  @filters = filters
}

pub fn App.set_query(edit self, query: Str) {
  claim @query == query and @filters.words == words.parse(query, @shelf.vocabulary)
  claim @filters.ticks == (old @filters).ticks and @filters.max_price == (old @filters).max_price

  @query = query
  @set_filters(Filters { ..@filters, words: words.parse(query, @shelf.vocabulary) })
}

// Text that isn't a price sets no limit, and `has_bad_price` reports it.
pub fn App.set_price_text(edit self, text: Str) {
  claim @price_text == text and @filters.max_price == parse_price(unicode.trim(text))
  claim @filters.words == (old @filters).words and @filters.ticks == (old @filters).ticks

  @price_text = text
  @set_filters(Filters { ..@filters, max_price: parse_price(unicode.trim(text)) })
}

pub fn App.has_bad_price(self) -> Bool { @filters.max_price is none and not @price_text.is_blank() }

pub fn App.toggle(edit self, choice: Choice) {
  claim @filters.ticks.has(choice) == not (old @filters).ticks.has(choice)
  claim every other: Choice {
    other == choice or @filters.ticks.has(other) == (old @filters).ticks.has(other)
  }

  claim @filters.words == (old @filters).words and @filters.max_price == (old @filters).max_price

  // The count that was beside the choice is the number of products that ticking it gives.
  claim every offers in (old @results).offers {
    every offer in offers {
      if offer.choice == choice and @filters.ticks.has(choice) {
        @results.listings.size == offer.count
      }
    }
  }

  var ticks = copy @filters.ticks
  if ticks.has(choice) { ticks.retain(tick => tick != choice) } else { ticks.push(choice) }
  @set_filters(Filters { ..@filters, ticks })
}

// Follows the suggestion at this position, and rewrites the boxes that it changes.
pub fn App.loosen(edit self, position: Size) {
  require position < @results.suggestions.size
  claim @filters == (old @results).suggestions[position].filters
  claim @results.listings.size == (old @results).suggestions[position].listings.size
  claim is_exact_list((old @results).suggestions[position].listings, @shelf.products, @filters)

  loosened = @results.suggestions[position].filters
  if loosened.words != @filters.words {
    @query = words.query_for(loosened.words, @shelf.vocabulary)
  }

  if loosened.max_price != @filters.max_price {
    @price_text = if loosened.max_price is some(limit) { "{limit}" } else { "" }
  }

  @set_filters(loosened)
}

pub fn App.clear(edit self) {
  claim @filters == Filters {}

  (@query, @price_text) = ("", "")
  @set_filters(Filters {})
}

pub fn App.listed_product(self, position: Size) -> read Product {
  @shelf.products[@results.listings[position].product]
}
