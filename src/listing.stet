// The products that match, each with the price range of its matching variants.
import ./catalog { Choice, Money, Product, size_attribute }
import ./filters { Filters, Word, satisfies }

pub data PriceRange { low: Money, high: Money }

// `product` is a position in the catalog.
pub data Listing { product: Size, prices: PriceRange }

// A product matches only when a single variant satisfies every filter at once.
pub spec fn matches(product: Product, words: [Word], ticks: [Choice], max_price: Money?) -> Bool {
  any variant in product.variants { satisfies(variant, words, ticks, max_price) }
}

pub spec fn match_count(products: [Product], filters: Filters) -> Int {
  products.count(product => matches(product, filters.words, filters.ticks, filters.max_price))
}

// The range covers every matching variant, and each of its ends is the price of one.
pub spec fn is_exact_range(prices: PriceRange, product: Product, filters: Filters) -> Bool {
  Filters { words, ticks, max_price } = filters
  (every variant in product.variants {
    if satisfies(variant, words, ticks, max_price) { prices.low <= variant.price <= prices.high }
  })
    and (any variant in product.variants {
      satisfies(variant, words, ticks, max_price) and variant.price == prices.low
    })
    and (any variant in product.variants {
      satisfies(variant, words, ticks, max_price) and variant.price == prices.high
    })
}

pub spec fn sells_size_at(product: Product, size: Size, price: Money) -> Bool {
  any variant in product.variants {
    variant.values.get(size_attribute) == size and variant.stock > 0 and variant.price == price
  }
}

// Returns none if the product doesn't match.
pub fn price_range(product: Product, filters: Filters) -> PriceRange? {
  claim (result is not none) == matches(product, filters.words, filters.ticks, filters.max_price)
  claim if result is some(range) { is_exact_range(range, product, filters) }

  prices = product.variants.filter_map(variant => {
    if filters.accepts(variant) { variant.price } else { none }
  })

  PriceRange { low: try prices.min(), high: try prices.max() }
}

// Each matching product is listed once, in the catalog's order, with its own range.
pub spec fn is_exact_list(listings: [Listing], products: [Product], filters: Filters) -> Bool {
  listings.size == match_count(products, filters)
    and (every i in 1..listings.size { listings[i - 1].product < listings[i].product })
    and (every listing in listings {
      listing.product < products.size
        and is_exact_range(listing.prices, products[listing.product], filters)
    })
    and (every at, product in products {
      matches(product, filters.words, filters.ticks, filters.max_price)
        == any listing in listings { listing.product == at }
    })
}

pub fn list_matches(products: [Product], filters: Filters) -> List<Listing> {
  claim is_exact_list(result, products, filters)

  // The customer is never quoted more than their limit, or offered a product that's sold out.
  claim if filters.max_price is some(limit) {
    every listing in result { listing.prices.high <= limit }
  }

  claim every listing in result {
    any variant in products[listing.product].variants { variant.stock > 0 }
  }

  // Once a size is typed, each price that's quoted is one that it's on the shelf at.
  claim every word in filters.words {
    if word.meaning is :size(size) {
      every listing in result {
        sells_size_at(products[listing.product], size, listing.prices.low)
          and sells_size_at(products[listing.product], size, listing.prices.high)
      }
    }
  }

  var listings = List<Listing>()
  for at, product in products {
    if price_range(product, filters) is some(prices) {
      listings.push(Listing { product: at, prices })
    }
  }

  listings
}
