// What loosening the filters would bring back, for when nothing matches.
part proofs/loosening

import ./catalog { Choice, Money, Product, Variant }
import ./filters { Filter, Filters, Word, satisfies }
import ./listing { Listing, is_exact_list, list_matches, match_count }

// How many ways of dropping several filters at once are suggested.
const max_combinations = 5

// What a suggestion does to the filters.
pub type FilterChange = drop(List<Filter>) | raise_limit(Money)

// `filters` are the filters after the change, and `listings` is what they bring back.
pub data Suggestion { change: FilterChange, filters: Filters, listings: List<Listing> }

fn FilterChange.applied_to(self, filters: Filters) -> Filters {
  claim @leads_to(filters, result)

  match self {
    :drop(dropped) => filters.without(dropped)
    :raise_limit(price) => Filters { ..filters, max_price: price }
  }
}

// `after` differs from `before` by this change, and in no other way.
spec fn FilterChange.leads_to(self, before: Filters, after: Filters) -> Bool {
  match self {
    :drop(dropped) => {
      (every word: Word {
        after.words.has(word) == (before.words.has(word) and not dropped.has(:word(word)))
      })
        and (every tick: Choice {
          after.ticks.has(tick)
            == (before.ticks.has(tick) and not dropped.has(:ticks(tick.attribute)))
        })
        and after.max_price == if dropped.has(:max_price) { none } else { before.max_price }
    }
    :raise_limit(price) => {
      after.words == before.words and after.ticks == before.ticks and after.max_price == price
    }
  }
}

// The limit is raised no further, and no more filters are dropped together, than it takes to bring
// something back.
spec fn FilterChange.is_least(self, products: [Product], filters: Filters) -> Bool {
  match self {
    :raise_limit(price) => is_lowest_over_limit(price, products, filters)
    :drop(dropped) => {
      (every filter in dropped { filters.is_active(filter) })
        and (dropped.size == 1 or is_fewest(dropped, products, filters))
    }
  }
}

// Each filter has a suggestion, even one that brings nothing back. Each lists just what its change
// gives, and those with the most products come first.
pub spec fn are_exact_suggestions(
  suggested: [Suggestion],
  products: [Product],
  filters: Filters,
) -> Bool {
  (every suggestion in suggested {
    suggestion.change.leads_to(filters, suggestion.filters)
      and suggestion.change.is_least(products, filters)
      and is_exact_list(suggestion.listings, products, suggestion.filters)
  })
    and (if has_over_limit(products, filters) {
      any suggestion in suggested { suggestion.change is :raise_limit(_) }
    })
    and (every filter: Filter {
      if filters.is_active(filter) {
        any suggestion in suggested { suggestion.change is :drop([dropped]) and dropped == filter }
      }
    })
    and (every at, suggestion in suggested {
      every earlier in suggested[..at] { suggestion.listings.size <= earlier.listings.size }
    })
}

pub fn suggestions(products: [Product], filters: Filters) -> List<Suggestion> {
  claim are_exact_suggestions(result, products, filters)
  claim every suggestion in result {
    suggestion.filters == suggestion.change.applied_to(filters)
      and suggestion.listings == list_matches(products, suggestion.filters)
  }

  // She's never left at a dead end while the shop has something to sell.
  claim if has_stock(products) { result.size > 0 and result[0].listings.size > 0 }

  changes = changes_to_try(products, filters)
  prove every change in changes {
    if change is :drop(dropped) and lets_in(products, filters, dropped) {
      match_count(products, change.applied_to(filters)) > 0
    }
  } by {
    dropping_helps(products, filters, change)
  }

  rank(products, filters, changes)
}

// The variant would match if it were in stock.
spec fn would_satisfy(variant: Variant, filters: Filters) -> Bool {
  satisfies(Variant { ..variant, stock: 1 }, filters.words, filters.ticks, filters.max_price)
}

spec fn is_sold_out(product: Product, filters: Filters) -> Bool {
  any variant in product.variants { variant.stock == 0 and would_satisfy(variant, filters) }
}

pub spec fn are_the_sold_out(positions: [Size], products: [Product], filters: Filters) -> Bool {
  (every at in positions { at < products.size })
    and (every i in 1..positions.size { positions[i - 1] < positions[i] })
    and (every at, product in products { positions.has(at) == is_sold_out(product, filters) })
}

pub fn sold_out(products: [Product], filters: Filters) -> List<Size> {
  claim are_the_sold_out(result, products, filters)

  active = filters.active()
  var positions = List<Size>()
  for at, product in products {
    would_fit = product.variants.any(variant => {
      variant.stock == 0 and active.all(filter => filters.passes(filter, variant))
    })

    prove every variant in product.variants {
      (every filter in active { filters.passes(filter, variant) })
        == would_satisfy(variant, filters)
    } by {
      passing_every_filter(variant, filters, active)
    }

    if would_fit { positions.push(at) }
  }

  positions
}

fn changes_to_try(products: [Product], filters: Filters) -> List<FilterChange> {
  claim every change in result { change.is_least(products, filters) }
  claim if has_over_limit(products, filters) {
    any change in result { change is :raise_limit(_) }
  }

  claim every filter: Filter {
    if filters.is_active(filter) {
      any change in result { change is :drop([dropped]) and dropped == filter }
    }
  }

  claim if has_stock(products) {
    any change in result {
      change is :drop(dropped) and lets_in(products, filters, dropped)
    }
  }

  var changes = List<FilterChange>()
  if lowest_price_over_limit(products, filters) is some(price) { changes.push(:raise_limit(price)) }
  changes.append(filters.active().map(filter => FilterChange.drop([filter])))

  // A set of one is among the single filters already.
  combinations = fewest_to_drop(products, filters).filter(dropped => dropped.size != 1)
  changes + combinations.map(dropped => FilterChange.drop(dropped))
}

fn rank(products: [Product], filters: Filters, changes: [FilterChange]) -> List<Suggestion> {
  claim every change in changes {
    any suggestion in result { suggestion.change == change }
  }

  claim every suggestion in result { changes.has(suggestion.change) }

  claim every suggestion in result {
    suggestion.filters == suggestion.change.applied_to(filters)
      and suggestion.listings == list_matches(products, suggestion.filters)
      and suggestion.change.leads_to(filters, suggestion.filters)
      and is_exact_list(suggestion.listings, products, suggestion.filters)
  }

  claim every at, suggestion in result {
    every earlier in result[..at] { suggestion.listings.size <= earlier.listings.size }
  }

  var found = changes.map(change => {
    loosened = change.applied_to(filters)
    Suggestion { change, filters: loosened, listings: list_matches(products, loosened) }
  })

  found.sort_by(suggestion => -suggestion.listings.size)
  found
}

// Only the limit rules the variant out.
spec fn is_over_limit(variant: Variant, filters: Filters) -> Bool {
  filters.max_price is some(limit)
    and variant.price > limit
    and satisfies(variant, filters.words, filters.ticks, none)
}

spec fn has_over_limit(products: [Product], filters: Filters) -> Bool {
  any product in products {
    any variant in product.variants { is_over_limit(variant, filters) }
  }
}

spec fn has_price_over_limit(price: Money, products: [Product], filters: Filters) -> Bool {
  any product in products {
    any variant in product.variants { is_over_limit(variant, filters) and variant.price == price }
  }
}

// None of these variants that's over the limit costs less than `lowest`.
spec fn undercuts(lowest: Money?, variants: [Variant], filters: Filters) -> Bool {
  every variant in variants {
    if is_over_limit(variant, filters) { lowest is some(price) and price <= variant.price }
  }
}

spec fn is_lowest_over_limit(price: Money, products: [Product], filters: Filters) -> Bool {
  has_price_over_limit(price, products, filters)
    and every product in products { undercuts(price, product.variants, filters) }
}

fn lowest_price_over_limit(products: [Product], filters: Filters) -> Money? {
  claim (result is not none) == has_over_limit(products, filters)
  claim if result is some(price) { is_lowest_over_limit(price, products, filters) }

  limit = try filters.max_price
  others = filters.without([:max_price])
  var lowest: Money? = none
  for at, product in products {
    invariant if lowest is some(price) { has_price_over_limit(price, products, filters) }
    invariant every done in products[..at] { undercuts(lowest, done.variants, filters) }

    for index, variant in product.variants {
      invariant if lowest is some(price) { has_price_over_limit(price, products, filters) }
      invariant undercuts(lowest, product.variants[..index], filters)

      if variant.price > limit and others.accepts(variant) {
        lowest = min(variant.price, lowest else variant.price)
      }
    }
  }

  lowest
}

// Returns the first few of the smallest sets of filters that stand between her and a variant in
// stock.
fn fewest_to_drop(products: [Product], filters: Filters) -> List<List<Filter>> {
  claim every dropped in result { is_fewest(dropped, products, filters) }
  claim every dropped in result {
    every filter in dropped { filters.is_active(filter) }
  }

  claim if has_stock(products) { result.size > 0 }

  active = filters.active()
  var smallest = List<List<Filter>>()
  for at, product in products {
    // The sets are all enough, and all of one size,
    invariant every dropped in smallest {
      dropped.size == smallest[0].size and lets_in(products, filters, dropped)
    }

    // and no variant so far needs a smaller one.
    invariant every done in products[..at] {
      need_as_many(done.variants, filters, active, smallest)
    }

    for variant in product.variants {
      if variant.stock == 0 { continue }
      failed = active.filter(filter => not filters.passes(filter, variant))
      prove lets_in(products, filters, failed)  // This variant gets in once those are dropped.

      if smallest.is_empty() or failed.size < smallest[0].size {
        smallest = [failed]
      } else if failed.size == smallest[0].size and smallest.size < max_combinations {
        smallest.push_unique(failed)
      }
    }
  }

  prove every other: List<Filter> {
    if lets_in(products, filters, other) { smallest.size > 0 and smallest[0].size <= other.size }
  } by {
    fewer_are_not_enough(products, filters, active, smallest, other)
  }

  smallest
}

pub spec fn has_stock(products: [Product]) -> Bool {
  any product in products {
    any variant in product.variants { variant.stock > 0 }
  }
}

// The variant passes all the filters that aren't dropped.
spec fn gets_past(variant: Variant, filters: Filters, dropped: [Filter]) -> Bool {
  every filter: Filter {
    if filters.is_active(filter) and not dropped.has(filter) { filters.passes(filter, variant) }
  }
}

spec fn lets_in(products: [Product], filters: Filters, dropped: [Filter]) -> Bool {
  any product in products {
    any variant in product.variants { variant.stock > 0 and gets_past(variant, filters, dropped) }
  }
}

// Dropping these filters lets a variant in, and dropping fewer, whichever they are, doesn't.
spec fn is_fewest(dropped: [Filter], products: [Product], filters: Filters) -> Bool {
  lets_in(products, filters, dropped) and every other: List<Filter> {
    if lets_in(products, filters, other) { dropped.size <= other.size }
  }
}
