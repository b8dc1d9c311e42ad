// What loosening the filters would bring back, for when nothing matches.
import ./catalog { Choice, Money, Product, Variant }
import ./filters { Filter, Filters, Word, satisfies }
import ./listing { Listing, is_exact_list, list_matches, match_count }

// How many ways of dropping several filters at once are suggested.
const max_combinations = 5

pub type Change = drop(List<Filter>) | raise_limit(Money)

// `filters` are the filters after the change, and `listings` is what they bring back.
pub data Suggestion { change: Change, filters: Filters, listings: List<Listing> }

fn Change.applied_to(self, filters: Filters) -> Filters {
  claim @leads_to(filters, result)

  match self {
    :drop(dropped) => filters.without(dropped)
    :raise_limit(price) => Filters { ..filters, max_price: price }
  }
}

// `after` differs from `before` by this change, and in no other way.
spec fn Change.leads_to(self, before: Filters, after: Filters) -> Bool {
  match self {
    :drop(dropped) => {
      (every word: Word {
        after.words.has(word) == (before.words.has(word) and not dropped.has(:word(word)))
      })
        and (every tick: Choice {
          after.ticks.has(tick)
            == (before.ticks.has(tick) and not dropped.has(:ticks(tick.attribute)))
        })
        and after.max_price == if dropped.has(:max_price) { none } else { before.max_price }
    }
    :raise_limit(price) => {
      after.words == before.words and after.ticks == before.ticks and after.max_price == price
    }
  }
}

// Each filter has a suggestion, even one that brings nothing back. Each lists just what its change
// gives, and those with the most products come first.
pub spec fn are_exact_suggestions(
  suggested: [Suggestion],
  products: [Product],
  filters: Filters,
) -> Bool {
  (every suggestion in suggested {
    suggestion.change.leads_to(filters, suggestion.filters)
      and is_exact_list(suggestion.listings, products, suggestion.filters)
  })
    and (every filter: Filter {
      if filters.is_active(filter) {
        any suggestion in suggested { suggestion.change is :drop([dropped]) and dropped == filter }
      }
    })
    and (every at, suggestion in suggested {
      every earlier in suggested[..at] { suggestion.listings.size <= earlier.listings.size }
    })
}

pub fn suggestions(products: [Product], filters: Filters) -> List<Suggestion> {
  claim are_exact_suggestions(result, products, filters)
  claim every suggestion in result {
    suggestion.filters == suggestion.change.applied_to(filters)
      and suggestion.listings == list_matches(products, suggestion.filters)
  }

  // She's never left at a dead end while the shop has something to sell.
  claim if has_stock(products) { result.size > 0 and result[0].listings.size > 0 }

  changes = changes_to_try(products, filters)
  prove every change in changes {
    if change is :drop(dropped) and lets_in(products, filters, dropped) {
      match_count(products, change.applied_to(filters)) > 0
    }
  } by {
    dropping_helps(products, filters, change)
  }

  rank(products, filters, changes)
}

// The variant would match if it were in stock.
spec fn would_satisfy(variant: Variant, filters: Filters) -> Bool {
  satisfies(Variant { ..variant, stock: 1 }, filters.words, filters.ticks, filters.max_price)
}

spec fn is_sold_out(product: Product, filters: Filters) -> Bool {
  any variant in product.variants { variant.stock == 0 and would_satisfy(variant, filters) }
}

pub spec fn are_the_sold_out(positions: [Size], products: [Product], filters: Filters) -> Bool {
  (every at in positions { at < products.size })
    and (every i in 1..positions.size { positions[i - 1] < positions[i] })
    and (every at, product in products { positions.has(at) == is_sold_out(product, filters) })
}

pub fn sold_out(products: [Product], filters: Filters) -> List<Size> {
  claim are_the_sold_out(result, products, filters)

  active = filters.active()
  var positions = List<Size>()
  for at, product in products {
    invariant are_the_sold_out(positions, products[..at], filters)

    would_fit = product.variants.any(variant => {
      variant.stock == 0 and active.all(filter => filters.passes(filter, variant))
    })

    prove every variant in product.variants {
      (every filter in active { filters.passes(filter, variant) })
        == would_satisfy(variant, filters)
    } by {
      passing_every_filter(variant, filters, active)
    }

    if would_fit { positions.push(at) }
  }

  positions
}

fn changes_to_try(products: [Product], filters: Filters) -> List<Change> {
  claim every filter: Filter {
    if filters.is_active(filter) {
      any change in result { change is :drop([dropped]) and dropped == filter }
    }
  }

  claim if has_stock(products) {
    any change in result {
      change is :drop(dropped) and lets_in(products, filters, dropped)
    }
  }

  var changes = List<Change>()
  if lowest_price_over_limit(products, filters) is some(price) { changes.push(:raise_limit(price)) }
  changes.append(filters.active().map(filter => Change.drop([filter])))

  // A set of one is among the single filters already.
  combinations = fewest_to_drop(products, filters).filter(dropped => dropped.size != 1)
  changes + combinations.map(dropped => Change.drop(dropped))
}

fn rank(products: [Product], filters: Filters, changes: [Change]) -> List<Suggestion> {
  claim every change in changes {
    any suggestion in result { suggestion.change == change }
  }

  claim every suggestion in result {
    suggestion.filters == suggestion.change.applied_to(filters)
      and suggestion.listings == list_matches(products, suggestion.filters)
      and suggestion.change.leads_to(filters, suggestion.filters)
      and is_exact_list(suggestion.listings, products, suggestion.filters)
  }

  claim every at, suggestion in result {
    every earlier in result[..at] { suggestion.listings.size <= earlier.listings.size }
  }

  var found = changes.map(change => {
    loosened = change.applied_to(filters)
    Suggestion { change, filters: loosened, listings: list_matches(products, loosened) }
  })

  found.sort_by(suggestion => -suggestion.listings.size)
  found
}

// Returns the lowest price among the variants that only the limit rules out.
fn lowest_price_over_limit(products: [Product], filters: Filters) -> Money? {
  limit = try filters.max_price
  others = filters.without([:max_price])
  var lowest: Money? = none
  for product in products {
    for variant in product.variants {
      if variant.price > limit and others.accepts(variant) {
        lowest = min(variant.price, lowest else variant.price)
      }
    }
  }

  lowest
}

// Returns the first few of the smallest sets of filters that stand between her and a variant in
// stock.
fn fewest_to_drop(products: [Product], filters: Filters) -> List<List<Filter>> {
  claim every dropped in result { lets_in(products, filters, dropped) }
  claim every dropped in result {
    every filter in dropped { filters.is_active(filter) }
  }

  claim if has_stock(products) { result.size > 0 }

  active = filters.active()
  var smallest = List<List<Filter>>()
  for at, product in products {
    // The first variant in stock gives a set,
    invariant if has_stock(products[..at]) { smallest.size > 0 }

    for index, variant in product.variants {
      // and a set is only ever replaced by another.
      invariant if has_stock(products[..at]) { smallest.size > 0 }
      invariant every done in product.variants[..index] { done.stock == 0 or smallest.size > 0 }

      if variant.stock == 0 { continue }
      failed = active.filter(filter => not filters.passes(filter, variant))
      prove lets_in(products, filters, failed)  // This variant gets in once those are dropped.

      if smallest.is_empty() or failed.size < smallest[0].size {
        smallest = [failed]
      } else if failed.size == smallest[0].size and smallest.size < max_combinations {
        smallest.push_unique(failed)
      }
    }
  }

  smallest
}

pub spec fn has_stock(products: [Product]) -> Bool {
  any product in products {
    any variant in product.variants { variant.stock > 0 }
  }
}

// Some variant in stock passes all the filters that aren't dropped.
spec fn lets_in(products: [Product], filters: Filters, dropped: [Filter]) -> Bool {
  any product in products {
    any variant in product.variants {
      variant.stock > 0 and every filter: Filter {
        if filters.is_active(filter) and not dropped.has(filter) { filters.passes(filter, variant) }
      }
    }
  }
}

proof fn dropping_helps(products: [Product], filters: Filters, change: Change) {
  claim if change is :drop(dropped) and lets_in(products, filters, dropped) {
    match_count(products, change.applied_to(filters)) > 0
  }
}

proof fn passing_every_filter(variant: Variant, filters: Filters, active: [Filter]) {
  require every filter: Filter { active.has(filter) == filters.is_active(filter) }
  claim (every filter in active { filters.passes(filter, variant) })
    == would_satisfy(variant, filters)

  prove every word in filters.words { active.has(:word(word)) }
  prove every tick in filters.ticks { active.has(:ticks(tick.attribute)) }
  prove active.has(:max_price) == (filters.max_price is not none)
}
