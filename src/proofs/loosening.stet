// The lemmas that loosening.stet's proofs use.
part of loosening

proof fn dropping_helps(products: [Product], filters: Filters, change: FilterChange) {
  claim if change is :drop(dropped) and lets_in(products, filters, dropped) {
    match_count(products, change.applied_to(filters)) > 0
  }
}

proof fn passing_every_filter(variant: Variant, filters: Filters, active: [Filter]) {
  require every filter: Filter { active.has(filter) == filters.is_active(filter) }
  claim (every filter in active { filters.passes(filter, variant) })
    == would_satisfy(variant, filters)

  prove every word in filters.words { active.has(:word(word)) }
  prove every tick in filters.ticks { active.has(:ticks(tick.attribute)) }
  prove active.has(:max_price) == (filters.max_price is not none)
}

spec fn failure_count(variant: Variant, filters: Filters, active: [Filter]) -> Int {
  active.filter(filter => not filters.passes(filter, variant)).size
}

// Each of these variants that's in stock fails at least as many filters as the first set has.
spec fn need_as_many(
  variants: [Variant],
  filters: Filters,
  active: [Filter],
  sets: [List<Filter>],
) -> Bool {
  every variant in variants {
    if variant.stock > 0 {
      sets.size > 0 and sets[0].size <= failure_count(variant, filters, active)
    }
  }
}

// A variant only gets in once every filter that it fails has been dropped.
proof fn fewer_are_not_enough(
  products: [Product],
  filters: Filters,
  active: [Filter],
  sets: [List<Filter>],
  dropped: [Filter],
) {
  require active.all_distinct(filter => filter),
    every filter in active { filters.is_active(filter) }
  require every product in products { need_as_many(product.variants, filters, active, sets) }
  claim if lets_in(products, filters, dropped) { sets.size > 0 and sets[0].size <= dropped.size }

  prove every variant: Variant {
    if gets_past(variant, filters, dropped) {
      failure_count(variant, filters, active) <= dropped.size
    }
  } by {
    pigeonhole(
      active.filter(filter => not filters.passes(filter, variant)),
      filter => filter,
      dropped,
    )
  }
}
