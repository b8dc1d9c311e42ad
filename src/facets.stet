// The choices that remain for an attribute, and how many products each would give.
import ./catalog { Choice, Product, Variant, size_attribute }
import ./filters { Filters, has_ticked_values, satisfies }
import ./listing { matches }

// A choice to show. If it isn't ticked, `count` is the number of products that ticking it gives.
pub data Offer { choice: Choice, count: Int }

pub spec fn count_after_tick(products: [Product], filters: Filters, choice: Choice) -> Int {
  products.count(product => {
    matches(product, filters.words, filters.ticks + [choice], filters.max_price)
  })
}

// Some variant of the product has this choice, and would match if it were ticked.
pub spec fn comes_in(product: Product, filters: Filters, choice: Choice) -> Bool {
  any variant in product.variants {
    variant.values.get(choice.attribute) == choice.value
      and satisfies(variant, filters.words, filters.ticks + [choice], filters.max_price)
  }
}

// The offers are the attribute's choices that are ticked, or that some product still comes in. Each
// is there once, in the labels' order, with its count.
pub spec fn are_exact_offers(
  offered: [Offer],
  products: [Product],
  filters: Filters,
  attribute: Size,
  label_count: Size,
) -> Bool {
  (every offer in offered {
    offer.choice.attribute == attribute
      and offer.choice.value < label_count
      and offer.count == count_after_tick(products, filters, offer.choice)
  })
    and (every i in 1..offered.size { offered[i - 1].choice.value < offered[i].choice.value })
    and (every value in 0..label_count {
      choice = Choice { attribute, value }
      (any offer in offered { offer.choice == choice })
        == (filters.ticks.has(choice)
          or any product in products { comes_in(product, filters, choice) })
    })
}

pub fn offers(
  products: [Product],
  filters: Filters,
  attribute: Size,
  label_count: Size,
) -> List<Offer> {
  claim are_exact_offers(result, products, filters, attribute, label_count)

  // No choice that she can tick leads to an empty list.
  claim every offer in result { filters.ticks.has(offer.choice) or offer.count > 0 }

  // Once a size is typed, no other size is offered.
  claim every word in filters.words {
    if attribute == size_attribute and word.meaning is :size(size) {
      every offer in result {
        filters.ticks.has(offer.choice) or offer.choice.value == size
      }
    }
  }

  tally = count_values(products, filters, attribute)
  var found = List<Offer>()
  for value in 0..label_count {
    choice = Choice { attribute, value }
    if tally.gained.has(value) or filters.ticks.has(choice) {
      found.push(Offer { choice, count: tally.kept + (tally.gained.get(value) else 0) })
    }
  }

  found
}

// Ticking a value gives the products that are `kept` by the attribute's other ticks, and those that
// are `gained` by that value. A value has an entry, even of 0, if any product comes in it.
type Tally { kept: Int = 0, gained: Map<Size, Int> = Map() }

spec fn Tally.count(self, value: Size) -> Int { @kept + (@gained.get(value) else 0) }

fn Tally.add_product(edit self, values: Set<Size>, is_kept: Bool) {
  claim every value: Size {
    @count(value) == (old self).count(value) + Int(is_kept or values.has(value))
  }

  claim every value: Size {
    @gained.has(value) == ((old @gained).has(value) or values.has(value))
  }

  if is_kept { @kept += 1 }
  for value in values {
    @gained.get_or_insert(value, 0) += if is_kept { 0 } else { 1 }
  }
}

// Counts for all of an attribute's values in one pass, since a search for each would be too slow.
fn count_values(products: [Product], filters: Filters, attribute: Size) -> Tally {
  claim every value: Size {
    result.count(value) == count_after_tick(products, filters, Choice { attribute, value })
  }

  claim every value: Size {
    result.gained.has(value)
      == any product in products { comes_in(product, filters, Choice { attribute, value }) }
  }

  others = filters.without([:ticks(attribute)])
  var tally = Tally {}
  for at, product in products {
    invariant every value: Size {
      tally.count(value) == count_after_tick(products[..at], filters, Choice { attribute, value })
    }

    invariant every value: Size {
      tally.gained.has(value)
        == any done in products[..at] { comes_in(done, filters, Choice { attribute, value }) }
    }

    values = values_in_stock(product, others, attribute)
    is_kept = values.any(value => filters.ticks.has(Choice { attribute, value }))
    prove every value: Size {
      values.has(value) == comes_in(product, filters, Choice { attribute, value })
        and (is_kept or values.has(value)) == matches(
          product,
          filters.words,
          filters.ticks + [Choice { attribute, value }],
          filters.max_price,
        )
    } by {
      ticking_a_product(product, filters, others, values, Choice { attribute, value })
    }

    tally.add_product(values, is_kept)
  }

  tally
}

spec fn has_value(product: Product, filters: Filters, attribute: Size, value: Size) -> Bool {
  any variant in product.variants {
    variant.values.get(attribute) == value
      and satisfies(variant, filters.words, filters.ticks, filters.max_price)
  }
}

// Returns the values that the product's matching variants have for an attribute.
fn values_in_stock(product: Product, filters: Filters, attribute: Size) -> Set<Size> {
  claim every value: Size {
    result.has(value) == has_value(product, filters, attribute, value)
  }

  var values = Set<Size>()
  for variant in product.variants {
    if filters.accepts(variant) and variant.values.get(attribute) is some(value) {
      values.add(value)
    }
  }

  values
}

// The values that a product has under the other filters decide whether it matches after a tick.
proof fn ticking_a_product(
  product: Product,
  filters: Filters,
  others: Filters,
  values: Set<Size>,
  choice: Choice,
) {
  require others.words == filters.words and others.max_price == filters.max_price
  require every tick: Choice {
    others.ticks.has(tick) == (filters.ticks.has(tick) and tick.attribute != choice.attribute)
  }

  require every value: Size {
    values.has(value) == has_value(product, others, choice.attribute, value)
  }

  claim values.has(choice.value) == comes_in(product, filters, choice)
  claim matches(product, filters.words, filters.ticks + [choice], filters.max_price)
    == (values.has(choice.value)
      or any value in values { filters.ticks.has(Choice { ..choice, value }) })

  // After a tick, a variant needs one of that attribute's ticked values, and the rest as before.
  prove every variant in product.variants {
    has_ticked_values(variant, filters.ticks + [choice])
      == (has_ticked_values(variant, others.ticks)
        and variant.values.get(choice.attribute) is some(value)
        and (value == choice.value or filters.ticks.has(Choice { ..choice, value })))
  }
}
