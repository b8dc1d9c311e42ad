import ./samples { blue, green, large, medium, product, shop, small, word }

const size = Filter.ticks(small.attribute)
const color = Filter.ticks(blue.attribute)

// Returns each change with the number of products that it brings back.
fn suggested(filters: Filters) -> List<(FilterChange, Int)> {
  suggestions(shop(), filters).map(suggestion => (suggestion.change, suggestion.listings.size))
}

test "each filter is tried, and the one that brings most back comes first" {
  expect suggested(Filters { words: [word("jacket")], ticks: [blue, medium], max_price: 85 }) == [
    (:raise_limit(160), 1),
    (:drop([size]), 1),
    (:drop([:max_price]), 1),
    (:drop([:word(word("jacket"))]), 0),
    (:drop([color]), 0),
  ]
  expect suggested(Filters { ticks: [green, small] }) == [(:drop([color]), 2), (:drop([size]), 1)]
}

test "the limit is raised to the cheapest variant that fits and is in stock" {
  expect suggested(Filters { ticks: [blue], max_price: 10 })
    == [(:drop([:max_price]), 2), (:raise_limit(80), 1), (:drop([color]), 0)]
}

test "if no one filter is to blame, the fewest that are get dropped together" {
  expect suggested(Filters { words: [word("hat")], ticks: [large, blue] }) == [
    (:drop([:word(word("hat")), size]), 2),
    (:drop([:word(word("hat")), color]), 1),
    (:drop([size, color]), 1),
    (:drop([:word(word("hat"))]), 0),
    (:drop([size]), 0),
    (:drop([color]), 0),
  ]
}

test "nothing comes back if everything is sold out" {
  products = [product("hat", [(small, blue, 5, 0)])]
  expect suggestions(products, Filters { ticks: [blue] })
    == [Suggestion { change: :drop([color]), filters: Filters {}, listings: [] }]
  expect suggestions([], Filters {}).is_empty()
}
