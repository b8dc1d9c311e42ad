import ./samples { blue, green, large, medium, red, shop, small, word }

// Returns each listed product's name and prices.
fn listed(filters: Filters) -> List<Text> {
  products = shop()
  list_matches(products, filters).map(listing => {
    "{products[listing.product].name} {listing.prices.low}-{listing.prices.high}"
  })
}

test "with no filters, the ranges cover what's in stock" {
  expect listed(Filters {})
    == ["rain jacket 80.00-90.00", "down jacket 99.00-160.00", "rain hat 25.00-25.00"]
}

test "a blue small and a red medium don't add up to a blue medium" {
  expect listed(Filters { ticks: [blue, medium] }) == ["down jacket 160.00-160.00"]
}

test "the price has to be that of the variant that matches" {
  expect listed(Filters { ticks: [blue, medium], max_price: 100 }).is_empty()
}

test "a price that equals the limit is accepted" {
  expect listed(Filters { max_price: 25 }) == ["rain hat 25.00-25.00"]
  expect listed(Filters { max_price: 24.99 }).is_empty()
}

test "a variant that's sold out never matches" {
  expect listed(Filters { ticks: [blue, large] }).is_empty()
}

test "either of two ticks on one attribute will do" {
  expect listed(Filters { ticks: [red, medium, green] })
    == ["rain jacket 90.00-90.00", "rain hat 25.00-25.00"]
}

test "every word has to be found" {
  expect listed(Filters { words: [word("rain"), word("jacket")], ticks: [small] })
    == ["rain jacket 80.00-80.00"]
}
