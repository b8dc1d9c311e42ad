import ./samples { blue, green, large, medium, red, shop, small, word }

fn counts(filters: Filters, attribute: Size) -> List<(Choice, Int)> {
  offers(shop(), filters, attribute, 3).map(offer => (offer.choice, offer.count))
}

test "a count is of products, not variants, and leaves out what's sold out" {
  expect counts(Filters {}, blue.attribute) == [(blue, 2), (red, 2), (green, 1)]
}

test "a count goes by the combinations that exist" {
  expect counts(Filters { ticks: [blue] }, small.attribute) == [(small, 2), (medium, 1)]
}

test "the count for a second color includes the first, and no product twice" {
  expect counts(Filters { ticks: [blue] }, blue.attribute) == [(blue, 2), (red, 2), (green, 3)]
}

test "a color that nothing comes in isn't offered, even though ticking it would keep the list" {
  expect counts(Filters { ticks: [large, red] }, blue.attribute) == [(red, 1)]
}

test "a ticked choice stays when nothing is left, so that it can be unticked" {
  filters = Filters { words: [word("hat")], ticks: [blue] }
  expect counts(filters, blue.attribute) == [(blue, 0), (green, 1)]
}
