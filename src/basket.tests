import ./load

const cap = Place { product: 0, variant: 0 }
const hat = Place { product: 1, variant: 0 }
const bag = Place { product: 2, variant: 0 }

fn basket_after(changes: [(Place, Size)]) -> Basket {
  var basket = Basket.new()
  for (place, quantity) in changes { basket.set_quantity(place, quantity) }
  basket
}

test "an entry keeps its turn until it reaches zero" {
  expect basket_after([(bag, 1), (cap, 1), (hat, 1), (bag, 2)]).entries.keys() == [bag, cap, hat]
  expect basket_after([(bag, 1), (cap, 1), (hat, 1), (bag, 0)]).entries.keys() == [cap, hat]
  expect basket_after([(bag, 1), (cap, 1), (bag, 0), (bag, 1)]).entries.keys() == [cap, bag]
}

test "the total is exact, even beyond the highest price" {
  shop = load.from_csv("""
    product,size,color,price,stock
    Cap,M,Red,0.10,9
    Hat,M,Red,0.20,9
    Bag,M,Red,92233720368547758.07,9
    """)

  expect basket_after([(cap, 1), (hat, 1)]).total(shop) == 30
  full = basket_after([(cap, 3), (bag, 2)])
  expect full.item_count() == 5 and "{full.total(shop)}" == "18446744073709551644"
}
