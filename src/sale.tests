import ./load

const first = Place { product: 0, variant: 0 }
const second = Place { product: 1, variant: 0 }

fn shop(rows: Str) -> Catalog { load.from_csv("product,size,color,price,stock\n{rows}") }

fn a_cap_and_two_hats() -> Sale {
  var basket = Basket.new()
  basket.set_quantity(first, 1)
  basket.set_quantity(second, 2)
  Sale { file_after: Frozen.of(shop("Cap,M,Red,5,0\nHat,M,Red,7,1")), basket }
}

test "the goods are found by name, wherever their rows stand and however they're spelled" {
  goods = a_cap_and_two_hats().goods_in(shop("HAT,Medium,red,9,0\nCap,L,Red,5,3\nCap,M,Red,5,0"))
  expect goods.entries == Map.of_pairs([(Place { product: 1, variant: 1 }, 1), (first, 2)])
}

test "each variant that's gone is named" {
  now = shop("Cap,M,Blue,5,0\nBag,M,Red,7,1")
  expect a_cap_and_two_hats().goods_in(now) fails Blocked {
    obstacles: [Obstacle { kind: :gone, .. }, Obstacle { kind: :gone, .. }],
  }
}

test "no stock may go above the largest that a file can have" {
  sale = a_cap_and_two_hats()
  expect sale.goods_in(shop("Cap,M,Red,5,0\nHat,M,Red,7,{max_stock - 2}")).item_count() == 3
  expect sale.goods_in(shop("Cap,M,Red,5,0\nHat,M,Red,7,{max_stock - each(0, 1)}")) fails Blocked {
    obstacles: [Obstacle { kind: :too_many, .. }],
  }
}
