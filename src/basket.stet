// What the customer is about to buy, and what that leaves on the shelf.
import ./catalog { Catalog, Money, Place, Product, Variant }
import ./renumbering { Renumbering }

// Each variant has one entry, and the entries are in the order that they were added.
pub type Basket { pub readonly entries: Map<Place, Size> = Map() }
  claim every _, quantity in @entries { quantity > 0 }

pub fn Basket.new() -> Basket { Basket {} }

pub fn Basket.is_empty(self) -> Bool { @entries.is_empty() }

pub fn Basket.quantity(self, place: Place) -> Size { @entries.get(place) else 0 }

// An entry goes when it reaches zero.
pub fn Basket.set_quantity(edit self, place: Place, quantity: Size) {
  claim every other: Place {
    @quantity(other) == if other == place { quantity } else { (old self).quantity(other) }
  }

  if quantity == 0 {
    @entries.retain((other, _) => other != place)
  } else {
    @entries[place] = quantity
  }
}

pub fn Basket.item_count(self) -> Int { @entries.values().sum() }

// A sum in cents. It's wider than Money, since two of the highest price wouldn't fit in that.
pub type Cents = i128

pub fn amount(price: Money, quantity: Size) -> Cents { i128(price.units) * quantity }

pub fn Basket.total(self, catalog: Catalog) -> Cents {
  claim result
    == @entries.keys().sum(place => catalog.variant(place).price.units * @quantity(place))

  var total: Cents = 0
  for place in @entries.keys() {
    total += amount(catalog.variant(place).price, @quantity(place))
  }

  total
}

// The basket only has variants of this catalog, and no more of one than its stock.
pub spec fn Basket.fits(self, catalog: Catalog) -> Bool {
  every place, quantity in @entries {
    catalog.has_place(place) and quantity <= catalog.variant(place).stock
  }
}

// Each variant's stock is lower by what's in the basket, and nothing else differs.
pub spec fn Basket.leaves(self, shelf: Catalog, in_file: Catalog) -> Bool {
  identical(shelf, Catalog { ..in_file, products: shelf.products })
    and shelf.products.size == in_file.products.size
    and every product, whole in in_file.products {
      left = shelf.products[product]
      left == Product { ..whole, variants: left.variants }
        and left.variants.size == whole.variants.size
        and every variant, stocked in whole.variants {
          left.variants[variant] == Variant { ..stocked, stock: left.variants[variant].stock }
            and left.variants[variant].stock + @quantity(Place { product, variant })
              == stocked.stock
        }
    }
}

// Returns the catalog as it would be if the file's stock were lower by what's in the basket.
pub fn Basket.taken_from(self, in_file: Catalog) -> Catalog {
  claim @leaves(result, in_file)

  var shelf = copy in_file
  for place, quantity in @entries {
    invariant every done: Place {
      if in_file.has_place(done) {
        shelf.has_place(done)
          and shelf.variant(done).stock + (if _rest.has(done) { 0 } else { @quantity(done) })
            == in_file.variant(done).stock
      }
    }

    shelf.products[place.product].variants[place.variant].stock -= quantity
  }

  shelf
}

// Returns the catalog as it would be if the file's stock were higher by what's in the basket.
pub fn Basket.returned_to(self, in_file: Catalog) -> Catalog {
  claim @leaves(in_file, result)

  var restocked = copy in_file
  for place, quantity in @entries {
    invariant every done: Place {
      if in_file.has_place(done) {
        restocked.has_place(done)
          and restocked.variant(done).stock
            == in_file.variant(done).stock + (if _rest.has(done) { 0 } else { @quantity(done) })
      }
    }

    restocked.products[place.product].variants[place.variant].stock += quantity
  }

  restocked
}

// A sale with its undo straight after leaves every stock as it was.
pub proof fn returning_restores_every_stock(sold: Basket, before: Catalog, place: Place) {
  require sold.fits(before) and before.has_place(place)
  claim if sold.taken_from(before) returns lowered {
    if sold.returned_to(lowered) returns after {
      after.variant(place).stock == before.variant(place).stock
    }
  }
}

// What a reload did to an entry. `place` is where its variant was before.
pub data BasketChange { place: Place, kind: BasketChangeKind }

pub type BasketChangeKind =
  | gone
  | sold_out
  | cut(was: Size, now: Size)
  | repriced(was: Money, now: Money)

// Each entry is kept at its variant's new place, with as many as there are. If there are no
// `changes`, the two baskets have the same items at the same prices.
pub spec fn Basket.carries_over_to(
  self,
  carried: Basket,
  changes: [BasketChange],
  before: Catalog,
  after: Catalog,
  renumbering: Renumbering,
) -> Bool {
  carried.fits(after)
    and (every place, quantity in @entries {
      if renumbering.place(place, before, after) is some(now) {
        carried.quantity(now) == min(quantity, after.variant(now).stock)
      }
    })
    and (every now, _ in carried.entries {
      any place, _ in @entries { renumbering.place(place, before, after) == now }
    })
    and (changes.size == 0) == every place, quantity in @entries {
      renumbering.place(place, before, after) is some(now)
        and quantity <= after.variant(now).stock
        and after.variant(now).price == before.variant(place).price
    }
}

// Returns the basket for the file as it is now, and each way in which that differs from this one.
pub fn Basket.carried_over(
  self,
  before: Catalog,
  after: Catalog,
  renumbering: Renumbering,
) -> (Basket, List<BasketChange>) {
  claim @carries_over_to(result.0, result.1, before, after, renumbering)

  var carried = Basket {}, changes = List<BasketChange>()
  for place, quantity in @entries {
    new_place = renumbering.place(place, before, after) else {
      changes.push(BasketChange { place, kind: :gone })
      continue
    }

    Variant { price, stock, .. } = after.variant(new_place)
    if stock == 0 {
      changes.push(BasketChange { place, kind: :sold_out })
      continue
    }

    old_price = before.variant(place).price
    if price != old_price {
      changes.push(BasketChange { place, kind: :repriced(old_price, price) })
    }

    if stock < quantity {
      changes.push(BasketChange { place, kind: :cut(quantity, stock) })
    }

    if carried.entries.has(new_place) { panic("no two variants have the same names") }
    carried.entries[new_place] = min(quantity, stock)
  }

  (carried, changes)
}
