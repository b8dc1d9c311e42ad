// What the customer is about to buy, and what that leaves on the shelf.
import ./catalog { Catalog, Money, Place, Variant }
import ./renumbering { Renumbering }

// Each variant has one entry, and the entries are in the order that they were added.
pub type Basket { pub readonly entries: Map<Place, Size> = Map() }

pub fn Basket.new() -> Basket { Basket {} }

pub fn Basket.is_empty(self) -> Bool { @entries.is_empty() }

pub fn Basket.quantity(self, place: Place) -> Size { @entries.get(place) else 0 }

// An entry goes when it reaches zero.
pub fn Basket.set_quantity(edit self, place: Place, quantity: Size) {
  if quantity == 0 {
    @entries.retain((other, _) => other != place)
  } else {
    @entries[place] = quantity
  }
}

pub fn Basket.item_count(self) -> Int { @entries.values().sum() }

// A sum in cents. It's wider than Money, since two of the highest price wouldn't fit in that.
pub type Cents = i128

pub fn amount(price: Money, quantity: Size) -> Cents { i128(price.units) * quantity }

pub fn Basket.total(self, catalog: Catalog) -> Cents {
  var total: Cents = 0
  for place, quantity in @entries { total += amount(catalog.variant(place).price, quantity) }
  total
}

// Returns the catalog as it would be if the file's stock were lower by what's in the basket.
pub fn Basket.taken_from(self, in_file: Catalog) -> Catalog {
  var shelf = copy in_file
  for place, quantity in @entries {
    shelf.products[place.product].variants[place.variant].stock -= quantity
  }

  shelf
}

// What a reload did to an entry. `place` is where its variant was before.
pub data Change { place: Place, kind: ChangeKind }

pub type ChangeKind = gone | sold_out | cut(was: Size, now: Size) | repriced(was: Money, now: Money)

// Returns the basket for the file as it is now, and each way in which that differs from this one.
pub fn Basket.carried_over(
  self,
  before: Catalog,
  after: Catalog,
  renumbering: Renumbering,
) -> (Basket, List<Change>) {
  var carried = Basket {}, changes = List<Change>()
  for place, quantity in @entries {
    new_place = renumbering.place(place, before, after) else {
      changes.push(Change { place, kind: :gone })
      continue
    }

    Variant { price, stock, .. } = after.variant(new_place)
    if stock == 0 {
      changes.push(Change { place, kind: :sold_out })
      continue
    }

    old_price = before.variant(place).price
    if price != old_price {
      changes.push(Change { place, kind: :repriced(old_price, price) })
    }

    if stock < quantity { changes.push(Change { place, kind: :cut(quantity, stock) }) }
    if carried.entries.has(new_place) { panic("no two variants have the same names") }
    carried.entries[new_place] = min(quantity, stock)
  }

  (carried, changes)
}
