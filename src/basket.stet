// What the customer is about to buy, and what that leaves on the shelf.
import ./catalog { Catalog, Money, Place }

// Each variant has one entry, and the entries are in the order that they were added.
pub type Basket { pub readonly entries: Map<Place, Size> = Map() }

pub fn Basket.new() -> Basket { Basket {} }

pub fn Basket.is_empty(self) -> Bool { @entries.is_empty() }

pub fn Basket.quantity(self, place: Place) -> Size { @entries.get(place) else 0 }

// An entry goes when it reaches zero.
pub fn Basket.set_quantity(edit self, place: Place, quantity: Size) {
  if quantity == 0 {
    @entries.retain((other, _) => other != place)
  } else {
    @entries[place] = quantity
  }
}

pub fn Basket.item_count(self) -> Int { @entries.values().sum() }

// A sum in cents. It's wider than Money, since two of the highest price wouldn't fit in that.
pub type Cents = i128

pub fn amount(price: Money, quantity: Size) -> Cents { i128(price.units) * quantity }

pub fn Basket.total(self, catalog: Catalog) -> Cents {
  var total: Cents = 0
  for place, quantity in @entries { total += amount(catalog.variant(place).price, quantity) }
  total
}

// Returns the catalog as it would be if the file's stock were lower by what's in the basket.
pub fn Basket.taken_from(self, in_file: Catalog) -> Catalog {
  var shelf = copy in_file
  for place, quantity in @entries {
    shelf.products[place.product].variants[place.variant].stock -= quantity
  }

  shelf
}
