// A sale that has been made, and what it takes to undo it.
import ./basket { Basket }
import ./catalog { Catalog, Place, max_stock }
import ./renumbering { Renumbering }

// `file_after` is the file as the sale left it, and no reload replaces it. So it has the prices
// that were charged, and the names of a variant that leaves the file and comes back.
pub data Sale {
  file_after: Frozen<Catalog>,
  basket: Basket,
  // Each entry's stock just before an undo that may or may not have been saved.
  stock_before_doubt: List<Size>? = none,
}

// Why a variant can't go back in stock. `place` is where it is in the sale's `file_after`.
pub data Obstacle { place: Place, kind: ObstacleKind }

pub type ObstacleKind = gone | too_many

pub data Blocked { obstacles: List<Obstacle> }

// Returns all that was sold, at its places in the file as it is `now`, or fails if any of it can't
// go back.
pub fn Sale.goods_in(self, now: Catalog) -> Basket {
  spec found = Renumbering.between(@file_after.value, now)
  claim succeeds == every place, quantity in @basket.entries {
    found.place(place, @file_after.value, now) is some(at)
      and now.variant(at).stock + quantity <= max_stock
  }

  // All of the sale goes back, and nothing else does.
  claim if succeeds {
    (every place, quantity in @basket.entries {
      found.place(place, @file_after.value, now) is some(at) and result.quantity(at) == quantity
    })
      and every at, _ in result.entries {
        any place, _ in @basket.entries { found.place(place, @file_after.value, now) == at }
      }
  }

  renumbering = Renumbering.between(@file_after.value, now)
  var goods = Basket.new(), obstacles = List<Obstacle>()
  for place, quantity in @basket.entries {
    invariant every done, sold in @basket.entries {
      if not _rest.has(done) and renumbering.place(done, @file_after.value, now) is some(at) {
        goods.quantity(at) == sold
      }
    }

    invariant every at, _ in goods.entries {
      any done, _ in @basket.entries { renumbering.place(done, @file_after.value, now) == at }
    }

    new_place = renumbering.place(place, @file_after.value, now) else {
      obstacles.push(Obstacle { place, kind: :gone })
      continue
    }

    if Size.of(now.variant(new_place).stock + quantity) is none {
      obstacles.push(Obstacle { place, kind: :too_many })
    }

    if goods.entries.has(new_place) { panic("no two variants have the same names") }
    goods.set_quantity(new_place, quantity)
  }

  if not obstacles.is_empty() { fail Blocked { obstacles } }
  goods
}

// Returns the stock of each of the goods, in the order that they were sold.
pub fn stock_of(goods: Basket, now: Catalog) -> List<Size> {
  goods.entries.map((place, _) => now.variant(place).stock)
}

pub type Standing = not_undone | undone | unclear

// Judges by the stock whether an earlier try at the undo reached the file.
pub fn Sale.standing(self, goods: Basket, now: Catalog) -> Standing {
  before = @stock_before_doubt else return :not_undone
  stock = stock_of(goods, now)
  if stock == before { return :not_undone }
  for at, quantity in goods.entries.values() {
    if stock[at] != before[at] + quantity { return :unclear }
  }

  :undone
}
