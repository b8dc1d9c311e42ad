// A sale that has been made, and what it takes to undo it.
import ./basket { Basket }
import ./catalog { Catalog, Place }
import ./renumbering { Renumbering }

// `catalog` is the file as the sale left it, and no reload replaces it. So it has the prices that
// were charged, and the names of a variant that leaves the file and comes back.
pub data Sale { catalog: Frozen<Catalog>, basket: Basket }

// Why a variant can't go back in stock. `place` is where it is in the sale's own catalog.
pub data Obstacle { place: Place, kind: ObstacleKind }

pub type ObstacleKind = gone | too_many

pub data Blocked { obstacles: List<Obstacle> }

// Returns all that was sold, at its places in the file as it is `now`, or fails if any of it can't
// go back.
pub fn Sale.goods_in(self, now: Catalog) -> Basket {
  renumbering = Renumbering.between(@catalog.value, now)
  var goods = Basket.new(), obstacles = List<Obstacle>()
  for place, quantity in @basket.entries {
    new_place = renumbering.place(place, @catalog.value, now) else {
      obstacles.push(Obstacle { place, kind: :gone })
      continue
    }

    if Size.of(now.variant(new_place).stock + quantity) is none {
      obstacles.push(Obstacle { place, kind: :too_many })
    }

    if goods.entries.has(new_place) { panic("no two variants have the same names") }
    goods.set_quantity(new_place, quantity)
  }

  if not obstacles.is_empty() { fail Blocked { obstacles } }
  goods
}
