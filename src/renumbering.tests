import ./load

fn shop(rows: Str, details: Str = "Brand,Fabric") -> Catalog {
  load.from_csv("product,size,color,price,stock,{details}\n{rows}")
}

const first = Place { product: 0, variant: 0 }

fn place_after(row: Str, rows_after: Str) -> Place? {
  (before, after) = (shop(row), shop(rows_after))
  Renumbering.between(before, after).place(first, before, after)
}

test "a variant is found wherever its row stands, however it's spelled" {
  (row, respelled) = each(
    ("Rain Hat,M,Dark Red", "RAIN  hat,Medium,dark  red"),
    ("Rain Hat,9.5,Écru", "Rain Hat,\"9,5\",E\u{301}cru"),
    ("Rain Hat,S/M,", "Rain Hat,S / M,(None)"),
    ("Rain Hat,(none),Red", "Rain Hat,,Red"),
  )

  others = "Bag,XS,Amber,1,1,,\nRain Hat,XS,Amber,1,1,,\n"
  expect place_after("{row},5,1,Fjell,", "{others}{respelled},6,0,Nord,Wool")
    == Place { product: 1, variant: 1 }
}

test "a variant is gone unless one row has its product, its size and its color" {
  others = "Hat,S/M,Blue,5,1,,\nHat,L,Rose,5,1,,\nCap,S/M,Rose,5,1,,\n"
  near_miss = each("Hats,S/M,Rose", "Hat,S-M,Rose", "Hat,S/M,Rosé", "Hat,S/M,")
  expect place_after("Hat,S/M,Rose,5,1,,", "{others}{near_miss},5,1,,") is none
  expect place_after("Hat,S/M,Rose,5,1,,", "") is none
}

test "a choice is known by its column's heading and its own name" {
  before = shop("Hat,M,Red,5,1,Fjell,Wool")
  (brand, fabric) = (Choice { attribute: 2, value: 0 }, Choice { attribute: 3, value: 0 })
  swapped = shop("Bag,M,Red,5,1,Silk,Alp\nHat,M,Red,5,0,Silk,FJELL", "Fabric,brand")
  expect Renumbering.between(before, swapped).choice(brand) == Choice { attribute: 3, value: 1 }
  expect Renumbering.between(before, swapped).choice(fabric) is none
  expect Renumbering.between(before, shop("Hat,M,Red,5,1,Fjell", "Maker")).choice(brand) is none
}

test "only a size has other spellings" {
  expect place_after("Hat,M,M,5,1,,", "Hat,M,Medium,5,1,,") is none
}

// Several of these are the same name in some columns, or in all, and others only look alike.
table Cell   | text: Str {
  blank      | ""
  none_word  | "(None)"
  wide_none  | "（none）"
  m          | "M"
  medium     | "medium"
  accented   | "Écru"
  decomposed | "e\u{301}cru"
  plain      | "Ecru"
  slash      | "S/M"
  spaced     | "S / M"
}

// A reload and an undo panic if they find two variants at one place.
test "two rows either repeat a variant, or are each found again at their own place" {
  (one, other) = (each(Cell.all).text, each(Cell.all).text)
  (upper, lower) = each(
    ("Hat {one},M,Red", "Hat {other},M,Red"),
    ("Hat,{one},Red", "Hat,{other},Red"),
    ("Hat,M,{one}", "Hat,M,{other}"),
  )

  both = shop("{upper},5,1,,\n{lower},5,1,,") catch e {
    expect e.problem is :repeated_variant(_)
    expect place_after("{upper},5,1,,", "{lower},5,1,,") == first
    return
  }

  expect place_after("{upper},5,1,,", "{lower},5,1,,") is none
  expect Renumbering.between(both, both).place(first, both, both) == first
}
