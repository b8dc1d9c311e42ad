// Small catalogs for the tests of the core, which share two attributes: size and color.
import ./catalog { Choice, Money, Product, Variant }
import ./filters { Word }

pub const small = Choice { attribute: 0, value: 0 }
pub const medium = Choice { attribute: 0, value: 1 }
pub const large = Choice { attribute: 0, value: 2 }
pub const blue = Choice { attribute: 1, value: 0 }
pub const red = Choice { attribute: 1, value: 1 }
pub const green = Choice { attribute: 1, value: 2 }

pub fn word(text: Str) -> Word { Word { typed: text, meaning: :text([" {text}"]) } }

// Each row is a size, a color, a price and the stock.
pub fn product(name: Str, rows: [(Choice, Choice, Money, Size)]) -> Product {
  variants = rows.map(((size, color, price, stock)) => {
    Variant { values: [size.value, color.value], price, stock, search_text: " {name}" }
  })

  Product { name, variants }
}

pub fn shop() -> List<Product> {
  [
    product("rain jacket", [(small, blue, 80, 1), (medium, red, 90, 2), (large, blue, 95, 0)]),
    product("down jacket", [(small, blue, 150, 1), (medium, blue, 160, 3), (large, red, 99, 1)]),
    product("rain hat", [(medium, blue, 20, 0), (medium, green, 25, 4)]),
  ]
}
