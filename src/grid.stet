// A product's variants, laid out with a row for each of its sizes and a column for each color.
import ./catalog { Product, Variant, color_attribute, size_attribute }

// `sizes` and `colors` are the values that head the rows and columns, in the catalog's order. A
// cell has its variant's position in the product, and not a copy, whose stock would go out of date.
pub data Grid { sizes: List<Size>, colors: List<Size>, cells: Map<(Size, Size), Size> }

spec fn belongs_at(variant: Variant, size: Size, color: Size) -> Bool {
  variant.values.get(size_attribute) == size and variant.values.get(color_attribute) == color
}

// The headings are the values that the variants have for an attribute, each once and in order.
spec fn are_headings(headings: [Size], product: Product, attribute: Size) -> Bool {
  (every i in 1..headings.size { headings[i - 1] < headings[i] }) and every value: Size {
    headings.has(value)
      == any variant in product.variants { variant.values.get(attribute) == value }
  }
}

pub fn Grid.of(product: Product) -> Grid {
  claim are_headings(result.sizes, product, size_attribute)
  claim are_headings(result.colors, product, color_attribute)

  // A cell has one of the product's variants in that size and color, unless there's none.
  claim every row, size in result.sizes {
    every column, color in result.colors {
      if result.at(row, column) is some(shown) {
        shown < product.variants.size and belongs_at(product.variants[shown], size, color)
      } else {
        every variant in product.variants { not belongs_at(variant, size, color) }
      }
    }
  }

  var cells = Map<(Size, Size), Size>()
  for at, variant in product.variants {
    cells[(variant.values[size_attribute], variant.values[color_attribute])] = at
  }

  Grid {
    sizes: values_used(product, size_attribute),
    colors: values_used(product, color_attribute),
    cells,
  }
}

fn values_used(product: Product, attribute: Size) -> List<Size> {
  claim are_headings(result, product, attribute)

  Set.of(product.variants.map(variant => variant.values[attribute])).keys().sorted()
}

// Returns none for a combination that the product doesn't come in.
pub fn Grid.at(self, row: Size, column: Size) -> Size? {
  @cells.get((@sizes[row], @colors[column]))
}

// Returns the row and column of one of the product's variants.
pub fn Grid.position(self, variant: Variant) -> (Size, Size) {
  claim belongs_at(variant, @sizes[result.0], @colors[result.1])

  row = @sizes.find(variant.values[size_attribute]) else panic("each size has a row")
  column = @colors.find(variant.values[color_attribute]) else panic("each color has a column")
  (row, column)
}
