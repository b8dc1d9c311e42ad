// A product's variants, laid out with a row for each of its sizes and a column for each color.
import ./catalog { Product, Variant, color_attribute, size_attribute }

// `sizes` and `colors` are the values that head the rows and columns, in the catalog's order.
pub data Grid { sizes: List<Size>, colors: List<Size>, variants: Map<(Size, Size), Variant> }

pub fn Grid.of(product: Product) -> Grid {
  Grid {
    sizes: values_used(product, size_attribute),
    colors: values_used(product, color_attribute),
    variants: Map.of(product.variants, variant => {
      ((variant.values[size_attribute], variant.values[color_attribute]), variant)
    }),
  }
}

fn values_used(product: Product, attribute: Size) -> List<Size> {
  Set.of(product.variants.map(variant => variant.values[attribute])).keys().sorted()
}

// Returns none for a combination that the product doesn't come in.
pub fn Grid.at(self, row: Size, column: Size) -> read Variant? {
  @variants.get((@sizes[row], @colors[column]))
}

// Returns the row and column of one of the product's variants.
pub fn Grid.position(self, variant: Variant) -> (Size, Size) {
  row = @sizes.find(variant.values[size_attribute]) else panic("each size has a row")
  column = @colors.find(variant.values[color_attribute]) else panic("each color has a column")
  (row, column)
}
